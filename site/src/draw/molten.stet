// A drawing while it's still molten, and the dotted field that it's drawn on.
import gpu
import graphics { RenderPass }
import shading { Quad, Vec2, fract, noise, rgb, saturate, step, vec2 }
import ../rules/outline { Bead, distance_to_segment }
import ../rules/sketch { Sketch, bottom_right, top_left }
import ./ink { Lens, bell, ice }

data Rod { from: Bead, to: Bead }

pub fn draw(edit pass: RenderPass, lens: Lens, drawing: Sketch) {
  draw_field(edit pass, lens, drawing.is_mirrored)
  rods = drawing.strokes().flat_map(stroke => {
    List.filled_by(stroke.segment_count(), i => {
      Rod { from: stroke.beads[i], to: stroke.beads[(i + 1) % stroke.beads.size] }
    })
  })

  // Keeping the brighter color makes the rods run together with no joints.
  pass.draw_quads(
    gpu.Buffer.of(rods),
    :max,
    rod => Quad.square(rod.from.at.mix(rod.to.at, 0.5), 5),
    (pixel, rod) => {
      at = pixel.position_2d()
      depth = rod.from.radius - distance_to_segment(at, rod.from.at, rod.to.at)
      heat = saturate(depth / rod.from.radius) * (0.6 + 0.5 * noise(at * 0.15 + lens.time * 0.5))
      (
        rgb(0.5 + 3 * heat, 0.03 + 1.3 * heat * heat, 0.25 * heat.powi(4)) * lens.cover(depth)
      ).opaque()
    },
  )
}

fn draw_field(edit pass: RenderPass, lens: Lens, is_mirrored: Bool) {
  field = Quad.rectangle(top_left.mix(bottom_right, 0.5), bottom_right - top_left + 2, 0)
  mirror: F32 = if is_mirrored { 1 } else { 0 }
  pass.draw_quads(
    gpu.Buffer.of([field]),
    :add,
    quad => quad,
    (pixel, _) => {
      at = pixel.position_2d()
      dots = bell(((at / 6 + 0.5).map(fract) - 0.5).length() * 6, 0.22)
      axis = bell(at.x, lens.pixel) * step(fract(at.y / 2), 0.6) * mirror
      ice.with_alpha(0.3 * (dots + axis))
    },
  )
}
