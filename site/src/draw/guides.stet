// Guides for putting a glass back together: where its specks belong, and where its cracks began.
import gpu
import graphics { RenderPass }
import shading { Quad, Rgba, Vec2, fract, rgb, smoothstep }
import ../ring
import ./ink { Lens, bell, ice, mint }
import ./pose { Pose }

// The origin's mark is a circle that's this large, with ticks across it.
const origin_radius: F32 = 3.4

// A speck that has left its home leaves a faint dot there.
pub fn draw_homes(edit pass: RenderPass, poses: gpu.Buffer<Pose>, strength: F32) {
  pass.draw_quads(
    poses,
    :add,
    pose => Quad.square(pose.home, 0.5),
    (pixel, pose) => {
      absence = smoothstep(0, 4, (pose.at - pose.home).length())
      ice.with_alpha(
        bell((pixel.position_2d() - pose.home).length(), 0.2) * absence * strength * 0.12
      )
    },
  )
}

pub fn draw_origin(edit pass: RenderPass, lens: Lens, origin: Vec2) {
  pass.draw_quads(
    gpu.Buffer.of([origin]),
    :alpha,
    at => Quad.square(at, 10),
    (pixel, at) => { sights(pixel.position_2d() - at, lens) },
  )
}

// This is the compared trial's ring. Beside the origin's mark, it's small, plain and still.
pub fn draw_ring(edit pass: RenderPass, lens: Lens, center: Vec2) {
  pass.draw_quads(
    gpu.Buffer.of([center]),
    :alpha,
    at => Quad.square(at, 2 * ring.radius),
    (pixel, at) => {
      off = (pixel.position_2d() - at).length() - ring.radius
      (mint * 1.5).with_alpha(bell(off, 0.08 + lens.pixel * 0.7))
    },
  )
}

fn sights(out: Vec2, lens: Lens) -> Rgba {
  (distance, width, beat) = (out.length(), 0.08 + lens.pixel * 0.7, fract(lens.time * 0.5))
  circle = bell(distance - origin_radius, width) + bell(distance, 0.4)
  ticks = bell(min(out.x.abs(), out.y.abs()), width)
    * lens.cover(1 - (distance - origin_radius - 1).abs())
  ripple = bell(distance - origin_radius - beat * 6, width) * (1 - beat).powi(3) * 0.4
  rgb(4, 0.25, 0.2).with_alpha(min(circle + ticks + ripple, 1))
}
