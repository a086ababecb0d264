// The singer's profile, which is dark but for the light along its edge.
import gpu
import graphics { Grid, RenderPass }
import shading { Quad, Rgba, Vec2, direction, exp, mix, rgb, saturate, sin, smoothstep, vec2 }
import ../rules/outline { Bead, Outline, Stroke }
import ../rules/ringing { Voice }
import ./ink { Lens, bell, candle, color_of_pitch }

pub const mouth = vec2(-58, -45)

// Her outline, measured from her mouth. It starts at the crown, and goes down her face first.
const profile: List<(F32, F32)> = [
  (-11, -19.2), (-4, -17.6), (-1.2, -14.2), (-2, -13), (-1, -10.5), (-0.6, -8.6), (-1.3, -7.2),
  (0.1, -5), (1.9, -3.2), (1.3, -2.3), (-0.4, -2.1), (0.6, -0.9), (0.2, -0.3), (-3.6, 0.4),
  (-0.1, 1.6), (0, 2.5), (-1.4, 3.1), (-0.7, 5), (-1.7, 6.5), (-5, 6.2), (-7.8, 6.4), (-9.5, 11),
  (-10.4, 15), (-8.5, 20), (-5.8, 27), (-5.6, 34), (-7, 42), (-7, 54), (-32, 54), (-31, 42),
  (-30, 29), (-26.5, 18), (-19, 12.5), (-16.6, 5), (-17.3, 1), (-21, -1.5), (-22.4, -6),
  (-27, -5), (-30.5, -10), (-28.5, -16), (-23, -16.6), (-21, -14.6), (-17.5, -18.4),
]

// Her shape is kept as a grid of depths over this box.
const box_corner = vec2(-33, -22)
const box_size = vec2(37, 76)
const columns = 92
const rows = 190

pub type Portrait { depths: Grid<F32> }

pub fn Portrait.new() -> Portrait {
  beads = profile.map(((x, y)) => Bead { at: vec2(x, y), radius: 0 })
  figure = Outline { strokes: [Stroke { beads, is_filled: true }.rounded().rounded()] }
  var depths = Grid.filled(columns, rows, F32(0))
  depths.cells = gpu.Buffer.of(List.filled_by(columns * rows, cell => {
    uv = (vec2(F32(cell % columns), F32(cell / columns)) + 0.5) / vec2(columns, rows)
    figure.depth_at(box_corner + uv * box_size)
  }))

  Portrait { depths }
}

pub fn Portrait.draw(self, edit pass: RenderPass, lens: Lens, voice: Voice) {
  // She leans back for the high notes, and sways a little as she breathes.
  lean = -0.13 - (voice.pitch - 60) * 0.002 * voice.loudness + sin(lens.time * 0.9) * 0.006
  turn = direction(lean)
  frame = Quad.rectangle(mouth + (box_corner + box_size / 2).rotate(turn), box_size, lean)
  pass.draw_quads(
    gpu.Buffer.of([frame]),
    :alpha,
    quad => quad,
    (pixel, _) => {
      shade(@depths, with_jaw(box_corner + pixel.uv * box_size, voice.loudness), lens, voice)
    },
  )
}

// Where to read her shape, so that her jaw drops as she sings louder.
fn with_jaw(at: Vec2, loudness: F32) -> Vec2 {
  jaw = smoothstep(-0.4, 1.4, at.y) * smoothstep(13, 7, at.y) * smoothstep(-9, -1, at.x)
  at - vec2(0, jaw * (loudness - 0.5) * 1.5)
}

fn depth_at(depths: Grid<F32>, at: Vec2) -> F32 { depths.sample((at - box_corner) / box_size, mix) }

fn shade(depths: Grid<F32>, at: Vec2, lens: Lens, voice: Voice) -> Rgba {
  depth = depth_at(depths, at)
  facing = (depth - depth_at(depths, at + vec2(0.7, -0.35))) / 0.8
  inside = max(depth, 0)
  glow =
    candle.mix(color_of_pitch(voice.pitch), 0.5 * voice.loudness) * (0.4 + 0.5 * voice.loudness)
  rim = glow * saturate(facing) * (exp(-inside * 4.5) + 0.1 * exp(-inside * 0.9))
    + rgb(0.04, 0.05, 0.14) * saturate(-facing) * exp(-inside * 3)
  (rgb(0.003, 0.002, 0.006) + rim + glow * ornaments(at)).with_alpha(lens.cover(depth))
}

// Her closed eye, her earring and her pearls.
fn ornaments(at: Vec2) -> F32 {
  eye = at - vec2(-3.9, -6.4)
  var light = bell(eye.y + eye.x * eye.x * 0.25, 0.13) * smoothstep(1.5, 0.8, eye.x.abs()) * 0.25
  light += bell((at - vec2(-11.6, 1)).length(), 0.42) * 1.6
  for k in 0..9 {
    along = F32(k) / 8
    pearl = vec2(mix(-18, -10.3, along), 12 + 6.4 * along - 2.4 * along * along)
    light += bell((at - pearl).length(), 0.3) * (0.15 + along)
  }

  light
}
