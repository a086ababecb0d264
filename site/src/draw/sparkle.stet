// The light that a breaking glass gives off.
import gpu
import graphics { RenderPass }
import math { tau }
import shading { Quad, Vec2, cos, exp, rgb, saturate, sin }
import ../glitter { Glint }
import ./ink { Lens, bell, ice }

// Each glint is a small star, which flashes one color of the rainbow as it turns.
pub fn draw_glints(edit pass: RenderPass, lens: Lens, glints: [Glint]) {
  pass.draw_quads(
    gpu.Buffer.of(glints),
    :add,
    glint => Quad.square(glint.at, 1.8),
    (pixel, glint) => {
      out = (pixel.position_2d() - glint.at).abs()
      flash = saturate(sin(glint.life * 55 + glint.hue * 90)).powi(12)
      core = bell(out.length(), 0.15) * (0.4 + 4 * flash)
      rays = bell(min(out.x, out.y), lens.pixel * 0.6) * saturate(1 - out.length() / 1.8).powi(4)
      color = (rgb(0, 0.33, 0.67) + glint.hue).map(turn => 0.75 + 0.25 * cos(turn * tau))
        * rgb(1, 0.85, 1)
      (color * (core + 1.5 * rays * flash)).with_alpha(saturate(glint.life * 4))
    },
  )
}

// A flare and a ring spread from the first bond as it fails. `progress` goes from 0 to 1.
pub fn draw_snap(edit pass: RenderPass, origin: Vec2, progress: F32) {
  pass.draw_quads(
    gpu.Buffer.of([origin]),
    :add,
    at => Quad.square(at, 40),
    (pixel, at) => {
      out = pixel.position_2d() - at
      flare =
        (bell(out.length(), 1.2) * 5 + bell(out.y, 0.2) * bell(out.x, 11) * 2) * exp(-progress * 70)
      ring = bell(out.length() - progress * 260, 0.15 + progress * 5) * 0.25
      (ice * (flare + ring)).with_alpha(saturate(1 - out.length() / 40).powi(3))
    },
  )
}
