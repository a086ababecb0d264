// The brass stand, which is as wide as the specks that it grips.
import gpu
import graphics { RenderPass }
import shading { Quad, Rgba, Vec2, rgb, smoothstep, vec2 }
import ../rules/lattice { Lattice }
import ./ink { Lens, bell }

const height: F32 = 2.6

pub data Stand { x: F32, half_width: F32 }

pub fn Stand.under(lattice: Lattice) -> Stand {
  gripped = lattice.specks.filter(speck => speck.is_gripped).map(speck => speck.home.x)
  (left, right) = (gripped.min() else 0, gripped.max() else 0)
  Stand { x: (left + right) / 2, half_width: (right - left) / 2 + 1.5 }
}

pub fn Stand.draw(self, edit pass: RenderPass, lens: Lens) {
  pass.draw_quads(
    gpu.Buffer.of([self]),
    :alpha,
    stand => Quad.rectangle(
      vec2(stand.x, -height / 2),
      vec2(stand.half_width * 2 + 8, height + 1),
      0,
    ),
    (pixel, stand) => stand.shade(pixel.position_2d(), lens),
  )
}

// It's turned on a lathe, with a flared foot and a bead around its lip.
fn Stand.shade(self, at: Vec2, lens: Lens) -> Rgba {
  radius = @half_width + 2.2 * smoothstep(-1.7, -0.3, at.y) + 0.6 * bell(at.y + height - 0.5, 0.45)
  across = (at.x - @x) / radius
  polish = 0.05 + 0.6 * bell(across - 0.4, 0.2) + 0.22 * bell(across + 0.75, 0.15)
  rings = 0.45 + 1.3 * bell(at.y + height - 0.3, 0.3) + bell(at.y + 0.8, 0.3)
  (rgb(1, 0.56, 0.16) * polish * rings).with_alpha(
    lens.cover(min(radius - (at.x - @x).abs(), at.y + height))
  )
}
