// What a hand leaves on the glass: scratches, and dabs of putty.
import gpu
import graphics { RenderPass }
import shading { Quad, Rgba, Vec2, noise, rgb, saturate, sin, sqrt, vec2 }
import ../rules/outline { distance_to_segment }
import ../rules/piece { Dab, Nick }
import ./ink { Lens, bell }
import ./pose { Pose }

data Groove { from: Vec2, to: Vec2 }
data Lump { pose: Pose, radius: F32 }

pub fn draw_nicks(edit pass: RenderPass, lens: Lens, nicks: [Nick], poses: [Pose]) {
  grooves = nicks.map(nick => {
    (pose, half) = (poses[nick.speck], nick.along * 0.55)
    Groove { from: pose.carry(nick.at - half), to: pose.carry(nick.at + half) }
  })

  pass.draw_quads(
    gpu.Buffer.of(grooves),
    :alpha,
    groove => Quad.stroke(groove.from, groove.to, 0.6),
    (pixel, groove) => {
      at = pixel.position_2d()
      width = 0.05 + 0.16 * noise(at * 3) + lens.pixel * 0.4
      rgb(1.6, 1.6, 1.5).with_alpha(bell(distance_to_segment(at, groove.from, groove.to), width))
    },
  )
}

pub fn draw_dabs(edit pass: RenderPass, lens: Lens, dabs: [Dab], poses: [Pose]) {
  lumps = dabs.map(dab => Lump { pose: poses[dab.speck], radius: dab.radius() })
  pass.draw_quads(
    gpu.Buffer.of(lumps),
    :alpha,
    lump => Quad.square(lump.pose.at, lump.radius * 1.3),
    (pixel, lump) => lump.shade(pixel.position_2d(), lens),
  )
}

// It's a lumpy ball, with a thumbprint in it.
fn Lump.shade(self, at: Vec2, lens: Lens) -> Rgba {
  out = (at - @pose.at) / @radius
  own = out.rotate(@pose.turn * vec2(1, -1))
  reach = out.length() + (noise(own * 1.4 + @pose.home) - 0.5) * 0.3
  facing = saturate(out.dot(vec2(0.35, -0.65)) + 0.6 * sqrt(saturate(1 - reach * reach)))
  print = 1 + bell((own - 0.1).length(), 0.5) * (0.2 * sin((own - 0.2).length() * 34) - 0.3)
  rgb(0.09, 0.012, 0.012)
    .mix(rgb(0.85, 0.22, 0.08), facing * facing * print)
    .with_alpha(lens.cover((1 - reach) * @radius))
}
