// The last touches to a picture: the glow around bright things, and the piano's polished lid.
import graphics { Frame, Texture }
import shading { Rgb, Vec2, black, exp, noise, rgb, smoothstep, transparent, vec2 }
import ./ink { Lens, bell }

// The glow is worked out on a picture this high, whatever the window's size.
const glow_height = 240

pub fn glow_of(edit frame: Frame, scene: Texture) -> Texture {
  width = (glow_height * frame.width / frame.height).clamp(1, 2048)
  across = blur(edit frame, scene, width, vec2(1 / F32(width), 0))
  blur(edit frame, across, width, vec2(0, 1 / F32(glow_height)))
}

fn blur(edit frame: Frame, source: Texture, width: Int, stride: Vec2) -> Texture {
  frame.render_to_texture(width, glow_height, transparent, (edit pass) => {
    pass.fill(pixel => {
      var sum = black
      for tap in -7..=7 {
        sum += source.sample(pixel.uv + stride * F32(tap)).rgb() * bell(F32(tap), 4)
      }

      sum / 7
    })
  })
}

pub fn light_at(at: Vec2, lens: Lens, scene: Texture, glow: Texture) -> Rgb {
  uv = lens.uv_of(at)
  direct = scene.sample(uv).rgb() + glow.sample(uv).rgb() * 0.35
  light = direct.mix(lid(at, lens, scene, glow), lens.cover(at.y))
  light * (1 - 0.5 * smoothstep(0.35, 0.8, (uv - 0.5).length()))
}

// The lid mirrors the stage, and blurs it more the further it is from the glass.
fn lid(at: Vec2, lens: Lens, scene: Texture, glow: Texture) -> Rgb {
  below = max(at.y, 0)
  grain = noise(vec2(at.x * 0.03, at.y * 2.5))
  mirrored = lens.uv_of(vec2(at.x + (grain - 0.5) * below * 0.04, -below - 0.3))
  image = scene.sample(mirrored).rgb().mix(glow.sample(mirrored).rgb(), smoothstep(-2, 12, below))
  pool = bell(at.x, 48) * (exp(-below / 5) * (0.85 + 0.3 * grain) + 3 * exp(-below * 5))
  rgb(0.002, 0.002, 0.005)
    + image / (image * 5 + 1) * 0.5 * exp(-below / 9)
    + rgb(0.014, 0.022, 0.045) * pool
}

// Brings any amount of light into the screen's range, as film does.
pub fn expose(light: Rgb) -> Rgb { light.map(amount => 1 - exp(-1.25 * amount)) }
