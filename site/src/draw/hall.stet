// The opera house behind the glass, and the song that crosses it.
import gpu
import graphics { RenderPass }
import shading {
  Quad, Rgb, Vec2, exp, fract, mix, noise, random, rgb, saturate, sin, smoothstep, vec2,
}
import ../singer { Breath }
import ./ink { Lens, bell, candle, color_of_pitch }
import ./portrait { mouth }

// A lamp on a balcony, or a mote of dust. Both are out of focus.
data Blur { at: Vec2, radius: F32, light: Rgb }

pub fn draw(edit pass: RenderPass, lens: Lens, song: [Breath]) {
  breaths = gpu.Buffer.of(song)
  pass.fill(
    pixel => air(pixel.position_2d(), lens.time) + sound(pixel.position_2d(), breaths.items())
  )

  blurs = List.filled_by(160, k => lamp(k, lens.time)) + List.filled_by(90, k => mote(k, lens.time))
  pass.draw_quads(
    gpu.Buffer.of(blurs),
    :add,
    blur => Quad.square(blur.at, blur.radius),
    (pixel, blur) => {
      out = (pixel.uv * 2 - 1).length()
      blur.light.with_alpha(smoothstep(1, 0.75, out) * (0.7 + 0.4 * out * out))
    },
  )
}

fn spotlight(at: Vec2) -> F32 { bell((at.x - (at.y + 20) * -0.22) / max(at.y + 190, 1), 0.2) }

fn air(at: Vec2, time: F32) -> Rgb {
  dark = rgb(0.001, 0.002, 0.007).mix(rgb(0.008, 0.002, 0.008), smoothstep(-85, 5, at.y))
  rays = noise(vec2((at.x - 38) / max(at.y + 190, 1) * 26, time * 0.12))
  haze = noise(at * 0.045 + vec2(time * -0.04, time * 0.02))
  halo = bell((at - mouth + vec2(14, 0)).length(), 29)
  dark
    + rgb(0.004, 0.009, 0.022) * spotlight(at) * (0.5 + 0.5 * rays + 0.4 * haze)
    + rgb(0.07, 0.011, 0.014) * halo
}

// The further the air is from her mouth, the older the breath that has reached it.
fn sound(at: Vec2, song: [Breath]) -> Rgb {
  distance = (at - mouth).length()
  age = (distance * 2).to_int_clamped(0, 1000)
  newer = song.get(age) else return rgb(0, 0, 0)
  older = song.get(age + 1) else newer
  wave = newer.wave.mix(older.wave, fract(distance * 2))
  crest = saturate(0.5 + 0.5 * wave.normalize_or_zero().x).powi(8)
  ahead = smoothstep(0.8, 1, (at.x - mouth.x) / max(distance, 0.01)) * smoothstep(1, 6, distance)
  color_of_pitch(newer.pitch) * (crest + 0.1) * ahead * wave.length_squared()
    * (0.6 * exp(-distance / 14) + 0.11 * exp(-distance / 55))
}

// The lamps hang in four tiers, which curve up and toward us at the sides.
fn lamp(k: Int, time: F32) -> Blur {
  (tier, x) = (F32(k % 4), (F32(k / 4) - 20 + random(k)) * 7.5)
  at = vec2(x, -9 - tier * 17 - x * x * (0.0003 + tier * 0.0006) + random(k + 200) * 2)
  flicker = 0.85 + 0.15 * sin(time * (0.5 + random(k + 400)) + F32(k))
  brightness =
    mix(0.003, 0.04, random(k + 600).powi(3)) * mix(0.35, 1.6, smoothstep(15, 80, x.abs()))
  Blur { at, radius: 1.3 + x.abs() * 0.018 + random(k + 800), light: candle * brightness * flicker }
}

fn mote(k: Int, time: F32) -> Blur {
  life = fract(random(k) + time * 0.008)
  at = vec2(random(k + 100) * 120 - 55 + sin(time * 0.2 + F32(k)) * 4, life * 100 - 100)
  glint = saturate(sin(time * 0.6 + F32(k) * 2)) * smoothstep(0, 0.1, life)
  Blur {
    at,
    radius: 0.25 + random(k + 300) * 0.25,
    light: rgb(0.1, 0.14, 0.2) * spotlight(at) * glint,
  }
}
