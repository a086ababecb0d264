// The piano's keys along the bottom of the window, and the chart of the hunt that rises from them.
// Both span the singer's range, so the pointer is always above the key that she's singing.
import gpu
import graphics { RenderPass }
import shading { Quad, Rgb, Rgba, Vec2, exp, fract, modulo, rgb, round, smoothstep, step, vec2 }
import ../rules/pitch
import ../rules/ringing { Voice }
import ../survey { Survey, pitch_of, sample_count }
import ./finish { expose }
import ./ink { Lens, bell, color_of_pitch, mint }

// Heights are in hundredths of the window's. style.css places the notes' labels to suit them.
const keys_height: F32 = 4.5
const breaking_height: F32 = 11
const total_height: F32 = 16

// `pixel` is the size of one pixel, in semitones across and in hundredths up.
data Keyboard { voice: Voice, pixel: Vec2, shown: F32 }

// Each sample has a load, and how well that's known.
fn samples_of(survey: Survey) -> List<Vec2> {
  List.filled_by(sample_count, i => {
    vec2(survey.answer_to(pitch_of(i))?.load_at(pitch_of(i)) else 0, survey.heard[i])
  })
}

pub fn draw(
  edit pass: RenderPass,
  lens: Lens,
  survey: Survey,
  earlier: read Survey?,
  voice: Voice,
  shown: F32,
) {
  samples = gpu.Buffer.of(samples_of(survey))
  faint =
    gpu.Buffer.of(earlier.map(it => samples_of(it)) else List.filled(sample_count, Vec2.zero()))
  span = vec2(pitch.highest - pitch.lowest, 100)
  board = Keyboard { voice, pixel: span * lens.pixel / lens.view.size, shown }
  size = lens.view.size * vec2(1, total_height / 100)
  quad = Quad.rectangle(lens.view.top_left + lens.view.size - size / 2, size, 0)
  pass.draw_quads(
    gpu.Buffer.of([board]),
    :premultiplied,
    _ => quad,
    (pixel, it) => it.shade(pixel.uv, samples.items(), faint.items()),
  )
}

fn Keyboard.shade(self, uv: Vec2, samples: [Vec2], faint: [Vec2]) -> Rgba {
  (note, height) = (pitch.at_share(uv.x), (1 - uv.y) * total_height)
  if height < keys_height { return expose(@keys(note, height / keys_height)).opaque() }

  place = uv.x * F32(sample_count - 1)
  left = place.to_int_clamped(0, sample_count - 2)
  between = place - F32(left)
  behind = mint * 0.22 * @curve(height, faint[left], faint[left + 1], between)
    * (1 - @curve(height, samples[left], samples[left + 1], between))
  light = behind + @chart(note, height, samples[left], samples[left + 1], between)
  expose(light * @shown).with_alpha(0)
}

fn is_black(key: F32) -> Bool { modulo(key * 7 + 1.5, 12) > 7 }

// `up` goes from 0 at the front of the keys to 1 at the felt behind them.
fn Keyboard.keys(self, note: F32, up: F32) -> Rgb {
  if up > 0.93 { return rgb(0.1, 0.004, 0.012) }

  // In front of a black key, the white keys on each side share its width.
  nearest = round(note)
  is_on_black = is_black(nearest) and up > 0.36
  neighbor = if note < nearest { nearest - 1 } else { nearest + 1 }
  key = if is_black(nearest) and not is_on_black { neighbor } else { nearest }
  gap = if is_black(nearest) {
    nearest
  } else if is_black(neighbor) {
    neighbor
  } else {
    (nearest + neighbor) / 2
  }

  lit = color_of_pitch(note) * @voice.loudness
    * (2.5 * smoothstep(0.7, 0.3, (key - @voice.pitch).abs()) + 0.08 * bell(note - @voice.pitch, 5))
  if is_on_black {
    return rgb(0.003, 0.003, 0.006) * (1 + 4 * bell(up - 0.43, 0.04)) + lit * 0.6
  }

  ivory = rgb(0.1, 0.085, 0.085) * (1.1 - up) * (0.35 + 0.65 * @shown)
  (ivory + lit) * smoothstep(0.3, 1.3, (note - gap).abs() / @pixel.x)
}

// A load of 1 reaches the line at which the glass breaks, and greater ones are squeezed in above
// it.
fn height_of(load: F32) -> F32 {
  keys_height + (breaking_height - keys_height) * min(load, 1.6 - 0.6 / max(load, 1).powi(2))
}

// How much of a pixel the chart's line covers, between two samples. It's as faint as it's unknown.
fn Keyboard.curve(self, height: F32, left: Vec2, right: Vec2, between: F32) -> F32 {
  here = left.mix(right, between)
  steepness = (height_of(right.x) - height_of(left.x)) * 4 * @pixel.x / @pixel.y
  bell((height - height_of(here.x)) / @pixel.y, vec2(1, steepness).length()) * here.y * here.y
}

fn Keyboard.chart(self, note: F32, height: F32, left: Vec2, right: Vec2, between: F32) -> Rgb {
  here = left.mix(right, between)
  curve = @curve(height, left, right, between)
  under = step(height, height_of(here.x)) * (0.02 + (height - keys_height) * 0.05) * here.y * here.y
  danger = step(breaking_height, height) * (curve + under)
  limit = bell((height - breaking_height) / @pixel.y, 0.7) * step(fract(note * 2), 0.5)

  // The needle stops at the dashed line, since the notes' labels are above that.
  needle = bell((note - @voice.pitch) / @pixel.x, 1) * exp((keys_height - height) * 0.15)
    * smoothstep(breaking_height, breaking_height - 1, height)
  color_of_pitch(note) * (curve * 1.6 + under)
    + rgb(2, 1.4, 0.4) * danger
    + rgb(0.09, 0.055, 0.025) * limit
    + rgb(1, 0.9, 0.8) * needle
}
