// The singer, who glides toward the pitch that she's asked for.
import math { tau }
import shading { Vec2, clamp, direction, mix, modulo }
import ./rules/pitch
import ./rules/ringing { Voice, shown_rate }

const remembered_steps = 400

// One moment of her song. The wave's length is its loudness, and its angle is its phase.
pub data Breath { wave: Vec2, pitch: F32 }

// `song` has a Breath for each step, with the newest first, so that it can be drawn crossing the
// air.
pub type Singer {
  pub readonly voice: Voice,
  pub readonly wanted_pitch: F32,
  pub readonly song: List<Breath>,
  phase: F32 = 0,
}

pub fn Singer.new(start: F32) -> Singer {
  Singer {
    voice: Voice { pitch: start, loudness: 0 },
    wanted_pitch: start,
    song: List.filled(remembered_steps, Breath { wave: Vec2.zero(), pitch: start }),
  }
}

pub fn Singer.aim(edit self, wanted: F32) {
  @wanted_pitch = clamp(wanted, pitch.lowest, pitch.highest)
}

// She falls silent at once, and is on this pitch without a glide.
pub fn Singer.rest_on(edit self, note: F32) {
  (@voice, @wanted_pitch) = (Voice { pitch: note, loudness: 0 }, note)
}

pub fn Singer.step(edit self, loudness: F32, seconds: F32) {
  @voice.pitch = mix(@voice.pitch, @wanted_pitch, 12 * seconds)
  @voice.loudness = mix(@voice.loudness, loudness, 2 * seconds)
  @phase = modulo(@phase + 2 * shown_rate(@voice.pitch) * seconds, tau)
  @song.insert(0, Breath { wave: direction(@phase) * @voice.loudness, pitch: @voice.pitch })
  @song.truncate(remembered_steps)
}
