// How a whole glass answers the singer. Each mode is a damped oscillator that her voice drives.
import math { tau }
import shading { Vec2, direction, exp, modulo, vec2 }
import ./modes { Mode }

// A voice that's this many semitones off gives a mode half of the energy.
pub const resonance_width: F32 = 0.6

// A mode's swing builds up, or dies away, at this rate a second.
const damping: F32 = 1.4

// Full voice has a loudness of 1.
pub const humming: F32 = 0.55

pub data Voice { pitch: F32, loudness: F32 }

// A swing's length is how far its mode moves, and its angle is how far that leads the voice.
pub type Ringing { pub readonly swings: List<Vec2>, phase: F32 = 0 }

pub fn Ringing.new(modes: [Mode]) -> Ringing { Ringing { swings: modes.map(_ => Vec2.zero()) } }

// Hundreds of swings a second would be a blur, so they're shown slowed down, as by a strobe.
// This is in radians a second.
pub fn shown_rate(pitch: F32) -> F32 { tau * ((pitch - 40) / 36).exp2() }

// The swing that a mode settles into if the voice is held.
fn settled_swing(mode: Mode, voice: Voice) -> Vec2 {
  off = (voice.pitch - mode.pitch) / resonance_width
  vec2(1, -off) * (voice.loudness / (1 + off * off))
}

// How a glass rings once the voice has been held for a while.
pub fn Ringing.settled(modes: [Mode], voice: Voice) -> Ringing {
  Ringing { swings: modes.map(mode => settled_swing(mode, voice)) }
}

pub fn Ringing.step(edit self, modes: [Mode], voice: Voice, seconds: F32) {
  @phase = modulo(@phase + shown_rate(voice.pitch) * seconds, tau)
  for i, mode in modes {
    // Whatever is left of an earlier swing fades, and goes on at the mode's own rate meanwhile.
    settled = settled_swing(mode, voice)
    slip = direction((shown_rate(mode.pitch) - shown_rate(voice.pitch)) * seconds)
    @swings[i] = settled + (@swings[i] - settled).rotate(slip) * exp(-damping * seconds)
  }
}

// How much of its shape a mode adds to the glass at this moment.
fn Ringing.amount_of(self, mode: Size) -> F32 { @swings[mode].rotate(direction(@phase)).x }

// Sets each speck's offset from its home.
pub fn Ringing.displace(self, modes: [Mode], edit offsets: [Vec2]) {
  claim if modes.is_empty() {
    every offset in offsets { offset == Vec2.zero() }
  }

  offsets.fill(Vec2.zero())
  for i, mode in modes {
    amount = @amount_of(i)
    for speck, offset in mode.shape { offsets[speck] += offset * amount }
  }
}

// The most that a bond is stretched in the course of a swing.
pub fn Ringing.peak_stretch(self, modes: [Mode], bond: Size) -> F32 {
  var sum = Vec2.zero()
  for i, mode in modes { sum += @swings[i] * mode.stretches[bond] }
  sum.length()
}

// Which mode is stretching a bond most at this moment, or the lower of equals. One that's squeezing
// it counts for less than one that's still.
pub fn Ringing.most_stretching(self, modes: [Mode], bond: Size) -> Size? {
  proved require @swings.size == modes.size and every mode in modes { bond < mode.stretches.size }
  claim (result is none) == modes.is_empty()
  claim if result is some(most) {
    most < modes.size and every i in 0..modes.size { not @outranks(modes, bond, i, most) }
  }

  if modes.is_empty() { return none }
  var most: Size = 0
  for i in 1..modes.size {
    if @outranks(modes, bond, i, most) { most = i }
  }

  most
}

fn Ringing.outranks(self, modes: [Mode], bond: Size, one: Size, other: Size) -> Bool {
  lead = @amount_of(one) * modes[one].stretches[bond]
  rival = @amount_of(other) * modes[other].stretches[bond]
  lead > rival or (lead == rival and modes[one].pitch < modes[other].pitch)
}
