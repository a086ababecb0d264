// A pitch is counted in semitones, as on a MIDI keyboard, where 69 is the A at 440 Hz.

// The singer's range is six octaves, from C2 to C8.
pub const lowest: F32 = 36
pub const highest: F32 = 108

const names: List<Text> = ["C", "C♯", "D", "E♭", "E", "F", "F♯", "G", "A♭", "A", "B♭", "B"]

pub fn from_hertz(frequency: F64) -> F32 { F32(69.0 + 12.0 * (frequency / 440.0).log2()) }

pub fn exact_hertz(pitch: F32) -> F64 { 440.0 * ((F64(pitch) - 69.0) / 12.0).exp2() }

pub fn hertz(pitch: F32) -> Int { exact_hertz(pitch).round().to_int_clamped() }

// The name of the nearest note.
pub fn name(pitch: F32) -> Text {
  key = pitch.round().to_int_clamped(12, 127)
  "{names[key % 12]}{key / 12 - 1}"
}

// These convert between a pitch and its place in the singer's range, from 0 to 1.
pub fn share_of(pitch: F32) -> F32 { (pitch - lowest) / (highest - lowest) }
pub fn at_share(share: F32) -> F32 { lowest + share * (highest - lowest) }

expect from_hertz(880.0) == 81 and hertz(57) == 220 and hertz(60) == 262
expect name(60) == "C4" and name(69.6) == "B♭4" and name(59.4) == "B3"
expect at_share(0.25) == 54 and share_of(54) == 0.25
