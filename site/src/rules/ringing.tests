const lone: List<Mode> = [Mode { pitch: 70, shape: [vec2(2, 0)], stretches: [0.03] }]

fn sing(edit ringing: Ringing, pitch: F32, loudness: F32, frames: Int) {
  for _ in 0..frames { ringing.step(lone, Voice { pitch, loudness }, 1.0 / 60.0) }
}

fn widest_offset(pitch: F32) -> F32 {
  var ringing = Ringing.new(lone), offsets = [Vec2.zero()], widest: F32 = 0
  sing(edit ringing, pitch, 1, 300)
  for _ in 0..120 {
    sing(edit ringing, pitch, 1, 1)
    ringing.displace(lone, edit offsets)
    widest = max(widest, offsets[0].length())
  }

  widest
}

test "a mode swings fully at its own pitch, and hardly at all half an octave away" {
  expect 1.98 < widest_offset(70) <= 2
  expect widest_offset(64) < 0.21 and widest_offset(76) < 0.21
}

test "a swing takes time to build, and dies away in silence" {
  var ringing = Ringing.new(lone)
  sing(edit ringing, 70, 1, 30)
  expect 0.014 < ringing.peak_stretch(lone, 0) < 0.016
  sing(edit ringing, 70, 0, 300)
  expect ringing.peak_stretch(lone, 0) < 0.0001
}

// All of these modes swing alike, since they're equally far from her pitch.
fn most_stretching_of(stretches: [(F32, F32)]) -> Size? {
  modes = stretches.map(((pitch, stretch)) => Mode { pitch, shape: [], stretches: [stretch] })
  Ringing.settled(modes, Voice { pitch: 70, loudness: 1 }).most_stretching(modes, 0)
}

test "the mode that stretches a bond most isn't one that squeezes it, and is the lower of equals" {
  expect most_stretching_of([(69, 0.01), (71, 0.02)]) == 1
  expect most_stretching_of([(69, -0.05), (71, 0.02)]) == 1
  expect most_stretching_of([(69, 0.02), (71, 0.02)]) == 0
  expect most_stretching_of([(71, 0.02), (69, 0.02)]) == 1
  expect most_stretching_of([]) is none
}
