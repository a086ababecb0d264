// How many steps each of these frames gets, after one at 0.
fn steps_for(frames: [F64]) -> List<Int> {
  var metronome = Metronome.new(0.0), counts = List<Int>()
  for frame in frames {
    metronome.advance_to(frame)
    var count = 0
    while metronome.take_step() { count += 1 }
    counts.push(count)
  }

  counts
}

test "frames that jitter get their steps evenly, at 60 or 120 a second" {
  expect steps_for([16.0, 34.0, 49.0, 67.0]) == [1, 1, 1, 1]
  expect steps_for([9.0, 16.0, 24.0, 34.0, 41.0, 49.0]) == [0, 1, 0, 1, 0, 1]
}

test "a long gap is made up by only six steps, and the frames after it are even again" {
  expect steps_for([5000.0, 5016.0, 5034.0, 5049.0]) == [6, 1, 1, 1]
}
