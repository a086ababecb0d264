fn through(points: [(F32, F32)], is_filled: Bool) -> Stroke {
  Stroke { beads: points.map(((x, y)) => Bead { at: vec2(x, y), radius: 2 }), is_filled }
}

const square: List<(F32, F32)> = [(0, 0), (20, 0), (20, 20), (0, 20)]

test "a rod is glass only along its path" {
  outline = Outline { strokes: [through(square, false)] }
  expect outline.depth_at(vec2(10, 0)) == 2
  expect outline.depth_at(vec2(10, 10)) == -8
  expect outline.depth_at(vec2(0, 10)) == -8
}

test "a loop is filled, whichever way it was drawn and however often" {
  for points in [square, square.reversed(), square + square] {
    outline = Outline { strokes: [through(points, true)] }
    expect outline.depth_at(vec2(10, 10)) == 12
    expect outline.depth_at(vec2(-5, 10)) == -3
    expect outline.bounds() == Bounds { low: vec2(-2, -2), high: vec2(22, 22) }
  }
}

test "the corner between two strokes is filled in" {
  (across, down) = (through([(0, 0), (20, 0)], false), through([(0, 0), (0, 20)], false))
  corner = vec2(2.2, 2.2)
  expect across.depth_at(corner) < 0 and down.depth_at(corner) < 0
  expect Outline { strokes: [across, down] }.depth_at(corner) > 0
}

test "rounding a rod cuts its corners and keeps its ends" {
  rounded = through([(0, 0), (8, 0), (8, 8)], false).rounded()
  expect rounded == through([(0, 0), (2, 0), (6, 0), (8, 2), (8, 6), (8, 8)], false)
}

test "a loop that's rounded with its ends kept has a rod's beads, and is still filled" {
  rounded = through(square, true).rounded(keeps_ends: true)
  expect rounded.is_filled and rounded.beads == through(square, false).rounded().beads
}
