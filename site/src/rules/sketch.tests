import ./glass { Glass }
import ./notes { most_stretching_mode }
import ./pen { Scribble, cooled, line, scaled, sketch_of }
import ./piece { Piece }
import ./ringing { Voice }

test "nothing, or a dot, can't be cooled" {
  expect Sketch.new().cool() is none
  expect sketch_of([line([(3, -30)])]).cool() is none
}

test "a small loop is filled, blown up, and lowered onto the stand" {
  outline = cooled([line([(10, -60), (30, -60), (30, -40), (10, -40), (10, -56)])])
  expect (outline.bounds().high - vec2(24.6, stand_y)).length() < 0.01
  expect outline.depth_at(vec2(0, -26)) > 20
}

test "half of a vase, drawn from the mirror and back to it, makes a solid vase" {
  vase = cooled([line([(1, -60), (20, -60), (10, -5), (1, -5)])], is_mirrored: true)
  expect vase.depth_at(vec2(-8, -40)) > 5 and vase.depth_at(vec2(8, -40)) > 5
}

test "the pen runs out, and undoing a line gives the glass back" {
  zigzag = List.filled_by(40, i => vec2(F32(i % 2) * 900 - 450, -F32(i)))
  var sketch = sketch_of([zigzag])
  expect sketch.is_full() and cooled([zigzag]).bounds().high.x < 45
  sketch.undo()
  expect not sketch.is_full() and not sketch.can_cool()
}

test "any scribble becomes one glass, which can be sung at and put back" (
  a: Scribble,
  b: Scribble,
  is_mirrored: Bool,
) {
  set_time_limit(300s)
  drawn = sketch_of([scaled(a, 0.4), scaled(b, 0.4)], is_mirrored).cool() else return
  var glass = Glass.new(Piece.new(drawn))
  lattice = copy glass.piece.lattice
  for bead in drawn.strokes.flat_map(stroke => stroke.beads) {
    expect lattice.specks.any(speck => (speck.home - bead.at).length() < lattice.grid.spacing)
  }

  if glass.piece.modes.is_empty() { return }
  voice = Voice { pitch: most_stretching_mode(glass.piece).pitch, loudness: 1 }
  for _ in 0..500 { glass.step(voice, 1.0 / 60.0) }
  expect glass.offsets.all(offset => offset.length() < 150)
  if glass.phase is not :shattered(_) { return }
  glass.touch(:gather)
  for _ in 0..200 { glass.step(voice, 1.0 / 60.0) }
  expect glass.offsets == lattice.at_rest()
}

test "an H is still an H when its bar is drawn last" {
  outline = cooled([
    line([(-15, -65), (-15, -5)]),
    line([(15, -65), (15, -5)]),
    line([(-15, -35), (15, -35)]),
  ])
  for y in -70..0 {
    expect (outline.depth_at(vec2(0, F32(y))) > 0) == (-36 <= y <= -32)
  }
}
