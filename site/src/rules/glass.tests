import shading { vec2 }
import ./ringing { humming }
import ./shapes { Shape }

fn sing(edit glass: Glass, pitch: F32, loudness: F32, steps: Int) {
  for _ in 0..steps { glass.step(Voice { pitch, loudness }, 1.0 / 60.0) }
}

fn worst_pitch(glass: Glass) -> F32 {
  glass.piece.modes.max_by(mode => mode.worst_stretch())?.pitch else panic("it has no modes")
}

test "each glass has a note that shatters it, and can then be put back exactly" {
  var glass = Glass.new(Piece.new(each(Shape.all).outline()))
  sing(edit glass, worst_pitch(glass), 1, 700)
  expect glass.phase is :shattered(wreck) and wreck.shards.size > 15
  expect glass.offsets.any(offset => offset.length() > 20)

  glass.touch(:gather)
  sing(edit glass, 60, 1, 200)
  expect glass.offsets == glass.piece.lattice.at_rest()
}

test "humming breaks no sound glass on the shelf" {
  var glass = Glass.new(Piece.new(each(Shape.all).outline()))
  for pitch in glass.piece.modes.map(mode => mode.pitch) { sing(edit glass, pitch, humming, 200) }
  expect glass.origin() is none
}

test "the origin is the bond that was most stretched when the glass gave way" {
  var glass = Glass.new(Piece.new(Shape.goblet.outline()))
  while glass.phase is :ringing(_) {
    expect glass.piece.lattice.bonds.all(bond => bond.stretch(glass.offsets) < 0.040002)
    sing(edit glass, worst_pitch(glass), 1, 1)
  }

  lattice = copy glass.piece.lattice
  worst = lattice.bonds.max_by(bond => bond.stretch(glass.offsets)) else panic("it has no bonds")
  expect worst.stretch(glass.offsets) > 0.04
  sing(edit glass, 40, 0, 400)
  expect glass.origin() == (lattice.specks[worst.a].home + lattice.specks[worst.b].home) / 2
  expect glass.last_pitch == worst_pitch(glass)
}

test "a harmless note breaks a scratched glass, at the scratch" {
  var glass = Glass.new(Piece.new(Shape.fork.outline()))
  pitch = glass.piece.modes[1].pitch
  sing(edit glass, pitch, 1, 400)
  expect glass.origin() is none

  for _ in 0..2 { glass.touch(:scratch(vec2(0, -38), vec2(20, -38))) }
  expect glass.origin() is none
  sing(edit glass, pitch, 1, 100)
  expect glass.origin() is some(at) and (at - vec2(9, -38)).length() < 3
}

test "polishing off the putty doesn't break a glass that was bearing its note" {
  var glass = Glass.new(Piece.new(Shape.heart.outline()))
  for _ in 0..6 { glass.touch(:dab(vec2(1.3, -51.6))) }
  sing(edit glass, 72.57, 1, 240)
  expect glass.origin() is none

  glass.touch(:polish)
  sing(edit glass, 72.57, 0, 120)
  expect glass.origin() is none
}

test "of two scratches that give way in one step, the origin is at the one that did so first" {
  var glass = Glass.new(Piece.new(Shape.goblet.outline()))
  for _ in 0..3 { glass.touch(:scratch(vec2(-30, -46), vec2(0, -46))) }
  for _ in 0..2 { glass.touch(:scratch(vec2(0, -44), vec2(30, -44))) }

  // The left one passes its strength a fifth of the way through a step, and the right two fifths.
  sing(edit glass, worst_pitch(glass), 1, 100)
  expect glass.origin() is some(at) and (at - vec2(-21, -46)).length() < 1
}
