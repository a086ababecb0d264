// What becomes of an unscratched glass when its strongest note is held at full voice.
import math { tau }
import shading { Vec2, direction, vec2 }
import ./glass { Glass }
import ./notes { most_stretching_mode, strongest_mode }
import ./ornaments { Ornament, middle }
import ./pen { closed, cooled }
import ./piece { Piece }
import ./pitch
import ./ringing { Voice }
import ./shapes { Shape }

// Returns the name of the note that was sung, and the bond that failed first.
fn shatter_by_most_stretching_note(piece: Piece) -> (Text, Size) {
  note = most_stretching_mode(piece).pitch
  (pitch.name(note), expect_to_shatter(piece, note))
}

// Returns the bond that failed first.
fn expect_to_shatter(piece: Piece, note: F32) -> Size {
  voice = Voice { pitch: note, loudness: 1 }
  var glass = Glass.new(piece)
  for _ in 0..600 {
    if glass.phase is :ringing(_) { glass.step(voice, 1.0 / 60.0) }
  }

  expect glass.damage.is_broken.count(it => it) == 1
  first = glass.damage.is_broken.find(true) else panic("one is broken")
  var counts = List<Size>()
  while glass.phase is :cracking(_) {
    glass.step(voice, 1.0 / 60.0)
    counts.push(glass.damage.breaks.size)
  }

  expect_many_shards(glass)
  expect_slow_motion(counts)
  expect_running_cracks(glass)

  glass.touch(:gather)
  for _ in 0..200 { glass.step(voice, 1.0 / 60.0) }
  expect glass.offsets == piece.lattice.at_rest()
  expect glass.origin() == piece.lattice.middle_of(first)
  first
}

// It lasts six seconds, and no one of them has most of the breaks. `counts` has how many there were
// after each step.
fn expect_slow_motion(counts: [Size]) {
  expect counts.size / 60 == 6
  for step in 60..counts.size {
    expect 2 * (counts[step] - counts[step - 60]) <= counts[counts.size - 1]
  }
}

fn expect_many_shards(glass: Glass) {
  :shattered(wreck) = glass.phase else panic("it hasn't come apart")
  (sizes, specks) = (wreck.partition.members.map(shard => shard.size), glass.offsets.size)
  expect sizes.count(size => size >= 5) >= 12
  expect sizes.all(size => 2 * size <= specks)
  expect 20 * sizes.count(size => size == 1) < specks
}

// Most breaks carry on from an earlier one, and aren't sprinkled over the glass.
fn expect_running_cracks(glass: Glass) {
  var cracked = Set<Size>(), fresh_starts = 0
  for failure in glass.damage.breaks {
    bond = glass.piece.lattice.bonds[failure.bond]
    if not cracked.has(bond.a) and not cracked.has(bond.b) { fresh_starts += 1 }
    cracked.add(bond.a)
    cracked.add(bond.b)
  }

  expect 5 * fresh_starts < glass.damage.breaks.size
}

test "a drawn ornament shatters, from its own note and first bond" {
  set_time_limit(120s)
  (ornament, note, first) = each(
    (Ornament.star, "G3", 3602),
    (Ornament.tilted_star, "C♯3", 3565),
    (Ornament.diamond, "B♭3", 3639),
    (Ornament.heart, "D3", 3673),
    (Ornament.bauble, "C6", 3507),
    (Ornament.pane, "C♯5", 7152),
  )
  piece = Piece.new(cooled([closed(ornament.corners())]))
  expect shatter_by_most_stretching_note(piece) == (note, first)
}

test "each glass on the shelf shatters, from its own note and first bond" {
  set_time_limit(120s)
  (shape, note, first) = each(
    (Shape.goblet, "E5", 603),
    (Shape.swan, "D6", 1531),
    (Shape.snowflake, "C5", 1442),
    (Shape.stag, "C6", 1141),
    (Shape.heart, "A♭4", 1900),
    (Shape.fork, "E5", 1731),
  )
  expect shatter_by_most_stretching_note(Piece.new(shape.outline())) == (note, first)
}

type Percent = Int where 40 <= it <= 130
type Degrees = Int where 0 <= it < 360
type Radius = Int where 10 <= it <= 33
type Radii = List<Radius> where 3 <= it.size <= 12

// Each dab picks a speck, and is pressed on so many times.
type Presses = Int where 1 <= it <= 6
type Putty = List<(u16, Presses)> where it.size <= 3

fn with_putty(take piece: Piece, putty: Putty) -> Piece {
  for (pick, presses) in putty {
    at = piece.lattice.specks[Int(pick) % piece.lattice.specks.size].home
    for _ in 0..presses { _ = piece.add_putty(at) }
  }

  piece
}

fn tilted(arms: [Vec2], tilt: Degrees) -> Piece {
  corners = arms.map(arm => middle + arm.rotate(direction(F32(tilt) * tau / 360)))
  Piece.new(cooled([closed(corners)]))
}

// A very squat drawing has no note in her range, and a very floppy one has none that breaks it.
fn has_breaking_note(piece: Piece) -> Bool {
  piece.modes.any(mode => piece.load_at(mode.pitch) > 1)
}

test "an ornament shatters at any size and tilt, with putty or without" (
  ornament: Ornament,
  width: Percent,
  height: Percent,
  tilt: Degrees,
  putty: Putty,
) {
  set_time_limit(10m)
  arms = ornament.corners().map(at => (at - middle) * vec2(F32(width), F32(height)) / 100)
  piece = with_putty(tilted(arms, tilt), putty)
  if has_breaking_note(piece) { _ = expect_to_shatter(piece, strongest_mode(piece).pitch) }
}

test "any outline that's drawn around a point shatters" (radii: Radii, tilt: Degrees) {
  set_time_limit(10m)
  arms = List.filled_by(radii.size, i => direction(F32(i) * tau / F32(radii.size)) * F32(radii[i]))
  piece = tilted(arms, tilt)
  if has_breaking_note(piece) { _ = expect_to_shatter(piece, strongest_mode(piece).pitch) }
}

test "a glass from the shelf shatters with any putty on it" (shape: Shape, putty: Putty) {
  set_time_limit(10m)
  piece = with_putty(Piece.new(shape.outline()), putty)
  _ = expect_to_shatter(piece, strongest_mode(piece).pitch)
}
