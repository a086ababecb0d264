import shading { vec2 }
import ./notes { most_stretching_mode }
import ./pitch { hertz }
import ./ringing { humming }
import ./shapes { Shape }

fn sing(edit glass: Glass, pitch: F32, loudness: F32, steps: Int) {
  for _ in 0..steps { glass.step(Voice { pitch, loudness }, 1.0 / 60.0) }
}

test "each glass has a note that shatters it, and can then be put back exactly" {
  var glass = Glass.new(Piece.new(each(Shape.all).outline()))
  note = most_stretching_mode(glass.piece).pitch
  sing(edit glass, note, 1, 700)
  expect glass.phase is :shattered(wreck) and wreck.shards.size > 15
  expect glass.offsets.any(offset => offset.length() > 20)

  glass.touch(:gather)
  sing(edit glass, 60, 1, 200)
  expect glass.offsets == glass.piece.lattice.at_rest()
}

test "humming breaks no sound glass on the shelf" {
  var glass = Glass.new(Piece.new(each(Shape.all).outline()))
  for pitch in glass.piece.modes.map(mode => mode.pitch) { sing(edit glass, pitch, humming, 200) }
  expect glass.origin() is none
}

test "the origin is the bond that was most stretched when the glass gave way" {
  var glass = Glass.new(Piece.new(Shape.goblet.outline()))
  note = most_stretching_mode(glass.piece).pitch
  while glass.phase is :ringing(_) {
    expect glass.piece.lattice.bonds.all(bond => bond.stretch(glass.offsets) < 0.040002)
    sing(edit glass, note, 1, 1)
  }

  lattice = copy glass.piece.lattice
  worst = lattice.bonds.max_by(bond => bond.stretch(glass.offsets)) else panic("it has no bonds")
  expect worst.stretch(glass.offsets) > 0.04
  sing(edit glass, 40, 0, 400)
  expect glass.origin() == (lattice.specks[worst.a].home + lattice.specks[worst.b].home) / 2
  expect glass.last_pitch == note
}

test "a harmless note breaks a scratched glass, at the scratch" {
  var glass = Glass.new(Piece.new(Shape.fork.outline()))
  pitch = glass.piece.modes[1].pitch
  sing(edit glass, pitch, 1, 400)
  expect glass.origin() is none

  for _ in 0..2 { glass.touch(:scratch(vec2(0, -38), vec2(20, -38))) }
  expect glass.origin() is none
  sing(edit glass, pitch, 1, 100)
  expect glass.origin() is some(at) and (at - vec2(9, -38)).length() < 3
}

test "polishing off the putty doesn't break a glass that was bearing its note" {
  var glass = Glass.new(Piece.new(Shape.heart.outline()))
  for _ in 0..6 { glass.touch(:dab(vec2(1.3, -51.6))) }
  sing(edit glass, 72.57, 1, 240)
  expect glass.origin() is none

  glass.touch(:polish)
  sing(edit glass, 72.57, 0, 120)
  expect glass.origin() is none
}

test "of two scratches that give way in one step, the origin is at the one that did so first" {
  var glass = Glass.new(Piece.new(Shape.goblet.outline()))
  for _ in 0..3 { glass.touch(:scratch(vec2(-30, -46), vec2(0, -46))) }
  for _ in 0..2 { glass.touch(:scratch(vec2(0, -44), vec2(30, -44))) }

  // The left one passes its strength a fifth of the way through a step, and the right two fifths.
  note = most_stretching_mode(glass.piece).pitch
  sing(edit glass, note, 1, 100)
  expect glass.origin() is some(at) and (at - vec2(-21, -46)).length() < 1
}

// How many 128ths of a step the origin takes to pass its strength, and likewise each bond that's
// over its own at the end of that step.
fn times_to_overload(glass: Glass, voice: Voice, seconds: F32, origin: Size) -> Map<Int, Int> {
  :ringing(start) = glass.phase else panic("it's whole")
  var times = Map<Int, Int>(), offsets = glass.piece.lattice.at_rest()
  for time in reverse 0..=128 {
    var ringing = copy start
    ringing.step(glass.piece.modes, voice, seconds * F32(time) / 128)
    ringing.displace(glass.piece.modes, edit offsets)
    for i, bond in glass.piece.lattice.bonds {
      is_over = bond.strain(offsets) > glass.piece.strengths[i]
      if is_over and (time == 128 or times.has(i) or i == origin) { times[i] = time }
    }
  }

  times
}

// Longer steps than the world's make it far likelier that several bonds give way in one.
type StepRate = Int where 6 <= it <= 30

test "no bond that's overloaded when a glass breaks passed its strength before the origin did" (
  shape: Shape,
  heights: [u8; 3],
  rate: StepRate,
) {
  set_time_limit(10m)
  var piece = Piece.new(shape.outline())
  for i, height in heights {
    y = -5 - F32(height % 60)
    for _ in 0..=i {
      piece.scratch(vec2(0, y), vec2(if i == 1 { 45 } else { -45 }, y))
    }
  }

  for mode in piece.modes {
    (voice, seconds) = (Voice { pitch: mode.pitch, loudness: 1 }, 1 / F32(rate))
    var glass = Glass.new(copy piece), before = copy glass
    for _ in 0..rate {
      if glass.origin() is not none { break }
      before = copy glass
      glass.step(voice, seconds)
    }

    first = glass.damage.origin() else continue
    times = times_to_overload(before, voice, seconds, first.bond)

    // Two 128ths of a step are too close to call.
    expect times.all((_, time) => times[first.bond] <= time + 2)
  }
}

test "its own note is the one that stretched the first bond, and not the nearest to her pitch" {
  var glass = Glass.new(Piece.new(Shape.goblet.outline()))
  for _ in 0..3 { glass.touch(:scratch(vec2(-9, -10), vec2(9, -10))) }
  expect glass.own_note is none
  sing(edit glass, 72, 1, 300)
  expect glass.own_note.map(note => hertz(note)) == 651
}
