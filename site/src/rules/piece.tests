import shading { vec2 }
import ./ornaments { comb }
import ./pitch
import ./shapes { Shape }

test "a scratch weakens just the bonds that it crosses, and leaves the pitches alone" {
  clean = Piece.new(Shape.goblet.outline())
  var piece = copy clean
  piece.scratch(vec2(-9, -10), vec2(0, -10))
  piece.scratch(vec2(0, -10), vec2(9, -10))
  for i, bond in piece.lattice.bonds {
    (a, b) = (piece.lattice.specks[bond.a].home, piece.lattice.specks[bond.b].home)
    expect piece.strengths[i] == if (a.y < -10) != (b.y < -10) { 18_000 } else { 40_000 }
  }

  expect piece.nicks.size > 4 and piece.modes == clean.modes
}

test "scratching on and on leaves a tenth of the strength" {
  var piece = Piece.new(Shape.fork.outline())
  for _ in 0..50 { piece.scratch(vec2(-9, -14), vec2(9, -14)) }
  expect piece.strengths.min() == 4000
  expect piece.nicks.size == 3 * piece.strengths.count(strength => strength == 4000)
}

test "putty lowers pitches, and does so most where the glass swings most" {
  clean = Piece.new(Shape.goblet.outline())
  var on_rim = copy clean, on_foot = copy clean
  expect on_rim.add_putty(vec2(17.5, -68)) and on_foot.add_putty(vec2(8, -4))
  for i, mode in clean.modes {
    expect on_rim.modes[i].pitch < mode.pitch
    expect (on_foot.modes[i].pitch - mode.pitch).abs() < 0.01
  }

  expect on_rim.modes[1].pitch < clean.modes[1].pitch - 1
  on_rim.polish()
  expect on_rim == clean
}

test "putty only sticks to glass, and a dab only grows so large" {
  var piece = Piece.new(Shape.goblet.outline())
  expect not piece.add_putty(vec2(0, -55))
  for i in 0..8 { expect piece.add_putty(vec2(0, -18)) == (i < 6) }
  expect piece.dabs.map(dab => dab.amount) == [6]
}

fn hertz_of(piece: Piece) -> List<Int> { piece.modes.map(mode => pitch.hertz(mode.pitch)) }

test "the bare goblet and snowflake have their notes" {
  expect hertz_of(Piece.new(Shape.goblet.outline())) == [104, 409, 651, 959, 1214, 2327, 2406, 3908]
  expect hertz_of(Piece.new(Shape.snowflake.outline())) == [80, 349, 526, 543, 560, 643, 1841, 1896]
}

test "a comb under much putty still has eight notes" {
  set_time_limit(120s)
  var piece = Piece.new(comb(rods: 6, length: 62))
  for presses in 1..=6 {
    for rod in -6..=6 {
      if rod != 0 { expect piece.add_putty(vec2(F32(7 * rod), -10)) }
    }

    expect piece.modes.size == 8
    if presses != 4 { continue }
    for i, wanted in [123, 140, 325, 351, 423, 430, 444, 446] {
      expect (hertz_of(piece)[i] - wanted).abs() <= 1
    }
  }
}
