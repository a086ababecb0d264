import shading { vec2 }
import ./notes { most_stretching_mode, strongest_mode }
import ./shapes { Shape }

fn crack(piece: Piece, take offsets: List<Vec2>) -> Damage {
  var cracking = Cracking.new(piece), damage = Damage.new(piece.lattice.bonds.size)
  while not cracking.is_over() { cracking.step(piece, edit damage, edit offsets) }
  damage
}

test "an overstrained glass goes to many shards, and not to dust" {
  piece = Piece.new(each(Shape.all).outline())
  mode = most_stretching_mode(piece)
  damage = crack(piece, mode.shape.map(offset => offset * 0.85))
  shards = damage.shards(piece.lattice.bonds, piece.lattice.specks.size).members
  expect shards.count(shard => shard.size >= 5) >= 12
  expect shards.count(shard => shard.size == 1) < piece.lattice.specks.size / 20
}

test "a glass that has neither strain nor a first crack stays whole" {
  piece = Piece.new(Shape.goblet.outline())
  expect crack(piece, piece.lattice.at_rest()).breaks.is_empty()
}

// The damage that a mode does when it swings just far enough to break one bond.
fn first_crack(piece: Piece) -> (Damage, List<Vec2>) {
  mode = strongest_mode(piece)
  var damage = Damage.new(piece.lattice.bonds.size), swing: F32 = 0.01
  loop {
    offsets = mode.shape.map(offset => offset * swing)
    if damage.inspect(piece.lattice.bonds, offsets, piece.strengths) is not none {
      return (damage, offsets)
    }

    swing *= -1.05
  }
}

test "a glass with no strain in it doesn't crack, however weak it gets" {
  var piece = Piece.new(Shape.goblet.outline())
  for _ in 0..3 { piece.scratch(vec2(-30, -50), vec2(30, -50)) }
  var (damage, _) = first_crack(piece), offsets = piece.lattice.at_rest()

  // The specks are too heavy for the stress to move, so it weakens the bonds but strains none.
  var cracking = Cracking { ..Cracking.new(piece), masses: offsets.map(_ => F32(1e20)) }
  while not cracking.is_over() { cracking.step(piece, edit damage, edit offsets) }
  expect not cracking.is_stressed.has(false)
  expect shock.strengths(piece, damage, cracking.is_stressed).any(strength => strength < 200)
  expect damage.breaks.size == 1
}

// This measures with a ruler, and so doesn't share the code's formula for strain.
test "each bond that breaks has really been stretched past its strength" {
  piece = Piece.new(each(Shape.all).outline())
  var (damage, offsets) = first_crack(piece), cracking = Cracking.new(piece)
  while not cracking.is_over() {
    known = damage.breaks.size
    cracking.step(piece, edit damage, edit offsets)
    for failure in damage.breaks[known..] {
      bond = piece.lattice.bonds[failure.bond]
      span = (piece.lattice.specks[bond.b].home - piece.lattice.specks[bond.a].home).to_f64()
      stretched = span + offsets[bond.b].to_f64() - offsets[bond.a].to_f64()
      expect (stretched.length() / span.length() - 1.0) * 1e6 > F64(failure.strength)
    }
  }

  expect damage.breaks.size > 100
}
