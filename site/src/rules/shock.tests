import shading { Vec2, vec2 }
import ./shapes { Shape }

// Breaks what breaks when the chosen specks are lifted.
fn lifted(piece: Piece, is_chosen: fn(Vec2) -> Bool) -> Damage {
  offsets = piece.lattice.specks.map(speck => vec2(0, if is_chosen(speck.home) { -1 } else { 0 }))
  var damage = Damage.new(piece.lattice.bonds.size)
  while damage.inspect(piece.lattice.bonds, offsets, piece.strengths) is not none {}
  damage
}

test "the stress spreads from the first crack, and leaves out a small shard" {
  piece = Piece.new(Shape.fork.outline())
  damage = lifted(piece, at => at.x > 0 and at.y < -65)
  early = stressed_bonds(piece.lattice, damage, 0.1)
  late = stressed_bonds(piece.lattice, damage, 1)
  expect early.has(true)
  for i, bond in piece.lattice.bonds {
    top = piece.lattice.specks[bond.a].home
    if early[i] { expect top.x > 0 and -65 <= top.y < -50 }
    expect late[i] == not (top.x > 0 and top.y < -65)
  }
}

test "stress weakens a whole glass only along its edge" {
  piece = Piece.new(Shape.swan.outline())
  (bonds, whole) = (piece.lattice.bonds, Damage.new(piece.lattice.bonds.size))
  expect strengths(piece, whole, bonds.map(_ => false)) == piece.strengths
  for bond, strength in strengths(piece, whole, bonds.map(_ => true)) {
    is_on_edge = piece.lattice.triangles.count(triangle => triangle.has(bond)) == 1
    expect (strength < piece.strengths[bond]) == is_on_edge
  }
}

test "a scratched bond loses the same share of its strength as a sound one would" {
  clean = Piece.new(Shape.fork.outline())
  var scratched = copy clean
  scratched.scratch(vec2(-20, -64.5), vec2(20, -64.5))

  // One break leaves a crack's tip in the scratch.
  offsets = clean.lattice.specks.map(speck => vec2(0, if speck.home.y < -64.5 { -1 } else { 0 }))
  var damage = Damage.new(clean.lattice.bonds.size)
  _ = damage.inspect(clean.lattice.bonds, offsets, scratched.strengths)

  is_stressed = List.filled(clean.strengths.size, each(false, true))
  sound = strengths(clean, damage, is_stressed)
  var compared = 0
  for bond, strength in strengths(scratched, damage, is_stressed) {
    expect (strength - sound[bond] * scratched.strengths[bond] / 40_000).abs() <= 1
    if strength < scratched.strengths[bond] < 40_000 { compared += 1 }
  }

  expect compared > 0
}
