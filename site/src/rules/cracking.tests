import ./shapes { Shape }

fn crack(piece: Piece, take offsets: List<Vec2>) -> Damage {
  var cracking = Cracking.new(piece), damage = Damage.new(piece.lattice.bonds.size)
  while not cracking.is_over() { cracking.step(piece, edit damage, edit offsets) }
  damage
}

test "an overstrained glass goes to many shards, and not to dust" {
  piece = Piece.new(each(Shape.all).outline())
  mode = piece.modes.max_by(it => it.worst_stretch()) else panic("it has no modes")
  damage = crack(piece, mode.shape.map(offset => offset * 0.85))
  shards = damage.shards(piece.lattice.bonds, piece.lattice.specks.size).members
  expect shards.count(shard => shard.size >= 5) >= 12
  expect shards.count(shard => shard.size == 1) < piece.lattice.specks.size / 20
}

test "a glass with no strain in it doesn't crack, however weak it gets" {
  piece = Piece.new(Shape.goblet.outline())
  expect crack(piece, piece.lattice.at_rest()).breaks.is_empty()
}
