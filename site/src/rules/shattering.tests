// What becomes of an unscratched glass when its strongest note is held at full voice.
import ./glass { Glass }
import ./ornaments { Ornament, drawn }
import ./piece { Piece }
import ./pitch
import ./ringing { Voice }
import ./shapes { Shape }

// Returns the note that broke it, and the bond that failed first.
fn expect_to_shatter(piece: Piece) -> (Text, Size) {
  note = piece.modes.max_by(mode => piece.load_from(mode))?.pitch else panic("it has no notes")
  voice = Voice { pitch: note, loudness: 1 }
  var glass = Glass.new(piece)
  for _ in 0..600 {
    if glass.phase is :ringing(_) { glass.step(voice, 1.0 / 60.0) }
  }

  expect glass.damage.is_broken.count(it => it) == 1
  first = glass.damage.is_broken.find(true) else panic("one is broken")
  while glass.phase is :cracking(_) { glass.step(voice, 1.0 / 60.0) }
  expect_many_shards(glass)

  glass.touch(:gather)
  for _ in 0..200 { glass.step(voice, 1.0 / 60.0) }
  expect glass.offsets == piece.lattice.at_rest()
  expect glass.origin() == piece.lattice.middle_of(first)
  (pitch.name(note), first)
}

fn expect_many_shards(glass: Glass) {
  :shattered(wreck) = glass.phase else panic("it hasn't come apart")
  (sizes, specks) = (wreck.partition.members.map(shard => shard.size), glass.offsets.size)
  expect sizes.count(size => size >= 5) >= 12
  expect sizes.all(size => 2 * size <= specks)
  expect 20 * sizes.count(size => size == 1) < specks
}

test "a drawn ornament shatters, from its own note and first bond" {
  set_time_limit(120s)
  (ornament, note, first) = each(
    (Ornament.star, "G3", 3602),
    (Ornament.tilted_star, "C♯3", 3565),
    (Ornament.diamond, "B♭3", 3639),
    (Ornament.heart, "D3", 3673),
    (Ornament.bauble, "C6", 3507),
    (Ornament.pane, "C♯5", 7152),
  )
  expect expect_to_shatter(drawn(ornament.corners())) == (note, first)
}

test "each glass on the shelf shatters, from its own note and first bond" {
  set_time_limit(120s)
  (shape, note, first) = each(
    (Shape.goblet, "E5", 603),
    (Shape.swan, "D6", 1531),
    (Shape.snowflake, "C5", 1442),
    (Shape.stag, "C6", 1141),
    (Shape.heart, "A♭4", 1900),
    (Shape.fork, "E5", 1731),
  )
  expect expect_to_shatter(Piece.new(shape.outline())) == (note, first)
}
