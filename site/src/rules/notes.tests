// The two ways in which the tests pick a note to sing. They usually agree, but not always, so a
// test that's changed from one to the other may break another bond.
import ./modes { Mode }
import ./piece { Piece }
import ./pitch
import ./shapes { Shape }

// It has the highest peak on the chart, which counts the scratches and the other modes' answers.
pub fn strongest_mode(piece: Piece) -> Mode {
  piece.modes.max_by(mode => piece.load_at(mode.pitch)) else panic("it has notes")
}

// It stretches some bond furthest when it swings alone, however strong that bond is.
pub fn most_stretching_mode(piece: Piece) -> Mode {
  piece.modes.max_by(mode => mode.worst_stretch()) else panic("it has notes")
}

test "the heart's strongest note isn't the one that stretches it most" {
  heart = Piece.new(Shape.heart.outline())
  expect pitch.name(strongest_mode(heart).pitch) == "B♭4"
  expect pitch.name(most_stretching_mode(heart).pitch) == "A♭4"
}
