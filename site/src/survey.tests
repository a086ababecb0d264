import shading { vec2 }
import ./rules/shapes { Shape }

test "a note is found by lingering on it, and not by rushing past" {
  piece = Piece.new(Shape.fork.outline())
  var survey = Survey.new(piece)
  for key in 36..=108 {
    survey.listen(Voice { pitch: F32(key), loudness: 0.55 }, 1.0 / 60.0)
  }

  expect survey.found().is_empty()

  for _ in 0..60 {
    survey.listen(Voice { pitch: piece.modes[2].pitch, loudness: 0.55 }, 1.0 / 60.0)
  }

  expect survey.found().map(note => note.pitch) == [piece.modes[2].pitch]
}

test "a scratch turns a harmless note into one that breaks the glass" {
  var piece = Piece.new(Shape.fork.outline()), survey = Survey.new(piece)
  expect (survey.notes[1].load - 0.6).abs() < 0.001
  for _ in 0..2 { piece.scratch(vec2(0, -38), vec2(20, -38)) }
  survey.follow(piece)
  expect survey.notes[1].load > 1
}
