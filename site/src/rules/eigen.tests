import math { pi }
import ./matrix { Matrix }

// Equal masses in a row, with springs between them and to a wall at each end.
fn chain(size: Size) -> Factored {
  var stiffness = Matrix.zeros(List.filled_by(size, i => max(i - 1, 0)))
  for i in 0..size {
    stiffness.add(i, i, 2.0)
    if i > 0 { stiffness.add(i, i - 1, -1.0) }
  }

  stiffness.factor()
}

test "a chain of masses has the textbook's modes" {
  size = each(1, 5, 300)
  pairs = smallest(chain(size), 8)
  expect pairs.size == min(size, 8)
  for k, pair in pairs {
    angle = pi * F64(k + 1) / F64(size + 1)
    expect (pair.value / (2.0 - 2.0 * angle.cos()) - 1.0).abs() < 1e-6
    wave = List.filled_by(size, i => (angle * F64(i + 1)).sin())
    expect (dot(wave, pair.vector).abs() / dot(wave, wave).sqrt() - 1.0).abs() < 1e-6
  }
}
