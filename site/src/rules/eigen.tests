import math { pi }
import ./matrix { Matrix }

// Equal masses in a row, with springs between them and to a wall at each end.
fn chain(size: Size) -> Factored {
  var stiffness = Matrix.zeros(List.filled_by(size, i => max(i - 1, 0)))
  for i in 0..size {
    stiffness.add(i, i, 2.0)
    if i > 0 { stiffness.add(i, i - 1, -1.0) }
  }

  stiffness.factor()
}

test "a chain of masses has the textbook's modes" {
  size = each(1, 5, 300)
  pairs = smallest(chain(size), 8, 0.0, 4.0)
  expect pairs.size == min(size, 8)
  for k, pair in pairs {
    angle = pi * F64(k + 1) / F64(size + 1)
    expect (pair.value / (2.0 - 2.0 * angle.cos()) - 1.0).abs() < 1e-6
    wave = List.filled_by(size, i => (angle * F64(i + 1)).sin())
    expect (dot(wave, pair.vector).abs() / dot(wave, wave).sqrt() - 1.0).abs() < 1e-6
  }
}

test "only values in the range are given, however many lie below it" {
  (first, last) = each((1, 3), (30, 60), (70, 72))
  value_at = List.filled_by(302, k => 2.0 - 2.0 * (pi * F64(k) / 301.0).cos())
  pairs = smallest(chain(300), 8, value_at[first] - 1e-6, value_at[last] + 1e-6)
  expect pairs.size == min(last - first + 1, 8)
  for k, pair in pairs { expect (pair.value / value_at[first + k] - 1.0).abs() < 1e-6 }
}
