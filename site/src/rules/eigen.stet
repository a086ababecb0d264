// Finds a large matrix's smallest eigenvalues. Lanczos's method shrinks its inverse to a small
// matrix that has nearly the same largest ones, and Jacobi's method solves that.
import shading { random }
import ./matrix { Factored, add_scaled, dot }

pub data Eigenpair { value: F64, vector: List<F64> }

type Square = List<List<F64>>

spec fn has_side(square: Square, side: Int) -> Bool {
  square.size == side and every row in square { row.size == side }
}

// Returns up to `count` pairs, from the smallest value up. Each vector has a length of 1.
pub fn smallest(system: Factored, count: Size) -> List<Eigenpair> {
  claim every pair in result { pair.vector.size == system.size() }
  claim never panics

  var (basis, small) = shrink(system, min(2 * count + 8, system.size()))
  mixtures = diagonalize(edit small)
  var order = List.filled_by(basis.size, i => i).sorted_by(i => -small[i][i])
  order.truncate(count)
  order.map(i => {
    var vector = List.filled(system.size(), 0.0)
    for j, direction in basis { add_scaled(edit vector, direction, mixtures[i][j]) }
    Eigenpair { value: 1.0 / small[i][i], vector }
  })
}

// Returns directions at right angles to each other, and what the inverse does to them.
fn shrink(system: Factored, size: Size) -> (List<List<F64>>, Square) {
  claim result.0.size <= size and has_side(result.1, size)
  claim never panics

  var basis = List<List<F64>>(), small = List.filled(size, List.filled(size, 0.0))
  var next = List.filled_by(system.size(), i => F64(random(i)) - 0.5)
  for j in 0..size {
    length = dot(next, next).sqrt()
    if length < 1e-9 { break }
    if j > 0 { (small[j][j - 1], small[j - 1][j]) = (length, length) }
    basis.push(next.map(x => x / length))
    next = system.solve(basis[j])
    small[j][j] = dot(next, basis[j])

    // Rounding lets the old directions creep back, so all of them are taken out each time.
    for direction in reverse basis {
      overlap = dot(next, direction)
      add_scaled(edit next, direction, -overlap)
    }
  }

  (basis, small)
}

// Leaves the eigenvalues on the diagonal, and returns an eigenvector for each.
fn diagonalize(edit square: Square) -> Square {
  proved require has_side(square, square.size)
  claim has_side(square, old square.size) and has_side(result, old square.size)
  claim never panics

  size = square.size
  var vectors = List.filled_by(size, i => List.filled_by(size, j => F64(Int(i == j))))
  for _ in 0..10 {
    for q in 1..size {
      for p in 0..q { cancel(edit square, edit vectors, p, q) }
    }
  }

  vectors
}

// Turns axes p and q by the angle that makes their shared entry zero.
fn cancel(edit square: Square, edit vectors: Square, p: Size, q: Size) {
  proved require has_side(square, square.size) and has_side(vectors, square.size)
  proved require p < q < square.size
  claim has_side(square, old square.size) and has_side(vectors, old square.size)
  claim never panics

  if square[p][q].abs() < 1e-12 { return }
  angle = (2.0 * square[p][q] / (square[q][q] - square[p][p])).atan() / 2.0
  (cos, sin) = (angle.cos(), angle.sin())
  for edit row in square { (row[p], row[q]) = turn(row[p], row[q], cos, sin) }
  for k in 0..square.size {
    (square[p][k], square[q][k]) = turn(square[p][k], square[q][k], cos, sin)
    (vectors[p][k], vectors[q][k]) = turn(vectors[p][k], vectors[q][k], cos, sin)
  }
}

inline fn turn(x: F64, y: F64, cos: F64, sin: F64) -> (F64, F64) {
  (cos * x - sin * y, sin * x + cos * y)
}
