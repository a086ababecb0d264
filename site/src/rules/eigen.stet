// Finds a large matrix's smallest eigenvalues. Lanczos's method shrinks its inverse to a small
// matrix that has nearly the same largest ones, and Jacobi's method solves that.
import shading { random }
import ./matrix { Factored, add_scaled, dot }

// The small matrix begins with this many rows, which is enough for most glasses.
const first_size = 40

// A value is pinned down once it's certain to within this share of itself.
const tolerance = 1e-5

pub data Eigenpair { value: F64, vector: List<F64> }

type Square = List<List<F64>>

spec fn has_side(square: Square, side: Int) -> Bool {
  square.size == side and every row in square { row.size == side }
}

// Returns the `count` smallest pairs whose values are from `low` to `high`, or all that there are,
// from the smallest up. Each vector has a length of 1.
pub fn smallest(system: Factored, count: Size, low: F64, high: F64) -> List<Eigenpair> {
  claim every pair in result { pair.vector.size == system.size() }
  claim never panics

  // Any number of values may lie below `low`, so there's no telling how large a search will do.
  var size = min(first_size, system.size())
  loop {
    (pairs, is_settled) = search(system, size, count, low, high)
    if is_settled or size >= system.size() { return pairs }
    size = min(2 * size, system.size())
  }
}

// Also returns whether it has pinned down every value up to the last that matters. Until then, one
// may stand for several, or lie too high.
fn search(
  system: Factored,
  size: Size,
  count: Size,
  low: F64,
  high: F64,
) -> (List<Eigenpair>, Bool) {
  claim every pair in result.0 { pair.vector.size == system.size() }
  claim never panics

  var (basis, small, left_over) = shrink(system, size)
  mixtures = diagonalize(edit small)
  var pairs = List<Eigenpair>(), is_settled = true
  for i in List.filled_by(basis.size, i => i).sorted_by(i => -small[i][i]) {
    if pairs.size == count { break }
    value = 1.0 / small[i][i]
    if (left_over * mixtures[i][basis.size - 1] * value).abs() > tolerance { is_settled = false }
    if value > high { break }
    if value < low { continue }
    var vector = List.filled(system.size(), 0.0)
    for j, direction in basis { add_scaled(edit vector, direction, mixtures[i][j]) }
    pairs.push(Eigenpair { value, vector })
  }

  (pairs, is_settled)
}

// Returns directions at right angles to each other, what the inverse does to them, and how far it
// takes the last one outside them all.
fn shrink(system: Factored, size: Size) -> (List<List<F64>>, Square, F64) {
  claim result.0.size <= size and has_side(result.1, size)
  claim never panics

  var basis = List<List<F64>>(), small = List.filled(size, List.filled(size, 0.0))
  var next = List.filled_by(system.size(), i => F64(random(i)) - 0.5)
  for j in 0..size {
    length = dot(next, next).sqrt()
    if length < 1e-9 { break }
    if j > 0 { (small[j][j - 1], small[j - 1][j]) = (length, length) }
    basis.push(next.map(x => x / length))
    next = system.solve(basis[j])
    small[j][j] = dot(next, basis[j])

    // Rounding lets the old directions creep back, so all of them are taken out each time.
    for direction in reverse basis {
      overlap = dot(next, direction)
      add_scaled(edit next, direction, -overlap)
    }
  }

  (basis, small, dot(next, next).sqrt())
}

// Leaves the eigenvalues on the diagonal, and returns an eigenvector for each.
fn diagonalize(edit square: Square) -> Square {
  proved require has_side(square, square.size)
  claim has_side(square, old square.size) and has_side(result, old square.size)
  claim never panics

  size = square.size
  var vectors = List.filled_by(size, i => List.filled_by(size, j => F64(Int(i == j))))
  for _ in 0..10 {
    for q in 1..size {
      for p in 0..q { cancel(edit square, edit vectors, p, q) }
    }
  }

  vectors
}

// Turns axes p and q by the angle that makes their shared entry zero.
fn cancel(edit square: Square, edit vectors: Square, p: Size, q: Size) {
  proved require has_side(square, square.size) and has_side(vectors, square.size)
  proved require p < q < square.size
  claim has_side(square, old square.size) and has_side(vectors, old square.size)
  claim never panics

  if square[p][q].abs() < 1e-12 { return }
  angle = (2.0 * square[p][q] / (square[q][q] - square[p][p])).atan() / 2.0
  (cos, sin) = (angle.cos(), angle.sin())
  for edit row in square { (row[p], row[q]) = turn(row[p], row[q], cos, sin) }
  for k in 0..square.size {
    (square[p][k], square[q][k]) = turn(square[p][k], square[q][k], cos, sin)
    (vectors[p][k], vectors[q][k]) = turn(vectors[p][k], vectors[q][k], cos, sin)
  }
}

inline fn turn(x: F64, y: F64, cos: F64, sin: F64) -> (F64, F64) {
  (cos * x - sin * y, sin * x + cos * y)
}
