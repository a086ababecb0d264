// A symmetric matrix whose entries are all near its diagonal, as a lattice's stiffness is.

// Row i has the entries from column `first` up to the diagonal. Those before are zero.
type Row { first: Size, entries: List<F64> }

spec fn reach_the_diagonal(rows: [Row]) -> Bool {
  every i, row in rows { row.first <= i and row.entries.size == i - row.first + 1 }
}

pub type Matrix { rows: List<Row> }
  claim reach_the_diagonal(@rows)

// Whether its rows start at just these columns.
pub spec fn Matrix.starts_at(self, firsts: [Size]) -> Bool {
  @rows.size == firsts.size and every i, row in @rows { row.first == firsts[i] }
}

pub spec fn Matrix.size(self) -> Int { @rows.size }

// The lower triangle L for which a matrix is L times L's transpose, by Cholesky's method.
pub type Factored { rows: List<Row> }
  claim reach_the_diagonal(@rows)

pub fn dot(a: [F64], b: [F64]) -> F64 {
  var sum = 0.0
  for i in 0..min(a.size, b.size) { sum += a[i] * b[i] }
  sum
}

pub fn add_scaled(edit sum: [F64], other: [F64], scale: F64) {
  for i in 0..min(sum.size, other.size) { sum[i] += other[i] * scale }
}

// `firsts` has the first column that each row will use.
pub fn Matrix.zeros(firsts: [Size]) -> Matrix {
  proved require every i, first in firsts { first <= i }
  claim result.starts_at(firsts)

  Matrix {
    rows: List.filled_by(firsts.size, i => {
      Row { first: firsts[i], entries: List.filled(i - firsts[i] + 1, 0.0) }
    }),
  }
}

// Only the lower triangle is kept, so an entry above the diagonal is ignored.
pub fn Matrix.add(edit self, row: Size, column: Size, amount: F64) {
  proved require row < @rows.size and column >= @rows[row].first
  claim @rows.size == old @rows.size
  claim every i, kept in @rows { kept.first == old @rows[i].first }

  if column > row { return }
  edit line = @rows[row]
  line.entries[column - line.first] += amount
}

// The matrix has to be positive definite.
pub fn Matrix.factor(take self) -> Factored {
  claim result.size() == old @size()

  var done = List<Row>()
  for row in take @rows {
    (first, i) = (row.first, done.size)
    var entries = row.entries
    for j in first..i {
      above = done[j]
      from = max(first, above.first)
      known = dot(entries[from - first..j - first], above.entries[from - above.first..])
      entries[j - first] = (entries[j - first] - known) / above.diagonal()
    }

    entries[i - first] = (entries[i - first] - dot(entries[..i - first], entries)).sqrt()
    done.push(Row { first, entries })
  }

  Factored { rows: done }
}

fn Row.diagonal(self) -> F64 { @entries[@entries.size - 1] }

// The vector that the matrix turns into `load`.
pub fn Factored.solve(self, load: [F64]) -> List<F64> {
  proved require load.size == @size()
  claim result.size == load.size

  var x: List<F64> = load
  for i, row in @rows {
    x[i] = (x[i] - dot(row.entries, x[row.first..i])) / row.diagonal()
  }

  for i, row in reverse @rows {
    solved = x[i] / row.diagonal()
    x[i] = solved
    add_scaled(edit x[row.first..i], row.entries, -solved)
  }

  x
}

pub fn Factored.size(self) -> Size { @rows.size }
