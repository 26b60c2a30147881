// Solves with a symmetric positive definite matrix A, by writing it as L Lᵀ.
import math

// Rows of the lower triangle of a matrix: the matrix's row i has i + 1 entries.
pub type Triangle = List<List<F64>>

// L's first rows have only their diagonal entries, which are `roots`. `lower` has its other rows.
pub type Cholesky { roots: List<F64>, lower: Triangle }

// This row of A is a combination of the rows above it.
pub data Dependent { row: Int }

// Solves L x = values in place, using as many rows of L as there are values.
fn substitute(roots: [F64], lower: [List<F64>], edit values: [F64]) {
  first = values.find_where(value => value != 0.0) else return
  for i, root in roots { values[i] /= root }
  for i in max(first, roots.size)..values.size {
    row = lower[i - roots.size]
    values[i] = (values[i] - math.dot(row[first..i], values[first..i])) / row[i]
  }
}

// If A begins with a diagonal matrix, `diagonal` can stand for those rows, which then cost next to
// nothing. A pivot counts as zero unless it's more than `tolerance` times its diagonal entry.
pub fn Cholesky.new(take rows: Triangle, tolerance: F64 = 0.0, diagonal: [F64] = []) -> Cholesky {
  if diagonal.find_where(entry => not (entry > 0.0)) is some(row) { fail Dependent { row } }

  roots = diagonal.map(entry => entry.sqrt())
  var lower = Triangle()
  for given in take rows {
    var row = given
    i = roots.size + lower.size
    substitute(roots, lower, edit row[..i])
    pivot = row[i] - math.dot(row[..i], row[..i])
    if not (pivot > tolerance * row[i]) { fail Dependent { row: i } }
    row[i] = pivot.sqrt()
    lower.push(row)
  }

  Cholesky { roots, lower }
}

// Returns L⁻¹ v. The dot product of two such vectors is uᵀ A⁻¹ v.
pub fn Cholesky.whiten(self, take vector: List<F64>) -> List<F64> {
  require vector.size == @roots.size + @lower.size

  substitute(@roots, @lower, edit vector)
  vector
}

// Returns A⁻¹ v.
pub fn Cholesky.solve(self, take vector: List<F64>) -> List<F64> {
  var solution = @whiten(vector)
  for row in reverse @lower {
    i = row.size - 1
    value = solution[i] / row[i]
    solution[i] = value
    for j in 0..i { solution[j] -= row[j] * value }
  }

  for i, root in @roots { solution[i] /= root }

  solution
}

test "solves a small system" {
  factored = Cholesky([[4.0], [2.0, 10.0], [-2.0, 2.0, 6.0]])
  expect factored.whiten([0.0, 3.0, 5.0]) == [0.0, 1.0, 2.0]
  expect factored.solve([2.0, 28.0, 20.0]) == [1.0, 2.0, 3.0]
}

test "finds the first row that depends on earlier ones" {
  expect Cholesky([[3.0], [1.0, 3.0], [4.0, 4.0, 8.0]], 1e-9) fails Dependent { row: 2 }
  expect Cholesky([[0.0]]) fails Dependent { row: 0 }
}

test "a diagonal start gives the same answers as its rows written out" {
  last: List<F64> = [2.0, 6.0, 9.0]
  (short, long) = (Cholesky([last], diagonal: [4.0, 9.0]), Cholesky([[4.0], [0.0, 9.0], last]))
  expect short.whiten([2.0, 3.0, 7.0]) == long.whiten([2.0, 3.0, 7.0])
  expect short.solve([10.0, 36.0, 41.0]) == [1.0, 2.0, 3.0]
  expect Cholesky([[2.0, 6.0, 5.0]], diagonal: [4.0, 9.0]) fails Dependent { row: 2 }
  expect Cholesky([], diagonal: [4.0, 0.0]) fails Dependent { row: 1 }
}
