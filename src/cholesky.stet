// Solves with a symmetric positive definite matrix A, by writing it as L Lᵀ.
import math

// The lower triangle of a matrix: row i has i + 1 entries.
pub type Triangle = List<List<F64>>

pub type Cholesky { lower: Triangle }

// This row of A is a combination of the rows above it.
pub data Dependent { row: Int }

pub fn zeros(size: Size) -> Triangle { List.filled_by(size, row => List.filled(row + 1, 0.0)) }

// Solves L x = values in place, using as many rows of L as there are values.
fn substitute(lower: [List<F64>], edit values: [F64]) {
  first = values.find_where(value => value != 0.0) else return
  for i in first..values.size {
    values[i] = (values[i] - math.dot(lower[i][first..i], values[first..i])) / lower[i][i]
  }
}

// A pivot counts as zero unless it's more than `tolerance` times its diagonal entry.
pub fn Cholesky.new(take matrix: Triangle, tolerance: F64 = 0.0) -> Cholesky {
  var lower = Triangle()
  for given in take matrix {
    var row = given
    i = lower.size
    substitute(lower, edit row[..i])
    pivot = row[i] - math.dot(row[..i], row[..i])
    if not (pivot > tolerance * row[i]) { fail Dependent { row: i } }
    row[i] = pivot.sqrt()
    lower.push(row)
  }

  Cholesky { lower }
}

// Returns L⁻¹ v. The dot product of two such vectors is uᵀ A⁻¹ v.
pub fn Cholesky.whiten(self, take vector: List<F64>) -> List<F64> {
  require vector.size == @lower.size

  substitute(@lower, edit vector)
  vector
}

// Returns A⁻¹ v.
pub fn Cholesky.solve(self, take vector: List<F64>) -> List<F64> {
  var solution = @whiten(vector)
  for i, row in reverse @lower {
    value = solution[i] / row[i]
    solution[i] = value
    for j in 0..i { solution[j] -= row[j] * value }
  }

  solution
}

test "solves a small system" {
  factored = Cholesky([[4.0], [2.0, 10.0], [-2.0, 2.0, 6.0]])
  expect factored.whiten([0.0, 3.0, 5.0]) == [0.0, 1.0, 2.0]
  expect factored.solve([2.0, 28.0, 20.0]) == [1.0, 2.0, 3.0]
}

test "finds the first row that depends on earlier ones" {
  expect Cholesky([[3.0], [1.0, 3.0], [4.0, 4.0, 8.0]], 1e-9) fails Dependent { row: 2 }
  expect Cholesky([[0.0]]) fails Dependent { row: 0 }
}
