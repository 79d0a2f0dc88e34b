// Vectors of two numbers, and 2 by 2 matrices, which are stored by rows.

pub type Pair = [F64; 2]
pub type Matrix = [Pair; 2]

pub const zero: Matrix = [[0.0, 0.0], [0.0, 0.0]]
pub const identity: Matrix = [[1.0, 0.0], [0.0, 1.0]]

pub fn dot(a: Pair, b: Pair) -> F64 { a[0] * b[0] + a[1] * b[1] }

pub fn scaled(pair: Pair, factor: F64) -> Pair { [pair[0] * factor, pair[1] * factor] }

pub fn times_column(m: Matrix, column: Pair) -> Pair { [dot(m[0], column), dot(m[1], column)] }

pub fn row_times(row: Pair, m: Matrix) -> Pair { times_column(transposed(m), row) }

pub fn product(a: Matrix, b: Matrix) -> Matrix { [row_times(a[0], b), row_times(a[1], b)] }

pub fn transposed(m: Matrix) -> Matrix { [[m[0][0], m[1][0]], [m[0][1], m[1][1]]] }

pub fn sum(a: Matrix, b: Matrix) -> Matrix {
  [[a[0][0] + b[0][0], a[0][1] + b[0][1]], [a[1][0] + b[1][0], a[1][1] + b[1][1]]]
}
