// Vectors and matrices in the cave's space, where x is east, y is north and z is up, in meters.
import vectors { Vec3, vec3 }
import extra/space { Mat3 }

pub type Vector = Vec3<F64>
pub type Matrix = Mat3<F64>

// The numbers were so large, so small or so unlike each other that 64-bit floats couldn't cope.
pub data TooExtreme {}

pub const zero_vector: Vector = vec3(0.0, 0.0, 0.0)
pub const zero_matrix = Matrix { x: zero_vector, y: zero_vector, z: zero_vector }

// The covariance of an error along `spread`, whose length is the error's standard deviation.
pub fn covariance_along(spread: Vector) -> Matrix {
  Matrix { x: spread * spread.x, y: spread * spread.y, z: spread * spread.z }
}

// Returns the inverse of the Cholesky factor of a symmetric, positive definite matrix. If that's W,
// then WᵀW is the matrix's inverse. Working with W loses far fewer digits than inverting does.
pub fn inverse_root(matrix: Matrix) -> Matrix {
  xx = pivot_root(matrix.x.x)
  yx = matrix.x.y / xx
  zx = matrix.x.z / xx
  yy = pivot_root(matrix.y.y - yx * yx)
  zy = (matrix.y.z - zx * yx) / yy
  zz = pivot_root(matrix.z.z - zx * zx - zy * zy)
  Matrix {
    x: vec3(1.0, -yx / yy, (zy * yx / yy - zx) / zz) / xx,
    y: vec3(0.0, 1.0, -zy / zz) / yy,
    z: vec3(0.0, 0.0, 1.0) / zz,
  }
}

fn pivot_root(pivot: F64) -> F64 {
  if not (pivot > 0.0 and pivot.is_finite()) { fail TooExtreme {} }
  pivot.sqrt()
}

// How many standard deviations `error` is from zero. This is the Mahalanobis distance.
pub fn sigmas(error: Vector, covariance: Matrix) -> F64 {
  distance = inverse_root(covariance).apply(error).length()
  if not distance.is_finite() { fail TooExtreme {} }
  distance
}
