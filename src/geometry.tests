test "the inverse root undoes a covariance" {
  covariance = covariance_along(vec3(1.0, 2.0, 3.0))
    + covariance_along(vec3(0.5, -1.0, 0.0))
    + covariance_along(vec3(0.0, 0.25, -2.0))
  root = inverse_root(covariance)
  left = root.transpose() * root * covariance - Matrix.identity()
  expect [left.x, left.y, left.z].all(column => column.length() < 1e-12)
}

test "an error is measured against the spread in its own direction" {
  covariance = Matrix.from_scale(vec3(4.0, 1.0, 0.25))
  expect sigmas(vec3(2.0, 0.0, 0.0), covariance) == 1.0
  expect sigmas(vec3(0.0, 3.0, 2.0), covariance) == 5.0
}

test "a flat covariance or an overflow is a failure, and not a NaN" {
  expect inverse_root(covariance_along(vec3(1.0, 0.0, 0.0))) fails TooExtreme {}
  expect sigmas(vec3(1e200, 0.0, 0.0), Matrix.identity()) fails TooExtreme {}
}
