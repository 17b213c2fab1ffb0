import random
import ./testing/books

fn reading(tape: Distance, bearing: Bearing, inclination: Inclination) -> Reading {
  uncertainty = Uncertainty { tape: 0.05, compass: 2.0, clino: 1.0 }
  Reading { tape, bearing, inclination, uncertainty }
}

fn is_close(a: Vector, b: Vector) -> Bool { (a - b).length() < 1e-6 }

// The standard deviations to the east, the north and up.
fn spread(shot: Reading) -> Vector {
  covariance = shot.covariance()
  vec3(covariance.x.x.sqrt(), covariance.y.y.sqrt(), covariance.z.z.sqrt())
}

test "bearings run clockwise from north, and inclinations up from level" {
  expect is_close(reading(10.0, 0.0, 0.0).offset(), vec3(0.0, 10.0, 0.0))
  expect is_close(reading(10.0, 90.0, 0.0).offset(), vec3(10.0, 0.0, 0.0))
  expect is_close(reading(10.0, 180.0, 30.0).offset(), vec3(0.0, -8.660254, 5.0))
  expect is_close(reading(10.0, 123.0, -90.0).offset(), vec3(0.0, 0.0, -10.0))
}

test "the declination is added to the bearing" {
  shot = Reading { ..reading(10.0, 80.0, 0.0), declination: 10.0 }
  expect is_close(shot.offset(), vec3(10.0, 0.0, 0.0))
  expect is_close(spread(shot), spread(reading(10.0, 90.0, 0.0)))
}

test "each instrument blurs a shot in its own direction" {
  expect is_close(spread(reading(5.0, 0.0, 0.0)), vec3(0.174533, 0.05, 0.087266))
  expect is_close(spread(reading(10.0, 0.0, 0.0)), vec3(0.349066, 0.069813, 0.174533))
  expect is_close(spread(reading(20.0, 90.0, 0.0)), vec3(0.139626, 0.698132, 0.349066))
  expect is_close(spread(reading(10.0, 0.0, 60.0)), vec3(0.174533, 0.153203, 0.097419))
}

test "a plumbed shot's bearing makes no difference" {
  shot = reading(10.0, each(0.0, 37.0), each(90.0, -90.0))
  expect is_close(spread(shot), vec3(0.174533, 0.174533, 0.05))
}

test "a long plumbed shot's length is a fifth as uncertain as its foot, whatever the compass" {
  expect is_close(spread(reading(40.0, 37.0, -90.0)), vec3(0.698132, 0.698132, 0.139626))
}

test "a shot that's no longer than the tape's deviation keeps it, however rough the angles" {
  uncertainty = Uncertainty { tape: 0.05, compass: 360.0, clino: 360.0 }
  shot = Reading { ..reading(0.05, 45.0, 10.0), uncertainty }
  expect is_close(spread(shot), vec3(0.05, 0.05, 0.05))
}

test "a shot of no length is as uncertain as the tape, in every direction" {
  expect is_close(spread(reading(0.0, 45.0, 10.0)), vec3(0.05, 0.05, 0.05))
}

test "a shot that's exactly one deviation from vertical is plumbed, whatever the deviation" {
  for hundredths in 1..=3000 {
    uncertainty = Uncertainty { tape: 0.05, compass: 0.5, clino: F64(hundredths) / 100.0 }
    sideways = 10.0 * uncertainty.clino.to_radians()
    for (further, is_plumbed) in [(0, true), (1, false)] {
      inclination = F64(9000 - hundredths - further) / 100.0
      shot = Reading { tape: 10.0, bearing: 0.0, inclination, uncertainty }
      expect spread(shot).x.is_near(sideways, 1e-9) == is_plumbed
    }
  }
}

// The variance of a shot's offset in one direction.
fn variance_toward(shot: Reading, way: Vector) -> F64 { way.dot(shot.covariance().apply(way)) }

test "no shot is more than five times as certain along its length as in any other direction" (
  seed: u32,
) {
  for shot in books.draw_many(seed, 10).flat_map(book => book.survey().shots) {
    (heading, inclination) = (shot.reading.heading(), shot.reading.inclination)
    along = variance_toward(shot.reading, direction(heading, inclination))
    for turn in 0..12 {
      for rise in 0..6 {
        way = direction(heading + 30.0 * F64(turn), inclination + 30.0 * F64(rise))
        expect variance_toward(shot.reading, way) <= 25.0 * along * (1.0 + 1e-12)
      }
    }
  }
}

test "no shot is more than five times as certain across it as above it" (seed: u32) {
  var rng = random.new(seed)
  for shot in books.draw_many(seed, 10).flat_map(book => book.survey().shots) {
    // The books' compasses and clinometers are never very unlike, so each shot gets others too.
    (compass, clino) = (0.01 + 10.0 * rng.float().powi(4), 0.01 + 10.0 * rng.float().powi(4))
    uncertainty = Uncertainty { ..shot.reading.uncertainty, compass, clino }
    for sighted in [shot.reading, Reading { ..shot.reading, uncertainty }] {
      across = variance_toward(sighted, direction(sighted.heading() + 90.0, 0.0))
      above = variance_toward(sighted, direction(sighted.heading(), sighted.inclination + 90.0))
      expect above <= 25.0 * across * (1.0 + 1e-6)
    }
  }
}

test "loops are chosen by the same deviations that they're judged by" (seed: u32) {
  for shot in books.draw_many(seed, 10).flat_map(book => book.survey().shots) {
    total = spread(shot.reading).length_squared()
    expect shot.reading.variance().is_near(total, 1e-12 * total)
  }
}
