// What the instruments said about one shot, and what that means in space.
import vectors { vec3 }
import ./geometry { Matrix, Vector, covariance_along }

pub type Distance = F64 where it >= 0.0                 // meters
pub type Bearing = F64 where 0.0 <= it <= 360.0         // degrees clockwise from north
pub type Inclination = F64 where -90.0 <= it <= 90.0    // degrees above level
pub type Declination = F64 where -180.0 <= it <= 180.0  // degrees to add to a bearing
pub type Deviation = F64 where it > 0.0

// The standard deviation of each instrument: meters for the tape, and degrees for the others.
pub data Uncertainty { tape: Deviation, compass: Deviation, clino: Deviation }

pub data Reading {
  tape: Distance,
  bearing: Bearing,
  inclination: Inclination,
  declination: Declination = 0.0,
  uncertainty: Uncertainty,
}

// The step from a shot's first station to its second.
pub fn Reading.offset(self) -> Vector { direction(@heading(), @inclination) * @tape }

// How far off `offset` may be. The tape gives the deviation along the shot, the clinometer the one
// above it, and the compass the one across it.
pub fn Reading.covariance(self) -> Matrix {
  if @has_no_direction() {
    return Matrix.identity() * (@uncertainty.tape * @uncertainty.tape)
  }

  covariance_along(direction(@heading(), @inclination) * @deviation_along())
    + covariance_along(direction(@heading(), @inclination + 90.0) * @deviation_above())
    + covariance_along(direction(@heading() + 90.0, 0.0) * @deviation_across())
}

// The variances of `offset` east, north and up, together. That's the same along any three square
// axes, and the shot's own give a total that reversing a reading can't change, even by rounding.
pub fn Reading.variance(self) -> F64 {
  if @has_no_direction() { return 3.0 * (@uncertainty.tape * @uncertainty.tape) }
  (along, above, across) = (@deviation_along(), @deviation_above(), @deviation_across())
  along * along + above * above + across * across
}

// A shot that's lost in the tape's own error only says "about the same place".
fn Reading.has_no_direction(self) -> Bool { @tape <= @uncertainty.tape }

// A shot is at most five times as certain along its length as it is sideways. If it were much
// stiffer, the fit would swing a station far out to the side to save a little length.
fn Reading.deviation_along(self) -> F64 {
  max(@uncertainty.tape, max(@deviation_above(), @deviation_across()) / 5.0)
}

fn Reading.deviation_above(self) -> F64 { @tape * @uncertainty.clino.to_radians() }

// The compass can't swing a plumbed shot, but the line may hang off true in any direction. Any
// other shot is at most five times as certain across it as above it, for the same reason as along.
fn Reading.deviation_across(self) -> F64 {
  claim not (result < @deviation_above() / 5.0)

  // Subtracting from 90 would misjudge a shot that's at the limit, since 90.0 - 89.8 is above 0.2.
  is_plumbed = @inclination.abs() + @uncertainty.clino >= 90.0
  level_length = @tape * @inclination.to_radians().cos()
  if is_plumbed { return @deviation_above() }
  max(level_length * @uncertainty.compass.to_radians(), @deviation_above() / 5.0)
}

// The ways to get a shot backward. It's `both` if the shot was sighted from its far end.
pub type Reversal = bearing | inclination | both

pub fn Reading.reversed(self, reversal: Reversal) -> Reading {
  opposite = if @bearing < 180.0 { @bearing + 180.0 } else { @bearing - 180.0 }
  match reversal {
    :bearing => Reading { ..self, bearing: opposite }
    :inclination => Reading { ..self, inclination: -@inclination }
    :both => Reading { ..self, bearing: opposite, inclination: -@inclination }
  }
}

fn Reading.heading(self) -> F64 { @bearing + @declination }

// The unit vector with this heading and inclination, in degrees.
pub fn direction(heading: F64, inclination: F64) -> Vector {
  around = heading.to_radians()
  up = inclination.to_radians()
  vec3(around.sin() * up.cos(), around.cos() * up.cos(), up.sin())
}
