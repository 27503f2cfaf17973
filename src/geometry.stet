// Points, directions and rays. Distances are in meters, with x east, y north and z up from the
// ground.
import vectors

pub type Vector = vectors.Vec3<F64>

pub fn vector(east: F64, north: F64, up: F64) -> Vector { vectors.vec3(east, north, up) }

pub const zenith: Vector = vector(0.0, 0.0, 1.0)

// A direction in degrees: clockwise from north, and above the horizon.
pub data Bearing { azimuth: F64, altitude: F64 }

pub fn Bearing.of(direction: Vector) -> Bearing {
  Bearing {
    azimuth: direction.x.atan2(direction.y).to_degrees().floor_mod(360.0),
    altitude: direction.z.atan2(direction.x.hypot(direction.y)).to_degrees(),
  }
}

pub fn Bearing.direction(self) -> Vector {
  azimuth = @azimuth.to_radians()
  altitude = @altitude.to_radians()
  vector(azimuth.sin() * altitude.cos(), azimuth.cos() * altitude.cos(), altitude.sin())
}

// Returns the angle in degrees. Unlike an arc cosine, this stays accurate near 0 and 180.
pub fn angle_between(a: Vector, b: Vector) -> F64 {
  a.cross(b).length().atan2(a.dot(b)).to_degrees()
}

// The bearing that's `share` of the way along the shortest path to `end`, which can't be opposite.
pub fn Bearing.toward(self, end: Bearing, share: F64) -> Bearing {
  angle = angle_between(@direction(), end.direction()).to_radians()
  if angle == 0.0 { return self }
  Bearing.of(@direction() * ((1.0 - share) * angle).sin() + end.direction() * (share * angle).sin())
}

// The axes of someone who faces along a bearing with their head level.
pub data Frame { forward: Vector, right: Vector, up: Vector }

pub fn Frame.facing(bearing: Bearing) -> Frame {
  forward = bearing.direction()
  right = Bearing { azimuth: bearing.azimuth + 90.0, altitude: 0.0 }.direction()
  Frame { forward, right, up: right.cross(forward) }
}

// Returns a direction on the circle that lies `radius` degrees from straight ahead. `turn` is in
// degrees clockwise from the circle's top.
pub fn Frame.on_circle(self, radius: F64, turn: F64) -> Vector {
  outward = @up * turn.to_radians().cos() + @right * turn.to_radians().sin()
  @forward * radius.to_radians().cos() + outward * radius.to_radians().sin()
}

// `direction` has length 1, so that positions along a ray are in meters.
pub data Ray { origin: Vector, direction: Vector }

pub fn Ray.at(self, distance: F64) -> Vector { @origin + @direction * distance }

// The ground is flat, at height 0. This is infinite for a ray that never comes down to it.
pub fn Ray.distance_to_ground(self) -> F64 {
  if @direction.z < 0.0 { @origin.z / -@direction.z } else { F64.infinity() }
}
