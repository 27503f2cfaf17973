import ./cliffs { Cliff }
import ./samples { falls_of, full_moon_at, viewer }

const wall = Cliff(vector(-50.0, 20.0, 0.0), vector(50.0, 30.0, 20.0), 10.0)

// The luminance that's seen from just south of the wall.
fn seen(direction: Vector, moon_azimuth: F64, moon_altitude: F64) -> F64 {
  falls = falls_of([], [wall])
  stage = Stage(falls, full_moon_at(moon_azimuth, moon_altitude))
  line = stage.sightline(Ray { origin: viewer, direction: direction.normalize_or_zero() })
  bow.luminance(light_along(stage, line, [], 0.001))
}

test "rock that faces the moon isn't shaded by its own cliff" {
  toward_wall = vector(F64(each(-5..5)), 10.0, 1.0)
  expect seen(toward_wall, 180.0, 30.0) > 5.0 * seen(toward_wall, 0.0, 30.0)
}

test "a cliff's shadow falls on the ground" {
  toward_ground = vector(0.0, 10.0, -2.0)
  expect seen(toward_ground, 180.0, 30.0) > 5.0 * seen(toward_ground, 0.0, 30.0)
}

test "the moon is drawn in the sky, and the sky isn't black without it" {
  expect seen(geometry.zenith, 0.0, 90.0) > 1000.0
  expect 0.0 < seen(geometry.zenith, 0.0, -30.0) < seen(geometry.zenith, 0.0, 30.0) < 5.0
}
