type Azimuth = Int where 0 <= it < 360
type Altitude = Int where -90 <= it <= 90

fn is_near(a: Vector, b: Vector) -> Bool { (a - b).length() < 1e-12 }

test "azimuths run clockwise from north" {
  expect is_near(Bearing { azimuth: 0.0, altitude: 0.0 }.direction(), vector(0.0, 1.0, 0.0))
  expect is_near(Bearing { azimuth: 90.0, altitude: 0.0 }.direction(), vector(1.0, 0.0, 0.0))
  expect is_near(Bearing { azimuth: 200.0, altitude: 90.0 }.direction(), zenith)
}

test "a direction's bearing points the same way" (azimuth: Azimuth, altitude: Altitude) {
  direction = Bearing { azimuth: F64(azimuth), altitude: F64(altitude) }.direction()
  expect is_near(Bearing.of(direction).direction(), direction)
}

test "a circle keeps its distance from straight ahead" (
  azimuth: Azimuth,
  altitude: Altitude,
  turn: Azimuth,
) {
  frame = Frame.facing(Bearing { azimuth: F64(azimuth), altitude: F64(altitude) })
  direction = frame.on_circle(42.0, F64(turn))
  expect direction.length().is_near(1.0, 1e-12)
  expect angle_between(direction, frame.forward).is_near(42.0, 1e-9)
}

test "a circle starts at its top and runs clockwise" {
  north = Frame.facing(Bearing { azimuth: 0.0, altitude: 0.0 })
  expect is_near(north.on_circle(90.0, 0.0), zenith)
  expect is_near(north.on_circle(90.0, 90.0), vector(1.0, 0.0, 0.0))
}

test "only a falling ray meets the ground" {
  origin = vector(0.0, 0.0, 6.0)
  expect Ray { origin, direction: vector(0.8, 0.0, -0.6) }.distance_to_ground() == 10.0
  expect Ray { origin, direction: vector(1.0, 0.0, 0.0) }.distance_to_ground() == F64.infinity()
}
