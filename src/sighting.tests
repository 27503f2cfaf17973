import ./bow { Profile }
import ./cliffs { Cliff }
import ./geometry { vector }
import ./spray { Cloud }

const raindrops = Profile(1.0)

// These scenes have a curtain of spray to the north of the viewer, and mostly a moon to the south.
const viewer = vector(0.0, 0.0, 2.0)
const curtain = Cloud(vector(0.0, 60.0, 10.0), vector(200.0, 20.0, 120.0), 60.0)
const wall_behind = Cliff(vector(-500.0, -20.0, 0.0), vector(500.0, -10.0, 200.0), 0.0)
const wall_ahead = Cliff(vector(-50.0, 5.0, 0.0), vector(50.0, 6.0, 10.0), 0.0)

fn moon_at(azimuth: F64, altitude: F64) -> Moon {
  Moon { bearing: Bearing { azimuth, altitude }, brightness: 1.0 }
}

fn look(
  moon: Moon,
  cliffs: [Cliff] = [],
  clouds: [Cloud] = [curtain],
  eye: Vector = viewer,
) -> Sighting {
  observe(Falls { cliffs, clouds, profiles: clouds.map(_ => raindrops) }, moon, eye)
}

fn Sighting.expect_bow(self) -> Bow {
  :bow(bow) = self else panic("expected a bow, but got {self}")
  bow
}

test "from level ground, the arc is the part of the circle that's above the horizon" {
  altitude = each(10.0, 25.0, 38.0)
  bow = look(moon_at(180.0, altitude), eye: vector(0.0, 0.0, 0.0)).expect_bow()
  half = (altitude.to_radians().tan() / raindrops.radius.to_radians().tan()).acos().to_degrees()
  expect (F64(bow.length) / 10.0).is_near(2.0 * half, 0.2)
  expect bow.center == Bearing { azimuth: 0.0, altitude: -altitude }

  top = Bearing { azimuth: 0.0, altitude: raindrops.radius - altitude }
  expect geometry.angle_between(bow.direction_at(0.5), top.direction()) < 0.1
}

test "from above the spray, a high moon gives a full circle" {
  pool = Cloud(vector(0.0, 0.0, 10.0), vector(200.0, 200.0, 20.0), 60.0)
  bow = look(moon_at(180.0, 90.0), clouds: [pool], eye: vector(0.0, 0.0, 80.0)).expect_bow()
  expect bow.length == 3600
}

test "a pillar splits the bow, and only the longer piece counts" {
  pillar = Cliff(vector(2.0, 10.0, 0.0), vector(3.0, 11.0, 9.0), 0.0)
  whole = look(moon_at(180.0, 20.0)).expect_bow()
  split = look(moon_at(180.0, 20.0), cliffs: [pillar]).expect_bow()
  expect split.start == whole.start
  expect whole.length / 2 < split.length < whole.length * 2 / 3
}

test "the width is that of the cloud that gives most light" {
  mist = Profile(0.03)
  wisp = Cloud(curtain.center, curtain.radii, 5000.0)
  falls = Falls { cliffs: [], clouds: [wisp, curtain], profiles: [raindrops, mist] }
  bow = observe(falls, moon_at(180.0, 20.0), viewer).expect_bow()
  expect (bow.radius, bow.width) == (mist.radius, mist.width)
}

test "each reason for no bow" {
  expect look(moon_at(180.0, each(0.0, -20.0))) == :no_bow(:moon_down)
  expect look(moon_at(180.0, 60.0)) == :no_bow(:moon_too_high)
  expect look(moon_at(0.0, 20.0)) == :no_bow(:no_spray)
  expect look(moon_at(180.0, 60.0), clouds: []) == :no_bow(:no_spray)
  expect look(Moon { ..moon_at(180.0, 20.0), brightness: 0.01 }) == :no_bow(:too_faint)
  expect look(moon_at(180.0, 20.0), cliffs: [wall_ahead]) == :no_bow(:hidden)
  expect look(moon_at(180.0, 20.0), cliffs: [wall_behind]) == :no_bow(:in_shadow)
}

test "a high moon isn't blamed by a viewer who is above the spray" {
  expect look(moon_at(0.0, 60.0), eye: vector(0.0, -100.0, 300.0)) == :no_bow(:no_spray)
}

test "a cliff isn't blamed for a bow that would be too faint anyway" {
  dim = Moon { ..moon_at(180.0, 20.0), brightness: 0.01 }
  expect look(dim, cliffs: [each(wall_ahead, wall_behind)]) == :no_bow(:too_faint)
}

test "a shadow isn't blamed for spray that's out of sight anyway" {
  expect look(moon_at(180.0, 20.0), cliffs: [wall_ahead, wall_behind]) == :no_bow(:hidden)
}

test "adding spray that's all in shadow never makes the arc longer or brighter" {
  // The shadow of this wall covers the ground east of the viewer, and the east foot of the bow.
  wall = Cliff(vector(12.0, -20.0, 0.0), vector(500.0, -10.0, 100.0), 0.0)
  shaded = Cloud(vector(24.0, 30.0, 8.0), vector(11.0, 15.0, 15.0), each(2.0, 50.0))
  moon = moon_at(180.0, 20.0)
  expect look(moon, clouds: [shaded]) is :bow(_)
  expect look(moon, cliffs: [wall], clouds: [shaded]) == :no_bow(:in_shadow)
  expect look(moon, cliffs: [wall], clouds: [curtain, shaded]) == look(moon, cliffs: [wall])
}
