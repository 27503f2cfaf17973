// Most of these scenes have a curtain of spray to the north of the viewer, and a moon to the south.
import ./cliffs { Cliff }
import ./drawn
import ./model { Model }
import ./samples { full_moon_at, raindrops }
import ./scene { Block, Spray }
import ./sighting { bow_in, check_entry, drawn_scenes, first_sighting, look }

const wall_behind = Cliff(vector(-500.0, -20.0, 0.0), vector(500.0, -10.0, 200.0), 0.0)
const wall_ahead = Cliff(vector(-50.0, 5.0, 0.0), vector(50.0, 6.0, 10.0), 0.0)

test "each reason for no bow" {
  expect look(full_moon_at(180.0, each(0.0, -20.0))) == :no_bow(:moon_down)
  expect look(full_moon_at(180.0, 60.0)) == :no_bow(:moon_too_high)
  expect look(full_moon_at(0.0, 20.0)) == :no_bow(:no_spray)
  expect look(full_moon_at(180.0, 60.0), clouds: []) == :no_bow(:no_spray)
  expect look(Moon { ..full_moon_at(180.0, 20.0), brightness: 0.01 }) == :no_bow(:too_faint)
  expect look(full_moon_at(180.0, 20.0), cliffs: [wall_ahead]) == :no_bow(:hidden)
  expect look(full_moon_at(180.0, 20.0), cliffs: [wall_behind]) == :no_bow(:in_shadow)
}

test "the drawn scenes have bows, and every reason for none" {
  set_time_limit(120s)
  seen = List.filled_by(drawn_scenes, seed => first_sighting(drawn.gorge(seed)))
  expect seen.count(one => one is :bow(_)) >= 30
  for reason in Reason.all { expect seen.count(one => one == :no_bow(reason)) >= 4 }
}

test "a cliff isn't blamed for a bow that would be too faint anyway" {
  dim = Moon { ..full_moon_at(180.0, 20.0), brightness: 0.01 }
  expect look(dim, cliffs: [each(wall_ahead, wall_behind)]) == :no_bow(:too_faint)
}

test "a shadow isn't blamed for spray that's out of sight anyway" {
  expect look(full_moon_at(180.0, 20.0), cliffs: [wall_ahead, wall_behind]) == :no_bow(:hidden)
}

test "spray in shadow adds nothing to the secondary bow" {
  moon = full_moon_at(180.0, 47.0)
  expect look(moon) is :secondary_only(:moon_too_high, _)
  expect look(moon, cliffs: [each(wall_behind, wall_ahead)]) == :no_bow(:moon_too_high)
}

test "a cliff can hide the primary bow, and leave the secondary in view above it" {
  fence = Cliff(vector(-50.0, 5.0, 0.0), vector(50.0, 6.0, 3.5), 0.0)
  expect look(full_moon_at(180.0, 30.0), cliffs: [fence]) is :secondary_only(:hidden, _)
}

test "a wall of two blocks shades the spray when the moon is in line with their seam" {
  west = Cliff(vector(-292.7, 13.0, 0.0), vector(7.3, 18.0, 200.0), 0.0)
  east = Cliff(vector(7.3, 13.0, 0.0), vector(307.3, 18.0, 200.0), 0.0)
  cloud = Cloud(vector(7.3, -57.0, 10.0), vector(40.0, 40.0, 40.0), 60.0)
  expect look(full_moon_at(0.0, 20.0), [west, east], [cloud], vector(7.3, 3.0, 2.0))
    == :no_bow(:in_shadow)
}

test "a high moon isn't blamed by a viewer who is above the spray" {
  expect look(full_moon_at(0.0, 60.0), eye: vector(0.0, -100.0, 300.0)) == :no_bow(:no_spray)
}

test "a high moon isn't blamed when the spray reaches down to the bow, but lies to one side" {
  ledge = vector(0.0, 0.0, 100.0)
  expect look(full_moon_at(180.0, 45.0), eye: ledge) is :bow(_)
  expect look(full_moon_at(0.0, 45.0), eye: ledge) == :no_bow(:no_spray)
}

test "a high moon is blamed from just the height at which the bow's top sinks under the spray" {
  // The curtain meets the ground 40.07 m from the viewer, which is 2.86° below the horizon.
  expect look(full_moon_at(0.0, raindrops.primary.radius + 2.8)) == :no_bow(:no_spray)
  expect look(full_moon_at(0.0, raindrops.primary.radius + 2.9)) == :no_bow(:moon_too_high)
}

// A viewer who's told this gives up on every moon that's as high, wherever it stands.
test "a moon that's called too high would miss the spray from any azimuth" {
  set_time_limit(120s)
  given = drawn.gorge(each(0..drawn_scenes))
  if first_sighting(given).reason() != :moon_too_high { return }
  plain = Model(given)
  for azimuth in 0..360 by 10 {
    to_moon = model.toward(F64(azimuth), given.moon[0].altitude)
    expect not Model { ..plain, to_moon }.meets_spray()
  }
}

test "with its clouds partly in rock, a scene's reason is the one that a plain model finds" {
  set_time_limit(120s)
  check_entry(drawn.gorge_with_spray_in_rock(each(0..100)))
}

test "a wide block under a scene gives the arc and the reason that ground of its height does" {
  set_time_limit(120s)
  given = drawn.gorge(each(0..drawn_scenes))
  var on_block = scene.parse(drawn.lifted(given, 100.0, gives_ground: true))
  on_block.ground = 0.0
  on_block.cliffs.push(Block { from: [-9000.0, -9000.0, 0.0], to: [9000.0, 9000.0, 100.0] })
  (expected, seen) = (first_sighting(given), first_sighting(on_block))
  expect seen.reason() == expected.reason()
  if expected is :bow(bow) { expect bow_in(seen).length == bow.length }
}

test "no spray lies in the seams of a floor that's made of many blocks" {
  crack = each(0.0, 9e-7)
  var floor = List<Cliff>()
  for north in -3..30 {
    for layer in 0..3 {
      corner = vector(-300.0, 7.1 * F64(north), 10.1 * F64(layer) + crack)
      floor.push(Cliff(corner, corner + vector(600.0, 7.1 - crack, 10.1 - crack), 0.0))
    }
  }

  cloud = Cloud(vector(0.0, 55.0, 25.0), vector(60.0, 45.0, 60.0), 60.0)
  expect look(full_moon_at(170.0, 60.0), floor, [cloud], vector(0.0, 0.0, 32.0))
    == :no_bow(:moon_too_high)
}

test "the moon isn't too high for spray that comes out under a floor" {
  deck = Cliff(vector(-300.0, -300.0, 20.0), vector(300.0, 300.0, 100.0), 0.0)
  eye = vector(0.0, 0.0, 102.0)
  through = Cloud(vector(0.0, -60.0, 60.0), vector(9.0, 9.0, 50.0), 60.0)
  resting = Cloud(vector(0.0, -60.0, 80.0), vector(9.0, 9.0, 50.0), 60.0)
  expect look(full_moon_at(180.0, 75.0), [deck], [through], eye) == :no_bow(:no_spray)
  expect look(full_moon_at(180.0, 75.0), [deck], [resting], eye) == :no_bow(:moon_too_high)
}

test "thick spray inside a cliff doesn't excuse it for hiding what's behind" {
  wall = Cliff(vector(-300.0, 20.0, 0.0), vector(300.0, 38.0, 30.0), 0.0)
  buried = Cloud(vector(0.0, 29.0, 0.0), vector(290.0, 8.0, 29.0), 0.1)
  behind = Cloud(vector(0.0, 60.0, 0.0), vector(60.0, 15.0, 25.0), 60.0)
  expect look(full_moon_at(180.0, 25.0), [wall], [buried, behind]) == :no_bow(:hidden)
}

test "a cloud that's wholly inside a block changes no reason" {
  set_time_limit(120s)
  seed = each(0..drawn_scenes)
  var given = drawn.gorge(seed)
  [east, north, _] = given.spray[0].center
  given.cliffs.push(Block { from: [east, north, 0.0], to: [east + 14.0, north + 14.0, 30.0] })
  before = first_sighting(given).reason()
  given.spray.push(Spray {
    center: [east + 7.0, north + 7.0, 0.0],
    radii: [6.0, 6.0, if seed % 2 == 0 { 0.1 } else { 29.0 }],
    droplet_mm: given.spray[0].droplet_mm,
    visibility: 2.0,
  })

  expect first_sighting(given).reason() == before
}
