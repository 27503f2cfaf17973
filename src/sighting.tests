import random
import ./airy { Order }
import ./bow { Profile, width_of }
import ./cliffs { Cliff }
import ./drawn
import ./geometry { vector }
import ./model { Model }
import ./report
import ./samples { curtain, falls_of, full_moon_at, raindrops, viewer }
import ./scene { Block, Scene, Spray }
import ./spray { Cloud }
import ./timetable

// These scenes have a curtain of spray to the north of the viewer, and mostly a moon to the south.
const wall_behind = Cliff(vector(-500.0, -20.0, 0.0), vector(500.0, -10.0, 200.0), 0.0)
const wall_ahead = Cliff(vector(-50.0, 5.0, 0.0), vector(50.0, 6.0, 10.0), 0.0)

fn look(
  moon: Moon,
  cliffs: [Cliff] = [],
  clouds: [Cloud] = [curtain],
  eye: Vector = viewer,
) -> Sighting {
  observe(falls_of(clouds, cliffs), moon, eye)
}

fn Sighting.expect_bow(self) -> Bow {
  :bow(bow) = self else panic("expected a bow, but got {self}")
  bow
}

test "from level ground, the arc is the part of the circle that's above the horizon" {
  altitude = each(10.0, 25.0, 38.0)
  bow = look(full_moon_at(180.0, altitude), eye: vector(0.0, 0.0, 0.0)).expect_bow()
  half =
    (altitude.to_radians().tan() / raindrops.primary.radius.to_radians().tan()).acos().to_degrees()
  expect (F64(bow.length) / 10.0).is_near(2.0 * half, 0.2)
  expect bow.center == Bearing { azimuth: 0.0, altitude: -altitude }

  top = Bearing { azimuth: 0.0, altitude: raindrops.primary.radius - altitude }
  expect geometry.angle_between(bow.middle(), top.direction()) < 0.1
}

test "from above the spray, a high moon gives a full circle" {
  pool = Cloud(vector(0.0, 0.0, 10.0), vector(200.0, 200.0, 20.0), 60.0)
  bow = look(full_moon_at(180.0, 90.0), clouds: [pool], eye: vector(0.0, 0.0, 80.0)).expect_bow()
  expect bow.length == 3600
}

test "a pillar splits the bow, and only the longer piece counts" {
  pillar = Cliff(vector(2.0, 10.0, 0.0), vector(3.0, 11.0, 9.0), 0.0)
  whole = look(full_moon_at(180.0, 20.0)).expect_bow()
  split = look(full_moon_at(180.0, 20.0), cliffs: [pillar]).expect_bow()
  expect split.start == whole.start
  expect whole.length / 2 < split.length < whole.length * 2 / 3
}

test "a wisp of large drops leaves a mist bow its radius, and widens it a little" {
  mist = Profile(0.03)
  wisp = Cloud(curtain.center, curtain.radii, 5000.0)
  falls = Falls { cliffs: [], clouds: [wisp, curtain], profiles: [raindrops, mist] }
  bow = observe(falls, full_moon_at(180.0, 20.0), viewer).expect_bow()
  expect bow.radius == mist.primary.radius and bow.width.is_near(width_of(mist) + 0.1, 1e-9)
}

test "each reason for no bow" {
  expect look(full_moon_at(180.0, each(0.0, -20.0))) == :no_bow(:moon_down)
  expect look(full_moon_at(180.0, 60.0)) == :no_bow(:moon_too_high)
  expect look(full_moon_at(0.0, 20.0)) == :no_bow(:no_spray)
  expect look(full_moon_at(180.0, 60.0), clouds: []) == :no_bow(:no_spray)
  expect look(Moon { ..full_moon_at(180.0, 20.0), brightness: 0.01 }) == :no_bow(:too_faint)
  expect look(full_moon_at(180.0, 20.0), cliffs: [wall_ahead]) == :no_bow(:hidden)
  expect look(full_moon_at(180.0, 20.0), cliffs: [wall_behind]) == :no_bow(:in_shadow)
}

test "a high moon isn't blamed by a viewer who is above the spray" {
  expect look(full_moon_at(0.0, 60.0), eye: vector(0.0, -100.0, 300.0)) == :no_bow(:no_spray)
}

test "a cliff isn't blamed for a bow that would be too faint anyway" {
  dim = Moon { ..full_moon_at(180.0, 20.0), brightness: 0.01 }
  expect look(dim, cliffs: [each(wall_ahead, wall_behind)]) == :no_bow(:too_faint)
}

test "a shadow isn't blamed for spray that's out of sight anyway" {
  expect look(full_moon_at(180.0, 20.0), cliffs: [wall_ahead, wall_behind]) == :no_bow(:hidden)
}

test "adding spray that's all in shadow never makes the arc longer or brighter" {
  // The shadow of this wall covers the ground east of the viewer, and the east foot of the bow.
  wall = Cliff(vector(12.0, -20.0, 0.0), vector(500.0, -10.0, 100.0), 0.0)
  shaded = Cloud(vector(24.0, 30.0, 8.0), vector(11.0, 15.0, 15.0), each(2.0, 50.0))
  moon = full_moon_at(180.0, 20.0)
  expect look(moon, clouds: [shaded]) is :bow(_)
  expect look(moon, cliffs: [wall], clouds: [shaded]) == :no_bow(:in_shadow)
  expect look(moon, cliffs: [wall], clouds: [curtain, shaded]) == look(moon, cliffs: [wall])
}

// The model's steps blur a shadow's edge, so it may be off by this much, in mcd/m².
const slack = 0.1

// Tries every third degree.
fn stays_faint(plain: Model) -> Bool {
  List.filled_by(120, i => plain.level(30 * i)).all(level => level < 1.0 + slack)
}

// Tries every point, in an order that soon finds a wide arc.
fn shows_somewhere(plain: Model) -> Bool {
  for i in 0..3600 {
    if plain.level(i * 1373 % 3600) > 1.0 - slack { return true }
  }

  false
}

fn check_bow(plain: Model, bow: Bow) {
  end = bow.start + bow.length
  expect (bow.center.direction() + plain.to_moon).length() < 1e-9
  expect (bow.direction_at(0.0, bow.radius) - plain.on_circle(bow.radius, bow.start)).length()
    < 1e-9
  expect (bow.direction_at(1.0, bow.radius) - plain.on_circle(bow.radius, end - 1)).length() < 1e-9

  // It's visible all along, and stops where it has faded.
  for point in bow.start..end by 30 {
    expect 1.0 - slack < plain.level(point) < 1.03 * bow.brightness + slack
  }

  expect plain.level(end - 1) > 1.0 - slack
  if bow.length < 3600 {
    expect plain.level(bow.start - 1) < 1.0 + slack and plain.level(end) < 1.0 + slack
  }

  // The rest of the circle has no longer arc. One would span a run of these points.
  var run = 0
  for point in end..bow.start + 3600 by 10 {
    run = if plain.level(point) > 1.0 + slack { run + 10 } else { 0 }
    expect run <= bow.length + 10
  }

  expect has_brightest_point(plain, bow)
}

// Somewhere the arc is as bright as it says. There its radius is the brightest circle's, or too
// close to call, and all the clouds together have its width.
fn has_brightest_point(plain: Model, bow: Bow) -> Bool {
  for i in 0..bow.length {
    point = bow.start + i * 3607 % bow.length
    circles = plain.circles(point).map(((radius, levels)) => (radius, levels.sum()))
    (_, level) = circles.first_where(((radius, _)) => radius == bow.radius) else continue
    if level > 0.97 * bow.brightness - slack
        and circles.all(((_, other)) => level > 0.99 * other)
        and plain.width(bow.radius, point).is_near(bow.width, 0.06) {
      return true
    }
  }

  false
}

// The reason has to be true, and those before it in NOTES.md false.
fn check_reason(plain: Model, reason: Reason) {
  expect (reason == :moon_down) == (plain.to_moon.z <= 0.0)
  if reason == :moon_down { return }

  expect stays_faint(plain)
  expect (reason is :moon_too_high | :no_spray) == not plain.meets_spray()
  unshaded = plain.unshaded()
  bare = plain.bare()
  match reason {
    :moon_down | :no_spray => {}
    :moon_too_high =>
      expect plain.profiles.all(profile => plain.on_circle(profile.primary.radius, 0).z < 0.0)
    :in_shadow => expect shows_somewhere(unshaded)
    :hidden => expect stays_faint(unshaded) and shows_somewhere(bare)
    :too_faint => expect stays_faint(unshaded) and stays_faint(bare)
  }
}

fn first_sighting(given: Scene) -> Sighting {
  observe(given.falls(), given.moon[0].moon(), given.eye(given.viewpoints[0]))
}

fn check_entry(given: Scene) {
  match first_sighting(given) {
    :bow(bow) => check_bow(Model(given), bow)
    :secondary_only(reason, _) | :no_bow(reason) => check_reason(Model(given), reason)
  }
}

const drawn_scenes = 160

test "in a drawn scene, the arc or the reason is the one that a plain model finds" {
  set_time_limit(120s)
  check_entry(drawn.gorge(each(0..drawn_scenes)))
}

test "on high or low ground too, the arc or the reason is the one that a plain model finds" {
  set_time_limit(120s)
  seed = each(0..40)
  lift = if seed % 2 == 0 { 1200.0 } else { -430.7 }
  check_entry(scene.parse(drawn.lifted(drawn.gorge(seed), lift, gives_ground: true)))
}

test "the drawn scenes have bows, and every reason for none" {
  set_time_limit(120s)
  seen = List.filled_by(drawn_scenes, seed => first_sighting(drawn.gorge(seed)))
  expect seen.count(one => one is :bow(_)) >= 30
  for reason in Reason.all { expect seen.count(one => one == :no_bow(reason)) >= 4 }
}

test "with its clouds partly in rock, a scene's reason is the one that a plain model finds" {
  set_time_limit(120s)
  check_entry(drawn.gorge_with_spray_in_rock(each(0..100)))
}

test "a wide block under a scene gives the arc and the reason that ground of its height does" {
  set_time_limit(120s)
  given = drawn.gorge(each(0..drawn_scenes))
  var on_block = scene.parse(drawn.lifted(given, 100.0, gives_ground: true))
  on_block.ground = 0.0
  on_block.cliffs.push(Block { from: [-9000.0, -9000.0, 0.0], to: [9000.0, 9000.0, 100.0] })
  (expected, seen) = (first_sighting(given), first_sighting(on_block))
  expect seen.reason() == expected.reason()
  if expected is :bow(bow) { expect seen.expect_bow().length == bow.length }
}

test "no spray lies in the seams of a floor that's made of many blocks" {
  crack = each(0.0, 9e-7)
  var floor = List<Cliff>()
  for north in -3..30 {
    for layer in 0..3 {
      corner = vector(-300.0, 7.1 * F64(north), 10.1 * F64(layer) + crack)
      floor.push(Cliff(corner, corner + vector(600.0, 7.1 - crack, 10.1 - crack), 0.0))
    }
  }

  cloud = Cloud(vector(0.0, 55.0, 25.0), vector(60.0, 45.0, 60.0), 60.0)
  expect look(full_moon_at(170.0, 60.0), floor, [cloud], vector(0.0, 0.0, 32.0))
    == :no_bow(:moon_too_high)
}

test "the moon isn't too high for spray that comes out under a floor" {
  deck = Cliff(vector(-300.0, -300.0, 20.0), vector(300.0, 300.0, 100.0), 0.0)
  eye = vector(0.0, 0.0, 102.0)
  through = Cloud(vector(0.0, -60.0, 60.0), vector(9.0, 9.0, 50.0), 60.0)
  resting = Cloud(vector(0.0, -60.0, 80.0), vector(9.0, 9.0, 50.0), 60.0)
  expect look(full_moon_at(180.0, 75.0), [deck], [through], eye) == :no_bow(:no_spray)
  expect look(full_moon_at(180.0, 75.0), [deck], [resting], eye) == :no_bow(:moon_too_high)
}

test "thick spray inside a cliff doesn't excuse it for hiding what's behind" {
  wall = Cliff(vector(-300.0, 20.0, 0.0), vector(300.0, 38.0, 30.0), 0.0)
  buried = Cloud(vector(0.0, 29.0, 0.0), vector(290.0, 8.0, 29.0), 0.1)
  behind = Cloud(vector(0.0, 60.0, 0.0), vector(60.0, 15.0, 25.0), 60.0)
  expect look(full_moon_at(180.0, 25.0), [wall], [buried, behind]) == :no_bow(:hidden)
}

test "a cloud that's wholly inside a block changes no reason" {
  set_time_limit(120s)
  seed = each(0..drawn_scenes)
  var given = drawn.gorge(seed)
  [east, north, _] = given.spray[0].center
  given.cliffs.push(Block { from: [east, north, 0.0], to: [east + 14.0, north + 14.0, 30.0] })
  before = first_sighting(given).reason()
  given.spray.push(Spray {
    center: [east + 7.0, north + 7.0, 0.0],
    radii: [6.0, 6.0, if seed % 2 == 0 { 0.1 } else { 29.0 }],
    droplet_mm: given.spray[0].droplet_mm,
    visibility: 2.0,
  })

  expect first_sighting(given).reason() == before
}

// Returns whether the scene's one line says that there's only the secondary bow.
fn check_words(given: Scene) -> Bool {
  plain = Model(given)
  printed = report.text(timetable.as_listed(given, given.falls()))
  if printed.contains("no bow") { expect stays_faint(plain) and stays_faint(plain.secondary()) }
  if not printed.contains("secondary bow") { return false }
  expect stays_faint(plain) and shows_somewhere(plain.secondary())
  true
}

test "a timetable says that there's no bow only if a plain model finds neither" {
  set_time_limit(120s)
  var only_secondary = 0
  for seed in 0..drawn_scenes {
    for given in [drawn.gorge(seed), drawn.gorge_under_high_moon(seed)] {
      if check_words(given) { only_secondary += 1 }
    }
  }

  expect only_secondary >= 20
}

// A viewer who's told this gives up on every moon that's as high, wherever it stands.
test "a moon that's called too high would miss the spray from any azimuth" {
  set_time_limit(120s)
  given = drawn.gorge(each(0..drawn_scenes))
  if first_sighting(given).reason() != :moon_too_high { return }
  plain = Model(given)
  for azimuth in 0..360 by 10 {
    to_moon = model.toward(F64(azimuth), given.moon[0].altitude)
    expect not Model { ..plain, to_moon }.meets_spray()
  }
}

test "a high moon isn't blamed when the spray reaches down to the bow, but lies to one side" {
  ledge = vector(0.0, 0.0, 100.0)
  expect look(full_moon_at(180.0, 45.0), eye: ledge) is :bow(_)
  expect look(full_moon_at(0.0, 45.0), eye: ledge) == :no_bow(:no_spray)
}

test "a high moon is blamed from just the height at which the bow's top sinks under the spray" {
  // The curtain meets the ground 40.07 m from the viewer, which is 2.86° below the horizon.
  expect look(full_moon_at(0.0, raindrops.primary.radius + 2.8)) == :no_bow(:no_spray)
  expect look(full_moon_at(0.0, raindrops.primary.radius + 2.9)) == :no_bow(:moon_too_high)
}

test "a wall of two blocks shades the spray when the moon is in line with their seam" {
  west = Cliff(vector(-292.7, 13.0, 0.0), vector(7.3, 18.0, 200.0), 0.0)
  east = Cliff(vector(7.3, 13.0, 0.0), vector(307.3, 18.0, 200.0), 0.0)
  cloud = Cloud(vector(7.3, -57.0, 10.0), vector(40.0, 40.0, 40.0), 60.0)
  expect look(full_moon_at(0.0, 20.0), [west, east], [cloud], vector(7.3, 3.0, 2.0))
    == :no_bow(:in_shadow)
}

test "the shade of a narrow fall doesn't break the arc in a wide cloud" {
  given = scene.parse(`
    {
      "moon": [{"time": "1:00", "azimuth": 179, "altitude": 24}],
      "viewpoints": [{"name": "A", "at": [0, 0, 2]}],
      "spray": [
        {"center": [13, 102, 17], "radii": [200, 200, 168], "droplet_mm": 1},
        {"center": [-5, -11, 20], "radii": [9, 3, 72], "droplet_mm": 1, "visibility": 1},
        {"center": [9, 3, 20], "radii": [5, 4, 66], "droplet_mm": 1, "visibility": 1}
      ]
    }
    `)
  check_bow(Model(given), first_sighting(given).expect_bow())
}

// Tries every third degree of the bow's upper half.
fn check_levels(given: Scene, plain: Model, order: Order = :primary) {
  falls = given.falls()
  stage = Stage(falls, given.moon[0].moon())
  ring = Ring(plain.eye, given.moon[0].moon(), order)
  for point in -900..900 by 30 {
    expected = plain.level(point)
    level = ring.reading(stage, point)?.level else 0.0
    expect level.is_near(expected, 0.05 + 0.02 * expected)
  }
}

test "among clouds of very different sizes, each point is as bright as a plain model finds" {
  set_time_limit(120s)
  given = drawn.falls_in_bank(each(0..100))
  check_levels(given, Model { ..Model(given), steps: 1500 })
}

test "among many sizes of droplet, each point is as bright as a model that tries every circle" {
  set_time_limit(120s)
  given = drawn.many_sizes(each(0..40))
  check_levels(given, Model(given))
}

test "among many sizes of droplet, the secondary bow is as bright as that model finds too" {
  set_time_limit(120s)
  given = drawn.many_sizes(each(0..40))
  check_levels(given, Model(given).secondary(), :secondary)
}

test "among many sizes of droplet, the radius and width are those that the model finds" {
  set_time_limit(120s)
  given = drawn.many_sizes(each(0..40))
  if first_sighting(given) is :bow(bow) { expect has_brightest_point(Model(given), bow) }
}

test "with one size of droplet, the radius and width are exactly that size's" {
  given = drawn.gorge(each(0..40), has_one_size: true)
  :bow(bow) = first_sighting(given) else return
  profile = Profile(given.spray[0].droplet_mm)
  expect (bow.radius, bow.width) == (profile.primary.radius, width_of(profile))
}

test "entering a cloud as two that are half as thick changes no radius or width" {
  set_time_limit(120s)
  given = drawn.overlapping(each(0..40))
  whole = first_sighting(given).expect_bow()
  for at in 0..given.spray.size {
    var halved = copy given
    halved.spray[at].visibility *= 2.0
    halved.spray.push(halved.spray[at])
    split = first_sighting(halved).expect_bow()
    expect (split.radius, split.width) == (whole.radius, whole.width)
  }

  expect has_brightest_point(Model(given), whole)
}

test "spray in shadow adds nothing to the secondary bow" {
  moon = full_moon_at(180.0, 47.0)
  expect look(moon) is :secondary_only(:moon_too_high, _)
  expect look(moon, cliffs: [each(wall_behind, wall_ahead)]) == :no_bow(:moon_too_high)
}

test "a cliff can hide the primary bow, and leave the secondary in view above it" {
  fence = Cliff(vector(-50.0, 5.0, 0.0), vector(50.0, 6.0, 3.5), 0.0)
  expect look(full_moon_at(180.0, 30.0), cliffs: [fence]) is :secondary_only(:hidden, _)
}

test "two bows that are too faint don't add up to one, when they're 6° apart in the sky" {
  drops = Cloud(vector(0.0, 279.0, 113.0), vector(40.0, 8.0, 8.0), 800.0)
  mist = Cloud(vector(0.0, 289.0, 82.0), vector(40.0, 8.0, 8.0), 260.0)
  falls = Falls { cliffs: [], clouds: [drops, mist], profiles: [raindrops, Profile(0.01)] }
  expect observe(falls, full_moon_at(180.0, 20.0), viewer) == :no_bow(:too_faint)
}

test "a bow that's visible alone isn't lost among faint ones of many other sizes" {
  drops = Cloud(vector(0.0, 279.0, 113.0), vector(40.0, 8.0, 8.0), 400.0)
  var clouds: List<Cloud> = [drops], profiles: List<Profile> = [raindrops]
  alone = observe(Falls { cliffs: [], clouds, profiles }, full_moon_at(180.0, 20.0), viewer)

  // Each wisp is on its own circle, and is too small to reach another's.
  for i in 0..8 {
    mist = Profile(0.01 + 0.002 * F64(i))
    center = viewer + model.toward(0.0, mist.primary.radius - 20.0) * 300.0
    clouds.push(Cloud(center, vector(40.0, 0.2, 0.2), 7.0))
    profiles.push(mist)
  }

  expect alone is :bow(_)
  expect observe(Falls { cliffs: [], clouds, profiles }, full_moon_at(180.0, 20.0), viewer) == alone
}

// A block that's centered here, and reaches this far each way before it's turned.
fn block_around(middle: Vector, reach: Vector, turn: F64) -> Block {
  (from, to) = (middle - reach, middle + reach)
  Block { from: [from.x, from.y, from.z], to: [to.x, to.y, to.z], turn }
}

// Whether the arc runs from this point on to the next.
fn Bow.passes(self, point: Int) -> Bool {
  @length == 3600 or (point - @start).floor_mod(3600) < @length - 1
}

test "a scrap of wire between two points breaks the arc just when a plain model finds it dark" {
  set_time_limit(120s)
  var broken = 0, whole = 0
  for seed in 0..300 {
    var given = drawn.gorge(seed, has_one_size: true), rng = random.new(seed)
    :bow(before) = first_sighting(given) else continue
    if before.length < 10 { continue }
    point = before.start + 1 + rng.below(before.length - 3)
    shift = 0.1 + 0.8 * rng.float()
    open = Model { ..Model(given), shift }
    distance = 0.5 + 120.0 * rng.float()
    thickness = distance * 1e-5 * 1e-5.pow(rng.float())
    var reach = [thickness, thickness, thickness]
    reach[rng.below(3)] = distance * 5e-5
    given.cliffs.push(
      block_around(
        open.eye + open.on_circle(before.radius, point) * distance,
        vector(reach[0], reach[1], reach[2]),
        360.0 * rng.float(),
      )
    )

    level = Model { ..Model(given), shift }.level(point)
    after = first_sighting(given).expect_bow()
    if level < 1.0 - slack {
      broken += 1
      expect not after.passes(point)
    } else if level > 1.0 + slack {
      whole += 1
      expect after == before
    }
  }

  expect broken >= 20 and whole >= 20
}

// Each size has a circle of its own, and the pole crosses each at a different point.
test "where sizes are mixed, no arc has its ends on both sides of a pole, however thin" {
  set_time_limit(120s)
  seed = each(0..60)
  var given = drawn.overlapping(seed), rng = random.new(seed)
  before = first_sighting(given).expect_bow()
  toward_pole = before.direction_at(0.15 + 0.7 * rng.float(), before.radius)
  thickness = 0.05 * 1e-4.pow(rng.float())
  given.cliffs.push(
    block_around(viewer + toward_pole * 9.0, vector(thickness, thickness, 99.0), 0.0)
  )

  after = first_sighting(given).expect_bow()
  expect Model(given).radii.any(radius => {
    sides = [0.0, 1.0].map(share => after.direction_at(share, radius).cross(toward_pole).z > 0.0)
    sides[0] == sides[1]
  })
}

test "a block that crosses only one of two bows leaves the arc whole" {
  moon = full_moon_at(180.0, 20.0)
  mist = Profile(0.02)
  clouds = [curtain, Cloud(curtain.center, curtain.radii, each(60.0, 200.0))]
  open = Falls { cliffs: [], clouds, profiles: [mist, raindrops] }
  whole = observe(open, moon, viewer).expect_bow()

  // An upright block that ends between the two circles, and goes inward or outward from there.
  turn = each(-30.03, 0.04, 20.0)
  tip = viewer + Frame.facing(whole.center).on_circle(40.0, turn) * 9.0
  width = each(1e-4, 0.01, 0.2)
  block = Cliff(tip, tip + vector(width, width, each(-2.0, 2.0)), 0.0)
  expect observe(Falls { ..open, cliffs: [block] }, moon, viewer).expect_bow().length
    == whole.length
}

test "an arc that steps over a block's corner, onto a fainter circle, isn't cut there" {
  set_time_limit(120s)
  var given = scene.parse(`
    {
      "moon": [{"time": "1:00", "azimuth": 169.5, "altitude": 11.6}],
      "viewpoints": [{"name": "A", "at": [0, 0, 2]}],
      "cliffs": [{"from": [-27.1, 38.87, 0], "to": [-18.16, 51.16, 21.71]}],
      "spray": [
        {"center": [3.8, 74.6, 7.4], "radii": [41.4, 29.8, 26.7], "droplet_mm": 0.0102},
        {"center": [-5.1, 45.5, 2.5], "radii": [69.9, 20.3, 31.4], "droplet_mm": 0.0175},
        {"center": [2.8, 50.8, 0.7], "radii": [64.8, 21.3, 30.3], "droplet_mm": 0.066,
          "visibility": 30},
        {"center": [5.5, 52.6, 9.6], "radii": [61.7, 27.4, 40.7], "droplet_mm": 0.0108},
        {"center": [22.4, 69.6, 7.5], "radii": [57.9, 24.7, 28.8], "droplet_mm": 0.276,
          "visibility": 200}
      ]
    }
    `)

  // In a mirror, the arc steps off that circle instead.
  if each(false, true) {
    given.moon[0].azimuth = 360.0 - given.moon[0].azimuth
    given.cliffs[0] = Block { from: [27.1, 38.87, 0.0], to: [18.16, 51.16, 21.71] }
    for edit cloud in given.spray { cloud.center[0] = -cloud.center[0] }
  }

  bow = first_sighting(given).expect_bow()
  expect bow.length == 1582
  check_bow(Model(given), bow)
}

test "the glow inside a bow is no way around a wire that hangs across it" {
  wisp = Cloud(curtain.center, curtain.radii, 5000.0)
  open = Falls { cliffs: [], clouds: [wisp, curtain], profiles: [Profile(0.05), raindrops] }
  whole = observe(open, full_moon_at(180.0, 20.0), viewer).expect_bow()

  // The wire lands on the top point, or falls just past it.
  (turn, top_points) = each((0.0, 0), (0.04, 1))
  tip = viewer + Frame.facing(whole.center).on_circle(41.0, turn) * 9.0
  wire = Cliff(tip - vector(1e-4, 1e-4, 0.0), tip + vector(1e-4, 1e-4, 2.0), 0.0)
  split = observe(Falls { ..open, cliffs: [wire] }, full_moon_at(180.0, 20.0), viewer).expect_bow()
  expect split.length == whole.length / 2 + top_points
}

test "a wire that has no thickness to speak of opens a full circle" {
  pool = Cloud(vector(0.0, 0.0, 10.0), vector(200.0, 200.0, 20.0), 60.0)
  wire = Cliff(vector(0.0, 1.0, 60.0), vector(50.0, 1.0 + 1e-14, 60.0 + 1e-14), 0.0)
  bow = look(full_moon_at(180.0, 90.0), [wire], [pool], vector(0.0, 0.0, 80.0)).expect_bow()
  expect bow.length == 3599
}

test "the edges of the ledge that I stand on break nothing" {
  eye = vector(0.0, 0.0, 30.0)
  ledge = Cliff(vector(each(-9.0, 0.0), -9.0, 0.0), vector(9.0, 0.0, 30.0), 0.0)
  moon = full_moon_at(each(170.0, 180.0), 30.0)
  expect look(moon, [ledge], eye: eye).expect_bow().length
    == look(moon, eye: eye).expect_bow().length
}

test "a thin pole breaks the secondary bow's arc too" {
  pole = Cliff(vector(0.7, 9.0, 0.0), vector(0.7001, 9.0001, 9.0), 0.0)
  :secondary_only(_, arc) = look(full_moon_at(180.0, 47.0), [pole]) else panic("it's the only one")
  expect arc.directions.all(way => way.x / way.y < 0.7 / 9.0)
}
