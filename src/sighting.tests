// Most of these scenes have a curtain of spray to the north of the viewer, and a moon to the south.
import ./bow { Profile, width_of }
import ./cliffs { Cliff }
import ./drawn
import ./geometry { vector }
import ./model { Model }
import ./report
import ./samples { curtain, falls_of, full_moon_at, raindrops, viewer }
import ./scene { Scene }
import ./spray { Cloud }
import ./timetable

pub fn look(
  moon: Moon,
  cliffs: [Cliff] = [],
  clouds: [Cloud] = [curtain],
  eye: Vector = viewer,
) -> Sighting {
  observe(falls_of(clouds, cliffs), moon, eye)
}

pub fn bow_in(seen: Sighting) -> Bow {
  :bow(bow) = seen else panic("expected a bow, but got {seen}")
  bow
}

test "from level ground, the arc is the part of the circle that's above the horizon" {
  altitude = each(10.0, 25.0, 38.0)
  bow = bow_in(look(full_moon_at(180.0, altitude), eye: vector(0.0, 0.0, 0.0)))
  half =
    (altitude.to_radians().tan() / raindrops.primary.radius.to_radians().tan()).acos().to_degrees()
  expect (F64(bow.length) / 10.0).is_near(2.0 * half, 0.2)
  expect bow.center == Bearing { azimuth: 0.0, altitude: -altitude }

  top = Bearing { azimuth: 0.0, altitude: raindrops.primary.radius - altitude }
  expect geometry.angle_between(bow.middle(), top.direction()) < 0.1
}

test "from above the spray, a high moon gives a full circle" {
  pool = Cloud(vector(0.0, 0.0, 10.0), vector(200.0, 200.0, 20.0), 60.0)
  bow = bow_in(look(full_moon_at(180.0, 90.0), clouds: [pool], eye: vector(0.0, 0.0, 80.0)))
  expect bow.length == 3600
}

test "a pillar splits the bow, and only the longer piece counts" {
  pillar = Cliff(vector(2.0, 10.0, 0.0), vector(3.0, 11.0, 9.0), 0.0)
  whole = bow_in(look(full_moon_at(180.0, 20.0)))
  split = bow_in(look(full_moon_at(180.0, 20.0), cliffs: [pillar]))
  expect split.start == whole.start
  expect whole.length / 2 < split.length < whole.length * 2 / 3
}

test "a wisp of large drops leaves a mist bow its radius, and widens it a little" {
  mist = Profile(0.03)
  wisp = Cloud(curtain.center, curtain.radii, 5000.0)
  falls = Falls { cliffs: [], clouds: [wisp, curtain], profiles: [raindrops, mist] }
  bow = bow_in(observe(falls, full_moon_at(180.0, 20.0), viewer))
  expect bow.radius == mist.primary.radius and bow.width.is_near(width_of(mist) + 0.1, 1e-9)
}

test "adding spray that's all in shadow never makes the arc longer or brighter" {
  // The shadow of this wall covers the ground east of the viewer, and the east foot of the bow.
  wall = Cliff(vector(12.0, -20.0, 0.0), vector(500.0, -10.0, 100.0), 0.0)
  shaded = Cloud(vector(24.0, 30.0, 8.0), vector(11.0, 15.0, 15.0), each(2.0, 50.0))
  moon = full_moon_at(180.0, 20.0)
  expect look(moon, clouds: [shaded]) is :bow(_)
  expect look(moon, cliffs: [wall], clouds: [shaded]) == :no_bow(:in_shadow)
  expect look(moon, cliffs: [wall], clouds: [curtain, shaded]) == look(moon, cliffs: [wall])
}

// The model's steps blur a shadow's edge, so it may be off by this much, in mcd/m².
pub const slack: F64 = 0.1

// Tries every third degree.
fn stays_faint(plain: Model) -> Bool {
  List.filled_by(120, i => plain.level(30 * i)).all(level => level < 1.0 + slack)
}

// Tries every point, in an order that soon finds a wide arc.
fn shows_somewhere(plain: Model) -> Bool {
  for i in 0..3600 {
    if plain.level(i * 1373 % 3600) > 1.0 - slack { return true }
  }

  false
}

pub fn check_bow(plain: Model, bow: Bow) {
  end = bow.start + bow.length
  expect (bow.center.direction() + plain.to_moon).length() < 1e-9
  expect (bow.direction_at(0.0, bow.radius) - plain.on_circle(bow.radius, bow.start)).length()
    < 1e-9
  expect (bow.direction_at(1.0, bow.radius) - plain.on_circle(bow.radius, end - 1)).length() < 1e-9

  // It's visible all along, and stops where it has faded.
  for point in bow.start..end by 30 {
    expect 1.0 - slack < plain.level(point) < 1.03 * bow.brightness + slack
  }

  expect plain.level(end - 1) > 1.0 - slack
  if bow.length < 3600 {
    expect plain.level(bow.start - 1) < 1.0 + slack and plain.level(end) < 1.0 + slack
  }

  // The rest of the circle has no longer arc. One would span a run of these points.
  var run = 0
  for point in end..bow.start + 3600 by 10 {
    run = if plain.level(point) > 1.0 + slack { run + 10 } else { 0 }
    expect run <= bow.length + 10
  }

  expect has_brightest_point(plain, bow)
}

// Somewhere the arc is as bright as it says. There its radius is the brightest circle's, or too
// close to call, and all the clouds together have its width.
fn has_brightest_point(plain: Model, bow: Bow) -> Bool {
  for i in 0..bow.length {
    point = bow.start + i * 3607 % bow.length
    circles = plain.circles(point).map(((radius, levels)) => (radius, levels.sum()))
    (_, level) = circles.first_where(((radius, _)) => radius == bow.radius) else continue
    if level > 0.97 * bow.brightness - slack
        and circles.all(((_, other)) => level > 0.99 * other)
        and plain.width(bow.radius, point).is_near(bow.width, 0.06) {
      return true
    }
  }

  false
}

// The reason has to be true, and those before it in NOTES.md false.
fn check_reason(plain: Model, reason: Reason) {
  expect (reason == :moon_down) == (plain.to_moon.z <= 0.0)
  if reason == :moon_down { return }

  expect stays_faint(plain)
  expect (reason is :moon_too_high | :no_spray) == not plain.meets_spray()
  unshaded = plain.unshaded()
  bare = plain.bare()
  match reason {
    :moon_down | :no_spray => {}
    :moon_too_high =>
      expect plain.profiles.all(profile => plain.on_circle(profile.primary.radius, 0).z < 0.0)
    :in_shadow => expect shows_somewhere(unshaded)
    :hidden => expect stays_faint(unshaded) and shows_somewhere(bare)
    :too_faint => expect stays_faint(unshaded) and stays_faint(bare)
  }
}

pub fn first_sighting(given: Scene) -> Sighting {
  observe(given.falls(), given.moon[0].moon(), given.eye(given.viewpoints[0]))
}

pub fn check_entry(given: Scene) {
  match first_sighting(given) {
    :bow(bow) => check_bow(Model(given), bow)
    :secondary_only(reason, _) | :no_bow(reason) => check_reason(Model(given), reason)
  }
}

pub const drawn_scenes: Int = 160

test "in a drawn scene, the arc or the reason is the one that a plain model finds" {
  set_time_limit(120s)
  check_entry(drawn.gorge(each(0..drawn_scenes)))
}

test "on high or low ground too, the arc or the reason is the one that a plain model finds" {
  set_time_limit(120s)
  seed = each(0..40)
  lift = if seed % 2 == 0 { 1200.0 } else { -430.7 }
  check_entry(scene.parse(drawn.lifted(drawn.gorge(seed), lift, gives_ground: true)))
}

// Returns whether the scene's one line says that there's only the secondary bow.
fn check_words(given: Scene) -> Bool {
  plain = Model(given)
  printed = report.text(timetable.as_listed(given, given.falls()))
  if printed.contains("no bow") { expect stays_faint(plain) and stays_faint(plain.secondary()) }
  if not printed.contains("secondary bow") { return false }
  expect stays_faint(plain) and shows_somewhere(plain.secondary())
  true
}

test "a timetable says that there's no bow only if a plain model finds neither" {
  set_time_limit(120s)
  var only_secondary = 0
  for seed in 0..drawn_scenes {
    for given in [drawn.gorge(seed), drawn.gorge_under_high_moon(seed)] {
      if check_words(given) { only_secondary += 1 }
    }
  }

  expect only_secondary >= 20
}

test "the shade of a narrow fall doesn't break the arc in a wide cloud" {
  given = scene.parse(`
    {
      "moon": [{"time": "1:00", "azimuth": 179, "altitude": 24}],
      "viewpoints": [{"name": "A", "at": [0, 0, 2]}],
      "spray": [
        {"center": [13, 102, 17], "radii": [200, 200, 168], "droplet_mm": 1},
        {"center": [-5, -11, 20], "radii": [9, 3, 72], "droplet_mm": 1, "visibility": 1},
        {"center": [9, 3, 20], "radii": [5, 4, 66], "droplet_mm": 1, "visibility": 1}
      ]
    }
    `)
  check_bow(Model(given), bow_in(first_sighting(given)))
}

test "among many sizes of droplet, the radius and width are those that the model finds" {
  set_time_limit(120s)
  given = drawn.many_sizes(each(0..40))
  if first_sighting(given) is :bow(bow) { expect has_brightest_point(Model(given), bow) }
}

test "with one size of droplet, the radius and width are exactly that size's" {
  given = drawn.gorge(each(0..40), has_one_size: true)
  :bow(bow) = first_sighting(given) else return
  profile = Profile(given.spray[0].droplet_mm)
  expect (bow.radius, bow.width) == (profile.primary.radius, width_of(profile))
}

test "entering a cloud as two that are half as thick changes no radius or width" {
  set_time_limit(120s)
  given = drawn.overlapping(each(0..40))
  whole = bow_in(first_sighting(given))
  for at in 0..given.spray.size {
    var halved = copy given
    halved.spray[at].visibility *= 2.0
    halved.spray.push(halved.spray[at])
    split = bow_in(first_sighting(halved))
    expect (split.radius, split.width) == (whole.radius, whole.width)
  }

  expect has_brightest_point(Model(given), whole)
}

test "two bows that are too faint don't add up to one, when they're 6° apart in the sky" {
  drops = Cloud(vector(0.0, 279.0, 113.0), vector(40.0, 8.0, 8.0), 800.0)
  mist = Cloud(vector(0.0, 289.0, 82.0), vector(40.0, 8.0, 8.0), 260.0)
  falls = Falls { cliffs: [], clouds: [drops, mist], profiles: [raindrops, Profile(0.01)] }
  expect observe(falls, full_moon_at(180.0, 20.0), viewer) == :no_bow(:too_faint)
}

test "a bow that's visible alone isn't lost among faint ones of many other sizes" {
  drops = Cloud(vector(0.0, 279.0, 113.0), vector(40.0, 8.0, 8.0), 400.0)
  var clouds: List<Cloud> = [drops], profiles: List<Profile> = [raindrops]
  alone = observe(Falls { cliffs: [], clouds, profiles }, full_moon_at(180.0, 20.0), viewer)

  // Each wisp is on its own circle, and is too small to reach another's.
  for i in 0..8 {
    mist = Profile(0.01 + 0.002 * F64(i))
    center = viewer + model.toward(0.0, mist.primary.radius - 20.0) * 300.0
    clouds.push(Cloud(center, vector(40.0, 0.2, 0.2), 7.0))
    profiles.push(mist)
  }

  expect alone is :bow(_)
  expect observe(Falls { cliffs: [], clouds, profiles }, full_moon_at(180.0, 20.0), viewer) == alone
}
