import ./arcs
import ./bow { Profile, color }
import ./cliffs { Cliff }
import ./drawn
import ./geometry { Bearing, Frame, Vector, vector }
import ./light { Falls, Moon }
import ./model { Model }
import ./report
import ./samples { curtain, falls_of, full_moon_at, viewer }
import ./scene { Scene }
import ./sighting { Sighting }
import ./timetable

const test_width = 180
const header = "P6\n180 120\n255\n"

fn pixel_at(file: [u8], x: Int, y: Int) -> Color {
  at = header.size + (y * test_width + x) * 3
  color(F64(file[at]), F64(file[at + 1]), F64(file[at + 2]))
}

test "each column is brightest on the circle that the timetable gives" {
  falls = falls_of([curtain], droplets: Profile(0.3))
  moon = full_moon_at(each(170.0, 195.0), each(15.0, 25.0))
  seen = sighting.observe(falls, moon, viewer)
  :bow(bow_seen) = seen else panic("there's a bow")
  view = Camera.aimed(viewer, seen, falls)
  file = render(Stage(falls, moon), view, test_width)
  expect file.starts_with(header) and file.size == header.size + 180 * 120 * 3

  for x in 40..140 {
    column = List.filled_by(120, y => bow.luminance(pixel_at(file, x, y)))
    y = column.find_max_by(level => level) else panic("there are rows")
    direction = view.ray(F64(x) + 0.5, F64(y) + 0.5, test_width).direction
    expect geometry.angle_between(direction, moon.bearing.direction())
      .is_near(180.0 - bow_seen.radius, 0.5)
  }
}

test "spray in shadow looks the same whatever bow its droplets would make" {
  wall = Cliff(vector(-900.0, -20.0, 0.0), vector(900.0, -10.0, 300.0), 0.0)
  moon = full_moon_at(180.0, 20.0)
  view = Camera {
    eye: viewer,
    frame: Frame.facing(Bearing { azimuth: 0.0, altitude: 15.0 }),
    half_width: 0.75,
  }

  for cliffs in [List<Cliff>(), [wall]] {
    drops = falls_of([curtain], cliffs)
    mist = falls_of([curtain], cliffs, Profile(0.05))
    is_same = render(Stage(drops, moon), view, 60) == render(Stage(mist, moon), view, 60)
    expect is_same == cliffs.has(wall)
  }
}

expect exposed(-1.0) == 0
expect exposed(1e6) == 255

// The faintest bow that counts has to stand out from the sky.
expect exposed(4.0 + 1.0) >= exposed(4.0) + 10

test "a pixel and its neighbors are on an edge, but not the end of the row before" {
  var pixels: List<Pixel> = List.filled(90, [0, 0, 0])
  pixels[30] = [0, 0, 200]
  expect List.filled_by(90, at => at).filter(at => is_on_edge(pixels, 30, at)) == [0, 30, 31, 60]
}

// A scene's first entry, and what its picture is made from.
data Shot { falls: Falls, moon: Moon, seen: Sighting, view: Camera }

fn Shot.new(given: Scene, lens: camera.Lens? = none) -> Shot {
  falls = given.falls()
  moon = given.moon[0].moon()
  seen = sighting.observe(falls, moon, given.eye(given.viewpoints[0]))
  view = Camera.aimed(given.eye(given.viewpoints[0]), seen, falls, lens)
  Shot { falls, moon, seen, view }
}

// All but the bow, along one ray.
fn backdrop(stage: Stage, ray: Ray, pixel_size: F64) -> Color {
  line = stage.sightline(ray)
  scenery.light_along(stage, line, stage.spray_light(line).gathered, pixel_size)
}

// Whether a pixel could show this light, given that the model's steps blur a shadow's edge.
fn could_show(shown: [u8], light: Color) -> Bool {
  slack = 0.1 + 0.02 * light.max_abs_component()
  [0, 1, 2].all(channel => {
    level = light.component(channel)
    exposed(level - slack) <= shown[channel] <= exposed(level + slack)
  })
}

test "in a drawn scene, each pixel has the bow that a plain model gives it" {
  set_time_limit(120s)
  check_every_pixel(drawn.gorge(each(0..40)), none)
}

test "through a lens, each pixel has the bow that a plain model gives it" {
  set_time_limit(120s)
  check_every_pixel(drawn.gorge(each(0..6)), each(8, 85, 600))
}

fn check_every_pixel(given: Scene, lens: camera.Lens?) {
  plain = Model(given)
  shot = Shot(given, lens)
  stage = Stage(shot.falls, shot.moon)
  file = render(stage, shot.view, 45)
  pixels = file.strip_prefix("P6\n45 30\n255\n") else panic("there's a header")
  expect pixels.size == 45 * 30 * 3

  // A pixel is either the ray through its middle, or the mean of nine.
  for at in 0..45 * 30 {
    expect [1, 3].any(across => {
      var sum = color(0.0, 0.0, 0.0)
      for i in 0..across * across {
        x = F64(at % 45) + (F64(i % across) + 0.5) / F64(across)
        y = F64(at / 45) + (F64(i / across) + 0.5) / F64(across)
        ray = shot.view.ray(x, y, 45)
        sum += plain.bows(ray.direction) + backdrop(stage, ray, shot.view.pixel_size(45))
      }

      could_show(pixels[3 * at..], sum * (1.0 / F64(across * across)))
    })
  }
}

// The luminance that the bow adds to the widest picture, at the pixel that lies in this direction.
// It's none if that's outside the picture.
fn bow_in_picture(stage: Stage, view: Camera, direction: Vector) -> F64? {
  ahead = direction.dot(view.frame.forward)
  if ahead <= 0.0 { return none }
  x = (6000.0 * (1.0 + direction.dot(view.frame.right) / ahead / view.half_width)).floor()
  y = (4000.0 - 6000.0 * direction.dot(view.frame.up) / ahead / view.half_width).floor()
  if not (0.0 <= x < 12_000.0 and 0.0 <= y < 8000.0) { return none }

  ray = view.ray(x + 0.5, y + 0.5, 12_000)
  size = view.pixel_size(12_000)
  bow.luminance(light_along(stage, ray, size) - backdrop(stage, ray, size))
}

// These scenes each have one size of droplet, so the whole arc lies on one circle.
test "a picture has a visible bow along its entry's arc, and none if its entry has none" {
  set_time_limit(120s)
  var with_bow = 0, without = 0
  for seed in 0..100 {
    given = drawn.gorge(seed, has_one_size: true)
    plain = Model(given)
    shot = Shot(given)
    stage = Stage(shot.falls, shot.moon)
    if shot.seen is :bow(arc) {
      with_bow += 1
      for tenth in 1..10 {
        expect bow_in_picture(stage, shot.view, arc.direction_at(F64(tenth) / 10.0, arc.radius))
            is some(level)
          and 0.97 < level < 1.03 * arc.brightness
      }
    } else {
      circle =
        List.filled_by(360, turn => plain.on_circle(plain.profiles[0].primary.radius, turn * 10))
      levels = circle.filter_map(direction => bow_in_picture(stage, shot.view, direction))
      if not levels.is_empty() { without += 1 }
      expect levels.all(level => level < 1.03)
      if shot.seen.reason() is some(:moon_down | :moon_too_high | :no_spray) {
        expect levels.all(level => level < 0.001)
      }
    }

    if shot.seen is :no_bow(_) {
      radius = plain.secondary().radii[0]
      for turn in 0..360 {
        if bow_in_picture(stage, shot.view, plain.on_circle(radius, turn * 10)) is some(level) {
          expect level < 1.03
        }
      }
    }
  }

  expect with_bow >= 20 and without >= 20
}

// The most that the picture has at one point of an arc, on any cloud's circle.
fn Shot.level_at(self, stage: Stage, arc: sighting.Bow, point: Int) -> F64 {
  var level = 0.0
  for profile in @falls.profiles {
    direction =
      Frame.facing(arc.center).on_circle(profile.primary.radius, F64(arc.start + point) / 10.0)
    if bow_in_picture(stage, @view, direction) is some(shown) { level = max(level, shown) }
  }

  level
}

test "where sizes are mixed, a picture has all the light that its entry promises" {
  set_time_limit(120s)
  var mixed = 0
  for seed in 0..160 {
    shot = Shot(drawn.gorge(seed))
    :bow(arc) = shot.seen else continue
    if shot.falls.profiles.all(profile => profile.primary.radius == arc.radius) { continue }
    mixed += 1
    stage = Stage(shot.falls, shot.moon)
    levels = List.filled_by(arc.length, point => shot.level_at(stage, arc, point))
    expect levels.any(level => level > 0.97 * arc.brightness)

    // The pixel at either end may lie just past the edge of a cliff or the ground.
    for point in 1..arc.length - 1 { expect levels[point] > 0.97 }
  }

  expect mixed >= 20
}

test "however thick the spray, the bow brightens the pixels along its entry's arc" {
  set_time_limit(120s)
  visibility = each(0.5, 5.0, 50.0)
  var with_bow = 0
  for seed in 0..60 {
    var given = drawn.gorge(seed, has_one_size: true)
    for edit cloud in given.spray { cloud.visibility = visibility }
    shot = Shot(given)
    :bow(arc) = shot.seen else continue
    with_bow += 1
    stage = Stage(shot.falls, shot.moon)
    size = shot.view.pixel_size(900)
    for tenth in 1..10 {
      ray = Ray {
        origin: shot.view.eye,
        direction: arc.direction_at(F64(tenth) / 10.0, arc.radius),
      }

      shown = exposed(bow.luminance(light_along(stage, ray, size)))
      behind = exposed(bow.luminance(backdrop(stage, ray, size)))
      expect Int(shown) >= Int(behind) + 3
    }
  }

  expect with_bow >= 10
}

// The longest run of whole degrees around the circle at which the model's bow is plainly visible.
fn longest_run(plain: Model) -> List<Int> {
  visible = List.filled_by(360, turn => plain.level(10 * turn) > 1.1)
  arc = arcs.longest(visible, List.filled(360, false)) else return []
  List.filled_by(arc.length, i => arc.start + i)
}

test "where only the secondary bow shows, its longest arc is in the picture" {
  set_time_limit(120s)
  var checked = 0
  for seed in 0..160 {
    given = drawn.gorge_under_high_moon(seed)
    shot = Shot(given)
    if shot.seen is :bow(_) { continue }
    plain = Model(given).secondary()
    stage = Stage(shot.falls, shot.moon)
    turns = longest_run(plain)
    if not turns.is_empty() { checked += 1 }
    for turn in turns {
      expect plain.radii.any(radius => {
        bow_in_picture(stage, shot.view, plain.on_circle(radius, 10 * turn)) is some(level)
          and level > 0.97
      })
    }
  }

  expect checked >= 15
}

// Where the timetable tells the photographer to point, at the scene's one time.
fn printed_middle(given: Scene) -> Vector {
  line = report.text(timetable.as_listed(given, given.falls())).lines()[2]
  numbers = line[9..].replace("°", "").words().filter_map(word => word.to_float())
  model.toward(numbers[1], numbers[2])
}

test "where sizes are mixed, the middle that's printed is on the bow in the picture" {
  set_time_limit(120s)
  var off_brightest_circle = 0
  for seed in 0..100 {
    given = drawn.many_sizes(seed)
    shot = Shot(given)
    :bow(arc) = shot.seen else continue
    middle = printed_middle(given)
    expect bow_in_picture(Stage(shot.falls, shot.moon), shot.view, middle) is some(level)
      and level > 0.97

    // It's on the circle that's brightest there, or on one that's too close to call.
    plain = Model(given)
    point = arc.start + (arc.length - 1) / 2
    brightest = plain.level(point)
    expect plain.circles(point).any(((radius, levels)) => {
      geometry.angle_between(middle, plain.on_circle(radius, point)) < 0.1
        and levels.sum() > 0.98 * brightest
    })

    if geometry.angle_between(middle, plain.on_circle(arc.radius, point)) > 1.0 {
      off_brightest_circle += 1
    }
  }

  expect off_brightest_circle >= 10
}

test "through any lens, a picture has its entry's bow, at the middle of its arc" {
  set_time_limit(120s)
  var primary = 0, secondary = 0
  for seed in 0..60 {
    given = match seed % 3 {
      0 => drawn.gorge(seed, has_one_size: true)
      1 => drawn.many_sizes(seed)
      else => drawn.gorge_under_high_moon(seed)
    }

    shot = Shot(given)
    middle = match shot.seen {
      :bow(arc) => arc.middle()
      :secondary_only(_, arc) => arc.directions[30]
      :no_bow(_) => continue
    }

    if shot.seen is :bow(_) { primary += 1 } else { secondary += 1 }
    stage = Stage(shot.falls, shot.moon)
    for lens in [8, 24, 50, 85, 200, 600] {
      view = Camera.aimed(shot.view.eye, shot.seen, shot.falls, lens)
      expect bow_in_picture(stage, view, middle) is some(level) and level > 0.97
    }
  }

  expect primary >= 15 and secondary >= 3
}
