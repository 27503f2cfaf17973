import random
import ./geometry { vector }
import ./samples { falls_of, made_up_bow, viewer }
import ./sighting { ArcLength, Bow, Outline }

type Point = Int where 0 <= it < 3600
type Depression = Int where 0 <= it <= 90

const origin = vector(0.0, 0.0, 0.0)

const no_falls = falls_of([])

const common_lenses = [8, 12, 14, 20, 24, 35, 50, 70, 85, 135, 300, 600]

// The center of a bow that's this many degrees below the horizon.
fn center_at(depression: Depression) -> Bearing {
  Bearing { azimuth: 70.0, altitude: -F64(depression) }
}

fn secondary_of(bow: Bow) -> Sighting {
  :secondary_only(:hidden, Bow { ..bow, radius: 62.85 }.outline())
}

fn Camera.shows(self, direction: Vector, width: Size = 300) -> Bool {
  (right, bottom) = (F64(width), F64(height_for(width)))
  corners = [(0.0, 0.0), (right, 0.0), (right, bottom), (0.0, bottom)].map(
    ((x, y)) => @ray(x, y, width).direction
  )
  [0, 1, 2, 3].all(at => corners[at].cross(corners[(at + 1) % 4]).dot(direction) > 0.0)
}

test "the whole arc is in the picture" (start: Point, length: ArcLength, depression: Depression) {
  bow = made_up_bow(center_at(depression), start, length)
  camera = Camera.aimed(origin, :bow(bow), no_falls)
  for i in 0..=100 {
    expect camera.shows(bow.direction_at(F64(i) / 100.0, bow.radius))
  }
}

test "the middle is in the picture, though it's far from the brightest point's circle" (
  start: Point,
  depression: Depression,
) {
  center = center_at(depression)
  for (radius, middle_radius) in [(35.4, 41.75), (41.75, 35.4)] {
    for length in 100..=3600 by 100 {
      bow = Bow { ..made_up_bow(center, start, length), middle_radius, radius }
      expect Camera.aimed(origin, :bow(bow), no_falls).shows(bow.middle())
    }
  }
}

test "the whole of a secondary arc is in the picture, even in the finest mist" (
  start: Point,
  depression: Depression,
) {
  center = center_at(depression)
  for radius in [51.45, 62.85] {
    for length in 0..=360 by 10 {
      directions = List.filled_by(61, i => {
        Frame.facing(center).on_circle(radius, F64(start) / 10.0 + F64(length * i) / 60.0)
      })

      seen: Sighting = :secondary_only(:hidden, Outline { center, directions })
      camera = Camera.aimed(origin, seen, no_falls)
      expect directions.all(direction => camera.shows(direction)) and camera.half_width < 4.0
    }
  }
}

test "with no bow, the camera faces the spray" {
  cloud = Cloud(vector(30.0, 0.0, 30.0), vector(5.0, 5.0, 5.0), 60.0)
  falls = falls_of([cloud])
  middle = Camera.aimed(origin, :no_bow(:in_shadow), falls).ray(150.0, 100.0, 300)
  expect Bearing.of(middle.direction).azimuth.is_near(90.0, 1e-9)
  expect Bearing.of(middle.direction).altitude.is_near(45.0 + headroom, 1e-9)
}

test "every lens takes in what it would on a 36 mm sensor, level and from the viewpoint" (
  start: Point,
  length: ArcLength,
  depression: Depression,
) {
  eye = vector(3.0, -4.0, 2.0)
  bow = made_up_bow(center_at(depression), start, length)
  falls = falls_of([Cloud(vector(30.0, 0.0, 30.0), vector(5.0, 5.0, 5.0), 60.0)])
  cases: List<(Sighting, Falls)> = [
    (:bow(bow), falls),
    (secondary_of(bow), falls),
    (:no_bow(:in_shadow), falls),
    (:no_bow(:no_spray), no_falls),
  ]

  for (seen, around) in cases {
    for lens in 8..=600 {
      camera = Camera.aimed(eye, seen, around, lens)
      (left, right) = (camera.ray(0.0, 100.0, 300), camera.ray(300.0, 100.0, 300))
      (top, bottom) = (camera.ray(150.0, 0.0, 300), camera.ray(150.0, 200.0, 300))
      expect geometry.angle_between(left.direction, right.direction)
        .is_near(2.0 * (18.0 / F64(lens)).atan().to_degrees(), 1e-9)
      expect geometry.angle_between(top.direction, bottom.direction)
        .is_near(2.0 * (12.0 / F64(lens)).atan().to_degrees(), 1e-9)
      expect left.origin == eye and left.direction.z.is_near(right.direction.z, 1e-12)
    }
  }
}

// A picture that's 31 pixels wide loses most by having its height rounded down.
test "no lens cuts off the middle of either bow's arc" (start: Point, depression: Depression) {
  for length in [1, 30, 200, 600, 1244, 1800, 2700, 3600] {
    for lens in common_lenses {
      for middle_radius in [35.4, 42.0] {
        bow = Bow { ..made_up_bow(center_at(depression), start, length), middle_radius }
        expect Camera.aimed(origin, :bow(bow), no_falls, lens).shows(bow.middle(), 31)
        expect Camera.aimed(origin, secondary_of(bow), no_falls, lens)
          .shows(bow.direction_at(0.5, 62.85), 31)
      }
    }
  }
}

test "a lens that's as wide as the zoom keeps its aim" (
  start: Point,
  length: ArcLength,
  depression: Depression,
) {
  bow = made_up_bow(center_at(depression), start, length)
  for seen in [Sighting.bow(bow), secondary_of(bow)] {
    zoomed = Camera.aimed(origin, seen, no_falls)
    for lens in 8..=24 {
      camera = Camera.aimed(origin, seen, no_falls, lens)
      if camera.half_width >= zoomed.half_width { expect camera.frame == zoomed.frame }
    }
  }
}

// The longest lens that holds all of these, found by trying a grid of aims.
fn longest_lens_for(directions: [Vector]) -> F64 {
  around = Bearing.of(facing_middle_of(directions).forward)
  var longest = 0.0
  for east in -20..=20 {
    for up in -20..=20 {
      frame = Frame.facing(Bearing {
        azimuth: around.azimuth + F64(east),
        altitude: around.altitude + F64(up),
      })

      var lens = 600.0
      for way in directions {
        ahead = way.dot(frame.forward)
        lens = min(lens, 18.0 * ahead / way.dot(frame.right).abs())
        lens = min(lens, 12.0 * ahead / way.dot(frame.up).abs())
      }

      longest = max(longest, lens)
    }
  }

  longest
}

// This leaves out arcs that reach steeply below the viewer. Turning a level camera rotates and
// skews those in its picture, so they can fit best off center, which centering doesn't try.
test "an arc isn't cut off if some aim would hold it with 15% to spare" {
  depression = each(0, 10, 20, 30, 40, 60)
  for start in 0..3600 by 300 {
    for length in [30, 200, 600, 1244, 1800, 2700, 3600] {
      bow = made_up_bow(center_at(depression), start, length)
      arc = bow.outline().directions
      if arc.any(direction => Bearing.of(direction).altitude < -60.0) { continue }
      lens = Lens.of((longest_lens_for(arc) / 1.15).floor().to_int_clamped())
        else panic("a wide lens holds any primary arc")
      camera = Camera.aimed(origin, :bow(bow), no_falls, lens)
      expect arc.all(direction => camera.shows(direction))
    }
  }
}

test "with no bow, any lens faces spray that's above the ground" {
  small = vector(1.0, 1.0, 1.0)
  clouds = each(
    [Cloud(vector(0.0, 300.0, 30.0), small, 60.0)][..],
    [
      Cloud(vector(-200.0, 90.0, 9.0), small, 60.0),
      Cloud(vector(200.0, 80.0, 9.0), small, 60.0),
    ][..],
    [Cloud(vector(-50.0, 0.0, 2.0), small, 60.0), Cloud(vector(50.0, 0.0, 2.0), small, 60.0)][..],
    [Cloud(vector(0.0, 100.0, -39.0), vector(5.0, 5.0, 40.0), 60.0)][..],
    [Cloud(vector(0.0, 0.0, 300.0), small, 60.0)][..],
  )
  for lens in 8..=600 {
    camera = Camera.aimed(viewer, :no_bow(:moon_down), falls_of(clouds), lens)
    expect clouds.any(cloud => {
      [0.0, 0.99].any(share => {
        inside = cloud.center + vector(0.0, 0.0, share * cloud.radii.z)
        inside.z > 0.0 and camera.shows(inside - viewer)
      })
    })
  }
}

// Whether any pixel looks through spray before it meets the ground.
fn Camera.sees_spray(self, clouds: [Cloud]) -> Bool {
  for at in 0..150 * 100 {
    ray = @ray(F64(at % 150) + 0.5, F64(at / 150) + 0.5, 150)
    if clouds.any(cloud => cloud.chord(ray) is some(chord) and ray.at(chord.span.from).z > 0.0) {
      return true
    }
  }

  false
}

test "with no bow, a picture has spray in it wherever the clouds are, with or without a lens" {
  var rng = random.new(each(0..200))
  eye = vector(0.0, 0.0, [2.0, 150.0][rng.below(2)])
  clouds = List.filled_by(1 + rng.below(4), _ => {
    radii = vector(rng.float(), rng.float(), 3.0 * rng.float()).map(share => 15.0 + 30.0 * share)
    top = 12.0 + 200.0 * rng.float().powi(3)
    Cloud(
      vector(200.0 * rng.float() - 100.0, 200.0 * rng.float() - 100.0, top - radii.z),
      radii,
      60.0,
    )
  })

  lenses: List<Lens?> = [none, 24, 600]
  for lens in lenses {
    expect Camera.aimed(eye, :no_bow(:moon_down), falls_of(clouds), lens).sees_spray(clouds)
  }
}

test "with no bow, a wide lens keeps the usual aim" {
  falls = falls_of([Cloud(vector(0.0, 55.0, 5.0), vector(60.0, 25.0, 40.0), 60.0)])
  seen: Sighting = :no_bow(:moon_down)
  expect Camera.aimed(origin, seen, falls, 24) == Camera.aimed(origin, seen, falls)
}
