import ./bow { Profile }
import ./geometry { vector }
import ./sighting { ArcLength, Bow, Outline }
import ./spray { Cloud }

type Point = Int where 0 <= it < 3600
type Depression = Int where 0 <= it <= 90

const origin = vector(0.0, 0.0, 0.0)

const no_falls = Falls { cliffs: [], clouds: [], profiles: [] }

fn Camera.shows(self, direction: Vector) -> Bool {
  corners = [(0.0, 0.0), (300.0, 0.0), (300.0, 200.0), (0.0, 200.0)].map(
    ((x, y)) => @ray(x, y, 300).direction
  )
  [0, 1, 2, 3].all(at => corners[at].cross(corners[(at + 1) % 4]).dot(direction) > 0.0)
}

test "the whole arc is in the picture" (start: Point, length: ArcLength, depression: Depression) {
  center = Bearing { azimuth: 70.0, altitude: -F64(depression) }
  bow = Bow {
    center,
    start,
    length,
    middle_radius: 42.0,
    radius: 42.0,
    width: 1.0,
    brightness: 5.0,
  }

  camera = Camera.aimed(origin, :bow(bow), no_falls)
  for i in 0..=100 {
    expect camera.shows(bow.direction_at(F64(i) / 100.0, bow.radius))
  }
}

test "the middle is in the picture, though it's far from the brightest point's circle" (
  start: Point,
  depression: Depression,
) {
  center = Bearing { azimuth: 70.0, altitude: -F64(depression) }
  for (radius, middle_radius) in [(35.4, 41.75), (41.75, 35.4)] {
    for length in 100..=3600 by 100 {
      bow = Bow { center, start, length, middle_radius, radius, width: 1.0, brightness: 5.0 }
      expect Camera.aimed(origin, :bow(bow), no_falls).shows(bow.middle())
    }
  }
}

test "the whole of a secondary arc is in the picture, even in the finest mist" (
  start: Point,
  depression: Depression,
) {
  center = Bearing { azimuth: 70.0, altitude: -F64(depression) }
  for radius in [51.45, 62.85] {
    for length in 0..=360 by 10 {
      directions = List.filled_by(61, i => {
        Frame.facing(center).on_circle(radius, F64(start) / 10.0 + F64(length * i) / 60.0)
      })

      seen: Sighting = :secondary_only(:hidden, Outline { center, directions })
      camera = Camera.aimed(origin, seen, no_falls)
      expect directions.all(direction => camera.shows(direction)) and camera.half_width < 4.0
    }
  }
}

test "with no bow, the camera faces the spray" {
  cloud = Cloud(vector(30.0, 0.0, 30.0), vector(5.0, 5.0, 5.0), 60.0)
  falls = Falls { cliffs: [], clouds: [cloud], profiles: [Profile(1.0)] }
  middle = Camera.aimed(origin, :no_bow(:in_shadow), falls).ray(150.0, 100.0, 300)
  expect Bearing.of(middle.direction).azimuth.is_near(90.0, 1e-9)
  expect Bearing.of(middle.direction).altitude.is_near(45.0 + headroom, 1e-9)
}
