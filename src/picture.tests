import ./bow { Profile, color }
import ./cliffs { Cliff }
import ./geometry { Bearing, Frame, vector }
import ./light { Falls, Moon }
import ./sighting
import ./spray { Cloud }

const eye = vector(0.0, 0.0, 2.0)
const curtain = Cloud(vector(0.0, 60.0, 10.0), vector(200.0, 20.0, 120.0), 60.0)
const test_width = 180
const header = "P6\n180 120\n255\n"

fn falls_with(cliffs: [Cliff], droplet_mm: bow.Diameter) -> Falls {
  Falls { cliffs, clouds: [curtain], profiles: [Profile(droplet_mm)] }
}

fn pixel_at(file: [u8], x: Int, y: Int) -> Color {
  at = header.size + (y * test_width + x) * 3
  color(F64(file[at]), F64(file[at + 1]), F64(file[at + 2]))
}

test "each column is brightest on the circle that the timetable gives" {
  falls = falls_with([], 0.3)
  moon = Moon {
    bearing: Bearing { azimuth: each(170.0, 195.0), altitude: each(15.0, 25.0) },
    brightness: 1.0,
  }

  seen = sighting.observe(falls, moon, eye)
  :bow(bow_seen) = seen else panic("there's a bow")
  view = Camera.aimed(eye, seen, falls)
  file = render(Stage(falls, moon), view, test_width)
  expect file.starts_with(header) and file.size == header.size + 180 * 120 * 3

  for x in 40..140 {
    column = List.filled_by(120, y => bow.luminance(pixel_at(file, x, y)))
    y = column.find_max_by(level => level) else panic("there are rows")
    direction = view.ray(F64(x) + 0.5, F64(y) + 0.5, test_width).direction
    expect geometry.angle_between(direction, moon.bearing.direction())
      .is_near(180.0 - bow_seen.radius, 0.5)
  }
}

test "spray in shadow looks the same whatever bow its droplets would make" {
  wall = Cliff(vector(-900.0, -20.0, 0.0), vector(900.0, -10.0, 300.0), 0.0)
  moon = Moon { bearing: Bearing { azimuth: 180.0, altitude: 20.0 }, brightness: 1.0 }
  view = Camera {
    eye,
    frame: Frame.facing(Bearing { azimuth: 0.0, altitude: 15.0 }),
    half_width: 0.75,
  }

  for cliffs in [List<Cliff>(), [wall]] {
    drops = falls_with(cliffs, 1.0)
    mist = falls_with(cliffs, 0.05)
    is_same = render(Stage(drops, moon), view, 60) == render(Stage(mist, moon), view, 60)
    expect is_same == cliffs.has(wall)
  }
}

expect exposed(-1.0) == 0
expect exposed(1e6) == 255

test "a pixel and its neighbors are on an edge, but not the end of the row before" {
  var pixels: List<Pixel> = List.filled(90, [0, 0, 0])
  pixels[30] = [0, 0, 200]
  expect List.filled_by(90, at => at).filter(at => is_on_edge(pixels, 30, at)) == [0, 30, 31, 60]
}
