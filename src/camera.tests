import ./bow { Profile }
import ./geometry { vector }
import ./sighting { ArcLength, Bow }
import ./spray { Cloud }

type Point = Int where 0 <= it < 3600
type Depression = Int where 0 <= it <= 90

const origin = vector(0.0, 0.0, 0.0)

test "the whole arc is in the picture" (start: Point, length: ArcLength, depression: Depression) {
  center = Bearing { azimuth: 70.0, altitude: -F64(depression) }
  bow = Bow { center, start, length, radius: 42.0, width: 1.0, brightness: 5.0 }
  camera = Camera.aimed(origin, :bow(bow), Falls { cliffs: [], clouds: [], profiles: [] })
  corners = [(0.0, 0.0), (300.0, 0.0), (300.0, 200.0), (0.0, 200.0)].map(
    ((x, y)) => camera.ray(x, y, 300).direction
  )
  for i in 0..=100 {
    direction = bow.direction_at(F64(i) / 100.0)
    for at, corner in corners {
      expect corner.cross(corners[(at + 1) % 4]).dot(direction) > 0.0
    }
  }
}

test "with no bow, the camera faces the spray" {
  cloud = Cloud(vector(30.0, 0.0, 30.0), vector(5.0, 5.0, 5.0), 60.0)
  falls = Falls { cliffs: [], clouds: [cloud], profiles: [Profile(1.0)] }
  middle = Camera.aimed(origin, :no_bow(:in_shadow), falls).ray(150.0, 100.0, 300)
  expect Bearing.of(middle.direction).azimuth.is_near(90.0, 1e-9)
  expect Bearing.of(middle.direction).altitude.is_near(45.0 + headroom, 1e-9)
}
