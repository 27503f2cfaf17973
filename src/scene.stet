// The scene file that a photographer writes. Every number's range is checked here, as it's read.
import json { Json }
import time
import ./bow { Diameter, Profile }
import ./cliffs { Cliff }
import ./geometry { Bearing, Vector, vector }
import ./light { Falls, Moon }
import ./spray { Cloud }

// Lengths run from a centimeter to 10,000 km, which has room for map grid coordinates.
type Coordinate = F64 where -1e7 <= it <= 1e7, "must be within 10,000 km of 0"
type Length = F64 where 0.01 <= it <= 1e7, "must be 0.01 to 10,000,000 meters"
type Azimuth = F64 where 0.0 <= it <= 360.0, "must be 0 to 360"
type Altitude = F64 where -90.0 <= it <= 90.0, "must be -90 to 90"
type Turn = F64 where -360.0 <= it <= 360.0, "must be -360 to 360"
type Brightness = F64 where 0.0 <= it <= 2.0, "must be 0 to 2"
type Name = Text where not it.is_blank(), "can't be blank"

// East, north and up.
type Point = [Coordinate; 3]

// Outside this module the ground is always at 0, so every point leaves it through here.
fn above(ground: Coordinate, point: Point) -> Vector {
  claim result.x == point[0] and result.y == point[1] and result.z == point[2] - ground

  vector(point[0], point[1], point[2] - ground)
}

pub data ClockTime { hour: time.Hour, minute: time.MinuteOrSecond }

const minutes_per_day = 24 * 60

fn ClockTime.since_midnight(self) -> Int { @hour * 60 + @minute }

// Going forward, through midnight if need be.
pub fn ClockTime.minutes_until(self, later: ClockTime) -> Size {
  claim result < 1440 and (@hour * 60 + @minute + result) % 1440 == later.hour * 60 + later.minute

  (later.since_midnight() - @since_midnight()).floor_mod(minutes_per_day)
}

pub fn ClockTime.plus(self, minutes: Size) -> ClockTime {
  claim @minutes_until(result) == minutes % 1440

  total = (@since_midnight() + minutes) % minutes_per_day
  ClockTime { hour: total / 60, minute: total % 60 }
}

// HH:MM, digit by digit.
pub spec fn clock_digits(at: ClockTime) -> [u8] {
  [
    u8(48 + at.hour / 10),
    u8(48 + at.hour % 10),
    ':',
    u8(48 + at.minute / 10),
    u8(48 + at.minute % 10),
  ]
}

pub ClockTime is Shown {
  fn text(self) -> Text {
    claim result.bytes == clock_digits(self)

    "{@hour.zero_pad(2)}:{@minute.zero_pad(2)}"
  }
}

pub ClockTime is FromText {
  misfit = "must be a time from 00:00 to 23:59"

  fn read(text: Str) -> ClockTime? {
    (hour, rest) = text.cut(':')
    minute = try rest
    if hour.size > 2 or minute.size != 2 { return none }
    ClockTime {
      hour: try time.Hour.of(try hour.parse_digits(10)),
      minute: try time.MinuteOrSecond.of(try minute.parse_digits(10)),
    }
  }
}

pub data MoonPosition {
  time: ClockTime,
  azimuth: Azimuth,
  altitude: Altitude,
  brightness: Brightness = 1.0,
}

pub fn MoonPosition.moon(self) -> Moon {
  claim result.bearing.azimuth == @azimuth and result.bearing.altitude == @altitude
  claim result.brightness == @brightness

  Moon { bearing: Bearing { azimuth: @azimuth, altitude: @altitude }, brightness: @brightness }
}

pub data Viewpoint { name: Name, at: Point }

pub data Block { from: Point, to: Point, turn: Turn = 0.0 }
  where from[0] != to[0] and from[1] != to[1] and from[2] != to[2],
    "must have a width, a depth and a height"

fn Block.cliff(self, ground: Coordinate) -> Cliff {
  Cliff(above(ground, @from), above(ground, @to), @turn)
}

pub data Spray {
  center: Point,
  radii: [Length; 3],
  droplet_mm: Diameter,
  visibility: Length = 60.0,
}

fn Spray.top(self) -> F64 { @center[2] + @radii[2] }
fn Spray.bottom(self) -> F64 { @center[2] - @radii[2] }

pub data Scene {
  ground: Coordinate? = none,
  moon: List<MoonPosition>,
  viewpoints: List<Viewpoint>,
  cliffs: List<Block> = [],
  spray: List<Spray>,
}

Scene is Json { null_is_none = false }

fn Scene.ground_height(self) -> Coordinate { @ground else 0.0 }

pub fn Scene.eye(self, viewpoint: Viewpoint) -> Vector {
  claim identical(result, above(@ground else 0.0, viewpoint.at))

  above(@ground_height(), viewpoint.at)
}

pub fn Scene.falls(self) -> Falls {
  // No block or cloud is left out, and each cloud has the bow of its own droplets.
  spec ground = @ground else 0.0
  claim result.cliffs.size == @cliffs.size and result.clouds.size == @spray.size
  claim every at, block in @cliffs {
    identical(
      result.cliffs[at],
      Cliff(above(ground, block.from), above(ground, block.to), block.turn),
    )
  }

  claim every at, cloud in @spray {
    identical(
      result.clouds[at],
      Cloud(
        above(ground, cloud.center),
        vector(cloud.radii[0], cloud.radii[1], cloud.radii[2]),
        cloud.visibility,
      ),
    ) and identical(result.profiles[at], Profile(cloud.droplet_mm))
  }

  Falls {
    cliffs: @cliffs.map(block => block.cliff(@ground_height())),
    clouds: @spray.map(cloud => {
      Cloud(
        above(@ground_height(), cloud.center),
        vector(cloud.radii[0], cloud.radii[1], cloud.radii[2]),
        cloud.visibility,
      )
    }),
    profiles: @spray.map(cloud => Profile(cloud.droplet_mm)),
  }
}

pub data Invalid { message: Text }

// No time and no viewpoint's name is given twice, so a timetable entry can be told by the two.
pub spec fn Scene.has_no_repeats(self) -> Bool {
  (every i in 0..@moon.size {
    every j in 0..i { @moon[i].time != @moon[j].time }
  })
    and every i in 0..@viewpoints.size {
      every j in 0..i { @viewpoints[i].name != @viewpoints[j].name }
    }
}

pub fn parse(source: [u8]) -> Scene {
  claim if succeeds { result.has_no_repeats() }

  scene = json.decode_strict<Scene>(source) catch e { fail Invalid { message: "{e}" } }
  if scene.moon.is_empty() { fail Invalid { message: "the moon has no positions" } }
  if scene.viewpoints.is_empty() { fail Invalid { message: "there are no viewpoints" } }

  for at, position in scene.moon {
    if scene.moon[..at].any(earlier => earlier.time == position.time) {
      fail Invalid { message: "the moon has two positions at {position.time}" }
    }
  }

  for at, viewpoint in scene.viewpoints {
    if scene.viewpoints[..at].any(earlier => earlier.name == viewpoint.name) {
      fail Invalid { message: "two viewpoints are named {json.quote(viewpoint.name)}" }
    }

    check_open_air(scene, viewpoint)
  }

  check_spray_heights(scene)
  scene
}

fn check_open_air(scene: Scene, viewpoint: Viewpoint) {
  name = json.quote(viewpoint.name)
  if scene.eye(viewpoint).z < 0.0 {
    fail Invalid { message: "viewpoint {name} is below the ground" }
  }

  blocks = scene.cliffs.map(block => block.cliff(scene.ground_height()))
  if cliffs.find_burying(blocks, scene.eye(viewpoint)) is some(at) {
    fail Invalid { message: "viewpoint {name} is inside cliffs[{at}]" }
  }
}

fn check_spray_heights(scene: Scene) {
  // Heights from a map would otherwise let the bow carry on below the real ground.
  if scene.ground is none
      and not scene.spray.is_empty()
      and scene.spray.all(cloud => cloud.bottom() > 0.0) {
    fail Invalid {
      message: `all of the spray is above height 0, so give the ground's height as "ground"`,
    }
  }

  // Rounding can leave a top that's at the ground a hair above it.
  for at, cloud in scene.spray {
    if cloud.top() - scene.ground_height() < cliffs.touching {
      fail Invalid { message: "spray[{at}] is below the ground" }
    }
  }
}
