import ./geometry { Bearing, Frame, Vector, angle_between }
import ./scene { ClockTime }

fn position_at(time: Str, azimuth: F64, altitude: F64) -> MoonPosition {
  MoonPosition { time: ClockTime.read(time) else panic("it's a time"), azimuth, altitude }
}

fn MoonPosition.direction(self) -> Vector { @moon().bearing.direction() }

fn refusal(listed: [MoonPosition]) -> Text {
  _ = fill_in(listed) catch e { return e.message }
  "accepted"
}

test "a night runs through midnight, and keeps the listed positions as they are" {
  listed = [
    position_at("23:58", 360.0, 20.0),
    position_at("0:01", 1.0, 20.0),
    position_at("0:02", 1.0, 0.1),
  ]
  positions = fill_in(listed)
  expect positions.map(moon => "{moon.time}") == ["23:58", "23:59", "00:00", "00:01", "00:02"]
  expect [positions[0], positions[3], positions[4]] == listed
  expect fill_in(listed[..1]) == listed[..1]
}

test "neighbors may be 120 minutes apart going forward, and no more" {
  start = position_at("23:00", 150.0, 25.0)
  expect fill_in([start, position_at("1:00", 150.0, 25.0)]).size == 121
  time = each("01:01", "22:59")
  expect refusal([start, position_at(time, 150.0, 25.0)])
    == "the moon's positions at 23:00 and {time} are over 120 minutes apart, going forward"
}

test "neighbors may be 40° apart in the sky, and no more" {
  for low in -90..50 {
    start = position_at("1:00", F64(low + 90), F64(low))
    expect refusal([start, position_at("2:00", start.azimuth, start.altitude + 40.0)]) == "accepted"
    expect refusal([start, position_at("2:00", start.azimuth, start.altitude + 40.001)])
      == "the moon's positions at 01:00 and 02:00 are over 40° apart"
  }

  for azimuth in 0..360 {
    later = position_at("2:00", F64((azimuth + 40) % 360), 0.0)
    expect refusal([position_at("1:00", F64(azimuth), 0.0), later]) == "accepted"
  }

  expect refusal([position_at("1:00", 90.0, 70.0), position_at("2:00", 270.0, 70.0)]) == "accepted"
}

test "a night has to be under 24 hours" {
  day = List.filled_by(12, i => position_at("{(19 + 2 * i) % 24}:00", 180.0, 20.0))
  expect fill_in(day + [position_at("18:59", 180.0, 20.0)]).size == 1440
  expect refusal(
    day + [position_at("18:30", 180.0, 20.0), position_at(each("19:00", "19:01"), 180.0, 20.0)]
  ) == "a plan's night has to be under 24 hours"
}

test "a moon that's on the horizon at some minute isn't up" {
  for azimuth in 0..360 {
    positions =
      fill_in([position_at("1:00", F64(azimuth), -1.0), position_at("1:30", F64(azimuth), 2.0)])
    expect positions.find_where(position => position.moon().is_up()) == 11
  }
}

test "a moon that's listed twice in one place stays there" {
  positions = fill_in([position_at("1:00", 123.4, 56.7), position_at("2:00", 123.4, 56.7)])
  expect positions.all(moon => (moon.azimuth, moon.altitude, moon.brightness) == (123.4, 56.7, 1.0))
}

type Azimuth = Int where 0 <= it <= 360
type Altitude = Int where -90 <= it <= 90
type Degrees = Int where 0 <= it <= 40
type Gap = Int where 1 <= it <= 120
type Tenths = Int where 0 <= it <= 20

data Leg { minutes: Gap, degrees: Degrees, heading: Azimuth, brightness: Tenths }

// Only a point on the shortest path has distances from the two ends that add up to its length.
test "the moon takes the shortest path at a steady pace" (
  time: ClockTime,
  azimuth: Azimuth,
  altitude: Altitude,
  legs: [Leg; 3],
) {
  var listed: List<MoonPosition> = [
    MoonPosition { time, azimuth: F64(azimuth), altitude: F64(altitude) },
  ]
  for at, leg in legs {
    frame = Frame.facing(listed[at].moon().bearing)
    bearing = Bearing.of(frame.on_circle(F64(leg.degrees), F64(leg.heading)))
    listed.push(MoonPosition {
      time: listed[at].time.plus(leg.minutes),
      azimuth: bearing.azimuth,
      altitude: bearing.altitude,
      brightness: F64(leg.brightness) / 10.0,
    })
  }

  positions = fill_in(listed)
  expect positions.size == 1 + legs.sum(leg => leg.minutes)
  for at, leg in legs {
    (from, to) = (listed[at], listed[at + 1])
    for minute in 0..=leg.minutes {
      moon = positions[legs[..at].sum(earlier => earlier.minutes) + minute]
      done = F64(minute) / F64(leg.minutes)
      left = 1.0 - done
      expect angle_between(from.direction(), moon.direction())
        .is_near(done * F64(leg.degrees), 1e-8)
      expect angle_between(moon.direction(), to.direction()).is_near(left * F64(leg.degrees), 1e-8)
      expect moon.brightness.is_near(left * from.brightness + done * to.brightness, 1e-12)
    }
  }
}

// The real moon circles the pole at about 14.6° an hour, and is seen from an earth's radius above
// the center of its orbit. This leaves out the bending of its light by the air.
fn circling(latitude: F64, declination: F64, minute: Size) -> MoonPosition {
  pole = Frame.facing(Bearing { azimuth: 0.0, altitude: latitude })
  from_center = pole.on_circle(90.0 - declination, -14.6 * F64(minute) / 60.0)
  bearing = Bearing.of(from_center * 56.0 - geometry.zenith)
  MoonPosition {
    time: ClockTime { hour: 0, minute: 0 }.plus(minute),
    azimuth: bearing.azimuth,
    altitude: bearing.altitude,
  }
}

test "the path is as near the real moon's as README.md says" {
  (gap, max_error) = each((30, 0.06), (60, 0.21), (120, 0.85))
  var worst = 0.0
  for latitude in [-60.0, -28.0, 0.0, 38.0, 65.0] {
    for declination in [-28.7, -14.0, 0.0, 28.7] {
      listed = List.filled_by(1440 / gap, at => circling(latitude, declination, at * gap))
      for minute, moon in fill_in(listed) {
        real = circling(latitude, declination, minute)
        worst = max(worst, angle_between(moon.direction(), real.direction()))
      }
    }
  }

  expect 0.8 * max_error < worst < max_error
}
