// Where the moon is at every minute of the night, between the positions that are listed.
import ./geometry
import ./scene { Invalid, MoonPosition }

// How far apart two neighbors in the list may be.
const max_minutes = 120
const max_degrees = 40.0

// Angles are rounded to this many places. Without that, the last bit would decide whether 40° is
// over 40°, and whether a moon that's just on the horizon is up.
const places = 9

pub fn fill_in(listed: [MoonPosition]) -> List<MoonPosition> {
  for at in 1..listed.size { check_neighbors(listed[at - 1], listed[at]) }

  first = listed.first() else return []
  var night: List<MoonPosition> = [first]
  for at in 1..listed.size {
    (from, to) = (listed[at - 1], listed[at])
    if first.time.minutes_until(to.time) <= first.time.minutes_until(from.time) {
      fail Invalid { message: "a plan's night has to be under 24 hours" }
    }

    for minute in 1..from.time.minutes_until(to.time) { night.push(between(from, to, minute)) }
    night.push(to)
  }

  night
}

fn check_neighbors(from: MoonPosition, to: MoonPosition) {
  pair = "the moon's positions at {from.time} and {to.time}"
  if from.time.minutes_until(to.time) > max_minutes {
    fail Invalid { message: "{pair} are over {max_minutes} minutes apart, going forward" }
  }

  if degrees_apart(from, to) > max_degrees {
    fail Invalid { message: "{pair} are over {max_degrees}° apart" }
  }
}

fn degrees_apart(from: MoonPosition, to: MoonPosition) -> F64 {
  geometry.angle_between(from.moon().bearing.direction(), to.moon().bearing.direction())
    .round_to(places)
}

// The moon this many minutes after `from`, on its way to `to`.
fn between(from: MoonPosition, to: MoonPosition, minute: Size) -> MoonPosition {
  share = F64(minute) / F64(from.time.minutes_until(to.time))
  bearing = from.moon().bearing.toward(to.moon().bearing, share)
  MoonPosition {
    time: from.time.plus(minute),
    azimuth: bearing.azimuth.round_to(places),
    altitude: bearing.altitude.round_to(places),
    brightness: from.brightness + (to.brightness - from.brightness) * share,
  }
}
