// Where the moon is at every minute of the night, between the positions that are listed.
import ./geometry
import ./scene { Invalid, MoonPosition }

// How far apart two neighbors in the list may be.
const max_minutes = 120
const max_degrees = 40.0

// Angles are rounded to this many places. Without that, the last bit would decide whether 40° is
// over 40°, and whether a moon that's just on the horizon is up.
const places = 9

// How many minutes into the night a listed position is.
spec fn minute_of(listed: [MoonPosition], at: Int) -> Int {
  if 0 <= at < listed.size { listed[0].time.minutes_until(listed[at].time) } else { 0 }
}

spec fn are_too_far(from: MoonPosition, to: MoonPosition) -> Bool {
  from.time.minutes_until(to.time) > 120 or degrees_apart(from, to) > 40.0
}

pub fn fill_in(listed: [MoonPosition]) -> List<MoonPosition> {
  // It's refused just if two neighbors are too far apart, or the night comes around to 24 hours.
  claim fails == any at in 1..listed.size {
    are_too_far(listed[at - 1], listed[at]) or minute_of(listed, at) <= minute_of(listed, at - 1)
  }

  // It has every minute from the first listed time to the last, once each and in order.
  claim if succeeds and listed.size > 0 {
    result.size == minute_of(listed, listed.size - 1) + 1
      and every minute, position in result { listed[0].time.minutes_until(position.time) == minute }
  }

  // Each listed time keeps its position.
  claim if succeeds {
    every at, position in listed {
      minute_of(listed, at) < result.size and identical(result[minute_of(listed, at)], position)
    }
  }

  for at in 1..listed.size {
    invariant every done in 1..at { not are_too_far(listed[done - 1], listed[done]) }

    check_neighbors(listed[at - 1], listed[at])
  }

  first = listed.first() else return []
  var positions: List<MoonPosition> = [first]
  for at in 1..listed.size {
    invariant positions.size == minute_of(listed, at - 1) + 1
    invariant every minute, position in positions {
      first.time.minutes_until(position.time) == minute
    }

    invariant every done in 0..at {
      minute_of(listed, done) < positions.size
        and identical(positions[minute_of(listed, done)], listed[done])
    }

    (from, to) = (listed[at - 1], listed[at])
    if first.time.minutes_until(to.time) <= first.time.minutes_until(from.time) {
      fail Invalid { message: "a plan's night has to be under 24 hours" }
    }

    for minute in 1..from.time.minutes_until(to.time) { positions.push(between(from, to, minute)) }
    positions.push(to)
  }

  positions
}

fn check_neighbors(from: MoonPosition, to: MoonPosition) {
  claim fails == are_too_far(from, to)

  pair = "the moon's positions at {from.time} and {to.time}"
  if from.time.minutes_until(to.time) > max_minutes {
    fail Invalid { message: "{pair} are over {max_minutes} minutes apart, going forward" }
  }

  if degrees_apart(from, to) > max_degrees {
    fail Invalid { message: "{pair} are over {max_degrees}° apart" }
  }
}

fn degrees_apart(from: MoonPosition, to: MoonPosition) -> F64 {
  geometry.angle_between(from.moon().bearing.direction(), to.moon().bearing.direction())
    .round_to(places)
}

// The moon this many minutes after `from`, on its way to `to`.
fn between(from: MoonPosition, to: MoonPosition, minute: Size) -> MoonPosition {
  share = F64(minute) / F64(from.time.minutes_until(to.time))
  bearing = from.moon().bearing.toward(to.moon().bearing, share)
  MoonPosition {
    time: from.time.plus(minute),
    azimuth: bearing.azimuth.round_to(places),
    altitude: bearing.altitude.round_to(places),
    brightness: from.brightness + (to.brightness - from.brightness) * share,
  }
}
