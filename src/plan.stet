// The night to the minute: every minute is judged, and those that matter get a line.
import ./light { Falls }
import ./minutes
import ./scene { ClockTime, Scene }
import ./sighting { Sighting }
import ./timetable { Night }

pub fn to_the_minute(given: Scene, falls: Falls) -> List<Night> {
  nights = timetable.as_listed(Scene { ..given, moon: minutes.fill_in(given.moon) }, falls)
  listed = given.moon.map(position => position.time)
  nights.map(night => shortened(night, listed))
}

// Keeps the entries at these times, the best one, and each that differs from the minute before.
fn shortened(night: Night, times: [ClockTime]) -> Night {
  best = night.best()
  var kept = List<timetable.Entry>()
  for at, entry in night.entries {
    is_news = at > 0 and not are_alike(night.entries[at - 1].sighting, entry.sighting)
    if is_news or best == at or times.has(entry.position.time) { kept.push(entry) }
  }

  Night { viewpoint: night.viewpoint, eye: night.eye, entries: kept }
}

// Both have a primary arc, or their lines have the same words.
fn are_alike(one: Sighting, other: Sighting) -> Bool {
  one.reason() == other.reason() and (one is :no_bow(_)) == (other is :no_bow(_))
}
