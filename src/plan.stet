// The night to the minute: every minute is judged, those that matter get a line, and a route says
// where to be.
import ./light { Falls }
import ./minutes
import ./route { Arcs, Stop, Walk }
import ./scene { ClockTime, MoonPosition, Scene }
import ./sighting { Sighting }
import ./timetable { Entry, Night }

// One of the route's stops, as it's printed. `longest` is the length of its longest arc.
pub data Visit { name: Text, first: ClockTime, last: ClockTime, longest: Size }

pub data Itinerary { walk: Walk, visits: List<Visit> }

// All that a run prints. Only a plan has an itinerary.
pub data Schedule { nights: List<Night>, itinerary: Itinerary? }

pub fn to_the_minute(given: Scene, falls: Falls, walk: Walk) -> Schedule {
  moon = minutes.fill_in(given.moon)
  nights = timetable.as_listed(Scene { ..given, moon }, falls)
  stops = route.best(arcs_in(nights, moon.size), walk)
  Schedule {
    nights: List.filled_by(nights.size, at => shortened(nights[at], at, given.moon, stops)),
    itinerary: Itinerary { walk, visits: stops.map(stop => visit(nights[stop.viewpoint], stop)) },
  }
}

fn arcs_in(nights: [Night], minute_count: Size) -> Arcs {
  Arcs {
    minutes: minute_count,
    lengths: nights.map(night => night.entries.map(entry => entry.arc_length())),
  }
}

fn visit(night: Night, stop: Stop) -> Visit {
  lengths = night.entries[stop.first..=stop.last].map(entry => entry.arc_length())
  Visit {
    name: night.viewpoint.name,
    first: night.entries[stop.first].position.time,
    last: night.entries[stop.last].position.time,
    longest: lengths.max() else panic("a stop has a minute"),
  }
}

// Keeps the minutes of this viewpoint's night that get a line.
fn shortened(night: Night, viewpoint: Size, listed: [MoonPosition], stops: [Stop]) -> Night {
  best = night.best()
  var kept = List<Entry>()
  for at, entry in night.entries {
    if listed.any(position => position.time == entry.position.time)
        or (at > 0 and not are_alike(night.entries[at - 1].sighting, entry.sighting))
        or best == at
        or stops.any(stop => stop.viewpoint == viewpoint and stop.first == at) {
      kept.push(entry)
    }
  }

  Night { viewpoint: night.viewpoint, eye: night.eye, entries: kept }
}

// Both have a primary arc, or their lines have the same words.
fn are_alike(one: Sighting, other: Sighting) -> Bool {
  one.reason() == other.reason() and (one is :no_bow(_)) == (other is :no_bow(_))
}
