// The night to the minute: every minute is judged, those that matter get a line, and a route says
// where to be.
import ./light { Falls }
import ./minutes
import ./route { Arcs, Stop, Walk }
import ./scene { ClockTime, MoonPosition, Scene }
import ./sighting { Sighting }
import ./timetable { Entry, Night }

// One of the route's stops, as it's printed. `longest` is the length of its longest arc.
pub data Visit { name: Text, first: ClockTime, last: ClockTime, longest: Size }

pub data Itinerary { walk: Walk, visits: List<Visit> }

// All that a run prints. Only a plan has an itinerary.
pub data Schedule { nights: List<Night>, itinerary: Itinerary? }

pub fn to_the_minute(given: Scene, falls: Falls, walk: Walk) -> Schedule {
  // A plan is drawn from the timetable that I'd get by listing every minute's moon myself.
  claim if succeeds {
    identical(
      result,
      summary(
        timetable.as_listed(Scene { ..given, moon: minutes.fill_in(given.moon) }, falls),
        minutes.fill_in(given.moon).size,
        given.moon,
        walk,
      ),
    )
  }

  moon = minutes.fill_in(given.moon)
  summary(timetable.as_listed(Scene { ..given, moon }, falls), moon.size, given.moon, walk)
}

// Each of these nights has an entry for every minute.
fn summary(nights: [Night], minute_count: Size, listed: [MoonPosition], walk: Walk) -> Schedule {
  // The sections and the itinerary are for the same route, which is the best for these nights.
  spec chosen = route.best(arcs_in(nights, minute_count), walk)
  claim result.nights.size == nights.size
  claim every at, night in nights {
    identical(result.nights[at], shortened(night, at, listed, chosen))
  }

  claim result.itinerary is some(itinerary)
    and itinerary.walk == walk
    and itinerary.visits.size == chosen.size
    and every at, stop in chosen { itinerary.visits[at] == visit(nights[stop.viewpoint], stop) }

  stops = route.best(arcs_in(nights, minute_count), walk)
  Schedule {
    nights: List.filled_by(nights.size, at => shortened(nights[at], at, listed, stops)),
    itinerary: Itinerary { walk, visits: stops.map(stop => visit(nights[stop.viewpoint], stop)) },
  }
}

fn arcs_in(nights: [Night], minute_count: Size) -> Arcs {
  // Only the primary bow counts.
  claim result.lengths.size == nights.size
  claim every viewpoint, night in nights {
    every minute, entry in night.entries {
      result.at(viewpoint, minute) == if entry.sighting is :bow(bow) { bow.length } else { 0 }
    }
  }

  Arcs {
    minutes: minute_count,
    lengths: nights.map(night => night.entries.map(entry => entry.arc_length())),
  }
}

fn visit(night: Night, stop: Stop) -> Visit {
  claim result.name == night.viewpoint.name
    and result.first == night.entries[stop.first].position.time
    and result.last == night.entries[stop.last].position.time
  claim every minute in stop.first..=stop.last {
    night.entries[minute].arc_length() <= result.longest
  }

  claim any minute in stop.first..=stop.last {
    night.entries[minute].arc_length() == result.longest
  }

  lengths = night.entries[stop.first..=stop.last].map(entry => entry.arc_length())
  Visit {
    name: night.viewpoint.name,
    first: night.entries[stop.first].position.time,
    last: night.entries[stop.last].position.time,
    longest: lengths.max() else panic("a stop has a minute"),
  }
}

spec fn gets_line(
  night: Night,
  at: Int,
  viewpoint: Int,
  listed: [MoonPosition],
  stops: [Stop],
) -> Bool {
  0 <= at < night.entries.size
    and ((any position in listed { position.time == night.entries[at].position.time })
      or (at > 0
        and not have_same_words(night.entries[at - 1].sighting, night.entries[at].sighting))
      or (night.best() is some(best) and best == at)
      or any stop in stops { stop.viewpoint == viewpoint and stop.first == at })
}

spec fn have_same_words(one: Sighting, other: Sighting) -> Bool {
  match one {
    :bow(_) => other is :bow(_)
    :secondary_only(reason, _) => other is :secondary_only(same, _) and same == reason
    :no_bow(reason) => other is :no_bow(same) and same == reason
  }
}

// Keeps the minutes of this viewpoint's night that get a line.
fn shortened(night: Night, viewpoint: Size, listed: [MoonPosition], stops: [Stop]) -> Night {
  claim identical(result.viewpoint, night.viewpoint) and identical(result.eye, night.eye)
  claim identical(
    result.entries,
    range_list(0, night.entries.size)
      .filter(at => gets_line(night, at, viewpoint, listed, stops))
      .map(at => night.entries[at]),
  )

  // The star stays on the same minute, so no minute that's left out has a longer arc.
  claim match night.best() {
    some(best) =>
      result.best() is some(star) and identical(result.entries[star], night.entries[best])
    none => result.best() is none
  }

  best = night.best()
  var kept = List<Entry>()
  spec var star = 0
  for at, entry in night.entries {
    invariant identical(
      kept,
      range_list(0, at)
        .filter(done => gets_line(night, done, viewpoint, listed, stops))
        .map(done => night.entries[done]),
    )

    invariant if best is some(top) and top < at {
      0 <= star < kept.size and identical(kept[star], night.entries[top])
    }

    invariant every k, one in kept {
      match best {
        some(top) => if top < at and k >= star {
          one.arc_length() <= night.entries[top].arc_length()
        } else {
          one.arc_length() < night.entries[top].arc_length()
        }
        none => one.arc_length() == 0
      }
    }

    spec star = if best == at { kept.size } else { star }
    if listed.any(position => position.time == entry.position.time)
        or (at > 0 and not are_alike(night.entries[at - 1].sighting, entry.sighting))
        or best == at
        or stops.any(stop => stop.viewpoint == viewpoint and stop.first == at) {
      kept.push(entry)
    }
  }

  Night { viewpoint: night.viewpoint, eye: night.eye, entries: kept }
}

// Both have a primary arc, or their lines have the same words.
fn are_alike(one: Sighting, other: Sighting) -> Bool {
  one.reason() == other.reason() and (one is :no_bow(_)) == (other is :no_bow(_))
}
