// The night to the minute: every minute is judged, those that matter get a line, and a route says
// where to be.
import ./light { Falls }
import ./minutes
import ./route { Arcs, Stop, Walk }
import ./scene { MoonPosition, Scene }
import ./sighting { Sighting }
import ./timetable { Entry, PrintedRoute, PrintedStop, Section, Timetable }

pub fn to_the_minute(given: Scene, falls: Falls, walk: Walk) -> Timetable {
  // A plan is drawn from the timetable that I'd get by listing every minute's moon myself.
  claim if succeeds {
    identical(
      result,
      summary(
        timetable.as_listed(Scene { ..given, moon: minutes.fill_in(given.moon) }, falls).sections,
        minutes.fill_in(given.moon).size,
        given.moon,
        walk,
      ),
    )
  }

  moon = minutes.fill_in(given.moon)
  summary(timetable.as_listed(Scene { ..given, moon }, falls).sections, moon.size, given.moon, walk)
}

// Each of these sections has an entry for every minute.
fn summary(
  sections: [Section],
  minute_count: Size,
  listed: [MoonPosition],
  walk: Walk,
) -> Timetable {
  // The sections' lines and the printed route are for one route, the best for these sections.
  spec chosen = route.best(arcs_in(sections, minute_count), walk)
  claim result.sections.size == sections.size
  claim every at, section in sections {
    identical(result.sections[at], shortened(section, at, listed, chosen))
  }

  claim result.route is some(printed)
    and printed.walk == walk
    and printed.stops.size == chosen.size
    and every at, stop in chosen {
      printed.stops[at] == printed_stop(sections[stop.viewpoint], stop)
    }

  stops = route.best(arcs_in(sections, minute_count), walk)
  Timetable {
    sections: List.filled_by(sections.size, at => shortened(sections[at], at, listed, stops)),
    route: PrintedRoute {
      walk,
      stops: stops.map(stop => printed_stop(sections[stop.viewpoint], stop)),
    },
  }
}

fn arcs_in(sections: [Section], minute_count: Size) -> Arcs {
  // Only the primary bow counts.
  claim result.lengths.size == sections.size
  claim every viewpoint, section in sections {
    every minute, entry in section.entries {
      result.at(viewpoint, minute) == if entry.sighting is :bow(bow) { bow.length } else { 0 }
    }
  }

  Arcs {
    minutes: minute_count,
    lengths: sections.map(section => section.entries.map(entry => entry.arc_length())),
  }
}

fn printed_stop(section: Section, stop: Stop) -> PrintedStop {
  claim result.name == section.viewpoint.name
    and result.first == section.entries[stop.first].position.time
    and result.last == section.entries[stop.last].position.time
  claim every minute in stop.first..=stop.last {
    section.entries[minute].arc_length() <= result.longest
  }

  claim any minute in stop.first..=stop.last {
    section.entries[minute].arc_length() == result.longest
  }

  lengths = section.entries[stop.first..=stop.last].map(entry => entry.arc_length())
  PrintedStop {
    name: section.viewpoint.name,
    first: section.entries[stop.first].position.time,
    last: section.entries[stop.last].position.time,
    longest: lengths.max() else panic("a stop has a minute"),
  }
}

spec fn gets_line(
  section: Section,
  at: Int,
  viewpoint: Int,
  listed: [MoonPosition],
  stops: [Stop],
) -> Bool {
  0 <= at < section.entries.size
    and ((any position in listed { position.time == section.entries[at].position.time })
      or (at > 0
        and not have_same_words(section.entries[at - 1].sighting, section.entries[at].sighting))
      or (section.best() is some(best) and best == at)
      or any stop in stops { stop.viewpoint == viewpoint and stop.first == at })
}

spec fn have_same_words(one: Sighting, other: Sighting) -> Bool {
  match one {
    :bow(_) => other is :bow(_)
    :secondary_only(reason, _) => other is :secondary_only(same, _) and same == reason
    :no_bow(reason) => other is :no_bow(same) and same == reason
  }
}

// Keeps the minutes of this viewpoint's section that get a line.
fn shortened(section: Section, viewpoint: Size, listed: [MoonPosition], stops: [Stop]) -> Section {
  claim identical(result.viewpoint, section.viewpoint) and identical(result.eye, section.eye)
  claim identical(
    result.entries,
    range_list(0, section.entries.size)
      .filter(at => gets_line(section, at, viewpoint, listed, stops))
      .map(at => section.entries[at]),
  )

  // The star stays on the same minute, so no minute that's left out has a longer arc.
  claim match section.best() {
    some(best) =>
      result.best() is some(star) and identical(result.entries[star], section.entries[best])
    none => result.best() is none
  }

  best = section.best()
  var kept = List<Entry>()
  spec var star = 0
  for at, entry in section.entries {
    invariant identical(
      kept,
      range_list(0, at)
        .filter(done => gets_line(section, done, viewpoint, listed, stops))
        .map(done => section.entries[done]),
    )

    invariant if best is some(top) and top < at {
      0 <= star < kept.size and identical(kept[star], section.entries[top])
    }

    invariant every k, one in kept {
      match best {
        some(top) => if top < at and k >= star {
          one.arc_length() <= section.entries[top].arc_length()
        } else {
          one.arc_length() < section.entries[top].arc_length()
        }
        none => one.arc_length() == 0
      }
    }

    spec star = if best == at { kept.size } else { star }
    if listed.any(position => position.time == entry.position.time)
        or (at > 0 and not are_alike(section.entries[at - 1].sighting, entry.sighting))
        or best == at
        or stops.any(stop => stop.viewpoint == viewpoint and stop.first == at) {
      kept.push(entry)
    }
  }

  Section { viewpoint: section.viewpoint, eye: section.eye, entries: kept }
}

// Both have a primary arc, or their lines have the same words.
fn are_alike(one: Sighting, other: Sighting) -> Bool {
  one.reason() == other.reason() and (one is :no_bow(_)) == (other is :no_bow(_))
}
