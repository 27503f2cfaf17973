// The timetable: what each viewpoint sees at each time, and when its arc is longest.
import parallel
import ./geometry { Vector }
import ./light { Falls }
import ./route { Walk }
import ./scene { ClockTime, MoonPosition, Scene, Viewpoint }
import ./sighting { Sighting }

// All that a run works out. It has a section for each viewpoint, and a route only if it's a plan.
pub data Timetable { sections: List<Section>, route: PrintedRoute? }

// A route in a photographer's terms. The search for it goes by numbers (see `route.Stop`), and this
// has names and clock times. `longest` is the length of a stop's longest arc.
pub data PrintedRoute { walk: Walk, stops: List<PrintedStop> }
pub data PrintedStop { name: Text, first: ClockTime, last: ClockTime, longest: Size }

pub data Entry { position: MoonPosition, sighting: Sighting }

// 0 if there's no primary arc.
pub fn Entry.arc_length(self) -> Size {
  if @sighting is :bow(bow) { bow.length } else { 0 }
}

// One viewpoint's part of the timetable. `eye` is its place, measured from the ground.
pub data Section { viewpoint: Viewpoint, eye: Vector, entries: List<Entry> }

// Which entry has the longest arc. A tie goes to the first.
pub fn Section.best(self) -> Size? {
  claim (result is none) == every entry in @entries { entry.sighting is not :bow(_) }
  claim if result is some(best) {
    best < @entries.size
      and @entries[best].sighting is :bow(chosen)
      and every at, entry in @entries {
        if entry.sighting is :bow(other) {
          if at < best { other.length < chosen.length } else { other.length <= chosen.length }
        }
      }
  }

  best = try @entries.find_max_by(entry => entry.arc_length())
  if @entries[best].sighting is :bow(_) { best } else { none }
}

pub fn as_listed(scene: Scene, falls: Falls) -> Timetable {
  // Each viewpoint and time gets exactly one entry, and it's for that place and that moon.
  claim result.sections.size == scene.viewpoints.size
  claim every v, section in result.sections {
    identical(section.viewpoint, scene.viewpoints[v])
      and identical(section.eye, scene.eye(scene.viewpoints[v]))
      and section.entries.size == scene.moon.size
      and every t, entry in section.entries {
        identical(entry.position, scene.moon[t])
          and identical(
            entry.sighting,
            sighting.observe(falls, scene.moon[t].moon(), scene.eye(scene.viewpoints[v])),
          )
      }
  }

  claim result.route is none

  sections = scene.viewpoints.map(viewpoint => Section {
    viewpoint,
    eye: scene.eye(viewpoint),
    entries: parallel.map(scene.moon, position => Entry {
      position,
      sighting: sighting.observe(falls, position.moon(), scene.eye(viewpoint)),
    }),
  })

  Timetable { sections, route: none }
}
