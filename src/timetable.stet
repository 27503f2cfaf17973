// What each viewpoint sees at each time, and when its arc is longest.
import parallel
import ./geometry { Vector }
import ./light { Falls }
import ./scene { MoonPosition, Scene, Viewpoint }
import ./sighting { Sighting }

pub data Entry { position: MoonPosition, sighting: Sighting }

// 0 if there's no primary arc.
pub fn Entry.arc_length(self) -> Size {
  if @sighting is :bow(bow) { bow.length } else { 0 }
}

// One viewpoint's part of the timetable. `eye` is its place, measured from the ground.
pub data Night { viewpoint: Viewpoint, eye: Vector, entries: List<Entry> }

// Which entry has the longest arc. A tie goes to the first.
pub fn Night.best(self) -> Size? {
  claim (result is none) == every entry in @entries { entry.sighting is not :bow(_) }
  claim if result is some(best) {
    best < @entries.size
      and @entries[best].sighting is :bow(chosen)
      and every at, entry in @entries {
        if entry.sighting is :bow(other) {
          if at < best { other.length < chosen.length } else { other.length <= chosen.length }
        }
      }
  }

  best = try @entries.find_max_by(entry => entry.arc_length())
  if @entries[best].sighting is :bow(_) { best } else { none }
}

pub fn as_listed(scene: Scene, falls: Falls) -> List<Night> {
  // Each viewpoint and time gets exactly one entry, and it's for that place and that moon.
  claim result.size == scene.viewpoints.size
  claim every v, night in result {
    identical(night.viewpoint, scene.viewpoints[v])
      and identical(night.eye, scene.eye(scene.viewpoints[v]))
      and night.entries.size == scene.moon.size
      and every t, entry in night.entries {
        identical(entry.position, scene.moon[t])
          and identical(
            entry.sighting,
            sighting.observe(falls, scene.moon[t].moon(), scene.eye(scene.viewpoints[v])),
          )
      }
  }

  scene.viewpoints.map(viewpoint => Night {
    viewpoint,
    eye: scene.eye(viewpoint),
    entries: parallel.map(scene.moon, position => Entry {
      position,
      sighting: sighting.observe(falls, position.moon(), scene.eye(viewpoint)),
    }),
  })
}
