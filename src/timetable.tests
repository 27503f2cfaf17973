import ./geometry { Bearing }
import ./samples { made_up_bow, viewer }
import ./scene { ClockTime }

fn section_of(lengths: [Int]) -> Section {
  position = MoonPosition { time: ClockTime { hour: 0, minute: 0 }, azimuth: 0.0, altitude: 0.0 }
  center = Bearing { azimuth: 180.0, altitude: 0.0 }
  entries = lengths.map(length => {
    if length == 0 { return Entry { position, sighting: :no_bow(:in_shadow) } }
    Entry { position, sighting: :bow(made_up_bow(center, 0, length)) }
  })

  Section { viewpoint: Viewpoint { name: "Bridge", at: [0.0, 0.0, 2.0] }, eye: viewer, entries }
}

expect section_of([0, 300, 900, 0, 900, 20]).best() == 2
expect section_of([0, 0]).best() is none

test "an entry with only the secondary bow is never the best" {
  var section = section_of([0, 0, 1])
  center = Bearing { azimuth: 180.0, altitude: 0.0 }
  section.entries[0].sighting =
    :secondary_only(:hidden, sighting.Outline { center, directions: [] })
  expect section.best() == 2
  section.entries.truncate(2)
  expect section.best() is none
}

test "viewers on opposite sides of the spray see their bows at opposite ends of the night" {
  gorge = scene.parse(`
    {
      "moon": [
        {"time": "21:00", "azimuth": 90, "altitude": 25},
        {"time": "03:00", "azimuth": 270, "altitude": 25}
      ],
      "viewpoints": [{"name": "West", "at": [-50, 0, 2]}, {"name": "East", "at": [50, 0, 2]}],
      "spray": [{"center": [0, 0, 10], "radii": [20, 60, 40], "droplet_mm": 0.5}]
    }
    `)
  sections = as_listed(gorge, gorge.falls()).sections
  expect sections.map(section => section.best()) == [1, 0]
  expect sections[0].entries[0].sighting == :no_bow(:no_spray)
}
