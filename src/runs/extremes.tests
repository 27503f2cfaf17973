// Scenes that go to the ends of what a file allows, taken through each step of a run.
import random
import ../camera { Camera }
import ../light { Stage }
import ../picture
import ../scene
import ../timetable
import ../written { moon, scene_file }

// Ordinary values, and the ends of what a scene file allows.
const coordinates = [0.0, 2.0, 30.0, -30.0, 60.0, 1e-300, 1e7, -1e7]
const lengths = [0.01, 20.0, 80.0, 1e7]

fn pick(edit rng: random.Rng, choices: [F64]) -> F64 { choices[rng.below(choices.size)] }

fn triple(edit rng: random.Rng, choices: [F64]) -> Text {
  "[{pick(edit rng, choices)}, {pick(edit rng, choices)}, {pick(edit rng, choices).abs()}]"
}

fn odd_scene(edit rng: random.Rng) -> Text {
  azimuth = pick(edit rng, [0.0, 45.0, 180.0, 360.0])
  altitude = pick(edit rng, [-90.0, 0.0, 1e-300, 20.0, 42.0, 90.0])
  cliffs = List.filled_by(rng.below(3), _ => {
    turn = pick(edit rng, [0.0, 30.0, -360.0])
    """
      \{"from": {triple(edit rng, coordinates)}, "to": {triple(edit rng, lengths)}, "turn": {turn}}
      """
  })

  spray = List.filled_by(rng.below(3), _ => """
    \{"center": {triple(edit rng, coordinates)}, "radii": {triple(edit rng, lengths)},
    "droplet_mm": {pick(edit rng, [0.01, 0.5, 6.0])}, "visibility": {pick(edit rng, lengths)}}
    """)
  viewpoint = "\{\"name\": \"A\", \"at\": {triple(edit rng, coordinates)}}"
  scene_file([moon("1:00", azimuth, altitude)], [viewpoint], cliffs, spray, ground: 0)
}

test "the oddest scenes get a picture, and a brightness that's possible" {
  set_time_limit(120s)
  var rng = random.new(1), accepted = 0
  for _ in 0..400 {
    source = odd_scene(edit rng)
    given = scene.parse(source) catch _ { continue }
    accepted += 1
    falls = given.falls()
    [section] = timetable.as_listed(given, falls).sections else panic("there's one viewpoint")
    [entry] = section.entries else panic("there's one time")

    // Spray can't intercept more than all of the moonlight.
    lit_by = entry.position.moon()
    if entry.sighting is :bow(bow) { expect bow.brightness <= 0.14 * lit_by.illuminance() }
    view = Camera.aimed(section.eye, entry.sighting, falls)
    expect picture.render(Stage(falls, lit_by), view, 30).size == 13 + 30 * 20 * 3
  }

  expect accepted > 300
}
