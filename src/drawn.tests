// Scenes drawn at random, for other tests to use. They're written as JSON and read back, so that
// those tests start from what a photographer would give.
import json
import random
import ./scene { Block, ClockTime, MoonPosition, Scene, Viewpoint }

fn between(edit rng: random.Rng, low: F64, high: F64) -> F64 { low + rng.float() * (high - low) }

// A place on the map, in meters east and north.
data Spot { east: F64, north: F64 }

fn Spot.moved(self, azimuth: F64, distance: F64) -> Spot {
  Spot {
    east: @east + distance * azimuth.to_radians().sin(),
    north: @north + distance * azimuth.to_radians().cos(),
  }
}

fn Spot.at_height(self, up: F64) -> Text { "[{@east}, {@north}, {up}]" }

const droplet_sizes = [0.03, 0.1, 0.5, 2.0]

fn cloud(edit rng: random.Rng, spot: Spot, droplet_mm: F64) -> Text {
  radii = List.filled_by(3, _ => between(edit rng, 6.0, 45.0))
  """
    \{"center": {spot.at_height(between(edit rng, 0.0, 40.0))}, "radii": {radii},
    "droplet_mm": {droplet_mm}, "visibility": {[10.0, 60.0, 300.0][rng.below(3)]}}
    """
}

// A wall that roughly faces this azimuth. A quarter of them are slabs that hang in the air.
fn block(edit rng: random.Rng, spot: Spot, azimuth: F64) -> Text {
  half = between(edit rng, 1.0, 90.0)
  from = Spot { east: spot.east + half, north: spot.north - 2.0 }
  to = Spot { east: spot.east - half, north: spot.north + 2.0 }
  foot = if rng.below(4) == 0 { between(edit rng, 5.0, 30.0) } else { 0.0 }
  """
    \{"from": {from.at_height(foot)}, "to": {to.at_height(foot + between(edit rng, 3.0, 110.0))},
    "turn": {azimuth - 180.0 + between(edit rng, -40.0, 40.0)}}
    """
}

// The spray is mostly across from the moon, and the cliffs before or behind the viewer, since
// anywhere else they'd seldom matter.
fn source(edit rng: random.Rng, has_one_size: Bool) -> Text {
  eye = Spot { east: between(edit rng, -500.0, 500.0), north: between(edit rng, -500.0, 500.0) }
  height = between(edit rng, 0.0, if rng.below(3) == 0 { 60.0 } else { 3.0 })
  azimuth = between(edit rng, 0.0, 360.0)
  altitude = between(edit rng, -5.0, if rng.below(2) == 0 { 85.0 } else { 40.0 })
  brightness = between(edit rng, 0.0, if rng.below(6) == 0 { 0.2 } else { 2.0 })

  sizes = List.filled_by(1 + rng.below(3), _ => droplet_sizes[rng.below(droplet_sizes.size)])
  spray = sizes.map(size => {
    spot = eye.moved(azimuth + between(edit rng, 100.0, 260.0), between(edit rng, 20.0, 90.0))
    cloud(edit rng, spot, if has_one_size { sizes[0] } else { size })
  })

  cliffs = List.filled_by(rng.below(4), _ => {
    spot = eye.moved(azimuth + between(edit rng, -40.0, 40.0), between(edit rng, -40.0, 40.0))
    block(edit rng, spot, azimuth)
  })

  """
    \{"ground": 0, "moon": [
      \{"time": "1:00", "azimuth": {azimuth}, "altitude": {altitude}, "brightness": {brightness}}
    ],
    "viewpoints": [\{"name": "A", "at": {eye.at_height(height)}}],
    "cliffs": [{cliffs.join(",")}], "spray": [{spray.join(",")}]}
    """
}

// One viewpoint and one time, with up to three clouds and three cliffs.
pub fn gorge(seed: Int, has_one_size: Bool = false) -> Scene {
  var rng = random.new(seed)
  loop {
    return scene.parse(source(edit rng, has_one_size)) catch e {
      if not e.message.contains("is inside cliffs") { panic("a drawn scene is wrong") }
      continue
    }
  }
}

// The same, under a bright moon that's too high for a primary bow from level ground.
pub fn gorge_under_high_moon(seed: Int) -> Scene {
  var given = gorge(seed)
  given.moon[0].altitude = 43.0 + F64(seed % 10)
  given.moon[0].brightness = 2.0
  for edit cloud in given.spray { cloud.center[2] = 0.0 }
  given
}

// A gorge in which a block takes a large bite out of each cloud, from a side, above or below.
pub fn gorge_with_spray_in_rock(seed: Int) -> Scene {
  var rng = random.new(seed), given = gorge(seed)
  given.moon[0].brightness *= [0.1, 1.0][rng.below(2)]
  for cloud in given.spray {
    var from = cloud.center, to = cloud.center
    for axis in 0..3 {
      from[axis] -= cloud.radii[axis]
      to[axis] += cloud.radii[axis]
    }

    axis = rng.below(3)
    face = cloud.center[axis] + between(edit rng, -0.7, 0.7) * cloud.radii[axis]
    if rng.below(2) == 0 { from[axis] = face } else { to[axis] = face }
    eye = given.viewpoints[0].at
    if [0, 1, 2].all(at => from[at] <= eye[at] <= to[at]) { continue }
    given.cliffs.push(Block { from, to })
  }

  given
}

fn under_southern_moon(edit rng: random.Rng, spray: [Text]) -> Scene {
  source = """
    \{"ground": 0, "moon": [\{"time": "1:00", "azimuth": {between(edit rng, 150.0, 210.0)},
    "altitude": {between(edit rng, 8.0, 40.0)}}],
    "viewpoints": [\{"name": "A", "at": [0, 0, 2]}], "spray": [{spray.join(",")}]}
    """
  scene.parse(source) catch _ { panic("a drawn scene is wrong") }
}

// A bank of spray up to a kilometer across, with a few columns of falling water near the viewer.
pub fn falls_in_bank(seed: Int) -> Scene {
  var rng = random.new(seed)
  reach = [40.0, 80.0, 200.0, 500.0][rng.below(4)]
  bank = """
    \{"center": [0, {between(edit rng, 0.0, reach)}, 10], "droplet_mm": 1,
    "radii": [{reach}, {reach}, {between(edit rng, 20.0, reach)}],
    "visibility": {[10.0, 30.0, 60.0, 200.0][rng.below(4)]}}
    """
  columns = List.filled_by(1 + rng.below(3), _ => """
    \{"center": [{between(edit rng, -20.0, 20.0)}, {between(edit rng, -30.0, 30.0)}, 20],
    "radii": [{between(edit rng, 2.0, 15.0)}, {between(edit rng, 2.0, 8.0)}, 60],
    "droplet_mm": 1, "visibility": {between(edit rng, 0.5, 3.0)}}
    """)
  under_southern_moon(edit rng, [bank] + columns)
}

// Eight clouds to the north of the viewer, each with a size of droplet of its own.
pub fn many_sizes(seed: Int) -> Scene {
  var rng = random.new(seed)
  spray = List.filled_by(8, _ => {
    spot = Spot { east: between(edit rng, -40.0, 40.0), north: between(edit rng, 40.0, 90.0) }
    droplet_mm = 0.01 * 600.0.pow(rng.float())
    cloud(edit rng, spot, droplet_mm)
  })

  under_southern_moon(edit rng, spray)
}

// Two to five sizes of droplet, in nearly the same place to the north of the viewer.
pub fn overlapping(seed: Int) -> Scene {
  var rng = random.new(seed)
  spray = List.filled_by(2 + rng.below(4), _ => """
    \{"center": [{between(edit rng, -9.0, 9.0)}, {between(edit rng, 50.0, 60.0)}, 5],
    "radii": [60, 25, 40], "droplet_mm": {0.01 * 200.0.pow(rng.float())},
    "visibility": {between(edit rng, 60.0, 300.0)}}
    """)
  under_southern_moon(edit rng, spray)
}

// The file for a scene whose ground was at 0, with every height raised by `lift`. It leaves out
// the ground's height unless `gives_ground` is set.
pub fn lifted(given: Scene, lift: F64, gives_ground: Bool) -> Text {
  var moved = Scene {
    moon: given.moon,
    viewpoints: given.viewpoints,
    cliffs: given.cliffs,
    spray: given.spray,
  }

  for edit viewpoint in moved.viewpoints { viewpoint.at[2] += lift }
  for edit cloud in moved.spray { cloud.center[2] += lift }
  for edit cliff in moved.cliffs {
    cliff.from[2] += lift
    cliff.to[2] += lift
  }

  file = json.encode(moved)
  if gives_ground { "\{\"ground\": {lift}, {file[1..]}" } else { file }
}

// A gorge with two more viewpoints, under a moon that races across the sky around midnight, so that
// a lot changes in 25 minutes.
pub fn short_night(seed: Int) -> Scene {
  var rng = random.new(seed), given = gorge(seed)
  given.moon[0].time = ClockTime { hour: 23, minute: 50 }
  given.moon[0].altitude = between(edit rng, -10.0, 40.0)
  for at, minutes in [9, 15] {
    given.moon.push(MoonPosition {
      time: given.moon[at].time.plus(minutes),
      azimuth: (given.moon[at].azimuth + between(edit rng, 0.0, 30.0)).floor_mod(360.0),
      altitude: given.moon[at].altitude + between(edit rng, -15.0, 20.0),
      brightness: between(edit rng, 0.0, 2.0),
    })
  }

  for name in ["B", "C"] {
    var at = given.viewpoints[0].at
    at[0] += between(edit rng, -15.0, 15.0)
    at[1] += between(edit rng, -15.0, 15.0)
    given.viewpoints.push(Viewpoint { name, at })
  }

  given
}
