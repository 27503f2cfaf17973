// Scene files written by hand, for the tests that run the command.

pub const footbridge: Text = `{"name": "Footbridge", "at": [0, 0, 2]}`

// These are README.md's.
pub const usual_moon: Text = moon("23:00", 170.0, 25.0)
pub const usual_cliff: Text = `{"from": [-100, 80, 0], "to": [100, 120, 60]}`
pub const usual_cloud: Text = `{"center": [0, 55, 5], "radii": [60, 25, 40], "droplet_mm": 0.5}`

// The usual cloud, seen from both sides.
pub const east_bank: Text = `{"name": "East bank", "at": [30, 10, 2]}`
pub const banks: List<Text> = [east_bank, `{"name": "West bank", "at": [-30, 10, 2]}`]

pub fn moon(time: Str, azimuth: F64, altitude: F64, brightness: F64? = none) -> Text {
  dimmed = if brightness is some(share) { ", \"brightness\": {share}" } else { "" }
  """
    \{"time": "{time}", "azimuth": {azimuth}, "altitude": {altitude}{dimmed}}
    """
}

// With no arguments, it's README.md's scene without its cliff. The file leaves out the ground and
// the cliffs unless they're given.
pub fn scene_file(
  moons: [Text] = [usual_moon],
  viewpoints: [Text] = [footbridge],
  cliffs: [Text] = [],
  spray: [Text] = [usual_cloud],
  ground: Int? = none,
) -> Text {
  var fields = List<Text>()
  if ground is some(height) { fields.push("\"ground\": {height}") }
  fields.push(list_field("moon", moons))
  fields.push(list_field("viewpoints", viewpoints))
  if not cliffs.is_empty() { fields.push(list_field("cliffs", cliffs)) }
  fields.push(list_field("spray", spray))
  "\{{fields.join(", ")}}"
}

fn list_field(name: Str, items: [Text]) -> Text { "\"{name}\": [{items.join(", ")}]" }
