const sample = `
  {
    "moon": [
      {"time": "23:30", "azimuth": 170, "altitude": 20},
      {"time": "0:30", "azimuth": 185, "altitude": 22.5, "brightness": 0.9}
    ],
    "viewpoints": [{"name": "Bridge", "at": [0, 0, 2]}, {"name": "Rim", "at": [0, 85, 100]}],
    "cliffs": [{"from": [-50, 80, 0], "to": [50, 120, 100]}],
    "spray": [{"center": [0, 60, 10], "radii": [40, 20, 50], "droplet_mm": 0.5}]
  }
  `

// The message that the sample is refused with, after one edit.
fn refusal(text: Str, replacement: Str) -> Text {
  _ = parse(sample.replace(text, replacement)) catch e { return e.message }
  "accepted"
}

test "a scene is read in the order that it's written, and a viewer may stand on a cliff" {
  scene = parse(sample)
  expect scene.moon.map(position => "{position.time}") == ["23:30", "00:30"]
  expect scene.moon.map(position => position.moon().brightness) == [1.0, 0.9]
  expect scene.eye(scene.viewpoints[1]) == vector(0.0, 85.0, 100.0)
  expect scene.falls().clouds == [Cloud(vector(0.0, 60.0, 10.0), vector(40.0, 20.0, 50.0), 60.0)]
}

test "a number out of range is refused with its place" {
  expect refusal("170", "361") == `"moon[0].azimuth": must be 0 to 360`
  expect refusal("22.5", "-91") == `"moon[1].altitude": must be -90 to 90`
  expect refusal("0.5", each("0", "7", `"NaN"`)) == `"spray[0].droplet_mm": must be 0.01 to 6`
  expect refusal("[40,", "[0,") == `"spray[0].radii[0]": must be 0.01 to 10,000,000 meters`
  expect refusal("120", "80") == `"cliffs[0]": must have a width, a depth and a height`
}

test "a time has to be one that a clock shows" {
  expect refusal("23:30", each("24:00", "23:60", "2330", "23:3", ":30", "-1:30"))
    == `"moon[0].time": must be a time from 00:00 to 23:59`
}

test "a misspelled field isn't skipped" { expect refusal("cliffs", "clifs").contains("clifs") }

test "a time or a name can't be used twice" {
  expect refusal("23:30", "00:30") == "the moon has two positions at 00:30"
  expect refusal("Rim", "Bridge") == `two viewpoints are named "Bridge"`
}

test "a viewpoint has to be in the open air" {
  expect refusal("[0, 0, 2]", "[0, 0, -2]") == `viewpoint "Bridge" is below the ground`
  expect refusal("85, 100", "85, 99") == `viewpoint "Rim" is inside cliffs[0]`
}

test "there has to be a moon and a viewer" {
  expect parse(`{"moon": [], "viewpoints": [], "spray": []}`) fails Invalid {
    message: "the moon has no positions",
  }

  expect parse(
    `{"moon": [{"time": "1:00", "azimuth": 0, "altitude": 0}], "viewpoints": [], "spray": []}`
  ) fails Invalid { message: "there are no viewpoints" }
}

test "a viewpoint can't be under a cliff, where it meets the ground" {
  expect refusal("85, 100", "85, 0") == `viewpoint "Rim" is inside cliffs[0]`
}

test "a viewer may stand against the face of a block that's turned" {
  turned = `{"from": [-10, -20, 0], "to": [10, 0, 5], "turn": 270}`
  source = sample.replace(`{"from": [-50, 80, 0], "to": [50, 120, 100]}`, turned)
  expect parse(source.replace("[0, 0, 2]", "[7, 0, 2]")).viewpoints[0].at == [7.0, 0.0, 2.0]
}

// The message for the sample with this ground, once its cloud has this center's height and radius.
fn refusal_on(ground: Str, height: Str, radius: Str) -> Text {
  refusal(
    `10], "radii": [40, 20, 50], "droplet_mm": 0.5}]`,
    "{height}], \"radii\": [40, 20, {radius}], \"droplet_mm\": 0.5}], \"ground\": {ground}",
  )
}

test "the ground is a coordinate, and a cliff may go below it" {
  expect refusal_on(each("1.5", "-1e7"), "10", "50") == "accepted"
  expect refusal_on(each("10000001", "-10000001"), "10", "50")
    == `"ground": must be within 10,000 km of 0`
  expect refusal_on("null", "10", "50").starts_with(`"ground": `)
}

test "a viewpoint may be on the ground, but not under it or under a cliff there" {
  expect refusal_on("2", "10", "50") == "accepted"
  expect refusal_on("2.001", "10", "50") == `viewpoint "Bridge" is below the ground`
  raised = sample.replace("80, 0]", "80, 1.5]").replace(`"moon"`, `"ground": 1.5, "moon"`)
  expect parse(raised.replace("85, 100", "85, 1.5")) fails Invalid {
    message: `viewpoint "Rim" is inside cliffs[0]`,
  }
}

test "a cloud has to reach above the ground, however its top is rounded" {
  expect refusal("60, 10]", each("60, -50]", "60, -51]")) == "spray[0] is below the ground"
  expect refusal("60, 10]", "60, -49.999]") == "accepted"
  expect refusal_on("0.3", "0.1", "0.2") == "spray[0] is below the ground"
  expect refusal_on("-20", "-15", "2") == "accepted"
}

test "the ground may be left out if any cloud comes down to 0, or there's no spray" {
  floating = `{"center": [0, 60, 50.001], "radii": [40, 20, 50], "droplet_mm": 0.5}`
  cloud = `{"center": [0, 60, 10], "radii": [40, 20, 50], "droplet_mm": 0.5}`
  expect refusal(cloud, each(floating, "{floating}, {floating}")).ends_with(`as "ground"`)
  expect refusal(cloud, each("", floating.replace(".001", ""), "{floating}, {cloud}")) == "accepted"
}

type Quarters = Int where -4 <= it <= 4

// A cube 10 m across, which looks the same after any quarter turn.
data Cube { is_missing: Bool, quarters: Quarters }

// The cubes are stacked two by two by two, and this is one's lowest corner.
fn corner_of(cube: Int) -> List<Int> { [cube % 2 * 10, cube / 2 % 2 * 10, cube / 4 * 10] }

fn is_air(cubes: [Cube], point: [Int]) -> Bool {
  if point[2] < 0 { return false }
  if point.any(part => not 0 < part < 20) { return true }
  cubes[point[0] / 10 + point[1] / 10 * 2 + point[2] / 10 * 4].is_missing
}

test "among stacked blocks, a viewpoint is accepted just if there's air beside it" (
  cubes: [Cube; 8],
) {
  var blocks = List<Text>()
  for at, cube in cubes {
    if cube.is_missing { continue }
    to = corner_of(at).map(part => part + 10)
    blocks.push("\{\"from\": {corner_of(at)}, \"to\": {to}, \"turn\": {90 * cube.quarters}}")
  }

  source = sample.replace(`{"from": [-50, 80, 0], "to": [50, 120, 100]}`, blocks.join(","))

  // These are each cube's corners, and the middles of it and its edges and faces.
  for i in 0..125 {
    eye = [i % 5 * 5, i / 5 % 5 * 5, i / 25 * 5]
    beside =
      List.filled_by(8, way => [0, 1, 2].map(axis => eye[axis] + corner_of(way)[axis] / 5 - 1))
    is_accepted = (parse(source.replace("[0, 0, 2]", "{eye}")).viewpoints.size == 2) catch e {
      expect e.message.starts_with(`viewpoint "Bridge" is inside cliffs[`)
      false
    }

    expect is_accepted == beside.any(point => is_air(cubes, point))
  }
}
