// These tests run the real main on a simulated machine.
import json
import random
import server/scenarios { CommandResult, read_file, read_file_bytes, run_command, write_file }
import ./drawn
import ./minutes
import ./written { moon, scene_file, usual_cliff, usual_cloud, usual_moon }

// Spray lies north of the bridge, and a wall to the west shades it at the end of the night. The
// camp is behind that wall.
const gorge = `
  {
    "moon": [
      {"time": "19:00", "azimuth": 100, "altitude": -5},
      {"time": "22:00", "azimuth": 150, "altitude": 20},
      {"time": "00:00", "azimuth": 180, "altitude": 50},
      {"time": "01:00", "azimuth": 200, "altitude": 35},
      {"time": "04:00", "azimuth": 240, "altitude": 15}
    ],
    "viewpoints": [{"name": "Old Bridge", "at": [0, 0, 2]}, {"name": "Camp", "at": [-90, 0, 2]}],
    "cliffs": [{"from": [-80, -100, 0], "to": [-70, 200, 100]}],
    "spray": [{"center": [0, 60, 10], "radii": [60, 20, 40], "droplet_mm": 0.5}]
  }
  `

const gorge_timetable: Str = embed "../test/gorge_timetable.txt"

fn with_tool(commands: fn()) {
  bad = gorge.replace("0.5", "9")
  scenarios.run(main, autostart: false, files: [("gorge.json", gorge), ("bad.json", bad)], commands)
}

test "the timetable has a line for each viewpoint and time" with scenarios {
  with_tool(() => {
    expect run_command("gorge.json") == CommandResult { stdout: gorge_timetable }
  })
}

test "a scene that's missing or wrong exits with 2" with scenarios {
  with_tool(() => {
    expect run_command("x")
      == CommandResult { exit_code: 2, stderr: "moonbow: \"x\": no such file or folder\n" }
    expect run_command("bad.json") == CommandResult {
      exit_code: 2,
      stderr: "moonbow: \"spray[0].droplet_mm\": must be 0.01 to 6\n",
    }
  })
}

test "the folder gets the timetable, and a picture for each entry" with scenarios {
  with_tool(() => {
    expect run_command("gorge.json --out night --width 30")
      == CommandResult { stdout: gorge_timetable }
    expect read_file("night/timetable.txt") == gorge_timetable
    for viewpoint in ["1-old-bridge", "2-camp"] {
      for time in ["1900", "2200", "0000", "0100", "0400"] {
        expect read_file_bytes("night/{viewpoint}-{time}.ppm") is some(file)
          and file.starts_with("P6\n30 20\n")
      }
    }
  })
}

const two_moons = [
  ("0105", moon("1:05", 160.0, 20.0)),
  ("1050", moon("10:50", 200.0, 30.0, brightness: 0.7)),
]

// In a file's name, both of these come out as "rim".
const two_viewpoints: List<Text> = [
  `{"name": "Rim", "at": [0, 0, 2]}`,
  `{"name": "rim!", "at": [20, 9, 30]}`,
]

test "each picture is the one that its viewpoint and time would get alone" with scenarios {
  spray: List<Text> = [`{"center": [0, 60, 10], "radii": [60, 20, 40], "droplet_mm": 0.5}`]
  with_tool(() => {
    write_file("all.json", scene_file(two_moons.map(pair => pair.1), two_viewpoints, spray: spray))
    expect run_command("all.json --out all --width 30").exit_code == 0

    var pictures = Set<List<u8>>()
    for at, viewpoint in two_viewpoints {
      for (time, position) in two_moons {
        write_file("one.json", scene_file([position], [viewpoint], spray: spray))
        expect run_command("one.json --out one --width 30").exit_code == 0
        alone = read_file_bytes("one/1-rim-{time}.ppm") else panic("there's a picture")
        expect read_file_bytes("all/{at + 1}-rim-{time}.ppm") == alone
        pictures.add(alone)
      }
    }

    expect pictures.size == 4
  })
}

// The bow's top is straight ahead, against a cliff so that no star is mistaken for it. Returns the
// saved picture's middle column, from the top down.
fn middle_column(droplet_mm: F64, visibility: F64 = 60.0) -> List<[Int; 3]> {
  cloud = """
    \{"center": [0, 60, 20], "radii": [200, 20, 120], "droplet_mm": {droplet_mm},
    "visibility": {visibility}}
    """
  source = scene_file(
    [moon("23:00", 180.0, 25.0)],
    cliffs: [`{"from": [-900, 200, 0], "to": [900, 210, 900]}`],
    spray: [cloud],
  )
  expect run_scene(source, width: 300).exit_code == 0
  file = read_file_bytes("night/1-footbridge-2300.ppm") else panic("there's a picture")
  pixels = file.strip_prefix("P6\n300 200\n255\n") else panic("there's a header")
  List.filled_by(200, y => {
    at = (y * 300 + 150) * 3
    [Int(pixels[at]), Int(pixels[at + 1]), Int(pixels[at + 2])]
  })
}

// The rows at which red, green and blue are each brightest.
fn peak_rows(column: [[Int; 3]]) -> List<Size> {
  [0, 1, 2].map(channel => column.find_max_by(pixel => pixel[channel]) else panic("there are rows"))
}

test "a saved bow runs from red down to blue, and the one above it the other way" with scenarios {
  set_time_limit(120s)
  with_tool(() => {
    column = middle_column(1.0)
    primary = peak_rows(column)
    expect primary[0] < primary[1] < primary[2] <= primary[0] + 8

    // A row is about 0.3°, and the bows are 9° apart.
    secondary = peak_rows(column[primary[1] - 50..primary[1] - 20])
    expect secondary[2] < secondary[1] < secondary[0]
  })
}

// How many rows around the primary bow are over halfway from the dark band above it to its peak.
fn bright_rows(column: [[Int; 3]]) -> Int {
  greens = column.map(pixel => pixel[1])
  peak = peak_rows(column)[1]
  half = ((greens[peak - 25..peak].min() else panic("there are rows")) + greens[peak]) / 2
  above = greens[..peak].find_last_where(green => green < half) else panic("it has an outside")
  below = greens[peak..].find_where(green => green < half) else panic("it has an inside")
  peak + below - above - 1
}

test "a saved bow is narrow and vivid in large drops, and broad and white in mist" with scenarios {
  set_time_limit(120s)
  with_tool(() => {
    // The timetable gives these widths as 1.1° and 5.2°, and a row is about 0.3°.
    drops = middle_column(1.0)
    mist = middle_column(0.03)
    expect 3 <= bright_rows(drops) <= 5
    expect 15 <= bright_rows(mist) <= 23
    expect drops.any(pixel => pixel[0] > max(pixel[1], pixel[2]) + 30)
    expect mist.all(pixel => pixel[0] < max(pixel[1], pixel[2]) + 10)
  })
}

test "a second run replaces its own files, and leaves others alone" with scenarios {
  with_tool(() => {
    expect run_command("gorge.json --out . --width 30").exit_code == 0
    write_file("timetable.txt", "stale")
    write_file("3-meadow-2200.ppm", "from an earlier scene")
    expect run_command("gorge.json --out . --width 33").exit_code == 0
    expect read_file("timetable.txt") == gorge_timetable
    expect read_file_bytes("2-camp-2200.ppm") is some(file) and file.starts_with("P6\n33 22\n")
    expect read_file("3-meadow-2200.ppm") == "from an earlier scene"
  })
}

test "the scene is never overwritten" with scenarios {
  with_tool(() => {
    write_file("timetable.txt", gorge)
    expect run_command("timetable.txt --out .") == CommandResult {
      exit_code: 2,
      stderr: "moonbow: timetable.txt would overwrite the scene\n",
    }

    expect read_file("timetable.txt") == gorge
  })
}

test "a folder that can't be made exits with 3" with scenarios {
  with_tool(() => {
    expect run_command("gorge.json --out bad.json").exit_code == 3
  })
}

// Ordinary values, and the ends of what a scene file allows.
const coordinates = [0.0, 2.0, 30.0, -30.0, 60.0, 1e-300, 1e7, -1e7]
const lengths = [0.01, 20.0, 80.0, 1e7]

fn pick(edit rng: random.Rng, choices: [F64]) -> F64 { choices[rng.below(choices.size)] }

fn triple(edit rng: random.Rng, choices: [F64]) -> Text {
  "[{pick(edit rng, choices)}, {pick(edit rng, choices)}, {pick(edit rng, choices).abs()}]"
}

fn odd_scene(edit rng: random.Rng) -> Text {
  azimuth = pick(edit rng, [0.0, 45.0, 180.0, 360.0])
  altitude = pick(edit rng, [-90.0, 0.0, 1e-300, 20.0, 42.0, 90.0])
  cliffs = List.filled_by(rng.below(3), _ => {
    turn = pick(edit rng, [0.0, 30.0, -360.0])
    """
      \{"from": {triple(edit rng, coordinates)}, "to": {triple(edit rng, lengths)}, "turn": {turn}}
      """
  })

  spray = List.filled_by(rng.below(3), _ => """
    \{"center": {triple(edit rng, coordinates)}, "radii": {triple(edit rng, lengths)},
    "droplet_mm": {pick(edit rng, [0.01, 0.5, 6.0])}, "visibility": {pick(edit rng, lengths)}}
    """)
  viewpoint = "\{\"name\": \"A\", \"at\": {triple(edit rng, coordinates)}}"
  scene_file([moon("1:00", azimuth, altitude)], [viewpoint], cliffs, spray, ground: 0)
}

test "the oddest scenes get a picture, and a brightness that's possible" {
  set_time_limit(120s)
  var rng = random.new(1), accepted = 0
  for _ in 0..400 {
    source = odd_scene(edit rng)
    given = scene.parse(source) catch _ { continue }
    accepted += 1
    falls = given.falls()
    [night] = timetable.as_listed(given, falls) else panic("there's one viewpoint")
    [entry] = night.entries else panic("there's one time")

    // Spray can't intercept more than all of the moonlight.
    lit_by = entry.position.moon()
    if entry.sighting is :bow(bow) { expect bow.brightness <= 0.14 * lit_by.illuminance() }
    view = Camera.aimed(night.eye, entry.sighting, falls)
    expect picture.render(Stage(falls, lit_by), view, 30).size == 13 + 30 * 20 * 3
  }

  expect accepted > 300
}

test "a saved bow shows in spray that's as thick as the falling water" with scenarios {
  set_time_limit(120s)
  with_tool(() => {
    column = middle_column(1.0, visibility: 3.0)
    expect column.any(pixel => pixel[0] > max(pixel[1], pixel[2]) + 10)
  })
}

// Runs the command on this scene, and saves pictures in night/.
fn run_scene(source: Str, options: Str = "", width: Int = 30) -> CommandResult {
  write_file("scene.json", source)
  run_command("scene.json --out night --width {width} {options}")
}

// A run that prints this, and then the legend.
fn with_legend(body: Str) -> CommandResult {
  stdout = """
    {body}

    Arc is the longest unbroken part of the bow, out of a full circle of 360°.
    Directions are azimuth and altitude. A moonlit sky is about 4 mcd/m².

    """
  CommandResult { stdout }
}

// What's printed for a scene whose one viewpoint is the footbridge.
fn at_footbridge(heading: Str, lines: [Str]) -> CommandResult {
  with_legend("""
    1. Footbridge: {heading}
      Time      Arc  Middle of arc  Center of bow  Radius  Width  mcd/m²
    {lines.join("\n")}
    """)
}

// README.md's scene, with its heights given from sea level.
const from_a_map = scene_file(
  viewpoints: [`{"name": "Footbridge", "at": [0, 0, 1202]}`],
  cliffs: [`{"from": [-100, 80, 1200], "to": [100, 120, 1260]}`],
  spray: [`{"center": [0, 55, 1205], "radii": [60, 25, 40], "droplet_mm": 0.5}`],
  ground: 1200,
)

test "heights from a map give the right arc, with the ground's height" with scenarios {
  with_tool(() => {
    expect run_scene(from_a_map) == at_footbridge("the longest arc is at 23:00", [
      "* 23:00  124.4°  350.7°  16.4°  350.0° -25.0°   41.5°   1.0°    12.8",
    ])
  })
}

test "a scene that doesn't fit its ground exits with 2, and saves nothing" with scenarios {
  sunken = `0.5}, {"center": [0, 55, 1190], "radii": [20, 20, 10], "droplet_mm": 1}`
  (text, replacement, message) = each(
    (
      `"ground": 1200,`,
      "",
      `all of the spray is above height 0, so give the ground's height as "ground"`,
    ),
    ("1202", "1199", `viewpoint "Footbridge" is below the ground`),
    ("0.5}", sunken, "spray[1] is below the ground"),
  )
  with_tool(() => {
    expect run_scene(from_a_map.replace(text, replacement))
      == CommandResult { exit_code: 2, stderr: "moonbow: {message}\n" }
    expect read_file("night/timetable.txt") is none
    expect read_file_bytes("night/1-footbridge-2300.ppm") is none
  })
}

test "all of the spray may hang in the air, if the ground is given" with scenarios {
  hanging = scene_file(
    cliffs: [usual_cliff],
    spray: [`{"center": [0, 55, 22], "radii": [40, 20, 15], "droplet_mm": 0.5}`],
    ground: 0,
  )
  with_tool(() => {
    expect run_scene(hanging) == at_footbridge("the longest arc is at 23:00", [
      "* 23:00   67.4°  353.9°  16.3°  350.0° -25.0°   41.5°   1.0°     9.7",
    ])
  })
}

test "raising or lowering a drawn scene with its ground changes nothing" with scenarios {
  set_time_limit(120s)
  given = drawn.gorge(each(0..40))
  with_tool(() => {
    level = run_scene(drawn.lifted(given, 0.0, gives_ground: true))
    expect level.exit_code == 0
    picture = read_file_bytes("night/1-a-0100.ppm") else panic("there's a picture")
    for lift in [1200.0, -430.7, 9_999_000.3] {
      expect run_scene(drawn.lifted(given, lift, gives_ground: true)) == level
      moved = read_file_bytes("night/1-a-0100.ppm") else panic("there's a picture")
      expect moved.size == picture.size
      for at, byte in moved { expect (Int(byte) - Int(picture[at])).abs() <= 1 }
    }
  })
}

test "a drawn scene that's raised or lowered without its ground gets no timetable" with scenarios {
  set_time_limit(120s)
  given = drawn.gorge(each(0..40))
  with_tool(() => {
    for lift in [50.0, 1200.0, -430.7] {
      refused = run_scene(drawn.lifted(given, lift, gives_ground: false))
      expect refused.exit_code == 2 and refused.stderr.contains("ground")
    }
  })
}

test "a secondary bow that's bright enough is mentioned, but not starred" with scenarios {
  moons = [
    moon("23:00", 180.0, 42.0),
    moon("00:00", 180.0, 47.0),
    moon("01:00", 180.0, 60.0),
    moon("02:00", 180.0, 47.0, brightness: 0.25),
  ]
  source = scene_file(moons, cliffs: [usual_cliff])
  with_tool(() => {
    expect run_scene(source) == at_footbridge("the longest arc is at 23:00", [
      "* 23:00   47.3°    0.0°  -0.6°    0.0° -42.0°   41.5°   1.0°    13.0",
      "  00:00  secondary bow only: the moon is too high, so the bow falls below the spray",
      "  01:00  no bow: the moon is too high, so the bow falls below the spray",
      "  02:00  no bow: the moon is too high, so the bow falls below the spray",
    ])
  })
}

test "a night may have only the secondary bow, until that's in shadow" with scenarios {
  source = scene_file([moon("23:00", 150.0, 47.0), moon("01:00", 210.0, 47.0)], cliffs: [
    usual_cliff,
    `{"from": [-200, -30, 0], "to": [10, -10, 200]}`,
  ])
  with_tool(() => {
    expect run_scene(source) == at_footbridge("only the secondary bow shows", [
      "  23:00  secondary bow only: the moon is too high, so the bow falls below the spray",
      "  01:00  no bow: the moon is too high, so the bow falls below the spray",
    ])
  })
}

test "the middle of a mist bow is on it, though its ends are in large drops" with scenarios {
  source = scene_file([moon("23:00", 180.0, 20.0)], spray: [
    `{"center": [0, 55, 5], "radii": [45, 25, 45], "droplet_mm": 0.02}`,
    `{"center": [-35, 50, 0], "radii": [20, 20, 22], "droplet_mm": 1, "visibility": 30}`,
    `{"center": [35, 50, 0], "radii": [20, 20, 22], "droplet_mm": 1, "visibility": 30}`,
  ])
  with_tool(() => {
    expect run_scene(source) == at_footbridge("the longest arc is at 23:00", [
      "* 23:00  140.1°    0.0°  17.8°    0.0° -20.0°   41.7°   1.1°    12.8",
    ])
  })
}

// The usual cloud, seen from both sides.
const east_bank: Text = `{"name": "East bank", "at": [30, 10, 2]}`
const banks: List<Text> = [east_bank, `{"name": "West bank", "at": [-30, 10, 2]}`]

test "a plan has a line for each change, as the moon crosses north and fades" with scenarios {
  set_time_limit(120s)
  source = scene_file(
    [moon("23:30", 14.0, 39.0), moon("00:30", 352.0, 47.5, brightness: 0.6)],
    spray: [`{"center": [0, -55, 5], "radii": [60, 25, 40], "droplet_mm": 0.5}`],
  )
  with_tool(() => {
    expect run_scene(source, "--plan") == with_legend("""
      1. Footbridge: the longest arc is at 23:30
        Time      Arc  Middle of arc  Center of bow  Radius  Width  mcd/m²
      * 23:30   68.4°  193.2°   2.4°  194.0° -39.0°   41.5°   1.0°    13.1
        00:05  secondary bow only: too faint: the spray sends back too little moonlight
        00:11  secondary bow only: the moon is too high, so the bow falls below the spray
        00:30  secondary bow only: the moon is too high, so the bow falls below the spray

      Route, with 10 min for each move
        23:30-00:04  Footbridge, up to 68.4°
      """)
  })
}

test "a plan whose neighbors are too far apart exits with 2, and saves nothing" with scenarios {
  (source, problem) = each(
    (
      scene_file(
        [moon("23:00", 150.0, 25.0), moon("01:00", 181.0, 29.0), moon("00:00", 165.0, 28.0)],
        banks,
      ),
      "01:00 and 00:00 are over 120 minutes apart, going forward",
    ),
    (
      scene_file([moon("23:00", 150.0, 25.0), moon("00:00", 265.0, 28.0)], banks),
      "23:00 and 00:00 are over 40° apart",
    ),
  )
  with_tool(() => {
    expect run_scene(source, "--plan")
      == CommandResult { exit_code: 2, stderr: "moonbow: the moon's positions at {problem}\n" }
    expect read_file("night/timetable.txt") is none
    expect run_scene(source).exit_code == 0
  })
}

test "a route moves when the other bank is better, and its arrival gets a line" with scenarios {
  set_time_limit(120s)
  source = scene_file(
    [moon("23:00", 150.0, 25.0), moon("00:00", 165.0, 28.0), moon("02:00", 197.0, 28.0)],
    banks,
  )
  with_tool(() => {
    expect run_scene(source, "--plan") == with_legend("""
      1. East bank: the longest arc is at 23:00
        Time      Arc  Middle of arc  Center of bow  Radius  Width  mcd/m²
      * 23:00  125.7°  331.2°  16.4°  330.0° -25.0°   41.5°   1.0°    14.2
        00:00  117.6°  345.0°  13.4°  345.0° -28.0°   41.5°   1.0°    14.7
        02:00   75.1°    1.8°  10.8°   17.0° -28.0°   41.5°   1.0°    11.0

      2. West bank: the longest arc is at 01:59
        Time      Arc  Middle of arc  Center of bow  Radius  Width  mcd/m²
        23:00   58.2°  353.2°   9.8°  330.0° -25.0°   41.5°   1.0°     8.8
        00:00   78.4°  359.2°  11.1°  345.0° -28.0°   41.5°   1.0°    11.3
        01:02  106.3°    5.0°  12.4°    1.5° -28.9°   41.5°   1.0°    13.4
      * 01:59  117.6°   16.6°  13.4°   16.7° -28.0°   41.5°   1.0°    14.8
        02:00  117.6°   16.8°  13.4°   17.0° -28.0°   41.5°   1.0°    14.8

      Route, with 10 min for each move
        23:00-00:51  East bank, up to 125.7°
        01:02-02:00  West bank, up to 117.6°
      """)
  })
}

test "a route stays put when a move takes too long" with scenarios {
  set_time_limit(120s)
  moons = [
    moon("23:00", 150.0, 25.0),
    moon("01:00", 181.0, 29.0),
    moon("03:00", 211.0, 25.0),
    moon("04:00", 224.0, 19.0),
  ]
  source = scene_file(moons, [east_bank, `{"name": "Meadow", "at": [-25, -5, 2]}`])
  with_tool(() => {
    expect run_scene(source, "--plan --walk 300") == with_legend("""
      1. East bank: the longest arc is at 23:00
        Time      Arc  Middle of arc  Center of bow  Radius  Width  mcd/m²
      * 23:00  125.7°  331.2°  16.4°  330.0° -25.0°   41.5°   1.0°    14.2
        01:00  101.7°  355.9°  12.2°    1.0° -29.0°   41.5°   1.0°    13.1
        03:00   56.8°    7.4°   9.5°   31.0° -25.0°   41.5°   1.0°     8.6
        04:00   43.5°   12.6°   8.6°   44.0° -19.0°   41.5°   1.0°     5.6

      2. Meadow: the longest arc is at 02:21
        Time      Arc  Middle of arc  Center of bow  Radius  Width  mcd/m²
        23:00   50.8°  354.1°   9.1°  330.0° -25.0°   41.5°   1.0°     9.7
        01:00   98.3°    5.6°  12.2°    1.0° -29.0°   41.5°   1.0°    13.7
      * 02:21  116.6°   20.8°  14.4°   21.5° -27.0°   41.5°   1.0°    13.5
        03:00   98.9°   21.9°  15.5°   31.0° -25.0°   41.5°   1.0°    12.7
        04:00   73.1°   20.9°  15.7°   44.0° -19.0°   41.5°   1.0°    10.8

      Route, with 300 min for each move
        23:00-04:00  East bank, up to 125.7°
      """)
  })
}

test "a plan follows a rising moon, and takes the first of two like viewpoints" with scenarios {
  set_time_limit(120s)
  source = scene_file(
    [moon("20:00", 160.0, -2.5), moon("21:30", 175.0, 14.0)],
    [`{"name": "Bench", "at": [0, 0, 1202]}`, `{"name": "Same bench", "at": [0, 0, 1202]}`],
    cliffs: [`{"from": [-300, -120, 1200], "to": [300, -100, 1245]}`],
    spray: [`{"center": [0, 55, 1205], "radii": [60, 25, 40], "droplet_mm": 0.5}`],
    ground: 1200,
  )
  with_tool(() => {
    expect run_scene(source, "--plan --walk 0") == with_legend("""
      1. Bench: the longest arc is at 21:30
        Time      Arc  Middle of arc  Center of bow  Radius  Width  mcd/m²
        20:00  no bow: the moon is below the horizon
        20:14  no bow: too faint: the spray sends back too little moonlight
        20:29  no bow: the spray is in a cliff's shadow
        20:46   14.1°    7.6°  30.8°  347.6°  -6.0°   41.5°   1.0°     1.1
      * 21:30  134.9°  356.2°  27.4°  355.0° -14.0°   41.5°   1.0°     8.0

      2. Same bench: the longest arc is at 21:30
        Time      Arc  Middle of arc  Center of bow  Radius  Width  mcd/m²
        20:00  no bow: the moon is below the horizon
        20:14  no bow: too faint: the spray sends back too little moonlight
        20:29  no bow: the spray is in a cliff's shadow
        20:46   14.1°    7.6°  30.8°  347.6°  -6.0°   41.5°   1.0°     1.1
      * 21:30  134.9°  356.2°  27.4°  355.0° -14.0°   41.5°   1.0°     8.0

      Route, with 0 min for each move
        20:46-21:30  Bench, up to 134.9°
      """)
  })
}

test "a night with no primary arc has no route" with scenarios {
  source = scene_file([moon("23:00", 170.0, -5.0)], cliffs: [usual_cliff])
  with_tool(() => {
    expect run_scene(source, "--plan") == with_legend("""
      1. Footbridge: no bow all night
        Time      Arc  Middle of arc  Center of bow  Radius  Width  mcd/m²
        23:00  no bow: the moon is below the horizon

      No route: no viewpoint has a primary arc
      """)
  })
}

test "--walk is a whole number from 0 to 1440, and needs --plan" with scenarios {
  source = scene_file([moon("23:00", 150.0, 25.0)], banks)
  with_tool(() => {
    for walk in ["-1", "1441", "2.5", "ten"] {
      refused = run_scene(source, "--plan --walk {walk}")
      expect refused.exit_code == 2 and refused.stdout == "" and refused.stderr.contains("--walk")
    }

    for walk in [0, 5, 10] {
      refused = run_command("scene.json --out night --walk {walk}")
      expect refused.exit_code == 2 and refused.stdout == "" and refused.stderr.contains("--plan")
    }

    expect read_file("night/timetable.txt") is none
    expect run_scene(source, "--plan --walk 1440").stdout
      .contains("\nRoute, with 1440 min for each move\n  23:00-23:00  East bank, up to 125.7°\n")
  })
}

test "a run that would overwrite the scene saves nothing, with or without --plan" with scenarios {
  source = scene_file([moon("23:00", 150.0, 25.0), moon("23:02", 151.0, 25.0)], banks)
  name = each("timetable.txt", "2-west-bank-2302.ppm")
  options = each("", "--plan")
  with_tool(() => {
    write_file(name, source)
    expect run_command("{name} {options} --out . --width 30")
      == CommandResult { exit_code: 2, stderr: "moonbow: {name} would overwrite the scene\n" }
    expect read_file(name) == source
    expect read_file_bytes("1-east-bank-2300.ppm") is none
    expect name == "timetable.txt" or read_file("timetable.txt") is none
  })
}

test "a scene under a picture's name leaves the folder's timetable as it was" with scenarios {
  source = scene_file(cliffs: [usual_cliff])
  with_tool(() => {
    write_file("night/1-footbridge-2300.ppm", source)
    write_file("night/timetable.txt", source)
    expect run_command("night/1-footbridge-2300.ppm --out night -w 60") == CommandResult {
      exit_code: 2,
      stderr: "moonbow: 1-footbridge-2300.ppm would overwrite the scene\n",
    }

    expect run_command("night/timetable.txt") == at_footbridge("the longest arc is at 23:00", [
      "* 23:00  124.4°  350.7°  16.4°  350.0° -25.0°   41.5°   1.0°    12.8",
    ])
  })
}

test "a plan saves what it prints, and each line's picture under its own moon" with scenarios {
  set_time_limit(120s)
  source = scene_file([moon("23:55", 170.0, -3.0), moon("00:10", 200.0, 20.0)], banks)
  moons = minutes.fill_in(scene.parse(source).moon)
  with_tool(() => {
    plan_text = run_scene(source, "--plan --walk 1").stdout
    expect read_file("night/timetable.txt") == plan_text

    write_file("all.json", json.encode(scene.Scene { ..scene.parse(source), moon: moons }))
    expect run_command("all.json --out all --width 30").exit_code == 0
    var pictures = 0
    for at, viewpoint in ["1-east-bank", "2-west-bank"] {
      section = plan_text.split_text("\n\n").get(at) else panic("there's a section")
      for position in moons {
        name = "{viewpoint}-{"{position.time}".replace(":", "")}.ppm"
        if section.contains(" {position.time}  ") {
          expect read_file_bytes("night/{name}") is some(file)
            and read_file_bytes("all/{name}") == file
          pictures += 1
        } else {
          expect read_file_bytes("night/{name}") is none
        }
      }
    }

    expect 4 < pictures < 2 * moons.size
  })
}

fn with_lens_line(run: CommandResult, lens: Int, angles: Str) -> CommandResult {
  CommandResult { stdout: "{run.stdout}The pictures' lens is {lens} mm, and takes in {angles}.\n" }
}

test "a lens gets the last line of the timetable, printed and saved" with scenarios {
  set_time_limit(120s)
  bow_line = "* 23:00  124.4°  350.7°  16.4°  350.0° -25.0°   41.5°   1.0°    12.8"
  (moons, lens, angles, without_lens) = each(
    (
      [usual_moon][..],
      35,
      "54.4° by 37.8°",
      at_footbridge("the longest arc is at 23:00", [bow_line]),
    ),
    (
      [usual_moon, moon("23:30", 170.0, 45.0)][..],
      8,
      "132.1° by 112.6°",
      at_footbridge("the longest arc is at 23:00", [
        bow_line,
        "  23:30  secondary bow only: too faint: the spray sends back too little moonlight",
      ]),
    ),
    (
      [moon("19:00", 100.0, -5.0)][..],
      600,
      "3.4° by 2.3°",
      at_footbridge("no bow all night", ["  19:00  no bow: the moon is below the horizon"]),
    ),
  )
  source = scene_file(moons, cliffs: [usual_cliff])
  with_tool(() => {
    expected = with_lens_line(without_lens, lens, angles)
    expect run_scene(source, "--lens {lens}", width: 60) == expected
    expect read_file("night/timetable.txt") == expected.stdout
  })
}

test "a plan's lens comes after its route and the legend" with scenarios {
  set_time_limit(120s)
  source =
    scene_file([moon("23:50", 170.0, 22.0), moon("00:10", 175.0, 25.0)], cliffs: [usual_cliff])
  without_lens = at_footbridge("the longest arc is at 23:53", [
    "  23:50  130.7°  351.4°  19.4°  350.0° -22.0°   41.5°   1.0°    12.0",
    "* 23:53  131.5°  351.4°  19.0°  350.7° -22.5°   41.5°   1.0°    12.2",
    "  00:10  124.8°  355.3°  16.4°  355.0° -25.0°   41.5°   1.0°    12.8",
    "",
    "Route, with 10 min for each move",
    "  23:50-00:10  Footbridge, up to 131.5°",
  ])
  with_tool(() => {
    expect run_scene(source, "--lens 24 --plan", width: 60)
      == with_lens_line(without_lens, 24, "73.7° by 53.1°")
  })
}

test "--lens is a whole number from 8 to 600, and needs --out" with scenarios {
  with_tool(() => {
    wrong = ["7", "601", "0", "-50", "50.0", "50mm", "wide", "99999999999999999999", ""]
    commands = wrong.map(lens => "--out night --lens {lens}") + ["--lens 50", "--plan --lens 50"]
    for options in commands {
      refused = run_command("gorge.json {options}")
      expect refused.exit_code == 2 and refused.stdout == "" and refused.stderr.contains("--lens")
    }

    expect read_file("night/timetable.txt") is none
  })
}

// On a 36 mm sensor, a thing that's w wide and d away covers lens * w / d mm. So this tower covers
// 24 mm, which is 200 of 300 pixels. The speck of spray has the camera look 4° up, at the sky.
test "a tower is as wide in a saved picture as the lens would make it" with scenarios {
  set_time_limit(120s)
  (lens, speck_height) = each((8, 30), (24, 30), (50, 30), (135, 170), (600, 170))
  half = 12.0 * 100.0 / F64(lens)
  tower = """
    \{"from": [{-half}, 100, 0], "to": [{half}, 101, 900]}
    """
  speck = """
    \{"center": [0, 1000, {speck_height}], "radii": [0.01, 0.01, 0.01], "droplet_mm": 1}
    """
  source = scene_file(
    [moon("19:00", 100.0, -5.0)],
    [`{"name": "A", "at": [0, 0, 100]}`],
    cliffs: [tower],
    spray: [speck],
    ground: 0,
  )
  with_tool(() => {
    expect run_scene(source, "--lens {lens} {each("", "--plan")}", width: 300).exit_code == 0
    file = read_file_bytes("night/1-a-1900.ppm") else panic("there's a picture")
    pixels = file.strip_prefix("P6\n300 200\n255\n") else panic("there's a header")

    // The sky's blue is about 50, and the rock's is under 10.
    for x in 0..300 {
      expect (pixels[(100 * 300 + x) * 3 + 2] < 30) == (50 <= x < 250)
    }
  })
}

// The usual cloud's shape, filled with other spray.
fn filled_with(droplet_mm: F64, visibility: Int) -> Text {
  usual_cloud.replace("0.5}", "{droplet_mm}, \"visibility\": {visibility}}")
}

test "drops in mist have one radius and width, as one cloud or as two" with scenarios {
  drops = each([filled_with(1.0, 120)][..], [filled_with(1.0, 240), filled_with(1.0, 240)][..])
  source = scene_file([moon("23:00", 180.0, 20.0)], spray: drops + [filled_with(0.05, 60)])
  with_tool(() => {
    expect run_scene(source) == at_footbridge("the longest arc is at 23:00", [
      "* 23:00  138.5°    0.0°  21.7°    0.0° -20.0°   41.7°   4.1°     6.7",
    ])
  })
}

test "a few large drops widen a mist bow" with scenarios {
  spray = [filled_with(1.0, 200), filled_with(0.03, 40)]
  source = scene_file([moon("23:00", 180.0, 20.0)], spray: spray)
  with_tool(() => {
    expect run_scene(source) == at_footbridge("the longest arc is at 23:00", [
      "* 23:00  137.9°    0.0°  18.8°    0.0° -20.0°   38.8°   5.7°     5.8",
    ])
  })
}

test "a cliff isn't blamed for the spray that's inside it, but is for what it hides"
    with scenarios {
  source = scene_file(
    [moon("23:00", 170.0, 25.0, brightness: 0.1), moon("00:00", 185.0, 26.0)],
    [written.footbridge, `{"name": "Behind the boulder", "at": [20, 0, 2]}`],
    cliffs: [usual_cliff, `{"from": [14, 2, 0], "to": [26, 4, 6]}`],
    spray: [`{"center": [0, 80, 5], "radii": [60, 25, 40], "droplet_mm": 0.5}`],
  )
  with_tool(() => {
    expect run_scene(source) == with_legend("""
      1. Footbridge: the longest arc is at 00:00
        Time      Arc  Middle of arc  Center of bow  Radius  Width  mcd/m²
        23:00  no bow: too faint: the spray sends back too little moonlight
      * 00:00  106.3°    0.8°  15.2°    5.0° -26.0°   41.5°   1.0°     8.4

      2. Behind the boulder: no bow all night
        Time      Arc  Middle of arc  Center of bow  Radius  Width  mcd/m²
        23:00  no bow: too faint: the spray sends back too little moonlight
        00:00  no bow: a cliff hides the spray
      """)
  })
}

test "a high moon is too high over a valley floor that's a block" with scenarios {
  source = scene_file(
    [usual_moon, moon("01:00", 180.0, 60.0)],
    [`{"name": "Footbridge", "at": [0, 0, 32]}`],
    cliffs: [`{"from": [-300, -200, 0], "to": [300, 300, 30]}`],
    spray: [`{"center": [0, 55, 35], "radii": [60, 25, 40], "droplet_mm": 0.5}`],
  )
  with_tool(() => {
    expect run_scene(source) == at_footbridge("the longest arc is at 23:00", [
      "* 23:00  124.4°  350.7°  16.4°  350.0° -25.0°   41.5°   1.0°    12.8",
      "  01:00  no bow: the moon is too high, so the bow falls below the spray",
    ])
  })
}

test "a picture with no bow has spray in it, from two clouds or a sunken one" with scenarios {
  spray = each(
    `
      {"center": [-60, 10, 10], "radii": [20, 20, 30], "droplet_mm": 0.5},
      {"center": [60, 10, 10], "radii": [20, 20, 30], "droplet_mm": 0.5}
      `,
    `{"center": [0, 40, -60], "radii": [40, 20, 90], "droplet_mm": 0.5}`,
  )
  source = scene_file([moon("23:00", 170.0, 60.0)], spray: [spray])
  with_tool(() => {
    // Spray that's too thin to see is aimed at in the same way.
    pictures = [source, source.replace("0.5}", `0.5, "visibility": 1e7}`)].map(file => {
      expect run_scene(file) == at_footbridge("no bow all night", [
        "  23:00  no bow: the moon is too high, so the bow falls below the spray",
      ])
      read_file_bytes("night/1-footbridge-2300.ppm") else panic("there's a picture")
    })

    changes = List.filled_by(pictures[0].size, at => Int(pictures[0][at]) - Int(pictures[1][at]))
    expect changes.count(change => change.abs() > 10) > 30

    expect run_scene(source, "--lens 24").exit_code == 0
    expect read_file_bytes("night/1-footbridge-2300.ppm") == pictures[0]
  })
}

const minutes_apart = [usual_moon, moon("23:11", 172.75, 25.0)]

test "a thin pole breaks the arc at every time" with scenarios {
  source = scene_file(minutes_apart, cliffs: [`{"from": [5, 25, 0], "to": [5.02, 25.02, 15]}`])
  with_tool(() => {
    expect run_scene(source) == at_footbridge("the longest arc is at 23:00", [
      "* 23:00   93.9°  340.2°  15.3°  350.0° -25.0°   41.5°   1.0°    12.8",
      "  23:11   89.8°  341.3°  14.9°  352.8° -25.0°   41.5°   1.0°    12.8",
    ])
  })
}

test "a pole that's behind the spray, or stops short of the bow, breaks nothing" with scenarios {
  source = scene_file(minutes_apart, cliffs: [
    `{"from": [5, 25, 0], "to": [5.002, 25.002, 5]}`,
    `{"from": [15, 85, 0], "to": [15.002, 85.002, 60]}`,
  ])
  with_tool(() => {
    expect run_scene(source) == at_footbridge("the longest arc is at 23:11", [
      "  23:00  124.4°  350.7°  16.4°  350.0° -25.0°   41.5°   1.0°    12.8",
      "* 23:11  124.7°  353.2°  16.4°  352.8° -25.0°   41.5°   1.0°    12.8",
    ])
  })
}

test "in a plan, a thin pole breaks the arc at every minute" with scenarios {
  source = scene_file(
    [moon("23:00", 178.0, 25.0), moon("23:10", 180.5, 25.0)],
    cliffs: [`{"from": [-11, 25, 0], "to": [-10.998, 25.002, 15]}`],
    spray: [
      `{"center": [-26, 55, 5], "radii": [24, 25, 30], "droplet_mm": 0.5}`,
      `{"center": [28, 55, 5], "radii": [15, 25, 22], "droplet_mm": 0.5}`,
    ],
  )
  with_tool(() => {
    expect run_scene(source, "--plan") == at_footbridge("the longest arc is at 23:10", [
      "  23:00   35.0°   26.2°   6.1°  358.0° -25.0°   41.5°   1.0°    12.3",
      "* 23:10   38.2°   27.9°   6.7°    0.5° -25.0°   41.5°   1.0°    12.5",
      "",
      "Route, with 10 min for each move",
      "  23:00-23:10  Footbridge, up to 38.2°",
    ])
  })
}
