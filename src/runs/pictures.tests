// What's in the pictures that the command saves.
import server/scenarios { read_file_bytes, run_command, write_file }
import ../main { at_footbridge, run_scene, with_tool }
import ../written { moon, scene_file }

const two_moons = [
  ("0105", moon("1:05", 160.0, 20.0)),
  ("1050", moon("10:50", 200.0, 30.0, brightness: 0.7)),
]

// In a file's name, both of these come out as "rim".
const two_viewpoints: List<Text> = [
  `{"name": "Rim", "at": [0, 0, 2]}`,
  `{"name": "rim!", "at": [20, 9, 30]}`,
]

test "each picture is the one that its viewpoint and time would get alone" with scenarios {
  spray: List<Text> = [`{"center": [0, 60, 10], "radii": [60, 20, 40], "droplet_mm": 0.5}`]
  with_tool(() => {
    write_file("all.json", scene_file(two_moons.map(pair => pair.1), two_viewpoints, spray: spray))
    expect run_command("all.json --out all --width 30").exit_code == 0

    var pictures = Set<List<u8>>()
    for at, viewpoint in two_viewpoints {
      for (time, position) in two_moons {
        write_file("one.json", scene_file([position], [viewpoint], spray: spray))
        expect run_command("one.json --out one --width 30").exit_code == 0
        alone = read_file_bytes("one/1-rim-{time}.ppm") else panic("there's a picture")
        expect read_file_bytes("all/{at + 1}-rim-{time}.ppm") == alone
        pictures.add(alone)
      }
    }

    expect pictures.size == 4
  })
}

// The bow's top is straight ahead, against a cliff so that no star is mistaken for it. Returns the
// saved picture's middle column, from the top down.
fn middle_column(droplet_mm: F64, visibility: F64 = 60.0) -> List<[Int; 3]> {
  cloud = """
    \{"center": [0, 60, 20], "radii": [200, 20, 120], "droplet_mm": {droplet_mm},
    "visibility": {visibility}}
    """
  source = scene_file(
    [moon("23:00", 180.0, 25.0)],
    cliffs: [`{"from": [-900, 200, 0], "to": [900, 210, 900]}`],
    spray: [cloud],
  )
  expect run_scene(source, width: 300).exit_code == 0
  file = read_file_bytes("night/1-footbridge-2300.ppm") else panic("there's a picture")
  pixels = file.strip_prefix("P6\n300 200\n255\n") else panic("there's a header")
  List.filled_by(200, y => {
    at = (y * 300 + 150) * 3
    [Int(pixels[at]), Int(pixels[at + 1]), Int(pixels[at + 2])]
  })
}

// The rows at which red, green and blue are each brightest.
fn peak_rows(column: [[Int; 3]]) -> List<Size> {
  [0, 1, 2].map(channel => column.find_max_by(pixel => pixel[channel]) else panic("there are rows"))
}

test "a saved bow runs from red down to blue, and the one above it the other way" with scenarios {
  set_time_limit(120s)
  with_tool(() => {
    column = middle_column(1.0)
    primary = peak_rows(column)
    expect primary[0] < primary[1] < primary[2] <= primary[0] + 8

    // A row is about 0.3°, and the bows are 9° apart.
    secondary = peak_rows(column[primary[1] - 50..primary[1] - 20])
    expect secondary[2] < secondary[1] < secondary[0]
  })
}

// How many rows around the primary bow are over halfway from the dark band above it to its peak.
fn bright_rows(column: [[Int; 3]]) -> Int {
  greens = column.map(pixel => pixel[1])
  peak = peak_rows(column)[1]
  half = ((greens[peak - 25..peak].min() else panic("there are rows")) + greens[peak]) / 2
  above = greens[..peak].find_last_where(green => green < half) else panic("it has an outside")
  below = greens[peak..].find_where(green => green < half) else panic("it has an inside")
  peak + below - above - 1
}

test "a saved bow is narrow and vivid in large drops, and broad and white in mist" with scenarios {
  set_time_limit(120s)
  with_tool(() => {
    // The timetable gives these widths as 1.1° and 5.2°, and a row is about 0.3°.
    drops = middle_column(1.0)
    mist = middle_column(0.03)
    expect 3 <= bright_rows(drops) <= 5
    expect 15 <= bright_rows(mist) <= 23
    expect drops.any(pixel => pixel[0] > max(pixel[1], pixel[2]) + 30)
    expect mist.all(pixel => pixel[0] < max(pixel[1], pixel[2]) + 10)
  })
}

test "a saved bow shows in spray that's as thick as the falling water" with scenarios {
  set_time_limit(120s)
  with_tool(() => {
    column = middle_column(1.0, visibility: 3.0)
    expect column.any(pixel => pixel[0] > max(pixel[1], pixel[2]) + 10)
  })
}

test "a picture with no bow has spray in it, from two clouds or a sunken one" with scenarios {
  spray = each(
    `
      {"center": [-60, 10, 10], "radii": [20, 20, 30], "droplet_mm": 0.5},
      {"center": [60, 10, 10], "radii": [20, 20, 30], "droplet_mm": 0.5}
      `,
    `{"center": [0, 40, -60], "radii": [40, 20, 90], "droplet_mm": 0.5}`,
  )
  source = scene_file([moon("23:00", 170.0, 60.0)], spray: [spray])
  with_tool(() => {
    // Spray that's too thin to see is aimed at in the same way.
    pictures = [source, source.replace("0.5}", `0.5, "visibility": 1e7}`)].map(file => {
      expect run_scene(file) == at_footbridge("no bow all night", [
        "  23:00  no bow: the moon is too high, so the bow falls below the spray",
      ])
      read_file_bytes("night/1-footbridge-2300.ppm") else panic("there's a picture")
    })

    changes = List.filled_by(pictures[0].size, at => Int(pictures[0][at]) - Int(pictures[1][at]))
    expect changes.count(change => change.abs() > 10) > 30

    expect run_scene(source, "--lens 24").exit_code == 0
    expect read_file_bytes("night/1-footbridge-2300.ppm") == pictures[0]
  })
}
