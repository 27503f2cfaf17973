// These tests run the real main on a simulated machine, to see what it prints, saves and refuses.
// Those in runs/ do the same for one subject each, with the helpers that are here.
import server/scenarios { CommandResult, read_file, read_file_bytes, run_command, write_file }
import ./written { banks, moon, scene_file, usual_cliff }

// Spray lies north of the bridge, and a wall to the west shades it at the end of the night. The
// camp is behind that wall.
const gorge = `
  {
    "moon": [
      {"time": "19:00", "azimuth": 100, "altitude": -5},
      {"time": "22:00", "azimuth": 150, "altitude": 20},
      {"time": "00:00", "azimuth": 180, "altitude": 50},
      {"time": "01:00", "azimuth": 200, "altitude": 35},
      {"time": "04:00", "azimuth": 240, "altitude": 15}
    ],
    "viewpoints": [{"name": "Old Bridge", "at": [0, 0, 2]}, {"name": "Camp", "at": [-90, 0, 2]}],
    "cliffs": [{"from": [-80, -100, 0], "to": [-70, 200, 100]}],
    "spray": [{"center": [0, 60, 10], "radii": [60, 20, 40], "droplet_mm": 0.5}]
  }
  `

const gorge_timetable: Str = embed "../test/gorge_timetable.txt"

pub fn with_tool(commands: fn()) {
  bad = gorge.replace("0.5", "9")
  scenarios.run(main, autostart: false, files: [("gorge.json", gorge), ("bad.json", bad)], commands)
}

// Runs the command on this scene, and saves pictures in night/.
pub fn run_scene(source: Str, options: Str = "", width: Int = 30) -> CommandResult {
  write_file("scene.json", source)
  run_command("scene.json --out night --width {width} {options}")
}

// A run that prints this, and then the legend.
pub fn with_legend(body: Str) -> CommandResult {
  stdout = """
    {body}

    Arc is the longest unbroken part of the bow, out of a full circle of 360°.
    Directions are azimuth and altitude. A moonlit sky is about 4 mcd/m².

    """
  CommandResult { stdout }
}

// What's printed for a scene whose one viewpoint is the footbridge.
pub fn at_footbridge(heading: Str, lines: [Str]) -> CommandResult {
  with_legend("""
    1. Footbridge: {heading}
      Time      Arc  Middle of arc  Center of bow  Radius  Width  mcd/m²
    {lines.join("\n")}
    """)
}

test "the timetable has a line for each viewpoint and time" with scenarios {
  with_tool(() => {
    expect run_command("gorge.json") == CommandResult { stdout: gorge_timetable }
  })
}

test "a scene that's missing or wrong exits with 2" with scenarios {
  with_tool(() => {
    expect run_command("x")
      == CommandResult { exit_code: 2, stderr: "moonbow: \"x\": no such file or folder\n" }
    expect run_command("bad.json") == CommandResult {
      exit_code: 2,
      stderr: "moonbow: \"spray[0].droplet_mm\": must be 0.01 to 6\n",
    }
  })
}

test "a viewpoint that's inside a cliff exits with 2" with scenarios {
  source = scene_file(viewpoints: [`{"name": "Cave", "at": [0, 100, 2]}`], cliffs: [usual_cliff])
  with_tool(() => {
    expect run_scene(source)
      == CommandResult { exit_code: 2, stderr: "moonbow: viewpoint \"Cave\" is inside cliffs[0]\n" }
  })
}

test "the folder gets the timetable, and a picture for each entry" with scenarios {
  with_tool(() => {
    expect run_command("gorge.json --out night --width 30")
      == CommandResult { stdout: gorge_timetable }
    expect read_file("night/timetable.txt") == gorge_timetable
    for viewpoint in ["1-old-bridge", "2-camp"] {
      for time in ["1900", "2200", "0000", "0100", "0400"] {
        expect read_file_bytes("night/{viewpoint}-{time}.ppm") is some(file)
          and file.starts_with("P6\n30 20\n")
      }
    }
  })
}

test "a second run replaces its own files, and leaves others alone" with scenarios {
  with_tool(() => {
    expect run_command("gorge.json --out . --width 30").exit_code == 0
    write_file("timetable.txt", "stale")
    write_file("3-meadow-2200.ppm", "from an earlier scene")
    expect run_command("gorge.json --out . --width 33").exit_code == 0
    expect read_file("timetable.txt") == gorge_timetable
    expect read_file_bytes("2-camp-2200.ppm") is some(file) and file.starts_with("P6\n33 22\n")
    expect read_file("3-meadow-2200.ppm") == "from an earlier scene"
  })
}

test "a folder that can't be made exits with 3" with scenarios {
  with_tool(() => {
    expect run_command("gorge.json --out bad.json").exit_code == 3
  })
}

test "the scene can't be its own folder" with scenarios {
  with_tool(() => {
    write_file("scene.json", scene_file())
    refused = run_command("scene.json --out scene.json -w 60")
    expect refused.exit_code == 3
      and refused.stdout == ""
      and refused.stderr.starts_with("moonbow: ")
    expect read_file("scene.json") == scene_file()
  })
}

test "a run that would overwrite the scene saves nothing, with or without --plan" with scenarios {
  source = scene_file([moon("23:00", 150.0, 25.0), moon("23:02", 151.0, 25.0)], banks)
  name = each("timetable.txt", "2-west-bank-2302.ppm")
  options = each("", "--plan")
  with_tool(() => {
    write_file(name, source)
    expect run_command("{name} {options} --out . --width 30")
      == CommandResult { exit_code: 2, stderr: "moonbow: {name} would overwrite the scene\n" }
    expect read_file(name) == source
    expect read_file_bytes("1-east-bank-2300.ppm") is none
    expect name == "timetable.txt" or read_file("timetable.txt") is none
  })
}

test "a scene under a picture's name leaves the folder's timetable as it was" with scenarios {
  source = scene_file(cliffs: [usual_cliff])
  with_tool(() => {
    write_file("night/1-footbridge-2300.ppm", source)
    write_file("night/timetable.txt", source)
    expect run_command("night/1-footbridge-2300.ppm --out night -w 60") == CommandResult {
      exit_code: 2,
      stderr: "moonbow: 1-footbridge-2300.ppm would overwrite the scene\n",
    }

    expect run_command("night/timetable.txt") == at_footbridge("the longest arc is at 23:00", [
      "* 23:00  124.4°  350.7°  16.4°  350.0° -25.0°   41.5°   1.0°    12.8",
    ])
  })
}
