// Runs of the command with --plan.
import json
import server/scenarios { CommandResult, read_file, read_file_bytes, run_command, write_file }
import ../main { run_scene, with_legend, with_tool }
import ../minutes
import ../scene
import ../written { banks, east_bank, moon, scene_file, usual_cliff }

test "a plan has a line for each change, as the moon crosses north and fades" with scenarios {
  set_time_limit(120s)
  source = scene_file(
    [moon("23:30", 14.0, 39.0), moon("00:30", 352.0, 47.5, brightness: 0.6)],
    spray: [`{"center": [0, -55, 5], "radii": [60, 25, 40], "droplet_mm": 0.5}`],
  )
  with_tool(() => {
    expect run_scene(source, "--plan") == with_legend("""
      1. Footbridge: the longest arc is at 23:30
        Time      Arc  Middle of arc  Center of bow  Radius  Width  mcd/m²
      * 23:30   68.4°  193.2°   2.4°  194.0° -39.0°   41.5°   1.0°    13.1
        00:05  secondary bow only: too faint: the spray sends back too little moonlight
        00:11  secondary bow only: the moon is too high, so the bow falls below the spray
        00:30  secondary bow only: the moon is too high, so the bow falls below the spray

      Route, with 10 min for each move
        23:30-00:04  Footbridge, up to 68.4°
      """)
  })
}

test "a plan follows a rising moon, and takes the first of two like viewpoints" with scenarios {
  set_time_limit(120s)
  source = scene_file(
    [moon("20:00", 160.0, -2.5), moon("21:30", 175.0, 14.0)],
    [`{"name": "Bench", "at": [0, 0, 1202]}`, `{"name": "Same bench", "at": [0, 0, 1202]}`],
    cliffs: [`{"from": [-300, -120, 1200], "to": [300, -100, 1245]}`],
    spray: [`{"center": [0, 55, 1205], "radii": [60, 25, 40], "droplet_mm": 0.5}`],
    ground: 1200,
  )
  with_tool(() => {
    expect run_scene(source, "--plan --walk 0") == with_legend("""
      1. Bench: the longest arc is at 21:30
        Time      Arc  Middle of arc  Center of bow  Radius  Width  mcd/m²
        20:00  no bow: the moon is below the horizon
        20:14  no bow: too faint: the spray sends back too little moonlight
        20:29  no bow: the spray is in a cliff's shadow
        20:46   14.1°    7.6°  30.8°  347.6°  -6.0°   41.5°   1.0°     1.1
      * 21:30  134.9°  356.2°  27.4°  355.0° -14.0°   41.5°   1.0°     8.0

      2. Same bench: the longest arc is at 21:30
        Time      Arc  Middle of arc  Center of bow  Radius  Width  mcd/m²
        20:00  no bow: the moon is below the horizon
        20:14  no bow: too faint: the spray sends back too little moonlight
        20:29  no bow: the spray is in a cliff's shadow
        20:46   14.1°    7.6°  30.8°  347.6°  -6.0°   41.5°   1.0°     1.1
      * 21:30  134.9°  356.2°  27.4°  355.0° -14.0°   41.5°   1.0°     8.0

      Route, with 0 min for each move
        20:46-21:30  Bench, up to 134.9°
      """)
  })
}

test "a route moves when the other bank is better, and its arrival gets a line" with scenarios {
  set_time_limit(120s)
  source = scene_file(
    [moon("23:00", 150.0, 25.0), moon("00:00", 165.0, 28.0), moon("02:00", 197.0, 28.0)],
    banks,
  )
  with_tool(() => {
    expect run_scene(source, "--plan") == with_legend("""
      1. East bank: the longest arc is at 23:00
        Time      Arc  Middle of arc  Center of bow  Radius  Width  mcd/m²
      * 23:00  125.7°  331.2°  16.4°  330.0° -25.0°   41.5°   1.0°    14.2
        00:00  117.6°  345.0°  13.4°  345.0° -28.0°   41.5°   1.0°    14.7
        02:00   75.1°    1.8°  10.8°   17.0° -28.0°   41.5°   1.0°    11.0

      2. West bank: the longest arc is at 01:59
        Time      Arc  Middle of arc  Center of bow  Radius  Width  mcd/m²
        23:00   58.2°  353.2°   9.8°  330.0° -25.0°   41.5°   1.0°     8.8
        00:00   78.4°  359.2°  11.1°  345.0° -28.0°   41.5°   1.0°    11.3
        01:02  106.3°    5.0°  12.4°    1.5° -28.9°   41.5°   1.0°    13.4
      * 01:59  117.6°   16.6°  13.4°   16.7° -28.0°   41.5°   1.0°    14.8
        02:00  117.6°   16.8°  13.4°   17.0° -28.0°   41.5°   1.0°    14.8

      Route, with 10 min for each move
        23:00-00:51  East bank, up to 125.7°
        01:02-02:00  West bank, up to 117.6°
      """)
  })
}

test "a route stays put when a move takes too long" with scenarios {
  set_time_limit(120s)
  moons = [
    moon("23:00", 150.0, 25.0),
    moon("01:00", 181.0, 29.0),
    moon("03:00", 211.0, 25.0),
    moon("04:00", 224.0, 19.0),
  ]
  source = scene_file(moons, [east_bank, `{"name": "Meadow", "at": [-25, -5, 2]}`])
  with_tool(() => {
    expect run_scene(source, "--plan --walk 300") == with_legend("""
      1. East bank: the longest arc is at 23:00
        Time      Arc  Middle of arc  Center of bow  Radius  Width  mcd/m²
      * 23:00  125.7°  331.2°  16.4°  330.0° -25.0°   41.5°   1.0°    14.2
        01:00  101.7°  355.9°  12.2°    1.0° -29.0°   41.5°   1.0°    13.1
        03:00   56.8°    7.4°   9.5°   31.0° -25.0°   41.5°   1.0°     8.6
        04:00   43.5°   12.6°   8.6°   44.0° -19.0°   41.5°   1.0°     5.6

      2. Meadow: the longest arc is at 02:21
        Time      Arc  Middle of arc  Center of bow  Radius  Width  mcd/m²
        23:00   50.8°  354.1°   9.1°  330.0° -25.0°   41.5°   1.0°     9.7
        01:00   98.3°    5.6°  12.2°    1.0° -29.0°   41.5°   1.0°    13.7
      * 02:21  116.6°   20.8°  14.4°   21.5° -27.0°   41.5°   1.0°    13.5
        03:00   98.9°   21.9°  15.5°   31.0° -25.0°   41.5°   1.0°    12.7
        04:00   73.1°   20.9°  15.7°   44.0° -19.0°   41.5°   1.0°    10.8

      Route, with 300 min for each move
        23:00-04:00  East bank, up to 125.7°
      """)
  })
}

test "a night with no primary arc has no route" with scenarios {
  source = scene_file([moon("23:00", 170.0, -5.0)], cliffs: [usual_cliff])
  with_tool(() => {
    expect run_scene(source, "--plan") == with_legend("""
      1. Footbridge: no bow all night
        Time      Arc  Middle of arc  Center of bow  Radius  Width  mcd/m²
        23:00  no bow: the moon is below the horizon

      No route: no viewpoint has a primary arc
      """)
  })
}

test "a plan saves what it prints, and each line's picture under its own moon" with scenarios {
  set_time_limit(120s)
  source = scene_file([moon("23:55", 170.0, -3.0), moon("00:10", 200.0, 20.0)], banks)
  moons = minutes.fill_in(scene.parse(source).moon)
  with_tool(() => {
    plan_text = run_scene(source, "--plan --walk 1").stdout
    expect read_file("night/timetable.txt") == plan_text

    write_file("all.json", json.encode(scene.Scene { ..scene.parse(source), moon: moons }))
    expect run_command("all.json --out all --width 30").exit_code == 0
    var pictures = 0
    for at, viewpoint in ["1-east-bank", "2-west-bank"] {
      section = plan_text.split_text("\n\n").get(at) else panic("there's a section")
      for position in moons {
        name = "{viewpoint}-{"{position.time}".replace(":", "")}.ppm"
        if section.contains(" {position.time}  ") {
          expect read_file_bytes("night/{name}") is some(file)
            and read_file_bytes("all/{name}") == file
          pictures += 1
        } else {
          expect read_file_bytes("night/{name}") is none
        }
      }
    }

    expect 4 < pictures < 2 * moons.size
  })
}

test "a plan whose neighbors are too far apart exits with 2, and saves nothing" with scenarios {
  (source, problem) = each(
    (
      scene_file(
        [moon("23:00", 150.0, 25.0), moon("01:00", 181.0, 29.0), moon("00:00", 165.0, 28.0)],
        banks,
      ),
      "01:00 and 00:00 are over 120 minutes apart, going forward",
    ),
    (
      scene_file([moon("23:00", 150.0, 25.0), moon("00:00", 265.0, 28.0)], banks),
      "23:00 and 00:00 are over 40° apart",
    ),
  )
  with_tool(() => {
    expect run_scene(source, "--plan")
      == CommandResult { exit_code: 2, stderr: "moonbow: the moon's positions at {problem}\n" }
    expect read_file("night/timetable.txt") is none
    expect run_scene(source).exit_code == 0
  })
}

test "a plan whose night comes around to 24 hours exits with 2" with scenarios {
  times = List.filled_by(12, i => "{(19 + 2 * i) % 24}:00") + ["18:30", "19:10"]
  source = scene_file(times.map(time => moon(time, 170.0, 25.0)))
  with_tool(() => {
    expect run_scene(source, "--plan") == CommandResult {
      exit_code: 2,
      stderr: "moonbow: a plan's night has to be under 24 hours\n",
    }
  })
}

test "--walk is a whole number from 0 to 1440, and needs --plan" with scenarios {
  source = scene_file([moon("23:00", 150.0, 25.0)], banks)
  with_tool(() => {
    for walk in ["-1", "1441", "2.5", "ten"] {
      refused = run_scene(source, "--plan --walk {walk}")
      expect refused.exit_code == 2 and refused.stdout == "" and refused.stderr.contains("--walk")
    }

    for walk in [0, 5, 10] {
      refused = run_command("scene.json --out night --walk {walk}")
      expect refused.exit_code == 2 and refused.stdout == "" and refused.stderr.contains("--plan")
    }

    expect read_file("night/timetable.txt") is none
    expect run_scene(source, "--plan --walk 1440").stdout
      .contains("\nRoute, with 1440 min for each move\n  23:00-23:00  East bank, up to 125.7°\n")
  })
}
