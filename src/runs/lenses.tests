// Runs of the command with --lens.
import server/scenarios { CommandResult, read_file, read_file_bytes, run_command }
import ../main { at_footbridge, run_scene, with_tool }
import ../written { moon, scene_file, usual_cliff, usual_moon }

fn with_lens_line(run: CommandResult, lens: Int, angles: Str) -> CommandResult {
  CommandResult { stdout: "{run.stdout}The pictures' lens is {lens} mm, and takes in {angles}.\n" }
}

test "a lens gets the last line of the timetable, printed and saved" with scenarios {
  set_time_limit(120s)
  bow_line = "* 23:00  124.4°  350.7°  16.4°  350.0° -25.0°   41.5°   1.0°    12.8"
  (moons, lens, angles, without_lens) = each(
    (
      [usual_moon][..],
      35,
      "54.4° by 37.8°",
      at_footbridge("the longest arc is at 23:00", [bow_line]),
    ),
    (
      [usual_moon, moon("23:30", 170.0, 45.0)][..],
      8,
      "132.1° by 112.6°",
      at_footbridge("the longest arc is at 23:00", [
        bow_line,
        "  23:30  secondary bow only: too faint: the spray sends back too little moonlight",
      ]),
    ),
    (
      [moon("19:00", 100.0, -5.0)][..],
      600,
      "3.4° by 2.3°",
      at_footbridge("no bow all night", ["  19:00  no bow: the moon is below the horizon"]),
    ),
  )
  source = scene_file(moons, cliffs: [usual_cliff])
  with_tool(() => {
    expected = with_lens_line(without_lens, lens, angles)
    expect run_scene(source, "--lens {lens}", width: 60) == expected
    expect read_file("night/timetable.txt") == expected.stdout
  })
}

test "a plan's lens comes after its route and the legend" with scenarios {
  set_time_limit(120s)
  source =
    scene_file([moon("23:50", 170.0, 22.0), moon("00:10", 175.0, 25.0)], cliffs: [usual_cliff])
  without_lens = at_footbridge("the longest arc is at 23:53", [
    "  23:50  130.7°  351.4°  19.4°  350.0° -22.0°   41.5°   1.0°    12.0",
    "* 23:53  131.5°  351.4°  19.0°  350.7° -22.5°   41.5°   1.0°    12.2",
    "  00:10  124.8°  355.3°  16.4°  355.0° -25.0°   41.5°   1.0°    12.8",
    "",
    "Route, with 10 min for each move",
    "  23:50-00:10  Footbridge, up to 131.5°",
  ])
  with_tool(() => {
    expect run_scene(source, "--lens 24 --plan", width: 60)
      == with_lens_line(without_lens, 24, "73.7° by 53.1°")
  })
}

// On a 36 mm sensor, a thing that's w wide and d away covers lens * w / d mm. So this tower covers
// 24 mm, which is 200 of 300 pixels. The speck of spray has the camera look 4° up, at the sky.
test "a tower is as wide in a saved picture as the lens would make it" with scenarios {
  set_time_limit(120s)
  (lens, speck_height) = each((8, 30), (24, 30), (50, 30), (135, 170), (600, 170))
  half = 12.0 * 100.0 / F64(lens)
  tower = """
    \{"from": [{-half}, 100, 0], "to": [{half}, 101, 900]}
    """
  speck = """
    \{"center": [0, 1000, {speck_height}], "radii": [0.01, 0.01, 0.01], "droplet_mm": 1}
    """
  source = scene_file(
    [moon("19:00", 100.0, -5.0)],
    [`{"name": "A", "at": [0, 0, 100]}`],
    cliffs: [tower],
    spray: [speck],
    ground: 0,
  )
  with_tool(() => {
    expect run_scene(source, "--lens {lens} {each("", "--plan")}", width: 300).exit_code == 0
    file = read_file_bytes("night/1-a-1900.ppm") else panic("there's a picture")
    pixels = file.strip_prefix("P6\n300 200\n255\n") else panic("there's a header")

    // The sky's blue is about 50, and the rock's is under 10.
    for x in 0..300 {
      expect (pixels[(100 * 300 + x) * 3 + 2] < 30) == (50 <= x < 250)
    }
  })
}

test "--lens is a whole number from 8 to 600, and needs --out" with scenarios {
  with_tool(() => {
    wrong = ["7", "601", "0", "-50", "50.0", "50mm", "wide", "99999999999999999999", ""]
    commands = wrong.map(lens => "--out night --lens {lens}") + ["--lens 50", "--plan --lens 50"]
    for options in commands {
      refused = run_command("gorge.json {options}")
      expect refused.exit_code == 2 and refused.stdout == "" and refused.stderr.contains("--lens")
    }

    expect read_file("night/timetable.txt") is none
  })
}
