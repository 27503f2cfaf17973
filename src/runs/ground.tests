// Runs of the command on scenes whose ground isn't at 0, or isn't given.
import server/scenarios { CommandResult, read_file, read_file_bytes }
import ../drawn
import ../main { at_footbridge, run_scene, with_tool }
import ../written { scene_file, usual_cliff }

// README.md's scene, with its heights given from sea level.
const from_a_map = scene_file(
  viewpoints: [`{"name": "Footbridge", "at": [0, 0, 1202]}`],
  cliffs: [`{"from": [-100, 80, 1200], "to": [100, 120, 1260]}`],
  spray: [`{"center": [0, 55, 1205], "radii": [60, 25, 40], "droplet_mm": 0.5}`],
  ground: 1200,
)

test "heights from a map give the right arc, with the ground's height" with scenarios {
  with_tool(() => {
    expect run_scene(from_a_map) == at_footbridge("the longest arc is at 23:00", [
      "* 23:00  124.4°  350.7°  16.4°  350.0° -25.0°   41.5°   1.0°    12.8",
    ])
  })
}

test "a scene that doesn't fit its ground exits with 2, and saves nothing" with scenarios {
  sunken = `0.5}, {"center": [0, 55, 1190], "radii": [20, 20, 10], "droplet_mm": 1}`
  (text, replacement, message) = each(
    (
      `"ground": 1200,`,
      "",
      `all of the spray is above height 0, so give the ground's height as "ground"`,
    ),
    ("1202", "1199", `viewpoint "Footbridge" is below the ground`),
    ("0.5}", sunken, "spray[1] is below the ground"),
  )
  with_tool(() => {
    expect run_scene(from_a_map.replace(text, replacement))
      == CommandResult { exit_code: 2, stderr: "moonbow: {message}\n" }
    expect read_file("night/timetable.txt") is none
    expect read_file_bytes("night/1-footbridge-2300.ppm") is none
  })
}

test "all of the spray may hang in the air, if the ground is given" with scenarios {
  hanging = scene_file(
    cliffs: [usual_cliff],
    spray: [`{"center": [0, 55, 22], "radii": [40, 20, 15], "droplet_mm": 0.5}`],
    ground: 0,
  )
  with_tool(() => {
    expect run_scene(hanging) == at_footbridge("the longest arc is at 23:00", [
      "* 23:00   67.4°  353.9°  16.3°  350.0° -25.0°   41.5°   1.0°     9.7",
    ])
  })
}

test "raising or lowering a drawn scene with its ground changes nothing" with scenarios {
  set_time_limit(120s)
  given = drawn.gorge(each(0..40))
  with_tool(() => {
    level = run_scene(drawn.lifted(given, 0.0, gives_ground: true))
    expect level.exit_code == 0
    picture = read_file_bytes("night/1-a-0100.ppm") else panic("there's a picture")
    for lift in [1200.0, -430.7, 9_999_000.3] {
      expect run_scene(drawn.lifted(given, lift, gives_ground: true)) == level
      moved = read_file_bytes("night/1-a-0100.ppm") else panic("there's a picture")
      expect moved.size == picture.size
      for at, byte in moved { expect (Int(byte) - Int(picture[at])).abs() <= 1 }
    }
  })
}

test "a drawn scene that's raised or lowered without its ground gets no timetable" with scenarios {
  set_time_limit(120s)
  given = drawn.gorge(each(0..40))
  with_tool(() => {
    for lift in [50.0, 1200.0, -430.7] {
      refused = run_scene(drawn.lifted(given, lift, gives_ground: false))
      expect refused.exit_code == 2 and refused.stderr.contains("ground")
    }
  })
}
