// What the command prints for an entry: its arc and its numbers, or its reason.
import server/scenarios
import ../main { at_footbridge, run_scene, with_legend, with_tool }
import ../written { footbridge, moon, scene_file, usual_cliff, usual_cloud, usual_moon }

test "times stay in the order that they're listed, and the first of two like arcs is starred"
    with scenarios {
  moons = [moon("3:00", 0.0, 25.0), moon("01:30", 170.0, 25.0), moon("22:00", 170.0, 25.0)]
  with_tool(() => {
    expect run_scene(scene_file(moons)) == at_footbridge("the longest arc is at 01:30", [
      "  03:00  no bow: no spray lies where the bow would be",
      "* 01:30  124.4°  350.7°  16.4°  350.0° -25.0°   41.5°   1.0°    12.8",
      "  22:00  124.4°  350.7°  16.4°  350.0° -25.0°   41.5°   1.0°    12.8",
    ])
  })
}

test "a secondary bow that's bright enough is mentioned, but not starred" with scenarios {
  moons = [
    moon("23:00", 180.0, 42.0),
    moon("00:00", 180.0, 47.0),
    moon("01:00", 180.0, 60.0),
    moon("02:00", 180.0, 47.0, brightness: 0.25),
  ]
  source = scene_file(moons, cliffs: [usual_cliff])
  with_tool(() => {
    expect run_scene(source) == at_footbridge("the longest arc is at 23:00", [
      "* 23:00   47.3°    0.0°  -0.6°    0.0° -42.0°   41.5°   1.0°    13.0",
      "  00:00  secondary bow only: the moon is too high, so the bow falls below the spray",
      "  01:00  no bow: the moon is too high, so the bow falls below the spray",
      "  02:00  no bow: the moon is too high, so the bow falls below the spray",
    ])
  })
}

test "a night may have only the secondary bow, until that's in shadow" with scenarios {
  source = scene_file([moon("23:00", 150.0, 47.0), moon("01:00", 210.0, 47.0)], cliffs: [
    usual_cliff,
    `{"from": [-200, -30, 0], "to": [10, -10, 200]}`,
  ])
  with_tool(() => {
    expect run_scene(source) == at_footbridge("only the secondary bow shows", [
      "  23:00  secondary bow only: the moon is too high, so the bow falls below the spray",
      "  01:00  no bow: the moon is too high, so the bow falls below the spray",
    ])
  })
}

test "a fence can hide the primary bow, and leave the secondary" with scenarios {
  fence = `{"from": [-50, 5, 0], "to": [50, 6, 3.5]}`
  source = scene_file([moon("23:00", 180.0, 30.0)], cliffs: [fence])
  with_tool(() => {
    expect run_scene(source) == at_footbridge("only the secondary bow shows", [
      "  23:00  secondary bow only: a cliff hides the spray",
    ])
  })
}

test "a cliff isn't blamed for the spray that's inside it, but is for what it hides"
    with scenarios {
  source = scene_file(
    [moon("23:00", 170.0, 25.0, brightness: 0.1), moon("00:00", 185.0, 26.0)],
    [footbridge, `{"name": "Behind the boulder", "at": [20, 0, 2]}`],
    cliffs: [usual_cliff, `{"from": [14, 2, 0], "to": [26, 4, 6]}`],
    spray: [`{"center": [0, 80, 5], "radii": [60, 25, 40], "droplet_mm": 0.5}`],
  )
  with_tool(() => {
    expect run_scene(source) == with_legend("""
      1. Footbridge: the longest arc is at 00:00
        Time      Arc  Middle of arc  Center of bow  Radius  Width  mcd/m²
        23:00  no bow: too faint: the spray sends back too little moonlight
      * 00:00  106.3°    0.8°  15.2°    5.0° -26.0°   41.5°   1.0°     8.4

      2. Behind the boulder: no bow all night
        Time      Arc  Middle of arc  Center of bow  Radius  Width  mcd/m²
        23:00  no bow: too faint: the spray sends back too little moonlight
        00:00  no bow: a cliff hides the spray
      """)
  })
}

test "a cliff that's full of thick spray is still blamed for what it hides" with scenarios {
  source = scene_file(
    [moon("23:00", 180.0, 25.0)],
    cliffs: [`{"from": [-300, 20, 0], "to": [300, 38, 30]}`],
    spray: [
      `{"center": [0, 29, 0], "radii": [290, 8, 29], "droplet_mm": 0.5, "visibility": 0.1}`,
      `{"center": [0, 60, 0], "radii": [60, 15, 25], "droplet_mm": 0.5}`,
    ],
  )
  with_tool(() => {
    expect run_scene(source)
      == at_footbridge("no bow all night", ["  23:00  no bow: a cliff hides the spray"])
  })
}

test "a high moon is too high over a valley floor that's a block" with scenarios {
  source = scene_file(
    [usual_moon, moon("01:00", 180.0, 60.0)],
    [`{"name": "Footbridge", "at": [0, 0, 32]}`],
    cliffs: [`{"from": [-300, -200, 0], "to": [300, 300, 30]}`],
    spray: [`{"center": [0, 55, 35], "radii": [60, 25, 40], "droplet_mm": 0.5}`],
  )
  with_tool(() => {
    expect run_scene(source) == at_footbridge("the longest arc is at 23:00", [
      "* 23:00  124.4°  350.7°  16.4°  350.0° -25.0°   41.5°   1.0°    12.8",
      "  01:00  no bow: the moon is too high, so the bow falls below the spray",
    ])
  })
}

test "the middle of a mist bow is on it, though its ends are in large drops" with scenarios {
  source = scene_file([moon("23:00", 180.0, 20.0)], spray: [
    `{"center": [0, 55, 5], "radii": [45, 25, 45], "droplet_mm": 0.02}`,
    `{"center": [-35, 50, 0], "radii": [20, 20, 22], "droplet_mm": 1, "visibility": 30}`,
    `{"center": [35, 50, 0], "radii": [20, 20, 22], "droplet_mm": 1, "visibility": 30}`,
  ])
  with_tool(() => {
    expect run_scene(source) == at_footbridge("the longest arc is at 23:00", [
      "* 23:00  140.1°    0.0°  17.8°    0.0° -20.0°   41.7°   1.1°    12.8",
    ])
  })
}

// The usual cloud's shape, filled with other spray.
fn filled_with(droplet_mm: F64, visibility: Int) -> Text {
  usual_cloud.replace("0.5}", "{droplet_mm}, \"visibility\": {visibility}}")
}

test "drops in mist have one radius and width, as one cloud or as two" with scenarios {
  drops = each([filled_with(1.0, 120)][..], [filled_with(1.0, 240), filled_with(1.0, 240)][..])
  source = scene_file([moon("23:00", 180.0, 20.0)], spray: drops + [filled_with(0.05, 60)])
  with_tool(() => {
    expect run_scene(source) == at_footbridge("the longest arc is at 23:00", [
      "* 23:00  138.5°    0.0°  21.7°    0.0° -20.0°   41.7°   4.1°     6.7",
    ])
  })
}

test "a few large drops widen a mist bow" with scenarios {
  spray = [filled_with(1.0, 200), filled_with(0.03, 40)]
  source = scene_file([moon("23:00", 180.0, 20.0)], spray: spray)
  with_tool(() => {
    expect run_scene(source) == at_footbridge("the longest arc is at 23:00", [
      "* 23:00  137.9°    0.0°  18.8°    0.0° -20.0°   38.8°   5.7°     5.8",
    ])
  })
}

test "a turned block cuts the arc short, for a viewer who is behind it" with scenarios {
  source = scene_file(
    [moon("23:00", 180.0, 25.0)],
    [footbridge, `{"name": "Path", "at": [-14, 0, 2]}`],
    cliffs: [`{"from": [4, 12, 0], "to": [6, 28, 20], "turn": 60}`],
  )
  with_tool(() => {
    expect run_scene(source) == with_legend("""
      1. Footbridge: the longest arc is at 23:00
        Time      Arc  Middle of arc  Center of bow  Radius  Width  mcd/m²
      * 23:00   50.5°  336.1°   9.3°    0.0° -25.0°   41.5°   1.0°    12.7

      2. Path: the longest arc is at 23:00
        Time      Arc  Middle of arc  Center of bow  Radius  Width  mcd/m²
      * 23:00  120.3°  359.0°  16.4°    0.0° -25.0°   41.5°   1.0°    13.1
      """)
  })
}

test "a full circle is 360°, and one that a wire breaks is 359.9°" with scenarios {
  source = scene_file(
    [moon("00:00", 180.0, 85.0)],
    [`{"name": "Balloon", "at": [0, 0, 80]}`, `{"name": "Cable car", "at": [300, 0, 80]}`],
    cliffs: [`{"from": [300, 1, 60], "to": [350, 1.001, 60.001]}`],
    spray: [
      `{"center": [-10, 0, 10], "radii": [140, 140, 20], "droplet_mm": 1}`,
      `{"center": [290, 0, 10], "radii": [140, 140, 20], "droplet_mm": 1}`,
    ],
  )
  with_tool(() => {
    expect run_scene(source) == with_legend("""
      1. Balloon: the longest arc is at 00:00
        Time      Arc  Middle of arc  Center of bow  Radius  Width  mcd/m²
      * 00:00  360.0°  179.9° -53.3°    0.0° -85.0°   41.7°   1.1°    16.0

      2. Cable car: the longest arc is at 00:00
        Time      Arc  Middle of arc  Center of bow  Radius  Width  mcd/m²
      * 00:00  359.9°  278.0° -47.9°    0.0° -85.0°   41.7°   1.1°    16.0
      """)
  })
}

const minutes_apart = [usual_moon, moon("23:11", 172.75, 25.0)]

test "a thin pole breaks the arc at every time" with scenarios {
  source = scene_file(minutes_apart, cliffs: [`{"from": [5, 25, 0], "to": [5.02, 25.02, 15]}`])
  with_tool(() => {
    expect run_scene(source) == at_footbridge("the longest arc is at 23:00", [
      "* 23:00   93.9°  340.2°  15.3°  350.0° -25.0°   41.5°   1.0°    12.8",
      "  23:11   89.8°  341.3°  14.9°  352.8° -25.0°   41.5°   1.0°    12.8",
    ])
  })
}

test "a pole that's behind the spray, or stops short of the bow, breaks nothing" with scenarios {
  source = scene_file(minutes_apart, cliffs: [
    `{"from": [5, 25, 0], "to": [5.002, 25.002, 5]}`,
    `{"from": [15, 85, 0], "to": [15.002, 85.002, 60]}`,
  ])
  with_tool(() => {
    expect run_scene(source) == at_footbridge("the longest arc is at 23:11", [
      "  23:00  124.4°  350.7°  16.4°  350.0° -25.0°   41.5°   1.0°    12.8",
      "* 23:11  124.7°  353.2°  16.4°  352.8° -25.0°   41.5°   1.0°    12.8",
    ])
  })
}

test "in a plan, a thin pole breaks the arc at every minute" with scenarios {
  source = scene_file(
    [moon("23:00", 178.0, 25.0), moon("23:10", 180.5, 25.0)],
    cliffs: [`{"from": [-11, 25, 0], "to": [-10.998, 25.002, 15]}`],
    spray: [
      `{"center": [-26, 55, 5], "radii": [24, 25, 30], "droplet_mm": 0.5}`,
      `{"center": [28, 55, 5], "radii": [15, 25, 22], "droplet_mm": 0.5}`,
    ],
  )
  with_tool(() => {
    expect run_scene(source, "--plan") == at_footbridge("the longest arc is at 23:10", [
      "  23:00   35.0°   26.2°   6.1°  358.0° -25.0°   41.5°   1.0°    12.3",
      "* 23:10   38.2°   27.9°   6.7°    0.5° -25.0°   41.5°   1.0°    12.5",
      "",
      "Route, with 10 min for each move",
      "  23:00-23:10  Footbridge, up to 38.2°",
    ])
  })
}
