# Reviews

## 2027-01-07, at a708885

### Bugs

**1. Where droplet sizes are mixed, Radius and Width aren't those of the bow.** This is 1 mm drops,
entered as two clouds, in mist:

```json
{"moon": [{"time": "23:00", "azimuth": 180, "altitude": 20}],
 "viewpoints": [{"name": "Footbridge", "at": [0, 0, 2]}],
 "spray": [
   {"center": [0, 55, 5], "radii": [60, 25, 40], "droplet_mm": 1, "visibility": 240},
   {"center": [0, 55, 5], "radii": [60, 25, 40], "droplet_mm": 1, "visibility": 240},
   {"center": [0, 55, 5], "radii": [60, 25, 40], "droplet_mm": 0.05}]}
```

Put one cloud with a visibility of 120 in place of the first two, and it's the very same spray. The
program prints:

                          Arc  Middle of arc  Center of bow  Radius  Width  mcd/m²
    two clouds of drops  138.5°    0.0°  21.7°    0.0° -20.0°   39.7°   3.7°     6.7
    one cloud of drops   138.5°    0.0°  21.7°    0.0° -20.0°   41.7°   1.1°     6.7

Both should have a Radius of 41.7°, and a Width of about 4.3°. The last three columns describe the
arc's brightest point (README.md), and the width is that of the band that's at least half as bright
as the peak (NOTES.md, and its rule 6).
- The first Radius is 2° out. The pictures (`--lens 135`) are both brightest at 41.7°, and the
  line's own middle is 41.7° from its center. It's the same with drops of 1 and 1.5 mm.
- The second Width is a quarter of the real one. In its picture (`--lens 85`), the band that's half
  as bright as the peak, less the background, runs from 37.9° to 42.2°.

Entering one cloud as two halves changed these columns in 19 of 1,059 random scenes.

**2. Without `--lens`, a picture with no bow can have no spray in it.** This is a viewer between two
falls, run with `--out night`:

```json
{"moon": [{"time": "23:00", "azimuth": 170, "altitude": 60}],
 "viewpoints": [{"name": "Footbridge", "at": [0, 0, 2]}],
 "spray": [{"center": [-60, 10, 10], "radii": [20, 20, 30], "droplet_mm": 0.5},
           {"center": [60, 10, 10], "radii": [20, 20, 30], "droplet_mm": 0.5}]}
```

The picture should show some spray, since NOTES.md says "With no bow, it faces the spray". It has
only stars. With one dome of spray, `"center": [0, 40, -60], "radii": [40, 20, 90]`, which stands
30 m high, it has only ground. With `--lens 24`, both face spray. The lens ticket kept these pictures
as they were, to the last pixel, so mending this changes something that it froze.

### For the owner to decide
- **Should a preview cut off an arc that the lens would hold?** README.md admits this, but it gives
  the wrong answer to "will my lens take it in?", and the run doesn't warn of it.
  - README.md's own scene at `--lens 24` has both ends of its arc cut off. A level 24 mm lens holds
    that arc if it's aimed at the horizon, with 3% to spare.
  - It's worse looking down. With the moon at azimuth 180 and altitude 55, the viewer at
    `[0, 0, 70]`, and one cloud with center `[30, 5, 10]`, radii `[30, 40, 30]`, 0.5 mm drops and a
    visibility of 30, `--lens 28` cuts the arc off. A level 32 mm lens would hold it.
- **Should a link to the scene count as overwriting it?** If timetable.txt or a picture's name in
  the folder is a symbolic link to the scene, the run exits with 3 and "access is denied", and not
  with 2. The scene is safe, and nothing is saved.

The limits that an earlier ticket settled (a wrong ground, a bow's edge, fine mist and old pictures)
aren't raised again.

### What else was tried, and held
- About 7,000 random scenes with pictures, half of them with sizes and places at their limits, with
  and without a lens. None panicked, printed a NaN or took over 8 seconds.
- Those 1,059 scenes mirrored, turned half around, enlarged 20 times, moved to map coordinates, and
  with their lists reversed and every block given twice. Each kept its arcs and reasons.
- `--lens` at and past its limits, misspelled, repeated and without `--out`.
- A scene that's cut short, doubled, piped in or has a key twice, and names with control characters
  or in other scripts.
- The scene under an output's name, by a hard link, through a linked folder and as standard input.
  A folder or a pipe under a picture's name, a full standard output, and four runs into one folder.
- A plan of 1,440 minutes and 20 viewpoints (9 seconds). At the usual width, a picture of 100 clouds
  in a row (10 seconds), and one of 1,000 blocks (17 seconds).

## 2027-01-07, a second review, at 0d35448
The code hasn't changed since the review above, so its bugs and questions still stand.

### Bugs

**1. A thin block breaks the arc at some times and not at others, and the star goes to a time when
it's missed.** This is README.md's moon and spray, with a 2 cm pole 25 m away:

```json
{"moon": [{"time": "23:00", "azimuth": 170, "altitude": 25},
          {"time": "23:11", "azimuth": 172.75, "altitude": 25}],
 "viewpoints": [{"name": "Footbridge", "at": [0, 0, 2]}],
 "cliffs": [{"from": [5, 25, 0], "to": [5.02, 25.02, 15]}],
 "spray": [{"center": [0, 55, 5], "radii": [60, 25, 40], "droplet_mm": 0.5}]}
```

The program prints:

      Time      Arc  Middle of arc
      23:00   93.9°  340.2°  15.3°
    * 23:11  124.7°  353.2°  16.4°

The arc at 23:11 should be about 89.8°, and the star should be on 23:00. NOTES.md says "Two stretches
with a gap between them don't add up", and the picture for 23:11 (`--lens 50 -w 1500`) shows the pole
right across the bow. The program itself gives 89.8° with an azimuth of 172.7, or with a 3 cm pole.
An owner might prefer that so thin a thing never broke the arc, but then 23:00 is wrong.

It takes a block that's under about a thousandth as wide as it's far away, so few scenes will have
it. But `--plan` tries every minute, and stars one of those that miss it. With a 20 cm pole at 250 m,
the arc jumped between about 75° and 115° eight times in 20 minutes. README.md says that the circle
is measured at 3,600 points, but its Limits don't warn of this.

### For the owner to decide
- **Should spray that's inside the rock count as hidden by a cliff?** A fall's cloud often overlaps
  its cliff. Take README.md's scene, center the cloud on the wall's face, at `[0, 80, 5]`, and give
  the moon a brightness of 0.1. All the spray that's in the open air is in plain view, and it's too
  faint, but the line says "a cliff hides the spray". That sends me to find another viewpoint, when
  it's more light that I need. A full moon gets the same words for a few minutes as it rises.
  This follows NOTES.md's list of reasons ("if the bow would show without the cliffs"), but hardly
  its rule 4, that the reason is true. Spray under the ground doesn't count in this way. In the
  2,000 scenes below, 18 of the 145 that blamed a hiding cliff needed the spray inside the rock.
- **Are cliffs from a height map meant to work?** The example's spray among a grid of 100 by 100
  blocks, each 6 m wide, takes 206 seconds for one picture at the usual width. So its 33 pictures
  would take about two hours. Its timetable takes 23 seconds. README.md only warns of many clouds.

### What else was tried, and held
- 2,000 random gorges with one size of droplet, against a separate program with its own geometry and
  a copy of the droplets' formulas. They had falls with a visibility down to 20 cm, and viewers on
  ledges, under overhangs and inside the spray. In the 1,983 that were accepted, the arc, the reason
  and "secondary bow only" agreed, to within 5% of the brightness that counts as visible.
- 692 scenes with up to nine sizes of droplet. Dimming the moon never lengthened an arc, and taking
  a block away never shortened one. Cutting a cliff in two changed no line, and adding very thin
  clouds of other sizes moved no arc by over 1°.
- 36 plans of three hours and three viewpoints, on real paths of the moon, with moves of 0 to 45
  minutes. Each line matched listing its minute, and each route's total matched a separate search.
- The radius and width for droplets from 0.01 to 6 mm, and the example's 33 pictures, by eye.
- Scenes with a byte order mark, Windows line ends, another encoding, a million open brackets, odd
  times and numbers, and a name of 100,000 letters.
- Each way of writing an option, and paths with `..`, `/./`, links, wildcards and bytes that aren't
  UTF-8.
