# Moonbow at the Falls

A moonbow is a rainbow made by moonlight. It appears in a waterfall's spray when a bright, low moon is
behind you, on a circle about 42° from the point that's directly opposite the moon. That's the primary
bow, and a fainter secondary bow lies outside it.

This program tells a night photographer where to stand, and when. You describe the moon's positions,
your viewpoints, the cliffs and the spray. It writes a timetable of what each viewpoint sees, and
preview pictures whose bows take their width and colors from the size of the droplets.

## A first timetable
Save this scene as scene.json. It has a cloud of spray 55 m north of a footbridge, in front of a cliff.

```json
{
  "moon": [{"time": "23:00", "azimuth": 170, "altitude": 25}],
  "viewpoints": [{"name": "Footbridge", "at": [0, 0, 2]}],
  "cliffs": [{"from": [-100, 80, 0], "to": [100, 120, 60]}],
  "spray": [{"center": [0, 55, 5], "radii": [60, 25, 40], "droplet_mm": 0.5}]
}
```

Then build the program and run it, from the top of this project:

```sh
stet build
tmp/main scene.json --out tmp/night
```

It prints this timetable, and saves it in tmp/night with a picture, 1-footbridge-2300.ppm. Without
`--out`, it only prints.

```text
1. Footbridge: the longest arc is at 23:00
  Time      Arc  Middle of arc  Center of bow  Radius  Width  mcd/m²
* 23:00  124.4°  350.7°  16.4°  350.0° -25.0°   41.5°   1.0°    12.8

Arc is the longest unbroken part of the bow, out of a full circle of 360°.
Directions are azimuth and altitude. A moonlit sky is about 4 mcd/m².
```

For a whole night with three viewpoints, run `tmp/main examples/falls.json`.

## Writing a scene
Points are `[east, north, up]` in meters. Angles are in degrees, with azimuths clockwise from north.

| List | Fields |
|-|-|
| `moon` | Give a `time`, an `azimuth` and an `altitude`. `brightness` is optional, from 0 to 2, where a full moon is 1. No time may be given twice. |
| `viewpoints` | Give each its own `name`, and `at`, which is where the camera is. It can't be underground or inside a cliff. |
| `cliffs`, which is optional | `from` and `to` are a block's opposite corners. An optional `turn` swings it clockwise about its middle. It may go below the ground. |
| `spray` | A cloud is an ellipsoid with a `center` and `radii`, and thins toward its edge. Its top has to be above the ground. `droplet_mm` is the typical diameter, from 0.01 to 6. `visibility` is how many meters you could see through spray as thick as the center's, 60 by default. |

Drops of 0.5 mm or more make a narrow, vivid bow, and mist of 0.05 mm makes a broad white one.
Overlap clouds to mix sizes. For the falling water itself, use a tall, thin cloud with a visibility
of a few meters.

The ground is flat. If your heights are from a map, give its height too, as in `"ground": 1200`. It's
0 if you leave it out, but then a scene is refused if every cloud's bottom is above 0. Write
`"ground": 0` if the spray really does hang in the air. **A wrong ground isn't noticed otherwise,**
unless it buries a viewpoint or a whole cloud, and it can change the arcs and the best time.

The program exits with 2, and saves nothing, for a wrong scene or option or if it would overwrite the
scene. It exits with 3 if it can't write.

## Reading the timetable
Each viewpoint has a section, with an entry for each time that you listed. The star is on the longest
arc, and a tie goes to the time that's listed first. A time that you didn't list may be better still,
and only `--plan` looks for one.

The arc is the longest unbroken part of the primary bow. Point your camera at its middle. The last
three columns describe its brightest point, with the light of all the clouds added together.

If neither bow is visible, the entry says `no bow:` and why, such as that the spray is in a cliff's
shadow. If only the secondary bow is, it says `secondary bow only:`, and why the primary is missing.
Such a time is never starred. A viewpoint that has nothing better all night is headed
`only the secondary bow shows`.

## Pictures and lenses
`--out` saves timetable.txt, and a PPM picture for each entry. Pictures are 900 pixels wide unless `-w`
says otherwise (30 to 12,000). A run leaves old pictures alone, and their names don't depend on the
lens, so use a fresh folder for each lens and for a scene that you've changed.

A picture faces the primary arc, or else the secondary one, and zooms out to hold it. With no bow, it
faces spray that's above the ground, though a cliff may be in the way.

To see what your own lens would take in, give `--lens` its focal length in mm on a full-frame sensor,
a whole number from 8 to 600. It needs `--out`. With `--lens 50`, the timetable ends with this line:

```text
The pictures' lens is 50 mm, and takes in 39.6° by 27.0°.
```

The camera stays level, and turns to fit the whole arc in if it can. If it can't, it points at the
arc's middle, and the ends are cut off. An arc that would only just fit, with under about 15% to
spare, may be cut off too. So may one that reaches over 60° below you, with more to spare than that.

## Planning the night
`--plan` judges every minute from the first listed time to the last, going forward, through midnight
if need be. So list the moon in the night's order, with neighbors at most 120 minutes and 40° apart,
and keep the night under 24 hours. Otherwise the scene is refused.

Every minute counts for the heading and the star, and a tie goes to the earlier. These get a line,
and with `--out` a picture: each listed time, each minute at which the primary arc appears or ends or
the words change, the starred minute, and the first minute of each stop on the route. The route comes
after the sections. This is the one from `tmp/main examples/falls.json --plan`:

```text
Route, with 10 min for each move
  20:02-22:33  Footbridge, up to 131.0°
  22:44-03:29  East ledge, up to 134.6°
  03:40-05:00  Meadow, up to 38.8°
```

Each stop starts and ends with a primary arc, but may wait through minutes that have none. A move
takes 10 whole minutes, in which you see nothing, unless `--walk` says otherwise (0 to 1440).

The route catches the night's longest arc. Of the routes that do, it has the greatest total, adding
up the primary arc for each minute of each stop. A tie goes to the fewest stops. After that, the
first minute that differs decides: an arc from a lower-numbered viewpoint wins, and any beats none.

## Limits
- Nothing has been compared with a real photograph. The sky, rock and white water in the pictures are
  only there to look plausible.
- A bow counts as visible when it reaches 1 mcd/m², whatever is behind it. So a white bow in fine
  mist can count though it's hard to pick out, and a picture can show a trace of a bow that doesn't
  count.
- A bow's edge doesn't count, only its brightest circle. In mist the edge is degrees wide, so a
  picture can show a clear band where the timetable says that there's no bow.
- The circle is measured at every 0.1°, so a narrower gap, such as a thin shadow or a slit between
  clouds, may be missed. But a block that hides the bow, such as a pole or a wire, breaks the arc
  however thin it is.
- An arc that runs from mist into large drops counts as unbroken, though its radius can jump by 6°.
- The bow comes from Airy's theory, which falls short in mist under 0.03 mm. The bow is about 20% too
  narrow at 0.02 mm and 30% at 0.01 mm, and the band just inside it is too dark and too colorful. The
  secondary bow is 2° too far out at 0.02 mm, and isn't to be trusted below that.
- In a plan, the moon takes the shortest path between two listed positions at a steady pace, and its
  brightness changes steadily. The real path curves, so the moon is off by up to 0.06° if they're 30
  minutes apart, 0.21° at 60 and 0.85° at 120. If your positions allow for the air's bending of
  light, add about half a degree around moonrise and moonset.
- The moon moves about 0.2° a minute, so with hourly positions a change usually comes within a minute
  or two of its line in a plan. It can be much further off, or be missed, where the moon skims the
  edge of a cliff or the bow skims the spray. List more positions around the minutes that matter.
- On four cores, a picture of examples/falls.json takes about a second, and its plan a few seconds,
  which is as long as listing all its minutes would. Time grows at least with the square of the
  number of clouds that overlap. With 50 a picture takes about a minute. With 200 even the timetable
  takes about a minute an entry, or over three for one with no bow.
- Many blocks are slow too, so use fewer, larger ones. Among 10,000, as from a height map, the
  timetable takes seconds an entry, and a picture of the usual width takes several minutes.

## What's proved
`stet prove` proves these for any scene that's accepted, in a run that doesn't crash. They take the
geometry and the light as the program works them out. So they say that the right answer is picked from
the brightness and the gaps that it finds, and not that those are right.

- Each viewpoint and listed time gets exactly one entry, for that place and that moon, with either an
  arc or a reason. Every height is measured from the scene's ground.
- The bow's center is directly opposite the moon.
- No moonlight is gathered from spray that's in a shadow, inside or behind a block, or under the
  ground, for either bow or for a picture.
- The arc is the longest run of visible points that crosses none of the gaps that were found. Its
  brightness is the highest on it, and its Radius is the one that's measured there.
- With the moon up, an entry says "no bow" exactly when no point of either bow is visible. A reason is
  the first in NOTES.md that applies, though telling a high moon from "no spray" is mostly only
  tested. A scene with no cliffs is never told that one is in the way.
- The star is on the viewpoint's longest arc, among the listed times or, in a plan, all the minutes.
- A plan judges every minute as if you had listed its moon, and has a line for just the minutes that
  are named above. Its route can be walked and catches the night's longest arc, and no other such
  route has a greater total.
- What's printed has a line for each entry and each stop, in order and with the right times. A run
  with `--out` that succeeds saves the same timetable, and a picture from each entry's viewpoint and
  moon under a name of its own. No file is saved until every name has been checked not to be the
  scene's.
- With `--lens`, every picture's camera is as wide as that lens, and no entry, star or route changes.

## What's only tested
`stet test --scripts` runs the tests, which cover the rest.

- The geometry and the light are compared, on random scenes, with a slow, plain model that has its own
  geometry but shares the droplets' colors and the moon's light. That covers the brightness (to about
  0.1 mcd/m², or 2%), the gaps, the reasons, Radius, Width and the pictures' pixels. It also covers
  spray in rock dimming nothing.
- The bow's place, width, brightness and colors are compared with Mie's exact theory. In white light,
  from 0.03 to 1 mm, the primary bow's width agrees to 15% and its brightness to 5%.
- The route's ties are compared with trying every route, and the moon's path in a plan with that of a
  moon that circles the pole.
- Other tests cover reading and refusing scenes and options, raising a scene with its ground, the
  numbers and words in each line, the heading of a plan's section that has no star, and where the
  camera faces and what its pictures take in.
