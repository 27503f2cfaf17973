# Moonbow at the Falls

Predicts where a moonbow will appear in a waterfall's spray. Give it the moon's positions, your
viewpoints, the cliffs and the spray. It writes a timetable of when each viewpoint sees the longest
arc, and preview pictures whose bows take their width and colors from the size of the droplets.

    stet build
    tmp/main examples/falls.json                           # prints the timetable
    tmp/main examples/falls.json --out tmp/night -w 1200   # also saves it, with the pictures
    tmp/main examples/falls.json --plan                    # works out every minute, and a route
    tmp/main examples/falls.json --out tmp/50 --lens 50    # previews through a 50 mm lens

The timetable begins like this:

    1. Footbridge: the longest arc is at 23:00
      Time      Arc  Middle of arc  Center of bow  Radius  Width  mcd/m²
      19:00  no bow: the moon is below the horizon
      20:00  no bow: the spray is in a cliff's shadow
      21:00   74.7°  329.8°  15.7°  300.1° -13.6°   41.5°   0.9°     9.1
      22:00   97.6°  327.3°  15.3°  311.8° -23.3°   41.5°   1.0°    15.1
    * 23:00  113.8°  327.4°  10.4°  325.5° -31.1°   41.5°   1.0°    16.9

The arc is the longest unbroken part of the bow, out of a full circle of 360°. Point your camera at
its middle, which is given as an azimuth and an altitude. The last three columns describe its
brightest point, with the light of all the clouds added together.

Those are for the primary bow. Where it has no arc but the fainter bow outside it is visible, the line
says `secondary bow only:`, and then why the primary is missing. Such a time is never starred, and
its picture faces the secondary bow. A viewpoint that has nothing better all night is headed
`only the secondary bow shows`.

The folder gets timetable.txt, and a PPM picture for each entry, such as 1-footbridge-2300.ppm.
A run leaves old pictures alone, so use a fresh folder for a scene that you've changed.
Pictures are 900 pixels wide unless `-w` says otherwise (30 to 12,000). The example's take about a
second each on four cores. Time grows at least with the square of the number of clouds that overlap:
50 take about a minute a picture, and with 200 even the timetable takes about a minute an entry, or
over three for one with no bow.

It exits with 2, and saves nothing, for a wrong scene or option or if it would overwrite the scene.
It exits with 3 if it can't write.

## Choosing a lens
Each picture zooms out to hold its arc, unless you give `--lens` a focal length in mm (a whole number
from 8 to 600). Then every picture takes in, from side to side, what that lens would on a full-frame
sensor, and the timetable ends with a line that says so. It needs `--out`.

    The pictures' lens is 50 mm, and takes in 39.6° by 27.0°.

The camera stays level, and turns to fit the whole arc in if it can. If it can't, it points at the
arc's middle, and the ends are cut off. An arc that would only just fit, with under about 15% to
spare, may be cut off too. So may one that reaches over 60° below you, with more to spare than that.

With or without a lens, a picture with no bow faces spray that's above the ground, though a cliff
may be in the way.

Pictures have the same names whatever the lens, so give each lens a folder of its own.

## Planning the night
`--plan` judges every minute from the first listed time to the last, going forward, through midnight
if need be. So list the moon in the night's order, with neighbors at most 120 minutes and 40° apart,
and keep the night under 24 hours. Otherwise it's refused, and nothing is saved.

Every minute counts for the heading and the star, and a tie goes to the earlier. These get a line,
and with `--out` a picture: each listed time, each minute at which the primary arc appears or ends or
the words change, the starred minute, and the first minute of each stop on the route, which comes
after the sections:

    Route, with 10 min for each move
      20:02-22:33  Footbridge, up to 131.0°
      22:44-03:29  East ledge, up to 134.6°
      03:40-05:00  Meadow, up to 38.8°

Each stop starts and ends with a primary arc, but may wait through minutes that have none. A move
takes 10 whole minutes, in which you see nothing, unless `--walk` says otherwise (0 to 1440).

The route catches the night's longest arc. Of the routes that do, it has the greatest total, adding
up the primary arc for each minute of each stop. A tie goes to the fewest stops. After that, the
first minute that differs decides: an arc from a lower-numbered viewpoint wins, and any beats none.

Without pictures, a plan takes as long as listing all its minutes. The example's takes 3 seconds.

**How far off it can be.** Between two listed positions the moon takes the shortest path across the
sky at a steady pace, and its brightness changes steadily. The real moon's path curves:

| Minutes between listed positions | 30 | 60 | 120 |
|-|-|-|-|
| The most that the moon is off by | 0.06° | 0.21° | 0.85° |

If your positions allow for the air's bending of light, add about half a degree around moonrise and
moonset. The moon moves about 0.2° a minute, so with hourly positions a change usually comes within
a minute or two of its line. It can be much further off, or be missed, where the moon skims the edge
of a cliff or the bow skims the spray. List more positions around the minutes that matter.

## The scene
```json
{
  "moon": [{"time": "23:00", "azimuth": 170, "altitude": 25}],
  "viewpoints": [{"name": "Footbridge", "at": [0, 0, 2]}],
  "cliffs": [{"from": [-100, 80, 0], "to": [100, 120, 60]}],
  "spray": [{"center": [0, 55, 5], "radii": [60, 25, 40], "droplet_mm": 0.5}]
}
```
Points are `[east, north, up]` in meters. Angles are in degrees, with azimuths clockwise from north.

The ground is flat. If your heights are from a map, give its height too, as in `"ground": 1200`. It's
0 if you leave it out, but then a scene is refused if every cloud's bottom is above 0. Write
`"ground": 0` if the spray really does hang in the air. **A wrong ground isn't noticed otherwise,**
unless it buries a viewpoint or a whole cloud, and it can change the arcs and the best time.

| List | Fields |
|-|-|
| `moon` | `time`, `azimuth` and `altitude`. `brightness` is optional, from 0 to 2, where a full moon is 1. |
| `viewpoints` | `name`, and `at`, which is where the camera is. It can't be underground or inside a cliff. |
| `cliffs`, which is optional | `from` and `to`, a block's opposite corners. An optional `turn` swings it clockwise about its middle. It may go below the ground. |
| `spray` | `center` and `radii` of an ellipsoid that thins toward its edge, and `droplet_mm`, the typical diameter, from 0.01 to 6. `visibility` is how many meters you could see through spray as thick as the center's, 60 by default. Its top has to be above the ground. |

Drops of 0.5 mm or more make a narrow, vivid bow, and mist of 0.05 mm makes a broad white one.
Overlap clouds to mix sizes. For the falling water itself, use a tall, thin cloud with a visibility
of a few meters.

## Limits
- Many blocks are slow, since every ray is tried against every one. Among 10,000, as from a height
  map, a picture only 300 pixels wide takes over half a minute on four cores, and one of the usual
  width takes several minutes. The timetable takes seconds an entry. Use fewer, larger blocks.
- A bow counts as visible when it reaches 1 mcd/m², whatever is behind it. So a white bow in fine
  mist can count though it's hard to pick out, and a picture can show a trace of a bow that doesn't
  count.
- A bow's edge doesn't count, only its brightest circle. In mist the edge is degrees wide, so a
  picture can show a clear band where the timetable says that there's no bow.
- A block that hides the bow where it crosses it, such as a pole or a wire, breaks the arc however
  thin it is. Other gaps of under 0.1°, such as a thin shadow or a slit between clouds, may be
  missed.
- An arc that runs from mist into large drops counts as unbroken, though its radius can jump by 6°.
- Airy's theory is used for every size of droplet, but falls short in mist under 0.03 mm. The bow is
  about 20% too narrow at 0.02 mm and 30% at 0.01 mm, and the band just inside it is too dark and too
  colorful. The secondary bow is 2° too far out at 0.02 mm, and isn't to be trusted below that.

## What's proved
Each rule holds for any scene that's accepted, in a run that doesn't crash. The proofs leave out
three things, which are only tested:
- **Reading** the scene file and the options, and refusing wrong ones, except as said below.
- **The geometry and the light:** the shapes of blocks, shadows and clouds, where each bow's circle
  lies, how bright each point of it is, and where a block makes a gap between two points. So the
  rules about arcs and reasons say that the right answer is picked from the brightness and the gaps
  that the program works out, and not that these are right.
- **What a picture shows,** including where its camera faces.

The rules:
- **Entries.** Each viewpoint and listed time gets exactly one, worked out for that place and that
  moon. It has either an arc or a reason. A scene that repeats a time or a name is refused.
- **The ground.** Every viewpoint, block and cloud is placed by its height above the scene's ground.
  That raising a scene with its ground changes nothing is only tested.
- **Shadows.** Every block hides what's behind it, and casts a shadow under that entry's moon. No
  moonlight is gathered from spray that's in a shadow, behind a block or under the ground, for
  either bow or for a picture's ray. Gathering from a cloud skips no other part of it.
- **The arc.** The primary bow's circle is measured at 3,600 points. With the moon up, there's an arc
  exactly when one of them reaches 1 mcd/m². The arc is the longest run of such points that crosses
  none of the gaps that were found, and its brightness is the highest on it. Its Radius is the one
  that's measured at a point that's that bright, and its middle has the one that's measured halfway
  along. Finding the gaps, and the Width column, are only tested.
- **"No bow"** is said, with the moon up, exactly when no point of either bow reaches 1 mcd/m².
- **The center** that an entry gives is directly opposite the moon.
- **The reason** is "the moon is below the horizon" exactly when its altitude is 0 or less.
  Otherwise it's the first in NOTES.md that applies. A scene with no cliffs is never told that one is
  in the way, and the moon is never called too high while any of a primary bow's circle is above the
  horizon. The rest of telling a high moon from "no spray" is only tested.
- **Spray inside a block** doesn't count as lying on the bow's circle, and no light is gathered from
  it in deciding whether a cliff is to blame. That it dims nothing there is only tested.
- **The best time** for a viewpoint has the longest arc of the listed times, and a tie goes to the
  one listed first. There's a best time whenever one of them has a primary arc. Without `--plan`, a
  time between them may have a longer arc.
- **A plan's night** has every minute from the first listed time to the last, once each and in order,
  and each listed time keeps its moon. The night is refused exactly when two neighbors are over 120
  minutes or 40° apart, or it reaches 24 hours. Measuring that angle, and the moon's place and
  brightness between two listed positions, are only tested.
- **A plan's sections** have a line for just the minutes that "Planning the night" names. Each is the
  entry that you'd get by listing that minute's moon. The star is on the longest arc of all the
  minutes, and the earliest if there's a tie. Where there's no star, it's only tested that the
  heading is true of the minutes that have no line.
- **The route** can be walked, catches the night's longest arc, and no other such route has a greater
  total. There's a route exactly when there's a primary arc. How ties are broken is only tested.
- **What's printed** is that scene's timetable: a section for each viewpoint, a line for each entry,
  and a line for each stop of a route, all in order and with the right times. A heading names the
  best time, and only that line has a star. It says "no bow all night" only if every entry says "no
  bow". The rest of each line is only tested: its numbers, the direction of the arc's middle, a
  reason's wording and a stop's name.
- **What's saved** by a run with `--out` that succeeds is the same timetable, and a picture for each
  entry. The drawing of each picture starts from that entry's viewpoint and moon. Different
  viewpoints or times never share a file name. No file is saved until every name has been checked not
  to be the scene's. That the folder and the width are the ones you asked for is only tested.
- **With `--lens`,** every picture's camera is as wide as that lens on a 36 mm sensor, whatever there
  is to see. The entries, stars and route are those of a run without it, and the timetable only gains
  the lens's line at its end. That the pixels span the camera's width, and what that line says, are
  only tested.

## What's only tested
- The arc and the reason, on 160 random scenes that have every reason among them, against a plain
  model with its own geometry, which walks each ray in small steps. They agree to about 0.1 mcd/m².
  The model takes the droplets' colors and the moon's light from the program.
- The same in 100 scenes whose clouds are partly in rock. In the 160, a wide block for a floor gives
  the arc and the reason that ground does, and a cloud that's wholly in a block changes no reason.
- Radius and Width against that model, to 0.06°, in those scenes and 80 with mixed sizes. In 40 of
  them, entering any cloud as two halves changes neither.
- That a scrap of wire between two points breaks the arc just when that model finds it dark there,
  and that no arc gets past a thin pole in 60 scenes with mixed sizes.
- The brightness around the bow against that model, to 2% plus 0.05 mcd/m², in 100 scenes with
  narrow falls in wide banks of spray and 40 with eight sizes of droplet (both bows). In 400 more of
  the first kind, tried once, 7 points of 24,400 were further off, by about 0.2 mcd/m² at most.
- That "no bow" and "secondary bow only" agree with that model, in the 160 scenes and again
  under a high moon, where the picture has to hold the secondary bow's longest arc.
- That 40 of the 160 keep their timetables and pictures when they're raised or lowered with their
  ground, by up to 9,999 km, and are refused when they're raised 50 m or 1,200 m, or lowered 430 m,
  without it.
- Shadows, against sending a ray to the moon from each point, and along the seams between blocks.
- Which viewpoints are buried, at every face, edge and corner of stacked blocks.
- The numbers in each line, by reading generated timetables back.
- Every pixel of 40 random scenes, against that model. In 100 more, each with one size of droplet,
  the picture has a visible bow along its entry's arc, and none on that circle if the entry has none.
  A picture can still show the edge of a broad bow there (see Limits). Where sizes are mixed, it has
  all the light that its entry promises, and thick spray doesn't wash the bow out.
- That the middle that's printed is in the picture, lit, and on the circle that the model finds
  brightest there, in 100 scenes with eight sizes of droplet.
- Both angles of every lens from 8 to 600 mm, the width of a tower in saved pictures through five of
  them, and every pixel of 6 random scenes through three.
- That a lens never cuts off the middle of either bow's arc, faces the spray if there's no bow, and
  holds a whole primary arc when a search of other aims says that it could, within the limits above.
- That a picture with no bow looks through spray, with and without a lens, in 200 scenes of clouds.
- The route, ties and all, against trying every route: in every night of two viewpoints, four minutes
  and arcs of 0 to 2, and in 2,000 random ones.
- A plan's text in 24 random nights, and its pictures in one, against listing every minute.
- The moon's path between listed positions, and how far it is from a moon that circles the pole.
- That a plan of 1,440 minutes takes about as long as listing them, and that one that's refused saves
  nothing.
- That mixing 60 sizes of droplet takes only a few times as long as having one.
- The order of the colors in both bows of a saved picture, and its width in mist and in large drops.
- The bow's place, width, brightness and colors, which come from Airy's theory, against Mie's exact
  theory:

  | Droplets tried, in mm | Light | Place, as a share of the width | Width | Brightness | Colors |
  |-|-|-|-|-|-|
  | 0.01, 0.02 | white | 10% | 30% | 10% | only at the peak |
  | 0.03, 0.05, 0.1, 0.3, 1 | white | 5% | 15% | 5% | across the width |
  | 0.05, 0.2, 0.6 | yellow | 10% | 15% | 15% | |
  | 6 | blue, green, red | 10% | 15% | 15% | |
  | 0.1, 0.3, 1 (the secondary bow) | white | 25% of the primary's | | 10% | where each peaks |
  | 0.03, 0.1, 1 (the secondary's brightest circle) | white | 30% of the primary's | | 15% | |

## What's checked as it runs
The scene's numbers are checked against their ranges as it's read, and each file is checked not to be
the scene before it's saved.

Nothing has been compared with a real photograph, and the sky, rock and white water in the pictures
are only there to look plausible.
