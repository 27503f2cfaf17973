# Moonbow at the Falls

Predicts where a moonbow will appear in a waterfall's spray. Give it the moon's positions, your
viewpoints, the cliffs and the spray. It writes a timetable of when each viewpoint sees the longest
arc, and preview pictures whose bows take their width and colors from the size of the droplets.

    stet build
    tmp/main examples/falls.json                           # prints the timetable
    tmp/main examples/falls.json --out tmp/night -w 1200   # also saves it, with the pictures

The timetable begins like this:

    1. Footbridge: the longest arc is at 23:00
      Time      Arc  Middle of arc  Center of bow  Radius  Width  mcd/m²
      19:00  no bow: the moon is below the horizon
      20:00  no bow: the spray is in a cliff's shadow
      21:00   74.7°  329.8°  15.7°  300.1° -13.6°   41.5°   0.9°     9.1
      22:00   97.6°  327.3°  15.3°  311.8° -23.3°   41.5°   0.9°    16.0
    * 23:00  113.8°  327.4°  10.4°  325.5° -31.1°   41.5°   0.9°    18.0

The arc is the longest unbroken part of the bow, out of a full circle of 360°. Point your camera at
its middle, which is given as an azimuth and an altitude. The last column is its peak brightness.

The folder gets timetable.txt, and a PPM picture for each entry, such as 1-footbridge-2300.ppm.
Pictures are 900 pixels wide unless `-w` says otherwise (30 to 12,000). The example's take about half
a second each on four cores, but a scene with 200 clouds takes two minutes a picture.

It exits with 2 for a wrong scene or option, and with 3 if it can't write.

## The scene
```json
{
  "moon": [{"time": "23:00", "azimuth": 170, "altitude": 25}],
  "viewpoints": [{"name": "Footbridge", "at": [0, 0, 2]}],
  "cliffs": [{"from": [-100, 80, 0], "to": [100, 120, 60]}],
  "spray": [{"center": [0, 55, 5], "radii": [60, 25, 40], "droplet_mm": 0.5}]
}
```
Points are `[east, north, up]` in meters, and the ground is flat at height 0. Angles are in degrees,
with azimuths clockwise from north.

| List | Fields |
|-|-|
| `moon` | `time`, `azimuth` and `altitude`. `brightness` is optional, from 0 to 2, where a full moon is 1. |
| `viewpoints` | `name`, and `at`, which is where the camera is. It can't be underground or inside a cliff. |
| `cliffs`, which is optional | `from` and `to`, a block's opposite corners. An optional `turn` swings it clockwise about its middle. |
| `spray` | `center` and `radii` of an ellipsoid that thins toward its edge, and `droplet_mm`, the typical diameter, from 0.01 to 6. `visibility` is how many meters you could see through spray as thick as the center's, 60 by default. |

Drops of 0.5 mm or more make a narrow, vivid bow, and mist of 0.05 mm makes a broad white one.
Overlap clouds to mix sizes. For the falling water itself, use a tall, thin cloud with a visibility
of a few meters.

## What's proved
- Each viewpoint and time gets exactly one entry, worked out for that place and that moon. A scene
  that repeats a time or a name is refused. An entry holds either a bow or a reason, by its type.
  Turning the entries into text is only tested, apart from there being one line for each.
- The entry that's chosen as best has the longest arc of the night, and is the first if there's a
  tie. There's no best only if there's no bow.
- Given which points of the bow's circle are bright enough, the arc that's found is unbroken, and no
  other is longer. How bright each point is, is only tested.
- Along a line of sight, no light is gathered from a stretch that was found to be in shadow or
  behind a cliff. Finding those stretches is only tested.
- An entry's center is directly opposite the moon. That the light lies around that center is only
  tested.
- The reason is "the moon is below the horizon" exactly when its altitude is 0 or less.

## What's only tested
- Shadows, against sending a ray to the moon from each point, and the light that's gathered, against
  a walk along the ray in small steps.
- That the bow is a circle around the point opposite the moon, and that the pictures show it there.
- The primary bow's place, width and brightness, which come from Airy's theory. They're within 15% of
  Mie's exact theory (for its place, 10% of its width) in yellow light, for droplets of 0.05, 0.2 and
  0.6 mm. For other sizes, the colors and the secondary bow, the tests check only their known angles,
  order and trends.
- The other five reasons for no bow.

The scene's numbers are checked against their ranges as it's read. Nothing has been compared with a
real photograph, and the sky, rock and white water in the pictures are only there to look plausible.
