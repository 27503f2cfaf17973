# Notes

## Rules that must always hold
1. Spray in a cliff's shadow adds nothing to either bow.
2. The bow is always centered directly opposite the moon.
3. Each viewpoint and listed time gets exactly one timetable entry. With `--plan`, no other minute
   gets more than one.
4. An entry with no primary arc gives the reason, and the reason is true. So a cliff is never blamed
   for spray that's inside rock.
5. No time has a longer arc than the one that I'm told to come for. With `--plan` that goes for every
   minute, and a minute's entry is what I'd get by listing its moon myself.
6. The bow has the radius, width and colors that all my droplets together would really give, within
   README.md's limits.
7. The preview shows the bow where the timetable says it is, and the middle of the arc lies on it.
8. Raising or lowering the whole scene together with its ground changes no entry, beyond rounding.
9. An entry says "no bow" only when neither bow is visible.
10. No arc runs behind a block that hides it.
11. I can walk the route, it catches the night's longest arc, and no other such route has a greater
    total.
12. With `--lens`, every picture takes in exactly what that lens would.
13. The lens changes no entry, star or route.

## Other rules

### The scene
- A scene needs at least one time and one viewpoint. An unknown field is refused.
- Coordinates, and the ground, are within 10,000 km of 0. Radii and visibility run from 1 cm to
  10,000 km.
- A viewpoint may be on a cliff's surface, unless the ground or another block covers it there.
- Blocks that are under a micrometer apart count as touching, and let no light between them.
- The part of a cloud that's below the ground isn't seen. A cloud whose top is under a micrometer
  above the ground counts as at it, and is refused. One that's wholly inside blocks is accepted.
- Times stay in the order that they're listed.

### The light
- Shadows have sharp edges. Spray in shadow still dims what's behind it, and is lit by the sky.
- A low moon is dimmed by the air, but not reddened.
- Within a cloud, droplets vary by about 15% around the size that's given.
- Where sizes are mixed, each point of the bow is measured at the radius of each cloud whose own bow
  is lit there, and the brightest counts. Another cloud adds the light that it sends from that same
  direction, up to the brightness of its own bow at that point. If over three radii are lit at a
  point, only that of the brightest cloud and the two likeliest others are measured.
- The secondary bow is measured as the primary is, on its own brightest circle, with the same
  shadows, cliffs, ground and mixing of sizes.

### The arc
- A block that stands across the bow leaves the arc whole if the spray in front of it is bright
  enough to count. A full circle that's broken once is at most 359.9°.
- Where sizes are mixed, an arc can pass a block on another size's circle, if the block doesn't cross
  that one, and it's bright enough without the glow of the bows that are cut.
- The middle of the arc is halfway around it, at the radius that's measured at that point. If it
  falls between two points, it has the radius of the one nearer the arc's start, going clockwise.
- Radius is the radius that's measured at the arc's brightest point. Width is that of the unbroken
  band around it that's at least half as bright as the peak, with every cloud's light added. Each
  cloud is taken to be as thick and as well lit across the band as it is on that radius.
- That peak is the sum's, which can lie to one side of Radius. If it's over twice as bright as the
  sum is at Radius, the band is the part that's as bright as Radius, so that it still holds it.

### The reason
- The reason is always about the primary bow, and is the first of these that applies:
  1. The moon is below the horizon, if its altitude is 0 or less.
  2. No spray lies on the bow's circle. This is put down to a high moon if the whole circle is below
     the horizon, there's spray in the open air, each cloud's part of it reaches the viewer's
     height, and the bow's top would pass under all of it whatever the moon's azimuth.
  3. The spray is in shadow, if the bow would show without the shadows. Some of it may still be lit.
  4. A cliff hides the spray, if the bow would show once one could see through the cliffs too.
  5. It's too faint.
- For every reason, spray inside a block counts as spray under the ground does. It sends back no
  light, dims none, and doesn't lie on the bow's circle.
- To call the moon too high, a cloud's open air is also tried on 41 by 41 upright lines. A pocket of
  spray that's sealed in rock and falls between them is overlooked.

### A plan
- The moon's position between two listed ones is rounded to a billionth of a degree. So is the angle
  between neighbors, so that exactly 40° is accepted.
- The line for an arc's end is that of the first minute without it.

### The pictures
- The camera's usual aim is at the primary arc, or else at the secondary bow's longest arc, or at
  that bow's center if the arc curls too far around. Without `--lens` it keeps that aim, and zooms
  out to hold the arc's middle and its whole length, at the entry's radius for a primary arc. With a
  lens it never cuts off the middle, and takes the first of these aims that applies:
  1. The usual aim, if the whole arc fits with 20% to spare.
  2. The one that centers the whole arc, if it then fits with 5% to spare.
  3. Straight at the middle of the arc.

  With no bow, the lens is 24 mm unless one is given, and the usual aim is toward the clouds'
  centers. The cloud that's nearest that aim stands in for the arc, by the point that's halfway up
  its part above the ground.
- A lens is exact from side to side. A picture's height is rounded down to whole pixels, so unless
  its width is a multiple of 3, it takes in up to two thirds of a pixel less from top to bottom.
- Every picture has the same exposure, and the spray's white glow levels off so a bow shows on it.
- A run replaces files of the same name in its folder, and leaves all others alone.
