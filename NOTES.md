# Notes

## Open questions
The spec leaves these open. Each has the answer that the program gives today.
- **Is Airy's theory close enough for the finest mist?** It's used down to 0.01 mm, but under 0.03 mm
  it falls short of rule 6. Against Mie's exact theory the bow is about 20% too narrow at 0.02 mm and
  30% at 0.01 mm, and the band just inside it is too dark and too colorful. Its place, its brightness
  and the color of its peak still hold. Closing that would take Mie's theory in the program, or
  refusing those sizes.
- **What is "the longest arc"?** The longest unbroken stretch of the primary bow, in degrees around
  its circle. Two stretches with a gap between them don't add up. A tie goes to the time listed first.
- **When is a bow "visible"?** When it reaches 1 mcd/m², about a quarter of the glow of a moonlit sky,
  whatever is behind it. Nobody has checked that figure against real photographs. A picture can still
  show a trace of a fainter bow, where the timetable says that there's none. And a white bow in fine
  mist can count, though it's hard to pick out from the spray's glow.
- **Does a bow's edge count, when its brightest circle is out of sight?** No, only that circle is
  measured. In mist the edge is degrees wide, so a picture can show a clear band where the timetable
  says that there's no bow: nearly 4 mcd/m² at the foot of 0.03 mm mist, under a moon at 42°.
- **Is an arc unbroken where it runs from mist into large drops?** Yes, though the two bows' radii can
  be 6° apart.
- **Should a run clear out old pictures?** It doesn't, since it can't tell which are its own. So after
  a viewpoint is renamed or a run is stopped, a folder has pictures that its timetable doesn't match.

## Rules that must always hold
1. Spray in a cliff's shadow adds nothing to either bow.
2. The bow is always centered directly opposite the moon.
3. Each viewpoint and time gets exactly one timetable entry.
4. An entry with no primary arc gives the reason, and the reason is true.
5. No time has a longer arc than the one that I'm told to come for.
6. The bow has the width and colors that my droplets would really give.
7. The preview shows the bow where the timetable says it is.
8. Raising or lowering the whole scene together with its ground changes no entry, beyond rounding.
9. An entry says "no bow" only when neither bow is visible.
10. The middle of the arc lies on the bow that the preview shows.

## Other rules
- Times stay in the order that they're listed. Nothing is worked out between them.
- A scene needs at least one time and one viewpoint. An unknown field is refused.
- A viewpoint may be on a cliff's surface, unless the ground or another block covers it there.
- Blocks that are under a micrometer apart count as touching, and let no light between them.
- The part of a cloud that's below the ground isn't seen. A cloud whose top is under a micrometer
  above the ground counts as at it, and is refused.
- Coordinates, and the ground, are within 10,000 km of 0. Radii and visibility run from 1 cm to 10,000 km.
- The secondary bow is measured as the primary is, on its own brightest circle, with the same
  shadows, cliffs, ground and mixing of sizes.
- The reason is always about the primary bow, and is the first of these that applies:
  1. The moon is below the horizon, if its altitude is 0 or less.
  2. No spray lies on the bow's circle. This is put down to a high moon if the whole circle is below
     the horizon, every cloud reaches the viewer's height, and the bow's top would pass under all
     the spray whatever the moon's azimuth.
  3. The spray is in shadow, if the bow would show without the shadows. Some of it may still be lit.
  4. A cliff hides the spray, if the bow would show without the cliffs.
  5. It's too faint.
- Shadows have sharp edges. Spray in shadow still dims what's behind it, and is lit by the sky.
- A low moon is dimmed by the air, but not reddened.
- Within a cloud, droplets vary by about 15% around the size that's given.
- Where sizes are mixed, each point of the bow is measured at the radius of each cloud whose own bow
  is lit there, and the brightest counts. Another cloud adds the light that it sends from that same
  direction, up to the brightness of its own bow at that point. If over three radii are lit at a
  point, only that of the brightest cloud and the two likeliest others are measured.
- The middle of the arc is halfway around it, at the radius that's measured at that point. If it falls
  between two points, it has the radius of the one nearer the arc's start, going clockwise.
- The width is that of the band that's at least half as bright as the bow's peak.
- The camera faces the arc, and zooms out to hold its middle, and its whole length at the entry's
  radius. With only the secondary bow, it holds that one's longest arc, and faces the bow's center if
  the arc curls too far around. With no bow, it faces the spray.
- Every picture has the same exposure, and the spray's white glow levels off so a bow shows on it.
- A run replaces files of the same name in its folder, but never the scene. It leaves other files
  alone, including pictures from an earlier scene.
