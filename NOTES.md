# Notes

## Open questions
The spec leaves these open. Each has the answer that the program gives today.
- **What is "the longest arc"?** The longest unbroken stretch of the primary bow, in degrees around
  its circle. Two stretches with a gap between them don't add up. A tie goes to the time listed first.
- **When is a bow "visible"?** When it reaches 1 mcd/m², about a quarter of the glow of a moonlit sky.
  Nobody has checked that figure against real photographs.
- **Is there a ground?** Yes. It's flat, at height 0, and no spray lies below it.

## Rules that must always hold
1. Spray in a cliff's shadow adds nothing to the bow.
2. The bow is always centered directly opposite the moon.
3. Each viewpoint and time gets exactly one timetable entry.
4. An entry with no bow gives the reason, and the reason is true.
5. No time has a longer arc than the one that I'm told to come for.
6. The bow has the width and colors that my droplets would really give.
7. The preview shows the bow where the timetable says it is.
