1. Old Bridge: the longest arc is at 22:00
  Time      Arc  Middle of arc  Center of bow  Radius  Width  mcd/m²
  19:00  no bow: the moon is below the horizon
* 22:00   79.7°  350.1°  16.4°  330.0° -20.0°   41.5°   1.0°    10.2
  00:00  secondary bow only: the moon is too high, so the bow falls below the spray
  01:00   78.7°   16.7°   6.3°   20.0° -35.0°   41.5°   1.0°    11.7
  04:00  no bow: the spray is in a cliff's shadow

2. Camp: no bow all night
  Time      Arc  Middle of arc  Center of bow  Radius  Width  mcd/m²
  19:00  no bow: the moon is below the horizon
  22:00  no bow: no spray lies where the bow would be
  00:00  no bow: the moon is too high, so the bow falls below the spray
  01:00  no bow: a cliff hides the spray
  04:00  no bow: too faint: the spray sends back too little moonlight

Arc is the longest unbroken part of the bow, out of a full circle of 360°.
Directions are azimuth and altitude. A moonlit sky is about 4 mcd/m².
