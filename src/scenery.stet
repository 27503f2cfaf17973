// What surrounds the bow in a picture: sky, rock, ground, and the spray's own pale glow. This is
// there to show where the bow will stand. It's only plausible, and the timetable uses none of it.
import math { pi }
import shading
import ./bow { Color, color }
import ./geometry { Ray, Vector, vector }
import ./light { Sightline, Stage }
import ./spray

// The sky's mean luminance, in mcd/m². Some is there even with no moon.
fn skylight(stage: Stage) -> Color { color(0.45, 0.85, 2.0) * (0.4 + stage.illuminance / 220.0) }

// Returns the light from everything along a sightline but the bow. `gathered` is the moonlight from
// each cloud, and `pixel` is in radians.
pub fn light_along(stage: Stage, line: Sightline, gathered: [F64], pixel: F64) -> Color {
  backdrop = if line.end.is_finite() {
    land(stage, line, pixel)
  } else {
    sky(stage, line.ray.direction, pixel)
  }

  through = (-line.depth_to(line.end)).exp()
  backdrop * through
    + skylight(stage) * (1.0 - through)
    + color(0.9, 0.96, 1.1) * white_glow(stage, line, gathered, pixel)
}

// In mcd/m². The glow levels off here, which leaves room in the exposure for a bow on top of it.
const max_glow = 16.0

// In thick spray light bounces many times, which turns it white. It's streaked, as falling water
// is.
fn white_glow(stage: Stage, line: Sightline, gathered: [F64], pixel: F64) -> F64 {
  var glow = 0.0
  for at, cloud in stage.falls.clouds {
    chord = line.chords[at] else continue
    point = line.ray.at(chord.span.from)
    streaks = roughness(
      (point - cloud.center).over(cloud.radii).times(vector(4.0, 4.0, 1.5)),
      chord.span.from * pixel * 4.0 / cloud.radii.x,
    )
    bounced = 0.45 / (1.0 + 60.0 / cloud.thickness().powi(2))
    glow += gathered[at] * (0.002 + bounced * (3.0 * (streaks - 0.5)).exp())
  }

  max_glow * (glow / max_glow).tanh()
}

fn sky(stage: Stage, direction: Vector, pixel: F64) -> Color {
  glow = skylight(stage) * (0.55 + 1.3 * (1.0 - direction.z).powi(4))
  from_moon = geometry.angle_between(direction, stage.to_moon)
  halo = if from_moon < bow.moon_radius { 100.0 } else { 0.15 / (1.0 + from_moon * from_moon) }
  glow + color(1.0, 1.0, 1.0) * (starlight(direction, pixel) + halo * stage.illuminance)
}

// Space is cut into cubes, and a few of those on the unit sphere have a star at their middle.
fn starlight(direction: Vector, pixel: F64) -> F64 {
  cell = (direction * 70.0).map(part => part.floor())
  chance = random_at(cell)
  if chance > 0.08 { return 0.0 }

  star = (cell + vector(0.5, 0.5, 0.5)).normalize_or_zero()

  // A star has to fit in its cube. One that's smaller than a pixel lights only its share of it.
  blur = min(0.6 * pixel, 0.002)
  brightness = (2.0 + 40.0 * (chance / 0.08).powi(8)) * (blur / (0.6 * pixel)).powi(2)
  brightness * (-(star - direction).length_squared() / (blur * blur)).exp()
}

fn land(stage: Stage, line: Sightline, pixel: F64) -> Color {
  point = line.ray.at(line.end)
  footprint = line.end * pixel
  rock = stage.rocks.first_where(solid => solid.crossing(line.ray)?.from == line.end)
  (normal, albedo) = if rock is some(solid) {
    (solid.normal_at(point), granite(point, footprint))
  } else {
    (
      geometry.zenith,
      color(0.014, 0.026, 0.032) * (0.3 + 1.4 * roughness(point * 0.25, footprint * 0.25)),
    )
  }

  // The point is lifted off the surface, or rounding would put it in its own cliff's shadow.
  moonbeam = Ray { origin: point + normal * 0.001, direction: stage.to_moon }
  is_shaded = stage.shadows.any(shadow => shadow.contains(moonbeam.origin))
  moonlight = if is_shaded {
    0.0
  } else {
    // Most of what spray scatters carries on forward, so it dims the land only a little.
    through = (-0.3 * spray.depth_along(stage.falls.clouds, moonbeam)).exp()
    stage.illuminance * max(normal.dot(stage.to_moon), 0.0) * through / pi
  }

  albedo.times(color(1.0, 1.0, 1.0) * moonlight + skylight(stage) * (2.5 + normal.z))
}

// Mottled rock, with streaks where water has run down it and ledges across it.
fn granite(point: Vector, footprint: F64) -> Color {
  mottle = roughness(point * 0.12, footprint * 0.12)
  streaks = roughness(point.times(vector(0.3, 0.3, 0.025)), footprint * 0.3)
  ledges = roughness(point.times(vector(0.02, 0.02, 0.2)), footprint * 0.2)
  color(0.03, 0.032, 0.04)
    * (2.0 * (mottle - 0.5) + 1.7 * (streaks - 0.5) + 1.2 * (ledges - 0.5)).exp()
}

// Noise around 0.5, with detail down to the size of a pixel's footprint.
fn roughness(point: Vector, footprint: F64) -> F64 {
  var sum = 0.5, scale = 1.0, weight = 0.5
  for _ in 0..8 {
    sharpness = 1.0 - 2.0 * footprint * scale
    if sharpness <= 0.0 { break }
    sum += (noise(point * scale) - 0.5) * weight * sharpness
    scale *= 2.13
    weight *= 0.72
  }

  sum
}

fn noise(point: Vector) -> F64 {
  cell = point.map(part => part.floor())
  blend = (point - cell).map(part => part * part * (3.0 - 2.0 * part))
  var sum = 0.0
  for corner in 0..8 {
    step = vector(F64(corner & 1), F64((corner >> 1) & 1), F64(corner >> 2))
    weights = (vector(1.0, 1.0, 1.0) - step - blend).abs()
    sum += weights.x * weights.y * weights.z * random_at(cell + step)
  }

  sum
}

// A number from 0 to 1 that's always the same for one cell.
fn random_at(cell: Vector) -> F64 {
  F64(shading.random(cell.dot(vector(1.0, 1013.0, 1_299_709.0)).to_int_clamped()))
}
