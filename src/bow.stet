// The bow that one size of droplet makes by moonlight: its color at each angle from its center.
import vectors
import ./airy { Caustic, Order }

// Amounts of linear red, green and blue. One may be negative, for a color that sRGB can't show.
pub type Color = vectors.Vec3<F64>

pub fn color(red: F64, green: F64, blue: F64) -> Color { vectors.vec3(red, green, blue) }

pub fn luminance(light: Color) -> F64 { light.dot(color(0.2126, 0.7152, 0.0722)) }

// In degrees. The moon isn't a point, so it blurs the bow.
pub const moon_radius = 0.26

// In millimeters. Smaller droplets are beyond Airy's theory, and larger drops break up as they
// fall.
pub type Diameter = F64 where 0.01 <= it <= 6.0, "must be 0.01 to 6"

const steps_per_degree = 20
const last_step = 180 * steps_per_degree

// This step is in the dark band between the bows, for every size of droplet.
const dark_band = 50 * steps_per_degree

// A bow's brightest circle, and its luminance there.
pub data Crest { radius: F64, peak: F64 }

// Angles are in degrees from the bow's center.
pub type Profile { colors: List<Color>, pub readonly primary: Crest, pub readonly secondary: Crest }

pub fn Profile.new(diameter: Diameter) -> Profile {
  colors = blurred_by_moon(colors_from_point_source(diameter))
  levels = colors.map(light => luminance(light))
  Profile { colors, primary: crest_from(levels, 0), secondary: crest_from(levels, dark_band) }
}

// The brightest circle from this step outward.
fn crest_from(levels: [F64], first: Size) -> Crest {
  step = first + (levels[first..].find_max_by(level => level) else panic("the table goes on"))
  Crest { radius: angle_at(step), peak: levels[step] }
}

pub fn Profile.crest(self, order: Order) -> Crest {
  match order {
    :primary => @primary
    :secondary => @secondary
  }
}

// Of the moonlight that hits the droplets, the share per steradian that's seen at this angle.
pub fn Profile.color_at(self, angle: F64) -> Color {
  require 0.0 <= angle <= 180.0

  position = angle * F64(steps_per_degree)
  below = position.floor().to_int_clamped(0, last_step - 1)
  @colors[below].mix(@colors[below + 1], position - F64(below))
}

// The width of the bow that these droplets make together around `radius`, where `amounts[i]` of the
// moonlight hits those of `profiles[i]`.
pub fn mixed_width(profiles: [Profile], amounts: [F64], radius: F64) -> F64 {
  var levels = List.filled(last_step + 1, 0.0)
  for at, profile in profiles {
    for step, light in profile.colors { levels[step] += amounts[at] * luminance(light) }
  }

  width_at(levels, (radius * F64(steps_per_degree)).round().to_int() else panic("it's a number"))
}

// The width of the unbroken band around this step that's at least half as bright as its peak. A sum
// of bows can peak to one side of the step, but the step is never left out.
fn width_at(levels: [F64], step: Int) -> F64 {
  peak = band_around(levels, step, levels[step] / 2.0).max() else panic("the step is in its band")
  angle_at(band_around(levels, step, min(peak / 2.0, levels[step])).size)
}

fn band_around(levels: [F64], step: Int, faintest: F64) -> [F64] {
  var inner = step, outer = step
  while inner > 0 and levels[inner - 1] >= faintest { inner -= 1 }
  while outer < last_step and levels[outer + 1] >= faintest { outer += 1 }
  levels[inner..outer + 1]
}

fn angle_at(step: Int) -> F64 { F64(step) / F64(steps_per_degree) }

// Adds up both bows in every color. The result is balanced so that moonlight itself is white.
fn colors_from_point_source(diameter: Diameter) -> List<Color> {
  var colors = List.filled(last_step + 1, color(0.0, 0.0, 0.0)), white = color(0.0, 0.0, 0.0)
  for wavelength in 390..=720 by 10 {
    tint = spectral_color(F64(wavelength))
    white += tint
    for order in Order.all {
      caustic = Caustic(order, diameter, F64(wavelength))
      for step in 0..=last_step { colors[step] += tint * caustic.scattering(angle_at(step)) }
    }
  }

  colors.map(light => light.over(white))
}

// Averages each angle over the moon's disc, whose strips are weighted by their lengths.
fn blurred_by_moon(colors: [Color]) -> List<Color> {
  reach = (moon_radius * F64(steps_per_degree)).floor().to_int() else panic("the radius is finite")
  List.filled_by(colors.size, step => {
    var sum = color(0.0, 0.0, 0.0), weights = 0.0
    for near in max(step - reach, 0)..=min(step + reach, colors.size - 1) {
      weight = (moon_radius.powi(2) - angle_at(near - step).powi(2)).sqrt()
      sum += colors[near] * weight
      weights += weight
    }

    sum * (1.0 / weights)
  })
}

// The CIE 1931 observer, as fitted by Wyman, Sloan and Shirley (2013), converted to linear sRGB.
fn spectral_color(nm: F64) -> Color {
  x = 1.056 * lobe(nm, 599.8, 37.9, 31.0)
    + 0.362 * lobe(nm, 442.0, 16.0, 26.7)
    - 0.065 * lobe(nm, 501.1, 20.4, 26.2)
  y = 0.821 * lobe(nm, 568.8, 46.9, 40.5) + 0.286 * lobe(nm, 530.9, 16.3, 31.1)
  z = 1.217 * lobe(nm, 437.0, 11.8, 36.0) + 0.681 * lobe(nm, 459.0, 26.0, 13.8)
  color(
    3.2406 * x - 1.5372 * y - 0.4986 * z,
    -0.9689 * x + 1.8758 * y + 0.0415 * z,
    0.0557 * x - 0.2040 * y + 1.0570 * z,
  )
}

fn lobe(nm: F64, middle: F64, width_below: F64, width_above: F64) -> F64 {
  width = if nm < middle { width_below } else { width_above }
  (-0.5 * ((nm - middle) / width).powi(2)).exp()
}
