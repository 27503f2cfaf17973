// How water droplets scatter light of one wavelength, by Airy's theory of the rainbow.
import math { pi }

// A spray's droplets aren't all alike. This is the standard deviation of their sizes' logarithm.
const size_spread = 0.15

// Airy's function, by its power series. Rounding spoils the sum much further from 0 than this.
fn airy(x: F64) -> F64 {
  require x.abs() <= 11.0

  var even = 0.355028053887817, odd = -0.258819403792807 * x, sum = 0.0
  for k in 1..=60 {
    sum += even + odd
    n = F64(3 * k)
    even *= x * x * x / (n * (n - 1.0))
    odd *= x * x * x / (n * (n + 1.0))
  }

  sum
}

// The fringes are tabulated by z, which measures how far a direction is into the bow's bright side.
// There's no light before the table starts, and past its end the mix of sizes has blurred them
// flat.
const first_z = -5.0
const last_z = 8.0
const z_step = 0.02
const fringe_count = 652  // One more than reaches last_z, which a position can round up to.

const fringes: List<F64> =
  List.filled_by(fringe_count, i => mixed_fringes(first_z + F64(i) * z_step))

// Averages the fringes over the droplets' sizes, out to three standard deviations.
fn mixed_fringes(z: F64) -> F64 {
  var sum = 0.0, weights = 0.0
  for i in -15..=15 {
    deviations = F64(i) / 5.0
    weight = (-0.5 * deviations * deviations).exp()
    root = (size_spread * deviations).exp().cbrt()
    sum += weight * root * airy(-z * root * root).powi(2)
    weights += weight
  }

  sum / weights
}

fn fringe_brightness(z: F64) -> F64 {
  if z < first_z { return 0.0 }
  if z >= last_z { return 1.0 / (2.0 * pi * z.sqrt()) }
  position = (z - first_z) / z_step
  below = position.floor().to_int() else panic("z is a number")
  fringes[below] + (fringes[below + 1] - fringes[below]) * (position - F64(below))
}

// Cauchy's formula for water.
fn refractive_index(wavelength_nm: F64) -> F64 { 1.324 + 3100.0 / (wavelength_nm * wavelength_nm) }

// The primary bow is bright on its inside, and the secondary on its outside.
pub table Order | reflections: Int | bright_side: F64 {
  primary       | 1                | -1.0
  secondary     | 2                | 1.0
}

// One bow in one color. `edge` is where ray optics puts it, in radians from the bow's center.
pub type Caustic { edge: F64, z_per_radian: F64, strength: F64 }

pub fn Caustic.new(order: Order, diameter_mm: F64, wavelength_nm: F64) -> Caustic {
  n = refractive_index(wavelength_nm)
  chords = F64(order.reflections + 1)

  // The ray that's bent least. Its neighbors bunch up around it, and make the bow.
  incidence = ((n * n - 1.0) / (chords * chords - 1.0)).sqrt().acos()
  refraction = (incidence.sin() / n).asin()
  deviation = 2.0 * (incidence - refraction) + F64(order.reflections) * (pi - 2.0 * refraction)
  edge = (pi - deviation).abs()

  curvature = (1.0 - 1.0 / (chords * chords)) * incidence.sin() / incidence.cos().powi(3)
  size = pi * diameter_mm * 1e6 / wavelength_nm
  scale = (size * size / curvature).cbrt()
  share = surviving_share(incidence, refraction, order.reflections)
  Caustic {
    edge,
    z_per_radian: order.bright_side * scale,
    strength: 2.0 * share * incidence.sin() * (scale / curvature).sqrt() / edge.sin(),
  }
}

// The share of unpolarized light that enters, is reflected and leaves, by Fresnel's equations.
fn surviving_share(incidence: F64, refraction: F64, reflections: Int) -> F64 {
  across = (incidence - refraction).sin() / (incidence + refraction).sin()
  along = (incidence - refraction).tan() / (incidence + refraction).tan()
  [across * across, along * along].sum(r => (1.0 - r).powi(2) * r.powi(reflections)) / 2.0
}

// Of the light that hits the droplets, the share per steradian that's seen `angle` degrees from the
// bow's center.
pub fn Caustic.scattering(self, angle: F64) -> F64 {
  @strength * fringe_brightness((angle.to_radians() - @edge) * @z_per_radian)
}
