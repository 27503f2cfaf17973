// Mie's exact theory, for other tests to compare Airy's with. It shares no code with the program.
import math { pi }

data Complex { re: F64, im: F64 }

// One of Mie's coefficients, from the Riccati-Bessel functions of this order and the one before.
fn coefficient(factor: F64, psi: F64, last_psi: F64, chi: F64, last_chi: F64) -> Complex {
  a = factor * psi - last_psi
  b = factor * chi - last_chi
  Complex { re: a * a / (a * a + b * b), im: a * b / (a * a + b * b) }
}

// Mie's exact solution for one sphere, which shares none of Airy's approximations. `size` is the
// circumference in wavelengths, and the answers are in the units of `Caustic.scattering`.
fn scattering(size: F64, n: F64, angles: [F64]) -> List<F64> {
  terms = (size + 4.0 * size.cbrt() + 2.0).to_int() else panic("the size is finite")
  var slopes = List.filled(2 * terms, 0.0)
  for k in reverse 1..slopes.size {
    ratio = F64(k) / (n * size)
    slopes[k - 1] = ratio - 1.0 / (slopes[k] + ratio)
  }

  var coefficients = List<(Complex, Complex)>()
  var last_psi = size.cos(), psi = size.sin(), last_chi = -size.sin(), chi = size.cos()
  for k in 1..=terms {
    last_psi = replace(edit psi, F64(2 * k - 1) / size * psi - last_psi)
    last_chi = replace(edit chi, F64(2 * k - 1) / size * chi - last_chi)
    coefficients.push(
      (
        coefficient(slopes[k] / n + F64(k) / size, psi, last_psi, chi, last_chi),
        coefficient(slopes[k] * n + F64(k) / size, psi, last_psi, chi, last_chi),
      )
    )
  }

  angles.map(angle => {
    cosine = -angle.to_radians().cos()
    var sums = [0.0; 4], last_p = 0.0, p = 1.0
    for at, (a, b) in coefficients {
      k = F64(at + 1)
      t = k * cosine * p - (k + 1.0) * last_p
      parts = [a.re * p + b.re * t, a.im * p + b.im * t, a.re * t + b.re * p, a.im * t + b.im * p]
      for i, part in parts { sums[i] += (2.0 * k + 1.0) / (k * (k + 1.0)) * part }
      last_p = replace(edit p, ((2.0 * k + 1.0) * cosine * p - (k + 1.0) * last_p) / k)
    }

    sums.sum(part => part * part) / (2.0 * pi * size * size)
  })
}

// The same for a spray whose droplets vary by 15% around this size.
pub fn spray_scattering(diameter_mm: F64, nm: F64, n: F64, angles: [F64]) -> List<F64> {
  var mixed = List.filled(angles.size, 0.0)

  // A small sphere's light ripples sharply with its size, so it takes more sizes to average that
  // out.
  per_deviation = (2.0 / diameter_mm).to_int_clamped(10, 200)
  for i in -3 * per_deviation..=3 * per_deviation {
    deviations = F64(i) / F64(per_deviation)
    weight = (-0.5 * deviations * deviations).exp() / (2.0 * pi).sqrt() / F64(per_deviation)
    size = pi * diameter_mm * (0.15 * deviations).exp() / (nm * 1e-6)
    for at, value in scattering(size, n, angles) { mixed[at] += weight * value }
  }

  mixed
}

pub data Hump { angle: F64, height: F64, width: F64 }

pub fn hump_of(angles: [F64], values: [F64]) -> Hump {
  peak = values.find_max_by(value => value) else panic("there are values")
  var inner = peak, outer = peak
  while values[inner] > values[peak] / 2.0 { inner -= 1 }
  while values[outer] > values[peak] / 2.0 { outer += 1 }
  Hump { angle: angles[peak], height: values[peak], width: angles[outer] - angles[inner] }
}
