test "Airy's function has its published values" {
  expect airy(1.0).is_near(0.1352924163, 1e-9)
  expect airy(-1.0187929716).is_near(0.5356566560, 1e-9)
  expect airy(-2.3381074105).abs() < 1e-9
  expect airy(-10.0).is_near(0.0402412385, 1e-6)
}

test "the table of fringes joins what's on each side of it" {
  expect fringe_brightness(first_z) < 1e-6
  expect fringe_brightness(last_z.nextafter(0.0)).is_near(fringe_brightness(last_z), 5e-4)
}

test "yellow light makes its bows at 42 and 51 degrees" {
  expect Caustic(:primary, 1.0, 589.0).edge.to_degrees().is_near(42.08, 0.05)
  expect Caustic(:secondary, 1.0, 589.0).edge.to_degrees().is_near(50.89, 0.05)
}

data Complex { re: F64, im: F64 }

// One of Mie's coefficients, from the Riccati-Bessel functions of this order and the one before.
fn mie_coefficient(factor: F64, psi: F64, last_psi: F64, chi: F64, last_chi: F64) -> Complex {
  a = factor * psi - last_psi
  b = factor * chi - last_chi
  Complex { re: a * a / (a * a + b * b), im: a * b / (a * a + b * b) }
}

// Mie's exact solution for one sphere, which shares none of Airy's approximations. `size` is the
// circumference in wavelengths, and the answers are in the units of `Caustic.scattering`.
fn mie_scattering(size: F64, n: F64, angles: [F64]) -> List<F64> {
  terms = (size + 4.0 * size.cbrt() + 2.0).to_int() else panic("the size is finite")
  var slopes = List.filled(2 * terms, 0.0)
  for k in reverse 1..slopes.size {
    ratio = F64(k) / (n * size)
    slopes[k - 1] = ratio - 1.0 / (slopes[k] + ratio)
  }

  var coefficients = List<(Complex, Complex)>()
  var last_psi = size.cos(), psi = size.sin(), last_chi = -size.sin(), chi = size.cos()
  for k in 1..=terms {
    last_psi = replace(edit psi, F64(2 * k - 1) / size * psi - last_psi)
    last_chi = replace(edit chi, F64(2 * k - 1) / size * chi - last_chi)
    coefficients.push(
      (
        mie_coefficient(slopes[k] / n + F64(k) / size, psi, last_psi, chi, last_chi),
        mie_coefficient(slopes[k] * n + F64(k) / size, psi, last_psi, chi, last_chi),
      )
    )
  }

  angles.map(angle => {
    cosine = -angle.to_radians().cos()
    var sums = [0.0; 4], last_p = 0.0, p = 1.0
    for at, (a, b) in coefficients {
      k = F64(at + 1)
      t = k * cosine * p - (k + 1.0) * last_p
      parts = [a.re * p + b.re * t, a.im * p + b.im * t, a.re * t + b.re * p, a.im * t + b.im * p]
      for i, part in parts { sums[i] += (2.0 * k + 1.0) / (k * (k + 1.0)) * part }
      last_p = replace(edit p, ((2.0 * k + 1.0) * cosine * p - (k + 1.0) * last_p) / k)
    }

    sums.sum(part => part * part) / (2.0 * pi * size * size)
  })
}

data Hump { angle: F64, height: F64, width: F64 }

const angle_step = 0.1

fn hump_of(angles: [F64], values: [F64]) -> Hump {
  peak = values.find_max_by(value => value) else panic("there are values")
  var inner = peak, outer = peak
  while values[inner] > values[peak] / 2.0 { inner -= 1 }
  while values[outer] > values[peak] / 2.0 { outer += 1 }
  Hump { angle: angles[peak], height: values[peak], width: angles[outer] - angles[inner] }
}

test "the bow's place, width and brightness agree with Mie's exact theory" {
  diameter_mm = each(0.05, 0.2, 0.6)
  angles = List.filled_by(180, i => 28.0 + F64(i) * angle_step)
  var mixed = List.filled(angles.size, 0.0)
  for i in -30..=30 {
    deviations = F64(i) / 10.0
    weight = (-0.5 * deviations * deviations).exp() / (2.0 * pi).sqrt() / 10.0
    size = pi * diameter_mm * (0.15 * deviations).exp() / 589e-6
    for at, value in mie_scattering(size, 1.333, angles) { mixed[at] += weight * value }
  }

  exact = hump_of(angles, mixed)
  caustic = Caustic(:primary, diameter_mm, 589.0)
  ours = hump_of(angles, angles.map(angle => caustic.scattering(angle)))
  expect ours.angle.is_near(exact.angle, 0.1 * exact.width)
  expect ours.width.is_near(exact.width, 0.15 * exact.width)
  expect ours.height.is_near(exact.height, 0.15 * exact.height)
}
