import ./mie { hump_of }

test "Airy's function has its published values" {
  expect airy(1.0).is_near(0.1352924163, 1e-9)
  expect airy(-1.0187929716).is_near(0.5356566560, 1e-9)
  expect airy(-2.3381074105).abs() < 1e-9
  expect airy(-10.0).is_near(0.0402412385, 1e-6)
}

test "the table of fringes joins what's on each side of it" {
  expect fringe_brightness(first_z) < 1e-6
  expect fringe_brightness(last_z.nextafter(0.0)).is_near(fringe_brightness(last_z), 5e-4)
}

test "yellow light makes its bows at 42 and 51 degrees" {
  expect Caustic(:primary, 1.0, 589.0).edge.to_degrees().is_near(42.08, 0.05)
  expect Caustic(:secondary, 1.0, 589.0).edge.to_degrees().is_near(50.89, 0.05)
}

test "the bow's place, width and brightness agree with Mie's exact theory" {
  diameter_mm = each(0.05, 0.2, 0.6)
  angles = List.filled_by(180, i => 28.0 + F64(i) * 0.1)
  exact = hump_of(angles, mie.spray_scattering(diameter_mm, 589.0, 1.333, angles))
  caustic = Caustic(:primary, diameter_mm, 589.0)
  ours = hump_of(angles, angles.map(angle => caustic.scattering(angle)))
  expect ours.angle.is_near(exact.angle, 0.1 * exact.width)
  expect ours.width.is_near(exact.width, 0.15 * exact.width)
  expect ours.height.is_near(exact.height, 0.15 * exact.height)
}

// White light would take too long at this size. Each index is water's at that wavelength.
test "the largest drops agree with Mie's theory in blue, green and red" {
  set_time_limit(120s)
  (nm, index) = each((435.8, 1.3402), (546.1, 1.3345), (656.3, 1.3311))
  expect refractive_index(nm).is_near(index, 2e-4)

  // The bow is so narrow here that the index's last place would move it, so both use the same.
  caustic = Caustic(:primary, 6.0, nm)
  angles = List.filled_by(45, i => caustic.edge.to_degrees() - 0.18 + F64(i) * 0.005)
  exact = hump_of(angles, mie.spray_scattering(6.0, nm, refractive_index(nm), angles))
  ours = hump_of(angles, angles.map(angle => caustic.scattering(angle)))
  expect ours.angle.is_near(exact.angle, 0.1 * exact.width)
  expect ours.width.is_near(exact.width, 0.15 * exact.width)
  expect ours.height.is_near(exact.height, 0.15 * exact.height)
}
