import random
import ./geometry { vector }
import ./samples { random_vector }

test "a chord's depth is the density added up along it" (seed: Int) {
  var rng = random.new(seed)
  cloud = Cloud(random_vector(edit rng, -5.0, 5.0), random_vector(edit rng, 3.0, 15.0), 10.0)
  direction = random_vector(edit rng, -1.0, 1.0).normalize_or_zero()
  ray = Ray { origin: random_vector(edit rng, -10.0, 10.0), direction }
  chord = cloud.chord(ray)

  var depth = 0.0
  for step in 0..2500 {
    offset = (ray.at((F64(step) + 0.5) * 0.02) - cloud.center).over(cloud.radii)
    depth += 0.3 * max(1.0 - offset.length_squared(), 0.0).powi(2) * 0.02
    expect (chord.map(found => found.depth_to(F64(step + 1) * 0.02)) else 0.0).is_near(depth, 1e-4)
  }

  expect depth_along([cloud, cloud], ray).is_near(2.0 * depth, 1e-4)
}

test "a cloud's thickness is its depth the shortest way across" {
  cloud = Cloud(vector(0.0, 0.0, 0.0), vector(9.0, 2.0, 30.0), 4.0)
  across = Ray { origin: vector(0.0, -50.0, 0.0), direction: vector(0.0, 1.0, 0.0) }
  expect cloud.thickness().is_near(depth_along([cloud], across), 1e-12)
}
