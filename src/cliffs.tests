import random

fn toward(azimuth: F64, altitude: F64) -> Vector { Bearing { azimuth, altitude }.direction() }

fn random_point(edit rng: random.Rng) -> Vector {
  vector(rng.float() * 40.0 - 20.0, rng.float() * 40.0 - 20.0, rng.float() * 20.0)
}

test "a wall casts a shadow as long as it's tall when the moon is at 45 degrees" {
  wall = Cliff(vector(-50.0, -1.0, 0.0), vector(50.0, 0.0, 10.0), 0.0)
  ray = Ray { origin: vector(0.0, 30.0, 0.0), direction: vector(0.0, -1.0, 0.0) }
  span = wall.shadow(toward(180.0, 45.0)).crossing(ray) else panic("the ray meets the shadow")
  expect span.from.is_near(20.0, 1e-9)
  expect span.to.is_near(31.0, 1e-9)
}

test "a turned block swings clockwise" {
  spur = Cliff(vector(-1.0, -10.0, 0.0), vector(1.0, 10.0, 5.0), 45.0)
  expect find_burying([spur], vector(6.0, 6.0, 1.0)) == 0
  expect find_burying([spur], vector(-6.0, 6.0, 1.0)) is none
  expect find_burying([spur], vector(6.0, 6.0, 5.0)) is none
}

test "no light slips between blocks that touch" {
  west = Cliff(vector(-9.0, 0.0, 0.0), vector(0.0, 1.0, 50.0), 0.0)
  east = Cliff(vector(0.0, 0.0, 0.0), vector(9.0, 1.0, 50.0), 0.0)
  to_moon = toward(each(0.0, 180.0, 360.0), 20.0)
  behind_the_seam = vector(0.0, -5.0 * to_moon.y.sign(), 1.0)
  expect [west, east].any(cliff => cliff.shadow(to_moon).contains(behind_the_seam))
}

// The plain meaning of a shadow is that a ray sent to the moon hits the rock.
test "a ray crosses a shadow just where the moon is hidden" (seed: Int, is_square_on: Bool) {
  var rng = random.new(seed)
  turn = if is_square_on { 0.0 } else { rng.float() * 360.0 }
  cliff = Cliff(random_point(edit rng), random_point(edit rng), turn)
  to_moon = if is_square_on {
    toward(F64(rng.below(4)) * 90.0, F64(rng.below(3)) * 45.0)
  } else {
    toward(rng.float() * 360.0, rng.float() * 90.0)
  }

  shadow = cliff.shadow(to_moon)
  for _ in 0..10 {
    origin = random_point(edit rng)
    ray = Ray { origin, direction: (random_point(edit rng) - origin).normalize_or_zero() }
    crossing = shadow.crossing(ray)
    for step in 0..40 {
      distance = F64(step)
      is_hidden =
        cliff.rock.crossing(Ray { origin: ray.at(distance), direction: to_moon }) is not none
      expect (crossing is some(span) and span.from <= distance < span.to) == is_hidden
      expect shadow.contains(ray.at(distance)) == is_hidden
    }
  }
}

// The block that fills the box between these corners once it has made this many quarter turns.
fn filling(corner: Vector, opposite: Vector, quarters: Int) -> Cliff {
  middle = (corner + opposite) * 0.5
  half = (opposite - corner) * 0.5
  unturned = if quarters % 2 == 0 { half } else { vector(half.y, half.x, half.z) }
  Cliff(middle - unturned, middle + unturned, 90.0 * F64(quarters))
}

// A place on the ground, to a tenth of a meter, either near 0 or on a map's grid.
fn random_place(edit rng: random.Rng) -> Vector {
  reach = [1000, 99_000_000][rng.below(2)]
  vector(F64(rng.below(reach)) / 10.0, F64(rng.below(reach)) / 10.0, 0.0)
}

fn covers(solid: Solid, ray: Ray, distance: F64) -> Bool {
  solid.crossing(ray) is some(span) and span.from <= distance < span.to
}

test "a wall that's cut in two hides and shades along the cut, as it does when whole" (seed: Int) {
  var rng = random.new(seed)
  for _ in 0..20 {
    azimuth = 90.0 * F64(rng.below(5))
    to_moon = toward(azimuth, F64(1 + rng.below(40)))
    away = toward(azimuth + 180.0, 0.0)
    along = toward(azimuth + 90.0, 0.0)
    foot = random_place(edit rng)
    top = foot + away * 5.0 + geometry.zenith * 200.0
    halves = [-30.0, 70.0].map(end => filling(foot + along * end, top, rng.below(9) - 4))

    // The ray starts 10 m from the wall on its moonlit side, and runs through the cut.
    ray = Ray {
      origin: foot - away * 10.0 + geometry.zenith,
      direction: toward(azimuth + 180.0, F64(rng.below(30))),
    }

    expect halves.any(half => covers(half.rock, ray, 13.0))
    expect halves.any(half => covers(half.shadow(to_moon), ray, 60.0))
    expect not halves.any(half => covers(half.shadow(to_moon), ray, 9.0))
  }
}
