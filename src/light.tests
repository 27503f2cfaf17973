import random
import ./geometry { Frame, vector }
import ./samples { falls_of, full_moon_at, raindrops, random_vector }

type Azimuth = Int where 0 <= it <= 360
type Altitude = Int where 1 <= it <= 90

// Walks the ray in small steps, and asks at each one whether a cliff hides the moon.
fn plain_gather(falls: Falls, moon: Moon, ray: Ray, cloud: Cloud, visibility: F64) -> F64 {
  var share = 0.0
  for step in 0..4000 {
    distance = (F64(step) + 0.5) * 0.02
    point = ray.at(distance)
    if point.z < 0.0 or falls.cliffs.any(cliff => cliff.rock.contains(point)) { break }
    moonbeam = Ray { origin: point, direction: moon.bearing.direction() }
    if falls.cliffs.any(cliff => cliff.rock.crossing(moonbeam) is not none) { continue }

    density = max(1.0 - (point - cloud.center).over(cloud.radii).length_squared(), 0.0).powi(2)
    depth_out =
      falls.clouds.filter_map(other => other.chord(ray)).sum(chord => chord.depth_to(distance))
    depth_in = spray.depth_along(falls.clouds, moonbeam)
    share += 3.0 / visibility * density * 0.02 * (-depth_in - depth_out).exp()
  }

  share * moon.illuminance()
}

test "gathering matches a walk along the ray" (seed: Int) {
  var rng = random.new(seed)
  visibility = [2.0, 20.0, 200.0][rng.below(3)]
  clouds = [visibility, 30.0].map(meters => {
    Cloud(random_vector(edit rng, 5.0, 25.0), random_vector(edit rng, 5.0, 15.0), meters)
  })

  cliffs = List.filled_by(rng.below(4), _ => {
    corner = random_vector(edit rng, 0.0, 35.0)
    Cliff(corner, corner + random_vector(edit rng, 3.0, 12.0), rng.float() * 360.0)
  })

  falls = falls_of(clouds, cliffs)
  moon = full_moon_at(rng.float() * 360.0, 10.0 + rng.float() * 70.0)
  origin = random_vector(edit rng, 0.0, 30.0)
  target = clouds[0].center + random_vector(edit rng, -4.0, 4.0)
  ray = Ray { origin, direction: (target - origin).normalize_or_zero() }

  stage = Stage(falls, moon)
  expected = plain_gather(falls, moon, ray, clouds[0], visibility)
  expect stage.gather(stage.sightline(ray), 0).is_near(expected, 0.05 * expected + 0.2)
}

test "spray in a cliff's shadow adds nothing, not even a little" {
  wall = Cliff(vector(-200.0, -20.0, 0.0), vector(200.0, -10.0, 100.0), 0.0)
  falls = falls_of([Cloud(vector(0.0, 50.0, 20.0), vector(60.0, 30.0, 30.0), 50.0)], [wall])
  ray = Ray {
    origin: vector(0.0, 0.0, 2.0),
    direction: Bearing { azimuth: 0.0, altitude: 22.0 }.direction(),
  }

  shaded = Stage(falls, full_moon_at(180.0, 20.0))
  expect shaded.spray_light(shaded.sightline(ray)).bows == bow.color(0.0, 0.0, 0.0)
  unshaded = shaded.unshaded()
  expect bow.luminance(unshaded.spray_light(unshaded.sightline(ray)).bows) > 1.0
}

test "the bow is a circle around the point opposite the moon" (
  azimuth: Azimuth,
  altitude: Altitude,
) {
  eye = vector(0.0, 0.0, 500.0)
  falls = falls_of([Cloud(eye, vector(50.0, 50.0, 50.0), 200.0)])
  moon = full_moon_at(F64(azimuth), F64(altitude))
  expect geometry.angle_between(moon.bow_center().direction(), moon.bearing.direction())
    .is_near(180.0, 1e-9)

  stage = Stage(falls, moon)
  frame = Frame.facing(moon.bow_center())
  radii = List.filled_by(41, i => raindrops.primary.radius + F64(i - 20) * 0.1)
  for turn in 0..360 by 45 {
    brightest = radii.max_by(radius => {
      ray = Ray { origin: eye, direction: frame.on_circle(radius, F64(turn)) }
      bow.luminance(stage.spray_light(stage.sightline(ray)).bows)
    })

    expect brightest == raindrops.primary.radius
  }
}

test "a low moon is dim, and one that has set gives no light" {
  expect full_moon_at(0.0, 90.0).illuminance().is_near(250.0, 1.0)
  expect full_moon_at(0.0, 5.0).illuminance() < 50.0
  expect full_moon_at(0.0, each(0.0, -30.0)).illuminance() == 0.0
}

// Deep spray intercepts all the light. With the moon right behind the viewer, it's dimmed as much
// on its way in as on its way out, so just half comes back.
test "a bank of spray sends back the same light however thick it is" {
  radius = each(100.0, 1e4, 1e7)
  bank = Cloud(vector(0.0, radius, 5.0), vector(radius, radius, radius), each(0.01, 1.0, 20.0))
  stage = Stage(falls_of([bank]), full_moon_at(180.0, 1e-9))
  line = stage.sightline(Ray { origin: vector(0.0, -1.0, 5.0), direction: vector(0.0, 1.0, 0.0) })
  expect (stage.gather(line, 0) / stage.illuminance).is_near(0.5, 0.01)
}

test "the air dims the moon by its published mass" {
  (altitude, air_mass) = each((30.0, 1.994), (10.0, 5.586), (2.0, 19.43))
  half_moon = Moon { ..full_moon_at(0.0, altitude), brightness: 0.5 }
  expect (half_moon.illuminance() / (150.0 * (-0.18 * air_mass).exp())).is_near(1.0, 0.005)
}
