import ./geometry
import ./mie

// The band that's at least half as bright as the primary bow's crest, with no other size mixed in.
pub fn width_of(profile: Profile) -> F64 { mixed_width([profile], [1.0], profile.primary.radius) }

// Where one channel is brightest, between two whole angles.
fn Profile.peak_of(self, channel: vectors.Axis, from: Int, to: Int) -> F64 {
  angles = List.filled_by((to - from) * 100, i => F64(from) + F64(i) / 100.0)
  angles.max_by(angle => @color_at(angle).component(channel)) else panic("there are angles")
}

// 0 for white, and 1 or more for a pure color.
fn saturation(light: Color) -> F64 {
  1.0 - min(light.x, min(light.y, light.z)) / light.max_abs_component()
}

test "large drops put red outside the primary bow and inside the secondary" {
  profile = Profile(1.0)
  expect profile.primary.radius.is_near(41.8, 0.3)
  expect profile.peak_of(0, 35, 46) > profile.peak_of(1, 35, 46) > profile.peak_of(2, 35, 46)
  expect profile.peak_of(0, 46, 60) < profile.peak_of(1, 46, 60) < profile.peak_of(2, 46, 60)
}

test "the band between the bows is darker than the inside" {
  profile = Profile(1.0)
  expect luminance(profile.color_at(46.0)) < luminance(profile.color_at(30.0)) / 100.0
}

test "mist makes a broad white bow, and large drops a narrow vivid one" {
  mist = Profile(0.03)
  drops = Profile(1.0)
  expect width_of(mist) > 5.0
  expect width_of(drops) < 1.2
  expect saturation(mist.color_at(mist.primary.radius)) < 0.15
  expect saturation(drops.color_at(drops.primary.radius + 0.4)) > 0.8
}

test "as droplets grow, the bow gets larger, narrower and brighter" {
  diameters: List<Diameter> = [0.01, 0.02, 0.05, 0.1, 0.3, 0.7]
  profiles = diameters.map(diameter => Profile(diameter))
  for i in 1..profiles.size {
    expect profiles[i].primary.radius > profiles[i - 1].primary.radius
    expect width_of(profiles[i]) < width_of(profiles[i - 1])
    expect profiles[i].primary.peak > profiles[i - 1].primary.peak
  }
}

// Here it's the moon's disc and the spread of the colors that blur the bow, and not diffraction.
test "past 0.7 mm, the bow only gets a little larger" {
  profile = Profile(each(1.0, 2.0, 6.0))
  expect profile.primary.radius > Profile(0.7).primary.radius
  expect 0.8 < width_of(profile) < 1.3
  expect 0.12 < profile.primary.peak < 0.14
}

type Microns = Int where 10 <= it <= 6000

test "every size of droplet has a bow, with a color in every direction" (microns: Microns) {
  profile = Profile(F64(microns) / 1000.0)
  expect 33.0 < profile.primary.radius < 42.5
  for angle in 0..=180 { expect luminance(profile.color_at(F64(angle))) >= 0.0 }
}

test "every size of droplet has a secondary bow, beyond a darker band" (microns: Microns) {
  profile = Profile(F64(microns) / 1000.0)
  crest = profile.crest(:secondary)
  expect 51.0 < crest.radius < 63.0
  expect 0.12 < crest.peak / profile.primary.peak < 0.14
  for angle in 50..=180 {
    expect luminance(profile.color_at(F64(angle))) <= crest.peak + 1e-12
  }
}

data Band { nm: F64, index: F64, xyz: [F64; 3] }

// Water's measured index at 20 °C, and the CIE 1931 observer, from their published tables.
const spectrum = [
  Band { nm: 400.0, index: 1.3432, xyz: [0.0143, 0.0004, 0.0679] },
  Band { nm: 420.0, index: 1.3414, xyz: [0.1344, 0.0040, 0.6456] },
  Band { nm: 440.0, index: 1.3399, xyz: [0.3483, 0.0230, 1.7471] },
  Band { nm: 460.0, index: 1.3386, xyz: [0.2908, 0.0600, 1.6692] },
  Band { nm: 480.0, index: 1.3374, xyz: [0.0956, 0.1390, 0.8130] },
  Band { nm: 500.0, index: 1.3364, xyz: [0.0049, 0.3230, 0.2720] },
  Band { nm: 520.0, index: 1.3355, xyz: [0.0633, 0.7100, 0.0782] },
  Band { nm: 540.0, index: 1.3347, xyz: [0.2904, 0.9540, 0.0203] },
  Band { nm: 560.0, index: 1.3340, xyz: [0.5945, 0.9950, 0.0039] },
  Band { nm: 580.0, index: 1.3333, xyz: [0.9163, 0.8700, 0.0017] },
  Band { nm: 600.0, index: 1.3327, xyz: [1.0622, 0.6310, 0.0008] },
  Band { nm: 620.0, index: 1.3321, xyz: [0.8544, 0.3810, 0.0002] },
  Band { nm: 640.0, index: 1.3316, xyz: [0.4479, 0.1750, 0.0] },
  Band { nm: 660.0, index: 1.3311, xyz: [0.1649, 0.0610, 0.0] },
  Band { nm: 680.0, index: 1.3306, xyz: [0.0468, 0.0170, 0.0] },
]

// The bow in white light by Mie's theory, from a moon that's a point.
fn exact_colors(diameter_mm: F64, angles: [F64]) -> List<Color> {
  var colors = List.filled(angles.size, color(0.0, 0.0, 0.0)), white = color(0.0, 0.0, 0.0)
  for band in spectrum {
    xyz = color(band.xyz[0], band.xyz[1], band.xyz[2])
    tint = color(
      xyz.dot(color(3.2406, -1.5372, -0.4986)),
      xyz.dot(color(-0.9689, 1.8758, 0.0415)),
      xyz.dot(color(0.0557, -0.2040, 1.0570)),
    )
    white += tint
    for at, value in mie.spray_scattering(diameter_mm, band.nm, band.index, angles) {
      colors[at] += tint * value
    }
  }

  colors.map(light => light.over(white))
}

// Averages over a grid of points on the moon's disc, which is 0.52° across.
fn seen_by_moonlight(colors: [Color], degrees_per_step: F64) -> List<Color> {
  List.filled_by(colors.size, at => {
    var sum = color(0.0, 0.0, 0.0), points = 0.0
    for x in -13..=13 {
      for y in -13..=13 {
        if x * x + y * y > 13 * 13 { continue }
        near = (F64(at) + F64(x) * 0.02 / degrees_per_step).round()
        sum += colors[near.to_int_clamped(0, colors.size - 1)]
        points += 1.0
      }
    }

    sum * (1.0 / points)
  })
}

// How far a profile is from Mie's theory. `place` is a share of the bow's width. A hue's error is
// the angle in degrees between the two colors, as vectors, and `hue` is the largest across that
// width.
data Errors { place: F64, width: F64, peak: F64, hue: F64, hue_at_peak: F64 }

fn errors_at(diameter: Diameter) -> Errors {
  profile = Profile(diameter)
  step = width_of(profile) / 30.0
  angles = List.filled_by(90, i => profile.primary.radius + F64(i - 50) * step)
  colors = seen_by_moonlight(exact_colors(diameter, angles), step)
  exact = mie.hump_of(angles, colors.map(light => luminance(light)))
  var hue = 0.0
  for at, light in colors {
    if luminance(light) < exact.height / 2.0 { continue }
    hue = max(hue, geometry.angle_between(light, profile.color_at(angles[at])))
  }

  Errors {
    place: (profile.primary.radius - exact.angle).abs() / exact.width,
    width: (width_of(profile) / exact.width - 1.0).abs(),
    peak: (profile.primary.peak / exact.height - 1.0).abs(),
    hue,
    hue_at_peak: geometry.angle_between(colors[50], profile.color_at(profile.primary.radius)),
  }
}

test "in white light, the bow's place, width, brightness and colors agree with Mie's theory" {
  set_time_limit(120s)
  errors = errors_at(each(0.03, 0.05, 0.1, 0.3, 1.0))
  expect errors.place < 0.05 and errors.peak < 0.05
  expect errors.width < 0.15
  expect errors.hue < 5.0
}

// Airy's theory is at its limit here, as README.md says.
test "in the finest mist, the bow is in its place, but up to 30% too narrow" {
  set_time_limit(120s)
  errors = errors_at(each(0.01, 0.02))
  expect errors.place < 0.1 and errors.peak < 0.1
  expect errors.width < 0.3
  expect errors.hue_at_peak < 5.0
}

test "the secondary bow's red, green and blue agree with Mie's theory" {
  set_time_limit(120s)
  diameter: Diameter = each(0.1, 0.3, 1.0)
  profile = Profile(diameter)
  angles = List.filled_by(60, i => 50.0 + F64(i) * 0.1)
  colors = seen_by_moonlight(exact_colors(diameter, angles), 0.1)
  for channel in [0, 1, 2] {
    exact = colors.find_max_by(light => light.component(channel)) else panic("there are angles")
    ours = profile.peak_of(channel, 50, 56)
    expect ours.is_near(angles[exact], 0.25 * width_of(profile))
    expect (profile.color_at(ours).component(channel) / colors[exact].component(channel)).is_near(
      1.0,
      0.1,
    )
  }
}

test "the secondary bow's brightest circle, and its brightness, agree with Mie's theory" {
  set_time_limit(120s)
  diameter: Diameter = each(0.03, 0.1, 1.0)
  profile = Profile(diameter)
  crest = profile.crest(:secondary)
  step = width_of(profile) / 20.0
  angles = List.filled_by(40, i => crest.radius + F64(i - 20) * step)
  levels = seen_by_moonlight(exact_colors(diameter, angles), step).map(light => luminance(light))
  exact = levels.find_max_by(level => level) else panic("there are angles")
  expect crest.radius.is_near(angles[exact], 0.3 * width_of(profile))
  expect (crest.peak / levels[exact]).is_near(1.0, 0.15)
}
