// Where one channel is brightest, between two whole angles.
fn Profile.peak_of(self, channel: vectors.Axis, from: Int, to: Int) -> F64 {
  angles = List.filled_by((to - from) * 100, i => F64(from) + F64(i) / 100.0)
  angles.max_by(angle => @color_at(angle).component(channel)) else panic("there are angles")
}

// 0 for white, and 1 or more for a pure color.
fn saturation(light: Color) -> F64 {
  1.0 - min(light.x, min(light.y, light.z)) / light.max_abs_component()
}

test "large drops put red outside the primary bow and inside the secondary" {
  profile = Profile(1.0)
  expect profile.radius.is_near(41.8, 0.3)
  expect profile.peak_of(0, 35, 46) > profile.peak_of(1, 35, 46) > profile.peak_of(2, 35, 46)
  expect profile.peak_of(0, 46, 60) < profile.peak_of(1, 46, 60) < profile.peak_of(2, 46, 60)
}

test "the band between the bows is darker than the inside" {
  profile = Profile(1.0)
  expect luminance(profile.color_at(46.0)) < luminance(profile.color_at(30.0)) / 100.0
}

test "mist makes a broad white bow, and large drops a narrow vivid one" {
  mist = Profile(0.03)
  drops = Profile(1.0)
  expect mist.width > 5.0
  expect drops.width < 1.2
  expect saturation(mist.color_at(mist.radius)) < 0.15
  expect saturation(drops.color_at(drops.radius + 0.4)) > 0.8
}

test "as droplets grow, the bow gets larger, narrower and brighter" {
  diameters: List<Diameter> = [0.01, 0.02, 0.05, 0.1, 0.3, 0.7]
  profiles = diameters.map(diameter => Profile(diameter))
  for i in 1..profiles.size {
    expect profiles[i].radius > profiles[i - 1].radius
    expect profiles[i].width < profiles[i - 1].width
    expect profiles[i].peak > profiles[i - 1].peak
  }
}

// Here it's the moon's disc and the spread of the colors that blur the bow, and not diffraction.
test "past 0.7 mm, the bow only gets a little larger" {
  profile = Profile(each(1.0, 2.0, 6.0))
  expect profile.radius > Profile(0.7).radius
  expect 0.8 < profile.width < 1.3
  expect 0.12 < profile.peak < 0.14
}

type Microns = Int where 10 <= it <= 6000

test "every size of droplet has a bow, with a color in every direction" (microns: Microns) {
  profile = Profile(F64(microns) / 1000.0)
  expect 33.0 < profile.radius < 42.5
  for angle in 0..=180 { expect luminance(profile.color_at(F64(angle))) >= 0.0 }
}
