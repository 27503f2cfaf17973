// Each size of droplet has its bow on a circle of its own. This adds up the bows of several sizes,
// at one point around those circles.
//
// The caller supplies `gather(cloud, radius)`, which is the moonlight that one cloud intercepts
// there, on the circle of that radius.
import ./airy { Order }
import ./bow { Profile, luminance }

// The radius that a point of the bow is measured at, and the luminance there.
pub data Reading { radius: F64, level: F64 }

// Only light from the same direction adds up, so this tries the circles of the clouds that shine at
// the point, and takes the brightest. It's none if no cloud does.
pub fn brightest(profiles: [Profile], order: Order, gather: fn(Size, F64) -> F64) -> Reading? {
  mixture = Mixture(profiles, order, gather)
  mixture.radii_to_try()
    .map(radius => Reading { radius, level: mixture.level_on(radius, gather) })
    .max_by(reading => reading.level)
}

// The luminance of all the clouds together, on the circle of this radius.
pub fn level_on(
  radius: F64,
  profiles: [Profile],
  order: Order,
  gather: fn(Size, F64) -> F64,
) -> F64 {
  Mixture(profiles, order, gather).level_on(radius, gather)
}

// `peaks[i]` is the luminance of cloud i's own bow.
data Mixture { profiles: [Profile], order: Order, peaks: List<F64> }

fn Mixture.new(profiles: [Profile], order: Order, gather: fn(Size, F64) -> F64) -> Mixture {
  peaks = List.filled_by(profiles.size, cloud => {
    crest = profiles[cloud].crest(order)
    gather(cloud, crest.radius) * crest.peak
  })

  Mixture { profiles, order, peaks }
}

fn Mixture.radius_of(self, cloud: Size) -> F64 { @profiles[cloud].crest(@order).radius }

fn Mixture.level_on(self, radius: F64, gather: fn(Size, F64) -> F64) -> F64 {
  by_cloud = List.filled_by(@peaks.size, cloud => {
    peak = @peaks[cloud]
    if peak == 0.0 or @radius_of(cloud) == radius { return peak }

    // A cloud counts for no more than its own bow, or the glow inside a bow would pass for one.
    min(gather(cloud, radius) * luminance(@profiles[cloud].color_at(radius)), peak)
  })

  by_cloud.sum()
}

// Each circle takes a ray through all of the spray, so trying every one would be far too slow.
const max_circles = 3

// The brightest cloud's circle is always tried, and then those that would have most light if each
// cloud were as thick there as on its own.
fn Mixture.radii_to_try(self) -> List<F64> {
  brightest_cloud = @peaks.find_max_by(peak => peak) else return []
  var radii = List<F64>()
  for cloud, peak in @peaks {
    if peak > 0.0 { radii.push_unique(@radius_of(cloud)) }
  }

  radii.sort_by(radius => {
    var estimate = 0.0
    for cloud, profile in @profiles {
      estimate += @peaks[cloud] * luminance(profile.color_at(radius)) / profile.crest(@order).peak
    }

    (radius != @radius_of(brightest_cloud), -estimate)
  })

  radii.first_items(max_circles)
}
