// Measures how bright a bow is, at each point around its circle.
part gaps

import ./airy { Order }
import ./arcs
import ./bow { Profile, luminance, mixed_width }
import ./cliffs { Wedge }
import ./geometry { Frame, Ray, Vector }
import ./light { Moon, Stage }

// The bow's circle is tried at every tenth of a degree.
pub const points_per_degree = 10
pub const ring_size = 360 * points_per_degree

pub fn turn_at(point: F64) -> F64 { point / F64(points_per_degree) }

// In mcd/m². A moonlit sky is about 4.
const faintest_visible = 1.0

fn is_visible(level: F64) -> Bool { level >= faintest_visible }

// The claims write out the 1 mcd/m² of README.md, so that they don't follow a slip in the code's.
pub spec fn reaches_visible(levels: [F64]) -> Bool {
  any level in levels { level >= 1.0 }
}

// One bow's circle, as one viewer sees it. The frame faces its center. Spray that's further away
// than `reach` is left out.
pub data Ring { eye: Vector, frame: Frame, order: Order, reach: F64 = F64.infinity() }

pub fn Ring.new(eye: Vector, moon: Moon, order: Order) -> Ring {
  // The claims on `observe` measure this ring, so they rely on its being the right one.
  claim identical(result.eye, eye) and identical(result.frame, Frame.facing(moon.bow_center()))
  claim result.order == order and result.reach == F64.infinity()

  Ring { eye, frame: Frame.facing(moon.bow_center()), order }
}

// Each cloud's bow has a radius of its own, so each is measured along its own ray.
pub fn Ring.ray(self, radius: F64, point: Int) -> Ray {
  Ray { origin: @eye, direction: @frame.on_circle(radius, turn_at(F64(point))) }
}

// The radius that a point of the bow is measured at, and the luminance there.
pub data Reading { radius: F64, level: F64 }

// Only light from the same direction adds up, so this tries the circles of the clouds that shine at
// the point, and takes the brightest. It's none if no cloud does.
pub fn Ring.reading(self, stage: Stage, point: Int) -> Reading? {
  // An arc gets no moonlight from spray that's in a shadow, behind a cliff or under the ground.
  claim before Stage.gather_span(_, line, _, span) {
    identical(line.ray.origin, @eye) and stage.is_clear(line.ray, span)
  }

  peaks = @peaks(stage, point)
  radii_to_try(stage.falls.profiles, @order, peaks)
    .map(radius => Reading { radius, level: @level_on(stage, peaks, radius, point) })
    .max_by(reading => reading.level)
}

// The luminance of each cloud's own bow.
fn Ring.peaks(self, stage: Stage, point: Int) -> List<F64> {
  List.filled_by(stage.falls.profiles.size, cloud => {
    crest = stage.falls.profiles[cloud].crest(@order)
    @gather(stage, cloud, crest.radius, point) * crest.peak
  })
}

// The luminance of all the clouds together, on the circle of this radius.
fn Ring.level_on(self, stage: Stage, peaks: [F64], radius: F64, point: Int) -> F64 {
  profiles = stage.falls.profiles
  by_cloud = List.filled_by(profiles.size, cloud => {
    if peaks[cloud] == 0.0 or profiles[cloud].crest(@order).radius == radius { return peaks[cloud] }

    // A cloud counts for no more than its own bow, or the glow inside a bow would pass for one.
    level = @gather(stage, cloud, radius, point) * luminance(profiles[cloud].color_at(radius))
    min(level, peaks[cloud])
  })

  by_cloud.sum()
}

// The point has to be on a visible arc.
pub fn Ring.lit_reading(self, stage: Stage, point: Int) -> Reading {
  @reading(stage, point) else panic("every point of an arc is lit")
}

// Each cloud is taken to be as thick and as well lit across the bow as it is on this radius.
pub fn Ring.width(self, stage: Stage, radius: F64, point: Int) -> F64 {
  amounts = List.filled_by(stage.falls.clouds.size, cloud => @gather(stage, cloud, radius, point))
  mixed_width(stage.falls.profiles, amounts, radius)
}

// Each circle takes a ray through all of the spray, so trying every one would be far too slow.
const max_circles = 3

// `peaks[i]` is the luminance of cloud i's own bow. The brightest of those is always tried, and
// then the circles that would have most light if each cloud were as thick there as on its own.
fn radii_to_try(profiles: [Profile], order: Order, peaks: [F64]) -> List<F64> {
  brightest = peaks.find_max_by(peak => peak) else return []
  var radii = List<F64>()
  for cloud, peak in peaks {
    if peak > 0.0 { radii.push_unique(profiles[cloud].crest(order).radius) }
  }

  radii.sort_by(radius => {
    var estimate = 0.0
    for cloud, profile in profiles {
      estimate += peaks[cloud] * luminance(profile.color_at(radius)) / profile.crest(order).peak
    }

    (radius != profiles[brightest].crest(order).radius, -estimate)
  })

  radii.first_items(max_circles)
}

// One cloud's moonlight, at a point of the circle that has this radius.
fn Ring.gather(self, stage: Stage, cloud: Size, radius: F64, point: Int) -> F64 {
  claim before Stage.gather_span(_, line, _, span) {
    identical(line.ray.origin, @eye) and stage.is_clear(line.ray, span)
  }

  // Only a ring that's given a reach leaves out any spray that's in view.
  claim before Stage.gather(_, line, _) {
    every distance: F64 {
      if distance < @reach and stage.is_in_view(line.ray, distance) { distance < line.end }
    }
  }

  ray = @ray(radius, point)

  // Most rays miss the cloud, and this spares them the cost of a sightline.
  if stage.falls.clouds[cloud].chord(ray) is none { return 0.0 }
  var line = stage.sightline(ray)
  line.end = min(line.end, @reach)
  stage.gather(line, cloud)
}

pub fn Ring.readings(self, stage: Stage) -> List<Reading?> {
  claim before Ring.reading(ring, measured, _) {
    identical(ring, self) and identical(measured, stage)
  }

  List.filled_by(ring_size, point => @reading(stage, point))
}

pub fn levels_of(readings: [Reading?]) -> List<F64> {
  readings.map(reading => reading?.level else 0.0)
}

// The bow's luminance at each point of the circle.
pub fn Ring.levels(self, stage: Stage) -> List<F64> {
  claim before Ring.reading(ring, measured, _) {
    identical(ring, self) and identical(measured, stage)
  }

  levels_of(@readings(stage))
}

pub fn Ring.longest_arc(self, stage: Stage, readings: [Reading?]) -> arcs.Arc? {
  arcs.longest(levels_of(readings).map(level => is_visible(level)), @gaps(stage, readings))
}

pub fn Ring.shows_bow(self, stage: Stage) -> Bool { @levels(stage).any(level => is_visible(level)) }
