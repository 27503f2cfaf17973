// What can be seen of the bows from one place at one time, or why there's nothing to see.
part gaps

import ./airy { Order }
import ./arcs
import ./bow { Profile, luminance, mixed_width }
import ./cliffs { Wedge, touching }
import ./geometry { Bearing, Frame, Ray, Vector, vector }
import ./light { Falls, Moon, Stage }
import ./spray { Cloud }

// The bow's circle is tried at every tenth of a degree.
pub const points_per_degree = 10
const ring_size = 360 * points_per_degree

// In mcd/m². A moonlit sky is about 4.
const faintest_visible = 1.0

// A `Bow` and a `Reason` are both about the primary bow.
pub type Sighting = bow(Bow) | secondary_only(Reason, Outline) | no_bow(Reason)

// Why there's no primary arc, if there's none.
pub fn Sighting.reason(self) -> Reason? {
  match self {
    :bow(_) => none
    :secondary_only(reason, _) | :no_bow(reason) => reason
  }
}

// The longest arc in view. `start` and `length` count points clockwise from the top of the circle,
// and the other angles are in degrees. `brightness` is the arc's highest, and `radius` and `width`
// are those of the bow that all the clouds make there. Where sizes are mixed the radius changes
// along the arc, so its middle has its own.
pub data Bow {
  center: Bearing,
  start: Size,
  length: ArcLength,
  middle_radius: F64,
  radius: F64,
  width: F64,
  brightness: F64,
}

pub type ArcLength = Int where 1 <= it <= ring_size

// Directions along an arc, at even steps from one end to the other, for a camera to take in.
pub data Outline { center: Bearing, directions: List<Vector> }

const outline_steps = 60

pub table Reason | message: Str {
  moon_down      | "the moon is below the horizon"
  moon_too_high  | "the moon is too high, so the bow falls below the spray"
  no_spray       | "no spray lies where the bow would be"
  too_faint      | "too faint: the spray sends back too little moonlight"
  hidden         | "a cliff hides the spray"
  in_shadow      | "the spray is in a cliff's shadow"
}

// The direction that's `share` of the way from the arc's start to its end, on a circle of this
// radius.
pub fn Bow.direction_at(self, share: F64, radius: F64) -> Vector {
  Frame.facing(@center).on_circle(radius, turn_at(F64(@start) + share * F64(@length - 1)))
}

pub fn Bow.middle(self) -> Vector { @direction_at(0.5, @middle_radius) }

// This keeps to the circle of the brightest point, which is near enough to aim a camera by.
pub fn Bow.outline(self) -> Outline {
  Outline {
    center: @center,
    directions: List.filled_by(
      outline_steps + 1,
      i => @direction_at(F64(i) / F64(outline_steps), @radius),
    ),
  }
}

fn turn_at(point: F64) -> F64 { point / F64(points_per_degree) }

pub fn observe(falls: Falls, moon: Moon, eye: Vector) -> Sighting {
  // The center is half a turn from the moon, and as far below the horizon as the moon is above it.
  claim if result is :bow(bow) and 0.0 <= moon.bearing.azimuth <= 360.0 {
    ((bow.center.azimuth - moon.bearing.azimuth).abs() - 180.0).abs() <= 1e-9
      and bow.center.altitude == -moon.bearing.altitude
  }

  // A moon that has set makes no bow, and one that's up is never said to have set.
  claim (result is :no_bow(:moon_down)) == not (moon.bearing.altitude > 0.0)
  claim result is not :secondary_only(:moon_down, _)

  // There's a bow just when some point of its circle is bright enough, under this moon and among
  // these cliffs. Its arc is the longest run of such points that crosses no gap, and its
  // brightness is their highest.
  spec circle = Ring(eye, moon, :primary)
  spec seen = circle.levels(Stage(falls, moon))
  spec gaps = circle.gaps(Stage(falls, moon), circle.readings(Stage(falls, moon)))
  claim if moon.bearing.altitude > 0.0 { (result is :bow(_)) == reaches_visible(seen) }
  claim if result is :bow(bow) { is_longest_arc(bow, seen.map(level => level >= 1.0), gaps) }
  claim if result is :bow(bow) { is_highest(bow.brightness, seen, bow.start, bow.length) }

  // The radius is the one that's measured at a point of the arc that has that brightness.
  claim if result is :bow(bow) {
    any at in bow.start..bow.start + bow.length {
      seen[at % ring_size] == bow.brightness
        and Ring(eye, moon, :primary).reading(Stage(falls, moon), at % ring_size) is some(reading)
        and identical(bow.radius, reading.radius)
    }
  }

  // The middle has the radius that's measured there, or at the point before if it's between two.
  claim if result is :bow(bow) {
    every at in bow.start..bow.start + bow.length {
      if 0 <= (bow.start + bow.length - 1 - at) - (at - bow.start) <= 1 {
        Ring(eye, moon, :primary).reading(Stage(falls, moon), at % ring_size) is some(reading)
          and identical(bow.middle_radius, reading.radius)
      }
    }
  }

  // It says that there's no bow just when neither bow is bright enough anywhere.
  claim if moon.bearing.altitude > 0.0 {
    (result is :no_bow(_))
      == not (reaches_visible(seen)
        or reaches_visible(Ring(eye, moon, :secondary).levels(Stage(falls, moon))))
  }

  // With the moon up, the reason is the first of NOTES.md's that applies.
  claim if result.reason() is some(reason) and moon.bearing.altitude > 0.0 {
    reason == why_unseen(Stage(falls, moon), Ring(eye, moon, :primary), moon)
  }

  // A scene that has no cliffs is never told that one is in the way.
  claim if falls.cliffs.is_empty() { result.reason() is not some(:in_shadow | :hidden) }

  if not moon.is_up() { return :no_bow(:moon_down) }

  stage = Stage(falls, moon)
  ring = Ring(eye, moon, :primary)
  readings = ring.readings(stage)
  levels = levels_of(readings)
  arc = ring.longest_arc(stage, readings) else {
    reason = why_unseen(stage, ring, moon)
    outline = secondary_outline(stage, moon, eye) else return :no_bow(reason)
    return :secondary_only(reason, outline)
  }

  brightest = brightest_point(levels, arc)
  radius = ring.lit_reading(stage, brightest).radius
  middle = (arc.start + (arc.length - 1) / 2) % ring_size
  :bow(Bow {
    center: moon.bow_center(),
    start: arc.start,
    length: arc.length,
    middle_radius: ring.lit_reading(stage, middle).radius,
    radius,
    width: ring.width(stage, radius, brightest),
    brightness: levels[brightest],
  })
}

// The secondary bow's longest arc, if any of it is visible.
fn secondary_outline(stage: Stage, moon: Moon, eye: Vector) -> Outline? {
  ring = Ring(eye, moon, :secondary)
  arc = try ring.longest_arc(stage, ring.readings(stage))
  directions = List.filled_by(outline_steps + 1, i => {
    point = (arc.start + (arc.length - 1) * i / outline_steps) % ring_size
    ring.ray(ring.lit_reading(stage, point).radius, point).direction
  })

  Outline { center: moon.bow_center(), directions }
}

// The claims write out the 1 mcd/m² of README.md, so that they don't follow a slip in the code's.
spec fn reaches_visible(levels: [F64]) -> Bool {
  any level in levels { level >= 1.0 }
}

spec fn is_longest_arc(bow: Bow, ring: [Bool], gaps: [Bool]) -> Bool {
  arcs.is_unbroken(ring, gaps, bow.start, bow.length) and every start: Int {
    every length: Int {
      if arcs.is_unbroken(ring, gaps, start, length) { length <= bow.length }
    }
  }
}

// `level` is that of a point on the arc, and no point on it has a higher one.
spec fn is_highest(level: F64, levels: [F64], start: Int, length: Int) -> Bool {
  levels.size == ring_size
    and (any at in start..start + length { levels[at.floor_mod(ring_size)] == level })
    and every at in start..start + length { levels[at.floor_mod(ring_size)] <= level }
}

fn brightest_point(levels: [F64], arc: arcs.Arc) -> Size {
  proved require levels.size == ring_size
  proved require arcs.is_all_seen(levels.map(level => level >= 1.0), arc.start, arc.length)

  claim result < ring_size and is_highest(levels[result], levels, arc.start, arc.length)
  claim any at in arc.start..arc.start + arc.length { at.floor_mod(ring_size) == result }

  points = List.filled_by(arc.length, i => (arc.start + i) % ring_size)
  prove every at in arc.start..arc.start + arc.length { points[at - arc.start] == at % ring_size }
  best = points.find_max_by(point => levels[point]) else panic("an arc has a point")
  prove points[best] == (arc.start + best).floor_mod(ring_size)
  points[best]
}

fn is_visible(level: F64) -> Bool { level >= faintest_visible }

// One bow's circle, as one viewer sees it. The frame faces its center. Spray that's further away
// than `reach` is left out.
data Ring { eye: Vector, frame: Frame, order: Order, reach: F64 = F64.infinity() }

fn Ring.new(eye: Vector, moon: Moon, order: Order) -> Ring {
  // The claims on `observe` measure this ring, so they rely on its being the right one.
  claim identical(result.eye, eye) and identical(result.frame, Frame.facing(moon.bow_center()))
  claim result.order == order and result.reach == F64.infinity()

  Ring { eye, frame: Frame.facing(moon.bow_center()), order }
}

// Each cloud's bow has a radius of its own, so each is measured along its own ray.
fn Ring.ray(self, radius: F64, point: Int) -> Ray {
  Ray { origin: @eye, direction: @frame.on_circle(radius, turn_at(F64(point))) }
}

// The radius that a point of the bow is measured at, and the luminance there.
data Reading { radius: F64, level: F64 }

// Only light from the same direction adds up, so this tries the circles of the clouds that shine at
// the point, and takes the brightest. It's none if no cloud does.
fn Ring.reading(self, stage: Stage, point: Int) -> Reading? {
  // An arc gets no moonlight from spray that's in a shadow, behind a cliff or under the ground.
  claim before Stage.gather_span(_, line, _, span) {
    identical(line.ray.origin, @eye) and stage.is_clear(line.ray, span)
  }

  peaks = @peaks(stage, point)
  radii_to_try(stage.falls.profiles, @order, peaks)
    .map(radius => Reading { radius, level: @level_on(stage, peaks, radius, point) })
    .max_by(reading => reading.level)
}

// The luminance of each cloud's own bow.
fn Ring.peaks(self, stage: Stage, point: Int) -> List<F64> {
  List.filled_by(stage.falls.profiles.size, cloud => {
    crest = stage.falls.profiles[cloud].crest(@order)
    @gather(stage, cloud, crest.radius, point) * crest.peak
  })
}

// The luminance of all the clouds together, on the circle of this radius.
fn Ring.level_on(self, stage: Stage, peaks: [F64], radius: F64, point: Int) -> F64 {
  profiles = stage.falls.profiles
  by_cloud = List.filled_by(profiles.size, cloud => {
    if peaks[cloud] == 0.0 or profiles[cloud].crest(@order).radius == radius { return peaks[cloud] }

    // A cloud counts for no more than its own bow, or the glow inside a bow would pass for one.
    level = @gather(stage, cloud, radius, point) * luminance(profiles[cloud].color_at(radius))
    min(level, peaks[cloud])
  })

  by_cloud.sum()
}

// The point has to be on a visible arc.
fn Ring.lit_reading(self, stage: Stage, point: Int) -> Reading {
  @reading(stage, point) else panic("every point of an arc is lit")
}

// Each cloud is taken to be as thick and as well lit across the bow as it is on this radius.
fn Ring.width(self, stage: Stage, radius: F64, point: Int) -> F64 {
  amounts = List.filled_by(stage.falls.clouds.size, cloud => @gather(stage, cloud, radius, point))
  mixed_width(stage.falls.profiles, amounts, radius)
}

// Each circle takes a ray through all of the spray, so trying every one would be far too slow.
const max_circles = 3

// `peaks[i]` is the luminance of cloud i's own bow. The brightest of those is always tried, and
// then the circles that would have most light if each cloud were as thick there as on its own.
fn radii_to_try(profiles: [Profile], order: Order, peaks: [F64]) -> List<F64> {
  brightest = peaks.find_max_by(peak => peak) else return []
  var radii = List<F64>()
  for cloud, peak in peaks {
    if peak > 0.0 { radii.push_unique(profiles[cloud].crest(order).radius) }
  }

  radii.sort_by(radius => {
    var estimate = 0.0
    for cloud, profile in profiles {
      estimate += peaks[cloud] * luminance(profile.color_at(radius)) / profile.crest(order).peak
    }

    (radius != profiles[brightest].crest(order).radius, -estimate)
  })

  radii.first_items(max_circles)
}

// One cloud's moonlight, at a point of the circle that has this radius.
fn Ring.gather(self, stage: Stage, cloud: Size, radius: F64, point: Int) -> F64 {
  claim before Stage.gather_span(_, line, _, span) {
    identical(line.ray.origin, @eye) and stage.is_clear(line.ray, span)
  }

  // Only a ring that's given a reach leaves out any spray that's in view.
  claim before Stage.gather(_, line, _) {
    every distance: F64 {
      if distance < @reach and stage.is_in_view(line.ray, distance) { distance < line.end }
    }
  }

  ray = @ray(radius, point)

  // Most rays miss the cloud, and this spares them the cost of a sightline.
  if stage.falls.clouds[cloud].chord(ray) is none { return 0.0 }
  var line = stage.sightline(ray)
  line.end = min(line.end, @reach)
  stage.gather(line, cloud)
}

fn Ring.readings(self, stage: Stage) -> List<Reading?> {
  claim before Ring.reading(ring, measured, _) {
    identical(ring, self) and identical(measured, stage)
  }

  List.filled_by(ring_size, point => @reading(stage, point))
}

fn levels_of(readings: [Reading?]) -> List<F64> { readings.map(reading => reading?.level else 0.0) }

// The bow's luminance at each point of the circle.
fn Ring.levels(self, stage: Stage) -> List<F64> {
  claim before Ring.reading(ring, measured, _) {
    identical(ring, self) and identical(measured, stage)
  }

  levels_of(@readings(stage))
}

fn Ring.longest_arc(self, stage: Stage, readings: [Reading?]) -> arcs.Arc? {
  arcs.longest(levels_of(readings).map(level => is_visible(level)), @gaps(stage, readings))
}

fn Ring.shows_bow(self, stage: Stage) -> Bool { @levels(stage).any(level => is_visible(level)) }

// Whether any spray in the open air lies on the circle, however thin it is.
fn Ring.meets_spray(self, falls: Falls) -> Bool {
  claim result == any at, cloud in falls.clouds {
    any point in 0..ring_size {
      meets(falls, @ray(falls.profiles[at].crest(@order).radius, point), cloud)
    }
  }

  for at, cloud in falls.clouds {
    for point in 0..ring_size {
      if meets(falls, @ray(falls.profiles[at].crest(@order).radius, point), cloud) { return true }
    }
  }

  false
}

// A cliff is only blamed if the bow would show without it. So the shadows are taken away first, and
// then the view is cleared too. Neither sets free the spray that's inside the rock.
fn why_unseen(stage: Stage, ring: Ring, moon: Moon) -> Reason {
  spec is_on_circle = ring.meets_spray(stage.falls)
  spec shows_unshaded = reaches_visible(ring.levels(stage.unshaded()))
  spec shows_bare = reaches_visible(ring.levels(stage.bare()))
  claim match result {
    :moon_down => false
    :moon_too_high => not is_on_circle and is_below_all_spray(stage.falls, ring.eye, moon)
    :no_spray => not is_on_circle and not is_below_all_spray(stage.falls, ring.eye, moon)
    :in_shadow => is_on_circle and shows_unshaded
    :hidden => is_on_circle and not shows_unshaded and shows_bare
    :too_faint => is_on_circle and not shows_unshaded and not shows_bare
  }

  if not ring.meets_spray(stage.falls) {
    return if is_below_all_spray(stage.falls, ring.eye, moon) { :moon_too_high } else { :no_spray }
  }

  if ring.shows_bow(stage.unshaded()) { return :in_shadow }
  if ring.shows_bow(stage.bare()) { return :hidden }
  :too_faint
}

// Whether even the top of the bow passes under all the spray that's in the open air, whatever the
// moon's azimuth. From above the spray, a high moon can still give a bow.
fn is_below_all_spray(falls: Falls, eye: Vector, moon: Moon) -> Bool {
  // A moon is never called too high while any of a bow is above the horizon.
  claim if result {
    every profile in falls.profiles { profile.radius - moon.bearing.altitude < 0.0 }
  }

  var has_spray = false
  for at, cloud in falls.clouds {
    top = falls.profiles[at].radius - moon.bearing.altitude
    if not (top < 0.0) { return false }
    for point in 0..ring_size {
      direction = Bearing { azimuth: turn_at(F64(point)), altitude: top }.direction()
      if meets(falls, Ray { origin: eye, direction }, cloud) { return false }
    }

    // None of the cloud is on that line, but rock can cut a piece of it off below.
    ends = column_ends(falls, cloud)
    if ends.is_empty() { continue }
    if ends.all(end => end.z < eye.z - touching) { return false }
    if ends.any(end => Bearing.of(end - eye).altitude < top) { return false }
    has_spray = true
  }

  has_spray
}

const columns_each_way = 20

// The tops and bottoms of a cloud's spray that's in the open air, on a grid of upright lines.
fn column_ends(falls: Falls, cloud: Cloud) -> List<Vector> {
  var ends = List<Vector>()
  for east in -columns_each_way..=columns_each_way {
    for north in -columns_each_way..=columns_each_way {
      step = vector(F64(east), F64(north), F64(columns_each_way)) * (1.0 / F64(columns_each_way))
      down = Ray { origin: cloud.center + cloud.radii.times(step), direction: -geometry.zenith }
      for span in falls.open_spray(cloud, down) {
        ends.extend([down.at(span.from), down.at(span.to)])
      }
    }
  }

  ends
}

fn meets(falls: Falls, ray: Ray, cloud: Cloud) -> Bool {
  not falls.open_spray(cloud, ray).is_empty()
}
