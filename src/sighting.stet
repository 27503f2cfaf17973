// What can be seen of the bows from one place at one time, or why there's nothing to see.
import ./arcs
import ./geometry { Bearing, Frame, Vector }
import ./light { Falls, Moon, Stage }
import ./reasons { Reason, why_unseen }
import ./ring { Ring, Survey, reaches_visible, ring_size, turn_at }

// A `Bow` and a `Reason` are both about the primary bow.
pub type Sighting = bow(Bow) | secondary_only(Reason, Outline) | no_bow(Reason)

// Why there's no primary arc, if there's none.
pub fn Sighting.reason(self) -> Reason? {
  match self {
    :bow(_) => none
    :secondary_only(reason, _) | :no_bow(reason) => reason
  }
}

// The longest arc in view. `start` and `length` count points clockwise from the top of the circle,
// and the other angles are in degrees. `brightness` is the arc's highest, and `radius` and `width`
// are those of the bow that all the clouds make there. Where sizes are mixed the radius changes
// along the arc, so its middle has its own.
pub data Bow {
  center: Bearing,
  start: Size,
  length: ArcLength,
  middle_radius: F64,
  radius: F64,
  width: F64,
  brightness: F64,
}

pub type ArcLength = Int where 1 <= it <= ring_size

// Directions along an arc, at even steps from one end to the other, for a camera to take in.
pub data Outline { center: Bearing, directions: List<Vector> }

const outline_steps = 60

// The direction that's `share` of the way from the arc's start to its end, on a circle of this
// radius.
pub fn Bow.direction_at(self, share: F64, radius: F64) -> Vector {
  Frame.facing(@center).on_circle(radius, turn_at(F64(@start) + share * F64(@length - 1)))
}

pub fn Bow.middle(self) -> Vector { @direction_at(0.5, @middle_radius) }

// This keeps to the circle of the brightest point, which is near enough to aim a camera by.
pub fn Bow.outline(self) -> Outline {
  Outline {
    center: @center,
    directions: List.filled_by(
      outline_steps + 1,
      i => @direction_at(F64(i) / F64(outline_steps), @radius),
    ),
  }
}

pub fn observe(falls: Falls, moon: Moon, eye: Vector) -> Sighting {
  // The center is half a turn from the moon, and as far below the horizon as the moon is above it.
  claim if result is :bow(bow) and 0.0 <= moon.bearing.azimuth <= 360.0 {
    ((bow.center.azimuth - moon.bearing.azimuth).abs() - 180.0).abs() <= 1e-9
      and bow.center.altitude == -moon.bearing.altitude
  }

  // A moon that has set makes no bow, and one that's up is never said to have set.
  claim (result is :no_bow(:moon_down)) == not (moon.bearing.altitude > 0.0)
  claim result is not :secondary_only(:moon_down, _)

  // There's a bow just when some point of its circle is bright enough, under this moon and among
  // these cliffs. Its arc is the longest run of such points that crosses no gap, and its
  // brightness is their highest.
  spec moonlit = Stage(falls, moon)
  spec primary = Survey(Ring(eye, moon, :primary), moonlit)
  spec seen = primary.levels()
  spec gaps = primary.gaps()
  claim if moon.bearing.altitude > 0.0 { (result is :bow(_)) == reaches_visible(seen) }
  claim if result is :bow(bow) { is_longest_arc(bow, seen.map(level => level >= 1.0), gaps) }
  claim if result is :bow(bow) { is_highest(bow.brightness, seen, bow.start, bow.length) }

  // The radius is the one that's measured at a point of the arc that has that brightness.
  claim if result is :bow(bow) {
    any at in bow.start..bow.start + bow.length {
      seen[at % ring_size] == bow.brightness
        and primary.readings[at % ring_size] is some(reading)
        and identical(bow.radius, reading.radius)
    }
  }

  // The middle has the radius that's measured there, or at the point before if it's between two.
  claim if result is :bow(bow) {
    every at in bow.start..bow.start + bow.length {
      if 0 <= (bow.start + bow.length - 1 - at) - (at - bow.start) <= 1 {
        primary.readings[at % ring_size] is some(reading)
          and identical(bow.middle_radius, reading.radius)
      }
    }
  }

  // It says that there's no bow just when neither bow is bright enough anywhere.
  claim if moon.bearing.altitude > 0.0 {
    (result is :no_bow(_))
      == not (reaches_visible(seen)
        or reaches_visible(Survey(Ring(eye, moon, :secondary), moonlit).levels()))
  }

  // With the moon up, the reason is the first of NOTES.md's that applies.
  claim if result.reason() is some(reason) and moon.bearing.altitude > 0.0 {
    reason == why_unseen(moonlit, primary.ring, moon)
  }

  // A scene that has no cliffs is never told that one is in the way.
  claim if falls.cliffs.is_empty() { result.reason() is not some(:in_shadow | :hidden) }

  if not moon.is_up() { return :no_bow(:moon_down) }

  stage = Stage(falls, moon)
  ring = Ring(eye, moon, :primary)
  survey = Survey(ring, stage)
  arc = survey.longest_arc() else {
    reason = why_unseen(stage, ring, moon)
    outline = secondary_outline(stage, moon, eye) else return :no_bow(reason)
    return :secondary_only(reason, outline)
  }

  levels = survey.levels()
  brightest = brightest_point(levels, arc)
  radius = survey.radius_at(brightest)
  middle = (arc.start + (arc.length - 1) / 2) % ring_size
  :bow(Bow {
    center: moon.bow_center(),
    start: arc.start,
    length: arc.length,
    middle_radius: survey.radius_at(middle),
    radius,
    width: ring.width(stage, radius, brightest),
    brightness: levels[brightest],
  })
}

// The secondary bow's longest arc, if any of it is visible.
fn secondary_outline(stage: Stage, moon: Moon, eye: Vector) -> Outline? {
  ring = Ring(eye, moon, :secondary)
  survey = Survey(ring, stage)
  arc = try survey.longest_arc()
  directions = List.filled_by(outline_steps + 1, i => {
    point = (arc.start + (arc.length - 1) * i / outline_steps) % ring_size
    ring.ray(survey.radius_at(point), point).direction
  })

  Outline { center: moon.bow_center(), directions }
}

spec fn is_longest_arc(bow: Bow, ring: [Bool], gaps: [Bool]) -> Bool {
  arcs.is_unbroken(ring, gaps, bow.start, bow.length) and every start: Int {
    every length: Int {
      if arcs.is_unbroken(ring, gaps, start, length) { length <= bow.length }
    }
  }
}

// `level` is that of a point on the arc, and no point on it has a higher one.
spec fn is_highest(level: F64, levels: [F64], start: Int, length: Int) -> Bool {
  levels.size == ring_size
    and (any at in start..start + length { levels[at.floor_mod(ring_size)] == level })
    and every at in start..start + length { levels[at.floor_mod(ring_size)] <= level }
}

fn brightest_point(levels: [F64], arc: arcs.Arc) -> Size {
  proved require levels.size == ring_size
  proved require arcs.is_all_seen(levels.map(level => level >= 1.0), arc.start, arc.length)

  claim result < ring_size and is_highest(levels[result], levels, arc.start, arc.length)
  claim any at in arc.start..arc.start + arc.length { at.floor_mod(ring_size) == result }

  points = List.filled_by(arc.length, i => (arc.start + i) % ring_size)
  prove every at in arc.start..arc.start + arc.length { points[at - arc.start] == at % ring_size }
  best = points.find_max_by(point => levels[point]) else panic("an arc has a point")
  prove points[best] == (arc.start + best).floor_mod(ring_size)
  points[best]
}
