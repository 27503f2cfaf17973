// Cliffs and their shadows. Both are convex solids, so a ray crosses each in a single span, which
// is worked out directly. Sampling along the ray would let light leak at a shadow's edge.
import ./geometry { Bearing, Ray, Vector, vector }
import ./spans { Span }

// The points p for which `normal.dot(p) <= offset`. The boundary is included, so that no light
// slips between two blocks that touch. `normal` has length 1, or 0 for all of space.
data HalfSpace { normal: Vector, offset: F64 }

// Rounding would still open a crack between such blocks. So a point within this many meters of a
// boundary is on it, and a ray within this many radians of it runs along it.
pub const touching = 1e-6
const grazing = 1e-12

// How far inside the point is.
fn HalfSpace.room(self, point: Vector) -> F64 {
  room = @offset - @normal.dot(point)
  if room.abs() < touching { 0.0 } else { room }
}

pub type Solid { sides: List<HalfSpace> }

pub fn Solid.contains(self, point: Vector) -> Bool { @sides.all(side => side.room(point) >= 0.0) }

// Returns the part of the ray, from its origin on, that's inside the solid, once each of its sides
// is moved out by `margin`.
pub fn Solid.crossing(self, ray: Ray, margin: F64 = 0.0) -> Span? {
  var from = 0.0, to = F64.infinity()
  for side in @sides {
    room = side.room(ray.origin) + margin
    rate = side.normal.dot(ray.direction)
    if rate > grazing {
      to = min(to, room / rate)
    } else if rate < -grazing {
      from = max(from, room / rate)
    } else if room < 0.0 {
      return none
    }

    if from >= to { return none }
  }

  Span.between(from, to)
}

// Which way the surface faces, at a point on it.
pub fn Solid.normal_at(self, point: Vector) -> Vector {
  side = @sides.min_by(side => side.room(point)) else panic("a solid has sides")
  side.normal
}

pub type Cliff { pub readonly rock: Solid, axes: [Vector; 3], corners: List<Vector> }

// The block between two opposite corners, turned clockwise about its middle by `turn` degrees.
pub fn Cliff.new(corner: Vector, opposite: Vector, turn: F64) -> Cliff {
  low = corner.min(opposite)
  high = corner.max(opposite)
  middle = (low + high) * 0.5
  north = Bearing { azimuth: turn, altitude: 0.0 }.direction()
  axes = [vector(north.y, -north.x, 0.0), north, geometry.zenith]

  var sides = List<HalfSpace>()
  for at, normal in axes {
    shift = normal.dot(middle) - middle.component(at)
    sides.push(HalfSpace { normal, offset: high.component(at) + shift })
    sides.push(HalfSpace { normal: -normal, offset: -(low.component(at) + shift) })
  }

  var corners = List<Vector>()
  for x in [low.x, high.x] {
    for y in [low.y, high.y] {
      for z in [low.z, high.z] {
        level = middle + axes[0] * (x - middle.x) + axes[1] * (y - middle.y)
        corners.push(vector(level.x, level.y, z))
      }
    }
  }

  Cliff { rock: Solid { sides }, axes, corners }
}

// The flat slice of space between two directions from an eye.
pub type Wedge { eye: Vector, normal: Vector, inward: [Vector; 2] }

pub fn Wedge.new(eye: Vector, one: Vector, other: Vector) -> Wedge {
  normal = one.cross(other).normalize_or_zero()
  Wedge { eye, normal, inward: [normal.cross(one), other.cross(normal)] }
}

// How far away a straight edge goes through the wedge. Its ends are measured from the eye.
fn Wedge.distance_to(self, from: Vector, to: Vector) -> F64? {
  (from_side, to_side) = (@normal.dot(from), @normal.dot(to))
  if (from_side < 0.0) == (to_side < 0.0) { return none }

  // An edge that the viewer stands on is in no direction at all.
  if from.cross(to).length() < 2.0 * touching * (to - from).length() { return none }
  place = from.mix(to, from_side / (from_side - to_side))
  distance = place.length()
  if @inward.all(side => side.dot(place) >= -grazing * distance) { distance } else { none }
}

// How far it is to the nearest place where one of the block's edges goes through the wedge. A block
// that slips between two rays has such a place, however thin it is.
pub fn Cliff.distance_to_edge(self, wedge: Wedge) -> F64? {
  // Most blocks lie far to one side.
  half_diagonal = (@corners[7] - @corners[0]) * 0.5
  if wedge.normal.dot(@corners[0] + half_diagonal - wedge.eye).powi(2)
      > half_diagonal.length_squared() {
    return none
  }

  var distances = List<F64>()
  for start, corner in @corners {
    // An edge joins two corners whose numbers differ in one bit.
    for bit in [1, 2, 4] {
      if (start & bit) != 0 { continue }
      (from, to) = (corner - wedge.eye, @corners[start + bit] - wedge.eye)
      if wedge.distance_to(from, to) is some(distance) { distances.push(distance) }
    }
  }

  distances.min()
}

// Whether the ray is in the rock from its very start.
fn Cliff.stops(self, ray: Ray) -> Bool { @rock.crossing(ray)?.from == 0.0 }

// Which cliff a point is buried in, if there's no way from it into the air. A point on a block's
// surface can be buried too, where that meets the ground or another block.
pub fn find_burying(cliffs: [Cliff], point: Vector) -> Size? {
  var ways = List<Ray>()
  for azimuth in 0..360 {
    for altitude in [45.0, -45.0] {
      direction = Bearing { azimuth: F64(azimuth), altitude }.direction()
      ray = Ray { origin: point, direction }
      if ray.distance_to_ground() > 0.0 { ways.push(ray) }
    }
  }

  if not ways.all(ray => cliffs.any(cliff => cliff.stops(ray))) { return none }
  cliffs.find_max_by(cliff => ways.count(ray => cliff.stops(ray)))
}

// Returns all the points from which the cliff hides the moon. That's the block swept away from the
// moon, so it's bounded by the faces that the moon lights and by planes that graze the edges.
pub fn Cliff.shadow(self, to_moon: Vector) -> Solid {
  var sides = @rock.sides.filter(side => side.normal.dot(to_moon) >= 0.0)
  for axis in @axes {
    across = axis.cross(to_moon).normalize_or_zero()
    for normal in [across, -across] {
      var offset = -F64.infinity()
      for corner in @corners { offset = max(offset, normal.dot(corner)) }
      sides.push(HalfSpace { normal, offset })
    }
  }

  Solid { sides }
}
