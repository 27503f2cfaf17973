// Finds the gaps in an arc: where a cliff stands across the bow between two of its points, and so
// hides neither.
//
// A step from one point to the next is *cut* if a cliff hides the bow on the way. Where sizes are
// mixed, the cliff may cross only some of their circles, so the arc may take a *detour* along
// another one. A cut step with no detour is a gap.
part of ring

// A point of the bow, on the circle of this radius. `point` may be on another time around.
data Spot { point: Int, radius: F64 }

// For each point, whether there's a gap between it and the one before.
pub fn Survey.gaps(self) -> List<Bool> {
  claim result.size == ring_size

  // A detour depends on the cuts before it, so each arc has to be walked in one go, from its first
  // point. Starting where there's no arc makes sure of that. A full circle can start anywhere.
  start = @levels().find_where(level => not is_visible(level)) else 0
  var gaps = List.filled(ring_size, false), point = start, earliest = start - ring_size
  while point < start + ring_size {
    (here, next) = (@visible_spot(point), @visible_spot(point + 1))
    point += 1
    if here is some(from) and next is some(to) and @is_cut(from, to) {
      if @find_detour(from, to, earliest) is some(end) {
        point = end
      } else {
        gaps[point % ring_size] = true
      }

      // The next detour can't set out from a point that was bypassed or cut off.
      earliest = point
    }
  }

  gaps
}

fn Survey.visible_spot(self, point: Int) -> Spot? {
  reading = try @readings[point.floor_mod(ring_size)]
  if is_visible(reading.level) { Spot { point, radius: reading.radius } } else { none }
}

// Whether a cliff's edge passes between two spots, and the spray in front of it is too faint to
// make a bow at either.
fn Survey.is_cut(self, one: Spot, other: Spot) -> Bool {
  ray = @ring.ray(one.radius, one.point)
  wedge = Wedge(@ring.eye, ray.direction, @ring.ray(other.radius, other.point).direction)
  reach =
    @stage.falls.cliffs.filter_map(cliff => cliff.distance_to_edge(wedge)).min() else return false

  // Most edges are behind all of the spray, and this spares them the cost of a reading.
  if @stage.falls.clouds.all(cloud => (cloud.chord(ray)?.span.to else 0.0) <= reach) {
    return false
  }

  not [one, other].any(spot => is_visible(@ring.reading(@stage, spot.point, reach)?.level else 0.0))
}

// Tries each cloud's circle for a detour around a cut step, which sets out no sooner than
// `earliest`. Returns the point at which the first that works comes back to the arc.
fn Survey.find_detour(self, from: Spot, to: Spot, earliest: Int) -> Int? {
  for profile in @stage.falls.profiles {
    radius = profile.crest(@ring.order).radius
    first = @junction(from.point, :back, radius) else continue
    last = @junction(to.point, :onward, radius) else continue
    if first < earliest { continue }
    detour = List.filled_by(last + 1 - first, i => Spot { point: first + i, radius })
    if detour[1..].any(spot => @is_cut(Spot { ..spot, point: spot.point - 1 }, spot)) { continue }

    // The glow of the bow that's cut is no way around the cut, so the bows on its side don't count.
    // But a circle that the arc steps onto here is a bow in its own right, and keeps all its light.
    cut_side = if radius == to.radius { none } else { side_of(from.radius, radius) }
    if detour.all(spot => @is_visible_without(cut_side, spot)) { return last }
  }

  none
}

table Way | step: Int {
  back    | -1
  onward  | 1
}

// The nearest point, going this way along the arc, at which nothing stands between the arc and the
// circle of this radius.
fn Survey.junction(self, start: Int, way: Way, radius: F64) -> Int? {
  for steps in 0..ring_size {
    spot = try @visible_spot(start + way.step * steps)
    if spot.radius == radius or not @is_cut(spot, Spot { ..spot, radius }) { return spot.point }
  }

  none
}

type Side = inside | outside

// Which side of a circle a radius is on, unless it's the circle's own.
fn side_of(radius: F64, circle: F64) -> Side? {
  if radius < circle { :inside } else if radius > circle { :outside } else { none }
}

// Whether the spot is visible without the clouds whose own circles are on one side of it. With no
// side, they all count.
fn Survey.is_visible_without(self, side: Side?, spot: Spot) -> Bool {
  profiles = @stage.falls.profiles
  level = mixing.level_on(spot.radius, profiles, @ring.order, (cloud, radius) => {
    own_radius = profiles[cloud].crest(@ring.order).radius
    if side is not none and side_of(own_radius, spot.radius) == side { return 0.0 }
    @ring.gather(@stage, cloud, radius, spot.point)
  })

  is_visible(level)
}
