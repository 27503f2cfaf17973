// Where a cliff stands across the bow between two of its points, and so hides neither.
part of ring

// A point of the bow, on the circle of this radius. `point` may be on another time around.
data Spot { point: Int, radius: F64 }

// For each point, whether the step to it from the one before goes behind a cliff, with no way
// around.
pub fn Survey.gaps(self) -> List<Bool> {
  claim result.size == ring_size

  start = @levels().find_where(level => not is_visible(level)) else 0
  var gaps = List.filled(ring_size, false), point = start, earliest = start - ring_size
  while point < start + ring_size {
    (here, next) = (@visible_spot(point), @visible_spot(point + 1))
    point += 1
    if here is some(from) and next is some(to) and @is_cut(from, to) {
      if @way_around(from, to, earliest) is some(end) {
        point = end
      } else {
        gaps[point % ring_size] = true
      }

      // The next way around can't set out from a point that was bypassed or cut off.
      earliest = point
    }
  }

  gaps
}

fn Survey.visible_spot(self, point: Int) -> Spot? {
  reading = try @readings[point.floor_mod(ring_size)]
  if is_visible(reading.level) { Spot { point, radius: reading.radius } } else { none }
}

// Whether a cliff's edge passes between two spots, and the spray in front of it is too faint to
// make a bow at either.
fn Survey.is_cut(self, one: Spot, other: Spot) -> Bool {
  ray = @ring.ray(one.radius, one.point)
  wedge = Wedge(@ring.eye, ray.direction, @ring.ray(other.radius, other.point).direction)
  reach =
    @stage.falls.cliffs.filter_map(cliff => cliff.distance_to_edge(wedge)).min() else return false

  // Most edges are behind all of the spray, and this spares them the cost of a reading.
  if @stage.falls.clouds.all(cloud => (cloud.chord(ray)?.span.to else 0.0) <= reach) {
    return false
  }

  not [one, other].any(spot => is_visible(@ring.reading(@stage, spot.point, reach)?.level else 0.0))
}

// Where sizes are mixed, a cliff may cross only some of their circles. Then the arc can leave for
// another one before the step that's cut. This returns the point at which it comes back.
fn Survey.way_around(self, from: Spot, to: Spot, earliest: Int) -> Int? {
  for profile in @stage.falls.profiles {
    radius = profile.crest(@ring.order).radius
    first = @junction(from.point, -1, radius) else continue
    last = @junction(to.point, 1, radius) else continue
    if first < earliest { continue }
    spots = List.filled_by(last + 1 - first, i => Spot { point: first + i, radius })
    if spots[1..].any(spot => @is_cut(Spot { ..spot, point: spot.point - 1 }, spot)) { continue }

    // A circle that the arc steps onto here is a bow in its own right, and keeps all of its light.
    hidden = if radius == to.radius { radius } else { from.radius }
    if spots.all(spot => @shows_without(hidden, spot)) { return last }
  }

  none
}

// The first point, going this way along the arc, at which nothing stands between it and the circle.
fn Survey.junction(self, start: Int, way: Int, radius: F64) -> Int? {
  for steps in 0..ring_size {
    spot = try @visible_spot(start + way * steps)
    if spot.radius == radius or not @is_cut(spot, Spot { ..spot, radius }) { return spot.point }
  }

  none
}

// Whether the spot is visible without any cloud whose circle is toward the hidden one. The glow of
// a bow that's cut is no way around the cut.
fn Survey.shows_without(self, hidden: F64, spot: Spot) -> Bool {
  profiles = @stage.falls.profiles
  is_visible(mixing.level_on(spot.radius, profiles, @ring.order, (cloud, radius) => {
    offset = profiles[cloud].crest(@ring.order).radius - spot.radius
    if offset * (hidden - spot.radius) > 0.0 { return 0.0 }
    @ring.gather(@stage, cloud, radius, spot.point)
  }))
}
