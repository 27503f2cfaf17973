// Finds where to stand through the night, so as to see the most of the primary bow.
part proofs/route

// How many whole minutes a move takes.
pub type Walk = Int where 0 <= it <= 1440

// A stay at one viewpoint. `first` and `last` count minutes from the night's start, and both are
// part of the stop.
pub data Stop { viewpoint: Size, first: Size, last: Size }

// `lengths[viewpoint][minute]` is the primary arc's length, or 0 if there's none.
pub data Arcs { minutes: Size, lengths: List<List<Size>> }
  where every row in lengths { row.size == minutes }

pub spec fn Arcs.at(self, viewpoint: Int, minute: Int) -> Int {
  if 0 <= viewpoint < @lengths.size and 0 <= minute < @minutes {
    @lengths[viewpoint][minute]
  } else {
    0
  }
}

// Each stop starts and ends with an arc, and there's time to move to the next, which is elsewhere.
pub spec fn Arcs.can_walk(self, stops: [Stop], walk: Int) -> Bool {
  (every stop in stops {
    stop.first <= stop.last
      and @at(stop.viewpoint, stop.first) > 0
      and @at(stop.viewpoint, stop.last) > 0
  })
    and every i in 1..stops.size {
      stops[i].viewpoint != stops[i - 1].viewpoint
        and stops[i].first - stops[i - 1].last - 1 >= walk
    }
}

pub spec fn Arcs.is_longest(self, length: Int) -> Bool {
  length > 0 and every viewpoint in 0..@lengths.size {
    every minute in 0..@minutes { @at(viewpoint, minute) <= length }
  }
}

pub spec fn Arcs.catches_during(self, viewpoint: Int, first: Int, last: Int) -> Bool {
  any minute in first..last + 1 { @is_longest(@at(viewpoint, minute)) }
}

// In some minute of the route, I see an arc that's as long as any.
pub spec fn Arcs.catches(self, stops: [Stop]) -> Bool {
  any stop in stops { @catches_during(stop.viewpoint, stop.first, stop.last) }
}

pub spec fn Arcs.total_during(self, viewpoint: Int, first: Int, last: Int) -> Int {
  range_list(first, last + 1).sum(minute => @at(viewpoint, minute))
}

pub spec fn Arcs.total(self, stops: [Stop]) -> Int {
  stops.sum(stop => @total_during(stop.viewpoint, stop.first, stop.last))
}

pub spec fn Arcs.has_any(self) -> Bool {
  any viewpoint in 0..@lengths.size {
    any minute in 0..@minutes { @at(viewpoint, minute) > 0 }
  }
}

fn Arcs.longest(self) -> Size {
  claim every viewpoint in 0..@lengths.size {
    every minute in 0..@minutes { @at(viewpoint, minute) <= result }
  }

  claim result == 0 or any viewpoint in 0..@lengths.size {
    any minute in 0..@minutes { @at(viewpoint, minute) == result }
  }

  var longest = 0
  for row in @lengths {
    for length in row { longest = max(longest, length) }
  }

  longest
}

// A tie goes to the fewest stops, and then to the first minute that differs.
pub fn best(arcs: Arcs, walk: Walk) -> List<Stop> {
  // I can walk the route, it catches the night's longest arc, and no other such route has a greater
  // total. It has no stops just if there's no arc.
  claim arcs.can_walk(result, walk)
  claim if arcs.has_any() { arcs.catches(result) } else { result.is_empty() }
  claim every other: List<Stop> {
    if arcs.can_walk(other, walk) and arcs.catches(other) {
      arcs.total(other) <= arcs.total(result)
    }
  }

  longest = arcs.longest()

  // This works back from the night's end. `from[minute]` is the best of the routes that start no
  // sooner than that, and `staying[viewpoint]` the best of those that start with its next arc.
  var from = List.filled(arcs.minutes + 1 + walk, Best {})
  var staying = List.filled(arcs.lengths.size, Best {})
  for minute in reverse 0..arcs.minutes {
    invariant every later in minute..from.size { from[later].is_best_from(arcs, walk, later, 0) }
    invariant every place, kept in staying { kept.is_best_at(arcs, walk, place, minute) }

    var so_far = copy from[minute + 1]
    proof a_minute_sooner(arcs, walk, so_far, minute)
    for viewpoint, row in arcs.lengths {
      invariant so_far.is_best_from(arcs, walk, minute, arcs.lengths.size - viewpoint)

      // The viewpoints that are done have moved on to this minute.
      invariant every place, kept in staying {
        kept.is_best_at(arcs, walk, place, if place < viewpoint { minute } else { minute + 1 })
      }

      if row[minute] == 0 {
        proof waiting(arcs, walk, staying[viewpoint], viewpoint, minute)
        continue
      }

      here = best_at(
        arcs,
        walk,
        viewpoint,
        minute,
        staying[viewpoint],
        from[minute + 1 + walk],
        row[minute] == longest,
      )
      spec before = so_far
      so_far.include(here, arcs)
      proof starting(arcs, walk, before, here, so_far, viewpoint, minute)
      staying[viewpoint] = here
    }

    from[minute] = so_far
  }

  proof some_route_catches(arcs, walk, from[0])
  from[0].catching?.stops else []
}

// The best of the routes that start with this minute's arc. After it, I either stay or leave.
fn best_at(
  arcs: Arcs,
  walk: Walk,
  viewpoint: Size,
  minute: Size,
  stay: Best,
  leave: Best,
  is_longest: Bool,
) -> Best {
  proved require arcs.at(viewpoint, minute) > 0
  proved require is_longest == arcs.is_longest(arcs.at(viewpoint, minute))
  proved require stay.is_best_at(arcs, walk, viewpoint, minute + 1)
  proved require leave.is_best_from(arcs, walk, minute + 1 + walk, 0)

  claim result.is_best_at(arcs, walk, viewpoint, minute)

  var here = stay.led_by(arcs, viewpoint, minute)
  here.include(leave.led_by(arcs, viewpoint, minute), arcs)
  if is_longest { here.catching = here.overall }
  proof stay_or_leave(arcs, walk, stay, leave, here, viewpoint, minute)
  here
}

// The best of some routes, and the best of those among them that catch the night's longest arc.
data Best { overall: Route = Route {}, catching: Route? = none }

fn Best.led_by(self, arcs: Arcs, viewpoint: Size, minute: Size) -> Best {
  Best {
    overall: @overall.led_by(arcs, viewpoint, minute),
    catching: @catching.map(route => route.led_by(arcs, viewpoint, minute)),
  }
}

fn Best.include(edit self, other: Best, arcs: Arcs) {
  if other.overall.beats(@overall, arcs) { @overall = other.overall }
  theirs = other.catching else return
  if @catching is some(mine) and not theirs.beats(mine, arcs) { return }
  @catching = theirs
}

// Stops in the night's order, and the sum of the arcs that are seen in all of their minutes.
data Route { stops: List<Stop> = [], total: Int = 0 }

// This route, after seeing the arc at an earlier minute. If its first stop is at the same
// viewpoint, that stop just starts sooner.
fn Route.led_by(self, arcs: Arcs, viewpoint: Size, minute: Size) -> Route {
  claim result.stops.size > 0
    and result.stops[0].viewpoint == viewpoint
    and result.stops[0].first == minute
  claim every walk: Walk {
    if arcs.at(viewpoint, minute) > 0
        and @is_sound(arcs, walk, minute + 1)
        and (@starts_at(viewpoint) or starts_from(@stops, minute + 1 + walk)) {
      result.is_sound(arcs, walk, minute)
        and result.total >= arcs.at(viewpoint, minute) + @total
        and if arcs.catches(@stops) or arcs.is_longest(arcs.at(viewpoint, minute)) {
          arcs.catches(result.stops)
        }
    }
  }

  row = arcs.lengths[viewpoint]
  if @stops.first() is some(next) and next.viewpoint == viewpoint {
    var stops = @stops
    stops[0].first = minute
    Route { stops, total: row[minute..next.first].sum() + @total }
  } else {
    var stops: List<Stop> = [Stop { viewpoint, first: minute, last: minute }]
    stops.extend(@stops)
    Route { stops, total: row[minute] + @total }
  }
}

fn Route.beats(self, other: Route, arcs: Arcs) -> Bool {
  if @total != other.total { return @total > other.total }
  if @stops.size != other.stops.size { return @stops.size < other.stops.size }
  @views(arcs) < other.views(arcs)
}

// Each minute in which I see an arc, and from where. Where two such lists first differ, the lesser
// has an arc in a minute when the other has none, or else has it from a lower-numbered viewpoint.
fn Route.views(self, arcs: Arcs) -> List<(Int, Int)> {
  var views = List<(Int, Int)>()
  for stop in @stops {
    for minute in stop.first..=stop.last {
      if arcs.lengths[stop.viewpoint][minute] > 0 { views.push((minute, stop.viewpoint)) }
    }
  }

  views
}
