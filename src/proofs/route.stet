// Why the route that's found is the best. Each entry of the search's tables holds routes that I can
// really walk, and that are as good as any other that the entry stands for.
part of route

spec fn starts_from(stops: [Stop], minute: Int) -> Bool {
  stops.size == 0 or stops[0].first >= minute
}

spec fn Route.starts_at(self, viewpoint: Int) -> Bool {
  @stops.size == 0 or @stops[0].viewpoint == viewpoint
}

// I can walk it, starting no sooner than this minute, and its total is right.
spec fn Route.is_sound(self, arcs: Arcs, walk: Int, minute: Int) -> Bool {
  arcs.can_walk(@stops, walk) and starts_from(@stops, minute) and @total == arcs.total(@stops)
}

spec fn Best.is_sound(self, arcs: Arcs, walk: Int, minute: Int) -> Bool {
  @overall.is_sound(arcs, walk, minute)
    and if @catching is some(route) {
      route.is_sound(arcs, walk, minute) and arcs.catches(route.stops)
    }
}

// It's as good as a route that has this total, and that does or doesn't catch the longest arc.
spec fn Best.matches(self, total: Int, catches: Bool) -> Bool {
  total <= @overall.total and if catches { @catching is some(route) and total <= route.total }
}

// It's the best of the routes that start no sooner than this minute, except for those that start in
// it at one of the last `untried` viewpoints.
spec fn Best.is_best_from(self, arcs: Arcs, walk: Int, minute: Int, untried: Int) -> Bool {
  opaque
  @is_sound(arcs, walk, minute) and every other: List<Stop> {
    if arcs.can_walk(other, walk)
        and (starts_from(other, minute + 1)
          or (other[0].first == minute and other[0].viewpoint < arcs.lengths.size - untried)) {
      @matches(arcs.total(other), arcs.catches(other))
    }
  }
}

// It's as good as standing at the viewpoint from this minute to any that has an arc, and then
// taking any other route.
spec fn Best.is_best_at(self, arcs: Arcs, walk: Int, viewpoint: Int, minute: Int) -> Bool {
  opaque
  @is_sound(arcs, walk, minute)
    and @overall.starts_at(viewpoint)
    and (if @catching is some(route) { route.starts_at(viewpoint) })
    and every last in minute..arcs.minutes {
      every rest: List<Stop> {
        if arcs.at(viewpoint, last) > 0
            and arcs.can_walk(rest, walk)
            and starts_from(rest, last + 1 + walk) {
          @matches(
            arcs.total_during(viewpoint, minute, last) + arcs.total(rest),
            arcs.catches_during(viewpoint, minute, last) or arcs.catches(rest),
          )
        }
      }
    }
}

proof fn a_minute_sooner(arcs: Arcs, walk: Walk, kept: Best, minute: Size) {
  require kept.is_best_from(arcs, walk, minute + 1, 0)
  claim kept.is_best_from(arcs, walk, minute, arcs.lengths.size)
}

proof fn first_stop(arcs: Arcs, stops: [Stop]) {
  require stops.size > 0
  claim arcs.total(stops)
    == arcs.total_during(stops[0].viewpoint, stops[0].first, stops[0].last) + arcs.total(stops[1..])
  claim arcs.catches(stops)
    == (arcs.catches_during(stops[0].viewpoint, stops[0].first, stops[0].last)
      or arcs.catches(stops[1..]))
}

// A minute with no arc adds nothing.
proof fn waiting(arcs: Arcs, walk: Walk, kept: Best, viewpoint: Size, minute: Size) {
  require arcs.at(viewpoint, minute) == 0, kept.is_best_at(arcs, walk, viewpoint, minute + 1)
  claim kept.is_best_at(arcs, walk, viewpoint, minute)
}

// Its totals are at least `gain` more than the other's, both overall and among the routes that
// catch the longest arc.
spec fn Best.exceeds(self, other: Best, gain: Int) -> Bool {
  @matches(gain + other.overall.total, false)
    and if other.catching is some(theirs) {
      @catching is some(mine) and gain + theirs.total <= mine.total
    }
}

// A route that starts here is its first stop and then the rest, which `here` is as good as.
proof fn starting(
  arcs: Arcs,
  walk: Walk,
  earlier: Best,
  here: Best,
  both: Best,
  viewpoint: Size,
  minute: Size,
) {
  require earlier.is_best_from(arcs, walk, minute, arcs.lengths.size - viewpoint)
  require here.is_best_at(arcs, walk, viewpoint, minute)
  require both.exceeds(earlier, 0), both.exceeds(here, 0)
  require both.overall == earlier.overall or both.overall == here.overall
  require both.catching == earlier.catching or both.catching == here.catching
  claim both.is_best_from(arcs, walk, minute, arcs.lengths.size - viewpoint - 1)

  prove every other: List<Stop> {
    if arcs.can_walk(other, walk)
        and other.size > 0
        and other[0].first == minute
        and other[0].viewpoint == viewpoint {
      here.matches(arcs.total(other), arcs.catches(other))
    }
  } by {
    first_stop(arcs, other)
    prove arcs.can_walk(other[1..], walk) and starts_from(other[1..], other[0].last + 1 + walk)
  }
}

proof fn stay_or_leave(
  arcs: Arcs,
  walk: Walk,
  stay: Best,
  leave: Best,
  here: Best,
  viewpoint: Size,
  minute: Size,
) {
  require stay.is_best_at(arcs, walk, viewpoint, minute + 1)
  require leave.is_best_from(arcs, walk, minute + 1 + walk, 0)
  require here.is_sound(arcs, walk, minute), here.overall.starts_at(viewpoint)
  require if here.catching is some(route) { route.starts_at(viewpoint) }
  require here.overall.total
    >= arcs.at(viewpoint, minute) + max(stay.overall.total, leave.overall.total)
  require if arcs.is_longest(arcs.at(viewpoint, minute)) {
    here.catching == here.overall
  } else {
    here.exceeds(stay, arcs.at(viewpoint, minute))
      and here.exceeds(leave, arcs.at(viewpoint, minute))
  }

  claim here.is_best_at(arcs, walk, viewpoint, minute)
}

// One minute at the longest arc is a route by itself.
proof fn some_route_catches(arcs: Arcs, walk: Walk, whole: Best) {
  require whole.is_best_from(arcs, walk, 0, 0)
  claim every viewpoint in 0..arcs.lengths.size {
    every minute in 0..arcs.minutes {
      if arcs.is_longest(arcs.at(viewpoint, minute)) { whole.catching is not none }
    }
  } by {
    spec only: List<Stop> = [Stop { viewpoint, first: minute, last: minute }]
    first_stop(arcs, only)
  }
}
