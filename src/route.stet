// Finds where to stand through the night, so as to see the most of the primary bow.

// How many whole minutes a move takes.
pub type Walk = Int where 0 <= it <= 1440

// `first` and `last` count minutes from the night's start, and both are part of the stop.
pub data Stop { viewpoint: Size, first: Size, last: Size }

// `lengths[viewpoint][minute]` is the primary arc's length, or 0 if there's none.
pub data Arcs { minutes: Size, lengths: List<List<Size>> }
  where every row in lengths { row.size == minutes }

fn Arcs.longest(self) -> Size {
  var longest = 0
  for row in @lengths {
    for length in row { longest = max(longest, length) }
  }

  longest
}

// The route that catches the night's longest arc and has the greatest total. It has no stops if
// there's no arc.
pub fn best(arcs: Arcs, walk: Walk) -> List<Stop> {
  longest = arcs.longest()

  // This works back from the night's end. `from[minute]` is the best of the routes that start no
  // sooner than that, and `staying[viewpoint]` the best of those that start with its next arc.
  var from = List.filled(arcs.minutes + 1, Best {})
  var staying = List.filled(arcs.lengths.size, Best {})
  for minute in reverse 0..arcs.minutes {
    arrival = min(minute + 1 + walk, arcs.minutes)
    var so_far = copy from[minute + 1]
    for viewpoint, row in arcs.lengths {
      if row[minute] == 0 { continue }

      // After this minute, I either stay or leave.
      var here = staying[viewpoint].led_by(arcs, viewpoint, minute)
      here.include(from[arrival].led_by(arcs, viewpoint, minute), arcs)
      if row[minute] == longest { here.catching = here.overall }
      so_far.include(here, arcs)
      staying[viewpoint] = here
    }

    from[minute] = so_far
  }

  from[0].catching?.stops else []
}

// The best of some routes, and the best of those among them that catch the night's longest arc.
data Best { overall: Route = Route {}, catching: Route? = none }

fn Best.led_by(self, arcs: Arcs, viewpoint: Size, minute: Size) -> Best {
  Best {
    overall: @overall.led_by(arcs, viewpoint, minute),
    catching: @catching.map(route => route.led_by(arcs, viewpoint, minute)),
  }
}

fn Best.include(edit self, other: Best, arcs: Arcs) {
  if other.overall.beats(@overall, arcs) { @overall = other.overall }
  theirs = other.catching else return
  if @catching is some(mine) and not theirs.beats(mine, arcs) { return }
  @catching = theirs
}

data Route { stops: List<Stop> = [], total: Int = 0 }

// This route, after seeing the arc at an earlier minute. If its first stop is at the same
// viewpoint, that stop just starts sooner.
fn Route.led_by(self, arcs: Arcs, viewpoint: Size, minute: Size) -> Route {
  row = arcs.lengths[viewpoint]
  if @stops.first() is some(next) and next.viewpoint == viewpoint {
    var stops = @stops
    stops[0].first = minute
    Route { stops, total: row[minute..next.first].sum() + @total }
  } else {
    var stops: List<Stop> = [Stop { viewpoint, first: minute, last: minute }]
    stops.extend(@stops)
    Route { stops, total: row[minute] + @total }
  }
}

fn Route.beats(self, other: Route, arcs: Arcs) -> Bool {
  if @total != other.total { return @total > other.total }
  if @stops.size != other.stops.size { return @stops.size < other.stops.size }
  @views(arcs) < other.views(arcs)
}

// Each minute in which I see an arc, and from where. Where two such lists first differ, the lesser
// has an arc in a minute when the other has none, or else has it from a lower-numbered viewpoint.
fn Route.views(self, arcs: Arcs) -> List<(Int, Int)> {
  var views = List<(Int, Int)>()
  for stop in @stops {
    for minute in stop.first..=stop.last {
      if arcs.lengths[stop.viewpoint][minute] > 0 { views.push((minute, stop.viewpoint)) }
    }
  }

  views
}
