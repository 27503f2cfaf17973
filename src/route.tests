import random

// A row for each viewpoint, with a digit for each minute's arc and a dot for none.
fn arcs_of(rows: [Str]) -> Arcs {
  lengths = rows.map(row => row.bytes.map(mark => Size(mark.to_digit(10) else 0)))
  Arcs { minutes: rows[0].size, lengths }
}

// Where I stand in each minute, as a letter, or a dot if it's in no stop.
fn best_in(rows: [Str], walk: Walk) -> Text {
  var places = List.filled(rows[0].size, u8('.'))
  for stop in best(arcs_of(rows), walk) {
    for minute in stop.first..=stop.last { places[minute] = "ABC"[stop.viewpoint] }
  }

  places.utf8_lossy()
}

test "a stop starts and ends with an arc, and may wait in between" {
  expect best_in([".1..2.."], 1) == ".AAAA.."
  expect best_in(["..1.."], 1440) == "..A.."
  expect best_in(["...", "..."], 0) == "..."
}

test "a move takes its whole minutes, and I may come back" {
  expect best_in(["5.....5", "..555.."], 0) == "A.BBB.A"
  expect best_in(["5.....5", "..555.."], 1) == "A.BBB.A"
  expect best_in(["5.....5", "..555.."], 2) == "..BBB.."
}

test "the longest arc is caught, even at a cost to the total" {
  expect best_in(["8888888", "...9..."], 2) == "A..B..A"
  expect best_in(["8888888", "...9..."], 3) == "...B..."
}

test "of several longest arcs, the one that costs least is caught" {
  expect best_in(["8888888", "...9...", "......9"], 2) == "AAAA..C"
}

test "a tie goes to the fewest stops, and then to the first difference" {
  expect best_in(["33..", "3333"], 0) == "BBBB"
  expect best_in(["333", "333"], 0) == "AAA"
  expect best_in([".33", "33."], 5) == "BB."
  expect best_in(["333.", ".333"], 0) == "AAAB"
  expect best_in([".333", "333."], 0) == "BAAA"

  // Waiting at a viewpoint isn't seeing an arc from it.
  expect best_in(["3..3..", "..3..3"], 1) == "A.BBBB"
}

// Every route that starts no sooner than `from`, and not at the viewpoint that I've just left.
fn all_routes(arcs: Arcs, walk: Walk, from: Size, left: Size?) -> List<List<Stop>> {
  var routes: List<List<Stop>> = [[]]
  for viewpoint, row in arcs.lengths {
    if left == viewpoint { continue }
    for first in from..row.size {
      for last in first..row.size {
        if row[first] == 0 or row[last] == 0 { continue }
        for rest in all_routes(arcs, walk, last + 1 + walk, viewpoint) {
          routes.push([Stop { viewpoint, first, last }] + rest)
        }
      }
    }
  }

  routes
}

// Ranks every route by README.md's rules: the longest arc, then the total, then the ties.
fn best_by_trying_all(arcs: Arcs, walk: Walk) -> List<Stop> {
  nowhere = arcs.lengths.size
  ranked = all_routes(arcs, walk, 0, none).map(stops => {
    var seen = List.filled(arcs.minutes, 0), places = List.filled(arcs.minutes, nowhere)
    for stop in stops {
      for minute in stop.first..=stop.last {
        seen[minute] = arcs.lengths[stop.viewpoint][minute]
        if seen[minute] > 0 { places[minute] = stop.viewpoint }
      }
    }

    misses_longest = arcs.lengths.any(row => row.any(arc => seen.all(mine => mine < arc)))
    ((misses_longest, -seen.sum(), stops.size, places), stops)
  })

  winner = ranked.min_by(((rank, _)) => rank) else panic("staying home is a route")
  winner.1
}

test "the route is the best of all, in every night of two viewpoints and four minutes" {
  set_time_limit(120s)
  walk = each(0, 1, 2)
  for night in 0..3.pow(8) {
    lengths = [0, 4].map(row => List.filled_by(4, minute => Size(night / 3.pow(row + minute) % 3)))
    arcs = Arcs { minutes: 4, lengths }
    expect best(arcs, walk) == best_by_trying_all(arcs, walk)
  }
}

// Few lengths make many ties, and close ones make the longest costly to catch.
const length_sets: List<List<Size>> = [[0, 1], [0, 0, 1, 2], [1, 2, 3], [0, 7, 7, 8, 8, 8, 8, 9]]

test "the route is the best of all, in drawn nights" {
  set_time_limit(120s)
  var rng = random.new(each(0..20))
  for _ in 0..100 {
    walk = rng.below(5)
    minutes = 1 + rng.below(6 + 2 * walk)
    choices = length_sets[rng.below(length_sets.size)]
    lengths = List.filled_by(1 + rng.below(3), _ => {
      List.filled_by(minutes, _ => choices[rng.below(choices.size)])
    })

    arcs = Arcs { minutes, lengths }
    expect best(arcs, walk) == best_by_trying_all(arcs, walk)
  }
}
