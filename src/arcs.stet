// Finds the longest unbroken arc on a ring of points, each of which is seen or not. There may
// also be a gap between a point and the one before it.

// `length` points in a row, from `start` on. It may run past the ring's last point to its first.
pub data Arc { start: Size, length: Size }

// `at` may be on a second time around the ring.
spec fn is_set_at(ring: [Bool], at: Int) -> Bool {
  ring.get(if at < ring.size { at } else { at - ring.size }) else false
}

pub spec fn is_all_seen(ring: [Bool], start: Int, length: Int) -> Bool {
  0 <= start < ring.size
    and 0 < length <= ring.size
    and every i in start..start + length { is_set_at(ring, i) }
}

// It crosses no gap, and a ring that has one is never a full circle.
pub spec fn is_unbroken(ring: [Bool], gaps: [Bool], start: Int, length: Int) -> Bool {
  is_all_seen(ring, start, length)
    and (every i in start + 1..start + length { not is_set_at(gaps, i) })
    and (length < ring.size or length == 1 or not gaps.has(true))
}

pub fn longest(ring: [Bool], gaps: [Bool]) -> Arc? {
  require gaps.size == ring.size

  claim (result is none) == every is_seen in ring { not is_seen }
  claim if result is some(arc) { is_unbroken(ring, gaps, arc.start, arc.length) }
  claim if result is some(arc) {
    every start: Int {
      every length: Int {
        if is_unbroken(ring, gaps, start, length) { length <= arc.length }
      }
    }
  }

  most = if gaps.has(true) { max(ring.size - 1, 1) } else { ring.size }

  // Going around twice finds an arc that crosses the join.
  var best = Arc { start: 0, length: 0 }, run_start = 0
  for at in 0..2 * ring.size {
    invariant 0 <= run_start <= at

    // The current run is unbroken, and begins just after a point that isn't seen, or a gap.
    invariant every i in run_start..at { is_set_at(ring, i) }
    invariant every i in run_start + 1..at { not is_set_at(gaps, i) }
    invariant run_start == 0 or not is_set_at(ring, run_start - 1) or is_set_at(gaps, run_start)

    invariant every start: Int {
      every length: Int {
        if is_unbroken(ring, gaps, start, length) and start + length <= at { length <= best.length }
      }
    }

    point = if at < ring.size { at } else { at - ring.size }
    if not ring[point] { run_start = at + 1 } else if gaps[point] { run_start = at }

    // An arc that ends here can't reach back past the last break.
    prove every start: Int {
      every length: Int {
        if is_unbroken(ring, gaps, start, length) and start + length == at + 1 {
          start >= run_start
        }
      }
    }

    run_length = min(at + 1 - run_start, most)
    if run_start < ring.size and run_length > best.length {
      best = Arc { start: run_start, length: run_length }
    }
  }

  if best.length == 0 { none } else { best }
}

// A `[` is a point that's seen, and has a gap before it.
fn longest_in(ring: Str) -> Arc? {
  longest(ring.bytes.map(mark => mark != '.'), ring.bytes.map(mark => mark == '['))
}

expect longest_in(".##.###.") == Arc { start: 4, length: 3 }
expect longest_in("##.###.##") == Arc { start: 7, length: 4 }
expect longest_in("####") == Arc { start: 0, length: 4 }
expect longest_in("....") is none
expect longest_in("") is none
expect longest_in(".##[###.") == Arc { start: 3, length: 4 }
expect longest_in("[#.###") == Arc { start: 3, length: 3 }
expect longest_in("##[#") == Arc { start: 2, length: 3 }
expect longest_in("[[[[") == Arc { start: 0, length: 1 }
