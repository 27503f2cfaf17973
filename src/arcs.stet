// Finds the longest unbroken arc on a ring of points, each of which is seen or not.

// `length` points in a row, from `start` on. It may run past the ring's last point to its first.
pub data Arc { start: Size, length: Size }

// `at` may be on a second time around the ring.
spec fn is_seen_at(ring: [Bool], at: Int) -> Bool {
  ring.get(if at < ring.size { at } else { at - ring.size }) else false
}

pub spec fn is_unbroken(ring: [Bool], start: Int, length: Int) -> Bool {
  0 <= start < ring.size
    and 0 < length <= ring.size
    and every i in start..start + length { is_seen_at(ring, i) }
}

pub fn longest(ring: [Bool]) -> Arc? {
  claim (result is none) == every is_seen in ring { not is_seen }
  claim if result is some(arc) { is_unbroken(ring, arc.start, arc.length) }
  claim if result is some(arc) {
    every start: Int {
      every length: Int {
        if is_unbroken(ring, start, length) { length <= arc.length }
      }
    }
  }

  // Going around twice finds an arc that crosses the join.
  var best = Arc { start: 0, length: 0 }, run_start = 0
  for at in 0..2 * ring.size {
    invariant 0 <= run_start <= at

    // The current run is all seen, and begins just after a gap.
    invariant every i in run_start..at { is_seen_at(ring, i) }
    invariant run_start == 0 or not is_seen_at(ring, run_start - 1)

    invariant every start: Int {
      every length: Int {
        if is_unbroken(ring, start, length) and start + length <= at { length <= best.length }
      }
    }

    if not ring[if at < ring.size { at } else { at - ring.size }] { run_start = at + 1 }

    // An arc that ends here can't reach back past the last gap.
    prove every start: Int {
      every length: Int {
        if is_unbroken(ring, start, length) and start + length == at + 1 { start >= run_start }
      }
    }

    run_length = min(at + 1 - run_start, ring.size)
    if run_start < ring.size and run_length > best.length {
      best = Arc { start: run_start, length: run_length }
    }
  }

  if best.length == 0 { none } else { best }
}

fn longest_in(ring: Str) -> Arc? { longest(ring.bytes.map(mark => mark == '#')) }

expect longest_in(".##.###.") == Arc { start: 4, length: 3 }
expect longest_in("##.###.##") == Arc { start: 7, length: 4 }
expect longest_in("####") == Arc { start: 0, length: 4 }
expect longest_in("....") is none
expect longest_in("") is none
