// Why counting a position at a time comes to the same as trying every bitting.
part of share

// How many ways there are to cut a key as far as position `at`, and to end no deeper than
// `deepest`.
spec fn ways_up_to(keyway: Keyway, cylinder: [List<Depth>], at: Int, deepest: Int) -> Int {
  decreases (at, deepest)

  if at < 0 or deepest < 0 { return 0 }
  if deepest > 63 { return ways_up_to(keyway, cylinder, at, 63) }
  shallower = ways_up_to(keyway, cylinder, at, deepest - 1)
  if not is_usable(keyway, cylinder, at, deepest) { return shallower }
  if at == 0 { return shallower + 1 }
  shallower
    + ways_up_to(keyway, cylinder, at - 1, deepest + keyway.max_step)
    - ways_up_to(keyway, cylinder, at - 1, deepest - keyway.max_step - 1)
}

spec fn is_usable(keyway: Keyway, cylinder: [List<Depth>], at: Int, depth: Int) -> Bool {
  0 <= depth <= 63
    and 0 <= at < cylinder.size
    and at < keyway.depths.size
    and cylinder[at].has(depth)
    and keyway.depths[at].has(depth)
}

// These last cuts of a bitting break no rule by themselves.
spec fn is_good_tail(keyway: Keyway, cylinder: [List<Depth>], tail: [Depth]) -> Bool {
  (every index, cut in tail {
    is_usable(keyway, cylinder, cylinder.size - tail.size + index, cut)
  })
    and every index in 1..tail.size {
      -keyway.max_step <= tail[index] - tail[index - 1] <= keyway.max_step
    }
}

// How many ways there are to cut what comes before the tail, and to end no deeper than `deepest`.
spec fn ways_before(keyway: Keyway, cylinder: [List<Depth>], tail: [Depth], deepest: Int) -> Int {
  at = cylinder.size - tail.size - 1
  if not is_good_tail(keyway, cylinder, tail) { return 0 }
  next = tail.first() else return ways_up_to(keyway, cylinder, at, deepest)
  ways_up_to(keyway, cylinder, at, min(deepest, next + keyway.max_step))
    - ways_up_to(keyway, cylinder, at, min(deepest, next - keyway.max_step - 1))
}

proof fn tries_add_up(keyway: Keyway, cylinder: [List<Depth>], tail: [Depth], deepest: Depth) {
  require cylinder.size == keyway.depths.size, tail.size < cylinder.size
  decreases (cylinder.size - tail.size, deepest)
  claim count_by_trying(keyway, cylinder, tail, deepest)
    == ways_before(keyway, cylinder, tail, deepest)

  longer = [deepest] + tail
  if deepest > 0 { tries_add_up(keyway, cylinder, tail, deepest - 1) }
  if longer.size < cylinder.size { tries_add_up(keyway, cylinder, longer, 63) }
}

// The tallies are those of position `at`, for the depths below `count`.
spec fn are_tallies(
  tallies: [Tally],
  keyway: Keyway,
  cylinder: [List<Depth>],
  at: Int,
  count: Int,
) -> Bool {
  every deepest: Int {
    total_up_to(tallies, deepest) == ways_up_to(keyway, cylinder, at, min(deepest, count - 1))
  }
}

spec fn total_up_to(tallies: [Tally], deepest: Int) -> Int {
  last = tallies.last() else return 0
  if last.depth <= deepest {
    last.total.value()
  } else {
    total_up_to(tallies[..tallies.size - 1], deepest)
  }
}
