// Why a walk that finds nothing has blamed zones that hold every bitting.
part of zones

spec fn blames_all(after: [Bool], before: [Bool]) -> Bool {
  after.size == before.size and every index, was_blamed in before { not was_blamed or after[index] }
}

// One of the `matching` zones is blamed, and holds the bitting's cuts from `at` on.
spec fn is_blocked(
  zones: Zones,
  is_blamed: [Bool],
  at: Int,
  matching: [Size],
  bitting: [Depth],
) -> Bool {
  any index in matching {
    index < is_blamed.size
      and index < zones.rows.size
      and is_blamed[index]
      and matches_from(at, bitting, zones.rows[index])
  }
}

spec fn follows(bitting: [Depth], at: Int, previous: Depth?) -> Bool {
  at == 0 or (0 < at <= bitting.size and previous == bitting[at - 1])
}

spec fn is_dead_end(
  zones: Zones,
  keyway: Keyway,
  pattern: Pattern,
  is_blamed: [Bool],
  at: Int,
  previous: Depth?,
  matching: [Size],
) -> Bool {
  opaque
  every bitting: Bitting {
    if pattern.allows(keyway, bitting) and follows(bitting, at, previous) {
      is_blocked(zones, is_blamed, at, matching, bitting)
    }
  }
}

spec fn Walk.knows_dead_ends(self, zones: Zones, keyway: Keyway, pattern: Pattern) -> Bool {
  every known in @dead_ends {
    is_dead_end(zones, keyway, pattern, @is_blamed, known.at, known.previous, known.matching)
  }
}

// The first `tried` choices for the next cut lead nowhere.
spec fn has_tried(
  zones: Zones,
  keyway: Keyway,
  pattern: Pattern,
  is_blamed: [Bool],
  here: Situation,
  tried: Int,
) -> Bool {
  opaque
  tried == 0 or every bitting: Bitting {
    if pattern.allows(keyway, bitting)
        and follows(bitting, here.at, here.previous)
        and here.at < bitting.size
        and any choice, depth in pattern.choices[here.at] {
          choice < tried and depth == bitting[here.at]
        } {
      is_blocked(zones, is_blamed, here.at, here.matching, bitting)
    }
  }
}

proof fn ends_in_zone(
  zones: Zones,
  keyway: Keyway,
  pattern: Pattern,
  is_blamed: [Bool],
  at: Int,
  previous: Depth?,
  matching: [Size],
  index: Size,
) {
  require pattern.choices.size == zones.positions, matching.has(index)
  require index < is_blamed.size, is_blamed[index]
  require index < zones.lengths.size, zones.lengths[index] <= at
  claim is_dead_end(zones, keyway, pattern, is_blamed, at, previous, matching)
}

proof fn one_more_tried(
  zones: Zones,
  keyway: Keyway,
  pattern: Pattern,
  before: [Bool],
  after: [Bool],
  here: Situation,
  tried: Size,
  still_matching: [Size],
) {
  require here.at < pattern.choices.size, tried < pattern.choices[here.at].size
  require pattern.choices.size == zones.positions, (here.at == 0) == (here.previous is none)
  require blames_all(after, before), has_tried(zones, keyway, pattern, before, here, tried)
  require every index in still_matching {
    here.matching.has(index)
      and index < zones.rows.size
      and holds(zones.rows[index][here.at], pattern.choices[here.at][tried])
  }

  require (here.previous is some(cut)
      and not keyway.allows_step(cut, pattern.choices[here.at][tried]))
    or is_dead_end(
      zones,
      keyway,
      pattern,
      after,
      here.at + 1,
      pattern.choices[here.at][tried],
      still_matching,
    )
  claim has_tried(zones, keyway, pattern, after, here, tried + 1)

  prove every bitting: Bitting {
    if pattern.allows(keyway, bitting)
        and follows(bitting, here.at, here.previous)
        and bitting[here.at] == pattern.choices[here.at][tried] {
      is_blocked(zones, after, here.at, here.matching, bitting)
    }
  }
}
