// Why a walk that finds nothing has blamed zones that hold every bitting.
part of zones

// One of the blamed zones holds the bitting's cuts from `at` on.
spec fn is_blocked(zones: Zones, at: Int, blamed: [Size], bitting: [Depth]) -> Bool {
  any index in blamed {
    index < zones.rows.size and matches_from(at, bitting, zones.rows[index])
  }
}

spec fn follows(bitting: [Depth], at: Int, previous: Depth?) -> Bool {
  at == 0 or (0 < at <= bitting.size and previous == bitting[at - 1])
}

spec fn is_dead_end(
  zones: Zones,
  keyway: Keyway,
  pattern: Pattern,
  at: Int,
  previous: Depth?,
  blamed: [Size],
) -> Bool {
  opaque
  every bitting: Bitting {
    if pattern.allows(keyway, bitting) and follows(bitting, at, previous) {
      is_blocked(zones, at, blamed, bitting)
    }
  }
}

spec fn Walk.knows_dead_ends(self, zones: Zones, keyway: Keyway, pattern: Pattern) -> Bool {
  every situation, known in @dead_ends {
    every blamed in known {
      is_dead_end(zones, keyway, pattern, situation.at, situation.previous, blamed)
    }
  }
}

// The first `tried` choices for the next cut lead nowhere.
spec fn has_tried(
  zones: Zones,
  keyway: Keyway,
  pattern: Pattern,
  here: Situation,
  tried: Int,
  blamed: [Size],
) -> Bool {
  opaque
  tried == 0 or every bitting: Bitting {
    if pattern.allows(keyway, bitting)
        and follows(bitting, here.at, here.previous)
        and here.at < bitting.size
        and any choice, depth in pattern.choices[here.at] {
          choice < tried and depth == bitting[here.at]
        } {
      is_blocked(zones, here.at, blamed, bitting)
    }
  }
}
