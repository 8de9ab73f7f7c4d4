import random

// One of the sets of the depths 0 to 2, or else any depth.
type SmallSet = Int where 0 <= it <= 8
type SmallStep = Int where 0 <= it <= 2

fn is_in(zone: [SmallSet], bitting: Bitting) -> Bool {
  every at, set in zone { set == 8 or (set >> bitting[at]) % 2 == 1 }
}

test "a search agrees with trying every bitting" (drawn: List<[SmallSet; 3]>, max_step: SmallStep) {
  order: List<Depth> = [1, 2, 0]
  keyway = Keyway { depths: List.filled(3, order), max_step }
  var zones = Zones(3), all = List<Bitting>()
  for zone in drawn {
    zones.add(zone.map(set => if set == 8 { any_depth } else { u64(set) }))
  }

  for a in order {
    for b in order {
      for c in order {
        if (a - b).abs() <= max_step and (b - c).abs() <= max_step { all.push([a, b, c]) }
      }
    }
  }

  match zones.search(keyway, Pattern { choices: keyway.depths }, drawn.size) {
    :found(found) => expect all.first_where(cuts => not drawn.any(z => is_in(z, cuts))) == found
    :covered(blamed) => expect all.all(cuts => blamed.any(index => is_in(drawn[index], cuts)))
  }
}

test "zones that block only the last of many positions are found at once" {
  keyway = Keyway { depths: List.filled(40, [0, 1]), max_step: 1 }
  var zones = Zones(40)
  for depth in 0..2 { zones.add(List.filled(39, any_depth) + [only(depth)]) }
  expect zones.search(keyway, Pattern { choices: keyway.depths }, 2) == :covered([0, 1])
  expect zones.search(keyway, Pattern { choices: keyway.depths }, 1)
    == :found(List.filled(39, 0) + [1])
}

type Positions = Int where 40 <= it <= 60

// One zone holds every bitting of 0s and 1s, and others forbid a 2 at each position but `open`.
// A hundred more are inside the first, so they don't change the answer, but each start of a bitting
// matches different ones. A search that tells those starts apart would never end.
test "zones that don't bear on the answer don't hold a search up" (
  positions: Positions,
  gap: u8?,
  seed: Int,
) {
  open = gap.map(number => Int(number) % positions)
  low = only(0) | only(1)
  var all = [List.filled(positions, low)].map(zone => zone), rng = random.new(seed)
  for at in 0..positions {
    if at == open { continue }
    all.push(List.filled_by(positions, each => if each == at { only(2) } else { any_depth }))
  }

  for _ in 0..100 {
    var zone = List.filled(positions, low)
    for _ in 0..6 { zone[rng.below(positions)] = only(rng.below(2)) }
    all.push(zone)
  }

  rng.shuffle(edit all)
  var zones = Zones(positions)
  for zone in all { zones.add(zone) }

  keyway = Keyway { depths: List.filled(positions, [0, 1, 2]), max_step: 2 }
  outcome = zones.search(keyway, Pattern { choices: keyway.depths }, all.size)
  if open is not none {
    expect outcome == :found(List.filled_by(positions, at => if at == open { 2 } else { 0 }))
  } else {
    expect outcome is :covered(_)
  }
}

test "a zone is included only by one that's as wide everywhere" {
  var zones = Zones(2)
  zones.add([only(1), any_depth])
  expect zones.includes([only(1), only(63)], 0)
  expect not zones.includes([any_depth, only(63)], 0) and not zones.includes([only(1), only(2)], 1)
}

test "an overlap asks for exactly that many of another bitting's cuts" {
  keyway = Keyway { depths: List.filled(3, [0, 1]), max_step: 1 }
  pattern = Pattern {
    choices: keyway.depths,
    overlap: Overlap { other: [0, 0, 0], least: 1, most: 1 },
  }

  var zones = Zones(3)
  zones.add([only(0), any_depth, any_depth])
  expect zones.search(keyway, pattern, 0) == :found([0, 1, 1])
  expect zones.search(keyway, pattern, 1) == :found([1, 0, 1])
}

test "an overlap may only set a limit" {
  keyway = Keyway { depths: List.filled(3, [0, 1]), max_step: 1 }
  overlap = Overlap { other: [0, 0, 0], least: 0, most: 1 }
  var zones = Zones(3)
  zones.add([only(0), any_depth, any_depth])
  zones.add([any_depth, only(0), any_depth])
  zones.add([any_depth, any_depth, only(0)])
  expect zones.search(keyway, Pattern { choices: keyway.depths, overlap }, 0) == :found([0, 1, 1])
  expect zones.search(keyway, Pattern { choices: keyway.depths, overlap }, 3) == :found([1, 1, 1])
}
