// One of the sets of the depths 0 to 2, or else any depth.
type SmallSet = Int where 0 <= it <= 8
type SmallStep = Int where 0 <= it <= 2

fn is_in(zone: [SmallSet], bitting: Bitting) -> Bool {
  every at, set in zone { set == 8 or (set >> bitting[at]) % 2 == 1 }
}

test "a search agrees with trying every bitting" (drawn: List<[SmallSet; 3]>, max_step: SmallStep) {
  order: List<Depth> = [1, 2, 0]
  keyway = Keyway { depths: List.filled(3, order), max_step }
  var zones = Zones(3), all = List<Bitting>()
  for zone in drawn {
    zones.add(zone.map(set => if set == 8 { any_depth } else { u64(set) }))
  }

  for a in order {
    for b in order {
      for c in order {
        if (a - b).abs() <= max_step and (b - c).abs() <= max_step { all.push([a, b, c]) }
      }
    }
  }

  match zones.search(keyway, Pattern { choices: keyway.depths }, drawn.size) {
    :found(found) => expect all.first_where(cuts => not drawn.any(z => is_in(z, cuts))) == found
    :covered(blamed) => expect all.all(cuts => blamed.any(index => is_in(drawn[index], cuts)))
  }
}

test "zones that block only the last of many positions are found at once" {
  keyway = Keyway { depths: List.filled(40, [0, 1]), max_step: 1 }
  var zones = Zones(40)
  for depth in 0..2 { zones.add(List.filled(39, any_depth) + [only(depth)]) }
  expect zones.search(keyway, Pattern { choices: keyway.depths }, 2) == :covered([0, 1])
  expect zones.search(keyway, Pattern { choices: keyway.depths }, 1)
    == :found(List.filled(39, 0) + [1])
}

test "a zone is included only by one that's as wide everywhere" {
  var zones = Zones(2)
  zones.add([only(1), any_depth])
  expect zones.includes([only(1), only(63)], 0)
  expect not zones.includes([any_depth, only(63)], 0) and not zones.includes([only(1), only(2)], 1)
}

test "an overlap asks for exactly that many of another bitting's cuts" {
  keyway = Keyway { depths: List.filled(3, [0, 1]), max_step: 1 }
  pattern = Pattern { choices: keyway.depths, overlap: Overlap { other: [0, 0, 0], count: 1 } }
  var zones = Zones(3)
  zones.add([only(0), any_depth, any_depth])
  expect zones.search(keyway, pattern, 0) == :found([0, 1, 1])
  expect zones.search(keyway, pattern, 1) == :found([1, 0, 1])
}
