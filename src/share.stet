// How many of the keys that can be cut would turn a cylinder. There may be 64^255 of them, so
// they're counted a position at a time, and in exact integers.
part proofs/counting

import big { Integer }
import ./keyway { Cylinder, Depth, Keyway, turns }

pub data Share {
  turning: Integer,   // How many bittings can be cut, and turn the cylinder.
  cuttable: Integer,  // How many can be cut.
}

// Rounds down. If no bitting can be cut, the share is zero.
pub fn Share.percent(self) -> Int {
  claim if @cuttable.value() == 0 { result == 0 }
  claim if @cuttable.value() > 0 {
    result * @cuttable.value() <= 100 * @turning.value() < (result + 1) * @cuttable.value()
  }

  division = @turning.mul_int(100).div_rem_floor(@cuttable) else return 0
  division.quotient.to_int() else panic("a share is at most the whole")
}

// The share's counts are those that trying every bitting would give.
pub spec fn Share.is_of(self, keyway: Keyway, cylinder: [List<Depth>]) -> Bool {
  @turning.value() == count_by_trying(keyway, cylinder, [], 63)
    and @cuttable.value() == count_by_trying(keyway, keyway.depths, [], 63)
}

// Tries each bitting that ends with `tail`, and has a cut no deeper than `deepest` just before it.
// Counts those that can be cut, and turn the cylinder.
spec fn count_by_trying(
  keyway: Keyway,
  cylinder: [List<Depth>],
  tail: [Depth],
  deepest: Depth,
) -> Int {
  decreases (keyway.depths.size - tail.size, deepest)

  if tail.size > keyway.depths.size { return 0 }
  if tail.size == keyway.depths.size {
    return if keyway.can_cut(tail) and turns(tail, cylinder) { 1 } else { 0 }
  }

  shallower = if deepest == 0 { 0 } else { count_by_trying(keyway, cylinder, tail, deepest - 1) }
  shallower + count_by_trying(keyway, cylinder, [deepest] + tail, 63)
}

// Returns each cylinder's share.
pub fn shares(keyway: Keyway, cylinders: [Cylinder]) -> List<Share> {
  require cylinders.all(cylinder => cylinder.size == keyway.positions())
  claim result.size == cylinders.size
  claim every index, share in result { share.is_of(keyway, cylinders[index]) }

  cuttable = count_turning(keyway, keyway.depths)
  cylinders.map(cylinder => Share { turning: count_turning(keyway, cylinder), cuttable })
}

// Of the ways to cut a key as far as some position, `total` end at this depth or a shallower one.
data Tally { depth: Depth, total: Integer }

fn count_turning(keyway: Keyway, cylinder: [List<Depth>]) -> Integer {
  proved require cylinder.size == keyway.depths.size
  claim result.value() == count_by_trying(keyway, cylinder, [], 63)

  var tallies = List<Tally>()
  for at, accepted in cylinder {
    invariant are_tallies(tallies, keyway, cylinder, at - 1, 64)

    var next = List<Tally>(), total = Integer.from_int(0)

    // A list of depths may be in any order, and may have one twice.
    for depth in 0..64 {
      invariant are_tallies(next, keyway, cylinder, at, depth)
      invariant total.value() == ways_up_to(keyway, cylinder, at, depth - 1)

      if not (accepted.has(depth) and keyway.depths[at].has(depth)) { continue }
      ways = if at == 0 { Integer.from_int(1) } else { within_step(keyway, tallies, depth) }
      total = total.add(ways)
      next.push(Tally { depth, total })
    }

    tallies = next
  }

  proof tries_add_up(keyway, cylinder, [], 63)
  up_to(tallies, 63)
}

// Returns how many of the ways may go on to a cut of this depth.
fn within_step(keyway: Keyway, tallies: [Tally], depth: Depth) -> Integer {
  up_to(tallies, depth + keyway.max_step).sub(up_to(tallies, depth - keyway.max_step - 1))
}

fn up_to(tallies: [Tally], deepest: Int) -> Integer {
  claim result.value() == total_up_to(tallies, deepest)

  tallies.last_where(tally => tally.depth <= deepest)?.total else Integer.from_int(0)
}
