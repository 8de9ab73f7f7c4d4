// How many of the keys that can be cut would turn a cylinder. There may be 64^255 of them, so
// they're counted a position at a time, and in exact integers.
import big { Integer }
import ./keyway { Cylinder, Depth, Keyway }

pub data Share {
  turning: Integer,   // How many bittings can be cut, and turn the cylinder.
  cuttable: Integer,  // How many can be cut.
}

// Rounds down. If no bitting can be cut, the share is zero.
pub fn Share.percent(self) -> Int {
  division = @turning.mul_int(100).div_rem_floor(@cuttable) else return 0
  division.quotient.to_int() else panic("a share is at most the whole")
}

// Returns each cylinder's share.
pub fn shares(keyway: Keyway, cylinders: [Cylinder]) -> List<Share> {
  require cylinders.all(cylinder => cylinder.size == keyway.positions())

  cuttable = count_turning(keyway, keyway.depths)
  cylinders.map(cylinder => Share { turning: count_turning(keyway, cylinder), cuttable })
}

// Of the ways to cut a key as far as some position, `total` end at this depth or a shallower one.
data Tally { depth: Depth, total: Integer }

fn count_turning(keyway: Keyway, cylinder: [List<Depth>]) -> Integer {
  var tallies = List<Tally>()
  for at, accepted in cylinder {
    var next = List<Tally>(), total = Integer.from_int(0)

    // A list of depths may be in any order, and may have one twice.
    for depth in 0..64 {
      if not (accepted.has(depth) and keyway.depths[at].has(depth)) { continue }
      ways = if at == 0 { Integer.from_int(1) } else { within_step(keyway, tallies, depth) }
      total = total.add(ways)
      next.push(Tally { depth, total })
    }

    tallies = next
  }

  up_to(tallies, 63)
}

// Returns how many of the ways may go on to a cut of this depth.
fn within_step(keyway: Keyway, tallies: [Tally], depth: Depth) -> Integer {
  up_to(tallies, depth + keyway.max_step).sub(up_to(tallies, depth - keyway.max_step - 1))
}

fn up_to(tallies: [Tally], deepest: Int) -> Integer {
  tallies.last_where(tally => tally.depth <= deepest)?.total else Integer.from_int(0)
}
