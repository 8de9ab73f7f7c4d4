// A rekeying's view of a building: which cut keys would open a wrong door, which others have to go
// to lock them out, and what that costs. It knows nothing of the bittings that will replace them.
import ./key_system { Key, RetiredKey, cylinder_for, is_meant_for }
import ./keyway { Bitting, Cylinder, turns }
import ./places { Place }
import ./zones { DepthSet, holds, only }

// Says for each *candidate*, a key that may be replaced, whether it is.
pub type Choice = List<Bool>

// Some candidates, by number.
pub type Group = List<Size>

pub data Cost { doors: Size, keys: Size }

pub fn Cost.is_below(self, other: Cost) -> Bool {
  @doors < other.doors or (@doors == other.doors and @keys < other.keys)
}

// Doors and candidates go by their numbers.
pub data Survey { bittings: List<Bitting>, locks: List<Lock> }

pub data Lock {
  candidates: List<Size>,    // Those that are meant for this door.
  fixed: Cylinder,           // The cuts of its other keys, which no choice takes out.
  intruders: List<Bitting>,  // The keys that would wrongly open it, if none were replaced.
}

pub fn Survey.new(
  positions: Size,
  doors: [Place],
  candidates: [Key],
  fixed: [Key],
  retired: [RetiredKey],
) -> Survey {
  issued = candidates + fixed
  locks = doors.map(door => Lock {
    candidates: numbers_for(door, candidates),
    fixed: cylinder_for(door, fixed, positions),
    intruders: intruders_at(door, issued, retired, positions),
  })

  Survey { bittings: candidates.map(key => key.bitting), locks }
}

fn numbers_for(door: Str, keys: [Key]) -> List<Size> {
  var numbers = List<Size>()
  for number, key in keys {
    if is_meant_for(key.opens, door) { numbers.push(number) }
  }

  numbers
}

fn intruders_at(door: Str, issued: [Key], retired: [RetiredKey], positions: Size) -> List<Bitting> {
  cylinder = cylinder_for(door, issued, positions)
  var intruders = List<Bitting>()
  for key in retired {
    if turns(key.bitting, cylinder) { intruders.push(key.bitting) }
  }

  for key in issued {
    if turns(key.bitting, cylinder) and not is_meant_for(key.opens, door) {
      intruders.push(key.bitting)
    }
  }

  intruders
}

pub fn Survey.cost(self, choice: [Bool]) -> Cost {
  Cost {
    doors: @locks.count(lock => lock.candidates.any(key => choice[key])),
    keys: choice.count(is_chosen => is_chosen),
  }
}

// Returns none if the choice locks every cut key out of the doors that it shouldn't open. Otherwise
// returns some groups of candidates, and a larger choice that does so has the whole of one.
pub fn Survey.remedies(self, choice: [Bool]) -> List<Group>? {
  breach = try @worst_breach(choice)
  lock = @locks[breach.door]

  // A key is locked out once the cylinder lacks one of its cuts.
  var groups = List<Group>()
  for at, cut in breach.bitting {
    if lock.fixed[at].has(cut) { continue }
    groups.push_unique(lock.candidates.filter(key => not choice[key] and @bittings[key][at] == cut))
  }

  groups
}

// A bitting that would open a door, and mustn't.
data Breach { door: Size, bitting: Bitting, removable_cuts: Size }

// Returns the breach with the fewest remedies, so that a hopeless one ends the search at once.
fn Survey.worst_breach(self, choice: [Bool]) -> Breach? {
  var worst: Breach? = none
  for door, lock in @locks {
    // Replacing an intruder doesn't help, since its old bitting still has to be locked out.
    replaced = lock.candidates.filter(key => choice[key])
    barred = lock.intruders + replaced.map(key => @bittings[key])
    if barred.is_empty() { continue }

    accepted = @accepted(lock, choice)
    for bitting in barred {
      if not every at, cut in bitting { holds(accepted[at], cut) } { continue }
      removable_cuts = lock.count_removable(bitting)
      if worst is some(other) and other.removable_cuts <= removable_cuts { continue }
      worst = Breach { door, bitting, removable_cuts }
    }
  }

  worst
}

// Returns the lock's cylinder without the chosen keys.
fn Survey.accepted(self, lock: Lock, choice: [Bool]) -> List<DepthSet> {
  var sets = List.filled(lock.fixed.size, u64(0))
  for at, depths in lock.fixed {
    for depth in depths { sets[at] |= only(depth) }
  }

  for key in lock.candidates {
    if choice[key] { continue }
    for at, cut in @bittings[key] { sets[at] |= only(cut) }
  }

  sets
}

fn Lock.count_removable(self, bitting: Bitting) -> Size {
  var count = 0
  for at, cut in bitting {
    if not @fixed[at].has(cut) { count += 1 }
  }

  count
}
