// A rekeying's view of a building: which cut keys would open a wrong door, which others have to go
// to lock them out, and what that costs. It knows nothing of the bittings that will replace them.
part proofs/costs, proofs/locking_out

import ./key_system { Key, KeySystem, RetiredKey, cylinder_for, is_meant_for }
import ./keyway { Bitting, Cylinder, Depth, turns }
import ./places { Place }
import ./zones { DepthSet, holds, only }

// Says for each *candidate*, a key that may be replaced, whether it is.
pub type Choice = List<Bool>

// Some candidates, by number, to be replaced together.
pub type Remedy = List<Size>

pub data Cost { doors: Size, keys: Size }

pub fn Cost.is_below(self, other: Cost) -> Bool {
  @doors < other.doors or (@doors == other.doors and @keys < other.keys)
}

// Doors and candidates go by their numbers.
pub data Survey { bittings: List<Bitting>, locks: List<Lock> }

pub data Lock {
  candidates: List<Size>,    // Those that are meant for this door.
  fixed: Cylinder,           // The cuts of its other keys, which no choice takes out.
  intruders: List<Bitting>,  // The keys that would wrongly open it, if none were replaced.
}

pub fn Survey.new(
  positions: Size,
  doors: [Place],
  candidates: [Key],
  fixed: [Key],
  retired: [RetiredKey],
) -> Survey {
  claim result.locks.size == doors.size and every number, lock in result.locks {
    are_numbers_for(lock.candidates, doors[number], candidates)
  }

  // It never takes a choice for unsafe if some system has made it.
  claim every other: KeySystem {
    every choice: Choice {
      if other.keyway.positions() == positions
          and (every door in doors { other.doors.has(door) })
          and follows_choice(other, choice, candidates, fixed, retired) {
        result.is_safe(choice)
      }
    }
  }

  issued = candidates + fixed
  locks = doors.map(door => Lock {
    candidates: numbers_for(door, candidates),
    fixed: cylinder_for(door, fixed, positions),
    intruders: intruders_at(door, issued, retired, positions),
  })

  survey = Survey { bittings: candidates.map(key => key.bitting), locks }
  proof followed_choices_are_safe(survey, positions, doors, candidates, fixed, retired)
  survey
}

fn numbers_for(door: Str, keys: [Key]) -> List<Size> {
  claim are_numbers_for(result, door, keys)

  var numbers = List<Size>()
  for number, key in keys {
    if is_meant_for(key.opens, door) { numbers.push(number) }
  }

  numbers
}

fn intruders_at(door: Str, issued: [Key], retired: [RetiredKey], positions: Size) -> List<Bitting> {
  claim every bitting in result { is_stranger(bitting, door, issued, retired) }

  cylinder = cylinder_for(door, issued, positions)
  var intruders = List<Bitting>()
  for key in retired {
    if turns(key.bitting, cylinder) { intruders.push(key.bitting) }
  }

  for key in issued {
    if turns(key.bitting, cylinder) and not is_meant_for(key.opens, door) {
      intruders.push(key.bitting)
    }
  }

  intruders
}

pub fn Survey.cost(self, choice: [Bool]) -> Cost {
  claim result.doors == @doors_opened(choice) and result.keys == keys_chosen(choice)
  claim every larger: Choice {
    if is_part_of(choice, larger) { not @costs_less(larger, result) }
  }

  Cost {
    doors: @locks.count(lock => lock.candidates.any(key => choice[key])),
    keys: choice.count(is_in => is_in),
  }
}

// Returns none if the choice locks every cut key out of the doors that it shouldn't open. Otherwise
// returns some remedies, and a larger choice that does so has the whole of one.
pub fn Survey.remedies(self, choice: [Bool]) -> List<Remedy>? {
  claim if result is some(remedies) {
    every larger: Choice {
      if is_part_of(choice, larger) and @is_safe(larger) {
        any remedy in remedies { has_remedy(larger, remedy) }
      }
    }
  }

  breach = try @worst_breach(choice)
  lock = @locks[breach.door]

  // A key is locked out once the cylinder lacks one of its cuts.
  var remedies = List<Remedy>()
  for at, cut in breach.bitting {
    invariant every done, its in breach.bitting[..at] {
      lock.fixed[done].has(its) or any remedy in remedies {
        every key in remedy {
          lock.candidates.has(key) and key < @bittings.size and @bittings[key].get(done) == its
        }
      }
    }

    if lock.fixed[at].has(cut) { continue }
    remedies.push_unique(
      lock.candidates.filter(key => not choice[key] and @bittings[key][at] == cut)
    )
  }

  // A larger choice that's safe mends this breach too, so it takes out one of those cuts.
  prove every larger: Choice {
    if is_part_of(choice, larger) and @is_safe(larger) { @keeps_out(lock, larger, breach.bitting) }
  }

  remedies
}

// A bitting that would open a door, and mustn't.
data Breach { door: Size, bitting: Bitting, removable_cuts: Size }

// Returns the breach with the fewest remedies, so that a hopeless one ends the search at once.
fn Survey.worst_breach(self, choice: [Bool]) -> Breach? {
  claim if result is some(breach) {
    @locks.get(breach.door) is some(lock) and @is_barred(lock, choice, breach.bitting)
  }

  var worst: Breach? = none
  for door, lock in @locks {
    // Replacing an intruder doesn't help, since its old bitting still has to be locked out.
    replaced = lock.candidates.filter(key => choice[key])
    barred = lock.intruders + replaced.map(key => @bittings[key])
    if barred.is_empty() { continue }

    accepted = @accepted(lock, choice)
    for bitting in barred {
      if not every at, cut in bitting { holds(accepted[at], cut) } { continue }
      removable_cuts = lock.count_removable(bitting)
      if worst is some(other) and other.removable_cuts <= removable_cuts { continue }
      worst = Breach { door, bitting, removable_cuts }
    }
  }

  worst
}

// Returns the lock's cylinder without the chosen keys.
fn Survey.accepted(self, lock: Lock, choice: [Bool]) -> List<DepthSet> {
  var sets = List.filled(lock.fixed.size, u64(0))
  for at, depths in lock.fixed {
    for depth in depths { sets[at] |= only(depth) }
  }

  for key in lock.candidates {
    if choice[key] { continue }
    for at, cut in @bittings[key] { sets[at] |= only(cut) }
  }

  sets
}

fn Lock.count_removable(self, bitting: Bitting) -> Size {
  var count = 0
  for at, cut in bitting {
    if not @fixed[at].has(cut) { count += 1 }
  }

  count
}
