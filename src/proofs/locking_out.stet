// Why a choice that leads to a safe system has the whole of one of a breach's remedies.
part of survey

pub spec fn is_chosen(key: Int, choice: [Bool]) -> Bool { 0 <= key < choice.size and choice[key] }

pub spec fn is_part_of(smaller: [Bool], larger: [Bool]) -> Bool {
  smaller.size == larger.size and every key, is_in in smaller { larger[key] or not is_in }
}

pub spec fn has_remedy(choice: [Bool], remedy: [Size]) -> Bool {
  every key in remedy { is_chosen(key, choice) }
}

// Once the chosen keys have gone, the lock lacks one of the bitting's cuts.
spec fn Survey.keeps_out(self, lock: Lock, choice: [Bool], bitting: [Depth]) -> Bool {
  any at, cut in bitting {
    at < lock.fixed.size and not lock.fixed[at].has(cut) and every key in lock.candidates {
      is_chosen(key, choice) or (key < @bittings.size and @bittings[key].get(at) != cut)
    }
  }
}

spec fn Survey.is_barred(self, lock: Lock, choice: [Bool], bitting: Bitting) -> Bool {
  lock.intruders.has(bitting)
    or any key in lock.candidates { is_chosen(key, choice) and @bittings.get(key) == bitting }
}

pub spec fn Survey.is_safe(self, choice: [Bool]) -> Bool {
  opaque
  every lock in @locks {
    every bitting: Bitting {
      if @is_barred(lock, choice, bitting) { @keeps_out(lock, choice, bitting) }
    }
  }
}

spec fn are_numbers_for(numbers: [Size], door: Str, keys: [Key]) -> Bool {
  (every number in numbers { number < keys.size })
    and every number, key in keys { numbers.has(number) == is_meant_for(key.opens, door) }
}

spec fn is_stranger(bitting: Bitting, door: Str, issued: [Key], retired: [RetiredKey]) -> Bool {
  (any key in retired { key.bitting == bitting })
    or any key in issued { key.bitting == bitting and not is_meant_for(key.opens, door) }
}

spec fn Lock.is_of(
  self,
  door: Place,
  positions: Size,
  candidates: [Key],
  fixed: [Key],
  retired: [RetiredKey],
) -> Bool {
  are_numbers_for(@candidates, door, candidates)
    and (every bitting in @intruders { is_stranger(bitting, door, candidates + fixed, retired) })
    and @fixed.size == positions
    and every at, depths in @fixed {
      every depth in depths {
        any key in fixed {
          key.bitting.get(at) == depth and is_meant_for(key.opens, door)
        }
      }
    }
}

pub spec fn is_in_use(key: Key, other: KeySystem) -> Bool {
  key.bitting.size == other.keyway.positions() and every door, cylinder in other.doors {
    turns(key.bitting, cylinder) == is_meant_for(key.opens, door)
  }
}

pub spec fn is_locked_out(bitting: Bitting, other: KeySystem) -> Bool {
  bitting.size == other.keyway.positions()
    and every _, cylinder in other.doors { not turns(bitting, cylinder) }
}

// In `other`, the chosen keys have joined the retired ones, and the rest are still in use.
pub spec fn follows_choice(
  other: KeySystem,
  choice: [Bool],
  candidates: [Key],
  fixed: [Key],
  retired: [RetiredKey],
) -> Bool {
  (every key in fixed { is_in_use(key, other) })
    and (every key in retired { is_locked_out(key.bitting, other) })
    and every number, key in candidates {
      if is_chosen(number, choice) {
        is_locked_out(key.bitting, other)
      } else {
        is_in_use(key, other)
      }
    }
}

proof fn lock_keeps_out(
  survey: Survey,
  lock: Lock,
  door: Place,
  bitting: Bitting,
  other: KeySystem,
  choice: [Bool],
  candidates: [Key],
  fixed: [Key],
  retired: [RetiredKey],
) {
  require survey.bittings == candidates.map(key => key.bitting), other.doors.has(door)
  require lock.is_of(door, other.keyway.positions(), candidates, fixed, retired)
  require follows_choice(other, choice, candidates, fixed, retired)
  require survey.is_barred(lock, choice, bitting)
  claim survey.keeps_out(lock, choice, bitting)

  theirs = other.doors[door]
  prove bitting.size == theirs.size and not turns(bitting, theirs)

  // So the cut that the other system's cylinder lacks belongs to no key that stays.
  prove every key in lock.candidates {
    is_chosen(key, choice) or turns(survey.bittings[key], theirs)
  }
}

proof fn followed_choices_are_safe(
  survey: Survey,
  positions: Size,
  doors: [Place],
  candidates: [Key],
  fixed: [Key],
  retired: [RetiredKey],
) {
  require survey.bittings == candidates.map(key => key.bitting), survey.locks.size == doors.size
  require every number, lock in survey.locks {
    lock.is_of(doors[number], positions, candidates, fixed, retired)
  }

  claim every other: KeySystem {
    every choice: Choice {
      if other.keyway.positions() == positions
          and (every door in doors { other.doors.has(door) })
          and follows_choice(other, choice, candidates, fixed, retired) {
        survey.is_safe(choice)
      }
    }
  } by {
    prove every number, lock in survey.locks {
      every bitting: Bitting {
        if survey.is_barred(lock, choice, bitting) { survey.keeps_out(lock, choice, bitting) }
      }
    } by {
      lock_keeps_out(
        survey,
        lock,
        doors[number],
        bitting,
        other,
        choice,
        candidates,
        fixed,
        retired,
      )
    }
  }
}
