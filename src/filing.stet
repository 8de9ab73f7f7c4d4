// Finds the keys that a file could turn into something more.
part proofs/filing

import ./key_system { Key, KeySystem, RetiredKey }
import ./keyway { Bitting, Cylinder, Depth, can_be_filed, is_fileable, turns }
import ./places { Name, Place }

// Returns the keys that were in use and are now retired, in the order of `after.retired`. Each has
// the doors that it opened before and could now be filed to open, and is left out if there's none.
pub fn reopened_doors(before: KeySystem, after: KeySystem) -> Map<Name, List<Place>> {
  claim every name, key in before.keys {
    every door, _ in before.doors {
      (result.get(name) is some(doors) and doors.has(door))
        == (after.retired.has(RetiredKey { name, bitting: key.bitting })
          and could_reopen(key.bitting, door, before, after))
    }
  }

  claim every name, doors in result {
    before.keys.has(name) and every door in doors { before.doors.has(door) }
  }

  var reopened = Map<Name, List<Place>>()
  for index, key in after.retired {
    invariant every done in after.retired[..index] {
      every door, _ in before.doors {
        if before.keys.get(done.name)?.bitting == done.bitting
            and could_reopen(done.bitting, door, before, after) {
          reopened.get(done.name) is some(doors) and doors.has(door)
        }
      }
    }

    invariant every name, doors in reopened {
      before.keys.get(name) is some(lost)
        and after.retired.has(RetiredKey { name, bitting: lost.bitting })
        and every door in doors { could_reopen(lost.bitting, door, before, after) }
    }

    if before.keys.get(key.name)?.bitting != key.bitting { continue }
    doors = before.doors_opened_by(key.bitting).filter(door => {
      after.doors.get(door) is some(cylinder) and can_be_filed_to_turn(key.bitting, cylinder)
    })

    if not doors.is_empty() { reopened[key.name] = doors }
  }

  reopened
}

spec fn could_reopen(bitting: Bitting, door: Place, before: KeySystem, after: KeySystem) -> Bool {
  before.doors.get(door) is some(former)
    and turns(bitting, former)
    and after.doors.get(door) is some(cylinder)
    and has_filing_that_turns(bitting, cylinder)
}

spec fn has_filing_that_turns(bitting: Bitting, cylinder: Cylinder) -> Bool {
  any filed: Bitting { is_fileable(bitting, filed) and turns(filed, cylinder) }
}

fn can_be_filed_to_turn(bitting: Bitting, cylinder: Cylinder) -> Bool {
  claim result == has_filing_that_turns(bitting, cylinder)

  spec deepest: Bitting = cylinder.map(depths => depths.max() else 0)
  prove if bitting.size == cylinder.size
      and every at, cut in bitting { cylinder[at].any(depth => depth >= cut) } {
    is_fileable(bitting, deepest) and turns(deepest, cylinder)
  }

  bitting.size == cylinder.size
    and every at, cut in bitting { cylinder[at].any(depth => depth >= cut) }
}

// Returns each key in use, with those of its masters that it could be filed into, all in order.
pub fn fileable_masters(system: KeySystem) -> Map<Name, List<Name>> {
  claim every name, key in system.keys {
    result.get(name) is some(masters) and are_fileable(masters, key, system)
  }

  opened = doors_of_keys(system)
  var fileable = Map<Name, List<Name>>()
  for name, key in system.keys {
    invariant every done, its in system.keys {
      _rest.has(done)
        or (fileable.get(done) is some(masters) and are_fileable(masters, its, system))
    }

    fileable[name] = masters_for(name, system, opened)
  }

  fileable
}

fn doors_of_keys(system: KeySystem) -> Map<Name, Set<Place>> {
  claim are_opened(result, system)

  var opened = Map<Name, Set<Place>>()
  for name, key in system.keys { opened[name] = Set.of(system.doors_opened_by(key.bitting)) }
  opened
}

fn masters_for(name: Name, system: KeySystem, opened: Map<Name, Set<Place>>) -> List<Name> {
  proved require system.keys.has(name), are_opened(opened, system)
  claim are_fileable(result, system.keys[name], system)

  key = system.keys[name]
  doors = opened[name]
  var masters = List<Name>()
  for master, more in opened {
    invariant every each in masters { system.keys.has(each) and not _rest.has(each) }
    invariant every done, its in system.keys {
      _rest.has(done) or masters.has(done) == could_become(key, its, system)
    }

    proof compared_by_doors(key, doors, system.keys[master], more, system)
    if has_more(more, doors) and can_be_filed(key.bitting, into: system.keys[master].bitting) {
      masters.push(master)
    }
  }

  masters
}

// The sizes settle it for nearly every pair of keys.
fn has_more(more: Set<Place>, doors: Set<Place>) -> Bool {
  claim result == (more.has_all(doors) and not doors.has_all(more))

  if more.size <= doors.size {
    prove if more.has_all(doors) { doors.has_all(more) } by {
      pigeonhole(doors.keys(), door => door, more.keys())
    }

    return false
  }

  prove not doors.has_all(more) by {
    if doors.has_all(more) { pigeonhole(more.keys(), door => door, doors.keys()) }
  }

  more.has_all(doors)
}

// These are just the key's masters that it could be filed into.
spec fn are_fileable(masters: [Name], key: Key, system: KeySystem) -> Bool {
  (every master in masters { system.keys.has(master) }) and every master, other in system.keys {
    masters.has(master) == could_become(key, other, system)
  }
}

// The master opens all of the key's doors and at least one more, and the key can be filed into it.
spec fn could_become(key: Key, master: Key, system: KeySystem) -> Bool {
  opaque
  (every _, lock in system.doors { turns(master.bitting, lock) or not turns(key.bitting, lock) })
    and (any _, lock in system.doors {
      turns(master.bitting, lock) and not turns(key.bitting, lock)
    })
    and is_fileable(key.bitting, master.bitting)
}
