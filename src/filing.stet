// Finds the keys that a file could turn into something more.
import ./key_system { KeySystem, RetiredKey }
import ./keyway { Bitting, Cylinder, Depth, is_fileable, turns }
import ./places { Name, Place }

// Returns the keys that were in use and are now retired, in the order of `after.retired`. Each has
// the doors that it opened before and could now be filed to open, and is left out if there's none.
pub fn reopened_doors(before: KeySystem, after: KeySystem) -> Map<Name, List<Place>> {
  claim every name, key in before.keys {
    every door, _ in before.doors {
      (result.get(name) is some(doors) and doors.has(door))
        == (after.retired.has(RetiredKey { name, bitting: key.bitting })
          and could_reopen(key.bitting, door, before, after))
    }
  }

  var reopened = Map<Name, List<Place>>()
  for index, key in after.retired {
    invariant every done in after.retired[..index] {
      every door, _ in before.doors {
        if before.keys.get(done.name)?.bitting == done.bitting
            and could_reopen(done.bitting, door, before, after) {
          reopened.get(done.name) is some(doors) and doors.has(door)
        }
      }
    }

    invariant every name, doors in reopened {
      before.keys.get(name) is some(lost)
        and after.retired.has(RetiredKey { name, bitting: lost.bitting })
        and every door in doors { could_reopen(lost.bitting, door, before, after) }
    }

    if before.keys.get(key.name)?.bitting != key.bitting { continue }
    doors = before.doors_opened_by(key.bitting).filter(door => {
      after.doors.get(door) is some(cylinder) and can_be_filed_to_turn(key.bitting, cylinder)
    })

    if not doors.is_empty() { reopened[key.name] = doors }
  }

  reopened
}

spec fn could_reopen(bitting: Bitting, door: Place, before: KeySystem, after: KeySystem) -> Bool {
  before.doors.get(door) is some(former)
    and turns(bitting, former)
    and after.doors.get(door) is some(cylinder)
    and has_filing_that_turns(bitting, cylinder)
}

spec fn has_filing_that_turns(bitting: Bitting, cylinder: Cylinder) -> Bool {
  any filed: Bitting { is_fileable(bitting, filed) and turns(filed, cylinder) }
}

fn can_be_filed_to_turn(bitting: Bitting, cylinder: Cylinder) -> Bool {
  claim result == has_filing_that_turns(bitting, cylinder)

  spec deepest: Bitting = cylinder.map(depths => depths.max() else 0)
  prove if bitting.size == cylinder.size
      and every at, cut in bitting { cylinder[at].any(depth => depth >= cut) } {
    is_fileable(bitting, deepest) and turns(deepest, cylinder)
  }

  bitting.size == cylinder.size
    and every at, cut in bitting { cylinder[at].any(depth => depth >= cut) }
}
