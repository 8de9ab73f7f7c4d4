// Renames a door or a group. It's paperwork, so every key has to keep just the doors that it has.
part proofs/relabeling

import ./key_system { Key, KeySystem, are_known_places, has_no_group, has_same_doors, is_meant_for }
import ./places { Name, Place, PlacePath, covers, is_inside, is_renamed, parts_after, renamed }
import ./refusals { Hindrance, Refusal }

// Returns the system after the rename, or fails with a Refusal.
pub fn rename(system: KeySystem, from: PlacePath, to: PlacePath) -> KeySystem {
  // Every door in `from` is renamed, and no other. None is added, lost or moved in the order.
  claim if succeeds {
    are_renamed(system.doors.keys(), result.doors.keys(), from, to)
  }

  // There's nothing to pin, so any key at all turns just the cylinders that it did.
  claim if succeeds { result.doors.values() == system.doors.values() }

  // Keys keep their names, their order and their bittings, and list the new names.
  claim if succeeds {
    result.keys.keys() == system.keys.keys() and every name, key in system.keys {
      result.keys.get(name) is some(now)
        and now.bitting == key.bitting
        and are_renamed(key.opens, now.opens, from, to)
    }
  }

  claim if succeeds {
    result.keyway == system.keyway and result.retired == system.retired
  }

  // It never merges two places, or passes over a mistyped name.
  claim if succeeds {
    holds_a_door(from, system.doors.keys()) and not holds_a_door(to, system.doors.keys())
  }

  // It's only refused for a reason that's true.
  claim if fails refusal {
    refusal is :no_rename(hindrance) and hinders(hindrance, system, from, to)
  }

  doors = system.doors.keys()
  check_names(doors, from, to)

  new_doors = doors.map(door => renamed(door, from, to))
  proof doors_stay_apart(doors, new_doors, from, to)
  var keys = Map<Name, Key>()
  names = system.keys.keys()
  for index, name in names {
    invariant keys.keys() == names[..index]
    invariant every done, now in keys {
      system.keys.get(done) is some(own)
        and own.bitting == now.bitting
        and are_renamed(own.opens, now.opens, from, to)
        and are_known_places(now.opens, new_doors)
        and has_same_doors(own.opens, doors, now.opens, new_doors)
    }

    key = system.keys[name]
    opens = key.opens.map(place => renamed(place, from, to))
    proof findings_are_true(system, name, opens, new_doors, from, to)
    check_key(name, key.opens, doors, opens, new_doors)
    keys[name] = Key { opens, bitting: key.bitting }
  }

  system.relabeled(new_doors, keys)
}

spec fn are_renamed(before: [Place], after: [Place], from: PlacePath, to: PlacePath) -> Bool {
  after.size == before.size
    and every index, place in before { is_renamed(place, after[index], from, to) }
}

spec fn holds_a_door(place: Place, doors: [Place]) -> Bool {
  any door in doors { covers(place, door) }
}

// Says whether the place would hold the door, once both had their new names.
spec fn would_cover(place: Place, door: Place, from: PlacePath, to: PlacePath) -> Bool {
  place == "*" or parts_after(place, from, to).is_prefix_of(parts_after(door, from, to))
}

// What each hindrance means.
spec fn hinders(hindrance: Hindrance, system: KeySystem, from: PlacePath, to: PlacePath) -> Bool {
  doors = system.doors.keys()
  match hindrance {
    :no_door(place) => place == from and not holds_a_door(from, doors)
    :name_taken(place) => place == to and holds_a_door(to, doors)
    :door_is_group(door) => doors.has(door) and not covers(from, door) and is_inside(to, door)
    :empties_place(name, place) => system.keys.get(name) is some(key)
      and key.opens.has(place)
      and every door in doors { not would_cover(place, door, from, to) }
    :loses_door(name, door) => system.keys.get(name) is some(key)
      and doors.has(door)
      and is_meant_for(key.opens, door)
      and every place in key.opens { not would_cover(place, door, from, to) }
    :gains_door(name, door) => system.keys.get(name) is some(key)
      and doors.has(door)
      and not is_meant_for(key.opens, door)
      and any place in key.opens { would_cover(place, door, from, to) }
  }
}

fn check_names(doors: [Place], from: PlacePath, to: PlacePath) {
  if not doors.any(door => covers(from, door)) { fail Refusal.no_rename(:no_door(from)) }
  if doors.any(door => covers(to, door)) { fail Refusal.no_rename(:name_taken(to)) }
  for door in doors {
    // A door that's renamed too is out of the way, as when store becomes store/1.
    if is_inside(to, door) and not covers(from, door) {
      fail Refusal.no_rename(:door_is_group(door))
    }
  }
}

// A group above the old name or the new one isn't renamed, so it may lose doors or gain them.
fn check_key(name: Name, opens: [Place], doors: [Place], new_opens: [Place], new_doors: [Place]) {
  proved require not opens.is_empty()
    and new_opens.size == opens.size
    and new_doors.size == doors.size
  claim if succeeds {
    are_known_places(new_opens, new_doors) and has_same_doors(opens, doors, new_opens, new_doors)
  }

  claim if fails refusal {
    refusal is :no_rename(hindrance)
      and is_found(hindrance, name, opens, doors, new_opens, new_doors)
  }

  for index, place in new_opens {
    if not new_doors.any(door => covers(place, door)) {
      fail Refusal.no_rename(:empties_place(name, opens[index]))
    }
  }

  for index, door in doors {
    was_meant = is_meant_for(opens, door)
    is_meant = is_meant_for(new_opens, new_doors[index])
    if was_meant and not is_meant { fail Refusal.no_rename(:loses_door(name, door)) }
    if is_meant and not was_meant { fail Refusal.no_rename(:gains_door(name, door)) }
  }
}
