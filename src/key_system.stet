// A building's keys and cylinders. An unsafe KeySystem can't be built, or read from a file.
part proofs/conflicts

import json { Json }
import ./keyway { Bitting, Cylinder, Depth, Keyway, pin_for, turns }
import ./places { Name, Place, covers, everywhere, is_inside }
import ./share { Share, shares }

pub data Key { opens: List<Place>, bitting: Bitting }

// Several retired keys may have the same name, since a replacement takes over its key's name.
pub data RetiredKey { name: Name, bitting: Bitting }

pub type KeySystem {
  pub readonly keyway: Keyway,
  pub readonly keys: Map<Name, Key>,
  pub readonly retired: List<RetiredKey>,
  pub readonly doors: Map<Place, Cylinder>,
}
  // A key opens all the doors that it's meant for, and no others.
  // allow(slow-guard): reading a file has to try each key in each door, and 5,000 of each is quick.
  claim every door, cylinder in @doors {
    every _, key in @keys {
      turns(key.bitting, cylinder) == is_meant_for(key.opens, door)
    }
  }
  // A retired key opens nothing.
  // allow(slow-guard): as above.
  claim every _, cylinder in @doors {
    every key in @retired { not turns(key.bitting, cylinder) }
  }
  claim every _, key in @keys { @keyway.can_cut(key.bitting) }
  // A cylinder accepts just the cuts of its own keys.
  // allow(slow-guard): as above.
  claim every door, cylinder in @doors {
    cylinder.size == @keyway.positions() and every at, depths in cylinder {
      every depth in depths {
        any _, key in @keys {
          key.bitting.get(at) == depth and is_meant_for(key.opens, door)
        }
      }
    }
  }
  // A retired key with a cut missing would only seem to be locked out.
  claim every key in @retired { key.bitting.size == @keyway.positions() }
  // No two keys share a bitting.
  // allow(slow-guard): as above.
  claim are_all_different(@keys)
  // No door is also a group.
  // allow(slow-guard): as above.
  claim every door, _ in @doors {
    door != everywhere and every other, _ in @doors { not is_inside(other, door) }
  }
  // A key has a place, and each of its places holds a door.
  // allow(slow-guard): as above.
  claim every _, key in @keys {
    not key.opens.is_empty() and every place in key.opens {
      any door, _ in @doors { covers(place, door) }
    }
  }

pub KeySystem is Json

pub type KeyId = issued(Name) | retired(RetiredKey)

pub fn KeyId.name(self) -> Name {
  match self {
    :issued(name) => name
    :retired(key) => key.name
  }
}

// Why keys whose bittings are already settled can't be part of one system.
pub type Conflict =
  | cannot_be_cut(Name, Bitting)
  | wrong_length(RetiredKey)
  | same_bitting(Name, Name)
  | mixture(intruder: KeyId, door: Place, of: List<Name>)

// Says whether a key that's already cut would open a door that it shouldn't.
pub fn has_mixture(conflicts: [Conflict]) -> Bool {
  conflicts.any(conflict => conflict is :mixture(_, _, _))
}

// A door has at most one conflict in the list, however many keys would open it.
pub data Unsafe { conflicts: List<Conflict> }

pub fn is_meant_for(opens: [Place], door: Str) -> Bool {
  // One place is enough. The claims above and the pinning both rest on this.
  claim result == any place in opens { covers(place, door) }

  opens.any(place => covers(place, door))
}

spec fn are_all_different(keys: Map<Name, Key>) -> Bool {
  every name, key in keys {
    every other_name, other in keys { key.bitting != other.bitting or name == other_name }
  }
}

pub spec fn has_no_group(doors: [Place]) -> Bool {
  every door in doors {
    door != everywhere and every other in doors { not is_inside(other, door) }
  }
}

pub spec fn are_known_places(opens: [Place], doors: [Place]) -> Bool {
  not opens.is_empty() and every place in opens {
    any door in doors { covers(place, door) }
  }
}

pub fn KeySystem.new(take keyway: Keyway) -> KeySystem {
  KeySystem { keyway, keys: Map(), retired: [], doors: Map() }
}

// The system has at least these doors, keys and retired keys.
pub spec fn KeySystem.includes(
  self,
  keyway: Keyway,
  doors: [Place],
  keys: Map<Name, Key>,
  retired: [RetiredKey],
) -> Bool {
  @keyway == keyway
    and (every door in doors { @doors.has(door) })
    and (every key in retired { @retired.has(key) })
    and every name, key in keys {
      @keys.get(name) is some(own)
        and own.bitting == key.bitting
        and are_same_places(own.opens, key.opens)
    }
}

pub spec fn are_same_places(first: [Place], second: [Place]) -> Bool {
  (every place in first { second.has(place) }) and every place in second { first.has(place) }
}

// Pins each door's cylinder for the keys that are meant for it.
internal fn KeySystem.pinned(
  keyway: Keyway,
  doors: [Place],
  take keys: Map<Name, Key>,
  take retired: List<RetiredKey>,
) -> KeySystem {
  proved require has_no_group(doors)
  proved require every _, key in keys { are_known_places(key.opens, doors) }
  claim if succeeds {
    identical(result.keys, old keys) and result.retired == old retired
  }

  claim if succeeds {
    result.keyway == keyway
      and (every door in doors { result.doors.has(door) })
      and every door, _ in result.doors { doors.has(door) }
  }

  // More keys, or other cylinders, wouldn't make these safe.
  claim if fails {
    every other: KeySystem { not other.includes(keyway, doors, old keys, old retired) }
  }

  var conflicts = bad_bittings(keyway, keys, retired)
  if not conflicts.is_empty() { fail Unsafe { conflicts } }

  issued = keys.values()
  var cylinders = Map<Place, Cylinder>()
  for door in doors {
    cylinder = cylinder_for(door, issued, keyway.positions())
    if find_intruder(door, cylinder, keys, retired) is some(intruder) {
      prove every other: KeySystem { not other.includes(keyway, doors, keys, retired) } by {
        intruders_stay(other, keyway, doors, keys, retired, door, cylinder)
      }

      conflicts.push(:mixture(intruder, door, keys_for(door, keys)))
    } else {
      cylinders[door] = cylinder
    }
  }

  if not conflicts.is_empty() { fail Unsafe { conflicts } }
  KeySystem { keyway, keys, retired, doors: cylinders }
}

// A key is meant for the same doors under their new names as it was under the old.
pub spec fn has_same_doors(
  opens: [Place],
  doors: [Place],
  new_opens: [Place],
  new_doors: [Place],
) -> Bool {
  new_doors.size == doors.size and every index, door in doors {
    is_meant_for(opens, door) == is_meant_for(new_opens, new_doors[index])
  }
}

// Gives the doors these names, in order, and the keys these places. Nothing is cut or pinned.
internal fn KeySystem.relabeled(self, doors: [Place], take keys: Map<Name, Key>) -> KeySystem {
  proved require doors.size == @doors.size and doors.all_distinct(door => door)
  proved require has_no_group(doors)
  proved require every name, _ in @keys { keys.has(name) }
  proved require every name, key in keys {
    @keys.get(name) is some(own)
      and own.bitting == key.bitting
      and are_known_places(key.opens, doors)
      and has_same_doors(own.opens, @doors.keys(), key.opens, doors)
  }

  claim result.keyway == @keyway and result.retired == @retired and identical(result.keys, old keys)
  claim result.doors.keys() == doors and result.doors.values() == @doors.values()

  var cylinders = Map<Place, Cylinder>()
  for index, door in doors {
    invariant cylinders.size == index and every done in 0..index {
      cylinders.key_at(done) == doors[done] and cylinders.value_at(done) == @doors.value_at(done)
    }

    cylinders[door] = @doors.value_at(index)
  }

  KeySystem { keyway: @keyway, keys, retired: @retired, doors: cylinders }
}

spec fn are_good_bittings(keyway: Keyway, keys: Map<Name, Key>, retired: [RetiredKey]) -> Bool {
  (every _, key in keys { keyway.can_cut(key.bitting) })
    and are_all_different(keys)
    and every key in retired { key.bitting.size == keyway.positions() }
}

fn bad_bittings(keyway: Keyway, keys: Map<Name, Key>, retired: [RetiredKey]) -> List<Conflict> {
  claim result.is_empty() == are_good_bittings(keyway, keys, retired)

  var conflicts = List<Conflict>(), owners = Map<Bitting, Name>()
  for name, key in keys {
    invariant if conflicts.is_empty() {
      every done, its in keys { _rest.has(done) or owners.get(its.bitting) == done }
    }

    invariant every cuts, owner in owners {
      not _rest.has(owner) and keys.get(owner) is some(its) and its.bitting == cuts
    }

    invariant if are_good_bittings(keyway, keys, retired) { conflicts.is_empty() }

    if not keyway.can_cut(key.bitting) { conflicts.push(:cannot_be_cut(name, key.bitting)) }
    if owners.get(key.bitting) is some(owner) { conflicts.push(:same_bitting(owner, name)) }
    owners[key.bitting] = name
  }

  // A retired key that was mistyped would turn nothing, and so would seem to be locked out.
  for key in retired {
    if key.bitting.size != keyway.positions() { conflicts.push(:wrong_length(key)) }
  }

  conflicts
}

pub fn cylinder_for(door: Str, keys: [Key], positions: Size) -> Cylinder {
  claim every key in keys {
    if is_meant_for(key.opens, door) { turns(key.bitting, result) }
  }

  claim result.size == positions
  claim every at, depths in result {
    every depth in depths {
      any key in keys {
        key.bitting.get(at) == depth and is_meant_for(key.opens, door)
      }
    }
  }

  meant = keys.filter(key => is_meant_for(key.opens, door))
  pin_for(meant.map(key => key.bitting), positions)
}

fn find_intruder(
  door: Str,
  cylinder: Cylinder,
  keys: Map<Name, Key>,
  retired: [RetiredKey],
) -> KeyId? {
  claim (result is none)
    == ((every key in retired { not turns(key.bitting, cylinder) }) and every _, key in keys {
      is_meant_for(key.opens, door) or not turns(key.bitting, cylinder)
    })

  for key in retired {
    if turns(key.bitting, cylinder) { return :retired(key) }
  }

  for name, key in keys {
    if turns(key.bitting, cylinder) and not is_meant_for(key.opens, door) { return :issued(name) }
  }

  none
}

fn keys_for(door: Str, keys: Map<Name, Key>) -> List<Name> {
  keys.filter_map((name, key) => if is_meant_for(key.opens, door) { name } else { none })
}

// Returns the doors that a key opens, whoever cut it.
pub fn KeySystem.doors_opened_by(self, bitting: Bitting) -> List<Place> {
  claim every door, cylinder in @doors { result.has(door) == turns(bitting, cylinder) }
  claim every door in result { @doors.has(door) }

  @doors.filter_map((door, cylinder) => if turns(bitting, cylinder) { door } else { none })
}

// Returns how many of the keys that can be cut would open the door, or none if there's no such
// door.
pub fn KeySystem.share_of(self, door: Str) -> Share? {
  claim (result is not none) == @doors.has(door)
  claim if result is some(share) { share.is_of(@keyway, @doors[door]) }

  cylinder = try @doors.get(door)
  shares(@keyway, [cylinder])[0]
}

// Returns the keys that can't be retired alone, each with a door that would still accept it.
pub fn KeySystem.entangled_keys(self) -> Map<Name, Place> {
  var entangled = Map<Name, Place>()
  for door, _ in @doors {
    names = keys_for(door, @keys)
    var keys_with_cut = Map<(Size, Depth), Int>()
    for name in names {
      for at, cut in @keys[name].bitting { keys_with_cut.increment((at, cut)) }
    }

    for name in names {
      is_mixture = every at, cut in @keys[name].bitting { keys_with_cut[(at, cut)] > 1 }
      if is_mixture and not entangled.has(name) { entangled[name] = door }
    }
  }

  entangled
}
