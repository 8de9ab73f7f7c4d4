// Why comparing two keys' sets of doors says whether one is the other's master.
part of filing

spec fn are_opened(opened: Map<Name, Set<Place>>, system: KeySystem) -> Bool {
  (every name, _ in opened { system.keys.has(name) }) and every name, key in system.keys {
    opened.get(name) is some(doors) and opens_just(key, doors, system)
  }
}

spec fn opens_just(key: Key, doors: Set<Place>, system: KeySystem) -> Bool {
  (every door in doors { system.doors.has(door) })
    and every door, cylinder in system.doors { doors.has(door) == turns(key.bitting, cylinder) }
}

proof fn compared_by_doors(
  key: Key,
  doors: Set<Place>,
  other: Key,
  more: Set<Place>,
  system: KeySystem,
) {
  require opens_just(key, doors, system), opens_just(other, more, system)
  claim could_become(key, other, system)
    == (more.has_all(doors) and not doors.has_all(more) and is_fileable(key.bitting, other.bitting))
}
