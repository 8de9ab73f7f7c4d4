// Why no larger system can mend a conflict between keys that are already cut.
part of key_system

// Its cylinder for the door accepts all that this one does, so it lets in the same keys.
proof fn intruders_stay(
  other: KeySystem,
  keyway: Keyway,
  doors: [Place],
  keys: Map<Name, Key>,
  retired: [RetiredKey],
  door: Place,
  cylinder: Cylinder,
) {
  require doors.has(door), cylinder.size == keyway.positions()
  require every at, depths in cylinder {
    every depth in depths {
      any _, key in keys {
        key.bitting.get(at) == depth and is_meant_for(key.opens, door)
      }
    }
  }

  claim if other.includes(keyway, doors, keys, retired) {
    (every key in retired { not turns(key.bitting, cylinder) }) and every _, key in keys {
      is_meant_for(key.opens, door) or not turns(key.bitting, cylinder)
    }
  }

  if other.includes(keyway, doors, keys, retired) {
    theirs = other.doors[door]
    prove every name, key in keys {
      turns(key.bitting, theirs) == is_meant_for(key.opens, door)
    } by {
      prove is_meant_for(other.keys[name].opens, door) == is_meant_for(key.opens, door)
    }

    prove every at, depths in cylinder {
      every depth in depths { theirs[at].has(depth) }
    }
  }
}
