// Why a system that carried out a request would get past each of the steps that refuse one.
part of requests

spec fn has_arrivals(other: KeySystem, arrivals: [NewKey]) -> Bool {
  every key in arrivals {
    other.keys.get(key.name) is some(own) and are_same_places(own.opens, key.opens)
  }
}

proof fn outcome_has_all(
  system: KeySystem,
  request: Request,
  doors: [Place],
  retired: [RetiredKey],
  kept: Map<Name, Key>,
  arrivals: [NewKey],
  keys: Map<Name, Key>,
  other: KeySystem,
) {
  require every door in doors { system.doors.has(door) or request.doors.has(door) }
  require request.has_retired(system, retired), request.are_kept(system, kept)
  require request.are_arrivals(system, arrivals), is_merged(kept, arrivals, keys)
  claim if request.is_carried_out(system, other) {
    other.includes(system.keyway, doors, keys, retired) and has_arrivals(other, arrivals)
  }

  if request.is_carried_out(system, other) {
    prove every key in retired { other.retired.has(key) }
    prove every name, key in kept {
      other.keys.get(name) is some(own)
        and own.bitting == key.bitting
        and are_same_places(own.opens, key.opens)
    }

    prove every index, key in arrivals {
      other.keys.get(key.name) is some(own)
        and are_same_places(own.opens, key.opens)
        and (key.bitting is none or key.bitting == own.bitting)
    } by {
      cases index < request.replace.size
    }
  }
}
