// Why a system that carried out a request would get past each of the steps that refuse one.
part of requests

spec fn has_arrivals(other: KeySystem, arrivals: [NewKey]) -> Bool {
  every key in arrivals {
    other.keys.get(key.name) is some(own) and are_same_places(own.opens, key.opens)
  }
}

proof fn outcome_has_all(
  system: KeySystem,
  request: Request,
  doors: [Place],
  retired: [RetiredKey],
  kept: Map<Name, Key>,
  arrivals: [NewKey],
  keys: Map<Name, Key>,
  other: KeySystem,
) {
  require every door in doors { system.doors.has(door) or request.doors.has(door) }
  require request.has_retired(system, retired), request.are_kept(system, kept)
  require request.are_arrivals(system, arrivals), is_merged(kept, arrivals, keys)
  claim if request.is_carried_out(system, other) {
    other.includes(system.keyway, doors, keys, retired) and has_arrivals(other, arrivals)
  }

  if request.is_carried_out(system, other) {
    prove every key in retired { other.retired.has(key) }
    prove every name, key in kept {
      other.keys.get(name) is some(own)
        and own.bitting == key.bitting
        and are_same_places(own.opens, key.opens)
    }

    prove every index, key in arrivals {
      other.keys.get(key.name) is some(own)
        and are_same_places(own.opens, key.opens)
        and (key.bitting is none or key.bitting == own.bitting)
    } by {
      cases index < request.replace.size
    }
  }
}

// No two arrivals share a name, and those that wait for a bitting aren't among `keys`.
spec fn are_new(arrivals: [NewKey], keys: Map<Name, Key>) -> Bool {
  arrivals.all_distinct(key => key.name)
    and every key in arrivals { key.bitting is not none or not keys.has(key.name) }
}

spec fn is_waiting(name: Name, arrivals: [NewKey]) -> Bool {
  any key in arrivals { key.name == name and key.bitting is none }
}

proof fn waiting_keys_are_new(
  system: KeySystem,
  request: Request,
  kept: Map<Name, Key>,
  arrivals: [NewKey],
  keys: Map<Name, Key>,
) {
  require request.are_arrivals(system, arrivals), is_merged(kept, arrivals, keys)
  require every index, key in arrivals { not is_named(key.name, kept, arrivals[..index]) }
  claim are_new(arrivals, keys)
  claim every key in arrivals { key.bitting is not none or request.chooses(key.name) }
}

spec fn completes(
  other: KeySystem,
  settled: KeySystem,
  arrivals: [NewKey],
  doors: [Place],
) -> Bool {
  other.includes(settled.keyway, doors, settled.keys, settled.retired)
    and has_arrivals(other, arrivals)
}

spec fn stands_for(
  slot: Slot,
  id: KeyId,
  settled: KeySystem,
  arrivals: [NewKey],
  doors: [Place],
) -> Bool {
  match id {
    :retired(key) =>
      settled.retired.has(key) and slot.bitting == key.bitting and slot.doors.is_empty()
    :issued(name) => if slot.bitting is some(cuts) {
      settled.keys.get(name) is some(key)
        and key.bitting == cuts
        and are_doors_of(slot.doors, key.opens, doors)
    } else {
      any key in arrivals {
        key.name == name and key.bitting is none and are_doors_of(slot.doors, key.opens, doors)
      }
    }
  }
}

spec fn has_no_key_twice(ids: [KeyId]) -> Bool {
  every index, id in ids {
    id is :retired(_) or every earlier in 0..index { ids[earlier] != id }
  }
}

// Each slot stands for the key that its id names.
spec fn are_charted(
  slots: [Slot],
  ids: [KeyId],
  settled: KeySystem,
  arrivals: [NewKey],
  doors: [Place],
) -> Bool {
  slots.size == ids.size
    and (every slot in slots { slot.fits(settled.keyway, doors.size) })
    and (every index, slot in slots { stands_for(slot, ids[index], settled, arrivals, doors) })
    and has_no_key_twice(ids)
}

spec fn bitting_in(other: KeySystem, id: KeyId) -> [Depth] {
  match id {
    :retired(key) => key.bitting
    :issued(name) => if other.keys.get(name) is some(key) { key.bitting } else { [] }
  }
}

// A system with all the keys would solve the chart, with its own bittings.
proof fn solutions_are_charted(
  start: Chart,
  ids: [KeyId],
  settled: KeySystem,
  arrivals: [NewKey],
  doors: [Place],
) {
  require are_charted(start.slots, ids, settled, arrivals, doors)
  require start.keyway == settled.keyway, start.keys_of_door.size == doors.size
  claim if start.has_no_solution() {
    every other: KeySystem { not completes(other, settled, arrivals, doors) }
  }

  prove every other: KeySystem {
    if completes(other, settled, arrivals, doors) { not start.has_no_solution() }
  } by {
    solution_is_charted(other, start, ids, settled, arrivals, doors)
  }
}

proof fn solution_is_charted(
  other: KeySystem,
  start: Chart,
  ids: [KeyId],
  settled: KeySystem,
  arrivals: [NewKey],
  doors: [Place],
) {
  require are_charted(start.slots, ids, settled, arrivals, doors)
  require start.keyway == settled.keyway, start.keys_of_door.size == doors.size
  require completes(other, settled, arrivals, doors)
  claim start.is_solved_by(ids.map(id => bitting_in(other, id)))

  plan = ids.map(id => bitting_in(other, id))
  prove every key, slot in start.slots { is_like(other, slot, ids[key], plan[key], doors) } by {
    slot_is_like(other, slot, ids[key], settled, arrivals, doors)
  }

  plan_solves(other, start, ids, plan, doors)
}

// In `other`, the slot's key has these cuts, and opens just the slot's doors.
spec fn is_like(other: KeySystem, slot: Slot, id: KeyId, cuts: [Depth], doors: [Place]) -> Bool {
  (if slot.bitting is some(chosen) { chosen == cuts })
    and (match id {
      :issued(name) => other.keys.get(name) is some(key) and key.bitting == cuts
      :retired(key) => other.retired.has(key) and key.bitting == cuts and slot.doors.is_empty()
    })
    and cuts.size == other.keyway.positions()
    and every number, door in doors {
      other.doors.get(door) is some(cylinder) and turns(cuts, cylinder) == slot.doors.has(number)
    }
}

proof fn slot_is_like(
  other: KeySystem,
  slot: Slot,
  id: KeyId,
  settled: KeySystem,
  arrivals: [NewKey],
  doors: [Place],
) {
  require completes(other, settled, arrivals, doors), stands_for(slot, id, settled, arrivals, doors)
  claim is_like(other, slot, id, bitting_in(other, id), doors)

  if id is :issued(name) {
    prove other.keys.get(name) is some(own) and are_doors_of(slot.doors, own.opens, doors)
  }
}

proof fn plan_solves(
  other: KeySystem,
  start: Chart,
  ids: [KeyId],
  plan: [Bitting],
  doors: [Place],
) {
  require start.keyway == other.keyway, start.keys_of_door.size == doors.size
  require ids.size == start.slots.size, plan.size == ids.size, has_no_key_twice(ids)
  require every key, slot in start.slots { is_like(other, slot, ids[key], plan[key], doors) }
  claim start.is_solved_by(plan)

  prove every key, slot in start.slots {
    every number in 0..doors.size {
      if would_turn(plan[key], number, start.slots, plan) { slot.doors.has(number) }
    }
  }

  prove every key, slot in start.slots {
    if not slot.doors.is_empty() {
      start.keyway.can_cut(plan[key])
        and every index, cuts in plan { index == key or cuts != plan[key] }
    }
  } by {
    prove slot.doors[0] < doors.size and turns(plan[key], other.doors[doors[slot.doors[0]]])
  }
}
