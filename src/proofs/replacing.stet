// Why what the search says of a lone replacement's slot is true of the key with its name.
part of requests

spec fn is_only_waiting(name: Name, arrivals: [NewKey]) -> Bool {
  every key in arrivals { key.bitting is not none or key.name == name }
}

// However the arrivals get their bittings, `lost` could be filed into this one.
spec fn must_be_fileable(
  name: Name,
  lost: [Depth],
  settled: KeySystem,
  arrivals: [NewKey],
  doors: [Place],
) -> Bool {
  opaque
  every other: KeySystem {
    if completes(other, settled, arrivals, doors) {
      other.keys.get(name) is some(key) and is_fileable(lost, key.bitting)
    }
  }
}

spec fn are_mended(
  asked: [NewKey],
  done: [NewKey],
  settled: KeySystem,
  doors: [Place],
  before: KeySystem,
  request: Request,
) -> Bool {
  every index, key in asked {
    if key.bitting is none
        and is_only_waiting(key.name, asked)
        and request.replaced_bitting(before, key.name) is some(former)
        and done.get(index)?.bitting is some(cuts)
        and is_fileable(former, cuts) {
      must_be_fileable(key.name, former, settled, asked, doors)
    }
  }
}

// The bitting that was in use under this name, if the request replaces that key.
spec fn Request.replaced_bitting(self, before: KeySystem, name: Name) -> Bitting? {
  if @replace.has(name) { before.keys.get(name)?.bitting } else { none }
}

// The losses give each replacement the key that had its name.
spec fn has_replaced_keys(
  losses: Losses,
  before: KeySystem,
  request: Request,
  ids: [KeyId],
) -> Bool {
  every key, id in ids {
    if id is :issued(name) and request.replaced_bitting(before, name) is some(lost) {
      losses.replaced_by(key) == lost
    }
  }
}

// The slots from `first` on are issued keys with no bitting.
spec fn are_waiting_from(first: Int, slots: [Slot], ids: [KeyId]) -> Bool {
  first <= slots.size and slots.size == ids.size and every index, slot in slots {
    index < first or (slot.bitting is none and ids[index] is :issued(_))
  }
}

// Those of the first `count` arrivals that were waiting have the bittings of slots from `first` on.
spec fn are_copied(asked: [NewKey], done: [NewKey], count: Int, first: Int, slots: [Slot]) -> Bool {
  done.size == asked.size and every index, key in done {
    if index < count and asked[index].bitting is none {
      any at, slot in slots { at >= first and slot.bitting == key.bitting }
    }
  }
}

proof fn lone_slot_is_mended(
  start: Chart,
  plan: Chart,
  first: Int,
  ids: [KeyId],
  asked: [NewKey],
  done: [NewKey],
  settled: KeySystem,
  doors: [Place],
  before: KeySystem,
  request: Request,
) {
  require are_charted(start.slots, ids, settled, asked, doors)
  require start.keyway == settled.keyway, start.keys_of_door.size == doors.size
  require are_waiting_from(first, start.slots, ids),
    has_replaced_keys(start.losses, before, request, ids)
  require are_copied(asked, done, done.size, first, plan.slots)
  require is_filled_from(plan, start)
  require every key, slot in plan.slots {
    if start.is_waiting(key) { is_mended(slot, start, key) }
  }

  claim are_mended(asked, done, settled, doors, before, request)

  prove every index, key in asked {
    if key.bitting is none
        and is_only_waiting(key.name, asked)
        and request.replaced_bitting(before, key.name) is some(former)
        and done.get(index)?.bitting is some(cuts)
        and is_fileable(former, cuts) {
      must_be_fileable(key.name, former, settled, asked, doors)
    }
  } by {
    prove not has_several_waiting(start)
    lost_cuts = before.keys[key.name].bitting
    prove every at, slot in plan.slots {
      if at >= first and slot.bitting == done[index].bitting {
        must_be_fileable(key.name, lost_cuts, settled, asked, doors)
      }
    } by {
      fileable_in_every_system(start, at, key.name, lost_cuts, ids, settled, asked, doors)
    }
  }
}

proof fn fileable_in_every_system(
  start: Chart,
  at: Size,
  name: Name,
  lost: [Depth],
  ids: [KeyId],
  settled: KeySystem,
  arrivals: [NewKey],
  doors: [Place],
) {
  require are_charted(start.slots, ids, settled, arrivals, doors)
  require start.keyway == settled.keyway, start.keys_of_door.size == doors.size
  require at < ids.size, ids[at] == :issued(name), is_always_fileable(start, at, lost)
  claim must_be_fileable(name, lost, settled, arrivals, doors)

  prove every other: KeySystem {
    if completes(other, settled, arrivals, doors) {
      other.keys.get(name) is some(key) and is_fileable(lost, key.bitting)
    }
  } by {
    solution_is_charted(other, start, ids, settled, arrivals, doors)
    prove is_fileable(lost, ids.map(id => bitting_in(other, id))[at])
  }
}

proof fn lone_replacement_is_mended(
  system: KeySystem,
  request: Request,
  settled: KeySystem,
  asked: [NewKey],
  done: [NewKey],
  doors: [Place],
  keys: Map<Name, Key>,
) {
  require request.are_arrivals(system, asked), are_completed(asked, done)
  require are_mended(asked, done, settled, doors, system, request)
  require every key in asked { key.bitting is not none or request.chooses(key.name) }
  require every key in done {
    keys.get(key.name) is some(issued) and issued.bitting == key.bitting
  }

  require every other: KeySystem {
    if request.is_carried_out(system, other) { completes(other, settled, asked, doors) }
  }

  claim every name in request.replace {
    if request.chooses_only(name)
        and system.keys.get(name) is some(former)
        and keys.get(name) is some(key)
        and is_fileable(former.bitting, key.bitting) {
      every other: KeySystem {
        if request.is_carried_out(system, other) { could_file(system, other, name) }
      }
    }
  }
}
