// The search knows keys and doors by number. This puts a request in those terms, and turns the
// search's answer back into names.
part of requests

// Gives a bitting to each arrival that has none. `settled` has all the keys that are already cut.
fn choose_bittings(
  edit arrivals: List<NewKey>,
  settled: KeySystem,
  doors: [Place],
  before: KeySystem,
  request: Request,
  search: Search,
) {
  proved require are_new(arrivals, settled.keys)
  claim if succeeds { are_completed(old arrivals, arrivals) }
  claim if succeeds {
    are_mended(old arrivals, arrivals, settled, doors, before, request)
  }

  claim if fails refusal {
    refusal is :no_bitting(key, verdict, _)
      and is_waiting(key, old arrivals)
      and if verdict is :gave_up {
        any other in old arrivals { other.name != key and other.bitting is none }
      } else {
        every other: KeySystem { not completes(other, settled, old arrivals, doors) }
      }
  }

  Numbering { slots, ids, first_waiting } = take number_keys(settled, arrivals, doors)
  start = Chart(settled.keyway, doors.size, slots, losses_of(before, request, settled.retired, ids))
  proof solutions_are_charted(start, ids, settled, arrivals, doors)
  spec charted = start
  plan = allocate(start, search) catch stuck { fail refusal_for(stuck, ids, doors) }
  copy_bittings(edit arrivals, plan.slots, first_waiting)
  proof lone_slot_is_mended(
    charted,
    plan,
    first_waiting,
    ids,
    old arrivals,
    arrivals,
    settled,
    doors,
    before,
    request,
  )
}

// A key's number is its place in both lists.
data Numbering { slots: List<Slot>, ids: List<KeyId>, first_waiting: Size }

// The retired keys come first, then those that are cut, and then those that wait for a bitting.
fn number_keys(settled: KeySystem, arrivals: [NewKey], doors: [Place]) -> Numbering {
  proved require are_new(arrivals, settled.keys)
  claim are_charted(result.slots, result.ids, settled, arrivals, doors)
  claim are_waiting_from(result.first_waiting, result.slots, result.ids)

  groups = groups_of(doors)
  var slots = List<Slot>(), ids = List<KeyId>()
  for key in settled.retired {
    slots.push(Slot { doors: [], bitting: key.bitting })
    ids.push(:retired(key))
  }

  for name, key in settled.keys {
    invariant every id in ids {
      if id is :issued(done) { settled.keys.has(done) and not _rest.has(done) }
    }

    slots.push(Slot { ..slot_for(key.opens, doors, groups), bitting: key.bitting })
    ids.push(:issued(name))
  }

  first_waiting = slots.size
  for index, key in arrivals {
    invariant are_charted(slots, ids, settled, arrivals, doors)
    invariant every id in ids {
      if id is :issued(done) { is_named(done, settled.keys, arrivals[..index]) }
    }

    if key.bitting is not none { continue }
    slots.push(slot_for(key.opens, doors, groups))
    ids.push(:issued(key.name))
  }

  Numbering { slots, ids, first_waiting }
}

spec fn are_doors_of(numbers: [Size], opens: [Place], doors: [Place]) -> Bool {
  (every number in numbers { number < doors.size })
    and every number, door in doors { numbers.has(number) == is_meant_for(opens, door) }
}

fn door_numbers(opens: [Place], doors: [Place]) -> List<Size> {
  claim is_rising(result) and are_doors_of(result, opens, doors)

  var numbers = List<Size>()
  for number, door in doors {
    if is_meant_for(opens, door) { numbers.push(number) }
  }

  numbers
}

fn slot_for(opens: [Place], doors: [Place], groups: [Text]) -> Slot {
  claim result.bitting is none and is_rising(result.doors)
  claim are_doors_of(result.doors, opens, doors)

  Slot {
    doors: door_numbers(opens, doors),
    bitting: none,
    groups: groups.count(group => is_meant_for(opens, group)),
  }
}

fn losses_of(before: KeySystem, request: Request, retired: [RetiredKey], ids: [KeyId]) -> Losses {
  proved require has_no_key_twice(ids)
  claim has_replaced_keys(result, before, request, ids)

  // A request's new doors come after the system's, so those keep their numbers.
  doors = before.doors.keys()
  withdrawn = request.replace + request.retire
  var keys = withdrawn.map(name => LostKey {
    bitting: before.keys[name].bitting,
    doors: door_numbers(before.keys[name].opens, doors),
    heir: ids.find(:issued(name)),
    is_replaced: request.replace.has(name),
  })

  for key in request.keys {
    past = retired.last_where(each => each.name == key.name) else continue
    if withdrawn.has(key.name) { continue }
    keys.push(LostKey { bitting: past.bitting, heir: ids.find(:issued(key.name)) })
  }

  Losses { keys, is_total: not request.replace.is_empty() and withdrawn.size == before.keys.size }
}

fn refusal_for(stuck: Stuck, ids: [KeyId], doors: [Place]) -> Refusal {
  blockers = stuck.obstacles.map(obstacle => blocker(obstacle, ids, doors))
  :no_bitting(ids[stuck.key].name(), stuck.verdict, blockers)
}

fn blocker(obstacle: Obstacle, ids: [KeyId], doors: [Place]) -> Blocker {
  match obstacle {
    :opens(door) => :opens(doors[door])
    :admits(key, door) => :admits(ids[key], doors[door])
    :duplicates(key) => :duplicates(ids[key])
  }
}

// The arrivals that were waiting have their slots in the same order.
fn copy_bittings(edit arrivals: List<NewKey>, slots: [Slot], first_waiting: Size) {
  claim are_completed(old arrivals, arrivals)
  claim are_copied(old arrivals, arrivals, arrivals.size, first_waiting, slots)

  var next = first_waiting
  for edit key in arrivals {
    if key.bitting is not none { continue }
    key.bitting = slots[next].bitting else panic("the search left a key out")
    next += 1
  }
}
