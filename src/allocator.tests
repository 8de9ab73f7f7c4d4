import ./chart { Slot }
import ./keyway { Depth, Keyway }
import ./losses { Losses, LostKey }

// A slow model, from the spec's words. Keys without bittings are left out.
fn would_open(slots: [Slot], cuts: Bitting, door: Size) -> Bool {
  every at, cut in cuts {
    slots.any(slot => slot.doors.has(door) and slot.bitting is some(own) and own[at] == cut)
  }
}

fn is_safe(slots: [Slot]) -> Bool {
  for key, slot in slots {
    cuts = slot.bitting else continue
    for door in 0..3 {
      if would_open(slots, cuts, door) != slot.doors.has(door) { return false }
    }

    if not slot.doors.is_empty() and slots[..key].any(other => other.bitting == cuts) {
      return false
    }
  }

  true
}

fn all_bittings(max_step: Int) -> List<Bitting> {
  var all = List<Bitting>()
  for a in 0..3 {
    for b in 0..3 {
      if (a - b).abs() <= max_step { all.push([a, b]) }
    }
  }

  all
}

fn with_bitting(slots: [Slot], key: Size, cuts: Bitting) -> List<Slot> {
  var changed = copy slots
  changed[key].bitting = cuts
  changed
}

fn can_be_completed(slots: [Slot], max_step: Int) -> Bool {
  if not is_safe(slots) { return false }
  key = slots.find_where(slot => slot.bitting is none) else return true
  all_bittings(max_step).any(cuts => can_be_completed(with_bitting(slots, key, cuts), max_step))
}

fn applies(obstacle: Obstacle, slots: [Slot], key: Size, cuts: Bitting) -> Bool {
  after = with_bitting(slots, key, cuts)
  match obstacle {
    :opens(door) => not slots[key].doors.has(door) and would_open(after, cuts, door)
    :duplicates(other) => slots[other].bitting == cuts
    :admits(other, door) => not slots[other].doors.has(door)
      and slots[other].bitting is some(theirs)
      and would_open(after, theirs, door)
  }
}

type Tiny = Int where 0 <= it <= 2
data DrawnKey { opens: [Bool; 3], cuts: [Tiny; 2], is_new: Bool }

// Leaves out each existing key that would make the building unsafe before the search begins.
fn slots_from(drawn: [DrawnKey]) -> List<Slot> {
  var slots = List<Slot>()
  for key in drawn {
    doors: List<Size> = [0, 1, 2].filter(door => key.opens[door]).map(door => Size(door))
    cuts: Bitting = [key.cuts[0], key.cuts[1]]
    slots.push(Slot { doors, bitting: if key.is_new and doors.size > 0 { none } else { cuts } })
    if not is_safe(slots) { _ = slots.pop() }
  }

  slots
}

test "it refuses just when trying everything finds nothing, and its reasons are true" (
  drawn: [DrawnKey; 5],
  max_step: Tiny,
  seed: Int,
) {
  slots = slots_from(drawn)
  keyway = Keyway { depths: List.filled(2, [0, 1, 2]), max_step }
  done = allocate(Chart(keyway, 3, slots), Search { seed }) catch stuck {
    expect not can_be_completed(slots, max_step)
    has_none_alone = all_bittings(max_step).all(c => not is_safe(with_bitting(slots, stuck.key, c)))
    expect stuck.verdict == if has_none_alone { :none_for_key } else { :none_for_request }
    if has_none_alone {
      reasons = stuck.obstacles
      expect all_bittings(max_step).all(c => reasons.any(o => applies(o, slots, stuck.key, c)))
      expect reasons.all(o => all_bittings(max_step).any(c => applies(o, slots, stuck.key, c)))
    }

    return
  }

  expect is_safe(done.slots)
  for key, slot in slots {
    cuts = done.slots[key].bitting else panic("a key was left out")
    expect if slot.bitting is some(had) { cuts == had } else { all_bittings(max_step).has(cuts) }
  }
}

// Says whether the search would find a plan if it had no aims and no wishes.
fn has_plain_plan(chart: Chart, search: Search) -> Bool {
  task = Task(chart, search) catch _ { return false }
  :failed(furthest, anything) = task.try_layouts(:plain) else return true
  _ = try_every_combination(chart, task.waiting, anything, search.effort, furthest) catch _ {
    return false
  }

  true
}

// With no effort to spare, the search hardly goes beyond its first try at each layout.
test "neither tightness nor any wish is a reason to refuse" (
  drawn: [DrawnKey; 6],
  max_step: Tiny,
  is_total: Bool,
  seed: Int,
) {
  keyway = Keyway { depths: List.filled(2, [0, 1, 2]), max_step }
  slots = slots_from(drawn)
  search = Search { seed, effort: 0 }
  lost: Bitting? = each(none, [0, 1], [1, 1], [2, 0])

  // A key that only takes a retired one's name has no wish about it.
  var losses = Losses {}
  if lost is some(bitting) {
    losses.keys = List.filled_by(slots.size, heir => LostKey { bitting, heir })
  }

  is_possible = has_plain_plan(Chart(keyway, 3, slots, losses), search)

  losses.is_total = is_total
  for edit key in losses.keys { key.is_replaced = true }
  if lost is some(bitting) { losses.keys.push(LostKey { bitting, doors: [0, 2] }) }
  chart = Chart(keyway, 3, slots, losses)
  usual = allocate(chart, search) catch _ {
    expect not is_possible
    return
  }

  tight = allocate(chart, Search { ..search, is_tight: true })
  expect is_safe(usual.slots) and is_safe(tight.slots)
}

// A top master, and one key for each door.
fn flat_chart(positions: Size, depths: List<Depth>, door_count: Size) -> Chart {
  top = Slot { doors: List.filled_by(door_count, door => door), bitting: none }
  own_keys = List.filled_by(door_count, door => Slot { doors: [door], bitting: none })
  keyway = Keyway { depths: List.filled(positions, depths), max_step: 9 }
  Chart(keyway, door_count, [top] + own_keys)
}

test "it says whether it tried everything or gave up" {
  expect allocate(flat_chart(2, [0, 1, 2], 4), Search { seed: 1 }).slots.size == 5
  expect allocate(flat_chart(2, [0, 1, 2], 5), Search { seed: 1 }) fails Stuck {
    verdict: :none_for_request,
    ..,
  }

  expect allocate(flat_chart(2, [0, 1, 2], 5), Search { seed: 1, effort: 0 }) fails Stuck {
    verdict: :gave_up,
    ..,
  }
}
