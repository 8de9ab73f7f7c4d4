// The search's view of a building: which key is meant for which door, by number, the keys that
// were lost, and the bittings that have been chosen so far.
part proofs/obstacles

import ./keyway { Bitting, Depth, Keyway }
import ./losses { Losses }
import ./zones { DepthSet, Zones, any_depth, holds, is_within, only }

pub data Slot {
  doors: List<Size>,  // In rising order. A retired key has none.
  bitting: Bitting?,
  groups: Size = 0,  // How many whole groups it opens. Their later doors will be its doors too.
}

pub type Chart {
  pub readonly keyway: Keyway,
  pub readonly slots: List<Slot>,
  pub readonly losses: Losses,
  pub readonly keys_of_door: List<List<Size>>,
  accepted: List<DepthSet>,  // A row for each door, with its cylinder so far.
}
  claim every slot in @slots { slot.fits(@keyway, @keys_of_door.size) }
  claim are_keys_of_doors(@keys_of_door, @slots)
  claim @accepted.size == @keys_of_door.size * @keyway.positions()
  // A cylinder keeps no cut of a bitting that has been taken back.
  claim every door in 0..@keys_of_door.size {
    is_pinned_for(@accepted, @keyway.positions(), door, @slots)
  }

pub spec fn Slot.fits(self, keyway: Keyway, door_count: Int) -> Bool {
  is_rising(@doors)
    and (every door in @doors { door < door_count })
    and if @bitting is some(cuts) { cuts.size == keyway.positions() }
}

pub spec fn is_rising(doors: [Size]) -> Bool {
  every index, door in doors {
    every earlier in 0..index { doors[earlier] < door }
  }
}

// One of the door's keys has this cut.
pub spec fn accepts(slots: [Slot], door: Size, at: Int, depth: Depth) -> Bool {
  any slot in slots {
    slot.doors.has(door) and slot.bitting is some(cuts) and cuts.get(at) == depth
  }
}

// `plan` has a bitting for every key, keeps those that are chosen already, and is safe.
pub spec fn Chart.is_solved_by(self, plan: [Bitting]) -> Bool {
  opaque
  plan.size == @slots.size and every key, slot in @slots {
    (slot.bitting is none or slot.bitting == plan[key])
      and (every door in 0..@keys_of_door.size {
        slot.doors.has(door) or not would_turn(plan[key], door, @slots, plan)
      })
      and if not slot.doors.is_empty() {
        @keyway.can_cut(plan[key])
          and every other, cuts in plan { other == key or cuts != plan[key] }
      }
  }
}

pub spec fn would_turn(cuts: [Depth], door: Size, slots: [Slot], plan: [Bitting]) -> Bool {
  every at, cut in cuts {
    any key, slot in slots {
      slot.doors.has(door) and key < plan.size and plan[key].get(at) == cut
    }
  }
}

pub spec fn Chart.has_no_solution(self) -> Bool {
  every plan: List<Bitting> { not @is_solved_by(plan) }
}

// The key is to be issued, and has no bitting yet.
pub spec fn Chart.is_waiting(self, key: Size) -> Bool {
  key < @slots.size and @slots[key].bitting is none and not @slots[key].doors.is_empty()
}

// `chart` is `start`, except for the bittings of keys that were waiting.
pub spec fn is_filled_from(chart: Chart, start: Chart) -> Bool {
  chart.keyway == start.keyway
    and chart.losses == start.losses
    and chart.keys_of_door.size == start.keys_of_door.size
    and chart.slots.size == start.slots.size
    and every key, slot in chart.slots {
      slot.doors == start.slots[key].doors
        and (slot.bitting == start.slots[key].bitting or start.is_waiting(key))
    }
}

// Why a key can't have some bitting.
pub type Obstacle =
  | opens(door: Size)              // It would open this door.
  | admits(key: Size, door: Size)  // With it, its own door would accept this other key.
  | duplicates(key: Size)

// Says whether this is what would go wrong if `key` had these cuts.
pub spec fn Obstacle.applies(self, chart: Chart, key: Size, cuts: [Depth]) -> Bool {
  slots = chart.slots
  key < slots.size and match self {
    :opens(door) => door < chart.keys_of_door.size
      and not slots[key].doors.has(door)
      and every at, cut in cuts { accepts(slots, door, at, cut) }
    :admits(other, door) => other < slots.size
      and slots[key].doors.has(door)
      and not slots[other].doors.has(door)
      and slots[other].bitting is some(theirs)
      and every at, cut in theirs { cuts.get(at) == cut or accepts(slots, door, at, cut) }
    :duplicates(other) =>
      other < slots.size and slots[other].bitting is some(theirs) and theirs == cuts
  }
}

// The bittings that a key mustn't have, with an obstacle for each zone.
pub data Forbidden { zones: Zones, obstacles: List<Obstacle> = [] }

// Each zone's obstacle applies to every bitting in it.
pub spec fn Forbidden.is_true(self, chart: Chart, key: Size) -> Bool {
  @zones.positions == chart.keyway.positions()
    and @zones.rows.size == @obstacles.size
    and every index, obstacle in @obstacles { obstacle.rules_out(chart, key, @zones.rows[index]) }
}

pub spec fn Obstacle.rules_out(self, chart: Chart, key: Size, zone: [DepthSet]) -> Bool {
  opaque
  every cuts: Bitting {
    if is_within(cuts, zone) { @applies(chart, key, cuts) }
  }
}

fn Forbidden.add(edit self, zone: [DepthSet], obstacle: Obstacle) {
  @zones.add(zone)
  @obstacles.push(obstacle)
}

pub fn Slot.opens(self, door: Size) -> Bool {
  claim if is_rising(@doors) { result == @doors.has(door) }

  @doors.get(@doors.partition_point(each => each < door)) == door
}

pub fn Slot.is_for_one_door(self) -> Bool { @doors.size == 1 and @groups == 0 }

// Says whether this key opens all of an issued key's doors, and at least one more.
pub fn Slot.is_master_of(self, other: Slot) -> Bool {
  0 < other.doors.size < @doors.size and other.doors.all(door => @opens(door))
}

pub fn Chart.new(
  keyway: Keyway,
  door_count: Size,
  take slots: List<Slot>,
  take losses: Losses = Losses {},
) -> Chart {
  proved require every slot in slots { slot.fits(keyway, door_count) }
  claim result.keyway == keyway and result.slots == old slots and result.losses == old losses
  claim result.keys_of_door.size == door_count

  var keys_of_door = List.filled(door_count, List<Size>())
  for key, slot in slots {
    invariant keys_of_door.size == door_count and are_keys_of_doors(keys_of_door, slots)

    for door in slot.doors { keys_of_door[door].push(key) }
  }

  positions = keyway.positions()
  var accepted = List.filled(door_count * positions, u64(0))
  for door in 0..door_count {
    pin(edit accepted, positions, door, keys_of_door[door], slots)
  }

  Chart { keyway, slots, losses, keys_of_door, accepted }
}

// Gives a key its bitting, or takes it back.
pub fn Chart.set(edit self, key: Size, take bitting: Bitting?) {
  require key < @slots.size, if bitting is some(cuts) { cuts.size == @keyway.positions() }
  claim @is_set(old self, key, old bitting)

  positions = @keyway.positions()
  @slots[key].bitting = bitting
  for index, door in @slots[key].doors {
    invariant every each in 0..@keys_of_door.size {
      is_pinned_for(@accepted, positions, each, @slots) or @slots[key].doors[index..].has(each)
    }

    pin(edit @accepted, positions, door, @keys_of_door[door], @slots)
  }
}

// This is `before`, except for one key's bitting.
pub spec fn Chart.is_set(self, before: Chart, key: Size, bitting: Bitting?) -> Bool {
  key < before.slots.size
    and @slots == before.slots.with_item_at(key, Slot { ..before.slots[key], bitting })
    and @keyway == before.keyway
    and @losses == before.losses
    and @keys_of_door == before.keys_of_door
}

// Fills in the door's row of `accepted`, from the bittings that its keys have now.
fn pin(edit accepted: [DepthSet], positions: Size, door: Size, keys: [Size], slots: [Slot]) {
  proved require (door + 1) * positions <= accepted.size
  proved require every key in keys { key < slots.size and slots[key].doors.has(door) }
  proved require every slot in slots {
    if slot.bitting is some(cuts) { cuts.size == positions }
  }

  claim is_pinned_for(accepted, positions, door, slots)
  claim every other: Size {
    if is_pinned_for(old accepted, positions, other, slots) {
      is_pinned_for(accepted, positions, other, slots)
    }
  }

  pin_row(edit accepted[door * positions..(door + 1) * positions], proof_only(door), keys, slots)
}

fn pin_row(edit row: [DepthSet], door: ProofOnly<Size>, keys: [Size], slots: [Slot]) {
  proved require every key in keys { key < slots.size and slots[key].doors.has(door) }
  proved require every slot in slots {
    if slot.bitting is some(cuts) { cuts.size == row.size }
  }

  claim every at, set in row { has_only_cuts_of(set, slots, door, at) }

  row.fill(0)
  for key in keys {
    bitting = slots[key].bitting else continue
    for at, cut in bitting { row[at] |= only(cut) }
  }
}

pub fn Chart.cylinder(self, door: Size) -> [DepthSet] {
  require door < @keys_of_door.size
  claim result.size == @keyway.positions()
  claim every at, set in result { has_only_cuts_of(set, @slots, door, at) }

  @accepted[door * @keyway.positions()..(door + 1) * @keyway.positions()]
}

// Returns exactly the bittings that would be unsafe for a key that has none yet. Cylinders only
// accept more as keys are added, so no later choice can make one of them safe.
pub fn Chart.forbidden_for(self, key: Size) -> Forbidden {
  claim result.is_true(self, key)

  slot = @slots[key]
  var forbidden = Forbidden { zones: Zones(@keyway.positions()) }
  for door in 0..@keys_of_door.size {
    is_pinned = @cylinder(door)[0] != 0
    if is_pinned and not slot.opens(door) {
      prove Obstacle.opens(door).rules_out(self, key, @cylinder(door))
      forbidden.add(@cylinder(door), :opens(door))
    }
  }

  var zone = List.filled(@keyway.positions(), any_depth)
  for other, other_slot in @slots {
    bitting = other_slot.bitting else continue
    first = forbidden.zones.count()
    for door in slot.doors {
      if other_slot.opens(door) { continue }

      // The other key gets in if this one brings all of its cuts that the cylinder still lacks.
      for at, accepted in @cylinder(door) {
        zone[at] = if holds(accepted, bitting[at]) { any_depth } else { only(bitting[at]) }
      }

      proof zone_admits(self, key, other, door, zone)

      // Most of a master's doors give the same few zones.
      if not forbidden.zones.includes(zone, first) { forbidden.add(zone, :admits(other, door)) }
    }

    proof zone_duplicates(self, key, other, bitting)

    // Any zone above holds the other key's own bitting already.
    if forbidden.zones.count() == first { forbidden.add(bitting.map(only), :duplicates(other)) }
  }

  forbidden
}

// Adds the bittings with which one of the keys to this key's doors would become a mixture of the
// others. That's safe, but such a key could never be retired alone.
pub fn Chart.add_entangling(self, key: Size, edit zones: Zones) {
  for door in @slots[key].doors {
    zones.add(@cylinder(door))
    bittings = @keys_of_door[door].filter_map(other => @slots[other].bitting)
    var seen = List.filled(@keyway.positions(), u64(0)), shared = copy seen
    for bitting in bittings {
      for at, cut in bitting {
        shared[at] |= seen[at] & only(cut)
        seen[at] |= only(cut)
      }
    }

    for bitting in bittings {
      own_cuts = List.filled_by(bitting.size, at => {
        if holds(shared[at], bitting[at]) { any_depth } else { only(bitting[at]) }
      })

      if own_cuts.any(set => set != any_depth) { zones.add(own_cuts) }
    }
  }
}

// A rough measure of the work of choosing one bitting for a key.
pub fn Chart.comparisons_for(self, key: Size) -> Int {
  overhead = 200
  (overhead + @keys_of_door.size + @slots.size * @slots[key].doors.size) * @keyway.positions()
}
