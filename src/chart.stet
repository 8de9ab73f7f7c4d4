// The search's view of a building: which key is meant for which door, by number, and the bittings
// that have been chosen so far.
import ./keyway { Bitting, Keyway }
import ./zones { DepthSet, Zones, any_depth, holds, only }

pub data Slot {
  doors: List<Size>,  // In rising order. A retired key has none.
  bitting: Bitting?,
  groups: Size = 0,  // How many whole groups it opens. Their later doors will be its doors too.
  former: Bitting? = none,  // The bitting of the key that it replaces.
}

pub type Chart {
  pub readonly keyway: Keyway,
  pub readonly slots: List<Slot>,
  pub readonly keys_of_door: List<List<Size>>,
  accepted: List<DepthSet>,  // A row for each door, with its cylinder so far.
}

// Why a key can't have some bitting.
pub type Obstacle =
  | opens(door: Size)              // It would open this door.
  | admits(key: Size, door: Size)  // With it, its own door would accept this other key.
  | duplicates(key: Size)

// The bittings that a key mustn't have, with an obstacle for each zone.
pub data Forbidden { zones: Zones, obstacles: List<Obstacle> = [] }

fn Forbidden.add(edit self, zone: [DepthSet], obstacle: Obstacle) {
  @zones.add(zone)
  @obstacles.push(obstacle)
}

pub fn Slot.opens(self, door: Size) -> Bool {
  @doors.get(@doors.partition_point(each => each < door)) == door
}

pub fn Chart.new(keyway: Keyway, door_count: Size, take slots: List<Slot>) -> Chart {
  var keys_of_door = List.filled(door_count, List<Size>())
  for key, slot in slots {
    for door in slot.doors { keys_of_door[door].push(key) }
  }

  accepted = List.filled(door_count * keyway.positions(), u64(0))
  var chart = Chart { keyway, slots, keys_of_door, accepted }
  for door in 0..door_count { chart.pin(door) }
  chart
}

// Gives a key its bitting, or takes it back.
pub fn Chart.set(edit self, key: Size, take bitting: Bitting?) {
  @slots[key].bitting = bitting
  for door in copy @slots[key].doors { @pin(door) }
}

fn Chart.pin(edit self, door: Size) {
  start = door * @keyway.positions()
  for at in 0..@keyway.positions() { @accepted[start + at] = 0 }
  for key in @keys_of_door[door] {
    bitting = @slots[key].bitting else continue
    for at, cut in bitting { @accepted[start + at] |= only(cut) }
  }
}

pub fn Chart.cylinder(self, door: Size) -> [DepthSet] {
  @accepted[door * @keyway.positions()..(door + 1) * @keyway.positions()]
}

// Returns exactly the bittings that would be unsafe for a key that has none yet. Cylinders only
// accept more as keys are added, so no later choice can make one of them safe.
pub fn Chart.forbidden_for(self, key: Size) -> Forbidden {
  slot = @slots[key]
  var forbidden = Forbidden { zones: Zones(@keyway.positions()) }
  for door in 0..@keys_of_door.size {
    is_pinned = @cylinder(door)[0] != 0
    if is_pinned and not slot.opens(door) { forbidden.add(@cylinder(door), :opens(door)) }
  }

  var zone = List.filled(@keyway.positions(), any_depth)
  for other, other_slot in @slots {
    bitting = other_slot.bitting else continue
    first = forbidden.zones.count()
    for door in slot.doors {
      if other_slot.opens(door) { continue }

      // The other key gets in if this one brings all of its cuts that the cylinder still lacks.
      for at, accepted in @cylinder(door) {
        zone[at] = if holds(accepted, bitting[at]) { any_depth } else { only(bitting[at]) }
      }

      // Most of a master's doors give the same few zones.
      if not forbidden.zones.includes(zone, first) { forbidden.add(zone, :admits(other, door)) }
    }

    // Any zone above holds the other key's own bitting already.
    if forbidden.zones.count() == first { forbidden.add(bitting.map(only), :duplicates(other)) }
  }

  forbidden
}

// Adds the bittings with which one of the keys to this key's doors would become a mixture of the
// others. That's safe, but such a key could never be retired alone.
pub fn Chart.add_entangling(self, key: Size, edit zones: Zones) {
  for door in @slots[key].doors {
    zones.add(@cylinder(door))
    bittings = @keys_of_door[door].filter_map(other => @slots[other].bitting)
    var seen = List.filled(@keyway.positions(), u64(0)), shared = copy seen
    for bitting in bittings {
      for at, cut in bitting {
        shared[at] |= seen[at] & only(cut)
        seen[at] |= only(cut)
      }
    }

    for bitting in bittings {
      own_cuts = List.filled_by(bitting.size, at => {
        if holds(shared[at], bitting[at]) { any_depth } else { only(bitting[at]) }
      })

      if own_cuts.any(set => set != any_depth) { zones.add(own_cuts) }
    }
  }
}

// A rough measure of the work of choosing one bitting for a key.
pub fn Chart.comparisons_for(self, key: Size) -> Int {
  overhead = 200
  (overhead + @keys_of_door.size + @slots.size * @slots[key].doors.size) * @keyway.positions()
}
