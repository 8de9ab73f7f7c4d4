// Why each forbidden zone's obstacle is true.
part of chart

spec fn are_keys_of_doors(keys_of_door: [List<Size>], slots: [Slot]) -> Bool {
  every door, keys in keys_of_door {
    every key in keys { key < slots.size and slots[key].doors.has(door) }
  }
}

spec fn has_only_cuts_of(set: DepthSet, slots: [Slot], door: Size, at: Int) -> Bool {
  opaque
  every depth: Depth {
    if holds(set, depth) { accepts(slots, door, at, depth) }
  }
}

spec fn is_pinned_for(accepted: [DepthSet], positions: Size, door: Size, slots: [Slot]) -> Bool {
  every at in 0..positions {
    accepted.get(door * positions + at) is some(set) and has_only_cuts_of(set, slots, door, at)
  }
}

proof fn zone_admits(chart: Chart, key: Size, other: Size, door: Size, zone: [DepthSet]) {
  require key < chart.slots.size, other < chart.slots.size
  require chart.slots[key].doors.has(door), not chart.slots[other].doors.has(door)
  require chart.slots[other].bitting is some(theirs)
    and zone.size == theirs.size
    and every at, cut in theirs { zone[at] == only(cut) or accepts(chart.slots, door, at, cut) }
  claim Obstacle.admits(other, door).rules_out(chart, key, zone)
}

proof fn zone_duplicates(chart: Chart, key: Size, other: Size, theirs: Bitting) {
  require key < chart.slots.size, other < chart.slots.size, chart.slots[other].bitting == theirs
  claim Obstacle.duplicates(other).rules_out(chart, key, theirs.map(only))
}
