// Arranges a chart's keys as a tree, with each below the narrowest key that outranks it at its own
// door.
//
// Keys that cross the hierarchy, such as a cleaner's, don't really form a tree. That's harmless,
// because the tree only guides which safe bitting is tried first.
import ./chart { Chart }

pub data Family {
  ranked: List<Size>,  // The issued keys. The first is the top, and each comes before its children.
  members: List<Member>,  // One for each of the chart's keys.
}

pub data Member {
  seniors: List<Size> = [],  // The keys that outrank it at its own door, and the top.
  parent: Size? = none,
  children: List<Size> = [],
  is_parent: Bool = false,  // It has children, or is for a group, which may get them later.
}

pub fn rank(chart: Chart, key: Size) -> (Size, Size) {
  (chart.slots[key].doors.size, chart.slots[key].groups)
}

pub fn Family.new(chart: Chart) -> Family {
  claim result.ranked.all_distinct(key => key)
  claim every key in result.ranked {
    key < chart.slots.size and not chart.slots[key].doors.is_empty()
  }

  claim every key, slot in chart.slots { slot.doors.is_empty() or result.ranked.has(key) }

  var ranked = List<Size>()
  for key, slot in chart.slots {
    invariant ranked.all_distinct(each => each)
    invariant every each in ranked { each < key and not chart.slots[each].doors.is_empty() }

    if not slot.doors.is_empty() { ranked.push(key) }
  }

  ranked.sort_with((a, b) => rank(chart, a) > rank(chart, b))
  var members = chart.slots.map(slot => Member { is_parent: slot.groups > 0 })
  for key in ranked {
    top = ranked[0]
    if key == top { continue }

    // A tenant's key belongs with the apartment, and not with the entrance that everyone shares.
    home = chart.slots[key].doors.min_by(door => chart.keys_of_door[door].size)
      else panic("an issued key has a door")
    var seniors = chart.keys_of_door[home].filter(other => rank(chart, other) > rank(chart, key))
    seniors.push_unique(top)
    parent = seniors.min_by(senior => rank(chart, senior)) else panic("the top is a senior")
    members[key].seniors = seniors
    members[key].parent = parent
    members[parent].children.push(key)
    members[parent].is_parent = true
  }

  Family { ranked, members }
}
