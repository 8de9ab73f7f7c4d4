// Why a free name keeps the doors apart, and what the new names cover.
part of renaming

// No two doors end up with one name, and none ends up inside another.
proof fn doors_stay_apart(doors: [Place], new_doors: [Place], from: PlacePath, to: PlacePath) {
  require are_renamed(doors, new_doors, from, to)
  require doors.all_distinct(door => door), has_no_group(doors), not holds_a_door(to, doors)
  require every door in doors { covers(from, door) or not is_inside(to, door) }
  claim new_doors.all_distinct(door => door) and has_no_group(new_doors)

  prove every first in 0..doors.size {
    every second in 0..doors.size {
      if first != second { not covers(new_doors[first], new_doors[second]) }
    }
  } by {
    paths_stay_apart(doors[first], doors[second], from, to)
  }
}

proof fn paths_stay_apart(first: Place, second: Place, from: PlacePath, to: PlacePath) {
  require not covers(first, second), not covers(to, first), not covers(to, second)
  require covers(from, first) or not is_inside(to, first)
  claim not would_cover(first, second, from, to)
}

proof fn new_names_cover(
  opens: [Place],
  doors: [Place],
  new_opens: [Place],
  new_doors: [Place],
  from: PlacePath,
  to: PlacePath,
) {
  require are_renamed(opens, new_opens, from, to), are_renamed(doors, new_doors, from, to)
  claim every at, place in opens {
    every index, door in doors {
      covers(new_opens[at], new_doors[index]) == would_cover(place, door, from, to)
    }
  }
}

// What `check_key` can find, in terms of the lists that it's given.
spec fn is_found(
  hindrance: Hindrance,
  name: Name,
  opens: [Place],
  doors: [Place],
  new_opens: [Place],
  new_doors: [Place],
) -> Bool {
  new_opens.size == opens.size and new_doors.size == doors.size and match hindrance {
    :empties_place(key, place) => key == name
      and any at, its in opens { its == place and not holds_a_door(new_opens[at], new_doors) }
    :loses_door(key, door) => key == name and any index, its in doors {
      its == door and is_meant_for(opens, door) and not is_meant_for(new_opens, new_doors[index])
    }
    :gains_door(key, door) => key == name and any index, its in doors {
      its == door and not is_meant_for(opens, door) and is_meant_for(new_opens, new_doors[index])
    }
    else => false
  }
}

proof fn findings_are_true(
  system: KeySystem,
  name: Name,
  new_opens: [Place],
  new_doors: [Place],
  from: PlacePath,
  to: PlacePath,
) {
  require system.keys.has(name), are_renamed(system.keys[name].opens, new_opens, from, to)
  require are_renamed(system.doors.keys(), new_doors, from, to)
  claim every hindrance: Hindrance {
    if is_found(
      hindrance,
      name,
      system.keys[name].opens,
      system.doors.keys(),
      new_opens,
      new_doors,
    ) {
      hinders(hindrance, system, from, to)
    }
  }

  new_names_cover(system.keys[name].opens, system.doors.keys(), new_opens, new_doors, from, to)
}
