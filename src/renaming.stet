// Renames a door or a group. It's paperwork, so every key has to keep just the doors that it has.
import ./key_system { Key, KeySystem, is_meant_for }
import ./places { Name, Place, PlacePath, covers, is_inside, renamed }
import ./requests { Refusal }

// What's in the way of a rename. Doors and keys' places have their names from before it.
pub type Hindrance =
  | no_door(Place)
  | name_taken(Place)
  | door_is_group(Place)
  | empties_place(key: Name, place: Place)
  | loses_door(key: Name, door: Place)  // The key would open a door that it isn't meant for.
  | gains_door(key: Name, door: Place)  // It would be meant for one that it doesn't open.

// Returns the system after the rename, or fails with a Refusal.
pub fn rename(system: KeySystem, from: PlacePath, to: PlacePath) -> KeySystem {
  doors = system.doors.keys()
  check_names(doors, from, to)

  new_doors = doors.map(door => renamed(door, from, to))
  var keys = Map<Name, Key>()
  for name, key in system.keys {
    opens = key.opens.map(place => renamed(place, from, to))
    check_key(name, key.opens, doors, opens, new_doors)
    keys[name] = Key { opens, bitting: key.bitting }
  }

  system.relabeled(new_doors, keys)
}

fn check_names(doors: [Place], from: PlacePath, to: PlacePath) {
  if not doors.any(door => covers(from, door)) { fail Refusal.no_rename(:no_door(from)) }
  if doors.any(door => covers(to, door)) { fail Refusal.no_rename(:name_taken(to)) }
  for door in doors {
    // A door that's renamed too is out of the way, as when store becomes store/1.
    if is_inside(to, door) and not covers(from, door) {
      fail Refusal.no_rename(:door_is_group(door))
    }
  }
}

// A group above the old name or the new one isn't renamed, so it may lose doors or gain them.
fn check_key(name: Name, opens: [Place], doors: [Place], new_opens: [Place], new_doors: [Place]) {
  for index, place in new_opens {
    if not new_doors.any(door => covers(place, door)) {
      fail Refusal.no_rename(:empties_place(name, opens[index]))
    }
  }

  for index, door in doors {
    was_meant = is_meant_for(opens, door)
    is_meant = is_meant_for(new_opens, new_doors[index])
    if was_meant and not is_meant { fail Refusal.no_rename(:loses_door(name, door)) }
    if is_meant and not was_meant { fail Refusal.no_rename(:gains_door(name, door)) }
  }
}
