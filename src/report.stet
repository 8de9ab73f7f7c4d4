// Lists the keys to cut and the cylinders to pin.
import ./filing { fileable_masters, reopened_doors }
import ./key_system { KeySystem }
import ./keyway { bitting_text, can_be_filed, depths_text }
import ./places { Name, Place }
import ./rekeying { Rekeying }
import ./share { shares }

// A door is warned of if one key in ten would open it.
const warning_percent = 10

pub fn whole(take system: KeySystem) -> Text {
  heading = "depths {depths_text(system.keyway.depths)}\nmax-step {system.keyway.max_step}\n"
  heading + applied(KeySystem(system.keyway), Rekeying { system }, replaced: [])
}

// `outcome` has to come from applying a request to `before`. A new key may take a retired one's
// name, so the systems alone don't tell which keys were replaced.
pub fn applied(before: KeySystem, outcome: Rekeying, replaced: [Name]) -> Text {
  after = outcome.system
  listed = Set.of(after.keys.keys().filter(name => before.keys.get(name) != after.keys[name]))
  repinned = after.doors.keys().filter(door => before.doors.get(door) != after.doors[door])

  retired_lines(before, after)
    + key_lines(after, listed)
    + door_lines(after, repinned)
    + rekeying_notes(outcome)
    + entangled_key_notes(before, after)
    + wide_door_warnings(after, repinned)
    + replacement_warnings(before, after, replaced + outcome.extra)
    + reopened_door_warnings(before, after)
    + master_warnings(before, after, listed)
}

// `after` has to come from a rename of `before`, which keeps the doors in their order.
pub fn renamed(before: KeySystem, after: KeySystem) -> Text {
  var text = ""
  for index, door in before.doors.keys() {
    new_name = after.doors.key_at(index)
    if new_name != door { text.add("renamed {door} to {new_name}\n") }
  }

  text
}

fn retired_lines(before: KeySystem, after: KeySystem) -> Text {
  retired = after.retired[before.retired.size..]
  retired.map(key => "retired {key.name} {bitting_text(key.bitting)}\n").join("")
}

fn key_lines(system: KeySystem, listed: Set<Name>) -> Text {
  var text = ""
  for name in listed {
    key = system.keys[name]
    text.add("key {name} cut {bitting_text(key.bitting)} opens {key.opens.join(" ")}\n")
  }

  text
}

fn door_lines(system: KeySystem, repinned: [Place]) -> Text {
  repinned.map(door => "door {door} accepts {depths_text(system.doors[door])}\n").join("")
}

fn rekeying_notes(rekeying: Rekeying) -> Text {
  var text = ""
  for name in rekeying.extra { text.add("note: {name} is replaced too\n") }
  if not rekeying.is_cheapest { text.add("note: a cheaper rekeying may exist\n") }
  text
}

fn entangled_key_notes(before: KeySystem, after: KeySystem) -> Text {
  var text = ""
  known = before.entangled_keys()
  for name, door in after.entangled_keys() {
    // A replacement has its key's name, but nobody has been warned about it yet.
    if known.has(name) and before.keys[name].bitting == after.keys[name].bitting { continue }
    text.add("note: {name} can't be retired alone, since it's a mixture of other keys to {door}\n")
  }

  text
}

fn wide_door_warnings(system: KeySystem, repinned: [Place]) -> Text {
  var text = ""
  for index, share in shares(system.keyway, repinned.map(door => system.doors[door])) {
    percent = share.percent()
    if percent < warning_percent { continue }
    text.add("warning: {repinned[index]} accepts {percent}% of the keys that can be cut\n")
  }

  text
}

fn replacement_warnings(before: KeySystem, after: KeySystem, replaced: [Name]) -> Text {
  var text = ""
  for name, key in after.keys {
    if replaced.has(name) and can_be_filed(before.keys[name].bitting, into: key.bitting) {
      text.add("warning: retired {name} could be filed into its replacement\n")
    }
  }

  text
}

fn reopened_door_warnings(before: KeySystem, after: KeySystem) -> Text {
  var text = ""
  for name, doors in reopened_doors(before, after) {
    others = if doors.size > 1 { " and {doors.size - 1} more" } else { "" }
    text.add("warning: retired {name} could be filed to open {doors[0]}{others}\n")
  }

  text
}

// A new door can make one key the master of another, though neither is listed.
fn master_warnings(before: KeySystem, after: KeySystem, listed: Set<Name>) -> Text {
  fileable = fileable_masters(after)
  if fileable.all((_, masters) => masters.is_empty()) { return "" }

  var text = ""
  known = fileable_masters(before)
  for name, masters in fileable {
    if masters.any(
      master => listed.has(name) or listed.has(master) or not known[name].has(master)
    ) {
      text.add("warning: {name} could be filed into {masters[0]}\n")
    }
  }

  text
}
