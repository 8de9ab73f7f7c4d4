// Lists the keys to cut and the cylinders to pin.
import ./filing { fileable_masters, reopened_doors }
import ./key_system { KeySystem }
import ./keyway { bitting_text, can_be_filed, depths_text }
import ./places { Name }
import ./rekeying { Rekeying }
import ./share { shares }

// A door is warned of if one key in ten would open it.
const warning_percent = 10

pub fn whole(system: KeySystem) -> Text {
  heading = "depths {depths_text(system.keyway.depths)}\nmax-step {system.keyway.max_step}\n"
  heading + changes(KeySystem(system.keyway), system, replaced: [])
}

// Lists extra keys as it does the request's own replacements, and names each in a note.
pub fn applied(before: KeySystem, after: Rekeying, replaced: [Name]) -> Text {
  var notes = ""
  for name in after.extra { notes.add("note: {name} is replaced too\n") }
  if not after.is_cheapest { notes.add("note: a cheaper rekeying may exist\n") }
  changes(before, after.system, replaced + after.extra, notes)
}

// `after` has to come from a rename of `before`, which keeps the doors in their order.
pub fn renamed(before: KeySystem, after: KeySystem) -> Text {
  var text = ""
  for index, door in before.doors.keys() {
    new_name = after.doors.key_at(index)
    if new_name != door { text.add("renamed {door} to {new_name}\n") }
  }

  text
}

// `after` has to come from applying requests to `before`. A new key may take a retired one's name,
// so the systems alone don't tell which keys were replaced.
pub fn changes(
  before: KeySystem,
  after: KeySystem,
  replaced: [Name],
  first_notes: Str = "",
) -> Text {
  var text = ""
  for key in after.retired[before.retired.size..] {
    text.add("retired {key.name} {bitting_text(key.bitting)}\n")
  }

  var listed = Set<Name>()
  for name, key in after.keys {
    if before.keys.get(name) == key { continue }
    listed.add(name)
    text.add("key {name} cut {bitting_text(key.bitting)} opens {key.opens.join(" ")}\n")
  }

  repinned = after.doors.keys().filter(door => before.doors.get(door) != after.doors[door])
  for door in repinned {
    text.add("door {door} accepts {depths_text(after.doors[door])}\n")
  }

  text.add(first_notes)
  known = before.entangled_keys()
  for name, door in after.entangled_keys() {
    // A replacement has its key's name, but nobody has been warned about it yet.
    if known.has(name) and before.keys[name].bitting == after.keys[name].bitting { continue }
    text.add("note: {name} can't be retired alone, since it's a mixture of other keys to {door}\n")
  }

  for index, share in shares(after.keyway, repinned.map(door => after.doors[door])) {
    percent = share.percent()
    if percent < warning_percent { continue }
    text.add("warning: {repinned[index]} accepts {percent}% of the keys that can be cut\n")
  }

  for name, key in after.keys {
    if replaced.has(name) and can_be_filed(before.keys[name].bitting, into: key.bitting) {
      text.add("warning: retired {name} could be filed into its replacement\n")
    }
  }

  for name, doors in reopened_doors(before, after) {
    others = if doors.size > 1 { " and {doors.size - 1} more" } else { "" }
    text.add("warning: retired {name} could be filed to open {doors[0]}{others}\n")
  }

  text + master_warnings(before, after, listed)
}

// A new door can make one key the master of another, though neither is listed.
fn master_warnings(before: KeySystem, after: KeySystem, listed: Set<Name>) -> Text {
  fileable = fileable_masters(after)
  if fileable.all((_, masters) => masters.is_empty()) { return "" }

  var text = ""
  known = fileable_masters(before)
  for name, masters in fileable {
    if masters.any(
      master => listed.has(name) or listed.has(master) or not known[name].has(master)
    ) {
      text.add("warning: {name} could be filed into {masters[0]}\n")
    }
  }

  text
}
