// Puts a refusal in a locksmith's words.
import ./allocator { Verdict }
import ./key_system { Conflict, KeyId, has_mixture }
import ./keyway { bitting_text }
import ./refusals { Blocker, Hindrance, Mistake, Refusal }
import ./requests { Request }

// A large building can have thousands of reasons. The Refusal itself has them all.
const max_listed = 6

// Given the request that was refused, it also says when a rekeying may free a bitting.
pub fn explain(refusal: Refusal, request: Request = Request {}) -> Text {
  match refusal {
    :mistake(mistake) => mistake_text(mistake)
    :conflicts(conflicts) if has_mixture(conflicts) => conflicts_text(conflicts)
      + "\nReplace some of those doors' keys in the same request,"
      + " or ask for a rekeying with --rekey."
    :conflicts(conflicts) => conflicts_text(conflicts)
    :no_rekeying(conflicts, is_sure) => conflicts_text(conflicts) + no_rekeying_text(is_sure)
    :no_bitting(key, verdict, blockers) if request.needs_rekeying(refusal) => {
      no_bitting_text(key, verdict, blockers) + "\nA rekeying with --rekey may free a bitting."
    }
    :no_bitting(key, verdict, blockers) => no_bitting_text(key, verdict, blockers)
    :no_bitting_freed(key, verdict, blockers, is_sure) => {
      no_bitting_text(key, verdict, blockers) + no_rekeying_text(is_sure)
    }
    :no_rename(hindrance) => hindrance_text(hindrance)
  }
}

table no_rekeying_text(is_sure: Bool) -> Str {
  true  => "\nNo other keys can be replaced to make this safe."
  false => "\nThe search gave up, though a rekeying may exist."
}

fn no_bitting_text(key: Str, verdict: Verdict, blockers: [Blocker]) -> Text {
  if blockers.is_empty() {
    return "no key can be cut with these depths and this limit, so {key} can't"
  }

  match verdict {
    :none_for_key => {
      "no safe bitting remains for {key}. With each one that can be cut:" + blockers_text(blockers)
    }
    :none_for_request => {
      "no safe set of bittings remains for these keys together. " + furthest_text(key, blockers)
    }
    :gave_up => {
      "the search gave up, though a safe set of bittings may exist. " + furthest_text(key, blockers)
    }
  }
}

fn mistake_text(mistake: Mistake) -> Text {
  match mistake {
    :door_exists(door) => "there's already a door named {door}"
    :door_is_group(door) => "{door} can't be both a door and a group of doors"
    :key_exists(key) => "there's already a key named {key}"
    :unknown_key(key) => "no key in use is named {key}"
    :withdrawn_twice(key) => "{key} is retired or replaced twice"
    :kept_and_withdrawn(key) => "{key} can't be kept, since it's retired or replaced"
    :unknown_place(key, place) => "{key} is to open {place}, but there's no door there"
    :opens_nothing(key) => "{key} has to open at least one door"
  }
}

fn hindrance_text(hindrance: Hindrance) -> Text {
  match hindrance {
    :no_door(place) => "there's no door or group named {place}"
    :name_taken(place) => "there's already a door or a group named {place}"
    :door_is_group(door) => mistake_text(:door_is_group(door))
    :empties_place(key, place) => "{key} opens {place}, which would be left with no door"
    :loses_door(key, door) => {
      "{door} would leave the places of {key}, which would still open it." + grant_advice(key)
    }
    :gains_door(key, door) => {
      "{door} would join the places of {key}, which doesn't open it." + grant_advice(key)
    }
  }
}

fn grant_advice(key: Str) -> Text {
  "\nA rename pins nothing. If {key} is to open what you're renaming, grant it that first."
}

fn conflict_text(conflict: Conflict) -> Text {
  match conflict {
    :cannot_be_cut(key, bitting) => {
      "{key} ({bitting_text(bitting)}) doesn't fit the positions, the depths or the limit on steps"
    }
    :wrong_length(key) => "{key_text(:retired(key))} has the wrong number of cuts"
    :same_bitting(first, second) => "{first} and {second} have the same bitting"
    :mixture(intruder, door, keys) => {
      "{key_text(intruder)} would open {door}, where each of its cuts matches {alternatives(keys)}"
    }
  }
}

fn key_text(key: KeyId) -> Text {
  match key {
    :issued(name) => name
    :retired(past) => "retired {past.name} ({bitting_text(past.bitting)})"
  }
}

fn furthest_text(key: Str, blockers: [Blocker]) -> Text {
  "The best attempt stopped at {key}. With each bitting for it:" + blockers_text(blockers)
}

fn blockers_text(blockers: [Blocker]) -> Text {
  var opened = List<Text>(), admitted = List<Text>(), duplicated = List<Text>()
  for blocker in blockers {
    match blocker {
      :opens(door) => opened.push(door)
      :admits(key, door) => admitted.push("{key_text(key)} into {door}")
      :duplicates(key) => duplicated.push(key_text(key))
    }
  }

  var lines = List<Text>()
  if not opened.is_empty() { lines.push("it would open {alternatives(opened)}") }
  if not admitted.is_empty() { lines.push("it would let {alternatives(admitted)}") }
  if not duplicated.is_empty() {
    lines.push("it would be a copy of {alternatives(duplicated)}")
  }

  "\n  " + lines.join(",\n  or ")
}

fn conflicts_text(conflicts: [Conflict]) -> Text {
  var text = "keys that are already cut are in the way:"
  for conflict in conflicts.first_items(max_listed) { text.add("\n  {conflict_text(conflict)}") }
  if conflicts.size > max_listed { text.add("\n  and {conflicts.size - max_listed} more") }
  text
}

fn alternatives(items: [Text]) -> Text {
  if items.size <= 2 { return items.join(" or ") }
  listed = min(items.size - 1, max_listed)
  last = if listed == items.size - 1 { items[listed] } else { "{items.size - listed} more" }
  "{items[..listed].join(", ")} or {last}"
}
