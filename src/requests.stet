// The heart of the library: `apply` carries out a request on a key system, or refuses it whole.
part numbering, outcome, proofs/carrying_out, proofs/refusing, proofs/replacing

import ./allocator { Search, Stuck, allocate, has_several_waiting, is_always_fileable, is_mended }
import ./chart { Chart, Obstacle, Slot, is_filled_from, is_rising, would_turn }
import ./key_system {
  Key, KeyId, KeySystem, RetiredKey, are_known_places, are_same_places, has_mixture, has_no_group,
  is_meant_for,
}
import ./keyway { Bitting, Depth, is_fileable, turns }
import ./losses { Losses, LostKey }
import ./places { Name, Place, covers, everywhere, groups_of, is_inside }
import ./refusals { Blocker, Mistake, Refusal }

// All of a request's changes are made together, so their order doesn't matter.
pub data Request {
  doors: List<Place> = [],
  keys: List<NewKey> = [],
  past_keys: List<RetiredKey> = [],  // Keys from before this system, which have to open nothing.
  grants: List<Grant> = [],
  retire: List<Name> = [],
  replace: List<Name> = [],  // Each is retired, and a new key takes its name and doors.
  keep: List<Name> = [],     // Keys that a rekeying mustn't replace.
}

// A key that has been cut already comes with its bitting.
pub data NewKey { name: Name, opens: List<Place>, bitting: Bitting? = none }

// One more place for a key to open.
pub data Grant { key: Name, place: Place }

pub fn Request.withdraws(self, name: Name) -> Bool { @retire.has(name) or @replace.has(name) }

pub fn Request.replacing(self, extra: [Name]) -> Request {
  claim result.extends(self, extra)

  Request { ..self, replace: @replace + extra }
}

// Says whether to look for extra keys to replace, once `apply` has refused the request.
pub fn Request.needs_rekeying(self, refusal: Refusal) -> Bool {
  match refusal {
    :conflicts(conflicts) => has_mixture(conflicts)
    :no_bitting(_, verdict, _) => verdict is not :gave_up and not @replace.is_empty()
    else => false
  }
}

// Returns the system after the request, or fails with a Refusal.
pub fn apply(system: KeySystem, request: Request, search: Search) -> KeySystem {
  // The request is carried out in full, and nothing else changes.
  claim if succeeds { request.is_carried_out(system, result) }

  // A key that's retired or replaced opens no door afterward.
  claim if succeeds {
    every name, key in system.keys {
      if request.withdraws(name) {
        every _, cylinder in result.doors { not turns(key.bitting, cylinder) }
      }
    }
  }

  // If a replacement is the only bitting to choose, then its lost key can only be filed into it if
  // that's so of every system that would carry out the request.
  claim if succeeds {
    every name in request.replace {
      if request.chooses_only(name) and could_file(system, result, name) {
        every other: KeySystem {
          if request.is_carried_out(system, other) { could_file(system, other, name) }
        }
      }
    }
  }

  // The keys that it retires go after the earlier ones, which is where a report looks for them.
  claim if succeeds { system.retired.is_prefix_of(result.retired) }

  // Each key that it keeps was in use, and stays so.
  claim if succeeds {
    every name in request.keep { system.keys.has(name) and not request.withdraws(name) }
  }

  // It never seeks a rekeying, or renames.
  claim if fails refusal {
    refusal is not :no_rekeying(_, _) | :no_bitting_freed(_, _, _, _) | :no_rename(_)
  }

  // A request is only blamed for a mistake that it has.
  claim if fails Refusal.mistake(mistake) { request.has_mistake(system, mistake) }

  // If it blames keys that are already cut, then no system at all would carry out the request.
  claim if fails Refusal.conflicts(_) { request.is_impossible(system) }

  // The same goes if it says that no safe bitting remains.
  claim if fails Refusal.no_bitting(_, verdict, _) {
    verdict is :gave_up or request.is_impossible(system)
  }

  // The key that it names is a new one, and it only gives up if there's another to choose too.
  claim if fails Refusal.no_bitting(key, verdict, _) {
    request.chooses(key)
      and (verdict is not :gave_up or any other: Name { other != key and request.chooses(other) })
  }

  doors = doors_after(system, request)
  retired = retired_after(system, request)
  check_keep(system, request)
  kept = kept_keys(system, request)
  var arrivals = arriving_keys(system, request)
  proof misplaced_is_a_mistake(system, request, doors, kept, arrivals)
  check_places(doors, kept, arrivals, request.grants)

  proof places_stay_known(system, request, doors, kept)

  // New keys only make cylinders accept more, so they can't mend a conflict between the others.
  cut_already = with_arrivals(kept, arrivals)
  spec settled_keys = cut_already
  prove every other: KeySystem {
    if request.is_carried_out(system, other) {
      other.includes(system.keyway, doors, settled_keys, retired) and has_arrivals(other, arrivals)
    }
  } by {
    outcome_has_all(system, request, doors, retired, kept, arrivals, settled_keys, other)
  }

  settled = KeySystem.pinned(system.keyway, doors, cut_already, retired) catch e {
    fail Refusal.conflicts(e.conflicts)
  }

  if arrivals.all(key => key.bitting is not none) {
    proof keys_are_as_asked(system, request, kept, arrivals, arrivals, settled.keys)
    return settled
  }

  spec asked = arrivals
  proof waiting_keys_are_new(system, request, kept, arrivals, settled.keys)
  choose_bittings(edit arrivals, settled, doors, system, request, search)
  keys = with_arrivals(kept, arrivals)
  proof keys_are_as_asked(system, request, kept, asked, arrivals, keys)
  proof lone_replacement_is_mended(system, request, settled, asked, arrivals, doors, keys)
  KeySystem.pinned(system.keyway, doors, keys, retired) catch _ {
    panic("the search chose an unsafe bitting")
  }
}

pub fn doors_after(system: KeySystem, request: Request) -> List<Place> {
  claim if succeeds { result == system.doors.keys() + request.doors }
  claim if succeeds { has_no_group(result) }
  claim if fails refusal {
    refusal is :mistake(mistake) and request.has_mistake(system, mistake)
  }

  doors = system.doors.keys() + request.doors
  for index in system.doors.size..doors.size {
    door = doors[index]

    // A key for a door that's also a group would open the whole group.
    if door == everywhere { fail Refusal.mistake(:door_is_group(door)) }
    for other in doors[..index] {
      if other == door { fail Refusal.mistake(:door_exists(door)) }
      if is_inside(other, door) { fail Refusal.mistake(:door_is_group(door)) }
      if is_inside(door, other) { fail Refusal.mistake(:door_is_group(other)) }
    }
  }

  doors
}

pub fn retired_after(system: KeySystem, request: Request) -> List<RetiredKey> {
  claim if succeeds {
    request.has_retired(system, result) and system.retired.is_prefix_of(result)
  }

  claim if succeeds {
    every name in request.replace { system.keys.has(name) }
  }

  claim if succeeds {
    (request.retire + request.replace).all_distinct(name => name)
  }

  claim if fails refusal {
    refusal is :mistake(mistake) and request.has_mistake(system, mistake)
  }

  var retired = system.retired + request.past_keys, seen = Set<Name>()
  withdrawn = request.retire + request.replace
  for index, name in withdrawn {
    invariant every each in seen { withdrawn[..index].has(each) }
    invariant every each in withdrawn[..index] {
      seen.has(each)
        and system.keys.get(each) is some(lost)
        and retired.has(RetiredKey { name: each, bitting: lost.bitting })
    }

    key = system.keys.get(name) else fail Refusal.mistake(:unknown_key(name))
    if seen.has(name) { fail Refusal.mistake(:withdrawn_twice(name)) }
    seen.add(name)
    retired.push(RetiredKey { name, bitting: key.bitting })
  }

  retired
}

fn check_keep(system: KeySystem, request: Request) {
  for name in request.keep {
    if not system.keys.has(name) { fail Refusal.mistake(:unknown_key(name)) }
    if request.withdraws(name) { fail Refusal.mistake(:kept_and_withdrawn(name)) }
  }
}

pub fn kept_keys(system: KeySystem, request: Request) -> Map<Name, Key> {
  claim request.are_kept(system, result)

  var kept = Map<Name, Key>()
  for name, key in system.keys {
    if request.withdraws(name) { continue }
    kept[name] = Key { opens: request.with_grants(name, key.opens), bitting: key.bitting }
  }

  kept
}

// Returns the replacements and the new keys.
pub fn arriving_keys(system: KeySystem, request: Request) -> List<NewKey> {
  claim request.are_arrivals(system, result)

  replacements = request.replace.map(name => NewKey { name, opens: system.keys[name].opens })
  (replacements + request.keys).map(key => NewKey {
    ..key,
    opens: request.with_grants(key.name, key.opens),
  })
}

// Returns the places that a key is to open, if it opens `opens` without the request's grants.
fn Request.with_grants(self, name: Name, opens: [Place]) -> List<Place> {
  claim @has_places(name, opens, result)

  var all = copy opens
  for grant in @grants {
    if grant.key == name { all.push_unique(grant.place) }
  }

  all
}

// A mistyped name would otherwise leave someone without a door, and nobody would be told.
fn check_places(doors: [Place], kept: Map<Name, Key>, arrivals: [NewKey], grants: [Grant]) {
  claim if succeeds {
    every key in arrivals { are_known_places(key.opens, doors) }
  }

  claim if succeeds {
    every grant in grants { is_named(grant.key, kept, arrivals) }
  }

  claim if succeeds {
    every grant in grants {
      any door in doors { covers(grant.place, door) }
    }
  }

  claim if succeeds {
    every index, key in arrivals { not is_named(key.name, kept, arrivals[..index]) }
  }

  claim if fails refusal {
    refusal is :mistake(mistake) and is_misplaced(mistake, doors, kept, arrivals, grants)
  }

  var names = Set.of(kept.keys())
  for index, key in arrivals {
    invariant every name in names { is_named(name, kept, arrivals[..index]) }
    invariant every name, _ in kept { names.has(name) }
    invariant every earlier in arrivals[..index] { names.has(earlier.name) }

    if names.has(key.name) { fail Refusal.mistake(:key_exists(key.name)) }
    if key.opens.is_empty() { fail Refusal.mistake(:opens_nothing(key.name)) }
    for place in key.opens { check_place(doors, key.name, place) }
    names.add(key.name)
  }

  for grant in grants {
    if not names.has(grant.key) { fail Refusal.mistake(:unknown_key(grant.key)) }
    check_place(doors, grant.key, grant.place)
  }
}

fn check_place(doors: [Place], key: Name, place: Place) {
  if not doors.any(door => covers(place, door)) { fail Refusal.mistake(:unknown_place(key, place)) }
}

// Adds the arrivals that have bittings.
pub fn with_arrivals(kept: Map<Name, Key>, arrivals: [NewKey]) -> Map<Name, Key> {
  claim is_merged(kept, arrivals, result)

  var keys = kept
  for key in arrivals {
    bitting = key.bitting else continue
    if keys.has(key.name) { panic("names were checked already") }
    keys[key.name] = Key { opens: key.opens, bitting }
  }

  keys
}
