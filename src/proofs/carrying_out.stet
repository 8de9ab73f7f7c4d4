// Why the steps of `apply` add up to carrying out the request.
part of requests

spec fn Request.are_kept(self, system: KeySystem, kept: Map<Name, Key>) -> Bool {
  @has_kept_keys(system, kept) and every name, now in kept {
    not @withdraws(name) and system.keys.get(name) is some(key) and @keeps(name, key, now)
  }
}

// The replacements come first, and then the new keys.
spec fn Request.are_arrivals(self, system: KeySystem, arrivals: [NewKey]) -> Bool {
  arrivals.size == @replace.size + @keys.size and every index, key in arrivals {
    if index < @replace.size {
      key.name == @replace[index]
        and key.bitting is none
        and system.keys.get(key.name) is some(lost)
        and @has_places(key.name, lost.opens, key.opens)
    } else {
      asked = @keys[index - @replace.size]
      key.name == asked.name
        and key.bitting == asked.bitting
        and @has_places(key.name, asked.opens, key.opens)
    }
  }
}

spec fn is_named(name: Name, kept: Map<Name, Key>, arrivals: [NewKey]) -> Bool {
  kept.has(name) or any key in arrivals { key.name == name }
}

// `keys` has the kept keys, the arrivals that have bittings, and no others.
spec fn is_merged(kept: Map<Name, Key>, arrivals: [NewKey], keys: Map<Name, Key>) -> Bool {
  (every name, key in kept { keys.get(name) == key })
    and (every key in arrivals {
      key.bitting is none
        or (keys.get(key.name) is some(issued)
          and issued.opens == key.opens
          and issued.bitting == key.bitting)
    })
    and every name, _ in keys {
      kept.has(name) or any key in arrivals { key.name == name and key.bitting is not none }
    }
}

// Each key that had no bitting has one now, and nothing else differs.
spec fn are_completed(asked: [NewKey], done: [NewKey]) -> Bool {
  done.size == asked.size and every index, key in done {
    key.name == asked[index].name
      and key.opens == asked[index].opens
      and key.bitting is not none
      and (asked[index].bitting is none or key.bitting == asked[index].bitting)
  }
}

proof fn places_stay_known(
  system: KeySystem,
  request: Request,
  doors: [Place],
  kept: Map<Name, Key>,
) {
  require request.are_kept(system, kept)
  require every door, _ in system.doors { doors.has(door) }
  require every grant in request.grants {
    any door in doors { covers(grant.place, door) }
  }

  claim every _, key in kept { are_known_places(key.opens, doors) }
}

proof fn keys_are_as_asked(
  system: KeySystem,
  request: Request,
  kept: Map<Name, Key>,
  asked: [NewKey],
  done: [NewKey],
  keys: Map<Name, Key>,
) {
  require request.are_kept(system, kept), request.are_arrivals(system, asked)
  require every grant in request.grants { is_named(grant.key, kept, asked) }
  require are_completed(asked, done), is_merged(kept, done, keys)
  claim request.has_keys(system, keys)

  prove every index, key in asked {
    done[index].name == key.name
      and keys.get(key.name) is some(issued)
      and issued.opens == key.opens
      and (key.bitting is none or key.bitting == issued.bitting)
  }

  prove request.has_kept_keys(system, keys)
  prove every index, name in request.replace { asked[index].name == name }
  prove request.has_replacements(system, keys)
  prove every index, key in request.keys { asked[request.replace.size + index].name == key.name }
  prove request.has_new_keys(keys)
  prove request.has_grants(keys)
  prove request.has_no_other_keys(system, keys)
}
