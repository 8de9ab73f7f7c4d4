// Why the steps of `apply` add up to carrying out the request.
part of requests

spec fn Request.are_kept(self, system: KeySystem, kept: Map<Name, Key>) -> Bool {
  @has_kept_keys(system, kept) and every name, now in kept {
    not @withdraws(name) and system.keys.get(name) is some(key) and @keeps(name, key, now)
  }
}

// The replacements come first, and then the new keys.
spec fn Request.are_arrivals(self, system: KeySystem, arrivals: [NewKey]) -> Bool {
  arrivals.size == @replace.size + @keys.size and every index, key in arrivals {
    if index < @replace.size {
      key.name == @replace[index]
        and key.bitting is none
        and system.keys.get(key.name) is some(lost)
        and @has_places(key.name, lost.opens, key.opens)
    } else {
      asked = @keys[index - @replace.size]
      key.name == asked.name
        and key.bitting == asked.bitting
        and @has_places(key.name, asked.opens, key.opens)
    }
  }
}

spec fn is_named(name: Name, kept: Map<Name, Key>, arrivals: [NewKey]) -> Bool {
  kept.has(name) or any key in arrivals { key.name == name }
}

// `keys` has the kept keys, the arrivals that have bittings, and no others.
spec fn is_merged(kept: Map<Name, Key>, arrivals: [NewKey], keys: Map<Name, Key>) -> Bool {
  (every name, key in kept { keys.get(name) == key })
    and (every key in arrivals {
      key.bitting is none
        or (keys.get(key.name) is some(issued)
          and issued.opens == key.opens
          and issued.bitting == key.bitting)
    })
    and every name, _ in keys {
      kept.has(name) or any key in arrivals { key.name == name and key.bitting is not none }
    }
}

// Each key that had no bitting has one now, and nothing else differs.
spec fn are_completed(asked: [NewKey], done: [NewKey]) -> Bool {
  done.size == asked.size and every index, key in done {
    key.name == asked[index].name
      and key.opens == asked[index].opens
      and key.bitting is not none
      and (asked[index].bitting is none or key.bitting == asked[index].bitting)
  }
}

proof fn places_stay_known(
  system: KeySystem,
  request: Request,
  doors: [Place],
  kept: Map<Name, Key>,
) {
  require request.are_kept(system, kept)
  require every door, _ in system.doors { doors.has(door) }
  require every grant in request.grants {
    any door in doors { covers(grant.place, door) }
  }

  claim every _, key in kept { are_known_places(key.opens, doors) }
}

proof fn keys_are_as_asked(
  system: KeySystem,
  request: Request,
  kept: Map<Name, Key>,
  asked: [NewKey],
  done: [NewKey],
  keys: Map<Name, Key>,
) {
  require request.are_kept(system, kept), request.are_arrivals(system, asked)
  require every grant in request.grants { is_named(grant.key, kept, asked) }
  require are_completed(asked, done), is_merged(kept, done, keys)
  claim request.has_keys(system, keys)
}

// The mistakes that `check_places` finds, in terms of its own arguments.
spec fn is_misplaced(
  mistake: Mistake,
  doors: [Place],
  kept: Map<Name, Key>,
  arrivals: [NewKey],
  grants: [Grant],
) -> Bool {
  match mistake {
    :key_exists(name) => any index, key in arrivals {
      key.name == name and is_named(name, kept, arrivals[..index])
    }
    :unknown_key(name) =>
      (any grant in grants { grant.key == name }) and not is_named(name, kept, arrivals)
    :unknown_place(name, place) => (every door in doors { not covers(place, door) })
      and (grants.has(Grant { key: name, place })
        or any key in arrivals { key.name == name and key.opens.has(place) })
    :opens_nothing(name) => any key in arrivals { key.name == name and key.opens.is_empty() }
    :door_exists(_) | :door_is_group(_) | :withdrawn_twice(_) | :kept_and_withdrawn(_) => false
  }
}

proof fn misplaced_is_a_mistake(
  system: KeySystem,
  request: Request,
  doors: [Place],
  kept: Map<Name, Key>,
  arrivals: [NewKey],
) {
  require doors == system.doors.entry_list().map(entry => entry.key) + request.doors
  require (request.retire + request.replace).all_distinct(name => name)
  require request.are_kept(system, kept), request.are_arrivals(system, arrivals)
  claim every mistake: Mistake {
    if is_misplaced(mistake, doors, kept, arrivals, request.grants) {
      request.has_mistake(system, mistake)
    }
  }

  prove every door, _ in system.doors { doors.has(door) }

  prove every key in arrivals {
    if key.opens.is_empty() { request.has_mistake(system, :opens_nothing(key.name)) }
  }

  prove every key in arrivals {
    every place in key.opens {
      request.asks_for(key.name, place) or any door in doors { covers(place, door) }
    }
  }
}
