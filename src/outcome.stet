// What a request has to lead to. The claims on `apply` and `rekey` are written in these terms.
part of requests

// This leaves only the new bittings and the order of the lists to be chosen.
pub spec fn Request.is_carried_out(self, before: KeySystem, after: KeySystem) -> Bool {
  after.keyway == before.keyway
    and @has_doors(before, after)
    and @has_retired(before, after.retired)
    and @has_keys(before, after.keys)
}

// Every KeySystem is safe, so this says that no safe system would do.
pub spec fn Request.is_impossible(self, before: KeySystem) -> Bool {
  every after: KeySystem { not @is_carried_out(before, after) }
}

// The doors are the old ones and the new ones.
spec fn Request.has_doors(self, before: KeySystem, after: KeySystem) -> Bool {
  (every door, _ in before.doors { after.doors.has(door) })
    and (every door in @doors { after.doors.has(door) })
    and every door, _ in after.doors { before.doors.has(door) or @doors.has(door) }
}

// The retired keys are the old ones, the past ones, and those that are retired or replaced now.
pub spec fn Request.has_retired(self, before: KeySystem, retired: [RetiredKey]) -> Bool {
  (every key in before.retired { retired.has(key) })
    and (every key in @past_keys { retired.has(key) })
    and (every name, key in before.keys {
      if @withdraws(name) { retired.has(RetiredKey { name, bitting: key.bitting }) }
    })
    and every key in retired {
      before.retired.has(key)
        or @past_keys.has(key)
        or (@withdraws(key.name)
          and before.keys.get(key.name) is some(lost)
          and lost.bitting == key.bitting)
    }
}

spec fn Request.has_keys(self, before: KeySystem, keys: Map<Name, Key>) -> Bool {
  @has_kept_keys(before, keys)
    and @has_replacements(before, keys)
    and @has_new_keys(keys)
    and @has_grants(keys)
    and @has_no_other_keys(before, keys)
}

// A key that stays in use keeps its bitting and its places.
spec fn Request.has_kept_keys(self, before: KeySystem, keys: Map<Name, Key>) -> Bool {
  every name, key in before.keys {
    @withdraws(name) or (keys.get(name) is some(now) and @keeps(name, key, now))
  }
}

// A replacement is issued for the places of the key that it replaces.
spec fn Request.has_replacements(self, before: KeySystem, keys: Map<Name, Key>) -> Bool {
  every name in @replace {
    before.keys.get(name) is some(lost)
      and keys.get(name) is some(key)
      and @has_places(name, lost.opens, key.opens)
  }
}

// A new key is issued for the places that were asked for, and with its bitting if it's already cut.
spec fn Request.has_new_keys(self, keys: Map<Name, Key>) -> Bool {
  every asked in @keys {
    keys.get(asked.name) is some(key)
      and @has_places(asked.name, asked.opens, key.opens)
      and (asked.bitting is none or asked.bitting == key.bitting)
  }
}

spec fn Request.has_grants(self, keys: Map<Name, Key>) -> Bool {
  every grant in @grants {
    keys.get(grant.key) is some(key) and key.opens.has(grant.place)
  }
}

spec fn Request.has_no_other_keys(self, before: KeySystem, keys: Map<Name, Key>) -> Bool {
  every name, _ in keys { @issues(before, name) }
}

// Says whether a key of this name is to be in use after the request.
spec fn Request.issues(self, before: KeySystem, name: Name) -> Bool {
  (before.keys.has(name) and not @withdraws(name))
    or @replace.has(name)
    or any asked in @keys { asked.name == name }
}

pub spec fn Request.keeps(self, name: Name, before: Key, after: Key) -> Bool {
  after.bitting == before.bitting and @has_places(name, before.opens, after.opens)
}

// `after` has the places in `before`, those that are granted to the key, and no others.
pub spec fn Request.has_places(self, name: Name, before: [Place], after: [Place]) -> Bool {
  (every place in before { after.has(place) })
    and (every grant in @grants { grant.key != name or after.has(grant.place) })
    and every place in after { before.has(place) or @grants.has(Grant { key: name, place }) }
}

// The request leaves this key's bitting to be chosen.
spec fn Request.chooses(self, name: Name) -> Bool {
  @replace.has(name) or any key in @keys { key.name == name and key.bitting is none }
}

spec fn Request.chooses_only(self, name: Name) -> Bool {
  every other: Name { other == name or not @chooses(other) }
}

// The key that had this name before could be filed into the one that has it after.
spec fn could_file(before: KeySystem, after: KeySystem, name: Name) -> Bool {
  before.keys.get(name) is some(lost)
    and after.keys.get(name) is some(key)
    and is_fileable(lost.bitting, key.bitting)
}

// Each of the keys was in use, and the request doesn't retire, replace or keep it.
pub spec fn Request.allows_extra(self, before: KeySystem, extra: [Name]) -> Bool {
  every name in extra {
    before.keys.has(name) and not @withdraws(name) and not @keep.has(name)
  }
}

// This is the other request, with `replace` of the extra keys added.
pub spec fn Request.extends(self, other: Request, extra: [Name]) -> Bool {
  @replace == other.replace + extra and self == Request { ..other, replace: @replace }
}

// What each mistake means.
spec fn Request.has_mistake(self, system: KeySystem, mistake: Mistake) -> Bool {
  doors = system.doors.entry_list().map(entry => entry.key) + @doors
  withdrawn = @retire + @replace
  match mistake {
    :door_exists(door) => any index, each in doors { each == door and doors[..index].has(door) }
    :door_is_group(door) => {
      doors.has(door) and (door == "*" or any other in doors { is_inside(other, door) })
    }
    :key_exists(name) => any index, key in @keys {
      key.name == name
        and ((system.keys.has(name) and not @retire.has(name))
          or any earlier in @keys[..index] { earlier.name == name })
    }
    :unknown_key(name) => ((withdrawn.has(name) or @keep.has(name)) and not system.keys.has(name))
      or ((any grant in @grants { grant.key == name }) and not @issues(system, name))
    :withdrawn_twice(name) => any index, each in withdrawn {
      each == name and withdrawn[..index].has(name)
    }
    :kept_and_withdrawn(name) => @keep.has(name) and withdrawn.has(name)
    :unknown_place(name, place) => @asks_for(name, place)
      and every door in doors { not covers(place, door) }
    :opens_nothing(name) => any key in @keys { key.name == name and key.opens.is_empty() }
  }
}

spec fn Request.asks_for(self, name: Name, place: Place) -> Bool {
  @grants.has(Grant { key: name, place })
    or any key in @keys { key.name == name and key.opens.has(place) }
}
