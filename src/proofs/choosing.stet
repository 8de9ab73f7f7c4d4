// Why what's true of a job's numbered choices is true of the extra keys that they stand for.
part of rekeying

// The choice stands for these extra keys.
spec fn Job.spells(self, choice: [Bool], extra: [Name]) -> Bool {
  choice.size == @names.size
    and (every name in extra { @names.has(name) })
    and every key, name in @names { choice[key] == extra.has(name) }
}

spec fn Job.is_solved_by(self, choice: [Bool]) -> Bool {
  opaque
  any extra: List<Name> { @spells(choice, extra) and works(@system, @request, extra) }
}

// The candidates are just the keys that may be extra, and the locks know which doors they open.
spec fn Job.is_numbered(self) -> Bool {
  @names.all_distinct(name => name)
    and @request.allows_extra(@system, @names)
    and (every name, _ in @system.keys {
      @request.withdraws(name) or @request.keep.has(name) or @names.has(name)
    })
    and @doors == doors_of(@system, @request)
    and @survey.locks.size == @doors.size
    and every door, lock in @survey.locks {
      (every key in lock.candidates { key < @names.size }) and every key, name in @names {
        lock.candidates.has(key) == will_open(@system, @request, name, @doors[door])
      }
    }
}

spec fn Job.is_true(self) -> Bool {
  opaque
  @is_numbered() and every choice: Choice {
    if @is_solved_by(choice) { @survey.is_safe(choice) }
  }
}

// The candidates are the named keys among `keys`, and the fixed keys are among the others.
spec fn are_sorted_out(
  keys: Map<Name, Key>,
  names: [Name],
  candidates: [Key],
  fixed: [Key],
) -> Bool {
  names.size == candidates.size
    and (every number, name in names { keys.get(name) == candidates[number] })
    and every key in fixed {
      any name, its in keys { its == key and not names.has(name) }
    }
}

proof fn rekeying_follows_choice(
  job: Job,
  choice: [Bool],
  extra: [Name],
  other: KeySystem,
  keys: Map<Name, Key>,
  candidates: [Key],
  fixed: [Key],
  retired: [RetiredKey],
) {
  require job.spells(choice, extra), is_rekeyed(job.system, job.request, extra, other)
  require are_sorted_out(keys, job.names, candidates, fixed)
  require job.request.has_retired(job.system, retired)
  require every name, key in keys { is_cut_already(job.system, job.request, name, key) }
  claim follows_choice(other, choice, candidates, fixed, retired)

  prove every name, key in keys {
    if extra.has(name) { is_locked_out(key.bitting, other) } else { is_in_use(key, other) }
  } by {
    key_stays_or_goes(job.system, job.request, extra, other, name, key)
  }
}

// The key stays in use, or else the request adds it with its bitting.
spec fn is_cut_already(system: KeySystem, request: Request, name: Name, key: Key) -> Bool {
  if system.keys.get(name) is some(former) and not request.withdraws(name) {
    request.keeps(name, former, key)
  } else {
    any asked in request.keys {
      asked.name == name
        and asked.bitting == key.bitting
        and request.has_places(name, asked.opens, key.opens)
    }
  }
}

proof fn key_stays_or_goes(
  system: KeySystem,
  request: Request,
  extra: [Name],
  other: KeySystem,
  name: Name,
  key: Key,
) {
  require is_rekeyed(system, request, extra, other), is_cut_already(system, request, name, key)
  claim if extra.has(name) { is_locked_out(key.bitting, other) } else { is_in_use(key, other) }

  if extra.has(name) {
    prove other.retired.has(RetiredKey { name, bitting: key.bitting })
  } else {
    prove other.keys.get(name) is some(own)
      and own.bitting == key.bitting
      and are_same_places(own.opens, key.opens)
  }
}

// The order of the extra keys doesn't matter.
proof fn impossible_in_any_order(job: Job, choice: [Bool], extra: [Name], tried: Request) {
  require job.spells(choice, extra), tried.extends(job.request, extra)
  claim if tried.is_impossible(job.system) { not job.is_solved_by(choice) }

  prove every same: List<Name> {
    every after: KeySystem {
      if job.spells(choice, same) and is_rekeyed(job.system, job.request, same, after) {
        tried.is_carried_out(job.system, after)
      }
    }
  } by {
    prove every name: Name { same.has(name) == extra.has(name) }
  }
}

proof fn costs_agree(job: Job, choice: [Bool], extra: [Name]) {
  require job.is_numbered(), job.spells(choice, extra)
  claim job.survey.doors_opened(choice) == doors_opened(job.system, job.request, extra)
  claim keys_chosen(choice) <= extra.size

  counts_compare(
    job.survey.locks,
    lock => lock.is_repinned(choice),
    job.doors,
    door => any name in extra { will_open(job.system, job.request, name, door) },
  )
  counts_compare(choice, is_in => is_in, job.names, name => extra.has(name))
  pigeonhole(job.names.filter(name => extra.has(name)), name => name, extra)
}

proof fn candidates_are_numbered(job: Job, keys: Map<Name, Key>, candidates: [Key], fixed: [Key]) {
  require are_sorted_out(keys, job.names, candidates, fixed)
  require job.request.allows_extra(job.system, job.names)
  require every name, key in keys { is_cut_already(job.system, job.request, name, key) }
  claim every number, name in job.names {
    every door in job.doors {
      is_meant_for(candidates[number].opens, door) == will_open(job.system, job.request, name, door)
    }
  } by {
    prove is_cut_already(job.system, job.request, name, candidates[number])
  }
}

proof fn only_extra_keys_change(
  before: KeySystem,
  request: Request,
  extra: [Name],
  after: KeySystem,
) {
  require is_rekeyed(before, request, extra, after)
  claim every name, key in before.keys {
    if extra.has(name) {
      after.retired.has(RetiredKey { name, bitting: key.bitting })
        and after.keys.get(name) is some(now)
        and every place in key.opens { now.opens.has(place) }
    } else {
      request.withdraws(name) or (after.keys.get(name) is some(now) and now.bitting == key.bitting)
    }
  }
}
