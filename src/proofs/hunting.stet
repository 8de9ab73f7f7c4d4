// Why a hunt that has finished hasn't missed a cheaper choice.
part of rekeying

spec fn Branch.holds(self, job: Job, choice: [Bool]) -> Bool {
  is_part_of(@chosen, choice)
    and not job.survey.costs_less(choice, @cost)
    and (every remedy in @excluded { not has_remedy(choice, remedy) })
    and if @suspects is some(keys) {
      any key in keys { is_chosen(key, choice) }
    }
}

// The choice works, and is cheaper than the best, but the hunt would never come to it.
spec fn Hunt.misses(self, job: Job, choice: [Bool]) -> Bool {
  job.is_solved_by(choice)
    and (if @best is some(best) { job.survey.costs_less(choice, best.cost) })
    and (every branch in @open.items() { not branch.holds(job, choice) })
    and every doubt in @doubts {
      doubt.choice != choice or job.survey.costs_less(choice, doubt.cost)
    }
}

spec fn is_sound(best: Found?, job: Job) -> Bool {
  if best is some(found) {
    is_rekeyed(job.system, job.request, found.extra, found.system)
      and (every name in job.request.keep { not job.request.withdraws(name) })
      and found.cost.doors == doors_opened(job.system, job.request, found.extra)
      and found.cost.keys == found.extra.size
  }
}

// If the request is impossible as it stands, then each choice that works has a key.
proof fn some_key_is_needed(job: Job, nobody: Choice) {
  require job.request.is_impossible(job.system)
  require nobody.size == job.names.size, every is_in in nobody { not is_in }
  claim every choice: Choice {
    if job.is_solved_by(choice) {
      choice.size == nobody.size and any key in 0..choice.size { is_chosen(key, choice) }
    }
  } by {
    if every is_in in choice { not is_in } { impossible_in_any_order(job, choice, [], job.request) }
  }
}

proof fn nothing_is_cheaper(job: Job, best: Found?) {
  require job.is_true(), is_sound(best, job)
  require every choice: Choice {
    if job.is_solved_by(choice) {
      best is some(found) and not job.survey.costs_less(choice, found.cost)
    }
  }

  claim every extra: List<Name> {
    if works(job.system, job.request, extra) {
      best is some(found) and not costs_less(job.system, job.request, extra, found.extra)
    }
  } by {
    choice = job.names.map(name => extra.has(name))
    costs_agree(job, choice, extra)
  }
}
