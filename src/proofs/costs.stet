// Why adding keys to a choice never makes it cheaper.
part of survey

pub spec fn Lock.is_repinned(self, choice: [Bool]) -> Bool {
  any key in @candidates { is_chosen(key, choice) }
}

pub spec fn Survey.doors_opened(self, choice: [Bool]) -> Int {
  @locks.count(lock => lock.is_repinned(choice))
}

pub spec fn keys_chosen(choice: [Bool]) -> Int { choice.count(is_in => is_in) }

pub spec fn Survey.costs_less(self, choice: [Bool], cost: Cost) -> Bool {
  @doors_opened(choice) < cost.doors
    or (@doors_opened(choice) == cost.doors and keys_chosen(choice) < cost.keys)
}

pub proof fn counts_compare<A: Exact, B: Exact>(
  xs: [A],
  f: fn(A) -> Bool,
  ys: [B],
  g: fn(B) -> Bool,
) {
  require xs.size == ys.size, every at, x in xs { g(ys[at]) or not f(x) }
  claim xs.count(f) <= ys.count(g)
  claim if every at, x in xs { f(x) == g(ys[at]) } { xs.count(f) == ys.count(g) }

  if xs.size > 0 { counts_compare(xs[..xs.size - 1], f, ys[..ys.size - 1], g) }
}

proof fn larger_costs_more(survey: Survey, choice: [Bool], larger: [Bool]) {
  require is_part_of(choice, larger)
  claim survey.doors_opened(choice) <= survey.doors_opened(larger)
  claim keys_chosen(choice) <= keys_chosen(larger)

  locks = survey.locks
  counts_compare(locks, lock => lock.is_repinned(choice), locks, lock => lock.is_repinned(larger))
  counts_compare(choice, is_in => is_in, larger, is_in => is_in)
}
