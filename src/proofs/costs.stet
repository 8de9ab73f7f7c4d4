// What a choice costs, in the terms that the claims use.
part of survey

pub spec fn Lock.is_repinned(self, choice: [Bool]) -> Bool {
  any key in @candidates { is_chosen(key, choice) }
}

pub spec fn Survey.doors_opened(self, choice: [Bool]) -> Int {
  @locks.count(lock => lock.is_repinned(choice))
}

pub spec fn keys_chosen(choice: [Bool]) -> Int { choice.count(is_in => is_in) }

pub spec fn Survey.costs_less(self, choice: [Bool], cost: Cost) -> Bool {
  @doors_opened(choice) < cost.doors
    or (@doors_opened(choice) == cost.doors and keys_chosen(choice) < cost.keys)
}

pub proof fn counts_compare<A: Exact, B: Exact>(
  xs: [A],
  f: fn(A) -> Bool,
  ys: [B],
  g: fn(B) -> Bool,
) {
  require xs.size == ys.size, every at, x in xs { g(ys[at]) or not f(x) }
  claim xs.count(f) <= ys.count(g)
  claim if every at, x in xs { f(x) == g(ys[at]) } { xs.count(f) == ys.count(g) }

  if xs.size > 0 { counts_compare(xs[..xs.size - 1], f, ys[..ys.size - 1], g) }
}
