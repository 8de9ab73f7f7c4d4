// Chooses extra keys to replace, when keys that are already cut are in a request's way.
//
// It's a search by branch and bound. The survey says which keys to add until every cut key is
// locked out, and then `apply` says whether bittings remain. If none do, a larger choice may still
// work, since each key that goes can narrow a cylinder.
import ./allocator { Search }
import ./key_system { Key, KeySystem, has_mixture, is_meant_for }
import ./keyway { turns }
import ./places { Name, Place }
import ./requests {
  Blocker, Refusal, Request, apply, arriving_keys, doors_after, kept_keys, retired_after,
  with_arrivals,
}
import ./survey { Choice, Cost, Group, Survey }

// A search for bittings may spend its effort this many times: twice on layouts, and then on trying
// every combination.
const passes = 3

pub data Rekeying {
  system: KeySystem,
  extra: List<Name> = [],    // The other keys that were replaced, in the order of `system.keys`.
  is_cheapest: Bool = true,  // If it's false, a cheaper choice of them may exist.
}

// Acts as `apply` does, unless a key that's already cut would open a door that it shouldn't. Then
// it also replaces the cheapest choice of other keys that works.
pub fn rekey(system: KeySystem, request: Request, search: Search) -> Rekeying {
  // The request is carried out in full, with `replace` of the extra keys, and nothing else changes.
  claim if succeeds { is_rekeyed(system, request, result.extra, result.system) }

  // No key stops working unless it's withdrawn or is named as an extra key, and never if it's kept.
  claim if succeeds {
    every name, key in system.keys {
      if request.keep.has(name) or not (request.withdraws(name) or result.extra.has(name)) {
        result.system.keys.get(name) is some(now) and now.bitting == key.bitting
      }
    }
  }

  // An extra key's old bitting opens nothing, and its replacement opens all of its places.
  claim if succeeds {
    every name, key in system.keys {
      if result.extra.has(name) {
        result.system.keys.get(name) is some(now) and every door, cylinder in result.system.doors {
          not turns(key.bitting, cylinder)
            and (turns(now.bitting, cylinder) or not is_meant_for(key.opens, door))
        }
      }
    }
  }

  // A request that can be carried out as it is gets no extra keys.
  claim if apply(system, request, search) returns plain {
    succeeds and result == Rekeying { system: plain }
  }

  after = apply(system, request, search) catch refusal {
    :conflicts(conflicts) = refusal else fail refusal
    if not has_mixture(conflicts) { fail refusal }

    hunt = find_cheapest(Job(system, request, search))
    is_sure = hunt.is_finished()
    best = hunt.best else fail Refusal.no_rekeying(conflicts, is_sure)
    return Rekeying { system: best.system, extra: best.extra, is_cheapest: is_sure }
  }

  Rekeying { system: after }
}

spec fn is_rekeyed(before: KeySystem, request: Request, extra: [Name], after: KeySystem) -> Bool {
  request.allows_extra(before, extra) and any wider: Request {
    wider.extends(request, extra) and wider.is_carried_out(before, after)
  }
}

data Job {
  system: KeySystem,
  request: Request,
  search: Search,
  doors: List<Place>,
  names: List<Name>,  // The candidates.
  survey: Survey,
}

// The request has to be one that `apply` refuses for a mixture.
fn Job.new(system: KeySystem, request: Request, search: Search) -> Job {
  claim if succeeds {
    identical(result.system, system)
      and result.request == request
      and request.allows_extra(system, result.names)
  }

  doors = doors_after(system, request)
  retired = retired_after(system, request)
  cut_already = with_arrivals(kept_keys(system, request), arriving_keys(system, request))
  var names = List<Name>(), candidates = List<Key>(), fixed = List<Key>()
  for name, key in cut_already {
    if system.keys.has(name) and not request.withdraws(name) and not request.keep.has(name) {
      names.push(name)
      candidates.push(key)
    } else {
      fixed.push(key)
    }
  }

  survey = Survey(system.keyway.positions(), doors, candidates, fixed, retired)
  Job { system, request, search, doors, names, survey }
}

fn Job.names_in(self, choice: [Bool]) -> List<Name> {
  claim every name in result { @names.has(name) }

  var chosen = List<Name>()
  for key, name in @names {
    if choice[key] { chosen.push(name) }
  }

  chosen
}

// Returns the keys that aren't chosen. Those of the door that was most in the way come first, and
// among them, those that add the fewest doors.
fn Job.suspects(self, choice: [Bool], blockers: [Blocker]) -> List<Size> {
  var mentions = Map<Place, Int>()
  for blocker in blockers {
    if blocker is :opens(door) | :admits(_, door) { mentions.increment(door) }
  }

  var blame = List.filled(choice.size, 0), added = List.filled(choice.size, 0)
  for door, lock in @survey.locks {
    is_repinned = lock.candidates.any(key => choice[key])
    for key in lock.candidates {
      blame[key] = max(blame[key], mentions.get(@doors[door]) else 0)
      if not is_repinned { added[key] += 1 }
    }
  }

  all: List<Size> = List.filled_by(choice.size, key => key)
  all.filter(key => not choice[key]).sorted_by(key => (-blame[key], added[key]))
}

// These are rough measures of work, like the chart's. They leave `is_tight` out, so that it can't
// be the reason that the search gives up.
fn Job.comparisons_to_apply(self) -> Int {
  overhead = 100
  keys = @system.keys.size + @system.retired.size + @request.keys.size + @request.past_keys.size
  (overhead + @doors.size) * (overhead + keys) * @system.keyway.positions()
}

fn Job.comparisons_to_split(self, branch: Branch) -> Int {
  overhead = 500
  keys = @survey.locks.sum(lock => 1 + lock.candidates.size + lock.intruders.size)
  (overhead + keys) * (@system.keyway.positions() + branch.excluded.size)
}

// Stands for the choices that have all the chosen keys, and not the whole of any excluded group.
data Branch {
  chosen: Choice,
  cost: Cost,  // That of the chosen keys, so none of its choices costs less.
  excluded: List<Group> = [],
  suspects: List<Size>? = none,  // The keys to add, in order, if the chosen ones have been tried.
}

fn Branch.allows(self, group: Group) -> Bool {
  not @excluded.any(keys => keys.all(key => @chosen[key] or group.has(key)))
}

fn is_cheaper(first: Branch, second: Branch) -> Bool { first.cost.is_below(second.cost) }

fn with_group(choice: [Bool], group: Group) -> Choice {
  var larger = copy choice
  for key in group { larger[key] = true }
  larger
}

// A choice for which the search for bittings gave up, with this much effort.
data Doubt { choice: Choice, cost: Cost, effort: Size }

data Found { system: KeySystem, extra: List<Name>, cost: Cost }

// Any choice that works, and is cheaper than the best, is in an open branch or is a doubt.
data Hunt {
  open: Heap<Branch> = Heap(),
  doubts: List<Doubt> = [],
  best: Found? = none,
  comparisons: Int = 0,
}

spec fn is_sound(best: Found?, job: Job) -> Bool {
  if best is some(found) and job.request.allows_extra(job.system, job.names) {
    is_rekeyed(job.system, job.request, found.extra, found.system)
      and every name in job.request.keep { not job.request.withdraws(name) }
  }
}

fn find_cheapest(job: Job) -> Hunt {
  claim is_sound(result.best, job)

  var hunt = Hunt {}
  nobody = List.filled(job.names.size, false)
  hunt.descend(job, Branch { chosen: nobody, cost: job.survey.cost(nobody) })
  while hunt.effort_left(job) > 0 {
    // The doubts take turns, with more effort each time, once the branches have had their half.
    is_time_for_doubts = hunt.open.is_empty() or hunt.effort_left(job) <= job.search.effort / 2
    if is_time_for_doubts and not hunt.doubts.is_empty() {
      doubt = hunt.doubts.remove(0)
      if hunt.would_improve(doubt.cost) { _ = hunt.attempt(job, doubt.choice, 4 * doubt.effort) }
    } else {
      branch = hunt.open.pop(is_cheaper) else break
      hunt.descend(job, branch)
    }
  }

  hunt
}

fn Hunt.effort_left(self, job: Job) -> Size { max(job.search.effort - @comparisons / 1_000_000, 0) }

fn Hunt.would_improve(self, cost: Cost) -> Bool {
  if @best is some(best) { cost.is_below(best.cost) } else { true }
}

fn Hunt.is_finished(self) -> Bool {
  not @open.unordered().any(branch => @would_improve(branch.cost))
    and not @doubts.any(doubt => @would_improve(doubt.cost))
}

// Adds the most promising keys until a choice works, and leaves the rest of the branch for later.
// However little effort is left, it doesn't stop short of the first choice to try.
fn Hunt.descend(edit self, job: Job, take start: Branch) {
  claim if is_sound(old @best, job) { is_sound(@best, job) }

  var branch = start
  while @would_improve(branch.cost) {
    @comparisons += job.comparisons_to_split(branch)
    groups = @groups_to_add(job, edit branch)
    allowed = groups.filter(group => branch.allows(group))
    first = allowed.first() else return
    if allowed.size > 1 {
      @open.push(Branch { ..branch, excluded: branch.excluded + [first] }, is_cheaper)
    }

    was_tried = branch.suspects is not none
    chosen = with_group(branch.chosen, first)
    branch = Branch { chosen, cost: job.survey.cost(chosen), excluded: branch.excluded }
    if was_tried and @effort_left(job) == 0 {
      @open.push(branch, is_cheaper)
      return
    }
  }
}

// Each of the branch's choices that's still worth trying has one of these. The likeliest is first.
fn Hunt.groups_to_add(edit self, job: Job, edit branch: Branch) -> List<Group> {
  claim if is_sound(old @best, job) { is_sound(@best, job) }

  if job.survey.remedies(branch.chosen) is some(remedies) {
    return remedies.sorted_by(group => {
      cost = job.survey.cost(with_group(branch.chosen, group))
      (cost.doors, cost.keys)
    })
  }

  suspects = branch.suspects else {
    blockers = @attempt(job, branch.chosen, 1) else return []
    job.suspects(branch.chosen, blockers)
  }

  branch.suspects = suspects
  suspects.map(key => [key])
}

// Tries the request with a choice of extra keys. Returns what blocked it, or none if it works.
fn Hunt.attempt(edit self, job: Job, choice: Choice, max_effort: Size) -> List<Blocker>? {
  claim if is_sound(old @best, job) { is_sound(@best, job) }

  extra = job.names_in(choice)
  cost = job.survey.cost(choice)
  effort = min(max_effort, @effort_left(job).ceil_div(passes))
  @comparisons += job.comparisons_to_apply()
  request = job.request.replacing(extra)
  system = apply(job.system, request, Search { ..job.search, effort }) catch refusal {
    :no_bitting(_, verdict, blockers) = refusal else panic("the survey missed a conflict")
    if verdict is not :none_for_key { @comparisons += passes * effort * 1_000_000 }
    if verdict is :gave_up { @doubts.push(Doubt { choice, cost, effort }) }
    return blockers
  }

  @best = Found { system, extra, cost }
  none
}
