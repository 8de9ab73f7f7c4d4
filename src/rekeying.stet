// Chooses extra keys to replace, when keys that are already cut are in a request's way, or leave
// its replacements no bittings.
//
// It's a search by branch and bound. The survey says which keys to add until every cut key is
// locked out, and then `apply` says whether bittings remain. If none do, a larger choice may still
// work, since each key that goes can narrow a cylinder.
part proofs/choosing, proofs/hunting

import ./allocator { Search }
import ./key_system { Key, KeySystem, RetiredKey, are_same_places, is_meant_for }
import ./keyway { turns }
import ./places { Name, Place, covers }
import ./refusals { Blocker, Refusal }
import ./requests {
  Request, apply, arriving_keys, doors_after, kept_keys, retired_after, with_arrivals,
}
import ./survey {
  Choice, Cost, Remedy, Survey, counts_compare, follows_choice, has_remedy, is_chosen, is_in_use,
  is_locked_out, is_part_of, keys_chosen,
}

// A search for bittings may spend its effort this many times: twice on layouts, and then on trying
// every combination.
const passes = 3

pub data Rekeying {
  system: KeySystem,
  extra: List<Name> = [],    // The other keys that were replaced, in the order of `system.keys`.
  is_cheapest: Bool = true,  // If it's false, a cheaper choice of them may exist.
}

// Acts as `apply` does, unless a key that's already cut would open a door that it shouldn't, or no
// safe bittings remain for a request that replaces a key. Then it also replaces the cheapest choice
// of other keys that works.
pub fn rekey(system: KeySystem, request: Request, search: Search) -> Rekeying {
  // The request is carried out in full, with `replace` of the extra keys, and nothing else changes.
  claim if succeeds { is_rekeyed(system, request, result.extra, result.system) }

  // No key stops working unless it's withdrawn or is named as an extra key, and never if it's kept.
  claim if succeeds {
    every name, key in system.keys {
      if request.keep.has(name) or not (request.withdraws(name) or result.extra.has(name)) {
        result.system.keys.get(name) is some(now) and now.bitting == key.bitting
      }
    }
  }

  // An extra key's old bitting opens nothing, and its replacement opens all of its places.
  claim if succeeds {
    every name, key in system.keys {
      if result.extra.has(name) {
        result.system.keys.get(name) is some(now) and every door, cylinder in result.system.doors {
          not turns(key.bitting, cylinder)
            and (turns(now.bitting, cylinder) or not is_meant_for(key.opens, door))
        }
      }
    }
  }

  // If it says that its choice is the cheapest, then none that works costs less.
  claim if succeeds and result.is_cheapest {
    every extra: List<Name> {
      if works(system, request, extra) { not costs_less(system, request, extra, result.extra) }
    }
  }

  // If it says that no other keys can be replaced, then no choice of them works.
  claim if fails refusal {
    if refusal is :no_rekeying(_, true) | :no_bitting_freed(_, _, _, true) {
      every extra: List<Name> { not works(system, request, extra) }
    }
  }

  // A request that replaces a key is never told that no bitting remains without a search.
  claim if fails Refusal.no_bitting(_, verdict, _) {
    verdict is :gave_up or request.replace.is_empty()
  }

  // A request that can be carried out as it is gets no extra keys.
  claim if apply(system, request, search) returns plain {
    succeeds and result == Rekeying { system: plain }
  }

  after = apply(system, request, search) catch refusal {
    if not request.needs_rekeying(refusal) { fail refusal }

    job = Job(system, request, search)
    hunt = find_cheapest(job, refusal)
    is_sure = hunt.is_finished()
    if is_sure {
      proof nothing_is_cheaper(job, hunt.best)
    }

    best = hunt.best else fail without_rekeying(refusal, is_sure)
    proof only_extra_keys_change(system, request, best.extra, best.system)
    return Rekeying { system: best.system, extra: best.extra, is_cheapest: is_sure }
  }

  Rekeying { system: after }
}

fn without_rekeying(refusal: Refusal, is_sure: Bool) -> Refusal {
  match refusal {
    :conflicts(conflicts) => :no_rekeying(conflicts, is_sure)
    :no_bitting(key, verdict, blockers) => :no_bitting_freed(key, verdict, blockers, is_sure)
    else => panic("no other refusal needs a rekeying")
  }
}

spec fn is_rekeyed(before: KeySystem, request: Request, extra: [Name], after: KeySystem) -> Bool {
  request.allows_extra(before, extra) and any wider: Request {
    wider.extends(request, extra) and wider.is_carried_out(before, after)
  }
}

// Every KeySystem is safe, so this says that the extra keys could be replaced safely.
spec fn works(before: KeySystem, request: Request, extra: [Name]) -> Bool {
  opaque
  any after: KeySystem { is_rekeyed(before, request, extra, after) }
}

spec fn costs_less(before: KeySystem, request: Request, extra: [Name], other: [Name]) -> Bool {
  doors = doors_opened(before, request, extra)
  other_doors = doors_opened(before, request, other)
  doors < other_doors or (doors == other_doors and extra.size < other.size)
}

// How many doors the extra keys open after the request.
spec fn doors_opened(before: KeySystem, request: Request, extra: [Name]) -> Int {
  opaque
  doors_of(before, request)
    .count(door => any name in extra { will_open(before, request, name, door) })
}

spec fn doors_of(before: KeySystem, request: Request) -> [Place] {
  before.doors.entry_list().map(entry => entry.key) + request.doors
}

spec fn will_open(before: KeySystem, request: Request, name: Name, door: Place) -> Bool {
  (before.keys.get(name) is some(key) and is_meant_for(key.opens, door))
    or any grant in request.grants { grant.key == name and covers(grant.place, door) }
}

data Job {
  system: KeySystem,
  request: Request,
  search: Search,
  doors: List<Place>,
  names: List<Name>,  // The candidates.
  survey: Survey,
}

// The request has to be one that needs a rekeying.
fn Job.new(system: KeySystem, request: Request, search: Search) -> Job {
  claim if succeeds {
    identical(result.system, system) and result.request == request and result.is_true()
  }

  claim if fails refusal { refusal is :mistake(_) }

  doors = doors_after(system, request)
  retired = retired_after(system, request)
  cut_already = with_arrivals(kept_keys(system, request), arriving_keys(system, request))
  prove every name, key in cut_already { is_cut_already(system, request, name, key) }
  var names = List<Name>(), candidates = List<Key>(), fixed = List<Key>()
  for name, key in cut_already {
    invariant names.all_distinct(each => each) and every each in names { not _rest.has(each) }
    invariant names.size == candidates.size
      and every number, each in names { cut_already.get(each) == candidates[number] }
    invariant request.allows_extra(system, names)
    invariant every each, _ in system.keys {
      request.withdraws(each) or request.keep.has(each) or names.has(each) or _rest.has(each)
    }

    invariant every its in fixed {
      any each, same in cut_already { same == its and not names.has(each) and not _rest.has(each) }
    }

    if system.keys.has(name) and not request.withdraws(name) and not request.keep.has(name) {
      names.push(name)
      candidates.push(key)
    } else {
      fixed.push(key)
    }
  }

  survey = Survey(system.keyway.positions(), doors, candidates, fixed, retired)
  job = Job { system, request, search, doors, names, survey }
  proof candidates_are_numbered(job, cut_already, candidates, fixed)
  prove every choice: Choice {
    every extra: List<Name> {
      every other: KeySystem {
        if job.spells(choice, extra) and is_rekeyed(system, request, extra, other) {
          job.survey.is_safe(choice)
        }
      }
    }
  } by {
    rekeying_follows_choice(job, choice, extra, other, cut_already, candidates, fixed, retired)
    prove other.keyway == system.keyway and every door in job.doors { other.doors.has(door) }
  }

  job
}

fn Job.names_in(self, choice: [Bool]) -> List<Name> {
  require choice.size == @names.size
  proved require @names.all_distinct(name => name)
  claim @spells(choice, result) and result.size == keys_chosen(choice)

  var chosen = List<Name>()
  for key, name in @names {
    invariant every number, each in @names { chosen.has(each) == (number < key and choice[number]) }

    if choice[key] { chosen.push(name) }
  }

  chosen
}

// Returns the keys that aren't chosen. Those of the door that was most in the way come first, and
// among them, those that add the fewest doors.
fn Job.suspects(self, choice: [Bool], blockers: [Blocker]) -> List<Size> {
  claim every key, is_in in choice { is_in or result.has(key) }

  var mentions = Map<Place, Int>()
  for blocker in blockers {
    if blocker is :opens(door) | :admits(_, door) { mentions.increment(door) }
  }

  var blame = List.filled(choice.size, 0), added = List.filled(choice.size, 0)
  for door, lock in @survey.locks {
    is_repinned = lock.candidates.any(key => choice[key])
    for key in lock.candidates {
      blame[key] = max(blame[key], mentions.get(@doors[door]) else 0)
      if not is_repinned { added[key] += 1 }
    }
  }

  all: List<Size> = List.filled_by(choice.size, key => key)
  all.filter(key => not choice[key]).sorted_by(key => (-blame[key], added[key]))
}

// These are rough measures of work, like the chart's. They leave out `is_tight` and the wishes, so
// that those can't be the reason that the search gives up.
fn Job.comparisons_to_apply(self) -> Int {
  overhead = 100
  keys = @system.keys.size + @system.retired.size + @request.keys.size + @request.past_keys.size
  (overhead + @doors.size) * (overhead + keys) * @system.keyway.positions()
}

fn Job.comparisons_to_split(self, branch: Branch) -> Int {
  overhead = 500
  keys = @survey.locks.sum(lock => 1 + lock.candidates.size + lock.intruders.size)
  (overhead + keys) * (@system.keyway.positions() + branch.excluded.size)
}

// Stands for the choices that have all the chosen keys, and not the whole of any excluded remedy.
data Branch {
  chosen: Choice,
  cost: Cost,  // That of the chosen keys, so none of its choices costs less.
  excluded: List<Remedy> = [],
  suspects: List<Size>? = none,  // The keys to add, in order, if the chosen ones have been tried.
}

fn Branch.allows(self, remedy: Remedy) -> Bool {
  claim result or every choice: Choice {
    if is_part_of(@chosen, choice) and has_remedy(choice, remedy) {
      any keys in @excluded { has_remedy(choice, keys) }
    }
  }

  not @excluded.any(keys => keys.all(key => @chosen[key] or remedy.has(key)))
}

fn is_cheaper(first: Branch, second: Branch) -> Bool { first.cost.is_below(second.cost) }

fn with_remedy(choice: [Bool], remedy: Remedy) -> Choice {
  claim result.size == choice.size
  claim every key, is_in in result { is_in == (choice[key] or remedy.has(key)) }

  var larger = copy choice
  for key in remedy { larger[key] = true }
  larger
}

// A choice for which the search for bittings gave up, with this much effort.
data Doubt { choice: Choice, cost: Cost, effort: Size }

data Found { system: KeySystem, extra: List<Name>, cost: Cost }

// Any choice that works, and is cheaper than the best, is in an open branch or is a doubt.
data Hunt {
  open: Heap<Branch> = Heap(),
  doubts: List<Doubt> = [],
  best: Found? = none,
  comparisons: Int = 0,
}

// `refusal` is what `apply` said of the request with no extra keys.
fn find_cheapest(job: Job, refusal: Refusal) -> Hunt {
  proved require job.is_true()
  proved require if refusal is :no_bitting(_, _, _) { job.request.is_impossible(job.system) }
  claim is_sound(result.best, job)
  claim every choice: Choice { not result.misses(job, choice) }

  var hunt = Hunt {}
  nobody = List.filled(job.names.size, false)
  var root = Branch { chosen: nobody, cost: job.survey.cost(nobody) }
  if refusal is :no_bitting(_, _, blockers) {
    proof some_key_is_needed(job, nobody)
    root.suspects = job.suspects(nobody, blockers)
  }

  hunt.descend(job, root)
  while hunt.effort_left(job) > 0 {
    // The doubts take turns, with more effort each time, once the branches have had their half.
    is_time_for_doubts = hunt.open.is_empty() or hunt.effort_left(job) <= job.search.effort / 2
    if is_time_for_doubts and not hunt.doubts.is_empty() {
      doubt = hunt.doubts.remove(0)
      _ = hunt.attempt(job, doubt.choice, 4 * doubt.effort)
    } else {
      branch = hunt.open.pop(is_cheaper) else break
      hunt.descend(job, branch)
    }
  }

  hunt
}

fn Hunt.effort_left(self, job: Job) -> Size { max(job.search.effort - @comparisons / 1_000_000, 0) }

fn Hunt.would_improve(self, cost: Cost) -> Bool {
  if @best is some(best) { cost.is_below(best.cost) } else { true }
}

fn Hunt.is_finished(self) -> Bool {
  not @open.unordered().any(branch => @would_improve(branch.cost))
    and not @doubts.any(doubt => @would_improve(doubt.cost))
}

fn Hunt.postpone(edit self, job: ProofOnly<Job>, take branch: Branch) {
  claim identical(@best, old @best)
  claim every choice: Choice {
    if @misses(job, choice) {
      (old self).misses(job, choice) and not (old branch).holds(job, choice)
    }
  }

  @open.push(branch, is_cheaper)
}

// Adds the most promising keys until a choice works, and leaves the rest of the branch for later.
// However little effort is left, it doesn't stop short of the first choice to try.
fn Hunt.descend(edit self, job: Job, take start: Branch) {
  proved require job.is_true(), is_sound(@best, job)
  claim is_sound(@best, job)
  claim every choice: Choice {
    if @misses(job, choice) {
      (old self).misses(job, choice) and not (old start).holds(job, choice)
    }
  }

  var branch = start
  while @would_improve(branch.cost) {
    invariant every choice: Choice {
      if @misses(job, choice) and not branch.holds(job, choice) {
        (old self).misses(job, choice) and not (old start).holds(job, choice)
      }
    }

    @comparisons += job.comparisons_to_split(branch)
    remedies = @remedies_to_try(job, edit branch)
    allowed = remedies.filter(remedy => branch.allows(remedy))
    prove every choice: Choice {
      if @misses(job, choice)
          and branch.holds(job, choice)
          and any remedy in remedies { has_remedy(choice, remedy) } {
        any remedy in allowed { has_remedy(choice, remedy) }
      }
    }

    first = allowed.first() else return
    if allowed.size > 1 {
      @postpone(proof_only(job), Branch { ..branch, excluded: branch.excluded + [first] })
    }

    was_tried = branch.suspects is not none and branch.cost.keys > 0
    chosen = with_remedy(branch.chosen, first)
    branch = Branch { chosen, cost: job.survey.cost(chosen), excluded: branch.excluded }
    if was_tried and @effort_left(job) == 0 {
      @postpone(proof_only(job), branch)
      return
    }
  }
}

// Each of the branch's choices that's still worth trying has one of these. The likeliest is first.
fn Hunt.remedies_to_try(edit self, job: Job, edit branch: Branch) -> List<Remedy> {
  proved require job.is_true(), is_sound(@best, job)
  claim is_sound(@best, job)
  claim every choice: Choice {
    if @misses(job, choice) { (old self).misses(job, choice) }
  }

  claim every choice: Choice {
    if @misses(job, choice) and (old branch).holds(job, choice) {
      branch.holds(job, choice) and any remedy in result { has_remedy(choice, remedy) }
    }
  }

  if job.survey.remedies(branch.chosen) is some(remedies) {
    return remedies.sorted_by(remedy => {
      cost = job.survey.cost(with_remedy(branch.chosen, remedy))
      (cost.doors, cost.keys)
    })
  }

  suspects = branch.suspects else {
    blockers = @attempt(job, branch.chosen, 1) else return []
    job.suspects(branch.chosen, blockers)
  }

  branch.suspects = suspects
  suspects.map(key => [key])
}

// Tries the request with a choice of extra keys. Returns what blocked it, or none if the best
// choice is now at least as cheap.
fn Hunt.attempt(edit self, job: Job, choice: Choice, max_effort: Size) -> List<Blocker>? {
  proved require job.is_true(), is_sound(@best, job)
  claim is_sound(@best, job)
  claim every other: Choice {
    if @misses(job, other) {
      (old self).misses(job, other)
        and other != choice
        and (result is not none or not is_part_of(choice, other))
    }
  }

  cost = job.survey.cost(choice)
  if not @would_improve(cost) { return none }

  extra = job.names_in(choice)
  effort = min(max_effort, @effort_left(job).ceil_div(passes))
  @comparisons += job.comparisons_to_apply()
  request = job.request.replacing(extra)
  proof costs_agree(job, choice, extra)
  proof impossible_in_any_order(job, choice, extra, request)
  system = apply(job.system, request, Search { ..job.search, effort }) catch refusal {
    :no_bitting(_, verdict, blockers) = refusal else panic("the survey missed a conflict")
    if verdict is not :none_for_key { @comparisons += passes * effort * 1_000_000 }
    if verdict is :gave_up { @doubts.push(Doubt { choice, cost, effort }) }
    return blockers
  }

  @best = Found { system, extra, cost }
  none
}
