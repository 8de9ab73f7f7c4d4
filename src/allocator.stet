// Chooses bittings for the keys in a chart that have none. It follows each of a few layouts, which
// is quick, and if none of them works out, it tries every combination.
part proofs/backtracking, proofs/filing

import random
import ./chart { Chart, Forbidden, Obstacle, Slot, would_turn }
import ./family { Family }
import ./keyway { Bitting, Depth, can_be_filed, is_fileable }
import ./layout { Advice, Layout, layouts }
import ./wishes { Wish, all_of, grant, shallower_cut, wishes_for }
import ./zones { DepthSet, Pattern, Zones, filed_from, is_within, only }

pub const default_effort = 1000

// How many more orders of the depths to try the layouts with, if the effort allows.
const max_reshuffles = 20

// A search with wishes gets one part in this many of the effort, so as not to hold up a refusal.
const wishful_share = 4

pub data Search {
  // The same seed gives the same bittings, so two real buildings mustn't share one.
  seed: Int,
  // How long to search if the layouts fail at their first try, in millions of comparisons.
  effort: Size = default_effort,
  // Prefers cylinders that accept few depths, even if keys then can't be retired alone.
  is_tight: Bool = false,
}

pub type Verdict =
  | none_for_key      // The key has no safe bitting, even if it's the only new one.
  | none_for_request  // Each new key has one, but no combination of them is safe.
  | gave_up           // The effort ran out, so a safe combination may exist.

// Between them, the obstacles rule out every bitting for the key. Unless the verdict is
// none_for_key, they also involve the new keys that had been given bittings at that point.
pub data Stuck { verdict: Verdict, key: Size, obstacles: List<Obstacle> }

// Returns the chart with every bitting filled in, or fails with Stuck.
pub fn allocate(take chart: Chart, search: Search) -> Chart {
  // Unless it says that it gave up, there's no safe way to fill in the chart.
  claim if fails stuck { stuck.verdict is :gave_up or (old chart).has_no_solution() }

  // If it blames one key, then each bitting that can be cut meets one of the obstacles.
  claim if fails stuck {
    stuck.verdict is not :none_for_key
      or rule_out_the_rest(stuck.obstacles, old chart, stuck.key, [])
  }

  // It blames a key that's waiting for a bitting, and never gives up if there's only one.
  claim if fails stuck { (old chart).is_waiting(stuck.key) }
  claim if fails stuck {
    stuck.verdict is not :gave_up or has_several_waiting(old chart)
  }

  // A lost key can only be filed into a lone replacement if that's so of every safe bitting.
  claim if succeeds {
    is_filled_from(result, old chart) and every key, slot in result.slots {
      if (old chart).is_waiting(key) { is_mended(slot, old chart, key) }
    }
  }

  var rng = random.new(search.seed)
  anything = shuffled_depths(chart, edit rng)
  family = Family(chart)
  waiting = family.ranked.filter(key => chart.slots[key].bitting is none)
  var unfileable = Set<Size>()
  for key in waiting {
    if unfileable_choice(chart, key, anything) is not none {
      unfileable.add(key)
    } else if next_choice(chart, key, anything, tried: []) is :blocked(obstacles) {
      proof only_tried_remain(chart, key, obstacles, [])
      fail Stuck { verdict: :none_for_key, key, obstacles }
    }
  }

  var plan = find_plan(chart, family, waiting, search, unfileable)
  mend_wishes(edit plan, proof_only(chart), waiting, anything)
  mend_fileable(edit plan, proof_only(chart), waiting, anything)
  plan
}

// What a plan should be, apart from safe.
data Aims {
  unfileable: Set<Size> = Set(),  // The replacements that have to get a shallower cut.
  is_tight: Bool = false,
  is_wishful: Bool = false,  // Whether each key is granted what wishes it can be.
}

// Gives up tightness before it gives up shallower cuts. Early keys' wishes may leave no room for
// later keys, so it tries each aim without them too. It ends with the search that it would make
// with no aims, so they're never a reason to refuse.
fn find_plan(
  chart: Chart,
  family: Family,
  waiting: [Size],
  search: Search,
  unfileable: Set<Size>,
) -> Chart {
  proved require are_waiting(chart, waiting)
  claim if succeeds { is_filled_from(result, chart) }
  claim if fails stuck { waiting.has(stuck.key) }
  claim if fails stuck {
    (stuck.verdict is :none_for_request and chart.has_no_solution())
      or (stuck.verdict is :gave_up and has_several_waiting(chart))
  }

  var preferred = List<Aims>()
  for is_tight in [search.is_tight, false] {
    preferred.push_unique(Aims { unfileable, is_tight, is_wishful: true })
    preferred.push_unique(Aims { unfileable, is_tight })
  }

  preferred.push_unique(Aims { is_tight: search.is_tight })
  for aims in preferred {
    if aims == Aims {} { continue }
    if try_layouts(chart, family, waiting, search, aims) is :planned(plan) { return plan }
  }

  match try_layouts(chart, family, waiting, search, Aims {}) {
    :planned(plan) => plan
    :failed(furthest, anything) => {
      try_every_combination(chart, waiting, anything, search.effort, furthest)
    }
  }
}

// After a failure, the search goes on with the last order of the depths.
type Attempt = planned(Chart) | failed(furthest: DeadEnd?, anything: Pattern)

fn try_layouts(
  chart: Chart,
  family: Family,
  waiting: [Size],
  search: Search,
  aims: Aims,
) -> Attempt {
  proved require are_waiting(chart, waiting)
  claim if result is :planned(plan) { is_filled_from(plan, chart) }
  claim if result is :failed(_, anything) { has_every_depth(anything, chart) }

  // The same seed would lead back to the first keys, or to those of an earlier fresh start.
  is_fresh = aims.is_wishful and chart.losses.is_total
  seed = if is_fresh { search.seed +% chart.slots.size } else { search.seed }
  var rng = random.new(seed), furthest: DeadEnd? = none
  var anything = shuffled_depths(chart, edit rng)
  candidates = layouts(chart.keyway, family, aims.is_tight)
    .map(layout => Layout { ..layout, is_wishful: aims.is_wishful, is_fresh })
  round_cost = candidates.size * waiting.sum(key => chart.comparisons_for(key))
  effort = if aims.is_wishful { search.effort / wishful_share } else { search.effort }

  // Each key that can be retired alone needs a depth to itself at each of its doors. An entrance
  // that many keys share may then accept every bitting, which leaves none for any other key.
  for avoids_entangling in [true, false] {
    if avoids_entangling and aims.is_tight { continue }
    for round in 1..=max_reshuffles + 1 {
      for layout in candidates {
        var attempt = chart
        dead_end = follow(layout, edit attempt, family, waiting, anything, aims, avoids_entangling)
          else return :planned(attempt)
        furthest = further(furthest, dead_end)
      }

      // Under a limit on steps, some top masters leave much more room than others.
      if round * round_cost / 1_000_000 >= effort { break }
      anything = shuffled_depths(chart, edit rng)
    }
  }

  :failed(furthest, anything)
}

// Chooses again for each key that misses a wish, now that all the others have their bittings.
fn mend_wishes(edit plan: Chart, start: ProofOnly<Chart>, waiting: [Size], anything: Pattern) {
  proved require is_filled_from(plan, start), are_waiting(start, waiting)
  claim is_filled_from(plan, start)

  for key in waiting {
    var chosen = plan.slots[key].bitting else panic("the search left a key out")
    plan.set(key, none)
    wishes = wishes_for(plan, key)
    if not wishes.all(wish => wish.is_met_by(chosen)) {
      chosen = grant(wishes, plan, key, chosen, anything).bitting
    }

    plan.set(key, chosen)
  }
}

// Gives a shallower cut to each replacement that has none, if the other keys leave it one.
fn mend_fileable(edit plan: Chart, start: ProofOnly<Chart>, waiting: [Size], anything: Pattern) {
  proved require is_filled_from(plan, start),
    are_waiting(start, waiting),
    has_every_depth(anything, start)
  claim is_filled_from(plan, start)
  claim every key in waiting { is_mended(plan.slots[key], start, key) }

  loop {
    var has_changed = false
    for done, key in waiting {
      invariant has_changed
        or every each in waiting[..done] { is_mended(plan.slots[each], start, each) }

      lost = plan.losses.replaced_by(key) else continue
      chosen = copy plan.slots[key].bitting else continue
      if not can_be_filed(lost, into: chosen) { continue }
      plan.set(key, none)
      better = unfileable_choice(plan, key, anything)
      proof was_always_fileable(plan, start, key, lost)
      plan.set(key, better else chosen)
      if better is not none { has_changed = true }
    }

    // A bitting that was given up may have been in an earlier key's way.
    if not has_changed { return }
  }
}

// Every bitting that can be cut for the key has been tried, or meets one of the obstacles.
spec fn rule_out_the_rest(
  obstacles: [Obstacle],
  chart: Chart,
  key: Size,
  tried: [Bitting],
) -> Bool {
  every cuts: Bitting {
    if chart.keyway.can_cut(cuts) and not tried.has(cuts) {
      any obstacle in obstacles { obstacle.applies(chart, key, cuts) }
    }
  }
}

pub spec fn has_several_waiting(chart: Chart) -> Bool {
  any key in 0..chart.slots.size {
    chart.is_waiting(key)
      and any other in 0..chart.slots.size { other != key and chart.is_waiting(other) }
  }
}

fn shuffled_depths(chart: Chart, edit rng: random.Rng) -> Pattern {
  claim has_every_depth(result, chart)

  var choices = chart.keyway.depths
  for edit depths in choices { rng.shuffle(edit depths) }
  Pattern { choices }
}

type Choice = safe(Bitting) | blocked(List<Obstacle>)

fn next_choice(chart: Chart, key: Size, anything: Pattern, tried: [Bitting]) -> Choice {
  proved require has_every_depth(anything, chart)
  claim if result is :blocked(obstacles) { rule_out_the_rest(obstacles, chart, key, tried) }

  var forbidden = chart.forbidden_for(key)
  spec unsafe = forbidden
  for bitting in tried { forbidden.zones.add(bitting.map(only)) }

  match forbidden.zones.search(chart.keyway, anything, forbidden.zones.count()) {
    :found(bitting) => :safe(bitting)
    :covered(blamed) => {
      obstacles = blamed.filter_map(zone => forbidden.obstacles.get(zone))
      proof blamed_rule_out_the_rest(
        chart, key, anything, tried, unsafe, forbidden.zones, blamed, obstacles,
      )
      :blocked(obstacles)
    }
  }
}

// Returns a safe bitting for a replacement that its lost key can't be filed into, if there is one.
fn unfileable_choice(chart: Chart, key: Size, anything: Pattern) -> Bitting? {
  proved require has_every_depth(anything, chart), chart.is_waiting(key)
  claim if result is none and chart.losses.replaced_by(key) is some(lost) {
    is_always_fileable(chart, key, lost)
  }

  lost = try chart.losses.replaced_by(key)
  var forbidden = chart.forbidden_for(key)
  spec unsafe = forbidden
  filed = filed_from(lost)
  forbidden.zones.add(filed)
  match forbidden.zones.search(chart.keyway, anything, forbidden.zones.count()) {
    :found(bitting) => bitting
    :covered(_) => {
      proof blamed_leave_only_fileable(chart, key, anything, lost, unsafe, filed, forbidden.zones)
      none
    }
  }
}

// Follows the advice as far as the key's aims allow, and the wishes that it can be granted.
fn wishful_choice(
  chart: Chart,
  key: Size,
  advice: Advice,
  anything: Pattern,
  aims: Aims,
  avoids_entangling: Bool,
) -> Choice {
  needed = if aims.unfileable.has(key) { shallower_cut(chart, key) } else { Wish {} }
  if not aims.is_wishful {
    return best_choice(chart, key, advice, needed, avoids_entangling)
  }

  wishes = wishes_for(chart, key)
  if best_choice(chart, key, advice, all_of(wishes), avoids_entangling) is :safe(bitting) {
    return :safe(bitting)
  }

  plain = best_choice(chart, key, advice, needed, avoids_entangling)
  :safe(bitting) = plain else return plain
  granted = grant(wishes, chart, key, bitting, anything)
  best_choice(chart, key, advice, granted.wish, avoids_entangling)
}

// For each pattern, it gives up these one at a time: that a new block is empty, that every key can
// be retired alone, and that blocks are kept apart. It never gives up safety, or the wish.
fn best_choice(
  chart: Chart,
  key: Size,
  take advice: Advice,
  wish: Wish,
  avoids_entangling: Bool,
) -> Choice {
  Forbidden { zones, obstacles } = chart.forbidden_for(key)
  var avoided = zones, blamed = List<Size>()
  wish.add_to(edit avoided)

  var counts: List<Size> = [avoided.count()]
  for zone in advice.reserved { avoided.add(zone) }
  counts.push_unique(avoided.count())
  if avoids_entangling { chart.add_entangling(key, edit avoided) }
  counts.push_unique(avoided.count())
  for zone in advice.occupied { avoided.add(zone) }
  counts.push_unique(avoided.count())
  for edit pattern in advice.shortcuts {
    wish.narrow(edit pattern)
    if avoided.search(chart.keyway, pattern, avoided.count()) is :found(bitting) {
      return :safe(bitting)
    }
  }

  for edit pattern in advice.patterns {
    wish.narrow(edit pattern)
    for count in reverse counts {
      match avoided.search(chart.keyway, pattern, count) {
        :found(bitting) => return :safe(bitting)
        :covered(covering) => blamed = covering
      }
    }
  }

  // A wish's zone has no obstacle. A refusal only quotes an attempt that had no aims.
  :blocked(blamed.filter_map(zone => obstacles.get(zone)))
}

// The point at which a search had given the most keys their bittings.
data DeadEnd { placed: Size, obstacles: List<Obstacle> }

fn further(earlier: DeadEnd?, later: DeadEnd) -> DeadEnd {
  if earlier is some(dead_end) and dead_end.placed >= later.placed { dead_end } else { later }
}

// Gives each key in turn its best safe bitting, and never takes one back.
fn follow(
  layout: Layout,
  edit chart: Chart,
  family: Family,
  waiting: [Size],
  anything: Pattern,
  aims: Aims,
  avoids_entangling: Bool,
) -> DeadEnd? {
  proved require are_waiting(chart, waiting)
  claim is_filled_from(chart, old chart)

  for placed, key in waiting {
    advice = layout.advise(chart, family, key, anything)
    match wishful_choice(chart, key, advice, anything, aims, avoids_entangling) {
      :safe(bitting) => chart.set(key, bitting)
      :blocked(obstacles) => return DeadEnd { placed, obstacles }
    }
  }

  none
}

fn try_every_combination(
  take chart: Chart,
  waiting: [Size],
  anything: Pattern,
  effort: Size,
  earlier: DeadEnd?,
) -> Chart {
  proved require has_every_depth(anything, chart), are_waiting(chart, waiting)
  claim if succeeds { is_filled_from(result, old chart) }
  claim if fails stuck { waiting.has(stuck.key) }
  claim if fails stuck {
    (stuck.verdict is :none_for_request and (old chart).has_no_solution())
      or (stuck.verdict is :gave_up and has_several_waiting(old chart))
  }

  spec start = chart
  var tried = List.filled(waiting.size, List<Bitting>())
  var placed = 0, comparisons = 0, furthest = earlier
  while placed < waiting.size {
    // The first `placed` keys have the bittings that were last tried for them, and the rest none.
    invariant is_partway(chart, start, waiting, tried, placed)

    // It only moves on from a bitting once no solution can use it with the choices before it.
    invariant skips_no_solution(start, waiting, tried, placed)

    key = waiting[placed]
    comparisons += chart.comparisons_for(key) + tried[placed].size
    match next_choice(chart, key, anything, tried[placed]) {
      :safe(bitting) => {
        chart.set(key, bitting)
        tried[placed].push(bitting)
        placed += 1
      }
      :blocked(obstacles) => {
        proof no_solution_from_here(chart, start, waiting, tried, placed, obstacles)
        dead_end = further(furthest, DeadEnd { placed, obstacles })
        if placed == 0 { fail dead_end.stuck(:none_for_request, waiting) }
        if comparisons / 1_000_000 >= effort { fail dead_end.stuck(:gave_up, waiting) }
        furthest = dead_end
        tried[placed].clear()
        placed -= 1
        chart.set(waiting[placed], none)
      }
    }
  }

  chart
}

fn DeadEnd.stuck(self, verdict: Verdict, waiting: [Size]) -> Stuck {
  Stuck { verdict, key: waiting[@placed], obstacles: @obstacles }
}
