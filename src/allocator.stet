// Chooses bittings for the keys in a chart that have none. Each has to be safe, and should also
// meet the wishes in wishes.stet, such as that a replacement has a shallower cut than its lost key.
//
// 1. It refuses at once if some key has no safe bitting, even by itself.
// 2. It follows a few layouts, which is quick, with each of the aims in aims.stet in turn.
// 3. If none of those works out, it tries every combination, with no regard to wishes.
// 4. It mends the plan, by choosing again for each key that misses a wish.
part mending, proofs/backtracking, proofs/shallower_cuts

import random
import ./aims { Aim, preferred_aims }
import ./chart { Chart, Forbidden, Obstacle, Slot, is_filled_from, would_turn }
import ./family { Family }
import ./keyway { Bitting, Depth, is_fileable }
import ./layout { Advice, Layout, layouts }
import ./wishes { Wish, all_of, compromise, shallower_cut, wishes_for }
import ./zones { DepthSet, Pattern, Zones, is_within, only }

pub const default_effort = 1000

// How many more orders of the depths to try the layouts with, if the effort allows.
const max_reshuffles = 20

// A search with wishes gets one part in this many of the effort, so as not to hold up a refusal.
const wishful_share = 4

pub data Search {
  // The same seed gives the same bittings, so two real buildings mustn't share one.
  seed: Int,
  // How long to search if the layouts fail at their first try, in millions of comparisons.
  effort: Size = default_effort,
  // Prefers cylinders that accept few depths, even if keys then can't be retired alone.
  is_tight: Bool = false,
}

pub type Verdict =
  | none_for_key      // The key has no safe bitting, even if it's the only new one.
  | none_for_request  // Each new key has one, but no combination of them is safe.
  | gave_up           // The effort ran out, so a safe combination may exist.

// Between them, the obstacles rule out every bitting for the key. Unless the verdict is
// none_for_key, they also involve the new keys that had been given bittings at that point.
pub data Stuck { verdict: Verdict, key: Size, obstacles: List<Obstacle> }

// Returns the chart with every bitting filled in, or fails with Stuck.
pub fn allocate(take chart: Chart, search: Search) -> Chart {
  // Unless it says that it gave up, there's no safe way to fill in the chart.
  claim if fails stuck { stuck.verdict is :gave_up or (old chart).has_no_solution() }

  // If it blames one key, then each bitting that can be cut meets one of the obstacles.
  claim if fails stuck {
    stuck.verdict is not :none_for_key
      or rule_out_the_rest(stuck.obstacles, old chart, stuck.key, [])
  }

  // It blames a key that's waiting for a bitting, and never gives up if there's only one.
  claim if fails stuck { (old chart).is_waiting(stuck.key) }
  claim if fails stuck {
    stuck.verdict is not :gave_up or has_several_waiting(old chart)
  }

  // A lost key can only be filed into a lone replacement if that's so of every safe bitting.
  claim if succeeds {
    is_filled_from(result, old chart) and every key, slot in result.slots {
      if (old chart).is_waiting(key) { is_mended(slot, old chart, key) }
    }
  }

  task = Task(chart, search)
  var plan = task.find_plan()
  task.mend_wishes(edit plan)
  task.ensure_shallower_cuts(edit plan)
  plan
}

// A chart to fill in, and what's worked out once for all of the attempts.
type Task {
  chart: Chart,
  search: Search,
  family: Family,
  waiting: List<Size>,  // The keys with no bitting, in the order in which they get one.
  anything: Pattern,    // Every depth, in the seed's order.
  // For each replacement that could have a shallower cut if it were chosen first, the wish for one.
  shallower_cuts: Map<Size, Wish>,
}
  claim are_waiting(@chart, @waiting) and has_every_depth(@anything, @chart)

// Fails with Stuck if some key has no safe bitting, even by itself.
fn Task.new(take chart: Chart, search: Search) -> Task {
  claim if succeeds { result.chart == old chart }
  claim if succeeds {
    every key in 0..result.chart.slots.size {
      if result.chart.is_waiting(key) { result.waiting.has(key) }
    }
  }

  claim if fails stuck {
    stuck.verdict is :none_for_key
      and (old chart).is_waiting(stuck.key)
      and (old chart).has_no_solution()
      and rule_out_the_rest(stuck.obstacles, old chart, stuck.key, [])
  }

  var rng = random.new(search.seed)
  anything = shuffled_depths(chart, edit rng)
  family = Family(chart)
  waiting = family.ranked.filter(key => chart.slots[key].bitting is none)
  var shallower_cuts = Map<Size, Wish>()
  for key in waiting {
    if shallower_cut(chart, key) is some(wish)
        and bitting_that_meets(wish, chart, key, anything) is not none {
      shallower_cuts[key] = wish
    } else if next_pick(chart, key, anything, tried: []) is :blocked(obstacles) {
      proof only_tried_remain(chart, key, obstacles, [])
      fail Stuck { verdict: :none_for_key, key, obstacles }
    }
  }

  Task { chart, search, family, waiting, anything, shallower_cuts }
}

// It ends with the search that it would make with no aims, so they're never a reason to refuse.
fn Task.find_plan(self) -> Chart {
  claim if succeeds { is_filled_from(result, @chart) }
  claim if fails stuck { @waiting.has(stuck.key) }
  claim if fails stuck {
    (stuck.verdict is :none_for_request and @chart.has_no_solution())
      or (stuck.verdict is :gave_up and has_several_waiting(@chart))
  }

  for aim in preferred_aims(@search.is_tight, can_be_shallower: not @shallower_cuts.is_empty()) {
    if @try_layouts(aim) is :planned(plan) { return plan }
  }

  match @try_layouts(:plain) {
    :planned(plan) => plan
    :failed(furthest, anything) => {
      try_every_combination(@chart, @waiting, anything, @search.effort, furthest)
    }
  }
}

// After a failure, the search goes on with the last order of the depths.
type Attempt = planned(Chart) | failed(furthest: DeadEnd?, anything: Pattern)

// One pass over the waiting keys.
data Pass { layout: read Layout, anything: read Pattern, avoids_entangling: Bool }

// Tries each layout, then each again with other orders of the depths, and then all of that again
// without keeping keys from becoming mixtures of the others.
fn Task.try_layouts(self, aim: Aim) -> Attempt {
  claim if result is :planned(plan) { is_filled_from(plan, @chart) }
  claim if result is :failed(_, anything) { has_every_depth(anything, @chart) }

  // The same seed would lead back to the first keys, or to those of an earlier fresh start.
  offset = if aim.starts_afresh(@chart.losses) { @chart.slots.size } else { 0 }
  var rng = random.new(@search.seed +% offset), furthest: DeadEnd? = none
  var anything = shuffled_depths(@chart, edit rng)
  candidates = layouts(@chart.keyway, @family, aim)
  round_cost = candidates.size * @waiting.sum(key => @chart.comparisons_for(key))
  effort = if aim.has_wishes { @search.effort / wishful_share } else { @search.effort }

  // Each key that can be retired alone needs a depth to itself at each of its doors. An entrance
  // that many keys share may then accept every bitting, which leaves none for any other key.
  for avoids_entangling in [true, false] {
    if avoids_entangling and aim.is_tight { continue }
    for round in 1..=max_reshuffles + 1 {
      for layout in candidates {
        var plan = @chart
        dead_end = @follow(Pass { layout, anything, avoids_entangling }, edit plan)
          else return :planned(plan)
        furthest = further(furthest, dead_end)
      }

      // Under a limit on steps, some top masters leave much more room than others.
      if round * round_cost / 1_000_000 >= effort { break }
      anything = shuffled_depths(@chart, edit rng)
    }
  }

  :failed(furthest, anything)
}

// Gives each key in turn its best safe bitting, and never takes one back.
fn Task.follow(self, pass: Pass, edit plan: Chart) -> DeadEnd? {
  proved require are_waiting(plan, @waiting)
  claim is_filled_from(plan, old plan)

  for placed, key in @waiting {
    match @aimed_pick(pass, plan, key) {
      :safe(bitting) => plan.set(key, bitting)
      :blocked(obstacles) => return DeadEnd { placed, obstacles }
    }
  }

  none
}

// Every bitting that can be cut for the key has been tried, or meets one of the obstacles.
spec fn rule_out_the_rest(
  obstacles: [Obstacle],
  chart: Chart,
  key: Size,
  tried: [Bitting],
) -> Bool {
  every cuts: Bitting {
    if chart.keyway.can_cut(cuts) and not tried.has(cuts) {
      any obstacle in obstacles { obstacle.applies(chart, key, cuts) }
    }
  }
}

pub spec fn has_several_waiting(chart: Chart) -> Bool {
  any key in 0..chart.slots.size {
    chart.is_waiting(key)
      and any other in 0..chart.slots.size { other != key and chart.is_waiting(other) }
  }
}

fn shuffled_depths(chart: Chart, edit rng: random.Rng) -> Pattern {
  claim has_every_depth(result, chart)

  var choices = chart.keyway.depths
  for edit depths in choices { rng.shuffle(edit depths) }
  Pattern { choices }
}

type Pick = safe(Bitting) | blocked(List<Obstacle>)

fn next_pick(chart: Chart, key: Size, anything: Pattern, tried: [Bitting]) -> Pick {
  proved require has_every_depth(anything, chart)
  claim if result is :blocked(obstacles) { rule_out_the_rest(obstacles, chart, key, tried) }

  var forbidden = chart.forbidden_for(key)
  spec unsafe = forbidden
  for bitting in tried { forbidden.zones.add(bitting.map(only)) }

  match forbidden.zones.search(chart.keyway, anything, forbidden.zones.count()) {
    :found(bitting) => :safe(bitting)
    :covered(blamed) => {
      obstacles = blamed.filter_map(zone => forbidden.obstacles.get(zone))
      proof blamed_rule_out_the_rest(
        chart, key, anything, tried, unsafe, forbidden.zones, blamed, obstacles,
      )
      :blocked(obstacles)
    }
  }
}

// Returns a safe bitting that's outside the wish's zones, if there is one.
fn bitting_that_meets(wish: Wish, chart: Chart, key: Size, anything: Pattern) -> Bitting? {
  proved require has_every_depth(anything, chart), chart.is_waiting(key)
  claim if result is none { is_never_met(wish, chart, key) }

  var forbidden = chart.forbidden_for(key)
  spec unsafe = forbidden
  wish.add_to(edit forbidden.zones)
  match forbidden.zones.search(chart.keyway, anything, forbidden.zones.count()) {
    :found(bitting) => bitting
    :covered(_) => {
      proof blamed_leave_wish_unmet(chart, key, anything, wish, unsafe, forbidden.zones)
      none
    }
  }
}

// Follows the layout's advice, as far as its aim allows.
fn Task.aimed_pick(self, pass: Pass, plan: Chart, key: Size) -> Pick {
  aim = pass.layout.aim
  advice = pass.layout.advise(plan, @family, key, pass.anything)
  needed = if aim.has_shallower_cuts and @shallower_cuts.get(key) is some(wish) {
    wish
  } else {
    Wish {}
  }

  if not aim.has_wishes {
    return best_pick(plan, key, advice, needed, pass.avoids_entangling)
  }

  wishes = wishes_for(plan, key)
  if best_pick(plan, key, advice, all_of(wishes), pass.avoids_entangling) is :safe(bitting) {
    return :safe(bitting)
  }

  // They can't all be met, so it starts from what's needed, and adds as many as it can.
  least = best_pick(plan, key, advice, needed, pass.avoids_entangling)
  :safe(bitting) = least else return least
  kept = compromise(wishes, plan, key, bitting, pass.anything)
  best_pick(plan, key, advice, kept.wish, pass.avoids_entangling)
}

// For each pattern, it gives up these one at a time: that a new block is empty, that every key can
// be retired alone, and that blocks are kept apart. It never gives up safety, or the wish.
fn best_pick(
  chart: Chart,
  key: Size,
  take advice: Advice,
  wish: Wish,
  avoids_entangling: Bool,
) -> Pick {
  Forbidden { zones, obstacles } = chart.forbidden_for(key)
  var avoided = zones, blamed = List<Size>()
  wish.add_to(edit avoided)

  var counts: List<Size> = [avoided.count()]
  for zone in advice.reserved { avoided.add(zone) }
  counts.push_unique(avoided.count())
  if avoids_entangling { chart.add_entangling(key, edit avoided) }
  counts.push_unique(avoided.count())
  for zone in advice.occupied { avoided.add(zone) }
  counts.push_unique(avoided.count())
  for edit pattern in advice.shortcuts {
    wish.narrow(edit pattern)
    if avoided.search(chart.keyway, pattern, avoided.count()) is :found(bitting) {
      return :safe(bitting)
    }
  }

  for edit pattern in advice.patterns {
    wish.narrow(edit pattern)
    for count in reverse counts {
      match avoided.search(chart.keyway, pattern, count) {
        :found(bitting) => return :safe(bitting)
        :covered(covering) => blamed = covering
      }
    }
  }

  // A wish's zone has no obstacle. A refusal only quotes an attempt that had no aims.
  :blocked(blamed.filter_map(zone => obstacles.get(zone)))
}

// The point at which a search had given the most keys their bittings.
data DeadEnd { placed: Size, obstacles: List<Obstacle> }

fn further(earlier: DeadEnd?, later: DeadEnd) -> DeadEnd {
  if earlier is some(dead_end) and dead_end.placed >= later.placed { dead_end } else { later }
}

fn try_every_combination(
  take chart: Chart,
  waiting: [Size],
  anything: Pattern,
  effort: Size,
  earlier: DeadEnd?,
) -> Chart {
  proved require has_every_depth(anything, chart), are_waiting(chart, waiting)
  claim if succeeds { is_filled_from(result, old chart) }
  claim if fails stuck { waiting.has(stuck.key) }
  claim if fails stuck {
    (stuck.verdict is :none_for_request and (old chart).has_no_solution())
      or (stuck.verdict is :gave_up and has_several_waiting(old chart))
  }

  spec start = chart
  var tried = List.filled(waiting.size, List<Bitting>())
  var placed = 0, comparisons = 0, furthest = earlier
  while placed < waiting.size {
    // The first `placed` keys have the bittings that were last tried for them, and the rest none.
    invariant is_partway(chart, start, waiting, tried, placed)

    // It only moves on from a bitting once no solution can use it with the choices before it.
    invariant skips_no_solution(start, waiting, tried, placed)

    key = waiting[placed]
    comparisons += chart.comparisons_for(key) + tried[placed].size
    match next_pick(chart, key, anything, tried[placed]) {
      :safe(bitting) => {
        chart.set(key, bitting)
        tried[placed].push(bitting)
        placed += 1
      }
      :blocked(obstacles) => {
        proof no_solution_from_here(chart, start, waiting, tried, placed, obstacles)
        dead_end = further(furthest, DeadEnd { placed, obstacles })
        if placed == 0 { fail dead_end.stuck(:none_for_request, waiting) }
        if comparisons / 1_000_000 >= effort { fail dead_end.stuck(:gave_up, waiting) }
        furthest = dead_end
        tried[placed].clear()
        placed -= 1
        chart.set(waiting[placed], none)
      }
    }
  }

  chart
}

fn DeadEnd.stuck(self, verdict: Verdict, waiting: [Size]) -> Stuck {
  Stuck { verdict, key: waiting[@placed], obstacles: @obstacles }
}
