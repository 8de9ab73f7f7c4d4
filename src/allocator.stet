// Chooses bittings for the keys in a chart that have none.
import random
import ./chart { Chart, Obstacle }
import ./keyway { Bitting }
import ./zones { Pattern, only }

pub const default_effort = 100

pub data Search {
  // The same seed gives the same bittings, so two real buildings mustn't share one.
  seed: Int,
  // How long to keep taking choices back, in millions of comparisons.
  effort: Size = default_effort,
}

pub type Verdict =
  | none_for_key      // The key has no safe bitting, even if it's the only new one.
  | none_for_request  // Each new key has one, but no combination of them is safe.
  | gave_up           // The effort ran out, so a safe combination may exist.

// Between them, the obstacles rule out every bitting for the key. Unless the verdict is
// none_for_key, they also involve the new keys that had been given bittings at that point.
pub data Stuck { verdict: Verdict, key: Size, obstacles: List<Obstacle> }

// Returns the chart with every bitting filled in, or fails with Stuck.
pub fn allocate(take chart: Chart, search: Search) -> Chart {
  anything = shuffled_depths(chart, search.seed)
  waiting = keys_without_bittings(chart)
  for key in waiting {
    if next_choice(chart, key, anything, tried: []) is :blocked(obstacles) {
      fail Stuck { verdict: :none_for_key, key, obstacles }
    }
  }

  try_every_combination(chart, waiting, anything, search.effort)
}

fn shuffled_depths(chart: Chart, seed: Int) -> Pattern {
  var rng = random.new(seed), choices = chart.keyway.depths
  for edit depths in choices { rng.shuffle(edit depths) }
  Pattern { choices }
}

// Masters come first, since they're the hardest to fit in later.
fn keys_without_bittings(chart: Chart) -> List<Size> {
  var keys = List<Size>()
  for key, slot in chart.slots {
    if slot.bitting is none { keys.push(key) }
  }

  keys.sorted_by(key => -chart.slots[key].doors.size)
}

type Choice = safe(Bitting) | blocked(List<Obstacle>)

fn next_choice(chart: Chart, key: Size, anything: Pattern, tried: [Bitting]) -> Choice {
  var forbidden = chart.forbidden_for(key)
  for bitting in tried { forbidden.zones.add(bitting.map(only)) }
  match forbidden.zones.search(chart.keyway, anything, forbidden.zones.count()) {
    :found(bitting) => :safe(bitting)
    :covered(blamed) => :blocked(blamed.filter_map(zone => forbidden.obstacles.get(zone)))
  }
}

// The point at which a search had given the most keys their bittings.
data DeadEnd { placed: Size, obstacles: List<Obstacle> }

fn try_every_combination(
  take chart: Chart,
  waiting: [Size],
  anything: Pattern,
  effort: Size,
) -> Chart {
  var tried = List.filled(waiting.size, List<Bitting>())
  var placed = 0, comparisons = 0, furthest: DeadEnd? = none
  while placed < waiting.size {
    key = waiting[placed]
    comparisons += chart.comparisons_for(key) + tried[placed].size
    match next_choice(chart, key, anything, tried[placed]) {
      :safe(bitting) => {
        chart.set(key, bitting)
        tried[placed].push(bitting)
        placed += 1
      }
      :blocked(obstacles) => {
        dead_end = if furthest is some(earlier) and earlier.placed >= placed {
          earlier
        } else {
          DeadEnd { placed, obstacles }
        }

        if placed == 0 { fail dead_end.stuck(:none_for_request, waiting) }
        if comparisons / 1_000_000 >= effort { fail dead_end.stuck(:gave_up, waiting) }
        furthest = dead_end
        tried[placed].clear()
        placed -= 1
        chart.set(waiting[placed], none)
      }
    }
  }

  chart
}

fn DeadEnd.stuck(self, verdict: Verdict, waiting: [Size]) -> Stuck {
  Stuck { verdict, key: waiting[@placed], obstacles: @obstacles }
}
