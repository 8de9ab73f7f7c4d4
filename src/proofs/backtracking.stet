// Why a search that runs out of choices hasn't missed a solution.
part of allocator

spec fn has_every_depth(pattern: Pattern, chart: Chart) -> Bool {
  pattern.overlap is none
    and pattern.choices.size == chart.keyway.depths.size
    and every at, depths in chart.keyway.depths {
      every depth in depths { pattern.choices[at].has(depth) }
    }
}

spec fn are_waiting(chart: Chart, keys: [Size]) -> Bool {
  keys.all_distinct(key => key) and every key in keys { chart.is_waiting(key) }
}

proof fn blamed_rule_out_the_rest(
  chart: Chart,
  key: Size,
  anything: Pattern,
  tried: [Bitting],
  unsafe: Forbidden,
  all: Zones,
  blamed: [Size],
  obstacles: [Obstacle],
) {
  require has_every_depth(anything, chart), unsafe.is_true(chart, key)
  require all.rows == unsafe.zones.rows + tried.map(cuts => cuts.map(only))
  require every index in blamed {
    index >= unsafe.obstacles.size or obstacles.has(unsafe.obstacles[index])
  }

  require every cuts: Bitting {
    if anything.allows(chart.keyway, cuts) {
      any index in blamed { index < all.rows.size and is_within(cuts, all.rows[index]) }
    }
  }

  claim rule_out_the_rest(obstacles, chart, key, tried)
}

proof fn solution_meets_no_obstacle(chart: Chart, key: Size, plan: [Bitting], obstacle: Obstacle) {
  require chart.is_waiting(key), plan.size == chart.slots.size, chart.is_solved_by(plan)
  claim not obstacle.applies(chart, key, plan[key])

  if obstacle.applies(chart, key, plan[key]) {
    if obstacle is :admits(other, door) { prove would_turn(plan[other], door, chart.slots, plan) }
  }
}

proof fn only_tried_remain(chart: Chart, key: Size, obstacles: [Obstacle], tried: [Bitting]) {
  require chart.is_waiting(key), rule_out_the_rest(obstacles, chart, key, tried)
  claim every plan: List<Bitting> {
    if chart.is_solved_by(plan) { key < plan.size and tried.has(plan[key]) }
  }

  prove every plan: List<Bitting> {
    if chart.is_solved_by(plan) { key < plan.size and tried.has(plan[key]) }
  } by {
    prove every obstacle in obstacles { not obstacle.applies(chart, key, plan[key]) } by {
      solution_meets_no_obstacle(chart, key, plan, obstacle)
    }
  }
}

// `chart` is `start`, except that the first `placed` keys have the bittings that they tried last.
spec fn is_partway(
  chart: Chart,
  start: Chart,
  waiting: [Size],
  tried: [List<Bitting>],
  placed: Int,
) -> Bool {
  chart.keyway == start.keyway
    and chart.keys_of_door.size == start.keys_of_door.size
    and chart.slots.size == start.slots.size
    and tried.size == waiting.size
    and 0 <= placed <= waiting.size
    and every key, slot in chart.slots {
      slot.doors == start.slots[key].doors
        and (slot.bitting == start.slots[key].bitting or any level in 0..placed {
          waiting[level] == key and slot.bitting == tried[level].last()
        })
    }
}

// The plan gives each of the first `count` keys the bitting that it tried last.
spec fn agrees(plan: [Bitting], waiting: [Size], tried: [List<Bitting>], count: Int) -> Bool {
  every level, key in waiting {
    if level < count {
      level < tried.size and key < plan.size and tried[level].last() == plan[key]
    }
  }
}

// The search has moved on from a bitting that the plan uses, given the same choices before it.
spec fn is_skipped(plan: [Bitting], waiting: [Size], tried: [List<Bitting>], placed: Int) -> Bool {
  any level, key in waiting {
    level < tried.size
      and key < plan.size
      and agrees(plan, waiting, tried, level)
      and tried[level].has(plan[key])
      and (level >= placed or tried[level].last() != plan[key])
  }
}

spec fn skips_no_solution(
  start: Chart,
  waiting: [Size],
  tried: [List<Bitting>],
  placed: Int,
) -> Bool {
  (every level, bittings in tried { level <= placed or bittings.is_empty() })
    and every plan: List<Bitting> {
      if start.is_solved_by(plan) { not is_skipped(plan, waiting, tried, placed) }
    }
}

proof fn no_solution_from_here(
  chart: Chart,
  start: Chart,
  waiting: [Size],
  tried: [List<Bitting>],
  placed: Size,
  obstacles: [Obstacle],
) {
  require is_partway(chart, start, waiting, tried, placed), placed < waiting.size
  require are_waiting(start, waiting), skips_no_solution(start, waiting, tried, placed)
  require rule_out_the_rest(obstacles, chart, waiting[placed], tried[placed])
  claim every plan: List<Bitting> {
    if start.is_solved_by(plan) { not agrees(plan, waiting, tried, placed) }
  }

  only_tried_remain(chart, waiting[placed], obstacles, tried[placed])
  prove every plan: List<Bitting> {
    if start.is_solved_by(plan) and agrees(plan, waiting, tried, placed) {
      is_skipped(plan, waiting, tried, placed)
    }
  } by {
    still_solves(chart, start, plan)
  }
}

proof fn still_solves(chart: Chart, start: Chart, plan: [Bitting]) {
  require chart.keyway == start.keyway, chart.keys_of_door.size == start.keys_of_door.size
  require chart.slots.size == start.slots.size, plan.size == start.slots.size
  require start.is_solved_by(plan)
  require every key, slot in chart.slots {
    slot.doors == start.slots[key].doors and (slot.bitting is none or slot.bitting == plan[key])
  }

  claim chart.is_solved_by(plan)
}
