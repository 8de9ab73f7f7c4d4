// Why a lone replacement is only left fileable if every safe bitting for it is.
part of allocator

// However the chart is solved, `lost` could be filed into this key.
pub spec fn is_always_fileable(chart: Chart, key: Size, lost: [Depth]) -> Bool {
  opaque
  every plan: List<Bitting> {
    if chart.is_solved_by(plan) { key < plan.size and is_fileable(lost, plan[key]) }
  }
}

// If the slot's lost key could be filed into it, and it was the only one waiting, there was no
// choice.
pub spec fn is_mended(slot: Slot, start: Chart, key: Size) -> Bool {
  if start.losses.replaced_by(key) is some(lost)
      and slot.bitting is some(cuts)
      and is_fileable(lost, cuts) {
    has_several_waiting(start) or is_always_fileable(start, key, lost)
  }
}

// However the chart is solved, this key misses the wish.
spec fn is_never_met(wish: Wish, chart: Chart, key: Size) -> Bool {
  opaque
  every plan: List<Bitting> {
    if chart.is_solved_by(plan) { key < plan.size and wish.excludes(plan[key]) }
  }
}

proof fn blamed_leave_wish_unmet(
  chart: Chart,
  key: Size,
  anything: Pattern,
  wish: Wish,
  unsafe: Forbidden,
  all: Zones,
) {
  require has_every_depth(anything, chart), unsafe.is_true(chart, key), chart.is_waiting(key)
  require all.rows == unsafe.zones.rows + wish.zones
  require every cuts: Bitting {
    if anything.allows(chart.keyway, cuts) {
      any index in 0..all.rows.size { is_within(cuts, all.rows[index]) }
    }
  }

  claim is_never_met(wish, chart, key)

  prove every plan: List<Bitting> {
    if chart.is_solved_by(plan) { key < plan.size and wish.excludes(plan[key]) }
  } by {
    prove every index, obstacle in unsafe.obstacles {
      not is_within(plan[key], unsafe.zones.rows[index])
    } by {
      solution_meets_no_obstacle(chart, key, plan, obstacle)
    }
  }
}

// With its only new bitting taken back, a chart is as it was at the start.
proof fn was_always_fileable(chart: Chart, start: Chart, key: Size, wish: Wish) {
  require is_filled_from(chart, start), start.is_waiting(key), chart.is_waiting(key)
  claim if start.losses.replaced_by(key) is some(lost)
      and (every cuts: Bitting { wish.excludes(cuts) == is_fileable(lost, cuts) })
      and is_never_met(wish, chart, key)
      and not has_several_waiting(start) {
    is_always_fileable(start, key, lost)
  }
}
