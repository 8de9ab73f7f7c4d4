// Improves a finished plan, a key at a time.
//
// A shallower cut is a wish like any other, and the layouts and `mend_wishes` already try for it.
// But it's the only one that `allocate` makes a claim about. That proof rests on
// `ensure_shallower_cuts` alone, which therefore has to come last.
part of allocator

// Chooses again for each key that misses a wish, now that all the others have their bittings.
fn Task.mend_wishes(self, edit plan: Chart) {
  proved require is_filled_from(plan, @chart)
  claim is_filled_from(plan, @chart)

  for key in @waiting {
    var chosen = plan.slots[key].bitting else panic("the search left a key out")
    plan.set(key, none)
    wishes = wishes_for(plan, key)
    if not wishes.all(wish => wish.is_met_by(chosen)) {
      chosen = compromise(wishes, plan, key, chosen, @anything).bitting
    }

    plan.set(key, chosen)
  }
}

// Gives a shallower cut to each replacement that still has none, if the other keys leave it one.
fn Task.ensure_shallower_cuts(self, edit plan: Chart) {
  proved require is_filled_from(plan, @chart)
  claim is_filled_from(plan, @chart)
  claim every key in @waiting { is_mended(plan.slots[key], @chart, key) }

  loop {
    var has_changed = false
    for done, key in @waiting {
      invariant has_changed
        or every each in @waiting[..done] { is_mended(plan.slots[each], @chart, each) }

      wish = shallower_cut(@chart, key) else continue
      chosen = copy plan.slots[key].bitting else panic("the search left a key out")
      if wish.is_met_by(chosen) { continue }
      plan.set(key, none)
      better = bitting_that_meets(wish, plan, key, @anything)
      proof was_always_fileable(plan, @chart, key, wish)
      plan.set(key, better else chosen)
      if better is not none { has_changed = true }
    }

    // A bitting that was given up may have been in an earlier key's way.
    if not has_changed { return }
  }
}
