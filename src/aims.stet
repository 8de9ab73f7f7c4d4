// What a plan should be, apart from safe, and the order in which the search gives that up.
import ./losses { Losses }

// With `has_wishes`, each key meets as many of its wishes as it can. With `has_shallower_cuts`, a
// layout fails unless each replacement that could have a shallower cut gets one.
pub table Aim     | is_tight: Bool | has_wishes: Bool | has_shallower_cuts: Bool {
  tight_wishful   | true           | true             | true
  tight_shallower | true           | false            | true
  wishful         | false          | true             | true
  shallower       | false          | false            | true
  tight           | true           | false            | false
  plain           | false          | false            | false
}

// The aims to try, in order, before the search settles for a plain plan. Early keys' wishes may
// leave no room for later keys, so those are given up first, then tightness, and the shallower cuts
// last.
pub table preferred_aims(is_tight: Bool, can_be_shallower: Bool) -> List<Aim> {
  true  | true  => [:tight_wishful, :tight_shallower, :wishful, :shallower, :tight]
  true  | false => [:tight_wishful, :tight, :wishful]
  false | true  => [:wishful, :shallower]
  false | false => [:wishful]
}

// Says whether the new keys should be unlike the old ones. Otherwise they fit in with those.
pub fn Aim.starts_afresh(self, losses: Losses) -> Bool { @has_wishes and losses.is_total }
