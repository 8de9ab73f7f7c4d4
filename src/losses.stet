// All that the search knows of the keys that went before the new ones. Like a chart, it has keys
// and doors by their numbers.
import ./keyway { Bitting }

// A key that the request retires or replaces, or an earlier one whose name a new key takes.
pub data LostKey {
  bitting: Bitting,
  doors: List<Size> = [],     // Those that it opened until this request.
  heir: Size? = none,         // The key that has its name now.
  is_replaced: Bool = false,  // Whether its heir is its replacement, and not just a new key.
}

pub data Losses {
  keys: List<LostKey> = [],  // Those that are replaced come first, since they matter most.
  is_total: Bool = false,    // Some key is replaced, and none stays in use.
}

// Returns the retired key whose name this key takes.
pub fn Losses.predecessor(self, key: Size) -> read LostKey? {
  @keys.first_where(lost => lost.heir == key)
}

// Returns the bitting of the key that this one replaces, if it's a replacement.
pub fn Losses.replaced_by(self, key: Size) -> Bitting? {
  lost = try @predecessor(key)
  if lost.is_replaced { lost.bitting } else { none }
}
