fn key(name: Name, place: Place, bitting: Bitting) -> (Name, Key) {
  (name, Key { opens: [place], bitting })
}

// Two doors, with a top master and a key for the first of them.
fn pinned_with(more: List<(Name, Key)>, retired: List<RetiredKey> = []) -> KeySystem {
  proved require every entry in more { are_known_places(entry.1.opens, ["f/a", "f/b"]) }

  keyway = Keyway { depths: List.filled(2, [0, 1, 2, 3]), max_step: 2 }
  keys = Map.of_pairs([key("top", "*", [0, 0]), key("a", "f/a", [1, 1])] + more)
  KeySystem.pinned(keyway, ["f/a", "f/b"], keys, retired)
}

test "each cylinder is pinned for its own keys" {
  system = pinned_with([key("b", "f/b", [1, 2])])
  expect system.doors["f/a"] == [[0, 1], [0, 1]] and system.doors["f/b"] == [[0, 1], [0, 2]]
  expect system.doors_opened_by([1, 0]) == ["f/a", "f/b"]
  expect system.doors_opened_by([1, 2]) == ["f/b"]
}

test "a mixture of another door's keys is refused" {
  expect pinned_with([key("b", "f/b", [0, 1])]) fails Unsafe {
    conflicts: [:mixture(:issued("b"), "f/a", ["top", "a"])],
  }
}

test "a retired key that's a mixture of a door's keys is refused" {
  expect pinned_with([], [RetiredKey { name: "lost", bitting: [1, 0] }]) fails Unsafe {
    conflicts: [:mixture(:retired(RetiredKey { name: "lost", .. }), "f/a", _)],
  }
}

test "an issued key has to fit the keyway, and a retired one only its length" {
  expect pinned_with([key("b", "f/b", [0, 3])]) fails Unsafe { conflicts: [:cannot_be_cut("b", _)] }
  expect pinned_with([], [RetiredKey { name: "odd", bitting: [0, 9] }]).retired.size == 1
  expect pinned_with([], [RetiredKey { name: "short", bitting: [3] }]) fails Unsafe {
    conflicts: [:wrong_length(_)],
  }
}

test "two keys can't share a bitting, even for the same door" {
  expect pinned_with([key("twin", "f/a", [1, 1])]) fails Unsafe {
    conflicts: [:same_bitting("a", "twin")],
  }
}

test "a door's share counts the mixtures of its keys" {
  // Of the 16 bittings, 03 and 30 are beyond the limit.
  system = pinned_with([])
  expect system.share_of("f/a")?.percent() == 100 * 4 / 14
  expect system.share_of("f/b")?.percent() == 100 * 1 / 14
  expect system.share_of("f") is none
}
