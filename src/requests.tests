import ./keyway { Keyway }

const search = Search { seed: 7 }

fn new_key(name: Name, place: Place, bitting: Bitting? = none) -> NewKey {
  NewKey { name, opens: [place], bitting }
}

// A textbook system. Its floor master is a mixture of the top master and either key below it.
fn textbook() -> KeySystem {
  keyway = Keyway { depths: List.filled(3, [0, 1, 2, 3]), max_step: 3 }
  keys = [
    new_key("top", "*", [0, 0, 0]),
    new_key("floor", "f", [1, 0, 0]),
    new_key("a", "f/a", [1, 1, 1]),
    new_key("b", "f/b", [1, 1, 2]),
  ]

  apply(KeySystem(keyway), Request { doors: ["f/a", "f/b", "hall"], keys }, search)
}

// Returns the textbook system after a request.
fn changed(request: Request) -> KeySystem { apply(textbook(), request, search) }

fn KeySystem.opened_by(self, name: Name) -> List<Place> { @doors_opened_by(@keys[name].bitting) }

test "a later door opens to the masters above it, and to its own key" {
  system = changed(Request { doors: ["f/c"], keys: [new_key("c", "f/c")] })
  expect system.opened_by("floor") == ["f/a", "f/b", "f/c"] and system.opened_by("c") == ["f/c"]
  expect system.doors["f/a"] == textbook().doors["f/a"]
}

test "a replacement opens the lost key's doors, and the lost key opens none" {
  name: Name = each("a", "top")
  system = changed(Request { replace: [name] })
  expect system.opened_by(name) == textbook().opened_by(name)
  expect system.doors_opened_by(textbook().keys[name].bitting).is_empty()
}

test "a master that's a mixture can be replaced only with the keys that make it" {
  expect changed(Request { replace: ["floor"] }) fails :conflicts([
    :mixture(:retired(_), "f/a", ["top", "a"]),
    :mixture(_, "f/b", _),
  ])
  expect changed(Request { replace: ["floor", "a", "b"] }).doors_opened_by([1, 0, 0]).is_empty()
}

test "a grant opens one more door, unless that lets another key in" {
  grant_a = Grant { key: "a", place: "hall" }
  expect changed(Request { grants: [Grant { key: "floor", place: "hall" }] }).opened_by("floor")
    == ["f/a", "f/b", "hall"]
  expect changed(Request { grants: [grant_a] }) fails :conflicts([
    :mixture(:issued("floor"), "hall", ["top", "a"]),
  ])
}

test "a retired key's name can be used again, for other doors" {
  system = changed(Request { retire: ["a"], keys: [new_key("a", "hall")] })
  expect system.opened_by("a") == ["hall"] and system.doors_opened_by([1, 1, 1]).is_empty()
}

test "past keys use up bittings, and are named when none is left" {
  empty = KeySystem(Keyway { depths: [[0, 1]], max_step: 1 })
  past = RetiredKey { name: "past", bitting: [0] }
  system =
    apply(empty, Request { doors: ["d"], keys: [new_key("k", "d")], past_keys: [past] }, search)
  expect system.keys["k"].bitting == [1]

  lost = RetiredKey { name: "k", bitting: [1] }
  blockers: List<Blocker> = [:admits(:retired(past), "d"), :admits(:retired(lost), "d")]
  expect apply(system, Request { replace: ["k"] }, search) fails Refusal.no_bitting(
    "k",
    :none_for_key,
    blockers,
  )
}

test "mistakes in a request are refused" {
  expect changed(Request { doors: ["hall"] }) fails :mistake(:door_exists("hall"))
  expect changed(Request { doors: ["x", "x"] }) fails :mistake(:door_exists("x"))
  expect changed(Request { doors: ["f"] }) fails :mistake(:door_is_group("f"))
  expect changed(Request { doors: ["*"] }) fails :mistake(:door_is_group("*"))
  expect changed(Request { doors: ["hall/safe"] }) fails :mistake(:door_is_group("hall"))
  expect changed(Request { keys: [new_key("a", "hall")] }) fails :mistake(:key_exists("a"))
  expect changed(Request { replace: ["a"], keys: [new_key("a", "f")] }) fails :mistake(
    :key_exists("a")
  )
  expect changed(Request { keys: [new_key("x", "g")] }) fails :mistake(:unknown_place("x", "g"))
  expect changed(Request { keys: [NewKey { name: "x", opens: [] }] }) fails :mistake(
    :opens_nothing("x")
  )
  expect changed(Request { replace: ["x"] }) fails :mistake(:unknown_key("x"))
  expect changed(Request { retire: ["a"], replace: ["a"] }) fails :mistake(:withdrawn_twice("a"))
  expect changed(Request {
    retire: ["a"],
    grants: [Grant { key: "a", place: "f" }],
  }) fails :mistake(:unknown_key("a"))

  expect changed(Request { grants: [Grant { key: "a", place: "g" }] }) fails :mistake(
    :unknown_place("a", "g")
  )
}

test "only a key that was in use, and stays in use, can be kept" {
  expect changed(Request { keep: ["a", "a"], replace: ["b"] })
    == changed(Request { replace: ["b"] })
  expect changed(Request { keep: ["a", "x"] }) fails :mistake(:unknown_key("x"))
  added = Request { keep: ["x"], keys: [new_key("x", "hall")] }
  expect changed(added) fails :mistake(:unknown_key("x"))

  withdrawing = each(
    Request { retire: ["a"] },
    Request { replace: ["a"] },
    Request { retire: ["a"], keys: [new_key("a", "hall")] },
  )

  expect changed(Request { ..withdrawing, keep: ["a"] }) fails :mistake(:kept_and_withdrawn("a"))
}
