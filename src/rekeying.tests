import ./helpers { empty, rekeyed }
import ./keyway { Bitting, Depth, Keyway }
import ./request_text { parse }

fn on_two_positions(depths: Str, max_step: Size, request: Str) -> KeySystem {
  helpers.after(empty(2, depths, max_step), request)
}

fn Rekeying.cuts(self, name: Str) -> Bitting { @system.keys[name].bitting }

fn three_keys() -> KeySystem {
  on_two_positions("1-4", 3, """
    door a b
    key ann cut 11 opens a
    key bob cut 12 opens a b
    key cy cut 21 opens a
    """)
}

test "the key with the fewest doors is replaced too, with a shallower cut" (seed: Int) {
  before = three_keys()
  after = rekeyed(before, "retire ann", seed)
  expect after.extra == ["cy"] and after.is_cheapest and after.cuts("cy") is [1, 3 | 4]
  expect after.cuts("bob") == [1, 2] and after.system.doors["b"] == before.doors["b"]
  expect rekeyed(before, "past old 12", seed) is Rekeying { extra: ["bob"], is_cheapest: true, .. }
  expect rekeyed(before, "retire cy", seed)
    == Rekeying { system: apply(before, parse("retire cy"), Search { seed }) }
}

test "a key that's kept isn't replaced" (seed: Int) {
  after = rekeyed(three_keys(), "retire ann\nkeep cy", seed)
  expect after.extra == ["bob"] and after.is_cheapest and after.cuts("bob") is [3 | 4, 1]
  expect rekeyed(three_keys(), "retire ann\nkeep bob cy", seed) fails :no_rekeying(_, true)
}

test "a key that the request adds isn't replaced, even if it takes an old key's name" (seed: Int) {
  request = "retire ann cy\nkey cy cut 31 opens a"
  expect rekeyed(three_keys(), request, seed) is Rekeying { extra: ["bob"], is_cheapest: true, .. }
}

test "doors count before keys" (seed: Int) {
  before = on_two_positions("1-6", 5, """
    door lobby f1 f2 f3 f4
    key top cut 12 opens *
    key ann cut 11 opens lobby
    key bob cut 21 opens lobby
    key cy cut 31 opens lobby
    """)

  expect rekeyed(before, "replace ann", seed)
    is Rekeying { extra: ["bob", "cy"], is_cheapest: true, .. }
  expect rekeyed(before, "replace ann\nkeep bob", seed)
    is Rekeying { extra: ["top"], is_cheapest: true, .. }
}

test "the doors that count are those after the request" (seed: Int) {
  request = "retire ann\ndoor c d\ngrant cy c d"
  expect rekeyed(three_keys(), request, seed) is Rekeying { extra: ["bob"], is_cheapest: true, .. }
}

test "locking out an extra key may take another" (seed: Int) {
  before = on_two_positions("1-6", 5, """
    door a b
    key ann cut 11 opens a
    key bob cut 12 opens a
    key cy cut 21 opens a b
    key di cut 23 opens b
    key ed cut 31 opens b
    """)

  expect rekeyed(before, "retire ann\nkeep bob ed", seed)
    is Rekeying { extra: ["cy", "di"], is_cheapest: true, .. }
  expect rekeyed(before, "retire ann\nkeep bob di ed", seed) fails :no_rekeying(_, true)
}

fn crowded() -> KeySystem {
  on_two_positions("1-3", 1, """
    door a b
    key ann cut 12 opens a
    key cy cut 32 opens a
    key bob cut 11 opens a b
    past p 21
    past q 33
    """)
}

test "a cheaper key is passed over if no bitting remains for it" (seed: Int) {
  after = rekeyed(crowded(), "retire ann", seed)
  expect after.extra == ["bob"] and after.is_cheapest and after.cuts("bob") == [2, 2]
}

test "a key may be replaced just to free a bitting for another" (seed: Int) {
  before = on_two_positions("1-3", 2, """
    door a b c
    key ann cut 31 opens c
    key bob cut 12 opens b
    key top cut 23 opens *
    past p 32
    past q 11
    """)

  expect apply(before, parse("replace top"), Search { seed }) fails :no_bitting(
    "top",
    :none_for_key,
    _,
  )
  expect rekeyed(before, "replace top\nkeep bob", seed)
    is Rekeying { extra: ["ann"], is_cheapest: true, .. }
  expect rekeyed(before, "past copy 23\nkeep bob", seed)
    is Rekeying { extra: ["ann", "top"], is_cheapest: true, .. }
}

test "a key that gets a grant may be the extra one" (seed: Int) {
  before = on_two_positions("1-4", 3, """
    door a b c d e
    key ann cut 11 opens a
    key bob cut 22 opens b
    key cy cut 12 opens c d e
    """)

  after = rekeyed(before, "grant ann b", seed)
  expect after.extra == ["bob"] and after.is_cheapest and after.cuts("ann") == [1, 1]

  kept = rekeyed(before, "grant ann b\nkeep bob", seed)
  expect kept.extra == ["ann"] and kept.is_cheapest
  expect kept.system.doors_opened_by(kept.cuts("ann")) == ["a", "b"]
  expect rekeyed(before, "grant ann b\nkeep ann bob", seed) fails :no_rekeying(_, true)
}

test "with no effort, it tries one choice, and doesn't claim to have ruled out the others" {
  search = Search { seed: 1, effort: 0 }
  expect rekey(three_keys(), parse("retire ann"), search)
    is Rekeying { extra: ["cy"], is_cheapest: false, .. }
  expect rekey(crowded(), parse("retire ann"), search) fails :no_rekeying(_, false)
}

test "with no effort, a replacement with no bitting still gets the likeliest extra key" {
  before = on_two_positions("1-3", 2, """
    door a b c
    key top cut 11 opens *
    key ann cut 13 opens a
    key bob cut 31 opens b
    key cy cut 12 opens c
    past old 32
    """)

  search = Search { seed: 1, effort: 0 }
  expect rekey(before, parse("replace top\nkeep ann bob"), search)
    is Rekeying { extra: ["cy"], is_cheapest: true, .. }
  expect rekey(before, parse("replace top\nkeep cy"), search) fails :no_bitting_freed(
    "top",
    :none_for_key,
    _,
    false,
  )
}

test "the top master of 24 flats on a two-step system can always be replaced" {
  depths = List.filled_by(6, at => List.filled_by(5, step => Depth(2 * step + at % 2)))
  var plan = "door lobby\nkey top opens *\n", rekeyings = 0
  for n in 0..24 { plan.add("door flat/{n}\nkey t{n} opens flat/{n} lobby\n") }
  for seed in 1..=50 {
    before = apply(KeySystem(Keyway { depths, max_step: 7 }), parse(plan), Search { seed })
    after = rekeyed(before, "replace top", seed)
    expect after.system.doors_opened_by(before.keys["top"].bitting).is_empty()
    if not after.extra.is_empty() { rekeyings += 1 }
  }

  expect rekeyings > 0
}
