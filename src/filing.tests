// Tries what's printed, and which bittings are chosen, when a key could be filed or guessed.
import ./allocator { Search }
import ./helpers { after, empty, example, hierarchy, plan, plan_tightly, printed, rekeyed }
import ./keyway { Keyway }
import ./report
import ./requests { NewKey, Request }

fn planned(positions: Size, request: Str, seed: Int = 1) -> KeySystem {
  after(empty(positions, "0-9", 7), request, seed)
}

fn warnings(text: Str) -> List<Text> {
  text.lines().filter_map(line => line.strip_prefix("warning: ")).map(line => line + "")
}

fn deep_top() -> KeySystem {
  planned(6, """
    door east/101 east/102 west/201
    key top cut 997898 opens *
    key em cut 421498 opens east
    key ann cut 421206 opens east/101
    """)
}

// Filing a lost key into its replacement.

test "a replacement gets a shallower cut, whatever the seed" (seed: Int) {
  system = after(empty(2, "1-3", 2), "door a\nkey ann cut 12 opens a")
  expect after(system, "replace ann", seed).keys["ann"].bitting[1] == 1
}

test "a shallower cut comes before tightness" (seed: Int) {
  // 23 and 32 would add no depth to the cylinder, but 11 could be filed into either.
  keys = "key x cut 22 opens a\nkey y cut 33 opens a\nkey ann cut 11 opens a"
  system = after(empty(2, "0-3", 3), "door a\n{keys}")
  replaced = requests.apply(system, Request { replace: ["ann"] }, Search { seed, is_tight: true })
  expect replaced.keys["ann"].bitting.has(0)
}

test "a shallower cut comes before retiring alone" (seed: Int) {
  // The only shallower cut is a 0 in front, and each key that has it is a mixture of those that
  // stay.
  uneven = KeySystem(Keyway { depths: [[0, 1, 2, 3], [0, 1, 2]], max_step: 3 })
  keys = "key x cut 01 opens a\nkey y cut 22 opens a\nkey ann cut 10 opens a"
  replaced = after(after(uneven, "door a\n{keys}"), "replace ann\npast past 00", seed)
  expect replaced.keys["ann"].bitting == [0, 2] and replaced.entangled_keys().has("ann")
}

test "another new key leaves a replacement the last shallower cut" (seed: Int) {
  system = after(empty(1, "0-3", 3), "door a b\nkey ann cut 1 opens a")
  expect after(system, "replace ann\nkey top opens *", seed).keys["ann"].bitting == [0]
}

test "when only one of two replacements can have a shallower cut, one does" (seed: Int) {
  system = after(empty(1, "0-5", 5), "door a b\nkey ann cut 1 opens a\nkey bob cut 2 opens b")
  expect after(system, "replace ann bob", seed).keys.any((_, key) => key.bitting == [0])
}

test "when a whole building is rekeyed, no lost key can be filed into its replacement" {
  seed = each(0..5)
  before = plan(empty(6, "0-9", 7), hierarchy([2, 3, 6]), seed)
  next = plan(before, Request { replace: before.keys.keys() }, seed)
  for name, key in next.keys {
    expect not can_be_filed(before.keys[name].bitting, into: key.bitting)
  }
}

test "an extra key that could be filed into its replacement is warned of" {
  keys = "key ann cut 12 opens a\nkey cy cut 32 opens a\nkey bob cut 11 opens a b"
  first = after(empty(2, "1-3", 1), "door a b\n{keys}\npast p 21\npast q 33")
  expect report.applied(first, rekeyed(first, "retire ann"), replaced: []) == """
    retired ann 12
    retired bob 11
    key bob cut 22 opens a b
    door a accepts 2,3 2
    door b accepts 2 2
    note: bob is replaced too
    warning: a accepts 28% of the keys that can be cut
    warning: b accepts 14% of the keys that can be cut
    warning: retired bob could be filed into its replacement
    warning: retired ann could be filed to open a
    warning: retired bob could be filed to open a and 1 more

    """
}

// Filing a lost key to open its old doors.

test "a lost key that could be filed to open its old doors is warned of" {
  expect warnings(printed(deep_top(), "retire em"))
    == ["retired em could be filed to open east/101 and 1 more"]
  expect warnings(printed(deep_top(), "replace ann"))
    == ["retired ann could be filed to open east/101"]
}

test "a new key may be what lets a retired one be filed to open its door" {
  system = planned(4, """
    door east/101 east/102
    key top cut 1111 opens *
    key em cut 2211 opens east
    key ann cut 2233 opens east/101
    """)

  expect warnings(printed(system, "retire ann")).is_empty()
  expect printed(system, "retire ann\nkey ann cut 2954 opens east/101") == """
    retired ann 2233
    key ann cut 2954 opens east/101
    door east/101 accepts 1,2 1,2,9 1,5 1,4
    warning: retired ann could be filed to open east/101

    """
}

test "a replacement is shallower where the door's other keys are too" {
  system = planned(4, "door a b\nkey top cut 1888 opens *\nkey ann cut 2233 opens a")
  for seed in 1..=50 {
    expect after(system, "replace ann", seed).keys["ann"].bitting[0] <= 1
    expect not printed(system, "replace ann", seed).contains("retired ann could")
  }
}

test "only a key that was in use is warned of, once, and only for the doors that it opened" {
  system = planned(2, "door a b\nkey top cut 99 opens *\nkey ann cut 11 opens a")
  request = "door c\npast ann 11\npast old 00\nretire ann\nkey ann cut 22 opens *"
  expect warnings(printed(system, request)) == ["retired ann could be filed to open a"]
}

test "several replacements shut out all of their lost keys" {
  for seed in 1..=200 {
    system = planned(6, example, seed)
    expect not printed(system, "replace top east-master ann bob", seed).contains("to open")
  }
}

test "a new key doesn't let in a key that's retired with it" (seed: Int) {
  system = planned(4, "door a b\nkey top cut 1888 opens *\nkey ann cut 2233 opens a")
  request = each("retire ann\nkey cy opens a", "replace ann\nkey cy opens a b")
  expect not printed(system, request, seed).contains("to open")
}

test "a replacement shuts out its own lost key before one that's only retired" (seed: Int) {
  // Only the past key is shallower than both.
  system = after(empty(2, "0-3", 3), "door a\nkey bob cut 01 opens a\nkey ann cut 10 opens a")
  expect warnings(printed(system, "retire bob\nreplace ann\npast both 00", seed))
    == ["retired bob could be filed to open a"]
}

// Filing a key into one of its masters.

test "show warns of each key that could be filed into a master, and names the first" {
  expect report.whole(deep_top()).ends_with("""
    warning: em could be filed into top
    warning: ann could be filed into top

    """)
}

fn is_fileable_into_a_master(system: KeySystem) -> Bool {
  opened = system.keys.map((_, key) => (key.bitting, system.doors_opened_by(key.bitting)))
  opened.any(((cuts, doors)) => opened.any(((master, more)) => {
    more.size > doors.size
      and doors.all(door => more.has(door))
      and every at, cut in cuts { cut <= master[at] }
  }))
}

test "no key of the example can be filed into a master, and its top master is hard to guess" {
  var tops = Set<Bitting>()
  for seed in 1..=200 {
    system = planned(6, example, seed)
    expect not is_fileable_into_a_master(system)
    tops.add(system.keys["top"].bitting)
  }

  expect tops.size >= 190
}

test "apply warns of a key when it lists that key or a master that it could be filed into" {
  ann = "ann could be filed into top"
  expect warnings(printed(deep_top(), "grant ann east/101 west")) == [ann]
  expect warnings(printed(deep_top(), "grant em east/101")) == ["em could be filed into top", ann]
  expect warnings(printed(deep_top(), "door west/202\nkey cy cut 007000 opens west/201"))
    == ["cy could be filed into top"]
  expect warnings(printed(deep_top(), "door west/202")).is_empty()
}

test "a key for the same doors is no master, until a new door makes it one" {
  system = planned(2, "door east/1\nkey top cut 99 opens *\nkey em cut 11 opens east")
  expect warnings(report.whole(system)).is_empty()
  expect warnings(printed(system, "door east/2")).is_empty()
  expect warnings(printed(system, "door west/1")) == ["em could be filed into top"]
}

test "a new key is deeper somewhere than each master that allows it" (seed: Int) {
  expect warnings(printed(deep_top(), "key cy opens east/102", seed)).is_empty()

  // Any key can be filed into this top master.
  system = planned(3, "door a/1 a/2 b\nkey top cut 999 opens *\nkey em cut 888 opens a")
  expect after(system, "key cy opens a/1", seed).keys["cy"].bitting.has(9)
}

test "a new master is shallower somewhere than each key below it that allows it" (seed: Int) {
  system = planned(3, "door a b\nkey ann cut 000 opens a\nkey bob cut 111 opens b")
  expect warnings(printed(system, "key top opens *", seed)) == ["ann could be filed into top"]
}

test "a replacement shuts out its lost key, even if it can then be filed into a master" (
  seed: Int,
) {
  system = after(empty(2, "0-4", 1), "door a b\nkey top cut 12 opens *\nkey ann cut 21 opens a")
  expect warnings(printed(system, "replace ann", seed)).filter(line => line.contains("filed"))
    == ["ann could be filed into top"]
}

test "with room to spare, no key can be filed into a master, and each can be retired alone" {
  for seed in 1..=20 {
    shown = report.whole(plan(empty(6, "0-9", 7), hierarchy([2, 3, 20]), seed))
    expect not shown.contains("filed") and not shown.contains("alone")
  }
}

test "under a deep top master, a wing's floors still share its block" {
  var request = hierarchy([2, 3, 6])
  request.keys[0].bitting = [9, 9, 7, 8, 9, 8]
  system = plan(empty(6, "0-9", 7), request, seed: each(1..=10))
  expect not report.whole(system).contains("filed")
  for floor in 0..3 {
    expect system.keys["0/{floor}"].bitting[0] == system.keys["0"].bitting[0]
  }
}

test "a tight plan has no key that can be filed into a master" {
  system = plan_tightly(empty(6, "0-9", 7), hierarchy([2, 3, 20]), seed: each(1..=10))
  expect not report.whole(system).contains("filed")
}

// Guessing the new keys, when every key is replaced.

fn differing_cuts(first: Bitting, second: Bitting) -> Size {
  var count = 0
  for at, cut in first {
    if cut != second[at] { count += 1 }
  }

  count
}

type Few = Int where 1 <= it <= 4
type Positions = Int where 5 <= it <= 9

test "each time that every key is replaced, each differs from its lost key in half of its cuts" (
  positions: Positions,
  shape: [Few; 2],
  has_twins: Bool,
  is_tight: Bool,
  seed: Int,
) {
  var request = hierarchy([shape[0], shape[1]])
  if has_twins {
    request.keys += request.keys.map(key => NewKey { ..key, name: "{key.name}-twin" })
  }

  search = Search { seed, is_tight }
  var system = requests.apply(empty(positions, "0-9", 7), request, search)
  for _ in 0..2 {
    next = requests.apply(system, Request { replace: system.keys.keys() }, search)
    for name, key in next.keys {
      expect 2 * differing_cuts(system.keys[name].bitting, key.bitting) >= positions
    }

    system = next
  }
}

test "when all of the example's keys are replaced, each changes by three cuts or more" {
  for seed in 1..=200 {
    before = planned(6, example, seed)
    for name, key in after(before, "replace top east-master ann bob", seed).keys {
      expect differing_cuts(before.keys[name].bitting, key.bitting) >= 3
    }
  }
}

test "a second fresh start doesn't lead back to the first top master" {
  request = "replace top east-master ann bob"
  var near = 0
  for seed in 1..=200 {
    first = planned(6, example, seed)
    lost = first.keys["top"].bitting
    top = after(after(first, request, seed), request, seed).keys["top"].bitting
    if differing_cuts(lost, top) <= 1 { near += 1 }
  }

  // It may by chance.
  expect near <= 2
}

test "the only key in use gets a shallower cut before a distant bitting" (seed: Int) {
  system = after(empty(3, "0-1", 1), "door a\nkey ann cut 001 opens a")
  expect after(system, "replace ann", seed).keys["ann"].bitting is [0, 1, 0] | [1, 0, 0] | [1, 1, 0]

  crowded = after(system, "past p 010\npast q 100\npast r 110")
  expect after(crowded, "replace ann", seed).keys["ann"].bitting == [0, 0, 0]
}
