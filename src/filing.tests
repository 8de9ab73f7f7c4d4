// Tries what's printed, and which bittings are chosen, when a key could be filed.
import ./helpers { after, empty, example, printed }
import ./report

fn planned(positions: Size, request: Str, seed: Int = 1) -> KeySystem {
  after(empty(positions, "0-9", 7), request, seed)
}

fn warnings(text: Str) -> List<Text> {
  text.lines().filter_map(line => line.strip_prefix("warning: ")).map(line => line + "")
}

fn deep_top() -> KeySystem {
  planned(6, """
    door east/101 east/102 west/201
    key top cut 997898 opens *
    key em cut 421498 opens east
    key ann cut 421206 opens east/101
    """)
}

test "a lost key that could be filed to open its old doors is warned of" {
  expect warnings(printed(deep_top(), "retire em"))
    == ["retired em could be filed to open east/101 and 1 more"]
  expect warnings(printed(deep_top(), "replace ann"))
    == ["retired ann could be filed to open east/101"]
}

test "a new key may be what lets a retired one be filed to open its door" {
  system = planned(4, """
    door east/101 east/102
    key top cut 1111 opens *
    key em cut 2211 opens east
    key ann cut 2233 opens east/101
    """)

  expect warnings(printed(system, "retire ann")).is_empty()
  expect printed(system, "retire ann\nkey ann cut 2954 opens east/101") == """
    retired ann 2233
    key ann cut 2954 opens east/101
    door east/101 accepts 1,2 1,2,9 1,5 1,4
    warning: retired ann could be filed to open east/101

    """
}

test "a replacement is shallower where the door's other keys are too" {
  system = planned(4, "door a b\nkey top cut 1888 opens *\nkey ann cut 2233 opens a")
  for seed in 1..=50 {
    expect after(system, "replace ann", seed).keys["ann"].bitting[0] <= 1
    expect not printed(system, "replace ann", seed).contains("retired ann could")
  }
}

test "only a key that was in use is warned of, once, and only for the doors that it opened" {
  system = planned(2, "door a b\nkey top cut 99 opens *\nkey ann cut 11 opens a")
  request = "door c\npast ann 11\npast old 00\nretire ann\nkey ann cut 22 opens *"
  expect warnings(printed(system, request)) == ["retired ann could be filed to open a"]
}

test "several replacements shut out all of their lost keys" {
  for seed in 1..=200 {
    system = planned(6, example, seed)
    expect not printed(system, "replace top east-master ann bob", seed).contains("to open")
  }
}

test "a new key doesn't let in a key that's retired with it" (seed: Int) {
  system = planned(4, "door a b\nkey top cut 1888 opens *\nkey ann cut 2233 opens a")
  request = each("retire ann\nkey cy opens a", "replace ann\nkey cy opens a b")
  expect not printed(system, request, seed).contains("to open")
}

test "a replacement shuts out its own lost key before one that's only retired" (seed: Int) {
  // Only the past key is shallower than both.
  system = after(empty(2, "0-3", 3), "door a\nkey bob cut 01 opens a\nkey ann cut 10 opens a")
  expect warnings(printed(system, "retire bob\nreplace ann\npast both 00", seed))
    == ["retired bob could be filed to open a"]
}

test "show warns of each key that could be filed into a master, and names the first" {
  expect report.whole(deep_top()).ends_with("""
    warning: em could be filed into top
    warning: ann could be filed into top

    """)
}

fn is_fileable_into_a_master(system: KeySystem) -> Bool {
  opened = system.keys.map((_, key) => (key.bitting, system.doors_opened_by(key.bitting)))
  opened.any(((cuts, doors)) => opened.any(((master, more)) => {
    more.size > doors.size
      and doors.all(door => more.has(door))
      and every at, cut in cuts { cut <= master[at] }
  }))
}

test "no key of the example can be filed into a master, and its top master is hard to guess" {
  var tops = Set<Bitting>()
  for seed in 1..=200 {
    system = planned(6, example, seed)
    expect not is_fileable_into_a_master(system)
    tops.add(system.keys["top"].bitting)
  }

  expect tops.size >= 190
}

test "apply warns of a key when it lists that key or a master that it could be filed into" {
  ann = "ann could be filed into top"
  expect warnings(printed(deep_top(), "grant ann east/101 west")) == [ann]
  expect warnings(printed(deep_top(), "grant em east/101")) == ["em could be filed into top", ann]
  expect warnings(printed(deep_top(), "door west/202\nkey cy cut 007000 opens west/201"))
    == ["cy could be filed into top"]
  expect warnings(printed(deep_top(), "door west/202")).is_empty()
}

test "a key for the same doors is no master, until a new door makes it one" {
  system = planned(2, "door east/1\nkey top cut 99 opens *\nkey em cut 11 opens east")
  expect warnings(report.whole(system)).is_empty()
  expect warnings(printed(system, "door east/2")).is_empty()
  expect warnings(printed(system, "door west/1")) == ["em could be filed into top"]
}

test "a new key is deeper somewhere than each master that allows it" (seed: Int) {
  expect warnings(printed(deep_top(), "key cy opens east/102", seed)).is_empty()

  // Any key can be filed into this top master.
  system = planned(3, "door a/1 a/2 b\nkey top cut 999 opens *\nkey em cut 888 opens a")
  expect after(system, "key cy opens a/1", seed).keys["cy"].bitting.has(9)
}

test "a new master is shallower somewhere than each key below it that allows it" (seed: Int) {
  system = planned(3, "door a b\nkey ann cut 000 opens a\nkey bob cut 111 opens b")
  expect warnings(printed(system, "key top opens *", seed)) == ["ann could be filed into top"]
}

test "a replacement shuts out its lost key, even if it can then be filed into a master" (
  seed: Int,
) {
  system = after(empty(2, "0-4", 1), "door a b\nkey top cut 12 opens *\nkey ann cut 21 opens a")
  expect warnings(printed(system, "replace ann", seed)).filter(line => line.contains("filed"))
    == ["ann could be filed into top"]
}

test "when all of the example's keys are replaced, each changes by three cuts or more" {
  for seed in 1..=200 {
    before = planned(6, example, seed)
    for name, key in after(before, "replace top east-master ann bob", seed).keys {
      lost = before.keys[name].bitting
      expect [0, 1, 2, 3, 4, 5].count(at => key.bitting[at] != lost[at]) >= 3
    }
  }
}

test "a second fresh start doesn't lead back to the first top master" {
  request = "replace top east-master ann bob"
  var near = 0
  for seed in 1..=200 {
    first = planned(6, example, seed)
    lost = first.keys["top"].bitting
    top = after(after(first, request, seed), request, seed).keys["top"].bitting
    if [0, 1, 2, 3, 4, 5].count(at => top[at] != lost[at]) <= 1 { near += 1 }
  }

  // It may by chance.
  expect near <= 2
}

test "the only key in use gets a shallower cut before a distant bitting" (seed: Int) {
  system = after(empty(3, "0-1", 1), "door a\nkey ann cut 001 opens a")
  expect after(system, "replace ann", seed).keys["ann"].bitting is [0, 1, 0] | [1, 0, 0] | [1, 1, 0]

  crowded = after(system, "past p 010\npast q 100\npast r 110")
  expect after(crowded, "replace ann", seed).keys["ann"].bitting == [0, 0, 0]
}
