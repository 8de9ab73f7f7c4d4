import ./allocator { Search }
import ./keyway { Keyway }
import ./report
import ./request_text

fn after(system: KeySystem, request: Str) -> KeySystem {
  requests.apply(system, request_text.parse(request), Search { seed: 1 })
}

fn office() -> KeySystem {
  keyway = Keyway { depths: List.filled(4, [0, 1, 2, 3, 4, 5, 6, 7, 8, 9]), max_step: 7 }
  after(KeySystem(keyway), """
    door east/101 east/102 west/1 store
    key top cut 1111 opens *
    key em cut 2211 opens east
    key wm cut 3311 opens west
    key ann cut 2233 opens east/101
    past old 8888
    """)
}

test "a rename changes a name wherever it's used, and nothing else" {
  expect report.whole(rename(office(), "east", "north"))
    == report.whole(office()).replace("east", "north")
}

test "the old name has to hold a door, and the new one has to be free" {
  expect rename(office(), "eas", "north") fails :no_rename(:no_door("eas"))
  expect rename(office(), "east", "store") fails :no_rename(:name_taken("store"))
  expect rename(office(), "west/1", "west") fails :no_rename(:name_taken("west"))
  expect rename(office(), "west", "west/1") fails :no_rename(:name_taken("west/1"))
  expect rename(office(), "east", "store/a/b") fails :no_rename(:door_is_group("store"))
}

test "a group can move below the name of one of its own doors" {
  expect rename(office(), "west", "west/1/a").doors.keys()
    == ["east/101", "east/102", "west/1/a/1", "store"]
}

test "a door can't leave a master's group, or join one, until that master is granted it" {
  var system = office()
  expect rename(system, "east/101", "west/2") fails :no_rename(:loses_door("em", "east/101"))
  system = after(system, "grant em east/101")
  expect rename(system, "east/101", "west/2") fails :no_rename(:gains_door("wm", "east/101"))
  system = rename(after(system, "grant wm east/101"), "east/101", "west/2")
  expect system.keys["em"].opens == ["east", "west/2"]
  expect system.doors_opened_by([2, 2, 1, 1]) == ["west/2", "east/102"]
}

test "a group that a key lists can't lose its last door" {
  expect rename(after(office(), each("", "grant wm west/1")), "west/1", "hall") fails :no_rename(
    :empties_place("wm", "west")
  )
  expect rename(after(office(), "retire wm"), "west/1", "hall").doors.has("hall")
}
