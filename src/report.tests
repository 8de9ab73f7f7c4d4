import ./allocator { Search }
import ./keyway { Keyway }
import ./request_text
import ./requests

fn after(system: KeySystem, request: Str) -> KeySystem {
  requests.apply(system, request_text.parse(request), Search { seed: 1 })
}

test "a report has only what changed, and warns of a key that can't be retired alone" {
  empty = KeySystem(Keyway { depths: [[0, 1], [0, 1, 2]], max_step: 2 })
  first = after(empty, """
    door f/a hall
    key top cut 00 opens *
    key floor cut 10 opens f
    key a cut 11 opens f/a
    """)

  expect whole(first) == """
    depths 0,1 0,1,2
    max-step 2
    key top cut 00 opens *
    key floor cut 10 opens f
    key a cut 11 opens f/a
    door f/a accepts 0,1 0,1
    door hall accepts 0 0
    note: floor can't be retired alone, since it's a mixture of other keys to f/a

    """

  expect changes(first, after(first, "retire a\nkey b cut 12 opens f/a")) == """
    retired a 11
    key b cut 12 opens f/a
    door f/a accepts 0,1 0,2

    """
}

test "a new key is warned of even if the one that had its name was" {
  empty = KeySystem(Keyway { depths: List.filled(2, [0, 1, 2]), max_step: 2 })
  keys = "key floor cut 10 opens f\nkey a cut 11 opens f/a"
  first = after(empty, "door f/a hall\nkey top cut 00 opens *\n" + keys)
  second = after(first, "retire floor a\n" + keys.replace("1", "2"))
  expect whole(first).contains("note: floor can't be retired alone")
  expect changes(first, second).contains("note: floor can't be retired alone")
}
