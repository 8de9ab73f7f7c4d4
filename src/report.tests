import ./helpers { after, empty, printed }
import ./keyway { Keyway }

test "a report has only what changed, and warns of a key that can't be retired alone" {
  uneven = KeySystem(Keyway { depths: [[0, 1], [0, 1, 2]], max_step: 2 })
  first = after(uneven, """
    door f/a hall
    key top cut 00 opens *
    key floor cut 10 opens f
    key a cut 11 opens f/a
    """)

  expect whole(first) == """
    depths 0,1 0,1,2
    max-step 2
    key top cut 00 opens *
    key floor cut 10 opens f
    key a cut 11 opens f/a
    door f/a accepts 0,1 0,1
    door hall accepts 0 0
    note: floor can't be retired alone, since it's a mixture of other keys to f/a
    warning: f/a accepts 66% of the keys that can be cut
    warning: hall accepts 16% of the keys that can be cut

    """

  expect printed(first, "retire a\nkey b cut 12 opens f/a") == """
    retired a 11
    key b cut 12 opens f/a
    door f/a accepts 0,1 0,2
    warning: f/a accepts 66% of the keys that can be cut
    warning: retired a could be filed to open f/a

    """
}

test "a new key is warned of even if the one that had its name was" {
  keys = "key floor cut 10 opens f\nkey a cut 11 opens f/a"
  first = after(empty(2, "0-2", 2), "door f/a hall\nkey top cut 00 opens *\n" + keys)
  second = after(first, "retire floor a\n" + keys.replace("1", "2"))
  expect whole(first).contains("note: floor can't be retired alone")
  expect applied(first, Rekeying { system: second }, replaced: [])
    .contains("note: floor can't be retired alone")
}

// Reports on a system whose only door, a, has keys with these cuts.
fn door_with(keyway: Keyway, bittings: [Text]) -> Text {
  lines = bittings.map(cuts => "key {cuts} cut {cuts} opens a")
  printed(KeySystem(keyway), "door a\n" + lines.join("\n"))
}

fn warning_of(percent: Int) -> Text {
  "\nwarning: a accepts {percent}% of the keys that can be cut\n"
}

test "a door is warned of from one key in ten up" {
  keyway = Keyway { depths: List.filled(2, [0, 1, 2, 3, 4, 5, 6, 7, 8, 9]), max_step: 9 }
  expect not door_with(keyway, ["11", "22", "33"]).contains("warning")
  expect door_with(keyway, ["11", "22", "31", "41", "51"]).ends_with(warning_of(10))
  expect door_with(Keyway { depths: [[1, 2, 3]], max_step: 2 }, ["1", "2"])
    .ends_with(warning_of(66))
}

test "the figure is exact for keys of 255 positions" {
  keyway = Keyway { depths: List.filled(255, [0, 1]), max_step: 1 }
  zeros = "0".repeat(255)
  expect door_with(keyway, [zeros, "1".repeat(255)]).ends_with(warning_of(100))
  expect door_with(keyway, [zeros, "000" + "1".repeat(252)]).ends_with(warning_of(12))
  expect not door_with(keyway, [zeros, "0000" + "1".repeat(251)]).contains("warning")
}

test "filing is warned of last, first into replacements and then to open doors" {
  // The depths that are left are all deeper than these keys' cuts.
  first = after(empty(1, "0-4", 4), "door a\nkey x cut 0 opens a\nkey y cut 1 opens a")
  expect printed(first, "replace y x").ends_with("""
    warning: a accepts 40% of the keys that can be cut
    warning: retired y could be filed into its replacement
    warning: retired x could be filed into its replacement
    warning: retired y could be filed to open a
    warning: retired x could be filed to open a

    """)

  expect not printed(first, "retire x\nkey x opens a").contains("filed into")
  expect not whole(after(first, "replace y x")).contains("filed")
}
