// These tests run the real main on a simulated machine.
import server/scenarios {
  CommandResult, check_all_or_nothing, check_concurrent, read_file, run_command, start_command,
  write_file,
}
import ./helpers { example }

const small_system = """
  door f/a f/b
  key top cut 000 opens *
  key a cut 111 opens f/a
  key b cut 112 opens f/b
  """

// Starts with a small system in the file s.
fn with_tool(scene: fn()) {
  files: [(Str, [u8])] = [
    ("add_c", "door f/c\nkey c opens f/c"),
    ("add_d", "door f/d\nkey d opens f/d"),
    ("lose_a", "replace a"),
  ]

  scenarios.run(main, autostart: false, files: files, () => {
    expect run_command("new s --positions 3 --depths 0-3 --max-step 3 --seed 1") == CommandResult {}
    expect run_command("apply s -", input: small_system).exit_code == 0
    scene()
  })
}

fn failure(exit_code: u8, message: Str) -> CommandResult {
  CommandResult { exit_code, stderr: "masterkey: {message}\n" }
}

test "a change is printed and saved" with scenarios {
  with_tool(() => {
    expect run_command("opens s 101") == CommandResult { stdout: "f/a\n" }
    expect run_command("apply s -", input: "retire a")
      == CommandResult { stdout: "retired a 111\ndoor f/a accepts 0 0 0\n" }
    expect run_command("opens s 111") == CommandResult {}
    expect run_command("show s").stdout.contains("retired a 111\nkey top cut 000 opens *\n")
  })
}

// Starts with README.md's example in the file t, and passes on what planning it printed.
fn with_example(options: Str, scene: fn(Text)) {
  with_tool(() => {
    expect run_command("new t --positions 6 --depths 0-9 --max-step 7 --seed 3").exit_code == 0
    scene(run_command("apply t -{options}", input: example).stdout)
  })
}

// Returns each key that's listed, with its bitting.
fn keys_in(stdout: Str) -> Text {
  lines = stdout.lines().map(line => line.words().list())
  lines.filter(words => words[0] == "key").map(words => "{words[1]} {words[3]}").join(", ")
}

test "the example gets the bittings that README.md shows" with scenarios {
  with_example("", planned => {
    expect planned == """
      retired old-master 351426
      key top cut 997400 opens *
      key east-master cut 421600 opens east
      key ann cut 421898 opens east/101
      key bob cut 422896 opens east/102 west/201
      door east/101 accepts 4,9 2,9 1,7 4,6,8 0,9 0,8
      door east/102 accepts 4,9 2,9 1,2,7 4,6,8 0,9 0,6
      door west/201 accepts 4,9 2,9 2,7 4,8 0,9 0,6

      """

    expect run_command("apply t -", input: "replace ann").stdout == """
      retired ann 421898
      key ann cut 421897 opens east/101
      door east/101 accepts 4,9 2,9 1,7 4,6,8 0,9 0,7

      """
  })
}

test "a tight plan of the example has one key that can't be retired alone" with scenarios {
  with_example(" --tight", planned => {
    expect keys_in(planned) == "top 992400, east-master 427400, ann 427898, bob 421896"
    expect planned.lines().filter(line => line.starts_with("note") or line.starts_with("warning"))
      == [
        "note: east-master can't be retired alone, since it's a mixture of other keys to east/101",
      ]
  })
}

test "retiring some keys and replacing the rest gives a fresh start" with scenarios {
  with_example("", _ => {
    stdout = run_command("apply t -", input: "retire bob\nreplace top east-master ann").stdout
    expect stdout.starts_with("retired bob 422896\n") and not stdout.contains("warning")
    expect keys_in(stdout) == "top 545160, east-master 472360, ann 472017"
  })
}

test "a new key is near the retired one whose name it takes" with scenarios {
  with_example("", _ => {
    request = "retire east-master\nkey east-master opens east"
    stdout = run_command("apply t -", input: request).stdout
    expect keys_in(stdout) == "east-master 421401"
    expect stdout.lines().filter(line => line.starts_with("warning"))
      == ["warning: retired east-master could be filed to open east/101 and 1 more"]
  })
}

test "an empty request, or one that isn't UTF-8, leaves the file as it was" with scenarios {
  with_example("", _ => {
    before = read_file("t")
    expect run_command("apply t -", input: "# nothing yet\n\n") == CommandResult {}
    expect read_file("t") == before

    write_file("damaged", concat(["door a", [0xFF]]))
    expect run_command("apply t damaged") == failure(2, "the request isn't UTF-8")
    expect read_file("t") == before
  })
}

test "a report has its keys, then its doors, then its notes, and then its warnings" with scenarios {
  keys = """
    door a b
    key top cut 41 opens *
    key ann cut 11 opens a
    key bob cut 32 opens b
    key cy cut 13 opens a
    """

  with_tool(() => {
    expect run_command("new t --positions 2 --depths 1-4 --max-step 3 --seed 1").exit_code == 0
    expect run_command("apply t -", input: keys).exit_code == 0
    expect run_command("apply t - --rekey", input: "replace ann").stdout == """
      retired ann 11
      retired cy 13
      key ann cut 22 opens a
      key cy cut 21 opens a
      door a accepts 2,4 1,2
      note: cy is replaced too
      note: cy can't be retired alone, since it's a mixture of other keys to a
      warning: a accepts 25% of the keys that can be cut
      warning: retired ann could be filed into its replacement
      warning: retired ann could be filed to open a
      warning: cy could be filed into top

      """
  })
}

test "a bitting with a depth above 9 has dots between its cuts" with scenarios {
  keys = "key top cut 3.10.1 opens *\nkey ann cut 555 opens a\n"
  with_tool(() => {
    expect run_command("new t --positions 3 --depths 0-12 --max-step 9").exit_code == 0
    expect run_command("apply t -", input: "door a b\n{keys}")
      == CommandResult { stdout: "{keys}door a accepts 3,5 5,10 1,5\ndoor b accepts 3 10 1\n" }
    expect run_command("opens t 5.10.5") == CommandResult { stdout: "a\n" }
    expect run_command("opens t 3101") == failure(2, "3101 isn't a bitting with 3 cuts")
  })
}

test "a dry run saves nothing, and shows what a real one does" with scenarios {
  with_tool(() => {
    before = read_file("s")
    trial = run_command("apply s lose_a --dry-run").stdout
    expect read_file("s") == before
    expect trial
      == "note: this is a dry run, and nothing was saved\n" + run_command("apply s lose_a").stdout
  })
}

test "apply warns of the wide doors that it lists, and show of them all" with scenarios {
  with_tool(() => {
    expect run_command("new t --positions 2 --depths 1-4 --max-step 1").exit_code == 0
    request = "door a\nkey x cut 12 opens a\nkey y cut 34 opens a"
    warning = "warning: a accepts 30% of the keys that can be cut\n"
    for command in ["apply t - --dry-run", "apply t -"] {
      result = run_command(command, input: request)
      expect result.exit_code == 0 and result.stderr == ""
      expect result.stdout.ends_with("door a accepts 1,3 2,4\n{warning}")
    }

    expect run_command("apply t -", input: "door b")
      == CommandResult { stdout: "door b accepts - -\n" }
    expect run_command("show t").stdout.ends_with("door b accepts - -\n{warning}")
  })
}

test "25 flats' lobby accepts every key, unless the request is tight" with scenarios {
  var request = "door lobby\nkey top opens *\n"
  for n in 0..25 {
    request.add("door flat/{n}\nkey k{n} opens flat/{n} lobby\n")
  }

  // These are the bittings from before there was a --tight.
  bittings = """
    151441 442315 442313 442314 442316 442312 442325 442355 442365 442335 442515 442215 442115
    442615 443315 444315 445315 446315 432315 422315 462315 412315 242315 642315 342315 542315
    """

  with_tool(() => {
    expect run_command("new t --positions 6 --depths 1-6 --max-step 5 --seed 1").exit_code == 0
    tight = run_command("apply t - --tight --dry-run", input: request)
    expect tight.exit_code == 0 and not tight.stdout.contains("warning")
    expect tight.stdout.contains("note: k0 can't be retired alone")

    plain = run_command("apply t - --dry-run", input: request).stdout
    expect plain.ends_with("\nwarning: lobby accepts 100% of the keys that can be cut\n")
    keys = plain.lines().filter(line => line.starts_with("key "))
    expect keys.map(line => line.words().list()[3]) == bittings.words().list()

    expect tight.stdout.ends_with(run_command("apply t - --tight", input: request).stdout)
    expect not run_command("show t").stdout.contains("warning")
  })
}

test "a lost key that could be filed into its replacement is warned of" with scenarios {
  with_tool(() => {
    expect run_command("new t --positions 2 --depths 1-3 --max-step 2").exit_code == 0
    request = "door a\nkey ann cut 12 opens a\npast p 11\npast q 21\npast r 31"
    expect run_command("apply t -", input: request).exit_code == 0
    for command in ["apply t - --dry-run", "apply t -"] {
      result = run_command(command, input: "replace ann")
      expect result.exit_code == 0 and result.stderr == ""
      expect [13, 22, 23, 32, 33].any(cuts => result.stdout.contains("key ann cut {cuts} opens a"))
      expect result.stdout.ends_with("""
        warning: a accepts 11% of the keys that can be cut
        warning: retired ann could be filed into its replacement
        warning: retired ann could be filed to open a

        """)
    }
  })
}

// Starts with a system in the file t, in which ann is a mixture of bob and cy.
fn with_three_keys(scene: fn()) {
  with_tool(() => {
    expect run_command("new t --positions 2 --depths 1-4 --max-step 3 --seed 1").exit_code == 0
    keys = "key ann cut 11 opens a\nkey bob cut 12 opens a b\nkey cy cut 21 opens a"
    expect run_command("apply t -", input: "door a b\n{keys}").exit_code == 0
    scene()
  })
}

test "a rekeying lists and names its extra keys, in a dry run as in a real one" with scenarios {
  with_three_keys(() => {
    stdout = """
      retired ann 11
      retired cy 21
      key cy cut 14 opens a
      door a accepts 1 2,4
      note: cy is replaced too
      warning: a accepts 12% of the keys that can be cut
      warning: retired ann could be filed to open a

      """

    before = read_file("t")
    expect run_command("apply t - --rekey --dry-run", input: "retire ann")
      == CommandResult { stdout: "note: this is a dry run, and nothing was saved\n" + stdout }
    expect read_file("t") == before
    expect run_command("apply t - --rekey", input: "retire ann") == CommandResult { stdout }
    expect run_command("opens t 21") == CommandResult {}
    expect run_command("opens t 14") == CommandResult { stdout: "a\n" }
  })
}

test "a rekeying says when a cheaper one may exist" with scenarios {
  with_three_keys(() => {
    stdout = run_command("apply t - --rekey --effort 0", input: "replace ann").stdout
    expect stdout.lines().filter(line => line.starts_with("note"))
      == ["note: cy is replaced too", "note: a cheaper rekeying may exist"]
  })
}

test "a refusal for a mixture suggests --rekey, or says that it wouldn't help" with scenarios {
  conflicts = """
    refused, and nothing has changed: keys that are already cut are in the way:
      retired ann (11) would open a, where each of its cuts matches bob or cy
    """

  with_three_keys(() => {
    before = read_file("t")
    advice = "Replace some of those doors' keys in the same request"
    expect run_command("apply t -", input: "retire ann")
      == failure(1, "{conflicts}\n{advice}, or ask for a rekeying with --rekey.")
    expect run_command("apply t - --rekey", input: "retire ann\nkeep bob cy")
      == failure(1, "{conflicts}\nNo other keys can be replaced to make this safe.")
    expect read_file("t") == before
  })
}

test "--rekey doesn't change the answer to any other request" with scenarios {
  input = each(
    "retire cy",
    "replace cy\nkeep bob bob",
    "retire ann\nkeep ann",
    "retire ann\nkeep zed",
    "retire ann\nkey twin cut 12 opens b",
    "retire ann\npast short 1",
    "key x cut 33 opens a\nkey y cut 44 opens a\nkey z opens b",
  )

  with_three_keys(() => {
    plain = run_command("apply t - --dry-run", input: input)
    expect run_command("apply t - --dry-run --rekey", input: input) == plain
  })
}

test "a rekeying and another request at once take turns" with scenarios {
  with_three_keys(() => {
    write_file("lose_ann", "retire ann")
    write_file("lose_cy", "replace cy")
    check_concurrent("apply t lose_ann --rekey", "apply t lose_cy")
  })
}

// Starts with a system in the file t, whose top master has no replacement.
fn with_no_spare_top(scene: fn()) {
  keys = """
    door a b c
    key top cut 11 opens *
    key ann cut 13 opens a
    key bob cut 31 opens b
    key cy cut 12 opens c
    past old 32
    """

  with_tool(() => {
    expect run_command("new t --positions 2 --depths 1-3 --max-step 2 --seed 1").exit_code == 0
    expect run_command("apply t -", input: keys).exit_code == 0
    scene()
  })
}

test "a rekeying frees a bitting for a lost top master" with scenarios {
  (keep, extra) = each(("", "cy"), ("keep cy", "ann bob"))
  with_no_spare_top(() => {
    result = run_command("apply t - --rekey", input: "replace top\n{keep}")
    expect result.exit_code == 0 and not result.stdout.contains("cheaper")
    expect result.stdout.lines().filter(line => line.ends_with("too")).join("\n")
      == extra.words().map(name => "note: {name} is replaced too").join("\n")
  })
}

test "a replacement with no bitting suggests --rekey, or says that it wouldn't help"
    with scenarios {
  with_no_spare_top(() => {
    before = read_file("t")
    plain = run_command("apply t -", input: "replace top")
    hint = "\nA rekeying with --rekey may free a bitting.\n"
    expect plain.exit_code == 1 and plain.stdout == "" and plain.stderr.ends_with(hint)
    expect plain.stderr.contains("no safe bitting remains for top")

    stderr = plain.stderr.replace(hint, "\nNo other keys can be replaced to make this safe.\n")
    expect run_command("apply t - --rekey", input: "replace top\nkeep ann cy")
      == CommandResult { exit_code: 1, stderr }
    expect read_file("t") == before
  })
}

// Starts with a system to rename in the file t.
fn with_office(scene: fn()) {
  office = """
    door east/101 east/102 eastern/1 store
    key top cut 1111 opens *
    key em cut 2211 opens east
    key ann cut 2233 opens east/101
    key bob cut 4455 opens east/102 eastern/1
    key store cut 6677 opens store
    past old 8888
    """

  with_tool(() => {
    expect run_command("new t --positions 4 --depths 0-9 --max-step 7 --seed 1").exit_code == 0
    expect run_command("apply t -", input: office).exit_code == 0
    scene()
  })
}

test "a door is renamed in its key, its own line and the notes" with scenarios {
  with_office(() => {
    before = run_command("show t").stdout
    expect before.count("east/101") == 3
    expect run_command("rename t east/101 east/111")
      == CommandResult { stdout: "renamed east/101 to east/111\n" }
    expect run_command("show t").stdout == before.replace("east/101", "east/111")
    expect run_command("opens t 2233") == CommandResult { stdout: "east/111\n" }
  })
}

test "a renamed group's master opens the doors that are added to it later" with scenarios {
  with_office(() => {
    stdout = "renamed east/101 to north/101\nrenamed east/102 to north/102\n"
    expect run_command("rename t east north") == CommandResult { stdout }
    shown = run_command("show t").stdout
    expect shown.contains("key em cut 2211 opens north\n")
    expect shown.contains("key bob cut 4455 opens north/102 eastern/1\n")
    expect run_command("apply t -", input: "door north/103")
      == CommandResult { stdout: "door north/103 accepts 1,2 1,2 1 1\n" }
  })
}

test "a key keeps its name in a rename, and the door's old name is free" with scenarios {
  with_office(() => {
    expect run_command("rename t store basement/store")
      == CommandResult { stdout: "renamed store to basement/store\n" }
    expect run_command("show t").stdout.contains("key store cut 6677 opens basement/store\n")
    expect run_command("apply t -", input: "door store")
      == CommandResult { stdout: "door store accepts 1 1 1 1\n" }
  })
}

test "a door or a group can be renamed to a path inside itself" with scenarios {
  with_office(() => {
    before = read_file("t") else panic("it was just saved")
    expect run_command("rename t store store/1")
      == CommandResult { stdout: "renamed store to store/1\n" }

    write_file("t", before)
    expect run_command("rename t east east/old").exit_code == 0
    expect run_command("show t").stdout
      .contains("key em cut 2211 opens east/old\nkey ann cut 2233 opens east/old/101\n")
  })
}

table RefusedRename | names: Str            | reason: Str {
  part_of_name      | "eas north"           | "there's no door or group named eas"
  to_door           | "east/101 east/102"   | "there's already a door or a group named east/102"
  into_door         | "east/101 east/102/a" | "east/102 can't be both a door and a group of doors"
  to_group          | "east eastern"        | "there's already a door or a group named eastern"
  to_itself         | "store store"         | "there's already a door or a group named store"
  out_of_group      | "east/101 hall"       | "east/101 would leave the places of em"
  into_group        | "store east/store"    | "store would join the places of em"
}

test "a rename that's refused names the place, and changes nothing" with scenarios {
  refused = each(RefusedRename.all)
  with_office(() => {
    before = read_file("t")
    result = run_command("rename t {refused.names}")
    expect result.exit_code == 1 and result.stdout == "" and result.stderr.contains(refused.reason)
    expect read_file("t") == before
  })
}

test "a rename can't leave a key's place with no door" with scenarios {
  with_office(() => {
    expect run_command("apply t -", input: "grant bob eastern").exit_code == 0
    before = read_file("t")
    reason = "bob opens eastern, which would be left with no door"
    expect run_command("rename t eastern/1 hall")
      == failure(1, "refused, and nothing has changed: {reason}")
    expect read_file("t") == before
  })
}

test "a rename takes only paths" with scenarios {
  bad = each("*", "a//b", "east/", "/east", "east/*", "#1")
  with_office(() => {
    before = read_file("t")
    for names in ["{bad} site", "east {bad}", "store {bad}", "eas {bad}"] {
      expect run_command("rename t {names}") == failure(2, "{bad} isn't a path, such as east/2/201")
    }

    expect read_file("t") == before
  })
}

test "a path that begins with a dash is renamed after --" with scenarios {
  keys = "door -old/store hall\nkey top cut 11 opens *\nkey ann cut 22 opens -old"
  with_tool(() => {
    expect run_command("new t --positions 2 --depths 0-9 --max-step 9").exit_code == 0
    expect run_command("apply t -", input: keys).exit_code == 0
    expect run_command("rename t -old cellar").exit_code == 2
    expect run_command("rename t -- -old cellar")
      == CommandResult { stdout: "renamed -old/store to cellar/store\n" }
    expect run_command("opens t 22") == CommandResult { stdout: "cellar/store\n" }
  })
}

test "a refusal leaves the file as it was" with scenarios {
  with_tool(() => {
    before = read_file("s")
    result = run_command("apply s -", input: "door g\nkey g opens g\npast old 011")
    expect result.exit_code == 1 and result.stdout == ""
    expect result.stderr.contains("retired old (011) would open f/a")
    expect read_file("s") == before
  })
}

// A request with each kind of refusal, and what the locksmith is told.
table RefusedRequest | request: Str              | reason: Str {
  door_exists        | "door f/a"                | "there's already a door named f/a"
  door_is_group      | "door f"                  | "f can't be both a door and a group of doors"
  key_exists         | "key a opens f"           | "there's already a key named a"
  unknown_key        | "retire x"                | "no key in use is named x"
  withdrawn_twice    | "retire a a"              | "a is retired or replaced twice"
  kept_unknown       | "keep x"                  | "no key in use is named x"
  kept_withdrawn     | "keep a\nretire a"        | "a can't be kept, since it's retired or replaced"
  unknown_place      | "grant a g"               | "a is to open g, but there's no door there"
  cannot_be_cut      | "key x cut 119 opens f/a" | "x (119) doesn't fit the positions, the depths"
  wrong_length       | "past x 11"               | "retired x (11) has the wrong number of cuts"
  same_bitting       | "key x cut 111 opens f/a" | "a and x have the same bitting"
}

test "each refusal says what's in the way, and changes nothing" with scenarios {
  refused = each(RefusedRequest.all)
  with_tool(() => {
    before = read_file("s")
    result = run_command("apply s -", input: "door h\n{refused.request}")
    expect result.exit_code == 1 and result.stdout == "" and result.stderr.contains(refused.reason)
    expect read_file("s") == before
  })
}

test "running out of bittings changes nothing, even partway through a request" with scenarios {
  with_tool(() => {
    expect run_command("new t --positions 1 --depths 0-1 --max-step 1").exit_code == 0
    before = read_file("t")
    result = run_command("apply t -", input: "door a\nkey x opens a\nkey y opens a\nkey z opens a")
    expect result.exit_code == 1 and result.stdout == ""
    expect result.stderr.contains("no safe set of bittings remains for these keys together")
    expect read_file("t") == before
  })
}

test "depths that leave no key within the limit are named as the reason" with scenarios {
  with_tool(() => {
    expect run_command("new t --positions 2 --depths 0 --depths 5 --max-step 4").exit_code == 0
    reason = "no key can be cut with these depths and this limit, so x can't"
    expect run_command("apply t -", input: "door a\nkey x opens a")
      == failure(1, "refused, and nothing has changed: {reason}")
  })
}

test "a file that was edited to be unsafe isn't used" with scenarios {
  with_tool(() => {
    saved = read_file("s") else panic("it was just saved")
    write_file("s", saved.replace("[[0,1],[0,1],[0,1]]", "[[0,1],[0,1],[0,1,2]]"))
    result = run_command(each("show s", "apply s add_c"))
    expect result.exit_code == 2 and result.stderr.contains("damaged or unsafe")
  })
}

// Edits the saved file, and expects every command to refuse it and to leave it alone.
fn expect_rejected(original: Str, edited: Str) {
  saved = read_file("s") else panic("it was just saved")
  expect saved.count(original) == 1
  damaged = saved.replace(original, edited)
  write_file("s", damaged)
  commands = ["show s", "opens s 000", "apply s add_c", "apply s add_c --dry-run", "rename s f h"]
  for command in commands {
    result = run_command(command)
    expect result.exit_code == 2 and result.stdout == ""
    expect result.stderr.contains("damaged or unsafe: \"system\": breaks a rule")
  }

  expect read_file("s") == damaged
}

test "a cylinder with a depth that none of its keys has isn't used" with scenarios {
  // No key has a 3, so each key still opens just its own doors.
  with_tool(() => expect_rejected("[[0,1],[0,1],[0,1]]", "[[0,1],[0,1],[0,1,3]]"))
}

test "a door with no keys has to accept nothing, at each position" with scenarios {
  with_tool(() => {
    expect run_command("apply s -", input: "door g\nretire top").exit_code == 0
    expect_rejected("[[],[],[]]", each("[[3],[3],[3]]", "[[],[]]"))
  })
}

test "a retired key with the wrong number of cuts isn't taken to be locked out" with scenarios {
  with_tool(() => {
    expect run_command("apply s -", input: "past old 333").exit_code == 0
    expect_rejected("[3,3,3]", each("[]", "[1,1]", "[1,1,1,1]"))
  })
}

test "a file in which a retired key is a mixture of a door's keys isn't used" with scenarios {
  with_tool(() => expect_rejected(`"retired":[]`, `"retired":[{"name":"old","bitting":[1,0,1]}]`))
}

test "a file in which two keys share a bitting isn't used" with scenarios {
  twin = `"keys":{"twin":{"opens":["f/a"],"bitting":[1,1,1]},`
  with_tool(() => expect_rejected(`"keys":{`, twin))
}

test "a file in which a door is also a group isn't used" with scenarios {
  // Each is pinned for the keys whose places cover it, so no other rule is broken.
  door = each(`"f":[[0],[0],[0]]`, `"*":[[0],[0],[0]]`, `"f/a/safe":[[0,1],[0,1],[0,1]]`)
  with_tool(() => expect_rejected(`"doors":{`, `"doors":{` + door + ","))
}

test "a file that has lost a key's door isn't used" with scenarios {
  // The lock would still be there, and nothing would keep later keys out of it.
  with_tool(() => expect_rejected(`,"f/b":[[0,1],[0,1],[0,2]]`, ""))
}

test "a file with a key for no place isn't used" with scenarios {
  with_tool(() => expect_rejected(`"keys":{`, `"keys":{"odd":{"opens":[],"bitting":[3,3,3]},`))
}

test "a file that the first version wrote is still read" with scenarios {
  with_tool(() => {
    write_file(
      "s",
      `{"seed":1,"system":{"keyway":{"depths":[[0,1,2,3],[0,1,2,3],[0,1,2,3]],"max_step":3},`
        + `"keys":{"top":{"opens":["*"],"bitting":[0,0,0]},"a":{"opens":["f/a"],"bitting":[1,1,1]}},`
        + `"retired":[{"name":"old","bitting":[3,3,3]}],`
        + `"doors":{"f/a":[[0,1],[0,1],[0,1]],"f/b":[[0],[0],[0]]}}}`,
    )

    expect run_command("show s").stdout == """
      depths 0,1,2,3 0,1,2,3 0,1,2,3
      max-step 3
      retired old 333
      key top cut 000 opens *
      key a cut 111 opens f/a
      door f/a accepts 0,1 0,1 0,1
      door f/b accepts 0 0 0
      warning: f/a accepts 12% of the keys that can be cut

      """
  })
}

test "bad input exits with 2" with scenarios {
  with_tool(() => {
    hardware = "--positions 3 --max-step 3 --depths"
    expect run_command("new s {hardware} 0-3").stderr.contains("exists")
    expect run_command("new t {hardware} 0-99")
      == failure(2, "0-99 isn't a list of depths from 0 to 63, such as 0-9 or 1,3,5,7")
    expect run_command("new t {hardware} 0-3 --depths 0-3").exit_code == 2
    expect run_command("apply t add_c") == failure(2, "\"t\": no such file or folder")
    expect run_command("rename t f g") == failure(2, "\"t\": no such file or folder")
    expect run_command("apply s -", input: "door") == failure(2, "line 1: expected: door PATH...")
    expect run_command("opens s 11") == failure(2, "11 isn't a bitting with 3 cuts")
  })
}

test "each position may have its own depths" with scenarios {
  with_tool(() => {
    expect run_command("new t --positions 2 --depths 0,2 --depths 1,3 --max-step 1").exit_code == 0
    expect run_command("show t").stdout == "depths 0,2 1,3\nmax-step 1\n"
  })
}

test "lost output is reported, and the change is kept" with scenarios {
  with_tool(() => {
    process = start_command("apply s lose_a")
    process.close_output()
    expect process.wait_for_exit(1m) == 3
    expect run_command("opens s 111") == CommandResult {}
  })
}

test "a dry run whose output is lost doesn't say that the work was done" with scenarios {
  with_tool(() => {
    process = start_command("apply s lose_a --dry-run")
    process.close_output()
    expect process.wait_for_exit(1m) == 3
    expect not process.stderr().contains("the work was done")
  })
}

test "when output is lost, it says that the work was done just if the file has it" with scenarios {
  command =
    each("apply s lose_a", "apply s lose_a --dry-run", "show s", "opens s 111", "rename s f g")
  with_tool(() => {
    before = read_file("s")
    process = start_command(command)
    process.close_output()
    expect process.wait_for_exit(1m) == 3 and process.stderr().contains("output was lost")
    expect process.stderr().contains("the work was done") == (read_file("s") != before)
  })
}

table Concurrent | arguments: Str {
  add_c          | "apply s add_c"
  add_d          | "apply s add_d"
  lose_a         | "apply s lose_a"
  rename         | "rename s f g"
  show           | "show s"
}

test "two commands at once act as if one ran after the other" with scenarios {
  first = each(Concurrent.all)
  second = each(Concurrent.all)
  with_tool(() => check_concurrent(first.arguments, second.arguments))
}

test "whatever fails, the system is the old one or the new one" with scenarios {
  command = each("apply s add_c", "rename s f g")
  with_tool(() => check_all_or_nothing(command, reads: ["show s"]))
}

test "whichever disk operation fails, a change isn't saved without a word" with scenarios {
  (command, stdout) = each(
    ("apply s -", "retired a 111\ndoor f/a accepts 0 0 0\n"),
    ("rename s f/a f/c", "renamed f/a to f/c\n"),
  )

  with_tool(() => {
    before = read_file("s")
    result = simulate(only: [:error], () => run_command(command, input: "retire a"))
    is_saved = read_file("s") != before

    // Later requests only print what they change, so this is the one chance to hear of the door.
    match result.exit_code {
      0 => expect is_saved and result.stdout == stdout
      2 => expect not is_saved and result.stdout == ""
      // The message is missing if standard error failed too.
      else => expect result.exit_code == 3
        and (result.stderr.contains("Use show") or result.stderr.is_empty())
    }
  })
}
