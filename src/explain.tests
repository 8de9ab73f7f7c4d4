import ./key_system { RetiredKey }

const lost = RetiredKey { name: "floor", bitting: [1, 0] }

test "a key that's blocked is told each kind of reason" {
  blockers: List<Blocker> = [
    :opens("a"),
    :admits(:retired(lost), "c"),
    :opens("b"),
    :duplicates(:issued("top")),
  ]

  expect explain(:no_bitting("new", :none_for_key, blockers)) == """
    no safe bitting remains for new. With each one that can be cut:
      it would open a or b,
      or it would let retired floor (10) into c,
      or it would be a copy of top
    """
}

test "giving up isn't reported as running out of bittings" {
  expect explain(:no_bitting("new", :gave_up, [:opens("a")])).starts_with("the search gave up")
  expect explain(:no_bitting("new", :none_for_request, [:opens("a")])).starts_with("no safe set")
}

test "a mixture names the keys that make it" {
  expect explain(:conflicts([:mixture(:retired(lost), "f/a", ["top", "a"])])) == """
    keys that are already cut are in the way:
      retired floor (10) would open f/a, where each of its cuts matches top or a
    Replace some of those doors' keys in the same request, or ask for a rekeying with --rekey.
    """
}

test "a rekeying that's refused lists the conflicts, and says whether one may exist" {
  conflicts: List<Conflict> = [:mixture(:retired(lost), "f/a", ["top", "a"])]
  listed = explain(:conflicts(conflicts)).lines()[..2].join("\n")
  expect explain(:no_rekeying(conflicts, true))
    == "{listed}\nNo other keys can be replaced to make this safe."
  expect explain(:no_rekeying(conflicts, false))
    == "{listed}\nThe search gave up, though a rekeying may exist."
}

test "--rekey is only suggested for a bitting if the request has a replace, and none remains" {
  hint = "\nA rekeying with --rekey may free a bitting."
  verdict = each(Verdict.all)
  refusal = Refusal.no_bitting("new", verdict, [:opens("a")])
  plain = explain(refusal, Request { retire: ["old"] })
  expect not plain.contains("--rekey")
  expect explain(refusal, Request { replace: ["old"] })
    == if verdict is :gave_up { plain } else { plain + hint }
  expect explain(:no_bitting_freed("new", verdict, [:opens("a")], false))
    == "{plain}\nThe search gave up, though a rekeying may exist."
}

test "a rename that would change a key's doors says what to do first" {
  advice = "A rename pins nothing. If em is to open what you're renaming, grant it that first."
  expect explain(:no_rename(:loses_door("em", "east/1")))
    == "east/1 would leave the places of em, which would still open it.\n{advice}"
  expect explain(:no_rename(:gains_door("em", "store")))
    == "store would join the places of em, which doesn't open it.\n{advice}"
}

test "long lists are cut short" {
  doors = List.filled_by(9, n => "d{n}")
  expect alternatives(doors[..3]) == "d0, d1 or d2"
  expect alternatives(doors) == "d0, d1, d2, d3, d4, d5 or 3 more"
  expect explain(:conflicts(List.filled(8, :same_bitting("a", "b")))).ends_with("\n  and 2 more")
}
