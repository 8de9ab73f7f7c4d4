test "every kind of line is read" {
  text = """
    # A comment.
    door a/1 a/2  # Another.

    key top opens *
    key one cut 3.10 opens a/1 cut
    past lost 12
    grant top a b
    retire x y
    replace z
    keep v w
    keep v
    """

  expect parse(each(text, "\u{feff}" + text.replace("\n", "\r\n"))) == Request {
    doors: ["a/1", "a/2"],
    keys: [
      NewKey { name: "top", opens: ["*"] },
      NewKey { name: "one", opens: ["a/1", "cut"], bitting: [3, 10] },
    ],
    past_keys: [RetiredKey { name: "lost", bitting: [1, 2] }],
    grants: [Grant { key: "top", place: "a" }, Grant { key: "top", place: "b" }],
    retire: ["x", "y"],
    replace: ["z"],
    keep: ["v", "w", "v"],
  }
}

test "a bad line is refused with its number" {
  expect parse("door a\n\npast x") fails BadLine {
    number: 3,
    problem: "expected: past NAME BITTING",
  }

  expect parse("keep") fails BadLine { number: 1, problem: "expected: keep NAME..." }

  line = each("lock a", "door", "door a/", "key a opens", "key a cut 1x opens b", "retire a\u{7}")
  expect parse(line) fails BadLine { number: 1, .. }
}

test "a comment doesn't swallow the lines after it when they end with just CR" {
  expect parse("# Lost on Monday.\rretire ann\r") fails BadLine { number: 1, .. }
}

test "no text makes it panic" (verb: Verb, words: List<Text>) {
  _ = parse("{verb.name} {words.join(" ")}") catch _ { Request {} }
}
