// Reads a request from text, with one kind of change on each line.
import ./key_system { RetiredKey }
import ./keyway { Bitting, parse_bitting }
import ./places { Name, Place }
import ./requests { Grant, NewKey, Request }

pub data BadLine { number: Int, problem: Text }

type Problem { text: Text }

table Verb | usage: Str {
  door     | "door PATH..."
  key      | "key NAME [cut BITTING] opens PLACE..."
  past     | "past NAME BITTING"
  grant    | "grant NAME PLACE..."
  retire   | "retire NAME..."
  replace  | "replace NAME..."
  keep     | "keep NAME..."
}

pub fn parse(text: Str) -> Request {
  var request = Request {}

  // Some editors begin a file with a byte-order mark.
  for index, line in text.trim_prefix("\u{feff}").lines() {
    // What follows another kind of break would be taken for more names, or more of a comment.
    if line.trim().chars.any(is_line_break) {
      fail BadLine { number: index + 1, problem: "lines have to end with LF or CR LF" }
    }

    var words = line.words().list()
    if words.find_where(word => word.starts_with("#")) is some(comment) { words.truncate(comment) }
    if words.is_empty() { continue }
    add_line(edit request, words) catch e { fail BadLine { number: index + 1, problem: e.text } }
  }

  request
}

fn is_line_break(c: Char) -> Bool { c is '\n'..='\r' | '\u{85}' | '\u{2028}' | '\u{2029}' }

fn add_line(edit request: Request, words: [Str]) {
  verb = Verb.from_name(words[0]) else {
    verbs = Verb.all.map(each => each.name).join(", ")
    fail Problem { text: "a line has to begin with one of: {verbs}" }
  }

  rest = words[1..]
  match (verb, rest) {
    (:door, [_, ..]) => request.doors += read_places(rest)
    (:key, [name, "opens", _, ..]) => {
      request.keys.push(NewKey { name: read_name(name), opens: read_places(rest[2..]) })
    }
    (:key, [name, "cut", cuts, "opens", _, ..]) => {
      opens = read_places(rest[4..])
      request.keys.push(NewKey { name: read_name(name), opens, bitting: read_bitting(cuts) })
    }
    (:past, [name, cuts]) => {
      request.past_keys.push(RetiredKey { name: read_name(name), bitting: read_bitting(cuts) })
    }
    (:grant, [name, _, ..]) => for place in read_places(rest[1..]) {
      request.grants.push(Grant { key: read_name(name), place })
    }
    (:retire, [_, ..]) => request.retire += rest.map(word => read_name(word))
    (:replace, [_, ..]) => request.replace += rest.map(word => read_name(word))
    (:keep, [_, ..]) => request.keep += rest.map(word => read_name(word))
    else => fail Problem { text: "expected: {verb.usage}" }
  }
}

fn read_name(word: Str) -> Name {
  Name.of(word) else fail Problem { text: "{word} isn't a name" }
}

fn read_places(words: [Str]) -> List<Place> {
  words.map(word => {
    Place.of(word) else fail Problem { text: "{word} isn't *, or a path such as east/2/201" }
  })
}

fn read_bitting(word: Str) -> Bitting {
  parse_bitting(word) else fail Problem { text: "{word} isn't a bitting, such as 3517 or 3.10.1.7" }
}
