import json
import random
import ./helpers { after, empty }
import ./report

fn office() -> KeySystem {
  after(empty(4, "0-9", 7), """
    door east/101 east/102 west/1 store
    key top cut 1111 opens *
    key em cut 2211 opens east
    key wm cut 3311 opens west
    key ann cut 2233 opens east/101
    past old 8888
    """)
}

test "a rename changes a name wherever it's used, and nothing else" {
  expect report.whole(rename(office(), "east", "north"))
    == report.whole(office()).replace("east", "north")
}

test "the old name has to hold a door, and the new one has to be free" {
  expect rename(office(), "eas", "north") fails :no_rename(:no_door("eas"))
  expect rename(office(), "east", "store") fails :no_rename(:name_taken("store"))
  expect rename(office(), "west/1", "west") fails :no_rename(:name_taken("west"))
  expect rename(office(), "west", "west/1") fails :no_rename(:name_taken("west/1"))
  expect rename(office(), "east", "store/a/b") fails :no_rename(:door_is_group("store"))
}

test "a group can move below the name of one of its own doors" {
  expect rename(office(), "west", "west/1/a").doors.keys()
    == ["east/101", "east/102", "west/1/a/1", "store"]
}

test "a door can't leave a master's group, or join one, until that master is granted it" {
  var system = office()
  expect rename(system, "east/101", "west/2") fails :no_rename(:loses_door("em", "east/101"))
  system = after(system, "grant em east/101")
  expect rename(system, "east/101", "west/2") fails :no_rename(:gains_door("wm", "east/101"))
  system = rename(after(system, "grant wm east/101"), "east/101", "west/2")
  expect system.keys["em"].opens == ["east", "west/2"]
  expect system.doors_opened_by([2, 2, 1, 1]) == ["west/2", "east/102"]
}

test "a group that a key lists can't lose its last door" {
  expect rename(after(office(), each("", "grant wm west/1")), "west/1", "hall") fails :no_rename(
    :empties_place("wm", "west")
  )
  expect rename(after(office(), "retire wm"), "west/1", "hall").doors.has("hall")
}

// The rest is a model that's written from the ticket and the rules, on lists of a path's parts.
type Parts = List<Text>

fn parts_of(place: Str) -> Parts {
  if place == "*" { [] } else { place.split('/').map(part => part + "") }
}

fn text_of(parts: Parts) -> Place {
  if parts.is_empty() { "*" } else { Place(parts.join("/")) }
}

data Model { doors: List<Parts>, keys: List<List<Parts>> }

fn Model.new(system: KeySystem) -> Model {
  Model {
    doors: system.doors.map((door, _) => parts_of(door)),
    keys: system.keys.map((_, key) => key.opens.map(place => parts_of(place))),
  }
}

fn Model.count_in(self, place: Parts) -> Int { @doors.count(door => door.starts_with(place)) }

// Says, for each key and each door, whether the one is meant for the other.
fn Model.access(self) -> List<List<Bool>> {
  @keys.map(opens => @doors.map(door => opens.any(place => door.starts_with(place))))
}

fn moved(paths: [Parts], from: Parts, to: Parts) -> List<Parts> {
  paths.map(path => if path.starts_with(from) { to + path[from.size..] } else { path })
}

fn Model.after(self, from: Parts, to: Parts) -> Model {
  Model { doors: moved(@doors, from, to), keys: @keys.map(opens => moved(opens, from, to)) }
}

type Outcome = done | no_door | name_taken | door_is_group | key_in_the_way

fn Model.outcome(self, from: Parts, to: Parts) -> Outcome {
  next = @after(from, to)
  if @count_in(from) == 0 { return :no_door }
  if @count_in(to) > 0 { return :name_taken }
  if next.doors.any(door => next.count_in(door) > 1) { return :door_is_group }
  has_empty_place = next.keys.any(opens => opens.any(place => next.count_in(place) == 0))
  if has_empty_place or next.access() != @access() { :key_in_the_way } else { :done }
}

// Renames in both the library and the model, and compares them.
fn compare(edit system: KeySystem, from: Parts, to: Parts) -> Outcome {
  model = Model(system)
  outcome = model.outcome(from, to)
  next = rename(system, PlacePath(text_of(from)), PlacePath(text_of(to))) catch refusal {
    :no_rename(hindrance) = refusal else panic("a rename was refused as a request")
    expect outcome == match hindrance {
      :no_door(_) => :no_door
      :name_taken(_) => :name_taken
      :door_is_group(_) => :door_is_group
      :empties_place(_, _) | :loses_door(_, _) | :gains_door(_, _) => :key_in_the_way
    }

    return outcome
  }

  expect outcome == :done and Model(next) == model.after(from, to)
  expect next.keyway == system.keyway and next.retired == system.retired
  expect next.doors.values() == system.doors.values()
  expect next.keys.keys() == system.keys.keys()
  expect next.keys.all((name, key) => key.bitting == system.keys[name].bitting)

  // Reading it back checks all of a KeySystem's rules.
  system = json.decode<KeySystem>(json.encode(next))
  outcome
}

// The parts are few, and look alike, so that paths often overlap.
fn any_path(edit rng: random.Rng) -> Parts {
  names: List<Text> = ["a", "ab", "ü"]
  List.filled_by(1 + rng.below(3), _ => names[rng.below(names.size)])
}

fn any_building(edit rng: random.Rng) -> KeySystem {
  var lines = List.filled_by(5, _ => "door {text_of(any_path(edit rng))}") + ["key top opens *"]
  for name in ["ann", "bob", "cy"] {
    lines.push("key {name} opens {text_of(any_path(edit rng))}")
    for _ in 0..2 { lines.push("grant {name} {text_of(any_path(edit rng))}") }
  }

  var system = after(KeySystem(office().keyway), "past old 8888")
  for line in lines {
    system = after(system, line) catch Refusal(_) { continue }
  }

  system
}

test "renames are carried out, or refused, just as the model finds" {
  var rng = random.new(1), outcomes = Set<Outcome>()
  for _ in 0..100 {
    var system = any_building(edit rng)
    for _ in 0..100 {
      outcomes.add(compare(edit system, any_path(edit rng), any_path(edit rng)))
    }
  }

  expect outcomes == Set.of(Outcome.all)
}
