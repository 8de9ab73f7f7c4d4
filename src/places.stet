// The hierarchy. A door's name is a path, such as east/2/201, and each start of that path, such as
// east or east/2, is a group that holds the door. "*" is the whole building.

// The name of a key.
pub type Name = Text where is_word(it), "a name has to be one word"

// A door, a group or the whole building.
pub type Place = Text where is_place(it), "a place has to be *, or a path such as east/2/201"

// A door or a group.
pub type PlacePath = Place where it != everywhere, "* isn't a door or a group"

pub const everywhere = "*"

// In a request, a word that starts with # begins a comment.
fn is_word(text: Str) -> Bool {
  not text.is_empty()
    and not text.starts_with("#")
    and text.chars.all(c => not c.is_space() and not c.is_unsafe_to_print())
}

fn is_place(text: Str) -> Bool {
  if text == everywhere { return true }
  is_word(text) and not text.has('*') and text.split('/').all(part => not part.is_empty())
}

// Says whether a key for `place` is meant to open `door`.
pub fn covers(place: Str, door: Str) -> Bool {
  // Paths are compared by whole parts, so east covers east/2 and not eastern/2.
  claim result == (place == "*" or place.parts('/').is_prefix_of(door.parts('/')))

  place == everywhere or place == door or is_inside(door, place)
}

pub fn is_inside(door: Str, group: Str) -> Bool {
  claim result == (door != group and group.parts('/').is_prefix_of(door.parts('/')))

  proof parts_of_a_path_inside(door, group)
  door.size > group.size and door[group.size] == '/' and door.starts_with(group)
}

proof fn parts_of_a_path_inside(door: [u8], group: [u8]) {
  claim (door != group and group.parts('/').is_prefix_of(door.parts('/')))
    == (door.size > group.size and door[group.size] == '/' and door[..group.size] == group)

  if group.parts('/').is_prefix_of(door.parts('/')) {
    rest = door.parts('/')[group.parts('/').size..]
    parts_rejoin(door, door.parts('/'), ['/'])
    parts_rejoin(group, group.parts('/'), ['/'])
    prove door.parts('/') == group.parts('/') + rest
  }
}

// Returns what a place is called once `from` has been renamed to `to`.
pub fn renamed(place: Place, from: PlacePath, to: PlacePath) -> Place {
  claim is_renamed(place, result, from, to)

  if not covers(from, place) { return place }
  proof parts_of_a_new_path(place, from, to)
  Place(to + place[from.size..])
}

// A path that begins with all of `from`'s parts has those changed to `to`'s.
pub spec fn parts_after(place: Place, from: PlacePath, to: PlacePath) -> [[u8]] {
  if from.parts('/').is_prefix_of(place.parts('/')) {
    to.parts('/') + place.parts('/')[from.parts('/').size..]
  } else {
    place.parts('/')
  }
}

pub spec fn is_renamed(before: Place, after: Place, from: PlacePath, to: PlacePath) -> Bool {
  after.parts('/') == parts_after(before, from, to) and (covers(from, before) or after == before)
}

proof fn parts_of_a_new_path(place: Place, from: PlacePath, to: PlacePath) {
  require covers(from, place)
  claim from.size <= place.size
  claim (to.bytes + place.bytes[from.size..]).parts('/') == parts_after(place, from, to)

  if place != from {
    rest = place.bytes[from.size + 1..]
    prove place.bytes == from.bytes + ['/'] + rest
  }
}

test renamed {
  "east", "east", "north"         => "north"
  "east/east/#1", "east", "a/süd" => "a/süd/east/#1"
  "east/2", "east", "east/old"    => "east/old/2"
  "eastern/2", "east", "north"    => "eastern/2"
  "a/east", "east", "north"       => "a/east"
  "east", "east/2", "north"       => "east"
  "*", "east", "north"            => "*"
}

// Returns every group that holds one of these doors.
pub fn groups_of(doors: [Place]) -> List<Text> {
  var groups = Set<Text>()
  groups.add(everywhere)
  for door in doors {
    for at, byte in door.bytes {
      if byte == '/' { groups.add(door[..at]) }
    }
  }

  groups.keys()
}

expect groups_of(["a/1/x", "a/2", "b"]) == ["*", "a", "a/1"]

expect covers(each("*", "east", "east/2", "east/2/201"), "east/2/201")
expect not covers(each("eas", "east/20", "east/2/20", "east/2/201/a", "2", "west"), "east/2/201")

expect is_place(each("*", "a", "süd/1.OG/#3"))
expect not is_place(each("", "/a", "a/", "a//b", "a/*", "a b", "#3", "a\u{1b}"))
