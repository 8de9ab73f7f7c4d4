// What the tests of several modules share.
import ./allocator { Search }
import ./key_system { KeySystem }
import ./keyway { Keyway, parse_depths }
import ./places { Place }
import ./rekeying { Rekeying, rekey }
import ./report
import ./request_text { parse }
import ./requests { NewKey, Request }

// The request in README.md's first example.
pub const example = """
  door east/101 east/102 west/201
  key top opens *
  key east-master opens east
  key ann opens east/101
  key bob opens east/102 west/201
  past old-master 351426
  """

// Every position has the same depths, which are written as for --depths.
pub fn empty(positions: Size, depths: Str, max_step: Size) -> KeySystem {
  list = parse_depths(depths) else panic("the test's depths are mistyped")
  KeySystem(Keyway { depths: List.filled(positions, list), max_step })
}

pub fn after(system: KeySystem, request: Str, seed: Int = 1) -> KeySystem {
  requests.apply(system, parse(request), Search { seed })
}

pub fn rekeyed(system: KeySystem, request: Str, seed: Int = 1) -> Rekeying {
  rekey(system, parse(request), Search { seed })
}

// Returns what `apply` prints for the request.
pub fn printed(system: KeySystem, request: Str, seed: Int = 1) -> Text {
  report.applied(system, Rekeying { system: after(system, request, seed) }, parse(request).replace)
}

pub fn key_for(place: Place) -> NewKey { NewKey { name: place, opens: [place] } }

// A key for every door and every group. [2, 5] is two groups of five doors.
pub fn hierarchy(shape: [Size]) -> Request {
  var level: List<Text> = [""], keys: List<NewKey> = [key_for("*")]
  for count in shape {
    level = level.flat_map(above => List.filled_by(count, n => "{above}/{n}".trim_prefix("/") + ""))
    for place in level { keys.push(key_for(place)) }
  }

  Request { doors: level.map(door => Place(door)), keys }
}

// This allows no extra effort, so a layout has to work at its first try.
pub fn plan(system: KeySystem, request: Request, seed: Int) -> KeySystem {
  requests.apply(system, request, Search { seed, effort: 0 })
}

pub fn plan_tightly(system: KeySystem, request: Request, seed: Int) -> KeySystem {
  requests.apply(system, request, Search { seed, effort: 0, is_tight: true })
}
