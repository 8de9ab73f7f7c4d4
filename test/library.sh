#!/bin/sh
# Adds the library to another project, as README.md says to, and calls it. It starts in an empty folder.
set -eu

library=$(cd "$(dirname "$0")/.." && pwd)
stet new caller tool empty
cd caller
stet add "$library" locks/masterkey

cat > src/main.stet <<'END'
import json
import locks/masterkey { KeySystem, Keyway, NewKey, Rekeying, Request, RetiredKey, Search, Share }

fn main() {
  search = Search { seed: 1 }
  empty = KeySystem(Keyway { depths: List.filled(5, [1, 2, 3, 4, 5, 6]), max_step: 4 })
  keys = [NewKey { name: "top", opens: ["*"] }, NewKey { name: "ann", opens: ["east/101"] }]
  planned = masterkey.apply(empty, Request { doors: ["east/101", "east/102"], keys }, search)

  system = json.decode<KeySystem>(json.encode(planned))
  Console.print(system.doors_opened_by(system.keys["ann"].bitting).join(" "))
  replace_ann(system)
  lock_out_a_copy(system)
  rename_the_wing(system)
  run_out_of_bittings()
  _ = masterkey.apply(system, Request { retire: ["bob"] }, search) catch refusal {
    Console.print(masterkey.explain(refusal))
  }
}

fn replace_ann(system: KeySystem) {
  after = masterkey.apply(system, Request { replace: ["ann"] }, Search { seed: 1, is_tight: true })
  share: Share = after.share_of("east/102") else panic("the door was added")
  Console.print("{share.turning} of {share.cuttable} is {share.percent()}%")
  lost = system.keys["ann"].bitting
  Console.print("{masterkey.can_be_filed(lost, into: after.keys["ann"].bitting)}")
  Console.print("{masterkey.can_be_filed(lost, into: [6, 6, 6, 6, 6])}")
}

fn lock_out_a_copy(system: KeySystem) {
  request = Request { past_keys: [RetiredKey { name: "copy", bitting: system.keys["ann"].bitting }] }
  after: Rekeying = masterkey.rekey(system, request, Search { seed: 1 })
  Console.print("{after.extra.join(" ")} {after.is_cheapest} {after.system.retired.size}")
  _ = masterkey.rekey(system, Request { ..request, keep: ["ann"] }, Search { seed: 1 }) catch refusal {
    Console.print(masterkey.explain(refusal).lines()[2])
  }
}

fn run_out_of_bittings() {
  keys = [NewKey { name: "ann", opens: ["a"] }]
  empty = KeySystem(Keyway { depths: [[1]], max_step: 0 })
  full = masterkey.apply(empty, Request { doors: ["a"], keys }, Search { seed: 1 })
  request = Request { replace: ["ann"] }
  _ = masterkey.apply(full, request, Search { seed: 1 }) catch refusal {
    Console.print(masterkey.explain(refusal, request).lines()[2])
  }

  _ = masterkey.rekey(full, request, Search { seed: 1 }) catch refusal {
    Console.print("{refusal is :no_bitting_freed("ann", :none_for_key, _, true)}")
    Console.print(masterkey.explain(refusal))
  }
}

fn rename_the_wing(system: KeySystem) {
  paths = ["*", "a//b", "north"].filter_map(text => masterkey.PlacePath.of(text))
  after = masterkey.rename(system, "east", paths[0])
  Console.print(after.doors_opened_by(system.keys["ann"].bitting).join(" "))
  _ = masterkey.rename(after, "east", "west") catch refusal {
    Console.print(masterkey.explain(refusal))
  }
}
END

[ "$(stet run src/main.stet)" = "east/101
1 of 6306 is 0%
false
true
ann true 2
No other keys can be replaced to make this safe.
north/101
there's no door or group named east
A rekeying with --rekey may free a bitting.
true
no safe bitting remains for ann. With each one that can be cut:
  it would let retired ann (1) into a
No other keys can be replaced to make this safe.
no key in use is named bob" ]
