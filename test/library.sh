#!/bin/sh
# Adds the library to another project, as README.md says to, and calls it. It starts in an empty folder.
set -eu

library=$(cd "$(dirname "$0")/.." && pwd)
stet new caller tool empty
cd caller
stet add "$library" locks/masterkey

cat > src/main.stet <<'END'
import json
import locks/masterkey { KeySystem, Keyway, NewKey, Request, Search }

fn main() {
  search = Search { seed: 1 }
  empty = KeySystem(Keyway { depths: List.filled(5, [1, 2, 3, 4, 5, 6]), max_step: 4 })
  keys = [NewKey { name: "top", opens: ["*"] }, NewKey { name: "ann", opens: ["east/101"] }]
  planned = masterkey.apply(empty, Request { doors: ["east/101", "east/102"], keys }, search)

  system = json.decode<KeySystem>(json.encode(planned))
  Console.print(system.doors_opened_by(system.keys["ann"].bitting).join(" "))
  _ = masterkey.apply(system, Request { retire: ["bob"] }, search) catch refusal {
    Console.print(masterkey.explain(refusal))
  }
}
END

[ "$(stet run src/main.stet)" = "east/101
no key in use is named bob" ]
