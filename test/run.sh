#!/bin/sh
# Runs the built program, $PROGRAM, on real files. It starts in an empty folder.
set -eu

plan() {
  "$PROGRAM" new "$1" --positions 12 --depths 0-9 --max-step 7
  printf 'door a b\nkey top opens *\nkey a opens a\n' | "$PROGRAM" apply "$1" - > "$1.out"
}

plan first
plan second

# Two buildings don't get the same keys, and only their owner can read the bittings.
if cmp -s first.out second.out; then exit 1; fi
ls -l first | grep -q '^-rw------- *'

lost=$(awk '$1 == "key" && $2 == "a" { print $4 }' first.out)
[ "$("$PROGRAM" opens first "$lost")" = a ]
echo 'replace a' | "$PROGRAM" apply first - | grep -q "^retired a $lost"
[ -z "$("$PROGRAM" opens first "$lost")" ]
