#!/usr/bin/env python3
# Plans, renames and rekeys 5,000 doors with the built program, and checks what it prints against
# the spec. Then fills a two-step system, and checks a warning's figure on the largest keyway.
import itertools
import os
import re
import subprocess
import time


def run(*arguments, request=""):
    command = [os.environ["PROGRAM"], *arguments]
    return subprocess.run(command, input=request, text=True, stdout=subprocess.PIPE, check=True).stdout


def seconds_used():
    """Counts the program's own time, since other tests run beside this one."""
    return os.times().children_user + os.times().children_system


def check(places, expected_doors):
    """Tries every mixture that each cylinder accepts. Returns the bittings that are in use."""
    keys, retired, doors = {}, [], {}
    for words in map(str.split, run("show", "campus").splitlines()):
        if words[0] == "key":
            keys[words[1]] = words[3]
        elif words[0] == "retired":
            retired.append(words[2])
        elif words[0] == "door":
            doors[words[1]] = [depths.split(",") for depths in words[3:]]

    assert keys.keys() == places.keys() and doors.keys() == set(expected_doors)
    assert all(abs(int(a) - int(b)) <= 7 for cuts in keys.values() for a, b in zip(cuts, cuts[1:]))
    owners = {cuts: places[name] for name, cuts in keys.items()} | dict.fromkeys(retired, "retired")
    assert len(owners) == len(keys) + len(retired)
    for door, cylinder in doors.items():
        wing, floor, _ = door.split("/")
        accepted = map("".join, itertools.product(*cylinder))
        openers = [owners[cuts] for cuts in accepted if cuts in owners]
        assert sorted(openers) == sorted(["*", wing, f"{wing}/{floor}", door]), (door, openers)
    return keys


def add(doors, groups, places):
    places.update({place: place for place in groups + doors})
    lines = [f"door {door}" for door in doors] + [f"key {p} opens {p}" for p in groups + doors]
    run("apply", "campus", "-", request="\n".join(lines))


run("new", "campus", "--positions", "6", "--depths", "0-9", "--max-step", "7", "--seed", "1")
run("apply", "campus", "-", request="\n".join(f"past old {n * 4999:06}" for n in range(200)))

wings = [f"w{n}" for n in range(5)]
floors = [f"{wing}/{n}" for wing in wings for n in range(10)]
doors = [f"{floor}/{n}" for floor in floors for n in range(100)]
places = {}
start = seconds_used()
add(doors, ["*"] + wings + floors, places)
assert seconds_used() - start < 10
before = check(places, doors)

# The keys are named for their places, and keep those names.
start = seconds_used()
shown = run("show", "campus")
assert seconds_used() - start < 10 and "filed" not in shown
start = time.monotonic()
renamed = run("rename", "campus", "w0", "north").splitlines()
assert time.monotonic() - start < 10
assert renamed == [f"renamed {door} to north{door[2:]}" for door in doors[:1000]]
assert run("show", "campus") == re.sub(r"\b(opens|door|to) w0\b", r"\1 north", shown)
run("rename", "campus", "north", "w0")
assert run("show", "campus") == shown

lost = ["*", "w1", "w2/3", "w4/9/99"]
for name in lost:
    run("apply", "campus", "-", request=f"replace {name}")

later = [f"w0/10/{n}" for n in range(100)]
add(later, ["w0/10"], places)
after = check(places, doors + later)
assert all((after[name] != cuts) == (name in lost) for name, cuts in before.items())
assert all(any(new < old for new, old in zip(after[name], before[name])) for name in lost)

# A two-step system that's nearly full.
run("new", "two-step", "--positions", "6", *["--depths", "0,2,4,6,8", "--depths", "1,3,5,7,9"] * 3, "--max-step", "7", "--seed", "1")
groups = ["*"] + wings[:4] + [f"{wing}/{n}" for wing in wings[:4] for n in range(4)]
rooms = [f"{floor}/{n}" for floor in groups[5:] for n in range(100)]
lines = [f"door {door}" for door in rooms] + [f"key {p} opens {p}" for p in groups + rooms]
assert run("apply", "two-step", "-", request="\n".join(lines)).count(" cut ") == 1621

# The largest keyway, with a door that accepts every depth but a few at the first position.
run("new", "widest", "--positions", "255", "--depths", "0-63", "--max-step", "9")
lines = [f"key k{n} cut {'.'.join(map(str, [max(n, 5)] + [n] * 254))} opens a" for n in range(64)]
ways = [1] * 64  # How many ways there are to finish a key, after a cut of each depth.
for _ in range(254):
    ways = [sum(ways[max(depth - 9, 0) : depth + 10]) for depth in range(64)]
warning = f"warning: a accepts {100 * sum(ways[5:]) // sum(ways)}% of the keys that can be cut"
assert run("apply", "widest", "-", request="\n".join(["door a"] + lines)).splitlines()[-1] == warning
