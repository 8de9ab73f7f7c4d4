#!/usr/bin/env python3
# Tries the built program on the largest buildings and keyways.
import itertools
import os
import re
import time

from helpers import DOORS, GROUPS, WINGS, cylinders_in, hierarchy, keys_in, new, retired_in, run


def seconds_used():
    """Counts the program's own time, since other tests run beside this one."""
    return os.times().children_user + os.times().children_system


def check_campus(expected_doors, groups):
    """Tries every mixture that each cylinder accepts. Returns the bittings that are in use."""
    shown = run("show", "campus")
    keys, retired, doors = keys_in(shown), retired_in(shown), cylinders_in(shown)
    assert keys.keys() == set(groups + expected_doors) and doors.keys() == set(expected_doors)
    assert all(abs(int(a) - int(b)) <= 7 for cuts in keys.values() for a, b in zip(cuts, cuts[1:]))
    owners = {cuts: name for name, cuts in keys.items()} | dict.fromkeys(retired, "retired")
    assert len(owners) == len(keys) + len(retired)
    for door, cylinder in doors.items():
        wing, floor, _ = door.split("/")
        accepted = map("".join, itertools.product(*cylinder))
        openers = [owners[cuts] for cuts in accepted if cuts in owners]
        assert sorted(openers) == sorted(["*", wing, f"{wing}/{floor}", door]), (door, openers)
    return keys


def plan_the_campus():
    """Returns its keys' bittings."""
    new("campus", ["0-9"])
    run("apply", "campus", "-", request=[f"past old {n * 4999:06}" for n in range(200)])
    start = seconds_used()
    run("apply", "campus", "-", request=hierarchy(DOORS, GROUPS))
    assert seconds_used() - start < 10
    return check_campus(DOORS, GROUPS)


def show_the_campus():
    start = seconds_used()
    shown = run("show", "campus")
    assert seconds_used() - start < 10 and "filed" not in shown
    return shown


def rename_a_wing_and_back(shown):
    start = time.monotonic()
    renamed = run("rename", "campus", "w0", "north").splitlines()
    assert time.monotonic() - start < 10
    assert renamed == [f"renamed {door} to north{door[2:]}" for door in DOORS[:1000]]

    # The keys keep their names.
    assert run("show", "campus") == re.sub(r"\b(opens|door|to) w0\b", r"\1 north", shown)
    run("rename", "campus", "north", "w0")
    assert run("show", "campus") == shown


def replace_keys_and_add_a_floor(before):
    lost = ["*", "w1", "w2/3", "w4/9/99"]
    for name in lost:
        run("apply", "campus", "-", request=[f"replace {name}"])

    later = [f"w0/10/{n}" for n in range(100)]
    run("apply", "campus", "-", request=hierarchy(later, ["w0/10"]))
    after = check_campus(DOORS + later, GROUPS + ["w0/10"])
    assert all((after[name] != cuts) == (name in lost) for name, cuts in before.items())
    assert all(any(now < was for now, was in zip(after[name], before[name])) for name in lost)


def nearly_fill_a_two_step_system():
    new("two-step", ["0,2,4,6,8", "1,3,5,7,9"] * 3)
    floors = [f"{wing}/{n}" for wing in WINGS[:4] for n in range(4)]
    rooms = [f"{floor}/{n}" for floor in floors for n in range(100)]
    planned = run("apply", "two-step", "-", request=hierarchy(rooms, ["*"] + WINGS[:4] + floors))
    assert planned.count(" cut ") == 1621


def check_a_share_on_the_largest_keyway():
    """The door accepts every depth but a few at the first position."""
    run("new", "widest", "--positions", "255", "--depths", "0-63", "--max-step", "9")
    keys = [f"key k{n} cut {'.'.join(map(str, [max(n, 5)] + [n] * 254))} opens a" for n in range(64)]
    ways = [1] * 64  # How many ways there are to finish a key, after a cut of each depth.
    for _ in range(254):
        ways = [sum(ways[max(depth - 9, 0) : depth + 10]) for depth in range(64)]
    warning = f"warning: a accepts {100 * sum(ways[5:]) // sum(ways)}% of the keys that can be cut"
    assert run("apply", "widest", "-", request=["door a"] + keys).splitlines()[-1] == warning


bittings = plan_the_campus()
rename_a_wing_and_back(show_the_campus())
replace_keys_and_add_a_floor(bittings)
nearly_fill_a_two_step_system()
check_a_share_on_the_largest_keyway()
