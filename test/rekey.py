#!/usr/bin/env python3
# Rekeys blocks of flats, and a campus, with the built program.
import os
import subprocess


def run(*arguments, request="", seconds=None):
    command = [os.environ["PROGRAM"], *arguments]
    done = subprocess.run(command, input=request, text=True, stdout=subprocess.PIPE, check=True, timeout=seconds)
    return [line.split() for line in done.stdout.splitlines()]


def plan(file, depths, seed, lines, *options):
    hardware = [word for each in depths for word in ("--depths", each)]
    run("new", file, "--positions", "6", *hardware, "--max-step", "7", "--seed", str(seed))
    return keys_in(run("apply", file, "-", *options, request="\n".join(lines)))


def flats(count):
    return ["door lobby", "key top opens *"] + [f"door flat/{n}\nkey k{n} opens flat/{n} lobby" for n in range(count)]


def keys_in(lines):
    return {words[1]: words[3] for words in lines if words[0] == "key"}


def replace(file, name, *options, seconds=10):
    """Returns the extra keys, which have to be surely the cheapest."""
    lines = run("apply", file, "-", "--rekey", *options, request=f"replace {name}", seconds=seconds)
    assert "note: a cheaper rekeying may exist".split() not in lines
    extra = [words[1] for words in lines if words[2:] == ["is", "replaced", "too"]]
    assert list(keys_in(lines)) == [name] + extra
    return extra


# In a tight plan, the extra keys are the fewest that have one of the lost key's cuts.
tenants = plan("tight", ["0-9"], 1, flats(100), "--tight")
top = tenants.pop("top")
for name, lost in tenants.items():
    positions = [at for at in range(6) if top[at] != lost[at]]
    groups = [[other for other in tenants if other != name and tenants[other][at] == lost[at]] for at in positions]
    extra = replace("tight", name, "--tight", "--dry-run")
    assert extra in groups and len(extra) == min(map(len, groups))

# On a two-step system, tenants lose their keys in turn. With seed 12, the search for some choice's
# bittings gives up at first, and has to be made again with more effort.
for seed in [1, 12]:
    file = f"two-step-{seed}"
    before = plan(file, ["1,3,5,7,9", "0,2,4,6,8"] * 3, seed, flats(24))
    lost = []
    for turn in range(60):
        name = f"k{turn % 24}"
        replaced = [name] + replace(file, name)
        lost += [before[each] for each in replaced]
        shown = run("show", file)
        after = keys_in(shown)
        assert {each for each in before if after[each] != before[each]} == set(replaced)
        before = after

    assert [words[2] for words in shown if words[0] == "retired"] == lost
    for cylinder in [words[3:] for words in shown if words[0] == "door"]:
        assert not any(all(cut in depths for cut, depths in zip(cuts, cylinder)) for cuts in lost)

# Among 5,000 tight doors, a wing's master takes all the keys below it.
wings = [f"w{n}" for n in range(5)]
floors = [f"{wing}/{n}" for wing in wings for n in range(10)]
doors = [f"{floor}/{n}" for floor in floors for n in range(100)]
lines = [f"door {door}" for door in doors] + [f"key {p} opens {p}" for p in ["*"] + wings + floors + doors]
plan("campus", ["0-9"], 1, lines, "--tight")
assert replace("campus", "w1", seconds=None) == [place for place in floors + doors if place.startswith("w1/")]
