#!/usr/bin/env python3
# Rekeys blocks of flats, and a campus, with the built program.
from helpers import DOORS, FLOORS, GROUPS, cylinders_in, hierarchy, keys_in, lines_of, new, retired_in, run


def plan(file, depths, seed, request, *options):
    new(file, depths, seed)
    return keys_in(run("apply", file, "-", *options, request=request))


def flats(count):
    return ["door lobby", "key top opens *"] + [f"door flat/{n}\nkey k{n} opens flat/{n} lobby" for n in range(count)]


def replace(file, name, *options, seconds=10):
    """Returns the extra keys, which have to be surely the cheapest."""
    printed = run("apply", file, "-", "--rekey", *options, request=[f"replace {name}"], seconds=seconds)
    assert "note: a cheaper rekeying may exist" not in printed
    extra = [words[0] for words in lines_of("note:", printed) if words[1:] == ["is", "replaced", "too"]]
    assert list(keys_in(printed)) == [name] + extra
    return extra


def replace_each_tight_tenant():
    """The extra keys are the fewest that have one of the lost key's cuts."""
    tenants = plan("tight", ["0-9"], 1, flats(100), "--tight")
    top = tenants.pop("top")
    for name, lost in tenants.items():
        positions = [at for at in range(6) if top[at] != lost[at]]
        remedies = [[other for other in tenants if other != name and tenants[other][at] == lost[at]] for at in positions]
        extra = replace("tight", name, "--tight", "--dry-run")
        assert extra in remedies and len(extra) == min(map(len, remedies))


def lose_two_step_keys_in_turn(seed):
    file = f"two-step-{seed}"
    before = plan(file, ["1,3,5,7,9", "0,2,4,6,8"] * 3, seed, flats(24))
    lost = []
    for turn in range(60):
        name = f"k{turn % 24}"
        replaced = [name] + replace(file, name)
        lost += [before[each] for each in replaced]
        shown = run("show", file)
        after = keys_in(shown)
        assert {each for each in before if after[each] != before[each]} == set(replaced)
        before = after

    assert retired_in(shown) == lost
    for cylinder in cylinders_in(shown).values():
        assert not any(all(cut in depths for cut, depths in zip(cuts, cylinder)) for cuts in lost)


def replace_a_tight_wings_master():
    """It takes all the keys below it."""
    plan("campus", ["0-9"], 1, hierarchy(DOORS, GROUPS), "--tight")
    assert replace("campus", "w1", seconds=None) == [place for place in FLOORS + DOORS if place.startswith("w1/")]


replace_each_tight_tenant()
lose_two_step_keys_in_turn(seed=1)
# Here the search for some choice's bittings gives up at first, and has to be made again with more effort.
lose_two_step_keys_in_turn(seed=12)
replace_a_tight_wings_master()
