# What the Python scripts share. With no #! line, this isn't run as a test.
import os
import subprocess

# A campus of 5,000 doors. Its keys are named for their places.
WINGS = [f"w{n}" for n in range(5)]
FLOORS = [f"{wing}/{n}" for wing in WINGS for n in range(10)]
DOORS = [f"{floor}/{n}" for floor in FLOORS for n in range(100)]
GROUPS = ["*"] + WINGS + FLOORS


def run(*arguments, request=(), seconds=None):
    """Runs the built program with a request's lines as its input, and returns what it prints."""
    command = [os.environ["PROGRAM"], *arguments]
    text = "\n".join(request)
    return subprocess.run(command, input=text, text=True, stdout=subprocess.PIPE, check=True, timeout=seconds).stdout


def new(file, depths, seed=1):
    """Starts a system of six positions, with a limit of 7."""
    hardware = [word for each in depths for word in ("--depths", each)]
    run("new", file, "--positions", "6", *hardware, "--max-step", "7", "--seed", str(seed))


def hierarchy(doors, groups):
    """Returns a request for the doors, with a key for each of them and for each group."""
    return [f"door {door}" for door in doors] + [f"key {place} opens {place}" for place in groups + doors]


def lines_of(kind, printed):
    """Returns the other words of each line that begins with this one."""
    return [words[1:] for words in map(str.split, printed.splitlines()) if words[0] == kind]


def keys_in(printed):
    return {words[0]: words[2] for words in lines_of("key", printed)}


def retired_in(printed):
    return [cuts for _, cuts in lines_of("retired", printed)]


def cylinders_in(printed):
    return {words[0]: [depths.split(",") for depths in words[2:]] for words in lines_of("door", printed)}
