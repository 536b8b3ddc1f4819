#!/usr/bin/env python3
"""Runs the built program on made-up cemeteries, and checks it against the stones' true owners.

This takes seconds on an optimized build, and minutes on a development one."""
import os
import random
import re
import subprocess
import sys
import time

sys.dont_write_bytecode = True
import cemetery


def survey(seed, entries, known, strangers):
    """Returns (owner, is confident, candidates) for `known` stones whose owners are in the
    register, and then for `strangers` whose owners aren't."""
    rng = random.Random(seed)
    people = [cemetery.person(rng, number) for number in range(entries + strangers)]
    cemetery.write_register("register.csv", people[:entries])
    cemetery.write_stones("stones.txt", rng, people[:known] + people[entries:])

    start = time.monotonic()
    command = [os.environ["PROGRAM"], "register.csv", "stones.txt"]
    output = subprocess.run(command, check=True, capture_output=True, text=True).stdout
    print(f"{known + strangers} stones against {entries} entries: {time.monotonic() - start:.1f} s")

    results = [
        (block.split("\n")[0], "\nConfident match" in block, re.findall(r"^  (P\d+):", block, re.M))
        for block in re.split(r"^== ", output, flags=re.M)[1:]
    ]
    assert len(results) == known + strangers
    return results[:known], results[known:]


def check(known, strangers, least_confident):
    shown = sum(owner in candidates for owner, _, candidates in known)
    right = sum(sure and candidates == [owner] for owner, sure, candidates in known)
    wrong = [owner for owner, sure, candidates in known + strangers if sure and candidates != [owner]]
    print(f"of {len(known)} owners, {shown} were shown and {right} were confident matches")
    print(f"confident but wrong, counting {len(strangers)} strangers: {wrong}")
    assert shown == len(known)
    assert right >= least_confident * len(known)
    assert right == sum(sure for _, sure, _ in known)
    assert len(wrong) <= len(strangers) // 100


def check_families(entries, count, known_wrong):
    rng = random.Random(entries)
    people = [cemetery.person(rng, number) for number in range(entries)]
    cemetery.write_register("register.csv", people)
    with open("stones.txt", "w") as out:
        stones = cemetery.write_families(out, rng, people, count, 4)

    command = [os.environ["PROGRAM"], "register.csv", "stones.txt"]
    output = subprocess.run(command, check=True, capture_output=True, text=True).stdout
    blocks = re.split(r"^== ", output, flags=re.M)[1:]
    assert len(blocks) == 4 * count

    right, wrong = 0, []
    for at, owners in enumerate(stones):
        matches = [re.search(r"^Confident match.\n  (P\d+):", block, re.M) for block in blocks[4 * at : 4 * at + 4]]
        sure = [(owner, match[1]) for owner, match in zip(owners, matches) if match]
        assert len({entry for _, entry in sure}) == len(sure)
        right += sum(owner == entry for owner, entry in sure)
        wrong += [owner for owner, entry in sure if owner != entry]

    print(f"of {4 * count} people on family stones, {right} were confident matches; wrong: {wrong}")
    assert right >= 0.4 * len(blocks)

    # On one stone, wear has taken a given name and all of WIFE, which leaves the husband's name.
    assert wrong == known_wrong


def check_nobody_is_missed():
    """A search skips the entries that can't be within the margin. With a wider one it skips other
    entries and other work, so on the last survey both have to agree on those within 12 points."""

    def close(*options):
        command = [os.environ["PROGRAM"], "register.csv", "stones.txt", *options]
        output = subprocess.run(command, check=True, capture_output=True, text=True).stdout
        for block in re.split(r"^== ", output, flags=re.M)[1:]:
            found = re.findall(r"^  (P\d+):.*\(score (-?\d+)\)\n(.*)", block, re.M)
            yield [entry for entry in found if int(entry[1]) >= int(found[0][1]) - 12]

    assert list(close()) == list(close("--margin", "30"))


def check_summary(*options):
    """On the last survey, a summary has just what can be picked out of the full reports."""
    command = [os.environ["PROGRAM"], "register.csv", "stones.txt", *options]
    output = subprocess.run(command, check=True, capture_output=True, text=True).stdout
    expected = ""
    for block in re.split(r"^== ", output, flags=re.M)[1:]:
        heading, verdict = block.split("\n")[:2]
        found = re.findall(r"^  (P\d+:.*) \(score -?\d+\)\n.*\n(?:    (Surname .*)\.\n)?", block, re.M)
        owners = [f"{entry} ({understood})" if understood else entry for entry, understood in found]
        expected += f"{heading}\t{verdict}\t{'; '.join(owners) or '-'}\n"

    summary = subprocess.run(command + ["--summary"], check=True, capture_output=True, text=True).stdout
    assert summary == expected


# A parish churchyard, and then a city's cemetery.
check(*survey(1, 2_000, known=1_000, strangers=500), least_confident=0.5)
check_summary()
check(*survey(2, 100_000, known=50, strangers=0), least_confident=0.3)
check_nobody_is_missed()
check_summary()
survey(3, 20_000, known=1_000, strangers=0)
check_nobody_is_missed()
check_families(2_000, 250, ["P187"])
check_families(20_000, 250, [])
check_nobody_is_missed()
check_summary()
check_summary("--margin", "30")
