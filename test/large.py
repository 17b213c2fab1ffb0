#!/usr/bin/env python3
"""Runs the built program on large made-up caves, whose true shapes and blunders are known.

An argument multiplies their sizes.
"""
import math
import random
import re
import sys
import xml.etree.ElementTree

sys.dont_write_bytecode = True
from caves import Cave, branching, maze, one_loop, write_notes
from caves import with_backsights, with_rough_resurvey, with_side_loops
from timing import timed_run

SCALE = float(sys.argv[1]) if len(sys.argv) > 1 else 1


def survey(name, cave, reversed_shots=()):
    """Checks a run on the cave. Returns its report, its worst miss in meters and its seconds."""
    write_notes(cave, reversed_shots)
    ran, seconds = timed_run("notes")
    report = ran.stdout
    print(f"{name}: {len(cave.shots)} shots in {seconds:.1f} s")
    for view in "overhead", "side":
        drawn = xml.etree.ElementTree.parse(f"maps/{view}.svg").find(".//*[@id='passages']")
        assert len(drawn) == len(cave.shots)

    loops = len(cave.shots) - len(cave.truth) + len(cave.fixed)
    assert re.search(f"^{loops:,} loops?:", report, re.M)
    rows = [line.split() for line in report.split("STATIONS (meters)\n")[1].splitlines()[1:]]
    assert len(rows) == len(cave.truth)
    misses = {int(row[0]): math.dist(map(float, row[1:4]), cave.truth[int(row[0])]) for row in rows}
    assert all(misses[station] < 0.001 for station in cave.fixed)
    return report, max(misses.values()), seconds


def cpu_per_shot(name, cave):
    _, _, seconds = survey(name, cave)
    return seconds / len(cave.shots)


random.seed(1)
length = int(50_000 * SCALE)
passage = Cave()
passage.wander(0, length)

# Searching around a long loop once for each of its shots would take hundreds of times as long.
limit = 10 * cpu_per_shot("no loops", passage)
assert cpu_per_shot("one loop", one_loop(length)) < limit
assert cpu_per_shot("one loop with side loops", with_side_loops(one_loop(length))) < limit
assert cpu_per_shot("one passage with side loops", with_side_loops(passage)) < limit
assert cpu_per_shot("one loop, surveyed twice", with_rough_resurvey(one_loop(length // 2))) < limit
assert cpu_per_shot("one loop with backsights", with_backsights(one_loop(length // 2))) < limit

# Many files that differ only in their last shots, and a copy of one. Each is compared in full.
trips = [f"trip{index}" for index in range(int(2000 * SCALE))]
start = "*sd 0.05 1 1\n" + "".join(f"{at} {at + 1} 10 0 0\n" for at in range(49))
for name in trips + ["backup"]:
    with open(name, "w") as notes:
        print(f"{start}49 {trips[-1] if name == 'backup' else name} 10 0 0", file=notes)
refusal, seconds = timed_run(*trips, "backup", exit_code=2)
assert f"backup is a copy of {trips[-1]}:" in refusal.stderr
assert seconds / (50 * len(trips)) < limit

# Each shot has names of its own, and the entrance's are all in one chain, most of it unused.
with open("notes", "w") as notes:
    print("*sd 0.05 1 1\n*fix gate0 0 0 0", file=notes)
    notes.writelines(f"from{at} to{at} 10 0 0\n" for at in range(length))
ties = [f"*same to{at} from{at + 1}\n" for at in range(length - 1)]
ties += [f"*same gate{at} gate{at + 1}\n" for at in range(length)] + [f"*same gate{length} from0\n"]
random.shuffle(ties)
with open("ties", "w") as notes:
    notes.writelines(ties)
tied, seconds = timed_run("notes", "ties")
assert f"{length + 1:,} stations: 1 fixed, 0 unplaced" in tied.stdout
assert tied.stdout.split()[-4:] == [f"to{length - 1}", "0.000", f"{10 * length}.000", "0.000"]
assert len(tied.stderr.splitlines()) == 2 * length
assert seconds / length < limit

survey("branching", branching(int(100_000 * SCALE)))

cave = maze(int(10_000 * SCALE))
_, worst_miss, _ = survey("maze", cave)
assert worst_miss < 1, worst_miss  # A single route across it drifts by several meters.

planted = set(random.sample(range(len(cave.shots)), 100))
report, _, _ = survey("maze with blunders", cave, planted)
accused = re.findall(r"^\d+\. probable: .*, at notes:(\d+)$", report, re.M)
found = {int(line) - 2 for line in accused}
print(f"{len(found & planted)} of 100 reversals found, and {len(found - planted)} wrongly blamed")
assert len(found & planted) >= 95 and len(found - planted) <= 2
