#!/usr/bin/env python3
"""Has the built program hunt ten blunders in 20,000 shots, which has to take under a minute."""
import random
import re
import sys

sys.dont_write_bytecode = True
from caves import branching, maze, write_notes
from timing import timed_run


def hunt(name, cave, candidates):
    """Misreads ten tapes by 20 m, and expects the hunt to report a stretch with each of them."""
    planted = set(random.sample(candidates, 10))
    write_notes(cave, (), planted)
    plain, plain_seconds = timed_run("notes")
    hunted, seconds = timed_run("notes", "--hunt")
    print(f"hunt in {name}: {len(cave.shots)} shots in {seconds:.1f} s")

    # A plain run takes under a second, so if it doesn't, the machine is slow or busy.
    assert seconds < 60 * max(1, plain_seconds)

    summary, section, rest = hunted.stdout.split("\n\n", 2)
    assert f"{summary}\n\n{rest}" == plain.stdout
    for finding in re.split(r"^\d+\. ", section, flags=re.M)[1:]:
        ranges = re.findall(r"notes:(\d+)-?(\d*)", finding.splitlines()[0])
        shots = [at for at in planted for a, b in ranges if int(a) <= at + 2 <= int(b or a)]
        planted -= set(shots)

        # Blunders on the same loops can hide each other's causes.
        if len(shots) != 1:
            continue
        [shot] = shots

        # On a long stretch, five other changes can fit better by luck.
        if tape := re.search(f"at notes:{shot + 2}: tape (\\S+) to (\\S+) ", finding):
            assert abs(float(tape[1]) - float(tape[2]) - 20) < 2, finding
        else:
            assert re.search(r"^   and \d+ more$", finding, re.M), finding
    assert not planted


random.seed(1)
cave = branching(20_000)
closing_shots = [index for index, (start, end) in enumerate(cave.shots) if end < start]
hunt("a branching cave", cave, closing_shots)

cave = maze(10_300)
hunt("a maze", cave, range(len(cave.shots)))
