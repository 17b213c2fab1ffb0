#!/usr/bin/env python3
"""Runs the built program on large made-up caves, whose true shapes and blunders are known.

An argument multiplies their sizes.
"""
import math
import os
import random
import re
import subprocess
import sys
import time
import xml.etree.ElementTree

SCALE = float(sys.argv[1]) if len(sys.argv) > 1 else 1


class Cave:
    def __init__(self):
        self.truth = [(500000.0, 5400000.0, 1000.0)]
        self.shots = []
        self.fixed = [0]
        self.first_rough = None  # The shots from this one on claim 10,000 times the variance.

    def add_station(self, near, step):
        self.truth.append(tuple(a + b for a, b in zip(self.truth[near], step)))
        self.shots.append((near, len(self.truth) - 1))
        return len(self.truth) - 1

    def wander(self, start, count):
        heading = random.uniform(0, math.tau)
        for _ in range(count):
            heading += random.gauss(0, 0.6)
            length = random.uniform(3, 15)
            step = (length * math.sin(heading), length * math.cos(heading), random.gauss(0, 2))
            start = self.add_station(start, step)
        return start

    def join(self, start, end):
        while math.dist(self.truth[start], self.truth[end]) > 15:
            scale = 9 / math.dist(self.truth[start], self.truth[end])
            pairs = zip(self.truth[start], self.truth[end])
            start = self.add_station(start, [(b - a) * scale + random.gauss(0, 2) for a, b in pairs])
        self.shots.append((start, end))


def branching(stations):
    cave = Cave()
    while len(cave.truth) < stations:
        start = random.randrange(len(cave.truth))
        end = cave.wander(start, random.randint(3, 20))
        if random.random() < 0.3:
            cave.join(end, max(0, start - random.randint(0, 5)))
    cave.fixed += random.sample(range(1, stations), 10)
    return cave


def maze(stations):
    cave, side = Cave(), math.isqrt(stations)
    cave.truth = [
        (8 * x + random.uniform(-3, 3), 8 * y + random.uniform(-3, 3), random.gauss(0, 1))
        for y in range(side)
        for x in range(side)
    ]
    cave.shots = [(at, at + 1) for at in range(side * side) if (at + 1) % side]
    cave.shots += [(at, at + side) for at in range(side * side - side)]
    return cave


def one_loop(stations):
    cave = Cave()
    cave.join(cave.wander(0, stations), 0)
    return cave


def with_side_loops(cave):
    cave.shots += [(at, at + 2) for at in range(0, len(cave.truth) - 2, 5)]
    return cave


def with_rough_resurvey(cave):
    cave.first_rough = len(cave.shots)
    cave.shots *= 2
    return cave


def with_backsights(cave):
    cave.shots += [(end, start) for start, end in cave.shots]
    return cave


def write_notes(cave, reversed_shots, misread_shots=()):
    with open("notes", "w") as notes:
        print("*sd 0.05 1 1", file=notes)
        for index, (start, end) in enumerate(cave.shots):
            if index == cave.first_rough:
                print("*sd 5 100 100", file=notes)
            east, north, up = (b - a for a, b in zip(cave.truth[start], cave.truth[end]))
            tape = abs(math.hypot(east, north, up) + random.gauss(0, 0.05))
            tape += 20 * (index in misread_shots)
            bearing = math.degrees(math.atan2(east, north)) + random.gauss(0, 1)
            bearing += 180 * (index in reversed_shots)
            slope = math.degrees(math.atan2(up, math.hypot(east, north))) + random.gauss(0, 1)
            slope = max(-90, min(90, slope))
            print(f"{start} {end} {tape:.2f} {bearing % 360:.1f} {slope:.1f}", file=notes)
        for station in cave.fixed:
            print("*fix", station, *cave.truth[station], file=notes)


def survey(name, cave, reversed_shots=()):
    write_notes(cave, reversed_shots)
    started = time.time()
    report = subprocess.check_output([os.environ["PROGRAM"], "notes"], text=True)
    print(f"{name}: {len(cave.shots)} shots in {time.time() - started:.1f} s")
    for view in "overhead", "side":
        drawn = xml.etree.ElementTree.parse(f"maps/{view}.svg").find(".//*[@id='passages']")
        assert len(drawn) == len(cave.shots)

    loops = len(cave.shots) - len(cave.truth) + len(cave.fixed)
    assert re.search(f"^{loops:,} loops?:", report, re.M)
    rows = [line.split() for line in report.split("STATIONS (meters)\n")[1].splitlines()[1:]]
    assert len(rows) == len(cave.truth)
    misses = {int(row[0]): math.dist(map(float, row[1:4]), cave.truth[int(row[0])]) for row in rows}
    assert all(misses[station] < 0.001 for station in cave.fixed)
    return report, max(misses.values())


def cpu_per_shot(name, cave):
    before = os.times().children_user
    survey(name, cave)
    return (os.times().children_user - before) / len(cave.shots)


def hunt(name, cave, candidates):
    """Misreads ten tapes by 20 m, and expects the hunt's first ten stretches to have one each."""
    planted = set(random.sample(candidates, 10))
    write_notes(cave, (), planted)
    plain = subprocess.check_output([os.environ["PROGRAM"], "notes"], text=True)
    before = os.times().children_user
    report = subprocess.check_output([os.environ["PROGRAM"], "notes", "--hunt"], text=True)
    seconds = os.times().children_user - before
    print(f"hunt in {name}: {len(cave.shots)} shots in {seconds:.1f} s")
    assert seconds < 60 * SCALE**2

    summary, section, rest = report.split("\n\n", 2)
    assert f"{summary}\n\n{rest}" == plain
    for finding in re.split(r"^\d+\. ", section, flags=re.M)[1:11]:
        ranges = re.findall(r"notes:(\d+)-?(\d*)", finding.splitlines()[0])
        [shot] = [at for at in planted for a, b in ranges if int(a) <= at + 2 <= int(b or a)]
        planted.remove(shot)

        # On a long stretch, five other changes can fit better by luck.
        if tape := re.search(f"at notes:{shot + 2}: tape (\\S+) to (\\S+) ", finding):
            assert abs(float(tape[1]) - float(tape[2]) - 20) < 2, finding
        else:
            assert re.search(r"^   and \d+ more$", finding, re.M), finding
    assert not planted


random.seed(1)
length = int(50_000 * SCALE)
passage = Cave()
passage.wander(0, length)

# Searching around a long loop once for each of its shots would take hundreds of times as long.
limit = 10 * cpu_per_shot("no loops", passage)
assert cpu_per_shot("one loop", one_loop(length)) < limit
assert cpu_per_shot("one loop with side loops", with_side_loops(one_loop(length))) < limit
assert cpu_per_shot("one passage with side loops", with_side_loops(passage)) < limit
assert cpu_per_shot("one loop, surveyed twice", with_rough_resurvey(one_loop(length // 2))) < limit
assert cpu_per_shot("one loop with backsights", with_backsights(one_loop(length // 2))) < limit

# Many files that differ only in their last shots, and a copy of one. Each is compared in full.
trips = [f"trip{index}" for index in range(int(2000 * SCALE))]
start = "*sd 0.05 1 1\n" + "".join(f"{at} {at + 1} 10 0 0\n" for at in range(49))
for name in trips + ["backup"]:
    with open(name, "w") as notes:
        print(f"{start}49 {trips[-1] if name == 'backup' else name} 10 0 0", file=notes)
before = os.times().children_user
refusal = subprocess.run([os.environ["PROGRAM"], *trips, "backup"], capture_output=True, text=True)
assert refusal.returncode == 2 and f"backup is a copy of {trips[-1]}:" in refusal.stderr
assert (os.times().children_user - before) / (50 * len(trips)) < limit

survey("branching", branching(int(100_000 * SCALE)))

cave = maze(int(10_000 * SCALE))
_, worst_miss = survey("maze", cave)
assert worst_miss < 1, worst_miss  # A single route across it drifts by several meters.

planted = set(random.sample(range(len(cave.shots)), 100))
report, _ = survey("maze with blunders", cave, planted)
accused = re.findall(r"^\d+\. probable: .*, at notes:(\d+)$", report, re.M)
found = {int(line) - 2 for line in accused}
print(f"{len(found & planted)} of 100 reversals found, and {len(found - planted)} wrongly blamed")
assert len(found & planted) >= 95 and len(found - planted) <= 2

cave = branching(int(20_000 * SCALE))
closing_shots = [index for index, (start, end) in enumerate(cave.shots) if end < start]
hunt("a branching cave", cave, closing_shots)

cave = maze(int(10_300 * SCALE))
hunt("a maze", cave, range(len(cave.shots)))
