"""Makes up large caves, and writes their notes, for the scripts beside it."""
import math
import random


class Cave:
    def __init__(self):
        self.truth = [(500000.0, 5400000.0, 1000.0)]
        self.shots = []
        self.fixed = [0]
        self.first_rough = None  # The shots from this one on claim 10,000 times the variance.

    def add_station(self, near, step):
        self.truth.append(tuple(a + b for a, b in zip(self.truth[near], step)))
        self.shots.append((near, len(self.truth) - 1))
        return len(self.truth) - 1

    def wander(self, start, count):
        heading = random.uniform(0, math.tau)
        for _ in range(count):
            heading += random.gauss(0, 0.6)
            length = random.uniform(3, 15)
            step = (length * math.sin(heading), length * math.cos(heading), random.gauss(0, 2))
            start = self.add_station(start, step)
        return start

    def join(self, start, end):
        while math.dist(self.truth[start], self.truth[end]) > 15:
            scale = 9 / math.dist(self.truth[start], self.truth[end])
            pairs = zip(self.truth[start], self.truth[end])
            start = self.add_station(start, [(b - a) * scale + random.gauss(0, 2) for a, b in pairs])
        self.shots.append((start, end))


def branching(stations):
    cave = Cave()
    while len(cave.truth) < stations:
        start = random.randrange(len(cave.truth))
        end = cave.wander(start, random.randint(3, 20))
        if random.random() < 0.3:
            cave.join(end, max(0, start - random.randint(0, 5)))
    cave.fixed += random.sample(range(1, stations), 10)
    return cave


def maze(stations):
    cave, side = Cave(), math.isqrt(stations)
    cave.truth = [
        (8 * x + random.uniform(-3, 3), 8 * y + random.uniform(-3, 3), random.gauss(0, 1))
        for y in range(side)
        for x in range(side)
    ]
    cave.shots = [(at, at + 1) for at in range(side * side) if (at + 1) % side]
    cave.shots += [(at, at + side) for at in range(side * side - side)]
    return cave


def one_loop(stations):
    cave = Cave()
    cave.join(cave.wander(0, stations), 0)
    return cave


def with_side_loops(cave):
    cave.shots += [(at, at + 2) for at in range(0, len(cave.truth) - 2, 5)]
    return cave


def with_rough_resurvey(cave):
    cave.first_rough = len(cave.shots)
    cave.shots *= 2
    return cave


def with_backsights(cave):
    cave.shots += [(end, start) for start, end in cave.shots]
    return cave


def write_notes(cave, reversed_shots, misread_shots=()):
    with open("notes", "w") as notes:
        print("*sd 0.05 1 1", file=notes)
        for index, (start, end) in enumerate(cave.shots):
            if index == cave.first_rough:
                print("*sd 5 100 100", file=notes)
            east, north, up = (b - a for a, b in zip(cave.truth[start], cave.truth[end]))
            tape = abs(math.hypot(east, north, up) + random.gauss(0, 0.05))
            tape += 20 * (index in misread_shots)
            bearing = math.degrees(math.atan2(east, north)) + random.gauss(0, 1)
            bearing += 180 * (index in reversed_shots)
            slope = math.degrees(math.atan2(up, math.hypot(east, north))) + random.gauss(0, 1)
            slope = max(-90, min(90, slope))
            print(f"{start} {end} {tape:.2f} {bearing % 360:.1f} {slope:.1f}", file=notes)
        for station in cave.fixed:
            print("*fix", station, *cave.truth[station], file=notes)
