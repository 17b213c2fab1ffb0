#!/usr/bin/env python3
"""Has the built program reach its notes by each kind of link, with the maps in each place."""
import itertools
import os
import pathlib
import subprocess
import tempfile

NOTES = b"*sd 0.05 1 1\n*fix a 0 0 0\na b 10 0 0\nb a 10.1 180 0\n"
MAPS = ["overhead.svg", "side.svg"]

# The program runs in work/. The notes are outside it, and each of these names leads to them.
LINKS = {
    "work/folder": "../real",
    "work/file": "../real/trip",
    "work/chain": "folder/trip",
    "work/maps/folder": "../../real",
    "work/maps/file": "../../real/trip",
    "work/out/file": "../file",
    "work/away": "../other",
}
NAMES = ["../real/trip", "folder/trip", "file", "chain", "maps/folder/trip", "maps/file", "out/file"]
FOLDERS = [None, ".", "..", "maps", "out", "new/east", "folder", "away", "../real"]


def files_in(top):
    """What each file holds, and None for each folder and link."""
    return {
        path: path.read_bytes() if path.is_file() and not path.is_symlink() else None
        for folder, folders, files in os.walk(top)
        for path in (pathlib.Path(folder, name) for name in folders + files)
    }


def run(name, folder, more_links={}):
    """Returns the run, the maps that it left, and every other path that it made or changed."""
    top = pathlib.Path(tempfile.mkdtemp(dir=".")).resolve()
    for made in "real", "other", "work/maps", "work/out":
        (top / made).mkdir(parents=True)
    (top / "real/trip").write_bytes(NOTES)
    (top / "other/kept").write_bytes(b"kept")
    for at, target in {**LINKS, **more_links}.items():
        (top / at).symlink_to(target)

    before = files_in(top)
    args = [name.format(top=top)] + (["--maps", folder] if folder else [])
    ran = subprocess.run([os.environ["PROGRAM"], *args], cwd=top / "work", capture_output=True)
    after = files_in(top)
    changed = {path for path in {*before, *after} if before.get(path, 0) != after.get(path, 0)}
    place = (top / "work" / (folder or "maps")).resolve()
    maps = [after.get(place / map) for map in MAPS]
    changed -= {place / map for map in MAPS}
    return ran, maps, {str(path.relative_to(top)) for path in changed}


usual, usual_maps, _ = run("../real/trip", None)
assert usual.returncode == 0 and usual.stdout.startswith(b"2 shots") and all(usual_maps)

# Where the maps go never changes whether the notes can be read.
for name, folder in itertools.product(NAMES + ["{top}/work/file"], FOLDERS):
    ran, maps, changed = run(name, folder)
    assert (ran.returncode, ran.stdout, ran.stderr) == (0, usual.stdout, b""), (name, folder, ran)
    assert maps == usual_maps, (name, folder)
    assert changed == ({"work/new", "work/new/east"} if folder == "new/east" else set()), changed

# A map never overwrites them, whichever links lead each of the two there.
for map, folder, target in itertools.product(MAPS, ["maps", "out"], ["file", "../real/trip"]):
    for name in NAMES + [f"{folder}/{map}"]:
        ran, maps, changed = run(name, folder, {f"work/{folder}/{map}": f"../{target}"})
        assert ran.returncode == 2 and b"would overwrite the notes" in ran.stderr, (name, map, ran)
        assert not any(maps) and not changed, (name, map, changed)

# A link in the maps' folder doesn't let the program write outside it.
for map, target in itertools.product(MAPS, ["kept", "new"]):
    ran, _, changed = run("file", None, {f"work/maps/{map}": f"../../other/{target}"})
    assert ran.returncode == 3 and not changed, (map, target, ran, changed)

for folder in "maps/folder", "maps/folder/new":
    ran, maps, changed = run("file", folder)
    assert ran.returncode == 3 and not any(maps) and not changed, (folder, ran, changed)
