#!/usr/bin/env python3
"""Finds the peaks of a million elements, in the shapes that would make a plain search take hours."""
import os
import struct
import subprocess

COUNT = 1_000_000


def save_model(corners_of, pull_of, material_of=lambda at: 1):
    """Makes a model of COUNT tetrahedra. Their positions don't matter to the peaks."""
    with open("in.gsr", "wb") as file:
        file.write(struct.pack("<8s3I", b"GEARSTR1", COUNT + 3, COUNT, 1))
        file.writelines(struct.pack("<I3f", row, 0, 0, 0) for row in range(COUNT + 3))
        file.writelines(struct.pack("<8I16x", at, 1, material_of(at), 4, *corners_of(at)) for at in range(COUNT))
        file.write(struct.pack("<I32s", 1, b"pull"))
        file.writelines(struct.pack("<Bf20x", 1, pull_of(at)) for at in range(COUNT))
    subprocess.run([os.environ["PROGRAM"], "extract", "in.gsr", "-o", "out.gsm", "--case=1=1", "--top=0"],
                   check=True, capture_output=True)


def peaks(drop):
    """Gives the report's first line, and each listed peak's node and the size of its zone."""
    lines = subprocess.run([os.environ["PROGRAM"], "peaks", "out.gsm", "--by=tension", f"--drop={drop}"],
                           check=True, capture_output=True, text=True, timeout=60).stdout.splitlines()
    return lines[0], [(int(cells[2]), int(cells[8])) for cells in map(str.split, lines[3:])]


def chain(at):
    return range(at, at + 4)


def fan(at):
    return [0, *range(at + 1, at + 4)]


# The stress is the same everywhere, and one node is a neighbor of all the others.
save_model(fan, lambda at: 100)
for drop in [0, 10, 100]:
    assert peaks(drop) == ("Peaks: 1", [(0, COUNT + 3)])

# A long slope with a ripple on it, whose every crest has most of the slope in its zone.
save_model(chain, lambda at: 2 * COUNT - at + 100 * (at % 10 < 4))
assert peaks(0) == ("Peaks: 100,000", [(0, 1)] + [(node, 1) for node in range(13, 103, 10)])
assert peaks(10)[0] == "Peaks: 1"
assert peaks(100) == ("Peaks: 1", [(0, COUNT + 3)])

# Each of many materials is judged, without a search through all of the points for each.
MATERIALS = 20_000
save_model(chain, lambda at: 1 + at // 50, material_of=lambda at: 1 + at // 50)
limits = [f"--allow={material}=15000" for material in range(1, MATERIALS + 1)]
judged = subprocess.run([os.environ["PROGRAM"], "peaks", "out.gsm", "--by=tension", "--top=0", *limits],
                        capture_output=True, text=True, timeout=60)
assert judged.returncode == 4, judged.stderr
assert judged.stdout.splitlines() == ["Peaks: 20,000", ""] + [
    f"Material {material}: highest {material}, allowed 15000, {'FAIL' if material > 15000 else 'PASS'}"
    for material in range(1, MATERIALS + 1)
]
