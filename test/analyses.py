"""Makes up analyses for the scripts, and writes them from FORMAT.md alone. It checks nothing itself.

They mix all four shapes, in shuffled order and under scattered numbers.
"""
import itertools
import os
import struct
import subprocess
from collections import namedtuple

Element = namedtuple("Element", "number part material corners")  # The corners are positions.

CUBE = [(0, 0, 0), (2, 0, 0), (2, 2, 0), (0, 2, 0), (0, 0, 2), (2, 0, 2), (2, 2, 2), (0, 2, 2)]
CUBE_SIDES = [(0, 1, 2, 3), (4, 5, 6, 7), (0, 1, 5, 4), (1, 2, 6, 5), (2, 3, 7, 6), (3, 0, 4, 7)]
FILLINGS = [
    [CUBE],
    [[CUBE[i] for i in wedge] for wedge in [(0, 1, 2, 4, 5, 6), (0, 3, 2, 4, 7, 6)]],
    [[CUBE[i] for i in side] + [(1, 1, 1)] for side in CUBE_SIDES],
    [[CUBE[i] for i in (0, a, b, 6)] for a, b in [(1, 2), (3, 2), (3, 7), (4, 7), (4, 5), (1, 5)]],
]


def minus(a, b):
    return tuple(p - q for p, q in zip(a, b))


def make_analysis(rng, width, start=0):
    solids = []
    for origin in itertools.product(range(-start, -start - 2 * width, -2), repeat=3):
        group = (rng.choice([4, 4, 9]), rng.choice([1, 1, 4]))
        for solid in rng.choice(FILLINGS):
            solids.append((*group, [minus(corner, origin) for corner in solid]))
    rng.shuffle(solids)
    elements = [Element(n, *solid) for n, solid in zip(rng.sample(range(2**32), len(solids)), solids)]
    positions = sorted({corner for element in elements for corner in element.corners})
    rng.shuffle(positions)
    nodes = dict(zip(positions, rng.sample(range(2**32), len(positions))))
    cases = {}
    for number, gap_rate in [(30, 0), (7, 0.02), (12, 0), (5, 0.001)]:
        cases[number] = {
            element.number: None if rng.random() < gap_rate else [rng.randint(-999, 999) for _ in range(6)]
            for element in elements
        }
    return nodes, elements, cases


def save(nodes, elements, cases, unwritten=()):
    """Puts a load case that was never written at each of the `unwritten` rows."""
    blocks = [
        struct.pack("<I32s", number, b"a load")
        + b"".join(struct.pack("<B6f", result is not None, *(result or [77] * 6)) for result in results.values())
        for number, results in cases.items()
    ]
    for row in unwritten:
        blocks.insert(row, bytes(36 + 25 * len(elements)))
    rows = {position: row for row, position in enumerate(nodes)}
    with open("in.gsr", "wb") as file:
        file.write(struct.pack("<8s3I", b"GEARSTR1", len(nodes), len(elements), len(blocks)))
        for position, number in nodes.items():
            file.write(struct.pack("<I3f", number, *position))
        for element in elements:
            corners = [rows[corner] for corner in element.corners]
            file.write(struct.pack("<12I", *element[:3], len(corners), *(corners + [2**32 - 1] * 4)[:8]))
        file.writelines(blocks)


def run(*arguments):
    return subprocess.run([os.environ["PROGRAM"], *arguments], capture_output=True, text=True)
