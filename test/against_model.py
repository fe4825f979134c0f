#!/usr/bin/env python3
"""Compares the built program's answers with a slow, plain model that works on the whole mesh.

`compare` runs extract once, and each `check_` function compares one part of what comes of it. The
largest meshes are longer than the blocks that the program reads.
"""
import csv
import itertools
import math
import random
from collections import Counter, defaultdict
from functools import cache

from analyses import make_analysis, minus, run, save

COMPONENTS = ["xx", "yy", "zz", "xy", "yz", "zx"]


def height(plane, point):
    """Is positive if the plane's first three points run counterclockwise, seen from the point."""
    u, v, w = (minus(p, plane[0]) for p in (plane[1], plane[2], point))
    return sum(w[i] * (u[i - 2] * v[i - 1] - u[i - 1] * v[i - 2]) for i in range(3))


@cache
def hull(corners):
    """Finds a convex solid's faces by geometry, with no table of shapes."""
    faces = set()
    for plane in itertools.permutations(corners, 3):
        if all(height(plane, corner) <= 0 for corner in corners):
            faces.add(tuple(i for i, corner in enumerate(corners) if height(plane, corner) == 0))
    return faces


def faces_of(element):
    shape = tuple(minus(corner, element.corners[0]) for corner in element.corners)
    return [frozenset(element.corners[i] for i in face) for face in hull(shape)]


def center(element):
    return [sum(values) / len(values) for values in zip(*element.corners)]


def von_mises(stress):
    mean = sum(stress[:3]) / 3
    return math.sqrt(1.5 * sum((s - mean) ** 2 for s in stress[:3]) + 3 * sum(s * s for s in stress[3:]))


def principals(stress):
    """Solves the cubic, which is precise enough for random stresses. The largest comes first."""
    mean, size = sum(stress[:3]) / 3, von_mises(stress) / 3
    a, b, c = ((s - mean) / size for s in stress[:3])
    d, e, f = (s / size for s in stress[3:])
    angle = math.acos((a * b * c + 2 * d * e * f - a * e * e - b * f * f - c * d * d) / 2) / 3
    return sorted((mean + 2 * size * math.cos(angle + k * math.tau / 3) for k in range(3)), reverse=True)


MEASURES = {
    "mises": von_mises,
    "tension": lambda stress: principals(stress)[0],
    "compression": lambda stress: -principals(stress)[2],
    "shear": lambda stress: (principals(stress)[0] - principals(stress)[2]) / 2,
}


def severity_of(formula, stress):
    return formula(stress) if formula(stress) >= 1e-6 * max(map(abs, stress)) else 0


def table(name):
    shown = run("show", "out.gsm", name)
    assert shown.returncode == 0, shown.stderr
    return list(csv.DictReader(shown.stdout.splitlines()))


def numbers(cell):
    return [int(word) for word in cell.split()]


def expected_values(nodes, elements, cases, factors):
    """Gives the stress, or None, at each node, part and material of the whole model."""
    meeting = defaultdict(list)
    for element in elements:
        for corner in element.corners:
            meeting[nodes[corner], element.part, element.material].append(element.number)
    values = {}
    for place, around in meeting.items():
        loads = [(factor, cases[case][number]) for case, factor in factors.items() for number in around]
        is_known = all(result is not None for _, result in loads)
        values[place] = [sum(f * r[i] for f, r in loads) / len(around) for i in range(6)] if is_known else None
    return values


def compare(analysis, factors, options, is_inside):
    """The analysis has to be saved already. `is_inside` says which elements the options should keep."""
    nodes, elements, cases = analysis
    arguments = options.split() + [f"--case={case}={factor}" for case, factor in factors.items()]
    extracted = run("extract", "in.gsr", "-o", "out.gsm", *arguments)

    inside = [element for element in elements if is_inside(element)]
    everywhere = expected_values(nodes, elements, cases, factors)
    places = {(nodes[c], e.part, e.material) for e in inside for c in e.corners}
    stresses = {place: everywhere[place] for place in places}
    known = {place: stress for place, stress in stresses.items() if stress is not None}
    assert extracted.returncode == (0 if len(known) == len(places) else 3), extracted

    points, faces = table("points"), table("faces")
    check_points(nodes, stresses, points)
    check_elements(nodes, inside, points, table("elements"))
    check_faces(nodes, elements, inside, faces)
    check_ranking(nodes, known, extracted.stdout)
    check_warning(nodes, elements, cases, factors, places, len(places) - len(known), extracted.stdout)

    on_cuts = {node for row in faces if row["kind"] == "cut" for node in numbers(row["nodes"])}

    # Finding every point's zone on its own would take too long in the largest regions.
    if len(places) < 1000:
        check_peaks(nodes, inside, known, on_cuts, extracted)
    check_allowables(stresses, on_cuts)


def place_of(point):
    return int(point["node"]), int(point["part"]), int(point["material"])


def check_points(nodes, stresses, points):
    """The factors are exact in binary, so the components have to match to the last bit."""
    assert sorted(map(place_of, points)) == sorted(stresses)
    for row in points:
        assert nodes[tuple(float(row[axis]) for axis in "xyz")] == int(row["node"])
        stress = stresses[place_of(row)]
        if stress is None:
            assert all(row[name] == "NaN" for name in COMPONENTS + ["von_mises"]), row
        else:
            assert [float(row[name]) for name in COMPONENTS] == stress, row
            assert math.isclose(float(row["von_mises"]), von_mises(stress), rel_tol=1e-12)


def check_elements(nodes, inside, points, rows):
    place_at = [place_of(point) for point in points]
    for element, row in zip(inside, rows, strict=True):
        assert [int(row[name]) for name in ["element", "part", "material"]] == list(element[:3])
        assert numbers(row["nodes"]) == [nodes[corner] for corner in element.corners]
        assert [place_at[at] for at in numbers(row["points"])] == [
            (nodes[corner], element.part, element.material) for corner in element.corners
        ]


def check_faces(nodes, elements, inside, rows):
    in_model = Counter(face for element in elements for face in faces_of(element))
    in_region = Counter(face for element in inside for face in faces_of(element))
    expected = Counter(
        (element.number, face, "surface" if in_model[face] == 1 else "cut")
        for element in inside for face in faces_of(element) if in_region[face] == 1
    )
    positions = {number: position for position, number in nodes.items()}
    centers = {element.number: center(element) for element in inside}
    found = Counter()
    for row in rows:
        corners = [positions[number] for number in numbers(row["nodes"])]
        found[int(row["element"]), frozenset(corners), row["kind"]] += 1
        for start in range(len(corners)):
            assert height(corners[start:] + corners[:start], centers[int(row["element"])]) < 0, row
    assert found == expected


def check_ranking(nodes, stresses, report):
    worst = sorted(stresses, key=lambda place: (-von_mises(stresses[place]), place))[:10]
    positions = {number: position for position, number in nodes.items()}
    listed = [line.split() for line in report.splitlines() if line.lstrip()[:1].isdigit()]
    assert listed == [
        [str(rank), "%.6g" % von_mises(stresses[place]), *map(str, place + positions[place[0]])]
        for rank, place in enumerate(worst, 1)
    ], report


def check_warning(nodes, elements, cases, factors, places, unknown_count, report):
    """Each load case is blamed for just the elements that it lacks, and that meet at a point."""
    needed = [e.number for e in elements if any((nodes[c], e.part, e.material) in places for c in e.corners)]
    expected = []
    for case in factors:
        lacking = [str(number) for number in needed if cases[case][number] is None]
        if lacking:
            count = f"{len(lacking):,} element" + "s" * (len(lacking) > 1)
            listed = lacking[:10] + ["..."] * (len(lacking) > 10)
            expected.append(f"Case {case} has no result for {count}: {', '.join(listed)}")
    if expected:
        expected[:0] = [
            f"INCOMPLETE: results are missing for {unknown_count:,} of {len(places):,} points.",
            "They have no value and aren't ranked, so the true peak may be higher.",
        ]
    warning = itertools.dropwhile(lambda line: not line.startswith("INCOMPLETE"), report.splitlines())
    assert list(warning) == expected, report


def check_peaks(nodes, inside, stresses, on_cuts, extracted):
    neighbors = defaultdict(set)
    for element in inside:
        corners = {(nodes[corner], element.part, element.material) for corner in element.corners}
        for place in corners:
            neighbors[place] |= corners
    positions = {number: position for position, number in nodes.items()}
    warning = [line for line in extracted.stdout.splitlines() if line.startswith(("INCOMPLETE", "They"))]

    for (name, formula), drop in itertools.product(MEASURES.items(), [0, 12.5, 45, 100]):
        severities = {place: severity_of(formula, stress) for place, stress in stresses.items()}
        rank = lambda place: (-severities[place], place)
        zones = {place: zone_of(place, severities, neighbors, drop) for place in severities if severities[place] > 0}
        peaks = sorted((place for place in zones if min(zones[place], key=rank) == place), key=rank)
        expected = []
        for at, place in enumerate(peaks, 1):
            notes = ["cut"] * any(node in on_cuts for node, _, _ in zones[place])
            notes += ["missing"] * any(neighbors[member] - severities.keys() for member in zones[place])
            cells = [at, "%.6g" % severities[place], *place, *positions[place[0]], len(zones[place])]
            expected.append([*map(str, cells), ",".join(notes) or "-"])

        found = run("peaks", "out.gsm", f"--by={name}", f"--drop={drop}", "--top=1000")
        sections = [section.splitlines() for section in found.stdout.split("\n\n")]
        assert found.returncode == extracted.returncode, found
        assert sections.pop(0) == [f"Peaks: {len(peaks)}"], found
        if peaks:
            assert [line.split() for line in sections.pop(0)[1:]] == expected, found
        assert sections == ([warning] if warning else []), found


def zone_of(start, severities, neighbors, drop):
    zone, edge, top = set(), {start}, severities[start]
    while edge:
        zone |= edge
        beyond = set().union(*(neighbors[place] for place in edge)) - zone
        edge = {p for p in beyond if p in severities and top - severities[p] <= top * (drop / 100)}
    return zone


def check_allowables(stresses, on_cuts):
    """Allows each material a little less or a little more than its highest stress."""
    materials = sorted({material for _, _, material in stresses}, reverse=True)
    lacking = {material for (_, _, material), stress in stresses.items() if stress is None}
    for name, formula in MEASURES.items():
        severities, severities_on_cuts = defaultdict(list), defaultdict(list)
        for (node, _, material), stress in stresses.items():
            if stress is not None:
                severities[material].append(severity_of(formula, stress))
                if node in on_cuts:
                    severities_on_cuts[material].append(severity_of(formula, stress))
        options = ["peaks", "out.gsm", f"--by={name}", "--top=1", "--drop=45"]
        unjudged = run(*options)
        listing, _, warning = unjudged.stdout.partition("\nINCOMPLETE")

        for margins in itertools.product([1 - 1e-7, 1 + 1e-7], repeat=len(materials)):
            limits, lines, cuts = [], "", ""
            for material, margin in zip(materials, margins):
                highest = max(severities[material], default=math.nan)
                allowed = highest * margin if highest > 0 else 1
                is_above = any(severity > allowed for severity in severities[material])
                verdict = "FAIL" if is_above else "INCOMPLETE" if material in lacking else "PASS"
                limits.append(f"--allow={material}={allowed!r}")
                printed = f"{highest:.6g}".replace("nan", "NaN")
                lines += f"Material {material}: highest {printed}, allowed {allowed:.6g}, {verdict}\n"
                if not is_above and highest > 0 and highest in severities_on_cuts[material]:
                    cuts += f"CUT: material {material} is highest on a cut face, and may be higher beyond it.\n"

            judged, fails = run(*options, *limits), "FAIL" in lines
            sections = [listing, lines, cuts, warning and f"INCOMPLETE{warning}"]
            assert judged.stdout == "\n".join(filter(None, sections)), judged
            assert judged.stderr == unjudged.stderr + "gearcut: a stress is above what's allowed\n" * fails, judged
            assert judged.returncode == (4 if fails else 3 if lacking else 0), judged


def in_sector(element):
    x, y, _ = minus(center(element), (1.1, 2.9, 0))
    return 0.5 <= math.hypot(x, y) <= 9 and abs(math.degrees(math.atan2(y, x))) <= 50


def compare_regions(seed, width):
    analysis = make_analysis(random.Random(seed), width)
    save(*analysis)
    compare(analysis, {30: 1}, "", lambda element: True)

    # Case 5 has so few gaps that the ten which are named come from several blocks.
    compare(analysis, {5: 1, 7: -2, 30: 0.5}, "--part 4 --part 9", lambda element: True)
    compare(analysis, {12: -0.5, 7: 0, 30: 2.25}, "--part 4 --z 0:3",
            lambda element: element.part == 4 and center(element)[2] <= 3)
    compare(analysis, {7: 1.5, 12: 1}, "--x 1:3 --y 2.5:5",
            lambda element: 1 <= center(element)[0] <= 3 and 2.5 <= center(element)[1] <= 5)
    compare(analysis, {12: 3, 30: -3}, "--axis 1.1,2.9 --radius 0.5:9 --angle 310:50 --material 1",
            lambda element: element.material == 1 and in_sector(element))


def compare_around_origin():
    """The mesh is on every side of the origin, which is where the axis is by default."""
    analysis = make_analysis(random.Random(3), 14, start=-14)
    save(*analysis)
    compare(analysis, {30: 1, 5: 1}, "--angle 180.1:270 --z=-9:-1",
            lambda element: center(element)[0] <= 0 and center(element)[1] < 0 and -9 <= center(element)[2] <= -1)
    compare(analysis, {12: 1}, "--angle 45:45", lambda element: center(element)[0] == center(element)[1] > 0)


def compare_with_unwritten_cases():
    """Load cases that were never written change no answer."""
    analysis = make_analysis(random.Random(3), 14, start=-14)
    save(*analysis, unwritten=[0, 2, 3, 7])
    compare(analysis, {5: 1, 7: -2, 30: 0.5, 12: 1}, "--x 1:3", lambda element: 1 <= center(element)[0] <= 3)


for seed, width in enumerate([3, 4, 14]):
    compare_regions(seed, width)
compare_around_origin()
compare_with_unwritten_cases()
