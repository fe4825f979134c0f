#!/usr/bin/env python3
"""Checks what the program has to notice in a result file that's longer than the blocks that it reads."""
import os
import random

from analyses import make_analysis, run, save

BLOCK = 4096  # The program reads this many records at a time.
RESULT_SIZE = 25


def check_unwritten_cases(nodes, elements, cases):
    """Load cases that were never written are counted, but one byte in any block makes a real case 0."""
    save(nodes, elements, cases, unwritten=[0, 2, 3, 7])
    assert run("info", "in.gsr").stdout.endswith("   5  a load\n\nLoad cases never written: 4\n")

    after_first_block = RESULT_SIZE * (len(elements) - BLOCK)
    for from_end in [1, RESULT_SIZE * len(elements) // 2, after_first_block, after_first_block + 1]:
        save(nodes, elements, cases, unwritten=[0, 5])
        with open("in.gsr", "r+b") as file:
            file.seek(-from_end, os.SEEK_END)
            file.write(b"\1")
        assert run("info", "in.gsr").stdout.endswith("   5  a load\n   0\n\nLoad cases never written: 1\n")


def check_repeated_numbers(nodes, elements, cases):
    """A number that's used twice is refused, however far apart the two are."""
    first_element, first_node = elements[0].number, [*nodes.values()][0]
    for kind, number, damaged in [
        ("element", first_element, (nodes, elements[:-1] + [elements[-1]._replace(number=first_element)])),
        ("node", first_node, ({**nodes, [*nodes][-1]: first_node}, elements)),
    ]:
        save(*damaged, cases)
        refused = run("extract", "in.gsr", "-o", "out.gsm", "--case=30=1", "--x=1:3")
        assert refused.returncode == 1 and refused.stderr.endswith(f"more than one {kind} {number}\n"), refused


analysis = make_analysis(random.Random(3), 14, start=-14)
check_unwritten_cases(*analysis)
check_repeated_numbers(*analysis)
