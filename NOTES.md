# Notes

## Open questions
SPEC.md is a brief, so these were decided here. The owner may want another answer.

1. **Do elements just outside the region count toward a node's value?** Yes, if they have the same
   part and material. Otherwise the stress at a node would change with where the cut was made.
2. **What is a node's value if only some of its elements have results?** It has none. An average of
   the others would look like any other value, and could hide a peak.
3. **What is "overall severity"?** The von Mises stress. It has no sign, so it doesn't tell a
   tooth's tension side from its compression side. The model keeps all six components for that.
4. **Should a range's ends have a tolerance?** They have none, and coordinates are 32-bit floats.
   An element from z = 0 to 0.2 has its center at 0.1000000015, so `--z 0:0.1` leaves it out.
   A tolerance would keep it, but also some elements that are really just outside.
5. **Is `--angle 360:0` a full turn?** No, it's the single direction 0, and `0:360` is the full turn.
   With decimals, as in `512.2:152.2`, rounding can make it either. It could be refused instead.
6. **Which sectors have an element whose center is on the axis?** Those that include 0 degrees.
   It could be in all of them instead.
7. **Do two triangles against one quadrilateral share a face?** No, so all three are listed as
   `surface`, even deep inside a part. If real meshes join that way, they should be matched.
8. **Should the files have checksums?** They have none, so a damaged digit gives a wrong stress.
   The model could gain one easily. For a result file, whatever writes it would have to change.

## Rules that must always hold
1. Load cases are combined, and nodes averaged, component by component. Severity comes last.
2. A value is never averaged across different parts or materials.
3. A missing result is never treated as zero. Whatever depends on it is missing too, and I'm told.
4. Every node and element that I get still has its original number.
5. The outer faces are exactly those that no other element of the region shares.
6. No place that's left off the list is more highly stressed than one that's on it.
7. My result files are never overwritten, and a failed run never leaves half a model.

## Other rules
- An element's center is the mean of its corners. Elements are never split.
- Each element at a node counts equally in the mean, whatever its size.
- Two elements share a face if it has the same nodes in both, even if they're of different parts.
- Hot spots that tie are listed by node number, then part, then material. Ten are listed by default.
- A load case that's given twice is refused, and so is a load case, part or material that the file
  doesn't have, a region with no elements, and a factor that makes a stress overflow.
- The report names up to ten missing elements for each load case, and counts them all. It includes
  neighbors outside the region, if a point's value depends on them.
- `extract` replaces any existing file but a result file, which it knows by its first eight bytes.
  So it refuses a file that it can't read. It looks before the reading and just before the save,
  and would replace a result file that took the name during the save itself.
- `extract` won't save to its own standard output or error. `-o /dev/null` gives just the report.
- If the report can't be printed, the exit code is 1, though the model has been saved.
- `sample` never replaces a file.
- The result file has to be a regular file, and not a pipe.
- Renaming or linking the result file while it's read, or changing its permissions, counts as a
  change, so that run is refused.
