# Notes

## Open questions
None.

## Rules that must always hold
1. Load cases are combined, and nodes averaged, component by component. Severity comes last.
2. A value is never averaged across different parts or materials.
3. A missing result is never treated as zero. Whatever depends on it is missing too, and I'm told.
   A single result that was cut off partway can't be seen to be missing.
4. Every node and element that I get still has its original number.
5. The outer faces are exactly those that no other element of the region shares.
6. No place that's left off `extract`'s list is more highly stressed than one that's on it.
7. My result files are never overwritten, and a failed run never leaves half a model. A failed or
   interrupted save leaves my old model whole, whatever `-o` names.
8. `peaks` hides no hot place. Unless `--top` is 0, every point with a measure above 0 either has a
   listed peak at least as high in its zone, or is no higher than the last peak listed.
9. `peaks` lists no place twice: two peaks' zones never share a point.
10. A point with no value is never a peak or part of a zone, and I'm always told of it.
11. A material that's named by `--allow`, and has a point above its allowed stress, always fails,
    whatever `--top` and `--drop` are, and even if other points have no value.
12. A material passes only if every one of its points has a value, and none is above what's allowed.
13. Without `--allow`, nothing is judged. With it, the peaks and their table are the same.
14. A newly saved model with one damaged byte never gives a stress or a verdict.
15. A load case that was never written never gives a value, and never stops me from using a finished
    one.

## Other rules
- Elements just outside the region count toward a node's value, if they have the same part and
  material. So the stress at a node doesn't change with where the cut was made.
- A node has no value if only some of its elements have results.
- The "overall severity" of SPEC.md is the von Mises stress. `extract` ranks by it, and so does
  `peaks` unless it's given another measure.
- A range's ends have no tolerance, and coordinates are 32-bit floats. An element from z = 0 to 0.2
  has its center at 0.1000000015, so `--z 0:0.1` leaves it out.
- `--angle 360:0` is the single direction 0, and `0:360` is the full turn. With decimals, as in
  `512.2:152.2`, rounding can make it either.
- An element whose center is on the axis is in just the sectors that include 0 degrees.
- Two triangles against one quadrilateral don't share a face, so all three are listed as `surface`,
  even deep inside a part.
- A build from before models had a checksum refuses one that has it.
- An element's center is the mean of its corners. Elements are never split.
- Each element at a node counts equally in the mean, whatever its size.
- Two elements share a face if it has the same nodes in both, even if they're of different parts.
- Hot spots that tie are listed by node number, then part, then material. Ten are listed by default.
- A load case that's given twice is refused, and so is a load case, part or material that the file
  doesn't have, a region with no elements, and a factor that makes a stress overflow.
- The report names up to ten missing elements for each load case, and counts them all. It includes
  neighbors outside the region, if a point's value depends on them.
- `extract` replaces any existing file but a result file, which it knows by its first eight bytes.
  So it refuses a file that it can't read. It looks before the reading and just before the save,
  and would replace a result file that took the name during the save itself.
- `extract` won't save to its own standard output or error, even at a terminal. `-o /dev/null`
  gives just the report.
- `extract` refuses any other device, and a name that it could only write in place, such as
  `/dev/fd/3` or `/dev/stdin`. It finds that out when it comes to save.
- If the report can't be printed, the exit code is 1, though the model has been saved.
- `sample` never replaces a file.
- The result file has to be a regular file, and not a pipe.
- Renaming or linking the result file while it's read, or changing its permissions, counts as a
  change, so that run is refused.
- A measure is right to a billionth of the point's largest component, in size. It counts as 0 if
  it's negative, or under a millionth of that component.
- Peaks that tie are listed as hot spots are. `Peaks:` counts them all, listed or not.
- A point that's exactly `--drop` percent below another can be in its zone. Beyond that there's no
  tolerance, so at `--drop 0` even a dip in the last digit separates two peaks. The percentage is
  rounded to 13 decimal places.
- A zone is noted as `cut` if one of its nodes is on a cut face of any part or material. It's noted
  as `missing` only for a neighbor of its own part and material.
- `peaks` refuses a model with a NaN or an infinity in a stress as damaged, since `extract` never
  saves one. It does the same if a measure is too large for a float.
- `--allow` has no tolerance. A stress that's exactly the allowed one passes, and one that's above
  it in the last digit fails, though the two may print alike.
- `--allow` judges just the model's points, so a material that's only outside the region is one that
  the model doesn't have. If several are unknown, the first that was given is named.
- The `CUT` line has no tolerance either. A point on a cut that's below `highest` in the last digit
  doesn't give one.
- If a material fails and some points have no value, standard error says both.
