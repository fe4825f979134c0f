# Notes

## Rules that must always hold
1. Load cases are combined, and nodes averaged, component by component. Severity comes last.
2. A value is never averaged across different parts or materials.
3. A missing result is never treated as zero. A point that depends on it has no value, is never a
   peak or part of a zone, and I'm always told of it. The exception is a single result that was cut
   off partway, which can't be seen to be missing.
4. Every node and element that I get still has its original number.
5. The outer faces are exactly those that no other element of the region shares.
6. No place that's left off `extract`'s list is more highly stressed than one that's on it.
7. Whatever `-o` names, my result files are never overwritten, and my old model is replaced only by
   a whole new one: a run that fails or is interrupted never leaves half a model under that name.
8. `peaks` hides no hot place. Unless `--top` is 0, every point with a severity above 0 either has a
   listed peak at least as high in its zone, or is no higher than the last peak listed.
9. `peaks` lists no place twice: two peaks' zones never share a point.
10. A material that's named by `--allow` always fails if one of its points is above its allowed
    stress, whatever `--top` and `--drop` are, and even if other points have no value. It passes
    only if every one of its points has a value, and none is above what's allowed.
11. A newly saved model with one damaged byte never gives a stress or a verdict.
12. A load case that was never written never gives a value, and never stops me from using a finished
    one.

## Other rules
### The region
- An element's center is the mean of its corners. Elements are never split.
- Coordinates are 32-bit floats. An element from z = 0 to 0.2 has its center at 0.1000000015, so
  `--z 0:0.1` leaves it out.
- `--angle 360:0` is the single direction 0, and `0:360` is the full turn. With decimals, as in
  `512.2:152.2`, rounding can make it either.
- An element whose center is on the axis is in just the sectors that include 0 degrees.
- A load case that's given twice is refused, and so is a load case, part or material that the file
  doesn't have, a region with no elements, and a factor that makes a stress overflow.

### The model
- Each element at a node counts equally in the mean, whatever its size. So does one just outside the
  region, if it has the same part and material, so the stress at a node doesn't change with where
  the cut was made.
- Two elements share a face if it has the same nodes in both, even if they're of different parts.
  Two triangles against one quadrilateral don't, so all three are listed as `surface`, even deep
  inside a part.
- `extract` lists ten points unless it's given `--top`.
- The report names up to ten missing elements for each load case, and counts them all. It includes
  neighbors outside the region, if a point's value depends on them.

### Files
- The result file has to be a regular file, and not a pipe. Renaming or linking it while it's read,
  or changing its permissions, counts as a change, so that run is refused.
- `extract` replaces any existing file, and `-o /dev/null` gives just the report, but it won't save
  to these:
  - A result file, which it knows by its first eight bytes, or a file that it can't read. It looks
    before the reading, and again just before the save.
  - Its own standard output or error, even at a terminal.
  - Any other device, or a name that it could only write in place, such as `/dev/fd/3` or
    `/dev/stdin`. It finds that out when it comes to save.
- If the report can't be printed, the exit code is 1, though the model has been saved.
- A build from before models had a checksum refuses one that has it.

### Peaks and verdicts
- A severity is right to a billionth of the point's largest component, in size. It counts as 0 if
  it's negative, or under a millionth of that component.
- `peaks` refuses a model with a NaN or an infinity in a stress as damaged, since `extract` never
  saves one. It does the same if a severity is too large for a float.
- Severities are compared as they were computed, with no tolerance, and they can be off in their
  last digit:
  - A point that's exactly `--drop` percent below another can be in its zone, and a lower one can't.
    The percentage is rounded to 13 decimal places.
  - A computed severity that's exactly the allowed stress passes, and one that's above it in the
    last digit fails, though the two may print alike. So a true stress that's exactly the allowed
    one can fail, and one that's above it in the last digit can pass.
  - A point on a cut that's below `highest` in the last digit doesn't give a `CUT` line.
- A zone is noted as `cut` if one of its nodes is on a cut face of any part or material. It's noted
  as `missing` only for a neighbor of its own part and material.
- `--allow` judges just the model's points, so a material that's only outside the region is one that
  the model doesn't have. If several are unknown, the first that was given is named.
- If a material fails and some points have no value, standard error says both.
