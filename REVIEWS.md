# Reviews

## 2027-01-09, after `--allow`
No bug was found.

Tried on the built program:
- Odd, repeated and extreme values for `--allow`, `--case`, `--drop`, `--top` and the region, and
  17,000 stresses whose largest principal stress is known exactly.
- A result file and a model, each cut short and damaged at every byte. Nothing panicked, and every
  short file was refused. Also an empty analysis, and odd names for load cases and files.
- Links, pipes, `/dev/fd` names, a full standard output, twelve saves at once, a kill during a save,
  and a result file that's replaced, rewritten or cut short while it's read. No result file was
  overwritten, and each change was refused.
- A 4.8 GB file with 3,000 load cases, 211,661 peaks, and a whole model of 18 million elements.
  That took 69 seconds and 14 GB to extract, and 13 seconds for `peaks`.

### For the owner to decide
These follow from gaps or rules that README.md or NOTES.md names. The worst is first.

1. **A `PASS` doesn't say that the stress is still climbing at a cut.** Extract the README's tooth
   with `--z 0:10` added. `peaks --by tension --allow 3=650` gives `highest 591.008` and `PASS`, and
   exits with 0, though the whole tooth reaches 691.992. The table notes that peak as `cut`, but the
   verdict and the exit code don't, and with `--top 0` nothing does. Should the verdict say so?
2. **With no checksum, damage can give a `PASS`.** In the README's `tooth.gsm`, flip the top bit of
   the exponent of node 100595's xx. `--by tension --allow 3=680` goes from `FAIL` to `PASS`, with no
   warning. Should a model have a checksum?
3. **A result that a solver left half written counts as zero stress.** Take one tetrahedron with
   zz = 800, and zero the file's last 16 bytes, which leaves its status at 1. `extract` gives 0 and
   exits with 0, and `--allow 1=700` passes. FORMAT.md says that an unfilled stretch reads as
   missing, but that holds only from the next record on, and this format can't show the difference.
   Also, if two whole load cases are unfilled, even the finished ones can't be used: the file is
   refused with `there's more than one load case 0`.
4. **A cut between a quadrilateral and two triangles isn't noted.** Put two wedges at 900 on top of a
   brick at 100, and keep only the brick. The report says `0 cut`, and the peak of 633.333 on that
   face has no `cut` note. Do your meshes have such joints?
5. **Rounding decides the verdict for a stress that's exactly the allowed one.** NOTES.md says that
   it passes, but that's true of the computed measure, which may be off in its last digit. With
   xx = 10, yy = -150 and xy = 150, the tension is exactly 100, and `--by tension --allow 1=100`
   prints `highest 100, allowed 100, FAIL`. So does a pull of 100 with `--case 1=1.1`, against 110.
   Rounding can also pass a stress that's above its limit in the last digit. Is that acceptable?
6. **Ctrl-C during a save leaves a hidden, partial file,** such as `.tooth.gsm.….saving~`. One from
   `sample` had 830 MB. The old model is kept whole, and the next save to that name removes the
   partial file. Does that meet rule 7?
