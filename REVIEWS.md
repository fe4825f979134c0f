# Reviews

## 2027-01-09, after `--allow`
No bug was found.

Tried on the built program:
- Odd, repeated and extreme values for `--allow`, `--case`, `--drop`, `--top` and the region, and
  17,000 stresses whose largest principal stress is known exactly.
- A result file and a model, each cut short and damaged at every byte. Nothing panicked, and every
  short file was refused. Also an empty analysis, and odd names for load cases and files.
- Links, pipes, `/dev/fd` names, a full standard output, twelve saves at once, a kill during a save,
  and a result file that's replaced, rewritten or cut short while it's read. No result file was
  overwritten, and each change was refused.
- A 4.8 GB file with 3,000 load cases, 211,661 peaks, and a whole model of 18 million elements.
  That took 69 seconds and 14 GB to extract, and 13 seconds for `peaks`.

### For the owner to decide
These follow from gaps or rules that README.md or NOTES.md names. The worst is first.

1. **A `PASS` doesn't say that the stress is still climbing at a cut.** Extract the README's tooth
   with `--z 0:10` added. `peaks --by tension --allow 3=650` gives `highest 591.008` and `PASS`, and
   exits with 0, though the whole tooth reaches 691.992. The table notes that peak as `cut`, but the
   verdict and the exit code don't, and with `--top 0` nothing does. Should the verdict say so?
2. **With no checksum, damage can give a `PASS`.** In the README's `tooth.gsm`, flip the top bit of
   the exponent of node 100595's xx. `--by tension --allow 3=680` goes from `FAIL` to `PASS`, with no
   warning. Should a model have a checksum?
3. **A result that a solver left half written counts as zero stress.** Take one tetrahedron with
   zz = 800, and zero the file's last 16 bytes, which leaves its status at 1. `extract` gives 0 and
   exits with 0, and `--allow 1=700` passes. FORMAT.md says that an unfilled stretch reads as
   missing, but that holds only from the next record on, and this format can't show the difference.
   Also, if two whole load cases are unfilled, even the finished ones can't be used: the file is
   refused with `there's more than one load case 0`.
4. **A cut between a quadrilateral and two triangles isn't noted.** Put two wedges at 900 on top of a
   brick at 100, and keep only the brick. The report says `0 cut`, and the peak of 633.333 on that
   face has no `cut` note. Do your meshes have such joints?
5. **Rounding decides the verdict for a stress that's exactly the allowed one.** NOTES.md says that
   it passes, but that's true of the computed measure, which may be off in its last digit. With
   xx = 10, yy = -150 and xy = 150, the tension is exactly 100, and `--by tension --allow 1=100`
   prints `highest 100, allowed 100, FAIL`. So does a pull of 100 with `--case 1=1.1`, against 110.
   Rounding can also pass a stress that's above its limit in the last digit. Is that acceptable?
6. **Ctrl-C during a save leaves a hidden, partial file,** such as `.tooth.gsm.….saving~`. One from
   `sample` had 830 MB. The old model is kept whole, and the next save to that name removes the
   partial file. Does that meet rule 7?

## 2027-01-09, a second look
Two bugs were found. Each needs an unusual `-o`, and neither gives a wrong stress.

Tried on the built program, where the review above didn't look:
- Saving to a terminal, through `..` and linked folders, to 255-byte and non-UTF-8 names, with a
  limit on file size, and with standard streams closed. Signals during `extract`, `peaks` and `show`.
- Three earlier builds. Their models still read, and the answers without `--allow` are the same.
- Forty ways to split the gear into sectors. No element was lost, and no point's stress changed.
- 3,000 stresses, many with nearly equal principal stresses, at three scales, against 120-digit
  arithmetic. Tension, compression and shear were within the promised billionth.
- Half a million elements with patterned node numbers, a part each, or no results at all, and 50,000
  load cases in one sum. No run took over 6 seconds.

### Bugs
Both use the README's `gear.gsr` and `tooth.gsm`.

1. **A failed save to `/dev/fd/N` destroys the old model, and leaves half of the new one.**
   - Input, in bash, where the limit stands for a full disk:

         (ulimit -f 200; ./gearcut extract gear.gsr -o /dev/fd/3 --case 1=1 3<>tooth.gsm)

   - Right answer: exit code 1, and `tooth.gsm` as it was. Rule 7 of NOTES.md says that a failed run
     never leaves half a model. That's what happens with the file's own name after `-o`.
   - What it did: it exited with 1, and `tooth.gsm` went from a sound 74,926 bytes to the first
     204,800 of the new model, which `show` refuses. Ctrl-C during such a save does the same with no
     limit set: it left 6 MB of a 158 MB model in place of the old one.
2. **At a terminal, `extract` does save to its own standard output or error.**
   - Input, at a terminal, with nothing redirected:

         ./gearcut extract gear.gsr -o /dev/stdout --part 2 --angle -7.5:7.5 --case 1=1.5 --case 2=1

   - Right answer: exit code 1, and `--out is also where the report or a message goes`, as for a pipe
     or a file. NOTES.md says that "`extract` won't save to its own standard output or error".
   - What it did: it wrote the 75 KB binary model to the terminal, escape bytes and all, then the
     report, and exited with 0. `/dev/stderr`, `/dev/fd/1` and `/dev/tty` do the same.

### For the owner to decide
These follow from rules that README.md or NOTES.md gives. The worst is first. The six above are
still open.

1. **A material can `PASS` though one of its elements is above the allowed stress,** since only the
   averaged points are judged. The README's tooth passes `--allow 3=650` with `highest 646.136`, but
   its element 500114 is at 654.526. One brick at 900, amid 26 at 100, gives `highest 200`, and
   nothing tells of the 900. Should a verdict warn where the elements at a node differ that much?
2. **A cut along a joint whose two sides have their own nodes isn't noted,** as with a tied contact.
   Put a brick at 900 against one at 100, with no node in common, and keep only the second. The
   report says `0 cut`, and the peak has no `cut` note. Do your meshes have such joints?
3. **An element that's there twice, under two numbers, has no outer faces.** One brick given twice
   gives `2 elements, 8 points, 0 outer faces`, with no warning, and both count in the mean. That
   follows rule 5. Should such a file be refused?
4. **At `--drop 0`, a perfectly even stress can give many peaks.** Set every result of the sample's
   case 1 to xx = 13 alone, and extract `--material 3 --case 1=1.1`. `peaks --drop 0` gives
   `Peaks: 96`, though the README says that a plateau gives one. The dips are rounding in the mean,
   and `--drop 1e-9` gives one peak. Is that acceptable?

## 2027-01-09, the owner's answer
Nothing above is still open. A ticket had both bugs fixed, along with the first review's findings 1
and 2, and the unwritten load cases of its finding 3. The owner accepts the other findings as they
are.
