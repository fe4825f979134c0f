# gearcut
A gearbox's stress analysis makes a huge result file, and a designer often cares about only one gear
tooth. `gearcut` cuts that region out of the file. It combines the load cases with your factors,
averages them at the nodes within each part and material, and saves a compact model with its outer
faces. From that model, it lists each peak of stress once, and says whether each material stays
within the stress that you allow it. FORMAT.md describes the result file.

## From a result file to a verdict
Build the program. Then have it make up a result file for a gear with 24 teeth, so that you have one
to try. `info` lists a file's parts, materials and load cases.

    stet build -o gearcut
    ./gearcut sample -o gear.gsr
    ./gearcut info gear.gsr

The teeth are in part 2, whose core is material 2 and whose hardened layer is material 3. Load case
1 is the load on a tooth, and case 2 is a press fit. Cut out the tooth that points along x, under
1.5 times the tooth load plus the press fit:

    ./gearcut extract gear.gsr -o tooth.gsm --part 2 --angle -7.5:7.5 --case 1=1.5 --case 2=1 --top 3

That saves the model as `tooth.gsm`, and lists the three points with the highest von Mises stress:

    Region: 336 elements, 588 points, 328 outer faces (96 cut)
    Loads: 1.5 * case 1 (tooth load) + 1 * case 2 (press fit)

    Rank  Von Mises    Node  Part  Material        x         y        z
       1    646.136  100231     2         3  42.9079  -2.81233       20
       2    628.194  100230     2         3  42.9079  -2.81233  16.6667
       3     610.96  100595     2         3  42.9079   2.81233       20

The first two of those are side by side, so they're really the same place. `peaks` lists each place
once, and gives the verdict. Here, material 3 is allowed a tension of 700, and material 2 of 30:

    ./gearcut peaks tooth.gsm --by tension --allow 3=700 --allow 2=30

It prints:

    Peaks: 2

    Rank  Tension    Node  Part  Material        x        y   z  Zone  Notes
       1  691.992  100595     2         3  42.9079  2.81233  20     3      -
       2   33.539  100581     2         2  38.9165  2.55072  20    12      -

    Material 3: highest 691.992, allowed 700, PASS
    Material 2: highest 33.539, allowed 30, FAIL

The hardened layer passes and the core fails, so the command also says on standard error that a
stress is above what's allowed, and exits with 4. Before you rely on a `PASS`, read
[Limits](#limits).

| Exit code | Means |
|-|-|
| 0 | The command succeeded |
| 1 | It failed, and says why |
| 2 | The command line is wrong |
| 3 | `extract` saved a model, or `peaks` read one, in which some points have no value |
| 4 | `peaks` found a material above its allowed stress, whether or not values are missing |

## Choosing a region
An element is kept if it meets every option that you give. It's judged by its center, and a range
includes both of its ends. There's no tolerance, so put an end between two layers of centers.

| Option | Keeps |
|-|-|
| `--part N`, `--material N` | That part or material. Repeat it to keep several |
| `--x LOW:HIGH`, `--y`, `--z` | A box |
| `--radius LOW:HIGH` | A ring around the axis |
| `--angle FROM:TO` | A sector, in degrees counterclockwise from x. `350:10` crosses zero |

The axis is parallel to z, and goes through the origin unless you give `--axis X,Y`.

## The model
A *point* is a node as one part and material sees it, so a node on a border is several points, each
with its own stress. `show` prints one of a model's four tables as CSV, as in
`./gearcut show tooth.gsm points > points.csv`.

| Table | Has |
|-|-|
| `points` | The original node number, position, six components and von Mises stress |
| `elements` | The original element number, and its corners as points and as original nodes |
| `faces` | Each outer face's element and corners, counterclockwise from outside. It's a `cut` if it was shared with an element that was left out, and otherwise a `surface` |
| `loads` | The load cases and their factors. A name that a spreadsheet would run as a formula gets a `'` before it |

If an element has no result in one of your load cases, its points have no value. They print as `NaN`
and aren't ranked, and the report says which results are missing.

A model has a checksum, and `peaks` and `show` refuse one in which a byte has changed. Models that
were saved before there was a checksum still open.

## When a solver stops early
You can use the load cases that it finished. One whose every byte is zero was never written, and has
no number, so `--case` can't name it. `info` leaves those out of its table, and ends with their
count, as in `Load cases never written: 2`.

## Peaks
`peaks MODEL` reads a saved model, and writes no file. A *measure* is a formula that turns a point's
six components into one number, which is that point's *severity*.

| Option | Sets | Default |
|-|-|-|
| `--by MEASURE` | `mises`, `tension` (the largest principal stress), `compression` (minus the smallest) or `shear` (half their difference) | `mises` |
| `--drop PERCENT` | How far below a point its zone reaches, from 0 to 100 | 10 |
| `--top N` | How many peaks to list | 10 |
| `--allow MATERIAL=STRESS` | A material's allowable stress, above 0. Repeat it for each material to judge | None is judged |

Two points are neighbors if they're corners of one element. A point's *zone* is all that can be
reached from it, neighbor by neighbor, through points that have a value no more than PERCENT below
its own. So a zone stays within one part and material. A *peak* has a severity above 0, and ranks
first in its own zone. Two places are separate peaks only if the stress dips between them by more
than PERCENT, so a ridge, a plateau or a small ripple usually gives one. But at `--drop 0`, rounding
in the mean can split a plateau into many peaks. A tiny drop, such as `1e-9`, joins them again.

`Zone` is the number of points in the zone, and a tiny one warns of a coarse mesh. `Notes` has `cut`
if the zone has a node on a cut face, beyond which the stress may climb, and `missing` if it's next
to a point with no value. If any point of the model has no value, the report ends with a warning.

## Allowable stresses
`--allow` checks every point of a material, in any part, by the measure that `--by` chooses. So
`--top` and `--drop` make no difference to it, and it makes none to the peaks. After the peaks, each
material that you name gets a line, in your order.

| Verdict | Means | Exit code |
|-|-|-|
| `FAIL` | `highest` is above the allowed stress, before either is rounded | 4 |
| `INCOMPLETE` | It isn't, but some of the material's points have no value, and they could be | 3, unless another material fails |
| `PASS` | Every point of the material has a value, and none is above the allowed stress | 0, unless another material fails or has points with no value |

`highest` is the largest severity among the material's points that have a value, or `NaN` if none
has. A material that the model doesn't have is refused, with exit code 1 and no report.

A verdict is only about the region that you extracted. So after the verdicts, again in your order, a
material that doesn't fail gets a warning if its `highest` is above 0, and any of its points with
that severity is at a node of a cut face, of any part or material. The exit code stays the same.

    CUT: material 3 is highest on a cut face, and may be higher beyond it.

## Limits
Nothing warns you of these, so keep them in mind.

- **A verdict judges the averaged points, so a single element can be above the allowed stress.** The
  tooth above passes `--allow 3=650` at 646.136, though its element 500114 is at 654.526.
- **A `PASS` says nothing of the stress beyond a cut.** The stress can be higher there even without
  a `CUT` line, which is only for a cut where the material is at its highest.
- **A cut is noted only where two elements shared a whole face.** It isn't noted along a joint with
  no shared nodes, such as a tied contact, or between a quadrilateral and two triangles.
- **At exactly the allowed stress, rounding in the severity can give either verdict.**
- **An element that's there twice, under two numbers, has no outer faces,** since each copy shares
  them with the other. Both count in the mean.
- **A single result that a solver cut off partway can't be told from a true one.** The components
  that it didn't reach are read as zero, so take care with the load case that it stopped in.
- **Result files and older models have no checksum.** In those, damage that leaves a valid number
  gives a wrong stress. To protect an older model, extract it again.
- **An interrupted save can leave a hidden, partial file,** such as `.tooth.gsm.….saving~`, until
  the next save to that name removes it. Your old model stays whole.

## Size
The node table is held in memory, the elements are streamed, and only the results near the region
are read. From a 1.5 GB file with 10 million elements, one tooth took 2 seconds and 340 MB of
memory. Keeping the whole model took 26 seconds and 8 GB. A load case that was never written is read
to its end, to be sure of that.

`peaks` holds the model in memory. With 1.3 million elements it took about a second and 500 MB, at
any drop. A million elements in shuffled order took 4 to 6 seconds.

## What's proved, and what's tested
Where this page says that a rule is proved, it holds for every input, in 64-bit floats with their
rounding. The proofs are about the answers that are given. They don't rule out a crash, or the
refusal of a sound file.

### The four promises
SPEC.md makes four promises. The heart of each is proved, and the work around it is only tested.

1. **Components are combined before any severity is calculated.** It's proved that each component of
   an element's stress is the sum of its results times their factors, that a point's stress is a
   mean by component, and that the severity that's ranked or judged comes from that mean. Fetching
   the right results and factors, and keeping each sum with its element, are only tested.
2. **Values are never averaged across different parts or materials.** It's proved that each point's
   stress is the mean of just the elements of its own part and material that meet at its node. That
   covers the elements that were read. That they include all of the region's neighbors is only
   tested.
3. **The original node and element numbers can be recovered.** It's proved that the model has each
   selected element, with its original number and its nodes' numbers, and no others. It has one
   point for each node, part and material among their corners, at that corner's position, and no
   others. Selecting the elements is only tested, and that a node has only one position is checked
   as the file is read.
4. **A missing result is never treated as zero.** It's proved that a result is read as missing
   exactly if it isn't marked as present, or has a NaN or an infinity in it. An element's stress is
   then missing exactly if one of its results is, even at a factor of 0, and a point has no value
   exactly if one of its elements has none. Reading a result's six values is only tested, and one
   that was cut off partway can't be seen to be missing.

### Jobs that are only tested
Many of the proved rules, above and below, rely on these jobs, which are only tested:

- Reading the command line, finding the records in a result file, and reading a saved model.
- Telling which load cases were never written.
- Working out a severity by each measure, including when a tiny one counts as 0.
- Printing the reports, verdicts, tables and messages.
- Passing the exit code that a command chose on to your shell.

### What's proved of a verdict
- Each material of `--allow` is judged once, in your order, and `highest` is the largest severity
  among its points that have a value. If the model lacks one of the materials, no report is printed.
  That `--allow` leaves the rest of the report alone is only tested.
- A material fails exactly if one of its points is above the allowed stress. It passes exactly if
  all of them have a value and none is above it. This is about the computed severities of the
  model's points, so the [limits](#limits) above apply.
- A material is marked for a `CUT` line exactly if it doesn't fail, its `highest` is above 0, and
  one of its points with that severity is at a node of a cut face.
- Unless it stops with an error, `peaks` chooses exit code 4 if any point is above its material's
  allowed stress, whatever `--top` and `--drop` are. Otherwise it chooses 3 if a point has no value,
  and else 0.

### What's proved of the peaks
- `peaks` counts just the points that are peaks by the definition above, with your `--by` and
  `--drop`. It lists the first `--top` of them in order, with ties by node, part and material, and
  each has exactly its own zone. Whether one value is within PERCENT of another is only tested.
- No hot place is hidden. Unless `--top` is 0, every point with a severity above 0 has a listed peak
  at least as high in its zone, or is no higher than the last one listed.
- No place is listed twice, since two peaks' zones never share a point.
- A zone has only points that have a value, and that are of its peak's part and material. It's noted
  as `cut` exactly if one of its nodes is on a cut face, and as `missing` exactly if one of its
  points has a neighbor with no value.

### What else is proved of `extract`
- The model's faces are exactly the sides that no other element of the region shares, each with its
  own element's points. A face is a `cut` exactly if an element that was read, but left out, shares
  it. Which corners make each shape's sides, and which way a face runs, are only tested.
- `extract` lists as many points as you asked for, or all that have a value if those are fewer.
  They're in order, with ties by node, part and material. None is listed twice, and none with a
  value that's left off is worse than one that's listed.
- Every element that has no stress is recorded as missing in some load case. Of the elements that
  are recorded for a case, the warning counts just those that leave a point without a value.
  Recording an element under the right case is only tested.

### What's proved of saving
- No command but `extract` and `sample` writes a file.
- `extract` saves only after it has read the result file without a failure, and has then checked
  that the output isn't that result file or any other. Recognizing another result file is only
  tested, and one that takes the name during the save itself is replaced.
- Unless it stops with an error, `extract` has saved exactly the model that it built. It then
  chooses exit code 3 if a point has no value, and otherwise 0. Nothing is saved if the output is
  `/dev/null`, and recognizing that is only tested.
- `extract` writes only by a call that fills a new file and then renames it. That this keeps the old
  model whole, and refuses a terminal or a name such as `/dev/fd/3`, is only tested.
- If any one byte of a model that `extract` saves is changed, those bytes are never read as a model.
  That `peaks` and `show` then exit with 1 and print nothing is only tested, and so is opening a
  sound model, old or new. Damage to several bytes is very likely to be caught, but not certain.
- `sample` saves in a way that refuses a name that's taken. Some disks have neither hard links nor a
  rename that can refuse, and there a file that takes the name at the last moment is replaced.

### What's checked on every run
The program checks the result file's size, numbers, coordinates and corners, and that it doesn't
change while it's read. It sees a change by the file's size, its modification time and its status
change time. So it can miss one that comes within a clock tick of the last, or through a memory
mapping.

### How it's tested
The tests use examples, and compare the program with a separate, simple version of it. Simulated
crashes and disk failures test that a model or a sample is saved whole or not at all. Other tests
act as another program that writes a file at each step of a run. If it rewrites the result file, the
run has to refuse, or give the whole answer for one version of that file. If it takes a sample's
name, or puts a result file under the model's name during the reading, its file has to be kept.

`stet prove --thorough` proves the rules, and `stet test --thorough --scripts` runs all of the
tests. NOTES.md has the rules that a change has to keep. A new check belongs in one of these places:

| To check | Add to |
|-|-|
| One module | The `.tests` file beside it in `src/` |
| A whole command, on a simulated machine | That command's file in `src/end_to_end/` |
| A result file or a model that's damaged, unfinished or old | `result_files.tests` or `model_files.tests` in that folder |
| The built program's answers, against the simple version | `test/against_model.py` |
| Something to notice far into a long result file | `test/across_blocks.py` |
| An odd input, such as a pipe or a file larger than memory | `test/inputs.sh` |
| An odd name for `-o`, such as a link or a terminal | `test/outputs.py` |
| The largest inputs | `test/large.sh`, or `test/large_peaks.py` for `peaks` |
