# gearcut
Cuts one region, such as a gear tooth, out of a large stress analysis. It combines load cases with
your factors, averages them at the nodes within each part and material, saves a compact model with
its outer faces, and lists the most highly stressed places. FORMAT.md describes the file it reads.

Build it with `stet build -o gearcut`, and try it on a made-up gear:

    ./gearcut sample -o gear.gsr
    ./gearcut info gear.gsr
    ./gearcut extract gear.gsr -o tooth.gsm --part 2 --angle -7.5:7.5 --case 1=1.5 --case 2=1 --top 3
    ./gearcut show tooth.gsm points > points.csv

`info` lists the parts, materials and load cases. `extract` prints:

    Region: 336 elements, 588 points, 328 outer faces (96 cut)
    Loads: 1.5 * case 1 (tooth load) + 1 * case 2 (press fit)

    Rank  Von Mises    Node  Part  Material        x         y        z
       1    646.136  100231     2         3  42.9079  -2.81233       20
       2    628.194  100230     2         3  42.9079  -2.81233  16.6667
       3     610.96  100595     2         3  42.9079   2.81233       20

## Choosing a region
An element is kept if it meets every option that you give. It's judged by its center, and a range
includes both of its ends.

| Option | Keeps |
|-|-|
| `--part N`, `--material N` | That part or material. Repeat it to keep several |
| `--x LOW:HIGH`, `--y`, `--z` | A box |
| `--radius LOW:HIGH` | A ring around the axis |
| `--angle FROM:TO` | A sector, in degrees counterclockwise from x. `350:10` crosses zero |

The axis is parallel to z, and goes through the origin unless you give `--axis X,Y`.

## The model
A *point* is a node as one part and material sees it, so a node on a border is several points, each
with its own stress. `show MODEL TABLE` prints one of four tables as CSV.

| Table | Has |
|-|-|
| `points` | The original node number, position, six components and von Mises stress |
| `elements` | The original element number, and its corners as points and as original nodes |
| `faces` | Each outer face's element and corners, counterclockwise from outside. It's a `cut` if it was shared with an element that was left out, and otherwise a `surface` |
| `loads` | The load cases and their factors |

If an element has no result in one of your load cases, its points have no value. They print as `NaN`
and aren't ranked, and the report says which results are missing.

The exit code is 0 for success, 1 for a failure, 2 for a wrong command line, and 3 if the model was
saved but some of its points have no value.

## Size
The node table is held in memory, the elements are streamed, and only the results near the region
are read. From a 1.5 GB file with 10 million elements, one tooth took 2 seconds and 340 MB of
memory. Keeping the whole model took 26 seconds and 8 GB.

## What's proved, and what's tested
Proved, for every input:
- An element's combined stress is missing exactly if one of its results is, even at a factor of 0.
- Of the elements that were read, each point's stress is the mean, by component, of just those of
  its own part and material that meet at its node. It has no value exactly if one of them has none.
- The model has each element that was selected, with its original number and its nodes' numbers, and
  no others. The bytes that are saved spell that model.
- Of the elements' sides, those that are kept are exactly the ones in the region that no other side
  in the region matches.
- The hot spots are in order, each has the von Mises stress of its point's components, and no point
  with a value that's left off is worse than one that's listed.
- `extract` saves only after it has checked that the output isn't the result file.

Only tested, by examples and against a separate plain model: reading the file, selecting elements
and finding their neighbors, the arithmetic of the factors, sums and von Mises stress, listing each
element's sides and turning them into faces, and all that's printed. Simulated crashes and disk
failures test that a model is saved whole or not at all.

Checked as it runs: the result file's size, numbers, coordinates and corners, and that it doesn't
change while it's read. There's no checksum, so damage that leaves a valid number isn't noticed.
