# The result file
A result file (`.gsr`) has a header, the nodes, the elements and then each load case, with nothing
between or after them. Numbers are little-endian, and `f32` is an IEEE 754 single. Lengths and
stresses can be in any units.

| Record | Bytes | Fields |
|-|-|-|
| Header | 20 | `GEARSTR1`, then the counts of nodes, elements and load cases, each a `u32` |
| Node | 16 | `u32` number, `f32` x, y, z |
| Element | 48 | `u32` number, part, material, corner count, then eight `u32` corners |
| Load case | 36 | `u32` number, and a name of up to 32 bytes of UTF-8, padded with zero bytes |
| Result | 25 | `u8` status, `f32` xx, yy, zz, xy, yz, zx |

- **Numbers** are the analysis's own. They can have gaps and come in any order, but no two nodes,
  elements or load cases have the same one.
- **Coordinates** are finite.
- **A corner** is a row of the node table, counted from 0. An element's corners are all different,
  and the slots past its corner count are ignored.
- **Each load case** is followed by one result for every element, in the order of the element table.
  All stresses are in the model's x, y and z axes.
- **A load case whose every byte is zero,** results included, was never written, and has no number.
  A file may have any number of them, anywhere among the others. A case 0 with a name, or with any
  other byte set, is a real one.
- **The status** is 1 if there's a result, and 0 if it's missing. So a result that a solver never
  began reads as missing, and not as zero stress. A result with a NaN or an infinity in it is
  missing too.
- **A result that was cut off partway** can't be told from a true one. Its status is already 1, so
  the bytes that were never filled in are read as zeros of its stress.
- **There's no checksum,** so damage that leaves a valid number can't be noticed.

| Corners | Shape | Order |
|-|-|-|
| 4 | tetrahedron | Any |
| 5 | pyramid | Around the base, then the tip |
| 6 | wedge | Around one triangle, then the corner opposite each of those |
| 8 | brick | Around one face, then the corner opposite each of those |

"Around" can go either way.
