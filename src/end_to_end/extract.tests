// The extract command: its report, the requests that it refuses, and then how it saves.
import server/scenarios {
  CommandResult, check_all_or_nothing, read_file_bytes, run_command, write_file,
}
import ../fixtures {
  Case, bar_file, brick, file_of, solved_again, steel_gear, steel_shaft, tension,
}
import ../main {
  failure, max_operations, run_extract, run_with_write, saved_incomplete, shown, with_bar,
  with_results,
}
import ../mesh { Element, ElementNumber, Node, NodeNumber, Position }
import ../stress { Stress }

test "extract combines the cases, and lists each side of a border on its own" with scenarios {
  // The elements' combined stresses are 180, 540 and 88, and the fourth has no result.
  expected = """
    Region: 1 element, 8 points, 6 outer faces (2 cut)
    Loads: 2 * case 10 (torque) + 2 * case 20 (press fit)

    Rank  Von Mises  Node  Part  Material  x  y  z
       1        540  1200     1         1  2  0  0
       2        540  1201     1         1  2  0  1
       3        540  1210     1         1  2  1  0
       4        540  1211     1         1  2  1  1
       5        360  1100     1         1  1  0  0

    """
  with_bar(() => {
    expect run_extract("--case 10=2 --case 20=2 --x 1:2 --top 5")
      == CommandResult { stdout: expected }
  })
}

test "a missing result is reported, and has its own exit code" with scenarios {
  stdout = """
    Region: 1 element, 8 points, 6 outer faces (2 cut)
    Loads: 1 * case 10 (torque) + -1 * case 20 (press fit)

    Rank  Von Mises  Node  Part  Material  x  y  z
       1         36  1200     2         1  2  0  0

    INCOMPLETE: results are missing for 4 of 8 points.
    They have no value and aren't ranked, so the true peak may be higher.
    Case 20 has no result for 1 element: 8

    """
  with_bar(() => {
    expect run_extract("--case 10=1 --case 20=-1 --x 2:3 --top 1")
      == CommandResult { exit_code: 3, stdout, stderr: saved_incomplete }
    expect run_extract("--case 10=1").exit_code == 0
  })
}

test "a neighbor's missing result is only a gap if it belongs with the region" with scenarios {
  elements = [brick(1, steel_shaft, 0), brick(2, steel_gear, 1), brick(3, steel_gear, 2)]
  contents = file_of(elements, [
    Case { number: 1, name: "", results: [none, tension(5.0), tension(5.0)] },
    Case { number: 2, name: "", results: [none, tension(5.0), none] },
  ])
  with_results(contents, () => {
    expect run_extract("--case 1=1 --x 1:2").exit_code == 0
    expect run_extract("--case 1=1 --case 2=1 --x 1:2").stdout
      .ends_with("may be higher.\nCase 2 has no result for 1 element: 3\n")
  })
}

test "each missing result is blamed on its own load case, in the order given" with scenarios {
  elements = [brick(11, steel_gear, 0), brick(12, steel_gear, 1), brick(13, steel_gear, 2)]
  known = tension(5.0)
  blame = """
    may be higher.
    Case 3 has no result for 2 elements: 12, 13
    Case 1 has no result for 2 elements: 11, 12

    """
  contents = file_of(elements, [
    Case { number: 1, name: "", results: [none, none, known] },
    Case { number: 2, name: "", results: [known, known, known] },
    Case { number: 3, name: "", results: [known, none, none] },
    Case { number: 4, name: "", results: [none, none, none] },
  ])
  with_results(contents, () => {
    expect run_extract("--case 3=1 --case 1=0 --case 2=1").stdout.ends_with(blame)
  })
}

test "a long list of missing results is counted, and cut short" with scenarios {
  elements = List.filled_by(11, at => brick(u32(at), steel_gear, at))
  contents = file_of(elements, [Case { number: 1, name: "", results: elements.map(_ => none) }])
  with_results(contents, () => {
    expect run_extract("--case 1=1").stdout
      .ends_with("Case 1 has no result for 11 elements: 0, 1, 2, 3, 4, 5, 6, 7, 8, 9, ...\n")
  })
}

test "a list of just ten missing results isn't cut short" with scenarios {
  elements = List.filled_by(10, at => brick(u32(at), steel_gear, at))
  contents = file_of(elements, [Case { number: 1, name: "", results: elements.map(_ => none) }])
  with_results(contents, () => {
    expect run_extract("--case 1=1").stdout
      .ends_with("Case 1 has no result for 10 elements: 0, 1, 2, 3, 4, 5, 6, 7, 8, 9\n")
  })
}

test "one point without a value is reported" with scenarios {
  // The two bricks touch at one corner.
  elements = [brick(1, steel_gear, 0), brick(2, steel_gear, 1, 1, 1)]
  contents = file_of(elements, [Case { number: 1, name: "", results: [tension(5.0), none] }])
  with_results(contents, () => {
    outcome = run_extract("--case 1=1 --x 0:1")
    expect outcome.exit_code == 3
    expect outcome.stdout.contains("INCOMPLETE: results are missing for 1 of 8 points.\n")
    expect outcome.stdout.ends_with("Case 1 has no result for 1 element: 2\n")
  })
}

// Four tetrahedra. Element 90 is of another part and has no result in case 2, and 33 is above z
// = 1.
fn joint_file() -> List<u8> {
  positions = [(0, 0, 0), (2, 0, 0), (0, 2, 0), (0, 0, 2), (2, 2, 2), (3, 3, 0), (0, 3, 3)]
  nodes = List.filled_by(positions.size, row => {
    (x, y, z) = positions[row]
    Node {
      number: NodeNumber(u32(11 + row)),
      position: Position { x: F32(x), y: F32(y), z: F32(z) },
    }
  })

  elements = [
    (71, steel_gear, [0, 1, 2, 3]),
    (52, steel_gear, [1, 2, 3, 4]),
    (90, steel_shaft, [1, 2, 4, 5]),
    (33, steel_gear, [2, 3, 4, 6]),
  ].map(((number, group, rows)) => {
    Element { number: ElementNumber(u32(number)), group, corners: rows.map(row => nodes[row]) }
  })

  sheared = Stress { ..tension(32.0), xy: 48.0 }
  file_of(elements, [
    Case {
      number: 1,
      name: "torque",
      results: [tension(128.0), sheared, tension(40.0), tension(8.0)],
    },
    Case {
      number: 2,
      name: "=press fit",
      results: [tension(32.0), tension(160.0), none, tension(48.0)],
    },
  ])
}

test "a joint between two parts is saved with its cut and its missing values" with scenarios {
  stdout = """
    Region: 3 elements, 9 points, 8 outer faces (1 cut)
    Loads: 1 * case 1 (torque) + -0.5 * case 2 (=press fit)

    Rank  Von Mises  Node  Part  Material  x  y  z
       1        112    11     1         1  0  0  0
       2    52.4595    12     1         1  2  0  0
       3    52.4595    15     1         1  2  2  2

    INCOMPLETE: results are missing for 4 of 9 points.
    They have no value and aren't ranked, so the true peak may be higher.
    Case 2 has no result for 1 element: 90

    """
  with_results(joint_file(), () => {
    expect run_extract("--z 0:1 --case 1=1 --case 2=-0.5 --top 3")
      == CommandResult { exit_code: 3, stdout, stderr: saved_incomplete }
    expect shown("points")[1..] == [
      "0,11,1,1,0,0,0,112,0,0,0,0,0,112",
      "1,12,1,1,2,0,0,32,0,0,24,0,0,52.459508194416",
      "2,13,1,1,0,2,0,16,0,0,16,0,0,32",
      "3,14,1,1,0,0,2,16,0,0,16,0,0,32",
      "4,15,1,1,2,2,2,-32,0,0,24,0,0,52.459508194416",
      "5,12,2,1,2,0,0,NaN,NaN,NaN,NaN,NaN,NaN,NaN",
      "6,13,2,1,0,2,0,NaN,NaN,NaN,NaN,NaN,NaN,NaN",
      "7,15,2,1,2,2,2,NaN,NaN,NaN,NaN,NaN,NaN,NaN",
      "8,16,2,1,3,3,0,NaN,NaN,NaN,NaN,NaN,NaN,NaN",
    ]
    expect shown("elements")[1..]
      == ["71,1,1,0 1 2 3,11 12 13 14", "52,1,1,1 2 3 4,12 13 14 15", "90,2,1,5 6 7 8,12 13 15 16"]
    expect shown("faces")[1..] == [
      "71,surface,0 2 1,11 13 12",
      "71,surface,0 1 3,11 12 14",
      "71,surface,2 0 3,13 11 14",
      "52,cut,2 3 4,13 14 15",
      "52,surface,3 1 4,14 12 15",
      "90,surface,5 6 8,12 13 16",
      "90,surface,6 7 8,13 15 16",
      "90,surface,7 5 8,15 12 16",
    ]
    expect shown("loads")[1..] == ["1,1,torque", "2,-0.5,\"'=press fit\""]
  })
}

test "a ring of one radius, around another axis, keeps the element that's centered on it"
    with scenarios {
  stdout = """
    Region: 1 element, 4 points, 4 outer faces (1 cut)
    Loads: 2 * case 1 (torque)

    Rank  Von Mises  Node  Part  Material  x  y  z
       1        256    11     1         1  0  0  0
       2    180.311    12     1         1  2  0  0

    """
  with_results(joint_file(), () => {
    expect run_extract("--material 1 --axis 2,0.5 --radius 1.5:1.5 --case 1=2 --top 2")
      == CommandResult { stdout }
  })
}

test "a request that doesn't fit the file saves nothing" with scenarios {
  with_bar(() => {
    expect run_extract("--case 10=1 --case 30=1") == failure("the file has no load case 30")
    expect run_extract("--case 10=1 --part 1 --part 9") == failure("the file has no part 9")
    expect run_extract("--case 10=1 --material 9") == failure("the file has no material 9")
    expect run_extract("--case 10=1 --part 2 --x -5:2")
      == failure("no element has its center in that region")
    expect run_extract("--case 10=1e300")
      == failure("the factors make the stress at node 1000 too large")
    expect read_file_bytes("cut.gsm") is none
  })
}

test "a wrong command line exits with 2" with scenarios {
  options = each(
    "",
    "--case 10",
    "--case 10=nan",
    "--case 4294967306=1",
    "--case 10=1 --case 10=2",
    "--case 10=1 --x 2:1",
    "--case 10=1 --x 0:1 --x 3:4",
    "--case 10=1 --top -1",
  )
  with_bar(() => { expect run_extract(options).exit_code == 2 })
}

test "the result file is never overwritten" with scenarios {
  with_bar(() => {
    expect run_command("extract in.gsr --case 10=1 -o ./in.gsr")
      == failure("--out would overwrite the result file")
    expect read_file_bytes("in.gsr") == bar_file()
  })
}

test "another analysis's result file isn't overwritten either" with scenarios {
  with_bar(() => {
    write_file("other.gsr", bar_file())
    expect run_command("extract in.gsr --case 10=1 -o other.gsr")
      == failure("--out would overwrite a result file")
    expect read_file_bytes("other.gsr") == bar_file()
  })
}

test "a result file that takes the output's name during the reading is kept" with scenarios {
  command = "extract in.gsr -o cut.gsm --case 10=1"
  arrival = each(bar_file(), solved_again(3, [1]), copy bar_file()[..20])
  with_bar(() => {
    undisturbed = run_command(command)
    for operation in 1..=max_operations {
      // The reading is over once a change to the input makes no difference.
      write_file("cut.gsm", "an earlier model")
      if run_with_write(command, operation, "in.gsr", "") == undisturbed { return }

      write_file("in.gsr", bar_file())
      expect run_with_write(command, operation, "cut.gsm", arrival)
        == failure("--out would overwrite a result file")
      expect read_file_bytes("cut.gsm") == arrival
    }
  })
}

test "whatever fails, the model is the old one or the new one" with scenarios {
  with_bar(() => {
    expect run_extract("--case 10=1 --part 1").exit_code == 0
    check_all_or_nothing("extract in.gsr -o cut.gsm --case 10=2")
  })
}
