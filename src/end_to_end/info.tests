// The info command.
import server/scenarios { CommandResult, run_command }
import ../fixtures { brick, bronze_gear, file_of, steel_gear, steel_shaft }
import ../main { info_of, with_bar, with_gearcut }

test "info lists the extent, the parts and the load cases" with scenarios {
  expected = """
    Nodes: 20
    x from 0 to 4
    y from 0 to 1
    z from 0 to 1

    Part  Material  Elements
       1         1         2
       2         1         2

    Case  Name
      10  torque
      20  press fit

    """
  with_bar(() => {
    expect run_command("info in.gsr") == CommandResult { stdout: expected }
    expect info_of(file_of([], [])).stdout == "Nodes: 0\n\nPart  Material  Elements\n\nCase  Name\n"
  })
}

test "info lists the groups by part, and then by material" with scenarios {
  elements = [brick(1, steel_shaft, 0), brick(2, bronze_gear, 1), brick(3, steel_gear, 2)]
  with_gearcut(() => {
    expect info_of(file_of(elements, [])).stdout
        .lines()[6..9]
        .map(line => line.words().list().join(" "))
      == ["1 1 1", "1 2 1", "2 1 1"]
  })
}
