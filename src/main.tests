// These tests run the real main on a simulated machine.
import server/scenarios { CommandResult, run_command, write_file }
import ./fixtures { Case, bar_file, brick, file_of, steel_gear }

fn with_bar(scene: fn()) {
  scenarios.run(main, autostart: false, files: [("bar.gsr", bar_file())], scene)
}

fn failure(message: Str) -> CommandResult {
  CommandResult { exit_code: 1, stderr: "gearcut: {message}\n" }
}

fn info_of(contents: [u8]) -> CommandResult {
  write_file("other.gsr", contents)
  run_command("info other.gsr")
}

fn damaged(message: Str) -> CommandResult { failure("can't use the result file: {message}") }

test "info lists the extent, the parts and the load cases" with scenarios {
  expected = """
    Nodes: 20
    x from 0 to 4
    y from 0 to 1
    z from 0 to 1

    Part  Material  Elements
       1         1         2
       2         1         2

    Case  Name
      10  torque
      20  press fit

    """
  with_bar(() => {
    expect run_command("info bar.gsr") == CommandResult { stdout: expected }
    expect info_of(file_of([], [])).stdout == "Nodes: 0\n\nPart  Material  Elements\n\nCase  Name\n"
  })
}

test "a file that's missing, foreign, cut short or too long is refused" with scenarios {
  with_bar(() => {
    expect run_command("info gone.gsr") == failure("\"gone.gsr\": no such file or folder")
    expect info_of("") == damaged("it isn't a result file")
    expect info_of(bar_file()[..803]) == damaged("it has 803 bytes, but its header calls for 804")
    expect info_of(bar_file() + [0]) == damaged("it has 805 bytes, but its header calls for 804")
    expect info_of(concat(["GEARSTR1", [u8(0xff); 12]]))
      == damaged("it has 20 bytes, but its header calls for 461168602057487155145")
  })
}

test "a number that's used twice is refused" with scenarios {
  with_bar(() => {
    var same_node = bar_file()
    same_node.store_le32(20 + 16 * 19, 1000)
    expect info_of(same_node) == damaged("there's more than one node 1000")

    twins = [brick(5, steel_gear, 0), brick(6, steel_gear, 1), brick(5, steel_gear, 2)]
    expect info_of(file_of(twins, [])) == damaged("there's more than one element 5")

    load_case = Case { number: 3, name: "torque", results: [] }
    expect info_of(file_of([], [load_case, load_case]))
      == damaged("there's more than one load case 3")
  })
}
