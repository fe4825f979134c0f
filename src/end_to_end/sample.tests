// The sample command.
import server/scenarios { CommandResult, check_all_or_nothing, read_file_bytes, run_command }
import ../fixtures { bar_file }
import ../main { failure, max_operations, run_with_write, with_bar, with_gearcut }

test "one tooth can be cut from the sample gear" with scenarios {
  with_gearcut(() => {
    expect run_command("sample -o gear.gsr --detail 1") == CommandResult {}
    tooth = run_command("extract gear.gsr -o cut.gsm --case 1=1 --angle -7.5:7.5 --radius 43:60")

    // The tooth is 3 by 2 by 3 bricks, and was joined to the ring by 2 by 3 faces.
    expect tooth.stdout.starts_with("Region: 18 elements, 48 points, 42 outer faces (6 cut)\n")
    expect tooth.exit_code == 0
  })
}

test "a sample never replaces a file" with scenarios {
  with_bar(() => {
    expect run_command("sample -o in.gsr") == failure("\"in.gsr\": it already exists")
    expect read_file_bytes("in.gsr") == bar_file()
  })
}

test "a sample doesn't replace a file that arrives while it's being written" with scenarios {
  with_gearcut(() => {
    var outcomes = List<(Int, Bool)>()
    for operation in 1..=max_operations {
      name = "gear{operation}.gsr"
      outcome = run_with_write("sample -o {name} --detail 1", operation, name, bar_file())
      is_kept = read_file_bytes(name) == bar_file()
      if outcome.exit_code != 0 { expect outcome == failure("\"{name}\": it already exists") }
      outcomes.push((outcome.exit_code, is_kept))
    }

    // The file came before the sample had its name, came after that, or never came.
    outcomes.dedup()
    expect outcomes == [(1, true), (0, true), (0, false)]
  })
}

test "whatever fails, a sample is whole or isn't there" with scenarios {
  with_gearcut(() => check_all_or_nothing("sample -o gear.gsr --detail 1"))
}
