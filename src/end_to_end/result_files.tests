// What info and extract make of a result file that's damaged, that changes, or that's unfinished.
import server/scenarios { CommandResult, read_file_bytes, run_command, write_file }
import ../fixtures { Case, bar_file, brick, brick_row, file_of, solved_again, steel_gear, tension }
import ../main {
  cut_line, failure, info_of, max_operations, run_extract, run_with_write, saved_incomplete,
  with_bar, with_gearcut, with_results,
}
import ../mesh { Element }
import ../stress { Stress }

fn damaged(message: Str) -> CommandResult { failure("can't use the result file: {message}") }

fn changed() -> CommandResult { failure("\"in.gsr\": it has changed since it was read") }

// Four bricks along x from 32 to 36.
fn short_bar() -> List<Element> { brick_row([steel_gear; 4]) }

// Every byte of this is zero, in a file of the short bar.
fn unwritten_case() -> Case {
  Case { number: 0, name: "", results: [none, none, none, none] }
}

test "a file that's missing, foreign, cut short or too long is refused" with scenarios {
  with_gearcut(() => {
    expect run_command("info gone.gsr") == failure("\"gone.gsr\": no such file or folder")
    expect info_of("") == damaged("it isn't a result file")
    expect info_of(bar_file()[..803]) == damaged("it has 803 bytes, but its header calls for 804")
    expect info_of(bar_file() + [0]) == damaged("it has 805 bytes, but its header calls for 804")
    expect info_of(concat(["GEARSTR1", [u8(0xff); 12]]))
      == damaged("it has 20 bytes, but its header calls for 461168602057487155145")
  })
}

test "a number that's used twice is refused" with scenarios {
  with_gearcut(() => {
    var same_node = bar_file()
    same_node.store_le32(20 + 16 * 19, 1000)
    expect info_of(same_node) == damaged("there's more than one node 1000")

    twins = [brick(5, steel_gear, 0), brick(6, steel_gear, 1), brick(5, steel_gear, 2)]
    expect info_of(file_of(twins, [])) == damaged("there's more than one element 5")

    load_case = Case { number: 3, name: "torque", results: [] }
    expect info_of(file_of([], [load_case, load_case]))
      == damaged("there's more than one load case 3")
  })
}

test "a damaged record is named, and nothing is saved" with scenarios {
  // The nodes begin at byte 20, the elements at 340, and the first load case at 532.
  (at, value, message) = each(
    (24, F32.nan().bits(), "node 1000 has a coordinate that isn't finite"),
    (352, u32(7), "element 71 doesn't have 4, 5, 6 or 8 corners"),
    (356, u32(20), "element 71 has a corner that isn't in the node table"),
    (356, u32(1), "element 71 has the same corner twice"),
    (536, u32(0xff), "the name of load case 10 isn't UTF-8"),
    (568, u32(9), "a result has the status 9, which isn't 0 or 1"),
  )

  var contents = bar_file()
  contents.store_le32(at, value)
  with_results(contents, () => {
    expect run_extract("--case 10=1") == damaged(message)
    expect read_file_bytes("cut.gsm") is none
  })
}

test "a file that changes while it's read is refused, and never mixed" with scenarios {
  command = each("info in.gsr", "extract in.gsr -o cut.gsm --case 10=1")
  newer = each(
    solved_again(4, [5, 10, 20]),
    solved_again(4, [10, 20]),
    solved_again(3, [10, 20]),
    solved_again(5, [10, 20]),
  )

  keeps_time = each(false, true)
  earlier_model = copy "an earlier model".bytes
  with_bar(() => {
    write_file("cut.gsm", earlier_model)
    of_older = (run_command(command), read_file_bytes("cut.gsm"))
    write_file("in.gsr", newer)
    of_newer = (run_command(command), read_file_bytes("cut.gsm"))
    refused = (changed(), some(earlier_model))

    var outcomes = List<(CommandResult, List<u8>?)>()
    for operation in 1..=max_operations {
      write_file("in.gsr", bar_file())
      write_file("cut.gsm", earlier_model)
      outcome = run_with_write(command, operation, "in.gsr", newer, keeps_time)
      outcomes.push((outcome, read_file_bytes("cut.gsm")))
    }

    // The write came before the reading, during it, or after it.
    outcomes.dedup()
    expect outcomes == [of_newer, refused, of_older]
  })
}

test "a change that keeps the file's size and modification time is refused too" with scenarios {
  // A write is only refused between the opening of the result file and the last look at it. That's
  // from this command's 9th file operation to its 17th, and any of those would do.
  during_reading = 12
  command = "extract in.gsr -o cut.gsm --case 10=1"
  with_bar(() => {
    newer = solved_again(4, [10, 20])
    expect run_with_write(command, during_reading, "in.gsr", newer, keeps_time: true) == changed()
  })
}

test "the load case that a solver finished can be used, though it stopped early" with scenarios {
  listed = """
    Nodes: 20
    x from 32 to 36
    y from 0 to 2
    z from 0 to 2

    Part  Material  Elements
       1         1         4

    Case  Name
       1  torque

    Load cases never written: 2

    """
  warning = """
    INCOMPLETE: results are missing for 8 of 16 points.
    They have no value and aren't ranked, so the true peak may be higher.
    """
  extracted = """
    Region: 3 elements, 16 points, 14 outer faces (1 cut)
    Loads: 1 * case 1 (torque)

    Rank  Von Mises  Node  Part  Material   x  y  z
       1        180    41     1         1  35  0  0

    {warning}
    Case 1 has no result for 1 element: 1

    """
  judged = """
    Peaks: 1

    Rank  Von Mises  Node  Part  Material   x  y  z  Zone  Notes
       1        180    41     1         1  35  0  0     4    cut

    Material 1: highest 180, allowed 190, INCOMPLETE

    {cut_line(1)}

    {warning}

    """
  results: List<Stress?> = [none, tension(128.0), tension(160.0), tension(200.0)]
  torque = Case { number: 1, name: "torque", results }
  with_results(file_of(short_bar(), [torque, unwritten_case(), unwritten_case()]), () => {
    expect run_command("info in.gsr") == CommandResult { stdout: listed }
    expect run_extract("--case 0=1") == failure("the file has no load case 0")
    expect run_extract("--case 1=1 --x 32:35 --top 1")
      == CommandResult { exit_code: 3, stdout: extracted, stderr: saved_incomplete }

    expect run_command("peaks cut.gsm --allow 1=190") == CommandResult {
      exit_code: 3,
      stdout: judged,
      stderr: "gearcut: some results are missing\n",
    }
  })
}

test "load cases that were never written change no answer, wherever they are" with scenarios {
  written = [
    Case { number: 7, name: "", results: [tension(1.0), tension(2.0), none, tension(4.0)] },
    Case { number: each(0, 3), name: "", results: [none, none, tension(30.0), tension(40.0)] },
  ]

  var cases = List<Case>()
  for load_case in written {
    for _ in 0..each(0, 1, 2) { cases.push(unwritten_case()) }
    cases.push(load_case)
  }

  cases.grow_by(each(0, 1), unwritten_case())
  unwritten = cases.size - written.size
  note = if unwritten == 0 { "" } else { "\nLoad cases never written: {unwritten}\n" }
  with_gearcut(() => {
    expect info_of(file_of(short_bar(), cases)).stdout
      == info_of(file_of(short_bar(), written)).stdout + note

    for options in ["--case 0=1", "--case 3=1", "--case 7=1", "--case 3=-2 --case 7=1"] {
      write_file("in.gsr", file_of(short_bar(), written))
      expected = (run_extract(options), read_file_bytes("cut.gsm"))
      write_file("in.gsr", file_of(short_bar(), cases))
      expect (run_extract(options), read_file_bytes("cut.gsm")) == expected
    }
  })
}

test "a load case with any one byte set is a real one" with scenarios {
  blank = file_of(short_bar(), [unwritten_case(), unwritten_case(), unwritten_case()])
  case_size = 36 + 4 * 25
  with_gearcut(() => {
    for at in blank.size - 2 * case_size..blank.size - case_size {
      var contents = copy blank
      contents[at] = 1
      expect info_of(contents).stdout.ends_with("\n\nLoad cases never written: 2\n")
    }

    // So two of them can have the same number.
    var twins = copy blank
    twins[blank.size - 1] = 1
    twins[blank.size - case_size - 1] = 1
    expect info_of(twins) == damaged("there's more than one load case 0")
  })
}

test "load cases that were never written are counted with commas" with scenarios {
  cases = List.filled(1234, Case { number: 0, name: "", results: [] })
  with_gearcut(() => {
    expect info_of(file_of([], cases)).stdout
      .ends_with("\nCase  Name\n\nLoad cases never written: 1,234\n")
  })
}
