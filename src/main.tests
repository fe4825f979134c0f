// Runs the real main on a simulated machine, for the tests in end_to_end/. That folder has a file
// for each command, and one for each kind of file that more than one command reads.
import file_details
import sim
import server/scenarios { CommandResult, run_command, write_file }
import ./fixtures { bar_file }

// The machine has no files.
pub fn with_gearcut(scene: fn()) { scenarios.run(main, autostart: false, scene) }

// The machine has this result file, as in.gsr.
pub fn with_results(contents: [u8], scene: fn()) {
  scenarios.run(main, autostart: false, files: [("in.gsr", contents)], scene)
}

pub fn with_bar(scene: fn()) { with_results(bar_file(), scene) }

// Saves the contents as other.gsr first.
pub fn info_of(contents: [u8]) -> CommandResult {
  write_file("other.gsr", contents)
  run_command("info other.gsr")
}

pub fn run_extract(options: Str) -> CommandResult {
  run_command("extract in.gsr -o cut.gsm {options}")
}

// Makes the sample gear, and saves README.md's tooth as tooth.gsm.
pub fn extract_tooth(options: Str = "") -> CommandResult {
  expect run_command("sample -o gear.gsr") == CommandResult {}
  tooth = "--part 2 --angle -7.5:7.5 --case 1=1.5 --case 2=1"
  run_command("extract gear.gsr -o tooth.gsm {tooth} {options}")
}

// The lines of one table of the model that `run_extract` saved.
pub fn shown(name: Str) -> List<Text> {
  run_command("show cut.gsm {name}").stdout.lines().map(line => copy line)
}

pub fn failure(message: Str) -> CommandResult {
  CommandResult { exit_code: 1, stderr: "gearcut: {message}\n" }
}

pub fn not_a_model() -> CommandResult {
  failure("that file isn't a model that extract saved, or it's damaged")
}

pub const saved_incomplete = "gearcut: the model was saved, but some results are missing\n"
pub const above_allowed = "gearcut: a stress is above what's allowed\n"

pub fn cut_line(material: u32) -> Text {
  "CUT: material {material} is highest on a cut face, and may be higher beyond it."
}

// More file operations than any command here makes.
pub const max_operations = 50

// Runs the command, and writes a file in place just before one of its file operations. With
// `keeps_time`, its modification time is then put back, as `cp -p` can do.
pub fn run_with_write(
  command: Str,
  operation: Int,
  path: Str,
  contents: [u8],
  keeps_time: Bool = false,
) -> CommandResult {
  (outcome, written) = sim.pause_at_file_operation(
    operation,
    1m,
    () => run_command(command),
    _ => {
      before = io.stat("./{path}")
      scenarios.main_host().edit_disk((edit disk) => disk.write_file(path, contents))
      if keeps_time and before is some(was) {
        file_details.set_times("./{path}", was.modified, was.modified)
      }
    },
  )

  if operation == max_operations { expect written is none }
  outcome
}
