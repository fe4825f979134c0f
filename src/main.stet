// The gearcut command: its options, its messages and its exit codes.
import cli
import io
import system
import ./info
import ./records { Damage }
import ./result_file

// Cuts one region out of a gearbox's stress results.
type Command =
  | info(results: cli.File)  // list a result file's parts, materials and load cases

Command is cli.Cli

const exit_failed = 1

fn run(command: Command) -> u8 {
  match command {
    :info(results) => io.write_stdout(result_file.with_open(results.path(), info.describe))
  }

  0
}

fn main() -> u8 {
  command = cli.read<Command>("gearcut") catch e { return cli.report(e) }
  run(command) catch e {
    message = match e {
      Damage(damage) => "can't use the result file: {damage.message()}"
      io.Error(error) => "{error}"
    }

    io.report(exit_failed, "gearcut: {system.unquoted_line(message)}")
  }
}
