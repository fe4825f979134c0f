// The rules for a safe save: no result file is overwritten, and no file is left half written.
import file_changes { SaveBatch, SaveOptions, Writer }
import file_details
import io
import ./peeking
import ./records
import ./sample

pub table Refusal | message: Str {
  out_is_input    | "--out would overwrite the result file"
  out_is_results  | "--out would overwrite a result file"
  out_is_printed  | "--out is also where the report or a message goes"
}

// Fails if the model mustn't be saved to `out`.
pub fn check_output(input: Path, out: Path) {
  if io.is_same_file(input, out) { fail Refusal.out_is_input }
  if is_result_file(out) { fail Refusal.out_is_results }
  if is_printed_to(out) { fail Refusal.out_is_printed }
}

// One that's damaged, or still being written, counts too.
pub fn is_result_file(path: Path) -> Bool {
  peeking.open(path) is some(file) and peeking.begins_with(file, records.magic)
}

// /dev/null keeps nothing, so it can take both the model and the report.
fn is_printed_to(path: Path) -> Bool {
  not is_discarded(path)
    and (io.is_same_file(path, "/dev/stdout") or io.is_same_file(path, "/dev/stderr"))
}

// This doesn't use io.is_same_file, because the first claim of main's `extract` is about the last
// call of that on the input and the output. The prover couldn't tell one here from that call.
fn is_discarded(path: Path) -> Bool {
  io.stat(path) is some(named) and io.stat("/dev/null") is some(null) and named.is_same_file(null)
}

// Unlike io.save, this never writes in place. It refuses a name that a rename can't replace, such
// as /dev/fd/3 or a terminal's.
pub fn save_model(out: Path, contents: [u8]) {
  claim never uses files except [files.read, file_changes.save_by_writer, Writer.add]
  claim before file_changes.save_by_writer(path, _, _) { path == out }
  claim before Writer.add(_, added) { added == contents and Writer.add never called }
  claim if succeeds {
    is_discarded(out) returned true
      or (file_changes.save_by_writer returned _ and Writer.add returned _)
  }

  if is_discarded(out) { return }
  file_changes.save_by_writer(out, (edit writer) => writer.add(contents))
}

// A file that's already there may be a real analysis, so it's left alone.
pub fn save_sample(out: Path, detail: sample.Detail) {
  // The rename itself refuses a name that's taken, however late that happens.
  claim before SaveBatch.stage(_, _, _, options, _) { options.overwrite == :nothing }
  claim never uses files except [
    files.read,
    file_details.with_parent,
    file_changes.save_many,
    SaveBatch.stage,
  ]

  if io.exists(out) { fail io.error(out, :exists) }

  // io.save_new would need the whole sample in memory.
  as_new = SaveOptions { mode: 0o666, overwrite: :nothing }
  file_details.with_parent(out, (folder, name) => {
    file_changes.save_many((edit batch) => {
      batch.stage(folder, name, as_new, add => sample.write(detail, add))
    })
  })
}
