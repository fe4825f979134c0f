// Reads a result file a block at a time. Only its node table ever has to fit in memory.
import file_details
import io
import unix { Metadata }
import sorted/numbers
import ./mesh { Element, Node }
import ./records { Damage, Header, LoadCase }
import ./stress { Stress }

pub const records_per_block = 4096

// An open file, whose size agrees with its header.
pub type ResultFile { file: read io.File, pub readonly header: Header }

// A load case, with its row among all that the file has room for.
pub data CaseRow { row: Int, load_case: LoadCase }

// Fails if the file changes between the reading of its header and the end of `use`, as when a
// solver is still writing.
pub fn with_open<T: Owned, E>(
  path: Path,
  use: fn(ResultFile) -> T fails E | Damage | io.Error,
) -> T {
  file = io.open(path)
  opened = file_details.metadata_of(file)
  if opened.kind is :folder { fail file.error(:is_folder) }
  if opened.kind is not :file { fail file.error(:not_file) }

  // A change can make a sound file look damaged, so it's the better reason for any failure.
  answer = use(ResultFile { file, header: read_header(file) }) catch e {
    fail_if_changed(file, opened)
    fail e
  }

  fail_if_changed(file, opened)
  answer
}

// A writer can put `modified` back, but not `changed`.
fn fail_if_changed(file: io.File, opened: Metadata) {
  now = file_details.metadata_of(file)
  if now.size != opened.size or now.modified != opened.modified or now.changed != opened.changed {
    fail file.error(:changed)
  }
}

fn read_header(file: io.File) -> Header {
  first_record = file.read_exact(0, records.header_size) else fail Damage.wrong_format
  header = records.read_header(first_record)

  // After this test, no count can be larger than the file, and every offset fits in an Int.
  expected = cases_offset(header) + i128(header.case_count) * case_stride(header)
  found = file.size()
  if found != expected { fail Damage.wrong_size(expected, found) }

  header
}

fn elements_offset(header: Header) -> Int {
  records.header_size + Int(header.node_count) * records.node_size
}

fn cases_offset(header: Header) -> Int {
  elements_offset(header) + Int(header.element_count) * records.element_size
}

// The size of a load case with all of its results.
fn case_stride(header: Header) -> Int {
  records.case_size + Int(header.element_count) * records.result_size
}

fn ResultFile.case_offset(self, case_row: Int) -> Int {
  cases_offset(@header) + case_row * case_stride(@header)
}

pub fn ResultFile.nodes(self) -> List<Node> {
  var nodes = List<Node>()
  nodes.reserve(@header.node_count)
  @each_record(records.header_size, @header.node_count, records.node_size, (_, record) => {
    nodes.push(records.read_node(record))
  })

  refuse_repeats("node", nodes.map(node => u32(node.number)))
  nodes
}

// Visits each element, with its row in the element table. `nodes` is the file's node table.
pub fn ResultFile.each_element(self, nodes: [Node], visit: fn(Int, Element)) {
  var seen = List<u32>()
  seen.reserve(@header.element_count)
  @each_record(
    elements_offset(@header),
    @header.element_count,
    records.element_size,
    (row, record) => {
      element = records.read_element(record, nodes)
      seen.push(u32(element.number))
      visit(row, element)
    },
  )

  refuse_repeats("element", seen)
}

// Leaves out the load cases that were never written, whose every byte is zero.
pub fn ResultFile.cases(self) -> List<CaseRow> {
  var cases = List<CaseRow>()
  for row in 0..Int(@header.case_count) {
    record = @read(@case_offset(row), records.case_size)
    if is_blank(record) and @has_blank_results(row) { continue }
    cases.push(CaseRow { row, load_case: records.read_case(record) })
  }

  refuse_repeats("load case", cases.map(found => found.load_case.number))
  cases
}

fn ResultFile.has_blank_results(self, case_row: Int) -> Bool {
  end = @case_offset(case_row + 1)
  block_size = records_per_block * records.result_size
  for offset in @case_offset(case_row) + records.case_size..end by block_size {
    if not is_blank(@read(offset, min(block_size, end - offset))) { return false }
  }

  true
}

// Counting has no early exit, so it's much faster than `all` on a long run of zeros.
fn is_blank(contents: [u8]) -> Bool { contents.count(byte => byte != 0) == 0 }

// Returns one load case's results for some rows of the element table, which are in rising order.
// It reads everything between them, so pass rows that are close together.
pub fn ResultFile.stresses(self, case_row: Int, rows: [Int]) -> List<Stress?> {
  require 0 <= case_row < @header.case_count

  (some(first), some(last)) = (rows.first(), rows.last()) else return []
  size = records.result_size
  block =
    @read(@case_offset(case_row) + records.case_size + first * size, (last + 1 - first) * size)
  rows.map(row => records.read_result(block.chunk(row - first, size)))
}

fn ResultFile.each_record(
  self,
  offset: Int,
  count: Int,
  size: Int,
  visit: fn(Int, [u8]) fails Damage,
) {
  for first in 0..count by records_per_block {
    block_count = min(records_per_block, count - first)
    block = @read(offset + first * size, block_count * size)
    for at in 0..block_count { visit(first + at, block.chunk(at, size)) }
  }
}

fn ResultFile.read(self, offset: Int, size: Int) -> List<u8> {
  // The file was long enough when it was opened.
  @file.read_exact(offset, size) else fail @file.error(:changed)
}

// A number that's used twice wouldn't lead back to one node, element or load case.
fn refuse_repeats(kind: Str, take used: List<u32>) {
  numbers.sort_u32s(edit used)
  for at in 1..used.size {
    if used[at - 1] == used[at] { fail Damage.repeated_number(kind, used[at]) }
  }
}
