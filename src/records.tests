fn written(put: fn(edit List<u8>)) -> List<u8> {
  var out = List<u8>()
  put(edit out)
  out
}

fn node_table() -> List<Node> {
  List.filled_by(8, row => Node {
    number: NodeNumber(u32(900 - 7 * row)),
    position: Position { x: F32(row), y: 0.0, z: 0.0 },
  })
}

// The part and the material differ, so that a swap of the two would show.
const uneven_group = Group { part: 3, material: 40 }
const element_7 = ElementNumber(7)

fn element_with(corner_rows: [u32]) -> Element {
  read_element(
    written((edit out) => put_element(edit out, element_7, uneven_group, corner_rows)),
    node_table(),
  )
}

test "a header and a node read back" (header: Header, node: Node) {
  expect read_header(written((edit out) => put_header(edit out, header))) == header
  expect read_node(written((edit out) => put_node(edit out, node))) == node
}

test "another kind of file is refused" {
  expect read_header("GEARSTR2------------") fails :wrong_format
}

test "a coordinate has to be finite" {
  var record = written((edit out) => put_node(edit out, node_table()[0]))
  record.store_le32(each(4, 8, 12), each(F32.nan().bits(), F32.infinity().bits()))
  expect read_node(record) fails :bad_coordinate(_)
}

test "an element's corners are rows of the node table" {
  nodes = node_table()
  corners: List<Node> = [nodes[7], nodes[0], nodes[2], nodes[5]]
  expect element_with([7, 0, 2, 5]) == Element { number: element_7, group: uneven_group, corners }
}

test "an element that isn't a solid is refused" {
  expect element_with([0, 1, 2]) fails :bad_corner_count(_)
  expect element_with([0, 1, 2, 3, 4, 5, 6]) fails :bad_corner_count(_)
  expect element_with([0, 1, 2, 8]) fails :unknown_corner(_)
  expect element_with([0, 1, 2, 1]) fails :repeated_corner(_)
}

test "a load case's name can be empty, or fill its field" {
  load_case = LoadCase {
    number: 12,
    name: each("", "Überlast", "exactly thirty-two bytes of name"),
  }

  var record = written((edit out) => put_case(edit out, load_case))
  expect read_case(record) == load_case

  record[4] = 0xff
  expect read_case(record) fails :bad_case_name(12)
}

test "a result reads back, and zero stress isn't missing" {
  results: List<Stress?> = [none, stress.zero, Stress.of([1.0, -2.0, 3.5, 4.0, 5.0, 6.0])]
  for result in results {
    expect read_result(written((edit out) => put_result(edit out, result))) == result
  }
}

test "a result that was never filled in, or isn't finite, is missing" {
  expect read_result([0; 25]) is none

  var record = written((edit out) => put_result(edit out, stress.zero))
  record.store_le32(1 + 4 * each(0..6), each(F32.nan().bits(), F32.infinity().bits()))
  expect read_result(record) is none

  for status in 2..=255 {
    record[0] = u8(status)
    expect read_result(record) fails :bad_status(found) and found == status
  }
}
