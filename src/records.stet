// The fixed-size records of a result file, as FORMAT.md describes them.
import ./mesh { Coordinate, Element, ElementNumber, Group, Node, NodeNumber, Position }
import ./stress { Stress }

pub const magic = "GEARSTR1"
const max_corners = 8
const name_size = 32

pub const header_size = 20
pub const node_size = 16
pub const element_size = 48
pub const case_size = 36
pub const result_size = 25

pub data Header { node_count: u32, element_count: u32, case_count: u32 }

pub type CaseName = Text where it.size <= name_size
pub data LoadCase { number: u32, name: CaseName }

// What can be wrong with a result file.
pub type Damage =
  | wrong_format
  | wrong_size(expected: i128, found: Int)
  | bad_coordinate(NodeNumber)
  | bad_corner_count(ElementNumber)
  | unknown_corner(ElementNumber)
  | repeated_corner(ElementNumber)
  | bad_case_name(u32)
  | bad_status(u8)
  | repeated_number(kind: Text, number: u32)

pub fn Damage.message(self) -> Text {
  match self {
    :wrong_format => "it isn't a result file"
    :wrong_size(expected, found) => "it has {found} bytes, but its header calls for {expected}"
    :bad_coordinate(node) => "node {u32(node)} has a coordinate that isn't finite"
    :bad_corner_count(element) => "element {u32(element)} doesn't have 4, 5, 6 or 8 corners"
    :unknown_corner(element) => "element {u32(element)} has a corner that isn't in the node table"
    :repeated_corner(element) => "element {u32(element)} has the same corner twice"
    :bad_case_name(number) => "the name of load case {number} isn't UTF-8"
    :bad_status(status) => "a result has the status {status}, which isn't 0 or 1"
    :repeated_number(kind, number) => "there's more than one {kind} {number}"
  }
}

pub fn read_header(record: [u8]) -> Header {
  require record.size == header_size

  if not record.starts_with(magic) { fail Damage.wrong_format }
  Header {
    node_count: record.load_le32(8),
    element_count: record.load_le32(12),
    case_count: record.load_le32(16),
  }
}

pub fn read_node(record: [u8]) -> Node {
  require record.size == node_size

  number = NodeNumber(record.load_le32(0))
  x = Coordinate.of(load_float(record, 4)) else fail Damage.bad_coordinate(number)
  y = Coordinate.of(load_float(record, 8)) else fail Damage.bad_coordinate(number)
  z = Coordinate.of(load_float(record, 12)) else fail Damage.bad_coordinate(number)
  Node { number, position: Position { x, y, z } }
}

// `nodes` is the file's whole node table.
pub fn read_element(record: [u8], nodes: [Node]) -> Element {
  require record.size == element_size

  number = ElementNumber(record.load_le32(0))
  group = Group { part: record.load_le32(4), material: record.load_le32(8) }
  corner_count = Int(record.load_le32(12))
  if not mesh.is_corner_count(corner_count) { fail Damage.bad_corner_count(number) }

  var corners = List<Node>()
  corners.reserve(corner_count)
  for slot in 0..corner_count {
    node = nodes.get(record.load_le32(16 + 4 * slot)) else fail Damage.unknown_corner(number)
    corners.push(node)
  }

  if not mesh.are_different(corners) { fail Damage.repeated_corner(number) }
  Element { number, group, corners }
}

pub fn read_case(record: [u8]) -> LoadCase {
  require record.size == case_size

  number = record.load_le32(0)
  (name, _) = record[4..].cut(0)
  LoadCase { number, name: name.utf8() else fail Damage.bad_case_name(number) }
}

// Returns none if the result is missing.
pub fn read_result(record: [u8]) -> Stress? {
  require record.size == result_size

  // A result has a value exactly if it's marked as present, and all six of its numbers are finite.
  claim if succeeds {
    (result is not none)
      == (record[0] == 1
        and every at in 0..6 { F32.from_bits(record.load_le32(1 + 4 * at)).is_finite() })
  }

  match record[0] {
    0 => none
    1 => {
      var components = [0.0; 6]
      for at in 0..6 { components[at] = load_float(record, 1 + 4 * at) }
      if components.all(value => value.is_finite()) { Stress.of(components) } else { none }
    }
    else => fail Damage.bad_status(record[0])
  }
}

fn load_float(record: [u8], at: Int) -> F32 { F32.from_bits(record.load_le32(at)) }

pub fn put_header(edit out: List<u8>, header: Header) {
  out.extend(magic)
  for count in [header.node_count, header.element_count, header.case_count] { out.put_le32(count) }
}

pub fn put_node(edit out: List<u8>, node: Node) {
  out.put_le32(u32(node.number))
  for value in [node.position.x, node.position.y, node.position.z] { out.put_le32(value.bits()) }
}

// `corner_rows` are rows of the node table.
pub fn put_element(edit out: List<u8>, number: ElementNumber, group: Group, corner_rows: [u32]) {
  require corner_rows.size <= max_corners

  for field in [u32(number), group.part, group.material, u32(corner_rows.size)] {
    out.put_le32(field)
  }

  for row in corner_rows { out.put_le32(row) }
  out.grow_by(4 * (max_corners - corner_rows.size), 0)
}

pub fn put_case(edit out: List<u8>, load_case: LoadCase) {
  out.put_le32(load_case.number)
  out.extend(load_case.name)
  out.grow_by(name_size - load_case.name.size, 0)
}

pub fn put_result(edit out: List<u8>, result: Stress?) {
  some(known) = result else {
    out.grow_by(result_size, 0)
    return
  }

  out.push(1)
  for value in known.components() { out.put_le32(F32(value).bits()) }
}
