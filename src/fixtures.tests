// Small analyses for the tests.
import ./mesh { Element, ElementNumber, Group, Node, NodeNumber, Position }
import ./records { Header, LoadCase }
import ./stress { Stress }

pub const steel_gear = Group { part: 1, material: 1 }
pub const bronze_gear = Group { part: 1, material: 2 }
pub const steel_shaft = Group { part: 2, material: 1 }

pub fn tension(xx: F64) -> Stress { Stress { ..stress.zero, xx } }

// The node at a point of a grid. Its number is 1xyz, so node 1201 is at x = 2, y = 0, z = 1.
pub fn grid_node(x: Int, y: Int, z: Int) -> Node {
  Node {
    number: NodeNumber(u32(1000 + 100 * x + 10 * y + z)),
    position: Position { x: F32(x), y: F32(y), z: F32(z) },
  }
}

// The unit cube whose lowest corner is at x, y, z.
pub fn brick(number: u32, group: Group, x: Int, y: Int = 0, z: Int = 0) -> Element {
  var corners = List<Node>()
  for height in [z, z + 1] {
    for (dx, dy) in [(0, 0), (1, 0), (1, 1), (0, 1)] {
      corners.push(grid_node(x + dx, y + dy, height))
    }
  }

  Element { number: ElementNumber(number), group, corners }
}

pub data Case { number: u32, name: Text, results: List<Stress?> }

// The bytes of a result file. Its node table is in the order that the elements first use them.
pub fn file_of(elements: [Element], cases: [Case]) -> List<u8> {
  var nodes = List<Node>(), out = List<u8>()
  for element in elements {
    for corner in element.corners { _ = nodes.push_unique(corner) }
  }

  records.put_header(edit out, Header {
    node_count: u32(nodes.size),
    element_count: u32(elements.size),
    case_count: u32(cases.size),
  })

  for node in nodes { records.put_node(edit out, node) }
  for element in elements {
    rows = element.corners.map(corner => u32(nodes.find(corner) else panic("it was added above")))
    records.put_element(edit out, element.number, element.group, rows)
  }

  for load_case in cases {
    records.put_case(edit out, LoadCase { number: load_case.number, name: load_case.name })
    for result in load_case.results { records.put_result(edit out, result) }
  }

  out
}

// Four bricks in a row along x: two of a gear and then two of its shaft. Case 20 has no result
// for the last one.
pub fn bar_file() -> List<u8> {
  elements = [
    brick(71, steel_gear, 0),
    brick(50, steel_gear, 1),
    brick(903, steel_shaft, 2),
    brick(8, steel_shaft, 3),
  ]
  file_of(elements, [
    Case {
      number: 10,
      name: "torque",
      results: [tension(100.0), tension(300.0), tension(40.0), tension(20.0)],
    },
    Case {
      number: 20,
      name: "press fit",
      results: [tension(-10.0), tension(-30.0), tension(4.0), none],
    },
  ])
}

// A file that a solver might write over the bar.
pub fn solved_again(length: Size, case_numbers: [u32]) -> List<u8> {
  elements = List.filled_by(length, at => brick(u32(10 + at), steel_gear, at))
  results: List<Stress?> = elements.map(_ => tension(7.0))
  file_of(elements, case_numbers.map(number => Case { number, name: "new", results }))
}

// A row of bricks along x from 32, with one for each group. They're numbered from 1, and each is 1
// long, 2 wide and 2 high.
pub fn brick_row(groups: [Group]) -> List<Element> {
  List.filled_by(groups.size, at => Element {
    number: ElementNumber(u32(at + 1)),
    group: groups[at],
    corners: cross_section(at) + cross_section(at + 1),
  })
}

// The nodes at x = 32 are 11 to 14, those at x = 33 are 21 to 24, and so on.
fn cross_section(at: Int) -> List<Node> {
  var nodes = List<Node>()
  for corner, (y, z) in [(0, 0), (2, 0), (2, 2), (0, 2)] {
    position = Position { x: F32(32 + at), y: F32(y), z: F32(z) }
    nodes.push(Node { number: NodeNumber(u32(11 + 10 * at + corner)), position })
  }

  nodes
}
