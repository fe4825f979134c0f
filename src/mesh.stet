// The nodes and solid elements of an analysis, under the numbers that the analysis gave them.
import ./stress { Stress }

pub type NodeNumber = distinct u32
pub type ElementNumber = distinct u32

// Elements belong together, and may be averaged, only if their groups are equal.
pub data Group { part: u32, material: u32 }

pub type Coordinate = F32 where it.is_finite()
pub data Position { x: Coordinate, y: Coordinate, z: Coordinate }
pub data Node { number: NodeNumber, position: Position }

// The corners of a tetrahedron, a pyramid, a wedge or a brick, in the order that FORMAT.md gives.
pub type Corners = List<Node> where is_corner_count(it.size) and are_different(it)

pub fn is_corner_count(count: Int) -> Bool { count is 4 | 5 | 6 | 8 }

pub fn are_different(nodes: [Node]) -> Bool {
  every later in 0..nodes.size {
    every earlier in 0..later { nodes[earlier].number != nodes[later].number }
  }
}

pub data Element { number: ElementNumber, group: Group, corners: Corners }

// An element of the region, or a neighbor that shares a node with one. Its combined stress is none
// if a result is missing.
pub data Member { element: Element, stress: Stress?, is_inside: Bool = true }

// A place that's worked out from positions.
pub data Vector { x: F64, y: F64, z: F64 }

// The mean of the corners' positions.
pub fn Element.center(self) -> Vector {
  count = F64(@corners.size)
  Vector {
    x: @corners.sum(corner => F64(corner.position.x)) / count,
    y: @corners.sum(corner => F64(corner.position.y)) / count,
    z: @corners.sum(corner => F64(corner.position.z)) / count,
  }
}
