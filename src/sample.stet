// Writes a result file for a spur gear, to try the tool on. It's in millimeters and megapascals.
// The stresses have plausible shapes, but they come from formulas and not from an analysis.
import io
import math { tau }
import ./mesh { ElementNumber, Group, Node, NodeNumber, Position }
import ./records { Header, LoadCase }
import ./stress { Stress }

// The mesh has 1,296 times the cube of this many elements. Its numbers have to fit in a u32.
pub type Detail = Int where 1 <= it <= 100

const teeth = 24
const face_width = 20.0
const bore_radius = 15.0
const root_radius = 43.0
const tip_radius = 52.0

// The gear has six bands from the bore to the tips. The last three are the teeth.
const band_edges = [bore_radius, 28.0, 39.0, root_radius, 46.0, 49.0, tip_radius]
const first_tooth_band = 3

const hub = Group { part: 1, material: 1 }
const ring_core = Group { part: 2, material: 2 }
const hardened_layer = Group { part: 2, material: 3 }

const first_node_number = 100_001
const first_element_number = 500_001

table Loading | title: Str {
  tooth_load  | "tooth load"
  press_fit   | "press fit"
  overspeed   | "overspeed"
}

// A polar grid of bricks. The gaps between the teeth keep their nodes, but have no elements.
type Grid { detail: Detail }

// A brick of the grid, or the node at its first corner.
data Cell { ring: Int, spoke: Int, layer: Int }

fn Grid.rings(self) -> Int { 6 * @detail }
fn Grid.spokes_per_tooth(self) -> Int { 4 * @detail }
fn Grid.spokes(self) -> Int { teeth * @spokes_per_tooth() }
fn Grid.layers(self) -> Int { 3 * @detail }

pub fn write(detail: Detail, add: fn([u8]) fails io.Error) {
  grid = Grid { detail }
  var record = List<u8>(), element_count = 0
  grid.each_brick(_ => { element_count += 1 })
  node_count = grid.spokes() * (grid.rings() + 1) * (grid.layers() + 1)
  records.put_header(edit record, Header {
    node_count: u32(node_count),
    element_count: u32(element_count),
    case_count: u32(Loading.all.size),
  })

  flush(edit record, add)

  grid.each_cell(grid.rings() + 1, grid.layers() + 1, cell => {
    records.put_node(edit record, grid.node(cell))
    flush(edit record, add)
  })

  var number: u32 = first_element_number
  grid.each_brick(cell => {
    records.put_element(
      edit record,
      ElementNumber(number),
      grid.group(cell),
      grid.corner_rows(cell),
    )
    flush(edit record, add)
    number += 1
  })

  for at, loading in Loading.all {
    records.put_case(edit record, LoadCase { number: u32(at + 1), name: loading.title })
    grid.each_brick(cell => {
      records.put_result(edit record, grid.result(cell, loading))
      flush(edit record, add)
    })
  }
}

fn flush(edit record: List<u8>, add: fn([u8]) fails io.Error) {
  add(record)
  record.clear()
}

fn Grid.each_cell<E>(self, rings: Int, layers: Int, visit: fn(Cell) fails E) {
  for spoke in 0..@spokes() {
    for ring in 0..rings {
      for layer in 0..layers { visit(Cell { ring, spoke, layer }) }
    }
  }
}

// A tooth fills the middle half of its spokes.
fn Grid.each_brick<E>(self, visit: fn(Cell) fails E) {
  @each_cell(@rings(), @layers(), cell => {
    is_under_tooth = @detail <= cell.spoke % @spokes_per_tooth() < 3 * @detail
    if is_under_tooth or cell.ring < first_tooth_band * @detail { visit(cell) }
  })
}

fn Grid.group(self, cell: Cell) -> Group {
  match cell.ring / @detail {
    0 => hub
    1 => ring_core
    else => hardened_layer
  }
}

fn Grid.row(self, cell: Cell) -> u32 {
  u32((cell.spoke % @spokes() * (@rings() + 1) + cell.ring) * (@layers() + 1) + cell.layer)
}

fn Grid.corner_rows(self, cell: Cell) -> List<u32> {
  var rows = List<u32>()
  for layer in [cell.layer, cell.layer + 1] {
    for (out, around) in [(0, 0), (1, 0), (1, 1), (0, 1)] {
      rows.push(@row(Cell { ring: cell.ring + out, spoke: cell.spoke + around, layer }))
    }
  }

  rows
}

fn Grid.radius(self, ring: Int) -> F64 {
  band = min(ring / @detail, band_edges.size - 2)
  outward = F64(ring - band * @detail) / F64(@detail)
  band_edges[band] + outward * (band_edges[band + 1] - band_edges[band])
}

// The first tooth is centered on the x axis, and every tooth narrows toward its tip.
fn Grid.node(self, cell: Cell) -> Node {
  radius = @radius(cell.ring)
  narrowing = 1.0 - 0.6 * max(radius - root_radius, 0.0) / (tip_radius - root_radius)
  off_center = F64(cell.spoke % @spokes_per_tooth()) / F64(@spokes_per_tooth()) - 0.5
  angle = (F64(cell.spoke / @spokes_per_tooth()) + narrowing * off_center) * tau / teeth
  z = face_width * F64(cell.layer) / F64(@layers())
  Node {
    number: NodeNumber(first_node_number + @row(cell)),
    position: Position { x: F32(radius * angle.cos()), y: F32(radius * angle.sin()), z: F32(z) },
  }
}

fn Grid.result(self, cell: Cell, loading: Loading) -> Stress? {
  radius = (@radius(cell.ring) + @radius(cell.ring + 1)) / 2.0
  pitches = (F64(cell.spoke) + 0.5) / F64(@spokes_per_tooth()) - 0.5
  angle = pitches * tau / teeth
  match loading {
    // The first tooth bends most at the sides of its root, and more toward one end of its face.
    :tooth_load => {
      from_root = (radius - root_radius) / 4.0
      along_face = 0.8 + 0.4 * (F64(cell.layer) + 0.5) / F64(@layers())
      bending = 3000.0 * pitches * (-8.0 * pitches * pitches - from_root * from_root).exp()
      from_polar(bending * along_face, 0.3 * bending * along_face, angle)
    }
    :press_fit => {
      pressure = 120.0 * (bore_radius / radius).powi(2)
      from_polar(-pressure, pressure, angle)
    }
    // This case was never solved for the hub, to show what happens to missing results.
    :overspeed => if @group(cell) == hub { none } else { from_polar(0.0, 900.0 / radius, angle) }
  }
}

fn from_polar(radial: F64, hoop: F64, angle: F64) -> Stress {
  (cos, sin) = (angle.cos(), angle.sin())
  Stress {
    ..stress.zero,
    xx: radial * cos * cos + hoop * sin * sin,
    yy: radial * sin * sin + hoop * cos * cos,
    xy: (radial - hoop) * sin * cos,
  }
}
