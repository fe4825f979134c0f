import ./fixtures { grid_node, steel_gear, steel_shaft }
import ./mesh { ElementNumber, Node }

fn inside(element: Element) -> Member { Member { element, stress: none } }

fn solid(points: [(Int, Int, Int)]) -> Element {
  corners = points.map(((x, y, z)) => grid_node(x, y, z))
  Element { number: ElementNumber(1), group: steel_gear, corners }
}

fn moved(element: Element, move: fn([F32; 3]) -> [F32; 3]) -> Element {
  corners = element.corners.map(node => {
    [x, y, z] = move([node.position.x, node.position.y, node.position.z])
    Node { ..node, position: Position { x, y, z } }
  })

  Element { ..element, corners }
}

const shapes: List<List<(Int, Int, Int)>> = [
  [(0, 0, 0), (1, 0, 0), (0, 1, 0), (0, 0, 1)],
  [(0, 0, 0), (2, 0, 0), (2, 2, 0), (0, 2, 0), (1, 1, 1)],
  [(0, 0, 0), (1, 0, 0), (0, 1, 0), (0, 0, 1), (1, 0, 1), (0, 1, 1)],
  [(0, 0, 0), (1, 0, 0), (1, 1, 0), (0, 1, 0), (0, 0, 1), (1, 0, 1), (1, 1, 1), (0, 1, 1)],
]

test "every shape's faces close up and face outward, even if it's mirrored" {
  points = shapes[each(0..4)]
  element = solid(if each(false, true) { points.map(((x, y, z)) => (9 - x, y, z)) } else { points })
  var edges = List<(Size, Size)>()
  for face in outer_faces([inside(element)]) {
    around = face.slots.map(slot => offset(element.corners[slot].position, element.center()))
    expect triple_product(around[0], around[1], around[2]) > 0.0
    for at, slot in face.slots { edges.push((slot, face.slots[(at + 1) % face.slots.size])) }
  }

  expect Set.of(edges.map(edge => edge.0)).size == points.size
  expect Set.of(edges).size == edges.size
  expect edges.all(((from, to)) => edges.has((to, from)))
}

test "which way a face runs doesn't depend on the units" {
  element = solid(shapes[each(0..4)].map(((x, y, z)) => (9 - x, y, z)))
  scale = each(F32(1e-9), F32(1e9))
  scaled = moved(element, ([x, y, z]) => [x * scale, y * scale, z * scale])
  expect outer_faces([inside(scaled)]) == outer_faces([inside(element)])
}

test "a thin brick on a twisted flank faces outward" {
  // A square of coating, 0.01 thick, with one corner 0.2 out of the plane of the others.
  cube = fixtures.brick(1, steel_gear, 0)
  coating = moved(cube, ([x, y, z]) => [x, 0.01 * y + 0.2 * x * z, z])
  expect outer_faces([inside(coating)]) == outer_faces([inside(cube)])
}

test "squeezing and twisting a shape never turns its faces" (thinness: u8, twist: i8) {
  upright = solid(shapes[each(0..4)])
  element = if each(false, true) { moved(upright, ([x, y, z]) => [-x, y, z]) } else { upright }

  // Each point only slides along one axis and keeps its order there, so inside stays inside.
  axis = each(0..3)
  twisted = moved(element, at => {
    var to = at
    to[axis] =
      at[axis] / (F32(thinness) + 1.0) + F32(twist) / 16.0 * at[(axis + 1) % 3] * at[(axis + 2) % 3]
    to
  })

  expect outer_faces([inside(twisted)]) == outer_faces([inside(element)])
}

test "a face between two elements of the region isn't outer, even between parts" {
  second = fixtures.brick(2, each(steel_gear, steel_shaft), 1)
  faces = outer_faces([inside(fixtures.brick(1, steel_gear, 0)), inside(second)])
  expect faces.size == 10
  expect faces.all(face => face.kind == :surface)
}

test "a face that was shared with a neighbor is a cut" {
  neighbor = Member { ..inside(fixtures.brick(1, steel_gear, 0)), is_inside: false }
  faces = outer_faces([neighbor, inside(fixtures.brick(2, steel_gear, 1))])
  expect faces.size == 6
  expect faces.filter(face => face.kind == :cut)
    == [OuterFace { member: 1, slots: [3, 0, 4, 7], kind: :cut }]
}

test "different shapes share faces, but a triangle is never a quadrilateral" {
  cube = inside(fixtures.brick(1, steel_gear, 0))
  roof = inside(solid([(0, 0, 1), (0, 1, 1), (1, 1, 1), (1, 0, 1), (0, 0, 2)]))
  dormer = inside(solid([(0, 0, 2), (1, 0, 1), (1, 1, 1), (2, 0, 2)]))
  half_roof = inside(solid([(0, 0, 1), (0, 1, 1), (1, 0, 1), (0, 0, 2)]))
  expect outer_faces([cube, roof, dormer]).size == 6 + 5 + 4 - 4
  expect outer_faces([cube, half_roof]).size == 6 + 4
}
