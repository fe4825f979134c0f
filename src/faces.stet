// Finds the outer faces of a region.
part proofs/faces

import ./mesh { Element, Member, Position, Vector }

// A `surface` was on the outside of the whole model too. A `cut` was opened by removing a neighbor.
pub type FaceKind = surface | cut

// `slots` are positions among the corners of `members[member]`. They run counterclockwise, seen
// from outside the element.
pub data OuterFace { member: Size, slots: List<Size>, kind: FaceKind }

// Each shape's sides. They face outward unless the element's corners are in mirrored order.
const tetrahedron: List<List<Size>> = [[0, 2, 1], [0, 1, 3], [1, 2, 3], [2, 0, 3]]
const pyramid: List<List<Size>> = [[0, 3, 2, 1], [0, 1, 4], [1, 2, 4], [2, 3, 4], [3, 0, 4]]
const wedge: List<List<Size>> = [[0, 2, 1], [3, 4, 5], [0, 1, 4, 3], [1, 2, 5, 4], [2, 0, 3, 5]]

const brick: List<List<Size>> = [
  [0, 3, 2, 1],
  [4, 5, 6, 7],
  [0, 1, 5, 4],
  [1, 2, 6, 5],
  [2, 3, 7, 6],
  [3, 0, 4, 7],
]

fn sides_of(element: Element) -> [List<Size>] {
  claim never panics

  // Every side has three or four different corners of its element.
  claim every slots in result { is_side(slots, element) }

  match element.corners.size {
    4 => tetrahedron
    5 => pyramid
    6 => wedge
    8 => brick
    else => panic("an element has 4, 5, 6 or 8 corners")
  }
}

// A side's node numbers, sorted. A triangle's largest is there twice.
type Key = [u32; 4]

// The side `sides_of(element)[number]` of one member.
data Side { key: Key, member: Size, number: Size, is_inside: Bool }

pub fn outer_faces(members: [Member]) -> List<OuterFace> {
  // There's one face for each side in the region whose nodes no other side there has, and no
  // others. Which way it runs is only tested.
  spec facets = facets_of(members)
  spec outer = facets.filter(facet => is_outer(facet, facets))
  claim result.size == outer.size
  claim every at, face in result {
    face.member == outer[at].member
      and (face.slots == outer[at].slots or face.slots == outer[at].slots.reversed())
      and (face.kind == :cut) == is_cut(outer[at], facets)
  }

  sides = all_sides(members)
  var removed = Set<Key>()
  for at, side in sides {
    invariant every key: Key {
      removed.has(key) == sides[..at].any(other => not other.is_inside and other.key == key)
    }

    if not side.is_inside { removed.add(side.key) }
  }

  proof same_outer(sides, facets, members, sides.size)
  spec kept = sides.filter(side => side.is_inside and uses_inside(sides, side.key) == 1)
  prove all_describe(kept, outer, members)
  prove every at, side in kept { removed.has(side.key) == is_cut(outer[at], facets) } by {
    same_uses(sides, facets, members, side, outer[at])
  }

  unshared(sides).map(side => {
    element = members[side.member].element
    slots = sides_of(element)[side.number]
    OuterFace {
      member: side.member,
      slots: if is_mirrored(element) { slots.reversed() } else { slots },
      kind: if removed.has(side.key) { :cut } else { :surface },
    }
  })
}

fn all_sides(members: [Member]) -> List<Side> {
  claim all_describe(result, facets_of(members), members)

  var sides = List<Side>()
  for at, member in members {
    invariant all_describe(sides, facets_of(members[..at]), members)

    for number, slots in sides_of(member.element) {
      invariant all_describe(
        sides,
        facets_of(members[..at])
          + sides_of(member.element)[..number].map(each => facet_at(at, member, each)),
        members,
      )

      key = key_of(member.element, slots)
      sides.push(Side { key, member: at, number, is_inside: member.is_inside })
    }
  }

  sides
}

fn key_of(element: Element, slots: [Size]) -> Key {
  claim if is_side(slots, element) { is_key_of(result, nodes_at(element, slots)) }

  var key = [u32(0); 4]
  for at, slot in slots { key[at] = u32(element.corners[slot].number) }
  key[..slots.size].sort()
  key[3] = key[slots.size - 1]
  key
}

fn unshared(sides: [Side]) -> List<Side> {
  // A side is kept exactly if it's in the region, and no other side in the region has its nodes.
  claim result == sides.filter(side => side.is_inside and uses_inside(sides, side.key) == 1)

  var uses = Map<Key, Int>()
  for at, side in sides {
    invariant every key: Key { (uses.get(key) else 0) == uses_inside(sides[..at], key) }

    if side.is_inside { uses.increment(side.key) }
  }

  sides.filter(side => side.is_inside and uses[side.key] == 1)
}

spec fn uses_inside(sides: [Side], key: Key) -> Int {
  sides.count(side => side.is_inside and side.key == key)
}

// Adds up the cones from the center to each side, whose volumes are negative if the sides face in.
fn is_mirrored(element: Element) -> Bool {
  center = element.center()
  var volume = 0.0
  for slots in sides_of(element) {
    corners = slots.map(slot => offset(element.corners[slot].position, center))
    volume += cone_volume(corners)
  }

  volume < 0.0
}

// Six times the volume between the origin and a side. A quadrilateral needn't be flat, and lies
// halfway between its two splits into triangles. Either alone can be off by more than the whole
// volume of a thin element.
fn cone_volume(corners: [Vector]) -> F64 {
  match corners {
    [a, b, c] => triple_product(a, b, c)
    [a, b, c, d] => {
      along_ac = triple_product(a, b, c) + triple_product(a, c, d)
      along_bd = triple_product(a, b, d) + triple_product(b, c, d)
      (along_ac + along_bd) / 2.0
    }
    else => panic("a side has 3 or 4 corners")
  }
}

fn offset(position: Position, origin: Vector) -> Vector {
  Vector { x: position.x - origin.x, y: position.y - origin.y, z: position.z - origin.z }
}

fn triple_product(a: Vector, b: Vector, c: Vector) -> F64 {
  a.x * (b.y * c.z - b.z * c.y) + a.y * (b.z * c.x - b.x * c.z) + a.z * (b.x * c.y - b.y * c.x)
}

// One side of `members[member]`, as the claims see it.
pub spec data Facet { member: Int, slots: List<Size>, nodes: List<u32>, is_inside: Bool }

// Every side of every member, once each.
pub spec fn facets_of(members: [Member]) -> List<Facet> {
  claim every facet in result {
    members.get(facet.member) is some(member)
      and facet.is_inside == member.is_inside
      and is_side(facet.slots, member.element)
  }

  last = members.last() else return []
  at = members.size - 1
  facets_of(members[..at]) + sides_of(last.element).map(slots => facet_at(at, last, slots))
}

spec fn facet_at(at: Int, member: Member, slots: List<Size>) -> Facet {
  Facet { member: at, slots, nodes: nodes_at(member.element, slots), is_inside: member.is_inside }
}

// The facet is in the region, and no other facet in the region has its nodes.
pub spec fn is_outer(facet: Facet, facets: [Facet]) -> Bool {
  facet.is_inside
    and facets.count(other => other.is_inside and are_same(other.nodes, facet.nodes)) == 1
}

// A member that was left out has a facet with the same nodes.
pub spec fn is_cut(facet: Facet, facets: [Facet]) -> Bool {
  facets.any(other => not other.is_inside and are_same(other.nodes, facet.nodes))
}

spec fn is_side(slots: [Size], element: Element) -> Bool {
  3 <= slots.size <= 4
    and slots.all_distinct(slot => slot)
    and every slot in slots { slot < element.corners.size }
}

spec fn nodes_at(element: Element, slots: [Size]) -> List<u32> {
  slots.map(slot => if element.corners.get(slot) is some(node) { u32(node.number) } else { 0 })
}

spec fn are_same(first: [u32], second: [u32]) -> Bool {
  first.all(node => second.has(node)) and second.all(node => first.has(node))
}
