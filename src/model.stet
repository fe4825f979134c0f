// The compact model of a region. Its tables refer to each other by row, and keep the analysis's
// own numbers beside that.
import bytes { Bytes }
import ./averaging { Place }
import ./faces { FaceKind }
import ./mesh { Element, ElementNumber, Group, Member, Node }
import ./records { LoadCase }
import ./stress { Stress }

// One load case of the combination.
pub data Term { load_case: LoadCase, factor: F64 }

// A node as one group sees it. It has no stress if a result that it depends on is missing.
pub data Point { node: Node, group: Group, stress: Stress? }

// `corners` are rows of the model's points, and `solid` is a row of its solids.
pub data Solid { number: ElementNumber, group: Group, corners: List<Size> }
pub data Face { solid: Size, corners: List<Size>, kind: FaceKind }

pub data Model {
  combination: List<Term>,
  points: List<Point>,
  solids: List<Solid>,
  faces: List<Face>,
}

Model is Bytes { is_saved = true }

// The members outside the region aren't kept. They only count toward its stresses and cut faces.
pub fn build(combination: [Term], members: [Member]) -> Model {
  // The model has the region's elements and no others, each under its own number and nodes.
  spec region = members.filter(member => member.is_inside)
  claim result.solids.size == region.size
  claim every row in 0..region.size {
    stands_for(result.solids[row], region[row].element, result.points)
  }

  // It has each place once. Every point is a corner of one of those elements, with that corner's
  // number and position.
  claim result.points.all_distinct(point => place_of(point))
  claim every point in result.points { region.any(member => is_corner_of(point, member.element)) }

  // Each point has the mean of the elements of its own part and material that meet at its node.
  claim every point in result.points {
    identical(point.stress, averaging.mean_at(members, place_of(point)))
  }

  // It has one face for each side in the region whose nodes no other side there has, and no others.
  spec facets = faces.facets_of(members)
  spec outer_facets = facets.filter(facet => faces.is_outer(facet, facets))
  claim result.faces.size == outer_facets.size
  claim every at, face in result.faces {
    facet = outer_facets[at]
    result.solids.get(face.solid) is some(solid)
      and stands_for(solid, members[facet.member].element, result.points)
      and goes_around(face.corners, solid, facet.slots)
      and (face.kind == :cut) == faces.is_cut(facet, facets)
  }

  claim identical(result.combination, combination)

  inside = members.filter(member => member.is_inside).map(member => member.element)
  (points, solids) = renumber(inside, averaging.tally(members))
  outer = faces.outer_faces(members)

  solid_rows = rows_in_region(members)
  model_faces = outer.map(face => {
    solid = solid_rows[face.member]
    Face { solid, corners: face.slots.map(slot => solids[solid].corners[slot]), kind: face.kind }
  })

  Model { combination, points, solids, faces: model_faces }
}

// Where each member of the region is, once the others have been left out.
fn rows_in_region(members: [Member]) -> List<Size> {
  claim result.size == members.size
  claim every at, member in members {
    if member.is_inside {
      identical(members.filter(each => each.is_inside).get(result[at]), some(member))
    }
  }

  var rows = List<Size>(), count: Size = 0
  for at, member in members {
    invariant rows.size == at and count == members[..at].filter(each => each.is_inside).size

    rows.push(count)
    if member.is_inside { count += 1 }
  }

  rows
}

fn renumber(
  elements: [Element],
  tallies: Map<Place, averaging.Tally>,
) -> (List<Point>, List<Solid>) {
  // Every element keeps its number, its group and its nodes' numbers.
  claim result.1.size == elements.size
  claim every row in 0..elements.size { stands_for(result.1[row], elements[row], result.0) }

  // Each point has the value of its own node and group.
  claim every point in result.0 { has_own_value(point, tallies) }

  claim result.0.all_distinct(point => place_of(point))
  claim every point in result.0 { elements.any(element => is_corner_of(point, element)) }

  var table = PointTable {}, solids = List<Solid>()
  for at, element in elements {
    // The prover can find this for itself, but only by a long search.
    invariant solids.size == at
      and every row in 0..at { stands_for(solids[row], elements[row], table.points) }

    corners = element.corners.map(node => table.row_of(node, element.group, tallies))
    solids.push(Solid { number: element.number, group: element.group, corners })
  }

  (table.points, solids)
}

type PointTable { points: List<Point> = [], rows: Map<Place, Size> = Map() }
  claim every place, row in @rows { row < @points.size and place_of(@points[row]) == place }
  claim every row, point in @points { @rows.get(place_of(point)) == row }

// Adds the point if it's new.
fn PointTable.row_of(
  edit self,
  node: Node,
  group: Group,
  tallies: Map<Place, averaging.Tally>,
) -> Size {
  place = Place { node: node.number, group }
  if @rows.get(place) is some(row) { return row }

  @rows[place] = @points.size
  @points.push(Point { node, group, stress: tallies[place].mean() })
  @points.size - 1
}

pub spec fn place_of(point: Point) -> Place {
  Place { node: point.node.number, group: point.group }
}

spec fn has_own_value(point: Point, tallies: Map<Place, averaging.Tally>) -> Bool {
  tallies.get(place_of(point)) is some(tally) and identical(point.stress, tally.mean())
}

spec fn is_corner_of(point: Point, element: Element) -> Bool {
  point.group == element.group and element.corners.any(corner => identical(corner, point.node))
}

spec fn stands_for(solid: Solid, element: Element, points: [Point]) -> Bool {
  solid.number == element.number
    and solid.group == element.group
    and solid.corners.size == element.corners.size
    and every slot, row in solid.corners {
      row < points.size
        and points[row].node.number == element.corners[slot].number
        and points[row].group == element.group
    }
}

// The rows are the solid's corners at those slots, in either direction.
spec fn goes_around(rows: [Size], solid: Solid, slots: [Size]) -> Bool {
  rows.size == slots.size
    and ((every at, row in rows { solid.corners.get(slots[at]) == row })
      or (every at, row in rows { solid.corners.get(slots[slots.size - 1 - at]) == row }))
}

pub fn Model.unknown_count(self) -> Int { @points.count(point => point.stress is none) }
