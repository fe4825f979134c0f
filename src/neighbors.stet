// Which of a model's points are next to each other.
import ./mesh { Group }
import ./model { Model, Solid }

// `solids_at` has, for each point, the rows of the solids that it's a corner of.
pub type Neighbors { pub readonly model: read Model, solids_at: List<List<Size>> }
  claim is_index_of(@solids_at, @model.solids, @model.points.size)

pub fn Neighbors.new(model: Model) -> Neighbors {
  claim identical(result.model, model)

  var solids_at = List.filled(model.points.size, List<Size>())
  for at, solid in model.solids {
    for row in solid.corners { solids_at[row].push(at) }
  }

  Neighbors { model, solids_at }
}

// The rows of the points that share a solid with this one, which is among them. Some are repeated.
pub fn Neighbors.around(self, row: Size) -> List<Size> {
  claim every other in result { are_neighbors(@model, row, other) }
  claim every other in 0..@model.points.size {
    if are_neighbors(@model, row, other) { result.has(other) }
  }

  group = @model.points[row].group
  var found = List<Size>()
  for done, at in @solids_at[row] {
    invariant every earlier in @solids_at[row][..done] {
      has_corners(found, @model.solids[earlier].corners, @model, group)
    }

    for other in @model.solids[at].corners {
      // A solid's corners only differ in this if the model's file was damaged.
      if @model.points[other].group == group { found.push(other) }
    }
  }

  found
}

pub spec fn are_neighbors(model: Model, first: Size, second: Size) -> Bool {
  first < model.points.size
    and second < model.points.size
    and model.points[first].group == model.points[second].group
    and model.solids.any(solid => solid.corners.has(first) and solid.corners.has(second))
}

spec fn has_corners(found: [Size], corners: [Size], model: Model, group: Group) -> Bool {
  every row in corners { model.points.get(row)?.group != group or found.has(row) }
}

spec fn is_index_of(solids_at: [List<Size>], solids: [Solid], point_count: Int) -> Bool {
  solids_at.size == point_count
    and (every row, found in solids_at {
      every at in found { at < solids.size and solids[at].corners.has(row) }
    })
    and every at, solid in solids {
      every row in solid.corners { row < point_count and solids_at[row].has(at) }
    }
}
