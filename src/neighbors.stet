// Which of a model's points are next to each other.
import ./model { Model }

// `solids_at` has, for each point, the rows of the solids that it's a corner of.
pub type Neighbors { pub readonly model: read Model, solids_at: List<List<Size>> }

pub fn Neighbors.new(model: Model) -> Neighbors {
  var solids_at = List.filled(model.points.size, List<Size>())
  for at, solid in model.solids {
    for row in solid.corners { solids_at[row].push(at) }
  }

  Neighbors { model, solids_at }
}

// The rows of the points that share a solid with this one, which is among them. Some are repeated.
pub fn Neighbors.around(self, row: Size) -> List<Size> {
  group = @model.points[row].group
  var found = List<Size>()
  for at in @solids_at[row] {
    for other in @model.solids[at].corners {
      // A solid's corners only differ in this if the model's file was damaged.
      if @model.points[other].group == group { found.push(other) }
    }
  }

  found
}
