import ./fixtures { brick, steel_gear, steel_shaft, tension }

// The region has a brick of the gear and one of the shaft. The gear goes on past the cut at x = 1.
pub fn cut_bar() -> Model {
  torque = Term { load_case: LoadCase { number: 10, name: "torque" }, factor: 1.5 }
  build(
    [torque],
    [
      Member { element: brick(71, steel_gear, 0), stress: tension(100.0), is_inside: false },
      Member { element: brick(50, steel_gear, 1), stress: tension(300.0) },
      Member { element: brick(903, steel_shaft, 2), stress: none },
    ],
  )
}

fn Model.node_numbers(self, rows: [Size]) -> List<u32> {
  rows.map(row => u32(@points[row].node.number))
}

test "only the region is kept, under its original numbers" {
  model = cut_bar()
  expect model.points.size == 16
  expect model.solids.map(solid => u32(solid.number)) == [50, 903]
  expect model.node_numbers(model.solids[1].corners)
    == [1200, 1300, 1310, 1210, 1201, 1301, 1311, 1211]
}

test "a neighbor counts toward the value at the cut" {
  model = cut_bar()
  expect model.points[model.solids[0].corners[0]].stress == tension(200.0)
  expect model.points[model.solids[0].corners[1]].stress == tension(300.0)
  expect model.points[model.solids[1].corners[0]].stress is none
}

test "faces lead back to their element and nodes" {
  model = cut_bar()
  cuts = model.faces.filter(face => face.kind == :cut)
  expect model.faces.size == 10 and cuts.size == 1
  expect model.solids[cuts[0].solid].number == ElementNumber(50)
  expect model.node_numbers(cuts[0].corners) == [1110, 1100, 1101, 1111]
}
