import ./fixtures { bronze_gear, grid_node, steel_gear, steel_shaft, tension }
import ./mesh { Group }

const steel: u32 = 1
const bronze: u32 = 2

// Judges a point for each group and level, and gives each material's highest level and verdict.
fn judged(places: [(Group, Severity?)], limits: [(u32, F64)]) -> List<(Severity?, Verdict)> {
  points = places.map(((group, level)) => {
    Point { node: grid_node(0, 0, 0), group, stress: level.map(known => tension(known)) }
  })

  allowables = limits.map(((material, stress)) => Allowable { material, stress })
  judge(points, places.map(place => place.1), allowables)
    .map(found => (found.highest, found.verdict))
}

test "a material is judged by its own points, in any part, in the order given" {
  places: List<(Group, Severity?)> = [
    (steel_gear, 500.0),
    (bronze_gear, 40.0),
    (steel_shaft, 600.0),
    (steel_gear, 100.0),
  ]

  expect judged(places, [(bronze, 30.0), (steel, 700.0)]) == [(40.0, :failed), (600.0, :passed)]
  expect judged(places, [(steel, 550.0), (bronze, 50.0)]) == [(600.0, :failed), (40.0, :passed)]
  expect judged(places, [(bronze, 50.0)]) == [(40.0, :passed)]
  expect judged(places, []).is_empty()
}

test "exactly the allowed stress passes, and the next float fails" {
  allowed = each(5e-324, 160.0, 1e308)
  above = F64.from_bits(allowed.bits() + 1)
  expect judged([(steel_gear, allowed)], [(steel, allowed)]) == [(allowed, :passed)]
  expect judged([(steel_gear, above)], [(steel, allowed)]) == [(above, :failed)]
}

test "an unstressed material passes, but one with no values doesn't" {
  expect judged([(steel_gear, 0.0), (bronze_gear, none)], [(steel, 0.5), (bronze, 0.5)])
    == [(0.0, :passed), (none, :incomplete)]
}

test "a point with no value rules out a pass, but not a failure" {
  var places: List<(Group, Severity?)> = [(steel_gear, 200.0), (steel_gear, 100.0)]
  places.insert(each(0..=2), (steel_shaft, none))
  expect judged(places, [(steel, 200.0)]) == [(200.0, :incomplete)]
  expect judged(places, [(steel, 199.0)]) == [(200.0, :failed)]
}

test "the first material that has no point is named" {
  expect judged(
    [(steel_shaft, 5.0)],
    [(steel, 1.0), (7, 1.0), (bronze, 1.0)],
  ) fails UnknownMaterial { material: 7 }
  expect judged([], [(steel, 1.0)]) fails UnknownMaterial { material: 1 }
}
