import ./fixtures { bronze_gear, grid_node, steel_gear, steel_shaft, tension }
import ./faces { FaceKind }
import ./mesh { Group }
import ./model { Face }

const steel: u32 = 1
const bronze: u32 = 2

// Judges a point for each group and severity, and gives each material's highest severity and
// verdict.
fn judged(places: [(Group, Severity?)], limits: [(u32, F64)]) -> List<(Severity?, Verdict)> {
  points = places.map(((group, severity)) => {
    Point { node: grid_node(0, 0, 0), group, stress: severity.map(known => tension(known)) }
  })

  allowables = limits.map(((material, stress)) => Allowable { material, stress })
  judge(
    Model { combination: [], points, solids: [], faces: [] },
    places.map(place => place.1),
    allowables,
  ).map(found => (found.highest, found.verdict))
}

test "a material is judged by its own points, in any part, in the order given" {
  places: List<(Group, Severity?)> = [
    (steel_gear, 500.0),
    (bronze_gear, 40.0),
    (steel_shaft, 600.0),
    (steel_gear, 100.0),
  ]

  expect judged(places, [(bronze, 30.0), (steel, 700.0)]) == [(40.0, :failed), (600.0, :passed)]
  expect judged(places, [(steel, 550.0), (bronze, 50.0)]) == [(600.0, :failed), (40.0, :passed)]
  expect judged(places, [(bronze, 50.0)]) == [(40.0, :passed)]
  expect judged(places, []).is_empty()
}

test "exactly the allowed stress passes, and the next float fails" {
  allowed = each(5e-324, 160.0, 1e308)
  above = F64.from_bits(allowed.bits() + 1)
  expect judged([(steel_gear, allowed)], [(steel, allowed)]) == [(allowed, :passed)]
  expect judged([(steel_gear, above)], [(steel, allowed)]) == [(above, :failed)]
}

test "an unstressed material passes, but one with no values doesn't" {
  expect judged([(steel_gear, 0.0), (bronze_gear, none)], [(steel, 0.5), (bronze, 0.5)])
    == [(0.0, :passed), (none, :incomplete)]
}

test "a point with no value rules out a pass, but not a failure" {
  var places: List<(Group, Severity?)> = [(steel_gear, 200.0), (steel_gear, 100.0)]
  places.insert(each(0..=2), (steel_shaft, none))
  expect judged(places, [(steel, 200.0)]) == [(200.0, :incomplete)]
  expect judged(places, [(steel, 199.0)]) == [(200.0, :failed)]
}

test "the first material that has no point is named" {
  expect judged(
    [(steel_shaft, 5.0)],
    [(steel, 1.0), (7, 1.0), (bronze, 1.0)],
  ) fails UnknownMaterial { material: 7 }
  expect judged([], [(steel, 1.0)]) fails UnknownMaterial { material: 1 }
}

// Each point is given by its node's x, its group and its severity, and one face has just the first
// point. Returns whether steel gets the warning of a cut, when it's allowed 100.
fn warns_of_cut(places: [(Int, Group, Severity?)], kind: FaceKind = :cut) -> Bool {
  points = places.map(((x, group, severity)) => {
    Point { node: grid_node(x, 0, 0), group, stress: severity.map(known => tension(known)) }
  })

  faces: List<Face> = [Face { solid: 0, corners: [0], kind }]
  model = Model { combination: [], points, solids: [], faces }
  judge(model, places.map(place => place.2), [
    Allowable { material: steel, stress: 100.0 },
  ])[0].needs_cut_warning
}

test "a cut is noted if any of the highest points is on it, and not for a lower one" {
  just_below = F64.from_bits(F64(90.0).bits() - 1)
  expect warns_of_cut([(0, steel_gear, 90.0), (1, steel_gear, just_below)])
  expect warns_of_cut([(0, steel_gear, 90.0), (1, steel_gear, 90.0)])
  expect warns_of_cut([(0, steel_gear, 5.0), (1, steel_gear, 90.0), (0, steel_shaft, 90.0)])
  expect not warns_of_cut([(0, steel_gear, just_below), (1, steel_gear, 90.0)])
  expect not warns_of_cut([(0, steel_gear, 90.0)], :surface)
}

test "another material's cut face counts, but its stress doesn't" {
  expect warns_of_cut([(0, bronze_gear, 500.0), (0, steel_gear, 90.0)])
  expect not warns_of_cut([(0, bronze_gear, 90.0), (1, steel_gear, 90.0)])
}

test "a cut is noted for an incomplete material, but not one that fails or has no stress" {
  expect warns_of_cut([(0, steel_gear, 100.0), (1, steel_gear, none)])
  expect not warns_of_cut([(0, steel_gear, 101.0)])
  expect not warns_of_cut([(0, steel_gear, 0.0)])
  expect not warns_of_cut([(0, steel_gear, none), (1, steel_gear, 90.0)])
}
