import ./fixtures { grid_node, steel_gear, steel_shaft, tension }
import ./mesh { Group }
import ./stress { Stress }

fn point_at(x: Int, value: Stress?, group: Group = steel_gear) -> Point {
  Point { node: grid_node(x, 0, 0), group, stress: value }
}

fn ranked(points: [Point], count: Size) -> List<(u32, u32, F64)> {
  hot_spots(points, count).map(spot => {
    (u32(spot.point.node.number), spot.point.group.part, F64(spot.severity))
  })
}

test "the worst come first, whether in tension or compression" {
  points = [point_at(1, tension(50.0)), point_at(2, tension(-90.0)), point_at(3, tension(70.0))]
  expect ranked(points, 2) == [(1200, 1, 90.0), (1300, 1, 70.0)]
  expect ranked(points, 0).is_empty()
}

test "a point with no value isn't ranked, but one with no stress is" {
  expect ranked([point_at(1, none), point_at(2, stress.zero)], 10) == [(1200, 1, 0.0)]
}

test "ties go by node and then by part" {
  same = tension(5.0)
  points = [point_at(2, same), point_at(1, same, steel_shaft), point_at(1, same)]
  expect ranked(points, 3) == [(1100, 1, 5.0), (1100, 2, 5.0), (1200, 1, 5.0)]
}

test "tiny stresses are still ranked by their size" {
  points = [point_at(1, tension(1e-200)), point_at(2, tension(2e-200))]
  expect ranked(points, 1) == [(1200, 1, 2e-200)]
}

test "a stress that overflowed is refused, and not ranked" {
  huge = tension(each(1e200, F64.infinity(), F64.nan()))
  expect hot_spots([point_at(1, huge)], 0) fails Overflow { .. }
}
