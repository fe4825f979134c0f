import ./fixtures { brick, bronze_gear, steel_gear, steel_shaft, tension }

// Two bricks that share the face at x = 1, which has node 1100. The first is of the steel gear.
fn pair(first: Stress?, second: Stress?, second_group: Group = steel_gear) -> Map<Place, Tally> {
  tally([
    Member { element: brick(1, steel_gear, 0), stress: first },
    Member { element: brick(2, second_group, 1), stress: second },
  ])
}

fn value_at(tallies: Map<Place, Tally>, node: u32, group: Group = steel_gear) -> Stress? {
  tallies[Place { node: NodeNumber(node), group }].mean()
}

test "elements that belong together are averaged where they meet" {
  first = Stress.of([1.0, 2.0, 3.0, 4.0, 5.0, 6.0])
  tallies = pair(first, Stress.of([11.0, 22.0, 33.0, 44.0, 55.0, 66.0]))
  expect tallies.size == 12
  expect value_at(tallies, 1000) == first
  expect value_at(tallies, 1100) == Stress.of([6.0, 12.0, 18.0, 24.0, 30.0, 36.0])
}

test "components are averaged, and not severities" {
  expect value_at(pair(tension(100.0), tension(-100.0)), 1100) == stress.zero
}

test "another part or material keeps its own value at a shared node" {
  other = each(steel_shaft, bronze_gear)
  tallies = pair(tension(100.0), tension(300.0), other)
  expect tallies.size == 16
  expect value_at(tallies, 1100) == tension(100.0)
  expect value_at(tallies, 1100, other) == tension(300.0)
}

test "a missing result leaves its own corners without a value, and no others" {
  expect value_at(pair(tension(100.0), none), 1100) is none
  expect value_at(pair(none, tension(100.0)), 1100) is none
  expect value_at(pair(tension(100.0), none), 1000) == tension(100.0)
  expect value_at(pair(tension(100.0), none, steel_shaft), 1100) == tension(100.0)
}
