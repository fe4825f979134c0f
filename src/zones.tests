import random
import ./fixtures { grid_node, steel_gear, steel_shaft }
import ./mesh { ElementNumber, Group }
import ./model { Model, Point, Solid }

// Only the numbers and the corners matter here, so a solid may have any number of corners.
fn web_of(places: [(Int, Group)], links: [List<Size>]) -> Model {
  Model {
    combination: [],
    points: places.map(((x, group)) => Point { node: grid_node(x, 0, 0), group, stress: none }),
    solids: links.map(corners => Solid { number: ElementNumber(1), group: steel_gear, corners }),
    faces: [],
  }
}

// Each peak's row, and its zone's rows in order.
fn zones_of(model: Model, severities: [Int?], percent: Int) -> List<(Size, List<Size>)> {
  terrain = Terrain {
    neighbors: Neighbors(model),
    severities: severities.map(severity => Severity.of(F64(try severity))),
    drop: Drop(F64(percent)),
  }

  find(terrain).map(zone => (zone.peak.row, zone.rows.sorted()))
}

// Each point is a neighbor of the next.
fn along_line(severities: [Int?], percent: Int) -> List<(Size, List<Size>)> {
  places = List.filled_by(severities.size, at => (at, steel_gear))
  links = List.filled_by<List<Size>>(severities.size - 1, at => [at, at + 1])
  zones_of(web_of(places, links), severities, percent)
}

test "two spots are separate only if the stress dips between them" {
  expect along_line([100, 85, 95], 10) == [(0, [0]), (2, [2])]
  expect along_line([100, 90, 95], 10) == [(0, [0, 1, 2])]
}

test "a dip is judged from the lower of two spots" {
  expect along_line([200, 90, 100], 10) == [(0, [0])]
  expect along_line([200, 89, 100], 10) == [(0, [0]), (2, [2])]
}

test "a slope, a plateau or a ripple gives one peak" {
  expect along_line([20, 40, 60, 80, 100], 10) == [(4, [4])]
  expect along_line([7, 7, 7], 0) == [(0, [0, 1, 2])]
  expect along_line([100, 92, 94, 86, 88, 80, 82], 10) == [(0, [0, 1, 2])]
}

test "a point with no value ends a zone, and one with no stress is never a peak" {
  expect along_line([5, 0, 9, none, 7, none, 0], 100) == [(2, [0, 1, 2]), (4, [4])]
  expect along_line([0, 0], 100).is_empty()
}

test "ties go by node, then part, then material, and a zone stays in its group" {
  places = [(2, steel_gear), (1, steel_shaft), (1, fixtures.bronze_gear), (1, steel_gear)]
  expect zones_of(web_of(places, [[0, 1, 2, 3]]), [5, 5, 5, 5], 10)
    == [(3, [0, 3]), (2, [2]), (1, [1])]
}

// A zone as README.md defines it, found in the plainest way.
fn plain_zone(
  model: Model,
  severities: [Int?],
  percent: Int,
  center: Size,
  top: Int,
) -> List<Size> {
  var zone: List<Size> = [center]
  for _ in severities {
    for solid in model.solids {
      if not solid.corners.any(row => zone.has(row)) { continue }
      for row in solid.corners {
        if severities[row] is some(severity) and (top - severity) * 100 <= top * percent {
          _ = zone.push_unique(row)
        }
      }
    }
  }

  zone.sorted()
}

test "the zones are those of the plain definition, in any web of points" (seed: u64) {
  var rng = random.new(seed)
  count = 1 + rng.below(14)
  var numbers = List.filled_by(count, at => at)
  rng.shuffle(edit numbers)
  links = List.filled_by(rng.below(count + 3), _ => {
    List.filled_by<Size>(2 + rng.below(2), _ => rng.below(count))
  })

  model = web_of(numbers.map(x => (x, steel_gear)), links)
  severities =
    List.filled_by<Int?>(count, _ => if rng.below(8) == 0 { none } else { rng.below(11) })
  in_order = List.filled_by<Size>(count, at => at)
    .filter(row => severities[row] is not none)
    .sorted_by(row => (-(severities[row] else 0), numbers[row]))

  for percent in [0, 10, 20, 25, 50, 90, 100] {
    var expected = List<(Size, List<Size>)>()
    for row in in_order {
      top = severities[row] else continue
      zone = plain_zone(model, severities, percent, row, top)
      if top > 0 and in_order.first_where(other => zone.has(other)) == row {
        expected.push((row, zone))
      }
    }

    expect zones_of(model, severities, percent) == expected
  }
}
