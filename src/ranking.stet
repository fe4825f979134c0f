// Finds the most highly stressed places.
import ./measures { Severity }
import ./mesh { NodeNumber }
import ./model { Point }

// A point on extract's list. Unlike a peak, it may be right beside a higher one.
pub data HotSpot { point: Point, severity: Severity }

// The factors made a stress too large for a float.
pub data Overflow { node: NodeNumber }

// Returns the `count` points with the highest von Mises stress. Ties go to the lower node number,
// and then to the lower part and material.
pub fn hot_spots(points: [Point], count: Size) -> List<HotSpot> {
  claim fails
    == points.any(point => point.stress is some(known) and not known.von_mises().is_finite())

  // The list is as long as it can be, and is in order.
  claim if succeeds {
    result.size == min(count, points.count(point => point.stress is not none))
  }

  claim if succeeds {
    every at in 1..result.size { result[at - 1].severity >= result[at].severity }
  }

  claim if succeeds {
    every at in 1..result.size {
      if result[at - 1].severity == result[at].severity {
        numbers_of(result[at - 1].point) <= numbers_of(result[at].point)
      }
    }
  }

  // No place is listed twice, so long as the model has it once.
  claim if succeeds and points.all_distinct(point => model.place_of(point)) {
    result.all_distinct(spot => model.place_of(spot.point))
  }

  // A severity comes from the point's combined and averaged components, so never from a missing
  // one.
  claim if succeeds {
    every spot in result {
      spot.point.stress is some(known) and spot.severity == known.von_mises()
    }
  }

  claim if succeeds {
    every spot in result { points.any(point => identical(spot.point, point)) }
  }

  // Nothing that's left out is worse than anything that's listed.
  claim if succeeds {
    every point in points {
      if point.stress is some(known) and not result.any(spot => identical(spot.point, point)) {
        every spot in result { known.von_mises() <= spot.severity }
      }
    }
  }

  var spots = rated(points)
  spots.sort_by(spot => tie_breaker(spot.point))
  spots.sort_with((first, second) => first.severity > second.severity)
  spots.truncate(count)
  spots
}

fn rated(points: [Point]) -> List<HotSpot> {
  claim if succeeds {
    every point in points {
      point.stress is none or result.any(spot => identical(spot.point, point))
    }
  }

  claim if succeeds and points.all_distinct(point => model.place_of(point)) {
    result.all_distinct(spot => model.place_of(spot.point))
  }

  var spots = List<HotSpot>()
  for at, point in points {
    invariant every spot in spots { points[..at].any(done => identical(spot.point, done)) }

    known = point.stress else continue
    severity = Severity.of(known.von_mises()) else fail Overflow { node: point.node.number }
    spots.push(HotSpot { point, severity })
  }

  spots
}

pub fn tie_breaker(point: Point) -> (u32, u32, u32) {
  (u32(point.node.number), point.group.part, point.group.material)
}

pub spec fn numbers_of(point: Point) -> (u32, u32, u32) {
  (u32(point.node.number), point.group.part, point.group.material)
}
