// Turns the stresses of elements into stresses at their nodes.
import ./mesh { Element, Group, NodeNumber }
import ./stress { Stress }

// An element with its combined stress, which is none if a result is missing.
pub data Loaded { element: Element, stress: Stress? }

// A node as one group sees it. A node on a border is a separate place for each group that meets
// there, which is what keeps their stresses apart.
pub data Place { node: NodeNumber, group: Group }

// The stresses of the elements that meet at one place.
pub type Tally { sum: Stress?, count: Size }

pub fn Tally.mean(self) -> Stress? { @sum?.divided_by(F64(@count)) }

fn Tally.add(edit self, addition: Stress?) {
  @sum = if (@sum, addition) is (some(sum), some(known)) { sum.plus(known) } else { none }
  @count += 1
}

// Returns a tally for every place that's a corner of one of the elements.
pub fn tally(elements: [Loaded]) -> Map<Place, Tally> {
  claim every place: Place {
    result.has(place) == elements.any(loaded => meets(loaded, place))
  }

  // A value is the mean of the elements of the place's own part and material, and of no others.
  claim every place, found in result {
    identical(found.mean(), mean_of(elements.filter(loaded => meets(loaded, place))))
  }

  // A missing result is never made up for, and nothing else leaves a place without a value.
  claim every place, found in result {
    (found.mean() is none) == elements.any(loaded => meets(loaded, place) and loaded.stress is none)
  }

  var tallies = Map<Place, Tally>()
  for at, loaded in elements {
    invariant every place: Place {
      is_tally_of(tallies.get(place), elements[..at].filter(each => meets(each, place)))
    }

    add_element(edit tallies, loaded)
  }

  tallies
}

fn add_element(edit tallies: Map<Place, Tally>, loaded: Loaded) {
  claim every place: Place {
    grew_by(tallies.get(place), (old tallies).get(place), loaded.stress, meets(loaded, place))
  }

  group = loaded.element.group
  corners = loaded.element.corners
  for at, corner in corners {
    invariant every place: Place {
      is_done = place.group == group and corners[..at].any(each => each.number == place.node)
      grew_by(tallies.get(place), (old tallies).get(place), loaded.stress, is_done)
    }

    place = Place { node: corner.number, group }
    tallies.get_or_insert(place, Tally { sum: stress.zero, count: 0 }).add(loaded.stress)
  }
}

spec fn meets(loaded: Loaded, place: Place) -> Bool {
  loaded.element.group.part == place.group.part
    and loaded.element.group.material == place.group.material
    and loaded.element.corners.any(corner => corner.number == place.node)
}

spec fn sum_of(elements: [Loaded]) -> Stress? {
  claim (result is none) == elements.any(loaded => loaded.stress is none)

  last = elements.last() else return stress.zero
  added(sum_of(elements[..elements.size - 1]), last.stress)
}

spec fn mean_of(elements: [Loaded]) -> Stress? { sum_of(elements)?.divided_by(F64(elements.size)) }

spec fn is_tally_of(found: Tally?, elements: [Loaded]) -> Bool {
  some(known) = found else return elements.size == 0
  known.count == elements.size > 0 and identical(known.sum, sum_of(elements))
}

// `after` is `before` with the addition if `is_added`, and is unchanged otherwise.
spec fn grew_by(after: Tally?, before: Tally?, addition: Stress?, is_added: Bool) -> Bool {
  if not is_added { return identical(after, before) }

  grown = after else return false
  start = before else Tally { sum: stress.zero, count: 0 }
  grown.count == start.count + 1 and identical(grown.sum, added(start.sum, addition))
}

spec fn added(sum: Stress?, addition: Stress?) -> Stress? { (try sum).plus(try addition) }
