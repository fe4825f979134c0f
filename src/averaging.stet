// Turns the stresses of elements into stresses at their nodes.
import ./mesh { Group, Member, NodeNumber }
import ./stress { Stress }

// A node as one group sees it. A node on a border is a separate place for each group that meets
// there, which is what keeps their stresses apart.
pub data Place { node: NodeNumber, group: Group }

// The stresses of the elements that meet at one place.
pub type Tally { sum: Stress?, count: Size }

pub fn Tally.mean(self) -> Stress? { @sum?.divided_by(F64(@count)) }

fn Tally.add(edit self, addition: Stress?) {
  @sum = if (@sum, addition) is (some(sum), some(known)) { sum.plus(known) } else { none }
  @count += 1
}

// Returns a tally for every place that's a corner of one of the members.
pub fn tally(members: [Member]) -> Map<Place, Tally> {
  claim every place: Place {
    result.has(place) == members.any(member => meets(member, place))
  }

  // A value is the mean of the elements of the place's own part and material, and of no others.
  claim every place, found in result { identical(found.mean(), mean_at(members, place)) }

  // A missing result is never made up for, and nothing else leaves a place without a value.
  claim every place, found in result {
    (found.mean() is none) == members.any(member => meets(member, place) and member.stress is none)
  }

  var tallies = Map<Place, Tally>()
  for at, member in members {
    invariant every place: Place {
      is_tally_of(tallies.get(place), members[..at].filter(each => meets(each, place)))
    }

    add_member(edit tallies, member)
  }

  tallies
}

fn add_member(edit tallies: Map<Place, Tally>, member: Member) {
  claim every place: Place {
    grew_by(tallies.get(place), (old tallies).get(place), member.stress, meets(member, place))
  }

  group = member.element.group
  corners = member.element.corners
  for at, corner in corners {
    invariant every place: Place {
      is_done = place.group == group and corners[..at].any(each => each.number == place.node)
      grew_by(tallies.get(place), (old tallies).get(place), member.stress, is_done)
    }

    place = Place { node: corner.number, group }
    tallies.get_or_insert(place, Tally { sum: stress.zero, count: 0 }).add(member.stress)
  }
}

pub spec fn meets(member: Member, place: Place) -> Bool {
  member.element.group.part == place.group.part
    and member.element.group.material == place.group.material
    and member.element.corners.any(corner => corner.number == place.node)
}

spec fn sum_of(members: [Member]) -> Stress? {
  claim (result is none) == members.any(member => member.stress is none)

  last = members.last() else return stress.zero
  added(sum_of(members[..members.size - 1]), last.stress)
}

// The mean, by component, of the members that meet at the place. It's none if any of them is.
pub spec fn mean_at(members: [Member], place: Place) -> Stress? {
  meeting = members.filter(member => meets(member, place))
  sum_of(meeting)?.divided_by(F64(meeting.size))
}

spec fn is_tally_of(found: Tally?, members: [Member]) -> Bool {
  some(known) = found else return members.size == 0
  known.count == members.size > 0 and identical(known.sum, sum_of(members))
}

// `after` is `before` with the addition if `is_added`, and is unchanged otherwise.
spec fn grew_by(after: Tally?, before: Tally?, addition: Stress?, is_added: Bool) -> Bool {
  if not is_added { return identical(after, before) }

  grown = after else return false
  start = before else Tally { sum: stress.zero, count: 0 }
  grown.count == start.count + 1 and identical(grown.sum, added(start.sum, addition))
}

spec fn added(sum: Stress?, addition: Stress?) -> Stress? { (try sum).plus(try addition) }
