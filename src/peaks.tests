import ./fixtures { brick, steel_gear, steel_shaft, tension }
import ./mesh { Group, Member }
import ./stress { Stress }

fn member(x: Int, stress: Stress?, group: Group = steel_gear, y: Int = 0) -> Member {
  Member { element: brick(u32(10 * x + y), group, x, y), stress }
}

fn left_out(kept: Member) -> Member { Member { ..kept, is_inside: false } }

fn peaks_of(built: Model, measure: Measure, percent: F64, top: Size) -> Peaks {
  find(terrain_of(built, measure, Drop(percent)) else panic("the stresses are finite"), top)
}

// Each listed peak's node and part, and whether it's cut and beside a missing value.
fn notes_of(members: [Member], percent: F64 = 10.0) -> List<(u32, u32, Bool, Bool)> {
  built = model.build([], members)
  peaks_of(built, :mises, percent, 10).listed.map(peak => {
    point = built.points[peak.zone.peak.row]
    (u32(point.node.number), point.group.part, peak.is_cut, peak.is_beside_missing)
  })
}

test "every peak is counted, and just the first are listed" {
  built =
    model.build([], [member(0, tension(5.0)), member(2, tension(9.0)), member(4, tension(7.0))])

  top = each(0..5)
  found = peaks_of(built, :tension, 10.0, top)
  expect found.count == 3
  expect found.listed.map(peak => F64(peak.zone.peak.severity)) == [9.0, 7.0, 5.0].first_items(top)
  expect peaks_of(built, :compression, 10.0, top).count == 0
}

test "a zone is cut if any of its points is, and not just its peak" {
  members = [
    member(0, tension(100.0)),
    member(1, tension(60.0)),
    left_out(member(2, tension(60.0))),
  ]
  expect notes_of(members, 39.0) == [(1000, 1, false, false)]
  expect notes_of(members, 40.0) == [(1000, 1, true, false)]
}

test "another part's cut face counts, if it shares a node with the zone" {
  members = [
    member(0, tension(100.0)),
    member(1, tension(50.0), steel_shaft),
    left_out(member(1, tension(50.0), steel_shaft, y: 1)),
  ]
  expect notes_of(members) == [(1000, 1, true, false), (1100, 2, true, false)]
}

test "a missing value is noted if it's next to any point of the zone" {
  members = [member(0, tension(100.0)), member(1, tension(60.0)), member(2, none)]
  expect notes_of(members, 10.0) == [(1000, 1, false, false)]
  expect notes_of(members, 20.0) == [(1000, 1, false, true)]
}

test "another part's missing value isn't a neighbor" {
  expect notes_of([member(0, tension(100.0)), member(1, none, steel_shaft)])
    == [(1000, 1, false, false)]
}

test "a stress that isn't finite is neither ranked nor taken for a missing one" {
  built = model.build([], [member(0, tension(5.0)), member(2, tension(F64.nan()))])
  expect terrain_of(built, each(Measure.all), Drop(10.0)) is none
}
