// Shows that flooding each point once finds the peaks and zones that the claims define by walks.
part of zones

proof fn begins_in_zone(terrain: Terrain, start: Candidate) {
  require is_stressed(terrain, start)
  claim is_in_zone(terrain, start, start.row)

  drops.allows_tie(terrain.drop, start.severity)
  by_walk(terrain, start.severity, Walk { rows: [start.row] }, start.row, start.row)
}

proof fn by_walk(terrain: Terrain, top: Severity, walk: Walk, from: Size, to: Size) {
  require joins(terrain, top, walk, from, to)
  claim are_joined(terrain, top, from, to)
}

proof fn one_more_step(terrain: Terrain, top: Severity, from: Size, to: Size, next: Size) {
  require are_joined(terrain, top, from, to)
  require are_neighbors(terrain.neighbors.model, to, next), is_high_enough(terrain, top, next)
  claim are_joined(terrain, top, from, next)

  prove every walk: Walk {
    if joins(terrain, top, walk, from, to) { are_joined(terrain, top, from, next) }
  } by {
    by_walk(terrain, top, Walk { rows: walk.rows + [next] }, from, next)
  }
}

proof fn both_ways(terrain: Terrain, top: Severity, from: Size, to: Size) {
  require are_joined(terrain, top, from, to)
  claim are_joined(terrain, top, to, from)

  prove every walk: Walk {
    if joins(terrain, top, walk, from, to) { are_joined(terrain, top, to, from) }
  } by {
    by_walk(terrain, top, Walk { rows: walk.rows.reversed() }, to, from)
  }
}

proof fn end_to_end(terrain: Terrain, top: Severity, from: Size, middle: Size, to: Size) {
  require are_joined(terrain, top, from, middle), are_joined(terrain, top, middle, to)
  claim are_joined(terrain, top, from, to)

  prove every walk: Walk {
    if joins(terrain, top, walk, middle, to) { are_joined(terrain, top, from, to) }
  } by {
    along(terrain, top, from, walk, middle, to, walk.rows.size - 1)
  }
}

proof fn along(
  terrain: Terrain,
  top: Severity,
  from: Size,
  walk: Walk,
  middle: Size,
  to: Size,
  at: Int,
) {
  require are_joined(terrain, top, from, middle), joins(terrain, top, walk, middle, to)
  require 0 <= at < walk.rows.size
  claim are_joined(terrain, top, from, walk.rows[at])

  if at > 0 {
    along(terrain, top, from, walk, middle, to, at - 1)
    one_more_step(terrain, top, from, walk.rows[at - 1], walk.rows[at])
  }
}

proof fn from_lower(terrain: Terrain, higher: Severity, lower: Severity, from: Size, to: Size) {
  require are_joined(terrain, higher, from, to), lower <= higher
  claim are_joined(terrain, lower, from, to)

  prove every row: Size {
    if is_high_enough(terrain, higher, row) { is_high_enough(terrain, lower, row) }
  } by {
    if terrain.severities[row] is some(severity) {
      drops.lower_allows_more(terrain.drop, higher, lower, severity)
    }
  }
}

proof fn zone_is_sound(terrain: Terrain, zone: Zone) {
  require is_peak_zone(terrain, zone)
  claim is_sound(terrain, zone)

  begins_in_zone(terrain, zone.peak)
}

// Every neighbor of `done` that's high enough is among `rows`.
spec fn is_closed(terrain: Terrain, top: Severity, done: [Size], rows: [Size]) -> Bool {
  every row in done {
    every other: Size {
      if are_neighbors(terrain.neighbors.model, row, other)
          and is_high_enough(terrain, top, other) {
        rows.has(other)
      }
    }
  }
}

proof fn stays_inside(terrain: Terrain, top: Severity, rows: [Size], from: Size, to: Size) {
  require is_closed(terrain, top, rows, rows), rows.has(from), are_joined(terrain, top, from, to)
  claim rows.has(to)
}

// The rows were dry and are in the start's zone. They're now marked, and nothing else has changed.
spec fn is_flood(
  terrain: Terrain,
  start: Candidate,
  turn: Size,
  before: [Size?],
  after: [Size?],
  rows: [Size],
) -> Bool {
  after.size == before.size
    and rows.has(start.row)
    and rows.all_distinct(row => row)
    and (every row in rows {
      row < before.size and before[row] is none and is_in_zone(terrain, start, row)
    })
    and every row, mark in after {
      mark == if rows.has(row) { some(turn) } else { before[row] }
    }
}

spec fn meets_earlier(terrain: Terrain, rows: [Size], before: [Size?]) -> Bool {
  any row in rows {
    any other: Size {
      other < before.size
        and before[other] is not none
        and are_neighbors(terrain.neighbors.model, row, other)
    }
  }
}

spec fn is_ranking(terrain: Terrain, candidates: [Candidate]) -> Bool {
  (every candidate in candidates { is_stressed(terrain, candidate) })
    and (every candidate: Candidate {
      if is_stressed(terrain, candidate) { candidates.any(each => identical(each, candidate)) }
    })
    and every later in 0..candidates.size {
      every earlier in 0..later { ranks_ahead(terrain, candidates[earlier], candidates[later]) }
    }
}

spec fn reaches_peak(terrain: Terrain, top: Severity, row: Size, zones: [Zone]) -> Bool {
  zones.any(zone => are_joined(terrain, top, row, zone.peak.row))
}

// What's known once the first `count` candidates have had their turns.
spec fn is_swept(
  terrain: Terrain,
  candidates: [Candidate],
  count: Int,
  flooded_in: [Size?],
  zones: [Zone],
) -> Bool {
  0 <= count <= candidates.size
    and flooded_in.size == terrain.severities.size
    and (every row, mark in flooded_in {
      if mark is some(turn) {
        turn < count and reaches_peak(terrain, candidates[turn].severity, row, zones)
      }
    })
    and (every at in 0..count {
      flooded_in.get(candidates[at].row) is some(some(_))
        and zones.any(zone => stands_for(terrain, zone.peak, candidates[at]))
    })
    and (every zone in zones { is_peak_zone(terrain, zone) })
    and (every zone in zones {
      every at in count..candidates.size { ranks_ahead(terrain, zone.peak, candidates[at]) }
    })
    and (every zone in zones {
      every row in zone.rows { flooded_in.get(row) is some(some(_)) }
    })
    and are_in_order(terrain, zones)
    and are_apart(zones)
}

// A flooded point leads to a peak at the severity of any candidate that's still to come.
proof fn flooded_reaches_peak(
  terrain: Terrain,
  candidates: [Candidate],
  turn: Size,
  flooded_in: [Size?],
  zones: [Zone],
  row: Size,
) {
  require is_ranking(terrain, candidates), turn < candidates.size
  require is_swept(terrain, candidates, turn, flooded_in, zones)
  require row < flooded_in.size, flooded_in[row] is not none
  claim reaches_peak(terrain, candidates[turn].severity, row, zones)

  if flooded_in[row] is some(earlier) {
    prove every zone in zones {
      if are_joined(terrain, candidates[earlier].severity, row, zone.peak.row) {
        are_joined(terrain, candidates[turn].severity, row, zone.peak.row)
      }
    } by {
      from_lower(
        terrain,
        candidates[earlier].severity,
        candidates[turn].severity,
        row,
        zone.peak.row,
      )
    }
  }
}

proof fn after_skip(
  terrain: Terrain,
  candidates: [Candidate],
  turn: Size,
  flooded_in: [Size?],
  zones: [Zone],
) {
  require is_ranking(terrain, candidates), turn < candidates.size
  require is_swept(terrain, candidates, turn, flooded_in, zones)
  require flooded_in.get(candidates[turn].row) is some(some(_))
  claim is_swept(terrain, candidates, turn + 1, flooded_in, zones)

  flooded_reaches_peak(terrain, candidates, turn, flooded_in, zones, candidates[turn].row)
}

proof fn through(terrain: Terrain, top: Severity, from: Size, middle: Size, zones: [Zone]) {
  require are_joined(terrain, top, from, middle), reaches_peak(terrain, top, middle, zones)
  claim reaches_peak(terrain, top, from, zones)

  prove every zone in zones {
    if are_joined(terrain, top, middle, zone.peak.row) {
      are_joined(terrain, top, from, zone.peak.row)
    }
  } by {
    end_to_end(terrain, top, from, middle, zone.peak.row)
  }
}

proof fn after_meeting(
  terrain: Terrain,
  candidates: [Candidate],
  turn: Size,
  before: [Size?],
  after: [Size?],
  zones: [Zone],
  rows: [Size],
) {
  require is_ranking(terrain, candidates), turn < candidates.size
  require is_swept(terrain, candidates, turn, before, zones)
  require is_flood(terrain, candidates[turn], turn, before, after, rows)
  require meets_earlier(terrain, rows, before)
  claim is_swept(terrain, candidates, turn + 1, after, zones)

  start = candidates[turn]
  prove every row in rows {
    every other: Size {
      if other < before.size
          and before[other] is not none
          and are_neighbors(terrain.neighbors.model, row, other) {
        reaches_peak(terrain, start.severity, start.row, zones)
      }
    }
  } by {
    flooded_reaches_peak(terrain, candidates, turn, before, zones, other)
  }

  prove every row in rows { reaches_peak(terrain, start.severity, row, zones) } by {
    both_ways(terrain, start.severity, start.row, row)
    through(terrain, start.severity, row, start.row, zones)
  }
}

proof fn after_peak(
  terrain: Terrain,
  candidates: [Candidate],
  turn: Size,
  before: [Size?],
  after: [Size?],
  zones: [Zone],
  zone: Zone,
) {
  require is_ranking(terrain, candidates),
    turn < candidates.size,
    identical(zone.peak, candidates[turn])
  require is_swept(terrain, candidates, turn, before, zones)
  require is_flood(terrain, zone.peak, turn, before, after, zone.rows)
  require is_closed(terrain, zone.peak.severity, zone.rows, zone.rows)
  claim is_swept(terrain, candidates, turn + 1, after, zones + [zone])

  peak = zone.peak
  prove every row: Size {
    if is_in_zone(terrain, peak, row) { zone.rows.has(row) }
  } by {
    stays_inside(terrain, peak.severity, zone.rows, peak.row, row)
  }

  prove every at in 0..candidates.size {
    if zone.rows.has(candidates[at].row) {
      at >= turn and ranks_ahead(terrain, peak, candidates[at])
    }
  }

  prove every row in zone.rows { are_joined(terrain, peak.severity, row, peak.row) } by {
    both_ways(terrain, peak.severity, peak.row, row)
  }
}
