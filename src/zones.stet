// Finds the points that rank first in their own zones.
part proofs/zones

import ./drops { Drop }
import ./measures { Severity }
import ./neighbors { Neighbors, are_neighbors }
import ./ranking

// `severities` has an entry for each of the model's points, which is none if it has no value.
pub data Terrain { neighbors: Neighbors, severities: List<Severity?>, drop: Drop }
  where severities.size == neighbors.model.points.size

// A point that may turn out to be a peak, with its severity.
pub data Candidate { row: Size, severity: Severity }

// `rows` are all of the points in the peak's zone.
pub data Zone { peak: Candidate, rows: List<Size> }

// Returns the zone of every peak, highest first.
//
// Each point in turn, from the highest down, floods as much of its zone as is still dry. If it
// meets an earlier flood, then its zone has the point that began that one, so it isn't a peak.
// No point is flooded twice, whatever the drop.
pub fn find(terrain: Terrain) -> List<Zone> {
  claim every zone in result { is_peak_zone(terrain, zone) }
  claim are_in_order(terrain, result)

  // No hot place is hidden, and so no peak is missed.
  claim every candidate: Candidate {
    if is_stressed(terrain, candidate) {
      result.any(zone => stands_for(terrain, zone.peak, candidate))
    }
  }

  // No place is there twice.
  claim are_apart(result)

  // A zone has its own peak, and only points with a value in the peak's part and material.
  claim every zone in result { is_sound(terrain, zone) } by { zone_is_sound(terrain, zone) }

  candidates = ranked(terrain)
  var zones = List<Zone>()
  var flooded_in = List.filled<Size?>(terrain.severities.size, none)
  for turn, candidate in candidates {
    // Every flooded point leads to a peak that has been found, and every earlier candidate is
    // flooded.
    invariant is_swept(terrain, candidates, turn, flooded_in, zones)

    if flooded_in[candidate.row] is not none {
      proof after_skip(terrain, candidates, turn, flooded_in, zones)
      continue
    }

    spec before = flooded_in
    (rows, is_alone) = flood(terrain, candidate, turn, edit flooded_in)
    if is_alone {
      zone = Zone { peak: candidate, rows }
      proof after_peak(terrain, candidates, turn, before, flooded_in, zones, zone)
      zones.push(zone)
    } else {
      proof after_meeting(terrain, candidates, turn, before, flooded_in, zones, rows)
    }
  }

  zones
}

// The points whose severity is above 0, in order of rank.
fn ranked(terrain: Terrain) -> List<Candidate> {
  claim is_ranking(terrain, result)

  points = terrain.neighbors.model.points
  var candidates = List<Candidate>()
  for row, value in terrain.severities {
    invariant every candidate in candidates { is_stressed(terrain, candidate) }
    invariant every candidate: Candidate {
      if candidate.row < row and is_stressed(terrain, candidate) {
        candidates.any(each => identical(each, candidate))
      }
    }

    if value is some(severity) and severity > 0.0 { candidates.push(Candidate { row, severity }) }
  }

  candidates.sort_by(candidate => ranking.tie_breaker(points[candidate.row]))
  candidates.sort_with((first, second) => first.severity > second.severity)
  candidates
}

// Marks the dry points that can be reached from `start` with this turn, and returns them. The flag
// is true if it met no earlier flood, so that they're the whole zone.
fn flood(
  terrain: Terrain,
  start: Candidate,
  turn: Size,
  edit flooded_in: List<Size?>,
) -> (List<Size>, Bool) {
  proved require is_stressed(terrain, start), flooded_in.size == terrain.severities.size
  proved require flooded_in[start.row] is none, not flooded_in.has(turn)
  claim is_flood(terrain, start, turn, old flooded_in, flooded_in, result.0)
  claim if result.1 { is_closed(terrain, start.severity, result.0, result.0) }
  claim if not result.1 { meets_earlier(terrain, result.0, old flooded_in) }

  proof begins_in_zone(terrain, start)
  var rows: List<Size> = [start.row], done: Size = 0, is_alone = true
  flooded_in[start.row] = turn
  while done < rows.size {
    // The rows are a part of the zone, and the first `done` have had their neighbors added.
    invariant done <= rows.size and is_flood(terrain, start, turn, old flooded_in, flooded_in, rows)
    invariant if is_alone { is_closed(terrain, start.severity, rows[..done], rows) }

    from = rows[done]
    around = terrain.neighbors.around(from)
    for at, row in around {
      invariant is_flood(terrain, start, turn, old flooded_in, flooded_in, rows)
      invariant if is_alone { is_closed(terrain, start.severity, rows[..done], rows) }
      invariant if not is_alone { meets_earlier(terrain, rows, old flooded_in) }
      invariant every seen in around[..at] {
        if is_alone and is_high_enough(terrain, start.severity, seen) { rows.has(seen) }
      }

      if flooded_in[row] is some(earlier) {
        if earlier != turn { is_alone = false }
      } else if terrain.severities[row] is some(severity)
          and terrain.drop.allows(start.severity, severity) {
        proof one_more_step(terrain, start.severity, start.row, from, row)
        flooded_in[row] = turn
        rows.push(row)
      }
    }

    done += 1
  }

  (rows, is_alone)
}

// The point has that severity, which is above 0.
pub spec fn is_stressed(terrain: Terrain, candidate: Candidate) -> Bool {
  candidate.row < terrain.severities.size
    and terrain.severities[candidate.row] is some(severity)
    and identical(severity, candidate.severity)
    and severity > 0.0
}

// The point has a value, which is no more than the drop below `top`.
pub spec fn is_high_enough(terrain: Terrain, top: Severity, row: Size) -> Bool {
  row < terrain.severities.size
    and terrain.severities[row] is some(severity)
    and terrain.drop.allows(top, severity)
}

pub spec data Walk { rows: List<Size> }

// The walk goes from neighbor to neighbor, using only points that are high enough.
pub spec fn joins(terrain: Terrain, top: Severity, walk: Walk, from: Size, to: Size) -> Bool {
  walk.rows.size > 0
    and walk.rows[0] == from
    and walk.rows[walk.rows.size - 1] == to
    and (every row in walk.rows { is_high_enough(terrain, top, row) })
    and every at in 1..walk.rows.size {
      are_neighbors(terrain.neighbors.model, walk.rows[at - 1], walk.rows[at])
    }
}

pub spec fn are_joined(terrain: Terrain, top: Severity, from: Size, to: Size) -> Bool {
  opaque
  any walk: Walk { joins(terrain, top, walk, from, to) }
}

pub spec fn is_in_zone(terrain: Terrain, center: Candidate, row: Size) -> Bool {
  are_joined(terrain, center.severity, center.row, row)
}

// The first is higher than the second, or else is as high and doesn't lose the tie.
pub spec fn ranks_ahead(terrain: Terrain, first: Candidate, second: Candidate) -> Bool {
  first.severity > second.severity
    or (first.severity == second.severity
      and terrain.neighbors.model.points.get(first.row) is some(first_point)
      and terrain.neighbors.model.points.get(second.row) is some(second_point)
      and ranking.numbers_of(first_point) <= ranking.numbers_of(second_point))
}

// The rows are exactly the peak's zone, once each, and the peak ranks first among them.
pub spec fn is_peak_zone(terrain: Terrain, zone: Zone) -> Bool {
  is_stressed(terrain, zone.peak)
    and zone.rows.all_distinct(row => row)
    and (every row: Size { zone.rows.has(row) == is_in_zone(terrain, zone.peak, row) })
    and every other: Candidate {
      if is_stressed(terrain, other) and zone.rows.has(other.row) {
        ranks_ahead(terrain, zone.peak, other)
      }
    }
}

// The peak is in the candidate's zone, and is that candidate or ranks ahead of it.
pub spec fn stands_for(terrain: Terrain, peak: Candidate, candidate: Candidate) -> Bool {
  is_in_zone(terrain, candidate, peak.row) and ranks_ahead(terrain, peak, candidate)
}

pub spec fn is_sound(terrain: Terrain, zone: Zone) -> Bool {
  points = terrain.neighbors.model.points
  zone.rows.has(zone.peak.row) and every row in zone.rows {
    terrain.severities.get(row) is some(some(_))
      and points.get(row)?.group == points.get(zone.peak.row)?.group
  }
}

pub spec fn are_in_order(terrain: Terrain, zones: [Zone]) -> Bool {
  every later in 0..zones.size {
    every earlier in 0..later { ranks_ahead(terrain, zones[earlier].peak, zones[later].peak) }
  }
}

pub spec fn are_apart(zones: [Zone]) -> Bool {
  every later in 0..zones.size {
    every earlier in 0..later {
      every row in zones[earlier].rows { not zones[later].rows.has(row) }
    }
  }
}
