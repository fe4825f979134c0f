// Lists a model's separate peaks, with what a designer should know about each one's zone.
import ./cuts { cut_nodes, is_on_cut }
import ./drops { Drop }
import ./measures { Measure, Severity }
import ./model { Model, Point }
import ./neighbors { Neighbors, are_neighbors }
import ./zones { Candidate, Terrain, Zone }

pub data Peak { zone: Zone, is_cut: Bool, is_beside_missing: Bool }

// `count` includes the peaks that aren't listed.
pub data Peaks { count: Size, listed: List<Peak> }

// Returns none if a point's stress has no severity, which is never so in a model that extract
// saved.
pub fn terrain_of(model: Model, measure: Measure, drop: Drop) -> Terrain? {
  claim (result is none)
    == model.points.any(point => point.stress is some(known) and measure.severity(known) is none)

  claim if result is some(terrain) {
    identical(terrain.neighbors.model, model)
      and identical(terrain.drop, drop)
      and are_severities_of(terrain.severities, model.points, measure)
  }

  severities = try severities_of(model.points, measure)
  Terrain { neighbors: Neighbors(model), severities, drop }
}

// Lists the first `top` peaks.
pub fn find(terrain: Terrain, top: Size) -> Peaks {
  spec listed_zones = result.listed.map(peak => peak.zone)
  claim result.listed.size == min(top, result.count)
  claim result.count == zones.find(terrain).size
  claim every peak in result.listed { zones.is_peak_zone(terrain, peak.zone) }
  claim zones.are_in_order(terrain, listed_zones)

  // No hot place is hidden.
  claim every candidate: Candidate {
    if top > 0 and zones.is_stressed(terrain, candidate) {
      result.listed.any(peak => zones.stands_for(terrain, peak.zone.peak, candidate))
        or (result.count > top
          and zones.ranks_ahead(terrain, result.listed[top - 1].zone.peak, candidate))
    }
  }

  // No place is listed twice.
  claim zones.are_apart(listed_zones)

  // A point with no value is never a peak or part of a zone, and a zone stays within one group.
  claim every peak in result.listed { zones.is_sound(terrain, peak.zone) }

  claim every peak in result.listed {
    peak.is_cut == peak.zone.rows.any(row => is_on_cut(terrain.neighbors.model, row))
  }

  claim every peak in result.listed {
    peak.is_beside_missing
      == peak.zone.rows.any(row => has_missing_neighbor(terrain.neighbors.model, row))
  }

  model = terrain.neighbors.model
  found = zones.find(terrain)
  on_cuts = cut_nodes(model)
  listed = found.first_items(top).map(zone => Peak {
    zone,
    is_cut: zone.rows.any(row => on_cuts.has(model.points[row].node.number)),
    is_beside_missing: zone.rows.any(row => is_beside_missing(terrain.neighbors, row)),
  })

  Peaks { count: found.size, listed }
}

fn severities_of(points: [Point], measure: Measure) -> List<Severity?>? {
  var severities = List<Severity?>()
  for point in points {
    severities.push(if point.stress is some(known) { try measure.severity(known) } else { none })
  }

  severities
}

fn is_beside_missing(neighbors: Neighbors, row: Size) -> Bool {
  claim result == has_missing_neighbor(neighbors.model, row)

  neighbors.around(row).any(other => neighbors.model.points[other].stress is none)
}

// Each point has the severity of its own stress, and has none just if it has no stress.
pub spec fn are_severities_of(severities: [Severity?], points: [Point], measure: Measure) -> Bool {
  severities.size == points.size and every row, point in points {
    if point.stress is some(known) {
      severities[row] is not none and identical(severities[row], measure.severity(known))
    } else {
      severities[row] is none
    }
  }
}

spec fn has_missing_neighbor(model: Model, row: Size) -> Bool {
  any other in 0..model.points.size {
    are_neighbors(model, row, other) and model.points[other].stress is none
  }
}
