// Lists a model's separate peaks, with what a designer should know about each one's zone.
import ./drops { Drop }
import ./measures { Measure }
import ./mesh { NodeNumber }
import ./model { Model, Point }
import ./neighbors { Neighbors }
import ./ranking { Severity }
import ./zones { Terrain, Zone }

pub data Peak { zone: Zone, is_cut: Bool, is_beside_missing: Bool }

// `count` includes the peaks that aren't listed.
pub data Peaks { count: Size, listed: List<Peak> }

// Lists the first `top` peaks. Returns none if a point's stress can't be measured, which is never
// so in a model that extract saved.
pub fn find(model: Model, measure: Measure, drop: Drop, top: Size) -> Peaks? {
  levels = try levels_of(model.points, measure)
  terrain = Terrain { neighbors: Neighbors(model), levels, drop }
  found = zones.find(terrain)
  on_cuts = cut_nodes(model)
  listed = found.first_items(top).map(zone => Peak {
    zone,
    is_cut: zone.rows.any(row => on_cuts.has(model.points[row].node.number)),
    is_beside_missing: zone.rows.any(row => is_beside_missing(terrain.neighbors, row)),
  })

  Peaks { count: found.size, listed }
}

fn levels_of(points: [Point], measure: Measure) -> List<Severity?>? {
  var levels = List<Severity?>()
  for point in points {
    levels.push(if point.stress is some(known) { try measure.severity(known) } else { none })
  }

  levels
}

// These are nodes and not points, since a cut face of any part or material counts.
fn cut_nodes(model: Model) -> Set<NodeNumber> {
  var nodes = Set<NodeNumber>()
  for face in model.faces {
    if face.kind != :cut { continue }
    for row in face.corners { nodes.add(model.points[row].node.number) }
  }

  nodes
}

fn is_beside_missing(neighbors: Neighbors, row: Size) -> Bool {
  neighbors.around(row).any(other => neighbors.model.points[other].stress is none)
}
