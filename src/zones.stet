// Finds the points that rank first in their own zones.
import ./drops { Drop }
import ./neighbors { Neighbors }
import ./ranking { Severity }

// `levels` has the measure at each of the model's points, or none if the point has no value.
pub data Terrain { neighbors: Neighbors, levels: List<Severity?>, drop: Drop }

// A point and its measure.
pub data Spot { row: Size, level: Severity }

// `rows` are all of the points in the peak's zone.
pub data Zone { peak: Spot, rows: List<Size> }

// Returns the zone of every peak, highest first.
//
// Each point in turn, from the highest down, floods as much of its zone as is still dry. If it
// meets an earlier flood, then its zone has the point that began that one, so it isn't a peak.
// No point is flooded twice, whatever the drop.
pub fn find(terrain: Terrain) -> List<Zone> {
  var zones = List<Zone>()
  var flooded_in = List.filled<Size?>(terrain.levels.size, none)
  for turn, spot in ranked(terrain) {
    if flooded_in[spot.row] is not none { continue }

    (rows, is_alone) = flood(terrain, spot, turn, edit flooded_in)
    if is_alone { zones.push(Zone { peak: spot, rows }) }
  }

  zones
}

// The points whose measure is above 0, in order of rank.
fn ranked(terrain: Terrain) -> List<Spot> {
  points = terrain.neighbors.model.points
  var spots = List<Spot>()
  for row, value in terrain.levels {
    if value is some(level) and level > 0.0 { spots.push(Spot { row, level }) }
  }

  spots.sort_by(spot => ranking.tie_breaker(points[spot.row]))
  spots.sort_with((first, second) => first.level > second.level)
  spots
}

// Marks the dry points that can be reached from `start` with this turn, and returns them. The flag
// is true if it met no earlier flood, so that they're the whole zone.
fn flood(
  terrain: Terrain,
  start: Spot,
  turn: Size,
  edit flooded_in: List<Size?>,
) -> (List<Size>, Bool) {
  var rows: List<Size> = [start.row], done: Size = 0, is_alone = true
  flooded_in[start.row] = turn
  while done < rows.size {
    for row in terrain.neighbors.around(rows[done]) {
      if flooded_in[row] is some(earlier) {
        if earlier != turn { is_alone = false }
      } else if terrain.levels[row] is some(level) and terrain.drop.allows(start.level, level) {
        flooded_in[row] = turn
        rows.push(row)
      }
    }

    done += 1
  }

  (rows, is_alone)
}
