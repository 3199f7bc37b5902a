// Orders the spokes so that qualities that rise and fall together are neighbors.
import math
import ./readings { Reading }
import ./ring { Ring }

// A group's dishes, each with a reading for each quality.
pub type GroupReadings = List<List<Reading>>

pub fn choose(groups: [GroupReadings], quality_count: Size) -> Ring {
  claim result.size == quality_count

  // Distances are in whole thousandths, so that rounding errors don't break ties.
  distances = List.filled_by(quality_count, a => {
    List.filled_by(quality_count, b => {
      ((1.0 - relatedness(groups, min(a, b), max(a, b))) * 1000.0).round().to_int()
        else panic("a correlation is finite")
    })
  })

  ring.shortest(distances)
}

// Returns the correlation of two qualities, over the dishes that were scored for both. Dishes are
// only compared within a group, or a generous group would make everything seem related.
fn relatedness(groups: [GroupReadings], a: Size, b: Size) -> F64 {
  var products = 0.0, a_squares = 0.0, b_squares = 0.0, freedom = 0
  for dishes in groups {
    pairs = dishes.filter_map(
      dish => (F64((try dish[a].average).units), F64((try dish[b].average).units))
    )
    if pairs.is_empty() { continue }
    a_mean = math.sum_of(pairs, pair => pair.0) / F64(pairs.size)
    b_mean = math.sum_of(pairs, pair => pair.1) / F64(pairs.size)
    for (x, y) in pairs {
      products += (x - a_mean) * (y - b_mean)
      a_squares += (x - a_mean) * (x - a_mean)
      b_squares += (y - b_mean) * (y - b_mean)
    }

    freedom += pairs.size - 1
  }

  if a_squares == 0.0 or b_squares == 0.0 { return 0.0 }

  // Any two dishes correlate perfectly, so they count for nothing, and a few count for little.
  confidence = F64(freedom - 1) / F64(freedom + 1)
  confidence * products / (a_squares * b_squares).sqrt()
}
