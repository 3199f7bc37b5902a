// Estimates how harsh or generous each taster is.
//
// A score is taken to be the dish's true level of that quality, plus the taster's bias, plus noise.
// The biases are the least-squares fit, so someone who only tasted the salty dishes doesn't look
// generous. Scores only reveal differences between biases, so those of each circle's baseline are
// set to average 0.
import math
import ./panel { Panel, compares_tasters }
import ./scale { Scale }
import ./tasters { Tasters }

// The scores of a cell that compares tasters.
data SharedCell { tasters: List<Size>, scores: List<F64> }

// The fit stops when its error is this fraction of what it was at first.
const tolerance = 1e-12

// Returns each taster's bias, which is above 0 for a generous one.
pub fn estimate(panel: Panel, tasters: Tasters, scale: Scale) -> List<F64> {
  claim is_fair(result, panel, tasters, scale)

  shared = find_shared_cells(panel, scale)
  var excess = List.filled(panel.tasters.size, 0.0)
  for cell in shared { add_deviations(edit excess, cell.tasters, cell.scores) }

  biases = centered(solve(shared, tasters.circles, excess), tasters)
  if not is_fair(biases, panel, tasters, scale) { panic("the biases fit the scores") }
  biases
}

// Whether, once these biases are taken off, no taster scores above or below the others who scored
// the same things, and the biases of each circle's baseline average 0. That leaves out its guests
// unless that's all of it, and then its visitors if there's one or they're a minority. Only the
// least-squares fit does both. This checks the solver and Tasters.baseline_of, so it uses neither.
pub fn is_fair(biases: [F64], panel: Panel, tasters: Tasters, scale: Scale) -> Bool {
  if biases.size != panel.tasters.size { return false }

  var leanings = List.filled(biases.size, Drift {})
  for dish in panel.dishes {
    for cell in dish.cells {
      if not compares_tasters(cell, scale) { continue }
      var total = 0.0
      for taster, opinion in cell { total += opinion.score() - biases[taster] }
      for taster, opinion in cell {
        leanings[taster].add(opinion.score() - biases[taster] - total / F64(cell.size))
      }
    }
  }

  circles = tasters.circles
  var has_regulars = List.filled(biases.size, false)
  for taster, circle in circles {
    if not tasters.is_guest[taster] { has_regulars[circle] = true }
  }

  var baselines = List.filled(biases.size, Drift {})
  var without_visitors = List.filled(biases.size, Drift {})
  for taster, bias in biases {
    if tasters.is_guest[taster] and has_regulars[circles[taster]] { continue }
    baselines[circles[taster]].add(bias)
    if not tasters.is_visitor[taster] { without_visitors[circles[taster]].add(bias) }
  }

  for circle, others in without_visitors {
    visitors = baselines[circle].count - others.count
    if others.count > 0 and (visitors == 1 or visitors < others.count) {
      baselines[circle] = others
    }
  }

  // Rounding errors grow with the scores. On a scale of 0 to 10, this allows 0.001.
  limit = 1e-4 * max(F64(scale.low).abs(), F64(scale.high).abs())
  leanings.all(drift => drift.is_within(limit)) and baselines.all(drift => drift.is_within(limit))
}

// Some numbers that should average 0.
data Drift { total: F64 = 0.0, count: Int = 0 }

fn Drift.add(edit self, value: F64) {
  @total += value
  @count += 1
}

fn Drift.is_within(self, limit: F64) -> Bool { @total.abs() <= limit * F64(@count) }

fn find_shared_cells(panel: Panel, scale: Scale) -> List<SharedCell> {
  var shared = List<SharedCell>()
  for dish in panel.dishes {
    for cell in dish.cells {
      if not compares_tasters(cell, scale) { continue }
      scores = cell.map((_, opinion) => opinion.score())
      shared.push(SharedCell { tasters: cell.keys(), scores })
    }
  }

  shared
}

// Adds to each taster's total how far their value is above the mean of these values.
fn add_deviations(edit totals: List<F64>, tasters: [Size], values: [F64]) {
  mean = math.sum(values) / F64(values.size)
  for at, taster in tasters { totals[taster] += values[at] - mean }
}

// Returns how far, in all, these biases would put each taster's scores above their cells' means.
fn excess_from(biases: [F64], shared: [SharedCell]) -> List<F64> {
  var excess = List.filled(biases.size, 0.0)
  for cell in shared {
    add_deviations(edit excess, cell.tasters, cell.tasters.map(taster => biases[taster]))
  }

  excess
}

// Finds the biases that account for `excess`, by preconditioned conjugate gradients. Unlike
// elimination, that needs no table of every pair of tasters.
fn solve(shared: [SharedCell], circles: [Size], excess: [F64]) -> List<F64> {
  weights = step_weights(shared, circles)
  var biases = List.filled(circles.size, 0.0), direction = List.filled(circles.size, 0.0)
  var residual = copy excess
  var error = weighted_square(residual, weights), momentum = 0.0
  goal = error * tolerance * tolerance
  while error > goal {
    for taster, weight in weights {
      direction[taster] = weight * residual[taster] + momentum * direction[taster]
    }

    response = excess_from(direction, shared)
    step = error / math.dot(direction, response)
    for taster in 0..circles.size {
      biases[taster] += step * direction[taster]
      residual[taster] -= step * response[taster]
    }

    previous_error = replace(edit error, weighted_square(residual, weights))
    momentum = error / previous_error
  }

  biases
}

// The taster that a circle is known by gets no weight, and so stays at 0. Without that anchor the
// equations would have many solutions, and rounding errors could drift among them.
fn step_weights(shared: [SharedCell], circles: [Size]) -> List<F64> {
  var counts = List.filled(circles.size, 0)
  for cell in shared {
    for taster in cell.tasters { counts[taster] += 1 }
  }

  List.filled_by(circles.size, taster => {
    if circles[taster] == taster { 0.0 } else { 1.0 / F64(counts[taster]) }
  })
}

fn weighted_square(values: [F64], weights: [F64]) -> F64 {
  math.sum_of_pairs(values, weights, (value, weight) => weight * value * value)
}

fn centered(biases: [F64], tasters: Tasters) -> List<F64> {
  var by_circle = Map<Size, List<Size>>()
  for taster, circle in tasters.circles { by_circle.get_or_insert(circle, []).push(taster) }

  var shifted = copy biases
  for _, members in by_circle {
    baseline = tasters.baseline_of(members)
    middle = math.sum(baseline.map(taster => biases[taster])) / F64(baseline.size)
    for taster in members { shifted[taster] -= middle }
  }

  shifted
}
