// Sums up the corrected scores for each quality of each dish.
import graph { UnionFind }
import math
import ./panel { Cell, Dish, Panel, compares_tasters, has_least_totals, is_absent }
import ./scale { Points, Scale, to_points }
import ./tasters { Tasters }

// `disagreement` is none if there are too few scores to measure it.
pub data Reading { tasters: Size, average: Points?, disagreement: Spread? }

pub type Spread = Points where it >= 0

// The squared deviations of some scores from their cells' means, and their degrees of freedom.
data Scatter { squares: F64 = 0.0, freedom: Int = 0 }

// What a circle's scores show as a whole, leaving out its guests. `by_quality` covers all of its
// dishes, and `measurable` has the qualities for which they can show any disagreement.
data Habits {
  members: Int = 0,
  freedom: Int = 0,
  by_quality: List<Scatter>,
  measurable: Set<Size> = Set(),
}

// Everything that it takes to turn a cell into a reading.
pub type Calibration {
  scale: Scale,
  tasters: Tasters,
  biases: List<F64>,
  habits: Map<Size, Habits>,
}

pub fn Calibration.new(panel: Panel, tasters: Tasters, biases: [F64], scale: Scale) -> Calibration {
  var habits = Map<Size, Habits>()
  for taster, circle in tasters.circles {
    edit own = habits.get_or_insert(circle, Habits {
      by_quality: List.filled(panel.qualities.size, Scatter {}),
    })

    if not tasters.is_guest[taster] { own.members += 1 }
  }

  for dish in panel.dishes {
    for quality, cell in dish.cells {
      if not compares_tasters(cell, scale) { continue }
      scatter = Scatter.of(cell, biases, tasters) else continue
      edit own = habits.get(tasters.circle_of(cell)) else panic("every circle has an entry")
      own.freedom += scatter.freedom
      own.by_quality[quality].squares += scatter.squares
      own.by_quality[quality].freedom += scatter.freedom
    }
  }

  for quality in 0..panel.qualities.size {
    for taster in doubly_linked(panel, quality, scale) {
      edit own = habits.get(tasters.circles[taster]) else panic("every circle has an entry")
      own.measurable.add(quality)
    }
  }

  Calibration { scale, tasters, biases, habits }
}

// Returns the tasters whose score for this quality links them to someone they're already linked to.
// It takes such a second link to show any disagreement, since biases explain all of a first one.
fn doubly_linked(panel: Panel, quality: Size, scale: Scale) -> Set<Size> {
  var linked = UnionFind.new(), found = Set<Size>()
  for dish in panel.dishes {
    for other, cell in dish.cells {
      if other == quality or not compares_tasters(cell, scale) { continue }
      tasters = cell.keys()
      for taster in tasters[1..] { _ = linked.union(tasters[0], taster) }
    }
  }

  for dish in panel.dishes {
    if not compares_tasters(dish.cells[quality], scale) { continue }
    tasters = dish.cells[quality].keys()
    for taster in tasters[1..] {
      is_new_link = linked.union(tasters[0], taster)
      if not is_new_link { found.add(taster) }
    }
  }

  found
}

// Returns a reading for each quality.
pub fn Calibration.read(self, dish: Dish) -> List<Reading> {
  claim result.size == dish.cells.size
  claim every quality in 0..result.size {
    is_reading_of(result[quality], dish.cells[quality], @scale)
      and is_corrected(result[quality], dish.cells[quality], @biases, @scale)
  }

  List.filled_by(dish.cells.size, quality => @read_cell(dish.cells[quality], quality))
}

// The count is exact, only an empty cell has no average, an average is on the scale, and it takes
// two to disagree. A quality that's absent is at the bottom of the scale, and its tasters agree.
pub spec fn is_reading_of(reading: Reading, cell: Cell, scale: Scale) -> Bool {
  reading.tasters == cell.size
    and (reading.average is none) == (cell.size == 0)
    and scale.admits(reading.average)
    and (cell.size >= 2 or reading.disagreement is none)
    and if has_least_totals(cell, scale) {
      reading.average == scale.lowest() and (cell.size < 2 or reading.disagreement == 0)
    }
}

// Unless its quality is absent, an average is the mean of each taster's score less their own bias.
// Each taster counts once, and nobody else counts at all.
pub spec fn is_corrected(reading: Reading, cell: Cell, biases: [F64], scale: Scale) -> Bool {
  if not cell.is_empty() and not has_least_totals(cell, scale) {
    scores = cell.map(
      (taster, opinion) => F64(opinion.total) / F64(opinion.tastings)
        - (biases.get(taster) else 0.0)
    )
    reading.average == scale.held(math.sum(scores) / F64(cell.size))
  }
}

fn Calibration.read_cell(self, cell: Cell, quality: Size) -> Reading {
  claim is_reading_of(result, cell, @scale)
  claim is_corrected(result, cell, @biases, @scale)

  if cell.is_empty() {
    return Reading { tasters: 0, average: none, disagreement: none }
  }

  // Even a harsh taster's lowest score isn't corrected, if nobody found any more than that.
  if is_absent(cell, @scale) {
    return Reading {
      tasters: cell.size,
      average: @scale.lowest(),
      disagreement: if cell.size < 2 { none } else { some(0) },
    }
  }

  // A correction can overshoot the scale, as when a harsh taster gives full marks.
  average = @scale.held(mean(corrected_scores(cell, @biases)))
  habits = @habits.get(@tasters.circle_of(cell)) else panic("every circle has an entry")
  disagreement = if Scatter.of(cell, @biases, @tasters) is some(scatter) {
    habits.disagreement(scatter, quality)
  } else {
    none
  }

  Reading { tasters: cell.size, average, disagreement }
}

// Returns the standard deviation of a cell's scores, or the usual one for its quality if that's
// more.
fn Habits.disagreement(self, scatter: Scatter, quality: Size) -> Spread? {
  // These corrected scores would agree whatever the tasters had said.
  if not @measurable.has(quality) { return none }

  // Fitting the biases uses up a degree of freedom for each member but one, and hides that share of
  // the disagreement. The second link that makes a quality measurable leaves at least one.
  freedom_left = @freedom - (@members - 1)
  variance = max(scatter.variance(), @by_quality[quality].variance())
  to_points((variance * F64(@freedom) / F64(freedom_left)).sqrt())
}

// Returns none unless the cell has two tasters who aren't guests. A fit without the guests would
// give the others the same biases, and so the same scatter.
fn Scatter.of(cell: Cell, biases: [F64], tasters: Tasters) -> Scatter? {
  scores = cell.filter_map((taster, opinion) => {
    if tasters.is_guest[taster] { none } else { some(opinion.score() - biases[taster]) }
  })

  if scores.size < 2 { return none }
  center = mean(scores)
  squares = math.sum_of(scores, score => (score - center) * (score - center))
  Scatter { squares, freedom: scores.size - 1 }
}

fn Scatter.variance(self) -> F64 { @squares / F64(@freedom) }

fn corrected_scores(cell: Cell, biases: [F64]) -> List<F64> {
  cell.map((taster, opinion) => opinion.score() - biases[taster])
}

fn mean(values: [F64]) -> F64 { math.sum(values) / F64(values.size) }
