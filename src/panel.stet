// The scores that a panel gave. Tasters, dishes and qualities are known by their positions.
import ./scale { Points, Scale }
import ./trials { Trial }

// One taster's scores for one quality of one dish. There are several if they tasted it again.
pub data Opinion { total: Points, tastings: Int }

// What the tasters said of one quality of one dish. Whoever didn't score it has no entry.
pub type Cell = Map<Size, Opinion>

// Each trial of a recipe is a dish of its own. `cells` has an item for each quality.
pub data Dish { trial: Trial, cells: List<Cell> }

pub data Panel { qualities: List<Text>, tasters: List<Text>, dishes: List<Dish> }

pub fn Panel.trials(self) -> List<Trial> { @dishes.map(dish => dish.trial) }

pub fn Opinion.score(self) -> F64 { F64(@total) / F64(@tastings) }

// Whether the cell has scores, and every one is the scale's lowest. No score is below that, so a
// taster's total shows whether any of their tastings was above it.
pub fn is_absent(cell: Cell, scale: Scale) -> Bool {
  claim result == has_least_totals(cell, scale)

  // Missing scores don't make a quality absent.
  claim if cell.is_empty() { not result }

  not cell.is_empty()
    and cell.all((_, opinion) => opinion.total == scale.lowest() * opinion.tastings)
}

// Whether the cell has tasters, and each one's total is the least that their tastings allow. This
// is how claims say that a quality is absent, and is_absent is how code does. They're proved to
// agree, but a claim that called is_absent would say nothing about totals that make it overflow.
pub spec fn has_least_totals(cell: Cell, scale: Scale) -> Bool {
  cell.size > 0
    and every _, opinion in cell { opinion.total.units == 100 * scale.low * opinion.tastings }
}

// Whether the cell says anything about who is harsh. It takes two tasters, and a quality that's
// there, since the harsh and the generous alike give the lowest score to one that isn't.
pub fn compares_tasters(cell: Cell, scale: Scale) -> Bool {
  cell.size >= 2 and not is_absent(cell, scale)
}

pub fn Dish.new(trial: Trial, quality_count: Size) -> Dish {
  Dish { trial, cells: List.filled(quality_count, Map<Size, Opinion>()) }
}

// Records one tasting, with a score or none for each quality.
pub fn Dish.record(edit self, taster: Size, scores: [Points?]) {
  require scores.size == @cells.size
  claim @cells.size == scores.size and @trial == old @trial

  // A missing score changes nothing.
  claim every quality in 0..scores.size {
    if scores[quality] is none { identical(@cells[quality], (old @cells)[quality]) }
  }

  // A score adds its taster to that cell, and nobody else comes or goes.
  claim every quality in 0..scores.size {
    every person: Size {
      @cells[quality].has(person)
        == ((old @cells)[quality].has(person) or (person == taster and scores[quality] is not none))
    }
  }

  // It adds its own value to that taster's total, and changes nobody else's.
  claim every quality in 0..scores.size {
    every person, opinion in @cells[quality] {
      was = (old @cells)[quality].get(person) else Opinion { total: 0, tastings: 0 }
      if person == taster and scores[quality] is some(points) {
        opinion.total.units == was.total.units + points.units
          and opinion.tastings == was.tastings + 1
      } else {
        opinion == was
      }
    }
  }

  for quality, score in scores {
    if score is some(points) {
      edit opinion = @cells[quality].get_or_insert(taster, Opinion { total: 0, tastings: 0 })
      opinion.total += points
      opinion.tastings += 1
    }
  }
}

test "a second tasting is averaged with the first, and the taster counts once" {
  var dish = Dish.new(Trial { recipe: "Soup" }, 2)
  dish.record(3, [some(4), none])
  dish.record(3, [some(7), none])
  expect dish.cells[0].size == 1 and dish.cells[0].get(3)?.score() == 5.5
  expect dish.cells[1].is_empty()
}
