// The scores that a panel gave. Tasters, dishes and qualities are known by their positions.
import unicode
import ./scale { Points, Scale }
import ./sheet

// One taster's scores for one quality of one dish. There are several if they tasted it again.
pub data Opinion { total: Points, tastings: Int }

// What the tasters said of one quality of one dish. Whoever didn't score it has no entry.
pub type Cell = Map<Size, Opinion>

// `cells` has an item for each quality.
pub data Dish { name: Text, cells: List<Cell> }

pub data Panel { qualities: List<Text>, tasters: List<Text>, dishes: List<Dish> }

pub fn Opinion.score(self) -> F64 { F64(@total) / F64(@tastings) }

// Whether the cell has scores, and every one is the scale's lowest. No score is below that, so a
// taster's total shows whether any of their tastings was above it.
pub fn is_absent(cell: Cell, scale: Scale) -> Bool {
  // Missing scores don't make a quality absent.
  claim if cell.is_empty() { not result }

  not cell.is_empty()
    and cell.all((_, opinion) => opinion.total == scale.lowest() * opinion.tastings)
}

// Whether the cell says anything about who is harsh. It takes two tasters, and a quality that's
// there, since the harsh and the generous alike give the lowest score to one that isn't.
pub fn compares_tasters(cell: Cell, scale: Scale) -> Bool {
  cell.size >= 2 and not is_absent(cell, scale)
}

pub fn Dish.new(name: Str, quality_count: Size) -> Dish {
  Dish { name, cells: List.filled(quality_count, Map<Size, Opinion>()) }
}

// Records one tasting, with a score or none for each quality.
pub fn Dish.record(edit self, taster: Size, scores: [Points?]) {
  require scores.size == @cells.size
  claim @cells.size == scores.size

  // A missing score changes nothing.
  claim every quality in 0..scores.size {
    if scores[quality] is none { identical(@cells[quality], (old @cells)[quality]) }
  }

  // A score adds its taster to that cell, and nobody else comes or goes.
  claim every quality in 0..scores.size {
    every person: Size {
      @cells[quality].has(person)
        == ((old @cells)[quality].has(person) or (person == taster and scores[quality] is not none))
    }
  }

  for quality, score in scores {
    if score is some(points) {
      edit opinion = @cells[quality].get_or_insert(taster, Opinion { total: 0, tastings: 0 })
      opinion.total += points
      opinion.tastings += 1
    }
  }
}

// Reads a sheet with a row for each tasting. Names that differ only in case are the same name.
pub fn read(text: Str, scale: Scale) -> Panel {
  scores = sheet.read(text, ["taster", "dish"], scale)
  var panel = Panel { qualities: scores.qualities, tasters: [], dishes: [] }
  var taster_ids = Map<Text, Size>(), dish_ids = Map<Text, Size>()
  for row in scores.rows {
    taster_name = row.names[0]
    taster = taster_ids.get_or_insert(unicode.name_key(taster_name), panel.tasters.size)
    if taster == panel.tasters.size { panel.tasters.push(taster_name) }

    dish_name = row.names[1]
    dish = dish_ids.get_or_insert(unicode.name_key(dish_name), panel.dishes.size)
    if dish == panel.dishes.size { panel.dishes.push(Dish.new(dish_name, panel.qualities.size)) }

    panel.dishes[dish].record(taster, row.scores)
  }

  panel
}

test "a second tasting is averaged with the first, and the taster counts once" {
  var dish = Dish.new("Soup", 2)
  dish.record(3, [some(4), none])
  dish.record(3, [some(7), none])
  expect dish.cells[0].size == 1 and dish.cells[0].get(3)?.score() == 5.5
  expect dish.cells[1].is_empty()
}

test "a name is the same name however it's typed" {
  text = "taster,dish,salt\nZoë,Pea soup,1\nBo,Tart,2\n ZOË ,pea  soup,3\n"
  panel = read(text, Scale { low: 0, high: 10 })
  expect panel.tasters == ["Zoë", "Bo"]
  expect panel.dishes.map(dish => dish.name) == ["Pea soup", "Tart"]
  expect panel.dishes[0].cells[0].size == 1
}
