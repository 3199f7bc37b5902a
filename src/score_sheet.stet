// Reads the file of scores into a panel.
part lemmas/score_sheet

import ./panel { Cell, Dish, Panel, has_least_totals }
import ./scale { Points, Scale }
import ./sheet { Row }
import ./spelling { key_of }
import ./trials { Lineup, Mention, Trial }

// The columns that hold names. Each case is a heading, and a row's names come in this order.
type NameColumn = taster | dish

pub const name_columns: [Str] = NameColumn.all.map(column => column.name)

// A row of scores, with its taster and its dish known by their positions.
data Tasting { taster: Size, dish: Size, scores: List<Points?> }

// The score that this tasting gave to that quality of that dish, if any.
spec fn Tasting.score_for(self, dish: Size, quality: Size) -> Points? {
  if @dish == dish { @scores.get(quality) else none } else { none }
}

spec fn count_by(taster: Size, tastings: [Tasting], dish: Size, quality: Size) -> Int {
  tastings.count(row => row.taster == taster and row.score_for(dish, quality) is not none)
}

// In hundredths.
spec fn total_by(taster: Size, tastings: [Tasting], dish: Size, quality: Size) -> Int {
  tastings.sum(row => {
    if row.taster == taster and row.score_for(dish, quality) is some(points) {
      points.units
    } else {
      0
    }
  })
}

// Whether the cell has just those who gave it a score, each with the number and the sum of theirs.
spec fn is_tally(cell: Cell, tastings: [Tasting], dish: Size, quality: Size) -> Bool {
  every taster: Size {
    count = count_by(taster, tastings, dish, quality)
    total = total_by(taster, tastings, dish, quality)
    if cell.get(taster) is some(opinion) {
      count > 0 and opinion.tastings == count and opinion.total.units == total
    } else {
      count == 0 and total == 0
    }
  }
}

// Whether this quality of the dish has a score, and every one, repeats included, is the lowest.
spec fn has_only_lowest(tastings: [Tasting], dish: Size, quality: Size, scale: Scale) -> Bool {
  tastings.any(row => row.score_for(dish, quality) is not none) and every row in tastings {
    if row.score_for(dish, quality) is some(points) { points.units == 100 * scale.low }
  }
}

fn tally(trials: [Trial], quality_count: Size, tastings: [Tasting]) -> List<Dish> {
  claim result.size == trials.size
  claim every at, dish in result {
    dish.trial == trials[at]
      and dish.cells.size == quality_count
      and every quality, cell in dish.cells { is_tally(cell, tastings, at, quality) }
  }

  var dishes = trials.map(trial => Dish.new(trial, quality_count))
  for done, tasting in tastings {
    invariant dishes.size == trials.size
    invariant every at, dish in dishes {
      dish.trial == trials[at]
        and dish.cells.size == quality_count
        and every quality, cell in dish.cells { is_tally(cell, tastings[..done], at, quality) }
    }

    dishes[tasting.dish].record(tasting.taster, tasting.scores)
  }

  dishes
}

// The different names in a column, as they were first typed, and each row's position among them.
data Roster { names: List<Text>, positions: List<Size> }

spec fn is_same_name(a: Str, b: Str) -> Bool { key_of(a) == key_of(b) }

// Whether `name` is the one at this position, and no other.
spec fn is_listed_at(name: Str, position: Size, names: [Text]) -> Bool {
  position < names.size
    and every at, listed in names { is_same_name(name, listed) == (at == position) }
}

fn Roster.of(rows: [Row], column: NameColumn) -> Roster {
  claim result.positions.size == rows.size
  claim every at, row in rows {
    is_listed_at(row.names[Int(column)], result.positions[at], result.names)
  }

  var roster = Roster { names: [], positions: [] }, by_key = Map<Text, Size>()
  for row in rows {
    invariant every at, listed in roster.names { by_key.get(key_of(listed)) == at }
    invariant every key, at in by_key { at < roster.names.size and key_of(roster.names[at]) == key }

    invariant every at, position in roster.positions {
      Int(column) < rows[at].names.size
        and by_key.get(key_of(rows[at].names[Int(column)])) == position
    }

    name = row.names[Int(column)]
    position = by_key.get_or_insert(key_of(name), roster.names.size)
    if position == roster.names.size { roster.names.push(name) }
    roster.positions.push(position)
  }

  roster
}

// Whether the row names the trial at this position, and no other.
spec fn is_trial_at(row: Row, position: Size, trials: [Trial]) -> Bool {
  position < trials.size and row.names is [_, dish] and every at, trial in trials {
    (is_same_name(dish, trial.recipe) and is_same_name(row.label, trial.label)) == (at == position)
  }
}

fn list_trials(rows: [Row]) -> Lineup {
  proved require every row in rows { row.names.size == name_columns.size }
  claim if succeeds {
    result.positions.size == rows.size
      and every at, row in rows { is_trial_at(row, result.positions[at], result.trials) }
  } else {
    rows.any(row => not row.label.is_empty())
  }

  recipes = Roster.of(rows, :dish)
  Lineup.of(List.filled_by(rows.size, at => Mention {
    trial: Trial { recipe: recipes.names[recipes.positions[at]], label: rows[at].label },
    line: rows[at].line,
  }))
}

// Whether these are the rows, one for one, with each name turned into its position in the panel.
spec fn are_rows(tastings: [Tasting], rows: [Row], panel: Panel) -> Bool {
  tastings.size == rows.size and every at, row in rows {
    row.names is [taster, _]
      and tastings[at].scores == row.scores
      and is_listed_at(taster, tastings[at].taster, panel.tasters)
      and is_trial_at(row, tastings[at].dish, panel.trials())
  }
}

// Whether each cell adds up these tastings, and is absent just when all of its scores are the
// lowest.
spec fn is_made_of(panel: Panel, tastings: [Tasting], scale: Scale) -> Bool {
  every at, dish in panel.dishes {
    dish.cells.size == panel.qualities.size and every quality, cell in dish.cells {
      is_tally(cell, tastings, at, quality)
        and has_least_totals(cell, scale) == has_only_lowest(tastings, at, quality, scale)
    }
  }
}

// Reads a sheet with a row for each tasting. Names that have the same key are the same name.
pub fn read(text: Str, scale: Scale, trial_column: Text? = none) -> Panel {
  claim if sheet.read(text, ["taster", "dish"], scale, trial_column) returns given {
    if succeeds {
      result.qualities == given.qualities and any rows: List<Tasting> {
        are_rows(rows, given.rows, result) and is_made_of(result, rows, scale)
      }
    } else {
      given.rows.any(row => not row.label.is_empty())
    }
  } else {
    fails
  }

  scores = sheet.read(text, name_columns, scale, trial_column)
  tasters = Roster.of(scores.rows, :taster)
  lineup = list_trials(scores.rows)
  tastings = List.filled_by(scores.rows.size, at => Tasting {
    taster: tasters.positions[at],
    dish: lineup.positions[at],
    scores: scores.rows[at].scores,
  })

  panel = Panel {
    qualities: scores.qualities,
    tasters: tasters.names,
    dishes: tally(lineup.trials, scores.qualities.size, tastings),
  }

  prove every at, dish in panel.dishes {
    every quality, cell in dish.cells {
      has_least_totals(cell, scale) == has_only_lowest(tastings, at, quality, scale)
    }
  } by {
    totals_show_absence(cell, tastings, at, quality, scale)
  }

  panel
}

test "a name is the same name however it's typed" {
  text = "taster,dish,salt\nZoë,Pea soup,1\nBo,Tart,2\n ZOË ,pea  soup,3\n"
  panel = read(text, Scale { low: 0, high: 10 })
  expect panel.tasters == ["Zoë", "Bo"]
  expect panel.dishes.map(dish => dish.trial.name()) == ["Pea soup", "Tart"]
  expect panel.dishes[0].cells[0].size == 1
}
