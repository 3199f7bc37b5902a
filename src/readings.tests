import ./bias
import ./panel { Opinion }
import ./samples { Few, Score, Tasting, Tastings, expected_baseline, panel_from, panel_of, ten }
import ./trials { Trial }

fn readings_of(panel: Panel, scale: Scale = ten) -> List<List<Reading>> {
  tasters = Tasters.of(panel, scale)
  biases = bias.estimate(panel, tasters, scale)
  calibration = Calibration.new(panel, tasters, biases, scale)
  panel.dishes.map(dish => calibration.read(dish))
}

fn salt_of(rows: [Str]) -> List<Reading> { readings_of(panel_of(rows)).map(dish => dish[0]) }

test "equal dishes come out equal, though one had the harsh taster and one the generous" {
  salt = salt_of(["Ann,A,4,", "Bo,A,8,", "Ann,B,3,", "Bo,C,7,"])
  expect salt.map(reading => reading.average) == [some(6), some(5), some(5)]
}

test "a blank leaves the average and the count alone, and a zero doesn't" {
  expect readings_of(panel_of(["Ann,A,8,", "Bo,A,,"]))[0] == [
    Reading { tasters: 1, average: 8, disagreement: none },
    Reading { tasters: 0, average: none, disagreement: none },
  ]
  expect salt_of(["Ann,A,8,", "Bo,A,0,"])
    == [Reading { tasters: 2, average: 4, disagreement: none }]
}

test "an average stays on the scale" {
  salt = salt_of(["Ann,A,4,", "Bo,A,8,", "Ann,B,10,", "Bo,C,0,", "Bo,D,1,"])
  expect salt.map(reading => reading.average) == [some(6), some(10), some(0), some(0)]
}

test "one score above the lowest, even a repeat, means that the quality is corrected" {
  // Bo scores both dishes, and so isn't a visitor.
  shared: List<Str> = ["Ann,A,4,", "Bo,A,8,", "Bo,B,,5"]
  expect salt_of(shared + ["Ann,B,0,", "Ann,B,0,"])[1].average == 0
  expect salt_of(shared + ["Ann,B,0,", "Ann,B,0.01,", "Ann,B,0,"])[1].average == 2
}

test "being harsh isn't disagreeing" {
  salt = salt_of(["Ann,A,4,", "Bo,A,8,", "Ann,B,1,", "Bo,B,5,"])
  expect salt.all(reading => reading.disagreement == 0)
}

test "a split panel shows its own disagreement, and a lucky agreement shows the usual one" {
  // Neither is biased. A two-way analysis of variance leaves a mean square of 16 / 2, and the first
  // dish's variance of 8 becomes 12, since the fit used one of three degrees of freedom.
  salt = salt_of(["Ann,A,3,", "Bo,A,7,", "Ann,B,7,", "Bo,B,3,", "Ann,C,5,", "Bo,C,5,"])
  expect salt.map(reading => reading.disagreement) == [some(3.46), some(3.46), some(2.83)]
}

test "unlinked tasters change nothing" (tastings: Tastings) {
  panel = panel_from(tastings)
  var larger = copy panel
  larger.tasters.extend(["Ann", "Bo"])
  var dish = Dish.new(Trial { recipe: "Other" }, 2)
  dish.record(panel.tasters.size, [some(0), some(10)])
  dish.record(panel.tasters.size + 1, [some(10), some(1)])
  larger.dishes.push(dish)
  expect readings_of(larger)[..panel.dishes.size] == readings_of(panel)
}

// A mean of eight whole scores is often halfway between two hundredths.
test "if everyone tasted everything, an average is the plain mean, with a half rounded to even" (
  dishes: [[Few; 8]; 3],
) {
  var rows = List<Text>()
  for dish, scores in dishes {
    for taster, score in scores { rows.push("{taster},{dish},{score + 1},") }
  }

  for dish, reading in salt_of(rows.map(row => row[..])) {
    expect reading.average == Points(dishes[dish].sum(score => score + 1)).div(8, :half_even)
  }
}

test "a taster who turns generous lifts their circle's averages alike, if they're in its baseline" (
  tastings: Tastings,
) {
  panel = panel_from(tastings)
  wide = Scale { low: -100, high: 100 }
  tasters = Tasters.of(panel, wide)
  circles = tasters.circles
  linked = List<Size>.filled_by(circles.size, at => at).filter(at => circles[at] == circles[0])
  baseline = expected_baseline(linked, tasters)
  var kinder = copy panel
  for edit dish in kinder.dishes {
    for edit cell in dish.cells {
      if edit cell.get(0) is some(opinion) {
        opinion.total += Points(baseline.size * opinion.tastings)
      }
    }
  }

  before = readings_of(panel, wide)
  after = readings_of(kinder, wide)
  for at, dish in panel.dishes {
    for quality, cell in dish.cells {
      is_lifted = baseline.has(0) and cell.any((taster, _) => linked.has(taster))
      lift: Points = if is_lifted { 1 } else { 0 }
      expect after[at][quality].average == before[at][quality].average.map(was => was + lift)
      expect after[at][quality].disagreement == before[at][quality].disagreement
    }
  }
}

test "each count is the number of different tasters who wrote a score there" (tastings: Tastings) {
  panel = panel_from(tastings)
  for at, readings in readings_of(panel) {
    for quality, reading in readings {
      scored = tastings.filter(tasting => {
        "{tasting.dish}" == panel.dishes[at].trial.name() and tasting.scores()[quality] is not none
      })

      expect reading.tasters == Set.of(scored.map(tasting => tasting.taster)).size
    }
  }
}

test "heat scores of 2 and 9 don't agree, just because the 9 is all that its taster gave" {
  // Cy's bias is whatever makes that 9 match Ana's 2, so nothing is left to measure for heat.
  laksa = readings_of(panel_of(["Ana,A,4,", "Ben,A,6,", "Ana,B,6,2", "Ben,B,5,", "Cy,B,,9"]))[1]
  expect laksa[0].disagreement == 1.5
  expect laksa[1] == Reading { tasters: 2, average: 2.25, disagreement: none }
}

// Whether the correction leaves any difference between the cell's tasters, if all of the panel's
// scores are the same but for one in that cell.
fn can_show_dissent(panel: Panel, dish: Size, quality: Size, scale: Scale) -> Bool {
  var agreed = copy panel
  for edit other in agreed.dishes {
    for edit cell in other.cells {
      for taster in cell.keys() { cell[taster] = Opinion { total: 0, tastings: 1 } }
    }
  }

  panel.dishes[dish].cells[quality].keys().any(dissenter => {
    var split = copy agreed
    split.dishes[dish].cells[quality][dissenter].total = 10
    biases = bias.estimate(split, Tasters.of(split, scale), scale)
    scores = corrected_scores(split.dishes[dish].cells[quality], biases)
    scores.any(score => not score.is_near(scores[0], 1e-6))
  })
}

test "a disagreement is known just when some score for that quality could have shown dissent" (
  tastings: Tastings,
) {
  panel = panel_from(tastings)
  wide = Scale { low: -100, high: 100 }
  tasters = Tasters.of(panel, wide)
  readings = readings_of(panel, wide)
  for quality in 0..panel.qualities.size {
    var measured = Set<Size>()
    for at, dish in panel.dishes {
      if can_show_dissent(panel, at, quality, wide) {
        measured.add(tasters.circle_of(dish.cells[quality]))
      }
    }

    for at, dish in panel.dishes {
      cell = dish.cells[quality]
      regulars = cell.count((taster, _) => not tasters.is_guest[taster])
      expect (readings[at][quality].disagreement is not none)
        == (regulars >= 2 and measured.has(tasters.circle_of(cell)))
    }
  }
}

test "a new taster's single score changes no disagreement, unless its quality was absent" (
  tastings: Tastings,
  guests: List<(Few, Bool, Score)>,
) {
  var panel = panel_from(tastings)
  for number, (choice, is_salt, score) in guests {
    dish = choice % panel.dishes.size
    quality = if is_salt { 0 } else { 1 }
    was_absent = is_absent(panel.dishes[dish].cells[quality], ten)
    before = disagreements_of(panel)
    panel.dishes[dish].cells[quality][panel.tasters.size] = Opinion {
      total: Points(score),
      tastings: 1,
    }

    panel.tasters.push("Guest {number}")
    expect was_absent or disagreements_of(panel) == before
  }
}

test "a new taster's single score moves no average, if they join someone who isn't a guest" (
  tastings: Tastings,
  choice: Few,
  score: Score,
) {
  panel = panel_from(tastings)
  dish = choice % panel.dishes.size
  cell = panel.dishes[dish].cells[0]
  is_guest = Tasters.of(panel, ten).is_guest
  if is_absent(cell, ten) or cell.all((taster, _) => is_guest[taster]) { return }
  var larger = copy panel
  larger.dishes[dish].record(panel.tasters.size, [some(Points(score)), none])
  larger.tasters.push("Guest")
  expect averages_of(larger) == averages_of(panel)
}

test "a guest's score still keeps a quality from being absent, so the others' zeros are compared" {
  // Ann and Bo differ by 2 on salt and by 0 on heat.
  dish = readings_of(panel_of(["Ann,A,4,0", "Bo,A,6,0", "Cy,A,,5"]))[0]
  expect dish.map(reading => reading.disagreement) == [some(1), some(1)]
}

test "guests still agree that a quality is absent" {
  expect salt_of(["Ann,A,0,4", "Bo,A,0,6"]) == [Reading { tasters: 2, average: 0, disagreement: 0 }]
}

fn disagreements_of(panel: Panel) -> List<List<Spread?>> {
  readings_of(panel).map(dish => dish.map(reading => reading.disagreement))
}

fn averages_of(panel: Panel) -> List<List<Points?>> {
  readings_of(panel).map(dish => dish.map(reading => reading.average))
}

// One taster's salt and heat for each of three dishes.
type Card = [[Score; 2]; 3]
type Cards = List<Card> where 1 <= it.size <= 4

test "if everyone else scored everything, a visitor moves no dish that they didn't taste" (
  cards: Cards,
  is_lacking: [[Bool; 2]; 3],
  visits: List<(Score?, Score?)>,
) {
  var rows = List<Tasting>()
  for taster, card in cards {
    for dish, scores in card {
      salt: Score = if is_lacking[dish][0] { 0 } else { scores[0] }
      heat: Score = if is_lacking[dish][1] { 0 } else { scores[1] }
      rows.push(Tasting { taster, dish, salt, heat })
    }
  }

  before = averages_of(panel_from(rows))
  for (salt, heat) in visits { rows.push(Tasting { taster: 4, dish: 0, salt, heat }) }
  expect averages_of(panel_from(rows))[1..] == before[1..]

  // Agreeing that another dish has no heat leaves them a visitor.
  if is_lacking[1][1] {
    rows.push(Tasting { taster: 4, dish: 1, salt: none, heat: 0 })
  }

  expect averages_of(panel_from(rows))[1..] == before[1..]
}
