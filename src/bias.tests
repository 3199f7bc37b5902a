import ./samples { Tastings, expected_baseline, panel_from, panel_of, ten, without_absent }

fn biases_of(panel: Panel) -> List<F64> { estimate(panel, Tasters.of(panel, ten), ten) }

fn rounded_biases(rows: [Str]) -> List<F64> {
  biases_of(panel_of(rows)).map(bias => bias.round_to(6))
}

test "bias comes from the shared dishes, and not from a taster's own average" {
  // Ann's scores are the higher ones, but only because she had the salty dish.
  expect rounded_biases(["Ann,A,10,", "Ann,B,2,", "Bo,B,4,", "Bo,C,1,"]) == [-1.0, 1.0]
}

test "bias is passed along a chain" {
  expect rounded_biases(["Ann,A,3,", "Bo,A,4,", "Bo,B,,1", "Cy,B,,3"])
    == [-1.333333, -0.333333, 1.666667]
}

test "each circle is corrected by itself, and a lone taster isn't corrected" {
  expect rounded_biases(["Ann,A,1,", "Bo,A,2,", "Cy,B,5,", "Di,B,9,", "Ed,C,10,10"])
    == [-0.5, 0.5, -2.0, 2.0, 0.0]
}

test "a guest's bias takes up their score, and leaves the others' alone" {
  expect rounded_biases(["Ann,A,6,4", "Bo,A,7,6", "Cy,A,,2"]) == [-0.75, 0.75, -3.0]
}

test "two visitors are left out of the average by three others, but not by two" {
  rows: List<Str> = ["Ann,A,2,2", "Bo,A,2,2", "Cy,A,6,6", "Di,A,6,6", "Ann,B,1,", "Bo,B,1,"]
  expect rounded_biases(rows) == [-2.0, -2.0, 2.0, 2.0]
  expect rounded_biases(rows + ["Ed,A,2,2", "Ed,B,1,"]) == [0.0, 0.0, 4.0, 4.0, 0.0]
}

test "a blank doesn't make a taster look harsh" {
  expect rounded_biases(["Ann,A,8,8", "Bo,A,8,"]) == [0.0, 0.0]
}

// A chain is the shape that takes the most steps.
test "finds the biases along a chain of 300 tasters" {
  var rows = List<Text>()
  for dish in 0..299 {
    for taster in dish..=dish + 1 { rows.push("{taster},{dish},{dish % 7 + taster % 3},") }
  }

  for taster, bias in biases_of(panel_of(rows.map(row => row[..]))) {
    expect bias.is_near(F64(taster % 3 - 1), 1e-8)
  }
}

// These two conditions have only one solution, which is the least-squares fit.
test "no corrected taster is above or below the others, and each circle's baseline averages 0" (
  tastings: Tastings,
) {
  panel = panel_from(tastings)
  tasters = Tasters.of(panel, ten)
  biases = estimate(panel, tasters, ten)
  cells = panel_from(without_absent(tastings)).dishes.flat_map(dish => dish.cells)
  circles = tasters.circles
  for taster, circle in circles {
    var above_others = 0.0, circle_total = 0.0
    for cell in cells {
      own = cell.get(taster) else continue
      for other, opinion in cell {
        above_others += (own.score() - biases[taster] - (opinion.score() - biases[other]))
          / F64(cell.size)
      }
    }

    members = List<Size>.filled_by(circles.size, at => at).filter(at => circles[at] == circle)
    for other in expected_baseline(members, tasters) { circle_total += biases[other] }
    expect above_others.abs() < 1e-8 and circle_total.abs() < 1e-8
  }
}

test "the check takes the fit, and nothing else" {
  panel = panel_of(["Ann,A,3,0", "Bo,A,5,0", "Cy,B,9,"])
  tasters = Tasters.of(panel, ten)
  expect is_fair([-1.0, 1.0, 0.0], panel, tasters, ten)

  wrong: List<List<F64>> = [
    [0.0, 0.0, 0.0],       // Nobody is corrected.
    [-0.998, 0.998, 0.0],  // The solver stopped early.
    [-0.5, 0.5, 0.0],      // The absent heat was counted.
    [0.0, 2.0, 0.0],       // The circle doesn't average 0.
    [-1.0, 1.0, 0.01],     // A lone taster is corrected.
    [-1.0, 1.0, F64.nan()],
    [-1.0, 1.0],
  ]
  for biases in wrong { expect not is_fair(biases, panel, tasters, ten) }
}

test "the check refuses biases that only average 0 with a guest's" {
  panel = panel_of(["Ann,A,6,4", "Bo,A,7,6", "Cy,A,,2"])
  tasters = Tasters.of(panel, ten)
  expect is_fair([-0.75, 0.75, -3.0], panel, tasters, ten)
  expect not is_fair([0.25, 1.75, -2.0], panel, tasters, ten)
}

test "the check refuses biases that only average 0 with a visitor's" {
  panel = panel_of(["Ann,A,5,5", "Ann,B,3,3", "Cy,A,9,9"])
  tasters = Tasters.of(panel, ten)
  expect is_fair([0.0, 4.0], panel, tasters, ten)
  expect not is_fair([-2.0, 2.0], panel, tasters, ten)
}

// A failed check would end the program, so it has to allow for rounding on any scale.
test "the fit passes its check, however wide or far from 0 the scale is" (tastings: Tastings) {
  (low, high) =
    each((0, 1), (-1, 0), (-2_147_483_648, 2_147_483_647), (2_147_483_646, 2_147_483_647))
  scale = Scale { low: i32(low), high: i32(high) }
  rows = tastings.map(row => {
    cells = row.scores().map(score => {
      score.map(n => (F64(low) + F64(high - low) * F64(n * n) / 100.0).to_fixed(2)) else ""
    })

    "{row.taster},{row.dish},{cells.join(",")}"
  })

  panel = panel_of(rows.map(row => row[..]), scale)
  tasters = Tasters.of(panel, scale)
  expect is_fair(estimate(panel, tasters, scale), panel, tasters, scale)
}
