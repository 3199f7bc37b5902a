// Panels for tests, and their analyses.
import ./analysis { Analysis }
import ./panel { Panel }
import ./scale { Scale }
import ./score_sheet
import ./targets
import ./tasters { Tasters }

pub const ten = Scale { low: 0, high: 10 }

// Each row is a taster, a dish, and scores for salt and heat.
pub fn panel_of(rows: [Str], scale: Scale = ten) -> Panel {
  score_sheet.read("taster,dish,salt,heat\n{rows.join("\n")}", scale)
}

// Each row is a taster, a dish, a label, and scores for salt and heat.
pub fn trials_of(rows: [Str]) -> Panel {
  score_sheet.read("taster,dish,trial,salt,heat\n{rows.join("\n")}", ten, "trial")
}

// `aims` is the file of targets. Without one, every dish aims for 5 in salt.
pub fn analysis_of(panel: Panel, aims: Str = "dish,salt\n*,5", scale: Scale = ten) -> Analysis {
  analysis.analyze(panel, targets.read(aims, panel, scale), scale)
}

// Generated tastings have few tasters and dishes, so that they often overlap.
pub type Few = Int where 0 <= it <= 4
pub type Score = Int where 0 <= it <= 10
pub data Tasting { taster: Few, dish: Few, salt: Score?, heat: Score? }
pub type Tastings = List<Tasting> where it.size > 0

pub fn Tasting.scores(self) -> List<Int?> { [@salt.map(n => Int(n)), @heat.map(n => Int(n))] }

// Whether the rows have a score for this quality of the dish, and none but 0.
pub fn has_only_zeros(tastings: [Tasting], dish: Str, quality: Size) -> Bool {
  rows = tastings.filter(row => "{row.dish}" == dish)
  rows.filter_map(row => row.scores()[quality]).max() == 0
}

// Blanks the scores of each quality that's absent from its dish.
pub fn without_absent(tastings: [Tasting]) -> List<Tasting> {
  tastings.map(row => Tasting {
    ..row,
    salt: if has_only_zeros(tastings, "{row.dish}", 0) { none } else { row.salt },
    heat: if has_only_zeros(tastings, "{row.dish}", 1) { none } else { row.heat },
  })
}

// Gives some of the dishes 0 wherever they have a score for heat, which chance seldom does.
pub fn with_no_heat(tastings: [Tasting], dishes: [Few]) -> List<Tasting> {
  tastings.map(row => {
    if dishes.has(row.dish) and row.heat is not none { Tasting { ..row, heat: 0 } } else { row }
  })
}

// Keeps the even tasters to salt and the odd ones to heat, since chance links nearly everyone.
pub fn with_specialists(tastings: [Tasting]) -> List<Tasting> {
  tastings.map(row => {
    if row.taster % 2 == 0 { Tasting { ..row, heat: none } } else { Tasting { ..row, salt: none } }
  })
}

pub fn ten_from(low: i8) -> Scale { Scale { low, high: i32(low) + 10 } }

// Tasters and dishes are named by their numbers, and scores are counted up from `low`.
pub fn panel_from(tastings: [Tasting], low: i8 = 0) -> Panel {
  rows = tastings.map(tasting => {
    cells = tasting.scores().map(score => score.map(n => "{n + low}") else "")
    "{tasting.taster},{tasting.dish},{cells.join(",")}"
  })

  panel_of(rows.map(row => row[..]), ten_from(low))
}

// Returns those of a circle's members who should be its baseline. It's a model of
// Tasters.baseline_of, so it mustn't call that.
pub fn expected_baseline(linked: [Size], tasters: Tasters) -> List<Size> {
  var kept = copy linked
  if kept.any(taster => not tasters.is_guest[taster]) {
    kept.retain(taster => not tasters.is_guest[taster])
  }

  visitors = kept.count(taster => tasters.is_visitor[taster])
  if kept.size > 1 and (visitors == 1 or 2 * visitors < kept.size) {
    kept.retain(taster => not tasters.is_visitor[taster])
  }

  kept
}
