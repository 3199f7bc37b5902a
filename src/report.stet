// Writes the analysis as plain text.
import math
import printf
import unicode
import ./analysis { Analysis, Profile }
import ./change { Change }
import ./comparison { Comparison }
import ./panel { Cell, Dish, Panel, compares_tasters }
import ./scale { Points, to_points }
import ./shortlist { Pick }
import ./spoke { Spoke }
import ./wording

pub fn text(panel: Panel, analysis: Analysis, comparisons: [Comparison]) -> Text {
  qualities = analysis.order.map(quality => panel.qualities[quality])
  var out = "Scale: {analysis.scale.low} to {analysis.scale.high}\n"
  out.add(line("Spokes: {qualities.join(", ")}"))
  groups = analysis.groups()
  if groups.size > 1 { out.add(line(wording.groups_warning)) }

  for position, dishes in groups {
    out.add("\n== {wording.group_name(position)} ==\n")
    out.add(taster_table(panel, analysis, dishes))
    for dish in dishes {
      out.add(dish_section(panel, analysis.order, panel.dishes[dish], analysis.profiles[dish]))
    }
  }

  if not comparisons.is_empty() { out.add("\n== Trials ==\n") }
  for compared in comparisons { out.add(trial_section(panel, qualities, compared)) }
  out
}

// Lists whoever scored these dishes. It's empty if nobody did.
fn taster_table(panel: Panel, analysis: Analysis, dishes: [Size]) -> Text {
  var tasted = Map<Size, Int>(), shared = Map<Size, Int>()
  for dish in dishes {
    cells = panel.dishes[dish].cells
    for taster in tasters_in(cells) { tasted.increment(taster) }
    compared = cells.filter(cell => compares_tasters(cell, analysis.scale))
    for taster in tasters_in(compared) { shared.increment(taster) }
  }

  if tasted.is_empty() { return "" }
  var rows: List<List<Text>> = [["Taster", "Dishes", "Shared", "Bias"]]
  for taster in tasted.keys().sorted() {
    bias = analysis.biases[taster].map(points => wording.signed(points)) else "unknown"
    rows.push([panel.tasters[taster], "{tasted[taster]}", "{shared.get(taster) else 0}", bias])
  }

  "\n{unicode.format_table(rows, [:left, :right, :right, :right])}"
}

fn tasters_in(cells: [Cell]) -> Set<Size> { Set.of(cells.flat_map(cell => cell.keys())) }

fn dish_section(panel: Panel, order: [Size], dish: Dish, profile: Profile) -> Text {
  var rows: List<List<Text>> = [
    ["Quality", "Tasters", "Raw", "Adjusted", "Target", "Gap", "Disagreement"],
  ]
  for at, quality in order {
    rows.push(spoke_row(panel.qualities[quality], dish.cells[quality], profile.spokes[at]))
  }

  var out = "\n{line(dish.trial.name())}{line(wording.standing(profile))}"
  out.add(unicode.format_table(rows, [:left, :right, :right, :right, :right, :right, :right]))

  // A repeat may be a row with the wrong name on it, so it's pointed out.
  repeaters =
    Set.of(dish.cells.flat_map(cell => cell.keys().filter(taster => cell[taster].tastings > 1)))
  if not repeaters.is_empty() {
    names = repeaters.map(taster => panel.tasters[taster]).join(", ")
    out.add(line("Repeated scores were averaged for: {names}"))
  }

  out
}

fn spoke_row(quality: Str, cell: Cell, spoke: Spoke) -> List<Text> {
  claim result[1] == "{spoke.reading.tasters}"
  claim result[3] == if spoke.reading.average is some(average) { "{average}" } else { "-" }
  claim if spoke.mark() is some(mark) {
    result.get(7) == "{mark.symbol} {mark.word}"
  } else {
    result.size == 7
  }

  var row: List<Text> = [
    quality,
    "{spoke.reading.tasters}",
    or_dash(raw_average(cell)),
    or_dash(spoke.reading.average),
    or_dash(spoke.target),
    spoke.difference().map(points => wording.signed(points)) else "-",
    or_dash(spoke.reading.disagreement),
  ]
  if spoke.mark() is some(mark) { row.push("{mark.symbol} {mark.word}") }
  row
}

fn trial_section(panel: Panel, qualities: [Text], compared: Comparison) -> Text {
  heading = "\n{line(wording.pair_name(panel, compared.pair))}"
  finding = compared.finding else return "{heading}Not compared: they're in different groups\n"

  var rows: List<List<Text>> = [
    ["Quality", "Control", "n", "Trial", "n", "Target", "Change", "Margin"],
  ]
  for at, change in finding.changes { rows.push(change_row(qualities[at], change)) }
  numbers =
    unicode.format_table(rows, [:left, :right, :right, :right, :right, :right, :right, :right])
  "{heading}{line(wording.verdict(finding, qualities))}{numbers}"
}

fn change_row(quality: Str, change: Change) -> List<Text> {
  claim result[2] == "{change.control.reading.tasters}"
    and result[4] == "{change.trial.reading.tasters}"
  claim if change.is_unlinked { result[6] == "-" and result[7] == "-" }
  claim result.size == if change.direction() is none { 8 } else { 9 }

  var row: List<Text> = [
    quality,
    or_dash(change.control.reading.average),
    "{change.control.reading.tasters}",
    or_dash(change.trial.reading.average),
    "{change.trial.reading.tasters}",
    or_dash(change.control.target),
    change.amount().map(points => wording.signed(points)) else "-",
    or_dash(change.margin()),
  ]
  if wording.change_mark(change) is some(mark) { row.push(mark) }
  row
}

// `lists` has one for each group. They only need headings if several have a dish.
pub fn shortlist_section(panel: Panel, lists: [List<Pick>]) -> Text {
  var out = "\n== Shortlist ==\n"
  table_count = lists.count(picks => not picks.is_empty())
  if table_count == 0 { out.add("\nNo dish has a mean gap.\n") }
  if table_count > 1 { out.add("\n{line(wording.groups_warning)}") }

  for position, picks in lists {
    if picks.is_empty() { continue }
    out.add("\n")
    if table_count > 1 { out.add(line(wording.group_name(position))) }
    out.add(unicode.format_table(shortlist_rows(panel, picks), [:left, :right]))
  }

  out
}

fn shortlist_rows(panel: Panel, picks: [Pick]) -> List<List<Text>> {
  claim result.size == picks.size + 1
  claim every at, pick in picks {
    result[at + 1][0] == panel.dishes[pick.dish].trial.name() and result[at + 1][1] == "{pick.gap}"
  }

  var rows: List<List<Text>> = [["Dish", "Mean gap"]]
  for pick in picks {
    rows.push([panel.dishes[pick.dish].trial.name(), "{pick.gap}"])
  }

  rows
}

fn raw_average(cell: Cell) -> Points? {
  if cell.is_empty() { return none }
  to_points(math.sum_of(cell.values(), opinion => opinion.score()) / F64(cell.size))
}

fn or_dash(value: Points?) -> Text { value.map(points => "{points}") else "-" }

// Names come from a file, so they may hold a terminal's control characters.
fn line(words: Str) -> Text { "{printf.replace_control_chars(words)}\n" }
