import ./samples {
  Few, Tastings, analysis_of, panel_from, ten, trials_of, with_no_heat, without_absent,
}

// Ann and Bo agree exactly, so every margin is 0. Each recipe aims for 5 and 5.
fn verdict_on(control: Str, trial: Str, aims: Str = "5,5") -> Verdict? {
  rows = ["Ann", "Bo"].flat_map(taster => ["{taster},A,1,{control}", "{taster},A,2,{trial}"])
  panel = trials_of(rows.map(row => row[..]))
  results = analysis_of(panel, "dish,salt,heat\nA,{aims}")
  compare_all(panel, results, none)[0].finding?.verdict
}

test "each verdict" {
  expect verdict_on("3,3", "4,3") == :better and verdict_on("4,3", "3,3") == :worse
  expect verdict_on("3,3", "5,2") == :mixed and verdict_on("3,3", "7,3") == :unclear
  expect verdict_on("3,3", "5,") == :too_few_scores and verdict_on("3,3", "5,", "5,") == :better
  expect verdict_on("3,3", "5,", ",") == :no_target
}

test "a gain isn't enough unless the mean gap that's shown is smaller" {
  // 2.005 is shown as 2.00.
  expect verdict_on("2.99,3", "3,3") == :mixed and verdict_on("3,3", "2.99,3") == :mixed
}

table reversed(verdict: Verdict) -> Verdict {
  :better         => :worse
  :worse          => :better
  :no_target      => :no_target
  :too_few_scores => :too_few_scores
  :mixed          => :mixed
  :unclear        => :unclear
}

// Takes the drawn dishes for trials of one recipe.
fn as_trials(tastings: [samples.Tasting]) -> Panel {
  var panel = panel_from(tastings)
  for edit dish in panel.dishes {
    dish.trial = trials.Trial { recipe: "A", label: dish.trial.name() }
  }

  panel
}

fn findings(panel: Panel, aims: Str) -> Map<(Size, Size), Finding?> {
  results = analysis_of(panel, "dish,salt,heat\nA,{aims}")
  all = panel.trials().flat_map(control => compare_all(panel, results, control.label))
  Map.of(all, found => ((found.pair.control, found.pair.trial), found.finding))
}

test "swapping a trial and its control only reverses the changes, the marks and the verdict" (
  tastings: Tastings,
) {
  found = findings(as_trials(tastings), each("5,3", "5,", ","))
  for (control, trial), finding in found {
    swapped = found[(trial, control)]
    expect swapped?.verdict == finding.map(own => reversed(own.verdict))
    (some(there), some(back)) = (finding, swapped) else continue
    for at, one in there.changes {
      other = back.changes[at]
      expect other.amount() == one.amount().map(amount => -amount)
        and other.margin() == one.margin()
      expect (one.direction(), other.direction()) is (none, none)
        | (some(:more), some(:less))
        | (some(:less), some(:more))
      expect (one.progress(), other.progress()) is (none, none)
        | (some(:closer), some(:further))
        | (some(:further), some(:closer))
    }
  }
}

test "two scored spokes have a change just when their tasters are linked, or one is absent" (
  tastings: Tastings,
  mild: List<Few>,
) {
  // One taster scores every dish's salt, which puts them in one group whoever scored their heat.
  rows = with_no_heat(tastings, mild).flat_map(row => [
    samples.Tasting { ..row, salt: none },
    samples.Tasting { taster: 0, dish: row.dish, salt: 5, heat: none },
  ])

  panel = as_trials(rows)
  present = panel_from(without_absent(rows))
  circles = links.find_circles(present, ten)
  for (control, trial), finding in findings(panel, "5,") {
    heat = finding?.changes[1] else panic("they're in one group")
    tasters = present.dishes[control].cells[1].keys() + present.dishes[trial].cells[1].keys()
    is_scored = [control, trial].all(dish => not panel.dishes[dish].cells[1].is_empty())
    is_linked = Set.of(tasters.map(taster => circles[taster])).size <= 1
    expect (heat.amount() is not none) == (is_scored and is_linked)
  }
}
