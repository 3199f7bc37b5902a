import ./panel { is_absent }
import ./samples {
  Few, Tastings, analysis_of, has_only_zeros, panel_from, panel_of, ten, ten_from, with_no_heat,
  with_specialists, without_absent,
}
import ./score_sheet

test "the correction can change the winner" {
  // C has the raw score that's on target, but only because Bo is generous.
  analysis = analysis_of(panel_of(["Ann,A,7,", "Bo,A,9,", "Bo,C,5,", "Ann,B,4,"]))
  expect analysis.biases == [some(-1), some(1)]
  expect analysis.groups() == [[2, 1, 0]]
}

test "a perfect dish from other tasters is listed apart, and isn't ranked" {
  analysis = analysis_of(panel_of(["Ann,A,,1", "Bo,B,5,", "Ann,C,9,", "Ann,D,8,"]))
  expect analysis.groups() == [[3, 2, 0], [1]]
  expect analysis.profiles.map(profile => profile.rank?.place) == [none, none, some(2), some(1)]
  expect analysis.biases == [none, none]
}

test "a chain of shared tasters joins any two dishes that are listed together" (
  tastings: Tastings,
) {
  panel = panel_from(tastings)
  groups = analysis_of(panel).groups()
  expect groups.flat_map(group => group).sorted()
    == List<Size>.filled_by(panel.dishes.size, dish => dish)

  scored = tastings.filter(tasting => tasting.salt is not none or tasting.heat is not none)
  for group in groups {
    var reached = Set.of([panel.dishes[group[0]].trial.name()])
    for _ in panel.dishes {
      tasters = scored.filter(row => reached.has("{row.dish}")).map(row => row.taster)
      reached.extend(scored.filter(row => tasters.has(row.taster)).map(row => "{row.dish}"))
    }

    expect group.all(dish => reached.has(panel.dishes[dish].trial.name()))
  }
}

test "with whole tastings, dishes that share a taster are listed together" (tastings: Tastings) {
  whole =
    tastings.map(row => samples.Tasting { ..row, salt: row.salt else 0, heat: row.heat else 0 })
  panel = panel_from(whole)
  profiles = analysis_of(panel).profiles

  // A dish from which everything is absent doesn't link its tasters.
  is_plain =
    panel.dishes.map(dish => [0, 1].all(at => has_only_zeros(whole, dish.trial.name(), at)))
  for a, first in panel.dishes {
    for b, second in panel.dishes {
      if is_plain[a] or is_plain[b] { continue }
      if first.cells[0].any((taster, _) => second.cells[0].has(taster)) {
        expect profiles[a].entry.group == profiles[b].entry.group
      }
    }
  }
}

test "a tart with no heat isn't too hot, though its tasters are harsh" {
  scores = """
    taster,dish,salt,acid,heat
    Ana,Laksa,3,3,2
    Ben,Laksa,3,4,2
    Cy,Laksa,7,7,6
    Dev,Laksa,7,8,6
    Ana,Tart,3,3,0
    Ben,Tart,3,4,0
    """
  tasted = score_sheet.read(scores, ten)
  profiles = analysis_of(tasted, "dish,salt,acid,heat\nLaksa,5,5,4\nTart,5,5,0").profiles
  heat = profiles[1].spokes[2]
  expect heat.reading == Reading { tasters: 2, average: 0, disagreement: 0 }
  expect heat.mark() is none
  expect profiles.map(profile => profile.rank?.place) == [some(1), some(1)]
}

test "a quality is absent when all of its scores are the lowest, and then it stays there" (
  tastings: Tastings,
  mild: List<Few>,
  low: i8,
) {
  rows = with_no_heat(tastings, mild)
  panel = panel_from(rows, low)
  scale = ten_from(low)
  analysis = analysis_of(panel, "dish,salt,heat\n*,{low},{low}", scale)
  for at, dish in panel.dishes {
    for position, quality in analysis.order {
      expect is_absent(dish.cells[quality], scale)
        == has_only_zeros(rows, dish.trial.name(), quality)
      if not has_only_zeros(rows, dish.trial.name(), quality) { continue }
      spoke = analysis.profiles[at].spokes[position]
      expect spoke.reading.average == Points(Int(low)) and spoke.mark() is none
      expect spoke.reading.disagreement == if spoke.reading.tasters > 1 { some(0) } else { none }
    }
  }
}

test "a column of zeros doesn't shrink the biases" {
  scores = """
    taster,dish,salt,acid,heat
    Ana,Flan,3,3,0
    Ben,Flan,3,4,0
    Cy,Flan,7,7,0
    Dev,Flan,7,8,0
    Ana,Tart,3,3,0
    Ben,Tart,4,3,0
    """
  expect analysis_of(score_sheet.read(scores, ten)).biases
    == [some(-2.25), some(-1.75), some(1.75), some(2.25)]
}

test "the biases and the other spokes are what they'd be if absent scores were blank" (
  tastings: Tastings,
  mild: List<Few>,
  low: i8,
) {
  rows = with_no_heat(tastings, mild)
  panel = panel_from(rows, low)
  aims = "dish,salt\n*,{Int(low) + 5}"
  scored = analysis_of(panel, aims, ten_from(low))
  blank = analysis_of(panel_from(without_absent(rows), low), aims, ten_from(low))
  expect scored.biases == blank.biases
  for at, dish in panel.dishes {
    for position, quality in scored.order {
      if has_only_zeros(rows, dish.trial.name(), quality) { continue }
      expect scored.profiles[at].spokes[position] == blank.profiles[at].spokes[position]
    }
  }
}

test "one group's generosity doesn't make qualities look related" {
  // Taken as one group, these dishes would put salt next to heat.
  rows = ["Ann,A,1,5,1,5", "Bo,B,9,5,9,5", "Cy,C,2,5,2,5", "Di,D,8,5,8,5"].join("\n")
  header = "taster,dish,salt,acid,heat,crunch\n"
  expect analysis_of(score_sheet.read(header + rows, ten)).order == [0, 1, 2, 3]

  one_taster = rows.replace("Bo", "Ann").replace("Cy", "Ann").replace("Di", "Ann")
  expect analysis_of(score_sheet.read(header + one_taster, ten)).order == [0, 1, 3, 2]
}

test "dishes aren't ranked together if tasters who can't be compared swapped qualities" {
  // The dishes may be equal, with Ann two points more generous than Bo.
  analysis = analysis_of(panel_of(["Ann,A,7,", "Bo,A,,5", "Bo,B,5,", "Ann,B,,7"]))
  expect analysis.groups() == [[0], [1]]
  expect analysis.profiles.all(profile => profile.rank is none)
}

// Whether each dish has a target for salt, and for heat.
type Aims = [[Bool; 2]; 5]

fn targets_from(aims: Aims, panel: Panel) -> List<Target> {
  List.filled_by(panel.dishes.size, dish => {
    aims[dish].map(is_aimed => if is_aimed { some(Points(5)) } else { none })
  })
}

// A taster tries a dish, and scores its salt or its heat.
data Serving { taster: Few, dish: Few, is_salt: Bool }
type Servings = List<Serving> where it.size > 0

// Every score is a true level plus its taster's leaning, so the right differences are known.
test "a group's dishes differ by their true levels in what counts, whoever was served them" (
  servings: Servings,
  levels: [[Few; 2]; 5],
  leanings: [Few; 5],
  aims: Aims,
) {
  panel = panel_from(servings.map(serving => {
    score = 1 + levels[serving.dish][if serving.is_salt { 0 } else { 1 }] + leanings[serving.taster]
    samples.Tasting {
      taster: serving.taster,
      dish: serving.dish,
      salt: if serving.is_salt { some(score) } else { none },
      heat: if serving.is_salt { none } else { some(score) },
    }
  }))

  analysis = analyze(panel, targets_from(aims, panel), ten)
  for group in analysis.groups() {
    for at, quality in analysis.order {
      errors = group.filter_map(dish => {
        is_judged = analysis.profiles[dish].spokes.any(spoke => spoke.difference() is not none)
        if is_judged and not aims[dish][quality] { return none }
        level =
          levels[panel.dishes[dish].trial.name().to_int() else panic("it's a number")][quality]
        try analysis.profiles[dish].spokes[at].reading.average - Points(level)
      })

      expect errors.all(error => error == errors[0])
    }
  }
}

test "two dishes that got the same scores from the same eight tasters share a place" {
  var rows = List<Text>()
  for taster, score in [3, 4, 4, 8, 5, 3, 8, 4] { rows.push("{taster},Soup,{score},") }
  for taster, score in [5, 3, 4, 8, 4, 4, 3, 8] { rows.push("{taster},Stew,{score},") }

  // Both average 4.875.
  profiles = analysis_of(panel_of(rows.map(row => row[..]))).profiles
  expect profiles.map(profile => profile.spokes[0].reading.average) == [some(4.88), some(4.88)]
  expect profiles.map(profile => profile.rank?.place) == [some(1), some(1)]
}

test "dishes share a group just if one circle gave all that counts, or the same gave each quality" (
  tastings: Tastings,
  mild: List<Few>,
  aims: Aims,
) {
  rows = with_no_heat(each(tastings, with_specialists(tastings)), mild)
  panel = panel_from(rows)
  circles = links.find_circles(panel_from(without_absent(rows)), ten)

  // Blanks a score that has no target, if its dish has a score that does.
  counted = rows.map(row => {
    dish =
      panel.dishes.find_where(dish => dish.trial.name() == "{row.dish}") else panic("it was read")
    [has_salt, has_heat] = aims[dish]
    is_judged = rows.filter(other => other.dish == row.dish).any(other => {
      (has_salt and other.salt is not none) or (has_heat and other.heat is not none)
    })

    samples.Tasting {
      ..row,
      salt: if has_salt or not is_judged { row.salt } else { none },
      heat: if has_heat or not is_judged { row.heat } else { none },
    }
  })

  judges = panel.dishes.map(dish => {
    by_quality = [without_absent(counted), counted].map(kept => [0, 1].map(quality => {
      scored =
        kept.filter(row => "{row.dish}" == dish.trial.name() and row.scores()[quality] is not none)
      Set.of(
        scored.map(row => circles[panel.tasters.find("{row.taster}") else panic("it was read")])
      )
    }))

    // Absent scores only count if there are no others.
    if by_quality[0].any(own => not own.is_empty()) { by_quality[0] } else { by_quality[1] }
  })

  profiles = analyze(panel, targets_from(aims, panel), ten).profiles
  for a, first in judges {
    for b, second in judges {
      both = Set.of((first + second).flat_map(own => own.keys()))
      are_scored = [first, second].all(dish => dish.any(own => not own.is_empty()))
      expect (profiles[a].entry.group == profiles[b].entry.group)
        == (a == b or (are_scored and (both.size == 1 or first == second)))
    }
  }
}

// One of three tasters scores a spoke alone, or else they all find it absent, so none are linked.
type Source = Int where 0 <= it <= 3
data Plan { source: Source, has_target: Bool }

// A taster's say in a dish is their share of its spokes that have a target and aren't absent.
test "unlinked tasters never decide a ranking by having more say in one dish" (
  usual: [Plan; 4],
  exceptions: [(Source, Plan); 4],
) {
  var scores = "taster,dish,a,b,c,d\n", aims = "dish,a,b,c,d\n", says = List<List<Int>>()
  for dish, (changed, exception) in exceptions {
    var plans = usual
    plans[changed] = exception
    for taster in 0..3 {
      cells = plans.map(plan => {
        if plan.source == taster { "{6 + taster}" } else if plan.source == 3 { "0" } else { "" }
      })

      scores.add("{taster},{dish},{cells.join(",")}\n")
    }

    aims.add("{dish},{plans.map(plan => if plan.has_target { "5" } else { "" }).join(",")}\n")
    says.push(
      [0, 1, 2].map(taster => plans.count(plan => plan.has_target and plan.source == taster))
    )
  }

  analysis = analysis_of(score_sheet.read(scores, ten), aims)
  for group in analysis.groups() {
    rivals = group.filter(dish => analysis.profiles[dish].rank is not none).map(dish => says[dish])
    for own in rivals {
      for other in rivals {
        expect own.map(say => say * other.sum()) == other.map(say => say * own.sum())
      }
    }
  }
}
