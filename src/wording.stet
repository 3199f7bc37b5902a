// The phrases that the report and the charts share.
import ./analysis { Profile }
import ./change { Change }
import ./comparison { Finding }
import ./panel { Panel }
import ./scale { Points }
import ./trials { Pair }

pub const groups_warning = "Shared tasters don't link these groups well enough to compare them."

// Groups get letters, as in a spreadsheet's columns, since numbers would look like a ranking.
pub fn group_name(position: Size) -> Text {
  var letters = "", rest = position
  loop {
    letters.insert(0, "{Char(u8('A' + rest % 26))}")
    if rest < 26 { return "Group {letters}" }
    rest = rest / 26 - 1
  }
}

// Says where a dish stands in its group, or why it has no place.
pub fn standing(profile: Profile) -> Text {
  gap = profile.entry.gap else {
    unscored = profile.spokes.count(spoke => spoke.lacks_score())
    if unscored == 0 { return "Not ranked: it has no target" }
    return "Not ranked: no score for {unscored.with_noun("target quality", "target qualities")}"
  }

  rank = profile.rank else return "Not ranked: no rival in its group · mean gap {gap}"
  "No. {rank.place} of {rank.out_of} in its group · mean gap {gap}"
}

pub fn pair_name(panel: Panel, pair: Pair) -> Text {
  "{panel.dishes[pair.trial].trial.name()} against {panel.dishes[pair.control].trial.name()}"
}

// `qualities` has the spokes' names.
pub fn verdict(finding: Finding, qualities: [Text]) -> Text {
  match finding.verdict {
    :no_target => "No verdict: it has no target"
    :too_few_scores => {
      var names = List<Text>()
      for at, change in finding.changes {
        if change.lacks_margin() { names.push(qualities[at]) }
      }

      "No verdict: too few scores for {names.join(", ")}"
    }
    :better => "Better"
    :worse => "Worse"
    :mixed => "Mixed"
    :unclear => "No clear gain or loss"
  }
}

pub fn change_mark(change: Change) -> Text? {
  words = (try change.direction()).words
  if change.progress() is some(progress) { "{words}, {progress.name}" } else { Text(words) }
}

pub fn signed(points: Points) -> Text {
  if points > 0 { "+{points}" } else { "{points}" }
}

expect [0, 25, 26, 702].map(n => group_name(n)) == ["Group A", "Group Z", "Group AA", "Group AAA"]
