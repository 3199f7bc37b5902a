// Says whether each trial beat its control. This only reads the analysis, so a trial's numbers are
// the same whichever is the control.
import ./analysis { Analysis }
import ./change { Change }
import ./links { is_on_one_side, is_unlinked, joins_only_linked, respects }
import ./panel { Cell, Panel, has_least_totals, is_absent }
import ./scale { Points, Scale }
import ./tasters { Tasters }
import ./trials { Pair }

pub type Verdict = no_target | too_few_scores | better | worse | mixed | unclear

// `changes` is in the order of the chart.
pub data Finding { changes: List<Change>, verdict: Verdict }

// There's no finding for a pair in different groups.
pub data Comparison { pair: Pair, finding: Finding? }

// Whether there's a finding just if the two are in one group, and it's about their own spokes.
spec fn is_about(finding: Finding?, pair: Pair, analysis: Analysis) -> Bool {
  control = analysis.profiles[pair.control]
  trial = analysis.profiles[pair.trial]
  (finding is not none) == (control.entry.group == trial.entry.group)
    and if finding is some(found) {
      found.changes.size == analysis.order.size
        and (every at, change in found.changes {
          change.control == control.spokes[at] and change.trial == trial.spokes[at]
        })
        and is_verdict_on(found.verdict, found.changes, control.entry.gap, trial.entry.gap)
    }
}

// Whether no change is between a spoke that the team scored and one that others did, unless one of
// them is absent.
spec fn stays_on_one_side(
  finding: Finding?,
  pair: Pair,
  panel: Panel,
  analysis: Analysis,
  team: Set<Size>,
) -> Bool {
  if finding is some(found) {
    every at, quality in analysis.order {
      found.changes[at].is_unlinked
        or are_on_one_side(
          panel.dishes[pair.control].cells[quality],
          panel.dishes[pair.trial].cells[quality],
          team,
          analysis.scale,
        )
    }
  }
}

// Whether the two cells' tasters are all inside the team or all outside it, or a quality is absent.
spec fn are_on_one_side(a: Cell, b: Cell, team: Set<Size>, scale: Scale) -> Bool {
  has_least_totals(a, scale) or has_least_totals(b, scale) or every first, _ in a {
    every second, _ in b { team.has(first) == team.has(second) }
  }
}

spec fn is_verdict_on(
  verdict: Verdict,
  changes: [Change],
  control_gap: Points?,
  trial_gap: Points?,
) -> Bool {
  has_gain = any change in changes { change.exceeds_margin(change.gain()) }
  has_loss = any change in changes { change.exceeds_margin(-change.gain()) }
  if every change in changes { change.control.target is none } {
    verdict == :no_target
  } else if any change in changes {
    change.control.target is not none and change.variance() is none
  } {
    verdict == :too_few_scores
  } else {
    control_gap is some(before) and trial_gap is some(after) and match verdict {
      :better => has_gain and not has_loss and after < before
      :worse => has_loss and not has_gain and after > before
      :mixed => (has_gain and (has_loss or after >= before)) or (has_loss and after <= before)
      :unclear => not has_gain and not has_loss
      :no_target | :too_few_scores => false
    }
  }
}

pub fn compare_all(panel: Panel, analysis: Analysis, control_label: Text?) -> List<Comparison> {
  proved require joins_only_linked(analysis.tasters.circles, panel.dishes, analysis.scale)
  claim result.map(compared => compared.pair) == trials.pairs(panel.trials(), control_label)
  claim every compared in result { is_about(compared.finding, compared.pair, analysis) }
  claim every team: Set<Size> {
    if is_unlinked(panel.dishes, team, analysis.scale) {
      every compared in result {
        stays_on_one_side(compared.finding, compared.pair, panel, analysis, team)
      }
    }
  }

  pairs = trials.pairs(panel.trials(), control_label)
  pairs.map(pair => Comparison { pair, finding: compare(panel, analysis, pair) })
}

fn compare(panel: Panel, analysis: Analysis, pair: Pair) -> Finding? {
  claim is_about(result, pair, analysis)
  claim every team: Set<Size> {
    if is_unlinked(panel.dishes, team, analysis.scale)
        and respects(analysis.tasters.circles, team) {
      stays_on_one_side(result, pair, panel, analysis, team)
    }
  }

  control = analysis.profiles[pair.control]
  trial = analysis.profiles[pair.trial]
  if control.entry.group != trial.entry.group { return none }

  // A group only vouches for the qualities that count, so each spoke's tasters are looked at.
  changes = List.filled_by(analysis.order.size, at => Change {
    control: control.spokes[at],
    trial: trial.spokes[at],
    is_unlinked: are_corrected_apart(
      panel.dishes[pair.control].cells[analysis.order[at]],
      panel.dishes[pair.trial].cells[analysis.order[at]],
      analysis.tasters,
      analysis.scale,
    ),
  })

  Finding { changes, verdict: judge(changes, control.entry.gap, trial.entry.gap) }
}

// Whether the two cells were corrected by different circles, so that their averages could differ
// just because one circle is the harsher.
fn are_corrected_apart(a: Cell, b: Cell, tasters: Tasters, scale: Scale) -> Bool {
  claim every team: Set<Size> {
    if not result
        and respects(tasters.circles, team)
        and (has_least_totals(a, scale) or is_on_one_side(a, team))
        and (has_least_totals(b, scale) or is_on_one_side(b, team)) {
      are_on_one_side(a, b, team, scale)
    }
  }

  needs_correction(a, scale)
    and needs_correction(b, scale)
    and tasters.circle_of(a) != tasters.circle_of(b)
}

fn needs_correction(cell: Cell, scale: Scale) -> Bool {
  not cell.is_empty() and not is_absent(cell, scale)
}

fn judge(changes: [Change], control_gap: Points?, trial_gap: Points?) -> Verdict {
  claim is_verdict_on(result, changes, control_gap, trial_gap)

  if changes.all(change => change.control.target is none) { return :no_target }
  if changes.any(change => change.lacks_margin()) { return :too_few_scores }

  before = control_gap else panic("a quality with a margin has a score")
  after = trial_gap else panic("a quality with a margin has a score")
  has_gain = changes.any(change => change.progress() == :closer)
  has_loss = changes.any(change => change.progress() == :further)
  if has_gain and not has_loss and after < before { return :better }
  if has_loss and not has_gain and after > before { return :worse }
  if has_gain or has_loss { :mixed } else { :unclear }
}

spec fn is_reverse_of(back: Verdict, there: Verdict) -> Bool {
  back == match there {
    :better => :worse
    :worse => :better
    :no_target | :too_few_scores | :mixed | :unclear => there
  }
}

// With change.swapping_reverses_change, this says that it doesn't matter which is the control.
pub proof fn swapping_reverses_finding(panel: Panel, analysis: Analysis, a: Size, b: Size) {
  claim if compare(panel, analysis, Pair { control: a, trial: b }) returns one
      and compare(panel, analysis, Pair { control: b, trial: a }) returns other {
    (one is none) == (other is none)
      and if one is some(there) and other is some(back) {
        (every at, change in there.changes { change.is_swap_of(back.changes[at]) })
          and if every change in there.changes { change.control.target == change.trial.target } {
            is_reverse_of(back.verdict, there.verdict)
          }
      }
  }

  if compare(panel, analysis, Pair { control: a, trial: b }) returns some(there)
      and compare(panel, analysis, Pair { control: b, trial: a }) returns some(back) {
    swapping_reverses_verdict(
      there,
      back,
      analysis.profiles[a].entry.gap,
      analysis.profiles[b].entry.gap,
    )
  }
}

proof fn swapping_reverses_verdict(there: Finding, back: Finding, a_gap: Points?, b_gap: Points?) {
  require there.changes.size == back.changes.size
  require every at, change in there.changes { change.is_swap_of(back.changes[at]) }
  require is_verdict_on(there.verdict, there.changes, a_gap, b_gap)
  require is_verdict_on(back.verdict, back.changes, b_gap, a_gap)
  claim if every change in there.changes { change.control.target == change.trial.target } {
    is_reverse_of(back.verdict, there.verdict)
  }
}
