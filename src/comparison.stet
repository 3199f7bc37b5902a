// Says whether each trial beat its control. This only reads the analysis, so a trial's numbers are
// the same whichever is the control.
import ./analysis { Analysis }
import ./change { Change }
import ./links
import ./panel { Panel }
import ./scale { Points }
import ./trials { Pair }

pub type Verdict = no_target | too_few_scores | better | worse | mixed | unclear

// `changes` is in the order of the chart.
pub data Finding { changes: List<Change>, verdict: Verdict }

// There's no finding for a pair in different groups.
pub data Comparison { pair: Pair, finding: Finding? }

pub fn compare_all(panel: Panel, analysis: Analysis, control_label: Text?) -> List<Comparison> {
  pairs = trials.pairs(panel.trials, control_label)
  if pairs.is_empty() { return [] }
  circles = links.find_circles(panel, analysis.scale)
  pairs.map(pair => Comparison { pair, finding: compare(panel, analysis, circles, pair) })
}

fn compare(panel: Panel, analysis: Analysis, circles: [Size], pair: Pair) -> Finding? {
  control = analysis.profiles[pair.control]
  trial = analysis.profiles[pair.trial]
  if control.entry.group != trial.entry.group { return none }

  // A group only vouches for the qualities that count, so each spoke's tasters are looked at.
  changes = List.filled_by(analysis.order.size, at => Change {
    control: control.spokes[at],
    trial: trial.spokes[at],
    is_unlinked: links.are_corrected_apart(
      panel.dishes[pair.control].cells[analysis.order[at]],
      panel.dishes[pair.trial].cells[analysis.order[at]],
      circles,
      analysis.scale,
    ),
  })

  Finding { changes, verdict: judge(changes, control.entry.gap, trial.entry.gap) }
}

fn judge(changes: [Change], control_gap: Points?, trial_gap: Points?) -> Verdict {
  if changes.all(change => change.control.target is none) { return :no_target }
  if changes.any(change => change.lacks_margin()) { return :too_few_scores }

  before = control_gap else panic("a quality with a margin has a score")
  after = trial_gap else panic("a quality with a margin has a score")
  has_gain = changes.any(change => change.progress() == :closer)
  has_loss = changes.any(change => change.progress() == :further)
  if has_gain and not has_loss and after < before { return :better }
  if has_loss and not has_gain and after > before { return :worse }
  if has_gain or has_loss { :mixed } else { :unclear }
}
