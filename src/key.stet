// What the poster's two keys show.
import markup
import ./chart
import ./pair_chart

// A sample of something on a chart, drawn around the origin, and what it means.
pub type Entry = (Html, Text)

pub fn for_dishes() -> List<Entry> {
  dot = chart.dot(y: 0.0, fill: :solid)
  high_dot = chart.dot(y: 0.0, fill: :solid, mark: :too_high)
  low_dot = chart.dot(y: 0.0, fill: :solid, mark: :too_low)
  [
    ("<line class='dish' x1='-18' x2='18'/>{dot}", "The dish's adjusted average"),
    (target_sample(), "Its target"),
    ("<line class='spread' x1='-18' x2='18'/>{dot}", "The panel's disagreement, on each side"),
    (
      "<line class='gap too_high' x1='-18'/>{high_dot}",
      "▲ Above target by more than the disagreement",
    ),
    (
      "<line class='gap too_low' x2='18'/>{low_dot}",
      "▼ Below target by more than the disagreement",
    ),
    (chart.dot(y: 0.0, fill: :hollow), "Too few scores to measure disagreement"),
  ]
}

pub fn for_pairs() -> List<Entry> {
  dot = chart.dot(y: 0.0, fill: :solid)
  square = pair_chart.square(y: 0.0, fill: :solid)
  [
    ("<line class='dish' x1='-18' x2='18'/>{dot}", "The trial's adjusted average"),
    ("<line class='control' x1='-15' x2='15'/>{square}", "The control's adjusted average"),
    (target_sample(), "Their target"),
    ("<line class='shift' x1='-18' x2='18'/>", "▲ More or ▼ less, by more than the margin"),
    (chart.dot(y: 0.0, fill: :hollow), "Too few scores to measure the trial's disagreement"),
    (pair_chart.square(y: 0.0, fill: :hollow), "Too few scores to measure the control's"),
  ]
}

fn target_sample() -> Html {
  "<line class='aim' x1='-18' x2='18'/><g transform='rotate(90)'>{chart.target_tick(y: 0.0)}</g>"
}
