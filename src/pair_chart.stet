// Draws a trial over its control, around the origin.
//
// So that they can be told apart in gray, the control is a broad pale line with squares, and the
// trial is a thin dark one with dots. Both still show where they coincide.
import markup
import ./axes { Axes }
import ./change { Change }
import ./chart { Fill }
import ./lettering { Line, px }
import ./spoke { Spoke }
import ./wording

// `qualities` has the spokes' names.
pub fn draw(axes: Axes, qualities: [Text], changes: [Change]) -> Html {
  var parts = chart.rings(axes)
  parts.append(
    chart.outline(axes, changes.map(change => change.control.reading.average), "control")
  )
  parts.append(chart.outline(axes, changes.map(change => change.trial.reading.average), "dish"))
  parts.append(chart.outline(axes, changes.map(change => change.control.target), "aim"))
  for at, change in changes {
    parts.push(chart.placed(axes, at, draw_spoke(axes, change), label(qualities[at], change)))
  }

  "<g class='chart'>{parts}{chart.ring_numbers(axes)}</g>"
}

pub fn label(quality: Str, change: Change) -> List<Line> {
  // It has a line for each count of tasters, and one for the change just when that's marked.
  claim result.any(
    line => line.text.starts_with("control: ")
      and line.text.ends_with(" · n={change.control.reading.tasters}")
  )
  claim result.any(
    line => line.text.starts_with("trial: ")
      and line.text.ends_with(" · n={change.trial.reading.tasters}")
  )
  claim result.any(line => line.style == :change) == (change.direction() is not none)

  var lines = chart.name_lines(quality)
  lines.push(value_line("control", change.control))
  lines.push(value_line("trial", change.trial))
  if wording.change_mark(change) is some(mark) and change.amount() is some(amount) {
    lines.push(Line { text: "{wording.signed(amount)} {mark}", style: :change })
  }

  // The two shapes would otherwise suggest a change here.
  if change.is_unlinked {
    lines.push(Line { text: "tasters not linked", style: :missing })
  }

  lines
}

fn value_line(role: Str, spoke: Spoke) -> Line {
  line = chart.value_line(spoke)
  Line { ..line, text: "{role}: {line.text}" }
}

// Draws the spoke pointing up.
fn draw_spoke(axes: Axes, change: Change) -> List<Html> {
  control = change.control.reading
  trial = change.trial.reading
  var parts: List<Html> = [
    chart.axis(axes, is_scored: (control.average else trial.average) is not none),
  ]
  if change.direction() is not none
      and control.average is some(from)
      and trial.average is some(to) {
    parts.push(chart.stretch(axes, from, to, "shift"))
  }

  if control.average is some(average) {
    parts.push(square(-axes.distance(average), chart.fill_for(control)))
  }

  if change.control.target is some(target) { parts.push(chart.target_tick(-axes.distance(target))) }
  if trial.average is some(average) {
    parts.push(chart.dot(-axes.distance(average), chart.fill_for(trial)))
  }

  parts
}

pub fn square(y: F64, fill: Fill) -> Html {
  kind = if fill == :solid { "square" } else { "square open" }
  "<rect class='{kind}' x='-5.5' y='{px(y - 5.5)}' width='11' height='11'/>"
}
