// Draws one dish's radar chart, around the origin.
import markup
import ./axes { Axes }
import ./chart
import ./lettering { Line }
import ./spoke { Spoke }
import ./wording

// `qualities` has the spokes' names.
pub fn draw(axes: Axes, qualities: [Text], spokes: [Spoke]) -> Html {
  // No other axes are used, and the outlines have no corner but an average or a target.
  claim before Axes.distance(used, _) { identical(used, axes) }
  claim before Axes.point(_, at, value) {
    at < spokes.size and (spokes[at].reading.average == value or spokes[at].target == value)
  }

  var parts = chart.rings(axes)
  parts.append(chart.outline(axes, spokes.map(spoke => spoke.reading.average), "dish"))
  parts.append(chart.outline(axes, spokes.map(spoke => spoke.target), "aim"))
  for at, spoke in spokes {
    parts.push(chart.placed(axes, at, draw_spoke(axes, spoke), label(qualities[at], spoke)))
  }

  "<g class='chart'>{parts}{chart.ring_numbers(axes)}</g>"
}

pub fn label(quality: Str, spoke: Spoke) -> List<Line> {
  // Every label ends a line with its count of tasters.
  claim result.any(line => line.text.ends_with(" · n={spoke.reading.tasters}"))

  // It has a line for a mark just when the spoke has that mark.
  claim result.any(line => line.style == :too_high) == (spoke.mark() == :too_high)
  claim result.any(line => line.style == :too_low) == (spoke.mark() == :too_low)

  var lines = chart.name_lines(quality)
  lines.push(chart.value_line(spoke))
  if spoke.mark() is some(mark) and spoke.difference() is some(difference) {
    style: lettering.Style = match mark {
      :too_high => :too_high
      :too_low => :too_low
    }

    lines.push(Line { text: "{mark.symbol} {wording.signed(difference)}", style })
  }

  lines
}

// Draws the spoke pointing up.
fn draw_spoke(axes: Axes, spoke: Spoke) -> List<Html> {
  // A spoke has a dot just when it has a score. The dot is at the average, and shows its mark.
  claim chart.dot.calls.size == if spoke.reading.average is none { 0 } else { 1 }
  claim before chart.dot(y, _, shown) {
    spoke.reading.average is some(average)
      and identical(y, -axes.distance(average))
      and shown == spoke.mark()
  }

  var parts: List<Html> = [chart.axis(axes, is_scored: spoke.reading.average is not none)]
  if spoke.reading.average is some(average) {
    if spoke.reading.disagreement is some(spread) {
      parts.push(chart.stretch(axes, average - spread, average + spread, "spread"))
    }

    if spoke.mark() is some(mark) and spoke.target is some(target) {
      parts.push(chart.stretch(axes, target, average, "gap {mark.name}"))
    }
  }

  if spoke.target is some(target) { parts.push(chart.target_tick(-axes.distance(target))) }
  if spoke.reading.average is some(average) {
    parts.push(chart.dot(-axes.distance(average), chart.fill_for(spoke.reading), spoke.mark()))
  }

  parts
}
