// The parts that a dish's chart and a pair's chart are both drawn from.
import markup
import ./axes { Axes, Point }
import ./lettering { Line, px }
import ./readings { Reading }
import ./scale { Points }
import ./spoke { Mark, Spoke }

const max_name_width = 120.0

// Turns a spoke that was drawn pointing up into its place, and labels it.
pub fn placed(axes: Axes, at: Size, parts: [Html], lines: [Line]) -> Html {
  turned: Html = "<g transform='rotate({axes.degrees(at).round_to(3)})'>{parts}</g>"
  center = axes.labels[at].center
  top = Point { x: center.x, y: center.y - lettering.extent(lines).height / 2.0 }
  "<g class='spoke'>{turned}{lettering.draw(lines, top)}</g>\n"
}

pub fn name_lines(quality: Str) -> List<Line> { lettering.wrap(quality, :quality, max_name_width) }

pub fn value_line(spoke: Spoke) -> Line {
  count = spoke.reading.tasters
  average = spoke.reading.average else return Line { text: "no score · n={count}", style: :missing }
  Line { text: "{average} · n={count}", style: :value }
}

pub fn rings(axes: Axes) -> List<Html> {
  axes.rings().map(value => "<circle class='ring' r='{px(axes.distance(value))}'/>")
}

pub fn ring_numbers(axes: Axes) -> List<Html> {
  axes.rings().map(value => {
    at = axes.number_point(value)
    number = value.text().without_trailing_zeros()
    "<text class='number' x='{px(at.x)}' y='{px(at.y + 3.0)}'>{number}</text>"
  })
}

// Joins the values on neighboring spokes. A missing value leaves a gap, and then the shape isn't
// filled, since any edge across that spoke would suggest a score.
pub fn outline(axes: Axes, values: [Points?], kind: Str) -> List<Html> {
  var parts = List<Html>()
  if values.size < 3 { return parts }

  points = List.filled_by(values.size, at => values[at].map(value => axes.point(at, value)))
  if points.all(point => point is not none) {
    corners =
      points.filter_map(point => point).map(point => "{px(point.x)},{px(point.y)}").join(" ")
    parts.push("<polygon class='{kind}' points='{corners}'/>")
    return parts
  }

  for at, point in points {
    if point is some(from) and points[(at + 1) % points.size] is some(to) {
      parts.push(
        "<line class='{kind}' x1='{px(from.x)}' y1='{px(from.y)}' x2='{px(to.x)}' y2='{px(to.y)}'/>"
      )
    }
  }

  parts
}

pub fn axis(axes: Axes, is_scored: Bool) -> Html {
  kind = if is_scored { "axis" } else { "axis unscored" }
  stretch(axes, axes.scale.lowest(), axes.scale.highest(), kind)
}

pub fn stretch(axes: Axes, from: Points, to: Points, kind: Str) -> Html {
  "<line class='{kind}' y1='{px(-axes.distance(from))}' y2='{px(-axes.distance(to))}'/>"
}

pub fn target_tick(y: F64) -> Html {
  "<line class='target' x1='-7' x2='7' y1='{px(y)}' y2='{px(y)}'/>"
}

pub type Fill = solid | hollow

// A score is drawn hollow if its disagreement is unknown, so that the lack of a mark isn't read as
// a pass.
pub fn fill_for(reading: Reading) -> Fill {
  if reading.disagreement is none { :hollow } else { :solid }
}

pub fn dot(y: F64, fill: Fill, mark: Mark? = none) -> Html {
  if mark is some(reason) {
    return "<circle class='dot {reason.name}' cy='{px(y)}' r='5.5'/>"
  }

  kind = if fill == :solid { "dot" } else { "dot hollow" }
  "<circle class='{kind}' cy='{px(y)}' r='4'/>"
}
