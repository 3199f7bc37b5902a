// Lays out the SVG file: a key, and then each group's dishes on cards of one size. Trials and their
// controls follow, with a key of their own.
import markup
import ./analysis { Analysis, Profile }
import ./axes { Axes, Extent, Point }
import ./comparison { Comparison, Finding }
import ./dish_chart
import ./key
import ./lettering { Line, px }
import ./pair_chart
import ./panel { Dish, Panel }
import ./trials { Pair }
import ./wording

const style: Html = embed "style.svg"
const pair_style: Html = embed "pair_style.svg"

const margin = 28.0
const spacing = 16.0
const max_columns = 3
const key_entry = Extent { width: 350.0, height: 22.0 }

// One dish's chart or one pair's, and the words above it.
type Card { caption: List<Line>, chart: Html }

// The parts drawn so far, which reach down to `bottom`. A row has room for `columns` cards.
type Page { columns: Size, width: F64, bottom: F64 = margin, parts: List<Html> = [] }

pub fn svg(panel: Panel, analysis: Analysis, comparisons: [Comparison]) -> Text {
  // There's one set of axes, on the analysis's scale, and every chart is drawn on it.
  claim Axes.new.calls.size <= 1
  claim before dish_chart.draw(used, _, _) {
    used.scale == analysis.scale and any Axes.new returned made { identical(used, made) }
  }

  // Every chart names its spokes in the analysis's order, and has the spokes of one of its dishes.
  claim before dish_chart.draw(_, names, spokes) {
    names == analysis.order.map(quality => panel.qualities[quality])
      and any profile in analysis.profiles { profile.spokes == spokes }
  }

  // The same goes for the chart of a pair, which has the changes that were found for one.
  claim before pair_chart.draw(used, names, changes) {
    used.scale == analysis.scale
      and (any Axes.new returned made { identical(used, made) })
      and names == analysis.order.map(quality => panel.qualities[quality])
      and any compared in comparisons {
        compared.finding is some(found) and found.changes == changes
      }
  }

  qualities = analysis.order.map(quality => panel.qualities[quality])
  drawn_pairs = comparisons.filter_map(compared => (compared.pair, try compared.finding))
  axes = shared_axes(analysis, drawn_pairs.map(((_, finding)) => finding), qualities)
  groups = analysis.groups().map(dishes => {
    dishes.map(dish => dish_card(panel.dishes[dish], analysis.profiles[dish], axes, qualities))
  })

  pair_cards =
    drawn_pairs.map(((pair, finding)) => pair_card(panel, pair, finding, axes, qualities))

  // The dishes' cards set the columns' width, so they're made at least as wide as the pairs'.
  pair_size = size_for(pair_cards, axes)
  var dish_size = enclosing(groups.map(cards => size_for(cards, axes)))
  dish_size.width = max(dish_size.width, pair_size.width)
  columns = min(max_columns, groups.map(cards => cards.size).max() else panic("there's a dish"))

  var page = Page { columns, width: F64(columns) * (dish_size.width + spacing) - spacing }
  page.add_header(analysis, groups.size)
  for position, cards in groups {
    if groups.size > 1 { page.add_text(wording.group_name(position), :title) }
    page.add_cards(cards, dish_size, axes)
  }

  if not pair_cards.is_empty() {
    page.add_style_sheet(pair_style)
    page.add_trials_header()
    page.add_cards(pair_cards, pair_size, axes)
  }

  page.finish()
}

// Leaves each spoke room for the largest label that any dish or pair has there.
fn shared_axes(analysis: Analysis, findings: [Finding], qualities: [Text]) -> Axes {
  Axes.new(analysis.scale, List.filled_by(qualities.size, at => {
    enclosing(
      analysis.profiles.map(
        profile => lettering.extent(dish_chart.label(qualities[at], profile.spokes[at]))
      )
        + findings.map(
          finding => lettering.extent(pair_chart.label(qualities[at], finding.changes[at]))
        )
    )
  }))
}

fn dish_card(dish: Dish, profile: Profile, axes: Axes, qualities: [Text]) -> Card {
  width = axes.extent().width
  caption = lettering.wrap(dish.trial.name(), :heading, width)
    + lettering.wrap(wording.standing(profile), :note, width)
  Card { caption, chart: dish_chart.draw(axes, qualities, profile.spokes) }
}

fn pair_card(panel: Panel, pair: Pair, finding: Finding, axes: Axes, qualities: [Text]) -> Card {
  width = axes.extent().width
  caption = lettering.wrap(wording.pair_name(panel, pair), :heading, width)
    + lettering.wrap(wording.verdict(finding, qualities), :verdict, width)
    + lettering.wrap("● Trial: {panel.dishes[pair.trial].trial.name()}", :note, width)
    + lettering.wrap("■ Control: {panel.dishes[pair.control].trial.name()}", :note, width)
  Card { caption, chart: pair_chart.draw(axes, qualities, finding.changes) }
}

// Returns a size that has room for any of these cards.
fn size_for(cards: [Card], axes: Axes) -> Extent {
  caption = enclosing(cards.map(card => lettering.extent(card.caption)))
  Extent {
    width: max(axes.extent().width, caption.width) + 2.0 * spacing,
    height: caption.height + axes.extent().height + 2.5 * spacing,
  }
}

fn enclosing(extents: [Extent]) -> Extent {
  var all = Extent { width: 0.0, height: 0.0 }
  for extent in extents {
    all = Extent { width: max(all.width, extent.width), height: max(all.height, extent.height) }
  }

  all
}

fn Card.draw(self, size: Extent, axes: Axes) -> Html {
  frame: Html = "<rect class='card' width='{px(size.width)}' height='{px(size.height)}' rx='10'/>"
  caption = lettering.draw(@caption, Point { x: spacing, y: spacing * 0.75 })
  center = Point { x: size.width / 2.0, y: size.height - spacing - axes.extent().height / 2.0 }
  "{frame}{caption}\n{moved(@chart, center)}"
}

fn moved(part: Html, to: Point) -> Html {
  "<g transform='translate({px(to.x)} {px(to.y)})'>{part}</g>\n"
}

fn Page.add_header(edit self, analysis: Analysis, group_count: Size) {
  @add_text("Tasting panel", :title)
  var note = "Scores from {analysis.scale.low} to {analysis.scale.high}, "
  note.add("corrected for harsh and generous tasters. n is the number of tasters. ")
  note.add("The mean gap is a dish's average distance from its target.")
  if group_count > 1 { note.add("\n{wording.groups_warning}") }
  @add_text(note, :note)
  @add_key(key.for_dishes())
}

fn Page.add_style_sheet(edit self, sheet: Html) { @parts.push(sheet) }

fn Page.add_trials_header(edit self) {
  @add_text("Trials", :title)
  var note = "A change is the trial's average less its control's. It's marked if it's larger than "
  note.add("its margin, which combines the two disagreements. ")
  note.add("Closer and further say that the distance from target changed by more than that too.")
  @add_text(note, :note)
  @add_key(key.for_pairs())
}

fn Page.add_key(edit self, entries: [key.Entry]) {
  columns = (@width / key_entry.width).to_int_clamped(1, max_columns)
  for row in entries.chunks(columns) {
    for column, (sample, meaning) in row {
      words = lettering.draw([Line { text: meaning, style: :note }], Point { x: 26.0, y: -8.0 })
      at = Point {
        x: margin + 18.0 + F64(column) * key_entry.width,
        y: @bottom + key_entry.height / 2.0,
      }

      @parts.push(moved("{sample}{words}", at))
    }

    @bottom += key_entry.height
  }

  @bottom += spacing
}

fn Page.add_text(edit self, text: Str, text_style: lettering.Style) {
  lines = lettering.wrap(text, text_style, @width)
  @parts.append(lettering.draw(lines, Point { x: margin, y: @bottom }))
  @bottom += lettering.extent(lines).height + spacing / 2.0
}

fn Page.add_cards(edit self, cards: [Card], size: Extent, axes: Axes) {
  for row in cards.chunks(@columns) {
    for column, card in row {
      at = Point { x: margin + F64(column) * (size.width + spacing), y: @bottom }
      @parts.push(moved(card.draw(size, axes), at))
    }

    @bottom += size.height + spacing
  }
}

fn Page.finish(self) -> Text {
  width = px((@width + 2.0 * margin).ceil())
  height = px((@bottom - spacing + margin).ceil())
  document: Html = """
    <svg xmlns='http://www.w3.org/2000/svg' width='{width}' height='{height}' viewBox='0 0 {width} {height}'>
    <title>Tasting panel</title>
    {style}<rect class='paper' width='{width}' height='{height}'/>
    {@parts}</svg>

    """
  document.xml()
}
