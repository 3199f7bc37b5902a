import ./report
import ./samples { Tastings, analysis_of, panel_from, panel_of, ten, trials_of }
import ./score_sheet
import ./sheet

// Returns what lies between each `open` and the next `close`.
fn pieces(svg: Str, open: Str, close: Str) -> List<Text> {
  svg.split_text(open).list()[1..].map(rest => Text(rest.cut_text(close).0))
}

test "every chart has the same spokes and the same rings" (tastings: Tastings) {
  panel = panel_from(tastings)
  charts = pieces(svg(panel, analysis_of(panel), []), "<g class='chart'>", "<rect")
  expect charts.size == panel.dishes.size
  for drawing in charts {
    expect pieces(drawing, "<text class='quality'", "<").map(tag => Text(tag.cut('>').1 else ""))
      == ["salt", "heat"]
    expect pieces(drawing, "<circle class='ring'", ">")
      == pieces(charts[0], "<circle class='ring'", ">")
  }
}

test "a name can't add markup" {
  panel = panel_of(["Ann,<script>&,1,1"])
  expect svg(panel, analysis_of(panel), []).contains(">&lt;script&gt;&amp;<")
}

test "a damaged file is either refused or drawn" (position: u8, replacement: u8?) {
  var bytes = copy "taster,dish,salt,heat\nAnn,A,1.5,\nBo,\"A\",2,-\nBo,B,10,0\n".bytes
  at = Int(position) % bytes.size
  if replacement is some(byte) { bytes[at] = byte } else { bytes.truncate(at) }
  scores = score_sheet.read(bytes.utf8_lossy(), ten) catch sheet.Problem(_) { return }
  results = analysis_of(scores) catch sheet.Problem(_) { return }
  expect not svg(scores, results, []).contains("NaN")
    and not report.text(scores, results, []).contains("NaN")
}

fn poster_of(rows: [Str]) -> Text {
  panel = trials_of(rows)
  results = analysis_of(panel)
  svg(panel, results, comparison.compare_all(panel, results, none))
}

test "each compared pair gets a chart after the usual ones, with its names, its verdict and a key" {
  drawing = poster_of(["Ann,A,1,2,1", "Bo,A,1,3,2", "Ann,A,<2>,4,1", "Bo,A,<2>,5,2", "Cy,A,3,5,5"])

  (usual, some(pairs)) = drawing.cut_text(">Trials<") else panic("there's a heading")
  expect usual.count("class='chart'") == 3 and pairs.count("class='chart'") == 1
  for words in ["A (&lt;2&gt;) against A (1)", "Better", "■ Control: A (1)", "Their target"] {
    expect pairs.contains(">{words}<")
  }
}

test "there's no heading or key for trials if no pair was compared" {
  expect not poster_of(["Ann,A,1,2,1", "Bo,A,2,3,2"]).contains("Trials")
}
