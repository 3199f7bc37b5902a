// Panels for tests.
import ./panel { Panel }
import ./scale { Scale }

pub const ten = Scale { low: 0, high: 10 }

// Each row is a taster, a dish, and scores for salt and heat.
pub fn panel_of(rows: [Str]) -> Panel {
  panel.read("taster,dish,salt,heat\n{rows.join("\n")}", ten)
}

// Generated tastings have few tasters and dishes, so that they often overlap.
type Few = Int where 0 <= it <= 4
type Score = Int where 0 <= it <= 10
pub data Tasting { taster: Few, dish: Few, salt: Score?, heat: Score? }
pub type Tastings = List<Tasting> where it.size > 0

pub fn Tasting.scores(self) -> List<Int?> { [@salt.map(n => Int(n)), @heat.map(n => Int(n))] }

// Tasters and dishes are named by their numbers.
pub fn panel_from(tastings: [Tasting]) -> Panel {
  rows = tastings.map(tasting => {
    cells = tasting.scores().map(score => score.map(n => "{n}") else "")
    "{tasting.taster},{tasting.dish},{cells.join(",")}"
  })

  panel_of(rows.map(row => row[..]))
}
