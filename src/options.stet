// The command line, and the checks on it that need neither file.
import cli
import ./failure { wrong_option }
import ./score_sheet
import ./shortlist
import ./spelling { key_of }

// Corrects tasting scores for harsh and generous tasters, and compares each dish with its target.
pub data Options {
  scores: cli.File,   // a CSV file with the columns taster and dish, and one for each quality
  targets: cli.File,  // a CSV file with the column dish and some qualities; dish * means the rest
  out: cli.File?,     // save the radar charts in this SVG file
  min: i32 = 0,       // the lowest score on the scale
  max: i32 = 10,      // the highest score on the scale
  skip: List<Text>,   // leave out the columns with this name, which aren't qualities
  trials: Text?,      // the scores' column with this name tells a dish's trials apart
  control: Text?,     // compare a dish's trials with the one that has this label, and not its first
  shortlist: Text?,   // end the report with each group's N dishes that are closest to target
} where min < max, "--min has to be less than --max"

pub Options is cli.Cli {
  scores as "SCORES",
  targets as "TARGETS",
  out as "-o --out",
  skip as "--skip NAME",
  trials as "--trials NAME",
  control as "--control LABEL",
  shortlist as "--shortlist N"
}

// Refuses the names that are wrong whatever the files hold.
pub fn Options.check_names(self) {
  reserved = "the name can't be blank, taster or dish"
  for name in @skip {
    if is_reserved(name) { fail wrong_option("--skip", name, reserved) }
  }

  if @trials is some(name) {
    if is_reserved(name) { fail wrong_option("--trials", name, reserved) }
    if @skip.any(skipped => key_of(skipped) == key_of(name)) {
      fail wrong_option("--trials", name, "that column is skipped")
    }
  } else if @control is some(label) {
    fail wrong_option("--control", label, "it needs --trials")
  }
}

fn is_reserved(name: Str) -> Bool {
  key = key_of(name)
  key.is_empty() or score_sheet.name_columns.has(key)
}

pub fn Options.shortlist_length(self) -> shortlist.Length? {
  given = try @shortlist
  shortlist.read_length(given)
    else fail wrong_option("--shortlist", given, "it has to be a whole number, 1 or more")
}
