// Loads the two files, and decides which mistake is reported if there are several.
//
// Each file is read once, as bytes. layout.stet checks the shape of its rows and cuts out the
// skipped columns. What's left is text, which sheet.stet splits into rows of names and scores for
// score_sheet.read or targets.read.
import cli
import io
import ./failure { Failure, wrong_option }
import ./layout { Layout }
import ./options { Options }
import ./panel { Panel }
import ./scale { Scale }
import ./score_sheet
import ./sheet { Problem }
import ./targets { Target }

// Returns the scores, and each dish's target.
pub fn load(options: Options, scale: Scale) -> (Panel, List<Target>) {
  // A misspelled name leaves its column in, so it's reported before any mistake in that column.
  scores_layout = open(options.scores, score_sheet.name_columns)
  if options.trials is some(name) and scores_layout.lacks_column(name) {
    fail wrong_option("--trials", name, "the scores have no such column")
  }

  targets_if_opened = look_for_skipped(options, scores_layout)
  scores = parse(options.scores, scores_layout, options.skip, text => {
    score_sheet.read(text, scale, options.trials)
  })

  if options.control is some(label) and not scores.dishes.any(dish => dish.trial.has_label(label)) {
    fail wrong_option("--control", label, "no trial has that label")
  }

  targets_layout = targets_if_opened else open(options.targets, targets.name_columns)
  aims = parse(options.targets, targets_layout, options.skip, text => {
    targets.read(text, scores, scale)
  })

  (scores, aims)
}

fn open(file: cli.File, name_columns: [Str]) -> Layout {
  bytes = io.read(file.path()) catch e { fail Failure.read_failed("{e}") }
  Layout.of(bytes, name_columns)
}

// Refuses a skipped name that neither file has. The targets are only opened for a name that the
// scores lack, and then they're returned, since a pipe can't be read again.
fn look_for_skipped(options: Options, scores_layout: Layout) -> Layout? {
  unfound = options.skip.filter(name => scores_layout.lacks_column(name))
  if unfound.is_empty() { return none }

  targets_layout = open(options.targets, targets.name_columns)
  for name in unfound {
    if targets_layout.lacks_column(name) {
      fail wrong_option("--skip", name, "neither file has such a column")
    }
  }

  targets_layout
}

// Parses a file without its skipped columns, and adds the file's name to any problem.
fn parse<T: Owned>(
  file: cli.File,
  take layout: Layout,
  skipped: [Text],
  read_text: fn(Str) -> T fails Problem,
) -> T {
  misshapen = layout.first_misshapen_row()
  text = layout.without_columns(skipped).into_text()
    else fail Failure.read_failed("{io.error(file.path(), :not_utf8)}")
  parsed = read_text(text) catch problem { fail mistake_in(file, to_report(problem, misshapen)) }
  if misshapen is some(row) { fail mistake_in(file, row) }
  parsed
}

// The earlier mistake is reported, but a misshapen row may be why there seem to be no rows.
fn to_report(problem: Problem, misshapen: Problem?) -> Problem {
  row = misshapen else return problem
  if row.line <= problem.line or problem.is_lack_of_rows { row } else { problem }
}

fn mistake_in(file: cli.File, problem: Problem) -> Failure {
  :bad_data("{file.text()}:{problem.line}: {problem.message}")
}
