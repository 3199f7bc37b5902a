// The command: it reads the two files, saves the charts and prints the report.
import cli
import io
import system
import ./analysis
import ./panel
import ./poster
import ./report
import ./scale { Scale }
import ./sheet
import ./targets

// Corrects tasting scores for harsh and generous tasters, and compares each dish with its target.
data Options {
  scores: cli.File,   // a CSV file with the columns taster and dish, and one for each quality
  targets: cli.File,  // a CSV file with the column dish and some qualities; dish * means the rest
  out: cli.File?,     // save the radar charts in this SVG file
  min: i32 = 0,       // the lowest score on the scale
  max: i32 = 10,      // the highest score on the scale
} where min < max, "--min has to be less than --max"

Options is cli.Cli { scores as "SCORES", targets as "TARGETS", out as "-o --out" }

type Failure = bad_data(Text) | bad_usage(Text) | read_failed(Text) | write_failed(Text)

// Reads a file and parses it, and adds the file's name to any problem.
fn load<T: Owned>(file: cli.File, parse: fn(Str) -> T fails sheet.Problem) -> T {
  text = io.read_text(file.path()) catch e { fail Failure.read_failed("{e}") }
  parse(text) catch problem {
    fail Failure.bad_data("{file.text()}:{problem.line}: {problem.message}")
  }
}

fn save_charts(out: cli.File, svg: Str, options: Options) {
  if io.is_same_file(out.path(), options.scores.path())
      or io.is_same_file(out.path(), options.targets.path()) {
    fail Failure.bad_usage("--out would overwrite an input")
  }

  io.save_or_print(out.path(), add => add(svg))
}

fn run(options: Options) {
  // The two files are read on the scale that was asked for, and analyzed on it as they were read.
  claim before analysis.analyze(given, levels, range) {
    range.low == options.min
      and range.high == options.max
      and (any panel.read(_, read_on) returned read { read_on == range and identical(read, given) })
      and (any targets.read(_, _, _) returned read { read == levels })
      and every target in levels { targets.fits(target, given, range) }
  }

  // The charts and the report show that analysis.
  claim before poster.svg(given, shown) {
    any analysis.analyze(analyzed, _, _) returned found {
      identical(analyzed, given) and identical(found, shown)
    }
  }

  claim before report.text(given, shown) {
    any analysis.analyze(analyzed, _, _) returned found {
      identical(analyzed, given) and identical(found, shown)
    }
  }

  range = Scale { low: options.min, high: options.max }
  scores = load(options.scores, text => panel.read(text, range))
  aims = load(options.targets, text => targets.read(text, scores, range))
  results = analysis.analyze(scores, aims, range)
  if options.out is some(out) {
    save_charts(out, poster.svg(scores, results), options) catch io.Error(e) {
      fail Failure.write_failed("the charts weren't saved: {e}")
    }
  }

  io.with_stdout(add => add(report.text(scores, results))) catch e {
    fail Failure.write_failed("the report is incomplete: {e}")
  }
}

fn complain(exit_code: u8, message: Str) -> u8 {
  io.report(exit_code, "radar: {system.unquoted_line(message)}")
}

fn main() -> u8 {
  options = cli.read<Options>("radar") catch e { return cli.report(e) }
  run(options) catch failure {
    return match failure {
      :bad_data(message) => complain(1, message)
      :bad_usage(message) | :read_failed(message) => complain(2, message)
      :write_failed(message) => complain(3, message)
    }
  }

  0
}
