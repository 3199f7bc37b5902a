// The command: it reads the two files, saves the charts and prints the report.
import cli
import io
import system
import ./analysis
import ./comparison
import ./failure { Failure }
import ./loading
import ./options { Options }
import ./poster
import ./report
import ./scale { Scale }
import ./score_sheet
import ./shortlist
import ./targets

fn save_charts(out: cli.File, svg: Str, options: Options) {
  if io.is_same_file(out.path(), options.scores.path())
      or io.is_same_file(out.path(), options.targets.path()) {
    fail Failure.bad_usage("--out would overwrite an input")
  }

  io.save_or_print(out.path(), add => add(svg))
}

fn run(options: Options) {
  // The two files are read on the scale that was asked for, and analyzed on it as they were read.
  claim before analysis.analyze(given, levels, range) {
    range.low == options.min
      and range.high == options.max
      and (any score_sheet.read(_, read_on, _) returned read {
        read_on == range and identical(read, given)
      })
      and (any targets.read(_, _, _) returned read { read == levels })
      and every target in levels { targets.fits(target, given, range) }
  }

  // The charts and the report show that analysis.
  claim before poster.svg(given, shown, _) {
    any analysis.analyze(analyzed, _, _) returned found {
      identical(analyzed, given) and identical(found, shown)
    }
  }

  claim before report.text(given, shown, _) {
    any analysis.analyze(analyzed, _, _) returned found {
      identical(analyzed, given) and identical(found, shown)
    }
  }

  // The trials that they show were compared on it.
  claim before poster.svg(given, shown, pairs) {
    any comparison.compare_all(compared, used, _) returned found {
      identical(compared, given) and identical(used, shown) and found == pairs
    }
  }

  claim before report.text(given, shown, pairs) {
    any comparison.compare_all(compared, used, _) returned found {
      identical(compared, given) and identical(used, shown) and found == pairs
    }
  }

  // The shortlist was chosen from it, at the length that was asked for.
  claim before report.shortlist_section(given, lists) {
    any analysis.analyze(analyzed, _, _) returned found {
      identical(analyzed, given) and any shortlist.choose(used, length) returned chosen {
        identical(used, found)
          and chosen == lists
          and options.shortlist is some(asked)
          and shortlist.read_length(asked) == length
      }
    }
  }

  options.check_names()
  wanted = options.shortlist_length()
  range = Scale { low: options.min, high: options.max }
  (scores, aims) = loading.load(options, range)
  results = analysis.analyze(scores, aims, range)
  comparisons = comparison.compare_all(scores, results, options.control)
  if options.out is some(out) {
    save_charts(out, poster.svg(scores, results, comparisons), options) catch io.Error(e) {
      fail Failure.write_failed("the charts weren't saved: {e}")
    }
  }

  io.with_stdout(add => {
    add(report.text(scores, results, comparisons))
    if wanted is some(length) {
      add(report.shortlist_section(scores, shortlist.choose(results, length)))
    }
  }) catch e {
    fail Failure.write_failed("the report is incomplete: {e}")
  }
}

fn complain(exit_code: u8, message: Str) -> u8 {
  io.report(exit_code, "radar: {system.unquoted_line(message)}")
}

fn main() -> u8 {
  options = cli.read<Options>("radar") catch e { return cli.report(e) }
  run(options) catch failure {
    return match failure {
      :bad_data(message) => complain(1, message)
      :bad_usage(message) | :read_failed(message) => complain(2, message)
      :write_failed(message) => complain(3, message)
    }
  }

  0
}
