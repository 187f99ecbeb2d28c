// carryover FILE...
//
// Exits with 0 if some setting passes, 1 if none does, 2 for a plan that can't be used, and 3 if
// the report couldn't be written.
import cli
import io
import system
import ./findings
import ./forecast
import ./plan { Plan }
import ./report
import ./search
import ./statements { Source }

// Follows the liquid on racks from tank to tank, and finds the lowest rinse flow that cleans them.
data Options {
  files: Files,          // the tanks, recipes and racks, in one file or several
  flow: LitresAMinute?,  // test just this flow at the shared valve, in L/min
  set: List<Text>,       // give a rinse its own valve at just this flow, in L/min
  days: Days = 30,       // forecast for this many working days
  dips: Bool,            // also list every dip, with the film that it leaves
}

type Files = List<cli.File> where it.size > 0
type LitresAMinute = Decimal(6) where 0 <= it <= 1_000_000
type Days = Int where 1 <= it <= 3650

Options is cli.Cli { files as "FILE", set as "--set RINSE=FLOW" }

fn read_plan(options: Options) -> Plan {
  sources = options.files.map(file => Source { name: file.text(), text: io.read_text(file.path()) })
  plan.read(sources, options.flow?.units, options.set)
}

fn complain(exit_code: u8, message: Str) -> u8 {
  io.report(exit_code, "carryover: {system.unquoted_line(message)}")
}

fn main() -> u8 {
  // The harm: a flow passes on hours of rinsing that come from a rack put on the wrong day.
  claim before search.find_setting(given, _) { given.has_no_long_gap() }

  // The forecast is of the setting that's reported.
  claim before forecast.look_ahead(_, _, setting, _) {
    last search.find_setting returned found and setting == found.reported.setting
  }

  // The harm: a slip in --days starts a run that never seems to end.
  claim before forecast.look_ahead(_, _, _, days) { days <= 3650 }
  claim before search.lowest_lasting_setting(_, _, days) { days <= 3650 }

  options = cli.read<Options>("carryover") catch e { return cli.report(e) }
  today = read_plan(options) catch e {
    return match e {
      statements.Problem(problem) => complain(2, problem.message)
      io.Error(reason) => complain(2, "{reason}")
    }
  }

  found = findings.work_out(today, options.days)
  text = report.text(today, found, options.dips)
  io.with_stdout(add => add(text)) catch e {
    return complain(3, "the report is incomplete: {e.text()}")
  }

  if found.has_passed { 0 } else { 1 }
}
