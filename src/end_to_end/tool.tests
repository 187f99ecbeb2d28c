// The tests in this folder run the real main on a simulated machine, by way of these helpers.
import server/scenarios { CommandResult }
import ../helpers { with_line_breaks }
import ../main { run_main }

// Runs the tool on these files, each a name and a text. A semicolon stands for a line break.
pub fn run_files(files: [(Str, Str)], options: Str = "") -> CommandResult {
  names = files.map(((name, _)) => name).join(" ")
  run_main("{names} {options}", files.map(((name, text)) => (name, with_line_breaks(text))))
}

// Runs the tool on one file, which is called `plan`.
pub fn run_plan(text: Str, options: Str = "") -> CommandResult {
  run_files([("plan", text)], options)
}

// Returns the lines at the top of a report, which say what flow or setting to use.
pub fn verdict(result: CommandResult) -> Text { result.stdout.cut_text("\n\n").0 }

// Returns the first section of a report whose title begins with these words.
pub fn section(result: CommandResult, title: Str) -> Text {
  found = result.stdout.split_text("\n\n").first_where(text => text.starts_with(title))
  (found else panic("the report has no such section")).trim_end()
}

const saved_reports: [(Str, Str)] = embed "reports/"

// Returns a whole report from reports/. A test makes its point first, and then compares it all.
pub fn saved_report(name: Str) -> Text {
  (_, text) = saved_reports.first_where(((saved, _)) => saved == name)
    else panic("there's no such file in reports/")
  text
}

// Returns how the tool ends when it refuses a plan.
pub fn refusal(message: Str) -> CommandResult {
  CommandResult { exit_code: 2, stderr: "carryover: {message}\n" }
}
