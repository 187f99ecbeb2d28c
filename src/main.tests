// The tests that run main are in end_to_end/, by subject.
import server/scenarios { CommandResult, run_command, write_file }

// Runs main once, on a new machine that has just these files.
pub fn run_main(arguments: Str, files: [(Str, Text)]) -> CommandResult {
  var result = CommandResult {}
  scenarios.run(main, autostart: false, () => {
    for (name, text) in files { write_file(name, text) }
    result = run_command(arguments)
  })

  result
}
