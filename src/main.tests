// These tests run the real main on a simulated machine.
import server/scenarios { CommandResult, run_command, write_file }

// With no flow, A takes a hundredth of the acid and leaves the rinse with a hundredth of that.
const line = """
  bath acid 10 L
    holds nitric 100 g/L
    renew when nitric below 98.5 g/L
  rinse water 9.9 L
    fresh water
  load trays film 150 mL
    film 100 mL after 10 s
  recipe etch
    dip acid 1 min drain 10 s
    dip water 1 min drain 10 s
  limit 150 mg
  flows 0 5 10 L/min
  """

const today = """
  rack A load trays recipe etch ready 08:00
  rack B load trays recipe etch ready 08:00
  """

fn with_tool(scene: fn()) {
  scenarios.run(main, autostart: false, files: [("line", line), ("today", today)], scene)
}

// Returns the part of a report that has this title.
fn part(result: CommandResult, title: Str) -> Text {
  found = result.stdout.split_text("\n\n").first_where(text => text.starts_with(title))
  (found else panic("the report has no such part")).trim_end()
}

test "the lowest passing flow comes first, and then each flow's result" with scenarios {
  with_tool(() => {
    result = run_command("line today")
    expect result.exit_code == 0 and result.stderr == ""
    expect result.stdout.lines()[0]
      == "Lowest tested flow that keeps every rack within 150 mg: 5 L/min."
    expect part(result, "Flows") == """
      Flows tested
      L/min  Water L  Racks over  Worst mg  Worst rack  Result
          0        0           1   198.000  B           FAIL
          5       17           0    93.802  B           pass
         10       33           0    48.249  B           pass
      """
    expect result.stdout.contains("Residue per rack at 5 L/min\n")
  })
}

test "when no flow passes, it says so and shows the racks that are over" with scenarios {
  with_tool(() => {
    result = run_command("line today --flow 0")
    expect result.exit_code == 1
    expect result.stdout.lines()[0] == "No tested flow keeps every rack within 150 mg."
    expect part(result, "Residue") == """
      Residue per rack at 0 L/min
      Rack  Recipe  Ready     Start     Finish    nitric mg  Total mg  Result
      A     etch    08:00:00  08:00:00  08:02:20    100.000   100.000  ok
      B     etch    08:00:00  08:01:10  08:03:30    198.000   198.000  OVER
      """
  })
}

test "renewals are given for today, and forecast" with scenarios {
  with_tool(() => {
    write_file("more", "bath soap 1 L\nbath spare 1 L\nrenew when nitric above 1 g/L")
    result = run_command("line today more --days 3")
    expect part(result, "Baths") == """
      Baths to renew today
      Time      Bath  Why
      08:02:10  acid  nitric below 98.5 g/L after B
      """
    expect part(result, "Forecast") == """
      Forecast for 3 working days like this one (today is day 1)
      Bath   Renewals  First due          Why
      acid          3  day 1 at 08:02:10  nitric below 98.5 g/L after B
      soap          0  no rule given
      spare         0  after day 3
      Every rack stays within the limit.
      """
  })
}

test "a flow that passes today but not tomorrow gets a warning" with scenarios {
  with_tool(() => {
    write_file("one", "rack A load trays recipe etch ready 08:00")
    result = run_command("line one")
    expect result.exit_code == 0 and result.stdout.contains("No bath needs renewing today.")
    expect part(result, "Forecast").ends_with("Warning: on day 2, rack A is over the limit.")
  })
}

test "the report accounts for all of the acid" with scenarios {
  with_tool(() => {
    result = run_command("line today --flow 0")
    expect part(result, "Tanks") == """
      Tanks at the end of today
      Tank        nitric
      acid   100.000 g/L
      water    1.980 g/L
      """
    expect part(result, "Where") == """
      Where the material went today, in grams
      Substance  At start   + Added  = In tanks  + On racks  + Drained  + Dumped
      nitric     1000.000  1000.000    1019.602       0.298      0.000   980.100
      """
  })
}

test "--dips follows each rack from tank to tank" with scenarios {
  with_tool(() => {
    expect not run_command("line today").stdout.contains("The film")
    expect part(run_command("line today --flow 0 --dips"), "The film") == """
      The film that each rack carries out of each tank
      Rack  Tank   In        Out       Film mL       nitric
      A     acid   08:00:00  08:01:00      100  100.000 g/L
      A     water  08:01:10  08:02:10      100    1.000 g/L
      B     acid   08:01:10  08:02:10      100   99.000 g/L
      B     water  08:02:20  08:03:20      100    1.980 g/L
      """
  })
}

test "a plan that can't be used gets no report" with scenarios {
  with_tool(() => {
    write_file("pipes", "rinse a 1 L\noverflows to b\nrinse b 1 L\noverflows to a\n")
    expect run_command("line today pipes") == CommandResult {
      exit_code: 2,
      stderr: "carryover: pipes:1: the overflows run in a loop: a -> b -> a\n",
    }

    expect run_command("line x")
      == CommandResult { exit_code: 2, stderr: "carryover: \"x\": no such file or folder\n" }
    for arguments in [
      "",
      "line",
      "line today --flow -1",
      "line today --flow fast",
      "line today --days 0",
    ] {
      result = run_command(arguments)
      expect result.exit_code == 2 and result.stdout == ""
    }
  })
}
