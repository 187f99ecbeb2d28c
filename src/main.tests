// These tests run the real main on a simulated machine.
import server/scenarios { CommandResult, run_command, write_file }

// Runs main once, on a new machine that has just these files.
pub fn run_main(arguments: Str, files: [(Str, Text)] = []) -> CommandResult {
  var result = CommandResult {}
  scenarios.run(main, autostart: false, () => {
    for (name, text) in files { write_file(name, text) }
    result = run_command(arguments)
  })

  result
}

// With no flow, A takes a hundredth of the acid and leaves the rinse with a hundredth of that.
const line = """
  bath acid 10 L
    holds nitric 100 g/L
    renew when nitric below 98.5 g/L
  rinse water 9.9 L
    fresh water
  load trays film 150 mL
    film 100 mL after 10 s
  recipe etch
    dip acid 1 min drain 10 s
    dip water 1 min drain 10 s
  limit 150 mg
  flows 0 5 10 L/min
  """

const today = """
  rack A load trays recipe etch ready 08:00
  rack B load trays recipe etch ready 08:00
  """

fn with_tool(scene: fn()) {
  scenarios.run(main, autostart: false, files: [("line", line), ("today", today)], scene)
}

// Returns the part of a report that has this title.
fn part(result: CommandResult, title: Str) -> Text {
  found = result.stdout.split_text("\n\n").first_where(text => text.starts_with(title))
  (found else panic("the report has no such part")).trim_end()
}

test "the report accounts for all of the acid" with scenarios {
  with_tool(() => {
    result = run_command("line today --flow 0")
    expect part(result, "Tanks") == """
      Tanks at the end of today
      Tank        nitric
      acid   100.000 g/L
      water    1.980 g/L
      """
    expect part(result, "Where") == """
      Where the material went today, in grams
      Substance  At start   + Added  = In tanks  + On racks  + Drained  + Dumped
      nitric     1000.000  1000.000    1019.602       0.298      0.000   980.100
      """
  })
}

test "--dips follows each rack from tank to tank" with scenarios {
  with_tool(() => {
    expect not run_command("line today").stdout.contains("The film")
    expect part(run_command("line today --flow 0 --dips"), "The film") == """
      The film that each rack carries out of each tank
      Rack  Tank   In        Out       Film mL       nitric
      A     acid   08:00:00  08:01:00      100  100.000 g/L
      A     water  08:01:10  08:02:10      100    1.000 g/L
      B     acid   08:01:10  08:02:10      100   99.000 g/L
      B     water  08:02:20  08:03:20      100    1.980 g/L
      """
  })
}

test "a plan that can't be used gets no report" with scenarios {
  with_tool(() => {
    write_file("pipes", "rinse a 1 L\noverflows to b\nrinse b 1 L\noverflows to a\n")
    expect run_command("line today pipes") == CommandResult {
      exit_code: 2,
      stderr: "carryover: pipes:1: the overflows run in a loop: a -> b -> a\n",
    }

    expect run_command("line x")
      == CommandResult { exit_code: 2, stderr: "carryover: \"x\": no such file or folder\n" }
    for arguments in [
      "",
      "line",
      "line today --flow -1",
      "line today --flow fast",
      "line today --days 0",
    ] {
      result = run_command(arguments)
      expect result.exit_code == 2 and result.stdout == ""
    }
  })
}

test "racks below a comment count when the lines end in a lone CR" with scenarios {
  with_tool(() => {
    write_file("morning", "rack A load trays recipe etch ready 08:00\n")
    write_file("rush", "# a rush order\rrack B load trays recipe etch ready 08:00\r")
    expect run_command("line morning rush").stdout.lines()[0]
      == "Lowest tested flow that keeps every rack within 150 mg: 5 L/min."
  })
}

test "a bath's morning strength isn't lost to a misspelling" with scenarios {
  with_tool(() => {
    write_file(
      "soap",
      "bath soap 1 L\nholds soda 9 g/L\nrenew when soda below 5 g/L\n" + "starts with Soda 4 g/L",
    )
    result = run_command("line today soap")
    expect result.exit_code == 2 and result.stderr.starts_with("carryover: soap:4: ")
  })
}

const cascade = """
  bath acid 20 L
    holds nitric 200 g/L
  rinse first 20 L
  rinse final 20 L
    fresh water
    overflows to first
  load tray film 50 mL
  recipe etch
    dip acid 5 min drain 0 s
    dip first 1 min drain 0 s
    dip final 1 min drain 0 s
  limit 0.2 mg
  """

// Writes the files `cascade`, `flows` and `racks`, which has racks A, B and C ready at these times.
fn write_cascade(times: [Str]) {
  write_file("cascade", cascade)
  write_file("flows", "flows 1 2 4 8 L/min")
  var racks = ""
  for at, time in times {
    racks += "rack {["A", "B", "C"][at]} load tray recipe etch ready {time}\n"
  }

  write_file("racks", racks)
}

test "midnight typed as 00:00 is refused" with scenarios {
  with_tool(() => {
    write_cascade(["23:55", "23:55", "00:00"])
    expect run_command("cascade flows racks") == CommandResult {
      exit_code: 2,
      stderr: "carryover: racks:3: no rack is ready between C and A, which are 12 hours or more "
        + "apart: write midnight as 24:00 and 1 a.m. as 25:00, or run separate days separately\n",
    }
  })
}

test "midnight typed as 24:00 follows the evening's racks" with scenarios {
  with_tool(() => {
    write_cascade(["23:55", "23:55", "24:00"])
    result = run_command("cascade flows racks --days 1")
    expect result.exit_code == 0
    expect result.stdout == """
      Lowest tested flow that keeps every rack within 0.2 mg: 2 L/min.

      Flows tested
      L/min  Water L  Racks over  Worst mg  Worst rack  Result
          1       17           1     0.246  C           FAIL
          2       34           0     0.169  C           pass
          4       68           0     0.090  C           pass
          8      136           0     0.038  C           pass

      Residue per rack at 2 L/min
      Rack  Recipe  Ready     Start     Finish    nitric mg  Total mg  Result
      A     etch    23:55:00  23:55:00  24:02:00      0.051     0.051  ok
      B     etch    23:55:00  24:00:00  24:07:00      0.113     0.113  ok
      C     etch    24:00:00  24:05:00  24:12:00      0.169     0.169  ok

      No bath needs renewing today.

      Forecast for 1 working day like this one (today is day 1)
      Bath  Renewals  First due      Why
      acid         0  no rule given
      Every rack stays within the limit.

      Tanks at the end of today
      Tank         nitric
      acid    198.504 g/L
      first  804.116 mg/L
      final    3.368 mg/L

      Where the material went today, in grams
      Substance  At start  + Added  = In tanks  + On racks  + Drained  + Dumped
      nitric     4000.000    0.000    3986.225       0.000     13.775     0.000

      """
  })
}

test "a gap of 12 hours is refused, but not a long day whose gaps are shorter" with scenarios {
  with_tool(() => {
    write_cascade(["06:00", "18:00"])
    refused = run_command("cascade flows racks")
    expect refused.exit_code == 2 and refused.stdout == "" and refused.stderr.contains("24:00")

    write_cascade(["06:00", "17:59", "24:00"])
    result = run_command("cascade flows racks --days 1")
    expect result.exit_code == 0
    expect result.stdout == """
      Lowest tested flow that keeps every rack within 0.2 mg: 1 L/min.

      Flows tested
      L/min  Water L  Racks over  Worst mg  Worst rack  Result
          1     1087           0     0.057  A           pass
          2     2174           0     0.051  A           pass
          4     4348           0     0.042  A           pass
          8     8696           0     0.029  A           pass

      Residue per rack at 1 L/min
      Rack  Recipe  Ready     Start     Finish    nitric mg  Total mg  Result
      A     etch    06:00:00  06:00:00  06:07:00      0.057     0.057  ok
      B     etch    17:59:00  17:59:00  18:06:00      0.057     0.057  ok
      C     etch    24:00:00  24:00:00  24:07:00      0.057     0.057  ok

      No bath needs renewing today.

      Forecast for 1 working day like this one (today is day 1)
      Bath  Renewals  First due      Why
      acid         0  no rule given
      Every rack stays within the limit.

      Tanks at the end of today
      Tank         nitric
      acid    198.504 g/L
      first  449.167 mg/L
      final    1.120 mg/L

      Where the material went today, in grams
      Substance  At start  + Added  = In tanks  + On racks  + Drained  + Dumped
      nitric     4000.000    0.000    3979.081       0.000     20.919     0.000

      """
  })
}

test "a misspelling under a rinse can't hide a spent bath" with scenarios {
  with_tool(() => {
    text = """
      bath acid 100 L
        holds nitric 200 g/L
      rinse first 10 L
        starts with Nitric 50 g/L
      bath still 10 L
        renew when nitric above 100 mg/L
      rinse final 10 L
        fresh water
      load l film 100 mL
      recipe p
        dip acid 1 min drain 0 s
        dip first 1 min drain 0 s
        dip still 1 min drain 0 s
        dip final 1 min drain 0 s
      rack A load l recipe p ready 08:00
      rack B load l recipe p ready 08:00
      limit 2 mg
      flows 1 4 L/min
      """

    write_file("spelled", text.replace("Nitric", "nitric"))
    expect part(run_command("spelled"), "Baths") == """
      Baths to renew today
      Time      Bath   Why
      08:03:00  still  nitric above 0.1 g/L after A
      08:04:00  still  nitric above 0.1 g/L after B
      """

    write_file("slip", text)
    expect run_command("slip") == CommandResult {
      exit_code: 2,
      stderr: "carryover: slip:4: no bath holds Nitric or has a rule for it: check the spelling, "
        + "or add `holds Nitric 0 g/L` under a bath\n",
    }
  })
}
