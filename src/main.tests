// These tests run the real main on a simulated machine.
import server/scenarios { CommandResult, run_command, write_file }

// Runs main once, on a new machine that has just these files.
pub fn run_main(arguments: Str, files: [(Str, Text)] = []) -> CommandResult {
  var result = CommandResult {}
  scenarios.run(main, autostart: false, () => {
    for (name, text) in files { write_file(name, text) }
    result = run_command(arguments)
  })

  result
}

// With no flow, A takes a hundredth of the acid and leaves the rinse with a hundredth of that.
const line = """
  bath acid 10 L
    holds nitric 100 g/L
    renew when nitric below 98.5 g/L
  rinse water 9.9 L
    fresh water
  load trays film 150 mL
    film 100 mL after 10 s
  recipe etch
    dip acid 1 min drain 10 s
    dip water 1 min drain 10 s
  limit 150 mg
  flows 0 5 10 L/min
  """

const today = """
  rack A load trays recipe etch ready 08:00
  rack B load trays recipe etch ready 08:00
  """

fn with_tool(scene: fn()) {
  scenarios.run(main, autostart: false, files: [("line", line), ("today", today)], scene)
}

// Returns the part of a report that has this title.
fn part(result: CommandResult, title: Str) -> Text {
  found = result.stdout.split_text("\n\n").first_where(text => text.starts_with(title))
  (found else panic("the report has no such part")).trim_end()
}

test "renewals are given for today, and forecast" with scenarios {
  with_tool(() => {
    write_file("more", "bath soap 1 L\nbath spare 1 L\nrenew when nitric above 1 g/L")
    result = run_command("line today more --days 3")
    expect part(result, "Baths") == """
      Baths to renew today
      Time      Bath  Why
      08:02:10  acid  nitric below 98.5 g/L after B
      """
    expect part(result, "Forecast") == """
      Forecast for 3 working days like this one (today is day 1)
      Bath   Renewals  First due          Why
      acid          3  day 1 at 08:02:10  nitric below 98.5 g/L after B
      soap          0  no rule given
      spare         0  after day 3
      Every rack stays within the limit.
      """
  })
}

test "the report accounts for all of the acid" with scenarios {
  with_tool(() => {
    result = run_command("line today --flow 0")
    expect part(result, "Tanks") == """
      Tanks at the end of today
      Tank        nitric
      acid   100.000 g/L
      water    1.980 g/L
      """
    expect part(result, "Where") == """
      Where the material went today, in grams
      Substance  At start   + Added  = In tanks  + On racks  + Drained  + Dumped
      nitric     1000.000  1000.000    1019.602       0.298      0.000   980.100
      """
  })
}

test "--dips follows each rack from tank to tank" with scenarios {
  with_tool(() => {
    expect not run_command("line today").stdout.contains("The film")
    expect part(run_command("line today --flow 0 --dips"), "The film") == """
      The film that each rack carries out of each tank
      Rack  Tank   In        Out       Film mL       nitric
      A     acid   08:00:00  08:01:00      100  100.000 g/L
      A     water  08:01:10  08:02:10      100    1.000 g/L
      B     acid   08:01:10  08:02:10      100   99.000 g/L
      B     water  08:02:20  08:03:20      100    1.980 g/L
      """
  })
}

test "a plan that can't be used gets no report" with scenarios {
  with_tool(() => {
    write_file("pipes", "rinse a 1 L\noverflows to b\nrinse b 1 L\noverflows to a\n")
    expect run_command("line today pipes") == CommandResult {
      exit_code: 2,
      stderr: "carryover: pipes:1: the overflows run in a loop: a -> b -> a\n",
    }

    expect run_command("line x")
      == CommandResult { exit_code: 2, stderr: "carryover: \"x\": no such file or folder\n" }
    for arguments in [
      "",
      "line",
      "line today --flow -1",
      "line today --flow fast",
      "line today --days 0",
    ] {
      result = run_command(arguments)
      expect result.exit_code == 2 and result.stdout == ""
    }
  })
}

test "racks below a comment count when the lines end in a lone CR" with scenarios {
  with_tool(() => {
    write_file("morning", "rack A load trays recipe etch ready 08:00\n")
    write_file("rush", "# a rush order\rrack B load trays recipe etch ready 08:00\r")
    expect run_command("line morning rush").stdout.lines()[0]
      == "Lowest tested flow that keeps every rack within 150 mg: 5 L/min."
  })
}

test "a bath's morning strength isn't lost to a misspelling" with scenarios {
  with_tool(() => {
    write_file(
      "soap",
      "bath soap 1 L\nholds soda 9 g/L\nrenew when soda below 5 g/L\n" + "starts with Soda 4 g/L",
    )
    result = run_command("line today soap")
    expect result.exit_code == 2 and result.stderr.starts_with("carryover: soap:4: ")
  })
}

const cascade = """
  bath acid 20 L
    holds nitric 200 g/L
  rinse first 20 L
  rinse final 20 L
    fresh water
    overflows to first
  load tray film 50 mL
  recipe etch
    dip acid 5 min drain 0 s
    dip first 1 min drain 0 s
    dip final 1 min drain 0 s
  limit 0.2 mg
  """

// Writes the files `cascade`, `flows` and `racks`, which has racks A, B and C ready at these times.
fn write_cascade(times: [Str]) {
  write_file("cascade", cascade)
  write_file("flows", "flows 1 2 4 8 L/min")
  var racks = ""
  for at, time in times {
    racks += "rack {["A", "B", "C"][at]} load tray recipe etch ready {time}\n"
  }

  write_file("racks", racks)
}

test "midnight typed as 00:00 is refused" with scenarios {
  with_tool(() => {
    write_cascade(["23:55", "23:55", "00:00"])
    expect run_command("cascade flows racks") == CommandResult {
      exit_code: 2,
      stderr: "carryover: racks:3: no rack is ready between C and A, which are 12 hours or more "
        + "apart: write midnight as 24:00 and 1 a.m. as 25:00, or run separate days separately\n",
    }
  })
}

test "midnight typed as 24:00 follows the evening's racks" with scenarios {
  with_tool(() => {
    write_cascade(["23:55", "23:55", "24:00"])
    result = run_command("cascade flows racks --days 1")
    expect result.exit_code == 0
    expect result.stdout == """
      Lowest tested flow that keeps every rack within 0.2 mg: 2 L/min.

      Flows tested
      L/min  Water L  Racks over  Worst mg  Worst rack  Result
          1       17           1     0.246  C           FAIL
          2       34           0     0.169  C           pass
          4       68           0     0.090  C           pass
          8      136           0     0.038  C           pass

      Residue per rack at 2 L/min
      Rack  Recipe  Ready     Start     Finish    nitric mg  Total mg  Result
      A     etch    23:55:00  23:55:00  24:02:00      0.051     0.051  ok
      B     etch    23:55:00  24:00:00  24:07:00      0.113     0.113  ok
      C     etch    24:00:00  24:05:00  24:12:00      0.169     0.169  ok

      No bath needs renewing today.

      Forecast for 1 working day like this one (today is day 1)
      Bath  Renewals  First due      Why
      acid         0  no rule given
      Every rack stays within the limit.

      Tanks at the end of today
      Tank         nitric
      acid    198.504 g/L
      first  804.116 mg/L
      final    3.368 mg/L

      Where the material went today, in grams
      Substance  At start  + Added  = In tanks  + On racks  + Drained  + Dumped
      nitric     4000.000    0.000    3986.225       0.000     13.775     0.000

      """
  })
}

test "a gap of 12 hours is refused, but not a long day whose gaps are shorter" with scenarios {
  with_tool(() => {
    write_cascade(["06:00", "18:00"])
    refused = run_command("cascade flows racks")
    expect refused.exit_code == 2 and refused.stdout == "" and refused.stderr.contains("24:00")

    write_cascade(["06:00", "17:59", "24:00"])
    result = run_command("cascade flows racks --days 1")
    expect result.exit_code == 0
    expect result.stdout == """
      Lowest tested flow that keeps every rack within 0.2 mg: 1 L/min.

      Flows tested
      L/min  Water L  Racks over  Worst mg  Worst rack  Result
          1     1087           0     0.057  A           pass
          2     2174           0     0.051  A           pass
          4     4348           0     0.042  A           pass
          8     8696           0     0.029  A           pass

      Residue per rack at 1 L/min
      Rack  Recipe  Ready     Start     Finish    nitric mg  Total mg  Result
      A     etch    06:00:00  06:00:00  06:07:00      0.057     0.057  ok
      B     etch    17:59:00  17:59:00  18:06:00      0.057     0.057  ok
      C     etch    24:00:00  24:00:00  24:07:00      0.057     0.057  ok

      No bath needs renewing today.

      Forecast for 1 working day like this one (today is day 1)
      Bath  Renewals  First due      Why
      acid         0  no rule given
      Every rack stays within the limit.

      Tanks at the end of today
      Tank         nitric
      acid    198.504 g/L
      first  449.167 mg/L
      final    1.120 mg/L

      Where the material went today, in grams
      Substance  At start  + Added  = In tanks  + On racks  + Drained  + Dumped
      nitric     4000.000    0.000    3979.081       0.000     20.919     0.000

      """
  })
}

test "a misspelling under a rinse can't hide a spent bath" with scenarios {
  with_tool(() => {
    text = """
      bath acid 100 L
        holds nitric 200 g/L
      rinse first 10 L
        starts with Nitric 50 g/L
      bath still 10 L
        renew when nitric above 100 mg/L
      rinse final 10 L
        fresh water
      load l film 100 mL
      recipe p
        dip acid 1 min drain 0 s
        dip first 1 min drain 0 s
        dip still 1 min drain 0 s
        dip final 1 min drain 0 s
      rack A load l recipe p ready 08:00
      rack B load l recipe p ready 08:00
      limit 2 mg
      flows 1 4 L/min
      """

    write_file("spelled", text.replace("Nitric", "nitric"))
    expect part(run_command("spelled"), "Baths") == """
      Baths to renew today
      Time      Bath   Why
      08:03:00  still  nitric above 0.1 g/L after A
      08:04:00  still  nitric above 0.1 g/L after B
      """

    write_file("slip", text)
    expect run_command("slip") == CommandResult {
      exit_code: 2,
      stderr: "carryover: slip:4: no bath holds Nitric or has a rule for it: check the spelling, "
        + "or add `holds Nitric 0 g/L` under a bath\n",
    }
  })
}

// Writes the file `plan`, with these tanks and a recipe that dips in `acid` and then in `final`.
// Racks R1, R2 and so on are ready at these times. A semicolon stands for a line break.
fn write_dosed(tanks: Str, times: [Str], rest: Str) {
  var text = "{tanks}; load forceps film 100 mL;"
    + "recipe p; dip acid 60 s drain 0 s; dip final 60 s drain 0 s; {rest};"
  for at, time in times { text += "rack R{at + 1} load forceps recipe p ready {time};" }
  write_file("plan", text.replace(";", "\n"))
}

const nitric_bath = "bath acid 10 L; holds nitric 200 g/L;"
const final_rinse = "rinse final 20 L; fresh water"

test "`dose when due` is refused under a rinse, twice, or with no rule" with scenarios {
  with_tool(() => {
    rule = "renew when nitric below 195 g/L;"
    for (tanks, message) in [
      (
        "{rule} {final_rinse}; dose when due",
        "6: expected `fresh water`, `overflows to` or `starts with` under a rinse, but found dose",
      ),
      (
        "{rule} dose when due; dose when due; {final_rinse}",
        "5: this bath already has `dose when due`",
      ),
      (
        "dose when due; {final_rinse}",
        "3: this bath would never be due for a dose: add a `renew when` line",
      ),
    ] {
      write_dosed(nitric_bath + tanks, ["08:00"], "limit 250 mg; flows 1 8 L/min")
      expect run_command("plan")
        == CommandResult { exit_code: 2, stderr: "carryover: plan:{message}\n" }
    }
  })
}

test "a bath that's too dirty to dose is listed as a renewal, between its doses" with scenarios {
  with_tool(() => {
    write_dosed(
      "{nitric_bath} renew when nitric below 199 g/L; renew when soda above 1.5 g/L; dose when due;"
        + "bath soap 1000 L; holds soda 100 g/L; {final_rinse}",
      [],
      "recipe both; dip soap 60 s drain 0 s; dip acid 60 s drain 0 s; limit 50 g; flows 1 L/min;"
        + ["A", "B", "C"].map(name => "rack {name} load forceps recipe both ready 08:00").join(";"),
    )

    // Each rack brings in 10 g of soda, and leaves with 1/101 of all that's in the bath.
    result = run_command("plan --days 1")
    expect part(result, "Baths to renew") == """
      Baths to renew today
      Time      Bath  Why
      08:03:00  acid  soda above 1.5 g/L after B
      """
    expect part(result, "Baths to dose") == """
      Baths to dose today
      Time      Bath  Substance   Add g  Why
      08:02:00  acid  nitric     19.802  nitric below 199 g/L after A
      08:04:00  acid  nitric     19.802  nitric below 199 g/L after C
      """
    expect part(result, "Forecast") == """
      Forecast for 1 working day like this one (today is day 1)
      Bath  Renewals  First due          Why
      acid         1  day 1 at 08:03:00  soda above 1.5 g/L after B
      soap         0  no rule given
      Doses for acid: 2, the first on day 1 at 08:02:00.
      Every rack stays within the limit.
      """
  })
}

test "a dose has a row for each substance that it adds, however little" with scenarios {
  with_tool(() => {
    write_dosed(
      "bath acid 10 L; holds dye 0.001 mg/L; holds salt 1 g/L; holds nitric 200 g/L;"
        + "starts with dye 0 g/L; starts with nitric 170 g/L; renew when nitric below 180 g/L;"
        + "dose when due; {final_rinse}",
      ["08:00"],
      "limit 150 mg; flows 2 L/min",
    )
    expect part(run_command("plan"), "Baths") == """
      Baths to dose today
      Time      Bath  Substance    Add g  Why
      08:00:00  acid  dye          0.000  nitric below 180 g/L at the start
      08:00:00  acid  nitric     300.000  nitric below 180 g/L at the start
      """
  })
}

test "with no dose today, the report says so after the renewals" with scenarios {
  with_tool(() => {
    write_file("dosed", line.replace("98.5 g/L", "50 g/L\ndose when due"))
    expect run_command("dosed today").stdout
      .contains("\nNo bath needs renewing today.\n\nNo bath needs dosing today.\n\nForecast ")
  })
}

test "a dose takes the place of a renewal, today and in the forecast" with scenarios {
  with_tool(() => {
    write_dosed(
      "{nitric_bath} renew when nitric below 195 g/L; dose when due; {final_rinse}",
      ["08:00", "08:02", "08:04", "08:06"],
      "limit 250 mg; flows 1 8 L/min",
    )
    result = run_command("plan --days 3")
    expect result.exit_code == 0
    expect result.stdout == """
      Lowest tested flow that keeps every rack within 250 mg: 8 L/min.

      Flows tested
      L/min  Water L  Racks over  Worst mg  Worst rack  Result
          1        8           2   323.420  R4          FAIL
          8       64           0   115.810  R4          pass

      Residue per rack at 8 L/min
      Rack  Recipe  Ready     Start     Finish    nitric mg  Total mg  Result
      R1    p       08:00:00  08:00:00  08:02:00     66.920    66.920  ok
      R2    p       08:02:00  08:02:00  08:04:00     96.309    96.309  ok
      R3    p       08:04:00  08:04:00  08:06:00    108.847   108.847  ok
      R4    p       08:06:00  08:06:00  08:08:00    115.810   115.810  ok

      No bath needs renewing today.

      Baths to dose today
      Time      Bath  Substance   Add g  Why
      08:05:00  acid  nitric     59.402  nitric below 195 g/L after R3

      Forecast for 3 working days like this one (today is day 1)
      Bath  Renewals  First due    Why
      acid         0  after day 3
      Doses for acid: 4, the first on day 1 at 08:05:00.
      Every rack stays within the limit.

      Tanks at the end of today
      Tank        nitric
      acid   198.000 g/L
      final    1.158 g/L

      Where the material went today, in grams
      Substance  At start  + Added  = In tanks  + On racks  + Drained  + Dumped
      nitric     2000.000   59.402    2003.162       0.388     55.852     0.000

      """
  })
}

test "one dose brings up every weak substance, and leaves the strong ones" with scenarios {
  with_tool(() => {
    write_dosed(
      "{nitric_bath} holds dichromate 20 g/L; holds wetter 2 g/L; holds iron 0 g/L;"
        + "starts with nitric 170 g/L; starts with dichromate 19 g/L; starts with wetter 3 g/L;"
        + "starts with iron 4 g/L; renew when dichromate below 15 g/L;"
        + "renew when nitric below 180 g/L; dose when due; {final_rinse}",
      ["08:00"],
      "limit 150 mg; flows 2 L/min",
    )
    result = run_command("plan --days 1")
    expect result.exit_code == 0
    expect result.stdout == """
      Lowest tested flow that keeps every rack within 150 mg: 2 L/min.

      Flows tested
      L/min  Water L  Racks over  Worst mg  Worst rack  Result
          2        4           0   102.248  R1          pass

      Residue per rack at 2 L/min
      Rack  Recipe  Ready     Start     Finish    nitric mg  dichromate mg  wetter mg  iron mg  Total mg  Result
      R1    p       08:00:00  08:00:00  08:02:00     90.086          9.009      1.352    1.802   102.248  ok

      No bath needs renewing today.

      Baths to dose today
      Time      Bath  Substance     Add g  Why
      08:00:00  acid  nitric      300.000  nitric below 180 g/L at the start
      08:00:00  acid  dichromate   10.000  nitric below 180 g/L at the start

      Forecast for 1 working day like this one (today is day 1)
      Bath  Renewals  First due    Why
      acid         0  after day 1
      Doses for acid: 1, the first on day 1 at 08:00:00.
      Every rack stays within the limit.

      Tanks at the end of today
      Tank         nitric   dichromate       wetter         iron
      acid    198.000 g/L   19.800 g/L    2.970 g/L    3.960 g/L
      final  900.858 mg/L  90.086 mg/L  13.513 mg/L  18.017 mg/L

      Where the material went today, in grams
      Substance   At start  + Added  = In tanks  + On racks  + Drained  + Dumped
      nitric      1700.000  300.000    1998.017       0.090      1.893     0.000
      dichromate   190.000   10.000     199.802       0.009      0.189     0.000
      wetter        30.000    0.000      29.970       0.001      0.028     0.000
      iron          40.000    0.000      39.960       0.002      0.038     0.000

      """
  })
}

test "a bath's first dose may be on a later day, or never" with scenarios {
  with_tool(() => {
    write_dosed(
      "{nitric_bath} renew when nitric below 198 g/L; dose when due;"
        + "bath spare 10 L; holds citric 50 g/L; renew when citric below 40 g/L; dose when due;"
        + final_rinse,
      ["08:00"],
      "limit 150 mg; flows 2 L/min",
    )
    result = run_command("plan --days 4")
    expect result.exit_code == 0
    expect result.stdout == """
      Lowest tested flow that keeps every rack within 150 mg: 2 L/min.
      Warning: at that flow, rack R1 is over the limit on day 2.
      No tested flow passes all 4 days.

      Flows tested
      L/min  Water L  Racks over  Worst mg  Worst rack  Result
          2        4           0    90.086  R1          pass

      Residue per rack at 2 L/min
      Rack  Recipe  Ready     Start     Finish    nitric mg  citric mg  Total mg  Result
      R1    p       08:00:00  08:00:00  08:02:00     90.086      0.000    90.086  ok

      No bath needs renewing today.

      No bath needs dosing today.

      Forecast for 4 working days like this one (today is day 1)
      Bath   Renewals  First due    Why
      acid          0  after day 4
      spare         0  after day 4
      Doses for acid: 2, the first on day 2 at 08:01:00.
      Doses for spare: none.
      Warning: on day 2, rack R1 is over the limit.

      Tanks at the end of today
      Tank         nitric      citric
      acid    198.000 g/L  0.000 mg/L
      spare    0.000 mg/L  50.000 g/L
      final  900.858 mg/L  0.000 mg/L

      Where the material went today, in grams
      Substance  At start  + Added  = In tanks  + On racks  + Drained  + Dumped
      nitric     2000.000    0.000    1998.017       0.090      1.893     0.000
      citric      500.000    0.000     500.000       0.000      0.000     0.000

      """
  })
}

test "one bath is renewed while another is dosed, at every setting" with scenarios {
  with_tool(() => {
    text = """
      bath degrease 5 L; holds alkali 50 g/L; renew when alkali below 47.5 g/L
      rinse wash 5 L; fresh water 0 1 L/min
      {nitric_bath} renew when nitric below 196.5 g/L; dose when due
      {final_rinse} 2 6 12 L/min
      load forceps film 100 mL
      recipe p
        dip degrease 60 s drain 0 s
        dip wash 30 s drain 0 s
        dip acid 60 s drain 0 s
        dip final 60 s drain 0 s
      rack R1 load forceps recipe p ready 08:00
      rack R2 load forceps recipe p ready 08:03
      rack R3 load forceps recipe p ready 08:06
      rack R4 load forceps recipe p ready 08:09
      limit 150 mg
      """

    write_file("plan", text.replace(";", "\n"))
    result = run_command("plan --days 5")
    expect result.exit_code == 0
    expect result.stdout == """
      Lowest tested setting that keeps every rack within 150 mg: 6 L/min (wash 0, final 6).

      Settings in L/min (2 of 6 shown)
      wash  final  Water L  Racks over  Worst mg  Worst rack  Result
         0      2       25           3   238.039  R4          FAIL
         0      6       75           0   119.008  R4          pass

      Residue per rack at 6 L/min (wash 0, final 6)
      Rack  Recipe  Ready     Start     Finish    alkali mg  nitric mg  Total mg  Result
      R1    p       08:00:00  08:00:00  08:03:30      0.004     73.147    73.151  ok
      R2    p       08:03:00  08:03:00  08:06:30      0.013    102.125   102.137  ok
      R3    p       08:06:00  08:06:00  08:09:30      0.026    114.615   114.641  ok
      R4    p       08:09:00  08:09:00  08:12:30      0.045    118.963   119.008  ok

      Baths to renew today
      Time      Bath      Why
      08:07:00  degrease  alkali below 47.5 g/L after R3

      Baths to dose today
      Time      Bath  Substance   Add g  Why
      08:05:30  acid  nitric     39.408  nitric below 196.5 g/L after R2
      08:11:30  acid  nitric     39.408  nitric below 196.5 g/L after R4

      Forecast for 5 working days like this one (today is day 1)
      Bath      Renewals  First due          Why
      degrease         6  day 1 at 08:07:00  alkali below 47.5 g/L after R3
      acid             0  after day 5
      Doses for acid: 10, the first on day 1 at 08:05:30.
      Every rack stays within the limit.

      Tanks at the end of today
      Tank           alkali       nitric
      degrease   49.000 g/L   0.000 mg/L
      wash        3.751 g/L   0.000 mg/L
      acid      92.914 mg/L  200.000 g/L
      final      0.448 mg/L    1.190 g/L

      Where the material went today, in grams
      Substance  At start  + Added  = In tanks  + On racks  + Drained  + Dumped
      alkali      250.000  250.000     264.692       0.000      0.010   235.298
      nitric     2000.000   78.816    2023.793       0.409     54.614     0.000

      """
  })
}

test "what builds up in a dosed bath can fail a flow on a later day" with scenarios {
  with_tool(() => {
    text = """
      bath degrease 5 L; holds alkali 50 g/L
      bath acid 2 L; holds nitric 20 g/L; renew when nitric below 18.5 g/L; dose when due
      rinse final 10 L; fresh water
      load forceps film 100 mL
      recipe p
        dip degrease 60 s drain 0 s
        dip acid 60 s drain 0 s
        dip final 120 s drain 0 s
      rack R1 load forceps recipe p ready 08:00
      rack R2 load forceps recipe p ready 08:05
      limit 12 mg
      flows 6 12 24 L/min
      """

    write_file("plan", text.replace(";", "\n"))
    result = run_command("plan --days 10")
    expect result.exit_code == 0
    expect result.stdout == """
      Lowest tested flow that keeps every rack within 12 mg: 6 L/min.
      Warning: at that flow, rack R1 is over the limit on day 6.
      Lowest tested flow that passes all 10 days: 12 L/min.

      Flows tested
      L/min  Water L  Racks over  Worst mg  Worst rack  Result
          6       54           0     7.233  R2          pass
         12      108           0     2.147  R2          pass
         24      216           0     0.213  R2          pass

      Residue per rack at 6 L/min
      Rack  Recipe  Ready     Start     Finish    alkali mg  nitric mg  Total mg  Result
      R1    p       08:00:00  08:00:00  08:04:00      0.723      5.782     6.505  ok
      R2    p       08:05:00  08:05:00  08:09:00      1.434      5.800     7.233  ok

      No bath needs renewing today.

      Baths to dose today
      Time      Bath  Substance  Add g  Why
      08:07:00  acid  nitric     3.719  nitric below 18.5 g/L after R2

      Forecast for 10 working days like this one (today is day 1)
      Bath      Renewals  First due      Why
      degrease         0  no rule given
      acid             0  after day 10
      Doses for acid: 10, the first on day 1 at 08:07:00.
      Warning: on day 6, rack R1 is over the limit.

      Tanks at the end of today
      Tank           alkali       nitric
      degrease   48.020 g/L   0.000 mg/L
      acid        4.601 g/L   20.000 g/L
      final     14.332 mg/L  57.992 mg/L

      Where the material went today, in grams
      Substance  At start  + Added  = In tanks  + On racks  + Drained  + Dumped
      alkali      250.000    0.000     249.445       0.002      0.553     0.000
      nitric       40.000    3.719      40.580       0.012      3.127     0.000

      """
  })
}
