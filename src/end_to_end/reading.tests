// Reading a plan's files, and refusing a plan that can't be used.
import server/scenarios
import ../main { run_main }
import ./samples { cascade, cascade_flows, one_rack, one_rinse, racks_at, two_racks }
import ./tool { refusal, run_files, run_plan, saved_report, section, verdict }

test "a plan that can't be used gets no report" with scenarios {
  plan = one_rinse + two_racks
  pipes = "rinse a 1 L; overflows to b; rinse b 1 L; overflows to a"
  expect run_files([("plan", plan), ("pipes", pipes)])
    == refusal("pipes:1: the overflows run in a loop: a -> b -> a")
  expect run_main("plan x", [("plan", plan)]) == refusal("\"x\": no such file or folder")

  for result in [
    run_files([]),
    run_plan(one_rinse),
    run_plan(plan, "--flow -1"),
    run_plan(plan, "--flow fast"),
    run_plan(plan, "--days 0"),
  ] {
    expect result.exit_code == 2 and result.stdout == ""
  }
}

test "a loop is refused, and a rinse that only leads into it isn't named" with scenarios {
  plan = """
    bath acid 10 L; holds nitric 200000 mg/L
    rinse feed 20 L; fresh water; overflows to first
    rinse first 20 L; overflows to final
    rinse final 20 L; overflows to first
    load l film 100 mL
    recipe r; dip acid 60 s drain 0 s; dip final 60 s drain 0 s
    rack A load l recipe r ready 08:00
    limit 1 mg; flows 1 L/min
    """

  expect run_plan(plan) == refusal("plan:6: the overflows run in a loop: first -> final -> first")
}

test "a plan can be in two files, with other units and line breaks" with scenarios {
  today = "# a rush order\rrack B load l recipe r ready 8:05\r"
    + "# the first rack\rrack A load l recipe r ready 08:00\r"
  line = """
    limit 0.001 g
    flows 4 1 4 L/min
    recipe r
      dip acid 0.25 h drain 10 s
      dip first 1.5 min drain 10 s
      dip final 90 s drain 10 s
    load l film 0.1 L
    bath acid 10000 mL
      holds nitric 200 g/L
      starts with nitric 170 g/L # titrated
      renew when nitric below 180 g/L
    rinse first 20 L
      overflows to drain
    rinse final 20 L
      fresh water
      overflows to first

    """

  result = run_files([("today", today), ("line", line.replace("\n", "\r\n"))], "--days 1")
  expect result.exit_code == 0 and result.stdout == saved_report("two_files.txt")
}

test "racks below a comment count when the lines end in a lone CR" with scenarios {
  rush = "# a rush order\rrack B load trays recipe etch ready 08:00\r"
  expect verdict(run_files([("line", one_rinse), ("morning", one_rack), ("rush", rush)]))
    == "Lowest tested flow that keeps every rack within 150 mg: 5 L/min."
}

test "a bath's morning strength isn't lost to a misspelling" with scenarios {
  soap = "bath soap 1 L; holds soda 9 g/L; renew when soda below 5 g/L; starts with Soda 4 g/L"
  result = run_files([("plan", one_rinse + two_racks), ("soap", soap)])
  expect result.exit_code == 2 and result.stderr.starts_with("carryover: soap:4: ")
}

test "a misspelling under a rinse can't hide a spent bath" with scenarios {
  plan = """
    bath acid 100 L
      holds nitric 200 g/L
    rinse first 10 L
      starts with Nitric 50 g/L
    bath still 10 L
      renew when nitric above 100 mg/L
    rinse final 10 L
      fresh water
    load l film 100 mL
    recipe p
      dip acid 1 min drain 0 s
      dip first 1 min drain 0 s
      dip still 1 min drain 0 s
      dip final 1 min drain 0 s
    rack A load l recipe p ready 08:00
    rack B load l recipe p ready 08:00
    limit 2 mg
    flows 1 4 L/min
    """

  expect section(run_plan(plan.replace("Nitric", "nitric")), "Baths") == """
    Baths to renew today
    Time      Bath   Why
    08:03:00  still  nitric above 0.1 g/L after A
    08:04:00  still  nitric above 0.1 g/L after B
    """
  expect run_plan(plan) == refusal(
    "plan:4: no bath holds Nitric or has a rule for it: check the spelling, "
      + "or add `holds Nitric 0 g/L` under a bath"
  )
}

test "midnight typed as 00:00 is refused" with scenarios {
  racks = racks_at(["23:55", "23:55", "00:00"])
  expect run_files([("line", cascade), ("flows", cascade_flows), ("racks", racks)]) == refusal(
    "racks:3: no rack is ready between C and A, which are 12 hours or more apart: "
      + "write midnight as 24:00 and 1 a.m. as 25:00, or run separate days separately"
  )
}

test "midnight typed as 24:00 follows the evening's racks" with scenarios {
  result = run_plan(cascade + cascade_flows + racks_at(["23:55", "23:55", "24:00"]), "--days 1")
  expect section(result, "Residue").contains("\nC     etch    24:00:00  24:05:00  24:12:00 ")
  expect result.exit_code == 0 and result.stdout == saved_report("past_midnight.txt")
}

test "a gap of 12 hours is refused, but not a long day whose gaps are shorter" with scenarios {
  refused = run_plan(cascade + cascade_flows + racks_at(["06:00", "18:00"]))
  expect refused.exit_code == 2 and refused.stdout == "" and refused.stderr.contains("24:00")

  result = run_plan(cascade + cascade_flows + racks_at(["06:00", "17:59", "24:00"]), "--days 1")
  expect result.exit_code == 0 and result.stdout == saved_report("long_day.txt")
}
