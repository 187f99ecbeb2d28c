// Today's flow, when no inlet has a valve of its own.
import server/scenarios
import ./samples { cascade, cascade_flows, one_rack, one_rinse, two_racks }
import ./tool { refusal, run_files, run_plan, saved_report, section, verdict }

test "the lowest passing flow comes first, and then each flow's result" with scenarios {
  result = run_plan(one_rinse + two_racks)
  expect result.exit_code == 0 and result.stderr == ""
  expect verdict(result) == "Lowest tested flow that keeps every rack within 150 mg: 5 L/min."
  expect section(result, "Flows") == """
    Flows tested
    L/min  Water L  Racks over  Worst mg  Worst rack  Result
        0        0           1   198.000  B           FAIL
        5       17           0    93.802  B           pass
       10       33           0    48.249  B           pass
    """
  expect result.stdout.contains("Residue per rack at 5 L/min\n")
}

test "when no flow passes, it says so and shows the racks that are over" with scenarios {
  result = run_plan(one_rinse + two_racks, "--flow 0")
  expect result.exit_code == 1
  expect verdict(result) == "No tested flow keeps every rack within 150 mg."
  expect section(result, "Residue") == """
    Residue per rack at 0 L/min
    Rack  Recipe  Ready     Start     Finish    nitric mg  Total mg  Result
    A     etch    08:00:00  08:00:00  08:02:20    100.000   100.000  ok
    B     etch    08:00:00  08:01:10  08:03:30    198.000   198.000  OVER
    """
}

// No rack uses the running rinses, so the report can be worked out by hand at any flow. A brings
// 1 g of soda to the still rinse, and B 10 g of nitric. Each leaves with a two-hundredth of what's
// there, and as much again overflows.
const mixed = """
  bath soap 10 L
    holds soda 10 g/L
    starts with soda 1 g/L
    renew when soda below 5 g/L
  bath acid 10 L
    holds nitric 100 g/L
    renew when nitric below 98.5 g/L
  rinse still 9.9 L
  rinse left 1 L
    fresh water
  rinse right 1 L
    fresh water
  load trays film 100 mL
    film 50 mL after 10 s
  recipe wash
    dip soap 1 min drain 0 s
    dip still 1 min drain 10 s
  recipe etch
    dip acid 1 min drain 0 s
    dip still 1 min drain 10 s
  rack A load trays recipe wash ready 08:00
  rack B load trays recipe etch ready 08:00
  flows 3 6 L/min
  """

test "a rack is reported as over when only its substances together are" with scenarios {
  result = run_plan("{mixed}; limit 52 mg")
  expect section(result, "Residue").ends_with("  4.950     50.000    54.950  OVER")
  expect result.exit_code == 1 and result.stdout == saved_report("over_only_together.txt")
}

test "--flow is taken exactly, and for each inlet" with scenarios {
  result = run_plan("{mixed}; limit 54.95 mg", "--flow 0.000059")
  expect result.exit_code == 0
  expect verdict(result).lines()[0]
    == "Lowest tested flow that keeps every rack within 54.95 mg: 0.000059 L/min at each of 2 inlets."
}

test "--flow needs no `flows` line, but one that's there is checked" with scenarios {
  plan = cascade + one_rack
  result = run_plan(plan, "--flow 3")
  expect result.exit_code == 0 and result.stdout.contains("Residue per rack at 3 L/min\n")
  expect run_plan(plan + cascade_flows, "--flow 3") == result

  expect run_files([("plan", plan), ("slip", "flows 1 2 L")], "--flow 3")
    == refusal("slip:1: expected a flow: a number, a space, and L/min")
  expect run_plan(plan)
    == refusal("the plan has no flows to test: add a line such as `flows 1 2 4 8 L/min`")
}

test "a line with no inlets still needs flows, and is given the lowest" with scenarios {
  plan = cascade.replace("fresh water", "") + one_rack
  expect run_plan(plan).stderr.contains("the plan has no flows to test")
  for result in [run_plan(plan + cascade_flows), run_plan(plan, "--flow 1")] {
    first_line = verdict(result).lines()[0]
    expect first_line.ends_with("within 0.2 mg: 1 L/min, though no rinse has fresh water.")
  }
}

// 12 L/min would pass if the inlets took their water in the order that they're written here.
test "the flow is the same whichever rinse is written first" with scenarios {
  first = "rinse first 20 L; fresh water; overflows to final;"
  final = "rinse final 20 L; fresh water;"
  rest = """
    bath acid 100 L; holds nitric 220000 mg/L
    load l film 160 mL
    recipe r; dip acid 300 s drain 0 s; dip first 30 s drain 0 s; dip final 30 s drain 0 s
    rack A load l recipe r ready 08:00
    rack B load l recipe r ready 08:00
    limit 77 mg; flows 8 12 16 L/min
    """

  result = run_plan(first + final + rest, "--days 1")
  swapped = run_plan(final + first + rest, "--days 1")
  expect verdict(swapped) == verdict(result)
  for title in ["Flows", "Residue"] { expect section(swapped, title) == section(result, title) }
  expect result.exit_code == 0 and result.stdout == saved_report("either_rinse_first.txt")
}

test "a residue exactly at the limit passes, and a bath exactly at its level is kept"
    with scenarios {
  plan = """
    bath acid 10 L; holds nitric 100000 mg/L; renew when nitric below 98.01 g/L
    rinse water 9.9 L; fresh water
    load l film 100 mL
    recipe r; dip acid 60 s drain 0 s; dip water 60 s drain 0 s
    rack A load l recipe r ready 08:00
    rack B load l recipe r ready 08:00
    limit 198 mg; flows 0 5 L/min
    """

  result = run_plan(plan, "--days 2")
  expect section(result, "Residue").ends_with(" 198.000  ok")
  expect section(result, "Tanks").contains("\nacid   98.010 g/L\n")
  expect result.exit_code == 0 and result.stdout == saved_report("exactly_at_the_limit.txt")
}

test "a flow can fail between two that pass" with scenarios {
  plan = """
    rinse dirty 10 L; starts with salt 1000 mg/L; fresh water; overflows to clean
    rinse clean 10 L
    bath spare 1 L; holds salt 0 mg/L
    load l film 100 mL
    recipe r; dip clean 60 s drain 0 s
    rack A load l recipe r ready 08:00
    limit 5 mg; flows 0.1 10 60 L/min
    """

  result = run_plan(plan, "--days 1")
  rows = section(result, "Flows").lines()[2..]
  expect rows.map(row => row.last_bytes(4)) == ["pass", "FAIL", "pass"]
  expect result.exit_code == 0 and result.stdout == saved_report("middle_flow_fails.txt")
}
