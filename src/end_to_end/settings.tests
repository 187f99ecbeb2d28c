// Inlets that have their own valves, and the option --set.
import server/scenarios
import ./samples { cascade, cascade_flows, one_rack, three_racks }
import ./tool { refusal, run_files, run_plan, saved_report, section, verdict }

// It ends with the rinse `wash`, so that a test can add lines under that.
const soap_and_wash = "bath soap 20 L; holds alkali 50000 mg/L; rinse wash 20 L;"

// A test adds the rinses `first` and `final`, and the limit.
const acid_and_racks = """
  bath acid 20 L; holds nitric 200000 mg/L; renew when alkali above 2.5 mg/L
  load trays film 50 mL
  recipe etch
    dip soap 120 s drain 0 s
    dip wash 60 s drain 0 s
    dip acid 300 s drain 0 s
    dip first 60 s drain 0 s
    dip final 60 s drain 0 s
  {three_racks}
  """

test "each inlet is given its own flow, for today and for all of the days" with scenarios {
  plan = """
    {soap_and_wash} fresh water 0.5 2 L/min
    {acid_and_racks}
    rinse first 20 L
    rinse final 20 L; fresh water 8 1 2 4 2 L/min; overflows to first
    limit 0.2 mg
    """

  result = run_plan(plan, "--days 3")
  expect verdict(result) == """
    Lowest tested setting that keeps every rack within 0.2 mg: 2.5 L/min (wash 0.5, final 2).
    Warning: at that setting, rack C is over the limit on day 2.
    Lowest tested setting that passes all 3 days: 4.5 L/min (wash 0.5, final 4).
    """
  expect result.exit_code == 0 and result.stdout == saved_report("own_valves.txt")
}

test "a valve that two inlets share counts twice, and is turned down at both" with scenarios {
  plan = """
    {soap_and_wash} fresh water
    {acid_and_racks}
    rinse first 20 L; fresh water 0 1 L/min
    rinse final 20 L; fresh water
    limit 0.19 mg; flows 0.5 1 2 4 L/min
    """

  result = run_plan(plan, "--days 1")
  expect verdict(result).ends_with(": 9 L/min (wash 4, first 1, final 4).")
  expect section(result, "Settings").lines()[2].starts_with("   2      1      2 ")
  expect result.exit_code == 0 and result.stdout == saved_report("shared_valve.txt")
}

test "of two settings with the same total, the cleaner is chosen" with scenarios {
  plan = """
    {soap_and_wash}
    {acid_and_racks}
    rinse first 5 L; fresh water 0 1 L/min
    rinse final 20 L; fresh water 1 2 L/min
    limit 1.1 mg
    """

  result = run_plan(plan, "--days 2")
  expect verdict(result).ends_with(": 2 L/min (first 1, final 1).")
  expect result.exit_code == 0 and result.stdout == saved_report("same_total.txt")
}

test "of two that are just as clean, the one that's lower at the first inlet is" with scenarios {
  plan = """
    {soap_and_wash}
    {acid_and_racks}
    rinse first 20 L
    rinse final 20 L; overflows to first
    rinse warm 5 L; fresh water 0 2 L/min; overflows to final
    rinse cold 5 L; fresh water 0 2 L/min; overflows to final
    limit 0.2 mg
    """

  result = run_plan(plan, "--days 1")
  expect verdict(result).ends_with(": 2 L/min (warm 0, cold 2).")
  expect result.exit_code == 0 and result.stdout == saved_report("just_as_clean.txt")
}

test "when no setting passes, every valve is reported at its highest" with scenarios {
  plan = """
    {soap_and_wash} fresh water
    {acid_and_racks}
    rinse first 20 L; fresh water 0 1 L/min
    rinse final 20 L; fresh water
    limit 0.2 mg; flows 1 2 4 L/min
    """

  result = run_plan(plan, "--set wash=0.25 --flow 1 --days 1")
  expect section(result, "Residue").lines()[0]
    == "Residue per rack at 2.25 L/min (wash 0.25, first 1, final 1)"
  expect result.exit_code == 1 and result.stdout == saved_report("no_setting_passes.txt")
}

// With less water in `wash`, the weak acid is renewed for its alkali, so racks carry more nitric.
test "an early valve can decide the nitric residue, by way of a renewal" with scenarios {
  plan = """
    bath soap 20 L; holds alkali 50000 mg/L
    rinse wash 5 L; fresh water 0 1 2 8 L/min
    bath acid 5 L; holds nitric 200000 mg/L; starts with nitric 120000 mg/L
      renew when alkali above 25 mg/L
    rinse final 10 L; fresh water 2 4 6 L/min
    load l film 100 mL
    recipe r
      dip soap 60 s drain 0 s
      dip wash 60 s drain 0 s
      dip acid 60 s drain 0 s
      dip final 60 s drain 0 s
    rack A load l recipe r ready 08:00
    rack B load l recipe r ready 08:00
    rack C load l recipe r ready 08:00
    rack D load l recipe r ready 08:00
    limit 140 mg
    """

  result = run_plan(plan, "--days 1")
  expect verdict(result).ends_with(": 14 L/min (wash 8, final 6).")
  expect result.exit_code == 0 and result.stdout == saved_report("early_valve.txt")
}

test "inlets take their water from the drain up, but are reported in the plan's order"
    with scenarios {
  plan = """
    bath acid 50 L; holds nitric 200000 mg/L
    rinse warm 10 L; fresh water 6 12 L/min; overflows to final
    rinse cold 10 L; fresh water 9 L/min; overflows to final
    rinse final 10 L; fresh water 3 8 L/min
    load l film 100 mL
    recipe r
      dip acid 60 s drain 0 s
      dip warm 20 s drain 0 s
      dip cold 20 s drain 0 s
      dip final 20 s drain 0 s
    rack A load l recipe r ready 08:00
    rack B load l recipe r ready 08:00
    rack C load l recipe r ready 08:00
    limit 60.0 mg
    """

  result = run_plan(plan, "--days 3")
  expect verdict(result).ends_with(": 29 L/min (warm 12, cold 9, final 8).")
  expect result.exit_code == 0 and result.stdout == saved_report("inlets_in_turn.txt")
}

test "with no shared valve, a `flows` line is only checked, and --flow is refused" with scenarios {
  plan = cascade.replace("fresh water", "fresh water 3 L/min") + one_rack
  result = run_plan(plan)
  expect result.exit_code == 0 and result.stdout.contains("at 3 L/min (final 3)\n")
  expect run_plan(plan + cascade_flows) == result

  expect run_files([("plan", plan), ("slip", "flows 1 2 L")])
    == refusal("slip:1: expected a flow: a number, a space, and L/min")
  expect run_plan(plan + cascade_flows, "--flow 3")
    == refusal("--flow would do nothing, since every inlet has its own valve")
}

test "more than 10,000 settings are refused" with scenarios {
  many = List.filled_by(21, at => "{at + 1}").join(" ")
  plan = """
    {soap_and_wash} fresh water {many} 22 L/min
    {acid_and_racks}
    rinse first 20 L; fresh water {many} 22 L/min
    rinse final 20 L; fresh water; overflows to first
    limit 0.2 mg; flows {many} L/min
    """

  expect run_plan(plan) == refusal("the valves have more than 10,000 settings: list fewer flows")
  expect run_plan(plan, "--flow 4").stdout.contains("(1 of 484 shown)")
  expect run_plan(plan, "--set wash=1").stdout.contains("(2 of 462 shown)")
}

const one_own_valve = """
  {soap_and_wash} fresh water 0.5 2 L/min
  {acid_and_racks}
  rinse first 20 L
  rinse final 20 L; fresh water; overflows to first
  limit 0.2 mg; flows 1 2 L/min
  """

test "--set acts as if each rinse that it names had just that flow" with scenarios {
  result = run_plan(one_own_valve, "--dips --set final=2 --set wash=3")
  expect result.exit_code == 0
  expect verdict(result) == """
    Lowest tested setting that keeps every rack within 0.2 mg: 5 L/min (wash 3, final 2).
    Warning: at that setting, rack C is over the limit on day 2.
    No tested setting passes all 30 days.
    """

  fixed = one_own_valve.replace("0.5 2 L/min", "3 L/min").replace("water;", "water 2 L/min;")
  expect run_plan(fixed, "--dips") == result
}

test "mistakes with --set" with scenarios {
  for (arguments, message) in [
    ("wash=1 --set first=2", "--set first: that isn't a rinse with fresh water"),
    ("acid=1", "--set acid: that isn't a rinse with fresh water"),
    ("Final=1", "--set Final: that isn't a rinse with fresh water"),
    ("wash=1 --set final=1 --set wash=1", "--set wash: that rinse is set twice"),
    ("final=fast", "--set final: expected a number with up to 6 decimals, but found fast"),
    ("final=-1", "--set final: a flow has to be from 0 to 1000000 L/min"),
    ("final", "--set final: expected a rinse, an = and a flow in L/min"),
    ("final=2 --flow 4", "--flow would do nothing, since every inlet has its own valve"),
  ] {
    expect run_plan(one_own_valve, "--set {arguments}") == refusal(message)
  }

  slip = one_own_valve.replace("0.5 2 L/min", "0.5 2 L")
  expect run_plan(slip, "--set wash=1").stderr.starts_with("carryover: plan:4: expected a flow")
}

test "--set takes the numbers that --flow does, even for a rinse with = in its name"
    with scenarios {
  plan = cascade.replace("final", "a=b") + one_rack
  numbers = "0 -0 +1 .5 1. 1e2 0.000001 0.0000001 1.0000000 1000000 1000000.000001 1,5 1e99 "
  for number in numbers.split(' ') {
    by_flow = run_plan(plan, "--days 1 --flow={number}")
    by_set = run_plan(plan, "--days 1 --set a=b={number}")
    expect by_set.exit_code == by_flow.exit_code
    if by_flow.exit_code == 2 {
      expect by_set.stderr.starts_with("carryover: --set a=b: ")
    } else {
      expect section(by_set, "Tanks") == section(by_flow, "Tanks")
    }
  }
}
