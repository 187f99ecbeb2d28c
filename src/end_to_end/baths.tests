// Renewals and doses, today and in the forecast.
import server/scenarios
import ./samples { one_rinse, two_racks }
import ./tool { refusal, run_files, run_plan, saved_report, section, verdict }

test "renewals are given for today, and forecast" with scenarios {
  more = "bath soap 1 L; bath spare 1 L; renew when nitric above 1 g/L"
  result = run_files([("line", one_rinse), ("today", two_racks), ("more", more)], "--days 3")
  expect section(result, "Baths") == """
    Baths to renew today
    Time      Bath  Why
    08:02:10  acid  nitric below 98.5 g/L after B
    """
  expect section(result, "Forecast") == """
    Forecast for 3 working days like this one (today is day 1)
    Bath   Renewals  First due          Why
    acid          3  day 1 at 08:02:10  nitric below 98.5 g/L after B
    soap          0  no rule given
    spare         0  after day 3
    Every rack stays within the limit.
    """
}

const nitric_bath = "bath acid 10 L; holds nitric 200 g/L;"

const final_rinse_and_one_rack = """
  rinse final 20 L; fresh water
  load forceps film 100 mL
  recipe p; dip acid 60 s drain 0 s; dip final 60 s drain 0 s
  rack R1 load forceps recipe p ready 08:00
  """

test "a dose takes the place of a renewal, today and in the forecast" with scenarios {
  plan = """
    {nitric_bath} renew when nitric below 195 g/L; dose when due
    {final_rinse_and_one_rack}
    rack R2 load forceps recipe p ready 08:02
    rack R3 load forceps recipe p ready 08:04
    rack R4 load forceps recipe p ready 08:06
    limit 250 mg; flows 1 8 L/min
    """

  result = run_plan(plan, "--days 3")
  expect result.stdout.contains("\nNo bath needs renewing today.\n\nBaths to dose today\n")
  expect section(result, "Forecast").contains("  0  after day 3\nDoses for acid: 4, ")
  expect result.exit_code == 0 and result.stdout == saved_report("dosed_not_renewed.txt")
}

test "one dose brings up every weak substance, and leaves the strong ones" with scenarios {
  plan = """
    {nitric_bath} holds dichromate 20 g/L; holds wetter 2 g/L; holds iron 0 g/L
      starts with nitric 170 g/L; starts with dichromate 19 g/L
      starts with wetter 3 g/L; starts with iron 4 g/L
      renew when dichromate below 15 g/L; renew when nitric below 180 g/L; dose when due
    {final_rinse_and_one_rack}
    limit 150 mg; flows 2 L/min
    """

  result = run_plan(plan, "--days 1")
  expect section(result, "Baths to dose") == """
    Baths to dose today
    Time      Bath  Substance     Add g  Why
    08:00:00  acid  nitric      300.000  nitric below 180 g/L at the start
    08:00:00  acid  dichromate   10.000  nitric below 180 g/L at the start
    """
  expect result.exit_code == 0 and result.stdout == saved_report("dose_of_two_substances.txt")
}

test "a dose has a row for each substance that it adds, however little" with scenarios {
  plan = """
    bath acid 10 L; holds dye 0.001 mg/L; holds salt 1 g/L; holds nitric 200 g/L
      starts with dye 0 g/L; starts with nitric 170 g/L
      renew when nitric below 180 g/L; dose when due
    {final_rinse_and_one_rack}
    limit 150 mg; flows 2 L/min
    """

  expect section(run_plan(plan), "Baths") == """
    Baths to dose today
    Time      Bath  Substance    Add g  Why
    08:00:00  acid  dye          0.000  nitric below 180 g/L at the start
    08:00:00  acid  nitric     300.000  nitric below 180 g/L at the start
    """
}

test "with no dose today, the report says so after the renewals" with scenarios {
  result = run_plan(one_rinse.replace("98.5 g/L", "50 g/L; dose when due") + two_racks)
  expect result.stdout.contains(
    "\nNo bath needs renewing today.\n\nNo bath needs dosing today.\n\nForecast "
  )
}

test "a bath's first dose may be on a later day, or never" with scenarios {
  plan = """
    {nitric_bath} renew when nitric below 198 g/L; dose when due
    bath spare 10 L; holds citric 50 g/L; renew when citric below 40 g/L; dose when due
    {final_rinse_and_one_rack}
    limit 150 mg; flows 2 L/min
    """

  result = run_plan(plan, "--days 4")
  expect section(result, "Forecast")
    .contains("\nDoses for acid: 2, the first on day 2 at 08:01:00.\nDoses for spare: none.\n")
  expect result.exit_code == 0 and result.stdout == saved_report("first_dose_later.txt")
}

test "a bath that's too dirty to dose is listed as a renewal, between its doses" with scenarios {
  plan = """
    {nitric_bath} renew when nitric below 199 g/L; renew when soda above 1.5 g/L; dose when due
    bath soap 1000 L; holds soda 100 g/L
    rinse final 20 L; fresh water
    load forceps film 100 mL
    recipe both; dip soap 60 s drain 0 s; dip acid 60 s drain 0 s
    rack A load forceps recipe both ready 08:00
    rack B load forceps recipe both ready 08:00
    rack C load forceps recipe both ready 08:00
    limit 50 g; flows 1 L/min
    """

  // Each rack brings in 10 g of soda, and leaves with 1/101 of all that's in the bath.
  result = run_plan(plan, "--days 1")
  expect section(result, "Baths to renew") == """
    Baths to renew today
    Time      Bath  Why
    08:03:00  acid  soda above 1.5 g/L after B
    """
  expect section(result, "Baths to dose") == """
    Baths to dose today
    Time      Bath  Substance   Add g  Why
    08:02:00  acid  nitric     19.802  nitric below 199 g/L after A
    08:04:00  acid  nitric     19.802  nitric below 199 g/L after C
    """
  expect section(result, "Forecast") == """
    Forecast for 1 working day like this one (today is day 1)
    Bath  Renewals  First due          Why
    acid         1  day 1 at 08:03:00  soda above 1.5 g/L after B
    soap         0  no rule given
    Doses for acid: 2, the first on day 1 at 08:02:00.
    Every rack stays within the limit.
    """
}

test "one bath is renewed while another is dosed, at every setting" with scenarios {
  plan = """
    bath degrease 5 L; holds alkali 50 g/L; renew when alkali below 47.5 g/L
    rinse wash 5 L; fresh water 0 1 L/min
    {nitric_bath} renew when nitric below 196.5 g/L; dose when due
    rinse final 20 L; fresh water 2 6 12 L/min
    load forceps film 100 mL
    recipe p
      dip degrease 60 s drain 0 s
      dip wash 30 s drain 0 s
      dip acid 60 s drain 0 s
      dip final 60 s drain 0 s
    rack R1 load forceps recipe p ready 08:00
    rack R2 load forceps recipe p ready 08:03
    rack R3 load forceps recipe p ready 08:06
    rack R4 load forceps recipe p ready 08:09
    limit 150 mg
    """

  result = run_plan(plan, "--days 5")
  expect section(result, "Baths to renew").contains("  degrease  ")
  expect section(result, "Baths to dose").contains("  acid  ")
  expect result.exit_code == 0 and result.stdout == saved_report("renewed_and_dosed.txt")
}

test "what builds up in a dosed bath can fail a flow on a later day" with scenarios {
  plan = """
    bath degrease 5 L; holds alkali 50 g/L
    bath acid 2 L; holds nitric 20 g/L; renew when nitric below 18.5 g/L; dose when due
    rinse final 10 L; fresh water
    load forceps film 100 mL
    recipe p; dip degrease 60 s drain 0 s; dip acid 60 s drain 0 s; dip final 120 s drain 0 s
    rack R1 load forceps recipe p ready 08:00
    rack R2 load forceps recipe p ready 08:05
    limit 12 mg; flows 6 12 24 L/min
    """

  result = run_plan(plan, "--days 10")
  expect verdict(result).lines()[1] == "Warning: at that flow, rack R1 is over the limit on day 6."
  expect result.exit_code == 0 and result.stdout == saved_report("dosed_bath_fouls.txt")
}

test "`dose when due` is refused under a rinse, twice, or with no rule" with scenarios {
  rule = "renew when nitric below 195 g/L;"
  for (lines, message) in [
    (
      "{rule} rinse first 20 L; fresh water; dose when due",
      "6: expected `fresh water`, `overflows to` or `starts with` under a rinse, but found dose",
    ),
    ("{rule} dose when due; dose when due", "5: this bath already has `dose when due`"),
    ("dose when due", "3: this bath would never be due for a dose: add a `renew when` line"),
  ] {
    plan = "{nitric_bath} {lines}; {final_rinse_and_one_rack}; limit 250 mg; flows 1 8 L/min"
    expect run_plan(plan) == refusal("plan:{message}")
  }
}
