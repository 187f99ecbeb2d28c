// Where the report says that the material went.
import server/scenarios
import ./samples { one_rinse, two_racks }
import ./tool { run_plan, saved_report, section }

test "the report accounts for all of the acid" with scenarios {
  result = run_plan(one_rinse + two_racks, "--flow 0")
  expect section(result, "Tanks") == """
    Tanks at the end of today
    Tank        nitric
    acid   100.000 g/L
    water    1.980 g/L
    """
  expect section(result, "Where") == """
    Where the material went today, in grams
    Substance  At start   + Added  = In tanks  + On racks  + Drained  + Dumped
    nitric     1000.000  1000.000    1019.602       0.298      0.000   980.100
    """
}

test "--dips follows each rack from tank to tank" with scenarios {
  expect not run_plan(one_rinse + two_racks).stdout.contains("The film")
  expect section(run_plan(one_rinse + two_racks, "--flow 0 --dips"), "The film") == """
    The film that each rack carries out of each tank
    Rack  Tank   In        Out       Film mL       nitric
    A     acid   08:00:00  08:01:00      100  100.000 g/L
    A     water  08:01:10  08:02:10      100    1.000 g/L
    B     acid   08:01:10  08:02:10      100   99.000 g/L
    B     water  08:02:20  08:03:20      100    1.980 g/L
    """
}

test "--dips has films between and after their measurements, and a rack that fits in a gap"
    with scenarios {
  plan = """
    bath acid 10 L; holds nitric 100000 mg/L
    rinse final 20 L; fresh water
    load l film 160 mL; film 90 mL after 10 s; film 60 mL after 30 s
    recipe long; dip acid 300 s drain 5 s; dip final 60 s drain 40 s
    recipe rewash; dip final 60 s drain 20 s
    rack A load l recipe long ready 08:00
    rack B load l recipe long ready 08:00
    rack C load l recipe long ready 08:00
    rack D load l recipe rewash ready 08:06
    limit 60 mg; flows 2 6 L/min
    """

  result = run_plan(plan, "--days 1 --dips")
  dips = section(result, "The film")
  expect dips.contains("\nA     acid   08:00:00  08:05:00      125 ")
  expect dips.contains("\nA     final  08:05:05  08:06:05       60 ")
  expect dips.contains("\nD     final  08:06:45  08:07:45       75 ")
  expect result.exit_code == 0 and result.stdout == saved_report("films_and_a_gap.txt")
}
