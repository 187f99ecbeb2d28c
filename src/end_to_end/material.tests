// Where the report says that the material went.
import server/scenarios
import ./samples { one_rinse, two_racks }
import ./tool { run_plan, section }

test "the report accounts for all of the acid" with scenarios {
  result = run_plan(one_rinse + two_racks, "--flow 0")
  expect section(result, "Tanks") == """
    Tanks at the end of today
    Tank        nitric
    acid   100.000 g/L
    water    1.980 g/L
    """
  expect section(result, "Where") == """
    Where the material went today, in grams
    Substance  At start   + Added  = In tanks  + On racks  + Drained  + Dumped
    nitric     1000.000  1000.000    1019.602       0.298      0.000   980.100
    """
}

test "--dips follows each rack from tank to tank" with scenarios {
  expect not run_plan(one_rinse + two_racks).stdout.contains("The film")
  expect section(run_plan(one_rinse + two_racks, "--flow 0 --dips"), "The film") == """
    The film that each rack carries out of each tank
    Rack  Tank   In        Out       Film mL       nitric
    A     acid   08:00:00  08:01:00      100  100.000 g/L
    A     water  08:01:10  08:02:10      100    1.000 g/L
    B     acid   08:01:10  08:02:10      100   99.000 g/L
    B     water  08:02:20  08:03:20      100    1.980 g/L
    """
}
