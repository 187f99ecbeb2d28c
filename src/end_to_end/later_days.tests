// The forecast, and the flow that passes all of its days.
import server/scenarios
import ./samples { cascade, cascade_flows, one_rack, one_rinse, three_racks, two_racks }
import ./tool { run_plan, saved_report, section, verdict }

test "a flow that passes today but not tomorrow gets a warning" with scenarios {
  result = run_plan(one_rinse + one_rack)
  expect result.exit_code == 0 and result.stdout.contains("No bath needs renewing today.")
  expect section(result, "Forecast").ends_with("Warning: on day 2, rack A is over the limit.")
}

test "a flow that fails on a later day is followed by the lowest that doesn't" with scenarios {
  result = run_plan(cascade + cascade_flows + two_racks, "--days 5")
  expect verdict(result) == """
    Lowest tested flow that keeps every rack within 0.2 mg: 1 L/min.
    Warning: at that flow, rack A is over the limit on day 2.
    Lowest tested flow that passes all 5 days: 4 L/min.
    """
  expect result.exit_code == 0 and result.stdout == saved_report("higher_flow_lasts.txt")
}

test "with --flow, no other flow is tested for the later days" with scenarios {
  result = run_plan(cascade + two_racks, "--flow 2 --days 5")
  expect verdict(result).ends_with("\nNo tested flow passes all 5 days.")
  expect run_plan(cascade + cascade_flows + two_racks, "--flow 2 --days 5") == result
  expect result.exit_code == 0 and result.stdout == saved_report("no_flow_lasts.txt")
}

test "when no flow passes today, the first line stands alone" with scenarios {
  result = run_plan(cascade + cascade_flows + three_racks, "--flow 1 --days 5")
  expect verdict(result) == "No tested flow keeps every rack within 0.2 mg."
  expect result.exit_code == 1 and result.stdout == saved_report("no_flow_passes_today.txt")
}

type Flows = List<Litres> where 1 <= it.size <= 4
type Litres = Int where 0 <= it <= 8
type Limit = Int where 30 <= it <= 330
type FewDays = Int where 1 <= it <= 6

// Each flow is first run by itself, to learn from its own forecast whether it fails, and when.
test "the top of a report says which flow to use for all of the days" (
  flows: Flows,
  limit: Limit,
  days: FewDays,
) with scenarios {
  listed = flows.map(flow => "{flow}").join(" ")
  plan = one_rinse.replace("150 mg", "{limit} mg").replace("0 5 10", listed) + two_racks

  var warning: Text? = none, lasting: Int? = none
  for flow in flows.sorted() {
    alone = run_plan(plan, "--days {days} --flow {flow}")
    if alone.exit_code == 1 { continue }
    ending = section(alone, "Forecast").cut_last('\n').1 else panic("a forecast has several lines")
    if ending == "Every rack stays within the limit." {
      lasting = flow
      break
    }

    (day, some(rest)) = ending.trim_prefix("Warning: on ").cut_text(", ") else panic("it warns")
    if warning is none {
      warning = "Warning: at that flow, {rest.trim_suffix(".")} on {day}."
    }
  }

  var expected = List<Text>()
  if warning is some(text) {
    expected.push(text)
    expected.push(match lasting {
      some(flow) => "Lowest tested flow that passes all {days} days: {flow} L/min."
      none => "No tested flow passes all {days} days."
    })
  }

  expect verdict(run_plan(plan, "--days {days}")).lines()[1..].join("\n") == expected.join("\n")
}

test "3,650 days are forecast, and more are refused" with scenarios {
  plan = """
    bath acid 10 L; holds nitric 200000 mg/L; renew when nitric below 150000 mg/L
    rinse final 20 L; fresh water
    load l film 100 mL
    recipe r; dip acid 60 s drain 0 s; dip final 60 s drain 0 s
    rack A load l recipe r ready 08:00
    limit 100 mg; flows 20 L/min
    """

  result = run_plan(plan, "--days 3650")
  expect section(result, "Forecast").starts_with("Forecast for 3,650 working days")
  expect result.exit_code == 0 and result.stdout == saved_report("most_days.txt")

  for days in ["3651", "99999999999", "99999999999999999999999"] {
    refused = run_plan(plan, "--days {days}")
    expect refused.exit_code == 2 and refused.stdout == "" and refused.stderr.contains("--days")
  }
}
