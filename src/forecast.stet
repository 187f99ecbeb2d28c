// Looks ahead by running the same racks again each working day. A bath usually lasts for many
// days, so today's run alone would seldom say when to renew it.
import ./plan { Plan }
import ./schedule { Move }
import ./search { is_over }
import ./timetable { keeps_the_rules }
import ./units { Flow }
import ./workshop { Renewal, Workshop }

// Today is day 1.
pub data Due { day: Int, renewal: Renewal }
pub data Outlook { first: Due? = none, renewal_count: Int = 0 }
pub data Failure { day: Int, rack: Size }

pub data Forecast {
  days: Int,
  tanks: List<Outlook>,
  first_failure: Failure? = none,  // the first rack that's over the limit
}

// The water is off between days, so each begins with the tanks as the last one left them.
pub fn look_ahead(plan: Plan, moves: [Move], flow: Flow, days: Int) -> Forecast {
  proved require keeps_the_rules(plan, moves)

  var shop = Workshop.new(plan)
  var forecast = Forecast { days, tanks: List.filled(plan.line.tanks.size, Outlook {}) }
  for day in 1..=days {
    outcome = shop.run_day(plan, moves, flow)
    for renewal in outcome.renewals {
      edit outlook = forecast.tanks[renewal.tank]
      outlook.renewal_count += 1
      if outlook.first is none { outlook.first = Due { day, renewal } }
    }

    if forecast.first_failure is none
        and outcome.residues.find_where(residue => is_over(plan.limit, residue)) is some(rack) {
      forecast.first_failure = Failure { day, rack }
    }
  }

  forecast
}
