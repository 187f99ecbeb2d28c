// Looks ahead by running the same racks again each working day. A bath usually lasts for many
// days, so today's run alone would seldom say when to renew it.
import ./plan { Plan }
import ./schedule { Move }
import ./timetable { keeps_the_rules }
import ./trials { every_rack_meets, is_over, passes }
import ./valves { Setting }
import ./workshop { Day, Remedy, Service, Workshop }

// Today is day 1.
pub data Due { day: Int, service: Service }
pub data Failure { day: Int, rack: Size }

// How often a tank needs one remedy, and when it first does.
pub data Tally { count: Int = 0, first: Due? = none }

pub data Outlook { renewals: Tally = Tally {}, doses: Tally = Tally {} }

pub data Forecast {
  days: Int,
  tanks: List<Outlook>,
  first_failure: Failure? = none,  // the first rack that's over the limit
}

spec fn services_of(day: Day, tank: Int, remedy: Remedy) -> [Service] {
  day.services.filter(each => each.tank == tank and each.remedy == remedy)
}

// Says that a tally counts each time that a tank had a remedy on these days, and names the first.
spec fn tells_of(tally: Tally, days: [Day], tank: Int, remedy: Remedy) -> Bool {
  tally.count == days.sum(day => services_of(day, tank, remedy).size) and match tally.first {
    some(due) => 1 <= due.day <= days.size
      and services_of(days[due.day - 1], tank, remedy).first() == due.service
      and every at in 0..due.day - 1 { services_of(days[at], tank, remedy).is_empty() }
    none => every day in days { services_of(day, tank, remedy).is_empty() }
  }
}

// Says that this is the first rack on these days that's over the limit, or none if none is.
spec fn is_first_failure(found: Failure?, days: [Day], limit: Int) -> Bool {
  match found {
    some(failure) => 1 <= failure.day <= days.size
      and days[failure.day - 1].residues.find_where(residue => residue.sum() > limit)
        == failure.rack
      and every at in 0..failure.day - 1 { every_rack_meets(limit, days[at]) }
    none => every day in days { every_rack_meets(limit, day) }
  }
}

// The days that have been run so far, in order.
spec fn days_run() -> [Day] { Workshop.run_day.calls.filter_map(call => call.result) }

// The water is off between days, so each begins with the tanks as the last one left them.
pub fn look_ahead(plan: Plan, moves: [Move], setting: Setting, days: Int) -> Forecast {
  proved require keeps_the_rules(plan, moves)
  claim before Workshop.run_day(_, _, _, tried) { tried == plan.line.inlets(setting) }
  claim result.days == days and days_run().size == max(days, 0)
  claim result.tanks.size == plan.line.tanks.size
  claim every tank, outlook in result.tanks {
    tells_of(outlook.renewals, days_run(), tank, :renewal)
  }

  claim every tank, outlook in result.tanks { tells_of(outlook.doses, days_run(), tank, :dose) }
  claim is_first_failure(result.first_failure, days_run(), plan.limit)

  inlets = plan.line.inlets(setting)
  var shop = Workshop.new(plan)
  var forecast = Forecast { days, tanks: List.filled(plan.line.tanks.size, Outlook {}) }
  for done in 0..days {
    invariant days_run().size == done
    invariant every tank, outlook in forecast.tanks {
      tells_of(outlook.renewals, days_run(), tank, :renewal)
    }

    invariant every tank, outlook in forecast.tanks {
      tells_of(outlook.doses, days_run(), tank, :dose)
    }

    invariant is_first_failure(forecast.first_failure, days_run(), plan.limit)

    day = done + 1
    spec before = days_run()
    outcome = shop.run_day(plan, moves, inlets)
    prove days_run() == before + [outcome]
    note_day(edit forecast.tanks, day, outcome)

    if forecast.first_failure is none
        and outcome.residues.find_where(residue => is_over(plan.limit, residue)) is some(rack) {
      forecast.first_failure = Failure { day, rack }
    }
  }

  forecast
}

// Says that a tally has been brought up to date with its own services of one day.
spec fn has_noted(after: Tally, before: Tally, day: Int, own: [Service]) -> Bool {
  after.count == before.count + own.size
    and if before.first is none and own.size > 0 {
      after.first is some(due) and due.day == day and due.service == own[0]
    } else {
      after.first == before.first
    }
}

fn note_day(edit tanks: [Outlook], day: Int, outcome: Day) {
  claim every tank, before in old tanks {
    has_noted(tanks[tank].renewals, before.renewals, day, services_of(outcome, tank, :renewal))
  }

  claim every tank, before in old tanks {
    has_noted(tanks[tank].doses, before.doses, day, services_of(outcome, tank, :dose))
  }

  for service in outcome.services {
    edit tally = match service.remedy {
      :renewal => tanks[service.tank].renewals
      :dose => tanks[service.tank].doses
    }

    tally.count += 1
    if tally.first is none { tally.first = Due { day, service } }
  }
}

// Runs the days that look_ahead does, but stops at the first that fails, and returns it.
pub fn failing_day(plan: Plan, moves: [Move], setting: Setting, days: Int) -> Int? {
  proved require keeps_the_rules(plan, moves)
  claim before Workshop.run_day(_, _, _, tried) { tried == plan.line.inlets(setting) }
  claim (result is none) == every day in days_run() { every_rack_meets(plan.limit, day) }
  claim days_run().size <= max(days, 0)

  // The harm: a rack goes out dirty on one of the days that the setting was said to pass.
  claim if result is none {
    every at in 0..days {
      every rack in 0..plan.racks.size { days_run()[at].residues[rack].sum() <= plan.limit }
    }
  }

  inlets = plan.line.inlets(setting)
  var shop = Workshop.new(plan)
  for done in 0..days {
    invariant days_run().size == done
    invariant every day in days_run() {
      day.residues.size == plan.racks.size and every_rack_meets(plan.limit, day)
    }

    if not passes(plan.limit, shop.run_day(plan, moves, inlets)) { return done + 1 }
  }

  none
}
