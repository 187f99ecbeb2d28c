// Looks ahead by running the same racks again each working day. A bath usually lasts for many
// days, so today's run alone would seldom say when to renew it.
import ./plan { Plan }
import ./schedule { Move }
import ./timetable { keeps_the_rules }
import ./trials { every_rack_meets, is_over, passes }
import ./valves { Setting }
import ./workshop { Day, Dose, Renewal, Workshop }

// Today is day 1.
pub data Due { day: Int, renewal: Renewal }
pub data DoseDue { day: Int, dose: Dose }
pub data Failure { day: Int, rack: Size }

pub data Outlook {
  first: Due? = none,
  renewal_count: Int = 0,
  first_dose: DoseDue? = none,
  dose_count: Int = 0,
}

pub data Forecast {
  days: Int,
  tanks: List<Outlook>,
  first_failure: Failure? = none,  // the first rack that's over the limit
}

spec fn renewals_of(day: Day, tank: Int) -> [Renewal] {
  day.renewals.filter(each => each.tank == tank)
}

// Says that an outlook counts all of a tank's renewals on these days, and names the first.
spec fn tells_of(outlook: Outlook, days: [Day], tank: Int) -> Bool {
  outlook.renewal_count == days.sum(day => renewals_of(day, tank).size) and match outlook.first {
    some(due) => 1 <= due.day <= days.size
      and renewals_of(days[due.day - 1], tank).first() == due.renewal
      and every at in 0..due.day - 1 { renewals_of(days[at], tank).is_empty() }
    none => every day in days { renewals_of(day, tank).is_empty() }
  }
}

spec fn doses_of(day: Day, tank: Int) -> [Dose] { day.doses.filter(each => each.tank == tank) }

// Says that an outlook counts all of a tank's doses on these days, and names the first.
spec fn tells_of_doses(outlook: Outlook, days: [Day], tank: Int) -> Bool {
  outlook.dose_count == days.sum(day => doses_of(day, tank).size) and match outlook.first_dose {
    some(due) => 1 <= due.day <= days.size
      and doses_of(days[due.day - 1], tank).first() == due.dose
      and every at in 0..due.day - 1 { doses_of(days[at], tank).is_empty() }
    none => every day in days { doses_of(day, tank).is_empty() }
  }
}

// Says that this is the first rack on these days that's over the limit, or none if none is.
spec fn is_first_failure(found: Failure?, days: [Day], limit: Int) -> Bool {
  match found {
    some(failure) => 1 <= failure.day <= days.size
      and days[failure.day - 1].residues.find_where(residue => residue.sum() > limit)
        == failure.rack
      and every at in 0..failure.day - 1 { every_rack_meets(limit, days[at]) }
    none => every day in days { every_rack_meets(limit, day) }
  }
}

// The days that have been run so far, in order.
spec fn days_run() -> [Day] { Workshop.run_day.calls.filter_map(call => call.result) }

// The water is off between days, so each begins with the tanks as the last one left them.
pub fn look_ahead(plan: Plan, moves: [Move], setting: Setting, days: Int) -> Forecast {
  proved require keeps_the_rules(plan, moves)
  claim before Workshop.run_day(_, _, _, tried) { tried == plan.line.inlets(setting) }
  claim result.days == days and days_run().size == max(days, 0)
  claim result.tanks.size == plan.line.tanks.size
  claim every tank, outlook in result.tanks { tells_of(outlook, days_run(), tank) }
  claim every tank, outlook in result.tanks { tells_of_doses(outlook, days_run(), tank) }
  claim is_first_failure(result.first_failure, days_run(), plan.limit)

  inlets = plan.line.inlets(setting)
  var shop = Workshop.new(plan)
  var forecast = Forecast { days, tanks: List.filled(plan.line.tanks.size, Outlook {}) }
  for done in 0..days {
    invariant days_run().size == done
    invariant every tank, outlook in forecast.tanks { tells_of(outlook, days_run(), tank) }
    invariant every tank, outlook in forecast.tanks { tells_of_doses(outlook, days_run(), tank) }
    invariant is_first_failure(forecast.first_failure, days_run(), plan.limit)

    day = done + 1
    spec before = days_run()
    outcome = shop.run_day(plan, moves, inlets)
    prove days_run() == before + [outcome]
    note_day(edit forecast.tanks, day, outcome)

    if forecast.first_failure is none
        and outcome.residues.find_where(residue => is_over(plan.limit, residue)) is some(rack) {
      forecast.first_failure = Failure { day, rack }
    }
  }

  forecast
}

// Says that an outlook has been brought up to date with its own tank's renewals of one day.
spec fn has_noted(after: Outlook, before: Outlook, day: Int, own: [Renewal]) -> Bool {
  after.renewal_count == before.renewal_count + own.size
    and if before.first is none and own.size > 0 {
      after.first is some(due) and due.day == day and due.renewal == own[0]
    } else {
      after.first == before.first
    }
}

// Says the same of its doses.
spec fn has_noted_doses(after: Outlook, before: Outlook, day: Int, own: [Dose]) -> Bool {
  after.dose_count == before.dose_count + own.size
    and if before.first_dose is none and own.size > 0 {
      after.first_dose is some(due) and due.day == day and due.dose == own[0]
    } else {
      after.first_dose == before.first_dose
    }
}

fn note_day(edit tanks: [Outlook], day: Int, outcome: Day) {
  claim every tank, outlook in tanks {
    has_noted(outlook, (old tanks)[tank], day, renewals_of(outcome, tank))
  }

  claim every tank, outlook in tanks {
    has_noted_doses(outlook, (old tanks)[tank], day, doses_of(outcome, tank))
  }

  for renewal in outcome.renewals {
    edit outlook = tanks[renewal.tank]
    outlook.renewal_count += 1
    if outlook.first is none { outlook.first = Due { day, renewal } }
  }

  for dose in outcome.doses {
    edit outlook = tanks[dose.tank]
    outlook.dose_count += 1
    if outlook.first_dose is none { outlook.first_dose = DoseDue { day, dose } }
  }
}

// Runs the days that look_ahead does, but stops at the first that fails, and returns it.
pub fn failing_day(plan: Plan, moves: [Move], setting: Setting, days: Int) -> Int? {
  proved require keeps_the_rules(plan, moves)
  claim before Workshop.run_day(_, _, _, tried) { tried == plan.line.inlets(setting) }
  claim (result is none) == every day in days_run() { every_rack_meets(plan.limit, day) }
  claim days_run().size <= max(days, 0)

  // The harm: a rack goes out dirty on one of the days that the setting was said to pass.
  claim if result is none {
    every at in 0..days {
      every rack in 0..plan.racks.size { days_run()[at].residues[rack].sum() <= plan.limit }
    }
  }

  inlets = plan.line.inlets(setting)
  var shop = Workshop.new(plan)
  for done in 0..days {
    invariant days_run().size == done
    invariant every day in days_run() {
      day.residues.size == plan.racks.size and every_rack_meets(plan.limit, day)
    }

    if not passes(plan.limit, shop.run_day(plan, moves, inlets)) { return done + 1 }
  }

  none
}
