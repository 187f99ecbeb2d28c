// Finds settings that a search can skip. If one substance alone is over the limit, then so is the
// whole residue, at every setting that differs only in valves that can't affect that substance.
// That's only tested, so the searches' claims take it on trust wherever `may_skip` holds.
import ./isolate { Isolated }
import ./line { Inlet }
import ./plan { Plan }
import ./schedule { Move }
import ./timetable { keeps_the_rules }
import ./valves { Setting }
import ./workshop { Workshop }

// Returns the first day on which a rack has more than the limit of this one substance.
fn first_day_over(plan: Plan, moves: [Move], alone: Isolated, inlets: [Inlet], days: Int) -> Int? {
  proved require keeps_the_rules(plan, moves), alone.line.has_inlets(inlets)

  smaller = Plan { ..plan, line: alone.line }
  var shop = Workshop.new(smaller)
  for done in 0..days {
    day = shop.run_day(smaller, moves, inlets)
    if day.residues.any(residue => residue[alone.substance] > plan.limit) { return done + 1 }
  }

  none
}

// With no inlet on its own valve, the report lists today's result at every flow.
fn must_run_all(plan: Plan, days: Int) -> Bool { days == 1 and not plan.line.has_own_valves() }

// Says that some substance, when it's run by itself, is over the limit on one of these days.
// Today's flows may not be skipped unless an inlet has its own valve.
pub spec fn may_skip(plan: Plan, moves: [Move], setting: Setting, days: Int) -> Bool {
  (days != 1 or plan.line.has_own_valves())
    and keeps_the_rules(plan, moves)
    and any alone in isolate.each_substance(plan) {
      first_day_over(plan, moves, alone, alone.line.inlets(setting), days) is not none
    }
}

// `credit` is how much more work may be spent on it, in days of one substance.
data Suspect { alone: Isolated, days_over: Map<List<Inlet>, Int?> = Map(), credit: Int = 0 }

// Running a substance alone may save nothing. So it only gets as much work as the whole runs
// have spent on it, plus what it has saved so far, and a search that was quick stays so.
pub type Skipper {
  plan: read Plan,
  moves: [Move],
  days: Int,
  suspects: List<Suspect>,
  last_run: Int = 0,  // how many days the latest whole run lasted
}
  claim keeps_the_rules(@plan, @moves)
  claim every suspect in @suspects {
    isolate.each_substance(@plan).has(suspect.alone)
      and every inlets, day_over in suspect.days_over {
        suspect.alone.line.has_inlets(inlets)
          and day_over == first_day_over(@plan, @moves, suspect.alone, inlets, @days)
      }
  }

pub spec fn Skipper.is_for(self, plan: Plan, moves: [Move], days: Int) -> Bool {
  identical(@plan, plan) and @moves == moves and @days == days
}

// Returns how many of the plan's settings a line can tell apart.
fn distinct_settings(plan: Plan, alone: Isolated) -> Int {
  var count = 1
  for valve, flows in plan.choices() {
    if alone.line.tanks.any(tank => tank.valve == valve) { count *= flows.size }
  }

  count
}

pub fn Skipper.new(plan: Plan, moves: [Move], days: Int) -> Skipper {
  proved require keeps_the_rules(plan, moves)
  claim result.is_for(plan, moves, days)

  all = plan.settings().size
  suspects = isolate.each_substance(plan)
    .filter(alone => distinct_settings(plan, alone) < all)
    .sorted_by(alone => distinct_settings(plan, alone))
    .map(alone => Suspect { alone })
  Skipper { plan, moves, days, suspects }
}

// Call this after each whole run, with the number of days that it lasted.
pub fn Skipper.note_run(edit self, days_run: Int) {
  @last_run = days_run
  for edit suspect in @suspects { suspect.credit += days_run }
}

// If this is false, the setting may still fail.
pub fn Skipper.skips(edit self, setting: Setting) -> Bool {
  claim if result { may_skip(@plan, @moves, setting, @days) }

  if must_run_all(@plan, @days) { return false }
  for edit suspect in @suspects {
    inlets = suspect.alone.line.inlets(setting)
    if not suspect.days_over.has(inlets) {
      cost_of_day = suspect.alone.line.substances.size
      if suspect.credit < @days * cost_of_day { continue }
      day_over = first_day_over(@plan, @moves, suspect.alone, inlets, @days)
      suspect.credit -= (day_over else @days) * cost_of_day
      suspect.days_over[inlets] = day_over
    }

    if suspect.days_over[inlets] is not none {
      // The run that this saves would have been about as long as the last.
      suspect.credit += @last_run * @plan.line.substances.size
      return true
    }
  }

  false
}
