// Tries the day at each flow, and picks the lowest that passes.
import ./ledger { Ledger, Picograms }
import ./plan { Plan }
import ./schedule { Move }
import ./timetable { keeps_the_rules }
import ./units { Flow }
import ./workshop { Day, Workshop }

// `ledgers` are as they stand at the end of the day.
pub data Trial { flow: Flow, day: Day, ledgers: List<Ledger> }

// `lowest_passing` is a position in `trials`.
pub data Search { trials: List<Trial>, lowest_passing: Size? }

pub spec fn every_rack_meets(limit: Int, day: Day) -> Bool {
  every residue in day.residues { residue.sum() <= limit }
}

pub fn is_over(limit: Picograms, residue: [Picograms]) -> Bool { residue.sum() > limit }

pub fn passes(limit: Picograms, day: Day) -> Bool {
  claim result == every_rack_meets(limit, day)

  not day.residues.any(residue => is_over(limit, residue))
}

fn run_trial(plan: Plan, moves: [Move], flow: Flow) -> Trial {
  proved require keeps_the_rules(plan, moves)
  claim last Workshop.run_day(_, _, _, tried) returned day and tried == flow and result.day == day
  claim result.flow == flow and result.day.residues.size == plan.racks.size

  var shop = Workshop.new(plan)
  day = shop.run_day(plan, moves, flow)
  Trial { flow, day, ledgers: shop.ledgers }
}

// Every flow is tried, since more water isn't always cleaner: it can wash a dirty rinse into a
// later one.
pub fn find_flow(plan: Plan, moves: [Move]) -> Search {
  proved require keeps_the_rules(plan, moves)

  // No flow and no rack is left out.
  claim result.trials.size == plan.flows.size
  claim every at, trial in result.trials {
    trial.flow == plan.flows[at] and trial.day.residues.size == plan.racks.size
  }

  // Each flow is judged on the day that was run at it.
  claim result.trials == run_trial.calls.filter_map(call => call.result)

  claim match result.lowest_passing {
    some(at) => at < result.trials.size
      and every_rack_meets(plan.limit, result.trials[at].day)
      and every other in result.trials {
        if other.flow < result.trials[at].flow { not every_rack_meets(plan.limit, other.day) }
      }
    none => every trial in result.trials { not every_rack_meets(plan.limit, trial.day) }
  }

  // The harm: a rack goes out dirty at the flow that was recommended.
  claim if result.lowest_passing is some(at) {
    every rack in 0..plan.racks.size { result.trials[at].day.residues[rack].sum() <= plan.limit }
  }

  var trials = List<Trial>(), lowest_passing: Size? = none
  for at, flow in plan.flows {
    trial = run_trial(plan, moves, flow)
    is_lower = if lowest_passing is some(best) { flow < plan.flows[best] } else { true }
    if is_lower and passes(plan.limit, trial.day) { lowest_passing = at }
    trials.push(trial)
  }

  Search { trials, lowest_passing }
}
