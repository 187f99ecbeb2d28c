// States the rules for racks and tanks of the moves that a day is run from. They're worded from the
// plan alone, so they don't depend on how the racks were booked.
import ./plan { Plan }
import ./recipe { Dip }
import ./schedule { Booking, Move, has_dips, may_precede }

spec fn dips_of(plan: Plan, rack: Int) -> [Dip] { plan.recipes[plan.racks[rack].recipe].dips }

spec fn dip_of(plan: Plan, move: Move) -> Dip { dips_of(plan, move.rack)[move.step] }

// When the move's rack would have started, if it has kept to its recipe's times.
spec fn start_of(plan: Plan, move: Move) -> Int {
  move.time - match move.action {
    :immerse => dip_of(plan, move).enter
    :lift => dip_of(plan, move).lift
  }
}

// Every rack makes all of its recipe's dips and no others, and doesn't start before it's ready.
spec fn makes_every_dip(plan: Plan, moves: [Move]) -> Bool {
  (every at, rack in plan.racks {
    rack.recipe < plan.recipes.size and has_dips(moves, at, dips_of(plan, at).size)
  })
    and every move in moves {
      move.rack < plan.racks.size
        and move.step < dips_of(plan, move.rack).size
        and start_of(plan, move) >= plan.racks[move.rack].ready
    }
}

// A rack goes through its recipe in order, in and then out of each tank, at the recipe's times.
spec fn follows_recipe(plan: Plan, earlier: Move, later: Move) -> Bool {
  earlier.rack != later.rack
    or (start_of(plan, earlier) == start_of(plan, later)
      and (earlier.step < later.step
        or (earlier.step == later.step and earlier.action is :immerse and later.action is :lift)))
}

// No rack goes into a tank until the one before it has been lifted and has finished draining.
spec fn waits_for_tank(plan: Plan, earlier: Move, later: Move) -> Bool {
  dip = dip_of(plan, earlier)
  later.action is :lift
    or dip_of(plan, later).tank != dip.tank
    or later.time >= start_of(plan, earlier) + dip.clear
}

pub spec fn keeps_the_rules(plan: Plan, moves: [Move]) -> Bool {
  makes_every_dip(plan, moves) and every later in 0..moves.size {
    every earlier in 0..later {
      may_precede(moves[earlier], moves[later])
        and follows_recipe(plan, moves[earlier], moves[later])
        and waits_for_tank(plan, moves[earlier], moves[later])
    }
  }
}

// Returns the day's moves, in the order that they happen.
pub fn moves(plan: Plan, booked: [Booking]) -> List<Move> {
  proved require plan.is_met_by(booked)
  claim keeps_the_rules(plan, result)

  schedule.moves(plan.recipes, booked)
}
