// Runs today's racks at one setting, and scores how it did.
import ./ledger { Ledger, Picograms }
import ./plan { Plan }
import ./schedule { Move }
import ./timetable { keeps_the_rules }
import ./valves { Setting }
import ./workshop { Day, Workshop }

// `ledgers` are as they stand at the end of the day.
pub data Trial { setting: Setting, day: Day, ledgers: List<Ledger>, score: Score }

// What's kept of a trial, since thousands of whole ones would fill the memory.
pub data Score { setting: Setting, total: Int, racks_over: Int, worst: Picograms, worst_rack: Size }

pub spec fn every_rack_meets(limit: Int, day: Day) -> Bool {
  every residue in day.residues { residue.sum() <= limit }
}

pub fn is_over(limit: Picograms, residue: [Picograms]) -> Bool { residue.sum() > limit }

pub fn passes(limit: Picograms, day: Day) -> Bool {
  claim result == every_rack_meets(limit, day)

  not day.residues.any(residue => is_over(limit, residue))
}

pub fn run_trial(plan: Plan, moves: [Move], setting: Setting) -> Trial {
  proved require keeps_the_rules(plan, moves)
  claim last Workshop.run_day(_, _, _, tried) returned day
    and tried == plan.line.inlets(setting)
    and result.day == day
  claim result.setting == setting and result.day.residues.size == plan.racks.size
  claim result.score.setting == setting and result.score.total == plan.line.total_flow(setting)
  claim (result.score.racks_over == 0) == every_rack_meets(plan.limit, result.day)

  var shop = Workshop.new(plan)
  day = shop.run_day(plan, moves, plan.line.inlets(setting))
  score = Score.new(plan, setting, day)
  Trial { setting, day, ledgers: shop.ledgers, score }
}

pub fn score_of(plan: Plan, moves: [Move], setting: Setting) -> Score {
  proved require keeps_the_rules(plan, moves)
  claim result.setting == setting and result.total == plan.line.total_flow(setting)
  claim (result.racks_over == 0)
    == every_rack_meets(plan.limit, run_trial(plan, moves, setting).day)

  run_trial(plan, moves, setting).score
}

fn Score.new(plan: Plan, setting: Setting, day: Day) -> Score {
  claim result.setting == setting and result.total == plan.line.total_flow(setting)
  claim (result.racks_over == 0) == every_rack_meets(plan.limit, day)
  claim result.worst == day.residues[result.worst_rack].sum()
  claim every residue in day.residues { residue.sum() <= result.worst }

  residues = day.residues
  worst_rack = residues.find_max_by(residue => residue.sum()) else panic("a plan has a rack")
  Score {
    setting,
    total: plan.line.total_flow(setting),
    racks_over: residues.count(residue => is_over(plan.limit, residue)),
    worst: residues[worst_rack].sum(),
    worst_rack,
  }
}

// Settings are preferred in this order. Valves are numbered by their first inlets, so the first
// valve at which two settings differ feeds the first inlet at which they do.
pub fn Score.rank(self) -> (Int, Picograms, Setting) { (@total, @worst, @setting) }

pub spec fn Score.comes_before(self, other: Score) -> Bool {
  if @total != other.total { return @total < other.total }
  if @worst != other.worst { return @worst < other.worst }
  @setting < other.setting
}

pub proof fn order_is_transitive(first: Score, second: Score) {
  claim every other: Score {
    if other.comes_before(first) and first.comes_before(second) { other.comes_before(second) }
  }
}

pub fn Score.beats(self, best: read Score?) -> Bool {
  claim result == if best is some(other) { @comes_before(other) } else { true }

  if best is some(other) { @rank() < other.rank() } else { true }
}

// This holds even with no inlets, where every total is 0.
pub proof fn lower_flow_comes_first(plan: Plan, moves: [Move], low: Setting, high: Setting) {
  require keeps_the_rules(plan, moves), low.size == 1, high.size == 1, low[0] < high[0]
  claim if score_of(plan, moves, low) returns lower {
    if score_of(plan, moves, high) returns higher { lower.comes_before(higher) }
  } by {
    cases plan.line.inlet_count() == 0
  }
}
