// Tries the day at each setting, and picks the lowest that passes.
import ./ledger { Ledger, Picograms }
import ./plan { Plan }
import ./schedule { Move }
import ./screen { Screen, fails_alone }
import ./timetable { keeps_the_rules }
import ./valves { Setting }
import ./workshop { Day, Workshop }

// `ledgers` are as they stand at the end of the day.
pub data Trial { setting: Setting, day: Day, ledgers: List<Ledger> }

// What's kept of a trial, since thousands of whole ones would fill the memory.
pub data Score { setting: Setting, total: Int, racks_over: Int, worst: Picograms, worst_rack: Size }

// `reported` is at the first setting that passes, or else has every valve at its highest.
pub data Search { scores: List<Score>, reported: Trial, has_passed: Bool }

pub spec fn every_rack_meets(limit: Int, day: Day) -> Bool {
  every residue in day.residues { residue.sum() <= limit }
}

pub fn is_over(limit: Picograms, residue: [Picograms]) -> Bool { residue.sum() > limit }

pub fn passes(limit: Picograms, day: Day) -> Bool {
  claim result == every_rack_meets(limit, day)

  not day.residues.any(residue => is_over(limit, residue))
}

pub fn run_trial(plan: Plan, moves: [Move], setting: Setting) -> Trial {
  proved require keeps_the_rules(plan, moves)
  claim last Workshop.run_day(_, _, _, tried) returned day
    and tried == plan.line.inlets(setting)
    and result.day == day
  claim result.setting == setting and result.day.residues.size == plan.racks.size

  var shop = Workshop.new(plan)
  day = shop.run_day(plan, moves, plan.line.inlets(setting))
  Trial { setting, day, ledgers: shop.ledgers }
}

pub fn score_of(plan: Plan, moves: [Move], setting: Setting) -> Score {
  proved require keeps_the_rules(plan, moves)
  claim result.setting == setting and result.total == plan.line.total_flow(setting)
  claim (result.racks_over == 0)
    == every_rack_meets(plan.limit, run_trial(plan, moves, setting).day)

  run_trial(plan, moves, setting).score(plan)
}

fn Trial.score(self, plan: Plan) -> Score {
  claim result.setting == @setting and result.total == plan.line.total_flow(@setting)
  claim (result.racks_over == 0) == every_rack_meets(plan.limit, @day)
  claim result.worst == @day.residues[result.worst_rack].sum()
  claim every residue in @day.residues { residue.sum() <= result.worst }

  residues = @day.residues
  worst_rack = residues.find_max_by(residue => residue.sum()) else panic("a plan has a rack")
  Score {
    setting: @setting,
    total: plan.line.total_flow(@setting),
    racks_over: residues.count(residue => is_over(plan.limit, residue)),
    worst: residues[worst_rack].sum(),
    worst_rack,
  }
}

// Settings are preferred in this order. Valves are numbered by their first inlets, so the first
// valve at which two settings differ feeds the first inlet at which they do.
pub fn Score.rank(self) -> (Int, Picograms, Setting) { (@total, @worst, @setting) }

pub spec fn Score.comes_before(self, other: Score) -> Bool {
  if @total != other.total { return @total < other.total }
  if @worst != other.worst { return @worst < other.worst }
  @setting < other.setting
}

pub proof fn order_is_transitive(first: Score, second: Score) {
  claim every other: Score {
    if other.comes_before(first) and first.comes_before(second) { other.comes_before(second) }
  }
}

pub fn Score.beats(self, best: Score?) -> Bool {
  claim result == if best is some(other) { @comes_before(other) } else { true }

  if best is some(other) { @rank() < other.rank() } else { true }
}

// Such a setting can't beat the best so far, however clean it is.
pub fn uses_more_water(plan: Plan, setting: Setting, best: Score?) -> Bool {
  best is some(other) and plan.line.total_flow(setting) > other.total
}

// Says that a setting needn't be run. That it would have failed is only tested.
spec fn is_screened(plan: Plan, moves: [Move], setting: Setting) -> Bool {
  plan.line.has_own_valves() and fails_alone(plan, moves, setting, 1)
}

// Every setting is run or ruled out up to the lowest total that passes, since more water isn't
// always cleaner: it can wash a dirty rinse into a later one. With no inlet on its own valve
// they're all run, since the report lists every flow.
pub fn find_setting(plan: Plan, moves: [Move]) -> Search {
  proved require keeps_the_rules(plan, moves)

  // No setting that could be the first to pass is left out, and each is judged on its own day.
  claim if not plan.line.has_own_valves() {
    result.scores.map(score => score.setting) == plan.settings()
  }

  claim every other in plan.settings() {
    if not result.has_passed
        or plan.line.total_flow(other) <= plan.line.total_flow(result.reported.setting) {
      is_screened(plan, moves, other) or any score in result.scores { score.setting == other }
    }
  }

  claim every score in result.scores { score == score_of(plan, moves, score.setting) }
  claim result.reported == run_trial(plan, moves, result.reported.setting)

  claim plan.settings().has(result.reported.setting)
  claim result.has_passed == every_rack_meets(plan.limit, result.reported.day)
  claim every other in plan.settings() {
    if not result.has_passed
        or plan.line.total_flow(other) < plan.line.total_flow(result.reported.setting) {
      is_screened(plan, moves, other)
        or not every_rack_meets(plan.limit, run_trial(plan, moves, other).day)
    }
  }

  // Of those that pass, none comes before it.
  claim every score in result.scores {
    if score.racks_over == 0 {
      result.has_passed and not score.comes_before(score_of(plan, moves, result.reported.setting))
    }
  }

  claim if not result.has_passed { result.reported.setting == valves.highest(plan.choices()) }

  // The harm: a rack goes out dirty at the setting that was recommended.
  claim if result.has_passed {
    every rack in 0..plan.racks.size { result.reported.day.residues[rack].sum() <= plan.limit }
  }

  highest = valves.highest(plan.choices())
  var scores = List<Score>(), best: Score? = none, kept: Trial? = none
  var sieve = Screen.new(plan, moves, 1)
  settings = plan.settings()
  for at, setting in settings {
    invariant sieve.is_for(plan, moves, 1)
    invariant if best is some(found) {
      found == score_of(plan, moves, found.setting)
        and found.racks_over == 0
        and found.total == plan.line.total_flow(found.setting)
        and settings.has(found.setting)
        and kept?.setting == found.setting
    }

    invariant if best is none and kept is some(last) { last.setting == highest }
    invariant every other in settings[..at] {
      uses_more_water(plan, other, best)
        or is_screened(plan, moves, other)
        or any score in scores { score.setting == other }
    }

    invariant every other in settings[..at] {
      (best is some(found) and plan.line.total_flow(other) >= found.total)
        or is_screened(plan, moves, other)
        or not every_rack_meets(plan.limit, run_trial(plan, moves, other).day)
    }

    invariant every score in scores {
      score == score_of(plan, moves, score.setting)
        and (score.racks_over != 0 or not score.beats(best))
    }

    if plan.line.has_own_valves() {
      if uses_more_water(plan, setting, best) { continue }
      if setting != highest and sieve.rules_out(setting) { continue }
    }

    trial = run_trial(plan, moves, setting)
    sieve.note_run(1)
    score = trial.score(plan)
    if score.racks_over == 0 and score.beats(best) {
      proof order_is_transitive(score, best else score)
      best = score
      kept = trial
    } else if best is none and setting == highest {
      kept = trial
    }

    scores.push(score)
  }

  reported = kept else panic("if none passes, the highest setting is tried")
  Search { scores, reported, has_passed: best is not none }
}

// Runs the setting now, if the search didn't need to.
pub fn Search.score_at(self, plan: Plan, moves: [Move], setting: Setting) -> Score {
  proved require keeps_the_rules(plan, moves)
  claim if every score in @scores { score == score_of(plan, moves, score.setting) } {
    result == score_of(plan, moves, setting)
  }

  @scores.first_where(score => score.setting == setting) else score_of(plan, moves, setting)
}

// This holds even with no inlets, where every total is 0.
pub proof fn lower_flow_comes_first(plan: Plan, moves: [Move], low: Setting, high: Setting) {
  require keeps_the_rules(plan, moves), low.size == 1, high.size == 1, low[0] < high[0]
  claim if score_of(plan, moves, low) returns lower {
    if score_of(plan, moves, high) returns higher { lower.comes_before(higher) }
  } by {
    cases plan.line.inlet_count() == 0
  }
}

// With no inlet on its own valve, the flow that's picked is the lowest that passes.
pub proof fn no_lower_flow_passes(plan: Plan, moves: [Move], other: Setting) {
  require keeps_the_rules(plan, moves), plan.line.valves == [:common]
  require plan.settings().has(other)
  claim if find_setting(plan, moves) returns found {
    if score_of(plan, moves, found.reported.setting) returns picked {
      if score_of(plan, moves, other) returns score {
        if other[0] < picked.setting[0] { score.racks_over != 0 }
      }
    }
  }

  if find_setting(plan, moves) returns found {
    if other[0] < found.reported.setting[0] {
      lower_flow_comes_first(plan, moves, other, found.reported.setting)
    }
  }
}
