// Finds the first setting that passes, either today or on all the days of a forecast.
import ./forecast { failing_day }
import ./plan { Plan }
import ./schedule { Move }
import ./skipping { Skipper, may_skip }
import ./timetable { keeps_the_rules }
import ./trials {
  Score, Trial, every_rack_meets, lower_flow_comes_first, order_is_transitive, run_trial, score_of,
}
import ./valves { Setting }

// `reported` is at the first setting that passes, or else has every valve at its highest.
pub data Search { scores: List<Score>, reported: Trial, has_passed: Bool }

// Such a setting can't beat the best so far, however clean it is.
fn uses_more_water(plan: Plan, setting: Setting, best: read Score?) -> Bool {
  best is some(other) and plan.line.total_flow(setting) > other.total
}

// Says that a setting has a rack over the limit today, whether it's skipped or run.
spec fn fails_today(plan: Plan, moves: [Move], setting: Setting) -> Bool {
  require keeps_the_rules(plan, moves)

  may_skip(plan, moves, setting, 1)
    or not every_rack_meets(plan.limit, run_trial(plan, moves, setting).day)
}

// Every setting is run or skipped up to the lowest total that passes, since more water isn't
// always cleaner: it can wash a dirty rinse into a later one. With no inlet on its own valve
// they're all run, since the report lists every flow.
pub fn find_setting(plan: Plan, moves: [Move]) -> Search {
  proved require keeps_the_rules(plan, moves)

  // No setting that could be the first to pass is left out, and each is judged on its own day.
  claim if not plan.line.has_own_valves() {
    result.scores.map(score => score.setting) == plan.settings()
  }

  claim every other in plan.settings() {
    if not result.has_passed
        or plan.line.total_flow(other) <= plan.line.total_flow(result.reported.setting) {
      may_skip(plan, moves, other, 1) or any score in result.scores { score.setting == other }
    }
  }

  claim every score in result.scores { score == score_of(plan, moves, score.setting) }
  claim result.reported == run_trial(plan, moves, result.reported.setting)

  claim plan.settings().has(result.reported.setting)
  claim result.has_passed == every_rack_meets(plan.limit, result.reported.day)
  claim every other in plan.settings() {
    if not result.has_passed
        or plan.line.total_flow(other) < plan.line.total_flow(result.reported.setting) {
      fails_today(plan, moves, other)
    }
  }

  // Of those that pass, none comes before it.
  claim every score in result.scores {
    if score.racks_over == 0 {
      result.has_passed and not score.comes_before(score_of(plan, moves, result.reported.setting))
    }
  }

  claim if not result.has_passed { result.reported.setting == valves.highest(plan.choices()) }

  // The harm: a rack goes out dirty at the setting that was recommended.
  claim if result.has_passed {
    every rack in 0..plan.racks.size { result.reported.day.residues[rack].sum() <= plan.limit }
  }

  highest = valves.highest(plan.choices())
  var scores = List<Score>(), best: Trial? = none, fallback: Trial? = none
  var skipper = Skipper.new(plan, moves, 1)
  settings = plan.settings()
  for at, setting in settings {
    invariant skipper.is_for(plan, moves, 1)
    invariant if best is some(found) {
      found == run_trial(plan, moves, found.setting)
        and found.score == score_of(plan, moves, found.setting)
        and found.score.racks_over == 0
        and every_rack_meets(plan.limit, found.day)
        and found.day.residues.size == plan.racks.size
        and found.score.total == plan.line.total_flow(found.setting)
        and settings.has(found.setting)
    }

    invariant if fallback is some(trial) {
      trial.setting == highest and trial == run_trial(plan, moves, highest)
    }

    invariant every other in settings[..at] {
      uses_more_water(plan, other, best?.score)
        or may_skip(plan, moves, other, 1)
        or any score in scores { score.setting == other }
    }

    invariant every other in settings[..at] {
      (best is some(found) and plan.line.total_flow(other) >= found.score.total)
        or fails_today(plan, moves, other)
    }

    invariant every score in scores {
      score == score_of(plan, moves, score.setting)
        and (score.racks_over != 0 or not score.beats(best?.score))
    }

    if plan.line.has_own_valves() and uses_more_water(plan, setting, best?.score) { continue }

    // The fallback is reported even if it fails, so looking for a way to skip it would waste time.
    is_fallback = setting == highest
    if not is_fallback and skipper.skips(setting) { continue }

    trial = run_trial(plan, moves, setting)
    skipper.note_run(1)
    scores.push(trial.score)
    if trial.score.racks_over == 0 and trial.score.beats(best?.score) {
      proof order_is_transitive(trial.score, best?.score else trial.score)
      best = trial
    } else if is_fallback {
      fallback = trial
    }
  }

  has_passed = best is not none
  reported = best else fallback else panic("if none passes, the highest setting is run")
  Search { scores, reported, has_passed }
}

// Returns every flow's score. Settings may run to thousands, so of those it returns just the one
// that's reported, and what comes of turning each valve down a step.
pub fn Search.scores_to_show(self, plan: Plan, moves: [Move]) -> List<Score> {
  proved require keeps_the_rules(plan, moves)

  if not plan.line.has_own_valves() { return @scores }
  wanted = valves.steps_down(plan.choices(), @reported.setting) + [@reported.setting]
  wanted.map(setting => @score_at(plan, moves, setting)).sorted_by(score => score.rank())
}

// Runs the setting now, if the search didn't need to.
fn Search.score_at(self, plan: Plan, moves: [Move], setting: Setting) -> Score {
  proved require keeps_the_rules(plan, moves)
  claim if every score in @scores { score == score_of(plan, moves, score.setting) } {
    result == score_of(plan, moves, setting)
  }

  @scores.first_where(score => score.setting == setting) else score_of(plan, moves, setting)
}

// With no inlet on its own valve, the flow that's picked is the lowest that passes.
pub proof fn no_lower_flow_passes(plan: Plan, moves: [Move], other: Setting) {
  require keeps_the_rules(plan, moves), plan.line.valves == [:common]
  require plan.settings().has(other)
  claim if find_setting(plan, moves) returns found {
    if score_of(plan, moves, found.reported.setting) returns picked {
      if score_of(plan, moves, other) returns score {
        if other[0] < picked.setting[0] { score.racks_over != 0 }
      }
    }
  }

  if find_setting(plan, moves) returns found {
    if other[0] < found.reported.setting[0] {
      lower_flow_comes_first(plan, moves, other, found.reported.setting)
    }
  }
}

// Says that a setting has a rack over the limit on one of these days, whether it's skipped or run.
spec fn fails_within(plan: Plan, moves: [Move], setting: Setting, days: Int) -> Bool {
  require keeps_the_rules(plan, moves)

  may_skip(plan, moves, setting, days) or failing_day(plan, moves, setting, days) is not none
}

// Each setting is run or skipped in turn, since a higher one can fail where a lower one passes.
pub fn lowest_lasting_setting(plan: Plan, moves: [Move], days: Int) -> Setting? {
  proved require keeps_the_rules(plan, moves)
  claim match result {
    some(setting) => plan.settings().has(setting)
      and failing_day(plan, moves, setting, days) is none
      and every other in plan.settings() {
        if plan.line.total_flow(other) < plan.line.total_flow(setting) {
          fails_within(plan, moves, other, days)
        }
      }
    none => every setting in plan.settings() { fails_within(plan, moves, setting, days) }
  }

  // Of those that pass, none comes before it.
  claim if result is some(setting) {
    every other in plan.settings() {
      if score_of(plan, moves, other) returns today {
        if today.comes_before(score_of(plan, moves, setting)) {
          fails_within(plan, moves, other, days)
        }
      }
    }
  }

  var best: Score? = none, skipper = Skipper.new(plan, moves, days)
  settings = plan.settings()
  for at, setting in settings {
    invariant skipper.is_for(plan, moves, days)
    invariant if best is some(found) {
      found == score_of(plan, moves, found.setting)
        and found.total == plan.line.total_flow(found.setting)
        and settings.has(found.setting)
        and failing_day(plan, moves, found.setting, days) is none
    }

    invariant every other in settings[..at] {
      (best is some(found) and plan.line.total_flow(other) >= found.total)
        or fails_within(plan, moves, other, days)
    }

    invariant every other in settings[..at] {
      if score_of(plan, moves, other) returns today {
        (best is some(found) and not today.comes_before(found))
          or fails_within(plan, moves, other, days)
      }
    }

    if uses_more_water(plan, setting, best) { continue }
    if skipper.skips(setting) { continue }
    if best is not none and not score_of(plan, moves, setting).beats(best) { continue }
    failed_on = failing_day(plan, moves, setting, days)
    skipper.note_run(failed_on else days)
    if failed_on is none {
      today = score_of(plan, moves, setting)
      proof order_is_transitive(today, best else today)
      best = today
    }
  }

  best?.setting
}

// With no inlet on its own valve, the flow that's named is the lowest that passes all the days.
pub proof fn no_lower_flow_lasts(plan: Plan, moves: [Move], days: Int, other: Setting) {
  require keeps_the_rules(plan, moves), plan.line.valves == [:common]
  require plan.settings().has(other)
  claim if lowest_lasting_setting(plan, moves, days) returns found {
    if score_of(plan, moves, other) returns _ {
      (found is some(named) and named[0] <= other[0]) or fails_within(plan, moves, other, days)
    }
  }

  if lowest_lasting_setting(plan, moves, days) returns found {
    if found is some(named) and other[0] < named[0] {
      lower_flow_comes_first(plan, moves, other, named)
    }
  }
}
