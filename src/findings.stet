// Works out all that a report tells of.
import ./forecast { Failure, Forecast }
import ./plan { Plan }
import ./schedule { Booking }
import ./search
import ./timetable
import ./trials { Score, Trial }
import ./valves { Setting }

// The reported setting passes today, but not on a later day. `lasting` is the first that passes on
// all of them, if any does.
pub data Warning { failure: Failure, lasting: Setting? }

pub data Findings {
  booked: List<Booking>,
  water_seconds: Int,  // how long the fresh water runs each day
  reported: Trial,
  has_passed: Bool,
  compared: List<Score>,  // the reported setting, and those that it's shown beside
  ahead: Forecast,
  warning: Warning?,
}

pub fn work_out(plan: Plan, days: Int) -> Findings {
  // What's proved of the searches and the forecast holds of what the report is given.
  claim last search.find_setting returned found
    and result.reported == found.reported
    and result.has_passed == found.has_passed
  claim last forecast.look_ahead returned ahead and result.ahead == ahead
  claim if result.warning is some(warning) {
    last search.lowest_lasting_setting returned lasting and warning.lasting == lasting
  }

  booked = plan.book()
  moves = timetable.moves(plan, booked)
  found = search.find_setting(plan, moves)
  compared = found.scores_to_show(plan, moves)
  ahead = forecast.look_ahead(plan, moves, found.reported.setting, days)
  var warning: Warning? = none
  if found.has_passed and ahead.first_failure is some(failure) {
    warning = Warning { failure, lasting: search.lowest_lasting_setting(plan, moves, days) }
  }

  Findings {
    booked,
    water_seconds: moves[moves.size - 1].time - moves[0].time,
    has_passed: found.has_passed,
    reported: found.reported,
    compared,
    ahead,
    warning,
  }
}
