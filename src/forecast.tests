import ./helpers { Staged, moves_of, plan_of, residues_at }
import ./ledger { Picograms }
import ./valves

// Each rack takes a hundredth of the acid, and the still rinse keeps nearly all of it.
fn forecast_for(days: Int) -> Forecast {
  plan = plan_of(
    "bath acid 10 L; holds nitric 100 g/L; renew when nitric below 94.5 g/L; rinse still 9.9 L;"
      + "load l film 100 mL; recipe r; dip acid 1 min drain 0 s; dip still 1 min drain 0 s;"
      + "rack A load l recipe r ready 08:00; rack B load l recipe r ready 09:00;"
      + "limit 250 mg; flows 0 L/min"
  )

  look_ahead(plan, moves_of(plan), [0], days)
}

test "a bath that lasts for six racks is due on the third day, and every third day after" {
  expect forecast_for(2).tanks == [Outlook {}, Outlook {}]
  acid = forecast_for(10).tanks[0]
  expect acid.renewal_count == 3
  expect acid.first is some(Due { day: 3, renewal: Renewal { time: 32_460, rack: some(1), .. } })
}

test "a rinse that fouls from day to day is noticed" {
  expect forecast_for(1).first_failure is none
  expect forecast_for(10).first_failure == Failure { day: 2, rack: 0 }
}

// A setting, with its worst residue today and over three days.
data Candidate { setting: Setting, worst_today: i128, worst_of_all: i128 }

// Runs every setting, and returns them in the order that they're preferred in.
fn candidates(plan: Plan) -> List<Candidate> {
  var all = List<Candidate>()
  for setting in plan.settings() {
    days = residues_at(plan, setting, 3)
    all.push(Candidate { setting, worst_today: worst_of(days[..1]), worst_of_all: worst_of(days) })
  }

  all.sorted_by(each => (plan.line.total_flow(each.setting), each.worst_today, each.setting))
}

fn worst_of(days: [List<List<Picograms>>]) -> i128 {
  days.flat_map(day => day.map(residue => i128(residue.sum()))).max() else panic("it has a rack")
}

// The limit is put on some day's worst residue at some setting, or a picogram under it.
test "both searches give what running every setting does" (
  staged: Staged,
  chosen: Size,
  is_today: Bool,
  is_under: Bool,
) {
  drawn = staged.plan()
  all = candidates(drawn)
  near = all[chosen % all.size]
  worst = if is_today { near.worst_today } else { near.worst_of_all }
  plan = Plan { ..drawn, limit: max(worst - if is_under { 1 } else { 0 }, 0) }
  moves = moves_of(plan)

  found = search.find_setting(plan, moves)
  first = all.first_where(each => each.worst_today <= plan.limit)?.setting
  expect found.has_passed == (first is not none)
  expect found.reported.setting == (first else valves.highest(plan.choices()))
  expect lowest_lasting_setting(plan, moves, 3)
    == all.first_where(each => each.worst_of_all <= plan.limit)?.setting
}
