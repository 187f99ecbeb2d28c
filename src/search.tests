import ./helpers { Staged, moves_of, plan_of, residues_at }
import ./ledger { Picograms }
import ./units

fn lowest(plan: Plan) -> units.Flow? {
  search = find_setting(plan, moves_of(plan))
  if search.has_passed { search.reported.setting[0] } else { none }
}

const two_racks = "bath acid 10 L; holds nitric 100 g/L; rinse water 9.9 L; fresh water;"
  + "load l film 100 mL; recipe r; dip acid 1 min drain 0 s; dip water 1 min drain 0 s;"
  + "rack A load l recipe r ready 08:00; rack B load l recipe r ready 08:00;"

test "a rack exactly at the limit passes, and one rack over it fails the flow" {
  // With no flow, A leaves with 100 mg and B with 198 mg.
  expect lowest(plan_of("{two_racks} limit 198 mg; flows 0 5 L/min")) == 0
  expect lowest(plan_of("{two_racks} limit 197.999 mg; flows 0 5 L/min")) == 5_000_000
  expect lowest(plan_of("{two_racks} limit 197.999 mg; flows 0 L/min")) is none
}

test "the lowest flow is found in any order" {
  plan = plan_of("{two_racks} limit 150 mg; flows 1 L/min")
  expect lowest(Plan { ..plan, flows: [9_000_000, 0, 5_000_000, 7_000_000] }) == 5_000_000
}

test "the limit is on all substances together" {
  text = "bath mix 1 L; holds a 6 mg/L; holds b 5 mg/L; load l film 1 L; flows 0 L/min;"
    + "recipe r; dip mix 1 s drain 0 s; rack A load l recipe r ready 08:00;"

  expect lowest(plan_of("{text} limit 10 mg")) is none
  expect lowest(plan_of("{text} limit 11 mg")) == 0
}

test "a low flow can pass where a higher one fails" {
  plan = plan_of(
    "rinse dirty 10 L; starts with salt 1 g/L; fresh water; overflows to clean; rinse clean 10 L;"
      + "bath spare 1 L; holds salt 0 g/L; load l film 100 mL; recipe r; dip clean 1 min drain 0 s;"
      + "rack A load l recipe r ready 08:00; limit 5 mg; flows 0.1 10 500 L/min"
  )

  search = find_setting(plan, moves_of(plan))
  expect search.scores.map(score => score.racks_over == 0) == [true, false, true]
  expect search.has_passed and search.reported.setting == [100_000]
}

// A setting, with its worst residue today and over three days.
data Candidate { setting: Setting, worst_today: i128, worst_of_all: i128 }

// Runs every setting, and returns them in the order that they're preferred in.
fn candidates(plan: Plan) -> List<Candidate> {
  var all = List<Candidate>()
  for setting in plan.settings() {
    days = residues_at(plan, setting, 3)
    all.push(Candidate { setting, worst_today: worst_of(days[..1]), worst_of_all: worst_of(days) })
  }

  all.sorted_by(each => (plan.line.total_flow(each.setting), each.worst_today, each.setting))
}

fn worst_of(days: [List<List<Picograms>>]) -> i128 {
  days.flat_map(day => day.map(residue => i128(residue.sum()))).max() else panic("it has a rack")
}

// The limit is put on some day's worst residue at some setting, or a picogram under it.
test "both searches give what running every setting does" (
  staged: Staged,
  chosen: Size,
  is_today: Bool,
  is_under: Bool,
) {
  drawn = staged.plan()
  all = candidates(drawn)
  near = all[chosen % all.size]
  worst = if is_today { near.worst_today } else { near.worst_of_all }
  plan = Plan { ..drawn, limit: max(worst - if is_under { 1 } else { 0 }, 0) }
  moves = moves_of(plan)

  found = find_setting(plan, moves)
  first = all.first_where(each => each.worst_today <= plan.limit)?.setting
  expect found.has_passed == (first is not none)
  expect found.reported.setting == (first else valves.highest(plan.choices()))
  expect lowest_lasting_setting(plan, moves, 3)
    == all.first_where(each => each.worst_of_all <= plan.limit)?.setting
}
