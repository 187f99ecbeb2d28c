import ./ledger { Picograms }
import ./plan { Plan }
import ./schedule { Move }
import ./statements { Source }
import ./timetable
import ./valves { Setting }
import ./workshop { Day, Remedy, Service, Workshop }

// In the tests' plans, a semicolon stands for a line break.
pub fn with_line_breaks(text: Str) -> Text { text.replace(";", "\n") }

pub fn plan_of(text: Str) -> Plan {
  plan.read([Source { name: "plan", text: with_line_breaks(text) }])
}

pub fn moves_of(plan: Plan) -> List<Move> { timetable.moves(plan, plan.book()) }

pub fn services_with(remedy: Remedy, day: Day) -> List<Service> {
  day.services.filter(service => service.remedy == remedy)
}

// A rinse's fresh water: from its own valve, from the shared one, or none. Each kind of drawn plan
// has its own way to give a valve's flows.
pub type Feed<Flows> = own(Flows) | plain | still

// Returns the line that goes under the rinse. `flows_text` writes the flows, with their unit.
pub fn Feed.plan_line(self, flows_text: fn(Flows) -> Text) -> Text {
  match self {
    :own(flows) => "fresh water {flows_text(flows)};"
    :plain => "fresh water;"
    :still => ""
  }
}

pub type Three = Int where 0 <= it <= 2
type Four = Int where 0 <= it <= 3
type Seven = Int where 0 <= it <= 6

// A rule is for the bath's own substance getting weak, or for another being carried in.
data Bath { watches: Three?, level: Three, is_dosed: Bool }
data Rinse { feed: Feed<Three>, outlet: Four, starts_with: Three? }
type Detour = List<Seven> where it.size <= 2
type Stages = List<(Three, Detour)> where 1 <= it.size <= 3
type Racks = List<Bool> where 1 <= it.size <= 4

// Three baths, each with its own substance and its own rinse, and a spare rinse. A recipe goes from
// a bath to its rinse, perhaps by way of any other tanks. So a substance often meets only some of
// the valves, and may get to others on a rack, down a pipe or through a renewal.
pub data Staged { baths: [Bath; 3], rinses: [Rinse; 4], recipes: [Stages; 2], racks: Racks }

pub fn Staged.plan(self) -> Plan {
  var text = "load l film 100 mL; limit 1 mg; flows 1 6 L/min;"
  for at, bath in @baths {
    text += "bath t{at} 2 L; holds s{at} 100 g/L;"
    watched = bath.watches else continue
    text += if watched == at {
      "renew when s{at} below {[80, 90, 96][bath.level]} g/L;"
    } else {
      "renew when s{watched} above {[50, 300, 900][bath.level]} mg/L;"
    }

    if bath.is_dosed { text += "dose when due;" }
  }

  for at, rinse in @rinses {
    text += "rinse t{3 + at} 1 L;"
    text += rinse.feed.plan_line(flows => "{["0 3", "1 2 9", "4"][flows]} L/min")
    if rinse.outlet > at { text += "overflows to t{3 + rinse.outlet};" }
    if rinse.starts_with is some(substance) { text += "starts with s{substance} 5 g/L;" }
  }

  for at, stages in @recipes {
    text += "recipe r{at};"
    for (bath, detour) in stages {
      var tanks: List<Int> = [bath]
      for tank in detour { tanks.push(tank) }
      for tank in tanks + [3 + bath] { text += "dip t{tank} 5 s drain 0 s;" }
    }
  }

  for at, is_second in @racks {
    text += "rack R{at} load l recipe r{if is_second { 1 } else { 0 }} ready 08:00;"
  }

  plan_of(text)
}

// Returns each day's residues on the whole line, by rack and then by substance.
pub fn residues_at(plan: Plan, setting: Setting, days: Int) -> List<List<List<Picograms>>> {
  moves = moves_of(plan)
  var shop = Workshop.new(plan), residues = List<List<List<Picograms>>>()
  for _ in 0..days {
    residues.push(shop.run_day(plan, moves, plan.line.inlets(setting)).residues)
  }

  residues
}
