// Checks generated days against a plain model. It keeps concentrations in floats where the program
// keeps whole masses, and looks at every rack each second. It takes the start times from the
// program, since schedule.tests checks those.
import ./findings { Findings, Warning }
import ./forecast { Due, Failure, Outlook, Tally }
import ./helpers { Feed, Three, moves_of, plan_of, services_with }
import ./line { Side }
import ./plan { Plan }
import ./report
import ./search
import ./timetable
import ./trials
import ./units { Flow }
import ./workshop { Day, Service, Workshop }

type Two = Int where 0 <= it <= 1
type Five = Int where 0 <= it <= 4
type Brief = Int where 0 <= it <= 12

data Step { tank: Five, extra_soak: Brief, drain: Brief }
type Steps = List<Step> where 1 <= it.size <= 7
data Arrival { load: Two, recipe: Two, minute: Three }
type Arrivals = List<Arrival> where 1 <= it.size <= 10
type Rate = Int where 0 <= it <= 12_000_000  // microlitres a minute
type Strength = Int where 0 <= it <= 120     // grams a litre
type Chosen = List<Two> where it.size <= 2   // which of a bath's two rules it has, in order

// Tanks 0 and 1 are baths, and the others are rinses. Each valve has just one flow.
data Case {
  feeds: [Feed<Rate>; 3],
  outlets: [Three; 3],
  recipes: [Steps; 2],
  racks: Arrivals,
  flow: Rate,
  starts_with: [[Strength?; 2]; 5],
  rules: [Chosen; 2],
  dosed: [Bool; 2],
}

data Rule { substance: Int, side: Side, level: F64 }

// The levels are odd so that no bath lands on one, where floats couldn't say which side it's on.
const rules = [
  [
    Rule { substance: 0, side: :below, level: 83.170001 },
    Rule { substance: 1, side: :above, level: 1.900003 },
  ],
  [
    Rule { substance: 0, side: :above, level: 7.130003 },
    Rule { substance: 1, side: :below, level: 35.700007 },
  ],
]

const substances = ["a", "b"]

const all_tanks = [0, 1, 2, 3, 4]
const litres = [4.0, 3.0, 2.0, 5.0, 1.0]
const fresh = [[100.0, 0.0], [0.0, 40.0], [0.0, 0.0], [0.0, 0.0], [0.0, 0.0]]

// A rinse can only overflow into an earlier one, so that there's no loop.
fn Case.outlet(self, tank: Int) -> Int? {
  if tank >= 2 and 2 + @outlets[tank - 2] < tank { 2 + @outlets[tank - 2] } else { none }
}

fn Case.flow_into(self, rinse: Int) -> Rate? {
  match @feeds[rinse - 2] {
    :own(flow) => flow
    :plain => @flow
    :still => none
  }
}

fn Case.tanks_below(self, tank: Int) -> Int {
  if @outlet(tank) is some(next) { 1 + @tanks_below(next) } else { 0 }
}

fn Case.rules_of(self, tank: Int) -> List<Rule> {
  if tank < 2 { @rules[tank].map(rule => rules[tank][rule]) } else { [] }
}

fn Case.is_dosed(self, tank: Int) -> Bool { not @rules_of(tank).is_empty() and @dosed[tank] }

fn flow_text(flow: Int) -> Text { "{flow / 1_000_000}.{(flow % 1_000_000).zero_pad(6)} L/min" }

// Returns all of a tank's section but its `fresh water` line.
fn Case.tank_text(self, tank: Int) -> Text {
  var text = match tank {
    0 => "bath t0 4 L; holds a 100 g/L;"
    1 => "bath t1 3 L; holds b 40 g/L;"
    else => "rinse t{tank} {litres[tank]} L;"
  }

  for substance, given in @starts_with[tank] {
    if given is some(strength) {
      text += "starts with {substances[substance]} {strength} g/L;"
    }
  }

  for rule in @rules_of(tank) {
    text += "renew when {substances[rule.substance]} {rule.side} {rule.level} g/L;"
  }

  if @is_dosed(tank) { text += "dose when due;" }
  if @outlet(tank) is some(next) { text += "overflows to t{next};" }
  text
}

// `order` is the one in which the tanks' sections are written.
fn Case.text(self, order: [Int] = all_tanks) -> Text {
  @text_with(@feeds, @flow, flow => flow_text(flow), order)
}

// Returns the case's plan with these valves in place of its own. `common` is for the shared one.
fn Case.text_with<Flows>(
  self,
  feeds: [Feed<Flows>],
  common: Flows,
  flows_text: fn(Flows) -> Text,
  order: [Int] = all_tanks,
) -> Text {
  var text = "limit 1 mg; load l0 film 200 mL; film 100 mL after 10 s; load l1 film 70 mL;"
    + "flows {flows_text(common)};"

  for tank in order {
    text += @tank_text(tank)
    if tank >= 2 { text += feeds[tank - 2].plan_line(flows_text) }
  }

  for at, steps in @recipes {
    text += "recipe r{at};"
    for step in steps {
      text += "dip t{step.tank} {1 + step.extra_soak} s drain {step.drain} s;"
    }
  }

  for at, rack in @racks {
    text += "rack R{at} load l{rack.load} recipe r{rack.recipe} ready 00:0{rack.minute};"
  }

  text
}

data Liquid { litres: F64, grams_a_litre: [F64; 2] }

fn Liquid.mix_in(edit self, other: Liquid) {
  for substance in 0..2 {
    grams = @litres * @grams_a_litre[substance] + other.litres * other.grams_a_litre[substance]
    @grams_a_litre[substance] = grams / (@litres + other.litres)
  }

  @litres += other.litres
}

fn Liquid.draw_off(edit self, amount: F64) -> Liquid {
  @litres -= amount
  Liquid { litres: amount, grams_a_litre: @grams_a_litre }
}

fn water(amount: F64) -> Liquid { Liquid { litres: amount, grams_a_litre: [0.0, 0.0] } }

data Model {
  case: Case,
  tanks: List<Liquid>,
  films: List<Liquid>,
  renewed: List<Text> = [],
  dosed: List<(Text, Liquid)> = [],  // each dose, and how much stronger it made its bath
  lifted: List<(Int, Liquid)> = [],  // each rack and its film, as it leaves each tank
  roundings: Int = 0,                // how often a picogram may have been held back
}

fn fresh_tank(tank: Int) -> Liquid { Liquid { litres: litres[tank], grams_a_litre: fresh[tank] } }

fn Model.new(case: Case) -> Model {
  var tanks = List.filled_by(5, tank => fresh_tank(tank))
  for tank in 0..5 {
    for substance, given in case.starts_with[tank] {
      if given is some(strength) { tanks[tank].grams_a_litre[substance] = F64(strength) }
    }
  }

  Model { case, tanks, films: [] }
}

fn Case.broken_rule(self, tank: Int, liquid: Liquid) -> Rule? {
  for rule in @rules_of(tank) {
    strength = liquid.grams_a_litre[rule.substance]
    if if rule.side is :below { strength < rule.level } else { strength > rule.level } {
      return rule
    }
  }

  none
}

// The rack is -1 for a bath that starts the day spent. A dose is tried on a sample first, and the
// bath is renewed after all if the sample still breaks a rule.
fn Model.tend(edit self, tank: Int, rack: Int, now: Int) {
  var rule = @case.broken_rule(tank, @tanks[tank]) else return
  if @case.is_dosed(tank) {
    var sample = copy @tanks[tank], gain = water(litres[tank])
    for substance, strength in fresh[tank] {
      if sample.grams_a_litre[substance] < strength {
        gain.grams_a_litre[substance] = strength - sample.grams_a_litre[substance]
        sample.grams_a_litre[substance] = strength
      }
    }

    rule = @case.broken_rule(tank, sample) else {
      @tanks[tank] = sample
      @dosed.push(("{now} {tank} {rack} {rule.substance} {rule.side}", gain))
      return
    }
  }

  @tanks[tank] = fresh_tank(tank)
  @renewed.push("{now} {tank} {rack} {rule.substance} {rule.side}")
}

fn Model.overflow(edit self, tank: Int, amount: F64) {
  spilled = @tanks[tank].draw_off(amount)
  @roundings += 1
  next = @case.outlet(tank) else return
  @tanks[next].mix_in(spilled)
  @overflow(next, amount)
}

fn Model.lift(edit self, rack: Int, arrival: Arrival, step: Step, now: Int) {
  film = if arrival.load == 0 { 0.2 - 0.01 * F64(min(step.drain, 10)) } else { 0.07 }
  @films[rack] = @tanks[step.tank].draw_off(film)
  @roundings += 2  // The second is for the floats, which are coarse at a bath's strength.
  excess = @tanks[step.tank].litres - litres[step.tank]
  if excess > 0.0 { @overflow(step.tank, excess) } else { @tanks[step.tank].mix_in(water(-excess)) }

  @lifted.push((rack, @films[rack]))
  @tend(step.tank, rack, now)
}

fn Model.run_day(edit self, starts: [Int]) {
  racks = @case.racks.sorted_by(rack => rack.minute)
  var dips = List<(Int, Step, Int, Int)>()
  for at, rack in racks {
    var time = starts[at]
    for step in @case.recipes[rack.recipe] {
      dips.push((at, step, time, time + 1 + step.extra_soak))
      time += 1 + step.extra_soak + step.drain
    }
  }

  @films = racks.map(_ => water(0.0))
  @renewed = []
  @dosed = []
  @lifted = []
  first = starts.min() else panic("there's a rack")
  last = dips.map(dip => dip.3).max() else panic("there's a dip")
  rinses = [2, 3, 4].sorted_by(tank => (@case.tanks_below(tank), "t{tank}"))
  for tank in 0..5 { @tend(tank, -1, first) }
  for now in first..=last {
    for (rack, step, _, out) in dips {
      if out == now { @lift(rack, racks[rack], step, now) }
    }

    for (rack, step, into, _) in dips {
      if into == now { @tanks[step.tank].mix_in(@films[rack]) }
    }

    for tank in rinses {
      if now == last { continue }
      flow = @case.flow_into(tank) else continue
      amount = F64(flow) / 1e6 / 60.0
      @tanks[tank].mix_in(water(amount))
      @overflow(tank, amount)
    }
  }
}

fn Model.is_close(self, picograms: i128, liquid: Liquid, substance: Int) -> Bool {
  exact = liquid.litres * liquid.grams_a_litre[substance] * 1e12
  (F64(Int(picograms)) - exact).abs() < F64(@roundings)
}

// Writes one of the program's renewals or doses as the model does its own.
fn summary(made: Service) -> Text {
  "{made.time} {made.tank} {made.rack else -1} {made.crossed.substance} {made.crossed.side}"
}

// Runs some days in a row, and returns them once they've matched the model's.
fn checked_days(case: Case, count: Int) -> List<Day> {
  plan = plan_of(case.text())
  booked = plan.book()
  var shop = Workshop.new(plan)
  var model = Model.new(case), days = List<Day>()
  for _ in 0..count {
    day = shop.run_day(plan, timetable.moves(plan, booked), plan.line.inlets(plan.settings()[0]))
    model.run_day(booked.map(booking => booking.start))
    (renewals, doses) = (services_with(:renewal, day), services_with(:dose, day))
    expect model.renewed == renewals.map(each => summary(each))
    expect model.dosed.map(dose => dose.0) == doses.map(each => summary(each))
    expect day.lifts.map(lift => Int(lift.move.rack)) == model.lifted.map(lift => lift.0)

    for substance, ledger in shop.ledgers {
      for rack, film in model.films {
        expect model.is_close(day.residues[rack][substance], film, substance)
      }

      for at, (_, film) in model.lifted {
        expect model.is_close(day.lifts[at].masses[substance], film, substance)
      }

      for at, (_, gain) in model.dosed {
        expect model.is_close(doses[at].added[substance], gain, substance)
      }

      for at, tank in model.tanks { expect model.is_close(ledger.in_tanks[at], tank, substance) }

      // The report's balance has no column for racks that are still on the line.
      expect ledger.on_racks.all(mass => mass == 0)
    }

    days.push(day)
  }

  days
}

test "two days in a row match the model" (case: Case) { _ = checked_days(case, 2) }

test "the order of the tanks' sections changes no residue" (case: Case, places: [Size; 5]) {
  plan = plan_of(case.text(all_tanks.sorted_by(tank => places[tank])))
  moves = moves_of(plan)
  var shop = Workshop.new(plan)
  for checked in checked_days(case, 2) {
    day = shop.run_day(plan, moves, plan.line.inlets(plan.settings()[0]))
    for at, name in plan.line.substances {
      substance = if name == "a" { 0 } else { 1 }
      expect day.residues.map(residue => residue[at])
        == checked.residues.map(residue => residue[substance])
    }
  }
}

test "a trickle, which never flushes out what rounding holds back, matches the model" {
  steps: Steps = [0, 0, 1, 0, 3].map(tank => Step { tank, extra_soak: 12, drain: 9 })
  case = Case {
    feeds: [:plain; 3],
    outlets: [0; 3],
    recipes: [steps, steps],
    racks: List.filled(7, Arrival { load: 0, recipe: 0, minute: 0 }),
    flow: 1,
    starts_with: [[none; 2]; 5],
    rules: [[0], [0]],
    dosed: [each(false, true), false],
  }

  _ = checked_days(case, 2)
}

// The limit is put on one of the residues, or a picogram under it, so that some day is a near miss.
test "a forecast tells of the days that the model has checked" (
  case: Case,
  later_days: Five,
  chosen: Size,
  under: Two,
) {
  days = checked_days(case, 1 + later_days)
  residues = days.flat_map(day => day.residues.map(residue => residue.sum()))
  plan = Plan { ..plan_of(case.text()), limit: max(residues[chosen % residues.size] - under, 0) }
  found = forecast.look_ahead(plan, moves_of(plan), plan.settings()[0], days.size)

  var dues = List<Due>(), failures = List<Failure>()
  for at, day in days {
    for service in day.services { dues.push(Due { day: at + 1, service }) }
    for rack, residue in day.residues {
      if residue.sum() > plan.limit { failures.push(Failure { day: at + 1, rack }) }
    }
  }

  expect found.days == days.size and found.first_failure == failures.first()
  expect found.tanks == List.filled_by(5, tank => {
    own = dues.filter(due => due.service.tank == tank)
    renewals = own.filter(due => due.service.remedy is :renewal)
    doses = own.filter(due => due.service.remedy is :dose)
    Outlook {
      renewals: Tally { count: renewals.size, first: renewals.first() },
      doses: Tally { count: doses.size, first: doses.first() },
    }
  })
}

fn Case.with_one_valve(take self) -> Case {
  for edit feed in @feeds {
    if feed is :own(_) { feed = :plain }
  }

  self
}

test "each flow is tried on this morning's tanks" (drawn: Case, other: Rate) {
  case = drawn.with_one_valve()
  plan = Plan { ..plan_of(case.text()), flows: [other, case.flow] }
  found = search.find_setting(plan, moves_of(plan))
  expect found.scores.map(score => score.setting[0]) == plan.flows.sorted()
  for score in found.scores {
    day = checked_days(Case { ..case, flow: score.setting[0] }, 1)[0]
    residues = day.residues.map(residue => residue.sum())
    expect score.worst == residues.max() and score.worst_rack == residues.find(score.worst)
    expect score.racks_over == residues.count(residue => residue > plan.limit)
    expect trials.run_trial(plan, moves_of(plan), score.setting).day == day
    if score.setting == found.reported.setting { expect found.reported.day == day }
  }
}

// The limit is put on one flow's worst residue, or a picogram under it.
test "the flow that lasts is the lowest whose days, as the model has them, all pass" (
  drawn: Case,
  other: Rate,
  later_days: Three,
  chosen: Two,
  under: Two,
) {
  case = drawn.with_one_valve()
  flows: List<Flow> = [other, case.flow]
  worst = [other, case.flow].map(flow => {
    days = checked_days(Case { ..case, flow }, 1 + later_days)
    days.flat_map(day => day.residues.map(residue => residue.sum())).max()
      else panic("it has a rack")
  })

  plan = Plan { ..plan_of(case.text()), flows, limit: max(worst[chosen] - under, 0) }
  passing = [0, 1].filter(at => worst[at] <= plan.limit).map(at => flows[at])
  expect search.lowest_lasting_setting(plan, moves_of(plan), 1 + later_days)
      .map(setting => setting[0])
    == passing.min()
}

// Flows are whole litres a minute, so that many settings have the same total.
type Listed = List<Three> where 1 <= it.size <= 3

fn listed_text(listed: Listed) -> Text { "{listed.map(flow => "{flow}").join(" ")} L/min" }

// A setting as the report gives it: each inlet's tank and flow, with the residues of each day.
data Candidate { inlets: List<(Int, Int)>, residues: List<List<i128>> }

fn Candidate.total(self) -> Int { @inlets.sum(inlet => inlet.1) }
fn Candidate.worst(self, day: Int) -> i128 { @residues[day].max() else panic("it has a rack") }

fn Candidate.is_below(self, other: Candidate) -> Bool {
  for at, (_, flow) in @inlets {
    if flow > other.inlets[at].1 { return false }
  }

  @inlets != other.inlets
}

fn Candidate.text(self) -> Text {
  "{@total()} L/min ({@inlets.map(((tank, flow)) => "t{tank} {flow}").join(", ")})"
}

// Gives each inlet a valve that's fixed at its flow.
fn Case.fixed_at(take self, inlets: [(Int, Int)]) -> Case {
  @feeds = [:still; 3]
  for (tank, flow) in inlets { @feeds[tank - 2] = :own(flow * 1_000_000) }
  self
}

// Tries every flow at every rinse, and returns those that the valves allow. They're ordered by
// their total, then by today's worst residue, and then by the first inlet where they differ.
fn candidates(case: Case, feeds: [Feed<Listed>], common: Listed, days: Int) -> List<Candidate> {
  var found = List<Candidate>()
  for code in 0..27 {
    flows = [code / 9, code / 3 % 3, code % 3]
    is_allowed = [0, 1, 2].all(at => match feeds[at] {
      :own(listed) => listed.has(flows[at])
      :plain => common.has(flows[at])
        and [0, 1, 2].all(other => feeds[other] is not :plain or flows[other] == flows[at])
      :still => flows[at] == 0
    })

    if not is_allowed { continue }

    inlets = [0, 1, 2].filter(at => feeds[at] is not :still).map(at => (at + 2, flows[at]))
    residues = checked_days(case.fixed_at(inlets), days)
      .map(day => { day.residues.map(residue => i128(residue.sum())) })
    found.push(Candidate { inlets, residues })
  }

  found.sorted_by(each => (each.total(), each.worst(0), each.inlets))
}

// The limit is put on some day's worst residue at some setting, or a picogram under it.
test "the settings that are reported are the first that pass, as the model has their days" (
  case: Case,
  own: Listed,
  own_at: Three,
  others: [Feed<Listed>; 2],
  common: Listed,
  chosen: (Size, Two),
  under: Two,
) {
  var feeds: List<Feed<Listed>> = [others[0], others[1]]
  feeds.insert(own_at, :own(own))
  all = candidates(case, feeds, common, 2)
  limit = max(all[chosen.0 % all.size].worst(chosen.1) - under, 0)
  plan = Plan { ..plan_of(case.text_with(feeds, common, listed_text)), limit }
  found = findings.work_out(plan, 2)

  // The report is given a warning even if it needs none, so that the second search is always run.
  lasting = search.lowest_lasting_setting(plan, moves_of(plan), 2)
  warning = Warning { failure: Failure { day: 2, rack: 0 }, lasting }
  printed = report.text(plan, Findings { ..found, warning }, false)
  [top, scores, racks, ..] = printed.split_text("\n\n").map(section => section.lines())
    else panic("a report has these sections")

  today = all.first_where(each => each.worst(0) <= limit)
  expect found.has_passed == (today is not none)
  if today is some(first) { expect top[0].ends_with(": {first.text()}.") }

  shown = today else all[all.size - 1]
  expect racks[0] == "Residue per rack at {shown.text()}"
  expect found.reported.day.residues.map(residue => i128(residue.sum())) == shown.residues[0]

  // A setting is a step down if it's below the one that's shown, with no other between them.
  rows = all.filter(
    each => each == shown
      or (each.is_below(shown)
        and not all.any(between => each.is_below(between) and between.is_below(shown)))
  )
  expect scores[0] == "Settings in L/min ({rows.size} of {all.size} shown)"
  expect scores[2..].map(row => row.words().list()[..shown.inlets.size].join(" "))
    == rows.map(row => row.inlets.map(inlet => "{inlet.1}").join(" "))

  expect top[2] == match all.first_where(each => max(each.worst(0), each.worst(1)) <= limit) {
    some(first) => "Lowest tested setting that passes all 2 days: {first.text()}."
    none => "No tested setting passes all 2 days."
  }
}
