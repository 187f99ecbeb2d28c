import runtime
import sim
import tasks
import ./helpers { moves_of, plan_of, services_with }

// Runs a day at one flow, in L/min.
fn run(text: Str, flow: Str) -> (Workshop, Day) {
  plan = plan_of("{text}; limit 1 mg; flows {flow} L/min")
  var workshop = Workshop.new(plan)
  day = workshop.run_day(plan, moves_of(plan), plan.line.inlets(plan.flows))
  (workshop, day)
}

fn racks(count: Int) -> Text {
  List.filled_by(count, at => "rack R{at} load l recipe r ready 08:00").join(";")
}

fn milligrams(mass: Picograms) -> F64 { F64(Int(mass)) / 1e9 }

const mg: Picograms = 1_000_000_000
const acid = "bath acid 10 L; holds nitric 100 g/L;"

test "a film is mixed into a still rinse, and the next rack finds it there" {
  (_, day) = run(
    "{acid} rinse still 9.9 L; load l film 100 mL;"
      + "recipe r; dip acid 1 min drain 0 s; dip still 1 min drain 0 s; {racks(2)}",
    "5",
  )

  // The first brings 10 g, and keeps a hundredth. The second adds 9.9 g to the 9.9 g that's left.
  expect day.residues == [[100 * mg], [198 * mg]]
}

test "a rack that drains for longer carries less, and the rinse overflows by the difference" {
  (workshop, day) = run(
    "{acid} rinse still 9.9 L; load l film 100 mL; film 50 mL after 10 s;"
      + "recipe r; dip acid 1 min drain 0 s; dip still 1 min drain 10 s; {racks(1)}",
    "0",
  )

  expect day.residues == [[50 * mg]] and workshop.ledgers[0].drained == 50 * mg
}

test "running water flushes a rinse exponentially" {
  (_, day) = run(
    "rinse tank 100 L; starts with salt 10 g/L; fresh water; load l film 100 mL;"
      + "bath spare 1 L; holds salt 0 g/L; recipe r; dip tank 20 min drain 0 s; {racks(1)}",
    "5",
  )

  exact = 1000.0 * F64(-1).exp()
  expect exact < milligrams(day.residues[0][0]) < exact * 1.001
}

test "a flow that isn't whole microlitres a second loses none of its water" {
  flow = each("0.000001", "0.000059", "0.000061", "0.000119")
  (_, day) = run(
    "rinse tank 1 mL; starts with salt 1000 g/L; fresh water; load l film 1 mL;"
      + "bath spare 1 L; holds salt 0 g/L; recipe r; dip tank 10 min drain 0 s; {racks(1)}",
    flow,
  )

  // In ten minutes the tank's millilitre is changed this many times.
  changes = (flow.to_float() else panic("it's a number")) * 10.0 * 1000.0
  exact = 1000.0 * (-changes).exp()
  expect exact < milligrams(day.residues[0][0]) < exact * 1.002
}

// With r times as much fresh water as film, the platers' rule for n rinses in a cascade is that the
// last settles at 1 / (1 + r + … + r^n) of the bath.
test "a long run settles where the textbook says that a counterflow cascade does" {
  (_, day) = run(
    "bath acid 1000000 L; holds nitric 100 g/L; rinse first 200 L;"
      + "rinse second 200 L; overflows to first; fresh water; load l film 100 mL; recipe r;"
      + "dip acid 1 min drain 0 s; dip first 1 min drain 0 s; dip second 1 min drain 0 s;"
      + racks(3000),
    "1",
  )

  textbook = 10_000.0 / (1.0 + 10.0 + 100.0)
  expect (milligrams(day.residues[2999][0]) / textbook - 1.0).abs() < 0.005
}

const one_dip = "load l film 1 L; recipe r; dip acid 1 min drain 0 s;"

fn renewals(day: Day) -> List<Text> {
  services_with(:renewal, day)
    .map(each => "{units.clock_text(each.time)} {each.rack else -1} {each.crossed.side}")
}

test "a bath is renewed once it's below its level, and not when it's exactly there" {
  (workshop, day) = run("{acid} renew when nitric below 81 g/L; {one_dip} {racks(7)}", "0")

  // Each rack takes a tenth, which leaves 90, 81 and then 72.9 g/L.
  expect renewals(day) == ["08:03:00 2 below", "08:06:00 5 below"]
  expect day.residues[3] == day.residues[0]
  expect workshop.ledgers[0].dumped == 2 * 729_000 * mg
  expect workshop.ledgers[0].added == 2 * 1_000_000 * mg
}

test "a bath is renewed once too much has been carried into it" {
  (workshop, day) = run(
    "{acid} bath soap 9 L; holds soda 1 g/L; renew when nitric above 10 g/L;"
      + "{one_dip} dip soap 1 min drain 0 s; {racks(2)}",
    "0",
  )

  expect renewals(day) == ["08:03:00 1 above"]
  expect workshop.ledgers.map(ledger => ledger.in_tanks[1]) == [0, 9000 * mg]
}

test "a bath that starts the day spent is renewed before the first rack" {
  (_, day) = run(
    "{acid} starts with nitric 50 g/L; renew when nitric below 60 g/L; {one_dip} {racks(1)}",
    "0",
  )

  expect renewals(day) == ["08:00:00 -1 below"] and day.residues == [[100_000 * mg]]
}

fn doses(day: Day) -> List<Text> {
  services_with(:dose, day)
    .map(each => "{units.clock_text(each.time)} {each.rack else -1} {each.added}")
}

test "a bath is dosed just when it would have been renewed, and nothing is dumped" {
  rule = "renew when nitric below 81 g/L; dose when due;"
  (workshop, day) = run("{acid} {rule} {one_dip} {racks(7)}", "0")
  expect doses(day) == ["08:03:00 2 [{271_000 * mg}]", "08:06:00 5 [{271_000 * mg}]"]
  expect renewals(day).is_empty() and day.residues[3] == day.residues[0]
  expect workshop.ledgers[0].dumped == 0 and workshop.ledgers[0].added == 2 * 271_000 * mg
}

const pickle = "{acid} holds iron 0 g/L; renew when nitric below 60 g/L;"
  + "renew when iron above 5 g/L; dose when due;"

test "a weak bath that's exactly at an `above` level is dosed, and keeps what it has too much of" {
  (_, day) =
    run("{pickle} starts with nitric 50 g/L; starts with iron 5 g/L; {one_dip} {racks(1)}", "0")

  expect doses(day) == ["08:00:00 -1 [{500_000 * mg}, 0]"] and renewals(day).is_empty()
  expect day.residues == [[100_000 * mg, 5000 * mg]]
}

test "a bath that's past an `above` level is renewed for that, and not dosed, however weak it is" {
  nitric = each(50, 70, 100)
  (_, day) = run(
    "{pickle} starts with nitric {nitric} g/L; starts with iron 5.000001 g/L; {one_dip} {racks(1)}",
    "0",
  )

  expect renewals(day) == ["08:00:00 -1 above"] and doses(day).is_empty()
  expect day.residues == [[100_000 * mg, 0]]
}

// Runs a day from moves that may break the rules, and returns what stops it. Each is a number of
// seconds after 08:00, an action, a rack and a step.
fn objection_to(given: [(Int, schedule.Action, Size, Size)]) -> Text {
  plan = plan_of(
    "{acid} rinse water 10 L; load l film 1 mL; recipe r; dip acid 10 s drain 5 s;"
      + "dip water 10 s drain 5 s; {racks(2)}; limit 1 mg; flows 1 L/min"
  )

  moves =
    given.map(((after, action, rack, step)) => Move { time: 28_800 + after, action, rack, step })
  tasks.isolated(() => {
    var workshop = Workshop.new(plan)
    _ = workshop.run_day(plan, moves, [])
  }) catch _ {
    return runtime.last_stop()?.message else "no message"
  }

  "nothing"
}

test "a run stops at a move that breaks a rule" {
  sim.allow_panics(8)
  into: (Int, schedule.Action, Size, Size) = (0, :immerse, 0, 0)
  out: (Int, schedule.Action, Size, Size) = (10, :lift, 0, 0)
  expect objection_to([(-1, :immerse, 0, 0)]).contains("before it's ready")
  expect objection_to([(0, :immerse, 0, 1)]).contains("follows its recipe")
  expect objection_to([into, (5, :immerse, 1, 0)]).contains("one rack at a time")
  expect objection_to([into, (10, :lift, 1, 0)]).contains("from the tank it's in")
  expect objection_to([into, (each(9, 11), :lift, 0, 0)]).contains("soaks for")
  expect objection_to([into, out, (each(14, 16), :immerse, 0, 1)]).contains("drains for")
  expect objection_to([into, out, (14, :immerse, 1, 0)]).contains("drains over the tank")
  expect objection_to([into, out, (15, :immerse, 1, 0)]).contains("finishes its recipe")
}

test "of two inlets that are as far from the drain, the name with lower code points goes first" {
  (low, high) = each(("Z", "a"), ("r10", "r9"), ("r", "r1"), ("z", "é"), ("\u{ff5e}", "\u{10000}"))
  dirty = "rinse {low} 1 L; starts with nitric 1 g/L; fresh water; overflows to last;"
  clean = "rinse {high} 1 L; fresh water; overflows to last;"
  (_, day) = run(
    "{acid} {each(dirty + clean, clean + dirty)} rinse last 1 L; load l film 1 L;"
      + "recipe r; dip last 1 s drain 0 s; {racks(1)}",
    "60",
  )

  // Each litre of water halves what it passes through. The gram is halved in its own rinse, and
  // then in the last by its own inlet's litre and by the other's.
  expect day.residues == [[125 * mg]]
}
