import ./helpers { plan_of, with_line_breaks }

const start = "bath acid 10 L; holds nitric 1 g/L; load trays film 90 mL; recipe etch;"
  + "dip acid 1 min drain 5 s;"

const rack = "rack A load trays recipe etch ready 09:00;"
const tests = "limit 2 mg; flows 1 L/min;"

fn complaint(text: Str) -> Text {
  _ = plan_of(text) catch e { return e.message }
  "accepted"
}

test "racks are put in the order that they're ready, and flows from the lowest" {
  plan = plan_of(
    "{start}{rack} rack C load trays recipe etch ready 08:00;"
      + "rack B load trays recipe etch ready 09:00; limit 2 mg; flows 4 0 L/min; flows 4 1 L/min"
  )

  expect plan.racks.map(each => "{each.name} {each.ready}") == ["C 28800", "A 32400", "B 32400"]
  expect plan.flows == [0, 1_000_000, 4_000_000] and plan.limit == 2_000_000_000
  expect plan.recipes[0].dips == [recipe.Dip { tank: 0, enter: 0, lift: 60, clear: 65 }]
}

test "a plan can be spread over files in any order, but a section can't" {
  [line, today, stray] = [start, rack + tests, "dip acid 1 s drain 0 s"].map(text => {
    Source { name: "file", text: with_line_breaks(text) }
  }) else panic("there are three")

  expect read([today, line]).racks.size == 1
  expect read([today, line, stray]) fails Problem {
    message: "file:1: expected bath, rinse, load, recipe, rack, limit or flows, but found dip",
  }
}

test "mistakes in a plan" {
  for (text, message) in [
    ("dip soap 1 s drain 0 s", "6: there's no tank called soap"),
    ("dip acid 0 s drain 0 s", "6: a dip has to last at least 1 s"),
    ("dip acid 1 s", "6: expected `drain`, but found the end of the line"),
    ("recipe empty", "6: this recipe has no dips"),
    ("recipe etch", "6: the name etch is already used at plan:4"),
    ("load a film 5 mL; film 6 mL after 1 s", "7: a film can't grow as it drains"),
    ("rack B load tray recipe etch ready 08:00", "6: there's no load called tray"),
    ("rack B load trays recipe wash ready 08:00", "6: there's no recipe called wash"),
    (
      "rack B load trays recipe etch ready 8",
      "6: expected a time from 00:00 to 47:59, but found 8",
    ),
    ("rack A load trays recipe etch ready 08:00", "7: the name A is already used at plan:6"),
    ("limit 1 mg", "8: the plan already has a limit"),
    ("flows 2 L/min; rakc B", "7: expected {statements.any_kind}, but found rakc"),
    (
      "load wet film 90 L; rack B load wet recipe etch ready 08:00",
      "7: the film on wet is more than all of acid",
    ),
  ] {
    expect complaint("{start}{text};{rack}{tests}") == "plan:{message}"
  }
}

test "a plan needs racks, a limit and flows" {
  expect complaint(start + tests).starts_with("the plan has no racks")
  expect complaint("{start}{rack} flows 1 L/min").starts_with("the plan has no residue limit")
  expect complaint("{start}{rack} limit 2 mg").starts_with("the plan has no flows to test")
}

// Returns a plan whose own valves have these numbers of flows, and which has that many plain
// inlets.
fn with_valves(own: [Int], plain: Int, common: Int) -> Text {
  var text = "{start}{rack} limit 2 mg; flows {listing(common)};"
  for at, count in own { text += "rinse own{at} 1 L; fresh water {listing(count)};" }
  for at in 0..plain { text += "rinse plain{at} 1 L; fresh water;" }
  text
}

// The first flow is listed twice.
fn listing(count: Int) -> Text {
  "0 {List.filled_by(count, flow => "{flow}").join(" ")} L/min"
}

test "up to 10,000 settings are accepted, and any number of flows if no inlet has its own valve" {
  too_many = "the valves have more than 10,000 settings: list fewer flows"
  expect complaint(with_valves([100], 2, 100)) == "accepted"
  expect complaint(with_valves([100, 100], 0, 100)) == "accepted"
  expect complaint(with_valves([], each(0, 2), 10_001)) == "accepted"
  expect complaint(with_valves([73, 137], 0, 1)) == too_many
  expect complaint(with_valves([1], 1, 10_001)) == too_many
  expect complaint(with_valves(List.filled(70, 2), 0, 1)) == too_many
}

// It has each kind of line.
const whole = """
  bath soap 10 L
  holds soda 50 g/L
  starts with soda 45 g/L
  bath acid 10 L
  holds nitric 200 g/L
  starts with nitric 190 g/L
  starts with soda 1 g/L
  starts with iron 1 g/L
  renew when nitric below 180 g/L
  renew when iron above 5 g/L
  rinse first 10 L
  starts with nitric 50 mg/L
  fresh water 0 1 L/min
  overflows to drain
  rinse final 10 L
  fresh water
  overflows to first
  load trays film 90 mL
  film 50 mL after 10 s
  recipe etch
  dip soap 1 min drain 5 s
  dip acid 1 min drain 5 s
  dip first 1 min drain 5 s
  dip final 1 min drain 5 s
  rack A load trays recipe etch ready 09:00
  limit 2 mg
  flows 1 2 L/min
  """

test "a plan with any one word misspelled is refused, unless it's just a rack's name" {
  expect complaint(whole) == "accepted"
  lines = whole.lines()
  var accepted = List<Text>()
  for at, line in lines {
    for position in 0..line.words().count() {
      var words: List<Text> = line.words().map(word => Text(word))
      words[position] += "x"
      slip = words.join(" ")
      text = [lines[..at].join(";"), slip, lines[at + 1..].join(";")].join(";")
      if complaint(text) == "accepted" { accepted.push(slip) }
    }
  }

  expect accepted == ["rack Ax load trays recipe etch ready 09:00"]
}

// Ready times are multiples of four hours, or a minute later, so that many gaps are near misses.
type Watch = Int where 0 <= it < 12
type ReadyTimes = List<(Watch, Bool)> where 1 <= it.size <= 6

test "racks in any order are refused just when none is ready for 12 hours" (times: ReadyTimes) {
  minutes = times.map(((watch, is_late)) => watch * 240 + if is_late { 1 } else { 0 })
  var text = start + tests
  for at, minute in minutes {
    text += "rack R{at} load trays recipe etch ready {minute / 60}:{(minute % 60).zero_pad(2)};"
  }

  var answers = List<Text>()
  for early, from in minutes {
    for late, until in minutes {
      if until - from >= 720 and not minutes.any(other => from < other < until) {
        answers.push("plan:{8 + early}: no rack is ready between R{early} and R{late},")
      }
    }
  }

  if answers.is_empty() { answers.push("accepted") }
  given = complaint(text)
  expect answers.any(answer => given.starts_with(answer))
}
