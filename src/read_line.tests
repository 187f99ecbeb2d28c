import ./helpers { with_line_breaks }
import ./statements { Source }

fn line_of(text: Str) -> Line {
  read_line(statements.sections([Source { name: "plan", text: with_line_breaks(text) }]), Map())
}

fn complaint(text: Str) -> Text {
  _ = line_of(text) catch e { return e.message }
  "accepted"
}

const acid = "bath acid 100 L; holds nitric 200 g/L;"

test "baths and a cascade of rinses" {
  line = line_of(
    "{acid} starts with iron 5 mg/L; renew when iron above 1 g/L;"
      + "rinse last 50 L; fresh water; overflows to first; rinse first 50 L; overflows to drain"
  )

  expect line.substances == ["nitric", "iron"]
  expect line.tanks[0] == Tank {
    name: "acid",
    volume: 100_000_000,
    is_bath: true,
    fresh: [200_000_000, 0],
    at_start: [200_000_000, 5000],
    thresholds: [Threshold { substance: 1, side: :above, level: 1_000_000 }],
  }

  expect line.tanks.map(tank => tank.valve) == [none, 0, none]
  expect line.plumbing.routes == [[0], [1, 2], [2]]
}

test "plain inlets share a valve, and the others each have their own, even with the same flows" {
  line = line_of(
    "{acid} rinse a 1 L; fresh water 2 0 2.0 L/min; rinse b 1 L; fresh water;"
      + "rinse c 1 L; fresh water 0 2 L/min; rinse d 1 L; fresh water;"
      + "rinse e 1 L; fresh water 0.5 L/min"
  )

  expect line.tanks.map(tank => tank.valve) == [none, 0, 1, 2, 1, 3]
  expect line.valves == [:own([0, 2_000_000]), :common, :own([0, 2_000_000]), :own([500_000])]
}

test "`dose when due` is for its own bath, and can come before or after the rule" {
  rule = "renew when nitric below 180 g/L;"
  lines = each("{rule} dose when due;", "dose when due; {rule}")
  line = line_of("{acid} {lines} bath next 1 L; holds nitric 200 g/L; {rule}")
  expect line.tanks.map(tank => tank.is_dosed) == [true, false]
}

test "an overflow loop is refused, even with no water running into it" {
  expect complaint("{acid} rinse a 1 L; overflows to a")
    == "plan:3: the overflows run in a loop: a -> a"
  expect complaint(
    "{acid} rinse a 1 L; overflows to b; rinse b 1 L; overflows to c; rinse c 1 L; overflows to b"
  ) == "plan:5: the overflows run in a loop: b -> c -> b"
}

test "a bath can start with a substance that a fresh one has none of" {
  iron = "{acid} starts with iron 5 g/L;"
  expect complaint(iron)
    == "plan:3: no bath holds iron or has a rule for it: check the spelling, "
      + "or add `holds iron 0 g/L` under a bath"

  mention = each("holds iron 0 g/L", "bath next 1 L; renew when iron above 1 g/L")
  expect line_of(iron + mention).tanks[0].at_start == [200_000_000, 5_000_000]
}

test "mistakes in a tank" {
  for (text, message) in [
    ("bath acid 1 L", "3: the name acid is already used at plan:1"),
    ("bath drain 1 L", "3: a tank can't be called drain"),
    ("bath soap 1 L deep", "3: expected the end of the line, but found deep"),
    ("holds nitric 1 g/L", "3: this tank already has a line for that"),
    ("renew when nitrc above 1 g/L", "3: there's no substance called nitrc"),
    ("renew when nitric under 1 g/L", "3: expected `below` or `above`, but found under"),
    ("renew when nitric below 201 g/L", "3: a fresh bath would already need renewing"),
    (
      "fresh water",
      "3: expected `holds`, `starts with`, `renew when` or `dose when due` under a bath, "
        + "but found fresh",
    ),
    ("dose when low", "3: expected `due`, but found low"),
    ("dose when due daily", "3: expected the end of the line, but found daily"),
    ("rinse a 1 L; overflows to acid", "4: a rinse can't overflow into a bath"),
    ("rinse a 1 L; overflows to b", "4: there's no tank called b"),
    ("rinse a 1 L; fresh water; fresh water", "5: this rinse already has fresh water"),
    ("rinse a 1 L; fresh water 1 L/min; fresh water", "5: this rinse already has fresh water"),
    ("rinse a 1 L; fresh water 1 2", "4: expected a flow: a number, a space, and L/min"),
    ("rinse a 1 L; fresh water L/min", "4: expected a flow: a number, a space, and L/min"),
    ("rinse a 1 L; fresh water 1 -1 L/min", "4: a flow has to be from 0 to 1000000 L/min"),
    (
      "rinse a 1 L; overflows to drain; overflows to a",
      "5: a rinse can only overflow to one place",
    ),
  ] {
    expect complaint(acid + text) == "plan:{message}"
  }

  expect complaint("holds nitric 1 g/L")
    == "plan:1: expected bath, rinse, load, recipe, rack, limit or flows, but found holds"
  expect complaint("rinse a 1 L").starts_with("no tank holds anything")
}

type Substance = nitric | soda | iron
type Substances = List<Substance> where it.size <= 2
data Sketch { is_bath: Bool, holds: Substance?, has_rule_for: Substance?, starts_with: Substances }
type Sketches = List<Sketch> where it.size <= 4

test "any tank can start with just what some bath holds or has a rule for" (tanks: Sketches) {
  var text: Text = acid, known: List<Substance> = [:nitric], started = List<Substance>()
  for at, tank in tanks {
    text += "{if tank.is_bath { "bath" } else { "rinse" }} t{at} 1 L;"
    for substance in Set.of(tank.starts_with) {
      text += "starts with {substance} 1 g/L;"
      started.push(substance)
    }

    if tank.is_bath and tank.holds is some(substance) {
      text += "holds {substance} 0 g/L;"
      known.push(substance)
    }

    // A rule for a substance that no tank has is a mistake of another kind.
    if tank.is_bath and tank.has_rule_for is some(substance) and started.has(substance) {
      text += "renew when {substance} above 2 g/L;"
      known.push(substance)
    }
  }

  if started.first_where(substance => not known.has(substance)) is some(stray) {
    expect complaint(text).contains("no bath holds {stray} or has a rule for it")
  } else {
    expect complaint(text) == "accepted"
  }
}
