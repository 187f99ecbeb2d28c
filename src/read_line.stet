// Reads the bath and rinse sections of a plan.
import ./line { Line, Side, Tank, Threshold, mass_in }
import ./overflow { Plumbing }
import ./statements { Names, Problem, Section, Statement }
import ./units { Concentration, Flow, Volume }
import ./valves { Valve }

// A tank's section as it was written, with none for what it doesn't say.
data Draft {
  fresh: List<Concentration?>,
  at_start: List<Concentration?>,
  thresholds: List<(Threshold, Statement)> = [],
  dose_line: Statement? = none,
  valve: Valve? = none,
  overflow: Outlet? = none,
}

type Outlet = drain | into(Size)

// A rinse that `fixed` names gets its own valve with that one flow, whatever it says itself.
pub fn read_line(sections: [Section], fixed: Map<Text, Flow>) -> Line {
  names = statements.names_of(sections)
  substances = substances_in(sections)
  if substances.is_empty() {
    fail Problem { message: "no tank holds anything: add a line such as `holds nitric 200 g/L`" }
  }

  var tanks = List<Tank>(), pipes = List<Size?>(), fitted = List<Valve>()
  for name, at in names {
    section = sections[at]
    unsaid = List<Concentration?>.filled(substances.size, none)
    var draft = Draft { fresh: unsaid, at_start: unsaid }
    for detail in section.details {
      if section.kind is :bath {
        draft.add_to_bath(detail, substances)
      } else {
        draft.add_to_rinse(detail, substances, names, sections)
      }
    }

    if draft.valve is not none and fixed.get(name) is some(flow) { draft.valve = :own([flow]) }
    valve = draft.valve.map(wanted => fit_valve(edit fitted, wanted))
    tanks.push(draft.finish(section.head, section.kind is :bath, valve))
    pipes.push(if draft.overflow is some(:into(tank)) { tank } else { none })
  }

  for name, _ in fixed {
    if not tanks.any(tank => tank.name == name and tank.valve is not none) {
      fail Problem { message: "--set {name}: that isn't a rinse with fresh water" }
    }
  }

  check_starting_substances(sections)
  plumbing = Plumbing.new(pipes) catch circle {
    first = circle.tanks[0]
    path = (circle.tanks + [first]).map(tank => tanks[tank].name).join(" -> ")
    fail sections[first].head.problem("the overflows run in a loop: {path}")
  }

  // A line with no inlets is still tested at each of the plan's flows.
  if fitted.is_empty() { fitted.push(:common) }
  Line { substances: substances.keys(), tanks, plumbing, valves: fitted }
}

// Returns the number of an inlet's valve, which is added if it isn't there to be shared.
fn fit_valve(edit fitted: List<Valve>, valve: Valve) -> Size {
  if valve is :common and fitted.find(valve) is some(number) { return number }
  fitted.push(valve)
  fitted.size - 1
}

// Numbers each substance that some tank holds or starts with, so that a misspelled one elsewhere is
// caught.
fn substances_in(sections: [Section]) -> Names {
  var substances = Names()
  for section in sections {
    for detail in section.details {
      var words = copy detail
      if words.accept("holds") or (words.accept("starts") and words.accept("with")) {
        name = words.word("the name of a substance")
        if not substances.has(name) { substances[name] = substances.size }
      }
    }
  }

  substances
}

// A misspelled `starts with` would pass for a new substance, which no renewal rule watches. So a
// tank can only start with one that some bath holds or has a rule for.
fn check_starting_substances(sections: [Section]) {
  under_baths = sections.filter(section => section.kind is :bath).flat_map(bath => bath.details)
  known = Set.of(under_baths.filter_map(words => {
    word_after(words, ["holds"]) else word_after(words, ["renew", "when"])
  }))

  for words in sections.flat_map(section => section.details) {
    if word_after(words, ["starts", "with"]) is some(name) and not known.has(name) {
      fail words.problem(
        "no bath holds {name} or has a rule for it: check the spelling, "
          + "or add `holds {name} 0 g/L` under a bath"
      )
    }
  }
}

// Returns the next word of a line that begins with these.
fn word_after(take words: Statement, opening: [Str]) -> Text? {
  for keyword in opening {
    if not words.accept(keyword) { return none }
  }

  Text(try words.peek())
}

fn Draft.add_to_bath(edit self, take words: Statement, substances: Names) {
  if words.accept("holds") {
    read_concentration(edit @fresh, edit words, substances)
  } else if words.accept("starts") {
    words.keyword("with")
    read_concentration(edit @at_start, edit words, substances)
  } else if words.accept("renew") {
    words.keyword("when")
    substance = words.known_name("substance", substances)
    side: Side = if words.accept("below") {
      :below
    } else if words.accept("above") {
      :above
    } else {
      fail words.expected("`below` or `above`")
    }

    level = words.measurement(:concentration)
    @thresholds.push((Threshold { substance, side, level }, words))
  } else if words.accept("dose") {
    words.keyword("when")
    words.keyword("due")
    if @dose_line is not none { fail words.problem("this bath already has `dose when due`") }
    @dose_line = words
  } else {
    fail words.expected("`holds`, `starts with`, `renew when` or `dose when due` under a bath")
  }

  words.end()
}

fn Draft.add_to_rinse(
  edit self,
  take words: Statement,
  substances: Names,
  names: Names,
  sections: [Section],
) {
  if words.accept("fresh") {
    words.keyword("water")
    if @valve is not none { fail words.problem("this rinse already has fresh water") }
    @valve = if words.peek() is none {
      :common
    } else {
      :own(valves.flows_to_test(words.measurements(:flow)))
    }
  } else if words.accept("starts") {
    words.keyword("with")
    read_concentration(edit @at_start, edit words, substances)
  } else if words.accept("overflows") {
    words.keyword("to")
    if @overflow is not none { fail words.problem("a rinse can only overflow to one place") }
    @overflow = read_outlet(edit words, names, sections)
  } else {
    fail words.expected("`fresh water`, `overflows to` or `starts with` under a rinse")
  }

  words.end()
}

fn read_outlet(edit words: Statement, names: Names, sections: [Section]) -> Outlet {
  if words.accept("drain") { return :drain }
  tank = words.known_name("tank", names)
  if sections[tank].kind is :bath { fail words.problem("a rinse can't overflow into a bath") }
  :into(tank)
}

fn read_concentration(edit all: List<Concentration?>, edit words: Statement, substances: Names) {
  substance = words.known_name("substance", substances)
  if all[substance] is not none { fail words.problem("this tank already has a line for that") }
  all[substance] = words.measurement(:concentration)
}

fn Draft.finish(self, take head: Statement, is_bath: Bool, valve: Size?) -> Tank {
  name = head.word("a name")
  if name == "drain" { fail head.problem("a tank can't be called drain") }
  volume: Volume = head.measurement(:volume)
  head.end()

  fresh: List<Concentration> = @fresh.map(given => given else 0)
  for (threshold, words) in @thresholds {
    if threshold.is_crossed(mass_in(volume, fresh[threshold.substance]), volume) {
      fail words.problem("a fresh bath would already need renewing")
    }
  }

  if @dose_line is some(words) and @thresholds.is_empty() {
    fail words.problem("this bath would never be due for a dose: add a `renew when` line")
  }

  Tank {
    name,
    volume,
    is_bath,
    fresh,
    at_start: List.filled_by(fresh.size, substance => @at_start[substance] else fresh[substance]),
    thresholds: @thresholds.map(((threshold, _)) => threshold),
    is_dosed: @dose_line is not none,
    valve,
  }
}
