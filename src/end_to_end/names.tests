// Names that could garble the report, right-to-left names, and unseen marks.
import server/scenarios
import ./samples { cascade, one_rack, one_rinse, two_racks }
import ./tool { refusal, run_files, run_plan, saved_report, section, verdict }

// This would turn the text around and then hide it, if it were printed as it is.
const garbling = "\u{202e}\u{1b}[8m"
const made_safe = "\u{fffd}\u{fffd}[8m"

fn is_safe_to_print(text: Str) -> Bool {
  text.chars.all(each => each == '\n' or not each.is_unsafe_to_print())
}

test "a rack's name can't garble the forecast's warning" with scenarios {
  result = run_plan(one_rinse + one_rack.replace("A", "\u{200f}A{garbling}"), "--dips")
  expect section(result, "Forecast")
    .ends_with("Warning: on day 2, rack A{made_safe} is over the limit.")
  expect verdict(result).lines()[1]
    == "Warning: at that flow, rack A{made_safe} is over the limit on day 2."
  expect is_safe_to_print(result.stdout)
}

test "a rinse's name can't garble a setting" with scenarios {
  valved = cascade.replace("fresh water", "fresh water 1 4 L/min")
  result = run_plan(valved.replace("final", "f{garbling}") + two_racks, "--days 5")
  expect verdict(result).lines()[2].ends_with("all 5 days: 4 L/min (f{made_safe} 4).")
  expect is_safe_to_print(result.stdout)
}

test "a bath's name can't garble its doses" with scenarios {
  dosed = one_rinse.replace("98.5 g/L", "98.5 g/L; dose when due")
  printed = run_plan(dosed.replace("acid", "a{garbling}") + two_racks).stdout
  expect printed.contains("\nDoses for a{made_safe}: 30, the first on day 1 at 08:02:10.\n")
  expect is_safe_to_print(printed)
}

test "an Urdu name has no marks in a refusal, and can't garble the report" with scenarios {
  expect run_files([("line", one_rinse), ("racks", one_rack.replace("etch", "صابن"))])
    == refusal("racks:1: there's no recipe called صابن")

  result = run_plan(one_rinse + one_rack.replace("A", "\u{200e}صابن\u{202e}"))
  expect verdict(result).lines()[1]
    == "Warning: at that flow, rack \u{200e}صابن\u{fffd}\u{200e} is over the limit on day 2."
}

test "Urdu names are printed between left-to-right marks, which take no width" with scenarios {
  plan = """
    bath degrease 20 L
      holds alkali 50000 mg/L
    rinse صابن 20 L
      fresh water 0.5 2 L/min
    bath حوض2 10 L
      holds تیزاب 200000 mg/L
      renew when تیزاب below 197000 mg/L
      dose when due
    rinse آخری-ٹینک 20 L
      fresh water 1 4 8 L/min
    load l film 100 mL
    recipe r
      dip degrease 60 s drain 0 s
      dip صابن 60 s drain 0 s
      dip حوض2 120 s drain 0 s
      dip آخری-ٹینک 60 s drain 0 s
    rack A load l recipe r ready 08:00
    rack قینچی load l recipe r ready 08:00
    limit 140 mg
    """

  result = run_plan(plan, "--days 2")
  expect verdict(result).contains(": 4.5 L/min (\u{200e}صابن\u{200e} 0.5, ")

  // This name has five letters, and the column is just that wide.
  expect section(result, "Residue").contains("\n\u{200e}قینچی\u{200e}  r ")
  expect section(result, "Residue").contains("\nA      r ")
  expect result.exit_code == 0 and result.stdout == saved_report("urdu_names.txt")
}

// Each is one column wide.
table Glyph       | text: Str   | is_right_to_left_letter: Bool {
  latin           | "x"         | false
  greek           | "\u{3b1}"   | false
  armenian        | "\u{587}"   | false
  devanagari      | "\u{915}"   | false
  urdu_digit      | "\u{6f4}"   | false
  urdu_stop       | "\u{6d4}"   | false
  urdu            | "\u{679}"   | true
  hebrew          | "\u{5d0}"   | true
  thaana          | "\u{780}"   | true
  extended_arabic | "\u{8a0}"   | true
  hebrew_form     | "\u{fb1d}"  | true
  arabic_form     | "\u{fefc}"  | true
  rohingya        | "\u{10d00}" | true
  adlam           | "\u{1e900}" | true
}

// Its report has every kind of line that a name can be in. The names to replace are @0@ to @7@.
const named = """
  bath @0@ 20 L; holds @1@ 50 g/L; renew when @1@ below 49.6 g/L
  rinse @2@ 20 L; fresh water 0.5 2 L/min
  bath @3@ 10 L; holds @4@ 200 g/L; renew when @4@ below 197 g/L; dose when due
  rinse @5@ 20 L; fresh water 1 4 8 L/min
  load l film 100 mL
  recipe @6@
    dip @0@ 60 s drain 0 s; dip @2@ 60 s drain 0 s; dip @3@ 120 s drain 0 s; dip @5@ 60 s drain 0 s
  rack A load l recipe @6@ ready 08:00
  rack @7@ load l recipe @6@ ready 08:00
  limit 140 mg
  """

test "just the names with a right-to-left letter are marked, all through the report" (
  ends: [(Glyph, Glyph); 8],
) with scenarios {
  var plan: Text = named
  var expected = run_plan(plan, "--days 2 --dips").stdout
  for opening in ["Warning: at", "Baths to renew", "Baths to dose", "Doses for", "Warning: on"] {
    expect expected.contains("\n{opening}")
  }

  for at, (first, last) in ends {
    name = "{first.text}{at}{last.text}"
    is_marked = first.is_right_to_left_letter or last.is_right_to_left_letter
    mark = if is_marked { "\u{200e}" } else { "" }
    plan = plan.replace("@{at}@", name)
    expected = expected.replace("@{at}@", "{mark}{name}{mark}")
  }

  expect run_plan(plan, "--days 2 --dips").stdout == expected
}

test "an unseen mark after a substance doesn't hide a spent bath" with scenarios {
  plan = """
    bath acid 100 L; holds nitric\u{200f} 200000 mg/L
    bath still 10 L; holds nitric 0 mg/L; renew when nitric above 1000 mg/L
    rinse final 20 L; fresh water
    load l film 100 mL
    recipe r; dip acid 60 s drain 0 s; dip still 60 s drain 0 s; dip final 60 s drain 0 s
    rack A load l recipe r ready 08:00
    limit 2 mg; flows 1 4 L/min
    """

  result = run_plan(plan, "--days 2")
  expect section(result, "Baths to renew").ends_with("08:02:00  still  nitric above 1 g/L after A")
  expect result.exit_code == 0 and result.stdout == saved_report("mark_after_substance.txt")
}

test "unseen marks are skipped in names, numbers, blank lines and --set" with scenarios {
  plan = """
    bath acid 100 L
      holds \u{200b}nit\u{2060}ric 200000 mg/L
    \u{feff}bath still 10 L
      holds nitric 0 mg/L
      renew when nitric above 1000 mg/L
    rinse final 20 L
      fresh water
    load l film 100 mL
    recipe r
      dip acid 60 s drain 0 s
      dip still 60 s drain 0 s
      \u{200f} dip \u{61c}final 60 s drain 0 s
    rack A load l recipe r ready 08:00
    limit \u{200e}2 mg\u{200f}
    \u{200f}
    flows 1 4 L/min
    """

  result = run_plan(plan, "--set \u{200e}final\u{200e}=3 --days 2")
  expect verdict(result).ends_with("within 2 mg: 3 L/min (final 3).")
  expect result.exit_code == 0 and result.stdout == saved_report("marks_everywhere.txt")
}

table Mark      | text: Str {
  arabic_letter | "\u{61c}"
  zero_width    | "\u{200b}"
  left_to_right | "\u{200e}"
  right_to_left | "\u{200f}"
  word_joiner   | "\u{2060}"
  byte_order    | "\u{feff}"
}

type Place = Int where 0 <= it <= 999

// The text has to be ASCII, so that a mark can go before any of its bytes.
fn with_marks(take text: Text, marks: [(Place, Mark)]) -> Text {
  placed = marks.map(((place, mark)) => (place % (text.size + 1), mark))
  for (at, mark) in placed.sorted_by(each => -each.0) { text.insert(at, mark.text) }
  text
}

test "a plan and --set give the same report or refusal, wherever unseen marks are put" (
  in_plan: List<(Place, Mark)>,
  in_set: List<(Place, Mark)>,
  is_refused: Bool,
) with scenarios {
  ending = if is_refused { "rack A" } else { "" }
  plan = "{one_rinse.trim_end()} # per rinse\n\n{two_racks}{ending}".replace("\n", "\r\n")
  plain = run_plan(plan, "--days 2 --set water=7.5")
  expect plain.exit_code == if is_refused { 2 } else { 0 }
  expect run_plan(with_marks(plan, in_plan), "--days 2 --set {with_marks("water=7.5", in_set)}")
    == plain
}
