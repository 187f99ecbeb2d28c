import ./helpers { Staged, plan_of, residues_at }
import ./ledger { Picograms }

test "a substance leaves the same residues alone as on the whole line, at every setting" (
  staged: Staged,
) {
  plan = staged.plan()
  isolated = each_substance(plan)
  for setting in plan.settings() {
    whole = residues_at(plan, setting, 3).flat_map(day => day)
    for substance, name in plan.line.substances {
      found = isolated.first_where(alone => alone.line.substances[alone.substance] == name)
      expect whole.map(residue => residue[substance]) == match found {
        some(alone) => residues_at(Plan { ..plan, line: alone.line }, setting, 3)
          .flat_map(day => day.map(residue => residue[alone.substance]))
        none => whole.map(_ => Picograms(0))
      }
    }
  }
}

// Returns the substances and then the inlets that are kept for nitric.
fn kept_for_nitric(under_acid: Str, under_final: Str, rest: Str) -> Text {
  plan = plan_of(
    "bath soap 1 L; holds alkali 1 g/L; holds nitric 0 g/L; rinse wash 1 L; fresh water;"
      + "bath acid 1 L; holds nitric 1 g/L; {under_acid}; rinse final 1 L; fresh water; {under_final};"
      + "rinse spare 1 L; fresh water; {rest}; load l film 1 mL; limit 1 mg; flows 1 L/min;"
      + "recipe r; dip soap 1 s drain 0 s; dip wash 1 s drain 0 s; dip acid 1 s drain 0 s;"
      + "dip final 1 s drain 0 s; rack A load l recipe r ready 08:00"
  )

  line = each_substance(plan)[1].line
  (line.substances + line.inlets([1]).map(inlet => line.tanks[inlet.tank].name)).join(" ")
}

test "a valve is kept if its water meets the substance on the way to a rack" {
  expect kept_for_nitric("", "", "") == "nitric final"
  expect kept_for_nitric("", "", "overflows to final") == "nitric final spare"
  expect kept_for_nitric("", "overflows to wash", "") == "nitric wash final"
  expect kept_for_nitric("", "overflows to spare", "") == "nitric final"
}

test "a valve is kept if it can change when the substance's bath is renewed" {
  expect kept_for_nitric("renew when alkali above 1 mg/L", "", "") == "nitric alkali wash final"
  expect kept_for_nitric("holds iron 0 g/L; renew when iron above 1 mg/L", "", "") == "nitric final"
}
