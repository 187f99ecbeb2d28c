// Writes the findings as a report. It runs nothing itself.
import ./findings { Findings, Warning }
import ./forecast { Forecast, Tally }
import ./layout { left, name_text, right, safe_line, table_text }
import ./line { Line, Tank, Threshold }
import ./plan { Plan }
import ./schedule { Booking }
import ./trials { Trial, is_over }
import ./units {
  Flow, clock_text, concentration_text, grams_text, milligrams_text, millionths_text,
}
import ./valves { Setting }

pub fn text(plan: Plan, found: Findings, with_dips: Bool) -> Text {
  trial = found.reported
  var top = verdict(plan, found)
  if found.warning is some(warning) { top += later_days(plan, warning, found.ahead.days) }

  var sections: List<Text> = [
    top,
    scores(plan, found),
    racks(plan, found.booked, trial),
    renewals(plan, trial),
  ]

  if plan.line.has_dosed_baths() { sections.push(doses(plan, trial)) }
  sections += [outlook(plan, found.ahead), tanks(plan, trial), balance(plan, trial)]
  if with_dips { sections.push(dips(plan, found.booked, trial)) }
  sections.join("\n")
}

fn flow_text(flow: Flow) -> Text { "{millionths_text(flow)} L/min" }

// With no inlet on its own valve, a setting is one flow, and the report speaks only of that.
fn setting_noun(line: Line) -> Str {
  if line.has_own_valves() { "setting" } else { "flow" }
}

fn setting_text(line: Line, setting: Setting) -> Text {
  if not line.has_own_valves() { return flow_text(setting[0]) }
  inlets = line.inlets(setting)
    .map(inlet => "{name_text(line.tanks[inlet.tank].name)} {millionths_text(inlet.flow)}")
  "{flow_text(line.total_flow(setting))} ({inlets.join(", ")})"
}

fn verdict(plan: Plan, found: Findings) -> Text {
  noun = setting_noun(plan.line)
  limit = "{milligrams_text(plan.limit).without_trailing_zeros()} mg"
  if not found.has_passed { return "No tested {noun} keeps every rack within {limit}.\n" }

  chosen = setting_text(plan.line, found.reported.setting)
  inlets = plan.line.inlet_count()
  note = match inlets {
    0 => ", though no rinse has fresh water"
    1 => ""
    else => if plan.line.has_own_valves() { "" } else { " at each of {inlets} inlets" }
  }

  safe_line("Lowest tested {noun} that keeps every rack within {limit}: {chosen}{note}.")
}

fn later_days(plan: Plan, warning: Warning, days: Int) -> Text {
  noun = setting_noun(plan.line)
  (rack, day) = (name_text(plan.racks[warning.failure.rack].name), warning.failure.day)
  advice = match warning.lasting.map(setting => setting_text(plan.line, setting)) {
    some(lasting) => "Lowest tested {noun} that passes all {days} days: {lasting}."
    none => "No tested {noun} passes all {days} days."
  }

  safe_line("Warning: at that {noun}, rack {rack} is over the limit on day {day}.")
    + safe_line(advice)
}

fn scores(plan: Plan, found: Findings) -> Text {
  if not plan.line.has_own_valves() {
    return "Flows tested\n" + score_table(plan, found, ["L/min"], setting => setting)
  }

  inlets = plan.line.inlets(found.reported.setting)
  names = inlets.map(inlet => name_text(plan.line.tanks[inlet.tank].name))
  "Settings in L/min ({found.compared.size} of {plan.settings().size} shown)\n"
    + score_table(plan, found, names, setting => plan.line.inlets(setting).map(inlet => inlet.flow))
}

// `flows_of` gives a flow to go under each of the titles.
fn score_table(
  plan: Plan,
  found: Findings,
  titles: List<Text>,
  flows_of: fn(Setting) -> List<Flow>,
) -> Text {
  columns = right(titles + ["Water L", "Racks over", "Worst mg"]) + left(["Worst rack", "Result"])
  var rows = List<List<Text>>()
  for score in found.compared {
    rows.push(
      flows_of(score.setting).map(flow => millionths_text(flow)) + [
        units.litres_text(score.total, found.water_seconds),
        "{score.racks_over}",
        milligrams_text(score.worst),
        name_text(plan.racks[score.worst_rack].name),
        if score.racks_over == 0 { "pass" } else { "FAIL" },
      ]
    )
  }

  table_text(columns, rows)
}

fn racks(plan: Plan, booked: [Booking], trial: Trial) -> Text {
  columns = left(["Rack", "Recipe", "Ready", "Start", "Finish"])
    + right(plan.line.substances.map(name => "{name_text(name)} mg") + ["Total mg"])
    + left(["Result"])

  var rows = List<List<Text>>()
  for at, rack in plan.racks {
    (recipe, start, residue) = (plan.recipes[rack.recipe], booked[at].start, trial.day.residues[at])
    var row: List<Text> = [name_text(rack.name), name_text(recipe.name)]
    row += [rack.ready, start, start + recipe.duration()].map(time => clock_text(time))
    row += residue.map(mass => milligrams_text(mass))
    row.push(milligrams_text(residue.sum()))
    row.push(if is_over(plan.limit, residue) { "OVER" } else { "ok" })
    rows.push(row)
  }

  title = safe_line("Residue per rack at {setting_text(plan.line, trial.setting)}")
  title + table_text(columns, rows)
}

fn reason(plan: Plan, crossed: Threshold, spent_by: Size?) -> Text {
  name = name_text(plan.line.substances[crossed.substance])
  when = if spent_by is some(rack) {
    "after {name_text(plan.racks[rack].name)}"
  } else {
    "at the start"
  }

  "{name} {crossed.side} {millionths_text(crossed.level)} g/L {when}"
}

fn renewals(plan: Plan, trial: Trial) -> Text {
  made = trial.day.services.filter(service => service.remedy is :renewal)
  if made.is_empty() { return "No bath needs renewing today.\n" }
  columns = left(["Time", "Bath", "Why"])
  var rows = List<List<Text>>()
  for renewal in made {
    why = reason(plan, renewal.crossed, renewal.rack)
    rows.push([clock_text(renewal.time), name_text(plan.line.tanks[renewal.tank].name), why])
  }

  "Baths to renew today\n" + table_text(columns, rows)
}

fn doses(plan: Plan, trial: Trial) -> Text {
  made = trial.day.services.filter(service => service.remedy is :dose)
  if made.is_empty() { return "No bath needs dosing today.\n" }
  columns = left(["Time", "Bath", "Substance"]) + right(["Add g"]) + left(["Why"])
  var rows = List<List<Text>>()
  for dose in made {
    for substance, mass in dose.added {
      if mass == 0 { continue }
      rows.push([
        clock_text(dose.time),
        name_text(plan.line.tanks[dose.tank].name),
        name_text(plan.line.substances[substance]),
        grams_text(mass),
        reason(plan, dose.crossed, dose.rack),
      ])
    }
  }

  "Baths to dose today\n" + table_text(columns, rows)
}

fn doses_ahead(bath: Tank, ahead: Tally) -> Text {
  summary = match ahead.first {
    some(due) => "{ahead.count}, the first on day {due.day} at {clock_text(due.service.time)}"
    none => "none"
  }

  safe_line("Doses for {name_text(bath.name)}: {summary}.")
}

fn outlook(plan: Plan, forecast: Forecast) -> Text {
  columns = left(["Bath"]) + right(["Renewals"]) + left(["First due", "Why"])
  var rows = List<List<Text>>(), dose_lines = ""
  for at, tank in plan.line.tanks {
    if not tank.is_bath { continue }
    var row: List<Text> = [name_text(tank.name), "{forecast.tanks[at].renewals.count}"]
    if forecast.tanks[at].renewals.first is some(due) {
      why = reason(plan, due.service.crossed, due.service.rack)
      row += ["day {due.day} at {clock_text(due.service.time)}", why]
    } else {
      row.push(
        if tank.thresholds.is_empty() { "no rule given" } else { "after day {forecast.days}" }
      )
    }

    rows.push(row)
    if tank.is_dosed { dose_lines += doses_ahead(tank, forecast.tanks[at].doses) }
  }

  ending = if forecast.first_failure is some(failure) {
    rack = name_text(plan.racks[failure.rack].name)
    "Warning: on day {failure.day}, rack {rack} is over the limit."
  } else {
    "Every rack stays within the limit."
  }

  span = forecast.days.with_noun("working day", "working days")
  "Forecast for {span} like this one (today is day 1)\n"
    + "{table_text(columns, rows)}{dose_lines}{safe_line(ending)}"
}

fn tanks(plan: Plan, trial: Trial) -> Text {
  columns = left(["Tank"]) + right(plan.line.substances.map(name => name_text(name)))
  var rows = List<List<Text>>()
  for at, tank in plan.line.tanks {
    var row: List<Text> = [name_text(tank.name)]
    row += trial.ledgers.map(ledger => concentration_text(ledger.in_tanks[at], tank.volume))
    rows.push(row)
  }

  "Tanks at the end of today\n" + table_text(columns, rows)
}

fn balance(plan: Plan, trial: Trial) -> Text {
  columns = left(["Substance"])
    + right(["At start", "+ Added", "= In tanks", "+ On racks", "+ Drained", "+ Dumped"])

  var rows = List<List<Text>>()
  for at, ledger in trial.ledgers {
    masses = [
      ledger.at_start,
      ledger.added,
      ledger.in_tanks.sum(),
      ledger.unloaded,
      ledger.drained,
      ledger.dumped,
    ]
    var row: List<Text> = [name_text(plan.line.substances[at])]
    row += masses.map(mass => grams_text(mass))
    rows.push(row)
  }

  "Where the material went today, in grams\n" + table_text(columns, rows)
}

fn dips(plan: Plan, booked: [Booking], trial: Trial) -> Text {
  columns = left(["Rack", "Tank", "In", "Out"])
    + right(["Film mL"])
    + right(plan.line.substances.map(name => name_text(name)))

  var rows = List<List<Text>>()
  for lift in trial.day.lifts.sorted_by(each => each.move.rack) {
    dip = plan.dip(lift.move)
    var row: List<Text> = [
      name_text(plan.racks[lift.move.rack].name),
      name_text(plan.line.tanks[dip.tank].name),
      clock_text(booked[lift.move.rack].start + dip.enter),
      clock_text(lift.move.time),
      units.millilitres_text(lift.film),
    ]

    row += lift.masses.map(mass => concentration_text(mass, lift.film))
    rows.push(row)
  }

  "The film that each rack carries out of each tank\n" + table_text(columns, rows)
}
