// Cuts a line down to what decides one substance's residues. Substances don't act on each other,
// except that a bath may be renewed or dosed because of any that it has a rule for.
import ./line { Line, Tank, Threshold }
import ./plan { Plan }

// Each rack leaves this line with just as much of `substance` as it leaves the whole one with. The
// line's other substances are only there for the rules, and their residues mean nothing.
pub data Isolated { line: Line, substance: Size }

// Liquid goes straight from one tank to the other, on a rack or down a pipe.
data Link { from: Size, to: Size }

// What one tank has of one substance.
data Stock { substance: Size, tank: Size }

fn links_of(plan: Plan) -> List<Link> {
  var links = Set<Link>()
  for rack in plan.racks {
    dips = plan.recipes[rack.recipe].dips
    for step in 1..dips.size {
      links.add(Link { from: dips[step - 1].tank, to: dips[step].tank })
    }
  }

  for from, pipe in plan.line.plumbing.pipes {
    if pipe is some(to) { links.add(Link { from, to }) }
  }

  links.keys()
}

// Returns these stocks, and all that `next` leads to from them in any number of steps.
fn reached_from(take waiting: List<Stock>, next: fn(Stock) -> List<Stock>) -> Set<Stock> {
  var reached = Set<Stock>()
  while waiting.pop() is some(stock) {
    if reached.has(stock) { continue }
    reached.add(stock)
    waiting += next(stock)
  }

  reached
}

// Every other stock is always empty, whatever the setting.
fn possible_stocks(line: Line, links: [Link]) -> Set<Stock> {
  var sources = List<Stock>()
  for at, tank in line.tanks {
    for substance in 0..line.substances.size {
      if tank.fresh[substance] > 0 or tank.at_start[substance] > 0 {
        sources.push(Stock { substance, tank: at })
      }
    }
  }

  reached_from(sources, stock => {
    links.filter(link => link.from == stock.tank).map(link => Stock { ..stock, tank: link.to })
  })
}

// Works back from each rack's last dip, to every stock that can change its residue of a substance.
fn deciding_stocks(plan: Plan, links: [Link], possible: Set<Stock>, substance: Size) -> Set<Stock> {
  ends = plan.racks.map(rack => {
    last = plan.recipes[rack.recipe].dips.last() else panic("a recipe has a dip")
    Stock { substance, tank: last.tank }
  })

  reached_from(ends.filter(stock => possible.has(stock)), stock => {
    feeding =
      links.filter(link => link.to == stock.tank).map(link => Stock { ..stock, tank: link.from })
    watched = plan.line.tanks[stock.tank].thresholds.map(rule => Stock {
      ..stock,
      substance: rule.substance,
    })

    (feeding + watched).filter(each => possible.has(each))
  })
}

// Keeps the substances and rules of these stocks, and the inlets whose water runs through them.
fn cut_down(line: Line, stocks: Set<Stock>, judged: Size) -> Isolated {
  kept = Set.of(stocks.map(stock => stock.substance)).keys()
  numbers = Map.of_pairs(List.filled_by(kept.size, number => (kept[number], Size(number))))
  deciding_tanks = Set.of(stocks.map(stock => stock.tank))
  tanks = List.filled_by(line.tanks.size, at => {
    tank = line.tanks[at]
    is_upstream = line.plumbing.routes[at].any(passed => deciding_tanks.has(passed))
    Tank {
      ..tank,
      fresh: kept.map(substance => tank.fresh[substance]),
      at_start: kept.map(substance => tank.at_start[substance]),
      thresholds: tank.thresholds
        .filter(rule => stocks.has(Stock { substance: rule.substance, tank: at }))
        .map(rule => Threshold { ..rule, substance: numbers[rule.substance] }),
      valve: if is_upstream { tank.valve } else { none },
    }
  })

  substances = kept.map(substance => line.substances[substance])
  Isolated { line: Line { ..line, substances, tanks }, substance: numbers[judged] }
}

// Leaves out a substance that no rack can finish with.
pub fn each_substance(plan: Plan) -> List<Isolated> {
  links = links_of(plan)
  possible = possible_stocks(plan.line, links)
  var isolated = List<Isolated>()
  for substance in 0..plan.line.substances.size {
    stocks = deciding_stocks(plan, links, possible, substance)
    if not stocks.is_empty() { isolated.push(cut_down(plan.line, stocks, substance)) }
  }

  isolated
}
