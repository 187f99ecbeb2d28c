// The tanks, what's dissolved in them, and the pipes between them.
import ./ledger { Picograms }
import ./overflow { Plumbing }
import ./units { Concentration, Flow, Volume }
import ./valves { Setting, Valve }

pub type Side = below | above

// A bath is spent once this substance is on that side of the level.
pub data Threshold { substance: Size, side: Side, level: Concentration }

// Says that a bath with this mass in this volume may be used, which it may at exactly the level.
pub spec fn Threshold.allows(self, mass: Int, volume: Int) -> Bool {
  if @side is :below { mass >= @level * volume } else { mass <= @level * volume }
}

pub fn Threshold.is_crossed(self, mass: Picograms, volume: Volume) -> Bool {
  claim result == not @allows(mass, volume)

  match @side {
    :below => mass < mass_in(volume, @level)
    :above => mass > mass_in(volume, @level)
  }
}

// A microlitre at one microgram a litre holds a picogram.
pub fn mass_in(volume: Volume, concentration: Concentration) -> Picograms {
  claim result == volume * concentration

  i128(volume) * concentration
}

// Each list of concentrations has one for every substance.
pub data Tank {
  name: Text,
  volume: Volume,
  is_bath: Bool,
  fresh: List<Concentration>,
  at_start: List<Concentration>,
  thresholds: List<Threshold> = [],
  is_dosed: Bool = false,  // when it's due, in place of being renewed
  valve: Size? = none,     // the one that feeds its inlet, if it has fresh water
}
  // Renewing a bath makes it fit to use.
  where every rule in thresholds {
    rule.substance < fresh.size
      and not rule.is_crossed(mass_in(volume, fresh[rule.substance]), volume)
  }

// Nothing flows into a tank that has a renewal rule, so only a rack can spend it.
pub data Line {
  substances: List<Text>,
  tanks: List<Tank>,
  plumbing: Plumbing,
  valves: List<Valve>,  // in the order of their first inlets
}
  where plumbing.pipes.size == tanks.size,
    (every tank in tanks { tank.thresholds.is_empty() or tank.valve is none }),
    every pipe in plumbing.pipes {
      if pipe is some(tank) { tank < tanks.size and tanks[tank].thresholds.is_empty() }
    }

pub fn Line.inlet_count(self) -> Int { @tanks.count(tank => tank.valve is not none) }

pub fn Line.has_own_valves(self) -> Bool { @valves.any(valve => valve is :own(_)) }

pub fn Line.has_dosed_baths(self) -> Bool { @tanks.any(tank => tank.is_dosed) }

pub data Inlet { tank: Size, flow: Flow }

pub spec fn Line.has_inlets(self, inlets: [Inlet]) -> Bool {
  every inlet in inlets {
    inlet.tank < @tanks.size and @tanks[inlet.tank].valve is not none
  }
}

// Says that these inlets begin with the one nearest the drain, and then go by name.
pub spec fn Line.are_in_turn(self, inlets: [Inlet]) -> Bool {
  every at in 1..inlets.size {
    (first, next) = (inlets[at - 1].tank, inlets[at].tank)
    (near, far) = (@plumbing.routes[first].size, @plumbing.routes[next].size)
    near < far or (near == far and @tanks[first].name <= @tanks[next].name)
  }
}

// Returns each inlet with its flow, in the plan's order. Both a day's run and the report of it are
// made from this list.
pub fn Line.inlets(self, setting: Setting) -> List<Inlet> {
  claim @has_inlets(result) and result.size == @inlet_count()
  claim every at in 1..result.size { result[at - 1].tank < result[at].tank }
  claim every inlet in result {
    @tanks[inlet.tank].valve is some(valve) and setting.get(valve) == inlet.flow
  }

  var inlets = List<Inlet>()
  for at, tank in @tanks {
    if tank.valve is some(valve) { inlets.push(Inlet { tank: at, flow: setting[valve] }) }
  }

  inlets
}

// Returns the inlets in the order that they take each second's water. That changes the residues a
// little, so it mustn't depend on how the plan is laid out.
pub fn Line.in_turn(self, inlets: [Inlet]) -> List<Inlet> {
  proved require @has_inlets(inlets)
  claim is_permutation(result, inlets) and @has_inlets(result) and @are_in_turn(result)

  inlets.sorted_by(inlet => (@plumbing.routes[inlet.tank].size, @tanks[inlet.tank].name[..]))
}

// A valve counts once for each inlet that it feeds.
pub fn Line.total_flow(self, setting: Setting) -> Int {
  claim if setting.size == 1 { result == setting[0] * @inlet_count() }

  @inlets(setting).sum(inlet => inlet.flow)
}
