// Steps the tanks through a day, a second at a time. Every tank is well mixed, and is brought back
// to its volume whenever a rack leaves it: any excess overflows, and clean water makes up a lack.
import ./ledger { Fraction, Ledger, Picograms, only_gained, share_of }
import ./line { Inlet, Line, Threshold, mass_in }
import ./plan { Plan }
import ./recipe { Seconds }
import ./schedule { Move }
import ./timetable { keeps_the_rules }
import ./units { Volume }

// `film` is the microlitres that the rack brought in with it.
data Occupant { rack: Size, film: Int, since: Seconds }

// `film` is the microlitres that the rack was last lifted with, and it drains until `drained_at`.
data Progress { dips_done: Size = 0, film: Int = 0, drained_at: Seconds = 0 }

pub type Workshop {
  pub readonly ledgers: List<Ledger>,  // one for each substance
  occupants: List<Occupant?>,
  racks: List<Progress> = [],
  clear_at: List<Seconds> = [],  // when the last rack has finished draining over each tank
  now: Seconds = 0,              // how far the water has been run
}

// What's done about a spent bath.
pub type Remedy =
  | renewal  // it's dumped, and made up fresh
  | dose     // each weak substance is brought up to its fresh strength

// A renewal or a dose that was made.
pub data Service {
  remedy: Remedy,
  time: Seconds,
  tank: Size,
  rack: Size?,             // the one that spent the bath, or none if it began the day spent
  crossed: Threshold,      // the level that's given as the reason
  added: List<Picograms>,  // a dose's mass of each substance, and empty for a renewal
}

// What a rack carried out of a tank: `film` microlitres, with these masses of each substance.
pub data Carried { move: Move, film: Volume, masses: List<Picograms> }

pub data Day {
  residues: List<List<Picograms>>,  // by rack, and then by substance
  services: List<Service>,
  lifts: List<Carried>,
}

// Says that a tank isn't past any of its renewal levels.
spec fn is_fit(ledgers: [Ledger], line: Line, tank: Int) -> Bool {
  every rule in line.tanks[tank].thresholds {
    rule.substance < ledgers.size
      and tank < ledgers[rule.substance].in_tanks.size
      and rule.allows(ledgers[rule.substance].in_tanks[tank], line.tanks[tank].volume)
  }
}

// Says that a bath is one that's dosed, and is past some of its levels, but none that's an `above`.
spec fn needs_dose(ledgers: [Ledger], line: Line, tank: Int) -> Bool {
  bath = line.tanks[tank]
  bath.is_dosed and not is_fit(ledgers, line, tank) and every rule in bath.thresholds {
    rule.side is :below
      or (ledgers.get(rule.substance) is some(ledger)
        and ledger.in_tanks.get(tank) is some(mass)
        and rule.allows(mass, bath.volume))
  }
}

// Says that a tank is fit for the next rack, unless there's one in it now.
spec fn Workshop.is_ready(self, line: Line, tank: Int) -> Bool {
  @occupants.get(tank) is some(some(_)) or is_fit(@ledgers, line, tank)
}

spec fn Workshop.has_no_spent_bath(self, line: Line) -> Bool {
  every tank in 0..line.tanks.size { @is_ready(line, tank) }
}

// Says that a tank holds just what it did.
spec fn is_untouched(after: [Ledger], before: [Ledger], tank: Int) -> Bool {
  after.size == before.size and every at in 0..after.size {
    after[at].in_tanks.get(tank) == before[at].in_tanks.get(tank)
  }
}

pub fn Workshop.new(plan: Plan) -> Workshop {
  ledgers = List.filled_by(plan.line.substances.size, substance => {
    masses = plan.line.tanks.map(tank => mass_in(tank.volume, tank.at_start[substance]))
    Ledger.new(masses, plan.racks.size)
  })

  Workshop { ledgers, occupants: List.filled(plan.line.tanks.size, none) }
}

// What has been taken off each rack so far, in order.
spec fn residues_unloaded() -> [List<Picograms>] {
  Workshop.unload.calls.filter_map(call => call.result)
}

// The renewals and doses that have been made so far, in order.
spec fn services_made() -> [Service] {
  Workshop.service_if_spent.calls.filter_map(call => call.result else none)
}

// Fresh water runs from the first move until the last. The tanks are left as the day leaves them.
pub fn Workshop.run_day(edit self, plan: Plan, moves: [Move], inlets: [Inlet]) -> Day {
  proved require keeps_the_rules(plan, moves), plan.line.has_inlets(inlets)
  claim result.residues.size == plan.racks.size
  claim before Workshop.run_inlets(_, line, used) {
    line == plan.line and is_permutation(used, inlets) and line.are_in_turn(used)
  }

  // The harm: a rack is judged by some other residue than the one that it left the line with.
  claim result.residues == residues_unloaded()
  claim before Workshop.unload(_, _, rack) { rack == residues_unloaded().size }

  // The harm: the run goes on with a fresh or a stronger bath, and nobody is told to make it so.
  claim result.services == services_made()
  claim never uses Ledger.renew except [Workshop.service_if_spent]
  claim never uses Ledger.dose except [Workshop.service_if_spent]
  claim every made in result.services {
    if made.remedy is :dose { plan.line.tanks[made.tank].is_dosed }
  }

  @racks = List.filled(plan.racks.size, Progress {})
  @clear_at = List.filled(plan.line.tanks.size, 0)
  @now = moves[0].time
  var services = List<Service>(), lifts = List<Carried>()
  for tank in 0..plan.line.tanks.size {
    invariant every done in 0..tank { is_fit(@ledgers, plan.line, done) }
    invariant services == services_made()

    if @service_if_spent(plan.line, tank, none) is some(made) { services.push(made) }
  }

  in_turn = plan.line.in_turn(inlets)
  for move in moves {
    // Only a lift can leave an empty bath spent, and it's dosed or renewed before the next move.
    invariant @has_no_spent_bath(plan.line)
    invariant every made in services {
      if made.remedy is :dose { plan.line.tanks.get(made.tank)?.is_dosed == true }
    }

    @run_water(plan.line, in_turn, move.time)
    match move.action {
      :immerse => @immerse(plan, move)
      :lift => {
        lifts.push(@lift(plan, move))
        tank = plan.dip(move).tank
        if @service_if_spent(plan.line, tank, move.rack) is some(made) { services.push(made) }
      }
    }
  }

  var residues = List<List<Picograms>>()
  for rack in 0..plan.racks.size { residues.push(@unload(plan, rack)) }

  Day { residues, services, lifts }
}

fn Workshop.run_water(edit self, line: Line, inlets: [Inlet], until: Seconds) {
  proved require line.has_inlets(inlets)
  claim if (old self).has_no_spent_bath(line) { @has_no_spent_bath(line) }
  claim Workshop.run_inlets.calls.size == max(until - old @now, 0) and @now == max(until, old @now)

  while @now < until {
    @run_inlets(line, inlets)
    @now += 1
  }
}

// Lets in a second's water. A microlitre a minute is a sixtieth of one each second.
fn Workshop.run_inlets(edit self, line: Line, inlets: [Inlet]) {
  proved require line.has_inlets(inlets)
  claim if (old self).has_no_spent_bath(line) { @has_no_spent_bath(line) }

  // Each inlet is run once, at its own flow.
  claim Workshop.spill.calls.size == inlets.size
  claim before Workshop.spill(_, _, tank, flow) {
    inlet = inlets[Workshop.spill.calls.size]
    tank == inlet.tank and flow == inlet.flow
  }

  for inlet in inlets { @spill(line, inlet.tank, inlet.flow) }
}

// Mixes too much liquid into a tank, and lets it overflow. It's mixed into each tank on the way to
// the drain in the same way. It's counted in sixtieths of a microlitre, so that a second of any
// flow is exact.
fn Workshop.spill(edit self, line: Line, from: Size, sixtieths: Int) {
  // Water follows the pipes, and takes nothing off a rack.
  claim before Ledger.overflow(_, tank, to, _) {
    line.plumbing.routes[from].has(tank) and to == line.plumbing.pipes[tank]
  }

  claim @ledgers.size == old @ledgers.size
  claim every substance, before in old @ledgers { @ledgers[substance].on_racks == before.on_racks }
  claim every at, tank in line.tanks {
    if at != from and not tank.thresholds.is_empty() { is_untouched(@ledgers, old @ledgers, at) }
  }

  for tank in line.plumbing.routes[from] {
    spilled = Fraction { part: sixtieths, whole: @liquid_in(line, tank) * 60 + sixtieths }
    for edit ledger in @ledgers { ledger.overflow(tank, line.plumbing.pipes[tank], spilled) }
  }
}

fn Workshop.liquid_in(self, line: Line, tank: Size) -> Int {
  line.tanks[tank].volume + (@occupants[tank]?.film else 0)
}

fn Workshop.immerse(edit self, plan: Plan, move: Move) {
  // No rack goes into a spent bath. The caller proves that, so it doesn't rest on the check below.
  proved require @has_no_spent_bath(plan.line)
  claim @has_no_spent_bath(plan.line)

  // All that's on the rack goes into this dip's tank, and into no other.
  claim @ledgers.size == old @ledgers.size
  claim every substance, before in old @ledgers {
    only_gained(
      @ledgers[substance].in_tanks,
      before.in_tanks,
      plan.dip(move).tank,
      before.on_racks[move.rack],
    )
      and only_gained(
        @ledgers[substance].on_racks,
        before.on_racks,
        move.rack,
        -before.on_racks[move.rack],
      )
  }

  tank = plan.dip(move).tank
  progress = @racks[move.rack]
  if @occupants[tank] is not none { panic("a tank holds one rack at a time") }
  if @now < @clear_at[tank] { panic("no rack goes in while another drains over the tank") }
  if progress.dips_done != move.step { panic("a rack follows its recipe") }
  if @now < plan.racks[move.rack].ready { panic("no rack starts before it's ready") }
  if move.step > 0 and @now != progress.drained_at { panic("a rack drains for its recipe's time") }
  if @diagnose(plan.line, tank) is not none { panic("no rack goes into a spent bath") }

  @occupants[tank] = Occupant { rack: move.rack, film: progress.film, since: @now }
  for edit ledger in @ledgers { ledger.immerse(move.rack, tank) }
}

// Says that a rack carries what it did, and a film's share of what was in a tank.
spec fn has_taken(carried: Int, before: Ledger, rack: Size, tank: Size, film: Fraction) -> Bool {
  before.in_tanks.get(tank) is some(in_tank)
    and before.on_racks.get(rack) is some(on_rack)
    and carried == on_rack + share_of(in_tank, film)
}

fn take_film(edit ledgers: [Ledger], rack: Size, tank: Size, film: Fraction) {
  claim every substance, before in old ledgers {
    ledgers[substance].on_racks.get(rack) is some(carried)
      and has_taken(carried, before, rack, tank, film)
  }

  claim every other: Int {
    if other != tank { is_untouched(ledgers, old ledgers, other) }
  }

  for edit ledger in ledgers { ledger.lift(rack, tank, film) }
}

// What drips off while the rack drains falls back in, so only the drained film is taken.
fn Workshop.lift(edit self, plan: Plan, move: Move) -> Carried {
  // The rack takes its load's film for this drain time, at the strength of this dip's tank.
  claim result.film
    == plan.loads[plan.racks[move.rack].load].film_after(plan.dip(move).drain_time())
  claim result.masses.size == old @ledgers.size
  claim every substance, before in old @ledgers {
    tank = plan.dip(move).tank
    film = Fraction { part: result.film, whole: (old self).liquid_in(plan.line, tank) }
    has_taken(result.masses[substance], before, move.rack, tank, film)
  }

  claim every tank in 0..plan.line.tanks.size {
    if tank != plan.dip(move).tank and (old self).is_ready(plan.line, tank) {
      @is_ready(plan.line, tank)
    }
  }

  dip = plan.dip(move)
  if @occupants[dip.tank]?.rack != move.rack { panic("a rack is lifted from the tank it's in") }
  if @racks[move.rack].dips_done != move.step { panic("a rack follows its recipe") }
  if @occupants[dip.tank]?.since != @now - (dip.lift - dip.enter) {
    panic("a rack soaks for its recipe's time")
  }

  film = plan.loads[plan.racks[move.rack].load].film_after(dip.drain_time())
  liquid = @liquid_in(plan.line, dip.tank)
  taken = Fraction { part: film, whole: liquid }
  take_film(edit @ledgers, move.rack, dip.tank, taken)
  @occupants[dip.tank] = none
  @clear_at[dip.tank] = @now + dip.drain_time()
  @racks[move.rack] = Progress { dips_done: move.step + 1, film, drained_at: @clear_at[dip.tank] }

  excess = liquid - film - plan.line.tanks[dip.tank].volume
  if excess > 0 { @spill(plan.line, dip.tank, excess * 60) }
  Carried { move, film, masses: @ledgers.map(ledger => ledger.on_racks[move.rack]) }
}

// Decides whether an empty tank has to be renewed or dosed, and which of its levels is the reason.
fn Workshop.diagnose(self, line: Line, tank: Size) -> (Remedy, Threshold)? {
  claim (result is none) == is_fit(@ledgers, line, tank)
  claim (result is some((:dose, _))) == needs_dose(@ledgers, line, tank)
  claim if line.tanks[tank].is_dosed and result is some((remedy, crossed)) {
    (remedy is :dose) == (crossed.side is :below)
  }

  bath = line.tanks[tank]
  past = bath.thresholds.filter(threshold => {
    threshold.is_crossed(@ledgers[threshold.substance].in_tanks[tank], bath.volume)
  })

  first = try past.first()
  if not bath.is_dosed { return (:renewal, first) }

  // A dose takes nothing out, so it can't mend a bath that has too much of something.
  match past.first_where(threshold => threshold.side is :above) {
    some(excess) => (:renewal, excess)
    none => (:dose, first)
  }
}

// Without `inline`, run_day's loop for the water compiles to about 2% more instructions.
inline fn Workshop.service_if_spent(edit self, line: Line, tank: Size, rack: Size?) -> Service? {
  // The harm: a bath that's still good is poured away, or one that was to be dosed.
  claim (result is none) == is_fit(old @ledgers, line, tank)
  claim (result is some(made) and made.remedy is :dose) == needs_dose(old @ledgers, line, tank)

  // The harm: chemicals go into a bath that then has to be poured away.
  claim is_fit(@ledgers, line, tank)

  claim if result is none { @ledgers == old @ledgers }
  claim if result is some(made) { made.tank == tank and made.time == old @now }
  claim every other in 0..line.tanks.size {
    if other != tank { is_untouched(@ledgers, old @ledgers, other) }
  }

  // A renewed bath holds what a fresh one does.
  claim if result is some(made) and made.remedy is :renewal {
    every substance, fresh in line.tanks[tank].fresh {
      @ledgers[substance].in_tanks[tank] == line.tanks[tank].volume * fresh
    }
  }

  // A dose brings each weak substance to just its fresh strength, by the amount that's listed.
  claim if result is some(made) and made.remedy is :dose {
    made.added.size == line.tanks[tank].fresh.size
      and every substance, fresh in line.tanks[tank].fresh {
        before = (old @ledgers)[substance]
        lack = line.tanks[tank].volume * fresh - before.in_tanks[tank]
        made.added[substance] == max(lack, 0)
          and @ledgers[substance].in_tanks[tank] == before.in_tanks[tank] + made.added[substance]
          and @ledgers[substance].added == before.added + made.added[substance]
      }
  }

  (remedy, crossed) = try @diagnose(line, tank)
  bath = line.tanks[tank]
  var added = List<Picograms>()
  match remedy {
    :renewal => for substance, fresh in bath.fresh {
      @ledgers[substance].renew(tank, mass_in(bath.volume, fresh))
    }
    :dose => for substance, fresh in bath.fresh {
      added.push(@ledgers[substance].dose(tank, mass_in(bath.volume, fresh)))
    }
  }

  Service { remedy, time: @now, tank, rack, crossed, added }
}

fn Workshop.unload(edit self, plan: Plan, rack: Size) -> List<Picograms> {
  // A residue is all that's on the rack, of every substance.
  claim result == (old @ledgers).map(ledger => ledger.on_racks[rack])

  if @racks[rack].dips_done != plan.recipes[plan.racks[rack].recipe].dips.size {
    panic("every rack finishes its recipe")
  }

  var residue = List<Picograms>()
  for edit ledger in @ledgers { residue.push(ledger.unload(rack)) }
  residue
}
