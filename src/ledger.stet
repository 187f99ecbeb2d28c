// Keeps the account of one dissolved substance. Material is counted in whole picograms, and what
// one place loses another gains, so rounding can misplace a picogram but can't lose it.

pub type Picograms = i128 where it >= 0

// A part of a well-mixed liquid, by volume.
pub data Fraction { part: Int, whole: Int } where 0 <= part <= whole and whole > 0

// The material that's in this part of the liquid, rounded down.
pub spec fn share_of(mass: Int, fraction: Fraction) -> Int { mass * fraction.part / fraction.whole }

fn Fraction.of_mass(self, mass: Picograms) -> Picograms {
  claim result == share_of(mass, self) and result <= mass
  claim result * @whole <= mass * @part < (result + 1) * @whole

  mass * @part / @whole
}

pub type Ledger {
  pub readonly in_tanks: List<Picograms>,
  pub readonly on_racks: List<Picograms>,
  pub readonly unloaded: Picograms = 0,  // left the line on finished racks
  pub readonly drained: Picograms = 0,
  pub readonly dumped: Picograms = 0,
  pub readonly at_start: Picograms,
  pub readonly added: Picograms = 0,  // by renewals and doses
}
  // No dissolved material appears or vanishes.
  claim @at_start + @added == @in_tanks.sum() + @on_racks.sum() + @unloaded + @drained + @dumped

// Says that one place gained this much, and the others are as they were.
pub spec fn only_gained(after: [Picograms], before: [Picograms], place: Int, gain: Int) -> Bool {
  after.size == before.size and every at in 0..after.size {
    after[at] == before[at] + if at == place { gain } else { 0 }
  }
}

// Opens an account in which the tanks hold these amounts, and every rack is clean.
pub fn Ledger.new(in_tanks: [Picograms], rack_count: Size) -> Ledger {
  claim result.in_tanks == in_tanks and result.on_racks.size == rack_count
  claim every mass in result.on_racks { mass == 0 }
  claim result.unloaded == 0 and result.drained == 0 and result.dumped == 0 and result.added == 0

  Ledger { in_tanks, on_racks: List.filled(rack_count, 0), at_start: in_tanks.sum() }
}

// Mixes all of a rack's film into a tank.
pub fn Ledger.immerse(edit self, rack: Size, tank: Size) {
  claim @on_racks[rack] == 0 and @in_tanks[tank] == old @in_tanks[tank] + old @on_racks[rack]
  claim only_gained(@in_tanks, old @in_tanks, tank, old @on_racks[rack])
  claim only_gained(@on_racks, old @on_racks, rack, -old @on_racks[rack])
  claim self == Ledger { ..old self, in_tanks: @in_tanks, on_racks: @on_racks }

  @in_tanks[tank] += @on_racks[rack]
  @on_racks[rack] = 0
}

// Moves a part of a tank's liquid onto a rack.
pub fn Ledger.lift(edit self, rack: Size, tank: Size, film: Fraction) {
  claim only_gained(@in_tanks, old @in_tanks, tank, -share_of(old @in_tanks[tank], film))
  claim only_gained(@on_racks, old @on_racks, rack, share_of(old @in_tanks[tank], film))
  claim self == Ledger { ..old self, in_tanks: @in_tanks, on_racks: @on_racks }

  moved = film.of_mass(@in_tanks[tank])
  @in_tanks[tank] -= moved
  @on_racks[rack] += moved
}

// Takes a finished rack off the line, and returns its residue.
pub fn Ledger.unload(edit self, rack: Size) -> Picograms {
  claim result == old @on_racks[rack] and @unloaded == old @unloaded + result
  claim only_gained(@on_racks, old @on_racks, rack, -result)
  claim self == Ledger { ..old self, on_racks: @on_racks, unloaded: @unloaded }

  residue = replace(edit @on_racks[rack], 0)
  @unloaded += residue
  residue
}

// Moves a part of a tank's liquid to another tank, or down the drain if `to` is none.
pub fn Ledger.overflow(edit self, from: Size, to: Size?, spilled: Fraction) {
  claim @in_tanks.size == old @in_tanks.size
  claim every tank, mass in @in_tanks {
    share = share_of(old @in_tanks[from], spilled)
    lost = if tank == from { share } else { 0 }
    gained = if to == tank { share } else { 0 }
    mass == old @in_tanks[tank] - lost + gained
  }

  claim @drained
    == old @drained + if to is none { share_of(old @in_tanks[from], spilled) } else { 0 }
  claim self == Ledger { ..old self, in_tanks: @in_tanks, drained: @drained }

  moved = spilled.of_mass(@in_tanks[from])
  @in_tanks[from] -= moved
  if to is some(tank) { @in_tanks[tank] += moved } else { @drained += moved }
}

// Dumps a bath, and makes it up again with this much of the substance.
pub fn Ledger.renew(edit self, tank: Size, fresh: Picograms) {
  claim @in_tanks[tank] == fresh and @added == old @added + fresh
  claim @dumped == old @dumped + old @in_tanks[tank]
  claim only_gained(@in_tanks, old @in_tanks, tank, fresh - old @in_tanks[tank])
  claim self == Ledger { ..old self, in_tanks: @in_tanks, added: @added, dumped: @dumped }

  @dumped += @in_tanks[tank]
  @added += fresh
  @in_tanks[tank] = fresh
}

// Brings a bath up to this much of the substance, if it has less, and returns what that took.
pub fn Ledger.dose(edit self, tank: Size, fresh: Picograms) -> Picograms {
  claim @in_tanks[tank] == max(old @in_tanks[tank], fresh) and @added == old @added + result
  claim only_gained(@in_tanks, old @in_tanks, tank, result)
  claim self == Ledger { ..old self, in_tanks: @in_tanks, added: @added }

  lack = max(fresh - @in_tanks[tank], 0)
  @added += lack
  @in_tanks[tank] += lack
  lack
}
