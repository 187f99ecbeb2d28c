// A recipe is a run of dips with no gap between them.

pub type Seconds = Int where it >= 0

// The times count from the start of the recipe. The rack drains over the tank from `lift` until
// `clear`, so the tank is taken from `enter` until `clear`.
pub data Dip { tank: Size, enter: Seconds, lift: Seconds, clear: Seconds }
  where enter < lift <= clear

pub fn Dip.drain_time(self) -> Seconds { @clear - @lift }

pub type Recipe { pub readonly name: Text, pub readonly dips: List<Dip> = [] }
  claim @dips.is_empty() or @dips[0].enter == 0

  // A rack goes straight from each tank to the next, and is never in two at once.
  claim every step in 1..@dips.size { @dips[step].enter == @dips[step - 1].clear }
  claim every dip in @dips { dip.clear <= @dips[@dips.size - 1].clear }
  claim every later in 0..@dips.size {
    every earlier in 0..later { @dips[earlier].clear <= @dips[later].enter }
  }

pub fn Recipe.new(name: Str) -> Recipe { Recipe { name } }

pub fn Recipe.duration(self) -> Seconds {
  claim every dip in @dips { dip.clear <= result }

  @dips.last()?.clear else 0
}

pub fn Recipe.add_dip(edit self, tank: Size, soak: Seconds, drain: Seconds) {
  require soak > 0
  claim @dips.size == old @dips.size + 1 and @dips[..@dips.size - 1] == old @dips
  claim @dips.last() is some(dip)
    and dip.tank == tank
    and dip.lift - dip.enter == soak
    and dip.clear - dip.lift == drain

  enter = @duration()
  @dips.push(Dip { tank, enter, lift: enter + soak, clear: enter + soak + drain })
}
