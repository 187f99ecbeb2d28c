// How much liquid clings to a loaded rack, which the supervisor measures at a few drain times.
import ./recipe { Seconds }
import ./units { Volume }

data Measured { after: Seconds, film: Volume }

pub type Load { pub readonly name: Text, measured: List<Measured> }
  claim @measured.size > 0 and @measured[0].after == 0

  // A later measurement is never of a thicker film.
  claim every later in 0..@measured.size {
    every earlier in 0..later {
      @measured[earlier].after < @measured[later].after
        and @measured[earlier].film >= @measured[later].film
    }
  }

pub table BadFilm | message: Str {
  out_of_order    | "list films by drain time, from the shortest to the longest"
  grows           | "a film can't grow as it drains"
}

// `wet` is the film as the rack leaves the liquid.
pub fn Load.new(name: Str, wet: Volume) -> Load {
  claim result.measured == [Measured { after: 0, film: wet }]

  Load { name, measured: [Measured { after: 0, film: wet }] }
}

pub fn Load.add_film(edit self, after: Seconds, film: Volume) {
  claim succeeds == every each in old @measured { each.after < after and each.film >= film }
  claim @measured
    == if succeeds { old @measured + [Measured { after, film }] } else { old @measured }

  last = @measured[@measured.size - 1]
  if after <= last.after { fail BadFilm.out_of_order }
  if film > last.film { fail BadFilm.grows }
  @measured.push(Measured { after, film })
}

// Draws a straight line between measurements. A real film falls fastest at first, so it's below
// that line, and it's no thicker after the last measurement. Both guesses err toward more
// carryover.
pub fn Load.film_after(self, drain: Seconds) -> Volume {
  // It's the film that was measured, at that drain time, and the last one from then on.
  claim every each in @measured {
    if drain == each.after { result == each.film }
  }

  claim if drain >= @measured[@measured.size - 1].after {
    result == @measured[@measured.size - 1].film
  }

  // Between two measurements it's on the line that joins them, rounded up to a microlitre.
  claim every at in 1..@measured.size {
    (before, next) = (@measured[at - 1], @measured[at])
    if before.after <= drain < next.after {
      weighted = before.film * (next.after - drain) + next.film * (drain - before.after)
      (result - 1) * (next.after - before.after) < weighted <= result * (next.after - before.after)
    }
  }

  // The harm: a rack is said to carry less than it was measured to after draining for longer.
  claim every each in @measured {
    if drain <= each.after { result >= each.film }
  }

  claim every each in @measured {
    if drain >= each.after { result <= each.film }
  }

  for at in 1..@measured.size {
    (before, next) = (@measured[at - 1], @measured[at])
    if drain < next.after {
      lost = (before.film - next.film) * (drain - before.after) / (next.after - before.after)
      return before.film - lost
    }
  }

  @measured[@measured.size - 1].film
}

pub proof fn longer_drain_never_leaves_more(load: Load, shorter: Seconds, longer: Seconds) {
  require shorter <= longer
  claim load.film_after(longer) <= load.film_after(shorter)
}
