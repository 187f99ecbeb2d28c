// How much liquid clings to a loaded rack, which the supervisor measures at a few drain times.
import ./recipe { Seconds }
import ./units { Volume }

data Measured { after: Seconds, film: Volume }

pub type Load { pub readonly name: Text, measured: List<Measured> }
  claim @measured.size > 0 and @measured[0].after == 0

pub table BadFilm | message: Str {
  out_of_order    | "list films by drain time, from the shortest to the longest"
  grows           | "a film can't grow as it drains"
}

// `wet` is the film as the rack leaves the liquid.
pub fn Load.new(name: Str, wet: Volume) -> Load {
  Load { name, measured: [Measured { after: 0, film: wet }] }
}

pub fn Load.add_film(edit self, after: Seconds, film: Volume) {
  last = @measured[@measured.size - 1]
  if after <= last.after { fail BadFilm.out_of_order }
  if film > last.film { fail BadFilm.grows }
  @measured.push(Measured { after, film })
}

// Draws a straight line between measurements. A real film falls fastest at first, so it's below
// that line, and it's no thicker after the last measurement. Both guesses err toward more
// carryover.
pub fn Load.film_after(self, drain: Seconds) -> Volume {
  for at in 1..@measured.size {
    (before, next) = (@measured[at - 1], @measured[at])
    if drain < next.after {
      lost = (before.film - next.film) * (drain - before.after) / (next.after - before.after)
      return before.film - lost
    }
  }

  @measured[@measured.size - 1].film
}
