// Decides when each rack starts. A rack can't be left in acid while it waits for the next tank, so
// all of its waiting is done before its first dip.
import ./recipe { Dip, Recipe, Seconds }

pub data Job { recipe: Size, ready: Seconds }
pub data Booking { recipe: Size, start: Seconds }

// Says that two racks, which start at these times, are never in or over the same tank at once.
pub spec fn keep_apart(one: Recipe, one_start: Int, other: Recipe, other_start: Int) -> Bool {
  every a in one.dips {
    every b in other.dips {
      a.tank != b.tank
        or one_start + a.clear <= other_start + b.enter
        or other_start + b.clear <= one_start + a.enter
    }
  }
}

// If a rack that starts at `start` would need a tank that another has, returns the first start that
// gets it past that clash.
fn start_after_clash(
  recipe: Recipe,
  start: Seconds,
  other: Recipe,
  other_start: Seconds,
) -> Seconds? {
  claim (result is none) == keep_apart(recipe, start, other, other_start)
  claim if result is some(later) { later > start }

  if other_start + other.duration() <= start or start + recipe.duration() <= other_start {
    return none
  }

  for dip in recipe.dips {
    for taken in other.dips {
      if dip.tank == taken.tank
          and start + dip.enter < other_start + taken.clear
          and other_start + taken.enter < start + dip.clear {
        return other_start + taken.clear - dip.enter
      }
    }
  }

  none
}

fn earliest_start(recipes: [Recipe], booked: [Booking], recipe: Recipe, from: Seconds) -> Seconds {
  claim result >= from
  claim every other in booked {
    keep_apart(recipe, result, recipes[other.recipe], other.start)
  }

  var start = from
  loop {
    tried = start
    for at, other in booked {
      invariant start >= tried
      invariant if start == tried {
        every done in booked[..at] { keep_apart(recipe, start, recipes[done.recipe], done.start) }
      }

      while start_after_clash(recipe, start, recipes[other.recipe], other.start) is some(later) {
        start = later
      }
    }

    if start == tried { return start }
  }
}

// Books each job in turn, at the earliest time that all of its dips fit around those before it.
pub fn book(recipes: [Recipe], jobs: [Job]) -> List<Booking> {
  require every job in jobs { job.recipe < recipes.size }
  claim result.size == jobs.size
  claim every rack in 0..jobs.size {
    result[rack].recipe == jobs[rack].recipe and result[rack].start >= jobs[rack].ready
  }

  // A tank holds one rack at a time.
  claim every rack in 0..result.size {
    every earlier in 0..rack {
      keep_apart(
        recipes[result[rack].recipe],
        result[rack].start,
        recipes[result[earlier].recipe],
        result[earlier].start,
      )
    }
  }

  var booked = List<Booking>()
  for rack, job in jobs {
    // The times that were no use to an earlier rack of this recipe needn't be searched again.
    twin =
      jobs[..rack].find_last_where(each => each.recipe == job.recipe and each.ready <= job.ready)
    from = if twin is some(earlier) { max(job.ready, booked[earlier].start) } else { job.ready }
    start = earliest_start(recipes, booked, recipes[job.recipe], from)
    booked.push(Booking { recipe: job.recipe, start })
  }

  booked
}

pub type Action = lift | immerse

// `step` is the dip's position in the rack's recipe.
pub data Move { time: Seconds, action: Action, rack: Size, step: Size }

// Says that a move is one that was booked, at the time that its recipe gives.
pub spec fn is_booked(recipes: [Recipe], booked: [Booking], move: Move) -> Bool {
  move.rack < booked.size
    and booked[move.rack].recipe < recipes.size
    and recipes[booked[move.rack].recipe].dips.get(move.step) is some(dip)
    and move.time - booked[move.rack].start == match move.action {
      :immerse => dip.enter
      :lift => dip.lift
    }
}

// Says that a rack is put in and lifted for each of its first `count` dips.
pub spec fn has_dips(moves: [Move], rack: Int, count: Int) -> Bool {
  every step in 0..count {
    has_move(moves, :immerse, rack, step) and has_move(moves, :lift, rack, step)
  }
}

spec fn has_move(moves: [Move], action: Action, rack: Int, step: Int) -> Bool {
  moves.any(move => move.action == action and move.rack == rack and move.step == step)
}

spec fn has_no_repeats(moves: [Move]) -> Bool {
  every later in 0..moves.size {
    every earlier in 0..later { moves[earlier] != moves[later] }
  }
}

pub spec fn may_precede(one: Move, other: Move) -> Bool {
  one.time < other.time
    or (one.time == other.time and (one.action is :lift or other.action is :immerse))
}

// Returns every move of every rack, in the order that they happen. Within a second the lifts come
// first, since they make room for the racks that go in.
pub fn moves(recipes: [Recipe], booked: [Booking]) -> List<Move> {
  // These are the booked moves, all of them, and once each.
  claim every move in result { is_booked(recipes, booked, move) }
  claim every rack, booking in booked { has_dips(result, rack, recipes[booking.recipe].dips.size) }
  claim has_no_repeats(result)
  claim every later in 0..result.size {
    every earlier in 0..later { may_precede(result[earlier], result[later]) }
  }

  var all = List<Move>()
  for rack, booking in booked {
    invariant every done in 0..rack {
      booked[done].recipe < recipes.size
        and has_dips(all, done, recipes[booked[done].recipe].dips.size)
    }

    for step, dip in recipes[booking.recipe].dips {
      invariant every move in all {
        is_booked(recipes, booked, move)
          and (move.rack < rack or (move.rack == rack and move.step < step))
      }

      invariant has_no_repeats(all)
      invariant every done in 0..rack {
        booked[done].recipe < recipes.size
          and has_dips(all, done, recipes[booked[done].recipe].dips.size)
      }

      invariant has_dips(all, rack, step)

      all.push(Move { time: booking.start + dip.enter, action: :immerse, rack, step })
      all.push(Move { time: booking.start + dip.lift, action: :lift, rack, step })
    }
  }

  all.sort_by(move => (move.time, move.action is :immerse))
  all
}
