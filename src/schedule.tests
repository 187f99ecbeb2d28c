// Each dip is a tank, a time in it, and a time draining over it.
fn recipe_of(dips: [(Size, Seconds, Seconds)]) -> Recipe {
  var recipe = Recipe.new("test")
  for (tank, soak, drain) in dips { recipe.add_dip(tank, soak, drain) }
  recipe
}

fn starts(recipes: [Recipe], jobs: [(Size, Seconds)]) -> List<Seconds> {
  book(recipes, jobs.map(((recipe, ready)) => Job { recipe, ready })).map(each => each.start)
}

test "racks follow each other at the pace of the slowest tank, draining included" {
  recipe = recipe_of([(0, 10, 0), (1, 60, 5), (2, 10, 0)])
  expect starts([recipe], [(0, 0), (0, 0), (0, 0), (0, 500)]) == [0, 65, 130, 500]
}

test "a rack can use a rinse between another's two visits to it" {
  twice = recipe_of([(0, 10, 0), (1, 100, 0), (0, 10, 0)])
  fits = recipe_of([(0, 100, 0)])
  too_long = recipe_of([(0, 101, 0)])
  expect starts([twice, fits], [(0, 0), (1, 0)]) == [0, 10]
  expect starts([twice, too_long], [(0, 0), (1, 0)]) == [0, 120]
}

test "a tank is emptied before the next rack goes in" {
  recipes = [recipe_of([(0, 10, 0)])]
  booked = [Booking { recipe: 0, start: 10 }, Booking { recipe: 0, start: 0 }]
  expect moves(recipes, booked).map(move => "{move.time} {move.action} {move.rack}")
    == ["0 immerse 1", "10 lift 1", "10 immerse 0", "20 lift 0"]
}

type Few = Int where 0 <= it <= 2
type Soon = Int where 0 <= it <= 20
data SmallDip { tank: Few, extra_soak: Few, drain: Few }
type SmallRecipe = List<SmallDip> where it.size <= 6

test "each rack gets the first start that a second-by-second search finds" (
  drawn: [SmallRecipe; 3],
  jobs: List<(Few, Soon)>,
) {
  var taken = Set<(Int, Int)>(), expected = List<Seconds>()
  for (recipe, ready) in jobs {
    var tank_at_second = List<Int>(), start: Seconds = ready
    for dip in drawn[recipe] {
      tank_at_second.grow_by(1 + dip.extra_soak + dip.drain, dip.tank)
    }

    loop {
      var needed = List<(Int, Int)>()
      for second, tank in tank_at_second { needed.push((tank, start + second)) }
      if not needed.any(slot => taken.has(slot)) {
        taken.extend(needed)
        break
      }

      start += 1
    }

    expected.push(start)
  }

  recipes = drawn.map(dips => recipe_of(dips.map(dip => (dip.tank, 1 + dip.extra_soak, dip.drain))))
  expect starts(recipes, jobs.map(((recipe, ready)) => (recipe, ready))) == expected
}
