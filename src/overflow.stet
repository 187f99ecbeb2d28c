// Follows overflow pipes. `pipes[tank]` is the tank that it overflows into, or none for the drain.

type Route =
  | drains(List<Size>)  // the tanks that the water passes, from the first to the last
  | loops(List<Size>)   // the tanks that it would circle in

// Says that each of these tanks overflows into the next one, and the last into `end`.
pub spec fn is_piped(pipes: [Size?], tanks: [Size], end: Size?) -> Bool {
  tanks.size > 0
    and (every tank in tanks { tank < pipes.size })
    and (every at in 1..tanks.size { pipes[tanks[at - 1]] == tanks[at] })
    and pipes[tanks[tanks.size - 1]] == end
}

// Returns where the water that leaves a tank goes.
fn follow(pipes: [Size?], from: Size) -> Route {
  require from < pipes.size
  claim match result {
    :drains(tanks) => is_piped(pipes, tanks, none) and tanks[0] == from
    :loops(tanks) => tanks.size > 0 and is_piped(pipes, tanks, tanks[0])
  }

  var passed = List<Size>(), tank = from
  loop {
    invariant if passed.is_empty() {
      tank == from
    } else {
      is_piped(pipes, passed, tank) and passed[0] == from
    }

    if passed.find(tank) is some(at) { return :loops(copy passed[at..]) }
    passed.push(tank)
    tank = pipes[tank] else return :drains(passed)
  }
}

pub type Plumbing { pub readonly pipes: List<Size?>, pub readonly routes: List<List<Size>> }
  // Every tank's overflow gets to the drain.
  claim @routes.size == @pipes.size
  claim every tank, route in @routes { is_piped(@pipes, route, none) and route[0] == tank }

pub data Loop { tanks: List<Size> }

pub fn Plumbing.new(pipes: [Size?]) -> Plumbing {
  claim if succeeds { result.pipes == pipes }

  // Pipes are only refused for a loop that's really there.
  claim if fails Loop { tanks } { tanks.size > 0 and is_piped(pipes, tanks, tanks[0]) }

  var routes = List<List<Size>>()
  for tank in 0..pipes.size {
    match follow(pipes, tank) {
      :drains(route) => routes.push(route)
      :loops(tanks) => fail Loop { tanks }
    }
  }

  Plumbing { pipes, routes }
}

// The harm that the check is there to prevent: water that's said to drain never enters a loop.
pub proof fn drained_water_never_circles(pipes: [Size?], route: [Size], circle: [Size]) {
  require is_piped(pipes, route, none)
  require circle.size > 0 and is_piped(pipes, circle, circle[0])
  claim not circle.has(route[0])
  decreases route.size

  if route.size > 1 { drained_water_never_circles(pipes, route[1..], circle) }
}
