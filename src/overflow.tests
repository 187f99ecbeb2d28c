test "a cascade runs to the drain" {
  pipes: List<Size?> = [none, 0, 1, 1]
  expect follow(pipes, 0) == :drains([0])
  expect follow(pipes, 2) == :drains([2, 1, 0])
  expect follow(pipes, 3) == :drains([3, 1, 0])
}

test "a tank that overflows into itself is a loop" { expect follow([0], 0) == :loops([0]) }

test "a loop is named without the tanks that only feed it" {
  expect follow([1, 2, 3, 1], 0) == :loops([1, 2, 3])
}

test "in every layout of four tanks, water drains unless it's still in a tank after four pipes" {
  choices: List<Size?> = [none, 0, 1, 2, 3]
  for layout in 0..625 {
    pipes = [1, 5, 25, 125].map(place => choices[layout / place % 5])
    var tank: Size? = 0
    for _ in 0..4 { tank = pipes[tank else break] }
    expect (follow(pipes, 0) is :drains(_)) == (tank is none)
  }
}
