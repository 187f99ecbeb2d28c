test "every flow of each valve is combined with every flow of the others" {
  expect combinations([[1, 2]]) == [[1], [2]]
  expect combinations([[1, 2], [5], [0, 3]]) == [[1, 5, 0], [1, 5, 3], [2, 5, 0], [2, 5, 3]]
}

test "each valve that isn't at its lowest is turned down one step, by itself" {
  choices: List<List<Flow>> = [[1, 2, 4, 8], [5], [0, 3]]
  expect steps_down(choices, [4, 5, 3]) == [[2, 5, 3], [4, 5, 0]]
  expect steps_down(choices, [1, 5, 0]) == []
}
