test "every flow of each valve is combined with every flow of the others" {
  expect combinations([[1, 2]]) == [[1], [2]]
  expect combinations([[1, 2], [5], [0, 3]]) == [[1, 5, 0], [1, 5, 3], [2, 5, 0], [2, 5, 3]]
}
