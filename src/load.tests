fn forceps() -> Load {
  var load = Load.new("forceps", 120)
  load.add_film(10, 60)
  load.add_film(30, 40)
  load
}

test "a film follows the measurements, and stays at the last" {
  expect [0, 5, 10, 20, 30, 600].map(drain => forceps().film_after(drain))
    == [120, 90, 60, 50, 40, 40]
  expect Load.new("trays", 80).film_after(each(0, 60)) == 80
}

test "draining for longer never leaves more" {
  drain = each(0..40)
  expect forceps().film_after(drain + 1) <= forceps().film_after(drain)
}

test "measurements have to make sense" {
  var load = forceps()
  expect load.add_film(30, 30) fails :out_of_order
  expect load.add_film(31, 41) fails :grows
}
