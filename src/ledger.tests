const tenth = Fraction { part: 1, whole: 10 }

test "a rack carries material from a bath to a rinse, which overflows" {
  var ledger = Ledger.new([1000, 0, 0], 1)
  ledger.lift(0, 0, tenth)
  expect ledger.in_tanks == [900, 0, 0] and ledger.on_racks == [100]

  ledger.immerse(0, 2)
  ledger.overflow(2, 1, tenth)
  ledger.overflow(1, none, tenth)
  expect ledger.in_tanks == [900, 9, 90] and ledger.on_racks == [0] and ledger.drained == 1
}

test "what rounding leaves behind stays in the tank" {
  var ledger = Ledger.new([19], 1)
  ledger.lift(0, 0, tenth)
  expect ledger.in_tanks == [18] and ledger.on_racks == [1]
}

test "a renewal counts what was dumped and what was added" {
  var ledger = Ledger.new([700], 0)
  ledger.renew(0, 1000)
  expect ledger.in_tanks == [1000] and ledger.dumped == 700 and ledger.added == 1000
}

test "a dose adds what's lacking, and takes nothing out" {
  var ledger = Ledger.new([700, 1000, 1200], 0)
  expect [0, 1, 2].map(tank => ledger.dose(tank, 1000)) == [300, 0, 0]
  expect ledger.in_tanks == [1000, 1000, 1200] and ledger.dumped == 0 and ledger.added == 300
}
