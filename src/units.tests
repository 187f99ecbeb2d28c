test "a measurement is read exactly, in any of its units" {
  expect Quantity.volume.read("1.5", "L") == 1_500_000
  expect Quantity.volume.read("0.001", "ml") == 1
  expect Quantity.flow.read("0", "L/min") == 0
  expect Quantity.concentration.read("200", "g/L") == 200_000_000
  expect Quantity.concentration.read("0.5", "mg/L") == 500
  expect Quantity.mass.read("2", "mg") == 2000
  expect Quantity.mass.read("2", "g") == 2_000_000
  expect Quantity.time.read("1.5", "min") == 90
  expect Quantity.time.read("24", "h") == Quantity.time.read("86400", "s")
}

fn complaint(quantity: Quantity, number: Str, symbol: Str) -> Text {
  _ = quantity.read(number, symbol) catch e { return e.message }
  "accepted"
}

test "a measurement that can't be kept exactly is refused" {
  expect complaint(:volume, "5", "g") == "expected a volume: a number, a space, and L or mL"
  expect complaint(:volume, "1,5", "L") == "expected a number with up to 6 decimals, but found 1,5"
  expect complaint(:volume, each("0", "-1", "1000001", "9e12"), "L")
    == "a volume has to be from 0.001 mL to 1000000 L"
  expect complaint(:time, "-0.5", "s") == "a time has to be from 0 s to 24 h"
  expect complaint(:time, "0.5", "s") == "0.5 s is too fine a time: round it"
}

test "times of day" {
  expect read_clock("8:05") == 29_100 and read_clock("47:59") == 172_740
  expect read_clock(each("8", "8:5", "08:60", "48:00", "-1:00", ":00", "08:00:00")) is none
  expect clock_text(29_107) == "08:05:07" and clock_text(90_000) == "25:00:00"
}

test "a residue is rounded up, and a flow is shown as it was given" {
  expect milligrams_text(0) == "0.000" and milligrams_text(2_000_000_000) == "2.000"
  expect milligrams_text(2_000_000_001) == "2.001"
  expect [0, 500_000, 10_000_000].map(flow => millionths_text(flow)) == ["0", "0.5", "10"]
}

test "a weak solution is shown in mg/L" {
  expect concentration_text(999_999_000, 1000) == "999.999 mg/L"
  expect concentration_text(999_999_500, 1000) == "1.000 g/L"
}

test "water is written to the nearest litre, and a half goes up" {
  expect litres_text(999_999, 30) == "0" and litres_text(1_000_000, 30) == "1"
  expect litres_text(8_000_000, 3600) == "480"
}
