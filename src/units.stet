// Reads and writes measurements. Each is kept as a whole number of a small unit, so that sums are
// exact. The upper limits are far beyond any workshop, and keep a mass times a volume in an i128.

const max_volume = 1_000_000_000_000
const max_concentration = 5_000_000_000

pub type Volume = Int where 1 <= it <= max_volume                // microlitres
pub type Flow = Int where 0 <= it <= max_volume                  // microlitres a minute
pub type Concentration = Int where 0 <= it <= max_concentration  // micrograms a litre

pub table Quantity | low: Int | high: Int         | range: Str {
  volume           | 1        | max_volume        | "from 0.001 mL to 1000000 L"
  flow             | 0        | max_volume        | "from 0 to 1000000 L/min"
  concentration    | 0        | max_concentration | "from 0 to 5000 g/L"
  mass             | 0        | 1_000_000_000_000 | "from 0 to 1000000 g"
  time             | 0        | 86_400            | "from 0 s to 24 h"
}

// `scale` is how many of the quantity's small unit make one of these. A mass is read in micrograms.
table Unit          | symbol: Str | quantity: Quantity | scale: Int {
  litre             | "L"         | :volume            | 1_000_000
  millilitre        | "mL"        | :volume            | 1000
  litre_a_minute    | "L/min"     | :flow              | 1_000_000
  gram_a_litre      | "g/L"       | :concentration     | 1_000_000
  milligram_a_litre | "mg/L"      | :concentration     | 1000
  gram              | "g"         | :mass              | 1_000_000
  milligram         | "mg"        | :mass              | 1000
  second            | "s"         | :time              | 1
  minute            | "min"       | :time              | 60
  hour              | "h"         | :time              | 3600
}

type Millionths = Decimal(6)

pub data BadMeasurement { message: Text }

// Returns a measurement such as "1.5" "L" in its small unit. Nothing is rounded.
pub fn Quantity.read(self, number: Str, symbol: Str) -> Int {
  claim if succeeds { @low <= result <= @high }

  units = Unit.all.filter(unit => unit.quantity == self)
  some(unit) = units.first_where(each => each.symbol.equals_no_case_ascii(symbol)) else {
    symbols = units.map(each => each.symbol).join(" or ")
    fail BadMeasurement { message: "expected a {@name}: a number, a space, and {symbols}" }
  }

  value = Millionths.read(number) else fail BadMeasurement {
    message: "expected a number with up to 6 decimals, but found {number}",
  }

  millionths = i128(value.units) * unit.scale
  if not @low <= millionths / 1_000_000 <= @high or millionths < 0 {
    fail BadMeasurement { message: "a {@name} has to be {@range}" }
  }

  if millionths % 1_000_000 != 0 {
    fail BadMeasurement { message: "{number} {symbol} is too fine a {@name}: round it" }
  }

  Int(millionths / 1_000_000)
}

// Reads HH:MM as seconds since midnight. A night shift's hours run on past 24.
pub fn read_clock(text: Str) -> Size? {
  (hour_digits, some(minute_digits)) = text.cut(':') else return none
  hour = try hour_digits.parse_digits(10)
  minute = try minute_digits.parse_digits(10)
  if hour >= 48 or minute >= 60 or minute_digits.size != 2 { return none }
  Int(hour) * 3600 + Int(minute) * 60
}

pub fn clock_text(seconds: Int) -> Text {
  "{(seconds / 3600).zero_pad(2)}:{(seconds / 60 % 60).zero_pad(2)}:{(seconds % 60).zero_pad(2)}"
}

// Writes a count of thousandths with three decimals.
fn thousandths_text(count: i128) -> Text { "{count / 1000}.{Int(count % 1000).zero_pad(3)}" }

// Rounds up, so that a rack that's over the limit never looks as if it met it.
pub fn milligrams_text(picograms: i128) -> Text {
  thousandths_text((picograms + 999_999) / 1_000_000)
}

pub fn millilitres_text(volume: Volume) -> Text {
  thousandths_text(volume).without_trailing_zeros()
}

// Writes what a flow in microlitres a minute comes to in this time, to the nearest litre.
pub fn litres_text(flow: Int, seconds: Int) -> Text {
  microlitres = i128(flow) * seconds / Unit.minute.scale
  "{(microlitres + Unit.litre.scale / 2) / Unit.litre.scale}"
}

pub fn grams_text(picograms: i128) -> Text {
  thousandths_text((picograms + 500_000_000) / 1_000_000_000)
}

// Writes the concentration of a mass in a volume, in mg/L if it's under 1 g/L.
pub fn concentration_text(picograms: i128, volume: Volume) -> Text {
  micrograms_a_litre = (picograms + volume / 2) / volume
  if micrograms_a_litre < 1_000_000 { return "{thousandths_text(micrograms_a_litre)} mg/L" }
  "{thousandths_text((micrograms_a_litre + 500) / 1000)} g/L"
}

// Writes a flow in L/min, or a concentration in g/L, exactly.
pub fn millionths_text(count: Int) -> Text {
  Millionths.units(count).text().without_trailing_zeros()
}
