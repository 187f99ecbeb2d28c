// Pieces of plans that tests of several subjects share. Each ends its last line, so they can be
// joined with +.

// With no flow, A takes a hundredth of the acid and leaves the rinse with a hundredth of that.
pub const one_rinse = """
  bath acid 10 L
    holds nitric 100 g/L
    renew when nitric below 98.5 g/L
  rinse water 9.9 L
    fresh water
  load trays film 150 mL
    film 100 mL after 10 s
  recipe etch
    dip acid 1 min drain 10 s
    dip water 1 min drain 10 s
  limit 150 mg
  flows 0 5 10 L/min

  """

// Its `flows` line is kept apart, since some tests do without it.
pub const cascade = """
  bath acid 20 L
    holds nitric 200 g/L
  rinse first 20 L
  rinse final 20 L
    fresh water
    overflows to first
  load trays film 50 mL
  recipe etch
    dip acid 5 min drain 0 s
    dip first 1 min drain 0 s
    dip final 1 min drain 0 s
  limit 0.2 mg

  """

pub const cascade_flows = "flows 1 2 4 8 L/min\n"

// Returns racks A, B and so on, which are ready at these times.
pub fn racks_at(times: [Str]) -> Text {
  var racks = ""
  for at, time in times {
    racks += "rack {["A", "B", "C"][at]} load trays recipe etch ready {time}\n"
  }

  racks
}

pub const one_rack = racks_at(["08:00"])
pub const two_racks = racks_at(["08:00", "08:00"])
pub const three_racks = racks_at(["08:00", "08:00", "08:00"])
