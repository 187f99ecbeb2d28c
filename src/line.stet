// The tanks, what's dissolved in them, and the pipes between them.
import ./ledger { Picograms }
import ./overflow { Plumbing }
import ./units { Concentration, Volume }

pub type Side = below | above

// A bath is spent once this substance is on that side of the level.
pub data Threshold { substance: Size, side: Side, level: Concentration }

pub fn Threshold.is_crossed(self, mass: Picograms, volume: Volume) -> Bool {
  match @side {
    :below => mass < mass_in(volume, @level)
    :above => mass > mass_in(volume, @level)
  }
}

// A microlitre at one microgram a litre holds a picogram.
pub fn mass_in(volume: Volume, concentration: Concentration) -> Picograms {
  i128(volume) * concentration
}

// Each list of concentrations has one for every substance.
pub data Tank {
  name: Text,
  volume: Volume,
  is_bath: Bool,
  fresh: List<Concentration>,
  at_start: List<Concentration>,
  thresholds: List<Threshold> = [],
  has_inlet: Bool = false,
}

pub data Line { substances: List<Text>, tanks: List<Tank>, plumbing: Plumbing }

pub fn Line.inlet_count(self) -> Int { @tanks.count(tank => tank.has_inlet) }
