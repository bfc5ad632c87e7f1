// Parts, printers, and how long a printer takes over a plateful.
import json { Json }

// `melt_rate` is how many cubic millimeters one laser melts in an hour.
pub table Alloy | label: Str | grade: Str  | layer_microns: u8 | melt_rate: u16 {
  titanium      | "Titanium" | "Ti-6Al-4V" | 60                | 18_000
  steel         | "Steel"    | "316L"      | 50                | 12_000
  aluminum      | "Aluminum" | "AlSi10Mg"  | 60                | 24_000
  inconel       | "Inconel"  | "IN718"     | 40                | 10_000
}

pub type Name = Text where not it.is_blank(), "Enter a name."
pub type Millimeters = Int where 1 <= it <= 2000, "Enter a whole number from 1 to 2000."
pub type SquareCm = Int where 1 <= it <= 10_000, "Enter a whole number from 1 to 10000."
pub type CubicCm = Decimal(1) where 0.1 <= it <= 100_000.0, "Enter a number from 0.1 to 100000."

// `footprint` is the plate area that one copy takes up, with the clearance round it, and `volume`
// is the metal in it and in its supports.
pub data Part { alloy: Alloy, height: Millimeters, footprint: SquareCm, volume: CubicCm }
pub Part is Json

pub type Lasers = Int where 1 <= it <= 12, "Enter a whole number from 1 to 12."
pub type MeltPercent = Int where 10 <= it <= 1000, "Enter a whole number from 10 to 1000."
pub type RecoatSeconds = Int where 1 <= it <= 120, "Enter a whole number from 1 to 120."
pub type HourlyDollars = Int where 0 <= it <= 10_000, "Enter a whole number from 0 to 10000."

pub data Printer {
  name: Name,
  usable_area: SquareCm,
  lasers: Lasers,
  // How fast its lasers are, compared with the alloys' usual rates.
  melt_percent: MeltPercent = 100,
  // How long it takes to spread one layer of powder.
  recoat_seconds: RecoatSeconds,
  hourly_rate: HourlyDollars,
}

pub Printer is Json

pub type Quantity = Int where 1 <= it <= 999, "Enter a whole number from 1 to 999."

// The copies of one order that share a build.
pub data Lot { key order: Int, part: Part, copies: Quantity }

pub fn Lot.area(self) -> Int { @part.footprint * @copies }

// A Decimal(1) counts in tenths, and a tenth of a cubic centimeter is 100 cubic millimeters.
pub fn Lot.cubic_mm(self) -> Int { @part.volume.units * 100 * @copies }

pub fn Part.layers(self) -> Int {
  // It's the fewest that reach the top.
  claim (result - 1) * @alloy.layer_microns < @height * 1000 <= result * @alloy.layer_microns

  (@height * 1000).ceil_div(@alloy.layer_microns)
}

pub fn Printer.melt_seconds(self, lot: Lot) -> Int {
  claim result > 0

  // It's the fewest seconds in which the lasers melt every copy.
  claim @melts_within(lot, result) and not @melts_within(lot, result - 1)

  (lot.cubic_mm() * 3600 * 100).ceil_div(@lasers * @melt_percent * lot.part.alloy.melt_rate)
}

spec fn Printer.melts_within(self, lot: Lot, seconds: Int) -> Bool {
  melted = seconds * lot.part.alloy.melt_rate * @lasers * @melt_percent / (3600 * 100)
  melted >= lot.copies * lot.part.volume.units * 100
}

// Where a build's printing time goes.
pub data Estimate { layers: Int, layer_seconds: Int, melt_seconds: Int }

pub fn Estimate.minutes(self) -> Int {
  claim (result - 1) * 60 < @layer_seconds + @melt_seconds <= result * 60

  (@layer_seconds + @melt_seconds).ceil_div(60)
}

// Powder is spread once for each layer, however many parts share it, but all their metal has to be
// melted.
pub fn Printer.estimate(self, lots: [Lot]) -> Estimate {
  claim every lot in lots { result.layers >= lot.part.layers() }
  claim lots.is_empty() or any lot in lots { result.layers == lot.part.layers() }
  claim result.layer_seconds == result.layers * @recoat_seconds
  claim result.melt_seconds == lots.sum(lot => @melt_seconds(lot))

  // The build never stops short of the top of a part.
  claim every lot in lots {
    result.layers * lot.part.alloy.layer_microns >= lot.part.height * 1000
  }

  layers = lots.map(lot => lot.part.layers()).max() else 0
  Estimate {
    layers,
    layer_seconds: layers * @recoat_seconds,
    melt_seconds: lots.sum(lot => @melt_seconds(lot)),
  }
}
