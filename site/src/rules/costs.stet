// What a build costs in machine time, and each part's share of that.
import ./crew { job_minutes }
import ./printing { Lot, Printer }

pub type Dollars = Decimal(2)

const handling_minutes = 2 * job_minutes

// The printer is charged for while it's loaded, prints and is unloaded, to the nearest cent. The
// hours that it waits for someone are no part's doing, so they're shown but not charged.
pub fn machine_cost(printer: Printer, lots: [Lot]) -> Dollars {
  claim result >= 0.00

  minutes = printer.estimate(lots).minutes() + handling_minutes
  Dollars.units((minutes * printer.hourly_rate * 100 + 30) / 60)
}

// How much more these lots would cost if each had a build to itself.
pub fn saved_by_sharing(printer: Printer, lots: [Lot]) -> Dollars {
  Dollars.units(lots.sum(lot => machine_cost(printer, [lot]).units)) - machine_cost(printer, lots)
}

// Each lot's share of the machine cost, in proportion to the time that it causes.
pub fn shares(printer: Printer, lots: [Lot]) -> List<Dollars> {
  claim result.size == lots.size
  claim lots.is_empty() or result.sum(share => share.units) == machine_cost(printer, lots).units
  claim every share in result { share >= 0.00 }

  if lots.is_empty() { return [] }
  weights = lots.map(lot => milliseconds_caused(printer, lots, lot))
  machine_cost(printer, lots).split_by_weights(weights) else panic("every lot takes some time")
}

// A lot answers for melting its own metal. The handling and each layer are shared, by plate area,
// among the lots that need them, so a short part never pays for the layers above its top.
fn milliseconds_caused(printer: Printer, lots: [Lot], lot: Lot) -> Int {
  claim result > 0

  var total = printer.melt_seconds(lot) * 1000 + share_by_area(handling_minutes * 60, lots, lot)
  var layers_done = 0
  for top in lots.map(other => other.part.layers()).sorted() {
    if layers_done < top <= lot.part.layers() {
      still_growing = lots.filter(other => other.part.layers() >= top)
      total += share_by_area((top - layers_done) * printer.recoat_seconds, still_growing, lot)
      layers_done = top
    }
  }

  total
}

// The milliseconds that fall to `lot`, which is one of `sharers`.
fn share_by_area(seconds: Int, sharers: [Lot], lot: Lot) -> Int {
  claim seconds < 0 or result >= 0

  seconds * 1000 * lot.area() / sharers.sum(sharer => sharer.area())
}
