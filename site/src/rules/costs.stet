// What a build costs in machine time, and each part's share of that.
import ./crew { job_minutes }
import ./printing { Lot, Printer }

pub type Cents = Int

const handling_minutes = 2 * job_minutes

// The printer is charged for while it's loaded, prints and is unloaded, to the nearest cent. The
// hours that it waits for someone are no part's doing, so they're shown but not charged.
pub fn machine_cost(printer: Printer, lots: [Lot]) -> Cents {
  claim result >= 0

  minutes = printer.estimate(lots).minutes() + handling_minutes
  (minutes * printer.hourly_rate * 100 + 30) / 60
}

// Each lot's share of the machine cost, in proportion to the time that it causes.
pub fn shares(printer: Printer, lots: [Lot]) -> List<Cents> {
  claim result.size == lots.size
  claim lots.is_empty() or result.sum() == machine_cost(printer, lots)
  claim every share in result { share >= 0 }

  if lots.is_empty() { return [] }
  split(machine_cost(printer, lots), lots.map(lot => milliseconds_caused(printer, lots, lot)))
}

// A lot answers for melting its own metal. The handling and each layer are shared, by plate area,
// among the lots that need them, so a short part never pays for the layers above its top.
fn milliseconds_caused(printer: Printer, lots: [Lot], lot: Lot) -> Int {
  claim result > 0

  var total = printer.melt_seconds(lot) * 1000 + share_by_area(handling_minutes * 60, lots, lot)
  var layers_done = 0
  for top in lots.map(other => other.part.layers()).sorted() {
    invariant total > 0

    if layers_done < top <= lot.part.layers() {
      still_growing = lots.filter(other => other.part.layers() >= top)
      total += share_by_area((top - layers_done) * printer.recoat_seconds, still_growing, lot)
      layers_done = top
    }
  }

  total
}

// The milliseconds that fall to `lot`, which is one of `sharers`.
fn share_by_area(seconds: Int, sharers: [Lot], lot: Lot) -> Int {
  claim seconds < 0 or result >= 0

  seconds * 1000 * lot.area() / sharers.sum(sharer => sharer.area())
}

// Splits a cost by weight. What's rounded off one share is carried to the next, so no cent is lost.
fn split(cost: Cents, weights: [Int]) -> List<Cents> {
  require cost >= 0 and not weights.is_empty() and weights.all(weight => weight > 0)
  claim result.size == weights.size and result.sum() == cost
  claim every share in result { share >= 0 }

  whole = weights.sum()
  var parts = List<Cents>(), carry: i128 = 0
  for at, weight in weights {
    invariant 0 <= carry < whole and parts.sum() * whole + carry == cost * weights[..at].sum()

    due = i128(cost) * weight + carry
    parts.push(Int(due / whole))
    carry = due % whole
  }

  parts
}
