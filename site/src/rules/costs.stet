// What a build costs in machine time, and each part's share of that.
import ./crew { job_minutes }
import ./printing { Estimate, HourlyDollars, Lot, Printer }

part proofs/costs

pub type Dollars = Decimal(2)

const handling_minutes = 2 * job_minutes
const microseconds_per_second = 1_000_000

// The printer is charged for while it's loaded, prints and is unloaded, to the nearest cent. The
// hours that it waits for someone are no part's doing, so they're shown but not charged.
pub fn charge(hourly_rate: HourlyDollars, print_minutes: Size) -> Dollars {
  claim result >= 0.00
  claim (result.units * 60 - (print_minutes + 2 * job_minutes) * hourly_rate * 100).abs() <= 30

  Dollars.units(((print_minutes + handling_minutes) * hourly_rate * 100 + 30) / 60)
}

// What a build costs if it takes as long as its estimate.
pub fn machine_cost(printer: Printer, lots: [Lot]) -> Dollars {
  claim result >= 0.00
  spec charged_minutes = printer.estimate(lots).minutes() + 2 * job_minutes
  claim (result.units * 60 - charged_minutes * printer.hourly_rate * 100).abs() <= 30

  charge(printer.hourly_rate, printer.estimate(lots).minutes())
}

// How much more these lots would cost if each had a build to itself.
pub fn saved_by_sharing(printer: Printer, lots: [Lot]) -> Dollars {
  Dollars.units(lots.sum(lot => machine_cost(printer, [lot]).units)) - machine_cost(printer, lots)
}

// Each lot's share of a build's cost, in proportion to the time that it's estimated to cause.
pub fn shares(printer: Printer, lots: [Lot], cost: Dollars) -> List<Dollars> {
  require cost >= 0.00
  claim result.size == lots.size
  claim lots.is_empty() or result.sum(share => share.units) == cost.units
  claim every share in result { share >= 0.00 }
  claim are_in_proportion(printer, lots, cost, result)

  // At the estimated cost, a short part never pays for a tall neighbor's layers, or for anyone
  // else's metal.
  claim if cost == machine_cost(printer, lots) {
    every at, lot in lots {
      pays_for_at_most(printer, result[at].units, seconds_alone(printer, lot))
    }
  }

  if lots.is_empty() { return [] }
  weights = lots.map(lot => microseconds_caused(printer, lots, lot))
  split = cost.split_by_weights(weights) else panic("every lot takes some time")
  prove every at, lot in lots { weights[at] == time_caused(printer, lots, lot) }
  prove every weight in weights { weight > 0 }
  prove weights.sum() == lots.sum(lot => time_caused(printer, lots, lot))
  prove every at, weight in weights {
    is_within_a_cent(split[at].units, cost.units, weight, weights.sum())
  }

  proof if cost == machine_cost(printer, lots) {
    nobody_overpays(printer, lots, printer.estimate(lots), cost, split)
  }

  split
}

spec fn are_in_proportion(printer: Printer, lots: [Lot], cost: Dollars, split: [Dollars]) -> Bool {
  whole = lots.sum(lot => time_caused(printer, lots, lot))
  split.size == lots.size and every at, lot in lots {
    is_within_a_cent(split[at].units, cost.units, time_caused(printer, lots, lot), whole)
  }
}

// `share` is less than a cent from `cost * weight / whole`.
spec fn is_within_a_cent(share: Int, cost: Int, weight: Int, whole: Int) -> Bool {
  -whole < share * whole - cost * weight < whole
}

// A lot answers for melting its own metal. The handling and each layer are shared, by plate area,
// among the lots that need them. This is in microseconds, and counts layers from 0.
spec fn time_caused(printer: Printer, lots: [Lot], lot: Lot) -> Int {
  printer.melt_seconds(lot) * microseconds_per_second
    + portion(handling_minutes * 60, lot.area(), area_in_layer(lots, 0))
    + time_in_layers(printer, lots, lot, lot.part.layers())
}

spec fn time_in_layers(printer: Printer, lots: [Lot], lot: Lot, count: Int) -> Int {
  if count <= 0 { return 0 }
  time_in_layers(printer, lots, lot, count - 1)
    + portion(printer.recoat_seconds, lot.area(), area_in_layer(lots, count - 1))
}

spec fn area_in_layer(lots: [Lot], layer: Int) -> Int {
  lots.sum(lot => if layer < lot.part.layers() { lot.area() } else { 0 })
}

spec fn portion(seconds: Int, area: Int, shared_area: Int) -> Int {
  if shared_area > 0 {
    (seconds * microseconds_per_second * area).ceil_div(shared_area)
  } else {
    0
  }
}

// How long a lot would tie the printer up for in a build of its own.
spec fn seconds_alone(printer: Printer, lot: Lot) -> Int {
  handling_minutes * 60 + lot.part.layers() * printer.recoat_seconds + printer.melt_seconds(lot)
}

// A build's length is rounded up to a minute, and its cost and each share to a cent.
spec fn pays_for_at_most(printer: Printer, cents: Int, seconds: Int) -> Bool {
  (cents - 2) * 3600 <= (seconds + 60) * printer.hourly_rate * 100
}

// The time that a lot answers for doesn't depend on how far its neighbors rise above it, or on how
// much metal is in them.
pub proof fn taller_neighbors_make_no_difference(
  printer: Printer,
  lots: [Lot],
  grown: [Lot],
  lot: Lot,
) {
  require grown.size == lots.size
  require every at, other in lots {
    top = lot.part.layers()
    grown[at].area() == other.area()
      and min(grown[at].part.layers(), top) == min(other.part.layers(), top)
  }

  claim time_caused(printer, grown, lot) == time_caused(printer, lots, lot)

  prove every layer in 0..lot.part.layers() {
    area_in_layer(grown, layer) == area_in_layer(lots, layer)
  } by {
    same_area_in_layer(lots, grown, layer)
  }
}

// Between one part's top and the next, every layer is shared alike.
fn microseconds_caused(printer: Printer, lots: [Lot], lot: Lot) -> Int {
  proved require lots.has(lot)
  claim result > 0
  claim result == time_caused(printer, lots, lot)

  var in_layers = 0, layers_done = 0
  tops = lots.map(other => other.part.layers()).sorted()
  for at, top in tops {
    invariant 0 <= layers_done <= lot.part.layers() and in_layers >= 0
    invariant in_layers == time_in_layers(printer, lots, lot, layers_done)
    invariant every seen in tops[..at] { seen <= layers_done or seen > lot.part.layers() }

    if layers_done < top <= lot.part.layers() {
      proof layers_are_shared_alike(printer, lots, lot, layers_done, top)
      in_layers += (top - layers_done)
        * share_by_area(printer.recoat_seconds, lots, lot, layers_done)
      layers_done = top
    }
  }

  handling = share_by_area(handling_minutes * 60, lots, lot, 0)
  printer.melt_seconds(lot) * microseconds_per_second + handling + in_layers
}

// The microseconds that fall to `lot`, if some seconds are shared by the lots that reach a layer.
fn share_by_area(seconds: Int, lots: [Lot], lot: Lot, layer: Int) -> Int {
  claim seconds < 0 or result >= 0
  claim result == portion(seconds, lot.area(), area_in_layer(lots, layer))

  sharers = lots.filter(other => other.part.layers() > layer)
  (seconds * microseconds_per_second * lot.area()).ceil_div(sharers.sum(sharer => sharer.area()))
}
