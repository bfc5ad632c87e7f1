// Lemmas for the claims in costs.stet.
part of costs

proof fn layers_are_shared_alike(printer: Printer, lots: [Lot], lot: Lot, from: Int, to: Int) {
  require 0 <= from <= to
  require every other in lots { other.part.layers() <= from or other.part.layers() >= to }
  decreases to
  claim time_in_layers(printer, lots, lot, to)
    == time_in_layers(printer, lots, lot, from)
      + (to - from) * portion(printer.recoat_seconds, lot.area(), area_in_layer(lots, from))

  if from < to { layers_are_shared_alike(printer, lots, lot, from, to - 1) }
}

// No lot causes more time than it would alone, and between them they cause all that's charged for.
proof fn nobody_overpays(
  printer: Printer,
  lots: [Lot],
  estimate: Estimate,
  cost: Dollars,
  split: [Dollars],
) {
  spec seconds =
    estimate.layers * printer.recoat_seconds + lots.sum(lot => printer.melt_seconds(lot))

  require any lot in lots { lot.part.layers() == estimate.layers }
  require every lot in lots { lot.part.layers() <= estimate.layers }
  require cost.units * 60
    <= (seconds.ceil_div(60) + handling_minutes) * printer.hourly_rate * 100 + 30
  require are_in_proportion(printer, lots, cost, split)
  require every lot in lots { time_caused(printer, lots, lot) > 0 }

  claim every at, lot in lots {
    pays_for_at_most(printer, split[at].units, seconds_alone(printer, lot))
  }

  whole = lots.sum(lot => time_caused(printer, lots, lot))
  minutes = seconds.ceil_div(60) + handling_minutes
  all_time_is_caused(printer, lots, estimate.layers)
  prove every at, lot in lots {
    pays_for_at_most(printer, split[at].units, seconds_alone(printer, lot))
  } by {
    causes_no_more_than_alone(printer, lots, lot)
    weight = time_caused(printer, lots, lot)
    proportion_is_bounded(
      printer,
      minutes,
      cost.units,
      whole,
      weight,
      split[at].units,
      seconds_alone(printer, lot),
    )
  }
}

proof fn causes_no_more_than_alone(printer: Printer, lots: [Lot], lot: Lot) {
  require lots.has(lot)
  claim time_caused(printer, lots, lot) <= seconds_alone(printer, lot) * microseconds_per_second

  portion_is_at_most_all(handling_minutes * 60, lots, lot, 0)
  layers_cost_no_more_than_alone(printer, lots, lot, lot.part.layers())
}

proof fn layers_cost_no_more_than_alone(printer: Printer, lots: [Lot], lot: Lot, count: Int) {
  require lots.has(lot), 0 <= count <= lot.part.layers()
  claim time_in_layers(printer, lots, lot, count)
    <= count * printer.recoat_seconds * microseconds_per_second

  if count > 0 {
    layers_cost_no_more_than_alone(printer, lots, lot, count - 1)
    portion_is_at_most_all(printer.recoat_seconds, lots, lot, count - 1)
  }
}

proof fn portion_is_at_most_all(seconds: Int, lots: [Lot], lot: Lot, layer: Int) {
  require seconds >= 0, lots.has(lot), layer < lot.part.layers()
  claim portion(seconds, lot.area(), area_in_layer(lots, layer))
    <= seconds * microseconds_per_second

  prove 0 < lot.area() <= area_in_layer(lots, layer)
}

// Between them, the lots answer for the whole build, if one of them has this many layers.
proof fn all_time_is_caused(printer: Printer, lots: [Lot], layers: Int) {
  require any lot in lots { lot.part.layers() == layers }
  require every lot in lots { lot.part.layers() <= layers }

  spec seconds = handling_minutes * 60
    + layers * printer.recoat_seconds
    + lots.sum(lot => printer.melt_seconds(lot))
  claim lots.sum(lot => time_caused(printer, lots, lot)) >= seconds * microseconds_per_second

  portions_cover(handling_minutes * 60, lots, 0, area_in_layer(lots, 0))
  all_layers_are_caused(printer, lots, layers)
  time_caused_by_kind(printer, lots, lots, layers)
}

// What some lots bear of some seconds, if they reach a layer.
spec fn portions(seconds: Int, some_lots: [Lot], layer: Int, shared_area: Int) -> Int {
  some_lots.sum(lot => if layer < lot.part.layers() {
    portion(seconds, lot.area(), shared_area)
  } else {
    0
  })
}

// What some of a build's lots bear of its first layers.
spec fn layer_time_of(printer: Printer, lots: [Lot], some_lots: [Lot], count: Int) -> Int {
  some_lots.sum(lot => time_in_layers(printer, lots, lot, min(count, lot.part.layers())))
}

proof fn portions_cover(seconds: Int, lots: [Lot], layer: Int, shared_area: Int) {
  require shared_area > 0
  claim portions(seconds, lots, layer, shared_area) * shared_area
    >= seconds * microseconds_per_second * area_in_layer(lots, layer)

  if lots.size > 0 {
    portions_cover(seconds, lots[..lots.size - 1], layer, shared_area)
  }
}

proof fn all_layers_are_caused(printer: Printer, lots: [Lot], count: Int) {
  require count >= 0, any lot in lots { lot.part.layers() >= count }
  claim layer_time_of(printer, lots, lots, count)
    >= count * printer.recoat_seconds * microseconds_per_second

  if count > 0 {
    area = area_in_layer(lots, count - 1)
    all_layers_are_caused(printer, lots, count - 1)
    one_more_layer(printer, lots, lots, count - 1)
    portions_cover(printer.recoat_seconds, lots, count - 1, area)
  }
}

proof fn one_more_layer(printer: Printer, lots: [Lot], some_lots: [Lot], layer: Int) {
  require layer >= 0
  claim layer_time_of(printer, lots, some_lots, layer + 1)
    == layer_time_of(printer, lots, some_lots, layer)
      + portions(printer.recoat_seconds, some_lots, layer, area_in_layer(lots, layer))

  if some_lots.size > 0 {
    one_more_layer(printer, lots, some_lots[..some_lots.size - 1], layer)
  }
}

proof fn time_caused_by_kind(printer: Printer, lots: [Lot], some_lots: [Lot], layers: Int) {
  require every lot in some_lots { lot.part.layers() <= layers }
  claim some_lots.sum(lot => time_caused(printer, lots, lot))
    == some_lots.sum(lot => printer.melt_seconds(lot)) * microseconds_per_second
      + portions(handling_minutes * 60, some_lots, 0, area_in_layer(lots, 0))
      + layer_time_of(printer, lots, some_lots, layers)

  if some_lots.size > 0 {
    time_caused_by_kind(printer, lots, some_lots[..some_lots.size - 1], layers)
  }
}

proof fn proportion_is_bounded(
  printer: Printer,
  minutes: Int,
  cost: Int,
  whole: Int,
  weight: Int,
  share: Int,
  seconds: Int,
) {
  require 0 < weight <= whole, weight <= seconds * microseconds_per_second
  require is_within_a_cent(share, cost, weight, whole)
  require cost * 60 <= minutes * printer.hourly_rate * 100 + 30
  require (minutes - 1) * 60 * microseconds_per_second <= whole
  claim pays_for_at_most(printer, share, seconds)

  // At a dollar an hour, a cent buys 36 seconds. Rounding adds up to a minute, and half a cent.
  cent = 36 * microseconds_per_second
  rounding = (printer.hourly_rate * 60 + 18) * microseconds_per_second
  prove cost * cent * weight <= (printer.hourly_rate * whole + rounding) * weight

  // So a share has its own time, a cent, and at most all of that rounding.
  prove (share - 1) * cent <= printer.hourly_rate * weight + rounding
}

proof fn same_area_in_layer(lots: [Lot], others: [Lot], layer: Int) {
  require others.size == lots.size
  require every at, lot in lots {
    others[at].area() == lot.area()
      and (layer < others[at].part.layers()) == (layer < lot.part.layers())
  }

  claim area_in_layer(others, layer) == area_in_layer(lots, layer)

  if lots.size > 0 {
    same_area_in_layer(lots[..lots.size - 1], others[..lots.size - 1], layer)
  }
}
