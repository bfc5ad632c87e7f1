import ./fixtures { part, plain_printer }

fn estimated_shares(printer: Printer, lots: [Lot]) -> List<Dollars> {
  shares(printer, lots, machine_cost(printer, lots))
}

test "a short part doesn't pay for the layers above it" {
  tall = Lot { order: 1, part: part(100, 24.0), copies: 1 }
  short = Lot { order: 2, part: part(20, 12.0), copies: 4 }

  // The build takes 13 hours at $60. The tall part has a fifth of the area, so it has a fifth of
  // the handling and of the first hour's layers, then four hours of layers and two of melting.
  expect machine_cost(plain_printer(), [tall, short]) == 780.00
  expect estimated_shares(plain_printer(), [tall, short]) == [396.00, 384.00]
  expect estimated_shares(plain_printer(), [short, tall]) == [384.00, 396.00]
}

test "a short part's share stays the same however tall its neighbor grows" {
  tall = Lot { order: 1, part: part(each(20, 100, 2000), 24.0), copies: 1 }
  short = Lot { order: 2, part: part(20, 12.0), copies: 4 }
  expect estimated_shares(plain_printer(), [tall, short])[1] == 384.00
}

test "each layer is shared by just the parts that reach it" {
  lots = [(60, 10), (20, 20), (40, 10)].map(((height, footprint)) => {
    Lot { order: height, part: part(height, 12.0, footprint: footprint), copies: 1 }
  })

  // Each melts for an hour. Three hours are shared 1:2:1, the next 1:0:1, and the last 1:0:0.
  expect estimated_shares(plain_printer(), lots) == [195.00, 150.00, 135.00]
}

test "the costliest plateful that a plan can hold is shared out without overflow" {
  printer = Printer {
    ..plain_printer(),
    usable_area: 10_000,
    melt_percent: 10,
    recoat_seconds: 120,
    hourly_rate: 10_000,
  }

  heaviest = part(2000, 100_000.0, footprint: 1, alloy: :inconel)
  lots = List.filled_by(11, order => Lot {
    order,
    part: heaviest,
    copies: if order < 10 { 999 } else { 10 },
  })

  expect estimated_shares(printer, lots).sum(share => share.units)
    == machine_cost(printer, lots).units
}

test "the odd cent goes to someone" {
  lots = [1, 2, 3].map(order => Lot { order, part: part(40, 12.0), copies: 1 })
  expect estimated_shares(Printer { ..plain_printer(), hourly_rate: 1 }, lots) == [2.34, 2.33, 2.33]
}

test "sharing a build never costs a part more than printing alone" (
  printer: Printer,
  lots: List<Lot>,
) {
  // A build's length is rounded up to a minute, and a share to a cent.
  rounding = Dollars.units(printer.hourly_rate * 100 / 60 + 2)
  for at, share in estimated_shares(printer, lots) {
    expect share <= machine_cost(printer, [lots[at]]) + rounding
  }
}

test "a build that overruns is shared in the estimate's proportions" {
  tall = Lot { order: 1, part: part(100, 24.0), copies: 1 }
  short = Lot { order: 2, part: part(20, 12.0), copies: 4 }

  // With the handling, it takes 26 hours and not 13.
  expect shares(plain_printer(), [tall, short], charge(60, 24 * 60)) == [792.00, 768.00]
}
