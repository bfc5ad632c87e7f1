import ./fixtures { part, plain_printer }

test "a short part doesn't pay for the layers above it" {
  tall = Lot { order: 1, part: part(100, 24.0), copies: 1 }
  short = Lot { order: 2, part: part(20, 12.0), copies: 4 }

  // The build takes 13 hours at $60. The tall part has a fifth of the area, so it has a fifth of
  // the handling and of the first hour's layers, then four hours of layers and two of melting.
  expect machine_cost(plain_printer(), [tall, short]) == 780.00
  expect shares(plain_printer(), [tall, short]) == [396.00, 384.00]
  expect shares(plain_printer(), [short, tall]) == [384.00, 396.00]
}

test "the odd cent goes to someone" {
  lots = [1, 2, 3].map(order => Lot { order, part: part(40, 12.0), copies: 1 })
  expect shares(Printer { ..plain_printer(), hourly_rate: 1 }, lots) == [2.34, 2.33, 2.33]
}

test "sharing a build never costs a part more than printing alone" (
  printer: Printer,
  lots: List<Lot>,
) {
  // A build's length is rounded up to a minute, and a share to a cent.
  rounding = Dollars.units(printer.hourly_rate * 100 / 60 + 2)
  for at, share in shares(printer, lots) {
    expect share <= machine_cost(printer, [lots[at]]) + rounding
  }
}
