import ./fixtures { part, plain_printer }

fn tall_and_short() -> List<Lot> {
  [
    Lot { order: 1, part: part(100, 24.0), copies: 1 },
    Lot { order: 2, part: part(20, 12.0), copies: 4 },
  ]
}

test "the tallest part sets the layers, and every copy adds its metal" {
  estimate = plain_printer().estimate(tall_and_short())
  expect estimate == Estimate { layers: 2000, layer_seconds: 5 * 3600, melt_seconds: 6 * 3600 }
  expect estimate.minutes() == 11 * 60
}

test "a second laser halves the melting, and not the layers" {
  twin = Printer { ..plain_printer(), lasers: 2 }
  expect twin.estimate(tall_and_short()).minutes() == 8 * 60
}

test "part of a layer counts as a whole one" {
  expect part(1, 0.1, alloy: :titanium).layers() == 17
}
