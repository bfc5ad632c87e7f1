import ./advice
import ./changes { apply }
import ./fixtures { at, details, friday_build, part, report_scrap }
import ./forecast { Forecast }

test "whichever number in a file is extreme, the file is refused or the plan can be worked on" {
  reported = apply(friday_build(2), report_scrap(1), at(4, 9)).plan
  (original, now) = each((friday_build(2), at(0, 0)), (reported, at(4, 9)))
  saved = json.encode(original)
  expect parse(saved) == original

  extreme = each(Int.min_value(), -(1 << 39), -1, 0, 1 << 37, 1 << 39, Int.max_value())
  for from in 1..saved.size {
    if not saved[from].is_digit() or saved[from - 1].is_digit() { continue }
    var to = from
    while saved[to].is_digit() { to += 1 }
    var plan = parse("{saved[..from]}{extreme}{saved[to..]}") else continue
    order = plan.add_order(details(part(20, 1.0, alloy: :titanium)), 1)
    expect advice.place_all(plan, now).order(order).waiting == 0
    expect Forecast(plan, now).order_costs(plan).size == 1
  }
}
