import ./advice
import ./fixtures { at, details, friday_build, part }

test "whichever number in a file is extreme, the file is refused or the plan can be worked on" {
  saved = json.encode(friday_build(2))
  expect parse(saved) == friday_build(2)

  extreme = each(Int.min_value(), -(1 << 39), -1, 0, 1 << 37, 1 << 39, Int.max_value())
  for from in 1..saved.size {
    if not saved[from].is_digit() or saved[from - 1].is_digit() { continue }
    var to = from
    while saved[to].is_digit() { to += 1 }
    var plan = parse("{saved[..from]}{extreme}{saved[to..]}") else continue
    order = plan.add_order(details(part(20, 1.0, alloy: :titanium)), 1)
    expect advice.place_all(plan, at(0, 0)).order(order).waiting == 0
  }
}
