import test_tabs { css, wait }
import ./small_shop { open_small_shop }

with test_tabs

test "each figure has its label, its amount and its note" {
  // The builds cost $720, $840 and $2,640. Build 1 is blocked for 61 hours, and build 3 for 6.
  expect open_small_shop().texts(css(".summary > div")) == [
    "Late orders 2 Valve, Clip",
    "Copies waiting 10 in 3 orders",
    "Idle on weekends 192 h over 14 days",
    "Blocked until unloaded 67 h over 14 days",
    "Machine cost $4,200 over 14 days",
  ]
}

test "the hours and the cost are for the days shown, and the orders for the whole plan" {
  tab = open_small_shop()
  tab.click("1 week")
  expect tab.texts(css(".amount")) == ["2", "10", "96 h", "53 h", "$1,560"]
  expect tab.texts(css(".figure-cost .note")) == ["over 7 days"]
  tab.click("Next week")
  expect tab.texts(css(".amount")) == ["2", "10", "96 h", "14 h", "$2,640"]
  for _ in 0..2 { tab.click("Previous week") }
  expect tab.is_visible("Mon 22 Feb to Sun 28 Feb")
  expect tab.texts(css(".zero .amount")) == ["0 h", "$0"]
}

test "an order that's still waiting turns late when its time runs out, with nothing pressed" {
  // The hook prints for 84 minutes, and Max goes at 20:00. So it has to be loaded at 16:00.
  tab = open_small_shop()
  wait(5h + 58m)
  expect tab.texts(css(".figure-late .note")) == ["Valve, Clip"]
  wait(3m)
  expect tab.texts(css(".figure-late .note")) == ["Valve, Clip, Hook"]
}
