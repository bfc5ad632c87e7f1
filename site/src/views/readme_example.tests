// The example under "Planning a build" in README.md, step by step.
import test_tabs { css, open_tab, wait }
import ../rules/fixtures { monday }
import ../words { day_and_month }
import ./actions { agree_to, enter_steel_order, grab, point_at_day }
import ./bare_shop { castor }
import ./small_shop { today }

with test_tabs

test "README.md's example runs as shown on every day of the week" {
  set_time_limit(120s)

  // It's tried at 23:30, which leaves the least notice for a build on the next day.
  weekday = each(0..7)
  open_tab("/").close()
  wait(24h * weekday + 14h + 30m)
  friday = if weekday < 4 { 4 } else { 11 }
  [saturday, sunday] =
    [1, 2].map(days => day_and_month(monday + today + friday + days)) else panic("there are two")

  tab = open_tab("/")
  agree_to(tab, "Clear all orders and builds")
  enter_steel_order(tab, "Bracket", 4)
  grab(tab, "#waiting-1")
  point_at_day(tab, castor, friday - weekday)
  tab.pointer_up()
  expect tab.is_visible("It prints for 36 h 20 min") and tab.is_visible("{saturday}, 19:20")
  expect tab.is_visible("It blocks the printer for 34 h 40 min")
  expect tab.is_visible("Ana unloads it") and tab.texts(css(".total strong")) == ["$2,300.00"]

  enter_steel_order(tab, "Post", 2, height: 120)
  grab(tab, "#waiting-2")
  point_at_day(tab, castor, friday - weekday)
  expect tab.texts(css(".remark"))
    == ["+19 h 40 min of printing, +$1,180", "Ends {sunday}, 15:00, then waits 15 h"]
  tab.pointer_up()

  // The brackets pay $2,000 for their metal, and two thirds of the $300 for the handling and the
  // first 60 mm of layers.
  expect tab.texts(css(".shares strong")) == ["$3,480.00", "$2,200.00", "$1,280.00"]

  tab.click("Ben works on {sunday}")
  expect tab.is_visible("Someone is there for it") and tab.is_visible("Ben unloads it")
}
