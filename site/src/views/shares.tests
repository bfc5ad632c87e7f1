import test_tabs { css }
import ./readings { style_of }
import ./small_shop { open_small_shop }

with test_tabs

test "each part has its copies, its share and its own lateness" {
  tab = open_small_shop()

  // Each lot melts for four hours. The valves have a third of the handling and of the first hour's
  // layers, and all of the second's.
  expect tab.texts(css(".shares tbody tr"))
    == ["Valve Late 2 $180.00 $360.00", "Pin 4 $90.00 $360.00"]
  expect tab.is_visible("Sharing this plate saves $180 over separate builds.")

  // With six pins, the valves have a quarter.
  for _ in 0..2 { tab.click("Add one Pin") }
  expect tab.texts(css(".shares tbody tr"))
    == ["Valve Late 2 $172.50 $345.00", "Pin 6 $82.50 $495.00"]
  expect tab.texts(css(".total strong")) == ["$840.00"]
  expect style_of(tab, ".bar i:first-child").contains("flex-grow: 34500")
  expect style_of(tab, ".bar i:last-child").contains("flex-grow: 49500")
}

test "a part that's alone pays for it all, and isn't late in a build that's on time" {
  tab = open_small_shop()
  tab.press_in("Build 2", "enter")
  expect tab.texts(css(".shares tbody tr")) == ["Valve 3 $280.00 $840.00"]
  expect tab.count(css(".saving")) == 0
  expect tab.name_of(css(".block[aria-pressed=true]")) == "Build 2"
}
