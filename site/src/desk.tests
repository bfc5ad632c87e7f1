import test_tabs { css, open_tab, wait }
import ./rules/fixtures { at }
import ./views/actions { set_printer }
import ./views/bare_shop { blocks_on_castor, castor, pollux, reopened_at_old_rate }
import ./views/small_shop { open_shop, open_small_shop, today }

with test_tabs

test "a change goes by the clock, and not by when the page last looked at it" {
  // Build 2 is loaded at 08:00 on Tuesday. The page opens at 08:00:50, and next looks at 08:01:50.
  open_small_shop().close()
  wait(23h + 50s)
  tab = open_small_shop()
  tab.press_in("Build 2", "enter")
  tab.click("Take out one Valve")
  wait(30s)
  tab.click(each("Add one Valve", "Place all"))
  wait(1s)
  expect tab.texts(css("figcaption")) == ["10% full · 20 of 200 cm²"]
  expect tab.is_visible("Already loaded")
}

test "a build that's still to come is opened before a late one that's over" {
  tab = open_small_shop()
  expect tab.is_visible("Build 1 on One")
  tab.close()
  wait(24h * 8)
  expect open_small_shop().is_visible("Build 3 on Two")
}

test "Undo says so if it puts a part in a build that has been loaded without it" {
  // Build 2 is loaded at 08:00 on Tuesday, which is a minute after the page opens.
  open_small_shop().close()
  wait(23h - 1m)
  tab = open_small_shop()
  tab.press_in("Build 2", "enter")
  tab.click("Take out one Valve")
  wait(3m)
  tab.click("Undo")
  expect tab.has_text(css(".toast"), "That put parts in build 2, whose loading time has passed.")
}

test "Undo and Redo warn just when they put parts in the past" {
  set_time_limit(120s)
  open_small_shop().close()
  wait(23h - 1m)
  tab = open_small_shop()
  tab.press_in("Build 2", "enter")
  steps: List<Text> = each(
    ["Remove", "Undo"],
    ["Kim works on Tue 2 Mar", "Undo"],
    ["Take out one Valve", "Add one Valve", "Undo", "Redo"],
  )

  for step in steps[..steps.size - 1] { tab.click(step) }
  has_passed = each(true, false)
  if has_passed { wait(3m) }
  tab.click(steps[steps.size - 1])
  expect tab.count(css(".toast")) == if has_passed { 1 } else { 0 }
}

test "a build keeps its old rate while it's loaded, and not once it's reopened" {
  tab = open_shop(blocks_on_castor(3, 0))
  set_printer(tab, castor, "rate", 100)
  tab.click("Builds")
  expect tab.texts(css(".total strong")) == ["$1,800.00"]

  for button in ["Ana works on Mon 1 Mar", "Change it"] { tab.click(button) }
  expect tab.texts(css(".total strong")) == ["$3,000.00"] and not tab.is_visible("Already loaded")
  wait(2m)
  expect tab.texts(css(".total strong")) == ["$3,000.00"] and tab.is_visible("Already loaded")
  tab.click("Undo")
  expect tab.texts(css(".total strong")) == ["$1,800.00"]
}

test "a reopened build that was saved with an old rate loses it for good" {
  tab = open_shop(reopened_at_old_rate())
  expect tab.texts(css(".total strong")) == ["$3,000.00"] and tab.is_disabled("Undo")
  wait(2m)
  tab.reload()
  expect tab.texts(css(".total strong")) == ["$3,000.00"] and tab.is_visible("Already loaded")
}

test "a tab that hasn't looked at the clock lately doesn't drop a loaded build's rate" {
  // Build 2 is loaded at 08:00 on Tuesday. The idle tab opens at 08:00:50, and next looks at
  // 08:01:50.
  open_small_shop().close()
  wait(23h + 50s)
  (idle, tab) = (open_small_shop(), open_tab("/"))
  wait(30s)
  set_printer(tab, 1, "rate", 60)
  idle.press_in("Build 2", "enter")
  expect idle.texts(css(".total strong")) == ["$840.00"] and tab.is_enabled("Undo")
}

test "a save with an empty build opens, and loses that build at the next change" {
  var saved = blocks_on_castor(2, 1)
  _ = saved.add_empty_build(pollux, :steel, at(today + 1, 0))
  tab = open_shop(saved)
  expect tab.count(css(".block")) == 2 and tab.count(css(".alert, .toast")) == 0
  expect tab.texts(css(".figure-cost .amount")) == ["$1,480"]
  tab.click("Ben works on Fri 5 Mar")
  expect tab.count(css(".block")) == 1 and tab.count(css("#build-2")) == 0
  expect tab.texts(css(".figure-cost .amount")) == ["$1,300"]
}
