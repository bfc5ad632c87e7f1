import test_tabs { BrowserTab, css, open_tab, role, wait }
import ./small_shop { open_small_shop }

with test_tabs

fn open_workshop() -> BrowserTab {
  tab = open_tab("/")
  tab.click("Workshop")
  tab
}

test "if Ben stays late enough, the build that ends at 19:50 is on time" {
  tab = open_workshop()
  leaves = css("#person-1 [name=to]")
  for (until, late) in [("20:49", "1"), ("20:50", "0")] {
    tab.type(leaves, until)
    expect tab.is_visible("Not saved yet")
    tab.click("Save Ben")
    expect tab.texts(css(".figure-late .amount"))[0] == late and not tab.is_visible("Not saved yet")
  }

  tab.click("Undo")
  expect tab.value(leaves) == "20:49"
}

test "everyone needs a shift and a day to work it" {
  tab = open_workshop()
  tab.type(css("#person-2 [name=to]"), "10:30")
  tab.click("Save Chloe")
  expect tab.has_text(role(:alert), "an hour or more")
  tab.type(css("#person-2 [name=to]"), "11:00")
  for day in ["Mon", "Tue", "Wed", "Thu"] { tab.click("Chloe on {day}") }
  tab.click("Save Chloe")
  expect tab.has_text(role(:alert), "at least one working day") and tab.is_disabled("Undo")
}

test "a printer's settings change its builds, but can't overfill one" {
  tab = open_workshop()
  tab.type(css("#printer-1 [name=area]"), "498")
  tab.type(css("#printer-1 [name=speed]"), "150")
  tab.type(css("#printer-1 [name=rate]"), "30")
  tab.click("Save Pollux")
  expect tab.has_text(role(:alert), "Build 2 wouldn't fit on the plate.")

  tab.type(css("#printer-1 [name=area]"), "499")
  tab.click("Save Pollux")
  tab.click("Builds")
  expect tab.is_visible("100% full") and tab.is_visible("19 h to melt 570 cm³")
  expect tab.texts(css(".total strong")) == ["$880.00"]
}

test "each form shows what's saved, and each alloy its own rates" {
  tab = open_small_shop()
  tab.click("Workshop")
  expect ["name", "from", "to"].map(field => tab.value(css("#person-2 [name={field}]")))
    == ["Max", "14:30", "20:00"]
  expect tab.is_checked("Max on Thu") and not tab.is_checked("Max on Fri")
  tab.click("Save Max")
  expect tab.is_disabled("Undo")

  fields = ["name", "area", "lasers", "speed", "recoat", "rate"]
  expect fields.map(field => tab.value(css("#printer-1 [name={field}]")))
    == ["Two", "200", "2", "100", "9", "120"]
  expect tab.texts(css(".workshop li")) == [
    "Titanium has 60 µm layers, and a laser melts 18 cm³ an hour.",
    "Steel has 50 µm layers, and a laser melts 12 cm³ an hour.",
    "Aluminum has 60 µm layers, and a laser melts 24 cm³ an hour.",
    "Inconel has 40 µm layers, and a laser melts 10 cm³ an hour.",
  ]
}

test "a printer's rate changes only its own builds" {
  tab = open_small_shop()
  tab.click("Workshop")
  tab.type(css("#printer-0 [name=rate]"), "30")
  tab.click("Save One")
  expect tab.texts(css(".figure-cost .amount")) == ["$3,840"]
}

test "new hours show from now on, and earlier days keep theirs after a reload" {
  tab = open_workshop()
  tab.type(css("#person-0 [name=from]"), "12:00")
  tab.click("Ana on Fri")
  tab.click("Save Ana")
  tab.reload()
  tab.click("Previous week")
  expect ["Fri 26 Feb", "Mon 1 Mar", "Fri 5 Mar"].map(day => {
    tab.attribute("Ana works on {day}", "data-tip") else ""
  })
    == [
      "Ana is in from 06:00 to 14:00. Click for a day off.",
      "Ana is in from 12:00 to 14:00. Click for a day off.",
      "Call Ana in, from 12:00 to 14:00",
    ]
}

test "a loaded build's shares keep the old rate until it's moved" {
  open_small_shop().close()
  wait(24h)
  tab = open_small_shop()
  tab.click("Workshop")
  tab.type(css("#printer-1 [name=rate]"), "60")
  tab.click("Save Two")

  // Build 2 was loaded an hour ago with three of the valves, and the struts are still to come.
  tab.click("Orders")
  expect tab.is_visible("$1,200.00") and tab.is_visible("$1,320.00")
  tab.click("3 in build 2")
  expect tab.texts(css(".shares strong")) == ["$840.00", "$840.00"]
  tab.click("Move")
  tab.click("Move build")
  expect tab.texts(css(".shares strong")) == ["$420.00", "$420.00"]
}

test "what's typed is still there after a look at another screen" {
  tab = open_workshop()
  (field, text) = each(("#person-1 [name=to]", "20:00"), ("#printer-1 [name=rate]", "75"))
  tab.type(css(field), text)
  tab.click(each("Builds", "Orders"))
  expect not tab.is_visible("Not saved yet")
  tab.click("Workshop")
  expect tab.value(css(field)) == text and tab.is_visible("Not saved yet")
}

test "giving someone a day off doesn't reset the hours that were typed for them" {
  tab = open_workshop()
  tab.type(css("#person-1 [name=to]"), "20:00")
  for button in ["Builds", "Ben works on Fri 5 Mar", "Workshop"] { tab.click(button) }
  expect tab.value(css("#person-1 [name=to]")) == "20:00" and tab.is_visible("Not saved yet")
}
