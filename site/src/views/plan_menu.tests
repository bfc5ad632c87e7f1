import json
import test_tabs { css, open_tab }
import ../rules/fixtures { at }
import ./actions { agree_to, choose, open_plan }
import ./bare_shop { bare_shop, castor, reopened_at_old_rate, saved_on_thursday }
import ./small_shop { open_shop, open_small_shop, today }

with test_tabs

test "a plan comes back from its file" {
  tab = open_tab("/")
  tab.click("Ben works on Sat 6 Mar")
  figures = tab.texts(css(".amount"))
  choose(tab, "Download this plan")
  agree_to(tab, "Clear all orders and builds")
  expect tab.texts(css(".amount")) == ["0", "0", "192 h", "0 h", "$0"]
  expect tab.count(css(".unusual")) == 1
  agree_to(tab, "Go back to the example")
  expect tab.count(css(".unusual")) == 0

  open_plan(tab, tab.downloads()[0].body)
  tab.click("Replace it")
  expect tab.texts(css(".amount")) == figures
  tab.click("Undo")
  expect tab.count(css(".unusual")) == 0
}

test "any other file is turned away" {
  tab = open_tab("/")
  open_plan(tab, `{"crew":[]}`)
  expect tab.has_text(css(".toast"), "That file isn't a plan") and tab.is_disabled("Undo")
}

test "the page says so if its saved plan is damaged" {
  tab = open_tab("/")
  tab.store(:local, "plan", "nonsense")
  tab.reload()
  expect tab.has_text(css(".alert"), "couldn't be read")
}

test "clearing keeps the printers, and the example starts from today" {
  tab = open_small_shop()
  agree_to(tab, "Clear all orders and builds")
  expect tab.texts(css(".row-names strong")) == ["One", "Two"]
  agree_to(tab, "Go back to the example")
  expect tab.texts(css(".amount")) == ["1", "24", "185 h", "118 h", "$11,701"]
}

test "one stray click and a reload don't lose the plan" {
  tab = open_small_shop()
  saved = tab.stored(:local, "plan")
  choose(tab, each("Go back to the example", "Clear all orders and builds"))
  if each(true, false) { tab.click("Cancel") }
  tab.reload()
  expect tab.stored(:local, "plan") == saved
}

test "a file whose count of builds is damaged is turned away" {
  tab = open_small_shop()
  saved = tab.stored(:local, "plan") else ""
  open_plan(tab, saved.replace(`"next_build":4`, `"next_build":9223372036854775807`))
  expect tab.has_text(css(".toast"), "That file isn't a plan")
}

test "a file's build that isn't loaded yet goes by its printer's present rate" {
  tab = open_tab("/")
  open_plan(tab, json.encode(reopened_at_old_rate()))
  tab.click("Replace it")
  expect tab.texts(css(".total strong")) == ["$3,000.00"]
  tab.click("Undo")
  expect tab.is_visible("Build 2 on Pollux") and tab.is_disabled("Undo")
}

test "an unreadable save can be downloaded, even after a change and a reload" {
  offer = "Download the unreadable save"
  tab = open_tab("/")
  tab.click("Plan file")
  expect tab.is_visible("Download this plan") and not tab.is_visible(offer)

  tab.store(:local, "plan", `{"crew":`)
  tab.reload()
  expect tab.has_text(css(".alert"), "folder button can download the unreadable save.")
  choose(tab, offer)

  tab.click("New order")
  for field in ["Part name", "Height (mm)", "Footprint (cm²)", "Metal (cm³)"] {
    tab.type(field, "10")
  }

  tab.click("Save order")
  tab.reload()
  expect tab.is_visible("10 × 1")
  choose(tab, offer)
  expect tab.downloads().map(file => file.body.utf8_lossy()) == [`{"crew":`, `{"crew":`]
}

test "every unreadable save that the browser holds is offered once, byte for byte" {
  set_time_limit(120s)
  saves: List<Text> = [" \{\"é\": \"\\u00e9 🔩\"\r\n", "", `{"crew":[]}`]
  tab = open_tab("/")
  for position, save in saves {
    if position > 0 { tab.click("Ben works on Sat 6 Mar") }
    tab.store(:local, "plan", save)
  }

  // The last one is still in place, or has been set aside, or there was no room for that.
  if each(true, false) {
    tab.set_storage_full(each(true, false))
    tab.click("Ben works on Sat 6 Mar")
  }

  for number in 1..=3 { choose(tab, "Download unreadable save {number} of 3") }
  expect tab.downloads().map(file => file.body.utf8_lossy()) == saves
}

test "a build that has to keep its old settings doesn't let the next file's keep theirs" {
  tab = open_shop(saved_on_thursday())
  for (build, cost) in [(1, "$1,800.00"), (3, "$2,966.67")] {
    tab.press_in("Build {build}", "enter")
    expect tab.texts(css(".total strong")) == [cost]
  }

  open_plan(tab, json.encode(reopened_at_old_rate()))
  tab.click("Replace it")
  expect tab.texts(css(".total strong")) == ["$3,000.00"]
}

test "a file whose only build is empty is turned away" {
  var plan = bare_shop()
  _ = plan.add_empty_build(castor, :steel, at(today + 1, 0))
  tab = open_small_shop()
  saved = tab.stored(:local, "plan")
  open_plan(tab, json.encode(plan))
  expect tab.has_text(css(".toast"), "That file isn't a plan, or it breaks one of the rules.")
  expect tab.stored(:local, "plan") == saved and not tab.is_visible("Replace it")
}
