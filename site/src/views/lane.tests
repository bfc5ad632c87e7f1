import test_tabs { css }
import ../rules/fixtures { at }
import ./bare_shop { add_report, blocks_on_castor }
import ./readings { style_of }
import ./small_shop { open_shop, open_small_shop, today }

with test_tabs

test "each block has its own alloy, length and cost" {
  tab = open_small_shop()
  tab.resize(1600, 900)
  tab.click("1 week")
  expect tab.texts(css("#build-1 .detail")) == ["Steel", "10 h · $720"]

  // A narrow block leaves its cost out.
  expect tab.texts(css("#build-2 .detail")) == ["Steel", "5 h"]
  tab.click("Next week")
  expect tab.texts(css("#build-3 .detail")) == ["Titanium", "20 h · $2,640"]
}

test "of a late order's builds, only the one that's too late is flagged" {
  tab = open_small_shop()
  expect [1, 2, 3].map(id => tab.count(css("#build-{id} .late"))) == [1, 0, 0]
}

test "a wait is drawn from the finish to the unloading, and cut at the week's edges" {
  tab = open_small_shop()
  tab.click("1 week")

  // It begins 115 hours into the week's 168, and ends 8 hours into the next.
  expect style_of(tab, "#build-1 .wait").contains("left: 68.452%; width: 31.548%")
  expect tab.attribute(css("#build-1 .wait"), "data-tip") == "Blocks the printer for 61 h"
  expect style_of(tab, "#lane-0 .idle.mostly").contains("left: 71.429%; width: 28.571%")
  tab.click("Next week")
  expect style_of(tab, "#build-1 .wait").contains("left: 0%; width: 4.762%")
  expect style_of(tab, "#build-1 .unload").contains("left: 4.762%; width: 0.595%")
}

test "a reported build is marked, and has its real length and cost" {
  var plan = blocks_on_castor(3, 0)
  expect open_shop(plan).count(css(".mark")) == 0
  add_report(edit plan, 1, at(today + 1, 17), scrap: 2)
  tab = open_shop(plan)
  expect tab.name_of(css("#build-1 .mark")) == "Reported"
  expect tab.texts(css("#build-1 .detail")) == ["Steel", "34 h · $2,160"]
}

test "a failed build says so, however short it was" {
  var plan = blocks_on_castor(3, 0)
  add_report(edit plan, 1, at(today, 7, minute: 1), scrap: 3)
  tab = open_shop(plan)
  expect tab.texts(css("#build-1 .mark")) == ["Failed"]
  expect tab.bounding_box(css(".mark")).width > 25.0
}
