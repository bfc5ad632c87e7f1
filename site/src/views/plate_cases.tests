// Whole stories of changing a usable area, with figures that were worked out by hand. The page
// opens at 09:00 on Monday 1 March.
import test_tabs { BrowserTab, css }
import ../rules/fixtures { part }
import ../rules/plan { Plan }
import ./bare_shop { add_blocks, add_build, add_order, bare_shop, castor }
import ./small_shop { open_shop, style_of }

with test_tabs

const as_loaded = "86% full · 500 of 576 cm²"

// Ana loaded build 1 on Castor last Monday, with the ten blocks of order A.
fn old_plan() -> Plan {
  var plan = bare_shop()
  add_blocks(edit plan, "A", 10, castor, -7)
  plan
}

fn set_castor(tab: BrowserTab, area: Int) {
  tab.click("Workshop")
  tab.type(css("#printer-0 [name=area]"), "{area}")
  tab.click("Save Castor")
}

fn set_footprint(tab: BrowserTab, footprint: Int) {
  for button in ["Orders", "Edit A"] { tab.click(button) }
  tab.type("Footprint (cm²)", "{footprint}")
  tab.click("Save order")
}

fn castors_row(tab: BrowserTab) -> List<Text> { tab.texts(css(".row-names small"))[..2] }

type Look { fullness: Text, cost: Text, times: List<Text>, picture: List<Text>, bar: Text }

// All that's shown of the build that has these copies of an order, such as "10 in build 1".
fn look_at(tab: BrowserTab, copies: Int, build: Int) -> Look {
  for button in ["Orders", "{copies} in build {build}"] { tab.click(button) }
  Look {
    fullness: tab.texts(css("figcaption"))[0],
    cost: tab.texts(css(".total strong"))[0],
    times: tab.texts(css(".timeline p")),
    picture: [
      tab.attribute(css("svg.plate"), "viewBox") else panic("no plate"),
      tab.attribute(css(".slab + .footprint polygon"), "points") else panic("no part"),
    ],
    bar: style_of(tab, "#build-{build} .fill"),
  }
}

test "larger" {
  tab = open_shop(old_plan())
  was = look_at(tab, 10, 1)
  expect was.fullness == as_loaded and was.bar.contains("width: 86%")
  set_castor(tab, 700)
  expect look_at(tab, 10, 1) == was and castors_row(tab) == ["1 laser", "700 cm²"]
  set_footprint(tab, 58)
  expect tab.texts(css("dialog .alert")) == ["Build 1 wouldn't fit on the plate."]
}

test "an old order can be corrected, though its part now fits neither plate" {
  var plan = bare_shop()
  ring = add_order(edit plan, "A", part(60, 100.0, footprint: 500), 1)
  add_build(edit plan, castor, -7, [ring])
  add_order(edit plan, "B", part(60, 100.0), 1)
  tab = open_shop(plan)
  set_castor(tab, 400)
  tab.type(css("#printer-1 [name=area]"), "450")
  tab.click("Save Pollux")

  set_footprint(tab, 577)
  expect tab.texts(css("dialog .alert")) == ["Build 1 wouldn't fit on the plate."]
  tab.type("Footprint (cm²)", "576")
  for button in ["Save order", "Change it"] { tab.click(button) }
  expect look_at(tab, 1, 1).fullness == "100% full · 576 of 576 cm²"

  for button in ["Orders", "Edit B"] { tab.click(button) }
  tab.type("Footprint (cm²)", "451")
  tab.click("Save order")
  expect tab.texts(css("dialog .alert")) == ["That fits neither plate. The larger one has 450 cm²."]
}
