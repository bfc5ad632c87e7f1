import test_tabs { css }
import ./readings { style_of }
import ./small_shop { open_small_shop }

with test_tabs

test "every copy is drawn, at its own size, with the tallest at the back" {
  tab = open_small_shop()
  expect tab.name_of(css(".plate")) == "The plate, with 6 copies"

  // A tile is drawn as wide as its two sides together. With its rim, the plate is 12 cm square.
  centimeter = tab.bounding_box(css(".slab")).width / (24.0 * across)

  // The back row is of two valves and two pins, each on a tile that's 2.5 cm by 4.
  tile = tab.bounding_boxes(css(".footprint"))[0]
  expect (tile.width / across / centimeter).round_to(1) == 2.5 + 4.0
  heights = tab.bounding_boxes(css(".piece")).map(box => box.height / centimeter)
  expect heights[..4].map(height => (height - heights[3]).round_to(0)) == [2.0, 2.0, 0.0, 0.0]
}

test "a part has the same color on the plate as in the shares" {
  tab = open_small_shop()
  for (piece, order) in [(".footprint + .piece", 1), (".piece:last-of-type", 2)] {
    expect style_of(tab, piece) == style_of(tab, "#placed-{order} > i")
  }

  expect style_of(tab, "#placed-1 > i") != style_of(tab, "#placed-2 > i")
}

test "a crowded plate is drawn as boxes, still to scale" {
  tab = open_small_shop()
  tab.click("Orders")
  tab.click("Edit Hook")
  for (field, entry) in [
    ("Copies ordered", "150"), ("Footprint (cm²)", "1"), ("Metal (cm³)", "1"),
  ] {
    tab.type(field, entry)
  }

  tab.click("Save order")
  tab.click("Builds")
  tab.press_in("Place Hook", "enter")
  tab.press("enter")
  expect tab.count(css(".piece")) == 150

  // The first box's top is 3 cm above the far corner. Two's plate is 14.14 cm square, and 16.14
  // with its rim, so its right corner is 13.98 across.
  box_top = tab.attribute(css(".footprint + .piece polygon:last-of-type"), "points") else ""
  plate_top = tab.attribute(css(".slab polygon:last-of-type"), "points") else ""
  expect box_top.starts_with("0.00,-3.00 ") and plate_top.starts_with("0.00,-0.90 13.98,")
}
