import test_tabs { css }
import ./small_shop { open_small_shop }

with test_tabs

test "every copy is drawn, at its own size, with the tallest at the back" {
  tab = open_small_shop()
  expect tab.name_of(css(".plate")) == "The plate, with 6 copies"

  // A tile is drawn as wide as its two sides together. With its rim, the plate is 12 cm square.
  centimeter = tab.bounding_box(css(".slab")).width / (24.0 * across)

  // The back row is of two valves and two pins, each on a tile that's 2.5 cm by 4.
  tile = tab.bounding_boxes(css(".footprint"))[0]
  expect (tile.width / across / centimeter).round_to(1) == 2.5 + 4.0
  heights = tab.bounding_boxes(css(".piece")).map(box => box.height / centimeter)
  expect heights[..4].map(height => (height - heights[3]).round_to(0)) == [2.0, 2.0, 0.0, 0.0]
}
