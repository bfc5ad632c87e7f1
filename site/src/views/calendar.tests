import test_tabs { css }
import ./readings { style_of }
import ./small_shop { open_small_shop }

with test_tabs

test "each row is named for its printer or its person" {
  tab = open_small_shop()
  expect tab.texts(css(".row-names > div"))
    == ["One 1 laser 100 cm²", "Two 2 lasers 200 cm²", "Kim", "Lee", "Max"]
  expect tab.name_of(css("#lane-1")) == "Two"
}

test "the dates mark the weekends, the due days and the ones that are missed" {
  tab = open_small_shop()
  expect tab.texts(css(".date.weekend")) == ["Sat 6", "Sun 7", "Sat 13", "Sun 14"]
  expect tab.texts(css(".date:has(.due)")) == ["Mon 1", "Wed 3", "Wed 10", "Thu 11"]
  expect tab.texts(css(".date:has(.due.late)")) == ["Wed 3"]
}

test "the past is shaded up to now, and a day off isn't drawn as staffed" {
  tab = open_small_shop()

  // That's 9 of the fortnight's 336 hours.
  expect style_of(tab, ".past").contains("left: 0%; width: 2.679%")
  expect tab.count(css(".lanes .staffed")) == 9 + 10 + 8
}

test "the button for the days shown is the one that's pressed" {
  tab = open_small_shop()
  expect tab.texts(css(".segmented [aria-pressed=true]")) == ["2 weeks"]
  tab.click("1 week")
  expect tab.texts(css(".segmented [aria-pressed=true]")) == ["1 week"]
}
