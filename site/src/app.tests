// A page test begins at 09:00 on Monday 1 March 2027, with the example plan.
import test_tabs { css, open_blank_tab, open_tab, wait }

with test_tabs

test "each printer's builds show their length, their cost and their wait" {
  tab = open_tab("/")

  // Build 1 has 1,000 layers of 9 s, and 550 cm³ at 24 cm³ an hour. With two hours of handling,
  // that's 27 h 25 min at $60.
  expect tab.texts(css("#build-1 .detail")) == ["Aluminum", "25 h · $1,645"]
  expect tab.texts(css("#lane-0 strong")) == ["Build 1", "Build 3", "Build 4"]
  expect tab.texts(css("#lane-1 strong")) == ["Build 2", "Build 5"]
  expect tab.count(css("#build-1 .wait")) == 0
  expect tab.texts(css("#build-2 .wait")) == ["Blocked 58 h"]
  expect tab.texts(css(".idle")) == ["Idle 41 h", "Idle 48 h", "Idle 48 h", "Idle 48 h"]
}

test "a block is drawn from its loading to its finish" {
  tab = open_tab("/")
  tab.click("1 week")

  // Build 3 begins 102 hours into the week's 168, and lasts for 25.5.
  style = tab.attribute(css("#build-3 .run"), "style") else ""
  expect style.contains("left: 60.714%") and style.contains("width: 15.179%")
  expect tab.count(css(".lanes .staffed")) == 5 + 5 + 4

  tab.click("Next week")
  expect tab.is_visible("Mon 8 Mar to Sun 14 Mar")
  expect tab.texts(css(".block strong")) == ["Build 4", "Build 5"]
  tab.click("Today")
  expect tab.is_visible("Mon 1 Mar to Sun 7 Mar")
}

test "shifts and full plates are drawn to scale" {
  tab = open_tab("/")
  tab.click("1 week")

  // Ana works from 06:00 to 14:00, and build 2 has 499 of Pollux's 729 cm².
  drawn = [
    (".lanes .staffed:first-child", "left: 3.571%; width: 4.762%"),
    ("[aria-label='Ana works on Mon 1 Mar'] span", "left: 25%; width: 33.33"),
    ("#build-2 .fill", "width: 68%"),
  ]

  for (selector, style) in drawn {
    expect (tab.attribute(css(selector), "style") else "").contains(style)
  }
}

test "a late order flags its due day and its build" {
  tab = open_tab("/")
  expect tab.name_of(css(".due.late")) == "Due: Heat sink, Thruster"
  expect tab.count(css(".block .late")) == 1 and tab.count(css("#build-2 .late")) == 1
}

test "today is the workshop's own, and the builds stay put when it ends" {
  tab = open_blank_tab()
  tab.set_time_zone("Pacific/Honolulu")
  tab.visit("/")
  expect tab.texts(css(".date.today")) == ["Sun 28"]
  wait(61m)
  expect tab.texts(css(".date.today")) == ["Mon 1"]
  expect tab.texts(css("#lane-0 .detail"))[0] == "Titanium"
}

test "nothing that a person presses breaks the page" {
  set_time_limit(120s)
  open_tab("/").run_random_steps(150)
}

test "every screen fits a phone" {
  tab = open_tab("/")
  tab.resize(375, 740)
  for name in ["Orders", "Workshop", "Builds"] {
    tab.click(name)
    expect not tab.overflows_horizontally(css("html"))
  }
}
