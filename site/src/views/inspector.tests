import test_tabs { css, open_tab, wait }
import ../rules/fixtures { at }
import ./bare_shop { add_report, delivered_pairs }
import ./small_shop { open_shop, open_small_shop, queue_of_heights, today }

with test_tabs

test "the build that's shown has its timeline, its plate and each part's share" {
  tab = open_tab("/")
  expect tab.is_visible("Build 2 on Pollux")
  expect tab.texts(css(".timeline strong"))
    == ["Ana loads it", "It prints for 36 h 50 min", "It finishes", "Ana unloads it"]
  expect tab.texts(css(".timeline p")) == [
    "Thu 4 Mar, 06:00",
    "8 h 20 min for 3,750 layers, to 150 mm",
    "28 h 30 min to melt 570 cm³",
    "Fri 5 Mar, 19:50",
    "It blocks the printer for 58 h 10 min",
    "Mon 8 Mar, 06:00",
  ]
  expect tab.texts(css("figcaption")) == ["68% full · 499 of 729 cm²"]
  expect tab.count(css(".piece")) == 4 + 3

  // The wheels take 10.5 hours to melt, and have 243/499 of the two hours of handling and of the
  // first 2.5 hours of layers. At $90 an hour, that's $1,142.22.
  expect tab.texts(css(".total strong")) == ["$3,495.00"]
  expect tab.texts(css(".shares td strong")) == ["$2,352.78", "$1,142.22"]
  expect tab.is_visible("$588.20") and tab.is_visible("$380.74")

  // In two builds, that handling and those layers would be done twice, which is 4.5 hours more.
  expect tab.is_visible("Sharing this plate saves $405 over separate builds.")
}

test "taking out two wheels gets the thrusters unloaded on Friday" {
  tab = open_tab("/")
  expect tab.is_disabled("Add one Turbine wheel")
  tab.click("Take out one Turbine wheel")

  // It now ends at 16:20, and Ben can't unload it before he leaves at 17:00.
  expect tab.texts(css(".figure-late .amount")) == ["1"]
  tab.click("Take out one Turbine wheel")
  expect tab.texts(css(".amount"))[..2] == ["0", "26"]
  expect tab.is_visible("Someone is there for it")
  tab.click("Add one Turbine wheel")
  expect tab.texts(css(".amount"))[..2] == ["1", "25"]
}

test "the timeline names whoever is in when the build ends" {
  tab = open_tab("/")
  tab.click("Build 4")
  expect tab.is_visible("Ana loads it") and tab.is_visible("Ben unloads it")
}

test "a build is still shown when one of its parts leaves" {
  tab = open_tab("/")
  for _ in 0..3 { tab.click("Take out one Turbine wheel") }
  expect tab.is_visible("Build 2 on Pollux") and tab.count(css(".piece")) == 4
}

test "a build can be moved by a form, but not into the past" {
  tab = open_tab("/")
  tab.click("Build 3")
  tab.click("Move")
  tab.type("Load on or after", "2027-02-28")
  tab.click("Move build")
  expect tab.is_visible("That day has passed.")

  tab.type("Printer", "Pollux")
  tab.type("Load on or after", "2027-03-02")
  tab.click("Move build")
  expect tab.is_visible("Build 3 on Pollux") and tab.is_visible("Tue 2 Mar, 06:00")
  expect tab.is_visible("It prints for 14 h")
}

test "removing every build leaves all 62 copies waiting" {
  tab = open_tab("/")
  for _ in 0..5 { tab.click("Remove") }
  expect tab.texts(css(".amount")) == ["0", "62", "192 h", "0 h", "$0"]
  expect tab.has_text(css(".inspector"), "There are no builds yet.")
}

test "no column of the shares is cut off" {
  tab = open_tab("/")
  tab.resize(each(360, 390, 900, 1280), 800)
  (panel, last) =
    (tab.bounding_box(css(".inspector")), tab.bounding_box(css(".shares th:last-child")))
  expect last.x + last.width <= panel.x + panel.width
}

test "a build takes no more parts once its loading time has passed" {
  tab = open_tab("/")
  tab.click("Take out one Thruster")
  tab.click("Move")
  tab.type("Load on or after", "2027-03-01")
  tab.click("Move build")
  expect tab.is_enabled("Add one Thruster")
  wait(62m)
  expect tab.is_visible("Already loaded") and tab.is_disabled("Add one Thruster")
}

test "a build's alloy, plate and Move form are its own" {
  tab = open_small_shop()
  expect tab.texts(css("figcaption")) == ["60% full · 60 of 100 cm²"]
  tab.press_in("Build 3", "enter")
  expect tab.texts(css(".inspector .alloy")) == ["Titanium Ti-6Al-4V"]
  expect tab.texts(css("figcaption")) == ["30% full · 60 of 200 cm²"]
  expect not tab.is_visible("Already loaded")
  tab.click("Move")
  expect (tab.value("Printer"), tab.value("Load on or after")) == ("1", "2027-03-09")
}

test "a build that moves up isn't already loaded two minutes later" {
  tab = open_tab("/")
  for build in ["Build 3", "Build 1"] {
    tab.press_in(build, "enter")
    tab.click("Move")
    tab.type("Load on or after", "2027-03-01")
    tab.click("Move build")
  }

  tab.click("Remove")
  tab.press_in("Build 3", "enter")
  wait(2m)
  expect tab.is_visible("Mon 1 Mar, 10:00") and not tab.is_visible("Already loaded")
}

test "the timeline names whoever is in to load, and marks only a wait as blocked" {
  tab = open_small_shop()
  expect tab.texts(css(".timeline .blocked .verdict")) == ["It blocks the printer for 61 h"]

  // The hook is due today. It can be loaded at 12:00, which is when Kim leaves.
  wait(90m)
  tab.press_in("Place Hook", "enter")
  tab.press("enter")
  expect tab.is_visible("Lee loads it") and tab.is_visible("Mon 1 Mar, 12:00")
  expect tab.is_visible("9 min to melt 6.5 cm³")
  expect tab.count(css(".timeline .blocked")) == 0
}

test "a double click on Remove removes one build" {
  tab = open_small_shop()
  tab.double_click("Remove")
  expect tab.count(css(".block")) == 2
}

test "moving a build to the day that it's on doesn't put off the day before's" {
  tab = open_shop(queue_of_heights([90, 400, 20]))
  tab.press_in("Build 3", "enter")
  expect tab.is_visible("Wed 3 Mar, 12:32")
  tab.click("Move")
  tab.click("Move build")
  tab.press_in("Build 2", "enter")
  expect tab.is_visible("Tue 2 Mar, 14:31")
}

test "a reported build shows its real time, its estimate and its scrap, and no saving" {
  var plan = delivered_pairs()
  expect open_shop(plan).count(css(".saving")) == 1
  add_report(edit plan, 1, at(today - 5, 11), scrap: 2)
  tab = open_shop(plan)
  expect tab.texts(css(".inspector header .badge")) == ["Reported"]
  expect tab.is_visible("It prints for 52 h") and tab.is_visible("The estimate was 25 h")
  expect tab.name_of(css(".plate")) == "The plate, with 4 copies, 2 scrapped"
  expect tab.count(css(".piece.scrap")) == 2
  expect tab.texts(css("figcaption")) == ["34% full · 200 of 576 cm²"]
  expect tab.texts(css(".shares tbody tr"))
    == ["A 2 scrapped 2 $750.00 $1,500.00", "B Late 2 $870.00 $1,740.00"]
  expect tab.count(css(".saving")) == 0
  for button in ["Move", "Remove", "Take out one B", "Add one A"] { expect tab.is_disabled(button) }
}
