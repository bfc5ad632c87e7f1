import json
import test_tabs { BrowserTab, css, open_blank_tab, open_tab, wait }
import ./rules/fixtures { at }
import ./rules/plan { Plan }
import ./views/actions { grab, point_at_day }
import ./views/bare_shop { add_blocks, add_report, bare_shop, blocks_on_castor, castor, pollux }
import ./views/small_shop { open_shop, open_small_shop, queue_of_heights, today }

with test_tabs

const lugs = "#waiting-9"
const impellers = "#waiting-11"

test "a drag shows what would happen, and the drop does just that" {
  tab = open_tab("/")
  grab(tab, impellers)
  point_at_day(tab, 0, 4)

  // The impellers are shorter than the manifolds, so they only add 520 cm³ at 12 cm³ an hour.
  expect tab.texts(css(".drag-card strong")) == ["4 copies into build 3 on Castor"]
  expect tab.texts(css(".remark"))
    == ["+43 h 20 min of printing, +$2,600", "Ends Mon 8 Mar, 02:50, then waits 4 h 10 min"]
  expect tab.texts(css(".difference")) == ["−4", "−41 h", "−44 h", "+$2,600"]
  expect tab.is_disabled("Undo")
  expect tab.has_text(css(".figure-waiting .note"), "in 4 orders")
  previewed = tab.texts(css(".amount"))

  tab.pointer_up()
  expect tab.texts(css(".amount")) == previewed
  expect tab.texts(css(".idle"))[0] == "Never idle" and tab.count(css(".idle.mostly")) == 3
  expect tab.count(css(impellers)) == 0 and tab.count(css(".drag-card")) == 0
}

test "a build of another alloy turns parts away, and says why" {
  tab = open_tab("/")
  grab(tab, lugs)
  point_at_day(tab, 0, 4)
  reason = "A build holds one alloy, and this one holds Steel."
  expect tab.texts(css(".drag-card")) == [reason]
  tab.pointer_up()
  expect tab.has_text(css(".toast"), reason) and tab.is_disabled("Undo")
}

test "a drop on a free day starts a build" {
  tab = open_tab("/")
  grab(tab, lugs)
  point_at_day(tab, 1, 11)
  expect tab.texts(css(".tone-bad")) == ["Makes Bike lug late"]
  point_at_day(tab, 1, 1)
  tab.pointer_up()
  expect tab.is_visible("Build 6 on Pollux") and tab.is_visible("Tue 2 Mar, 06:00")
}

test "a drag that's given up changes nothing" {
  tab = open_tab("/")
  before = tab.texts(css(".amount"))
  grab(tab, impellers)
  point_at_day(tab, 0, 4)
  if each(true, false) { tab.press("escape") } else { tab.point_at(css("h1"), 5.0, 5.0) }
  tab.pointer_up()
  expect tab.texts(css(".amount")) == before and tab.is_disabled("Undo")
}

test "dragging the late build to an earlier day saves its order" {
  tab = open_tab("/")
  grab(tab, "#build-2 .block")
  point_at_day(tab, 1, 1)
  expect tab.is_visible("No longer late: Thruster")
  expect tab.texts(css(".figure-late .note")) == ["−1"]
  expect tab.count(css(".figure-late .better")) == 1
  tab.pointer_up()
  expect tab.is_visible("Tue 2 Mar, 06:00") and tab.texts(css(".figure-late .amount")) == ["0"]
}

test "dragging late parts to the tray isn't good news" {
  tab = open_tab("/")
  grab(tab, "#placed-2")
  tab.point_at(css("#tray"), 50.0, 20.0)
  expect tab.texts(css(".drag-card strong")) == ["4 copies back to waiting"]
  expect tab.texts(css(".remark")) == ["Still to place: Thruster"]
  expect tab.count(css(".tone-good")) == 0 and tab.count(css(".figure-late .better")) == 0
  tab.pointer_up()
  tab.click("Orders")
  expect tab.texts(css("tbody tr:first-child :is(.name, .badge)")) == ["Thruster", "Waiting"]
}

test "parts can be dragged from a build to another, and back to the tray" {
  tab = open_tab("/")
  tab.click("Build 3")
  grab(tab, ".shares .part")
  point_at_day(tab, 1, 7)
  tab.pointer_up()
  expect tab.count(css("#build-3")) == 0
  expect tab.texts(css(".shares .part")) == ["Manifold", "Mold insert"]

  grab(tab, "#placed-4")
  tab.point_at(css("#tray"), 50.0, 20.0)
  tab.pointer_up()
  expect tab.is_visible("Manifold × 2")
}

test "a finger can carry a build to the other printer" {
  tab = open_blank_tab()
  tab.add_touch_screen()
  tab.visit("/")
  tab.finger_down(css("#build-1 .block"), 5.0, 20.0)
  wait(1s)
  for x in [200.0, 170.0, 140.0, 120.0] { tab.finger_move(css("#lane-1"), x, 30.0) }
  tab.finger_up()
  expect tab.is_visible("Build 1 on Pollux") and tab.is_enabled("Undo")
}

test "a build that's held by its far end can be dropped on today" {
  tab = open_tab("/")
  tab.point_at(css("#build-2 .block"), 110.0, 30.0)
  tab.pointer_down()
  point_at_day(tab, 1, 0)
  tab.pointer_up()
  expect tab.is_visible("Mon 1 Mar, 10:00")
}

test "a drop is refused if another tab has placed those parts meanwhile" {
  other = open_tab("/", browser: "other")
  other.click("Place all")
  wait(1s)
  tab = open_tab("/")
  grab(tab, lugs)
  point_at_day(tab, 0, 1)
  tab.store(:local, "plan", other.stored(:local, "plan"))
  tab.pointer_up()
  expect tab.has_text(css(".toast"), "That's no longer in the plan.")
  expect tab.stored(:local, "plan") == other.stored(:local, "plan")
}

test "dragging a build to the slower printer previews more time and less cost" {
  tab = open_small_shop()
  grab(tab, "#build-3 .block")
  point_at_day(tab, 0, 8)

  // One laser takes ten hours longer, so the build ends while Lee is in. 32 hours cost $1,920.
  expect tab.texts(css(".drag-card strong")) == ["Build 3 on One"]
  expect tab.texts(css(".remark")) == [
    "Loaded Tue 9 Mar, 08:00",
    "+10 h of printing, −$720",
    "Ends Wed 10 Mar, 15:00, with someone there",
  ]
  expect tab.texts(css(".difference.better")) == ["−6 h", "−$720"]
}

test "a drag says how many copies fit, and the rest stay where they were" {
  tab = open_small_shop()
  grab(tab, "#waiting-2")
  point_at_day(tab, 0, 4)
  expect tab.name_of(css(".unsuited .block")) == "Build 3"
  tab.pointer_up()

  // That leaves 10 cm², and a clip takes 4.
  grab(tab, "#waiting-4")
  point_at_day(tab, 0, 4)
  expect tab.texts(css(".drag-card strong")) == ["2 copies into build 1 on One"]
  tab.pointer_up()
  expect tab.is_visible("Clip × 4")

  grab(tab, "#waiting-4")
  point_at_day(tab, 0, 4)
  expect tab.texts(css(".drag-card")) == ["Not even one copy fits in the 2 cm² that's free."]
  tab.press("escape")
  tab.pointer_up()

  grab(tab, "#placed-2")
  tab.point_at(css("#tray"), 50.0, 20.0)
  expect tab.texts(css(".drag-card strong")) == ["7 copies back to waiting"]
}

test "a build that has been loaded turns dragged parts away" {
  tab = open_small_shop()
  grab(tab, "#waiting-4")
  point_at_day(tab, 0, 0)
  tab.pointer_up()
  wait(62m)
  grab(tab, "#waiting-2")
  point_at_day(tab, 0, 0)
  tab.pointer_up()
  expect tab.has_text(css(".toast"), "Build 4 has already been loaded.")
    and tab.is_visible("Pin × 3")
}

test "dragging a build to the faster printer previews less time and more cost" {
  tab = open_small_shop()
  grab(tab, "#build-1 .block")
  point_at_day(tab, 1, 3)
  expect tab.is_visible("−4 h of printing, +$240")
}

test "a build that's held by its second day lands with that day under the pointer" {
  tab = open_tab("/")
  point_at_day(tab, 1, 4)
  tab.pointer_down()
  point_at_day(tab, 1, 2)
  expect tab.is_visible("Loaded Tue 2 Mar, 06:00")
}

test "parts that are dropped on a build's wait go into that build" {
  tab = open_small_shop()
  grab(tab, "#waiting-2")
  point_at_day(tab, 0, 6)
  expect tab.texts(css(".drag-card strong")) == ["3 copies into build 1 on One"]
}

test "a preview keeps the hour's notice too" {
  tab = open_small_shop()
  grab(tab, "#waiting-4")
  point_at_day(tab, 0, 0)
  expect tab.is_visible("Loaded Mon 1 Mar, 10:00")
}

test "parts that are dropped on the second of two short builds go into the second" {
  tab = open_shop(queue_of_heights([2, 2]))
  grab(tab, "#waiting-1")
  tab.point_at(css("#build-2 .block"), 5.0, 20.0)
  expect tab.texts(css(".drag-card strong")) == ["1 copy into build 2 on One"]
}

test "parts go into the build that they're over, however short it and its neighbors are" {
  tab = open_shop(queue_of_heights([1, 1, 200, 10, 30, 1, 400]))
  tab.click(each("1 week", "2 weeks"))
  wait(1s)
  lane = tab.bounding_box(css("#lane-0"))
  edges = List.filled_by(7, at => {
    ["run", "unload"].map(stretch => tab.bounding_box(css("#build-{at + 1} .{stretch}")).x)
  })

  grab(tab, "#waiting-1")
  for at, pair in edges {
    for x in pair {
      tab.point_at(css("#lane-0"), x + 1.5 - lane.x, 30.0)
      expect tab.texts(css(".drag-card strong")) == ["1 copy into build {at + 1} on One"]
    }
  }
}

// Ana loaded build 1 on Friday, and it finishes tonight, a day before it's due. Build 2 is late,
// so it's the one that the page opens.
fn printing_since_friday() -> Plan {
  var plan = bare_shop()
  add_blocks(edit plan, "A", 10, castor, -3, due_in: 1)
  add_blocks(edit plan, "B", 2, pollux, 2, due_in: 1)
  plan
}

fn open_with_touch(plan: Plan, width: Int = 1280) -> BrowserTab {
  tab = open_blank_tab()
  tab.add_touch_screen()
  tab.resize(width, 800)
  tab.store(:local, "plan", json.encode(plan))
  tab.visit("/")
  tab
}

type Gesture = rest | slip | there_and_back

test "a slow tap or a slipped click only opens a build that's printing" {
  tab = open_with_touch(printing_since_friday())
  (block, lane) = (css("#build-1 .block"), css("#lane-0"))
  expect tab.is_visible("Build 2 on Pollux")
  gesture = each(Gesture.rest, Gesture.slip, Gesture.there_and_back)
  if gesture == :rest {
    tab.finger_down(block, 30.0, 20.0)
    wait(400ms)
    tab.finger_up()
  } else {
    tab.point_at(lane, 30.0, 25.0)
    tab.pointer_down()
    if gesture == :there_and_back { point_at_day(tab, pollux, 7) }
    tab.point_at(lane, 30.0, if gesture == :slip { 31.0 } else { 25.0 })
    tab.pointer_up()
  }

  expect tab.is_visible("Build 1 on Castor") and tab.is_visible("Mon 1 Mar, 21:20")
  expect tab.texts(css(".figure-late .note")) == ["B"] and tab.is_disabled("Undo")

  tab.point_at(lane, 30.0, 25.0)
  tab.pointer_down()
  tab.point_at(css("#lane-1"), 30.0, 25.0)
  tab.pointer_up()
  expect tab.is_visible("Build 1 on Pollux") and tab.is_enabled("Undo")
}

// Build 1 is printing, build 2 is to come, build 3 is reported and build 4 is queued behind
// build 1.
fn builds_of_each_kind() -> Plan {
  var plan = printing_since_friday()
  add_blocks(edit plan, "C", 3, pollux, 0)
  plan.move_build(3, pollux, 2)
  add_blocks(edit plan, "D", 4, castor, 0)
  add_report(edit plan, 3, at(today + 1, 12))
  plan
}

test "any build that's let go within 10 pixels of its spot is opened, and nothing changes" {
  set_time_limit(120s)
  tab = open_with_touch(builds_of_each_kind())
  saved = tab.stored(:local, "plan")
  is_carried_off = each(false, true)
  for (right, down) in [(10.0, 0.0), (-10.0, 0.0), (0.0, 10.0), (-7.0, -7.0)] {
    for build in 1..=4 {
      printer = if build is 1 | 4 { castor } else { pollux }
      lane = css("#lane-{printer}")
      x = tab.bounding_box(css("#build-{build} .block")).x - tab.bounding_box(lane).x + 20.0
      tab.point_at(lane, x, 25.0)
      tab.pointer_down()
      if is_carried_off { point_at_day(tab, 1 - printer, 9) }
      tab.point_at(lane, x + right, 25.0 + down)
      expect tab.count(css(".remark, .tone-bad")) == 0
      tab.pointer_up()
      expect tab.attribute("Build {build}", "aria-pressed") == "true"
      expect tab.stored(:local, "plan") == saved and tab.count(css(".toast")) == 0
    }
  }
}

test "a build that's let go just beyond 10 pixels is dropped there" {
  tab = open_with_touch(printing_since_friday())
  (right, down) = each((11.0, 0.0), (0.0, 11.0), (8.0, 8.0))
  tab.point_at(css("#lane-0"), 30.0, 25.0)
  tab.pointer_down()
  tab.point_at(css("#lane-0"), 30.0 + right, 25.0 + down)
  tab.pointer_up()
  expect tab.is_visible("Mon 1 Mar, 10:00") and tab.is_enabled("Undo")
}

test "on a phone, a build's spot scrolls with the calendar, but a slip doesn't scroll it" {
  tab = open_with_touch(blocks_on_castor(10, 2), width: 390)
  days = css("#days")
  near_edge = tab.bounding_box(days).width - 20.0
  tab.finger_down(days, near_edge, 55.0)
  wait(400ms)

  // The finger comes back to the same place on the screen, whether or not that has scrolled.
  reach = each(9.0, 18.0)
  tab.finger_move(days, near_edge + reach, 55.0)
  for _ in 0..20 { wait(50ms) }
  tab.finger_move(days, near_edge, 55.0)
  tab.finger_up()
  expect tab.is_enabled("Undo") == (reach > 10.0)
  expect tab.is_visible("Wed 3 Mar, 06:00") == (reach <= 10.0)
}
