import test_tabs { css }
import ./rules/fixtures { at, monday }
import ./views/bare_shop { blocks_on_castor }
import ./views/small_shop { open_shop }

expect moment(at(0, 6, minute: 5), monday) == "Mon 11 Jan, 06:05"
expect moment(at(21, 0), monday) == "Mon 1 Feb, 00:00"
expect moment(at(30 * days_in_400_years, 0), monday) == "Mon 11 Jan 14027, 00:00"
expect date(monday - 5 * days_in_400_years, monday) == "Mon 11 Jan 0027"
expect [length(59), length(120), length(1501)] == ["59 min", "2 h", "25 h 1 min"]
expect [hours(89), hours(90)] == ["1 h", "2 h"]
expect [dollars(1234.50), dollars_and_cents(1234.05)] == ["$1,235", "$1,234.05"]

// What the order book and the tray say of an order with this due date.
fn due_dates_shown(typed: Str) -> List<Text> {
  tab = open_shop(blocks_on_castor(2, 1))
  for button in ["Take out one A", "Orders", "Edit A"] { tab.click(button) }
  tab.type("Due on", typed)
  tab.click("Save order")
  in_book = tab.texts(css("tbody tr > :nth-child(6)"))
  tab.click("Builds")
  in_book + tab.texts(css("#tray .alloy + span"))
}

test "a due date shows its year unless that's this year" with test_tabs {
  (typed, shown) = each(("2028-03-15", "Wed 15 Mar 2028"), ("2027-03-15", "Mon 15 Mar"))
  expect due_dates_shown(typed) == [shown, "due {shown}"]
}

test "a year is shown in full however far off it is, even if its calendar is this year's"
    with test_tabs {
  (year, day) = each(("1227", "Mon"), ("1969", "Sat"), ("2427", "Mon"), ("9999", "Mon"))
  expect due_dates_shown("{year}-03-15") == ["{day} 15 Mar {year}", "due {day} 15 Mar {year}"]
}

test "every time of a build shows its year unless that's this year" with test_tabs {
  // Ana loads it on the last day of 2026, or on that of 2027.
  (day, load, finish, unload) = each(
    (-60, "Thu 31 Dec 2026, 06:00", "Fri 1 Jan, 02:40", "Fri 1 Jan, 06:00"),
    (305, "Fri 31 Dec, 06:00", "Sat 1 Jan 2028, 02:40", "Mon 3 Jan 2028, 06:00"),
  )

  tab = open_shop(blocks_on_castor(2, day))
  expect tab.texts(css(".timeline p")).filter(text => text.has(':')) == [load, finish, unload]
  tab.click("Orders")
  expect tab.is_visible(unload.replace("06:00", "07:00"))
}

test "a preview and the calendar's heading show another year" with test_tabs {
  tab = open_shop(blocks_on_castor(3, 305))
  for button in ["Take out one A", "Place A"] { tab.click(button) }
  expect tab.is_visible("Ends Mon 3 Jan 2028, 19:20, then waits 10 h 40 min")
  tab.click(css(".remark", text: "Loaded Mon 3 Jan 2028, 07:00"))
  expect tab.is_visible("Mon 3 Jan 2028 to Sun 16 Jan 2028")
  tab.click("Previous week")
  expect tab.is_visible("Mon 27 Dec to Sun 9 Jan 2028")
}
