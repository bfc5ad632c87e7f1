import test_tabs { css }
import ./rules/fixtures { at }
import ./views/bare_shop { blocks_on_castor }
import ./views/small_shop { open_shop }

expect moment(at(0, 6, minute: 5)) == "Mon 11 Jan, 06:05"
expect moment(at(21, 0)) == "Mon 1 Feb, 00:00"
expect moment(at(30 * days_in_400_years, 0)) == "Mon 11 Jan, 00:00"
expect [length(59), length(120), length(1501)] == ["59 min", "2 h", "25 h 1 min"]
expect [hours(89), hours(90)] == ["1 h", "2 h"]
expect [dollars(1234.50), dollars_and_cents(1234.05)] == ["$1,235", "$1,234.05"]

// What the order book and the tray say of an order with this due date.
fn due_dates_shown(typed: Str) -> List<Text> {
  tab = open_shop(blocks_on_castor(2, 1))
  for button in ["Take out one Block", "Orders", "Edit Block"] { tab.click(button) }
  tab.type("Due on", typed)
  tab.click("Save order")
  in_book = tab.texts(css("tbody tr > :nth-child(6)"))
  tab.click("Builds")
  in_book + tab.texts(css("#tray .alloy + span"))
}

test "a due date shows its year unless that's this year" with test_tabs {
  (typed, shown) = each(("2028-03-15", "Wed 15 Mar 2028"), ("2027-03-15", "Mon 15 Mar"))
  expect due_dates_shown(typed) == [shown, "due {shown}"]
}
