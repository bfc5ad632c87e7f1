import ./rules/fixtures { at }

expect moment(at(0, 6, minute: 5)) == "Mon 11 Jan, 06:05"
expect moment(at(21, 0)) == "Mon 1 Feb, 00:00"
expect moment(at(30 * days_in_400_years, 0)) == "Mon 11 Jan, 00:00"
expect [length(59), length(120), length(1501)] == ["59 min", "2 h", "25 h 1 min"]
expect [hours(89), hours(90)] == ["1 h", "2 h"]
expect [dollars(1234.50), dollars_and_cents(1234.05)] == ["$1,235", "$1,234.05"]
