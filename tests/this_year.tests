import daterange { Fields }
import ./helpers { at, day, english, japanese }

const long_date = Fields { year: :numeric, month: :long, day: :numeric }

fn in_2026(start: Str, end: Str, wanted: Fields = long_date) -> Text {
  english().range(day(start), day(end), wanted, today: day("2026-12-31"))
}

test "today's year is left out, along with the words around it" {
  today = day("2026-12-31")
  expect english().date(day("2026-01-01"), long_date, today) == "January 1"
  expect japanese().date(day("2026-01-01"), long_date, today) == "1月1日"
  expect in_2026("2026-03-03", "2026-03-05") == "March 3–5"
  expect in_2026("2026-03-03", "2026-05-05", Fields { year: :numeric, month: :long }) == "March–May"
  expect english()
      .date_time(at("2026-03-03 18:00:00"), Fields { ..long_date, hour: :numeric }, today)
    == "March 3, 6 PM"
}

test "any other year is kept, however near it is" {
  expect in_2026("2027-01-01", "2027-01-02") == "January 1–2, 2027"
  expect in_2026("2025-12-31", "2025-12-31") == "December 31, 2025"
}

test "both years are kept if only one end is in today's" {
  expect in_2026("2026-12-30", "2027-01-02") == "December 30, 2026 – January 2, 2027"
  expect in_2026("2025-12-30", "2026-01-02") == "December 30, 2025 – January 2, 2026"
}

test "the year is kept if it's all that was asked for" {
  expect in_2026("2026-03-03", "2026-03-05", Fields { year: :numeric }) == "2026"
}

test "a weekday stands for its date once today's year is left out" {
  wanted = Fields { year: :numeric, weekday: :short }
  expect in_2026("2026-02-28", "2026-03-02", wanted) == "Sat – Mon"
}
