import daterange { Fields, Locale, Width }
import ./helpers {
  at, dates, day, english, english_without, japanese, list_outcome, long_date, outcome,
  with_patterns,
}
import ./marked { marked_locale, needs_year }

fn in_2026(start: Str, end: Str, wanted: Fields = long_date) -> Text {
  english().range(day(start), day(end), wanted, today: day("2026-12-31"))
}

test "today's year is left out, along with the words around it" {
  today = day("2026-12-31")
  expect english().date(day("2026-01-01"), long_date, today) == "January 1"
  expect japanese().date(day("2026-01-01"), long_date, today) == "1月1日"
  expect in_2026("2026-03-03", "2026-03-05") == "March 3–5"
  expect in_2026("2026-03-03", "2026-05-05", Fields { year: :numeric, month: :long }) == "March–May"
  expect english()
      .date_time(at("2026-03-03 18:00:00"), Fields { ..long_date, hour: :numeric }, today)
    == "March 3, 6 PM"
}

test "any other year is kept, however near it is" {
  expect in_2026("2027-01-01", "2027-01-02") == "January 1–2, 2027"
  expect in_2026("2025-12-31", "2025-12-31") == "December 31, 2025"
}

test "both years are kept if only one end is in today's" {
  expect in_2026("2026-12-30", "2027-01-02") == "December 30, 2026 – January 2, 2027"
  expect in_2026("2025-12-30", "2026-01-02") == "December 30, 2025 – January 2, 2026"
}

test "the year is kept if it's all that was asked for" {
  expect in_2026("2026-03-03", "2026-03-05", Fields { year: :numeric }) == "2026"
}

test "a weekday stands for its date once today's year is left out" {
  wanted = Fields { year: :numeric, weekday: :short }
  expect in_2026("2026-02-28", "2026-03-02", wanted) == "Sat – Mon"
}

fn only_with_years() -> Locale {
  with_patterns([("yMMMd", "MMM d, y")], ranges: [("yMMMd", :day, "MMM d–d, y")])
}

test "today's year is kept if the locale can't write the rest without it" {
  (locale, today) = (only_with_years(), day("2027-01-01"))
  (start, end) = (at("2027-03-03 10:00:00"), at("2027-03-05 11:00:00"))
  expect locale.range(start.date, end.date, long_date, today) == "March 3–5, 2027"
  expect locale.date(start.date, long_date, today) == "March 3, 2027"
  expect locale.date_time_range(start, end, long_date, today) == "March 3–5, 2027"
  expect locale.date_time(start, long_date, today) == "March 3, 2027"
}

test "a call that can't be written either way is refused as it would be without today" {
  today = each(none, day("2027-01-01"))
  (start, end) = (day("2027-03-03"), day("2027-03-05"))
  wanted = Fields { ..long_date, weekday: :short }
  expect only_with_years().range(start, end, wanted, today) fails :no_pattern(:weekday)
}

test "a range leaves out today's year if it can, even where one date can't" {
  locale = with_patterns([("yMMMd", "MMM d, y")], ranges: [("MMMd", :day, "MMM d–d")])
  (start, today) = (day("2027-03-03"), day("2027-01-01"))
  expect locale.range(start, day("2027-03-05"), long_date, today) == "March 3–5"
  expect locale.range(start, day("2027-04-05"), long_date, today) == "March 3, 2027 – April 5, 2027"
}

test "a weekday doesn't stand for its date if today's year has to be kept" {
  locale = with_patterns([("yMMMEdh", "E, MMM d, y, h a")])
  wanted = Fields { year: :numeric, weekday: :short, hour: :numeric }
  (start, end) = (at("2027-03-03 10:00:00"), at("2027-03-05 11:00:00"))
  expect locale.date_time_range(start, end, wanted, day("2027-01-01"))
    == "Wed, Mar 3, 2027, 10 AM – Fri, Mar 5, 2027, 11 AM"
}

test "today's year is kept if a numeric month is all that would be left" {
  (march, today) = (day("2027-03-03"), day("2027-01-07"))
  wanted = Fields { year: :numeric, month: :numeric }
  expect english().date(march, wanted, today) == "3/2027"
  expect english().date(march, Fields { ..wanted, month: :two_digit }, today) == "03/2027"
  expect english().list(dates("03-03 05-05"), wanted, today) == "3/2027 and 5/2027"
  expect with_patterns([]).date(march, wanted, each(none, today)) fails :no_pattern(:month)

  expect english().date(march, Fields { ..wanted, month: :long }, today) == "March"
  expect english().date(march, Fields { ..wanted, day: :numeric }, today) == "3/3"
}

test "today's year is kept if the month would lose its name without it" {
  (locale, today) = (english_without("MMMd"), day("2027-01-07"))
  expect locale.date(day("2027-05-05"), long_date, today) == "May 5, 2027"
  expect locale.range(day("2027-03-30"), day("2027-04-02"), long_date, today)
    == "March 30 – April 2, 2027"

  expect locale.range(day("2027-03-03"), day("2027-03-05"), long_date, today) == "March 3–5"

  // The first run could do without the year, and the second can't.
  unframed =
    with_patterns([("yMMMd", "MMM d, y"), ("Md", "M/d")], ranges: [("MMMd", :day, "MMM d–d")])
  expect unframed.list(dates("03-03/03-05 05-05"), long_date, today)
    == "March 3, 2027 – March 5, 2027 and May 5, 2027"
}

test "today's year is kept if a numeric month would become a name without it" {
  wanted = Fields { ..long_date, month: :numeric }
  expect english_without("Md").date(day("2027-05-05"), wanted, day("2027-01-07")) == "5/5/2027"
}

test "today's year is kept if a month that the range adds would be a number without it" {
  locale = with_patterns([("yd", "d, y"), ("Md", "M/d")], [(:month, `{1} {0}`)])
  wanted = Fields { ..long_date, month: none }
  expect locale.range(day("2027-02-02"), day("2027-03-02"), wanted, day("2027-01-07"))
    == "Feb 2, 2027 – Mar 2, 2027"
}

test "today's year goes if the month is the other kind either way, by its pattern's skeleton" {
  (may, today) = (day("2027-05-05"), day("2027-01-07"))
  expect with_patterns([("yMd", "M/d/y"), ("Md", "M/d")]).date(may, long_date, today) == "5/5"
  expect with_patterns([("Md", "M/d")]).date(may, long_date, today) == "5/5"
  expect with_patterns([("yMMMd", "MMM d, y"), ("MMMd", "M/d")]).date(may, long_date, today)
    == "5/5"
}

// Each has the year. Where there's no month, a range may add one.
fn requests(month: Width) -> List<Fields> {
  [
    Fields { year: :numeric, month },
    Fields { year: :numeric, month, day: :numeric },
    Fields { year: :numeric, day: :numeric },
    Fields { year: :numeric, month, day: :numeric, hour: :numeric, minute: :numeric },
  ]
}

fn expected_with_today(without_year: Text, with_year: Text, wanted: Fields) -> Text {
  is_lone_number = wanted.month is some(:numeric | :two_digit) and wanted.day is none
  if is_lone_number or needs_year(without_year, with_year, wanted) {
    with_year
  } else {
    without_year
  }
}

test "in any locale, a range loses today's year just where its month is no worse for that" {
  wanted = each(requests(each(:numeric, :two_digit, :long)))
  start = at("2027-03-03 19:00:00")
  end = at("2027-{each("03-03 19", "03-03 21", "03-05 21", "05-05 21")}:00:00")
  for seed in 0..200 {
    locale = marked_locale(seed)
    without_year = outcome(locale, start, end, Fields { ..wanted, year: none }, none)
    with_year = outcome(locale, start, end, wanted, none)
    expect outcome(locale, start, end, wanted, day("2027-01-07"))
      == expected_with_today(without_year, with_year, wanted)
  }
}

test "in any locale, a list loses today's year just where its months are no worse for that" {
  wanted = each(requests(each(:numeric, :two_digit, :long)))
  list = dates(each("03-03 03-10", "03-03/03-05 05-05", "03-03 03-10 05-05/05-07 07-30/08-02"))
  for seed in 0..200 {
    locale = marked_locale(seed)
    without_year = list_outcome(locale, list, Fields { ..wanted, year: none }, none)
    with_year = list_outcome(locale, list, wanted, none)
    expect list_outcome(locale, list, wanted, day("2027-01-07"))
      == expected_with_today(without_year, with_year, wanted)
  }
}
