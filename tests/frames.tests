// Checks how frames group the runs of a list.

import daterange { Definition, Fields, Locale }
import ../demo/locales
import ./helpers {
  dates, day, english, english_without, german, japanese, list_outcome, long_date, with_frames,
}
import ./marked { has_other_kind, marked_locale }

test "runs in one month share a frame by day" {
  list = dates("03-12 03-04/03-05 03-10 03-03 03-10")
  expect english().list(list, long_date) == "March 3–5, 10, and 12, 2027"
  expect english().list(list, long_date, day("2027-01-07")) == "March 3–5, 10, and 12"
  expect german().list(list, long_date) == "3.–5., 10. und 12. März 2027"
  expect japanese().list(list, long_date) == "2027年3月3日～5日、10日、12日"
}

test "runs in one year share a frame by month, with frames by day inside it" {
  list = dates("03-03 03-10 04-07 04-14 05-05")
  expect english().list(list, long_date) == "March 3 and 10, April 7 and 14, and May 5, 2027"
  expect german().list(list, long_date) == "3. und 10. März, 7. und 14. April und 5. Mai 2027"
  expect japanese().list(list, long_date) == "2027年3月3日、10日、4月7日、14日、5月5日"
}

test "a frame by day is one item of the list around it" {
  list = dates("01-03 01-10 12-03")
  expect english().list(list, long_date) == "January 3 and 10 and December 3, 2027"
  expect german().list(list, long_date) == "3. und 10. Januar und 3. Dezember 2027"
}

test "a day in a frame is a plain number unless the locale has a pattern for it" {
  list = dates("03-03/03-05 03-10")
  expect german().list(list, long_date) == "3.–5. und 10. März 2027"

  whole = locales.german()
  patterns = whole.patterns.filter(entry => entry.0 != "d")
  expect Locale.new(Definition { ..whole, patterns }).list(list, long_date)
    == "3.–5. und 10 März 2027"
}

test "a run across two months is in no frame by day" {
  expect english().list(dates("03-03 03-10 03-30/04-02 04-07"), long_date)
    == "March 3 and 10, March 30 – April 2, and April 7, 2027"

  expect english().list(dates("03-30/04-02 04-29/05-02"), long_date)
    == "March 30 – April 2 and April 29 – May 2, 2027"
}

test "each year is stated for its own runs" {
  wanted = each(long_date, Fields { ..long_date, year: none })
  today = each(none, day("2027-01-07"))
  expect english().list(dates("12-21 12-28 2028-01-04"), wanted, today)
    == "December 21 and 28, 2027 and January 4, 2028"

  expect english().list(dates("03-03 2028-03-10"), wanted, today)
    == "March 3, 2027 and March 10, 2028"

  expect english().list(dates("12-21 12-28/2028-12-29 2028-12-31/2029-01-02"), wanted, today)
    == "December 21, 2027, December 28, 2027 – December 29, 2028, and "
      + "December 31, 2028 – January 2, 2029"
}

test "a list of months shares its year" {
  wanted = Fields { year: :numeric, month: :long }
  expect english().list(dates("03-03 03-20 04-28 09-01"), wanted)
    == "March–April and September 2027"

  narrow = Fields { ..wanted, month: :narrow }
  expect english().list(dates("01-05 03-05 09-05"), narrow) == "J, M, and S 2027"
  expect english().list(dates("01-05 03-05 09-05 05-05"), narrow) == "Jan, Mar, May, and Sep 2027"
}

test "without a frame by day, one month's runs use a frame by month" {
  list = dates("03-03 03-10")
  expect english().list(list, Fields { ..long_date, weekday: :short })
    == "Wed, March 3 and Wed, March 10, 2027"

  nested = with_frames([("yMMMd", :month, `<{0}> y`), ("MMMd", :day, `MMM [{0}]`)])
  expect nested.list(list, long_date) == "<March [3 and 10]> 2027"
}

test "without a frame by month, each month's frame has the year" {
  locale = with_frames([("yMMMd", :day, `MMM {0}, y`)])
  expect locale.list(dates("03-03 03-10 04-07 05-05 05-12"), long_date)
    == "March 3 and 10, 2027, April 7, 2027, and May 5 and 12, 2027"
}

test "a frame fails if the locale can't write its contents" {
  locale = Locale.new(Definition {
    ..locales.english(),
    patterns: [("yMMMd", "MMM d, y"), ("yMMMEd", "E, MMM d, y")],
    appends: [],
    frames: locales.english().frames + [("yMMMEd", :day, `MMM {0}, y`)],
  })

  // May 5 needs a pattern for the month and the day, and a frame by day doesn't.
  expect locale.list(dates("03-03 03-10 04-07 04-14"), long_date)
    == "March 3 and 10 and April 7 and 14, 2027"

  expect locale.list(dates("03-03 03-10 05-05"), long_date)
    == "March 3 and 10, 2027 and May 5, 2027"
  expect locale.list(dates("03-03 03-10"), Fields { ..long_date, weekday: :short })
    == "Wed, March 3, 2027 and Wed, March 10, 2027"
}

test "a frame fails if a month inside it would be the other kind" {
  locale = english_without("MMMd")
  expect locale.list(dates("03-03 05-05"), long_date, each(none, day("2027-01-07")))
    == "March 3, 2027 and May 5, 2027"

  expect locale.list(dates("03-03 03-10 05-05"), long_date)
    == "March 3 and 10, 2027 and May 5, 2027"

  // A month that the list adds should be a name too.
  expect locale.list(dates("03-03 05-05"), Fields { ..long_date, month: none })
    == "Mar 3, 2027 and May 5, 2027"

  expect english().list(dates("03-03 05-05"), long_date) == "March 3 and May 5, 2027"
}

test "a list is refused if only such a frame could state its year" {
  locale = Locale.new(Definition { ..locales.english(), patterns: [("Md", "M/d")] })
  expect locale.list(dates("03-03 05-05"), long_date) fails :no_pattern(:year)
}

test "frames can write a list whose dates have no pattern of their own" {
  locale = Locale.new(Definition { ..locales.english(), patterns: [], ranges: [] })
  expect locale.list(dates("03-03 03-10"), long_date) == "March 3 and 10, 2027"
  expect locale.list(dates("03-03 03-10 05-05"), long_date) fails :no_pattern(_)
}

test "today's year goes even if that costs the frame" {
  locale = with_frames([("yMMMd", :day, `MMM {0}, y`)])
  expect locale.list(dates("03-03 03-10"), long_date, day("2027-01-07")) == "March 3 and March 10"
}

test "the frame with the nearest widths wins, and then the first" {
  locale = with_frames([
    ("yMMMMMd", :day, `MMMMM {0} y 'narrow'`),
    ("yMMMMd", :day, `MMMM {0} y 'first'`),
    ("yMMMMd", :day, `MMMM {0} y 'second'`),
    ("yMd", :day, `MM/{0}/y`),
  ])

  list = dates("03-03 03-10")
  expect locale.list(list, long_date) == "March 3 and 10 2027 first"
  expect locale.list(list, Fields { ..long_date, month: :short }) == "Mar 3 and 10 2027 narrow"
  expect locale.list(list, Fields { ..long_date, month: :numeric }) == "03/3 and 10/2027"
  expect locale.list(list, Fields { year: :two_digit, month: :long, day: :two_digit })
    == "March 03 and 10 27 first"
}

test "a narrow name that a frame chose is widened if any two ends would look alike" {
  locale = with_frames([("MMMd", :day, `MMMMM {0}`)])
  wanted = Fields { month: :short, day: :numeric }
  expect locale.list(dates("01-05 03-03 03-10 09-05"), wanted) == "Jan 5, M 3 and 10, and Sep 5"
  expect locale.list(dates("01-05 03-03 03-10 05-05"), wanted) == "Jan 5, Mar 3 and 10, and May 5"
}

test "in any locale, each month in a frame is the kind that was wanted" {
  wanted = Fields { ..long_date, month: each(none, :numeric, :long), day: each(none, :numeric) }
  list = dates(each("03-03 05-05", "03-03 03-10 05-05/05-07", "03-03 03-10 07-30/08-02 2028-01-04"))
  for seed in 0..200 {
    for today in [none, day("2027-01-07")] {
      text = list_outcome(marked_locale(seed), list, wanted, today)
      expect not has_other_kind(inside_frames(text), wanted)
    }
  }
}

fn inside_frames(text: Str) -> Text {
  var inside = "", depth = 0
  for char in text.chars {
    if char == '<' { depth += 1 }
    if char == '>' { depth -= 1 }
    if depth > 0 { inside.push_char(char) }
  }

  inside
}
