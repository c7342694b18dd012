import daterange { Definition, Fields, Locale, Unit }
import ../demo/locales
import ./helpers {
  at, day, english, german, japanese, long_date, month_and_day, until, with_patterns, with_ranges,
}

const clock_time = Fields { hour: :numeric, minute: :numeric }
const date_and_time = Fields { ..long_date, hour: :numeric, minute: :numeric }

// Writes a range that starts on March 3, 2026, at 10:00.
fn from_ten(end: Str, wanted: Fields, locale: Locale = english()) -> Text {
  locale.date_time_range(at("2026-03-03 10:00:00"), at(end), wanted)
}

test "a shared month or year is stated once, in each locale's word order" {
  expect until("2026-03-05", month_and_day) == "March 3–5"
  expect until("2026-03-05", long_date) == "March 3–5, 2026"
  expect until("2026-04-05", long_date) == "March 3 – April 5, 2026"
  expect until("2026-03-05", long_date, german()) == "3.–5. März 2026"
  expect until("2026-04-05", long_date, german()) == "3. März – 5. April 2026"
  expect until("2026-03-05", long_date, japanese()) == "2026年3月3日～5日"
  expect until("2026-05-01", Fields { year: :numeric, month: :long }) == "March–May 2026"
}

test "a field that agrees isn't shared if a larger one differs" {
  expect until("2026-04-03", long_date) == "March 3 – April 3, 2026"
  expect until("2027-03-05", long_date) == "March 3, 2026 – March 5, 2027"
  expect from_ten("2026-03-04 11:00:00", date_and_time)
    == "March 3, 2026, 10:00 AM – March 4, 2026, 11:00 AM"
}

test "a shared day is stated once, and so is a shared AM or PM" {
  expect from_ten("2026-03-03 11:30:00", date_and_time) == "March 3, 2026, 10:00–11:30 AM"
  expect from_ten("2026-03-03 10:30:00", clock_time) == "10:00–10:30 AM"
  expect from_ten("2026-03-03 22:00:00", date_and_time) == "March 3, 2026, 10:00 AM – 10:00 PM"
  expect from_ten("2026-03-03 22:00:00", date_and_time, german()) == "3. März 2026, 10:00–22:00 Uhr"
  expect from_ten("2026-03-03 11:30:00", Fields { ..clock_time, hour_cycle: :h12 }, japanese())
    == "午前10:00～11:30"
}

test "a shared day is stated once, however little the times differ" {
  to_the_second = Fields { ..date_and_time, second: :numeric }
  expect from_ten("2026-03-03 10:30:00", date_and_time) == "March 3, 2026, 10:00–10:30 AM"
  expect from_ten("2026-03-03 10:30:00", date_and_time, with_ranges([]))
    == "March 3, 2026, 10:00 AM – 10:30 AM"

  expect from_ten("2026-03-03 10:00:30", to_the_second)
    == "March 3, 2026, 10:00:00 AM – 10:00:30 AM"
}

test "a pattern for overnight events doesn't make a one-day event repeat its day" {
  locale = with_ranges([
    ("yMMMdhm", :day, "MMM d, h:mm a – MMM d, h:mm a, y"),
    ("hm", :hour, "h:mm–h:mm a"),
  ])

  expect from_ten("2026-03-04 11:00:00", date_and_time, locale)
    == "March 3, 10:00 AM – March 4, 11:00 AM, 2026"

  expect from_ten("2026-03-03 11:00:00", date_and_time, locale) == "March 3, 2026, 10:00–11:00 AM"
}

test "an overnight pattern is used for one day if the date and the times can't be written apart" {
  locale = Locale.new(Definition {
    ..locales.english(),
    patterns: [],
    ranges: [("yMMMdhm", :day, "MMM d, h:mm a – MMM d, h:mm a, y")],
  })

  expect from_ten("2026-03-03 11:00:00", date_and_time, locale)
    == "March 3, 10:00 AM – March 3, 11:00 AM, 2026"
}

test "a day is repeated if the locale only has it in one pattern with the time" {
  locale = with_patterns([("MMMdhm", "MMM d, h:mm a")])
  expect from_ten("2026-03-03 11:00:00", Fields { ..date_and_time, year: none }, locale)
    == "March 3, 10:00 AM – March 3, 11:00 AM"
}

test "ends that are the same at the chosen precision are one date" {
  expect until("2026-03-03", long_date) == "March 3, 2026"
  expect until("2026-03-31", Fields { year: :numeric, month: :long }) == "March 2026"
  expect until("2026-12-31", Fields { year: :numeric }) == "2026"
  expect from_ten("2026-03-03 23:59:59", long_date) == "March 3, 2026"
  expect from_ten("2026-03-03 10:00:59", clock_time) == "10:00 AM"
}

test "a larger field that differs is added" {
  expect until("2027-03-03", month_and_day) == "March 3, 2026 – March 3, 2027"
  expect until("2026-04-03", Fields { day: :numeric }) == "Mar 3 – Apr 3"
  expect from_ten("2026-03-04 10:00:00", clock_time) == "Mar 3, 10:00 AM – Mar 4, 10:00 AM"
  expect until("2026-03-09", Fields { weekday: :short }) == "Tue – Mon"
  expect until("2026-03-10", Fields { weekday: :short }) == "Tue, Mar 3 – Tue, Mar 10"
}

test "a minute that's added is padded, even where the locale's pattern isn't" {
  locale = with_patterns([("ms", "m:ss")])
  expect from_ten("2026-03-03 10:05:07", Fields { second: :numeric }, locale) == "00:00 – 05:07"
}

test "years a century apart get all of their digits" {
  expect until("2125-03-03", Fields { year: :two_digit }) == "26–25"
  expect until("2126-03-03", Fields { year: :two_digit }) == "2026–2126"
}

test "narrow names are widened if they would make different ends look alike" {
  expect until("2026-04-01", Fields { month: :narrow }) == "M–A"
  expect until("2026-05-01", Fields { month: :narrow }) == "Mar–May"
  expect until("2026-05-03", Fields { month: :narrow, day: :numeric }) == "Mar 3 – May 3"
  expect until("2026-03-05", Fields { month: :narrow, day: :numeric }) == "M 3–5"
  expect until("2026-03-06", Fields { weekday: :narrow }) == "T – F"
  expect until("2026-03-05", Fields { weekday: :narrow }) == "Tue – Thu"
  expect until("2026-03-05", Fields { ..month_and_day, weekday: :narrow })
    == "T, March 3 – T, March 5"
}

test "the first and last dates there are" {
  expect english().range(day("0000-01-01"), day("9999-12-31"), month_and_day)
    == "January 1, 0 – December 31, 9999"
}

test "without a pattern for the difference, the next larger one is used, or else both dates" {
  expect until("2026-03-05", Fields { ..long_date, weekday: :short })
    == "Tue, March 3 – Thu, March 5, 2026"

  expect until("2026-03-05", long_date, with_ranges([])) == "March 3, 2026 – March 5, 2026"
  expect until("2026-04-05", long_date, with_ranges([("yMMMd", :day, "MMM d–d, y")]))
    == "March 3, 2026 – April 5, 2026"

  backward = Locale.new(Definition { ..locales.english(), range_fallback: `to {1} from {0}` })
  expect until("2026-04-05", month_and_day, backward) == "to April 5 from March 3"
}

test "sharing more comes before nearer widths, but a name isn't traded for a number" {
  locale = with_ranges([("yMMMMd", :month, "d MMMM–d MMMM y"), ("yMMMd", :day, "d–d MMM y")])
  expect until("2026-03-05", long_date, locale) == "3–5 March 2026"
  expect until("2026-03-05", Fields { ..long_date, month: :numeric }, locale)
    == "3/3/2026 – 3/5/2026"
}

test "a range shares its fields even if the locale writes another kind of month than was asked for" {
  year_and_number = Fields { year: :numeric, month: :numeric }
  expect until("2026-03-03", year_and_number, german()) == "März 2026"
  expect until("2026-05-01", year_and_number, german()) == "März–Mai 2026"
  expect until("2026-05-01", year_and_number, japanese()) == "2026年3月～5月"
  expect until("2026-05-01", Fields { ..year_and_number, month: :two_digit }, japanese())
    == "2026年03月～05月"
}

test "among range patterns for one difference, the nearest widths win, and then the first" {
  var ranges: List<(Text, Unit, Text)> = [
    ("MMMd", :day, "d–d MMM"),
    ("MMMMd", :day, "d 'to' d 'of' MMMM"),
  ]

  if each(false, true) { ranges.reverse() }
  expect until("2026-03-05", month_and_day, with_ranges(ranges)) == "3 to 5 of March"
  expect until("2026-03-05", Fields { ..month_and_day, month: :short }, with_ranges(ranges))
    == "3–5 Mar"

  tied = with_ranges([("MMMd", :day, "d–d MMM"), ("MMMd", :day, "MMM d–d")])
  expect until("2026-03-05", month_and_day, tied) == "3–5 March"
}

test "a range pattern that lacks a wanted field isn't used" {
  expect until("2026-03-05", Fields { ..long_date, weekday: :short }, japanese())
    == "2026年3月3日(火)～2026年3月5日(木)"

  expect until("2027-03-03", month_and_day, with_patterns([("MMMd", "MMM d")])) fails :no_pattern(
    :year
  )
}

test "a range that runs backward is refused, even below the chosen precision" {
  expect until("2026-03-02", long_date) fails :ends_before_start
  expect until("2025-04-04", long_date) fails :ends_before_start
  expect from_ten("2026-03-03 09:59:59", long_date) fails :ends_before_start
  expect english().date_time_range(
    at("2026-03-03 10:00:00.001"),
    at("2026-03-03 10:00:00"),
    long_date,
  ) fails :ends_before_start
}
