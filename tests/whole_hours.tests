// Checks the choice to leave out a minute that's zero at both ends.

import daterange { Definition, Fields, Locale }
import ../demo/locales
import ./helpers {
  at, dates, day, english, german, is_refusal, japanese, outcome, subset, with_patterns,
}
import ./marked { clear_hour, marked_locale, needs_year }

const clock_time = Fields { hour: :numeric, minute: :numeric, omit_zero_minute: true }
const day_and_time = Fields { ..clock_time, month: :long, day: :numeric }
const date_and_time = Fields { ..day_and_time, year: :numeric }

// Takes two times of March 3, 2027.
fn between(start: Str, end: Str, wanted: Fields = clock_time, locale: Locale = english()) -> Text {
  locale.date_time_range(at("2027-03-03 {start}"), at("2027-03-03 {end}"), wanted)
}

test "whole hours are written without their minutes, but only by choice" {
  seven = at("2027-03-03 19:00:00")
  expect between("19:00:00", "21:00:00") == "7–9 PM"
  expect english().date_time(seven, clock_time) == "7 PM"

  usual = Fields { hour: :numeric, minute: :numeric }
  expect between("19:00:00", "21:00:00", usual) == "7:00–9:00 PM"
  expect english().date_time(seven, usual) == "7:00 PM"
}

test "both ends keep their minutes if either has one" {
  expect between("19:00:00", "21:30:00") == "7:00–9:30 PM"
  expect between("19:30:00", "21:00:00") == "7:30–9:00 PM"
  expect between("19:00:00", "19:45:00") == "7:00–7:45 PM"
  expect between("19:30:00", "21:30:00") == "7:30–9:30 PM"
  expect english().date_time(at("2027-03-03 19:01:00"), clock_time) == "7:01 PM"
}

test "the date, the clock and today work as usual" {
  expect between("10:00:00", "14:00:00", day_and_time) == "March 3, 10 AM – 2 PM"
  expect between("19:00:00", "21:00:00", Fields { ..clock_time, hour_cycle: :h24 }) == "19:00–21:00"

  (start, end) = (at("2027-03-03 19:00:00"), at("2027-03-05 21:00:00"))
  expect english().date_time_range(start, end, date_and_time)
    == "March 3, 2027, 7 PM – March 5, 2027, 9 PM"

  expect english().date_time_range(start, end, date_and_time, day("2027-01-07"))
    == "March 3, 7 PM – March 5, 9 PM"

  expect english().date_time_range(at("2027-03-03 22:00:00"), at("2027-03-04 01:00:00"), clock_time)
    == "Mar 3, 10 PM – Mar 4, 1 AM"
}

test "midnight and noon are whole hours, and a night that ends in another year has both years" {
  today = day("2027-01-07")
  (midnight, noon) = (at("2027-03-03 00:00:00"), at("2027-03-03 12:00:00"))
  expect english().date_time_range(midnight, noon, date_and_time, today) == "March 3, 12 AM – 12 PM"

  (start, end) = (at("2027-12-31 22:00:00"), at("2028-01-01 01:00:00"))
  expect english().date_time_range(start, end, date_and_time, today)
    == "December 31, 2027, 10 PM – January 1, 2028, 1 AM"
}

test "each locale writes whole hours by its own patterns" {
  expect between("19:00:00", "21:00:00", day_and_time, german()) == "3. März, 19–21 Uhr"
  expect between("19:00:00", "21:00:00", day_and_time, japanese()) == "3月3日 19時～21時"
  expect between("19:00:00", "21:30:00", day_and_time, german()) == "3. März, 19:00–21:30 Uhr"
  expect between("19:00:00", "21:30:00", day_and_time, japanese()) == "3月3日 19:00～21:30"
}

test "the minute is kept if the hour would be a bare number" {
  on_24_hours = Fields { ..day_and_time, hour_cycle: :h24 }
  expect between("19:00:00", "21:00:00", on_24_hours) == "March 3, 19:00–21:00"
  expect english().date_time(at("2027-03-03 19:00:00"), on_24_hours) == "March 3, 19:00"
  expect between("19:00:00", "21:00:00", day_and_time) == "March 3, 7–9 PM"
}

test "an hour that's asked for without the minute may be bare" {
  wanted = Fields { ..day_and_time, minute: none, hour_cycle: :h24 }
  expect between("19:00:00", "21:00:00", wanted) == "March 3, 19 – 21"
}

test "it's the pattern that writes the hour that decides whether it's bare" {
  usual = locales.german()
  ranges = usual.ranges.filter(range => range.0 != "H") + [("H", :hour, "HH–HH")]
  locale = Locale.new(Definition { ..usual, ranges })
  expect between("19:00:00", "21:00:00", day_and_time, locale) == "3. März, 19:00–21:00 Uhr"
  expect locale.date_time(at("2027-03-03 19:00:00"), day_and_time) == "3. März, 19 Uhr"
}

test "any letter marks an hour, even one in a word for \"to\"" {
  locale = with_patterns([("Hm", "HH:mm")], ranges: [("H", :hour, "HH 'to' HH")])
  wanted = Fields { ..clock_time, hour_cycle: :h24 }
  expect between("19:00:00", "21:00:00", wanted, locale) == "19 to 21"
}

test "a bare hour isn't written even if the locale has no pattern with the minute" {
  wanted = Fields { ..clock_time, hour_cycle: :h24, omit_zero_minute: each(true, false) }
  expect between("19:00:00", "21:00:00", wanted, with_patterns([])) fails :no_pattern(:minute)
}

test "today's year is kept if the hour would be bare without it, and the minute can't be written" {
  locale = with_patterns([("MMMdH", "MMM d, HH"), ("yMMMdH", "MMM d, y, HH'h'")])
  wanted = Fields { ..date_and_time, hour_cycle: :h24 }
  expect locale.date_time(at("2027-03-03 19:00:00"), wanted, each(none, day("2027-01-07")))
    == "March 3, 2027, 19h"
}

test "today's year and the minute are both kept if only then is the month a name" {
  locale = with_patterns([("Mdh", "M/d, h a"), ("yMMMdhm", "MMM d, y, h:mm a")])
  expect locale.date_time(at("2027-03-03 19:00:00"), date_and_time, each(none, day("2027-01-07")))
    == "March 3, 2027, 7:00 PM"
}

test "the choice only matters if both the hour and the minute are wanted" {
  hour = Fields { hour: :numeric, omit_zero_minute: each(true, false) }
  expect between("19:30:00", "21:45:00", hour) == "7–9 PM"

  days = Fields { month: :long, day: :numeric, omit_zero_minute: true }
  expect english().range(day("2027-03-03"), day("2027-03-05"), days) == "March 3–5"
  expect english().list(dates("03-03 03-10"), days) == "March 3 and 10"

  // The second range adds its hour, which wasn't wanted.
  minute = Fields { ..clock_time, hour: none }
  expect between("19:00:00", "19:00:00", minute) == "0"
  expect between("19:00:00", "21:00:00", minute) == "7:00–9:00 PM"
}

test "a second that's wanted is written, and so is its minute" {
  wanted = Fields { ..clock_time, second: :numeric }
  expect between("19:00:00", "21:00:00", wanted) == "7:00:00 PM – 9:00:00 PM"
  expect between("19:00:10", "19:00:50", wanted) == "7:00:10 PM – 7:00:50 PM"
}

test "a second that isn't wanted makes no difference" {
  expect between("19:00:10", "21:00:50") == "7–9 PM"
  expect between("19:00:10", "19:00:50") == "7 PM"
}

test "the minute is kept if the locale can't write the hour without it" {
  on_12_hours = Fields { ..clock_time, hour_cycle: :h12 }
  expect between("19:00:00", "21:00:00", on_12_hours, japanese()) == "午後7:00～9:00"

  locale = with_patterns([("MMMdhm", "MMM d, h:mm a"), ("yMMMdhm", "MMM d, y, h:mm a")])
  expect locale.date_time(at("2027-03-03 19:00:00"), date_and_time, day("2027-01-07"))
    == "March 3, 7:00 PM"
}

test "today's year is kept if the hour can't be written without it" {
  locale = with_patterns([("MMMdhm", "MMM d, h:mm a"), ("yMMMdh", "MMM d, y, h a")])
  expect locale.date_time(at("2027-03-03 19:00:00"), date_and_time, day("2027-01-07"))
    == "March 3, 2027, 7 PM"
}

test "whole hours need no pattern with the minute" {
  expect between("19:00:00", "21:00:00", locale: with_patterns([("h", "h a")])) == "7 PM – 9 PM"
}

test "a call is refused as it would be without the choice" {
  wanted = Fields { ..clock_time, omit_zero_minute: each(true, false) }
  expect english().date(day("2027-03-03"), wanted) fails :needs_time
  expect english().list(dates("03-03 03-10"), wanted) fails :needs_time
  expect between("21:00:00", "19:00:00", wanted) fails :ends_before_start
  expect between("19:00:50", "19:00:10", wanted) fails :ends_before_start
  expect between("19:00:00", "21:00:00", wanted, with_patterns([])) fails :no_pattern(:hour)
  expect english().date(day("2027-03-03"), Fields { omit_zero_minute: true }) fails :no_fields
}

const few_patterns: List<(Text, Text)> = [
  ("h", "h a"),
  ("hm", "h:mm a"),
  ("MMMd", "MMM d"),
  ("yMMMd", "MMM d, y"),
  ("MMMdh", "MMM d h a"),
  ("MMMdhm", "MMM d h:mm a"),
  ("yMMMdh", "MMM d y h a"),
  ("yMMMdhm", "MMM d y h:mm a"),
]

test "a locale with few patterns writes just the hour if it can, and otherwise keeps the minute" {
  wanted = each(clock_time, day_and_time, date_and_time)
  today = each(none, day("2027-01-07"))
  start = at("2027-03-03 19:00:00")
  end = each(start, at("2027-03-03 21:00:00"), at("2027-03-05 21:00:00"))
  for bits in 0..256 {
    locale = with_patterns(subset(few_patterns, bits))
    to_the_hour = outcome(locale, start, end, Fields { ..wanted, minute: none }, today)
    usual = outcome(locale, start, end, Fields { ..wanted, omit_zero_minute: false }, today)
    expect outcome(locale, start, end, wanted, today)
      == if is_refusal(to_the_hour) { usual } else { to_the_hour }
  }
}

test "in any locale, the minute goes just where a pattern marks the hour as one" {
  wanted = Fields { ..each(clock_time, day_and_time, date_and_time), hour_cycle: each(:h12, :h24) }
  start = at("2027-03-03 19:00:00")
  end = each(start, at("2027-03-03 21:00:00"), at("2027-03-05 21:00:00"))
  for seed in 0..500 {
    locale = marked_locale(seed)
    for today in [none, day("2027-01-07")] {
      to_the_hour = outcome(locale, start, end, Fields { ..wanted, minute: none }, today)
      usual = outcome(locale, start, end, Fields { ..wanted, omit_zero_minute: false }, today)
      var expected = if to_the_hour.contains(clear_hour) { to_the_hour } else { usual }

      // Passing today never costs the answer, or the month's name.
      without_today = outcome(locale, start, end, wanted, none)
      if today is not none and needs_year(expected, without_today, wanted) {
        expected = without_today
      }

      expect outcome(locale, start, end, wanted, today) == expected
    }
  }
}
