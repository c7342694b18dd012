import daterange { Fields, FormatError }
import ./helpers { at, day, english, german, japanese, long_date, with_patterns }

const numeric_date = Fields { year: :numeric, month: :numeric, day: :numeric }

test "each locale has its own word order" {
  expect english().date(day("2026-03-04"), long_date) == "March 4, 2026"
  expect german().date(day("2026-03-04"), long_date) == "4. März 2026"
  expect japanese().date(day("2026-03-04"), long_date) == "2026年3月4日"
  expect english().date(day("2026-03-04"), numeric_date) == "3/4/2026"
  expect japanese().date(day("2026-03-04"), numeric_date) == "2026/3/4"
}

test "the pattern with the nearest widths is chosen, whatever their order" {
  var patterns: List<(Text, Text)> = [("Md", "d/M"), ("MMMd", "d MMM"), ("MMMMd", "d 'of' MMMM")]
  if each(false, true) { patterns.reverse() }
  locale = with_patterns(patterns)
  date = day("2026-03-04")
  expect locale.date(date, Fields { month: :two_digit, day: :numeric }) == "4/03"
  expect locale.date(date, Fields { month: :narrow, day: :numeric }) == "4 M"
  expect locale.date(date, Fields { month: :short, day: :numeric }) == "4 Mar"
  expect locale.date(date, Fields { month: :long, day: :numeric }) == "4 of March"
}

test "widths are adjusted to what was asked for" {
  date = day("2026-03-04")
  padded = Fields { year: :two_digit, month: :two_digit, day: :two_digit }
  expect english().date(date, padded) == "03/04/26"
  expect english().date(date, Fields { ..long_date, weekday: :long }) == "Wednesday, March 4, 2026"
  expect with_patterns([("yyMMdd", "dd/MM/yy")]).date(date, numeric_date) == "4/3/2026"
}

test "a locale's own padding is kept, but not its two-digit year" {
  expect german().date(day("2026-03-04"), numeric_date) == "04.03.2026"
  expect with_patterns([("yMd", "dd/MM/yy")]).date(day("2026-03-04"), numeric_date) == "04/03/2026"
}

test "a year isn't padded, even by yyyy" {
  expect with_patterns([("yMd", "yyyy-MM-dd")]).date(day("0987-03-04"), numeric_date) == "987-03-04"
}

test "a month's number doesn't become a name, or a name a number" {
  expect with_patterns([("yMd", "M/d/y")]).date(day("2026-03-04"), long_date) == "3/4/2026"
  expect with_patterns([("yMMMd", "d MMM y")]).date(day("2026-03-04"), numeric_date) == "4 Mar 2026"
}

test "the clock is the locale's, unless the caller chooses" {
  time = Fields { hour: :numeric, minute: :numeric }
  when = at("2026-03-04 12:05:00")
  expect english().date_time(when, time) == "12:05 PM"
  expect english().date_time(when, Fields { ..time, hour_cycle: :h24 }) == "12:05"
  expect japanese().date_time(when, time) == "12:05"
  expect japanese().date_time(when, Fields { ..time, hour_cycle: :h12 }) == "午後0:05"
}

test "minutes never lose their padding" {
  time = Fields { hour: :numeric, minute: :numeric, hour_cycle: :h24 }
  expect with_patterns([("HHmm", "HH:mm")]).date_time(at("2026-03-04 09:05:00"), time) == "9:05"
}

test "seconds never lose their padding, and are padded if that's asked for" {
  when = at("2026-03-04 10:05:07")
  time = Fields { hour: :numeric, minute: :numeric, second: :numeric, hour_cycle: :h24 }
  expect with_patterns([(each("Hms", "HHmmss"), "HH:mm:ss")]).date_time(when, time) == "10:05:07"

  unpadded = with_patterns([("Hms", "H:m:s")])
  expect unpadded.date_time(when, time) == "10:5:7"
  expect unpadded.date_time(when, Fields { ..time, minute: :two_digit, second: :two_digit })
    == "10:05:07"
}

test "a request that can't be met is refused" {
  date = day("2026-03-04")
  expect english().date(date, Fields {}) fails :no_fields
  expect english().date(date, Fields { ..long_date, hour: :numeric }) fails :needs_time
  expect with_patterns([("MMMd", "MMM d")]).date(date, long_date) fails :no_pattern(:year)
}

test "a date has no minute or second either" {
  wanted = each(Fields { minute: :numeric }, Fields { ..long_date, second: :numeric })
  expect english().date(day("2026-03-04"), wanted) fails :needs_time
  expect english().range(day("2026-03-04"), day("2026-03-05"), wanted) fails :needs_time
}

test "each refusal says what's wrong" {
  expect "{FormatError.no_fields}" == "no fields were asked for"
  expect "{FormatError.needs_time}" == "a time of day was asked for, but only a date was given"
  expect "{FormatError.ends_before_start}" == "the range ends before it starts"
  expect "{FormatError.no_pattern(:year)}"
    == "the locale has no pattern that writes the year with the rest"
}

test "a date and a time are joined, unless one pattern has both" {
  when = at("2026-03-04 18:05:00")
  wanted = Fields { ..long_date, hour: :numeric, minute: :numeric }
  expect english().date_time(when, wanted) == "March 4, 2026, 6:05 PM"
  expect japanese().date_time(when, wanted) == "2026年3月4日 18:05"
  expect english().date_time(when, Fields { weekday: :short, hour: :numeric, minute: :numeric })
    == "Wed 6:05 PM"
}

test "a field by itself needs no pattern, but uses the locale's if there is one" {
  date = day("2026-03-04")
  expect with_patterns([]).date(date, Fields { month: :long }) == "March"
  expect with_patterns([]).date(date, Fields { month: :two_digit }) == "03"
  expect with_patterns([]).date(date, Fields { weekday: :long }) == "Wednesday"
  expect with_patterns([("dd", "'the' dd.")]).date(date, Fields { day: :numeric }) == "the 4."
  expect japanese().date(date, Fields { year: :numeric }) == "2026年"
}

test "a field that no pattern has is appended" {
  date = day("2026-03-04")
  expect english().date(date, Fields { ..numeric_date, weekday: :short }) == "Wed, 3/4/2026"
  expect japanese().date(date, Fields { day: :numeric, weekday: :short }) == "4日(水)"

  locale = with_patterns([("d", "d.")], [(:day, `{0} (day: {1})`), (:month, `{0} / {1}`)])
  expect locale.date(date, long_date) == "2026 / March (day: 4.)"
}

test "the weekday is appended before any other field, unless it can't be" {
  patterns: List<(Text, Text)> = [("MEd", "E M/d"), ("yMd", "M/d/y")]
  wanted = Fields { ..numeric_date, weekday: :short }
  date = day("2026-03-04")
  expect with_patterns(patterns, [(:year, `{0} [{1}]`), (:weekday, `{0} ({1})`)]).date(date, wanted)
    == "3/4/2026 (Wed)"

  expect with_patterns(patterns, [(:year, `{0} [{1}]`)]).date(date, wanted) == "Wed 3/4 [2026]"
}

test "a pattern for a date with its time is used if there are none for the two apart" {
  when = at("2026-03-04 18:05:00")
  wanted = Fields { month: :short, day: :numeric, hour: :numeric, minute: :numeric }
  expect with_patterns([("Mdhm", "M/d h:mm a")]).date_time(when, wanted) == "3/4 6:05 PM"

  locale = with_patterns([("MMMdhm", "MMM d h:mm a")], [(:weekday, `{1} {0}`)])
  expect locale.date_time(when, Fields { ..wanted, weekday: :short }) == "Wed Mar 4 6:05 PM"
}

test "an hour isn't counted on as an append if the locale can't write it by itself" {
  locale =
    with_patterns([("ms", "mm:ss"), ("hm", "h:mm a")], [(:hour, `{1} {0}`), (:second, `{0} +{1}s`)])

  wanted = Fields { hour: :numeric, minute: :numeric, second: :numeric }
  expect locale.date_time(at("2026-03-04 18:05:09"), wanted) == "6:05 PM +09s"
}

test "a field that can't be appended is an error, and isn't dropped" {
  when = at("2026-03-04 18:05:09")
  expect german().date_time(when, Fields {
    hour: :numeric,
    minute: :numeric,
    second: :numeric,
  }) fails :no_pattern(:second)

  expect german().date_time(when, Fields { hour: :numeric, hour_cycle: :h12 }) fails :no_pattern(
    :hour
  )
}

test "an hour, a minute or a second by itself is a plain number" {
  (locale, when) = (with_patterns([]), at("2026-03-04 00:05:09"))
  expect locale.date_time(when, Fields { hour: :numeric, hour_cycle: :h24 }) == "0"
  expect locale.date_time(when, Fields { minute: :numeric }) == "5"
  expect locale.date_time(when, Fields { second: :numeric }) == "9"
}

test "a date and a time are joined if their one pattern has the wrong kind of month" {
  locale = with_patterns([("Mdhm", "M/d h:mm a"), ("MMMd", "MMM d"), ("hm", "h:mm a")])
  wanted = Fields { month: :short, day: :numeric, hour: :numeric, minute: :numeric }
  expect locale.date_time(at("2026-03-04 18:05:00"), wanted) == "Mar 4, 6:05 PM"
}

test "the error names a field of the part that has no pattern" {
  wanted = Fields { month: :short, day: :numeric, hour: :numeric, minute: :numeric }
  locale = with_patterns([("hm", "h:mm a")])
  expect locale.date_time(at("2026-03-04 18:05:00"), wanted) fails :no_pattern(:day)
}

test "the first append for a field is the one that's used" {
  locale = with_patterns([], [(:weekday, `{1} {0}`), (:weekday, `{0} {1}`)])
  expect locale.date(day("2026-03-04"), Fields { day: :numeric, weekday: :short }) == "Wed 4"
}
