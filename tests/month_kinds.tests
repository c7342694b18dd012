// Checks ranges in locales that have their months as names, as numbers, or as both.

import daterange { Definition, Fields, Locale, Width }
import ../demo/locales
import ./helpers { at, letters }

// What goes with the year and the month, in a request and in a pattern.
const smaller_fields: List<(Fields, Text)> = [
  (Fields { day: :numeric }, "d"),
  (Fields { day: :two_digit, weekday: :long }, "dE"),
  (Fields { day: :numeric, hour: :numeric, hour_cycle: :h24 }, "dH"),
]

// It has a pattern for one date at each of these widths, and one range pattern.
fn locale_with(date_months: [Width], range_month: Width, rest: Str) -> Locale {
  month = letters("M", range_month)
  written = rest.replace("H", "/H")
  Locale.new(Definition {
    ..locales.english(),
    patterns: date_months.map(
      width => ("y{letters("M", width)}{rest}", "y {letters("M", width)} {written}")
    ),
    ranges: [("y{month}{rest}", :day, "y {month} {written}–{written}")],
  })
}

test "a locale with one kind of month states a shared one once, whichever kind is asked for" {
  (offered, asked) = (each(Width.all), each(Width.all))
  (fields, rest) = each(smaller_fields)
  locale = locale_with([offered], offered, rest)
  wanted = Fields { ..fields, year: :numeric, month: asked }
  (start, end) = (at("2026-03-03 10:00:00"), at("2026-03-05 11:00:00"))
  [_, _, unshared] =
    locale.date_time(end, wanted).words().map(word => Text(word)) else panic("three words")

  expect locale.date_time_range(start, end, wanted)
    == "{locale.date_time(start, wanted)}–{unshared}"
}

test "a range never trades a name for a number, or a number for a name, in order to share" {
  (offered, asked) = (each(Width.all), each(Width.all))
  (fields, rest) = each(smaller_fields)
  locale = locale_with([:numeric, :short], offered, rest)
  wanted = Fields { ..fields, year: :numeric, month: asked }
  (start, end) = (at("2026-03-03 10:00:00"), at("2026-03-05 11:00:00"))
  expect locale.date_time_range(start, end, wanted).starts_with(locale.date_time(start, wanted))
}

test "where a date and a time are written apart, the date's pattern settles the kind" {
  (skeleton, pattern, expected) = each(
    ("yMMMd", "MMM d, y", "Mar 3, 2026, 10 AM – Mar 5, 2026, 11 AM"),
    ("yMd", "M/d/y", "3/3 10 AM – 3/5 11 AM, 2026"),
  )

  locale = Locale.new(Definition {
    ..locales.english(),
    patterns: [("yMdh", "M/d/y h a"), (skeleton, pattern), ("h", "h a")],
    ranges: [("yMdh", :month, "M/d h a – M/d h a, y")],
  })

  wanted = Fields { year: :numeric, month: :short, day: :numeric, hour: :numeric }
  expect locale.date_time_range(at("2026-03-03 10:00:00"), at("2026-03-05 11:00:00"), wanted)
    == expected
}
