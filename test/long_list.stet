// Writes 100,000 separate dates in each sample locale, which should take a few seconds at most.

import daterange { DateRange, Definition, Fields, Locale }
import time { Date }
import ../demo/locales

const count = 100_000

// A script can't import the one in tests/helpers.tests.
const long_date = Fields { year: :numeric, month: :long, day: :numeric }

data Wrong { what: Text }

fn main() {
  // Every other day, out of order.
  first = Date { year: 2027, month: 1, day: 1 }
  list = List.filled_by(count, at => {
    date = first.plus_days(at * 7919 % count * 2) else panic("that's a date")
    DateRange { start: date, end: date }
  })

  english = locales.english()
  check(english, list, "January 1, 3, 5, ", ", 26, 28, and 30, 2574")
  check(locales.german(), list, "1., 3., 5., ", ", 26., 28. und 30. Juli 2574")
  check(locales.japanese(), list, "2027年1月1日、3日、", "、26日、28日、30日")

  // Without frames, it's one list of 100,000 items.
  check(Definition { ..english, frames: [] }, list, "January 1, 2027, ", ", and July 30, 2574")

  // With no pattern for "MMMd", a year that has a month with one date loses its frame.
  patterns = english.patterns.filter(entry => entry.0 != "MMMd")
  far_apart = List.filled_by(count, at => {
    date = first.plus_days(at * 25) else panic("that's a date")
    DateRange { start: date, end: date }
  })

  check(
    Definition { ..english, patterns },
    far_apart,
    "January 1 and 26, 2027, ",
    ", and September 13, 8871",
  )
}

fn check(definition: Definition, list: [DateRange], start: Str, end: Str) {
  began = Clock.monotonic()
  text = Locale.new(definition).list(list, long_date)
  took = Clock.monotonic() - began
  Console.print("{text.size} bytes in {took}")
  if not text.starts_with(start) or not text.ends_with(end) {
    fail Wrong { what: "{text.first_bytes(60)} … {text.last_bytes(60)}" }
  }

  if took > 5s { fail Wrong { what: "it took {took}" } }
}
