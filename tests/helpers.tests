import daterange { DateRange, Definition, Field, Fields, Locale, Unit, Width }
import time { Date }
import zone { LocalTime }
import ../demo/locales

pub const long_date = Fields { year: :numeric, month: :long, day: :numeric }
pub const month_and_day = Fields { month: :long, day: :numeric }

pub fn day(text: Str) -> Date { Date.read(text) else panic("that's a date") }

// Takes "2026-03-03 10:05:00".
pub fn at(text: Str) -> LocalTime {
  LocalTime.read(text.replace(" ", "T")) else panic("that's a time")
}

// Takes "03-03/03-05 2028-01-04". A date with no year is in 2027.
pub fn dates(text: Str) -> List<DateRange> {
  text.words().map(word => {
    (start, end) = word.cut('/')
    DateRange { start: day_in_2027(start), end: day_in_2027(end else start) }
  })
}

fn day_in_2027(text: Str) -> Date {
  if text.size == 5 { day("2027-{text}") } else { day(text) }
}

pub type Few = Int where 0 <= it < 8

// A range to generate. These often overlap or touch, and some cross the end of a month or a year.
pub data Span { near: Few, offset: Few, length: Few }

pub fn Span.range(self) -> DateRange {
  near = dates("03-01 03-09 03-26 05-10 12-18 12-27 2028-02-25 2127-03-01")[@near].start
  start = near.plus_days(@offset) else panic("that's a date")
  end = start.plus_days([0, 0, 0, 0, 1, 1, 3, 35][@length]) else panic("that's a date")
  DateRange { start, end }
}

pub fn names(text: Str) -> List<Text> { text.words().map(word => Text(word)) }

// The items whose bits are set.
pub fn subset<T: Copy>(items: [T], bits: Int) -> List<T> {
  var kept = List<T>()
  for at, item in items {
    if (bits >> at) % 2 == 1 { kept.push(item) }
  }

  kept
}

// A symbol at a width, such as "MMM".
pub fn letters(letter: Str, width: Width) -> Text { letter.repeat(letter_count(width)) }

table letter_count(width: Width) -> Size {
  :numeric   => 1
  :two_digit => 2
  :short     => 3
  :long      => 4
  :narrow    => 5
}

pub fn english() -> Locale { Locale.new(locales.english()) }

pub fn german() -> Locale { Locale.new(locales.german()) }

pub fn japanese() -> Locale { Locale.new(locales.japanese()) }

// English names, with just these patterns, and no frames.
pub fn with_patterns(
  patterns: List<(Text, Text)>,
  appends: List<(Field, Text)> = [],
  ranges: List<(Text, Unit, Text)> = [],
) -> Locale {
  Locale.new(Definition { ..locales.english(), patterns, appends, ranges, frames: [] })
}

// English, without its pattern for one skeleton. Its range patterns and frames stay.
pub fn english_without(skeleton: Str) -> Locale {
  whole = locales.english()
  Locale.new(Definition { ..whole, patterns: whole.patterns.filter(entry => entry.0 != skeleton) })
}

// English, with just these frames.
pub fn with_frames(frames: List<(Text, Unit, Text)>) -> Locale {
  Locale.new(Definition { ..locales.english(), frames })
}

// English, with just these range patterns.
pub fn with_ranges(ranges: List<(Text, Unit, Text)>) -> Locale {
  Locale.new(Definition { ..locales.english(), ranges })
}

// Writes a range that starts on Tuesday, March 3, 2026.
pub fn until(end: Str, wanted: Fields, locale: Locale = english()) -> Text {
  locale.range(day("2026-03-03"), day(end), wanted)
}

// The text of a call, or why it's refused.
pub fn outcome(
  locale: Locale,
  start: LocalTime,
  end: LocalTime,
  wanted: Fields,
  today: Date?,
) -> Text {
  locale.date_time_range(start, end, wanted, today) catch error { "no: {error}" }
}

pub fn list_outcome(locale: Locale, list: [DateRange], wanted: Fields, today: Date?) -> Text {
  locale.list(list, wanted, today) catch error { "no: {error}" }
}

pub fn is_refusal(text: Str) -> Bool { text.starts_with("no:") }
