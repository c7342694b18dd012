// Checks ranges in locales where one date gets its year or its month by an append.

import daterange { Definition, Field, Fields, Locale, Unit }
import zone { LocalTime }
import ../demo/locales
import ./helpers { at, dates, day, long_date, month_and_day, subset, until, with_patterns }

const year_after: (Field, Text) = (:year, `{0} ({1})`)
const month_after: (Field, Text) = (:month, `{0} {1}`)
const days_in_month: (Text, Unit, Text) = ("MMMd", :day, "MMM d–d")
const days: (Text, Unit, Text) = ("d", :day, "d–d")

test "an appended year is stated once, unless the years differ" {
  locale = with_patterns([("MMMd", "MMM d")], [year_after], [days_in_month])
  expect until("2026-03-05", long_date, locale) == "March 3–5 (2026)"
  expect until("2026-04-05", long_date, locale) == "March 3 – April 5 (2026)"
  expect until("2027-03-05", long_date, locale) == "March 3 (2026) – March 5 (2027)"
  expect locale.range(day("2026-03-03"), day("2026-03-05"), long_date, day("2026-12-31"))
    == "March 3–5"
}

test "an appended month is stated once, unless the months or the years differ" {
  locale = with_patterns([("d", "d")], [month_after], [days])
  expect until("2026-03-05", month_and_day, locale) == "3–5 March"
  expect until("2026-04-05", month_and_day, locale) == "3 March – 5 April"

  with_years = with_patterns([("d", "d")], [month_after, year_after], [days])
  expect until("2027-03-05", month_and_day, with_years) == "3 (2026) March – 5 (2027) March"
}

test "the year is appended to the whole before the month is" {
  locale = with_patterns([("d", "d")], [month_after, year_after], [days, days_in_month])
  expect until("2026-03-05", long_date, locale) == "3–5 (2026) March"
  expect until("2026-04-05", long_date, locale) == "3 March – 5 April (2026)"
}

test "the append isn't used for a field that one date gets from a pattern" {
  patterns: List<(Text, Text)> = [("MMMd", "MMM d"), ("yMMMd", "MMM d, y")]
  expect until("2026-03-05", long_date, with_patterns(patterns, [year_after], [days_in_month]))
    == "March 3, 2026 – March 5, 2026"

  expect until("2026-03-05", long_date, with_patterns([("yd", "y/d")], [year_after, month_after]))
    == "2026/3 March – 2026/5 March"
}

test "both dates are in full if the month would be appended to a range that has the year twice" {
  (start, end) = (day("2027-03-03"), day("2027-03-05"))
  japanese = Locale.new(Definition {
    ..locales.japanese(),
    patterns: [("y", "y年"), ("MMM", "M月"), ("d", "d日")],
    ranges: [],
    appends: [(:month, `{0}{1}`), (:day, `{0}{1}`)],
  })

  expect japanese.date(start, long_date) == "2027年3月3日"
  expect japanese.range(start, end, long_date) == "2027年3月3日～2027年3月5日"

  patterns: List<(Text, Text)> = [("yd", "d, y")]
  appends: List<(Field, Text)> = [(:month, `{1} {0}`)]
  in_full = "March 3, 2027 – March 5, 2027"
  expect with_patterns(patterns, appends).range(start, end, long_date) == in_full
  expect with_patterns(patterns, appends, [("yd", :year, "d, y ~ d, y")])
      .range(start, end, long_date)
    == in_full

  expect with_patterns(patterns, appends, [("yd", :day, "d–d, y")]).range(start, end, long_date)
    == "March 3–5, 2027"
}

test "any other appended field stays with its own end" {
  locale = with_patterns([("MMMd", "MMM d")], [year_after, (:weekday, `{1}, {0}`)], [days_in_month])
  expect until("2026-03-05", Fields { ..long_date, weekday: :short }, locale)
    == "Tue, March 3 – Thu, March 5 (2026)"
}

test "in a list, an appended year stays with its own run" {
  locale = with_patterns([("MMMd", "MMM d")], [year_after], [days_in_month])
  expect locale.list(dates("03-03/03-05 03-10"), long_date)
    == "March 3–5 (2027) and March 10 (2027)"
}

test "a range pattern for all the fields comes before an append" {
  whole: (Text, Unit, Text) = ("yMMMd", :year, "MMM d, y – MMM d, y")
  locale = with_patterns([("MMMd", "MMM d")], [year_after], [days_in_month, whole])
  expect until("2026-03-05", long_date, locale) == "March 3, 2026 – March 5, 2026"
}

test "the other fields may use a range pattern with the other kind of month" {
  locale = with_patterns([("MMMd", "MMM d")], [year_after], [days_in_month])
  expect until("2026-03-05", Fields { ..long_date, month: :numeric }, locale) == "Mar 3–5 (2026)"
}

test "an append doesn't write a range whose one date would be refused" {
  locale = with_patterns([], [year_after], [days_in_month])
  expect until("2026-03-05", long_date, locale) fails :no_pattern(:month)
}

test "an appended year stays with a day that's stated once, and otherwise goes after the times" {
  wanted = Fields { ..long_date, hour: :numeric }
  (start, end) = (at("2026-03-03 10:00:00"), at("2026-03-03 11:00:00"))
  apart = with_patterns([("MMMd", "MMM d"), ("h", "h a")], [year_after])
  expect apart.date_time_range(start, end, wanted) == "March 3 (2026), 10 AM – 11 AM"
  expect apart.date_time_range(start, at("2026-03-05 11:00:00"), wanted)
    == "March 3, 10 AM – March 5, 11 AM (2026)"

  together = with_patterns([("MMMdh", "MMM d, h a")], [year_after])
  expect together.date_time_range(start, end, wanted) == "March 3, 10 AM – March 3, 11 AM (2026)"
}

// The fields of the generated locales below, and an end that first differs from the start in each.
table Part | field: Field | letter: Str | unit: Unit | end: Str {
  year     | :year        | "y"         | :year      | "2027-03-03 10:00:00"
  month    | :month       | "M"         | :month     | "2026-04-03 10:00:00"
  day      | :day         | "d"         | :day       | "2026-03-05 10:00:00"
  weekday  | :weekday     | "E"         | :day       | "2026-03-20 11:00:00"
  hour     | :hour        | "H"         | :hour      | "2026-03-03 11:00:00"
}

type PartBits = Int where 1 <= it < 32

fn request(parts: [Part]) -> Fields {
  var fields = Fields { hour_cycle: :h24 }
  for part in parts {
    match part {
      :year => fields.year = :numeric
      :month => fields.month = :numeric
      :day => fields.day = :numeric
      :weekday => fields.weekday = :short
      :hour => fields.hour = :numeric
    }
  }

  fields
}

fn symbols(parts: [Part], between: Str = "") -> Text {
  parts.map(part => part.letter).join(between)
}

// Each append names itself, as in "3/5 +year 2026", so the text shows which were used.
fn small_locale(singles: [PartBits], ranges: [(PartBits, Part)], appends: PartBits) -> Locale {
  with_patterns(
    singles.map(bits => (symbols(subset(Part.all, bits)), symbols(subset(Part.all, bits), "/"))),
    subset(Part.all, appends).map(part => (part.field, "\{0} +{part.name} \{1}")),
    ranges.map(((bits, differs)) => {
      parts = subset(Part.all, bits)
      unshared = parts.filter(part => Int(part.unit) >= Int(differs.unit))
      (symbols(parts), differs.unit, "{symbols(parts, "/")}~{symbols(unshared, "/")}")
    }),
  )
}

// What a range should be where no range pattern fits, and it isn't one date with two times.
fn without_own_pattern(locale: Locale, parts: [Part], start: LocalTime, differs: Part) -> Text {
  end = at(differs.end)
  date = locale.date_time(start, request(parts))
  shared =
    [Part.year, :month].filter(part => Int(part) < Int(differs) and date.contains("+{part.name}"))
  in_full = "{date} – {locale.date_time(end, request(parts))}"
  if shared.is_empty() { return in_full }

  var text = locale.date_time_range(start, end, request(parts.filter(part => not shared.has(part))))
  if shared.has(:month) and text.count("2026") == 2 { return in_full }
  for part in shared {
    text.add(" +{part.name} {locale.date_time(start, request([part]))}")
  }

  text
}

test "a year or a month is appended once to the whole, just where one date appends it and it's shared" (
  singles: List<PartBits>,
  ranges: List<(PartBits, Part)>,
  appends: PartBits,
) {
  locale = small_locale(singles, ranges, appends)
  start = at("2026-03-03 10:00:00")
  for differs in Part.all {
    for bits in 1..32 {
      parts = subset(Part.all, bits)

      // Other tests cover one date, fields that a range adds, and the other ways to share.
      finest = parts[parts.size - 1]
      needed = Part.all.filter(
        part => part != :weekday and Int(differs.unit) <= Int(part.unit) <= Int(finest.unit)
      )
      if needed.is_empty() or not needed.all(part => parts.has(part)) { continue }
      if ranges.any(range => range.0 == bits and Int(range.1.unit) <= Int(differs.unit)) {
        continue
      }

      if differs == :hour and can_write(locale, parts.filter(part => part != :hour)) { continue }

      if not can_write(locale, parts) {
        expect locale.date_time_range(start, at(differs.end), request(parts)) fails :no_pattern(_)
        continue
      }

      text = locale.date_time_range(start, at(differs.end), request(parts))
      expect text == without_own_pattern(locale, parts, start, differs)
      for mark in ["+year", "+month"] {
        if text.contains(mark) {
          expect locale.date_time(start, request(parts)).contains(mark)
        }
      }
    }
  }
}

fn can_write(locale: Locale, parts: [Part]) -> Bool {
  _ = locale.date_time(at("2026-03-03 10:00:00"), request(parts)) catch _ { return false }
  true
}
