# daterange
A Stet package that writes dates and date ranges from a locale's own patterns. You say which fields
matter. It finds the closest pattern, adjusts the widths, and states a shared year, month or day
only once: "March 3–5", "3.–5. März 2027", "3月3日 19:00～21:30".

Add it to a project with `stet add PATH/TO/daterange local/daterange`.

```stet
import local/daterange { Definition, Fields, Locale, Names }
import time { Date }

fn names(text: Str) -> List<Text> { text.words().map(word => Text(word)) }

fn main() {
  english = Locale.new(Definition {
    patterns: [("MMMd", "MMM d"), ("yMMMd", "MMM d, y")],
    ranges: [
      ("MMMd", :day, "MMM d–d"),
      ("yMMMd", :day, "MMM d–d, y"),
      ("yMMMd", :month, "MMM d – MMM d, y"),
    ],
    range_fallback: `{0} – {1}`,
    date_and_time: `{1}, {0}`,
    months: Names {
      long: names("January February March April May June July August September October November December"),
    },
    weekdays: Names { long: names("Monday Tuesday Wednesday Thursday Friday Saturday Sunday") },
    am_pm: ["AM", "PM"],
    hour_cycle: :h12,
  })

  wanted = Fields { year: :numeric, month: :long, day: :numeric }
  start = Date { year: 2027, month: 3, day: 3 }
  end = Date { year: 2027, month: 3, day: 5 }
  today = Date { year: 2027, month: 1, day: 6 }
  Console.print(english.date(start, wanted))  // March 3, 2027
  Console.print(english.range(start, end, wanted))  // March 3–5, 2027
  Console.print(english.range(start, end, wanted, today))  // March 3–5
}
```

demo/main.stet is an events page in three languages, and demo/locales.stet has fuller English,
German and Japanese locales to copy.

## Calls
| Call | Writes |
|-|-|
| `locale.date(date, wanted)` | a `time.Date` |
| `locale.range(start, end, wanted)` | a range of them, with both ends included |
| `locale.date_time(when, wanted)` | a `zone.LocalTime` |
| `locale.date_time_range(start, end, wanted)` | a range of those |

Each takes `today` as an optional last argument, and then leaves out the year if both ends are in
today's. Each can fail with `:no_fields`, `:needs_time` (a time was asked of a `Date`),
`:ends_before_start` or `:no_pattern(field)`.

In `Fields`, the `year`, `day`, `hour`, `minute` and `second` are `:numeric` or `:two_digit`, the
`weekday` is `:narrow`, `:short` or `:long`, and the `month` is any of those. `hour_cycle` overrides
the locale's clock.

A range adds what it takes to tell its ends apart. With only the month and day wanted, a year-long
one is "March 3, 2026 – March 3, 2027". So give a locale patterns that have the year, even if you
never ask for it.

## Locales
A `Definition` uses the notation of Unicode's CLDR, for the Gregorian calendar.

| Part | What it is | In CLDR |
|-|-|-|
| `patterns` | a skeleton, which lists fields, and the pattern for them | availableFormats |
| `ranges` | a skeleton, the largest unit that differs, and a pattern that repeats fields for the end | intervalFormats |
| `range_fallback` | joins two whole dates where no range pattern fits | intervalFormatFallback |
| `date_and_time` | joins a time, `{0}`, to a date, `{1}` | dateTimeFormats |
| `appends` | for a field, how to add it, `{1}`, to a pattern that lacks it, `{0}` | appendItems, with `{2}` written out |
| `months`, `weekdays` | names from January and from Monday, with optional `standalone_` forms | months, days |
| `am_pm`, `hour_cycle`, `digits` | the two halves of the day, the usual clock, and zero to nine | |

The letters are `y`, `M` and `L` (month), `d`, `E` and `ccc` (weekday), `h`, `K`, `H` and `k` (hour),
`m`, `s` and `a`. Put literal letters in single quotes. Eras, quarters, weeks, time zones and `B`
aren't supported, so leave those patterns out. `Locale.new` refuses, by name, a pattern that has
another letter, that doesn't match its skeleton, or that would share a field in which the ends
differ.

## What's proved
These are proved of the choice of which fields to write for which end, for every locale, request
and pair of ends:
- A field is shared only when it and every larger field agree at both ends.
- Ends that agree down to the smallest field wanted are one date, with no field added.
- If the call succeeds, every field that was asked for is written. The one exception is the year,
  which is left out exactly when both ends are in today's and something else was asked for.
- From the largest field that differs down to the smallest that's wanted, the year, month, day,
  hour, minute and second are written for both ends. The one exception is that a weekday stands for
  its date if no other part of the date is to be shown, and the ends are under a week apart.
- A request for some field, with its ends in order, is only refused for lack of a pattern.

The rest is only tested: turning those fields into names and digits, reading patterns, which pattern
is closest, the widths, that a range shares all that its locale lets it, and that a locale with
enough patterns succeeds. One test reads the finished text back, for every set of fields and every
way that two ends can differ.
