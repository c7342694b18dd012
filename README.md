# daterange
This Stet package writes dates, ranges and lists of dates in any language, from patterns that you
supply. You say which fields matter. It finds the closest pattern, adjusts the widths, and states a
shared year, month or day only once: "March 3–5", "3.–5. März 2027", "3月3日 19:00～21:30" or
"March 3–5, 10, and 12, 2027".

## An example
Add the package to a project with `stet add PATH/TO/daterange local/daterange`. This program then
prints the texts in its comments.

```stet
import local/daterange { DateRange, Definition, Fields, ListTemplates, Locale, Names }
import time { Date }

fn names(text: Str) -> List<Text> { text.words().map(word => Text(word)) }

fn main() {
  english = Locale.new(Definition {
    patterns: [("MMMd", "MMM d"), ("yMMMd", "MMM d, y")],
    ranges: [
      ("MMMd", :day, "MMM d–d"),
      ("yMMMd", :day, "MMM d–d, y"),
      ("yMMMd", :month, "MMM d – MMM d, y"),
      ("d", :day, "d–d"),
    ],
    range_fallback: `{0} – {1}`,
    date_and_time: `{1}, {0}`,
    months: Names {
      long: names("January February March April May June July August September October November December"),
    },
    weekdays: Names { long: names("Monday Tuesday Wednesday Thursday Friday Saturday Sunday") },
    am_pm: ["AM", "PM"],
    hour_cycle: :h12,
    list_templates: ListTemplates {
      two: `{0} and {1}`,
      start: `{0}, {1}`,
      middle: `{0}, {1}`,
      end: `{0}, and {1}`,
    },
    frames: [("yMMMd", :day, `MMM {0}, y`), ("MMMd", :day, `MMM {0}`), ("yMMMd", :month, `{0}, y`)],
  })

  wanted = Fields { year: :numeric, month: :long, day: :numeric }
  start = Date { year: 2027, month: 3, day: 3 }
  end = Date { year: 2027, month: 3, day: 5 }
  today = Date { year: 2027, month: 1, day: 6 }
  Console.print(english.date(start, wanted))  // March 3, 2027
  Console.print(english.range(start, end, wanted))  // March 3–5, 2027
  Console.print(english.range(start, end, wanted, today))  // March 3–5

  encore = Date { year: 2027, month: 3, day: 10 }
  shows = [DateRange { start, end }, DateRange { start: encore, end: encore }]
  Console.print(english.list(shows, wanted))  // March 3–5 and 10, 2027
}
```

demo/locales.stet has fuller English, German and Japanese locales to copy, and demo/main.stet uses
them for an events page.

## Writing a date or a range
| Call | Writes |
|-|-|
| `locale.date(date, wanted)` | a `time.Date` |
| `locale.range(start, end, wanted)` | a range of dates, with both ends included |
| `locale.date_time(when, wanted)` | a `zone.LocalTime` |
| `locale.date_time_range(start, end, wanted)` | a range of local times |

`wanted` is a `Fields`. Its `year`, `day`, `hour`, `minute` and `second` are `:numeric` or
`:two_digit`, its `weekday` is `:narrow`, `:short` or `:long`, and its `month` is any of those. Its
`hour_cycle` overrides the locale's clock.

A range adds what it takes to tell its ends apart. With only the month and day wanted, a year-long
range is "March 3, 2026 – March 3, 2027".

## Writing a list
`locale.list(ranges, wanted)` writes any number of `DateRange`s as one phrase. It sorts them, and
merges those that overlap or are adjacent in the smallest field wanted, be that days (for a weekday
too), months or years. What's left are the list's *runs*. A single run is written just as `range`
would write it, and several need the locale's `list_templates`.

The fields are chosen once, as for a range from the list's first day to its last. That decides the
added fields, today's year and two-digit years. A *frame* states a year or a month once around
neighboring runs, as in "March 3 and 10, 2027". Each run is written as a range, with every field
that no frame around it states.

## Leaving out today's year
Every call takes `today` as an optional last argument, and then leaves out the year if all of its
dates are in today's. But you get just what you would without `today`, be that a text or a refusal,
in these cases:
- You asked for only the year, or only the year and a numeric month, so "3/2027" doesn't become "3".
- The locale can't write the call without the year.
- Leaving out the year would write some month as the other kind than you wanted, and keeping it
  would give a text that doesn't. So "May 5, 2027" doesn't become "5/5".

A month's *kind* is a name or a number. It goes by the pattern's skeleton, so Japanese's "M月" for
"MMM" is a name.

## Leaving out ":00"
If you want the hour and the minute, set `omit_zero_minute: true` in `Fields` to get "7–9 PM" for
"7:00–9:00 PM". Where the minute is zero at both ends, you then get the text of the same call
without the minute. Otherwise both ends keep theirs, as in "7:00–9:30 PM".

You also get just what you would with the choice off if the second is wanted, if the locale can't
write the hour without the minute, or if the hour would be bare. An hour is *bare* if the pattern
that writes it has no AM or PM, and no literal letter in any script, such as "Uhr" or "時". So
"March 3, 19:00–21:00" doesn't become "March 3, 19 – 21", which would read as days.

The rules for `today` come last. If the result would be a refusal or have the other kind of month,
and the same call without `today` wouldn't, you get that call's text.

## When a call is refused
A call fails with the first of these that applies.

| Error | Why |
|-|-|
| `:needs_time` | A time was asked of `date`, `range` or `list`. |
| `:no_fields` | No field was asked for. |
| `:empty_list` | The list has no ranges. |
| `:ends_before_start` | A range, or any range of a list, ends before it starts. |
| `:no_list_templates` | The list has several runs, and the locale has no templates to join them. |
| `:no_pattern(field)` | The locale can't write that field with the rest. |

## Defining a locale
A `Definition` uses the notation of Unicode's CLDR, so you can copy its data.

| Part | What it is | In CLDR |
|-|-|-|
| `patterns` | a skeleton, which lists fields, and the pattern for them | availableFormats |
| `ranges` | a skeleton, the largest unit that differs, and a pattern that repeats fields for the end | intervalFormats |
| `range_fallback` | joins two whole dates where no range pattern fits | intervalFormatFallback |
| `date_and_time` | joins a time, `{0}`, to a date, `{1}` | dateTimeFormats |
| `appends` | for a field, how to add it, `{1}`, to a pattern that lacks it, `{0}` | appendItems, with `{2}` written out |
| `months`, `weekdays` | names from January and from Monday, with optional `standalone_` forms | months, days |
| `am_pm`, `hour_cycle`, `digits` | the two halves of the day, the usual clock, and zero to nine | |
| `list_templates` | `two` joins two items. With more, `end` joins the last two, `middle` puts each earlier one before those, and `start` the first. Each must have `{0}` before `{1}` | listPatterns |
| `frames` | a skeleton, `:day` or `:month`, and a pattern with `{0}` for a list of the other fields | |

The letters are `y`, `M` and `L` (month), `d`, `E` and `ccc` (weekday), `h`, `K`, `H` and `k`
(hour), `m`, `s` and `a`. Put literal letters in single quotes. An apostrophe is two of them, in a
template too: `dall''{0} all''{1}`.

### Which patterns to give
- Give patterns or an append for the year even if you never ask for it, since a range may add it.
- Give patterns without the year too, such as "MMMd" beside "yMMMd", so that today's can be left
  out.
- Give "h" beside "hm", and an "H" that has a letter beside "Hm", so that ":00" can be left out.
- Give a frame for "MMMd" beside the one for "yMMMd", and patterns for a frame's contents, such as
  "MMMd" and "d". Without one for "d", a day in a frame is a plain number.
- CLDR has many languages' long dates only in dateFormats, so add those to `patterns` too, as
  "yMMMMd" and "yMMMMEEEEd".

### Appends
If no range pattern fits, a shared year or month that one date gets by an append is appended once to
a range of the other fields, the year first: "March 3–5 (2026)". But if the month would be appended
to a range that has the year twice, both dates are written in full: "2027年3月3日～2027年3月5日". Any other
appended field stays with its own end.

Where an append puts an hour and a minute together, whichever is appended, the minute has two
digits: "10:05". So has the second, where an append puts it together with a minute. A pattern that
has both fields keeps its own widths.

### Frames
A frame by day has just its skeleton's year and month, whichever it has, and a frame by month has
just the year. A frame holds two or more runs, and is one item of the list around it. Each longest
stretch of runs that lie wholly in one year is framed like this:

1. If it lies in one month, it gets a frame by day.
2. Otherwise, or failing that, it gets a frame by month: "March 3 and May 5, 2027".
3. Within that frame, or failing that without it, each longest stretch that lies wholly in one month
   gets a frame by day: "March 3 and 10, April 7 and 14, and May 5, 2027".

A frame fits if its skeleton has just the fields to be written, with the kind of month that's
wanted. The nearest widths win, and then the first. Framing fails if none fits, if the locale can't
write the contents, or if any month inside would be the other kind.

### What `Locale.new` refuses
Its error says which part of the definition is at fault. These are the faults to watch for:
- A pattern has another letter, doesn't match its skeleton, or would share a field in which the ends
  differ.
- A frame shares no field, or leaves none for `{0}`.
- A pattern, a range pattern or a frame has one number directly after another, and the second isn't
  "mm" or "ss" (`:numbers_run_together`). So "HHmm" is accepted, but not "MMdd", whose "112" could
  be January 12 or November 2.
- A list template has `{1}` before `{0}` (`:list_out_of_order`). Other templates may have that
  order.
- One long name stands for two months or two weekdays, or AM is the same as PM and some pattern has
  them.

## Limits
- The calendar is the Gregorian one. Eras, quarters, weeks, time zones and `B` aren't supported, so
  leave those patterns out.
- Times are wall-clock times, so a range in the hour when the clocks go back may be refused, or be
  written as one time.
- Appends go in a fixed order, which can give "7 PM:05".
- Two single apostrophes in a template are read as quotes, and vanish.
- A range pattern can have a number where one date has a name. CLDR's Czech writes "3. října 2027",
  but "3.–5. 10. 2027".
- `k` writes the midnight that starts a day as 24.
- An hour that you ask for without the minute may be bare. Any letter counts as marking an hour,
  even one in a word for "to".
- Numbers that only a template or a frame's `{0}` puts together aren't refused.
- Names are compared byte for byte.

## What's proved
These hold for every locale and request. They go by a locale's patterns as they were read, and by
marks that say which hours are bare, which months are the other kind and which fields were appended.
A rule that speaks only of a range isn't proved of each run in a longer list.

**Rules given above**
- Today's year and ":00" are left out just where their sections say, and `today` never turns a month
  into the other kind. Without its ":00", the text is that of the call without the minute.
- Refusals come in the order given. A call that's refused with `today` or `omit_zero_minute` gets
  the same refusal without it.
- A range states an appended year or month once just where "Appends" says, and the minutes and
  seconds described there have two digits.
- The search for a frame finds one that fits if there is one, with the nearest widths. No run inside
  a frame has the other kind of month.
- No locale is accepted with a list template out of order, or with long names or an AM and PM that
  would be mixed up.

**Which fields are written**
- Every field that was asked for is written, for every run, apart from today's year and ":00".
- A range whose ends agree down to the smallest field wanted is one date, with no field added.
- Otherwise the year, month, day, hour, minute and second are written for both ends, from the
  largest that differs down to the smallest that's wanted. But a weekday stands for its date if no
  other part of the date is to be shown, and the ends are under a week apart. Nothing else is added,
  apart from the month of an added day and the AM or PM of an added hour.
- A list's runs name exactly the days, months or years that were given, and no two are adjacent. A
  single run gives what `range` does. Several are each written once and in order, with the fields of
  a range from the first day to the last, each stated by the run or by one frame around it.

**What's stated once**
- A range, a run or a frame shares a field only if it and every larger field agree throughout.
- A range pattern fits if it has just the fields to be written, with the kind of month that's
  wanted, and is for the ends' difference or a larger one. Of those, the search finds one for the
  smallest difference, and then with the nearest widths.
- A range states a field once if a pattern that fits is meant for ends that agree in it, unless such
  a pattern repeats the field anyway.
- A range within one day has its date once if the locale can write the date and the times apart,
  and the times share what their own range patterns allow. But if a pattern that fits is meant for
  one day, that pattern decides.

**The text**
- It's just the chosen patterns, frames and templates, with each symbol filled from its own field
  and its own date, in the definition's names and digits. Each list template is used in its own
  place.
- A year has two digits only if that was asked for, and the first and last years are under 100
  apart.
- A minute or a second has two digits if a range added it, or it was asked for as `:two_digit`.
- Ends in different months never get the same name, in any mix of forms and widths, and nor do ends
  on different weekdays unless their days are written. In a list, no narrow or short name is used if
  it would make any two ends look alike: "J, M, and S", but "Jan, Mar, May, and Sep".

**Failures**
- A date or a range isn't refused with `:no_pattern` if a range pattern fits, or if patterns and
  appends cover its fields, together or as a date and a time. One pattern with just those fields is
  enough. So is an append for each field, with a pattern for "h" if the clock has 12 hours.
- Several runs aren't refused with `:no_pattern` if the locale can write one date with their fields.
- No call panics, and nor does `Locale.new`.

## What's only tested
Only tests check that:
- `Locale.new` reads a definition rightly, and refuses the other faults with the right errors. It's
  proved to keep each pattern, frame and list template, and which fields have an append, but not the
  text of the other templates.
- The marks for a bare hour, a month's kind and an appended field are right.
- No part of a text is doubled. "Stated once" is proved only in the sense that a field isn't
  repeated for a range's end, or by a run inside a frame.
- One date gets the closest pattern, the first pattern or frame wins a tie, and a range uses a
  pattern with the other kind of month only where one date would.
- The literal text and the word order are the patterns' own, the right template joins two parts, and
  a range's start comes before its end.
- A month, day, weekday or hour has the right width in the finished text, and the hour the right
  clock. A `:numeric` minute or second keeps its pattern's padding, and appends pad no others.
- A range appends to the whole only what one date appends, the year first, and writes the rest by
  the usual rules. It's two dates in full only where the rest would have the year twice.
- A list has the frames that the rules call for, each run is worded as its range would be, and no
  name is wider than it needs to be. Ordering, splitting or repeating its ranges changes nothing.
- `:no_pattern` names the right field, and errors have the right wording.
- Long lists are fast. test/long_list.stet writes 100,000 separate dates, in about 0.1 s.

The tests read finished texts back, compare generated locales with slow models, and compare CLDR's
Czech with what ICU writes. All that's checked at run time is the caller's definition and request.

## Where things are
daterange.stet has the public calls, and src/choices.stet decides what each one writes. A claim is
at the top of the function that it's about, and its terms are defined in src/rules.stet,
src/spelling.stet or a file that ends in _rules.stet. NOTES.md has the rules that must always hold,
and the finer ones that aren't given here.
