# daterange
A Stet package that writes dates and date ranges from a locale's own patterns. You say which fields
matter. It finds the closest pattern, adjusts the widths, and states a shared year, month or day
only once: "March 3–5", "3.–5. März 2027", "3月3日 19:00～21:30". It writes lists of dates too:
"March 3–5, 10, and 12, 2027".

Add it to a project with `stet add PATH/TO/daterange local/daterange`.

```stet
import local/daterange { DateRange, Definition, Fields, ListTemplates, Locale, Names }
import time { Date }

fn names(text: Str) -> List<Text> { text.words().map(word => Text(word)) }

fn main() {
  english = Locale.new(Definition {
    patterns: [("MMMd", "MMM d"), ("yMMMd", "MMM d, y")],
    ranges: [
      ("MMMd", :day, "MMM d–d"),
      ("yMMMd", :day, "MMM d–d, y"),
      ("yMMMd", :month, "MMM d – MMM d, y"),
      ("d", :day, "d–d"),
    ],
    range_fallback: `{0} – {1}`,
    date_and_time: `{1}, {0}`,
    months: Names {
      long: names("January February March April May June July August September October November December"),
    },
    weekdays: Names { long: names("Monday Tuesday Wednesday Thursday Friday Saturday Sunday") },
    am_pm: ["AM", "PM"],
    hour_cycle: :h12,
    list_templates: ListTemplates {
      two: `{0} and {1}`,
      start: `{0}, {1}`,
      middle: `{0}, {1}`,
      end: `{0}, and {1}`,
    },
    frames: [("yMMMd", :day, `MMM {0}, y`), ("MMMd", :day, `MMM {0}`), ("yMMMd", :month, `{0}, y`)],
  })

  wanted = Fields { year: :numeric, month: :long, day: :numeric }
  start = Date { year: 2027, month: 3, day: 3 }
  end = Date { year: 2027, month: 3, day: 5 }
  today = Date { year: 2027, month: 1, day: 6 }
  Console.print(english.date(start, wanted))  // March 3, 2027
  Console.print(english.range(start, end, wanted))  // March 3–5, 2027
  Console.print(english.range(start, end, wanted, today))  // March 3–5

  encore = Date { year: 2027, month: 3, day: 10 }
  shows = [DateRange { start, end }, DateRange { start: encore, end: encore }]
  Console.print(english.list(shows, wanted))  // March 3–5 and 10, 2027
}
```

demo/main.stet is an events page in three languages, and demo/locales.stet has fuller English,
German and Japanese locales to copy.

## Calls
| Call | Writes |
|-|-|
| `locale.date(date, wanted)` | a `time.Date` |
| `locale.range(start, end, wanted)` | a range of them, with both ends included |
| `locale.date_time(when, wanted)` | a `zone.LocalTime` |
| `locale.date_time_range(start, end, wanted)` | a range of those |
| `locale.list(ranges, wanted)` | a list of `DateRange`s, as one phrase (see "Lists") |

Each takes `today` as an optional last argument, and then leaves out the year if both ends are in
today's. Each can fail with `:no_fields`, `:needs_time` (a time was asked of a `Date`),
`:ends_before_start` or `:no_pattern(field)`. A list can also fail with `:empty_list` or
`:no_list_templates`.

In `Fields`, the `year`, `day`, `hour`, `minute` and `second` are `:numeric` or `:two_digit`, the
`weekday` is `:narrow`, `:short` or `:long`, and the `month` is any of those. `hour_cycle` overrides
the locale's clock, and `omit_zero_minute` leaves out ":00" (see "Whole hours").

A range adds what it takes to tell its ends apart. With only the month and day wanted, a year-long
one is "March 3, 2026 – March 3, 2027". So give a locale patterns or an append for the year, even
if you never ask for it.

Passing `today` never costs the answer, or spoils the month. A call or a list gives just what it
would without `today`, be that a text or a refusal, if:
- the locale can't write it without the year,
- a numeric month is the only other field that you asked for, so "3/2027" doesn't become "3", or
- leaving out the year would write some month as the other kind than you wanted, and keeping it
  wouldn't, so "May 5, 2027" doesn't become "5/5".

A month's *kind*, name or number, goes by its pattern's skeleton, so Japanese's "M月" for "MMM" is a
name. To have the year left out, give a locale patterns without it too, such as "MMMd" beside
"yMMMd".

## Whole hours
Set `omit_zero_minute: true` in `Fields` to get the minute only where it's needed. It's off unless
you set it, and only matters if both the hour and the minute are wanted.

| Times | Off | On |
|-|-|-|
| 19:00 | 7:00 PM | 7 PM |
| 19:00 to 21:00 | 7:00–9:00 PM | 7–9 PM |
| 19:00 to 21:30 | 7:00–9:30 PM | 7:00–9:30 PM |

If the minute is zero at both ends, the text is what you'd get by not asking for the minute.
Otherwise both ends keep theirs. You also get just what you would with the choice off if the second
is wanted, if the locale can't write the hour without the minute, or if the hour would be bare. So
the choice never costs a field or the answer.

An hour is *bare* if the pattern or range pattern that writes it has no AM or PM, and no literal
letter in any script, such as "Uhr" or "時". "March 3, 19 – 21" would read as days, so it's
"March 3, 19:00–21:00". Any letter counts as marking an hour, even one in a word for "to". An hour
that you ask for without the minute may still be bare.

The rules for `today` come last. If the result would be a refusal or have the other kind of month,
and the same call without `today` wouldn't, you get that call's text.

So give a locale patterns for "h" and "H" beside "hm" and "Hm". Without one for "h", a 12-hour time
keeps its ":00". So does a 24-hour time, without one for "H" that has a letter.

## Lists
`list` sorts its ranges, and merges those that overlap or are adjacent in the smallest field wanted:
days (for a weekday too), months or years. What's left are its *runs*. A single run is written just
as `range` would write it. Several need the locale's `list_templates`.

The fields are chosen once, as for a range from the list's first day to its last. That decides the
added fields, today's year and two-digit years. A name widens throughout the list if any two ends of
runs would look alike: "J, M, and S 2027", but "Jan, Mar, May, and Sep 2027".

A *frame* states a year or a month once around two or more neighboring runs, and is one item of the
list around it. For each longest stretch of runs that lie wholly in one year:

1. If it lies in one month, it gets a frame by day: "March 3 and 10, 2027".
2. Otherwise, or failing that, it gets a frame by month: "March 3 and May 5, 2027".
3. Within that frame, or failing that without it, each longest stretch that lies wholly in one month
   gets a frame by day: "March 3 and 10, April 7 and 14, and May 5, 2027".

A frame fails if none fits, if the locale can't write its contents, or if any month inside it would
be the other kind than you wanted. Each run is written as a range, with every field that no frame
around it states. So give a locale patterns for a frame's contents, such as "MMMd" and "d". A day in
a frame is a plain number unless the locale has a pattern for "d".

The first refusal that applies is given: `:needs_time`, `:no_fields`, `:empty_list`,
`:ends_before_start` (for any range), `:no_list_templates`, `:no_pattern(field)`.

## Locales
A `Definition` uses the notation of Unicode's CLDR, for the Gregorian calendar.

| Part | What it is | In CLDR |
|-|-|-|
| `patterns` | a skeleton, which lists fields, and the pattern for them | availableFormats |
| `ranges` | a skeleton, the largest unit that differs, and a pattern that repeats fields for the end | intervalFormats |
| `range_fallback` | joins two whole dates where no range pattern fits | intervalFormatFallback |
| `date_and_time` | joins a time, `{0}`, to a date, `{1}` | dateTimeFormats |
| `appends` | for a field, how to add it, `{1}`, to a pattern that lacks it, `{0}` | appendItems, with `{2}` written out |
| `months`, `weekdays` | names from January and from Monday, with optional `standalone_` forms | months, days |
| `am_pm`, `hour_cycle`, `digits` | the two halves of the day, the usual clock, and zero to nine | |
| `list_templates` | `two` joins two items. With more, `end` joins the last two, `middle` puts each earlier one before those, and `start` the first. Each must have `{0}` before `{1}` | listPatterns |
| `frames` | a skeleton, `:day` or `:month`, and a pattern with `{0}` for a list of the other fields | |

Where an append puts an hour and a minute together, whichever is appended, the minute has two
digits: "10:05". So has the second, where one puts a minute and a second together. A pattern that
has both fields keeps its own widths.

If no range pattern fits, a shared year or month that one date gets by an append is appended once to
a range of the other fields, the year first: "March 3–5 (2026)". But if the month would be appended
to a range that still has the year twice, both dates are written in full:
"2027年3月3日～2027年3月5日". Any other appended field stays with its own end. Ends on one day are
still one date with two times, where the locale can write that.

A frame by day has just its skeleton's year and month, whichever it has, and a frame by month has
just the year. Either must share a field and leave one for `{0}`, or `Locale.new` refuses it. It
fits if its skeleton has just the fields to be written, with the month a name or a number as wanted.
The nearest widths win, and then the first. So give a frame for "MMMd" beside the one for "yMMMd",
to use inside a frame by month, or once today's year is left out.

CLDR has many languages' long dates only in dateFormats, so add those to `patterns` too, as
"yMMMMd" and "yMMMMEEEEd".

The letters are `y`, `M` and `L` (month), `d`, `E` and `ccc` (weekday), `h`, `K`, `H` and `k` (hour),
`m`, `s` and `a`. Put literal letters in single quotes. An apostrophe is two of them, in a template
too: `dall''{0} all''{1}`. Eras, quarters, weeks, time zones and `B` aren't supported, so leave
those patterns out.

`Locale.new` refuses, by name, a pattern that has another letter, that doesn't match its skeleton,
or that would share a field in which the ends differ. It also refuses a long name that stands for
two months or two weekdays, and an AM that's the same as PM if any pattern has them. A list template
with `{1}` before `{0}` is refused as `:list_out_of_order`, since it would write "March 10 and 3".
Other templates may have `{1}` first.

A pattern, a range pattern or a frame with one number directly after another is refused as
`:numbers_run_together`, unless the second is "mm" or "ss". So "HHmm" is accepted, but not "MMdd",
whose "112" could be January 12 or November 2. Numbers that only a template or a frame's `{0}` puts
together aren't refused.

## What's proved
These hold for every locale and request. All but the last group are about the four calls that write
one date or one range. They go by a locale's patterns as they were read, and reading is only tested.

Where a rule says that a field is "stated once", what's proved is that it isn't repeated for a
range's end, or by a run inside a frame. That no part of a text is doubled in some other way is only
tested.

The rules about a bare hour and a month's kind go by marks that the package carries from each
pattern to the finished phrase. That those marks are right is only tested.

**Which fields are written**
- A field is shared only when it and every larger field agree at both ends.
- Ends that agree down to the smallest field wanted are one date, with no field added.
- If the call succeeds, every field that was asked for is written. Only the year and the minute can
  be left out.
- The year is left out only when both ends are in today's, and more than a numeric month was asked
  for with it. It's then always left out if the locale has patterns for the rest, unless that would
  write the month as the other kind and keeping it wouldn't.
- If the month is the kind that was wanted without `today`, so it is with `today`.
- The minute is left out only with `omit_zero_minute`, when it's zero at both ends, the hour is
  wanted and the second isn't. You then get the text of the same call without the minute (and
  without `today`, if the year has to stay), and the other rules here are about that call. If that
  call would be refused, or its hour would be bare, the minute is kept.
- Leaving out the minute never leaves a bare hour.
- For any other times or fields, `omit_zero_minute` changes nothing.
- From the largest field that differs down to the smallest that's wanted, the year, month, day,
  hour, minute and second are written for both ends. The one exception is that a weekday stands for
  its date if no other part of the date is to be shown, and the ends are under a week apart.
- Nothing else is added, apart from the month of an added day and the AM or PM of an added hour.

**What's stated once**

A range pattern *fits* if it has just the fields to be written, with the month a name or a number as
wanted, and is for the ends' difference or a larger one.
- Of those that fit, the search finds one for the smallest difference, and then the nearest widths.
- A field is stated once if a pattern that fits is meant for ends that agree in it, as one by day is
  for the month. The exception is a locale in which such a pattern repeats the field anyway.
- Ends on one day have their date stated once, if the locale can write the date and the times apart.
  The times then share what their own range patterns allow. But if a pattern that fits is meant for
  one day, that pattern decides.
- A year or a month that's written by an append is stated once exactly when it and every larger
  field agree at both ends. The exception is such a month in a text that has the year twice, which
  is always written twice too.

**When a call is refused**
- It fails with the first of these that applies: `:needs_time` if a time is asked of `date` or
  `range`, `:no_fields` if nothing is asked for, and `:ends_before_start` if the ends are out of
  order. Any other call can only fail with `:no_pattern`.
- It doesn't fail with `:no_pattern` if a range pattern fits, or if patterns and appends cover the
  fields to be written, either together or as a date and a time. One pattern with just those fields
  is enough. So is an append for each field, with a pattern for "h" if the clock has 12 hours.
- A call that's refused with `today` gets the same refusal without it. One that can't be written
  without the year gives just what it would without `today`.
- A call that's refused with `omit_zero_minute` gets the same refusal without it.
- No call panics, and nor does `Locale.new`.

**The text**
- Each symbol is filled from its own field and its own end, in the names and digits that the
  definition supplied, and the text is just those and the literal text that was put around them.
- A year has two digits only if that was asked for, and the ends' years are under 100 apart.
- A minute or a second has two digits if a range added it, or it was asked for as `:two_digit`. So
  has a minute that an append puts with an hour, and a second that one puts with a minute. That a
  `:numeric` one keeps its pattern's padding, as in "10:05", is only tested.
- Ends in different months never get the same name for them, in any mix of forms and widths. Nor do
  ends on different weekdays, unless their days are written. Names are compared byte for byte.
- No locale has one long name for two months or two weekdays, or a pattern with an AM that's the
  same as PM.

**Lists**
- The runs name exactly the days, months or years that were given, each once and in order, and no
  two of them are adjacent. A single run gives just what `range` does.
- With several runs, each is written once and in that order. Each has the fields that a range from
  the list's first day to its last would have. Each field is stated once for it, by the run itself
  or by one frame around it.
- A frame only states a year or a month, and only if it and every larger field agree throughout its
  runs. A run only shares a field if it and every larger one agree at its two ends.
- Every field that was asked for is written for every run. Only today's year may go, and only if the
  whole list is in it.
- Down to the smallest field wanted, a year, month or day that isn't the same all through the list
  is written too, unless weekdays stand for their dates within one week.
- No narrow or short name is used if it would make any two ends look alike, except for a weekday
  whose day is written.
- A year has two digits only if that was asked for, and the first and last years are under 100
  apart.
- The search for a frame finds one that fits if there is one, and one with the nearest widths.
- The text is just the runs and the frames, each filled from its own dates, and joined by the
  locale's four templates, each in its place.
- The runs and the frames are in order in the text, in every locale. A definition isn't accepted if
  one of its list templates has `{1}` before `{0}`.
- A list gets the first refusal that applies, in the order given under "Lists". Several runs aren't
  refused with `:no_pattern` if the locale can write one date with their fields.
- A list that can't be written without the year gives what it would without `today`. So does one
  that would have a month of the other kind without the year, and none with it.
- No run inside a frame has a month of the other kind.
- `list` never panics.

## What's only tested
- Reading patterns, skeletons, frames and templates: that `Locale.new` reads them rightly, accepts a
  good definition, and gives a bad one the right error. It's proved to keep each pattern, frame and
  list template, and which fields have an append, but not the text of the other templates.
- That a definition with two numbers run together is refused. Every two symbols are tried.
- Which hours are bare, and which months are the other kind. Generated locales mark both in their
  text, and compare calls with and without `today` and `omit_zero_minute`.
- Which pattern is closest for one date, and that the first wins a tie. Generated locales compare
  the choice for a date with a plain ranking.
- That a range pattern with the other kind of month is used if none fits, and only where one date
  would have that kind too.
- That the literal text and the word order are those of the patterns that were found, and which
  template joins two parts. That includes putting a range's start before its end.
- That a month, day, weekday or hour has the right width in the text, and the hour the right clock.
  Choosing a width, adjusting one symbol to it and widening it are each proved, but not the whole
  path.
- That a range appends to the whole only what one date gets by an append, the year first, and writes
  the other fields by the usual rules, and that it's two dates in full only where those would have
  the year twice. Generated locales compare the whole text with that recipe.
- That an append pads no other minute or second.
- That the package keeps track of every field that it appends. The proved rules about appends only
  cover the fields that it has marked as appended.
- Which stretches of a list get which frames, that a frame is used wherever the rules call for one,
  and that the first wins a tie. Generated locales compare the whole text with a slow model.
- That a run in a list is worded as its range would be, and that a list's names are no wider than
  they need to be.
- That ordering, splitting or repeating a list's ranges leaves its text the same.
- Speed. test/long_list.stet writes 100,000 separate dates, which takes about 0.1 s.
- Which field `:no_pattern` names, and the wording of some errors.

Other tests read the finished text back, for every set of fields and every way that two ends can
differ. They also check the whole text at generated widths, and compare CLDR's Czech with what ICU
writes. All that's checked at run time is the caller's definition and request.

The claims are at the top of the functions that they're about, starting in daterange.stet. Their
terms are defined in src/rules.stet, src/catalog_rules.stet, src/layout_rules.stet and
src/spelling.stet.
