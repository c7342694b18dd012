# Notes

## Open questions about the spec
None.

## Rules that must always hold
1. A field is stated once for both ends of a range, or for several runs of a list, only if it and
   every larger field agree throughout them.
2. Two ends that agree down to the smallest field wanted are written as one date.
3. Every field that I ask for is written, for every run of a list, or else I get an error. Only the
   year (rule 4) and the minute (rule 11) may be left out.
4. A year that I ask for is left out only if I said what today is, and the whole date, range or list
   is in that year.
5. A range never hides how its ends differ: a year-long event can't read like a one-day one.
6. A field that can be shared is stated once, wherever the locale has a way to do that: a range
   pattern, one date with two times, or an append. A year or month that's appended is stated once
   when it and every larger field agree at both ends, and never otherwise. The exception is a month
   whose range would still have the year twice: then both dates are written in full.
7. A request that the locale has patterns for isn't refused for lack of one.
8. Passing `today` never turns an answer into a refusal. And if every month is the kind that I
   wanted (a name or a number) without `today`, so it is with `today`.
9. A minute that an append puts with an hour, or a second with a minute, always has two digits.
10. A list's text names exactly the days, months or years that I gave, each once and in order. That
    holds however I ordered, split or repeated them, and in every locale that's accepted.
11. A minute that I ask for is left out only if I chose `omit_zero_minute`, it's zero at both ends,
    and that doesn't leave me a bare hour.
12. No frame holds a month of the other kind.

## Other rules that a user would notice
### Choosing a pattern
- A pattern with a field that wasn't asked for is never used, and nor is one on the other clock.
- The closest pattern needs the fewest fields appended (the weekday aside), then keeps the month a
  name or a number as asked, then has the weekday, and then has the nearest widths. The first wins
  a tie, as does the first of several appends for one field.
- A date and a time are written apart and joined, unless one pattern has just those fields, with the
  month a name or a number as asked. If they can't be written apart, the closest pattern is used.
- One field by itself needs no pattern, except for an hour on the 12-hour clock.
- A pattern's numeric month never becomes a name, or the reverse. So a locale with only "M/d" writes
  a number even if a name was asked for. A range pattern with the other kind of month is used only
  if none fits, and one date would have that kind too.
- A locale's own width is kept if its skeleton has the width that was asked for. But the year is
  always as wide as asked, and minutes and seconds never lose their padding.
- Years aren't padded, even by "yyyy", and the year before 1 is written as 0.
- A missing list of narrow or short names is replaced by the next wider one.

### Ranges
- Ends are compared to the millisecond, so a range that goes backward by less than its smallest
  field is refused too.
- With neither a range pattern nor an append, both dates are written in full, since sharing would
  mean guessing the word order.
- Where ends on one day are one date with two times, that date has its own closest pattern, even if
  its month is then a number and not a name.
- A range pattern is written as the locale has it, even where it repeats a field that agrees and
  that one date would get by an append.
- A year or a month is only appended to a whole range if the locale can write one date with all of
  the fields. A range pattern for the other fields isn't enough.
- The package's own pattern for one field counts as a pattern. So if a date starts from its year or
  its month alone, and appends the rest, a range doesn't share that field by its append. If that's
  the year, it doesn't share the month either, unless a range pattern shares the year.
- A month that a range adds is a short name, so a name is the kind that's wanted for it. An hour
  that it adds is on the chosen clock.
- A narrow or short name widens, only as far as it takes, if the other end has it too in either
  form and at any width ("Mar–May", not "M–M"). That goes for one that a pattern or a frame chose.

### Whole hours
- A minute is zero whatever its seconds are, so 19:00:45 is on the hour if they aren't wanted.
- A locale that can only write the hour without the minute if it has today's year keeps the year,
  and drops the minute.
- Whether an hour would be bare goes by the same call without the minute, with the same `today`. So
  if that call keeps the year for its month's sake and is then bare, the minute stays, and the year
  may go after all.
- A letter is any character in Unicode's general category L. One in a template, or in a pattern
  that doesn't have the hour, doesn't mark an hour.

### Lists
- A list's names are compared at the ends of its runs, after merging. A month or a weekday that's
  only inside a run widens nothing.
- A `range_fallback` with {1} before {0} puts a run's end before its start.
- Only a frame states a field once for several runs. An appended year or month stays with its run.
- A frame needs the kind of month that was wanted even in a locale whose dates all have the other.
- A list that's refused for lack of a pattern names the field that its first unwritable run lacks,
  outside any frame.

### Definitions
- A template with a placeholder inside quotes is refused.
- A frame's pattern has no braces but its {0}, even in quotes. Its skeleton may have a time field,
  though it then fits no list.
- Only a field counts as a number that can't directly follow another. A literal digit doesn't, and
  nor does a name that has digits, such as "3月".
