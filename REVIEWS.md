# Reviews

## 2027-01-07, at 67dc1cc
**No bug found.** Each answer that I checked follows SPEC.md, README.md and NOTES.md, though the
owner may not want those listed below.

### What I tried
All of it went through a separate program that added the package with `stet add`.
- The README's example, which prints what it says.
- All 805 locales of ICU 72. Each is accepted once its faulty or unsupported patterns are left out.
  Of 2,497 different patterns with supported skeletons, 40 were refused, each by name.
- 37,632 dates and ranges in 224 of those locales, beside ICU's own text. I read samples of each kind
  of difference. They came from the package's own rules, such as the fields that a range adds, or
  from data that I hadn't copied, such as dateFormats.
- 20,000 English lists made from known days, out of order and overlapping. Each read back as just
  those days.
- Mixed fields and widths in the three samples, noon and midnight, the years 0 and 9999, whole hours
  with `today`, and small locales that rely on appends.
- 1.8 million separate days in a list (1.4 s, or 2.7 s with all of CLDR's English), and 1.8 million
  repeats of two days (0.3 s).

### For the owner to decide
Each follows a rule or a gap that the README or the notes give, but could mislead a reader. The
worst is first. Dates are in 2027.

1. **An appended month can land after the end's day.** With "y年", "M月" and "d日" in that order, and
   "{0}{1}" to append the month and the day, March 3 is "2027年3月3日". But March 3–5 is
   "2027年3日～2027年5日3月". The month is appended to the whole range, and the year, which came from
   a pattern, is repeated. A locale with appends and no patterns gives "2027 3 – 2027 5 Mar", even
   though it has an append for the year. Should such a range be two dates in full?
2. **A whole hour on the 24-hour clock can read as a day or a year.** In the English sample, with
   `:h24` and `omit_zero_minute`, March 3 from 19:00 to 21:00 is "March 3, 19 – 21", and 5:00 is
   "March 3, 05". The README's advice to give a pattern for "H" isn't enough: the sample has one, and
   it's a bare number in 716 of ICU's 805 locales. Should ":00" stay if the hour would be bare?
3. **Appends go in a fixed order, which can garble one date.** With "d" for "d", and "{0} {1}" for
   the month and the year, March 3 is "3 2027 March". With "h a" for "h", and "{0}:{1}" for the
   minute and the second, 19:05 is "7 PM:05". In that locale, 10:05:30 with just a 24-hour hour and
   the second wanted is "10:30". Should the year go last, and should the other two be refused?
4. **A `range_fallback` with {1} first puts part of a list backward.** In English with "{1} – {0}",
   March 3–5 and March 30 to April 2 are "March 3–5 and April 2 – March 30, 2027". Range patterns
   still have the start first, so one phrase has both orders. Should that be refused?
5. **`today` can cost the month's name.** With just "MMM d, y", its range by day and "M/d", March 3–5
   is "March 3–5, 2027" until January 1, and then "3/3 – 3/5". In the Japanese sample, the year and a
   numeric month go from "2027年3月" to "3". Should the year stay in such cases?
6. **Two apostrophes in a template vanish with no error.** The fallback
   "{0} jusqu'à l'aube du {1}" writes "jusquà laube du". Letters need no quotes in a template, so
   its author may not think of doubling them. Should a quote that opens inside a word be refused?
7. **An event in the hour when the clocks go back can't be written.** 1:45 to the second 1:15 is
   refused as `:ends_before_start`, and the hour from 1:30 to the second 1:30 is just "1:30 AM".
8. **A two-digit year can read as one more day of a list.** March 3, 5 and 10 of 2012 are
   "March 3, 5, and 10, 12".
9. **`omit_zero_minute` can bring back today's year.** With just "MMM d, y" and "MMM d, HH:mm", and a
   today in 2027, "March 3, 19:00" becomes "March 3, 2027, 19".

### What's called proved
In a scratch copy, I made five slips, and all 217 claims were still proved. The tests caught each.
- A shared date written twice: "March 3, March 3, 7–9 PM". The claims only say that a shared field
  isn't written for the end, and don't count how often it's written.
- A pattern's "mm" unpadded for a `:numeric` minute: "7:0". Keeping it is proved for one symbol, but
  not through to the text.
- The end before the start: "March 5, 2028 – March 3, 2027".
- The wrong template kept for each append. Only which fields have one is proved.
- A pattern accepted with its hour on the wrong clock.

README.md called the first, second and fourth proved, and is corrected.
