# Reviews

The owner has settled the fifteen answers below. Items 1, 2, 5, 10 and 13 led to rules that are now
in README.md. The others stay as they are, except where those rules change them.

## 2027-01-07, at 67dc1cc
**No bug found.** Each answer that I checked follows SPEC.md, README.md and NOTES.md, though the
owner may not want those listed below.

### What I tried
All of it went through a separate program that added the package with `stet add`.
- The README's example, which prints what it says.
- All 805 locales of ICU 72. Each is accepted once its faulty or unsupported patterns are left out.
  Of 2,497 different patterns with supported skeletons, 40 were refused, each by name.
- 37,632 dates and ranges in 224 of those locales, beside ICU's own text. I read samples of each kind
  of difference. They came from the package's own rules, such as the fields that a range adds, or
  from data that I hadn't copied, such as dateFormats.
- 20,000 English lists made from known days, out of order and overlapping. Each read back as just
  those days.
- Mixed fields and widths in the three samples, noon and midnight, the years 0 and 9999, whole hours
  with `today`, and small locales that rely on appends.
- 1.8 million separate days in a list (1.4 s, or 2.7 s with all of CLDR's English), and 1.8 million
  repeats of two days (0.3 s).

### For the owner to decide
Each follows a rule or a gap that the README or the notes give, but could mislead a reader. The
worst is first. Dates are in 2027.

1. **An appended month can land after the end's day.** With "y年", "M月" and "d日" in that order, and
   "{0}{1}" to append the month and the day, March 3 is "2027年3月3日". But March 3–5 is
   "2027年3日～2027年5日3月". The month is appended to the whole range, and the year, which came from
   a pattern, is repeated. A locale with appends and no patterns gives "2027 3 – 2027 5 Mar", even
   though it has an append for the year. Should such a range be two dates in full?
2. **A whole hour on the 24-hour clock can read as a day or a year.** In the English sample, with
   `:h24` and `omit_zero_minute`, March 3 from 19:00 to 21:00 is "March 3, 19 – 21", and 5:00 is
   "March 3, 05". The README's advice to give a pattern for "H" isn't enough: the sample has one, and
   it's a bare number in 716 of ICU's 805 locales. Should ":00" stay if the hour would be bare?
3. **Appends go in a fixed order, which can garble one date.** With "d" for "d", and "{0} {1}" for
   the month and the year, March 3 is "3 2027 March". With "h a" for "h", and "{0}:{1}" for the
   minute and the second, 19:05 is "7 PM:05". In that locale, 10:05:30 with just a 24-hour hour and
   the second wanted is "10:30". Should the year go last, and should the other two be refused?
4. **A `range_fallback` with {1} first puts part of a list backward.** In English with "{1} – {0}",
   March 3–5 and March 30 to April 2 are "March 3–5 and April 2 – March 30, 2027". Range patterns
   still have the start first, so one phrase has both orders. Should that be refused?
5. **`today` can cost the month's name.** With just "MMM d, y", its range by day and "M/d", March 3–5
   is "March 3–5, 2027" until January 1, and then "3/3 – 3/5". In the Japanese sample, the year and a
   numeric month go from "2027年3月" to "3". Should the year stay in such cases?
6. **Two apostrophes in a template vanish with no error.** The fallback
   "{0} jusqu'à l'aube du {1}" writes "jusquà laube du". Letters need no quotes in a template, so
   its author may not think of doubling them. Should a quote that opens inside a word be refused?
7. **An event in the hour when the clocks go back can't be written.** 1:45 to the second 1:15 is
   refused as `:ends_before_start`, and the hour from 1:30 to the second 1:30 is just "1:30 AM".
8. **A two-digit year can read as one more day of a list.** March 3, 5 and 10 of 2012 are
   "March 3, 5, and 10, 12".
9. **`omit_zero_minute` can bring back today's year.** With just "MMM d, y" and "MMM d, HH:mm", and a
   today in 2027, "March 3, 19:00" becomes "March 3, 2027, 19".

### What's called proved
In a scratch copy, I made five slips, and all 217 claims were still proved. The tests caught each.
- A shared date written twice: "March 3, March 3, 7–9 PM". The claims only say that a shared field
  isn't written for the end, and don't count how often it's written.
- A pattern's "mm" unpadded for a `:numeric` minute: "7:0". Keeping it is proved for one symbol, but
  not through to the text.
- The end before the start: "March 5, 2028 – March 3, 2027".
- The wrong template kept for each append. Only which fields have one is proved.
- A pattern accepted with its hour on the wrong clock.

README.md called the first, second and fourth proved, and is corrected.

## 2027-01-07, a second look, at 18f08f7
**No bug found.** I looked where the review above didn't. Its nine questions are still open, and I
add six.

### What I tried
All of it went through a separate program that added the package with `stet add`.
- Reading patterns: 60,000 random ones, full of quotes, braces and non-ASCII text. The 21,468 good
  ones wrote just what ICU 72 writes, and all the others were refused.
- Whether two different ranges ever get one text: 3.3 million, in the samples and in ICU's 329
  distinct locales, this time with their dateFormats and appends. Only Bodo's did (item 13).
- The same for 147,420 lists in the three samples, with and without `today`. None did.
- 3,000 random locales with random appends, frames and range patterns, and 600,000 requests. In the
  530,000 that got a text, each field had its own end's value, and none was dropped, wrongly shared
  or written three times. Shuffling and repeating a list never changed its text.
- Frames whose contents lack a pattern, names such as "{0}" and "'", four-byte digits, midnight and
  New Year's Eve, and one constant `Locale` used by 16 tasks at once.
- Definitions with 100,000 each of patterns, ranges and frames (0.5 s), or a 10 MB pattern (1 s).

### For the owner to decide
As above, each follows a written rule or a named gap. The worst is first, and dates are in 2027.

10. **A frame can spoil dates that the locale writes well.** Take "MMMd" out of the English sample's
    patterns. With the year, a long month and the day wanted, May 5 is still "May 5, 2027". But
    March 3 and May 5 are "3/3 and 5/5, 2027", and with March 10 too, "March 3 and 10 and 5/5, 2027".
    Without frames, the names stay. Likewise, without its "d" pattern the German sample writes
    "3.–5. und 10 März 2027", and the Japanese "2027年3月3、10、5月5日". The README doesn't say that
    frames need those patterns. Should such a frame fail, as it does if its contents can't be
    written?
11. **With CLDR's data, a range can lose the month's name that one date has.** Czech, with its long
    date added as the README advises, writes "3. října 2027" but "3.–5. 10. 2027". One list then has
    both: "3.–5. 3. 2027 a 10. března 2027". Slovak, Friulian, Lao and Dzongkha lose it too. Czech's
    range pattern has a number under a skeleton with a name. Should it give way to two dates in full?
12. **`k` puts midnight a day late for a reader.** With "kk:mm" as the English sample's 24-hour
    pattern, March 3 at 22:00 until that midnight is "March 3, 22:00 – March 4, 24:00". That's CLDR's
    meaning of `k`, but it reads as 26 hours. Should the README warn of it?
13. **A pattern may run two numbers together.** Bodo's range for "Md" by month is "d/M –/dM", a slip
    in CLDR, and is accepted. January 1 to February 11 and January 1 to December 1 are both
    "1/1 –/112". Should two unpadded numbers with nothing between them be refused?
14. **A full year keeps a short year's apostrophe.** With "MMM ''yy" for "yyMMM" in place of the
    English sample's "yMMM", a `:numeric` year gives "Mar '2027". So does a year that a range adds.
    Should the README say to give a pattern for the full year too?
15. **Names that differ only by a space pass as different,** since they're compared byte for byte.
    With "March " as May's long name, the locale is accepted, and March to May is "March–March ".
    Should a name with a space at either end be refused?
