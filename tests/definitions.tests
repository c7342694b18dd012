import daterange { Definition, DefinitionError, Fields, ListTemplates, Locale, Names }
import ../demo/locales
import ./helpers { dates, day, names, with_patterns, with_ranges }

test "a pattern must have exactly its skeleton's fields" {
  expect with_patterns([("yMd", "M/d")]) fails :bad_pattern("yMd: M/d", :missing(:year))
  expect with_patterns([("Md", "M/d/y")]) fails :bad_pattern(_, :extra(:year))
  expect with_patterns([("Md", "M/d d")]) fails :bad_pattern(_, :repeated(:day))
  expect with_patterns([("hm", "h:mm")]) fails :bad_pattern(_, :missing(:am_pm))
  expect with_patterns([("Hm", "h:mm")]) fails :bad_pattern(_, :wrong_hour_cycle)
  expect with_patterns([("hm", "H:mm a")]) fails :bad_pattern(_, :wrong_hour_cycle)
}

test "names and digits must be complete" {
  english = locales.english()
  few = Names { long: ["one"] }
  expect Locale.new(Definition { ..english, months: few }) fails :bad_names("months", 12)
  expect Locale.new(Definition { ..english, standalone_weekdays: few }) fails :bad_names(
    "standalone_weekdays",
    7,
  )

  expect Locale.new(Definition { ..english, am_pm: ["", "PM"] }) fails :bad_names("am_pm", 2)
  expect Locale.new(Definition { ..english, digits: each("012", "0123456788") }) fails :bad_digits
}

test "an error names the pattern and what's wrong with it" {
  expect "{DefinitionError.bad_pattern("yMd: M/d", :missing(:year))}"
    == "can't use the pattern yMd: M/d: it lacks the year that its skeleton names"
}

test "an error says what the digits or the names must be" {
  english = locales.english()
  expect Locale.new(Definition { ..english, digits: "012" }) fails error
    and "{error}" == "digits must be ten different characters, from zero to nine"

  expect Locale.new(Definition { ..english, weekdays: english.months }) fails error
    and "{error}" == "weekdays must have 7 names that can be told apart, and none may be blank"
}

test "a template that would drop one of its parts is refused" {
  expect Locale.new(Definition { ..locales.english(), date_and_time: `{1}` }) fails :bad_pattern(
    `{1}`,
    :bad_placeholders,
  )

  expect with_patterns([], [(:year, `{0}`)]) fails :bad_pattern(_, :bad_placeholders)
}

test "each list template is checked like any other template" {
  good = ListTemplates { two: `{0} {1}`, start: `{0} {1}`, middle: `{0} {1}`, end: `{0} {1}` }
  bad: Text = each(`{0}`, `{0} {1} {1}`, `'{0}' {1}`, `{0} {1} {2}`)
  list_templates = each(
    ListTemplates { ..good, two: bad },
    ListTemplates { ..good, start: bad },
    ListTemplates { ..good, middle: bad },
    ListTemplates { ..good, end: bad },
  )

  expect Locale.new(Definition { ..locales.english(), list_templates }) fails error
    and error == :bad_pattern(bad, :bad_placeholders)
}

test "a list template with its second item first is refused" {
  english = locales.english()
  good = english.list_templates else panic("English has them")
  (bad, list_templates) = each(
    (`{1} and {0}`, ListTemplates { ..good, two: `{1} and {0}` }),
    (`{1}, {0}`, ListTemplates { ..good, start: `{1}, {0}` }),
    (`{1}, {0}`, ListTemplates { ..good, middle: `{1}, {0}` }),
    (`{1}, {0}`, ListTemplates { ..good, end: `{1}, {0}` }),
  )

  expect Locale.new(Definition { ..english, list_templates }) fails error
    and error == :bad_pattern(bad, :list_out_of_order)

  expect "{DefinitionError.bad_pattern(bad, :list_out_of_order)}"
    == "can't use the pattern {bad}: it has \{1} before \{0}, which would write a list out of order"
}

test "other templates may have their second part first" {
  english = locales.english()
  expect english.date_and_time == `{1}, {0}` and english.appends == [(:weekday, `{1}, {0}`)]
  _ = Locale.new(english)

  backward = Locale.new(Definition { ..english, range_fallback: `to {1} from {0}` })
  expect backward.list(dates("05-05 03-30/04-02"), Fields { month: :long, day: :numeric })
    == "to April 2 from March 30 and May 5"
}

test "a template's apostrophes aren't silently lost" {
  english = locales.english()
  expect Locale.new(Definition {
    ..english,
    range_fallback: `dall'{0} all'{1}`,
  }) fails :bad_pattern(_, :bad_placeholders)

  locale = Locale.new(Definition { ..english, ranges: [], range_fallback: `dall''{0} all''{1}` })
  expect locale.range(day("2026-03-08"), day("2026-03-11"), Fields { day: :numeric })
    == "dall'8 all'11"
}

test "a range pattern must repeat its difference and every smaller field" {
  expect with_ranges([("yMMMd", :month, "d – d MMM y")]) fails :bad_pattern(
    "yMMMd by month: d – d MMM y",
    :not_repeated(:month),
  )

  expect with_ranges([("yMMM", :year, "MMM y–y")]) fails :bad_pattern(_, :not_repeated(:month))
  expect with_ranges([("Ed", :day, "E d–d")]) fails :bad_pattern(_, :not_repeated(:weekday))
  expect with_ranges([("h", :half_day, "h–h a")]) fails :bad_pattern(_, :not_repeated(:am_pm))
  expect with_ranges([("yMd", :day, "M/d–d")]) fails :bad_pattern(_, :missing(:year))
}

test "a list of names that's too long, too short or has a blank is refused, whichever it is" {
  english = locales.english()
  (months, weekdays) = (english.months, english.weekdays)
  bad = each(
    Names { ..months, long: months.long + ["Undecember"] },
    Names { ..months, short: weekdays.short },
    Names { ..months, narrow: List.filled(12, Text(" ")) },
  )

  expect Locale.new(Definition {
    ..english,
    months: bad,
    standalone_months: months,
  }) fails :bad_names("months", 12)

  expect Locale.new(Definition { ..english, standalone_months: bad }) fails :bad_names(
    "standalone_months",
    12,
  )
  expect Locale.new(Definition { ..english, weekdays: months }) fails :bad_names("weekdays", 7)
  expect Locale.new(Definition { ..english, am_pm: ["AM"] }) fails :bad_names("am_pm", 2)
}

test "two months or two weekdays can't have the same long name" {
  english = locales.english()
  months = Names { long: names("Jan Feb Ma Apr Ma Jun Jul Aug Sep Oct Nov Dec") }
  expect Locale.new(Definition { ..english, months }) fails :bad_names("months", 12)

  from_sunday = Names { long: names("Sunday Monday Tuesday Wednesday Thursday Friday Saturday") }
  shifted = Definition { ..english, standalone_weekdays: from_sunday }
  expect Locale.new(shifted) fails :bad_names("standalone_weekdays", 7)
}

test "AM and PM can't be the same, unless no pattern has them" {
  unused = Definition { ..locales.german(), am_pm: ["-", "-"] }
  _ = Locale.new(unused)

  used = each(
    Definition { ..unused, patterns: [("h", "h a")] },
    Definition { ..unused, ranges: [("h", :half_day, "h a – h a")] },
  )

  expect Locale.new(used) fails :bad_names("am_pm", 2)
}
