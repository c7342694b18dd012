// Checks that the names and digits of a definition reach the text.

import daterange { Definition, Fields, Locale, Names, Width }
import ../demo/locales
import ./helpers { at, dates, day, long_date, month_and_day, names, with_patterns }

// A month has one form beside a day, and another by itself.
fn polish() -> Definition {
  Definition {
    ..locales.english(),
    patterns: [("MMMMd", "d MMMM"), ("yMMMM", "LLLL y")],
    ranges: [("MMMMd", :day, "d–d MMMM"), ("yMMMM", :month, "LLLL–LLLL y")],
    months: Names {
      long: names(
        "stycznia lutego marca kwietnia maja czerwca lipca sierpnia września października "
          + "listopada grudnia"
      ),
    },
    standalone_months: Names {
      long: names(
        "styczeń luty marzec kwiecień maj czerwiec lipiec sierpień wrzesień październik "
          + "listopad grudzień"
      ),
    },
  }
}

test "M is written from the months, and L from the standalone months" {
  locale = Locale.new(polish())
  year_and_month = Fields { year: :numeric, month: :long }
  expect locale.range(day("2026-03-03"), day("2026-03-05"), month_and_day) == "3–5 marca"
  expect locale.range(day("2026-03-03"), day("2026-05-05"), year_and_month) == "marzec–maj 2026"
  expect locale.date(day("2026-03-03"), Fields { month: :long }) == "marzec"
}

test "E is written from the weekdays, and c from the standalone weekdays" {
  locale = Locale.new(Definition {
    ..locales.english(),
    patterns: [("Ed", "E d.")],
    weekdays: Names {
      long: names(
        "maanantaina tiistaina keskiviikkona torstaina perjantaina lauantaina sunnuntaina"
      ),
    },
    standalone_weekdays: Names {
      long: names("maanantai tiistai keskiviikko torstai perjantai lauantai sunnuntai"),
    },
  })

  expect locale.date(day("2026-03-03"), Fields { weekday: :long, day: :numeric }) == "tiistaina 3."
  expect locale.date(day("2026-03-03"), Fields { weekday: :long }) == "tiistai"
}

test "every number is written in the definition's digits" {
  locale = Locale.new(Definition { ..locales.english(), digits: "٠١٢٣٤٥٦٧٨٩" })
  date = Fields { year: :numeric, month: :numeric, day: :numeric }
  time = Fields { hour: :numeric, minute: :numeric, second: :numeric }
  expect locale.range(day("1987-03-04"), day("2026-05-16"), date) == "٣/٤/١٩٨٧ – ٥/١٦/٢٠٢٦"
  expect locale.date_time(at("2026-03-03 13:05:09"), time) == "١:٠٥:٠٩ PM"
}

test "a list's runs and frames are written in the definition's digits" {
  locale = Locale.new(Definition { ..locales.english(), digits: "٠١٢٣٤٥٦٧٨٩" })
  expect locale.list(dates("03-03/03-05 03-10 05-05"), long_date)
    == "March ٣–٥ and ١٠ and May ٥, ٢٠٢٧"
}

test "k writes the midnight that starts a day as 24" {
  english = locales.english()
  patterns = english.patterns.filter(entry => entry.0 != "Hm") + [("Hm", "kk:mm")]
  locale = Locale.new(Definition { ..english, patterns })
  wanted = Fields {
    month: :long,
    day: :numeric,
    hour: :numeric,
    minute: :numeric,
    hour_cycle: :h24,
  }

  expect locale.date_time_range(at("2027-03-03 22:00:00"), at("2027-03-04 00:00:00"), wanted)
    == "March 3, 22:00 – March 4, 24:00"
}

test "narrow names are widened if only the standalone ones look alike" {
  english = locales.english()
  locale = Locale.new(Definition {
    ..english,
    months: Names { ..english.months, narrow: names("Ja Fe Mr Ap My Jn Jl Au Se Oc No De") },
    standalone_months: english.months,
    weekdays: Names { ..english.weekdays, narrow: names("Mo Tu We Th Fr Sa Su") },
    standalone_weekdays: english.weekdays,
  })

  expect locale.range(day("2026-03-03"), day("2026-05-03"), Fields { month: :narrow }) == "Mar–May"
  expect locale.range(day("2026-03-03"), day("2026-03-05"), Fields { weekday: :narrow })
    == "Tue – Thu"
}

test "narrow names are widened if only the ones beside a day look alike" {
  english = locales.english()
  distinct = Names { ..english.months, narrow: names("Ja Fe Mr Ap My Jn Jl Au Se Oc No De") }
  locale = Locale.new(Definition { ..english, standalone_months: distinct })
  expect locale.range(day("2026-03-03"), day("2026-05-03"), Fields {
    month: :narrow,
    day: :numeric,
  }) == "Mar 3 – May 3"
}

test "a narrow name that the pattern chose is widened too, but only if the ends would look alike" {
  (skeleton, month) = each(("MMMd", Width.short), ("Md", :numeric), ("MMMMMd", :numeric))
  locale = with_patterns([(skeleton, "MMMMM d")])
  wanted = Fields { month, day: :numeric }
  expect locale.range(day("2026-03-03"), day("2026-05-03"), wanted) == "Mar 3 – May 3"
  expect locale.range(day("2026-03-03"), day("2026-04-03"), wanted) == "M 3 – A 3"

  weekdays = with_patterns([("E", "EEEEE")])
  expect weekdays.range(day("2026-03-03"), day("2026-03-05"), Fields { weekday: :short })
    == "Tue – Thu"
}

test "short names that look alike become long ones" {
  english = locales.english()
  short = names("Jan Feb Ma Apr Ma Jun Jul Aug Sep Oct Nov Dec")
  locale = Locale.new(Definition { ..english, months: Names { ..english.months, short } })
  wanted = Fields { month: each(:narrow, :short) }
  expect locale.range(day("2026-03-03"), day("2026-05-03"), wanted) == "March–May"
}

test "names are widened if one end's standalone form is the other end's usual one" {
  english = locales.english()
  locale = Locale.new(Definition {
    ..english,
    ranges: [("MMM", :month, "LLL–MMM")],
    standalone_months: Names { ..english.months, narrow: names("J F A B M J J A S O N D") },
  })

  expect locale.range(day("2026-03-03"), day("2026-04-03"), Fields { month: :narrow }) == "Mar–Apr"
}
