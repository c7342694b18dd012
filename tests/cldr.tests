// Czech, as Unicode's CLDR 42 has it. The expected texts are what ICU 72 writes.

import daterange { Definition, Fields, Locale, Names }
import ./helpers { at, long_date, names }

fn czech() -> Locale {
  Locale.new(Definition {
    patterns: [
      ("Hm", "H:mm"),
      ("hm", "h:mm\u{202f}a"),
      ("yMMM", "LLLL y"),
      ("yMMMEd", "E d. M. y"),
      ("yMMMM", "LLLL y"),
      ("yMMMd", "d. M. y"),
      ("yMd", "d. M. y"),
      ("yMMMMd", "d. MMMM y"),
    ],
    ranges: [
      ("Hm", :hour, "H:mm–H:mm"),
      ("Hm", :minute, "H:mm–H:mm"),
      ("hm", :half_day, "h:mm\u{202f}a\u{2009}–\u{2009}h:mm\u{202f}a"),
      ("hm", :hour, "h:mm–h:mm\u{202f}a"),
      ("hm", :minute, "h:mm–h:mm\u{202f}a"),
      ("yMMM", :month, "MMM–MMM y"),
      ("yMMM", :year, "MMM y\u{2009}–\u{2009}MMM y"),
      ("yMMMEd", :month, "E d. M. – E d. M. y"),
      ("yMMMEd", :day, "E d. M. – E d. M. y"),
      ("yMMMEd", :year, "E d. M. y\u{2009}–\u{2009}E d. M. y"),
      ("yMMMM", :month, "LLLL–LLLL y"),
      ("yMMMM", :year, "LLLL y\u{2009}–\u{2009}LLLL y"),
      ("yMMMd", :month, "d. M. – d. M. y"),
      ("yMMMd", :day, "d.–d. M. y"),
      ("yMMMd", :year, "d. M. y\u{2009}–\u{2009}d. M. y"),
      ("yMd", :month, "dd.MM.y\u{2009}–\u{2009}dd.MM.y"),
      ("yMd", :day, "dd.MM.y\u{2009}–\u{2009}dd.MM.y"),
      ("yMd", :year, "dd.MM.y\u{2009}–\u{2009}dd.MM.y"),
    ],
    range_fallback: "\{0}\u{2009}–\u{2009}\{1}",
    date_and_time: `{1} {0}`,
    months: Names {
      long: names(
        "ledna února března dubna května června července srpna září října listopadu prosince"
      ),
      short: names("led úno bře dub kvě čvn čvc srp zář říj lis pro"),
    },
    standalone_months: Names {
      long: names(
        "leden únor březen duben květen červen červenec srpen září říjen listopad prosinec"
      ),
      short: names("led úno bře dub kvě čvn čvc srp zář říj lis pro"),
    },
    weekdays: Names {
      long: names("pondělí úterý středa čtvrtek pátek sobota neděle"),
      short: names("po út st čt pá so ne"),
    },
    am_pm: ["dop.", "odp."],
    hour_cycle: :h24,
  })
}

fn until(end: Str, wanted: Fields) -> Text {
  czech().date_time_range(at("2026-03-03 10:05:00"), at("{end}:00"), wanted)
}

test "a published locale is accepted, and writes what ICU does" {
  numeric = Fields { ..long_date, month: :numeric }
  months = Fields { ..long_date, day: none }
  weekdays = Fields { ..long_date, month: :short, weekday: :short }
  times = Fields { ..long_date, month: :short, hour: :numeric, minute: :numeric }
  clock = Fields { hour: :numeric, minute: :numeric, hour_cycle: :h12 }
  expect until("2026-03-03 10:05", long_date) == "3. března 2026"
  expect until("2026-03-05 10:05", long_date) == "3.–5. 3. 2026"
  expect until("2026-05-03 10:05", long_date) == "3. 3. – 3. 5. 2026"
  expect until("2026-03-03 10:05", numeric) == "3. 3. 2026"
  expect until("2026-03-05 10:05", numeric) == "03.03.2026\u{2009}–\u{2009}05.03.2026"
  expect until("2026-03-05 10:05", months) == "březen 2026"
  expect until("2026-05-03 10:05", months) == "březen–květen 2026"
  expect until("2027-03-03 10:05", months) == "březen 2026\u{2009}–\u{2009}březen 2027"
  expect until("2026-03-05 10:05", weekdays) == "út 3. 3. – čt 5. 3. 2026"
  expect until("2026-03-03 22:05", times) == "3. 3. 2026 10:05–22:05"
  expect until("2026-03-05 10:05", times) == "3. 3. 2026 10:05\u{2009}–\u{2009}5. 3. 2026 10:05"
  expect until("2026-03-03 11:30", clock) == "10:05–11:30\u{202f}dop."
  expect until("2026-03-03 22:05", clock) == "10:05\u{202f}dop.\u{2009}–\u{2009}10:05\u{202f}odp."
}
