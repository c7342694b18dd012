import ./syntax

fn numbered(prefix: Str, count: Int) -> List<Text> {
  List.filled_by(count, at => "{prefix}{at + 1}")
}

fn sample() -> Words {
  Words {
    months: Names {
      long: numbered("month", 12),
      short: numbered("mon", 12),
      narrow: numbered("m", 12),
    },
    standalone_months: Names { long: numbered("Month", 12), short: numbered("Mon", 12) },
    weekdays: Names { long: numbered("weekday", 7), short: numbered("wd", 7) },
    standalone_weekdays: Names { long: numbered("Weekday", 7) },
    am_pm: ["AM", "PM"],
    digits: "0123456789".char_list(),
  }
}

fn fill(pattern: Str, when: Str, words: Words = sample()) -> Text {
  local = LocalTime.read(when) else panic("that's a time")
  words.fill(syntax.read_pattern(pattern), local, local)
}

test "each symbol writes its field" {
  expect fill("y M d H m s", "2026-03-04T05:06:07") == "2026 3 4 5 6 7"
  expect fill("yy LL dd HH mm ss", "2001-03-04T05:06:07") == "01 03 04 05 06 07"
  expect fill("MMMM EEEE", "2026-03-02T00:00:00") == "month3 weekday1"
  expect fill("LLLL cccc", "2026-12-06T00:00:00") == "Month12 Weekday7"
  expect fill("MMM MMMMM", "2026-01-01T00:00:00") == "mon1 m1"
}

test "a wider name stands in for one that the locale lacks" {
  expect fill("LLLLL ccccc", "2026-03-02T00:00:00") == "Mon3 Weekday1"
}

test "midnight and noon on each clock" {
  expect fill("h K a", "2026-03-04T00:30:00") == "12 0 AM"
  expect fill("h K a", "2026-03-04T11:59:59") == "11 11 AM"
  expect fill("h K a", "2026-03-04T12:00:00") == "12 0 PM"
  expect fill("h K a", "2026-03-04T23:00:00") == "11 11 PM"
  expect fill("H k", "2026-03-04T00:30:00") == "0 24"
  expect fill("H k", "2026-03-04T23:00:00") == "23 23"
}

test "numbers use the locale's digits" {
  arabic = Words { ..sample(), digits: "٠١٢٣٤٥٦٧٨٩".char_list() }
  expect fill("dd/M/y", "2026-11-04T00:00:00", arabic) == "٠٤/١١/٢٠٢٦"
}

test "a list of names is complete if it's the right length and has no blanks" {
  expect Names { long: ["a", "b"], narrow: ["a", "b"] }.is_complete(2)
  expect not Names { long: [], short: ["a", "b"] }.is_complete(2)
  expect not Names { long: ["a", "b"], short: ["a"] }.is_complete(2)
  expect not Names { long: ["a", "b"], narrow: ["a", " "] }.is_complete(2)
}
