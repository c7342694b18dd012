// Sample locales, for the demo and the tests. Copy one to start your own.

import daterange { Definition, ListTemplates, Names }

fn names(text: Str) -> List<Text> { text.words().map(word => Text(word)) }

pub fn english() -> Definition {
  Definition {
    patterns: [
      ("y", "y"),
      ("yM", "M/y"),
      ("yMd", "M/d/y"),
      ("yMMM", "MMM y"),
      ("yMMMd", "MMM d, y"),
      ("yMMMEd", "E, MMM d, y"),
      ("Md", "M/d"),
      ("MMMd", "MMM d"),
      ("MMMEd", "E, MMM d"),
      ("h", "h a"),
      ("hm", "h:mm a"),
      ("hms", "h:mm:ss a"),
      ("H", "HH"),
      ("Hm", "HH:mm"),
      ("Hms", "HH:mm:ss"),
      ("Ehm", "E h:mm a"),
    ],
    ranges: [
      ("y", :year, "y–y"),
      ("yMMM", :month, "MMM–MMM y"),
      ("yMMMd", :month, "MMM d – MMM d, y"),
      ("yMMMd", :day, "MMM d–d, y"),
      ("yMMMEd", :month, "E, MMM d – E, MMM d, y"),
      ("MMM", :month, "LLL–LLL"),
      ("MMMd", :day, "MMM d–d"),
      ("d", :day, "d–d"),
      ("h", :hour, "h–h a"),
      ("hm", :hour, "h:mm–h:mm a"),
      ("Hm", :hour, "HH:mm–HH:mm"),
    ],
    range_fallback: `{0} – {1}`,
    date_and_time: `{1}, {0}`,
    appends: [(:weekday, `{1}, {0}`)],
    months: Names {
      long: names(
        "January February March April May June July August September October November December"
      ),
      short: names("Jan Feb Mar Apr May Jun Jul Aug Sep Oct Nov Dec"),
      narrow: names("J F M A M J J A S O N D"),
    },
    weekdays: Names {
      long: names("Monday Tuesday Wednesday Thursday Friday Saturday Sunday"),
      short: names("Mon Tue Wed Thu Fri Sat Sun"),
      narrow: names("M T W T F S S"),
    },
    am_pm: ["AM", "PM"],
    hour_cycle: :h12,
    list_templates: ListTemplates {
      two: `{0} and {1}`,
      start: `{0}, {1}`,
      middle: `{0}, {1}`,
      end: `{0}, and {1}`,
    },
    frames: [
      ("yMMMd", :day, `MMM {0}, y`),
      ("MMMd", :day, `MMM {0}`),
      ("yMMMd", :month, `{0}, y`),
      ("yMMMEd", :month, `{0}, y`),
      ("yMMM", :month, `{0} y`),
    ],
  }
}

pub fn german() -> Definition {
  Definition {
    patterns: [
      ("yMd", "dd.MM.y"),
      ("yMMM", "MMM y"),
      ("yMMMd", "d. MMM y"),
      ("yMMMEd", "E, d. MMM y"),
      ("Md", "dd.MM."),
      ("MMMd", "d. MMM"),
      ("MMMEd", "E, d. MMM"),
      ("d", "d."),
      ("H", "HH 'Uhr'"),
      ("Hm", "HH:mm"),
    ],
    ranges: [
      ("yMd", :month, "dd.MM. – dd.MM.y"),
      ("yMd", :day, "dd.–dd.MM.y"),
      ("yMMM", :month, "MMM–MMM y"),
      ("yMMMd", :month, "d. MMM – d. MMM y"),
      ("yMMMd", :day, "d.–d. MMM y"),
      ("MMMd", :day, "d.–d. MMM"),
      ("d", :day, "d.–d."),
      ("H", :hour, "HH–HH 'Uhr'"),
      ("Hm", :hour, "HH:mm–HH:mm 'Uhr'"),
    ],
    range_fallback: `{0} – {1}`,
    date_and_time: `{1}, {0}`,
    appends: [(:weekday, `{1}, {0}`)],
    months: Names {
      long: names(
        "Januar Februar März April Mai Juni Juli August September Oktober November Dezember"
      ),
      short: names("Jan. Feb. März Apr. Mai Juni Juli Aug. Sept. Okt. Nov. Dez."),
    },
    weekdays: Names {
      long: names("Montag Dienstag Mittwoch Donnerstag Freitag Samstag Sonntag"),
      short: names("Mo. Di. Mi. Do. Fr. Sa. So."),
    },
    am_pm: ["AM", "PM"],
    hour_cycle: :h24,
    list_templates: ListTemplates {
      two: `{0} und {1}`,
      start: `{0}, {1}`,
      middle: `{0}, {1}`,
      end: `{0} und {1}`,
    },
    frames: [("yMMMd", :day, `{0} MMM y`), ("MMMd", :day, `{0} MMM`), ("yMMMd", :month, `{0} y`)],
  }
}

pub fn japanese() -> Definition {
  Definition {
    patterns: [
      ("y", "y年"),
      ("yMd", "y/M/d"),
      ("yMMM", "y年M月"),
      ("yMMMd", "y年M月d日"),
      ("yMMMEd", "y年M月d日(E)"),
      ("Md", "M/d"),
      ("MMMd", "M月d日"),
      ("MMMEd", "M月d日(E)"),
      ("d", "d日"),
      ("hm", "aK:mm"),
      ("H", "H時"),
      ("Hm", "H:mm"),
    ],
    ranges: [
      ("yMMM", :month, "y年M月～M月"),
      ("yMMMd", :month, "y年M月d日～M月d日"),
      ("yMMMd", :day, "y年M月d日～d日"),
      ("MMMd", :day, "M月d日～d日"),
      ("hm", :hour, "aK:mm～K:mm"),
    ],
    range_fallback: `{0}～{1}`,
    date_and_time: `{1} {0}`,
    appends: [(:weekday, `{0}({1})`)],
    months: Names { long: List.filled_by(12, at => "{at + 1}月") },
    weekdays: Names {
      long: names("月曜日 火曜日 水曜日 木曜日 金曜日 土曜日 日曜日"),
      short: names("月 火 水 木 金 土 日"),
    },
    am_pm: ["午前", "午後"],
    hour_cycle: :h24,
    list_templates: ListTemplates {
      two: `{0}、{1}`,
      start: `{0}、{1}`,
      middle: `{0}、{1}`,
      end: `{0}、{1}`,
    },
    frames: [("yMMMd", :day, `y年M月{0}`), ("MMMd", :day, `M月{0}`), ("yMMMd", :month, `y年{0}`)],
  }
}
