// Sample locales, for the demo and the tests. Copy one to start your own.

import daterange { Definition, Names }

fn names(text: Str) -> List<Text> { text.words().map(word => Text(word)) }

pub fn english() -> Definition {
  Definition {
    patterns: [
      ("y", "y"),
      ("yM", "M/y"),
      ("yMd", "M/d/y"),
      ("yMMM", "MMM y"),
      ("yMMMd", "MMM d, y"),
      ("yMMMEd", "E, MMM d, y"),
      ("Md", "M/d"),
      ("MMMd", "MMM d"),
      ("MMMEd", "E, MMM d"),
      ("h", "h a"),
      ("hm", "h:mm a"),
      ("hms", "h:mm:ss a"),
      ("H", "HH"),
      ("Hm", "HH:mm"),
      ("Hms", "HH:mm:ss"),
      ("Ehm", "E h:mm a"),
    ],
    date_and_time: `{1}, {0}`,
    appends: [(:weekday, `{1}, {0}`)],
    months: Names {
      long: names(
        "January February March April May June July August September October November December"
      ),
      short: names("Jan Feb Mar Apr May Jun Jul Aug Sep Oct Nov Dec"),
      narrow: names("J F M A M J J A S O N D"),
    },
    weekdays: Names {
      long: names("Monday Tuesday Wednesday Thursday Friday Saturday Sunday"),
      short: names("Mon Tue Wed Thu Fri Sat Sun"),
      narrow: names("M T W T F S S"),
    },
    am_pm: ["AM", "PM"],
    hour_cycle: :h12,
  }
}

pub fn german() -> Definition {
  Definition {
    patterns: [
      ("yMd", "dd.MM.y"),
      ("yMMM", "MMM y"),
      ("yMMMd", "d. MMM y"),
      ("yMMMEd", "E, d. MMM y"),
      ("Md", "dd.MM."),
      ("MMMd", "d. MMM"),
      ("MMMEd", "E, d. MMM"),
      ("H", "HH 'Uhr'"),
      ("Hm", "HH:mm"),
    ],
    date_and_time: `{1}, {0}`,
    appends: [(:weekday, `{1}, {0}`)],
    months: Names {
      long: names(
        "Januar Februar März April Mai Juni Juli August September Oktober November Dezember"
      ),
      short: names("Jan. Feb. März Apr. Mai Juni Juli Aug. Sept. Okt. Nov. Dez."),
    },
    weekdays: Names {
      long: names("Montag Dienstag Mittwoch Donnerstag Freitag Samstag Sonntag"),
      short: names("Mo. Di. Mi. Do. Fr. Sa. So."),
    },
    am_pm: ["AM", "PM"],
    hour_cycle: :h24,
  }
}

pub fn japanese() -> Definition {
  Definition {
    patterns: [
      ("y", "y年"),
      ("yMd", "y/M/d"),
      ("yMMM", "y年M月"),
      ("yMMMd", "y年M月d日"),
      ("yMMMEd", "y年M月d日(E)"),
      ("Md", "M/d"),
      ("MMMd", "M月d日"),
      ("MMMEd", "M月d日(E)"),
      ("d", "d日"),
      ("hm", "aK:mm"),
      ("Hm", "H:mm"),
    ],
    date_and_time: `{1} {0}`,
    appends: [(:weekday, `{0}({1})`)],
    months: Names { long: List.filled_by(12, at => "{at + 1}月") },
    weekdays: Names {
      long: names("月曜日 火曜日 水曜日 木曜日 金曜日 土曜日 日曜日"),
      short: names("月 火 水 木 金 土 日"),
    },
    am_pm: ["午前", "午後"],
    hour_cycle: :h24,
  }
}
