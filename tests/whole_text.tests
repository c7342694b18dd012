// Checks the whole text, with its widths, literals and word order, for each way to build a phrase.

import daterange { Definition, Fields, Locale, NameWidth, NumberWidth, Width }
import ../demo/locales
import ./helpers { at, letters }

data Widths { month: Width, day: NumberWidth, weekday: NameWidth, hour: NumberWidth }

data Parts { month: Text, day: Text, weekday: Text, hour: Text }

fn Widths.symbols(self) -> Parts {
  Parts {
    month: letters("M", @month),
    day: letters("d", @day),
    weekday: letters("E", @weekday),
    hour: letters("H", @hour),
  }
}

// The widths in a locale's skeletons, in its patterns, and in the request.
data Case { listed: Widths, own: Widths, asked: Widths }

fn Case.wanted(self) -> Fields {
  Widths { month, day, weekday, hour } = @asked
  Fields { month, day, weekday, hour, hour_cycle: :h24 }
}

// How each field of a time in March should read.
fn Case.parts(self, day: Int, weekday: Str, hour: Int) -> Parts {
  Parts {
    month: spelled(3, "March", written(@listed.month, @own.month, @asked.month)),
    day: spelled(day, "", written(@listed.day, @own.day, @asked.day)),
    weekday: spelled(0, weekday, written(@listed.weekday, @own.weekday, @asked.weekday)),
    hour: spelled(hour, "", written(@listed.hour, @own.hour, @asked.hour)),
  }
}

fn written(listed: Width, own: Width, asked: Width) -> Width {
  is_same_kind = (own is :numeric | :two_digit) == (asked is :numeric | :two_digit)
  if is_same_kind and listed != asked { asked } else { own }
}

fn spelled(number: Int, name: Str, width: Width) -> Text {
  match width {
    :numeric => "{number}"
    :two_digit => "0{number}"
    :narrow => name[..1]
    :short => name[..3]
    :long => name
  }
}

test "one pattern gives its own text, at the right widths" (case: Case) {
  (listed, own) = (case.listed.symbols(), case.own.symbols())
  skeleton = "{listed.month}{listed.day}{listed.weekday}{listed.hour}"
  unshared = "{own.hour}/{own.weekday}/{own.day}"
  locale = Locale.new(Definition {
    ..locales.english(),
    patterns: [(skeleton, "<{unshared} 'of' {own.month}>")],
    ranges: [(skeleton, :day, "[{own.month}: {unshared} 'to' {unshared}]")],
  })

  (start, end) = (at("2026-03-03 05:00:00"), at("2026-03-04 07:00:00"))
  (a, b) = (case.parts(3, "Tuesday", 5), case.parts(4, "Wednesday", 7))
  expect locale.date_time(start, case.wanted()) == "<{a.hour}/{a.weekday}/{a.day} of {a.month}>"
  expect locale.date_time_range(start, end, case.wanted())
    == "[{a.month}: {a.hour}/{a.weekday}/{a.day} to {b.hour}/{b.weekday}/{b.day}]"
}

fn Parts.joined_to(self, time: Str) -> Text { "({time} on [{@weekday}+{@day}.{@month}])" }

test "several patterns are each put where their template says, at the right widths" (case: Case) {
  (listed, own) = (case.listed.symbols(), case.own.symbols())
  locale = Locale.new(Definition {
    ..locales.english(),
    patterns: [
      ("{listed.month}{listed.day}", "{own.day}.{own.month}"),
      (listed.weekday, own.weekday),
      (listed.hour, own.hour),
    ],
    ranges: [(listed.hour, :hour, "{own.hour}~{own.hour}")],
    range_fallback: `<{0} to {1}>`,
    date_and_time: `({0} on {1})`,
    appends: [(:weekday, `[{1}+{0}]`)],
  })

  start = at("2026-03-03 05:00:00")
  (a, b) = (case.parts(3, "Tuesday", 5), case.parts(4, "Wednesday", 7))
  expect locale.date_time(start, case.wanted()) == a.joined_to(a.hour)
  expect locale.date_time_range(start, at("2026-03-03 07:00:00"), case.wanted())
    == a.joined_to("{a.hour}~{b.hour}")

  expect locale.date_time_range(start, at("2026-03-04 07:00:00"), case.wanted())
    == "<{a.joined_to(a.hour)} to {b.joined_to(b.hour)}>"
}
