// Checks the rules on the finished text, as a reader would. Generated locales label each field, as
// in "M=3 d=4 d=6", so a test can read back which values were written.

import daterange { Definition, Field, Fields, Locale, Names, Unit }
import time { Date, TimeOfDay }
import zone { LocalTime }

// With two values for each part, the ends often agree in a small field and differ in a large one.
data Choice {
  year: Bool,
  month: Bool,
  day: Bool,
  is_pm: Bool,
  hour: Bool,
  minute: Bool,
  second: Bool,
}

fn pick(is_second: Bool, first: Int, second: Int) -> Int {
  if is_second { second } else { first }
}

fn Choice.when(self) -> LocalTime {
  hour = pick(@hour, 0, 11) + pick(@is_pm, 0, 12)
  LocalTime {
    date: Date.of(pick(@year, 2026, 2027), pick(@month, 2, 3), pick(@day, 2, 28))
      else panic("a date"),
    time: TimeOfDay.of(hour, pick(@minute, 0, 59), pick(@second, 0, 59)) else panic("a time"),
  }
}

// From the largest to the smallest, with each field's position in `parts`.
table Label | letter: Str | level: Size {
  year      | "y"         | 0
  month     | "M"         | 1
  day       | "d"         | 2
  weekday   | "E"         | 2
  am_pm     | "a"         | 3
  hour      | "H"         | 4
  minute    | "m"         | 5
  second    | "s"         | 6
}

fn parts(when: LocalTime) -> List<Int> {
  LocalTime { date, time } = when
  [date.year, date.month, date.day, time.hour / 12, time.hour, time.minute, time.second]
}

fn value(label: Label, when: LocalTime, is_12_hour: Bool) -> Int {
  if label == :weekday { return when.date.weekday() }
  number = parts(when)[label.level]
  if label != :hour or not is_12_hour { return number }
  if number % 12 == 0 { 12 } else { number % 12 }
}

fn values_in(text: Str, label: Label) -> List<Int> {
  text.words().filter_map(word => word.strip_prefix("{label.letter}=")?.to_int())
}

// Which fields a generated pattern has, and the largest that it repeats if it's for a range.
data Shape { has: [Bool; 8], is_12_hour: Bool, difference: Unit }

fn Shape.labels(self) -> List<Label> {
  has_am_pm = @has[Int(Label.hour)] and @is_12_hour
  Label.all.filter(label => if label == :am_pm { has_am_pm } else { @has[Int(label)] })
}

fn Shape.symbol(self, label: Label) -> Text {
  if label == :hour and @is_12_hour { "h" } else { label.letter }
}

fn Shape.skeleton(self) -> Text { @labels().map(label => @symbol(label)).join("") }

fn Shape.pattern(self, from_level: Int = 0) -> Text {
  labels = @labels().filter(label => label.level >= from_level)
  labels.map(label => "'{label.letter}'={@symbol(label)} ").join("")
}

fn Shape.fields(self) -> Fields {
  var fields = Fields { hour_cycle: if @is_12_hour { :h12 } else { :h24 } }
  for label in @labels() {
    match label {
      :year => fields.year = :numeric
      :month => fields.month = :numeric
      :day => fields.day = :two_digit
      :weekday => fields.weekday = :long
      :hour | :am_pm => fields.hour = :numeric
      :minute => fields.minute = :numeric
      :second => fields.second = :two_digit
    }
  }

  fields
}

// It can write any set of fields, since it has a pattern and an append for each one.
fn labeled_locale(singles: [Shape], ranges: [Shape]) -> Locale {
  var patterns: List<(Text, Text)> = [("h", "'H'=h 'a'=a "), ("MMM", "'M'=MMM 'name' ")]
  for label in Label.all {
    if label != :am_pm {
      patterns.push((label.letter, "'{label.letter}'={label.letter} "))
    }
  }

  for shape in singles {
    if not shape.labels().is_empty() { patterns.push((shape.skeleton(), shape.pattern())) }
  }

  Locale.new(Definition {
    patterns,
    ranges: ranges.filter(shape => not shape.labels().is_empty()).map(shape => {
      (
        shape.skeleton(),
        shape.difference,
        "{shape.pattern()} – {shape.pattern(Int(shape.difference))}",
      )
    }),
    range_fallback: `{0} – {1}`,
    date_and_time: `{1} {0}`,
    appends: Field.all.map(field => (field, Text(`{0} {1}`))),
    months: Names { long: List.filled_by(12, at => "{at + 1}") },
    weekdays: Names { long: List.filled_by(7, at => "{at + 1}") },
    am_pm: ["0", "1"],
    hour_cycle: :h24,
  })
}

// Whether a month that the range adds, which should be a name, is a number only without the year.
fn month_needs_year(locale: Locale, wanted: Fields, start: LocalTime, end: LocalTime) -> Bool {
  if wanted.year is none or wanted.month is not none { return false }
  without_year = locale.date_time_range(start, end, Fields { ..wanted, year: none })
  without_year.contains("M=")
    and not without_year.contains("name")
    and locale.date_time_range(start, end, wanted).contains("name")
}

fn expect_rules(locale: Locale, wanted: Shape, start: LocalTime, end: LocalTime, today: Date?) {
  asked = wanted.labels()
  text = locale.date_time_range(start, end, wanted.fields(), today)
  is_this_year = today?.year == start.date.year and today?.year == end.date.year
  drops_year = is_this_year
    and asked.size > 1
    and asked != [:year, :month]
    and not month_needs_year(locale, wanted.fields(), start, end)

  precision = asked[asked.size - 1].level
  is_one_date = parts(start)[..precision + 1] == parts(end)[..precision + 1]
  largest = if drops_year and asked[0] == :year { asked[1] } else { asked[0] }
  is_told_by_weekday = largest == :weekday and time.days_between(start.date, end.date) < 7

  expect text.contains("–") == not is_one_date
  if is_one_date {
    expect text == locale.date_time(start, wanted.fields(), today)
  }

  for label in Label.all {
    written = values_in(text, label)
    (first, last) = (value(label, start, wanted.is_12_hour), value(label, end, wanted.is_12_hour))
    can_share = parts(start)[..label.level + 1] == parts(end)[..label.level + 1]
    expect written.is_empty() or written == [first, last] or (written == [first] and can_share)

    if label == :year and drops_year {
      expect written.is_empty()
    } else if asked.has(label) {
      expect not written.is_empty()
    } else if is_one_date {
      expect written.is_empty()
    }

    is_optional = label is :weekday | :am_pm or (is_told_by_weekday and label.level <= 2)
    if first != last and label.level <= precision and not is_optional { expect written.size == 2 }
  }
}

fn in_order(a: Choice, b: Choice) -> (LocalTime, LocalTime) {
  if parts(a.when()) <= parts(b.when()) { (a.when(), b.when()) } else { (b.when(), a.when()) }
}

test "the rules hold for any locale" (
  singles: List<Shape>,
  ranges: List<Shape>,
  wanted: Shape,
  has_own_range: Bool,
  a: Choice,
  b: Choice,
  today: Choice?,
) {
  if wanted.labels().is_empty() { return }
  locale = labeled_locale(singles, if has_own_range { ranges + [wanted] } else { ranges })
  (start, end) = in_order(a, b)
  expect_rules(locale, wanted, start, end, today?.when().date)
}

test "in any locale, just a zero minute is left out, and the rest follows the rules" (
  singles: List<Shape>,
  ranges: List<Shape>,
  shape: Shape,
  a: Choice,
  b: Choice,
  today_choice: Choice?,
) {
  locale = labeled_locale(singles, ranges)
  today = today_choice?.when().date
  for bits in 0..32 {
    [hour, minute, second, a_minute, b_minute] = flags(bits)[..5] else panic("five flags")
    (start, end) = in_order(Choice { ..a, minute: a_minute }, Choice { ..b, minute: b_minute })
    var asked = shape
    asked.has[Int(Label.hour)] = hour
    asked.has[Int(Label.minute)] = minute
    asked.has[Int(Label.second)] = second
    if asked.labels().is_empty() { continue }

    var written = copy asked
    if hour and not (second or a_minute or b_minute) { written.has[Int(Label.minute)] = false }
    chosen = Fields { ..asked.fields(), omit_zero_minute: true }
    expect locale.date_time_range(start, end, chosen, today)
      == locale.date_time_range(start, end, written.fields(), today)

    expect_rules(locale, written, start, end, today)
  }
}

fn choice_from(bits: Int) -> Choice {
  [year, month, day, is_pm, hour, minute, second] = flags(bits)[..7] else panic("seven flags")
  Choice { year, month, day, is_pm, hour, minute, second }
}

fn flags(bits: Int) -> [Bool; 8] {
  var set = [false; 8]
  for at in 0..8 { set[at] = (bits >> at) % 2 == 1 }
  set
}

test "the rules hold for every set of fields, and every way that the ends can differ" {
  set_time_limit(120s)
  difference = each(Unit.all)
  for bits in 1..256 {
    has = flags(bits)
    wanted = Shape { has, is_12_hour: has[Int(Label.am_pm)], difference }
    if wanted.labels().is_empty() { continue }
    locale = labeled_locale([], [wanted])
    start = choice_from(0).when()
    for end in 0..128 {
      expect_rules(locale, wanted, start, choice_from(end).when(), none)
    }
  }
}

test "each field that can be shared is stated once, for every set of fields and every difference" {
  difference = each(Unit.all)
  var bits_of_end = 0
  for level in Int(difference)..7 { bits_of_end += 1 << level }
  (start, end) = (choice_from(0).when(), choice_from(bits_of_end).when())
  for bits in 1..256 {
    has = flags(bits)
    wanted = Shape { has, is_12_hour: has[Int(Label.am_pm)], difference }
    labels = wanted.labels()
    if not labels.any(label => label.level == Int(difference)) { continue }

    // The locale also has a pattern that would be true, but shares nothing.
    with_range = labeled_locale([], [Shape { ..wanted, difference: :year }, wanted])
    without_range = labeled_locale([], [])
    is_one_day = Int(difference) > Label.day.level
    by_pattern = with_range.date_time_range(start, end, wanted.fields())
    by_fallback = without_range.date_time_range(start, end, wanted.fields())

    // A field that's added would need a pattern of its own.
    finest = labels[labels.size - 1].level
    is_whole = Label.all.all(
      label => label is :weekday | :am_pm
        or labels.has(label)
        or not (Int(difference) <= label.level <= finest)
    )

    // Of a year and a month, a date starts from the one whose pattern is listed first, and appends
    // the other. The year's is first, unless the range adds a short month along with a day. An
    // appended month isn't shared, since the year is then written twice.
    adds_month = not (is_one_day or labels.has(:month) or labels.has(:day))
    for label in labels {
      is_shared = label.level < Int(difference)
      if is_whole {
        expect values_in(by_pattern, label).size == if is_shared { 1 } else { 2 }
      }

      is_once = (is_one_day and label.level <= Label.day.level)
        or (is_shared and label == :year and adds_month)

      expect values_in(by_fallback, label).size == if is_once { 1 } else { 2 }
    }
  }
}
