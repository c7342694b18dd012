// Compares lists with a slow model of the rules, in generated locales. The model lists every day,
// and leaves only the writing of one run to the package, by `range`.

import daterange { DateRange, Definition, Field, Fields, ListTemplates, Locale, Unit, Width }
import time { Date }
import ../demo/locales
import ./helpers { Span, dates, day, long_date, subset }
import ./marked { has_other_kind }

// Each month has the mark of its kind, for `has_other_kind`.
const patterns: List<(Text, Text)> = [
  ("yMMMd", "MMM$ d, y"),
  ("MMMd", "MMM$ d"),
  ("yMMM", "MMM$ y"),
  ("yMd", "M#/d/y"),
  ("Md", "M#/d"),
  ("yMMMEd", "E, MMM$ d, y"),
  ("MMMEd", "E, MMM$ d"),
  ("Ed", "E d"),
]

const ranges: List<(Text, Unit, Text)> = [
  ("yMMMd", :day, "MMM$ d~d, y"),
  ("MMMd", :month, "MMM$ d~MMM d"),
  ("d", :day, "d~d"),
  ("MMM", :month, "LLL$~LLL"),
]

const appends: List<(Field, Text)> = [(:year, `{0} ({1})`), (:weekday, `{1}. {0}`)]

// Those that could fit some list. Each is labeled with its skeleton and its unit.
const frames: List<(Text, Unit)> = [
  ("yMMMd", :day),
  ("MMMd", :day),
  ("yMd", :day),
  ("Md", :day),
  ("yMMMdE", :day),
  ("MMMdE", :day),
  ("yd", :day),
  ("ydE", :day),
  ("yMMMd", :month),
  ("yMd", :month),
  ("yMMMdE", :month),
  ("yMMM", :month),
  ("yM", :month),
  ("yd", :month),
]

// Each bit takes something away, so that small numbers make locales that can write a lot.
data Lacks { patterns: u8, ranges: u8, appends: u8, frames: u16 }

data Model { locale: Locale, frames: List<(Text, Unit)> }

fn Model.new(lacks: Lacks) -> Model {
  kept = subset(frames, ~lacks.frames)
  locale = Locale.new(Definition {
    ..locales.english(),
    patterns: subset(patterns, ~lacks.patterns),
    ranges: subset(ranges, ~lacks.ranges),
    appends: subset(appends, ~lacks.appends),
    list_templates: ListTemplates {
      two: `{0} & {1}`,
      start: `{0}: {1}.`,
      middle: `{0}; {1}`,
      end: `{0} + {1}`,
    },
    frames: kept.map(((skeleton, unit)) => {
      month = if unit == :day { "M".repeat(skeleton.count("M")) } else { "" }
      year = "y".repeat(skeleton.count("y"))
      (skeleton, unit, "<'{skeleton} {unit.name}' {month}|\{0}|{year}>")
    }),
  })

  Model { locale, frames: kept }
}

fn joined(items: [Text]) -> Text {
  if items.size <= 2 { return items.join(" & ") }
  "{items[0]}: {items[1..items.size - 1].join("; ")} + {items[items.size - 1]}."
}

fn runs_of(list: [DateRange], wanted: Fields) -> List<DateRange> {
  var runs = List<DateRange>()
  for date in list.flat_map(range => range.start.through(range.end)).sorted() {
    if edit runs.last() is some(run) and is_same_or_next(run.end, date, wanted) {
      run.end = date
    } else {
      runs.push(DateRange { start: date, end: date })
    }
  }

  runs
}

fn is_same_or_next(a: Date, b: Date, wanted: Fields) -> Bool {
  if wanted.day is not none or wanted.weekday is not none { return time.days_between(a, b) <= 1 }
  if wanted.month is not none { return a.year_month().months_until(b.year_month()) <= 1 }
  b.year - a.year <= 1
}

// The fields for several runs. English has no short names that look alike.
fn fields_of(runs: [DateRange], wanted: Fields, today: Date?) -> Fields {
  (first, last) = (runs[0].start, runs[runs.size - 1].end)
  var fields = wanted
  is_lone_number =
    wanted.month is some(:numeric | :two_digit) and wanted.day is none and wanted.weekday is none

  if today?.year == first.year and today?.year == last.year and not is_lone_number {
    fields.year = none
  }

  if fields != Fields { weekday: fields.weekday } or time.days_between(first, last) >= 7 {
    adds_day = fields.weekday is not none and fields.day is none
    is_by_day = adds_day or fields.day is not none
    if adds_day { fields.day = :numeric }
    if adds_day or (is_by_day and first.year_month() != last.year_month()) {
      fields.month = fields.month else :short
    }

    if first.year != last.year { fields.year = fields.year else :numeric }
    if last.year - first.year >= 100 { fields.year = :numeric }
  }

  ends = runs.flat_map(run => [run.start, run.end])
  if fields.month == :narrow and share_a_letter(ends.map(end => end.month), "JFMAMJJASOND") {
    fields.month = :short
  }

  weekdays = ends.map(end => end.weekday())
  if fields.weekday == :narrow and fields.day is none and share_a_letter(weekdays, "MTWTFSS") {
    fields.weekday = :short
  }

  fields
}

fn share_a_letter(numbers: [Int], letters: Str) -> Bool {
  numbers.any(a => numbers.any(b => a != b and letters[a - 1] == letters[b - 1]))
}

fn Model.list(self, list: [DateRange], wanted: Fields, today: Date?) -> Text? {
  runs = runs_of(list, wanted)
  if runs is [run] { return @run(run, wanted, today) }

  (fields, all_fields) = (fields_of(runs, wanted, today), fields_of(runs, wanted, none))
  with_year = @by_year(runs, all_fields)
  text = @by_year(runs, fields) else return with_year
  if with_year is some(full) and has_other_kind(text, fields) and not has_other_kind(full, fields) {
    return full
  }

  text
}

fn Model.by_year(self, runs: [DateRange], fields: Fields) -> Text? {
  var items = List<Text>()
  for year in stretches(runs, :month) {
    written = @frame(year, fields, :day) else @frame(year, fields, :month)
    more = written.map(text => List.filled(1, text)) else @by_month(year, fields)
    items.append(try more)
  }

  joined(items)
}

fn Model.run(self, run: DateRange, fields: Fields, today: Date? = none) -> Text? {
  @locale.range(run.start, run.end, fields, today) catch :no_pattern(_) { return none }
}

fn Model.one_by_one(self, runs: [DateRange], fields: Fields) -> List<Text>? {
  var items = List<Text>()
  for run in runs { items.push(try @run(run, fields)) }
  items
}

fn Model.by_month(self, runs: [DateRange], fields: Fields) -> List<Text>? {
  var items = List<Text>()
  for month in stretches(runs, :day) {
    if @frame(month, fields, :day) is some(text) {
      items.push(text)
    } else {
      items.append(try @one_by_one(month, fields))
    }
  }

  items
}

fn Model.frame(self, runs: [DateRange], fields: Fields, unit: Unit) -> Text? {
  skeleton = skeleton_of(fields)
  if runs.size < 2 or stretches(runs, unit).size > 1 or not @frames.has((skeleton, unit)) {
    return none
  }

  date = runs[0].start
  year = if fields.year is none { "" } else { @locale.date(date, Fields { year: fields.year }) }
  var month = ""
  if unit == :day and fields.month is not none {
    month = @locale.date(date, Fields { month: fields.month })
  }

  items = if unit == :day {
    try @one_by_one(runs, Fields { ..fields, year: none, month: none })
  } else {
    try @by_month(runs, Fields { ..fields, year: none })
  }

  if items.any(item => has_other_kind(item, fields)) { return none }
  "<{skeleton} {unit.name} {month}|{joined(items)}|{year}>"
}

fn skeleton_of(fields: Fields) -> Text {
  var skeleton = ""
  if fields.year is not none { skeleton.add("y") }
  if fields.month is some(width) {
    skeleton.add(if width is :numeric | :two_digit { "M" } else { "MMM" })
  }

  if fields.day is not none { skeleton.add("d") }
  if fields.weekday is not none { skeleton.add("E") }
  skeleton
}

// The longest stretches that a frame by this unit could hold. Any other run is by itself.
fn stretches(runs: [DateRange], unit: Unit) -> List<List<DateRange>> {
  var found = List<List<DateRange>>()
  for run in runs {
    if edit found.last() is some(stretch)
        and stretch[0].start.year == run.end.year
        and (unit == :month or stretch[0].start.month == run.end.month) {
      stretch.push(run)
    } else {
      found.push([run])
    }
  }

  found
}

fn expect_as_model(model: Model, list: [DateRange], wanted: Fields, today: Date?) {
  if model.list(list, wanted, today) is some(text) {
    expect model.locale.list(list, wanted, today) == text
  } else {
    expect model.locale.list(list, wanted, today) fails :no_pattern(_)
  }
}

test "any list is as the model has it, for each set of fields" (
  lacks: Lacks,
  first: Span,
  others: List<Span>,
  month: Width,
  is_narrow: Bool,
) {
  model = Model.new(lacks)
  list = [first.range()] + others.map(span => span.range())
  for bits in 1..16 {
    wanted = Fields {
      year: if bits % 2 == 0 { none } else if is_narrow { :two_digit } else { :numeric },
      month: if bits / 2 % 2 == 0 { none } else { month },
      day: if bits / 4 % 2 == 0 { none } else { :numeric },
      weekday: if bits / 8 == 0 { none } else if is_narrow { :narrow } else { :short },
    }

    expect_as_model(model, list, wanted, none)
    expect_as_model(model, list, wanted, day("2027-01-07"))
  }
}

test "each choice of some dates is as the model has it, whichever frames and patterns there are" {
  // These are the bits of "yMMMd" and "MMMd", by day, by month and as patterns.
  lacking = u16(each(0, 1) + each(0, 2) + each(0, 256))
  model = Model.new(Lacks { patterns: u8(each(0..4)), ranges: 0, appends: 1, frames: lacking })
  some_dates = dates("03-03 03-10/03-11 03-20 03-31/04-01 04-07 04-09 12-31/2028-01-01 2028-01-03")
  for bits in 1..256 {
    expect_as_model(model, subset(some_dates, bits), long_date, none)
    expect_as_model(model, subset(some_dates, bits), long_date, day("2027-01-07"))
  }
}
