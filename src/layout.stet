// Groups the runs of a list into frames, and decides how each run is written.

part layout_rules

import time { Date }
import ./catalog { Catalog, NoPattern }
import ./ends { at_midnight }
import ./fields { Field, Skeleton, Unit, Width }
import ./joiner { Joiner }
import ./look_alikes { ListLookAlikes, tell_apart_in }
import ./phrase { Phrase }
import ./rules { agree_down_to, midnight }
import ./runs { DateRange, ends_of }
import ./spelling { phrase_text, piece_text }
import ./words { Words }

// Runs are grouped by year, and then by month. A group with a frame is one item of the list around
// it. A group without one adds its own items to that list.
pub data Layout { years: List<YearGroup> }
pub data YearGroup { framing: Framing?, months: List<MonthGroup> }
pub data MonthGroup { framing: Framing?, entries: List<Entry> }
pub data Entry { run: DateRange, phrase: Phrase }

// A frame's phrase, the date that fills it, and how many of its pieces come before the contents.
pub data Framing { phrase: Phrase, date: Date, gap: Size } where gap <= phrase.pieces.size

pub data Planner { catalog: read Catalog, look_alikes: ListLookAlikes }

pub fn Planner.lay_out(self, runs: [DateRange], fields: Skeleton) -> Layout fails NoPattern {
  claim if succeeds { result.runs() == runs and result.is_faithful(fields) }
  claim if succeeds { result.frames_keep_kind() }
  claim if fields.is_writable() and @catalog.can_write(fields) { succeeds }
  claim if succeeds { @allows(fields, result) }

  stretches = runs.chunks_by(run => period_of(run, :month))
  years = stretches.map(stretch => @year_group(stretch, fields))
  proof flat_map_same(years, year => runs_in(year.months), stretches, stretch => stretch)
  Layout { years }
}

fn Planner.year_group(self, runs: [DateRange], fields: Skeleton) -> YearGroup fails NoPattern {
  claim if succeeds {
    runs_in(result.months) == runs and result.is_faithful(fields) and result.frames_keep_kind()
  }

  claim if fields.is_writable() and @catalog.can_write(fields) { succeeds }
  claim if succeeds { @allows(fields, result) }

  if @framed_month(runs, fields) is some(month) {
    return YearGroup { framing: none, months: [month] }
  }

  @framed_year(runs, fields) else YearGroup { framing: none, months: @month_groups(runs, fields) }
}

fn Planner.framed_year(self, runs: [DateRange], fields: Skeleton) -> YearGroup? {
  claim if result is some(year) { runs_in(year.months) == runs and year.is_faithful(fields) }
  claim if result is some(year) { year.frames_keep_kind() }
  claim if result is some(year) { @allows(fields, year) }

  framing = try @framing(runs, fields, :month)
  months = @month_groups(runs, fields.down_from(:month)) catch NoPattern { .. } { return none }
  prove every month in months {
    every entry in month.entries { runs.has(entry.run) }
  } by {
    entries_are_listed(months)
  }

  // The locale may have the kind of month that's wanted only with the year.
  year = YearGroup { framing, months }
  if year.has_other_month_kind() { none } else { year }
}

fn Planner.month_groups(self, runs: [DateRange], fields: Skeleton) -> List<MonthGroup>
    fails NoPattern {
  claim if succeeds {
    runs_in(result) == runs and every month in result { month.is_faithful(fields, none) }
  }

  claim if succeeds {
    every month in result { month.framing is none or month.keeps_kind() }
  }

  claim if fields.is_writable() and @catalog.can_write(fields) { succeeds }
  claim if succeeds {
    every month in result { @allows(fields, month) }
  }

  stretches = runs.chunks_by(run => period_of(run, :day))
  months = stretches.map(stretch => @month_group(stretch, fields))
  proof flat_map_same(months, month => month.runs(), stretches, stretch => stretch)
  months
}

fn Planner.month_group(self, runs: [DateRange], fields: Skeleton) -> MonthGroup fails NoPattern {
  claim if succeeds { result.runs() == runs and result.is_faithful(fields, none) }
  claim if succeeds { result.framing is none or result.keeps_kind() }
  claim if fields.is_writable() and @catalog.can_write(fields) { succeeds }
  claim if succeeds { @allows(fields, result) }

  @framed_month(runs, fields) else MonthGroup { framing: none, entries: @entries(runs, fields) }
}

fn Planner.framed_month(self, runs: [DateRange], fields: Skeleton) -> MonthGroup? {
  claim if result is some(month) { month.runs() == runs and month.is_faithful(fields, none) }
  claim if result is some(month) { month.keeps_kind() }
  claim if result is some(month) { @allows(fields, month) }

  framing = try @framing(runs, fields, :day)
  entries = @entries(runs, fields.down_from(:day)) catch NoPattern { .. } { return none }
  MonthGroup { framing, entries }
}

// A frame by day is for several runs in one month, and a frame by month for several in one year.
fn Planner.framing(self, runs: [DateRange], fields: Skeleton, unit: Unit) -> Framing? {
  proved require unit is :day | :month
  claim if result is not none {
    runs.size >= 2
      and (every run in runs { is_true_of(result, run) })
      and every field: Field { is_framed(result, field) == fields.above(unit).has(field) }
  }

  claim if result is some(frame) { @allows(fields, frame) }

  if runs.size < 2 { return none }
  period = try period_of(runs[0], unit)
  if not runs.all(run => period_of(run, unit) == period) { return none }

  frame = try @catalog.closest_frame(fields, unit)
  var phrase = frame.adjusted_to(fields)
  tell_apart_in(edit phrase, @look_alikes)
  Framing { phrase, date: runs[0].start, gap: frame.gap }
}

fn Planner.entries(self, runs: [DateRange], fields: Skeleton) -> List<Entry> fails NoPattern {
  runs.map(run => @entry(run, fields))
}

fn Planner.entry(self, run: DateRange, fields: Skeleton) -> Entry fails NoPattern {
  claim if succeeds { result.run == run and result.is_faithful(fields, none, none) }
  claim if fields.is_writable() and @catalog.can_write(fields) { succeeds }
  claim if succeeds { @allows(fields, result) }

  var phrase = if ends_of(run).first_unshared(fields) is some(unit) {
    @catalog.range(fields, unit)
  } else {
    @catalog.single(fields)
  }

  tell_apart_in(edit phrase, @look_alikes)
  Entry { run, phrase }
}

// A year, and a month of it if the frame states one.
data Period { year: Int, month: Int? }

// The period that a frame by this unit would state for a run, if the run lies wholly in one.
fn period_of(run: DateRange, unit: Unit) -> Period? {
  DateRange { start, end } = run
  if start.year != end.year { return none }
  if unit == :month { return Period { year: start.year, month: none } }
  if start.month == end.month { Period { year: start.year, month: start.month } } else { none }
}

// Whether some run has a number for its month though a name was wanted, or the reverse.
pub fn Layout.has_other_month_kind(self) -> Bool { @years.any(year => year.has_other_month_kind()) }

fn YearGroup.has_other_month_kind(self) -> Bool {
  @months.any(month => month.entries.any(entry => entry.phrase.has_other_month_kind))
}

pub fn Layout.write(self, words: Words, joiner: Joiner) -> Text {
  claim result == @text(words, joiner)

  items = @years.flat_map(year => year.items(words, joiner))
  prove items == @years.flat_map(year => year.texts(words, joiner))
  joiner.join(items)
}

fn YearGroup.items(self, words: Words, joiner: Joiner) -> List<Text> {
  claim result == @texts(words, joiner)

  enclose(@months.flat_map(month => month.items(words, joiner)), @framing, words, joiner)
}

fn MonthGroup.items(self, words: Words, joiner: Joiner) -> List<Text> {
  claim result == @texts(words, joiner)

  enclose(@entries.map(entry => entry.write(words)), @framing, words, joiner)
}

fn enclose(take items: List<Text>, framing: Framing?, words: Words, joiner: Joiner) -> List<Text> {
  claim result == framed_texts((old items), framing, words, joiner)

  Framing { phrase, date, gap } = framing else return items
  when = at_midnight(date)
  before = words.fill(Phrase { pieces: phrase.pieces[..gap] }, when, when)
  after = words.fill(Phrase { pieces: phrase.pieces[gap..] }, when, when)
  [before + joiner.join(items) + after]
}

fn Entry.write(self, words: Words) -> Text {
  claim result == @text(words)

  ends = ends_of(@run)
  words.fill(@phrase, ends.start, ends.end)
}
