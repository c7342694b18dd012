// Writes dates and date ranges, such as "March 3–5", from the patterns and names of a locale.

pub module

must not panic

part src/reading

import time { Date, TimeOfDay }
import zone { LocalTime }
import ./src/catalog { Catalog, NoPattern }
import ./src/ends { Ends, at_midnight }
import ./src/fields { Skeleton }
import ./src/joiner { Joiner }
import ./src/layout { Layout, Planner }
import ./src/look_alikes { LookAlikes }
import ./src/phrase { Phrase }
import ./src/rules {
  agree_down_to, are_in_this_year, first_differ_in, is_asked, is_kept, is_minute_spare, is_needed,
  is_to_the_hour, midnight, rank, reads_without_year, weekday_is_enough, width_of,
}
import ./src/runs { ends_of, merge }
import ./src/spelling { long_names_differ, names_differ, phrase_text, states }
import ./src/syntax
import ./src/words { Words }

pub type Field = fields.Field
pub type Fields = fields.Fields
pub type HourCycle = fields.HourCycle
pub type NameWidth = fields.NameWidth
pub type NumberWidth = fields.NumberWidth
pub type Unit = fields.Unit
pub type Width = fields.Width
pub type DateRange = runs.DateRange
pub type Names = words.Names
pub type Problem = syntax.Problem

// What the caller supplies. The notation is that of Unicode's CLDR, so its data can be copied in.
pub data Definition {
  // A skeleton and its pattern, such as ("yMMMd", "MMM d, y").
  patterns: List<(Text, Text)>,
  // A skeleton, the largest unit that differs and a pattern, such as ("MMMd", :day, "MMM d–d").
  // Where a field comes twice, the first is the start's and the second is the end's.
  ranges: List<(Text, Unit, Text)> = [],
  // Joins a start, {0}, to an end, {1}, where no range pattern fits.
  range_fallback: Text,
  // Joins a time, {0}, to a date, {1}.
  date_and_time: Text,
  // How to add a field, {1}, to a pattern that lacks it, {0}. Without one, that's an error.
  appends: List<(Field, Text)> = [],
  months: Names,
  // These begin with Monday.
  weekdays: Names,
  // The names for L and c, in a language where they differ from those for M and E.
  standalone_months: Names? = none,
  standalone_weekdays: Names? = none,
  am_pm: List<Text>,
  hour_cycle: HourCycle,
  digits: Text = "0123456789",
  // Without these, a list of several runs is an error.
  list_templates: ListTemplates? = none,
  // A skeleton, :day or :month, and a pattern that states the larger fields once around several
  // runs of a list, {0}, such as ("yMMMd", :day, "MMM {0}, y").
  frames: List<(Text, Unit, Text)> = [],
}

// Each joins an item, {0}, to what follows it, {1}, and must have them in that order. Two items use
// `two`. With more, `end` joins the last two, `middle` puts each earlier one before those, and
// `start` the first.
pub data ListTemplates { two: Text, start: Text, middle: Text, end: Text }

pub type DefinitionError =
  | bad_pattern(pattern: Text, problem: Problem)
  | bad_names(list: Text, count: Int)
  | bad_digits

DefinitionError is Shown {
  fn text(self) -> Text {
    match self {
      :bad_pattern(pattern, problem) => "can't use the pattern {pattern}: {problem}"
      :bad_names(list, count) =>
        "{list} must have {count} names that can be told apart, and none may be blank"
      :bad_digits => "digits must be ten different characters, from zero to nine"
    }
  }
}

pub type FormatError =
  | no_fields
  | needs_time
  | ends_before_start
  | no_pattern(Field)
  | empty_list
  | no_list_templates

FormatError is Shown {
  fn text(self) -> Text {
    match self {
      :no_fields => "no fields were asked for"
      :needs_time => "a time of day was asked for, but only a date was given"
      :ends_before_start => "the range ends before it starts"
      :no_pattern(field) => "the locale has no pattern that writes the {field.name} with the rest"
      :empty_list => "the list has no dates"
      :no_list_templates => "the locale has no templates to join a list of dates"
    }
  }
}

// A Definition that has been checked. Make it once, and use it for any number of dates.
pub type Locale { catalog: Catalog, words: Words, hour_cycle: HourCycle, joiner: Joiner? }
  // Widening a name has to end at one that tells the ends apart.
  claim long_names_differ(@words.months, @words.standalone_months)
  claim long_names_differ(@words.weekdays, @words.standalone_weekdays)
  claim @words.am_pm[0] != @words.am_pm[1]
    or ((every pattern in @catalog.patterns { not pattern.skeleton.has(:am_pm) })
      and every range in @catalog.ranges { not range.skeleton.has(:am_pm) })

pub fn Locale.new(definition: Definition) -> Locale fails DefinitionError {
  // The names, the digits and the clock are the ones that were supplied.
  claim if succeeds {
    result.words.months == definition.months
      and result.words.standalone_months == (definition.standalone_months else definition.months)
      and result.words.weekdays == definition.weekdays
      and result.words.standalone_weekdays
        == (definition.standalone_weekdays else definition.weekdays)
      and result.words.am_pm == definition.am_pm
      and result.words.digits == definition.digits.char_list()
      and result.hour_cycle == definition.hour_cycle
      and (result.joiner is none) == (definition.list_templates is none)
  }

  claim if succeeds { has_patterns_of(result.catalog, definition) }

  // Each list template is kept in its own place, and none has {1} before {0}.
  claim if succeeds and definition.list_templates is some(templates) {
    result.joiner is some(joiner)
      and is_read_from(joiner.two, templates.two)
      and is_read_from(joiner.start, templates.start)
      and is_read_from(joiner.middle, templates.middle)
      and is_read_from(joiner.end, templates.end)
  }

  catalog = read_catalog(definition)
  Locale {
    words: read_words(definition, uses_am_pm: catalog.uses_am_pm()),
    catalog,
    hour_cycle: definition.hour_cycle,
    joiner: definition.list_templates.map(templates => read_joiner(templates)),
  }
}

// Writes one date. Here and below, pass `today` to leave out a year that matches today's.
pub fn Locale.date(self, date: Date, wanted: Fields, today: Date? = none) -> Text
    fails FormatError {
  claim if refusal(midnight(date), midnight(date), wanted, has_times: false) is some(error) {
    fails error
  } else if @date_time(midnight(date), wanted, today) returns text {
    succeeds and result == text
  } else {
    fails :no_pattern(field) and @date_time(midnight(date), wanted, today) fails :no_pattern(field)
  }

  @range(date, date, wanted, today)
}

// Writes a range of dates, which includes both ends.
pub fn Locale.range(self, start: Date, end: Date, wanted: Fields, today: Date? = none) -> Text
    fails FormatError {
  claim if refusal(midnight(start), midnight(end), wanted, has_times: false) is some(error) {
    fails error
  } else if @date_time_range(midnight(start), midnight(end), wanted, today) returns text {
    succeeds and result == text
  } else {
    fails :no_pattern(field)
      and @date_time_range(midnight(start), midnight(end), wanted, today) fails :no_pattern(field)
  }

  if Skeleton.of(wanted, @hour_cycle).has_time() { fail :needs_time }
  @date_time_range(at_midnight(start), at_midnight(end), wanted, today)
}

// Writes one date and time.
pub fn Locale.date_time(self, when: LocalTime, wanted: Fields, today: Date? = none) -> Text
    fails FormatError {
  claim if refusal(when, when, wanted, has_times: true) is some(error) {
    fails error
  } else if @date_time_range(when, when, wanted, today) returns text {
    succeeds and result == text
  } else {
    fails :no_pattern(field)
      and @date_time_range(when, when, wanted, today) fails :no_pattern(field)
  }

  @date_time_range(when, when, wanted, today)
}

// Writes a range whose ends have times of day.
pub fn Locale.date_time_range(
  self,
  start: LocalTime,
  end: LocalTime,
  wanted: Fields,
  today: Date? = none,
) -> Text fails FormatError {
  // The text is just the phrase that was chosen, so the claims of `choose_phrase` hold of it.
  claim if refusal(start, end, wanted, has_times: true) is some(error) {
    fails error
  } else if @choose_phrase(Ends { start, end }, wanted, today) returns phrase {
    succeeds and result == phrase_text(@words, phrase, start, end)
  } else {
    fails :no_pattern(field)
      and @choose_phrase(Ends { start, end }, wanted, today) fails :no_pattern(field)
  }

  // A reader finds each field that was asked for, as it is at each end, apart from today's year
  // and a zero minute that the caller chose to do without.
  claim if succeeds {
    every field: Field {
      if is_asked(wanted, @hour_cycle, field)
          and not (field == :year and are_in_this_year(start, end, today))
          and not (field == :minute and is_minute_spare(start, end, wanted)) {
        states(@words, result, field, start) and states(@words, result, field, end)
      }
    }
  }

  phrase = @choose_phrase(Ends { start, end }, wanted, today)
  proof spelling.states_what_it_writes(@words, phrase, start, end)
  @words.fill(phrase, start, end)
}

// Writes ranges of dates as one phrase, such as "March 3–5, 10, and 12, 2027". They may come in any
// order, and those that overlap or are adjacent in the smallest field wanted are merged into a run.
pub fn Locale.list(self, ranges: [DateRange], wanted: Fields, today: Date? = none) -> Text
    fails FormatError {
  // The text is just the layout that was chosen for the runs, so the claims of `merge` and
  // `choose_layout` hold of it.
  claim if list_refusal(ranges, wanted) is some(error) {
    fails error
  } else if merge(ranges, wanted) returns runs {
    if runs is [run] {
      if @range(run.start, run.end, wanted, today) returns text {
        succeeds and result == text
      } else {
        fails :no_pattern(field)
          and @range(run.start, run.end, wanted, today) fails :no_pattern(field)
      }
    } else if @joiner is some(joiner) {
      if @choose_layout(runs, wanted, today) returns layout {
        succeeds and result == layout.text(@words, joiner)
      } else {
        fails :no_pattern(field) and @layout_for(runs, wanted, today: none) fails :no_pattern(field)
      }
    } else {
      fails :no_list_templates
    }
  }

  asked = Skeleton.of(wanted, @hour_cycle)
  if asked.has_time() { fail :needs_time }
  if asked.is_empty() { fail :no_fields }
  if ranges.is_empty() { fail :empty_list }
  if ranges.any(range => range.end < range.start) { fail :ends_before_start }

  runs = merge(ranges, wanted)
  if runs is [run] { return @range(run.start, run.end, wanted, today) }

  joiner = @joiner else fail :no_list_templates
  @choose_layout(runs, wanted, today).write(@words, joiner)
}

// Leaving out the year is a nicety. A call that's refused is refused just the same without `today`.
pub proof fn today_never_costs_the_answer(
  locale: Locale,
  start: LocalTime,
  end: LocalTime,
  wanted: Fields,
  today: Date,
) {
  claim if locale.date_time_range(start, end, wanted, today) fails error {
    locale.date_time_range(start, end, wanted) fails error
  }

  claim if locale.date_time(start, wanted, today) fails error {
    locale.date_time(start, wanted) fails error
  }

  claim if locale.range(start.date, end.date, wanted, today) fails error {
    locale.range(start.date, end.date, wanted) fails error
  }

  claim if locale.date(start.date, wanted, today) fails error {
    locale.date(start.date, wanted) fails error
  }
}

pub proof fn today_never_costs_the_list(
  locale: Locale,
  ranges: [DateRange],
  wanted: Fields,
  today: Date,
) {
  claim if locale.list(ranges, wanted, today) fails error {
    locale.list(ranges, wanted) fails error
  }
}

// If every month is the kind that was wanted without today, so it is with today.
pub proof fn today_never_spoils_the_month(
  locale: Locale,
  start: LocalTime,
  end: LocalTime,
  wanted: Fields,
  today: Date,
) {
  spec both = Ends { start, end }
  claim if locale.choose_phrase(both, wanted, none) returns usual
      and not usual.has_other_month
      and locale.choose_phrase(both, wanted, today) returns phrase {
    not phrase.has_other_month
  }
}

pub proof fn today_never_spoils_a_lists_months(
  locale: Locale,
  runs: [DateRange],
  wanted: Fields,
  today: Date,
) {
  require runs.size > 0 and every run in runs {
    runs[0].start <= run.start <= run.end <= runs[runs.size - 1].end
  }

  claim if locale.choose_layout(runs, wanted, none) returns usual
      and not usual.has_other_month()
      and locale.choose_layout(runs, wanted, today) returns layout {
    not layout.has_other_month()
  }
}

// Leaving out the minute is a nicety too. A call that's refused is refused just the same without
// that choice. And unless the times are on the hour, the choice changes nothing.
pub proof fn whole_hours_change_nothing_else(
  locale: Locale,
  start: LocalTime,
  end: LocalTime,
  wanted: Fields,
  today: Date?,
) {
  spec usual = Fields { ..wanted, omit_zero_minute: false }
  claim if locale.date_time_range(start, end, wanted, today) fails error {
    locale.date_time_range(start, end, usual, today) fails error
  }

  claim if not is_to_the_hour(start, end, wanted)
      and locale.date_time_range(start, end, wanted, today) returns text {
    locale.date_time_range(start, end, usual, today) returns same and same == text
  }
}

// Why a request is refused whatever the locale, if it is.
spec fn refusal(start: LocalTime, end: LocalTime, wanted: Fields, has_times: Bool) -> FormatError? {
  wants_time = wanted.hour is not none or wanted.minute is not none or wanted.second is not none
  if wants_time and not has_times { return :needs_time }
  if every field: Field { not is_asked(wanted, :h24, field) } { return :no_fields }
  if (start.date, start.time) > (end.date, end.time) { :ends_before_start } else { none }
}

// The same for a list.
spec fn list_refusal(ranges: [DateRange], wanted: Fields) -> FormatError? {
  if wanted.hour is not none or wanted.minute is not none or wanted.second is not none {
    return :needs_time
  }

  if every field: Field { not is_asked(wanted, :h24, field) } { return :no_fields }
  if ranges.size == 0 { return :empty_list }
  if any range in ranges { range.start > range.end } { :ends_before_start } else { none }
}

// Settles whether a zero minute and today's year are left out.
fn Locale.choose_phrase(self, ends: Ends, wanted: Fields, today: Date?) -> Phrase
    fails FormatError {
  claim if refusal(ends.start, ends.end, wanted, has_times: true) is some(error) {
    fails error
  } else if not is_to_the_hour(ends.start, ends.end, wanted) {
    if @as_asked(ends, wanted, today) returns usual {
      succeeds and result == usual
    } else {
      fails error and @as_asked(ends, wanted, today) fails error
    }
  } else if are_in_this_year(ends.start, ends.end, today)
      and @on_the_hour(ends, wanted, today) returns phrase
      and not (phrase.has_other_month
        and @on_the_hour(ends, wanted, today: none) returns better
        and not better.has_other_month) {
    succeeds and result == phrase
  } else if @on_the_hour(ends, wanted, today: none) returns with_year {
    succeeds and result == with_year
  } else {
    fails error and @as_asked(ends, wanted, today: none) fails error
  }

  // Leaving out the minute never leaves a bare hour.
  claim if succeeds and wanted.minute is not none and not result.writes(:minute, :start) {
    not result.has_bare_hour
  }

  if not ends.can_omit_minute(wanted) { return @as_asked(ends, wanted, today) }

  // The year can decide whether the minute goes, so the two finished phrases are compared as well.
  keeping_year_if_needed(
    ends,
    today,
    plan: day => @on_the_hour(ends, wanted, day),
    has_other_month: phrase => phrase.has_other_month,
  )
}

// Leaves out the minute, unless the locale has the hour only with it, or only as a bare number.
fn Locale.on_the_hour(self, ends: Ends, wanted: Fields, today: Date?) -> Phrase fails FormatError {
  proved require wanted.hour is not none
  claim if refusal(ends.start, ends.end, wanted, has_times: true) is some(error) {
    fails error
  } else if @as_asked(ends, Fields { ..wanted, minute: none }, today) returns to_the_hour
      and not to_the_hour.has_bare_hour {
    succeeds and result == to_the_hour
  } else if @as_asked(ends, wanted, today) returns usual {
    succeeds and result == usual
  } else {
    fails error and @as_asked(ends, wanted, today) fails error
  }

  phrase = @as_asked(ends, Fields { ..wanted, minute: none }, today) catch :no_pattern(_) {
    return @as_asked(ends, wanted, today)
  }

  if phrase.has_bare_hour { @as_asked(ends, wanted, today) } else { phrase }
}

// Has each field that's wanted, even a zero minute. Only today's year may be left out.
fn Locale.as_asked(self, ends: Ends, wanted: Fields, today: Date?) -> Phrase fails FormatError {
  // It's a phrase that `phrase_for` chose, so the claims there hold of it.
  claim if refusal(ends.start, ends.end, wanted, has_times: true) is some(error) {
    fails error
  } else if are_in_this_year(ends.start, ends.end, today)
      and @phrase_for(ends, wanted, today) returns phrase
      and not (phrase.has_other_month
        and @phrase_for(ends, wanted, today: none) returns better
        and not better.has_other_month) {
    succeeds and result == phrase
  } else if @phrase_for(ends, wanted, today: none) returns with_year {
    succeeds and result == with_year
  } else {
    fails error and @phrase_for(ends, wanted, today: none) fails error
  }

  keeping_year_if_needed(
    ends,
    today,
    plan: day => @phrase_for(ends, wanted, day),
    has_other_month: phrase => phrase.has_other_month,
  )
}

// Settles whether today's year is left out of a list of several runs.
fn Locale.choose_layout(self, runs: [DateRange], wanted: Fields, today: Date?) -> Layout
    fails FormatError {
  proved require runs.size > 0 and every run in runs {
    runs[0].start <= run.start <= run.end <= runs[runs.size - 1].end
  }

  // It's a layout that `layout_for` chose, so the claims there hold of it.
  claim if are_in_this_year(midnight(runs[0].start), midnight(runs[runs.size - 1].end), today)
      and @layout_for(runs, wanted, today) returns layout
      and not (layout.has_other_month()
        and @layout_for(runs, wanted, today: none) returns better
        and not better.has_other_month()) {
    succeeds and result == layout
  } else if @layout_for(runs, wanted, today: none) returns with_year {
    succeeds and result == with_year
  } else {
    fails :no_pattern(field) and @layout_for(runs, wanted, today: none) fails :no_pattern(field)
  }

  keeping_year_if_needed(
    ends_of(DateRange { start: runs[0].start, end: runs[runs.size - 1].end }),
    today,
    plan: day => @layout_for(runs, wanted, day),
    has_other_month: layout => layout.has_other_month(),
  )
}

// Gives what `plan` does with today, unless leaving out the year would cost the answer or the kind
// of month that was wanted. Then it gives just what `plan` does without today.
fn keeping_year_if_needed<T>(
  ends: Ends,
  today: Date?,
  plan: fn(Date?) -> T fails FormatError,
  has_other_month: fn(T) -> Bool,
) -> T fails FormatError {
  if not ends.are_in_year_of(today) { return plan(none) }
  without_year = plan(today) catch :no_pattern(_) { return plan(none) }
  if not has_other_month(without_year) { return without_year }
  with_year = plan(none) catch :no_pattern(_) { return without_year }
  if has_other_month(with_year) { without_year } else { with_year }
}

// Makes every decision about what's written, and for which end.
fn Locale.phrase_for(self, ends: Ends, wanted: Fields, today: Date?) -> Phrase fails FormatError {
  // A field is shared only when it and every larger field agree.
  claim if succeeds {
    every field: Field {
      result.writes(field, :start) == result.writes(field, :end)
        or (result.writes(field, :start) and agree_down_to(ends.start, ends.end, field))
    }
  }

  // Ends that agree in all that was asked for are one date, with nothing added.
  claim if succeeds and every field: Field {
    if is_asked(wanted, @hour_cycle, field) { agree_down_to(ends.start, ends.end, field) }
  } {
    every field: Field {
      not result.writes(field, :end)
        and if result.writes(field, :start) { is_asked(wanted, @hour_cycle, field) }
    }
  }

  // No field is dropped, apart from today's year.
  claim if succeeds {
    every field: Field {
      if is_asked(wanted, @hour_cycle, field) and not result.writes(field, :start) {
        field == :year and are_in_this_year(ends.start, ends.end, today)
      }
    }
  }

  // Today's year is left out exactly when there's more to write than a month's number.
  claim if succeeds and are_in_this_year(ends.start, ends.end, today) {
    result.writes(:year, :start) == (wanted.year is not none and not reads_without_year(wanted))
  }

  // No difference is hidden: from the largest that differs down to each field that was asked for,
  // every field of the calendar and the clock is written for both ends.
  claim if succeeds {
    every field: Field {
      every finest: Field {
        if field is not :weekday | :am_pm
            and is_asked(wanted, @hour_cycle, finest)
            and rank(field) <= rank(finest)
            and not agree_down_to(ends.start, ends.end, field) {
          result.writes(field, :end)
            or (rank(field) <= rank(:day)
              and weekday_is_enough(ends.start, ends.end, wanted, today))
        }
      }
    }
  }

  // A sensible request is only refused for lack of a pattern.
  claim if refusal(ends.start, ends.end, wanted, has_times: true) is some(error) {
    fails error
  } else {
    succeeds or fails :no_pattern(_)
  }

  // It writes the fields that `fields_for` chose, and no others.
  spec chosen = @fields_for(ends, wanted, today)
  claim if succeeds {
    every field: Field { result.writes(field, :start) == chosen.has(field) }
  }

  // It succeeds if the locale has patterns for those fields.
  spec is_sensible = refusal(ends.start, ends.end, wanted, has_times: true) is none
  claim if is_sensible and @catalog.can_write(chosen) { succeeds }
  claim every unit: Unit {
    if is_sensible and first_differ_in(ends, chosen, unit) and @catalog.has_range(chosen, unit) {
      succeeds
    }
  }

  // A field is stated only once wherever the locale has a way to do that.
  claim every unit: Unit {
    every field: Field {
      if is_sensible
          and first_differ_in(ends, chosen, unit)
          and @catalog.must_share(chosen, unit, field) {
        succeeds and not result.writes(field, :end)
      }
    }
  }

  // A year or a month that's appended is stated once exactly when it can be shared. But the month
  // is never left outside two dates that each have the year.
  claim if succeeds and result.appends(:year) {
    result.writes(:year, :end) == not agree_down_to(ends.start, ends.end, :year)
  }

  claim if succeeds and result.appends(:month) {
    result.writes(:month, :end)
      == (not agree_down_to(ends.start, ends.end, :month) or result.writes(:year, :end))
  }

  // No width makes different ends look alike, whatever the locale's patterns say.
  claim if succeeds {
    every field: Field {
      every width: Width {
        if result.writes_at(field, width) { not @words.is_ambiguous(field, width, chosen, ends) }
      }
    }
  }

  // Two different months, or weekdays without their days, never get the same name.
  claim if succeeds { names_differ(@words, result, ends.start, ends.end) }

  claim if succeeds and result.writes_at(:year, :two_digit) {
    wanted.year == :two_digit and ends.end.date.year - ends.start.date.year < 100
  }

  // A minute or a second is padded, unless the caller asked for it as :numeric and no append put it
  // with the next larger field.
  claim if succeeds {
    every field: Field {
      every width: Width {
        if field is :minute | :second and result.writes_at(field, width) {
          width == :two_digit
            or (width_of(wanted, field) == :numeric and not result.must_pad(field))
        }
      }
    }
  }

  if Skeleton.of(wanted, @hour_cycle).is_empty() { fail :no_fields }
  if ends.is_backward() { fail :ends_before_start }

  shown = @fields_for(ends, wanted, today)
  var phrase = {
    if ends.first_unshared(shown) is some(unit) {
      @catalog.range(shown, unit)
    } else {
      @catalog.single(shown)
    }
  } catch NoPattern { field } {
    fail :no_pattern(field)
  }

  @words.tell_apart_in(edit phrase, shown, ends)
  proof spelling.clear_names_differ(@words, phrase, shown, ends)
  phrase
}

// Makes every decision about what's written for a list of several runs, and where.
fn Locale.layout_for(self, runs: [DateRange], wanted: Fields, today: Date?) -> Layout
    fails FormatError {
  proved require runs.size > 0 and every run in runs {
    runs[0].start <= run.start <= run.end <= runs[runs.size - 1].end
  }

  // The fields are chosen as for a range from the first day to the last.
  spec first = midnight(runs[0].start)
  spec last = midnight(runs[runs.size - 1].end)
  spec chosen = @fields_for(Ends { start: first, end: last }, wanted, today)

  // It has each run once and in order. Each has those fields once, itself or in a frame around it,
  // and a field is only shared where it and every larger field agree.
  claim if succeeds { result.runs() == runs and result.is_faithful(chosen) }

  // No frame holds a month of the other kind.
  claim if succeeds { result.frames_keep_kind() }

  // No field is dropped, apart from today's year if the whole list is in it.
  claim every field: Field {
    if is_asked(wanted, @hour_cycle, field) and not chosen.has(field) {
      field == :year and every run in runs {
        are_in_this_year(midnight(run.start), midnight(run.end), today)
      }
    }
  }

  // No difference is hidden: down to the smallest field wanted, a year, a month or a day is only
  // left out if it's the same all through the list, or weekdays stand for their dates.
  claim every field: Field {
    every finest: Field {
      if field is :year | :month | :day
          and is_asked(wanted, @hour_cycle, finest)
          and rank(field) <= rank(finest)
          and not chosen.has(field) {
        weekday_is_enough(first, last, wanted, today) or every run in runs {
          agree_down_to(first, midnight(run.start), field)
            and agree_down_to(first, midnight(run.end), field)
        }
      }
    }
  }

  // No name makes any two ends look alike, whatever the locale's patterns and frames say.
  claim if succeeds {
    every field: Field {
      every width: Width {
        if result.writes_at(field, width) {
          not @words.confuses(runs.flat_map(run => [run.start, run.end]), field, width, chosen)
        }
      }
    }
  }

  claim if succeeds and result.writes_at(:year, :two_digit) {
    wanted.year == :two_digit and last.date.year - first.date.year < 100
  }

  // It can write a list wherever it could write one date with those fields.
  claim succeeds or fails :no_pattern(_)
  claim if chosen.is_writable() and @catalog.can_write(chosen) { succeeds }

  whole = DateRange { start: runs[0].start, end: runs[runs.size - 1].end }
  shown = @fields_for(ends_of(whole), wanted, today)
  look_alikes = LookAlikes.among(runs.flat_map(run => [run.start, run.end]), @words, shown)
  widened = look_alikes.tell_apart(shown)
  proof catalog.widths_are_no_obstacle(@catalog, shown, widened)
  Planner { catalog: @catalog, look_alikes }.lay_out(runs, widened) catch NoPattern { field } {
    fail :no_pattern(field)
  }
}

// Returns the fields to write, which are those that were asked for and those that a range adds.
fn Locale.fields_for(self, ends: Ends, wanted: Fields, today: Date?) -> Skeleton {
  // Nothing is added that a reader doesn't need.
  claim every field: Field {
    result.has(field)
      == (is_kept(ends, wanted, @hour_cycle, today, field)
        or is_needed(ends, wanted, @hour_cycle, today, field))
  }

  // Each is as wide as was asked, unless that would hide how the ends differ.
  claim every field: Field {
    if result.width(field) is some(width) {
      if field == :year and ends.end.date.year - ends.start.date.year >= 100 {
        width == :numeric
      } else if @words.is_ambiguous(field, width_of(wanted, field), result, ends) {
        width is :short | :long
      } else {
        width == width_of(wanted, field)
      }
    }
  }

  hour_cycle = wanted.hour_cycle else @hour_cycle
  asked = Skeleton.of(wanted, hour_cycle)
  needed = ends.fields_to_show(ends.without_this_year(asked, today), hour_cycle)
  @words.tell_apart(needed, ends)
}
