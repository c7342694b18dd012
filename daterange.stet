// Writes dates and date ranges, such as "March 3–5", from the patterns and names of a locale.
//
// This file has the public calls, and then the types that they take and fail with. src/reading.stet
// reads a definition, src/choices.stet decides what a call writes, and src/call_rules.stet has the
// terms of the claims below and the claims that compare two calls.

pub module

must not panic

part src/call_rules, src/choices, src/reading

import time { Date }
import zone { LocalTime }
import ./src/catalog { Catalog }
import ./src/ends { Ends, at_midnight }
import ./src/fields { Skeleton }
import ./src/joiner { Joiner }
import ./src/rules { are_in_this_year, is_asked, is_minute_spare, midnight }
import ./src/runs { merge }
import ./src/spelling { long_names_differ, phrase_text, states }
import ./src/syntax
import ./src/words { Words }

// A Definition that has been checked. Make it once, and use it for any number of dates.
pub type Locale { catalog: Catalog, words: Words, hour_cycle: HourCycle, joiner: Joiner? }
  // Widening a name has to end at one that tells the ends apart.
  claim long_names_differ(@words.months, @words.standalone_months)
  claim long_names_differ(@words.weekdays, @words.standalone_weekdays)
  claim @words.am_pm[0] != @words.am_pm[1]
    or ((every pattern in @catalog.patterns { not pattern.skeleton.has(:am_pm) })
      and every range in @catalog.ranges { not range.skeleton.has(:am_pm) })

pub fn Locale.new(definition: Definition) -> Locale fails DefinitionError {
  // The names, the digits and the clock are the ones that were supplied.
  claim if succeeds {
    result.words.months == definition.months
      and result.words.standalone_months == (definition.standalone_months else definition.months)
      and result.words.weekdays == definition.weekdays
      and result.words.standalone_weekdays
        == (definition.standalone_weekdays else definition.weekdays)
      and result.words.am_pm == definition.am_pm
      and result.words.digits == definition.digits.char_list()
      and result.hour_cycle == definition.hour_cycle
      and (result.joiner is none) == (definition.list_templates is none)
  }

  claim if succeeds { has_patterns_of(result.catalog, definition) }

  // Each list template is kept in its own place, and none has {1} before {0}.
  claim if succeeds and definition.list_templates is some(templates) {
    result.joiner is some(joiner)
      and is_read_from(joiner.two, templates.two)
      and is_read_from(joiner.start, templates.start)
      and is_read_from(joiner.middle, templates.middle)
      and is_read_from(joiner.end, templates.end)
  }

  catalog = read_catalog(definition)
  Locale {
    words: read_words(definition, uses_am_pm: catalog.uses_am_pm()),
    catalog,
    hour_cycle: definition.hour_cycle,
    joiner: definition.list_templates.map(templates => read_joiner(templates)),
  }
}

// Writes one date. Here and below, pass `today` to leave out a year that matches today's.
pub fn Locale.date(self, date: Date, wanted: Fields, today: Date? = none) -> Text
    fails FormatError {
  claim if refusal(midnight(date), midnight(date), wanted, has_times: false) is some(error) {
    fails error
  } else if @date_time(midnight(date), wanted, today) returns text {
    succeeds and result == text
  } else {
    fails :no_pattern(field) and @date_time(midnight(date), wanted, today) fails :no_pattern(field)
  }

  @range(date, date, wanted, today)
}

// Writes a range of dates, which includes both ends.
pub fn Locale.range(self, start: Date, end: Date, wanted: Fields, today: Date? = none) -> Text
    fails FormatError {
  claim if refusal(midnight(start), midnight(end), wanted, has_times: false) is some(error) {
    fails error
  } else if @date_time_range(midnight(start), midnight(end), wanted, today) returns text {
    succeeds and result == text
  } else {
    fails :no_pattern(field)
      and @date_time_range(midnight(start), midnight(end), wanted, today) fails :no_pattern(field)
  }

  if Skeleton.of(wanted, @hour_cycle).has_time() { fail :needs_time }
  @date_time_range(at_midnight(start), at_midnight(end), wanted, today)
}

// Writes one date and time.
pub fn Locale.date_time(self, when: LocalTime, wanted: Fields, today: Date? = none) -> Text
    fails FormatError {
  claim if refusal(when, when, wanted, has_times: true) is some(error) {
    fails error
  } else if @date_time_range(when, when, wanted, today) returns text {
    succeeds and result == text
  } else {
    fails :no_pattern(field)
      and @date_time_range(when, when, wanted, today) fails :no_pattern(field)
  }

  @date_time_range(when, when, wanted, today)
}

// Writes a range whose ends have times of day.
pub fn Locale.date_time_range(
  self,
  start: LocalTime,
  end: LocalTime,
  wanted: Fields,
  today: Date? = none,
) -> Text fails FormatError {
  // The text is just the phrase that was chosen, so the claims of `choose_phrase` hold of it.
  claim if refusal(start, end, wanted, has_times: true) is some(error) {
    fails error
  } else if @choose_phrase(Ends { start, end }, wanted, today) returns phrase {
    succeeds and result == phrase_text(@words, phrase, start, end)
  } else {
    fails :no_pattern(field)
      and @choose_phrase(Ends { start, end }, wanted, today) fails :no_pattern(field)
  }

  // A reader finds each field that was asked for, as it is at each end, apart from today's year
  // and a zero minute that the caller chose to do without.
  claim if succeeds {
    every field: Field {
      if is_asked(wanted, @hour_cycle, field)
          and not (field == :year and are_in_this_year(start, end, today))
          and not (field == :minute and is_minute_spare(start, end, wanted)) {
        states(@words, result, field, start) and states(@words, result, field, end)
      }
    }
  }

  phrase = @choose_phrase(Ends { start, end }, wanted, today)
  proof spelling.states_what_it_writes(@words, phrase, start, end)
  @words.fill(phrase, start, end)
}

// Writes ranges of dates as one phrase, such as "March 3–5, 10, and 12, 2027". They may come in any
// order, and those that overlap or are adjacent in the smallest field wanted are merged into a run.
pub fn Locale.list(self, ranges: [DateRange], wanted: Fields, today: Date? = none) -> Text
    fails FormatError {
  // The text is just the layout that was chosen for the runs, so the claims of `merge` and
  // `choose_layout` hold of it.
  claim if list_refusal(ranges, wanted) is some(error) {
    fails error
  } else if merge(ranges, wanted) returns runs {
    if runs is [run] {
      if @range(run.start, run.end, wanted, today) returns text {
        succeeds and result == text
      } else {
        fails :no_pattern(field)
          and @range(run.start, run.end, wanted, today) fails :no_pattern(field)
      }
    } else if @joiner is some(joiner) {
      if @choose_layout(runs, wanted, today) returns layout {
        succeeds and result == layout.text(@words, joiner)
      } else {
        fails :no_pattern(field)
          and @build_layout(runs, wanted, today: none) fails :no_pattern(field)
      }
    } else {
      fails :no_list_templates
    }
  }

  asked = Skeleton.of(wanted, @hour_cycle)
  if asked.has_time() { fail :needs_time }
  if asked.is_empty() { fail :no_fields }
  if ranges.is_empty() { fail :empty_list }
  if ranges.any(range => range.end < range.start) { fail :ends_before_start }

  runs = merge(ranges, wanted)
  if runs is [run] { return @range(run.start, run.end, wanted, today) }

  joiner = @joiner else fail :no_list_templates
  @choose_layout(runs, wanted, today).write(@words, joiner)
}

pub type Field = fields.Field
pub type Fields = fields.Fields
pub type HourCycle = fields.HourCycle
pub type NameWidth = fields.NameWidth
pub type NumberWidth = fields.NumberWidth
pub type Unit = fields.Unit
pub type Width = fields.Width
pub type DateRange = runs.DateRange
pub type Names = words.Names
pub type Problem = syntax.Problem

// What the caller supplies. The notation is that of Unicode's CLDR, so its data can be copied in.
pub data Definition {
  // A skeleton and its pattern, such as ("yMMMd", "MMM d, y").
  patterns: List<(Text, Text)>,
  // A skeleton, the largest unit that differs and a pattern, such as ("MMMd", :day, "MMM d–d").
  // Where a field comes twice, the first is the start's and the second is the end's.
  ranges: List<(Text, Unit, Text)> = [],
  // Joins a start, {0}, to an end, {1}, where no range pattern fits.
  range_fallback: Text,
  // Joins a time, {0}, to a date, {1}.
  date_and_time: Text,
  // How to add a field, {1}, to a pattern that lacks it, {0}. Without one, that's an error.
  appends: List<(Field, Text)> = [],
  months: Names,
  // These begin with Monday.
  weekdays: Names,
  // The names for L and c, in a language where they differ from those for M and E.
  standalone_months: Names? = none,
  standalone_weekdays: Names? = none,
  am_pm: List<Text>,
  hour_cycle: HourCycle,
  digits: Text = "0123456789",
  // Without these, a list of several runs is an error.
  list_templates: ListTemplates? = none,
  // A skeleton, :day or :month, and a pattern that states the larger fields once around several
  // runs of a list, {0}, such as ("yMMMd", :day, "MMM {0}, y").
  frames: List<(Text, Unit, Text)> = [],
}

// Each joins an item, {0}, to what follows it, {1}, and must have them in that order. Two items use
// `two`. With more, `end` joins the last two, `middle` puts each earlier one before those, and
// `start` the first.
pub data ListTemplates { two: Text, start: Text, middle: Text, end: Text }

pub type DefinitionError =
  | bad_pattern(pattern: Text, problem: Problem)
  | bad_names(list: Text, count: Int)
  | bad_digits

DefinitionError is Shown {
  fn text(self) -> Text {
    match self {
      :bad_pattern(pattern, problem) => "can't use the pattern {pattern}: {problem}"
      :bad_names(list, count) =>
        "{list} must have {count} names that can be told apart, and none may be blank"
      :bad_digits => "digits must be ten different characters, from zero to nine"
    }
  }
}

pub type FormatError =
  | no_fields
  | needs_time
  | ends_before_start
  | no_pattern(Field)
  | empty_list
  | no_list_templates

FormatError is Shown {
  fn text(self) -> Text {
    match self {
      :no_fields => "no fields were asked for"
      :needs_time => "a time of day was asked for, but only a date was given"
      :ends_before_start => "the range ends before it starts"
      :no_pattern(field) => "the locale has no pattern that writes the {field.name} with the rest"
      :empty_list => "the list has no dates"
      :no_list_templates => "the locale has no templates to join a list of dates"
    }
  }
}
