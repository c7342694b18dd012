// Chooses the phrase for a date or a range, and the layout for a list. Each step tries the next
// with and without what it may leave out:
//
// - `choose_phrase` settles a zero minute and today's year together.
// - `phrase_settling_minute` settles just the minute, where the times are on the hour.
// - `phrase_settling_year` settles just the year, as `choose_layout` does for a list.
// - `build_phrase` and `build_layout` make one attempt, with the fields of `fields_to_write`.

part of daterange

import time { Date }
import ./catalog { NoPattern }
import ./ends { Ends }
import ./fields { Skeleton }
import ./layout { Layout, Planner }
import ./look_alikes { ListLookAlikes, RangeLookAlikes, tell_apart, tell_apart_in }
import ./phrase { Phrase }
import ./rules {
  agree_down_to, are_in_order, are_in_this_year, first_differ_in, is_asked, is_kept, is_needed,
  is_to_the_hour, midnight, rank, reads_without_year, weekday_is_enough, width_of,
}
import ./runs { first_to_last }
import ./spelling { confuses, is_ambiguous, names_differ }

// Settles whether a zero minute and today's year are left out.
fn Locale.choose_phrase(self, ends: Ends, wanted: Fields, today: Date?) -> Phrase
    fails FormatError {
  claim if refusal(ends.start, ends.end, wanted, has_times: true) is some(error) {
    fails error
  } else if not is_to_the_hour(ends.start, ends.end, wanted) {
    if @phrase_settling_year(ends, wanted, today) returns usual {
      succeeds and result == usual
    } else {
      fails error and @phrase_settling_year(ends, wanted, today) fails error
    }
  } else if goes_by_today(
    ends,
    today,
    day => @phrase_settling_minute(ends, wanted, day),
    phrase => phrase.has_other_month_kind,
  ) {
    @phrase_settling_minute(ends, wanted, today) returns phrase and succeeds and result == phrase
  } else if @phrase_settling_minute(ends, wanted, today: none) returns with_year {
    succeeds and result == with_year
  } else {
    fails error and @phrase_settling_year(ends, wanted, today: none) fails error
  }

  // Leaving out the minute never leaves a bare hour.
  claim if succeeds and wanted.minute is not none and not result.writes(:minute, :start) {
    not result.has_bare_hour
  }

  if not ends.can_omit_minute(wanted) { return @phrase_settling_year(ends, wanted, today) }

  // The year can decide whether the minute goes, so the two finished phrases are compared as well.
  keeping_year_if_needed(
    ends,
    today,
    plan: day => @phrase_settling_minute(ends, wanted, day),
    has_other_month_kind: phrase => phrase.has_other_month_kind,
  )
}

// Leaves out the minute, unless the locale has the hour only with it, or only as a bare number.
fn Locale.phrase_settling_minute(self, ends: Ends, wanted: Fields, today: Date?) -> Phrase
    fails FormatError {
  proved require wanted.hour is not none

  spec hour_only = Fields { ..wanted, minute: none }
  claim if refusal(ends.start, ends.end, wanted, has_times: true) is some(error) {
    fails error
  } else if @phrase_settling_year(ends, hour_only, today) returns to_the_hour
      and not to_the_hour.has_bare_hour {
    succeeds and result == to_the_hour
  } else if @phrase_settling_year(ends, wanted, today) returns usual {
    succeeds and result == usual
  } else {
    fails error and @phrase_settling_year(ends, wanted, today) fails error
  }

  without_minute = Fields { ..wanted, minute: none }
  phrase = @phrase_settling_year(ends, without_minute, today) catch :no_pattern(_) {
    return @phrase_settling_year(ends, wanted, today)
  }

  if phrase.has_bare_hour { @phrase_settling_year(ends, wanted, today) } else { phrase }
}

// Has each field that's wanted, even a zero minute. Only today's year may be left out.
fn Locale.phrase_settling_year(self, ends: Ends, wanted: Fields, today: Date?) -> Phrase
    fails FormatError {
  // It's a phrase that `build_phrase` chose, so the claims there hold of it.
  claim if refusal(ends.start, ends.end, wanted, has_times: true) is some(error) {
    fails error
  } else if goes_by_today(
    ends,
    today,
    day => @build_phrase(ends, wanted, day),
    phrase => phrase.has_other_month_kind,
  ) {
    @build_phrase(ends, wanted, today) returns phrase and succeeds and result == phrase
  } else if @build_phrase(ends, wanted, today: none) returns with_year {
    succeeds and result == with_year
  } else {
    fails error and @build_phrase(ends, wanted, today: none) fails error
  }

  keeping_year_if_needed(
    ends,
    today,
    plan: day => @build_phrase(ends, wanted, day),
    has_other_month_kind: phrase => phrase.has_other_month_kind,
  )
}

// Settles whether today's year is left out of a list of several runs.
fn Locale.choose_layout(self, runs: [DateRange], wanted: Fields, today: Date?) -> Layout
    fails FormatError {
  proved require are_in_order(runs)

  // It's a layout that `build_layout` chose, so the claims there hold of it.
  spec whole = Ends { start: midnight(runs[0].start), end: midnight(runs[runs.size - 1].end) }
  claim if goes_by_today(
    whole,
    today,
    day => @build_layout(runs, wanted, day),
    layout => layout.has_other_month_kind(),
  ) {
    @build_layout(runs, wanted, today) returns layout and succeeds and result == layout
  } else if @build_layout(runs, wanted, today: none) returns with_year {
    succeeds and result == with_year
  } else {
    fails :no_pattern(field) and @build_layout(runs, wanted, today: none) fails :no_pattern(field)
  }

  keeping_year_if_needed(
    first_to_last(runs),
    today,
    plan: day => @build_layout(runs, wanted, day),
    has_other_month_kind: layout => layout.has_other_month_kind(),
  )
}

// Gives what `plan` does with today, unless leaving out the year would cost the answer or the kind
// of month that was wanted. Then it gives just what `plan` does without today.
fn keeping_year_if_needed<T>(
  ends: Ends,
  today: Date?,
  plan: fn(Date?) -> T fails FormatError,
  has_other_month_kind: fn(T) -> Bool,
) -> T fails FormatError {
  if not ends.are_in_year_of(today) { return plan(none) }
  without_year = plan(today) catch :no_pattern(_) { return plan(none) }
  if not has_other_month_kind(without_year) { return without_year }
  with_year = plan(none) catch :no_pattern(_) { return without_year }
  if has_other_month_kind(with_year) { without_year } else { with_year }
}

// Decides what's written, and for which end. It fails if that can't be done without today's year.
fn Locale.build_phrase(self, ends: Ends, wanted: Fields, today: Date?) -> Phrase fails FormatError {
  // A field is shared only when it and every larger field agree.
  claim if succeeds {
    every field: Field {
      result.writes(field, :start) == result.writes(field, :end)
        or (result.writes(field, :start) and agree_down_to(ends.start, ends.end, field))
    }
  }

  // Ends that agree in all that was asked for are one date, with nothing added.
  claim if succeeds and every field: Field {
    if is_asked(wanted, @hour_cycle, field) { agree_down_to(ends.start, ends.end, field) }
  } {
    every field: Field {
      not result.writes(field, :end)
        and if result.writes(field, :start) { is_asked(wanted, @hour_cycle, field) }
    }
  }

  // No field is dropped, apart from today's year.
  claim if succeeds {
    every field: Field {
      if is_asked(wanted, @hour_cycle, field) and not result.writes(field, :start) {
        field == :year and are_in_this_year(ends.start, ends.end, today)
      }
    }
  }

  // Today's year is left out exactly when there's more to write than a month's number.
  claim if succeeds and are_in_this_year(ends.start, ends.end, today) {
    result.writes(:year, :start) == (wanted.year is not none and not reads_without_year(wanted))
  }

  // No difference is hidden: from the largest that differs down to each field that was asked for,
  // every field of the calendar and the clock is written for both ends.
  claim if succeeds {
    every field: Field {
      every finest: Field {
        if field is not :weekday | :am_pm
            and is_asked(wanted, @hour_cycle, finest)
            and rank(field) <= rank(finest)
            and not agree_down_to(ends.start, ends.end, field) {
          result.writes(field, :end)
            or (rank(field) <= rank(:day)
              and weekday_is_enough(ends.start, ends.end, wanted, today))
        }
      }
    }
  }

  // A sensible request is only refused for lack of a pattern.
  claim if refusal(ends.start, ends.end, wanted, has_times: true) is some(error) {
    fails error
  } else {
    succeeds or fails :no_pattern(_)
  }

  // It writes the fields that `fields_to_write` chose, and no others.
  spec chosen = @fields_to_write(ends, wanted, today)
  claim if succeeds {
    every field: Field { result.writes(field, :start) == chosen.has(field) }
  }

  // It succeeds if the locale has patterns for those fields.
  spec is_sensible = refusal(ends.start, ends.end, wanted, has_times: true) is none
  claim if is_sensible and @catalog.can_write(chosen) { succeeds }
  claim every unit: Unit {
    if is_sensible and first_differ_in(ends, chosen, unit) and @catalog.has_range(chosen, unit) {
      succeeds
    }
  }

  // A field is stated only once wherever the locale has a way to do that.
  claim every unit: Unit {
    every field: Field {
      if is_sensible
          and first_differ_in(ends, chosen, unit)
          and @catalog.must_share(chosen, unit, field) {
        succeeds and not result.writes(field, :end)
      }
    }
  }

  // A year or a month that's appended is stated once exactly when it can be shared. But the month
  // is never left outside two dates that each have the year.
  claim if succeeds and result.appends(:year) {
    result.writes(:year, :end) == not agree_down_to(ends.start, ends.end, :year)
  }

  claim if succeeds and result.appends(:month) {
    result.writes(:month, :end)
      == (not agree_down_to(ends.start, ends.end, :month) or result.writes(:year, :end))
  }

  // No width makes different ends look alike, whatever the locale's patterns say.
  claim if succeeds {
    every field: Field {
      every width: Width {
        if result.writes_at(field, width) { not is_ambiguous(@words, field, width, chosen, ends) }
      }
    }
  }

  // Two different months, or weekdays without their days, never get the same name.
  claim if succeeds { names_differ(@words, result, ends.start, ends.end) }

  claim if succeeds and result.writes_at(:year, :two_digit) {
    wanted.year == :two_digit and ends.end.date.year - ends.start.date.year < 100
  }

  // A minute or a second is padded, unless the caller asked for it as :numeric and no append put it
  // with the next larger field.
  claim if succeeds {
    every field: Field {
      every width: Width {
        if field is :minute | :second and result.writes_at(field, width) {
          width == :two_digit
            or (width_of(wanted, field) == :numeric and not result.must_pad(field))
        }
      }
    }
  }

  if Skeleton.of(wanted, @hour_cycle).is_empty() { fail :no_fields }
  if ends.is_backward() { fail :ends_before_start }

  shown = @fields_to_write(ends, wanted, today)
  var phrase = {
    if ends.first_unshared(shown) is some(unit) {
      @catalog.range(shown, unit)
    } else {
      @catalog.single(shown)
    }
  } catch NoPattern { field } {
    fail :no_pattern(field)
  }

  tell_apart_in(edit phrase, RangeLookAlikes { words: @words, shown, ends })
  proof spelling.clear_names_differ(@words, phrase, shown, ends)
  phrase
}

// Does the same for a list of several runs, and decides where each field goes.
fn Locale.build_layout(self, runs: [DateRange], wanted: Fields, today: Date?) -> Layout
    fails FormatError {
  proved require are_in_order(runs)

  // The fields are chosen as for a range from the first day to the last.
  spec first = midnight(runs[0].start)
  spec last = midnight(runs[runs.size - 1].end)
  spec chosen = @fields_to_write(Ends { start: first, end: last }, wanted, today)

  // It has each run once and in order. Each has those fields once, itself or in a frame around it,
  // and a field is only shared where it and every larger field agree.
  claim if succeeds { result.runs() == runs and result.is_faithful(chosen) }

  // No frame holds a month of the other kind.
  claim if succeeds { result.frames_keep_kind() }

  // No field is dropped, apart from today's year if the whole list is in it.
  claim every field: Field {
    if is_asked(wanted, @hour_cycle, field) and not chosen.has(field) {
      field == :year and every run in runs {
        are_in_this_year(midnight(run.start), midnight(run.end), today)
      }
    }
  }

  // No difference is hidden: down to the smallest field wanted, a year, a month or a day is only
  // left out if it's the same all through the list, or weekdays stand for their dates.
  claim every field: Field {
    every finest: Field {
      if field is :year | :month | :day
          and is_asked(wanted, @hour_cycle, finest)
          and rank(field) <= rank(finest)
          and not chosen.has(field) {
        weekday_is_enough(first, last, wanted, today) or every run in runs {
          agree_down_to(first, midnight(run.start), field)
            and agree_down_to(first, midnight(run.end), field)
        }
      }
    }
  }

  // No name makes any two ends look alike, whatever the locale's patterns and frames say.
  claim if succeeds {
    every field: Field {
      every width: Width {
        if result.writes_at(field, width) {
          not confuses(@words, runs.flat_map(run => [run.start, run.end]), field, width, chosen)
        }
      }
    }
  }

  claim if succeeds and result.writes_at(:year, :two_digit) {
    wanted.year == :two_digit and last.date.year - first.date.year < 100
  }

  // It can write a list wherever it could write one date with those fields.
  claim succeeds or fails :no_pattern(_)
  claim if chosen.is_writable() and @catalog.can_write(chosen) { succeeds }

  shown = @fields_to_write(first_to_last(runs), wanted, today)
  alike = ListLookAlikes.among(runs.flat_map(run => [run.start, run.end]), @words, shown)
  widened = tell_apart(shown, alike)
  proof catalog.widths_are_no_obstacle(@catalog, shown, widened)
  Planner { catalog: @catalog, look_alikes: alike }.lay_out(
    runs, widened,
  ) catch NoPattern { field } {
    fail :no_pattern(field)
  }
}

// Returns the fields to write, which are those that were asked for and those that a range adds.
fn Locale.fields_to_write(self, ends: Ends, wanted: Fields, today: Date?) -> Skeleton {
  // Nothing is added that a reader doesn't need.
  claim every field: Field {
    result.has(field)
      == (is_kept(ends, wanted, @hour_cycle, today, field)
        or is_needed(ends, wanted, @hour_cycle, today, field))
  }

  // Each is as wide as was asked, unless that would hide how the ends differ.
  claim every field: Field {
    if result.width(field) is some(width) {
      if field == :year and ends.end.date.year - ends.start.date.year >= 100 {
        width == :numeric
      } else if is_ambiguous(@words, field, width_of(wanted, field), result, ends) {
        width is :short | :long
      } else {
        width == width_of(wanted, field)
      }
    }
  }

  hour_cycle = wanted.hour_cycle else @hour_cycle
  asked = Skeleton.of(wanted, hour_cycle)
  needed = ends.fields_to_show(ends.without_this_year(asked, today), hour_cycle)
  tell_apart(needed, RangeLookAlikes { words: @words, shown: needed, ends })
}
