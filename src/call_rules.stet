// The terms that the public calls' claims are stated in, and the claims that compare two calls.
// These terms use none of the code that they judge.

part of daterange

import time { Date }
import zone { LocalTime }
import ./catalog { Catalog }
import ./ends { Ends }
import ./joiner { InOrder }
import ./pattern { Frame, Pattern, RangePattern }
import ./rules { are_in_order, are_in_this_year, is_asked, is_to_the_hour }
import ./syntax

// Whether it has each pattern, frame and append of the definition, as it was read and in the same
// order.
spec fn has_patterns_of(catalog: Catalog, definition: Definition) -> Bool {
  catalog.patterns.size >= definition.patterns.size
    and catalog.ranges.size == definition.ranges.size
    and catalog.frames.size == definition.frames.size
    and catalog.appends.size == definition.appends.size
    and (every at, entry in definition.patterns {
      Pattern.read(entry.0, entry.1) returns pattern and catalog.patterns[at] == pattern
    })
    and (every at, entry in definition.ranges {
      RangePattern.read(entry.0, entry.1, entry.2) returns range and catalog.ranges[at] == range
    })
    and (every at, entry in definition.frames {
      Frame.read(entry.0, entry.1, entry.2) returns frame and catalog.frames[at] == frame
    })
    and every at, entry in definition.appends { catalog.appends[at].0 == entry.0 }
}

spec fn is_read_from(template: InOrder, text: Str) -> Bool {
  syntax.read_template(text) returns as_read and as_read == template
}

// Why a request is refused whatever the locale, if it is.
spec fn refusal(start: LocalTime, end: LocalTime, wanted: Fields, has_times: Bool) -> FormatError? {
  wants_time = wanted.hour is not none or wanted.minute is not none or wanted.second is not none
  if wants_time and not has_times { return :needs_time }
  if every field: Field { not is_asked(wanted, :h24, field) } { return :no_fields }
  if (start.date, start.time) > (end.date, end.time) { :ends_before_start } else { none }
}

// The same for a list.
spec fn list_refusal(ranges: [DateRange], wanted: Fields) -> FormatError? {
  if wanted.hour is not none or wanted.minute is not none or wanted.second is not none {
    return :needs_time
  }

  if every field: Field { not is_asked(wanted, :h24, field) } { return :no_fields }
  if ranges.size == 0 { return :empty_list }
  if any range in ranges { range.start > range.end } { :ends_before_start } else { none }
}

// Whether a call goes by today. It does if both ends are in today's year and it can be written that
// way, unless it would then have the other kind of month, and wouldn't without today.
spec fn goes_by_today<T: Exact>(
  ends: Ends,
  today: Date?,
  attempt: fn(Date?) -> T fails FormatError,
  is_spoiled: fn(T) -> Bool,
) -> Bool {
  are_in_this_year(ends.start, ends.end, today)
    and attempt(today) returns without_year
    and not (is_spoiled(without_year)
      and attempt(none) returns with_year
      and not is_spoiled(with_year))
}

// Leaving out the year is a nicety. A call that's refused is refused just the same without `today`.
pub proof fn today_never_costs_the_answer(
  locale: Locale,
  start: LocalTime,
  end: LocalTime,
  wanted: Fields,
  today: Date,
) {
  claim if locale.date_time_range(start, end, wanted, today) fails error {
    locale.date_time_range(start, end, wanted) fails error
  }

  claim if locale.date_time(start, wanted, today) fails error {
    locale.date_time(start, wanted) fails error
  }

  claim if locale.range(start.date, end.date, wanted, today) fails error {
    locale.range(start.date, end.date, wanted) fails error
  }

  claim if locale.date(start.date, wanted, today) fails error {
    locale.date(start.date, wanted) fails error
  }
}

pub proof fn today_never_costs_the_list(
  locale: Locale,
  ranges: [DateRange],
  wanted: Fields,
  today: Date,
) {
  claim if locale.list(ranges, wanted, today) fails error {
    locale.list(ranges, wanted) fails error
  }
}

// If every month is the kind that was wanted without today, so it is with today.
pub proof fn today_never_spoils_the_month(
  locale: Locale,
  start: LocalTime,
  end: LocalTime,
  wanted: Fields,
  today: Date,
) {
  spec both = Ends { start, end }
  claim if locale.choose_phrase(both, wanted, none) returns usual
      and not usual.has_other_month_kind
      and locale.choose_phrase(both, wanted, today) returns phrase {
    not phrase.has_other_month_kind
  }
}

pub proof fn today_never_spoils_a_lists_months(
  locale: Locale,
  runs: [DateRange],
  wanted: Fields,
  today: Date,
) {
  require are_in_order(runs)

  claim if locale.choose_layout(runs, wanted, none) returns usual
      and not usual.has_other_month_kind()
      and locale.choose_layout(runs, wanted, today) returns layout {
    not layout.has_other_month_kind()
  }
}

// Leaving out the minute is a nicety too. A call that's refused is refused just the same without
// that choice. And unless the times are on the hour, the choice changes nothing.
pub proof fn whole_hours_change_nothing_else(
  locale: Locale,
  start: LocalTime,
  end: LocalTime,
  wanted: Fields,
  today: Date?,
) {
  spec usual = Fields { ..wanted, omit_zero_minute: false }
  claim if locale.date_time_range(start, end, wanted, today) fails error {
    locale.date_time_range(start, end, usual, today) fails error
  }

  claim if not is_to_the_hour(start, end, wanted)
      and locale.date_time_range(start, end, wanted, today) returns text {
    locale.date_time_range(start, end, usual, today) returns same and same == text
  }
}
