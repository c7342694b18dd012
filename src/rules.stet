// The terms that the package's rules are stated in. They come from the spec's words, and use none
// of the code that they judge.

import time { Date, TimeOfDay }
import zone { LocalTime }
import ./ends { Ends }
import ./fields { Field, Fields, HourCycle, Skeleton, Unit, Width }
import ./runs { DateRange }

// From the year, 0, down to the second.
pub spec fn rank(field: Field) -> Int {
  match field {
    :year => 0
    :month => 1
    :day | :weekday => 2
    :am_pm => 3
    :hour => 4
    :minute => 5
    :second => 6
  }
}

pub spec fn is_asked(wanted: Fields, usual_cycle: HourCycle, field: Field) -> Bool {
  match field {
    :year => wanted.year is not none
    :month => wanted.month is not none
    :day => wanted.day is not none
    :weekday => wanted.weekday is not none
    :am_pm => wanted.hour is not none and (wanted.hour_cycle else usual_cycle) == :h12
    :hour => wanted.hour is not none
    :minute => wanted.minute is not none
    :second => wanted.second is not none
  }
}

// Whether this field and every larger one agree.
pub spec fn agree_down_to(a: LocalTime, b: LocalTime, field: Field) -> Bool {
  a.date.year == b.date.year
    and (rank(field) < 1 or a.date.month == b.date.month)
    and (rank(field) < 2 or a.date.day == b.date.day)
    and (rank(field) < 3 or (a.time.hour < 12) == (b.time.hour < 12))
    and (rank(field) < 4 or a.time.hour == b.time.hour)
    and (rank(field) < 5 or a.time.minute == b.time.minute)
    and (rank(field) < 6 or a.time.second == b.time.second)
}

pub spec fn are_in_this_year(a: LocalTime, b: LocalTime, today: Date?) -> Bool {
  today is some(date) and a.date.year == date.year and b.date.year == date.year
}

// Whether the caller chose to do without a zero minute, and it's zero at both ends.
pub spec fn is_minute_spare(a: LocalTime, b: LocalTime, wanted: Fields) -> Bool {
  wanted.omit_zero_minute and a.time.minute == 0 and b.time.minute == 0
}

// Whether such a minute was asked for with an hour, and no second needs it.
pub spec fn is_to_the_hour(a: LocalTime, b: LocalTime, wanted: Fields) -> Bool {
  is_minute_spare(a, b, wanted)
    and is_asked(wanted, :h24, :hour)
    and is_asked(wanted, :h24, :minute)
    and not is_asked(wanted, :h24, :second)
}

// Whether a weekday is the only part of the date that's wanted, and the ends are within a week.
pub spec fn weekday_is_enough(a: LocalTime, b: LocalTime, wanted: Fields, today: Date?) -> Bool {
  wanted.weekday is not none
    and wanted.day is none
    and wanted.month is none
    and (wanted.year is none or are_in_this_year(a, b, today))
    and time.days_between(a.date, b.date) < 7
}

pub spec fn midnight(date: Date) -> LocalTime {
  LocalTime { date, time: TimeOfDay { hour: 0, minute: 0, second: 0, ms: 0 } }
}

// Whether something was asked for besides the year, other than just a numeric month.
pub spec fn reads_without_year(wanted: Fields) -> Bool {
  wanted.month is some(:narrow | :short | :long) or any other: Field {
    other is not :year | :month and is_asked(wanted, :h24, other)
  }
}

// Whether a field that was asked for is written. Today's year isn't, if the rest reads without it.
pub spec fn is_kept(
  ends: Ends,
  wanted: Fields,
  cycle: HourCycle,
  today: Date?,
  field: Field,
) -> Bool {
  is_asked(wanted, cycle, field)
    and not (field == :year
      and are_in_this_year(ends.start, ends.end, today)
      and reads_without_year(wanted))
}

// Whether the ends differ in this field or a larger one, and it's within the chosen precision.
spec fn tells_apart(ends: Ends, wanted: Fields, field: Field) -> Bool {
  not agree_down_to(ends.start, ends.end, field) and any finest: Field {
    is_asked(wanted, :h24, finest) and rank(field) <= rank(finest)
  }
}

// Whether a range has to add this field, if it wasn't asked for.
pub spec fn is_needed(
  ends: Ends,
  wanted: Fields,
  cycle: HourCycle,
  today: Date?,
  field: Field,
) -> Bool {
  needs_date = not weekday_is_enough(ends.start, ends.end, wanted, today)
  match field {
    :year | :day => needs_date and tells_apart(ends, wanted, field)
    :month => needs_date
      and (tells_apart(ends, wanted, :month)
        or (wanted.day is none and tells_apart(ends, wanted, :day)))
    :weekday => false
    :am_pm => (wanted.hour_cycle else cycle) == :h12 and tells_apart(ends, wanted, :hour)
    :hour | :minute | :second => tells_apart(ends, wanted, field)
  }
}

// The width that was asked for, or else the one that an added field has.
pub spec fn width_of(wanted: Fields, field: Field) -> Width {
  match field {
    :year => wanted.year else :numeric
    :month => wanted.month else :short
    :day => wanted.day else :numeric
    :weekday => wanted.weekday else :short
    :am_pm => :short
    :hour => wanted.hour else :numeric
    :minute => wanted.minute else :two_digit
    :second => wanted.second else :two_digit
  }
}

// Whether this is the unit of the largest field shown that can't be shared.
pub spec fn first_differ_in(ends: Ends, shown: Skeleton, unit: Unit) -> Bool {
  any field: Field {
    field.unit == unit
      and shown.has(field)
      and not agree_down_to(ends.start, ends.end, field)
      and every larger: Field {
        if shown.has(larger) and rank(larger) < rank(field) {
          agree_down_to(ends.start, ends.end, larger)
        }
      }
  }
}

// Counts days, months or years, whichever is the smallest that's wanted.
pub spec fn ordinal(date: Date, wanted: Fields) -> Int {
  if is_asked(wanted, :h24, :day) or is_asked(wanted, :h24, :weekday) {
    time.epoch_day(date)
  } else if is_asked(wanted, :h24, :month) {
    12 * date.year + date.month
  } else {
    date.year
  }
}

pub proof fn ordinals_are_in_order(a: Date, b: Date, wanted: Fields) {
  about ordinal(a, wanted), ordinal(b, wanted)
  claim if a <= b { ordinal(a, wanted) <= ordinal(b, wanted) }
}

// Whether the day, month or year with this ordinal is in one of the ranges.
pub spec fn is_named(number: Int, ranges: [DateRange], wanted: Fields) -> Bool {
  any range in ranges {
    ordinal(range.start, wanted) <= number <= ordinal(range.end, wanted)
  }
}

// Whether there are runs, and each goes forward and lies between the first one's start and the last
// one's end.
pub spec fn are_in_order(runs: [DateRange]) -> Bool {
  runs.size > 0 and every run in runs {
    runs[0].start <= run.start <= run.end <= runs[runs.size - 1].end
  }
}
