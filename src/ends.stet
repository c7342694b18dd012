// Compares the two ends of a range, to decide which fields it needs and which of them it can share.

import time { Date, TimeOfDay }
import zone { LocalTime }
import ./fields { Field, Fields, HourCycle, Skeleton, Unit }
import ./rules { first_differ_in }

pub data Ends { start: LocalTime, end: LocalTime }

pub fn Ends.is_backward(self) -> Bool { (@end.date, @end.time) < (@start.date, @start.time) }

// Returns the largest unit in which the ends differ, or none if they agree to the second.
pub fn Ends.difference(self) -> Unit? {
  Ends { start, end } = self
  if start.date.year != end.date.year { return :year }
  if start.date.month != end.date.month { return :month }
  if start.date.day != end.date.day { return :day }
  if start.time.hour / 12 != end.time.hour / 12 { return :half_day }
  if start.time.hour != end.time.hour { return :hour }
  if start.time.minute != end.time.minute { return :minute }
  if start.time.second != end.time.second { return :second }
  none
}

// Returns the unit of the largest field that can't be shared. It's none if all of them can, and
// then the ends are one date.
pub fn Ends.first_unshared(self, shown: Skeleton) -> Unit? {
  claim every unit: Unit { (result == unit) == first_differ_in(self, shown, unit) }

  difference = try @difference()
  Unit.all.first_where(unit => not unit.is_larger_than(difference) and shown.has_unit(unit))
}

pub fn Ends.are_in_year_of(self, today: Date?) -> Bool {
  today is some(date) and @start.date.year == date.year and @end.date.year == date.year
}

// Leaves out the year if both ends are in today's, unless that would leave nothing to write, or
// just a month's number.
pub fn Ends.without_this_year(self, wanted: Skeleton, today: Date?) -> Skeleton {
  if not @are_in_year_of(today) { return wanted }
  var rest = wanted
  rest.set(:year, none)
  is_lone_number =
    rest.width(:month) is some(:numeric | :two_digit) and rest.has_same_fields(rest.only(:month))

  if rest.is_empty() or is_lone_number { wanted } else { rest }
}

// A second that's wanted has to be written, and would be misread without its minute.
pub fn Ends.can_omit_minute(self, wanted: Fields) -> Bool {
  wanted.omit_zero_minute
    and wanted.hour is not none
    and wanted.minute is not none
    and wanted.second is none
    and @start.time.minute == 0
    and @end.time.minute == 0
}

// Adds what a reader needs to tell the ends apart, which is every field from the largest that
// differs down to the smallest that's wanted.
pub fn Ends.fields_to_show(self, wanted: Skeleton, hour_cycle: HourCycle) -> Skeleton {
  var shown = wanted
  if @is_lacking(wanted, :hour) { shown.set_hour(:numeric, hour_cycle) }
  if @is_lacking(wanted, :minute) { shown.set(:minute, :two_digit) }
  if @is_told_by_weekday(wanted) { return shown }

  // A day that wasn't asked for would be a stray number without its month.
  lacks_day = @is_lacking(wanted, :day)
  if lacks_day { shown.set(:day, :numeric) }
  if @is_lacking(wanted, :month) or (lacks_day and not wanted.has(:month)) {
    shown.set(:month, :short)
  }

  // Two digits wouldn't tell 1926 from 2026.
  if @is_lacking(wanted, :year)
      or (wanted.has(:year) and @end.date.year - @start.date.year >= 100) {
    shown.set(:year, :numeric)
  }

  shown
}

fn Ends.is_lacking(self, wanted: Skeleton, field: Field) -> Bool {
  difference = @difference() else return false
  not wanted.has(field) and not field.unit.is_larger_than(difference) and wanted.reaches(field.unit)
}

// "Fri – Mon" is clear without a date, even across the end of a month, but only within a week.
fn Ends.is_told_by_weekday(self, wanted: Skeleton) -> Bool {
  wanted.has(:weekday)
    and not (wanted.has(:year) or wanted.has(:month) or wanted.has(:day))
    and time.days_between(@start.date, @end.date) < 7
}

pub fn at_midnight(date: Date) -> LocalTime {
  LocalTime { date, time: TimeOfDay { hour: 0, minute: 0, second: 0, ms: 0 } }
}
