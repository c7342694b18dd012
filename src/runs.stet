// Turns a list of date ranges into runs, which are in order and have gaps between them.

import time { Date }
import ./ends { Ends, at_midnight }
import ./fields { Skeleton }

// Both ends are included, so one date is a range that ends on the day that it starts.
pub data DateRange { start: Date, end: Date }

pub fn ends_of(range: DateRange) -> Ends {
  Ends { start: at_midnight(range.start), end: at_midnight(range.end) }
}

// Sorts the ranges, and merges those that overlap or are adjacent in the smallest field wanted.
pub fn merge(ranges: [DateRange], wanted: Skeleton) -> List<DateRange> {
  var runs = List<DateRange>()
  for range in ranges.sorted_by(range => range.start) {
    if edit runs.last() is some(run)
        and position(range.start, wanted) <= position(run.end, wanted) + 1 {
      if run.end < range.end { run.end = range.end }
    } else {
      runs.push(range)
    }
  }

  runs
}

// Numbers the days, the months or the years, whichever is the smallest that's wanted.
fn position(date: Date, wanted: Skeleton) -> Int {
  if wanted.reaches(:day) { return date.day_number() }
  if wanted.reaches(:month) { date.year * 12 + date.month } else { date.year }
}
