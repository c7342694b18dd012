// Turns a list of date ranges into runs, which are in order and have gaps between them.

import time { Date }
import ./ends { Ends, at_midnight }
import ./fields { Fields }
import ./rules { is_named, ordinal }

// Both ends are included, so one date is a range that ends on the day that it starts.
pub data DateRange { start: Date, end: Date }

pub fn ends_of(range: DateRange) -> Ends {
  Ends { start: at_midnight(range.start), end: at_midnight(range.end) }
}

// The ends of a whole list.
pub fn first_to_last(runs: [DateRange]) -> Ends {
  proved require runs.size > 0

  ends_of(DateRange { start: runs[0].start, end: runs[runs.size - 1].end })
}

// Sorts the ranges, and merges those that overlap or are adjacent in the smallest field wanted.
pub fn merge(ranges: [DateRange], wanted: Fields) -> List<DateRange> {
  proved require every range in ranges { range.start <= range.end }

  // The runs name exactly the days, months or years that were given.
  claim every number: Int {
    is_named(number, result, wanted) == is_named(number, ranges, wanted)
  }

  // They name each once and in order, and no two of them could be one.
  claim every run in result { run.start <= run.end }
  claim every at in 1..result.size {
    ordinal(result[at - 1].end, wanted) + 1 < ordinal(result[at].start, wanted)
  }

  // They go from the first day that was given to the last, and have no end that wasn't given.
  claim every range in ranges {
    result.size > 0 and result[0].start <= range.start and range.end <= result[result.size - 1].end
  }

  claim every run in result {
    (any range in ranges { range.start == run.start })
      and any range in ranges { range.end == run.end }
  }

  sorted = ranges.sorted_by(range => range.start)
  var runs = List<DateRange>()
  for done, range in sorted {
    invariant (runs.size == 0) == (done == 0)
    invariant every number: Int {
      is_named(number, runs, wanted) == is_named(number, sorted[..done], wanted)
    }

    invariant every run in runs { run.start <= run.end }

    invariant if done > 0 {
      runs[0].start == sorted[0].start and runs[runs.size - 1].start <= sorted[done - 1].start
    }

    invariant every given in sorted[..done] { given.end <= runs[runs.size - 1].end }

    if edit runs.last() is some(run)
        and position(range.start, wanted) <= position(run.end, wanted) + 1 {
      if run.end < range.end { run.end = range.end }
    } else {
      runs.push(range)
    }
  }

  runs
}

// Numbers the days, the months or the years, whichever is the smallest that's wanted.
fn position(date: Date, wanted: Fields) -> Int {
  claim result == ordinal(date, wanted)

  if wanted.day is not none or wanted.weekday is not none { return date.day_number() }
  if wanted.month is not none { date.year * 12 + date.month } else { date.year }
}
