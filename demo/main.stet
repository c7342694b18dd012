// An events page, in three languages.

import daterange { DateRange, Fields, Locale }
import time { Date, TimeOfDay }
import zone { LocalTime }
import ./locales

const days = Fields { year: :numeric, month: :long, day: :numeric }
const days_and_times = Fields { ..days, hour: :numeric, minute: :numeric }

fn main() {
  today = Date { year: 2027, month: 1, day: 6 }
  for definition in [locales.english(), locales.german(), locales.japanese()] {
    print_events(Locale.new(definition), today)
  }
}

fn print_events(locale: Locale, today: Date) {
  opening = Date { year: 2027, month: 3, day: 3 }
  closing = Date { year: 2027, month: 3, day: 5 }
  Console.print("Festival: {locale.range(opening, closing, days, today)}")

  next_spring = Date { year: 2028, month: 3, day: 5 }
  Console.print("Exhibition: {locale.range(opening, next_spring, days, today)}")

  start = LocalTime { date: opening, time: TimeOfDay { hour: 19, minute: 0, second: 0, ms: 0 } }
  end = LocalTime { date: opening, time: TimeOfDay { hour: 21, minute: 30, second: 0, ms: 0 } }
  Console.print("Concert: {locale.date_time_range(start, end, days_and_times, today)}")

  performances = [in_march(3, 5), in_march(10, 10), in_march(12, 12)]
  Console.print("Play: {locale.list(performances, days, today)}")
}

fn in_march(first: time.Day, last: time.Day) -> DateRange {
  DateRange {
    start: Date { year: 2027, month: 3, day: first },
    end: Date { year: 2027, month: 3, day: last },
  }
}
