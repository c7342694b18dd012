// An events page, in three languages.

import daterange { DateRange, Fields, Locale }
import time { Date, TimeOfDay }
import zone { LocalTime }
import ./locales

const days = Fields { year: :numeric, month: :long, day: :numeric }
const days_and_times = Fields { ..days, hour: :numeric, minute: :numeric, omit_zero_minute: true }

fn main() {
  today = Date { year: 2027, month: 1, day: 6 }
  for definition in [locales.english(), locales.german(), locales.japanese()] {
    print_events(Locale.new(definition), today)
  }
}

fn print_events(locale: Locale, today: Date) {
  opening = Date { year: 2027, month: 3, day: 3 }
  closing = Date { year: 2027, month: 3, day: 5 }
  Console.print("Festival: {locale.range(opening, closing, days, today)}")

  next_spring = Date { year: 2028, month: 3, day: 5 }
  Console.print("Exhibition: {locale.range(opening, next_spring, days, today)}")

  start = at(opening, 19, 0)
  concert_end = at(opening, 21, 30)
  Console.print("Concert: {locale.date_time_range(start, concert_end, days_and_times, today)}")

  lecture_end = at(opening, 21, 0)
  Console.print("Lecture: {locale.date_time_range(start, lecture_end, days_and_times, today)}")

  performances = [in_march(3, 5), in_march(10, 10), in_march(12, 12)]
  Console.print("Play: {locale.list(performances, days, today)}")
}

fn at(date: Date, hour: time.Hour, minute: time.MinuteOrSecond) -> LocalTime {
  LocalTime { date, time: TimeOfDay { hour, minute, second: 0, ms: 0 } }
}

fn in_march(first: time.Day, last: time.Day) -> DateRange {
  DateRange {
    start: Date { year: 2027, month: 3, day: first },
    end: Date { year: 2027, month: 3, day: last },
  }
}
