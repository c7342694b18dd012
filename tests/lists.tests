// Checks lists whose runs are each written in full.

import daterange { Definition, Fields, FormatError, ListTemplates, Locale }
import ../demo/locales
import ./helpers { dates, day, english, long_date, with_frames, with_patterns }

fn unframed() -> Locale { with_frames([]) }

fn without_templates() -> Locale {
  Locale.new(Definition { ..locales.english(), list_templates: none })
}

test "without frames, each run has every field" {
  expect unframed().list(dates("03-12 03-04/03-05 03-10 03-03 03-10"), long_date)
    == "March 3–5, 2027, March 10, 2027, and March 12, 2027"

  expect english().list(dates("03-03 03-10"), Fields { ..long_date, month: :numeric })
    == "3/3/2027 and 3/10/2027"
}

test "each of a definition's templates is used in its own place" {
  list_templates = ListTemplates {
    two: `{0} 'or' {1}`,
    start: `either {0}: {1}.`,
    middle: `{0}; {1}`,
    end: `({0} before {1})`,
  }

  locale = Locale.new(Definition { ..locales.english(), list_templates })
  expect locale.list(dates("03-01 03-03"), Fields { day: :numeric }) == "1 or 3"
  expect locale.list(dates("03-01 03-03 03-05 03-07"), Fields { day: :numeric })
    == "either 1: 3; (5 before 7)."
}

test "a single run is written as its range is, and needs no templates" {
  locale = each(english(), without_templates())
  expect locale.list(dates("03-03/03-04 03-05"), long_date) == "March 3–5, 2027"
  expect locale.list(dates("03-03/03-04 03-05"), long_date, day("2027-01-07")) == "March 3–5"
  expect locale.list(dates("03-03 03-20"), Fields { year: :numeric, month: :long }) == "March 2027"
}

test "fields are added as for a range from the first day to the last" {
  expect unframed().list(dates("03-03 03-10"), Fields { day: :numeric }) == "3 and 10"
  expect unframed().list(dates("03-03 03-10 04-03"), Fields { day: :numeric })
    == "Mar 3, Mar 10, and Apr 3"

  expect unframed().list(dates("03-03 2028-03-03"), Fields { month: :long })
    == "March 2027 and March 2028"
}

test "weekdays stand for their dates only if the whole list is within a week" {
  weekday = Fields { weekday: :short }
  expect english().list(dates("03-01 03-03 03-05"), weekday) == "Mon, Wed, and Fri"
  expect english().list(dates("03-03 03-10"), weekday) == "Wed, Mar 3 and Wed, Mar 10"
  expect english().list(dates("12-30 2028-01-01/2028-01-02"), weekday) == "Thu and Sat – Sun"
}

test "years have two digits only if the whole list is within a century" {
  year = Fields { year: :two_digit }
  expect english().list(dates("1928-01-01 1980-01-01 03-03"), year) == "28, 80, and 27"
  expect english().list(dates("1927-01-01 1980-01-01 03-03"), year) == "1927, 1980, and 2027"
}

test "today's year is left out only if the whole list is in it" {
  today = day("2027-01-07")
  expect unframed().list(dates("03-03 04-07"), long_date, today) == "March 3 and April 7"
  expect unframed().list(dates("03-03 12-31/2028-01-01"), long_date, today)
    == "March 3, 2027 and December 31, 2027 – January 1, 2028"
}

test "a list that can't be written without the year gives what it would without today" {
  today = each(none, day("2027-01-07"))

  // The first run could do without the year, and the second can't.
  locale = with_patterns([("yMMMd", "MMM d, y")], ranges: [("MMMd", :day, "MMM d–d")])
  list = dates("03-03/03-05 04-07")
  expect locale.list(list, long_date, today) == "March 3, 2027 – March 5, 2027 and April 7, 2027"

  expect locale.list(list, Fields { ..long_date, weekday: :short }, today) fails :no_pattern(
    :weekday
  )
}

test "the first refusal that applies is given" {
  bare = Locale.new(Definition { ..locales.english(), patterns: [], list_templates: none })
  backward = dates("03-01/03-20 03-10/03-08")
  expect bare.list(each(dates(""), backward), Fields { minute: :numeric }) fails :needs_time
  expect bare.list(each(dates(""), backward), Fields { hour_cycle: :h12 }) fails :no_fields
  expect bare.list([], long_date) fails :empty_list
  expect bare.list(backward + dates("05-05"), long_date) fails :ends_before_start
  expect bare.list(dates("03-03 05-05"), long_date) fails :no_list_templates
  expect with_patterns([]).list(dates("03-03 05-05"), long_date) fails :no_pattern(_)
}

test "several runs need templates, and no locale writes an empty list or a backward range" {
  expect without_templates().list(dates("03-03 03-05"), long_date) fails :no_list_templates

  locale = each(english(), without_templates())
  expect locale.list([], long_date) fails :empty_list
  expect locale.list(dates("03-01/03-20 03-10/03-08"), long_date) fails :ends_before_start
  expect locale.list(dates("03-10/03-08"), Fields { year: :numeric }) fails :ends_before_start
}

test "a list's own refusals say what's wrong" {
  expect "{FormatError.empty_list}" == "the list has no dates"
  expect "{FormatError.no_list_templates}" == "the locale has no templates to join a list of dates"
}
