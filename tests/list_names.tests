// Checks that no two ends of a list look alike, wherever in it they are.

import daterange { Definition, Fields, Locale, Names }
import ../demo/locales
import ./helpers { dates, english, names, with_patterns }

const narrow_month = Fields { month: :narrow }
const narrow_weekday = Fields { weekday: :narrow }

test "a name widens throughout the list if any two ends would look alike" {
  expect english().list(dates("01-05 03-05 09-05"), narrow_month) == "J, M, and S"
  expect english().list(dates("01-05 03-05 05-05 09-05"), narrow_month) == "Jan, Mar, May, and Sep"
  expect english().list(dates("01-05/03-05 05-05/09-05"), narrow_month) == "Jan–Mar and May–Sep"
  expect english().list(dates("03-01 03-03 03-05"), narrow_weekday) == "M, W, and F"
  expect english().list(dates("03-01/03-02 03-04/03-05"), narrow_weekday)
    == "Mon – Tue and Thu – Fri"
}

test "only the ends of runs count, however the runs were split" {
  list = dates(each("02-05/09-05 12-05", "02-05/03-05 04-05/05-05 06-05/09-05 12-05"))
  expect english().list(list, narrow_month) == "F–S and D"
}

test "one month in two years isn't widened, and nor is a weekday beside its day" {
  expect english().list(dates("03-05 2028-03-05"), narrow_month) == "M 2027 and M 2028"
  expect english().list(dates("03-02 03-04"), Fields { ..narrow_weekday, day: :numeric })
    == "T, 2 and T, 4"
}

test "a name is widened until it's clear, even if other ends clash at the next width" {
  definition = locales.english()
  short = names("Jan Feb Mar Apr May Jun Jul Aug Herbst Oct Herbst Dec")
  locale = Locale.new(Definition { ..definition, months: Names { ..definition.months, short } })
  expect locale.list(dates("01-05 03-05 09-05 11-05"), narrow_month) == "J, M, S, and N"
  expect locale.list(dates("03-05 05-05 09-05 11-05"), narrow_month)
    == "March, May, September, and November"
}

test "a narrow name that a pattern chose is widened too" {
  locale = with_patterns([("MMMd", "MMMMM d")])
  wanted = Fields { month: :short, day: :numeric }
  expect locale.list(dates("01-05 03-05 09-05"), wanted) == "J 5, M 5, and S 5"
  expect locale.list(dates("01-05 03-05 05-05"), wanted) == "Jan 5, Mar 5, and May 5"
}

test "the pattern is chosen for the widened name" {
  locale = with_patterns([("MMMMMd", "MMMMMd"), ("MMMd", "d MMM")])
  wanted = Fields { month: :narrow, day: :numeric }
  expect locale.list(dates("01-05 03-05"), wanted) == "J5 and M5"
  expect locale.list(dates("01-05 03-05 05-05 09-05"), wanted) == "5 Jan, 5 Mar, 5 May, and 5 Sep"
}
