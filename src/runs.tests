const days = Fields { day: :numeric }
const months = Fields { year: :numeric, month: :long }
const years = Fields { year: :numeric }

fn date(text: Str) -> Date { Date.read(text) else panic("that's a date") }

// Takes and returns "2027-03-03/2027-03-05 2027-03-10".
fn merged(text: Str, wanted: Fields) -> Text {
  ranges = text.words().map(word => {
    (start, end) = word.cut('/')
    DateRange { start: date(start), end: date(end else start) }
  })

  merge(ranges, wanted)
    .map(run => if run.start == run.end { "{run.start}" } else { "{run.start}/{run.end}" })
    .join(" ")
}

test "ranges are sorted, and merged if they repeat, overlap or are adjacent" {
  expect merged("2027-03-12 2027-03-04/2027-03-05 2027-03-10 2027-03-03 2027-03-10", days)
    == "2027-03-03/2027-03-05 2027-03-10 2027-03-12"

  expect merged("2027-03-01/2027-03-20 2027-03-05/2027-03-06 2027-03-21", days)
    == "2027-03-01/2027-03-21"
}

test "days are adjacent across the end of a month or a year, but not across a leap day" {
  wanted = each(days, Fields { weekday: :short }, Fields { ..years, weekday: :short })
  expect merged("2027-02-28 2027-03-01", wanted) == "2027-02-28/2027-03-01"
  expect merged("2028-02-28 2028-03-01", wanted) == "2028-02-28 2028-03-01"
  expect merged("2028-01-01 2027-12-31", wanted) == "2027-12-31/2028-01-01"
}

test "months and years are adjacent whatever their days" {
  expect merged("2027-12-01 2028-01-31 2028-03-01", months) == "2027-12-01/2028-01-31 2028-03-01"
  expect merged("2027-03-01 2028-04-01", Fields { month: :long }) == "2027-03-01 2028-04-01"
  expect merged("2027-01-01 2028-12-31 2030-01-01", years) == "2027-01-01/2028-12-31 2030-01-01"
}

test "the first and last days of the calendar are like any others" {
  expect merged("9999-12-31 0000-01-01 9999-12-31 9999-12-30", each(days, months, years))
    == "0000-01-01 9999-12-30/9999-12-31"
}
