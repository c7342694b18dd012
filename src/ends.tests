import ./fields { Fields }

fn ends(start: Str, end: Str) -> Ends {
  Ends {
    start: LocalTime.read(start.replace(" ", "T")) else panic("that's a time"),
    end: LocalTime.read(end.replace(" ", "T")) else panic("that's a time"),
  }
}

// Friday, February 27, 2026.
fn until(end: Str) -> Ends { ends("2026-02-27 10:20:30", end) }

fn shown(wanted: Fields, end: Str) -> List<Field> {
  skeleton = until(end).fields_to_show(Skeleton.of(wanted, :h12), :h12)
  Field.all.filter(field => skeleton.has(field))
}

test "the difference is the largest unit that differs, even if the smaller ones agree" {
  expect until("2027-02-27 10:20:30").difference() == :year
  expect until("2026-03-27 10:20:30").difference() == :month
  expect until("2026-02-28 10:20:30").difference() == :day
  expect until("2026-02-27 22:20:30").difference() == :half_day
  expect until("2026-02-27 11:20:30").difference() == :hour
  expect until("2026-02-27 10:21:30").difference() == :minute
  expect until("2026-02-27 10:20:31").difference() == :second
  expect until("2026-02-27 10:20:30.999").difference() is none
}

test "only the fields that are shown count as unshared" {
  hour = Fields { hour: :numeric }
  expect until("2026-02-27 22:20:30").first_unshared(Skeleton.of(hour, :h12)) == :half_day
  expect until("2026-02-27 22:20:30").first_unshared(Skeleton.of(hour, :h24)) == :hour
  expect until("2026-02-27 10:59:59").first_unshared(Skeleton.of(hour, :h24)) is none
}

test "fields are added from the largest difference down to the smallest one wanted" {
  expect shown(Fields { day: :numeric }, "2026-02-28 10:20:30") == [:day]
  expect shown(Fields { day: :numeric }, "2026-03-27 10:20:30") == [:month, :day]
  expect shown(Fields { day: :numeric }, "2027-02-27 10:20:30") == [:year, :month, :day]
  expect shown(Fields { month: :long }, "2027-02-28 10:20:30") == [:year, :month]
  expect shown(Fields { second: :numeric }, "2026-02-27 11:20:30")
    == [:hour, :minute, :second, :am_pm]

  expect shown(Fields { hour: :numeric }, "2026-02-28 10:20:30") == [:month, :day, :hour, :am_pm]
}

test "a weekday stands for its date for six days, and not for seven" {
  expect shown(Fields { weekday: :short }, "2026-03-05 23:59:59") == [:weekday]
  expect shown(Fields { weekday: :short }, "2026-03-06 00:00:00") == [:month, :day, :weekday]
}
