// Checks that a definition can't run two numbers together.

import daterange { Definition, Fields, Locale }
import ../demo/locales
import ./helpers { at, with_frames, with_patterns, with_ranges }

test "a pattern, a range pattern or a frame with one number directly after another is refused" {
  expect with_patterns([("MMdd", "MMdd")]) fails :bad_pattern("MMdd: MMdd", _)
  expect with_ranges([("Md", :month, "d/M –/dM")]) fails :bad_pattern("Md by month: d/M –/dM", _)
  expect with_frames([("yMd", :day, `{0} MMy`)]) fails :bad_pattern(`yMd by day: {0} MMy`, _)
}

test "a padded minute may follow a number" {
  wanted = Fields { hour: :numeric, minute: :numeric, hour_cycle: :h24 }
  expect with_patterns([("Hm", "HHmm")]).date_time(at("2027-03-03 09:05:00"), wanted) == "0905"
}

test "numbers that only a template or a frame's contents put together aren't refused" {
  _ = Locale.new(Definition {
    ..locales.english(),
    appends: [(:day, `{0}{1}`)],
    frames: [("yMd", :day, `M{0}y`)],
  })
}
