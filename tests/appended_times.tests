// Checks the widths of minutes and seconds that an append puts with a larger field.

import daterange { Field, Fields, HourCycle, Locale }
import ./helpers { at, subset, with_patterns }

const to_the_minute = Fields { hour: :numeric, minute: :numeric, hour_cycle: :h24 }
const to_the_second = Fields { ..to_the_minute, second: :numeric }
const colons: List<(Field, Text)> = [(:minute, `{0}:{1}`), (:second, `{0}:{1}`)]

fn five_past_ten(locale: Locale, wanted: Fields) -> Text {
  locale.date_time(at("2026-03-03 10:05:09"), wanted)
}

test "a minute that's appended to an hour has two digits, as has a second after a minute" {
  locale = with_patterns([("H", "H")], colons)
  expect five_past_ten(locale, to_the_second) == "10:05:09"
  expect five_past_ten(locale, to_the_minute) == "10:05"
  expect five_past_ten(locale, Fields { ..to_the_second, hour: none }) == "5:09"
}

test "they have two digits if it's the larger field that's appended" {
  hour_first = with_patterns([("ms", "m:s"), ("h", "a h")], [(:hour, `{1}:{0}`)])
  expect five_past_ten(hour_first, to_the_minute) == "10:05"
  expect five_past_ten(hour_first, Fields { ..to_the_minute, hour_cycle: :h12 }) == "AM 10:05"
  expect five_past_ten(hour_first, to_the_second) == "10:05:9"

  minute_first = with_patterns([], [(:minute, `{1}:{0}`)])
  expect five_past_ten(minute_first, Fields { ..to_the_second, hour: none }) == "5:09"
}

test "so has a minute whose hour a range added" {
  (start, end) = (at("2026-03-03 10:05:00"), at("2026-03-03 11:07:00"))
  wanted = Fields { ..to_the_minute, hour: none }
  expect with_patterns([("H", "H")], colons).date_time_range(start, end, wanted) == "10:05 – 11:07"
}

test "a minute is appended to the whole of an hour's pattern, even one that ends with PM" {
  locale = with_patterns([("h", "h a")], [(:minute, `{0}:{1}`)])
  expect locale.date_time(at("2027-03-03 19:05:00"), Fields { hour: :numeric, minute: :numeric })
    == "7 PM:05"
}

test "a minute with no hour, or a second with no minute, isn't padded" {
  locale = with_patterns([("H", "H")], colons)
  expect five_past_ten(locale, Fields { minute: :numeric }) == "5"
  expect five_past_ten(locale, Fields { ..to_the_second, minute: none }) == "10:9"
}

test "a pattern that has both fields keeps its widths" {
  whole = with_patterns([("H", "H"), ("Hms", "H'h' m'm' s's'")], colons)
  expect five_past_ten(whole, to_the_second) == "10h 5m 9s"
  expect five_past_ten(with_patterns([("Hm", "H'h' m")], colons), to_the_second) == "10h 5:09"
}

test "the padding doesn't change which pattern is closest" {
  locale = with_patterns([("H", "H"), ("mm", "mm"), ("m", "m 'min'")], [(:minute, `{0} h {1}`)])
  expect five_past_ten(locale, to_the_minute) == "10 h 05 min"
}

// Each pattern is one word, such as "H=10;m=5;", so the text shows which fields came together.
fn one_word(symbols: [Text]) -> (Text, Text) {
  labeled = symbols.map(symbol => "'{symbol}'={symbol};")
  (symbols.join(""), labeled.join(""))
}

test "a numeric minute or second is padded exactly when the next larger field comes from elsewhere" {
  (hour, hour_cycle) = each((Text("H"), HourCycle.h24), (Text("ha"), HourCycle.h12))
  symbols: List<Text> = ["d", hour, "m", "s"]
  patterns = [one_word(subset(symbols, each(1..16)))] + symbols.map(symbol => one_word([symbol]))
  appendable = subset([Field.day, :hour, :minute, :second], each(0..16))
  locale = with_patterns(patterns, appendable.map(field => (field, Text(`{0} {1}`))))
  for bits in 1..16 {
    asked = subset(symbols, bits)
    var wanted = Fields { hour_cycle }
    if asked.has("d") { wanted.day = :numeric }
    if asked.has(hour) { wanted.hour = :numeric }
    if asked.has("m") { wanted.minute = :numeric }
    if asked.has("s") { wanted.second = :numeric }

    text = five_past_ten(locale, wanted) catch :no_pattern(_) { continue }
    for (larger, symbol, value) in [(hour[..], "m", 5), ("m", "s", 9)] {
      if not asked.has(symbol) { continue }
      word = text.words().first_where(word => word.contains("{symbol}=")) else panic("it's written")
      is_padded = asked.has(larger) and not word.contains("{larger}=")
      expect word.contains("{symbol}={if is_padded { "0" } else { "" }}{value};")
    }
  }
}
