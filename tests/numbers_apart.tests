// Checks that a definition can't run two numbers together.

import daterange { Definition, Fields, Locale }
import ../demo/locales
import ./helpers { at, with_frames, with_patterns, with_ranges }

test "a pattern, a range pattern or a frame with one number directly after another is refused" {
  expect with_patterns([("MMdd", "MMdd")]) fails :bad_pattern("MMdd: MMdd", _)
  expect with_ranges([("Md", :month, "d/M –/dM")]) fails :bad_pattern("Md by month: d/M –/dM", _)
  expect with_frames([("yMd", :day, `{0} MMy`)]) fails :bad_pattern(`yMd by day: {0} MMy`, _)
}

test "the error names the pattern, and the two fields" {
  expect with_ranges([("Md", :month, "d/M –/dM")]) fails error
    and "{error}"
      == "can't use the pattern Md by month: d/M –/dM: "
        + "it has the month directly after the day, so they'd read as one number"
}

test "a padded minute may follow a number" {
  wanted = Fields { hour: :numeric, minute: :numeric, hour_cycle: :h24 }
  expect with_patterns([("Hm", "HHmm")]).date_time(at("2027-03-03 09:05:00"), wanted) == "0905"
}

test "numbers that only a template or a frame's contents put together aren't refused" {
  _ = Locale.new(Definition {
    ..locales.english(),
    appends: [(:day, `{0}{1}`)],
    frames: [("yMd", :day, `M{0}y`)],
  })
}

const numbers = "y yy yyyy M MM L LL d dd h hh K KK H HH k kk m mm s ss"
const names = "MMM MMMM MMMMM LLL E EEEE ccc"

fn symbols() -> List<Text> { "{numbers} {names}".words().map(word => Text(word)) }

fn is_number(symbol: Str) -> Bool { numbers.words().has(symbol) }

fn is_in(symbol: Str, letters: Str) -> Bool { letters.contains(symbol[..1]) }

fn are_one_field(a: Str, b: Str) -> Bool {
  ["y", "ML", "d", "Ec", "hKHk", "m", "s"].any(letters => is_in(a, letters) and is_in(b, letters))
}

test "any two symbols may touch, unless they're numbers and the second isn't mm or ss" {
  (a, b, between) = (each(symbols()), each(symbols()), each("", ".", "''"))
  is_allowed = between != "" or not (is_number(a) and is_number(b)) or b == "mm" or b == "ss"

  pair = "{a}{between}{b}"
  am_pm = if is_in(a, "hK") or is_in(b, "hK") { " a" } else { "" }
  if are_one_field(a, b) {
    // Only a range has a field twice. The same letter would make one symbol, and its clocks agree.
    if a[0] != b[0] and is_in(a, "hK") == is_in(b, "hK") {
      expect (with_ranges([(a, :year, "{am_pm} {pair}{am_pm}")]) returns _) == is_allowed
    }

    return
  }

  (skeleton, apart) = ("{a}{b}", "{a} {b}{am_pm}")
  expect (with_patterns([(skeleton, "{pair}{am_pm}")]) returns _) == is_allowed
  for text in [
    "{pair}{am_pm} – {apart}",
    "{apart} – {pair}{am_pm}",
    "{am_pm} {b} {pair} {a}{am_pm}",
  ] {
    expect (with_ranges([(skeleton, :year, text)]) returns _) == is_allowed
  }

  if is_in(a, "yML") and is_in(b, "yML") {
    for text in ["{pair} \{0}", "\{0} {pair}"] {
      expect (with_frames([("{skeleton}d", :day, text)]) returns _) == is_allowed
    }
  }
}
