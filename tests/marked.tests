// Draws locales whose patterns mark what they write, so that a test can tell from a text which sort
// of pattern wrote its hour and its month.

import daterange { Definition, Field, Fields, Locale, Unit }
import random { Rng }
import ../demo/locales
import ./helpers { is_refusal, subset }

// A pattern with an hour has this if it also has an AM or PM, or a literal letter.
pub const clear_hour = "*"

// A pattern with a month has one of these, by its skeleton, however it then writes the month.
const named_month = "$"
const numeric_month = "#"

const skeletons: List<Text> = [
  "yM", "M", "yMd", "Md", "yd", "d", "yMdH", "MdH", "yMdHm", "MdHm", "H", "Hm", "h", "hm",
]

const letters: List<Text> = ["'Uhr'", "'h'", "時", "ч", "बजे", "س", "é"]
const non_letters: List<Text> = ["", ".", "–", "°", "''", "'0'", "٣", "\u{202f}", "🕖"]

// A frame's contents are in angle brackets.
const frames: List<(Text, Unit, Text)> = [
  ("yMMMd", :day, `y MMM$ <{0}>`),
  ("yMd", :day, `y M# <{0}>`),
  ("MMMd", :day, `MMM$ <{0}>`),
  ("Md", :day, `M# <{0}>`),
  ("yMMMd", :month, `y <{0}>`),
  ("yMd", :month, `y <{0}>`),
  ("yMMM", :month, `y <{0}>`),
  ("yM", :month, `y <{0}>`),
]

// Its templates and its patterns without an hour have letters too, which mark no hour.
pub fn marked_locale(seed: Int) -> Locale {
  var rng = random.new(seed)
  var patterns = List<(Text, Text)>(), ranges = List<(Text, Unit, Text)>()
  for fields in skeletons {
    for skeleton in Set.of([fields, fields.replace("M", "MMM")]) {
      if rng.chance(0.4) {
        patterns.push((skeleton, pattern(edit rng, skeleton, fields)))
      }

      if rng.chance(0.15) {
        (unit, unshared) = choose(edit rng, [(Unit.month, "y"), (:day, "yM"), (:hour, "yMd")])
        symbols = "{fields}{fields.trim_chars(ascii_set_where(c => unshared.has(c)))}"
        ranges.push((skeleton, unit, pattern(edit rng, skeleton, symbols)))
      }
    }
  }

  var appends = List<(Field, Text)>()
  for field in [Field.year, :month, :day, :hour, :minute] {
    if rng.chance(0.2) { appends.push((field, `{0} plus {1}`)) }
  }

  Locale.new(Definition {
    ..locales.english(),
    patterns,
    ranges,
    appends,
    frames: subset(frames, rng.below(256)),
    range_fallback: `{0} to {1}`,
    date_and_time: `{1} at {0}`,
    hour_cycle: :h24,
  })
}

fn pattern(edit rng: Rng, skeleton: Str, symbols: Str) -> Text {
  var text = symbols.char_list().map(symbol => "{symbol}").join(" ").replace("h", "h a")
  if skeleton.contains("M") {
    text = text.replace("M", choose(edit rng, [Text("M"), "MMM"]))
    text.add(if skeleton.contains("MMM") { named_month } else { numeric_month })
  }

  has_letter = rng.chance(0.5)
  text.add(choose(edit rng, if has_letter { letters } else { non_letters }))
  if skeleton.contains("h") or (skeleton.contains("H") and has_letter) { text.add(clear_hour) }
  text
}

fn choose<T: Copy>(edit rng: Rng, items: [T]) -> T {
  rng.choice(items) else panic("there's a choice")
}

// A month that a range adds should be a name.
pub fn has_other_kind(text: Str, wanted: Fields) -> Bool {
  wants_number = wanted.month is some(:numeric | :two_digit)
  text.contains(if wants_number { named_month } else { numeric_month })
}

// Whether the text without today's year is worse than the one with it.
pub fn needs_year(without_year: Str, with_year: Str, wanted: Fields) -> Bool {
  is_refusal(without_year)
    or (has_other_kind(without_year, wanted)
      and not is_refusal(with_year)
      and not has_other_kind(with_year, wanted))
}
