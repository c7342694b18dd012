// Reads a list's finished text back, as a reader would. The locale labels each field and brackets
// each frame, as in "y=2027 M=3 ( d=3 – d=5 , d=10 )".

import daterange { DateRange, Definition, Fields, ListTemplates, Locale, Unit }
import time { Date }
import ../demo/locales
import ./helpers { Span, day, english, list_outcome, subset }

const frames: List<(Text, Unit, Text)> = [
  ("yMd", :day, `'y'=y 'M'=M ( {0} )`),
  ("Md", :day, `'M'=M ( {0} )`),
  ("yMd", :month, `'y'=y ( {0} )`),
  ("yM", :month, `'y'=y ( {0} )`),
]

fn labeled_locale(frame_bits: Int) -> Locale {
  Locale.new(Definition {
    ..locales.english(),
    patterns: ["y", "M", "d", "yM", "Md", "yMd"].map(skeleton => {
      (Text(skeleton), skeleton.char_list().map(letter => "'{letter}'={letter}").join(" "))
    }),
    ranges: [],
    list_templates: ListTemplates {
      two: `{0} , {1}`,
      start: `{0} , {1}`,
      middle: `{0} , {1}`,
      end: `{0} , {1}`,
    },
    frames: subset(frames, frame_bits),
  })
}

// The years, months or days from one date to another, as "2027", "2027-03" or "2027-03-03".
fn names_from(start: Date, end: Date, size: Int) -> List<Text> {
  var names = start.through(end).map(date => "{date}".first_bytes(size) + "")
  names.dedup()
  names
}

// A date has its own fields and those of the frames around it, and each of them just once.
fn read_back(text: Str, today: Date?, size: Int) -> List<Text> {
  var frames_around = List<List<Text>>(), own = List<Text>()
  var start: Date? = none, named = List<Text>()
  for word in "{text} ,".words() {
    if word.contains("=") {
      own.push(word)
    } else if word == "(" {
      frames_around.push(replace(edit own, []))
    } else if not own.is_empty() {
      date = date_of(frames_around.flat_map(frame => frame) + replace(edit own, []), today, size)
      if word == "–" {
        start = date
      } else {
        named.append(names_from(start.take() else date, date, size))
      }
    }

    if word == ")" { _ = frames_around.pop() }
  }

  named
}

fn date_of(fields: [Text], today: Date?, size: Int) -> Date {
  years = values(fields, "y=")
  year = if years.is_empty() { today?.year else panic("a year is missing") } else { only(years) }
  month = if size > 4 { only(values(fields, "M=")) } else { 1 }
  Date.of(year, month, if size > 7 { only(values(fields, "d=")) } else { 1 })
    else panic("that's no date")
}

fn values(fields: [Text], label: Str) -> List<Int> {
  fields.filter_map(field => field.strip_prefix(label)?.to_int())
}

fn only(numbers: [Int]) -> Int {
  [number] = numbers else panic("a field is missing or repeated")
  number
}

// Each request, and the size of the names of what it lists.
const requests: List<(Fields, Int)> = [
  (Fields { year: :numeric }, 4),
  (Fields { year: :numeric, month: :numeric }, 7),
  (Fields { year: :numeric, month: :numeric, day: :numeric }, 10),
]

test "a list names just what was given, each once and in order" (
  frame_bits: u8,
  first: Span,
  others: List<Span>,
  has_today: Bool,
) {
  locale = labeled_locale(~frame_bits)
  list = [first.range()] + others.map(span => span.range())
  today = if has_today { day("2027-01-07") } else { none }
  for (wanted, size) in requests {
    var given = list.flat_map(range => names_from(range.start, range.end, size)).sorted()
    given.dedup()
    text = locale.list(list, wanted, today)
    expect read_back(text, today, size) == given

    // If any of it is in another year, none of it may rely on today's.
    if not given.all(name => name.starts_with("2027")) {
      expect read_back(text, none, size) == given
    }
  }
}

test "ordering, splitting or repeating the ranges changes nothing" (
  first: Span,
  others: List<Span>,
  asked: Fields,
  has_today: Bool,
) {
  wanted = Fields { ..asked, hour: none, minute: none, second: none }
  today = if has_today { day("2027-01-07") } else { none }
  list = [first.range()] + others.map(span => span.range())
  days = list
    .flat_map(range => range.start.through(range.end))
    .map(date => DateRange { start: date, end: date })

  locale = english()
  for same in [list.reversed(), days, days.reversed() + list] {
    expect list_outcome(locale, same, wanted, today) == list_outcome(locale, list, wanted, today)
  }
}
