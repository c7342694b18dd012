// What a phrase should read as, for claims about the finished text. This follows the table of
// symbols in UTS #35, and uses none of the code that it judges.

import time { Date }
import zone { LocalTime }
import ./ends { Ends }
import ./fields { Field, Skeleton, Width }
import ./phrase { Phrase, Piece, Slot, Symbol }
import ./rules { agree_down_to, midnight }
import ./words { Names, Words }

pub spec fn phrase_text(words: Words, phrase: Phrase, start: LocalTime, end: LocalTime) -> [u8] {
  phrase.pieces.flat_map(piece => piece_text(words, piece, start, end))
}

pub spec fn piece_text(words: Words, piece: Piece, start: LocalTime, end: LocalTime) -> [u8] {
  match piece {
    :literal(text) => text.bytes
    :slot(slot) => match slot.side {
      :start => field_text(words, slot.symbol, slot.width, start)
      :end => field_text(words, slot.symbol, slot.width, end)
    }
  }
}

pub spec fn field_text(words: Words, symbol: Symbol, width: Width, when: LocalTime) -> [u8] {
  is_name = width is :narrow | :short | :long
  match symbol {
    :month if is_name => name(words.months, when.date.month, width)
    :standalone_month if is_name => name(words.standalone_months, when.date.month, width)
    :weekday => name(words.weekdays, when.date.weekday(), width)
    :standalone_weekday => name(words.standalone_weekdays, when.date.weekday(), width)
    :am_pm => nth(words.am_pm, if when.time.hour < 12 { 1 } else { 2 })
    else => numeral(words.digits, number(symbol, width, when), width)
  }
}

spec fn number(symbol: Symbol, width: Width, when: LocalTime) -> Int {
  hour = when.time.hour
  match symbol {
    :year => if width == :two_digit { when.date.year % 100 } else { when.date.year }
    :month | :standalone_month => when.date.month
    :day => when.date.day
    :hour_1_to_12 => if hour == 0 { 12 } else if hour > 12 { hour - 12 } else { hour }
    :hour_0_to_11 => if hour >= 12 { hour - 12 } else { hour }
    :hour_0_to_23 => hour
    :hour_1_to_24 => if hour == 0 { 24 } else { hour }
    :minute => when.time.minute
    :second => when.time.second
    :weekday | :standalone_weekday | :am_pm => 0  // These are always names.
  }
}

pub spec fn numeral(digits: [Char], number: Int, width: Width) -> [u8] {
  in_digits(digits, zero_padded(number, if width == :two_digit { 2 } else { 1 }))
}

// Swaps each of 0 to 9 for the locale's digit.
spec fn in_digits(digits: [Char], decimal: [u8]) -> [u8] {
  decimal.flat_map(digit => if digits.get(digit - '0') is some(char) { "{char}" } else { "" })
}

// January and Monday are 1. If a list is empty, the next wider one stands in.
spec fn name(names: Names, position: Int, width: Width) -> [u8] {
  short = if names.short.size > 0 { names.short } else { names.long }
  narrow = if names.narrow.size > 0 { names.narrow } else { short }
  nth(if width == :long { names.long } else if width == :narrow { narrow } else { short }, position)
}

spec fn nth(names: [Text], position: Int) -> [u8] {
  if 1 <= position <= names.size { names[position - 1].bytes } else { "" }
}

// Whether different months read differently, and so do different weekdays that have no days with
// them, in whichever form and width the phrase has each end's name.
pub spec fn names_differ(words: Words, phrase: Phrase, start: LocalTime, end: LocalTime) -> Bool {
  every first in phrase.pieces {
    every last in phrase.pieces {
      if first is :slot(a)
          and last is :slot(b)
          and a.side == :start
          and b.side == :end
          and a.width.is_name()
          and b.width.is_name()
          and a.symbol.field == b.symbol.field
          and (a.symbol.field == :month
            or (a.symbol.field == :weekday and not phrase.writes(:day, :start)))
          and not agree_in(start, end, a.symbol.field) {
        field_text(words, a.symbol, a.width, start) != field_text(words, b.symbol, b.width, end)
      }
    }
  }
}

// Whether a narrow or short name could hide how the ends differ, by also being a name of the other
// end. That may be in another form or width, since a pattern such as "LLL–MMMM" can mix them.
pub spec fn is_ambiguous(
  words: Words,
  field: Field,
  width: Width,
  shown: Skeleton,
  ends: Ends,
) -> Bool {
  Ends { start, end } = ends
  differs = (field == :month and start.date.month != end.date.month)
    or (field == :weekday and start.date.weekday() != end.date.weekday() and not shown.has(:day))

  differs and width is :narrow | :short and any symbol: Symbol {
    symbol.field == field
      and (can_mean(words, field_text(words, symbol, width, start), field, end)
        or can_mean(words, field_text(words, symbol, width, end), field, start))
  }
}

spec fn can_mean(words: Words, text: [u8], field: Field, when: LocalTime) -> Bool {
  any symbol: Symbol {
    symbol.field == field
      and (text == field_text(words, symbol, :narrow, when)
        or text == field_text(words, symbol, :short, when)
        or text == field_text(words, symbol, :long, when))
  }
}

// Whether some two of these dates would look alike, as the ends of a range.
pub spec fn confuses(
  words: Words,
  dates: [Date],
  field: Field,
  width: Width,
  shown: Skeleton,
) -> Bool {
  any a in dates {
    any b in dates {
      is_ambiguous(words, field, width, shown, Ends { start: midnight(a), end: midnight(b) })
    }
  }
}

// Two long names differ in any locale, and a narrower one is only left where it's clear.
pub proof fn clear_names_differ(words: Words, phrase: Phrase, shown: Skeleton, ends: Ends) {
  require long_names_differ(words.months, words.standalone_months)
  require long_names_differ(words.weekdays, words.standalone_weekdays)
  require phrase.writes(:day, :start) == shown.has(:day)
  require every field: Field {
    every width: Width {
      if phrase.writes_at(field, width) { not is_ambiguous(words, field, width, shown, ends) }
    }
  }

  claim names_differ(words, phrase, ends.start, ends.end)
}

// Whether no long name, in either form, is also that of another month or weekday.
pub spec fn long_names_differ(names: Names, standalone: Names) -> Bool {
  never_mixed_up(names.long, names.long)
    and never_mixed_up(names.long, standalone.long)
    and never_mixed_up(standalone.long, standalone.long)
}

pub spec fn never_mixed_up(names: [Text], others: [Text]) -> Bool {
  every at, one in names {
    every other_at, other in others { at == other_at or one != other }
  }
}

// Whether the text has this field of this date, in some form.
pub spec fn states(words: Words, text: [u8], field: Field, when: LocalTime) -> Bool {
  any slot: Slot {
    slot.symbol.field == field and text.contains(field_text(words, slot.symbol, slot.width, when))
  }
}

pub proof fn states_what_it_writes(words: Words, phrase: Phrase, start: LocalTime, end: LocalTime) {
  spec text = phrase_text(words, phrase, start, end)
  claim every field: Field {
    if phrase.writes(field, :start) { states(words, text, field, start) }
  }

  claim every field: Field {
    if phrase.writes(field, :end)
        or (phrase.writes(field, :start) and agree_down_to(start, end, field)) {
      states(words, text, field, end)
    }
  }

  prove every at, piece in phrase.pieces {
    text.contains(piece_text(words, piece, start, end))
  } by {
    spec before = phrase.pieces[..at].flat_map(each => piece_text(words, each, start, end))
    prove appears_at(text, piece_text(words, piece, start, end), before.size)
  }
}

// What a symbol writes depends on its own field and no other. This checks the table of symbols,
// which the code and the other claims both rely on.
pub proof fn reads_its_own_field(words: Words, a: LocalTime, b: LocalTime) {
  claim every slot: Slot {
    if agree_in(a, b, slot.symbol.field) {
      field_text(words, slot.symbol, slot.width, a) == field_text(words, slot.symbol, slot.width, b)
    }
  }
}

spec fn agree_in(a: LocalTime, b: LocalTime, field: Field) -> Bool {
  match field {
    :year => a.date.year == b.date.year
    :month => a.date.month == b.date.month
    :day => a.date.day == b.date.day
    :weekday => a.date.weekday() == b.date.weekday()
    :am_pm => (a.time.hour < 12) == (b.time.hour < 12)
    :hour => a.time.hour == b.time.hour
    :minute => a.time.minute == b.time.minute
    :second => a.time.second == b.time.second
  }
}
