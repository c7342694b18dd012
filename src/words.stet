// A locale's names and digits, which turn a phrase into text.

import time { Date }
import zone { LocalTime }
import ./ends { Ends }
import ./fields { Field, Skeleton, Width }
import ./phrase { Phrase, Slot, Symbol }
import ./rules { midnight }
import ./spelling { field_text, in_digits, never_mixed_up, numeral, phrase_text, piece_text }

// The names of the months from January, or of the weekdays from Monday. If a list is left empty,
// the next wider one stands in for it.
pub data Names { long: List<Text>, short: List<Text> = [], narrow: List<Text> = [] }

pub fn Names.is_complete(self, count: Int) -> Bool {
  is_full(@long, count)
    and (@short.is_empty() or is_full(@short, count))
    and (@narrow.is_empty() or is_full(@narrow, count))
}

// A blank name would drop its field from the text.
pub fn is_full(names: [Text], count: Int) -> Bool {
  names.size == count and not names.any(name => name.is_blank())
}

// Whether a long name of one stands for another month or weekday in the other.
pub fn Names.clashes_with(self, other: Names) -> Bool {
  claim result == not never_mixed_up(@long, other.long)

  for at, name in @long {
    for other_at, other_name in other.long {
      if at != other_at and name == other_name { return true }
    }
  }

  false
}

spec fn Names.covers(self, index: Int) -> Bool {
  0 <= index < @long.size
    and (@short.size == 0 or index < @short.size)
    and (@narrow.size == 0 or index < @narrow.size)
}

fn Names.at(self, index: Int, width: Width) -> Str {
  proved require @covers(index)

  if width == :narrow and not @narrow.is_empty() { return @narrow[index] }
  if width != :long and not @short.is_empty() { return @short[index] }
  @long[index]
}

fn Names.has_at(self, index: Int, name: Str) -> Bool {
  proved require @covers(index)

  name == @at(index, :narrow) or name == @at(index, :short) or name == @at(index, :long)
}

pub data Words {
  months: Names,
  standalone_months: Names,
  weekdays: Names,
  standalone_weekdays: Names,
  am_pm: List<Text>,
  digits: List<Char>,
}
  where months.is_complete(12)
    and standalone_months.is_complete(12)
    and weekdays.is_complete(7)
    and standalone_weekdays.is_complete(7)
    and is_full(am_pm, 2)
    and digits.size == 10

// Whether a narrow or short name could hide how the ends differ, by also being a name of the other
// end. That may be in another form or width, since a pattern such as "LLL–MMMM" can mix them.
pub spec fn Words.is_ambiguous(
  self,
  field: Field,
  width: Width,
  shown: Skeleton,
  ends: Ends,
) -> Bool {
  Ends { start, end } = ends
  differs = (field == :month and start.date.month != end.date.month)
    or (field == :weekday and start.date.weekday() != end.date.weekday() and not shown.has(:day))

  differs and width is :narrow | :short and any symbol: Symbol {
    symbol.field == field
      and (@can_mean(field_text(self, symbol, width, start), field, end)
        or @can_mean(field_text(self, symbol, width, end), field, start))
  }
}

spec fn Words.can_mean(self, text: [u8], field: Field, when: LocalTime) -> Bool {
  any symbol: Symbol {
    symbol.field == field
      and (text == field_text(self, symbol, :narrow, when)
        or text == field_text(self, symbol, :short, when)
        or text == field_text(self, symbol, :long, when))
  }
}

// Whether a name at this width would hide how the ends of a range differ.
pub fn Words.ends_look_alike(
  self,
  field: Field,
  width: Width,
  shown: Skeleton,
  ends: Ends,
) -> Bool {
  claim result == @is_ambiguous(field, width, shown, ends)

  if width is not :narrow | :short { return false }
  (start, end) = (ends.start.date, ends.end.date)
  match field {
    :month => start.month != end.month
      and look_alike(@months, @standalone_months, start.month - 1, end.month - 1, width)
    // Where the day of the month is shown, it already tells them apart.
    :weekday if not shown.has(:day) => start.weekday() != end.weekday()
      and look_alike(@weekdays, @standalone_weekdays, start.weekday() - 1, end.weekday() - 1, width)
    else => false
  }
}

// Whether some two of these dates would look alike, as the ends of a range.
pub spec fn Words.confuses(
  self,
  dates: [Date],
  field: Field,
  width: Width,
  shown: Skeleton,
) -> Bool {
  any a in dates {
    any b in dates {
      @is_ambiguous(field, width, shown, Ends { start: midnight(a), end: midnight(b) })
    }
  }
}

// Finds that out without comparing every two dates, since a list may be long.
pub fn Words.has_look_alikes(
  self,
  dates: [Date],
  field: Field,
  width: Width,
  shown: Skeleton,
) -> Bool {
  claim result == @confuses(dates, field, width, shown)

  proof dates_look_alike(self, field, width, shown)
  if width is not :narrow | :short { return false }
  match field {
    :month => any_look_alike(@months, @standalone_months, dates.map(date => date.month - 1), width)
    :weekday if not shown.has(:day) =>
      any_look_alike(@weekdays, @standalone_weekdays, dates.map(date => date.weekday() - 1), width)
    else => false
  }
}

proof fn dates_look_alike(words: Words, field: Field, width: Width, shown: Skeleton) {
  claim every a: Date {
    every b: Date {
      words.is_ambiguous(field, width, shown, Ends { start: midnight(a), end: midnight(b) })
        == (width is :narrow | :short and match field {
          :month =>
            are_confused(words.months, words.standalone_months, a.month - 1, b.month - 1, width)
          :weekday if not shown.has(:day) => are_confused(
            words.weekdays,
            words.standalone_weekdays,
            a.weekday() - 1,
            b.weekday() - 1,
            width,
          )
          else => false
        })
    }
  }
}

spec fn are_confused(names: Names, standalone: Names, a: Int, b: Int, width: Width) -> Bool {
  a != b
    and names.covers(a)
    and names.covers(b)
    and standalone.covers(a)
    and standalone.covers(b)
    and look_alike(names, standalone, a, b, width)
}

fn any_look_alike(names: Names, standalone: Names, indexes: [Int], width: Width) -> Bool {
  proved require every index in indexes { names.covers(index) and standalone.covers(index) }
  claim result == any a in indexes {
    any b in indexes { are_confused(names, standalone, a, b, width) }
  }

  var distinct = List<Int>()
  for at, index in indexes {
    invariant every kept in distinct { indexes.has(kept) }
    invariant every done in indexes[..at] { distinct.has(done) }

    distinct.push_unique(index)
  }

  for a in distinct {
    for b in distinct {
      if a != b and look_alike(names, standalone, a, b, width) { return true }
    }
  }

  prove every a in distinct {
    every b in distinct { not are_confused(names, standalone, a, b, width) }
  }

  false
}

fn look_alike(names: Names, standalone: Names, a: Int, b: Int, width: Width) -> Bool {
  proved require names.covers(a)
    and names.covers(b)
    and standalone.covers(a)
    and standalone.covers(b)

  can_be_taken_for(names, standalone, a, b, width)
    or can_be_taken_for(names, standalone, b, a, width)
}

fn can_be_taken_for(names: Names, standalone: Names, a: Int, b: Int, width: Width) -> Bool {
  proved require names.covers(a)
    and names.covers(b)
    and standalone.covers(a)
    and standalone.covers(b)

  (usual, alone) = (names.at(a, width), standalone.at(a, width))
  names.has_at(b, usual)
    or names.has_at(b, alone)
    or standalone.has_at(b, usual)
    or standalone.has_at(b, alone)
}

pub fn Words.fill(self, phrase: Phrase, start: LocalTime, end: LocalTime) -> Text {
  claim result == phrase_text(self, phrase, start, end)

  var text = ""
  for at, piece in phrase.pieces {
    invariant text == phrase.pieces[..at].flat_map(done => piece_text(self, done, start, end))

    match piece {
      :literal(literal) => text.add(literal)
      :slot(slot) => @add_field(edit text, slot, if slot.side == :start { start } else { end })
    }
  }

  text
}

fn Words.add_field(self, edit text: Text, slot: Slot, when: LocalTime) {
  claim text == old text + field_text(self, slot.symbol, slot.width, when)

  LocalTime { date, time } = when
  width = slot.width
  match slot.symbol {
    :year =>
      @add_number(edit text, if width == :two_digit { date.year % 100 } else { date.year }, width)
    :month | :standalone_month if not width.is_name() => @add_number(edit text, date.month, width)
    :month => text.add(@months.at(date.month - 1, width))
    :standalone_month => text.add(@standalone_months.at(date.month - 1, width))
    :day => @add_number(edit text, date.day, width)
    :weekday => text.add(@weekdays.at(date.weekday() - 1, width))
    :standalone_weekday => text.add(@standalone_weekdays.at(date.weekday() - 1, width))
    :hour_1_to_12 => @add_number(edit text, (time.hour + 11) % 12 + 1, width)
    :hour_0_to_11 => @add_number(edit text, time.hour % 12, width)
    :hour_0_to_23 => @add_number(edit text, time.hour, width)
    :hour_1_to_24 => @add_number(edit text, (time.hour + 23) % 24 + 1, width)
    :minute => @add_number(edit text, time.minute, width)
    :second => @add_number(edit text, time.second, width)
    :am_pm => text.add(@am_pm[time.hour / 12])
  }
}

fn Words.add_number(self, edit text: Text, number: Size, width: Width) {
  claim text == old text + numeral(@digits, number, width)

  decimal = number.zero_pad(if width == :two_digit { 2 } else { 1 })
  for digit in decimal.bytes { text.push_char(@digits[digit - '0']) }
}
