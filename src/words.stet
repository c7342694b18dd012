// A locale's names and digits, which turn a phrase into text.

import zone { LocalTime }
import ./fields { Width }
import ./phrase { Phrase, Slot }
import ./spelling { field_text, never_mixed_up, numeral, phrase_text, piece_text }

// The names of the months from January, or of the weekdays from Monday. If a list is left empty,
// the next wider one stands in for it.
pub data Names { long: List<Text>, short: List<Text> = [], narrow: List<Text> = [] }

pub fn Names.is_complete(self, count: Int) -> Bool {
  is_full(@long, count)
    and (@short.is_empty() or is_full(@short, count))
    and (@narrow.is_empty() or is_full(@narrow, count))
}

// A blank name would drop its field from the text.
pub fn is_full(names: [Text], count: Int) -> Bool {
  names.size == count and not names.any(name => name.is_blank())
}

// Whether a long name of one stands for another month or weekday in the other.
pub fn Names.clashes_with(self, other: Names) -> Bool {
  claim result == not never_mixed_up(@long, other.long)

  for at, name in @long {
    for other_at, other_name in other.long {
      if at != other_at and name == other_name { return true }
    }
  }

  false
}

internal spec fn Names.covers(self, index: Int) -> Bool {
  0 <= index < @long.size
    and (@short.size == 0 or index < @short.size)
    and (@narrow.size == 0 or index < @narrow.size)
}

internal fn Names.at(self, index: Int, width: Width) -> Str {
  proved require @covers(index)

  if width == :narrow and not @narrow.is_empty() { return @narrow[index] }
  if width != :long and not @short.is_empty() { return @short[index] }
  @long[index]
}

pub data Words {
  months: Names,
  standalone_months: Names,
  weekdays: Names,
  standalone_weekdays: Names,
  am_pm: List<Text>,
  digits: List<Char>,
}
  where months.is_complete(12)
    and standalone_months.is_complete(12)
    and weekdays.is_complete(7)
    and standalone_weekdays.is_complete(7)
    and is_full(am_pm, 2)
    and digits.size == 10

pub fn Words.fill(self, phrase: Phrase, start: LocalTime, end: LocalTime) -> Text {
  claim result == phrase_text(self, phrase, start, end)

  var text = ""
  for at, piece in phrase.pieces {
    invariant text == phrase.pieces[..at].flat_map(done => piece_text(self, done, start, end))

    match piece {
      :literal(literal) => text.add(literal)
      :slot(slot) => @add_field(edit text, slot, if slot.side == :start { start } else { end })
    }
  }

  text
}

fn Words.add_field(self, edit text: Text, slot: Slot, when: LocalTime) {
  claim text == old text + field_text(self, slot.symbol, slot.width, when)

  LocalTime { date, time } = when
  width = slot.width
  match slot.symbol {
    :year =>
      @add_number(edit text, if width == :two_digit { date.year % 100 } else { date.year }, width)
    :month | :standalone_month if not width.is_name() => @add_number(edit text, date.month, width)
    :month => text.add(@months.at(date.month - 1, width))
    :standalone_month => text.add(@standalone_months.at(date.month - 1, width))
    :day => @add_number(edit text, date.day, width)
    :weekday => text.add(@weekdays.at(date.weekday() - 1, width))
    :standalone_weekday => text.add(@standalone_weekdays.at(date.weekday() - 1, width))
    :hour_1_to_12 => @add_number(edit text, (time.hour + 11) % 12 + 1, width)
    :hour_0_to_11 => @add_number(edit text, time.hour % 12, width)
    :hour_0_to_23 => @add_number(edit text, time.hour, width)
    :hour_1_to_24 => @add_number(edit text, (time.hour + 23) % 24 + 1, width)
    :minute => @add_number(edit text, time.minute, width)
    :second => @add_number(edit text, time.second, width)
    :am_pm => text.add(@am_pm[time.hour / 12])
  }
}

fn Words.add_number(self, edit text: Text, number: Size, width: Width) {
  claim text == old text + numeral(@digits, number, width)

  decimal = number.zero_pad(if width == :two_digit { 2 } else { 1 })
  for digit in decimal.bytes { text.push_char(@digits[digit - '0']) }
}
