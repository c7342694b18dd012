// A pattern after it's been read: literal text, and slots that a date's fields will fill.

import ./fields { Field, Skeleton, Unit, Width }

// The letters of Unicode's date patterns (UTS #35) that this package knows.
pub table Symbol     | letter: Char | field: Field | max_count: Int {
  year               | 'y'          | :year        | 4
  month              | 'M'          | :month       | 5
  standalone_month   | 'L'          | :month       | 5
  day                | 'd'          | :day         | 2
  weekday            | 'E'          | :weekday     | 5
  standalone_weekday | 'c'          | :weekday     | 5
  hour_1_to_12       | 'h'          | :hour        | 2
  hour_0_to_11       | 'K'          | :hour        | 2
  hour_0_to_23       | 'H'          | :hour        | 2
  hour_1_to_24       | 'k'          | :hour        | 2
  minute             | 'm'          | :minute      | 2
  second             | 's'          | :second      | 2
  am_pm              | 'a'          | :am_pm       | 3
}

pub fn Symbol.needs_am_pm(self) -> Bool { self is :hour_1_to_12 | :hour_0_to_11 }

// A single date counts as a start.
pub type Side = start | end

pub data Slot { symbol: Symbol, width: Width, side: Side = :start }

pub type Piece = literal(Text) | slot(Slot)

pub data Phrase {
  pieces: List<Piece>,
  // For each field, whether an append put it there and not a pattern.
  appended: [Bool; 8] = [false; 8],
  // Whether it has an hour from a pattern that has nothing to mark it as one.
  has_bare_hour: Bool = false,
  // Whether its month is a number though a name was wanted, or the reverse. That goes by the
  // pattern's skeleton, so Japanese's "M月" for "MMM" is a name.
  has_other_month_kind: Bool = false,
}

pub fn Phrase.appends(self, field: Field) -> Bool { @appended[Int(field)] }

pub fn Phrase.writes(self, field: Field, side: Side) -> Bool {
  @pieces.any(piece => piece is :slot(slot) and slot.symbol.field == field and slot.side == side)
}

// It writes just these fields, all of one date.
pub spec fn Phrase.is_single(self, fields: Skeleton) -> Bool {
  every field: Field {
    @writes(field, :start) == fields.has(field) and not @writes(field, :end)
  }
}

// It writes none but these fields, all of one date.
pub spec fn Phrase.is_part_of(self, fields: Skeleton) -> Bool {
  every field: Field {
    (fields.has(field) or not @writes(field, :start)) and not @writes(field, :end)
  }
}

// It writes just these fields, and only leaves one out of the end if it's larger than `difference`.
pub spec fn Phrase.is_range(self, fields: Skeleton, difference: Unit) -> Bool {
  every field: Field {
    @writes(field, :start) == fields.has(field)
      and if @writes(field, :end) {
        fields.has(field)
      } else {
        not fields.has(field) or field.unit.is_larger_than(difference)
      }
  }
}

// It doesn't repeat an appended year that's larger than `difference`, and repeats such a month just
// if it repeats the year.
pub spec fn Phrase.shares_appends(self, difference: Unit) -> Bool {
  (if @appends(:year) and Unit.year.is_larger_than(difference) { not @writes(:year, :end) })
    and if @appends(:month) and Unit.month.is_larger_than(difference) {
      @writes(:month, :end) == @writes(:year, :end)
    }
}

pub spec fn Phrase.writes_at(self, field: Field, width: Width) -> Bool {
  any piece in @pieces {
    piece is :slot(slot) and slot.symbol.field == field and slot.width == width
  }
}

// It has the widths that a locale can't overrule: the year's, and padding on minutes and seconds.
pub spec fn Phrase.heeds(self, wanted: Skeleton) -> Bool {
  @has_asked_widths(wanted) and every field: Field {
    (wanted.has(field) or not @appends(field)) and every width: Width {
      if @writes_at(field, width) and @must_pad(field) { width == :two_digit }
    }
  }
}

pub spec fn Phrase.has_asked_widths(self, wanted: Skeleton) -> Bool {
  every field: Field {
    every width: Width {
      if @writes_at(field, width) {
        wanted.width(field) is some(asked)
          and if field == :year or (field is :minute | :second and asked == :two_digit) {
            width == asked
          }
      }
    }
  }
}

// Whether this is a minute that an append put with an hour, or a second with a minute.
pub spec fn Phrase.must_pad(self, field: Field) -> Bool {
  match field {
    :minute => @appends(:hour) or (@appends(:minute) and @writes(:hour, :start))
    :second => @appends(:minute) or (@appends(:second) and @writes(:minute, :start))
    else => false
  }
}

// Returns the same phrase about the end of a range.
pub fn Phrase.for_end(self) -> Phrase {
  claim every field: Field { not result.writes(field, :start) }
  claim every field: Field {
    result.writes(field, :end) == (@writes(field, :start) or @writes(field, :end))
  }

  claim every field: Field {
    every width: Width { result.writes_at(field, width) == @writes_at(field, width) }
  }

  claim result.appended == @appended

  Phrase { ..self, pieces: @pieces.map(piece => piece.for_end()) }
}

fn Piece.for_end(self) -> Piece {
  if self is :slot(slot) { :slot(Slot { ..slot, side: :end }) } else { self }
}

// Gives a field two digits.
pub fn Phrase.pad(edit self, padded: Field) {
  claim every field: Field {
    every side: Side { @writes(field, side) == (old self).writes(field, side) }
  }

  claim every field: Field {
    every width: Width {
      if @writes_at(field, width) {
        if field == padded { width == :two_digit } else { (old self).writes_at(field, width) }
      }
    }
  }

  for edit piece in @pieces {
    if edit piece is :slot(slot) and slot.symbol.field == padded { slot.width = :two_digit }
  }
}

// Puts two phrases together, as "{0} – {1}" does.
pub data Template { before: Text, between: Text, after: Text, is_swapped: Bool }

pub fn Template.join(self, zero: Phrase, one: Phrase) -> Phrase {
  claim every field: Field {
    every side: Side {
      result.writes(field, side) == (zero.writes(field, side) or one.writes(field, side))
    }
  }

  claim every field: Field {
    every width: Width {
      result.writes_at(field, width)
        == (zero.writes_at(field, width) or one.writes_at(field, width))
    }
  }

  claim every field: Field {
    result.appends(field) == (zero.appends(field) or one.appends(field))
  }

  var pieces = List<Piece>()
  pieces.reserve(zero.pieces.size + one.pieces.size + 3)
  pieces.push(:literal(@before))
  pieces.extend(if @is_swapped { one.pieces } else { zero.pieces })
  pieces.push(:literal(@between))
  pieces.extend(if @is_swapped { zero.pieces } else { one.pieces })
  pieces.push(:literal(@after))

  var appended = zero.appended
  for field in Field.all {
    if one.appends(field) { appended[Int(field)] = true }
  }

  Phrase {
    pieces,
    appended,
    has_bare_hour: zero.has_bare_hour or one.has_bare_hour,
    has_other_month_kind: zero.has_other_month_kind or one.has_other_month_kind,
  }
}
