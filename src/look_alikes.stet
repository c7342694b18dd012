// Widens the names that would make two ends of a range or a list look alike, so that March to May
// isn't "M–M".

import time { Date }
import ./ends { Ends }
import ./fields { Field, Skeleton, Width }
import ./phrase { Phrase, Piece, Side, Slot }
import ./rules { midnight }
import ./spelling { confuses, is_ambiguous }
import ./words { Names, Words }

// Which fields can't be told apart at which widths.
pub trait LookAlikes { has(self, field: Field, width: Width) -> Bool }

// A range compares its two ends only when it's asked, since most ranges have nothing to compare.
pub data RangeLookAlikes { words: read Words, shown: Skeleton, ends: Ends }

pub RangeLookAlikes is LookAlikes {
  fn has(self, field: Field, width: Width) -> Bool {
    claim result == is_ambiguous(@words, field, width, @shown, @ends)

    can_mislead(field, width, @shown)
      and look_alike(
        @words,
        field,
        width,
        position(field, @ends.start.date),
        position(field, @ends.end.date),
      )
  }
}

// A list works out every answer once, since it may be long.
pub type ListLookAlikes {
  narrow_months: Bool,
  short_months: Bool,
  narrow_weekdays: Bool,
  short_weekdays: Bool,
}

pub fn ListLookAlikes.among(dates: [Date], words: Words, shown: Skeleton) -> ListLookAlikes {
  claim every field: Field {
    every width: Width {
      result.has(field, width) == confuses(words, dates, field, width, shown)
    }
  }

  ListLookAlikes {
    narrow_months: has_look_alikes(words, dates, :month, :narrow, shown),
    short_months: has_look_alikes(words, dates, :month, :short, shown),
    narrow_weekdays: has_look_alikes(words, dates, :weekday, :narrow, shown),
    short_weekdays: has_look_alikes(words, dates, :weekday, :short, shown),
  }
}

pub ListLookAlikes is LookAlikes {
  fn has(self, field: Field, width: Width) -> Bool {
    match (field, width) {
      (:month, :narrow) => @narrow_months
      (:month, :short) => @short_months
      (:weekday, :narrow) => @narrow_weekdays
      (:weekday, :short) => @short_weekdays
      else => false
    }
  }
}

// Widens the names among the fields to be written, so that a pattern is chosen for their new
// widths.
pub fn tell_apart<L: LookAlikes>(shown: Skeleton, alike: L) -> Skeleton {
  claim every field: Field {
    result.width(field) == shown.width(field).map(width => clear_width(field, width, alike))
  }

  var widened = shown
  for field in [Field.month, :weekday] {
    width = shown.width(field) else continue
    widened.set(field, clear_width(field, width, alike))
  }

  widened
}

// A pattern or a frame may keep a narrower name than was asked for, so its slots need the same
// care.
pub fn tell_apart_in<L: LookAlikes>(edit phrase: Phrase, alike: L) {
  claim phrase.pieces == (old phrase).pieces.map(piece => clear_piece(piece, alike))
  claim phrase.pieces.size == (old phrase).pieces.size
  claim every field: Field {
    every side: Side {
      phrase.writes(field, side) == (old phrase).writes(field, side)
    }
  }

  claim every field: Field {
    every width: Width {
      if phrase.writes_at(field, width) {
        not alike.has(field, width)
          and (field is :month | :weekday or (old phrase).writes_at(field, width))
      }
    }
  }

  for edit piece in phrase.pieces {
    if edit piece is :slot(slot) {
      slot.width = clear_width(slot.symbol.field, slot.width, alike)
    }
  }
}

spec fn clear_piece<L: LookAlikes>(piece: Piece, alike: L) -> Piece {
  :slot(slot) = piece else return piece
  :slot(Slot { ..slot, width: clear_width(slot.symbol.field, slot.width, alike) })
}

// It's inline because it runs for every slot, and most of those aren't names.
inline fn clear_width<L: LookAlikes>(field: Field, width: Width, alike: L) -> Width {
  // A name is only widened if it would look like another, and only as far as it takes.
  claim not alike.has(field, result)
  claim result == width or (alike.has(field, width) and Int(result) > Int(width))
  claim if result == :long and width != :long { alike.has(field, :short) }

  if not alike.has(field, width) { return width }
  if alike.has(field, :short) { :long } else { :short }
}

// Long names always differ, and a day that's shown already tells two weekdays apart.
fn can_mislead(field: Field, width: Width, shown: Skeleton) -> Bool {
  width is :narrow | :short and (field == :month or (field == :weekday and not shown.has(:day)))
}

// Where a date's month or weekday is in a list of names.
fn position(field: Field, date: Date) -> Int {
  if field == :month { date.month - 1 } else { date.weekday() - 1 }
}

spec fn is_position(field: Field, at: Int) -> Bool {
  0 <= at < if field == :month { 12 } else { 7 }
}

fn has_look_alikes(
  words: Words,
  dates: [Date],
  field: Field,
  width: Width,
  shown: Skeleton,
) -> Bool {
  claim result == confuses(words, dates, field, width, shown)

  proof dates_look_alike(words, field, width, shown)
  if not can_mislead(field, width, shown) { return false }
  any_look_alike(words, field, width, dates.map(date => position(field, date)))
}

// Compares every two months or weekdays that occur, however often each does.
fn any_look_alike(words: Words, field: Field, width: Width, positions: [Int]) -> Bool {
  proved require every at in positions { is_position(field, at) }
  claim result == any a in positions {
    any b in positions { are_confused(words, field, width, a, b) }
  }

  var distinct = List<Int>()
  for count, at in positions {
    invariant every kept in distinct { positions.has(kept) }
    invariant every done in positions[..count] { distinct.has(done) }

    distinct.push_unique(at)
  }

  for a in distinct {
    for b in distinct {
      if look_alike(words, field, width, a, b) { return true }
    }
  }

  prove every a in distinct {
    every b in distinct { not are_confused(words, field, width, a, b) }
  }

  false
}

// This is `look_alike` for any two numbers, so that a proof needn't track their bounds.
spec fn are_confused(words: Words, field: Field, width: Width, a: Int, b: Int) -> Bool {
  is_position(field, a) and is_position(field, b) and look_alike(words, field, width, a, b)
}

proof fn dates_look_alike(words: Words, field: Field, width: Width, shown: Skeleton) {
  claim every a: Date {
    every b: Date {
      is_ambiguous(words, field, width, shown, Ends { start: midnight(a), end: midnight(b) })
        == (can_mislead(field, width, shown)
          and are_confused(words, field, width, position(field, a), position(field, b)))
    }
  }
}

fn look_alike(words: Words, field: Field, width: Width, a: Int, b: Int) -> Bool {
  proved require is_position(field, a) and is_position(field, b)

  if a == b { return false }
  names = if field == :month { words.months } else { words.weekdays }
  standalone = if field == :month { words.standalone_months } else { words.standalone_weekdays }
  can_be_taken_for(names, standalone, a, b, width)
    or can_be_taken_for(names, standalone, b, a, width)
}

// Whether a's name at this width, in either form, is one of b's, in either form and at any width.
fn can_be_taken_for(names: Names, standalone: Names, a: Int, b: Int, width: Width) -> Bool {
  proved require names.covers(a)
    and names.covers(b)
    and standalone.covers(a)
    and standalone.covers(b)

  (usual, alone) = (names.at(a, width), standalone.at(a, width))
  has_at(names, b, usual)
    or has_at(names, b, alone)
    or has_at(standalone, b, usual)
    or has_at(standalone, b, alone)
}

fn has_at(names: Names, at: Int, name: Str) -> Bool {
  proved require names.covers(at)

  name == names.at(at, :narrow) or name == names.at(at, :short) or name == names.at(at, :long)
}
