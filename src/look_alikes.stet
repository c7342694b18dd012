// Widens the names that would make two ends of a range or a list look alike, so that March to May
// isn't "M–M".

import time { Date }
import ./ends { Ends }
import ./fields { Field, Skeleton, Width }
import ./phrase { Phrase, Piece, Side, Slot }
import ./words { Words }

// Which fields can't be told apart at which widths.
pub trait LookAlikes { has(self, field: Field, width: Width) -> Bool }

// A range compares its two ends only when it's asked, since most ranges have nothing to compare.
pub data RangeLookAlikes { words: read Words, shown: Skeleton, ends: Ends }

pub RangeLookAlikes is LookAlikes {
  fn has(self, field: Field, width: Width) -> Bool {
    @words.ends_look_alike(field, width, @shown, @ends)
  }
}

// A list works out every answer once, since it may be long.
pub type ListLookAlikes {
  narrow_months: Bool,
  short_months: Bool,
  narrow_weekdays: Bool,
  short_weekdays: Bool,
}

pub fn ListLookAlikes.among(dates: [Date], words: Words, shown: Skeleton) -> ListLookAlikes {
  claim every field: Field {
    every width: Width {
      result.has(field, width) == words.confuses(dates, field, width, shown)
    }
  }

  ListLookAlikes {
    narrow_months: words.has_look_alikes(dates, :month, :narrow, shown),
    short_months: words.has_look_alikes(dates, :month, :short, shown),
    narrow_weekdays: words.has_look_alikes(dates, :weekday, :narrow, shown),
    short_weekdays: words.has_look_alikes(dates, :weekday, :short, shown),
  }
}

pub ListLookAlikes is LookAlikes {
  fn has(self, field: Field, width: Width) -> Bool {
    match (field, width) {
      (:month, :narrow) => @narrow_months
      (:month, :short) => @short_months
      (:weekday, :narrow) => @narrow_weekdays
      (:weekday, :short) => @short_weekdays
      else => false
    }
  }
}

// Widens the names among the fields to be written, so that a pattern is chosen for their new
// widths.
pub fn tell_apart<L: LookAlikes>(shown: Skeleton, alike: L) -> Skeleton {
  claim every field: Field {
    result.width(field) == shown.width(field).map(width => clear_width(field, width, alike))
  }

  var widened = shown
  for field in [Field.month, :weekday] {
    width = shown.width(field) else continue
    widened.set(field, clear_width(field, width, alike))
  }

  widened
}

// A pattern or a frame may keep a narrower name than was asked for, so its slots need the same
// care.
pub fn tell_apart_in<L: LookAlikes>(edit phrase: Phrase, alike: L) {
  claim phrase.pieces == (old phrase).pieces.map(piece => clear_piece(piece, alike))
  claim phrase.pieces.size == (old phrase).pieces.size
  claim every field: Field {
    every side: Side {
      phrase.writes(field, side) == (old phrase).writes(field, side)
    }
  }

  claim every field: Field {
    every width: Width {
      if phrase.writes_at(field, width) {
        not alike.has(field, width)
          and (field is :month | :weekday or (old phrase).writes_at(field, width))
      }
    }
  }

  for edit piece in phrase.pieces {
    if edit piece is :slot(slot) {
      slot.width = clear_width(slot.symbol.field, slot.width, alike)
    }
  }
}

spec fn clear_piece<L: LookAlikes>(piece: Piece, alike: L) -> Piece {
  :slot(slot) = piece else return piece
  :slot(Slot { ..slot, width: clear_width(slot.symbol.field, slot.width, alike) })
}

fn clear_width<L: LookAlikes>(field: Field, width: Width, alike: L) -> Width {
  // A name is only widened if it would look like another, and only as far as it takes.
  claim not alike.has(field, result)
  claim result == width or (alike.has(field, width) and Int(result) > Int(width))
  claim if result == :long and width != :long { alike.has(field, :short) }

  if not alike.has(field, width) { return width }
  if alike.has(field, :short) { :long } else { :short }
}
