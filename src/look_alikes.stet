// Widens the names that would make two ends of a list look alike, wherever in it they are.

import time { Date }
import ./fields { Field, Skeleton, Width }
import ./phrase { Phrase, Side }
import ./words { Words }

// Which names can't be told apart. It's worked out once, since a list may be long.
pub type LookAlikes {
  narrow_months: Bool,
  short_months: Bool,
  narrow_weekdays: Bool,
  short_weekdays: Bool,
}

pub fn LookAlikes.among(dates: [Date], words: Words, shown: Skeleton) -> LookAlikes {
  claim every field: Field {
    every width: Width {
      result.has(field, width) == words.confuses(dates, field, width, shown)
    }
  }

  LookAlikes {
    narrow_months: words.has_look_alikes(dates, :month, :narrow, shown),
    short_months: words.has_look_alikes(dates, :month, :short, shown),
    narrow_weekdays: words.has_look_alikes(dates, :weekday, :narrow, shown),
    short_weekdays: words.has_look_alikes(dates, :weekday, :short, shown),
  }
}

pub fn LookAlikes.has(self, field: Field, width: Width) -> Bool {
  match (field, width) {
    (:month, :narrow) => @narrow_months
    (:month, :short) => @short_months
    (:weekday, :narrow) => @narrow_weekdays
    (:weekday, :short) => @short_weekdays
    else => false
  }
}

pub fn LookAlikes.tell_apart(self, shown: Skeleton) -> Skeleton {
  claim every field: Field {
    result.width(field) == shown.width(field).map(width => @clear_width(field, width))
  }

  var widened = shown
  for field in [Field.month, :weekday] {
    width = shown.width(field) else continue
    widened.set(field, @clear_width(field, width))
  }

  widened
}

// A pattern or a frame may keep a narrower name than was asked for.
pub fn LookAlikes.tell_apart_in(self, edit phrase: Phrase) {
  claim phrase.pieces.size == (old phrase).pieces.size
  claim every field: Field {
    every side: Side {
      phrase.writes(field, side) == (old phrase).writes(field, side)
    }
  }

  claim every field: Field {
    every width: Width {
      if phrase.writes_at(field, width) {
        not @has(field, width)
          and (field is :month | :weekday or (old phrase).writes_at(field, width))
      }
    }
  }

  for edit piece in phrase.pieces {
    if edit piece is :slot(slot) { slot.width = @clear_width(slot.symbol.field, slot.width) }
  }
}

fn LookAlikes.clear_width(self, field: Field, width: Width) -> Width {
  // A name is only widened as far as it takes.
  claim not @has(field, result)
  claim result == width or (@has(field, width) and Int(result) > Int(width))
  claim if result == :long and width != :long { @has(field, :short) }

  if not @has(field, width) { return width }
  if @has(field, :short) { :long } else { :short }
}
