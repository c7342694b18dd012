// Widens the names that would make two ends of a list look alike, wherever in it they are.

import time { Date }
import ./fields { Field, Skeleton, Width }
import ./phrase { Phrase }
import ./words { Words }

// Which names can't be told apart. It's worked out once, since a list may be long.
pub type LookAlikes {
  narrow_months: Bool,
  short_months: Bool,
  narrow_weekdays: Bool,
  short_weekdays: Bool,
}

pub fn LookAlikes.among(dates: [Date], words: Words, shown: Skeleton) -> LookAlikes {
  // Where the day of the month is shown, it already tells weekdays apart.
  lacks_day = not shown.has(:day)
  LookAlikes {
    narrow_months: words.confuses_months(dates, :narrow),
    short_months: words.confuses_months(dates, :short),
    narrow_weekdays: lacks_day and words.confuses_weekdays(dates, :narrow),
    short_weekdays: lacks_day and words.confuses_weekdays(dates, :short),
  }
}

pub fn LookAlikes.has(self, field: Field, width: Width) -> Bool {
  match (field, width) {
    (:month, :narrow) => @narrow_months
    (:month, :short) => @short_months
    (:weekday, :narrow) => @narrow_weekdays
    (:weekday, :short) => @short_weekdays
    else => false
  }
}

pub fn LookAlikes.tell_apart(self, shown: Skeleton) -> Skeleton {
  var widened = shown
  for field in [Field.month, :weekday] {
    width = shown.width(field) else continue
    widened.set(field, @clear_width(field, width))
  }

  widened
}

// A pattern or a frame may keep a narrower name than was asked for.
pub fn LookAlikes.tell_apart_in(self, edit phrase: Phrase) {
  for edit piece in phrase.pieces {
    if edit piece is :slot(slot) { slot.width = @clear_width(slot.symbol.field, slot.width) }
  }
}

fn LookAlikes.clear_width(self, field: Field, width: Width) -> Width {
  if not @has(field, width) { return width }
  if @has(field, :short) { :long } else { :short }
}
