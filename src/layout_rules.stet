// What a layout tells a reader. These terms use none of the code that makes one.

part of layout

pub spec fn Layout.runs(self) -> [DateRange] { @years.flat_map(year => runs_in(year.months)) }

spec fn runs_in(months: [MonthGroup]) -> [DateRange] { months.flat_map(month => month.runs()) }

spec fn MonthGroup.runs(self) -> [DateRange] { @entries.map(entry => entry.run) }

// Whether each run has just these fields, each stated in one place, and truly.
pub spec fn Layout.is_faithful(self, fields: Skeleton) -> Bool {
  every year in @years { year.is_faithful(fields) }
}

spec fn YearGroup.is_faithful(self, fields: Skeleton) -> Bool {
  every month in @months { month.is_faithful(fields, @framing) }
}

spec fn MonthGroup.is_faithful(self, fields: Skeleton, outer: Framing?) -> Bool {
  every entry in @entries { entry.is_faithful(fields, outer, @framing) }
}

spec fn Entry.is_faithful(self, fields: Skeleton, outer: Framing?, inner: Framing?) -> Bool {
  is_true_of(outer, @run) and is_true_of(inner, @run) and every field: Field {
    spec is_own = @phrase.writes(field, :start)
    one_if(is_framed(outer, field)) + one_if(is_framed(inner, field)) + one_if(is_own)
        == one_if(fields.has(field))
      and (@phrase.writes(field, :end) == is_own
        or (is_own and agree_down_to(midnight(@run.start), midnight(@run.end), field)))
  }
}

spec fn one_if(is_so: Bool) -> Int {
  if is_so { 1 } else { 0 }
}

spec fn is_framed(framing: Framing?, field: Field) -> Bool {
  framing is some(frame)
    and (frame.phrase.writes(field, :start) or frame.phrase.writes(field, :end))
}

// A frame only states a year or a month that agrees throughout the run, as every larger field does.
spec fn is_true_of(framing: Framing?, run: DateRange) -> Bool {
  frame = framing else return true
  every field: Field {
    if is_framed(framing, field) {
      field is :year | :month
        and agree_down_to(midnight(frame.date), midnight(run.start), field)
        and agree_down_to(midnight(frame.date), midnight(run.end), field)
    }
  }
}

// Whether no run inside a frame writes its month as the other kind than was wanted.
pub spec fn Layout.frames_keep_kind(self) -> Bool {
  every year in @years { year.frames_keep_kind() }
}

spec fn YearGroup.frames_keep_kind(self) -> Bool {
  every month in @months {
    if @framing is not none or month.framing is not none { month.keeps_kind() }
  }
}

spec fn MonthGroup.keeps_kind(self) -> Bool {
  every entry in @entries {
    not (entry.phrase.writes(:month, :start) and entry.phrase.has_other_month_kind)
  }
}

// A layout or a piece of one. It writes a field at a width if any frame or run in it does.
pub trait Written {
  spec writes_at(self, field: Field, width: Width) -> Bool
}

pub Layout is Written {
  spec fn writes_at(self, field: Field, width: Width) -> Bool {
    any year in @years { year.writes_at(field, width) }
  }
}

YearGroup is Written {
  spec fn writes_at(self, field: Field, width: Width) -> Bool {
    (@framing is some(frame) and frame.writes_at(field, width))
      or any month in @months { month.writes_at(field, width) }
  }
}

MonthGroup is Written {
  spec fn writes_at(self, field: Field, width: Width) -> Bool {
    (@framing is some(frame) and frame.writes_at(field, width))
      or any entry in @entries { entry.writes_at(field, width) }
  }
}

Framing is Written {
  spec fn writes_at(self, field: Field, width: Width) -> Bool { @phrase.writes_at(field, width) }
}

Entry is Written {
  spec fn writes_at(self, field: Field, width: Width) -> Bool { @phrase.writes_at(field, width) }
}

// No name in it may look like another, and its year is as wide as was chosen.
spec fn Planner.allows<T: Written>(self, fields: Skeleton, written: T) -> Bool {
  every field: Field {
    every width: Width {
      if written.writes_at(field, width) {
        not @look_alikes.has(field, width) and if field == :year { fields.width(field) == width }
      }
    }
  }
}

// What a layout should read as: its phrases, filled from their own dates, and joined as lists.
pub spec fn Layout.text(self, words: Words, joiner: Joiner) -> [u8] {
  joiner.joined(@years.flat_map(year => year.texts(words, joiner)))
}

spec fn YearGroup.texts(self, words: Words, joiner: Joiner) -> [[u8]] {
  framed_texts(@months.flat_map(month => month.texts(words, joiner)), @framing, words, joiner)
}

spec fn MonthGroup.texts(self, words: Words, joiner: Joiner) -> [[u8]] {
  framed_texts(@entries.map(entry => entry.text(words)), @framing, words, joiner)
}

spec fn Entry.text(self, words: Words) -> [u8] {
  phrase_text(words, @phrase, midnight(@run.start), midnight(@run.end))
}

spec fn framed_texts(items: [[u8]], framing: Framing?, words: Words, joiner: Joiner) -> [[u8]] {
  Framing { phrase, date, gap } = framing else return items
  when = midnight(date)
  before = phrase.pieces[..gap].flat_map(piece => piece_text(words, piece, when, when))
  after = phrase.pieces[gap..].flat_map(piece => piece_text(words, piece, when, when))
  [before + joiner.joined(items) + after]
}

proof fn entries_are_listed(months: [MonthGroup]) {
  claim every month in months {
    every entry in month.entries { runs_in(months).has(entry.run) }
  }
}
