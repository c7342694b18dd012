// A locale's patterns, each checked against the skeleton that it's listed under.

import unicode
import ./fields { Field, Skeleton, Unit, Width }
import ./phrase { Phrase, Piece, Side, Slot, Symbol }
import ./syntax { Problem }

pub type Pattern { pub readonly skeleton: Skeleton, phrase: Phrase }
  claim @phrase.is_single(@skeleton) and @skeleton.is_writable()
  claim @phrase.has_bare_hour == is_hour_bare(@skeleton, @phrase.pieces)

pub fn Pattern.read(skeleton_text: Str, text: Str) -> Pattern {
  skeleton = syntax.read_skeleton(skeleton_text)
  phrase = syntax.read_pattern(text)
  check_fields(phrase, skeleton)
  for field in Field.all {
    if phrase.writes(field, :end) { fail Problem.repeated(field) }
  }

  check_numbers_apart(phrase.pieces)
  Pattern { skeleton, phrase: with_bare_hour_marked(skeleton, phrase.pieces) }
}

// A pattern that's nothing but one field.
pub fn Pattern.lone(symbol: Symbol, width: Width) -> Pattern {
  require symbol != :am_pm and not symbol.needs_am_pm()

  var skeleton = Skeleton.empty()
  skeleton.set(symbol.field, width)
  Pattern { skeleton, phrase: with_bare_hour_marked(skeleton, [:slot(Slot { symbol, width })]) }
}

pub fn Pattern.adjusted_to(self, wanted: Skeleton) -> Phrase {
  claim result.is_single(@skeleton)
  claim if @skeleton.is_subset_of(wanted) { result.heeds(wanted) }

  adjust(@phrase, @skeleton, wanted)
}

// A pattern for ends that agree in every unit that's larger than `difference`.
pub type RangePattern {
  pub readonly skeleton: Skeleton,
  pub readonly difference: Unit,
  phrase: Phrase,
}
  claim @phrase.is_range(@skeleton, @difference)
  claim @phrase.has_bare_hour == is_hour_bare(@skeleton, @phrase.pieces)

pub fn RangePattern.read(skeleton_text: Str, difference: Unit, text: Str) -> RangePattern {
  claim if succeeds { result.difference == difference }

  skeleton = syntax.read_skeleton(skeleton_text)
  phrase = syntax.read_pattern(text)
  check_fields(phrase, skeleton)

  // Published data has slips such as "d – d MMM y" for ends in different months.
  for field in Field.all {
    if skeleton.has(field)
        and not field.unit.is_larger_than(difference)
        and not phrase.writes(field, :end) {
      fail Problem.not_repeated(field)
    }
  }

  check_numbers_apart(phrase.pieces)
  RangePattern { skeleton, difference, phrase: with_bare_hour_marked(skeleton, phrase.pieces) }
}

pub spec fn RangePattern.repeats(self, field: Field) -> Bool { @phrase.writes(field, :end) }

pub fn RangePattern.adjusted_to(self, wanted: Skeleton) -> Phrase {
  claim result.is_range(@skeleton, @difference)
  claim every field: Field { result.writes(field, :end) == @repeats(field) }
  claim if @skeleton.is_subset_of(wanted) { result.heeds(wanted) }

  adjust(@phrase, @skeleton, wanted)
}

// A pattern that states the fields above `unit` once, around a list that has the others.
pub type Frame {
  pub readonly skeleton: Skeleton,
  pub readonly unit: Unit,
  phrase: Phrase,
  // How many of the phrase's pieces come before the list.
  pub readonly gap: Size,
}
  claim @phrase.is_single(@skeleton.above(@unit)) and @gap <= @phrase.pieces.size

pub fn Frame.read(skeleton_text: Str, unit: Unit, text: Str) -> Frame {
  claim if succeeds { result.unit == unit }

  if unit is not :day | :month { fail Problem.bad_frame_unit }
  skeleton = syntax.read_skeleton(skeleton_text)
  (phrase, gap) = syntax.read_frame(text)
  if skeleton.above(unit).is_empty() { fail Problem.nothing_shared }
  if skeleton.down_from(unit).is_empty() { fail Problem.nothing_left }
  for field in Field.all {
    if phrase.writes(field, :start) and not field.unit.is_larger_than(unit) {
      fail Problem.cannot_share(field)
    }
  }

  check_fields(phrase, skeleton.above(unit))
  check_numbers_apart(phrase.pieces[..gap])
  check_numbers_apart(phrase.pieces[gap..])
  Frame { skeleton, unit, phrase, gap }
}

pub fn Frame.adjusted_to(self, wanted: Skeleton) -> Phrase {
  claim result.is_single(@skeleton.above(@unit)) and @gap <= result.pieces.size
  claim if @skeleton.is_subset_of(wanted) { result.heeds(wanted) }

  adjust(@phrase, @skeleton, wanted)
}

// Patterns are chosen by their skeletons, so one that doesn't match would lose or leak a field.
fn check_fields(phrase: Phrase, skeleton: Skeleton) {
  claim if succeeds {
    every field: Field { phrase.writes(field, :start) == skeleton.has(field) }
  }

  for field in Field.all {
    if skeleton.has(field) and not phrase.writes(field, :start) { fail Problem.missing(field) }
    if phrase.writes(field, :start) and not skeleton.has(field) { fail Problem.extra(field) }
  }

  for piece in phrase.pieces {
    :slot(slot) = piece else continue
    if slot.symbol.field == :hour and slot.symbol.needs_am_pm() != skeleton.has(:am_pm) {
      fail Problem.wrong_hour_cycle
    }
  }
}

// "MMdd" can be asked for without its padding, and "112" is then January 12 or November 2. Only a
// minute or a second is sure to keep its two digits.
fn check_numbers_apart(pieces: [Piece]) {
  for at in 1..pieces.size {
    (:slot(earlier), :slot(later)) = (pieces[at - 1], pieces[at]) else continue
    stays_padded = later.symbol is :minute | :second and later.width == :two_digit
    if not earlier.width.is_name() and not later.width.is_name() and not stays_padded {
      fail Problem.numbers_run_together(earlier.symbol.field, later.symbol.field)
    }
  }
}

// This is settled for each pattern, since a template's or another pattern's letters mark no hour.
fn with_bare_hour_marked(skeleton: Skeleton, take pieces: List<Piece>) -> Phrase {
  Phrase { has_bare_hour: is_hour_bare(skeleton, pieces), pieces }
}

// "19 Uhr", "19時" and "7 PM" are hours, but "19" could be a day.
fn is_hour_bare(skeleton: Skeleton, pieces: [Piece]) -> Bool {
  skeleton.has(:hour)
    and not skeleton.has(:am_pm)
    and not pieces.any(piece => piece is :literal(text) and has_letter(text))
}

fn has_letter(text: Str) -> Bool { text.char_list().any(char => unicode.is_letter(char)) }

fn adjust(phrase: Phrase, offered: Skeleton, wanted: Skeleton) -> Phrase {
  claim result.pieces.size == phrase.pieces.size
  claim every field: Field {
    every side: Side { result.writes(field, side) == phrase.writes(field, side) }
  }

  claim if every field: Field {
    wanted.has(field) or not (phrase.writes(field, :start) or phrase.writes(field, :end))
  } {
    result.heeds(wanted)
  }

  Phrase {
    pieces: phrase.pieces.map(piece => adjust_piece(piece, offered, wanted)),
    has_bare_hour: phrase.has_bare_hour,
    has_other_month_kind: offered.width(:month) is some(listed)
      and wanted.width(:month) is some(asked)
      and listed.is_name() != asked.is_name(),
  }
}

fn adjust_piece(piece: Piece, offered: Skeleton, wanted: Skeleton) -> Piece {
  // Only a slot's width changes.
  claim if piece is :slot(slot) {
    result is :slot(adjusted) and adjusted == Slot { ..slot, width: adjusted.width }
  } else {
    result == piece
  }

  claim if piece is :slot(slot)
      and result is :slot(adjusted)
      and wanted.width(slot.symbol.field) is some(asked) {
    adjusted.width == match slot.symbol.field {
      :year => asked
      // Padding can be gained, but never lost.
      :minute | :second => if asked == :numeric { slot.width } else { asked }
      // A name stays a name and a number a number, and a locale's width for this request is kept.
      else => if asked.is_name() == slot.width.is_name()
          and offered.width(slot.symbol.field) != asked {
        asked
      } else {
        slot.width
      }
    }
  }

  :slot(slot) = piece else return piece
  field = slot.symbol.field
  wanted_width = wanted.width(field) else return piece
  is_as_offered = offered.width(field) == wanted_width
  if keeps_width(slot, wanted_width, is_as_offered) { return piece }
  :slot(Slot { ..slot, width: wanted_width })
}

fn keeps_width(slot: Slot, wanted: Width, is_as_offered: Bool) -> Bool {
  match slot.symbol.field {
    // Two digits lose the century, so only the caller may choose them.
    :year => false
    // Five past ten is 10:05, and never 10:5.
    :minute | :second => wanted == :numeric
    // If the skeleton is what was asked for, the locale knows best, as with German's "dd.MM." for
    // "Md". And the text around a number, as in Japanese's "M月", wouldn't suit a name.
    :month | :day | :weekday | :hour | :am_pm =>
      is_as_offered or slot.width.is_name() != wanted.is_name()
  }
}
