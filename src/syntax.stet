// Reads patterns such as "MMM d, y" and skeletons such as "yMMMd", in the notation of UTS #35.

import ./fields { Field, Skeleton, Width }
import ./phrase { Phrase, Side, Slot, Symbol, Template }

// What's wrong with a pattern or with its skeleton.
pub type Problem =
  | unclosed_quote
  | unsupported(symbol: Text)
  | bad_skeleton
  | repeated(Field)
  | missing(Field)
  | extra(Field)
  | not_repeated(Field)
  | wrong_hour_cycle
  | bad_placeholders
  | bad_frame_placeholder
  | bad_frame_unit
  | cannot_share(Field)
  | nothing_shared
  | nothing_left
  | list_out_of_order
  | numbers_run_together(earlier: Field, later: Field)

Problem is Shown {
  fn text(self) -> Text {
    match self {
      :unclosed_quote => "a quote isn't closed"
      :unsupported(symbol) => "{symbol} isn't supported (put literal letters in single quotes)"
      :bad_skeleton => "a skeleton must name at least one field, each once, and nothing else"
      :repeated(field) => "it has the {field.name} too many times"
      :missing(field) => "it lacks the {field.name} that its skeleton names"
      :extra(field) => "it has the {field.name}, which its skeleton doesn't name"
      :not_repeated(field) => "it has the {field.name} only once, though the ends may differ in it"
      :wrong_hour_cycle => "its hour isn't on the same clock as its skeleton's"
      :bad_placeholders =>
        "it must have \{0} and \{1} once each, outside quotes, and no other braces"
      :bad_frame_placeholder => "it must have \{0} once, outside quotes, and no other braces"
      :bad_frame_unit => "a frame must be by day or by month"
      :cannot_share(field) => "it has the {field.name}, in which its dates may differ"
      :nothing_shared => "its skeleton has no field for it to share"
      :nothing_left => "its skeleton leaves no field for \{0}"
      :list_out_of_order => "it has \{1} before \{0}, which would write a list out of order"
      :numbers_run_together(earlier, later) =>
        "it has the {later.name} directly after the {earlier.name}, so they'd read as one number"
    }
  }
}

// Reads a pattern. Where a field comes twice, the second is for the end of a range.
pub fn read_pattern(pattern: Str) -> Phrase {
  claim if succeeds {
    every field: Field {
      if result.writes(field, :end) { result.writes(field, :start) }
    }
  }

  var phrase = Phrase { pieces: [] }
  for segment in split_quotes(pattern) {
    if segment.is_quoted {
      add_literal(edit phrase, segment.text)
      continue
    }

    for group in segment.text.char_list().chunks_by(char => char) {
      text = "{group[0]}".repeat(group.size)
      if group[0] is not 'a'..='z' | 'A'..='Z' {
        add_literal(edit phrase, text)
        continue
      }

      slot = slot_for(group[0], group.size) else fail Problem.unsupported(text)
      field = slot.symbol.field
      if phrase.writes(field, :end) { fail Problem.repeated(field) }
      side: Side = if phrase.writes(field, :start) { :end } else { :start }
      phrase.pieces.push(:slot(Slot { ..slot, side }))
    }
  }

  phrase
}

pub fn read_skeleton(text: Str) -> Skeleton {
  claim if succeeds { result.is_writable() }

  var skeleton = Skeleton.empty(), is_12_hour = false
  for piece in read_pattern(text).pieces {
    :slot(slot) = piece else fail Problem.bad_skeleton
    if slot.side == :end { fail Problem.bad_skeleton }
    skeleton.set(slot.symbol.field, slot.width)
    if slot.symbol.needs_am_pm() { is_12_hour = true }
  }

  // The hour's letter says whether there's an AM or PM, so the "a" of "ha" is optional.
  if skeleton.is_empty() or (skeleton.has(:am_pm) and not is_12_hour) { fail Problem.bad_skeleton }
  if is_12_hour { skeleton.set(:am_pm, :short) }
  skeleton
}

// Reads a template such as "{1} 'at' {0}". Its letters are literal even if they aren't quoted.
pub fn read_template(template: Str) -> Template {
  segments = split_quotes(template)

  // The quotes around {0} in "dall'{0} all'{1}" were meant as apostrophes, and would be lost.
  if segments.any(segment => segment.is_quoted and segment.text.contains(`{`)) {
    fail Problem.bad_placeholders
  }

  text = segments.map(segment => segment.text).join("")
  is_swapped = text.cut_text(`{0}`).0.contains(`{1}`)
  (first, second) = if is_swapped { (`{1}`, `{0}`) } else { (`{0}`, `{1}`) }
  [before, rest] = text.split_text(first) else fail Problem.bad_placeholders
  [between, after] = rest.split_text(second) else fail Problem.bad_placeholders
  if text.count(`{`) != 2 or text.count(`}`) != 2 { fail Problem.bad_placeholders }
  Template { before, between, after, is_swapped }
}

// Reads a frame's pattern, such as "MMM {0}, y". Also returns how many pieces come before the {0}.
pub fn read_frame(pattern: Str) -> (Phrase, Size) {
  claim if succeeds { result.1 <= result.0.pieces.size }
  claim if succeeds {
    every field: Field { not result.0.writes(field, :end) }
  }

  is_quoted = split_quotes(pattern).any(segment => segment.is_quoted and segment.text.contains(`{`))
  if is_quoted or pattern.count(`{`) != 1 or pattern.count(`}`) != 1 {
    fail Problem.bad_frame_placeholder
  }

  [left, right] = pattern.split_text(`{0}`) else fail Problem.bad_frame_placeholder
  (before, after) = (read_pattern(left), read_pattern(right))
  phrase = Phrase { pieces: before.pieces + after.pieces }
  for field in Field.all {
    if phrase.writes(field, :end)
        or (before.writes(field, :start) and after.writes(field, :start)) {
      fail Problem.repeated(field)
    }
  }

  (phrase, before.pieces.size)
}

fn slot_for(letter: Char, count: Int) -> Slot? {
  symbol = try Symbol.all.first_where(symbol => symbol.letter == letter)
  if count > symbol.max_count { return none }
  Slot { symbol, width: try width_for(symbol, count) }
}

table width_for(symbol: Symbol, count: Int) -> Width? {
  :year               | 2     => :two_digit
  :year               | _     => :numeric
  :standalone_weekday | 1..=2 => none  // This is the weekday's number, which depends on the region.
  :weekday or :am_pm  | 1..=2 => :short
  _                   | 1     => :numeric
  _                   | 2     => :two_digit
  _                   | 3     => :short
  _                   | 4     => :long
  _                   | _     => :narrow
}

fn add_literal(edit phrase: Phrase, text: Str) {
  if edit phrase.pieces.last() is some(:literal(last)) {
    last.add(text)
  } else if not text.is_empty() {
    phrase.pieces.push(:literal(text))
  }
}

// Some of a pattern's text, which is either all inside quotes or all outside them.
data Segment { text: Text, is_quoted: Bool }

// Two quotes in a row stand for an apostrophe, both inside and outside quoted text.
fn split_quotes(pattern: Str) -> List<Segment> {
  var segments = List<Segment>(), is_quoted = false
  for at, part in pattern.split_text("''") {
    if at > 0 { segments.push(Segment { text: "'", is_quoted: true }) }
    for quotes_before, text in part.split_text("'") {
      if quotes_before > 0 { is_quoted = not is_quoted }
      segments.push(Segment { text, is_quoted })
    }
  }

  if is_quoted { fail Problem.unclosed_quote }
  segments
}
