import ./phrase { Piece }

fn slot(symbol: Symbol, width: Width, side: Side = :start) -> Piece {
  :slot(Slot { symbol, width, side })
}

test "a run of one letter is a slot, and its length is the width" {
  expect read_pattern("EEEE, MMM dd").pieces == [
    slot(:weekday, :long),
    :literal(", "),
    slot(:month, :short),
    :literal(" "),
    slot(:day, :two_digit),
  ]

  expect read_pattern("yy年LLLLL").pieces
    == [slot(:year, :two_digit), :literal("年"), slot(:standalone_month, :narrow)]

  expect read_pattern(each("y", "yyyy")).pieces == [slot(:year, :numeric)]
}

test "quoted letters are literal, and two quotes are an apostrophe" {
  expect read_pattern("d 'de' M").pieces
    == [slot(:day, :numeric), :literal(" de "), slot(:month, :numeric)]

  expect read_pattern("''yy").pieces == [:literal("'"), slot(:year, :two_digit)]
  expect read_pattern("'o''clock'").pieces == [:literal("o'clock")]
  expect read_pattern("'d'''").pieces == [:literal("d'")]
  expect read_pattern("''''").pieces == [:literal("''")]
  expect read_pattern("d 'de M") fails :unclosed_quote
}

test "a field's second slot is for the end, and it can't have a third" {
  expect read_pattern("L–M").pieces
    == [slot(:standalone_month, :numeric), :literal("–"), slot(:month, :numeric, :end)]

  expect read_pattern("d d d") fails :repeated(:day)
}

test "a symbol that isn't supported is refused, and not written as it is" {
  symbol = each("G", "Y", "QQQ", "B", "z", "ddd", "MMMMMM", "EEEEEE", "c")
  expect read_pattern("y {symbol}") fails :unsupported(named) and named == symbol
}

test "a skeleton names its fields in any order" {
  skeleton = read_skeleton(each("yMMMd", "dLLLy"))
  expect Field.all.filter(field => skeleton.has(field)) == [:year, :month, :day]
  expect skeleton.width(:month) == :short
  expect read_skeleton(each("hm", "hma", "Km")).has(:am_pm)
  expect not read_skeleton(each("Hm", "km")).has(:am_pm)
  expect read_skeleton(each("", "y M", "yMy", "Ha", "a")) fails :bad_skeleton
}

test "a template has each placeholder once, in either order" {
  expect read_template(`[{0} a el {1}]`)
    == Template { before: "[", between: " a el ", after: "]", is_swapped: false }

  expect read_template(`{1} 'at' {0}`)
    == Template { before: "", between: " at ", after: "", is_swapped: true }

  expect read_template(
    each("", `{0}`, `{1}`, `{0} {0} {1}`, `{1} {0} {1}`, `{0} ({2}: {1})`)
  ) fails :bad_placeholders
}

test "each symbol is read at each of its lengths" {
  (letter, symbol) = each(("M", Symbol.month), ("L", :standalone_month))
  widths: List<Width> = [:numeric, :two_digit, :short, :long, :narrow]
  for at, width in widths {
    expect read_pattern(letter.repeat(at + 1)).pieces == [slot(symbol, width)]
  }

  expect read_pattern(each("E", "EE", "EEE")).pieces == [slot(:weekday, :short)]
  expect read_pattern("EEEEE").pieces == [slot(:weekday, :narrow)]
  expect read_pattern("yyy").pieces == [slot(:year, :numeric)]
}

// These are the characters that mean something in a pattern or a template, and a few that don't.
type Mark = Int where 0 <= it < 8

fn spelled(marks: [Mark]) -> Text {
  marks.map(mark => Text(["d", "Q", " ", "0", "–", "月", "'", "."][mark])).join("")
}

test "any text reads back as itself once it's quoted" (marks: List<Mark>) {
  literal = "at{spelled(marks)}"
  quoted = "'{literal.replace("'", "''")}'"
  expect read_pattern("d{quoted}M").pieces
    == [slot(:day, :numeric), :literal(literal), slot(:month, :numeric)]

  expect read_template("{quoted}\{1}{quoted}\{0}{quoted}")
    == Template { before: literal, between: literal, after: literal, is_swapped: true }
}

test "a template is accepted just if each quote closes before the next placeholder" (
  marks: [List<Mark>; 3],
  is_swapped: Bool,
) {
  parts = marks.map(part => spelled(part))
  (first, second) = if is_swapped { (`{1}`, `{0}`) } else { (`{0}`, `{1}`) }
  template = "{parts[0]}{first}{parts[1]}{second}{parts[2]}"
  if parts.all(part => part.count("'") % 2 == 0) {
    expect read_template(template).is_swapped == is_swapped
  } else {
    expect read_template(template) fails problem
      and problem == if template.count("'") % 2 == 1 { :unclosed_quote } else { :bad_placeholders }
  }
}
