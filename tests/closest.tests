// Compares the choice of pattern with a plain version of the rule in NOTES.md. Each generated
// pattern begins with its position, so the text says which one was chosen.

import daterange { Field, Fields, NameWidth, NumberWidth, Width }
import ./helpers { day, with_patterns }

data Widths {
  year: NumberWidth? = none,
  month: Width? = none,
  day: NumberWidth? = none,
  weekday: NameWidth? = none,
}

const date_fields: List<Field> = [:year, :month, :day, :weekday]

// With these, the package needs none of its own patterns for lone fields, which have no position.
const lone: List<Widths> = [
  Widths { year: :numeric },
  Widths { month: :numeric },
  Widths { month: :short },
  Widths { day: :numeric },
  Widths { weekday: :short },
]

table Spelling | letters: Size | is_name: Bool {
  numeric      | 1             | false
  two_digit    | 2             | false
  narrow       | 5             | true
  short        | 3             | true
  long         | 4             | true
}

fn Widths.of(self, field: Field) -> Spelling? {
  width: Width? = match field {
    :year => @year
    :month => @month
    :day => @day
    else => @weekday
  }

  Spelling.from_name((try width).name)
}

fn Widths.fields(self) -> List<Field> { date_fields.filter(field => @of(field) is not none) }

fn Widths.symbols(self, between: Str = "") -> Text {
  var text = ""
  for at, letter in ["y", "M", "d", "E"] {
    text.add(letter.repeat(@of(date_fields[at])?.letters else 0) + between)
  }

  text
}

// The lower the better. It's none if the pattern can't be used.
fn rank(offered: Widths, wanted: Widths, appendable: [Field]) -> (Int, Bool, Bool, Int)? {
  missing = wanted.fields().filter(field => not offered.fields().has(field))
  if not offered.fields().all(field => wanted.fields().has(field)) { return none }
  if not missing.all(field => appendable.has(field)) { return none }

  var changes_kind = false, gap = 0
  for field in offered.fields() {
    (has, wants) = (try offered.of(field), try wanted.of(field))
    if has.is_name != wants.is_name {
      changes_kind = true
    } else {
      gap += (Int(has) - Int(wants)).abs()
    }
  }

  (missing.count(field => field != :weekday), changes_kind, missing.has(:weekday), gap)
}

fn expect_closest(offers: [Widths], appendable: [Field], wanted: Widths) {
  patterns =
    List.filled_by(offers.size, at => (offers[at].symbols(), "#{at} {offers[at].symbols("/")}"))
  locale = with_patterns(patterns, appendable.map(field => (field, Text(`{0} {1}`))))
  fields = Fields {
    year: wanted.year,
    month: wanted.month,
    day: wanted.day,
    weekday: wanted.weekday,
  }

  var ranked = List<((Int, Bool, Bool, Int), Int)>()
  for at, offer in offers {
    if rank(offer, wanted, appendable) is some(key) { ranked.push((key, at)) }
  }

  if ranked.min() is some((_, best)) {
    expect locale.date(day("2026-03-04"), fields).words().first() == "#{best}"
  } else {
    expect locale.date(day("2026-03-04"), fields) fails :no_pattern(field)
      and wanted.fields().has(field)
      and not appendable.has(field)
  }
}

test "the closest pattern is the one that a plain ranking puts first" (
  supplied: List<Widths>,
  can_append: [Bool; 4],
) {
  offers = supplied.filter(offer => not offer.fields().is_empty()) + lone
  appendable = date_fields.filter(field => can_append[Int(field)])
  for month in [none, Width.numeric, :narrow, :long] {
    for others in 0..8 {
      wanted = Widths {
        year: if others % 2 == 1 { :numeric } else { none },
        month,
        day: if others / 2 % 2 == 1 { :two_digit } else { none },
        weekday: if others / 4 == 1 { :long } else { none },
      }

      if not wanted.fields().is_empty() { expect_closest(offers, appendable, wanted) }
    }
  }
}
