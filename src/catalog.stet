// Chooses among a locale's patterns.

import ./fields { Field, Skeleton, Width }
import ./pattern { Pattern }
import ./phrase { Phrase }

pub data Catalog { patterns: List<Pattern> }

// Returns a phrase for one date, with the wanted fields and no others.
pub fn Catalog.single(self, wanted: Skeleton) -> Phrase? {
  var closest: read Pattern? = none, least = Int.max_value()
  for pattern in @patterns {
    if not pattern.skeleton.has_same_fields(wanted) { continue }
    cost = distance(pattern.skeleton, wanted)
    if cost < least {
      closest = pattern
      least = cost
    }
  }

  (try closest).adjusted_to(wanted)
}

// How far the widths of the fields that both skeletons have are from each other.
fn distance(offered: Skeleton, wanted: Skeleton) -> Int {
  Field.all.sum(field => width_distance(offered.width(field), wanted.width(field)))
}

// A number can't be adjusted into a name, so that costs more than all other differences together.
const other_kind_cost = 100

fn width_distance(offered: Width?, wanted: Width?) -> Int {
  a = offered else return 0
  b = wanted else return 0
  if a.is_name() != b.is_name() { other_kind_cost } else { (Int(a) - Int(b)).abs() }
}
