// What a catalog has to be able to write, and to share. These terms use none of the code that
// chooses patterns.

part of catalog

// Whether it has a pattern for all of these fields, or for the date and the time apart.
pub spec fn Catalog.can_write(self, wanted: Skeleton) -> Bool {
  claim if result { not wanted.is_empty() }

  @can_complete(wanted) or (@can_complete(wanted.date_part()) and @can_complete(wanted.time_part()))
}

// Whether some pattern has all of these fields, once those that can be appended are.
pub spec fn Catalog.can_complete(self, wanted: Skeleton) -> Bool {
  claim if result { not wanted.is_empty() }

  any pattern in @patterns { @completes(pattern.skeleton, wanted) }
}

spec fn Catalog.completes(self, offered: Skeleton, wanted: Skeleton) -> Bool {
  is_usable(offered, wanted) and every field: Field {
    if field != :am_pm and wanted.has(field) and not offered.has(field) { @can_add(field, wanted) }
  }
}

// Whether it can write these fields from a pattern that has none of those that the phrase appends.
pub spec fn Catalog.accounts_for(self, phrase: Phrase, wanted: Skeleton) -> Bool {
  @has_base_for(phrase, wanted)
    or (@has_base_for(phrase, wanted.date_part()) and @can_complete(wanted.time_part()))
}

spec fn Catalog.has_base_for(self, phrase: Phrase, wanted: Skeleton) -> Bool {
  any pattern in @patterns {
    @completes(pattern.skeleton, wanted)
      and every field: Field { not (phrase.appends(field) and pattern.skeleton.has(field)) }
  }
}

// It has no field that wasn't asked for, and isn't on the other clock.
spec fn is_usable(offered: Skeleton, wanted: Skeleton) -> Bool {
  offered.is_subset_of(wanted)
    and if offered.has(:hour) and wanted.has(:am_pm) { offered.has(:am_pm) }
}

spec fn Catalog.can_add(self, field: Field, wanted: Skeleton) -> Bool {
  (any append in @appends { append.0 == field })
    and if field == :hour and wanted.has(:am_pm) { @has_lone_12_hour() }
}

spec fn Catalog.has_lone_12_hour(self) -> Bool {
  any pattern in @patterns {
    every field: Field { pattern.skeleton.has(field) == (field is :hour | :am_pm) }
  }
}

spec fn has_lone(patterns: [Pattern], field: Field) -> Bool {
  any pattern in patterns {
    every other: Field { pattern.skeleton.has(other) == (other == field) }
  }
}

// Whether this field has to be stated only once, where the ends first differ in `difference`.
pub spec fn Catalog.must_share(self, wanted: Skeleton, difference: Unit, field: Field) -> Bool {
  if @ranges_share(wanted, difference, field) { return true }

  // One date goes with two times, unless the locale has a pattern of its own for just that.
  times = wanted.time_part()
  difference is :half_day | :hour | :minute | :second
    and (every range in @ranges {
      if applies(range, wanted, difference) { range.difference is :year | :month | :day }
    })
    and @can_complete(wanted.date_part())
    and (@has_range(times, difference) or @can_write(times))
    and (field is :year | :month | :day | :weekday or @ranges_share(times, difference, field))
}

// Whether `rest` is what's wanted, apart from a year or a month that can be shared and appended.
spec fn Catalog.can_restore(self, rest: Skeleton, wanted: Skeleton, difference: Unit) -> Bool {
  every field: Field {
    rest.width(field) == wanted.width(field)
      or (field is :year | :month
        and not rest.has(field)
        and Int(field.unit) < Int(difference)
        and if wanted.is_writable() { @can_add(field, wanted) })
  }
}

// Whether it's a range of what's wanted, apart from a year or a month that can be shared and
// appended, and it appends no such field itself.
spec fn Catalog.is_rest(self, range: Phrase, wanted: Skeleton, difference: Unit) -> Bool {
  every field: Field {
    spec can_share = Int(field.unit) < Int(difference)
    spec can_go = field is :year | :month and can_share
    if range.writes(field, :start) {
      wanted.has(field)
        and (range.writes(field, :end) or can_share)
        and not (can_go and range.appends(field))
    } else if wanted.has(field) {
      can_go
        and not range.writes(field, :end)
        and if wanted.is_writable() { @can_add(field, wanted) }
    } else {
      not range.writes(field, :end)
    }
  }
}

pub spec fn Catalog.has_range(self, wanted: Skeleton, difference: Unit) -> Bool {
  any range in @ranges { applies(range, wanted, difference) }
}

// Whether some range pattern is meant for ends that agree in this field, and none that is chooses
// to repeat it anyway, as "MMM d – MMM d" may for two days of one month.
spec fn Catalog.ranges_share(self, wanted: Skeleton, difference: Unit, field: Field) -> Bool {
  meant = @ranges.filter(
    range => applies(range, wanted, difference) and Int(field.unit) < Int(range.difference)
  )
  meant.size > 0 and every range in meant { not range.repeats(field) }
}

// It has just the wanted fields, each a name or a number as wanted, and it's meant for this
// difference or a larger one.
spec fn applies(range: RangePattern, wanted: Skeleton, difference: Unit) -> Bool {
  Int(range.difference) <= Int(difference) and every field: Field {
    range.skeleton.has(field) == wanted.has(field)
      and (range.skeleton.width(field) is some(:numeric | :two_digit))
        == (wanted.width(field) is some(:numeric | :two_digit))
  }
}

pub spec fn Catalog.has_frame(self, wanted: Skeleton, unit: Unit) -> Bool {
  any frame in @frames { can_frame(frame, wanted, unit) }
}

// It's by this unit, and has just the wanted fields, each a name or a number as wanted.
spec fn can_frame(frame: Frame, wanted: Skeleton, unit: Unit) -> Bool {
  frame.unit == unit and every field: Field {
    frame.skeleton.has(field) == wanted.has(field)
      and (frame.skeleton.width(field) is some(:numeric | :two_digit))
        == (wanted.width(field) is some(:numeric | :two_digit))
  }
}

// How many steps of width there are between two skeletons.
spec fn width_gap(offered: Skeleton, wanted: Skeleton) -> Int {
  Field.all.sum(field => {
    if offered.width(field) is some(a) and wanted.width(field) is some(b) {
      max(Int(a) - Int(b), Int(b) - Int(a))
    } else {
      0
    }
  })
}

// A pattern with just the wanted fields is enough, whatever its widths.
pub proof fn own_pattern_is_enough(catalog: Catalog, pattern: Pattern, wanted: Skeleton) {
  require catalog.patterns.has(pattern)
  require every field: Field { pattern.skeleton.has(field) == wanted.has(field) }

  claim catalog.can_write(wanted)
}

// So is an append for each field, along with a pattern for the hour if it's on the 12-hour clock.
pub proof fn appends_are_enough(catalog: Catalog, wanted: Skeleton) {
  require wanted.is_writable()
  require every field: Field {
    field == :am_pm or any append in catalog.appends { append.0 == field }
  }

  require catalog.has_lone_12_hour() or not wanted.has(:am_pm)

  claim catalog.can_write(wanted)
}

// Widths don't decide whether fields can be written.
pub proof fn widths_are_no_obstacle(catalog: Catalog, wanted: Skeleton, widened: Skeleton) {
  require every field: Field { widened.has(field) == wanted.has(field) }

  claim if catalog.can_write(wanted) { catalog.can_write(widened) }
}

// A date's pattern still does for it once an appended year or month is taken away.
proof fn rest_can_be_written(catalog: Catalog, date: Phrase, wanted: Skeleton, rest: Skeleton) {
  require wanted.is_writable() and catalog.accounts_for(date, wanted)
  require every field: Field {
    rest.has(field) == wanted.has(field)
      or (field is :year | :month and date.appends(field) and not rest.has(field))
  }

  claim catalog.can_write(rest) and rest.is_writable()
  claim every field: Field {
    if wanted.has(field) and not rest.has(field) { catalog.can_add(field, wanted) }
  }
}
