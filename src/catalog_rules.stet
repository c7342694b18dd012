// What a catalog has to be able to write. These terms use none of the code that chooses patterns.

part of catalog

// Whether it has a pattern for all of these fields, or for the date and the time apart.
pub spec fn Catalog.can_write(self, wanted: Skeleton) -> Bool {
  @can_complete(wanted) or (@can_complete(wanted.date_part()) and @can_complete(wanted.time_part()))
}

// Whether some pattern has all of these fields, once those that can be appended are.
pub spec fn Catalog.can_complete(self, wanted: Skeleton) -> Bool {
  any pattern in @patterns { @completes(pattern.skeleton, wanted) }
}

spec fn Catalog.completes(self, offered: Skeleton, wanted: Skeleton) -> Bool {
  is_usable(offered, wanted) and every field: Field {
    if field != :am_pm and wanted.has(field) and not offered.has(field) { @can_add(field, wanted) }
  }
}

// It has no field that wasn't asked for, and isn't on the other clock.
spec fn is_usable(offered: Skeleton, wanted: Skeleton) -> Bool {
  offered.is_subset_of(wanted)
    and if offered.has(:hour) and wanted.has(:am_pm) { offered.has(:am_pm) }
}

spec fn Catalog.can_add(self, field: Field, wanted: Skeleton) -> Bool {
  (any append in @appends { append.0 == field })
    and if field == :hour and wanted.has(:am_pm) { @has_lone_12_hour() }
}

spec fn Catalog.has_lone_12_hour(self) -> Bool {
  any pattern in @patterns {
    every field: Field { pattern.skeleton.has(field) == (field is :hour | :am_pm) }
  }
}

spec fn has_lone(patterns: [Pattern], field: Field) -> Bool {
  any pattern in patterns {
    every other: Field { pattern.skeleton.has(other) == (other == field) }
  }
}

// A pattern with just the wanted fields is enough, whatever its widths.
pub proof fn own_pattern_is_enough(catalog: Catalog, pattern: Pattern, wanted: Skeleton) {
  require catalog.patterns.has(pattern)
  require every field: Field { pattern.skeleton.has(field) == wanted.has(field) }

  claim catalog.can_write(wanted)
}

// So is an append for each field, along with a pattern for the hour if it's on the 12-hour clock.
pub proof fn appends_are_enough(catalog: Catalog, wanted: Skeleton) {
  require wanted.is_writable()
  require every field: Field {
    field == :am_pm or any append in catalog.appends { append.0 == field }
  }

  require catalog.has_lone_12_hour() or not wanted.has(:am_pm)

  claim catalog.can_write(wanted)
}
