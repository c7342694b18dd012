// The fields of a date and a time, and the ways to say which of them are wanted.

// From the largest to the smallest.
pub type Unit = year | month | day | half_day | hour | minute | second

pub fn Unit.is_larger_than(self, other: Unit) -> Bool { Int(self) < Int(other) }

pub fn Unit.is_time(self) -> Bool { Unit.day.is_larger_than(self) }

// A field's unit is how often it changes.
pub table Field | unit: Unit {
  year          | :year
  month         | :month
  day           | :day
  weekday       | :day
  hour          | :hour
  minute        | :minute
  second        | :second
  am_pm         | :half_day
}

pub fn Field.is_time(self) -> Bool { @unit.is_time() }

// For March, these are 3, 03, M, Mar and March.
pub type Width = numeric | two_digit | narrow | short | long

pub fn Width.is_name(self) -> Bool { self is :narrow | :short | :long }

pub type NumberWidth = Width where it is :numeric | :two_digit
pub type NameWidth = Width where it is :narrow | :short | :long
pub type HourCycle = h12 | h24

// The fields that a caller wants, and how wide each should be.
pub data Fields {
  year: NumberWidth? = none,
  month: Width? = none,
  day: NumberWidth? = none,
  weekday: NameWidth? = none,
  hour: NumberWidth? = none,
  minute: NumberWidth? = none,
  second: NumberWidth? = none,
  // If this is none, the locale decides. Hours on a 12-hour clock always come with AM or PM.
  hour_cycle: HourCycle? = none,
  // Writes "7–9 PM" for "7:00–9:00 PM", if the minute is zero at both ends and no second is wanted.
  // It never leaves an hour as a bare number, such as "19".
  omit_zero_minute: Bool = false,
}

// A set of fields with their widths, in no order. It has `am_pm` if its hour is on a 12-hour clock.
pub type Skeleton { widths: [Width?; 8] = [none; 8] }

pub fn Skeleton.empty() -> Skeleton { Skeleton {} }

pub fn Skeleton.of(fields: Fields, hour_cycle: HourCycle) -> Skeleton {
  var skeleton = Skeleton.empty()
  skeleton.set(:year, fields.year)
  skeleton.set(:month, fields.month)
  skeleton.set(:day, fields.day)
  skeleton.set(:weekday, fields.weekday)
  if fields.hour is some(width) { skeleton.set_hour(width, hour_cycle) }
  skeleton.set(:minute, fields.minute)
  skeleton.set(:second, fields.second)
  skeleton
}

pub fn Skeleton.width(self, field: Field) -> Width? { @widths[Int(field)] }

pub fn Skeleton.has(self, field: Field) -> Bool { @width(field) is not none }

pub fn Skeleton.is_empty(self) -> Bool { not Field.all.any(field => @has(field)) }

// A pattern's skeleton has some field, and no AM or PM without an hour.
pub spec fn Skeleton.is_writable(self) -> Bool {
  not @is_empty() and (@has(:hour) or not @has(:am_pm))
}

pub fn Skeleton.has_time(self) -> Bool { Field.all.any(field => field.is_time() and @has(field)) }

pub fn Skeleton.has_unit(self, unit: Unit) -> Bool {
  Field.all.any(field => @has(field) and field.unit == unit)
}

// Whether it has a field of this unit or a smaller one.
pub fn Skeleton.reaches(self, unit: Unit) -> Bool {
  Field.all.any(field => @has(field) and not field.unit.is_larger_than(unit))
}

pub fn Skeleton.has_same_fields(self, other: Skeleton) -> Bool {
  Field.all.all(field => @has(field) == other.has(field))
}

pub spec fn Skeleton.is_subset_of(self, other: Skeleton) -> Bool {
  every field: Field { other.has(field) or not @has(field) }
}

pub fn Skeleton.has_date(self) -> Bool {
  Field.all.any(field => not field.is_time() and @has(field))
}

pub fn Skeleton.date_part(self) -> Skeleton {
  claim every field: Field {
    result.width(field)
      == if field is :year | :month | :day | :weekday { @width(field) } else { none }
  }

  @filter(field => not field.is_time())
}

pub fn Skeleton.time_part(self) -> Skeleton {
  claim every field: Field {
    result.width(field)
      == if field is :hour | :minute | :second | :am_pm { @width(field) } else { none }
  }

  @filter(field => field.is_time())
}

// The fields that a frame by this unit states.
pub fn Skeleton.above(self, unit: Unit) -> Skeleton {
  claim every field: Field {
    result.width(field) == if Int(field.unit) < Int(unit) { @width(field) } else { none }
  }

  @filter(field => field.unit.is_larger_than(unit))
}

// The fields that it leaves for its contents.
pub fn Skeleton.down_from(self, unit: Unit) -> Skeleton {
  claim every field: Field {
    result.width(field) == if Int(field.unit) < Int(unit) { none } else { @width(field) }
  }

  @filter(field => not field.unit.is_larger_than(unit))
}

// An hour keeps its AM or PM.
pub fn Skeleton.only(self, kept: Field) -> Skeleton {
  @filter(field => field == kept or (field == :am_pm and kept == :hour))
}

fn Skeleton.filter(self, keep: fn(Field) -> Bool) -> Skeleton {
  var kept = self
  for field in Field.all {
    if not keep(field) { kept.set(field, none) }
  }

  kept
}

pub fn Skeleton.set(edit self, field: Field, width: Width?) { @widths[Int(field)] = width }

pub fn Skeleton.set_hour(edit self, width: Width, hour_cycle: HourCycle) {
  @set(:hour, width)
  if hour_cycle == :h12 { @set(:am_pm, :short) }
}
