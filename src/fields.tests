fn Skeleton.fields(self) -> List<Field> { Field.all.filter(field => @has(field)) }

test "a skeleton has the fields that were asked for, at their widths" {
  skeleton = Skeleton.of(Fields { month: :long, day: :two_digit }, :h12)
  expect skeleton.fields() == [:month, :day]
  expect skeleton.width(:month) == :long and skeleton.width(:day) == :two_digit
  expect not skeleton.has_time() and not skeleton.is_empty()
}

test "only a 12-hour clock brings AM or PM with it" {
  expect Skeleton.of(Fields { hour: :numeric }, :h12).fields() == [:hour, :am_pm]
  expect Skeleton.of(Fields { hour: :numeric }, :h24).fields() == [:hour]
  expect Skeleton.of(Fields {}, :h12).is_empty()
}
