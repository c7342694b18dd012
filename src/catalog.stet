// Chooses among a locale's patterns, and puts several together where no single one will do.

part catalog_rules

import ./fields { Field, Skeleton, Unit, Width }
import ./pattern { Frame, Pattern, RangePattern }
import ./phrase { Phrase, Slot, Template }

pub type Catalog {
  pub readonly patterns: List<Pattern>,
  pub readonly ranges: List<RangePattern>,
  range_fallback: Template,
  date_and_time: Template,
  pub readonly appends: List<(Field, Template)>,
  pub readonly frames: List<Frame>,
}
  claim every field: Field { field == :am_pm or has_lone(@patterns, field) }

pub data NoPattern { field: Field }

// A field by itself has no word order, so these suit any locale that doesn't have its own.
const lone_fields: List<Slot> = [
  Slot { symbol: :year, width: :numeric },
  Slot { symbol: :standalone_month, width: :numeric },
  Slot { symbol: :standalone_month, width: :short },
  Slot { symbol: :day, width: :numeric },
  Slot { symbol: :standalone_weekday, width: :short },
  Slot { symbol: :hour_0_to_23, width: :numeric },
  Slot { symbol: :minute, width: :numeric },
  Slot { symbol: :second, width: :numeric },
]

pub fn Catalog.new(
  take supplied: List<Pattern>,
  take ranges: List<RangePattern>,
  take range_fallback: Template,
  take date_and_time: Template,
  take appends: List<(Field, Template)>,
  take frames: List<Frame>,
) -> Catalog {
  claim (old supplied).is_prefix_of(result.patterns)
  claim result.ranges == old ranges
    and result.appends == old appends
    and result.frames == old frames

  var patterns = supplied
  for at, slot in lone_fields {
    invariant every done in lone_fields[..at] { has_lone(patterns, done.symbol.field) }

    lone = Pattern.lone(slot.symbol, slot.width)
    if not patterns.any(pattern => can_stand_in(pattern.skeleton, lone.skeleton)) {
      patterns.push(lone)
    }
  }

  Catalog { patterns, ranges, range_fallback, date_and_time, appends, frames }
}

pub fn Catalog.uses_am_pm(self) -> Bool {
  @patterns.any(pattern => pattern.skeleton.has(:am_pm))
    or @ranges.any(range => range.skeleton.has(:am_pm))
}

// Returns a phrase for one date, with the wanted fields and no others.
pub fn Catalog.single(self, wanted: Skeleton) -> Phrase fails NoPattern {
  claim if succeeds { result.is_single(wanted) and result.heeds(wanted) }
  claim if succeeds and wanted.is_writable() { @accounts_for(result, wanted) }
  claim if wanted.is_writable() { succeeds == @can_write(wanted) }

  if not @prefers_split(wanted) { return @completed(wanted) }

  // A locale may have the date and the time only in one pattern, which then has to do.
  @date_with_time(wanted) catch lack {
    @completed(wanted) catch _ { fail lack }
  }
}

fn Catalog.prefers_split(self, wanted: Skeleton) -> Bool {
  wanted.has_date()
    and wanted.has_time()
    and not @patterns.any(pattern => can_stand_in(pattern.skeleton, wanted))
}

fn Catalog.date_with_time(self, wanted: Skeleton) -> Phrase fails NoPattern {
  claim if succeeds { result.is_single(wanted) and result.heeds(wanted) }
  claim if succeeds and wanted.is_writable() { @accounts_for(result, wanted) }
  claim if wanted.is_writable() {
    succeeds == (@can_complete(wanted.date_part()) and @can_complete(wanted.time_part()))
  }

  date = @completed(wanted.date_part())
  @date_and_time.join(@completed(wanted.time_part()), date)
}

// Returns a phrase for two ends that agree in every field that's larger than `difference`.
pub fn Catalog.range(self, wanted: Skeleton, difference: Unit) -> Phrase fails NoPattern {
  claim if succeeds { result.is_range(wanted, difference) and result.heeds(wanted) }
  claim if succeeds { result.shares_appends(difference) }

  // Whatever it can write as one date, it can write as a range.
  claim if wanted.is_writable() and @can_write(wanted) { succeeds }
  claim if @has_range(wanted, difference) { succeeds }
  claim every field: Field {
    if wanted.is_writable() and @must_share(wanted, difference, field) {
      succeeds and not result.writes(field, :end)
    }
  }

  // A pattern for several days fits one day too, but would repeat it.
  is_split = difference.is_time()
    and wanted.has_date()
    and not @ranges.any(
      range => range.difference.is_time() and range_fits(range, wanted, difference)
    )

  if not is_split { return @unsplit_range(wanted, difference) }

  // The day can't be stated once if the locale has it only in one pattern with the time.
  @date_with_times(wanted, difference) catch _ { @unsplit_range(wanted, difference) }
}

fn Catalog.unsplit_range(self, wanted: Skeleton, difference: Unit) -> Phrase fails NoPattern {
  claim if succeeds { result.is_range(wanted, difference) and result.heeds(wanted) }
  claim if succeeds { result.shares_appends(difference) }
  claim if @has_range(wanted, difference) or (wanted.is_writable() and @can_write(wanted)) {
    succeeds
  }

  claim every field: Field {
    if @ranges_share(wanted, difference, field) { succeeds and not result.writes(field, :end) }
  }

  if @by_range_pattern(wanted, difference) is some(phrase) { return phrase }
  @by_other_kind_of_month(wanted, difference) else @from_one_date(wanted, difference)
}

fn Catalog.date_with_times(self, wanted: Skeleton, difference: Unit) -> Phrase fails NoPattern {
  claim if succeeds and difference.is_time() {
    result.is_range(wanted, difference) and result.heeds(wanted)
  }

  claim if wanted.is_writable()
      and @can_complete(wanted.date_part())
      and (@has_range(wanted.time_part(), difference) or @can_write(wanted.time_part())) {
    succeeds
  }

  claim if succeeds {
    every field: Field {
      if not field.is_time() or @ranges_share(wanted.time_part(), difference, field) {
        not result.writes(field, :end)
      }
    }
  }

  date = @completed(wanted.date_part())
  @date_and_time.join(@unsplit_range(wanted.time_part(), difference), date)
}

// Writes both dates in full. But if one date appends a year or a month that can be shared, this
// writes a range of just the other fields, and appends those to the whole, unless that would strand
// the month.
fn Catalog.from_one_date(self, wanted: Skeleton, difference: Unit) -> Phrase fails NoPattern {
  claim if succeeds { result.is_range(wanted, difference) and result.heeds(wanted) }
  claim if succeeds { result.shares_appends(difference) }
  claim if wanted.is_writable() { succeeds == @can_write(wanted) }

  range = @range_of_rest(wanted, difference)
  if strands_month(range, wanted) {
    @both_in_full(@single(wanted))
  } else {
    @append_shared(range, wanted)
  }
}

// Whether the month would be appended to a range that has the year twice. It would then belong to
// neither date, as in "2027年3日～2027年5日3月".
fn strands_month(range: Phrase, wanted: Skeleton) -> Bool {
  wanted.has(:month) and not range.writes(:month, :start) and range.writes(:year, :end)
}

// Returns a range without the year or the month, if one date appends it and it can be shared.
fn Catalog.range_of_rest(self, wanted: Skeleton, difference: Unit) -> Phrase fails NoPattern {
  claim if succeeds { @is_rest(result, wanted, difference) }
  claim if succeeds { result.heeds(wanted) }
  claim if wanted.is_writable() { succeeds == @can_write(wanted) }

  // If it has a year that could be shared, one date has that year from a pattern.
  claim if succeeds and result.writes(:year, :start) and Unit.year.is_larger_than(difference) {
    @single(wanted) returns one_date and not one_date.appends(:year)
  }

  var rest = wanted
  loop {
    decreases Field.all.count(field => rest.has(field))
    invariant @can_restore(rest, wanted, difference)
    invariant if wanted.is_writable() {
      rest.is_writable() and @can_write(rest) == @can_write(wanted)
    }

    invariant if rest != wanted and rest.has(:year) and Unit.year.is_larger_than(difference) {
      @single(wanted) returns one_date and not one_date.appends(:year)
    }

    date = @single(rest)
    fewer = without_shared_appends(rest, date, difference)
    if fewer.has_same_fields(rest) { return @both_in_full(date) }

    proof if wanted.is_writable() { rest_can_be_written(self, date, rest, fewer) }
    rest = fewer
    found = @by_range_pattern(rest, difference) else @by_other_kind_of_month(rest, difference)
    if found is some(range) { return range }
  }
}

fn Catalog.both_in_full(self, date: Phrase) -> Phrase { @range_fallback.join(date, date.for_end()) }

fn without_shared_appends(fields: Skeleton, date: Phrase, difference: Unit) -> Skeleton {
  claim every field: Field {
    result.width(field)
      == if field is :year | :month and date.appends(field) and Int(field.unit) < Int(difference) {
        none
      } else {
        fields.width(field)
      }
  }

  var rest = fields
  for field in [Field.year, :month] {
    if date.appends(field) and field.unit.is_larger_than(difference) { rest.set(field, none) }
  }

  rest
}

// Appends the year and then the month to a whole range, each if it's wanted and not there yet.
fn Catalog.append_shared(self, take range: Phrase, wanted: Skeleton) -> Phrase fails NoPattern {
  claim if succeeds {
    every field: Field {
      spec is_added =
        field is :year | :month and wanted.has(field) and not (old range).writes(field, :start)
      result.writes(field, :start) == ((old range).writes(field, :start) or is_added)
        and result.writes(field, :end) == (old range).writes(field, :end)
        and result.appends(field) == ((old range).appends(field) or is_added)
    }
  }

  claim if succeeds and (old range).heeds(wanted) { result.heeds(wanted) }
  claim succeeds == every field: Field {
    if field is :year | :month and wanted.has(field) and not (old range).writes(field, :start) {
      @can_add(field, wanted)
    }
  }

  var phrase = range
  for field in [Field.year, :month] {
    if wanted.has(field) and not phrase.writes(field, :start) {
      phrase = @append(phrase, field, wanted)
    }
  }

  phrase
}

fn Catalog.by_range_pattern(self, wanted: Skeleton, difference: Unit) -> Phrase? {
  claim (result is not none) == @has_range(wanted, difference)
  claim if result is some(phrase) { phrase.is_range(wanted, difference) and phrase.heeds(wanted) }
  claim every field: Field {
    if @ranges_share(wanted, difference, field) {
      result is some(phrase) and not phrase.writes(field, :end)
    }
  }

  (try @closest_range(wanted, difference)).adjusted_to(wanted)
}

// Where one date gets a name though a number was wanted, or the reverse, a range may too.
fn Catalog.by_other_kind_of_month(self, wanted: Skeleton, difference: Unit) -> Phrase?
    fails NoPattern {
  claim succeeds
    and if result is some(phrase) { phrase.is_range(wanted, difference) and phrase.heeds(wanted) }

  wants_name = (try wanted.width(:month)).is_name()
  var other = wanted
  other.set(:month, if wants_name { :numeric } else { :short })
  range = try @closest_range(other, difference)
  if (try @month_offered(wanted)).is_name() == wants_name { return none }
  range.adjusted_to(wanted)
}

// The month in the skeleton of the pattern that `single` starts from, if it has one.
fn Catalog.month_offered(self, wanted: Skeleton) -> Width? fails NoPattern {
  claim if wanted.has(:month) { succeeds }

  part = if @is_written_apart(wanted) { wanted.date_part() } else { wanted }
  @closest(part).skeleton.width(:month)
}

// Whether `single` joins a date to a time. It only does if it can write each by itself, so this
// makes the same attempt, and needs no second rule for what can be written.
fn Catalog.is_written_apart(self, wanted: Skeleton) -> Bool {
  if not @prefers_split(wanted) { return false }
  _ = @date_with_time(wanted) catch NoPattern { .. } { return false }
  true
}

// A pattern for a larger difference is still true, and only repeats more than it has to. So this
// prefers the one that shares the most, and then the one with the nearest widths.
fn Catalog.closest_range(self, wanted: Skeleton, difference: Unit) -> read RangePattern? {
  claim (result is not none) == @has_range(wanted, difference)
  claim if result is some(best) { @ranges.has(best) and applies(best, wanted, difference) }
  claim if result is some(best) {
    every other in @ranges {
      if applies(other, wanted, difference) {
        Int(best.difference) > Int(other.difference)
          or (best.difference == other.difference
            and width_gap(best.skeleton, wanted) <= width_gap(other.skeleton, wanted))
      }
    }
  }

  best_of(@ranges, range => {
    if not range_fits(range, wanted, difference) { return Fit { is_ruled_out: true } }
    Fit {
      units_repeated: Int(difference) - Int(range.difference),
      distance: distance(range.skeleton, wanted),
    }
  })
}

fn range_fits(range: RangePattern, wanted: Skeleton, difference: Unit) -> Bool {
  claim result == applies(range, wanted, difference)
  claim if result {
    distance(range.skeleton, wanted) == width_gap(range.skeleton, wanted)
  }

  not difference.is_larger_than(range.difference) and can_stand_in(range.skeleton, wanted)
}

// Returns the frame with the nearest widths, of those by this unit that have just these fields.
pub fn Catalog.closest_frame(self, wanted: Skeleton, unit: Unit) -> read Frame? {
  claim (result is not none) == @has_frame(wanted, unit)
  claim if result is some(best) { @frames.has(best) and can_frame(best, wanted, unit) }
  claim if result is some(best) {
    every other in @frames {
      if can_frame(other, wanted, unit) {
        width_gap(best.skeleton, wanted) <= width_gap(other.skeleton, wanted)
      }
    }
  }

  best_of(@frames, frame => {
    if not frame_fits(frame, wanted, unit) { return Fit { is_ruled_out: true } }
    Fit { distance: distance(frame.skeleton, wanted) }
  })
}

fn frame_fits(frame: Frame, wanted: Skeleton, unit: Unit) -> Bool {
  claim result == can_frame(frame, wanted, unit)
  claim if result {
    distance(frame.skeleton, wanted) == width_gap(frame.skeleton, wanted)
  }

  frame.unit == unit and can_stand_in(frame.skeleton, wanted)
}

// How well a range pattern or a frame fits. Lower is better, and each part outweighs the next.
data Fit { is_ruled_out: Bool = false, units_repeated: Int = 0, distance: Int = 0 }

Fit is Ordered

// Returns the first of those that fit best, unless all are ruled out.
fn best_of<T>(candidates: [T], fit: fn(T) -> Fit) -> read T? {
  best = try candidates.find_min_by(fit)
  if fit(candidates[best]).is_ruled_out { none } else { candidates[best] }
}

// Starts from the closest pattern, and appends each field that it lacks.
fn Catalog.completed(self, wanted: Skeleton) -> Phrase fails NoPattern {
  claim if succeeds { result.is_single(wanted) and result.heeds(wanted) }
  claim if succeeds and (wanted.has(:hour) or not wanted.has(:am_pm)) {
    @has_base_for(result, wanted)
  }

  claim if wanted.has(:hour) or not wanted.has(:am_pm) { succeeds == @can_complete(wanted) }

  pattern = @closest(wanted)
  var phrase = pattern.adjusted_to(wanted)
  for at, field in Field.all {
    invariant every other: Field {
      phrase.writes(other, :start)
        == (pattern.skeleton.has(other)
          or (wanted.has(other) and Int(other) < at)
          or (wanted.has(other) and other == :am_pm and wanted.has(:hour) and Int(Field.hour) < at))
    }

    invariant every done: Field {
      if Int(done) < at and done != :am_pm and wanted.has(done) and not pattern.skeleton.has(done) {
        @can_add(done, wanted)
      }
    }

    invariant every other: Field {
      phrase.appends(other)
        == (Int(other) < at
          and other != :am_pm
          and wanted.has(other)
          and not pattern.skeleton.has(other))
    }

    invariant phrase.is_part_of(wanted) and phrase.has_asked_widths(wanted)

    if not wanted.has(field) or phrase.writes(field, :start) { continue }
    phrase = @append(phrase, field, wanted)
  }

  // Five past ten is 10:05, though a minute by itself is 5.
  if are_put_together(pattern.skeleton, wanted, :hour, :minute) { phrase.pad(:minute) }
  if are_put_together(pattern.skeleton, wanted, :minute, :second) { phrase.pad(:second) }
  phrase
}

// Whether both fields are wanted, and it takes an append to get one of them.
fn are_put_together(offered: Skeleton, wanted: Skeleton, a: Field, b: Field) -> Bool {
  wanted.has(a) and wanted.has(b) and not (offered.has(a) and offered.has(b))
}

fn Catalog.append(self, phrase: Phrase, field: Field, wanted: Skeleton) -> Phrase fails NoPattern {
  proved require wanted.has(field)
  claim succeeds == (field != :am_pm and @can_add(field, wanted))
  claim if succeeds {
    every other: Field {
      result.writes(other, :start)
          == (phrase.writes(other, :start)
            or other == field
            or (other == :am_pm and field == :hour and wanted.has(:am_pm)))
        and result.writes(other, :end) == phrase.writes(other, :end)
        and result.appends(other) == (phrase.appends(other) or other == field)
    }
  }

  claim if succeeds and phrase.has_asked_widths(wanted) { result.has_asked_widths(wanted) }
  claim if succeeds and phrase.heeds(wanted) and not field.is_time() { result.heeds(wanted) }

  template = @append_for(field) else fail NoPattern { field }
  var joined = template.join(phrase, @lone(field, wanted))
  joined.appended[Int(field)] = true
  joined
}

// Returns a phrase for one of the wanted fields by itself.
fn Catalog.lone(self, field: Field, wanted: Skeleton) -> Phrase fails NoPattern {
  proved require wanted.has(field)
  claim succeeds
    == (field != :am_pm and if field == :hour and wanted.has(:am_pm) { @has_lone_12_hour() })
  claim if succeeds {
    result.heeds(wanted) and every other: Field {
      result.writes(other, :start)
          == (other == field or (other == :am_pm and field == :hour and wanted.has(:am_pm)))
        and not result.writes(other, :end)
        and not result.appends(other)
    }
  }

  alone = wanted.only(field)
  @closest(alone).adjusted_to(alone)
}

// Returns the best of the patterns that have some of the wanted fields, and no others.
fn Catalog.closest(self, wanted: Skeleton) -> read Pattern fails NoPattern {
  // It finds a pattern if there is one, and one that can be completed if there is one.
  claim succeeds == any pattern in @patterns { is_usable(pattern.skeleton, wanted) }
  claim if succeeds { @patterns.has(result) and is_usable(result.skeleton, wanted) }
  claim if succeeds { @completes(result.skeleton, wanted) == @can_complete(wanted) }

  best = @patterns.find_min_by(pattern => @cost(pattern.skeleton, wanted))
  if best is some(at) and is_within(@patterns[at].skeleton, wanted) { return @patterns[at] }

  // Every other field has a pattern of its own, but only the locale knows where AM or PM goes.
  fail NoPattern { field: :hour }
}

fn Catalog.cost(self, offered: Skeleton, wanted: Skeleton) -> Cost {
  claim result.is_ruled_out == not is_usable(offered, wanted)
  claim result.cannot_append >= 0
  claim if not result.is_ruled_out { (result.cannot_append == 0) == @completes(offered, wanted) }

  var cost = Cost { is_ruled_out: not is_within(offered, wanted) }
  if cost.is_ruled_out { return cost }
  for field in Field.all {
    if field == :am_pm or not wanted.has(field) or offered.has(field) { continue }
    if not @can_append(field, wanted) { cost.cannot_append += 1 }
    if field == :weekday { cost.distance += appended_weekday_cost } else { cost.must_append += 1 }
  }

  cost.distance += distance(offered, wanted)
  cost
}

// Each kind of cost outweighs any amount of the next.
data Cost { is_ruled_out: Bool, cannot_append: Int = 0, must_append: Int = 0, distance: Int = 0 }

Cost is Ordered

// It takes a template, and a pattern for the field by itself, which only an hour can lack.
fn Catalog.can_append(self, field: Field, wanted: Skeleton) -> Bool {
  claim if wanted.has(field) { result == @can_add(field, wanted) }

  if @append_for(field) is none { return false }
  field != :hour or @patterns.any(pattern => is_within(pattern.skeleton, wanted.only(:hour)))
}

fn Catalog.append_for(self, field: Field) -> read Template? {
  (try @appends.first_where(append => append.0 == field)).1
}

// An hour on the 24-hour clock is no part of a time on the 12-hour one.
fn is_within(offered: Skeleton, wanted: Skeleton) -> Bool {
  claim result == is_usable(offered, wanted)

  Field.all.all(field => wanted.has(field) or not offered.has(field))
    and (not offered.has(:hour) or offered.has(:am_pm) == wanted.has(:am_pm))
}

// Whether adjusting widths is all that it takes to get from one skeleton to the other.
fn can_stand_in(offered: Skeleton, wanted: Skeleton) -> Bool {
  offered.has_same_fields(wanted) and distance(offered, wanted) < other_kind_cost
}

// How far the widths of the fields that both skeletons have are from each other.
fn distance(offered: Skeleton, wanted: Skeleton) -> Int {
  Field.all.sum(field => width_distance(offered.width(field), wanted.width(field)))
}

// A number can't be adjusted into a name, so that costs more than all other differences together.
const other_kind_cost = 100

// Unlike the other fields, a weekday reads well apart from its date. So it's better to append it
// than to write the month as a number where a name was wanted, or the reverse.
const appended_weekday_cost = 50

fn width_distance(offered: Width?, wanted: Width?) -> Int {
  a = offered else return 0
  b = wanted else return 0
  if a.is_name() != b.is_name() { other_kind_cost } else { (Int(a) - Int(b)).abs() }
}
