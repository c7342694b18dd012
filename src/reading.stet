// Reads and checks the patterns, templates and names of a caller's definition, for `Locale.new`.

part of daterange

import ./catalog { Catalog }
import ./joiner { InOrder, Joiner }
import ./pattern { Frame, Pattern, RangePattern }
import ./phrase { Template }
import ./syntax
import ./words { Words }

fn read_catalog(definition: Definition) -> Catalog fails DefinitionError {
  claim if succeeds { has_patterns_of(result, definition) }

  patterns = definition.patterns.map(((skeleton, text)) => {
    Pattern.read(skeleton, text) catch problem {
      fail DefinitionError.bad_pattern("{skeleton}: {text}", problem)
    }
  })

  ranges = definition.ranges.map(((skeleton, difference, text)) => {
    RangePattern.read(skeleton, difference, text) catch problem {
      fail DefinitionError.bad_pattern("{skeleton} by {difference.name}: {text}", problem)
    }
  })

  frames = definition.frames.map(((skeleton, unit, text)) => {
    Frame.read(skeleton, unit, text) catch problem {
      fail DefinitionError.bad_pattern("{skeleton} by {unit.name}: {text}", problem)
    }
  })

  Catalog.new(
    patterns,
    ranges,
    range_fallback: read_template(definition.range_fallback),
    date_and_time: read_template(definition.date_and_time),
    appends: definition.appends.map(((field, text)) => (field, read_template(text))),
    frames,
  )
}

fn read_joiner(templates: ListTemplates) -> Joiner fails DefinitionError {
  Joiner {
    two: read_list_template(templates.two),
    start: read_list_template(templates.start),
    middle: read_list_template(templates.middle),
    end: read_list_template(templates.end),
  }
}

fn read_list_template(text: Str) -> InOrder fails DefinitionError {
  template = read_template(text)
  if template.is_swapped { fail :bad_pattern(text, :list_out_of_order) }
  template
}

fn read_template(text: Str) -> Template fails DefinitionError {
  syntax.read_template(text) catch problem { fail :bad_pattern(text, problem) }
}

fn read_words(definition: Definition, uses_am_pm: Bool) -> Words fails DefinitionError {
  Definition { months, weekdays, standalone_months, standalone_weekdays, am_pm, .. } = definition
  digits = definition.digits.char_list()
  if digits.size != 10 or Set.of(digits).size != 10 { fail :bad_digits }
  if not words.is_full(am_pm, 2) or (uses_am_pm and am_pm[0] == am_pm[1]) {
    fail :bad_names("am_pm", 2)
  }

  Words {
    months: checked(months, "months", 12),
    standalone_months: checked_standalone(standalone_months, months, "standalone_months", 12),
    weekdays: checked(weekdays, "weekdays", 7),
    standalone_weekdays: checked_standalone(
      standalone_weekdays,
      weekdays,
      "standalone_weekdays",
      7,
    ),
    am_pm,
    digits,
  }
}

fn checked(names: Names, list: Str, count: Int) -> Names fails DefinitionError {
  if not names.is_complete(count) or names.clashes_with(names) { fail :bad_names(list, count) }
  names
}

fn checked_standalone(supplied: Names?, usual: Names, list: Str, count: Int) -> Names
    fails DefinitionError {
  names = supplied else usual
  if usual.clashes_with(names) { fail :bad_names(list, count) }
  checked(names, list, count)
}
