// Joins the items of a list, as in "a, b, and c", by a locale's four list templates.

import ./phrase { Template }

pub data Joiner { two: Template, start: Template, middle: Template, end: Template }

// Each template joins one item, {0}, to all that follow it, {1}. Nesting them would copy the text
// once for each item, so this writes what comes before each {1}, and then what comes after it.
pub fn Joiner.join(self, items: [Text]) -> Text {
  var text = ""
  last = items.last() else return text
  for at in 0..items.size - 1 { text.add(opening(@template_at(at, items.size), items[at])) }
  text.add(last)
  for at in reverse 0..items.size - 1 { text.add(closing(@template_at(at, items.size), items[at])) }
  text
}

fn Joiner.template_at(self, at: Size, count: Size) -> read Template {
  if count == 2 { return @two }
  if at == count - 2 { return @end }
  if at == 0 { @start } else { @middle }
}

fn opening(template: Template, item: Str) -> Text {
  if template.is_swapped { template.before } else { template.before + item + template.between }
}

fn closing(template: Template, item: Str) -> Text {
  if template.is_swapped { template.between + item + template.after } else { template.after }
}
