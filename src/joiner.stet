// Joins the items of a list, as in "a, b, and c", by a locale's four list templates.

import ./phrase { Template }

// Its {0} comes before its {1}, so that a list stays in order.
pub type InOrder = Template where not it.is_swapped

pub data Joiner { two: InOrder, start: InOrder, middle: InOrder, end: InOrder }

// Each template joins one item, {0}, to all that follow it, {1}. Nesting them would copy the text
// once for each item, so this writes what comes before each {1}, and then what comes after it.
pub fn Joiner.join(self, items: [Text]) -> Text {
  claim result == @joined(items)

  var text = ""
  last = items.last() else return text
  for at in 0..items.size - 1 {
    invariant text + @nested(items, at) + @closings(items, at) == @nested(items, 0)

    template = @template_at(at, items.size)
    text.add(template.before + items[at] + template.between)
  }

  text.add(last)
  for at in reverse 0..items.size - 1 {
    invariant text + @closings(items, at) == @nested(items, 0)

    text.add(@template_at(at, items.size).after)
  }

  text
}

// What a list should read as.
pub spec fn Joiner.joined(self, items: [[u8]]) -> [u8] { @nested(items, 0) }

// The items from this position on.
spec fn Joiner.nested(self, items: [[u8]], at: Int) -> [u8] {
  decreases max(items.size - at, 0)

  if not 0 <= at < items.size { return "" }
  if at == items.size - 1 { return items[at] }
  template = if items.size == 2 {
    @two
  } else if at == 0 {
    @start
  } else if at < items.size - 2 {
    @middle
  } else {
    @end
  }

  (zero, one) = (items[at], @nested(items, at + 1))
  template.before.bytes + zero + template.between.bytes + one + template.after.bytes
}

// What's left to write for the first few items, once those that follow them are written.
spec fn Joiner.closings(self, items: [[u8]], count: Int) -> [u8] {
  if not 0 < count <= items.size { return "" }
  @template_at(count - 1, items.size).after.bytes + @closings(items, count - 1)
}

fn Joiner.template_at(self, at: Size, count: Size) -> read Template {
  if count == 2 { return @two }
  if at == count - 2 { return @end }
  if at == 0 { @start } else { @middle }
}
