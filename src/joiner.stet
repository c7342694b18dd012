// Joins the items of a list, as in "a, b, and c", by a locale's four list templates.

import ./phrase { Template }

// Its {0} comes before its {1}, so that a list stays in order.
pub type InOrder = Template where not it.is_swapped

pub data Joiner { two: InOrder, start: InOrder, middle: InOrder, end: InOrder }

// Each template joins one item, {0}, to all that follow it, {1}. Nesting them would copy the text
// once for each item, so this writes what comes before each {1}, and then what comes after it.
pub fn Joiner.join(self, items: [Text]) -> Text {
  claim result == @joined(items)
  claim has_in_order(result, items) by { keeps_order(self, items, 0) }

  var text = ""
  last = items.last() else return text
  for at in 0..items.size - 1 {
    invariant text + @nested(items, at) + @closings(items, at) == @nested(items, 0)

    template = @template_at(at, items.size)
    text.add(template.before + items[at] + template.between)
  }

  text.add(last)
  for at in reverse 0..items.size - 1 {
    invariant text + @closings(items, at) == @nested(items, 0)

    text.add(@template_at(at, items.size).after)
  }

  text
}

// What a list should read as.
pub spec fn Joiner.joined(self, items: [[u8]]) -> [u8] { @nested(items, 0) }

// The items from this position on.
spec fn Joiner.nested(self, items: [[u8]], at: Int) -> [u8] {
  decreases max(items.size - at, 0)

  if not 0 <= at < items.size { return "" }
  if at == items.size - 1 { return items[at] }
  template = if items.size == 2 {
    @two
  } else if at == 0 {
    @start
  } else if at < items.size - 2 {
    @middle
  } else {
    @end
  }

  (zero, one) = (items[at], @nested(items, at + 1))
  template.before.bytes + zero + template.between.bytes + one + template.after.bytes
}

// Whether a reader comes to each of the items in turn, with no two overlapping.
spec fn has_in_order(text: [u8], items: [[u8]]) -> Bool {
  decreases items.size

  first = items.first() else return true
  any at in 0..=text.size {
    appears_at(text, first, at) and has_in_order(text[at + first.size..], items[1..])
  }
}

proof fn keeps_order(joiner: Joiner, items: [[u8]], at: Int) {
  require 0 <= at <= items.size
  decreases items.size - at

  claim has_in_order(joiner.nested(items, at), items[at..])

  if at >= items.size - 1 { return }

  keeps_order(joiner, items, at + 1)
  spec template = joiner.template_at(at, items.size)
  stays_in_order(
    template.between.bytes,
    joiner.nested(items, at + 1),
    template.after.bytes,
    items[at + 1..],
  )
}

proof fn stays_in_order(before: [u8], text: [u8], after: [u8], items: [[u8]]) {
  require has_in_order(text, items)
  decreases items.size

  claim has_in_order(before + text + after, items)

  first = items.first() else return
  spec whole = before + text + after
  prove every at in 0..=text.size {
    if appears_at(text, first, at) and has_in_order(text[at + first.size..], items[1..]) {
      appears_at(whole, first, before.size + at)
        and has_in_order(whole[before.size + at + first.size..], items[1..])
    }
  } by {
    if appears_at(text, first, at) and has_in_order(text[at + first.size..], items[1..]) {
      stays_in_order([], text[at + first.size..], after, items[1..])
    }
  }
}

// What's left to write for the first few items, once those that follow them are written.
spec fn Joiner.closings(self, items: [[u8]], count: Int) -> [u8] {
  if not 0 < count <= items.size { return "" }
  @template_at(count - 1, items.size).after.bytes + @closings(items, count - 1)
}

fn Joiner.template_at(self, at: Size, count: Size) -> read Template {
  if count == 2 { return @two }
  if at == count - 2 { return @end }
  if at == 0 { @start } else { @middle }
}
