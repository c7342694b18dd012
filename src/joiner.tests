import ./syntax { read_template }

fn joined(items: Str) -> Text {
  joiner = Joiner {
    two: read_template(`two({0} {1})`),
    start: read_template(`start({0} {1})`),
    middle: read_template(`middle({0} {1})`),
    end: read_template(`end({0} {1})`),
  }

  joiner.join(items.words().map(word => Text(word)))
}

test "each template is used in its own place" {
  expect joined("a") == "a"
  expect joined("a b") == "two(a b)"
  expect joined("a b c") == "start(a end(b c))"
  expect joined("a b c d e") == "start(a middle(b middle(c end(d e))))"
}

fn Template.around(self, zero: Str, one: Str) -> Text { "{@before}{zero}{@between}{one}{@after}" }

test "any templates give what nesting them would" (joiner: Joiner, items: List<Text>) {
  if items.size < 3 {
    [a, b] = items else return
    expect joiner.join(items) == joiner.two.around(a, b)
    return
  }

  var rest = joiner.end.around(items[items.size - 2], items[items.size - 1])
  for item in reverse items[1..items.size - 2] { rest = joiner.middle.around(item, rest) }
  expect joiner.join(items) == joiner.start.around(items[0], rest)
}
