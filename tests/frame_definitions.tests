// Checks which frames a definition may have.

import daterange { Unit }
import ./helpers { subset, with_frames }

test "a frame has its placeholder once, outside quotes, and no other" {
  text: Text =
    each(`y`, `{0} y {0}`, `{1} y`, `{0} {1} y`, `'{0}' y`, `{0} y}`, `{ 0} y`, `{'0'} y`)
  expect with_frames([("yMMM", :month, text)]) fails :bad_pattern(_, :bad_frame_placeholder)
}

test "a frame's letters and quotes are those of a pattern" {
  expect with_frames([("yMMM", :month, `{0} of y`)]) fails :bad_pattern(_, :unsupported("o"))
  expect with_frames([("yMMM", :month, `{0} 'of y`)]) fails :bad_pattern(_, :unclosed_quote)
  expect with_frames([("y M", :month, `{0} y`)]) fails :bad_pattern(_, :bad_skeleton)
  _ = with_frames([("yMMM", :month, `'in'{0}'of' ''yy`)])
}

test "a frame has each shared field once, and no other" {
  expect with_frames([("yMMMd", :day, `MMM {0}`)]) fails :bad_pattern(_, :missing(:year))
  expect with_frames([("MMMd", :day, `MMM {0}, y`)]) fails :bad_pattern(_, :extra(:year))
  expect with_frames([("yMMMd", :month, `MMM {0}, y`)]) fails :bad_pattern(_, :cannot_share(:month))
  expect with_frames([("MMMEd", :day, `E MMM {0}`)]) fails :bad_pattern(_, :cannot_share(:weekday))

  twice: Text = each(`M{0}M`, `M L {0}`, `{0} L M`)
  expect with_frames([("Md", :day, twice)]) fails :bad_pattern(_, :repeated(:month))
}

test "a frame is by day or by month, shares a field and leaves one" {
  expect with_frames([("yMMMd", :year, `{0}`)]) fails :bad_pattern(_, :bad_frame_unit)
  expect with_frames([("MMMdH", :hour, `MMM d {0}`)]) fails :bad_pattern(_, :bad_frame_unit)
  expect with_frames([("MMMd", :month, `{0}`)]) fails :bad_pattern(_, :nothing_shared)
  expect with_frames([("yMMM", :day, `MMM {0} y`)]) fails :bad_pattern(_, :nothing_left)
}

test "just the frames that the rules allow are accepted, for any fields and any unit" {
  unit = each(Unit.all)
  letters: List<Text> = ["y", "M", "d", "E", "H"]
  shareable: List<Text> = if unit == :day { ["y", "M"] } else { ["y"] }
  for skeleton_bits in 1..32 {
    for pattern_bits in 0..32 {
      (skeleton, pattern) = (subset(letters, skeleton_bits), subset(letters, pattern_bits))
      is_allowed = unit is :day | :month
        and pattern == skeleton.filter(letter => shareable.has(letter))
        and 0 < pattern.size < skeleton.size

      frame = (skeleton.join(""), unit, pattern.join(" ") + ` {0}`)
      expect (with_frames([frame]) returns _) == is_allowed
    }
  }
}

test "an error names the frame and what's wrong with it" {
  expect with_frames([("yMd", :month, `M/{0}/y`)]) fails error
    and "{error}"
      == `can't use the pattern yMd by month: M/{0}/y: it has the month, in which its dates may differ`
}
