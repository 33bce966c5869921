// When a preview is replaced, and when it's kept.

import tabstrip { NotOpen, Previewed }
import ./helpers { group, sketch, strip_of, tab }

test "a preview takes the place of the last one" {
  var strip = strip_of(1)
  expect strip.preview() == Previewed { id: tab(2), replaced: none }
  _ = strip.open()
  expect sketch(strip) == "1 2? 3*"
  expect strip.preview() == Previewed { id: tab(4), replaced: tab(2) }
  expect sketch(strip) == "1 4?* 3"
}

test "a preview that has been edited, kept, pinned, grouped or moved isn't replaced" {
  var strip = strip_of(1)
  first = strip.preview().id
  match each(0..5) {
    0 => strip.mark_edited(first)
    1 => strip.keep(first)
    2 => strip.set_section(first, :pinned)
    3 => strip.set_section(first, group(1))
    else => strip.move(first, 0)
  }

  expect strip.preview().replaced is none
  expect strip.preview().replaced == tab(3)
  expect strip.tabs().any(shown => shown.id == first)
}

test "a late edit of a replaced preview is refused, and doesn't keep the new one" {
  var strip = strip_of(0)
  first = strip.preview().id
  _ = strip.preview()
  expect strip.mark_edited(first) fails NotOpen { id: first }
  expect sketch(strip) == "2?*"
}

test "closing a preview returns to the tab that it was last opened from" {
  var strip = strip_of(3)
  _ = strip.preview(opener: tab(3))
  second = strip.preview(opener: tab(1)).id
  strip.close(strip.preview(opener: second).id, :command)
  expect sketch(strip) == "1* 2 3"
}

test "a link that's followed in a preview leaves it in its family, though its opener has closed" {
  var strip = strip_of(1)
  child = strip.open(opener: tab(1))
  first = strip.preview(opener: child).id
  _ = strip.open(opener: child)
  strip.close(child, :command)
  _ = strip.preview(opener: first)
  _ = strip.open(opener: tab(1))
  expect sketch(strip) == "1 5? 4 6*"
}

test "a preview that's replaced inside a group doesn't split it" {
  var strip = strip_of(2)
  for number in [1, 2] { strip.set_section(tab(number), group(1)) }
  _ = strip.preview(opener: tab(1))
  _ = strip.preview()
  expect sketch(strip) == "g1:1 g1:4?* g1:2"
}

test "an unrelated preview takes the last one's group, and stays in it once it's edited" {
  var strip = strip_of(2)
  strip.set_section(tab(1), group(7))
  for opener in [1, 2] { _ = strip.preview(opener: tab(opener)) }
  strip.mark_edited(tab(4))
  expect sketch(strip) == "g7:1 g7:4* 2"
}
