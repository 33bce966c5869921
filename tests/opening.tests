// Where a new tab opens, and which tab counts as its opener.

import tabstrip { Strip }
import ./helpers { group, headed, put_away, seven, sketch, strip_of, tab }

test "a new tab opens at the end, and is active unless it opens in the background" {
  var strip = strip_of(2)
  expect sketch(strip) == "1 2*"
  expect strip.open(focus: :background) == tab(3)
  expect sketch(strip) == "1 2* 3"
}

test "the first tab is active even if it opens in the background" {
  var strip = Strip.new(600)
  expect strip.active() is none
  _ = strip.open(focus: :background)
  expect sketch(strip) == "1*"
}

test "a closed tab's id isn't used again" {
  var strip = strip_of(2)
  strip.close(tab(2), :command)
  expect strip.open() == tab(3)
}

test "links open after their opener, in the order in which they were opened" {
  var strip = strip_of(2)
  for _ in 0..2 { _ = strip.open(opener: tab(1), focus: :background) }
  expect sketch(strip) == "1 3 4 2*"
}

test "a new tab doesn't come between a sibling and its children, even once that has closed" {
  var strip = strip_of(2)
  child = strip.open(opener: tab(1))
  _ = strip.open(opener: child)
  _ = strip.open(opener: tab(1))
  expect sketch(strip) == "1 3 4 5* 2"
  strip.close(child, :command)
  _ = strip.open(opener: tab(1))
  expect sketch(strip) == "1 4 5 6* 2"
}

test "a tab whose opener has just closed joins its siblings, or else goes at the end" {
  var strip = strip_of(3)
  _ = strip.open(opener: tab(1))
  strip.close(tab(1), :command)
  strip.close(tab(2), :command)
  _ = strip.open(opener: tab(1))
  _ = strip.open(opener: tab(2))
  expect sketch(strip) == "4 5 3 6*"
}

test "a tab whose opener has just closed still descends from the tab that opened that" {
  var strip = strip_of(1)
  child = strip.open(opener: tab(1))
  _ = strip.open(opener: child)
  strip.close(child, :command)
  _ = if each(true, false) { strip.open(child) } else { strip.preview(child).id }
  _ = strip.open(opener: tab(1))
  expect strip.tabs().map(one => one.id.number) == [1, 3, 4, 5]
}

test "a pinned tab's links open after all the pinned tabs" {
  var strip = strip_of(3)
  for number in [1, 2] { strip.set_section(tab(number), :pinned) }
  for _ in 0..2 { _ = strip.open(opener: tab(1)) }
  expect sketch(strip) == "^1 ^2 4 5* 3"
}

test "the links of two pinned tabs don't get mixed up" {
  var strip = strip_of(2)
  for number in [1, 2] { strip.set_section(tab(number), :pinned) }
  for number in [1, 2, 1, 2] { _ = strip.open(opener: tab(number)) }
  expect sketch(strip) == "^1 ^2 4 6* 3 5"
}

test "a link opens in its opener's group" {
  var strip = strip_of(3)
  for number in [1, 2] { strip.set_section(tab(number), group(1)) }
  _ = strip.open(opener: tab(1))
  expect sketch(strip) == "g1:1 g1:4* g1:2 3"
}

test "a link passes a group of its relatives, but never splits one" {
  var strip = strip_of(2)
  strip.set_section(strip.open(opener: tab(1)), group(1))
  _ = strip.open(opener: tab(1))
  expect sketch(strip) == "1 g1:3 4* 2"
  strip.set_section(tab(2), group(1))
  _ = strip.open(opener: tab(1))
  expect sketch(strip) == "1 5* g1:3 g1:2 4"
}

test "an opener that the strip hasn't given out counts as none" {
  var strip = strip_of(1)
  opener = tab(each(Int.min_value(), 0, 2, 3, Int.max_value()))
  id = if each(true, false) { strip.open(opener) } else { strip.preview(opener).id }
  expect strip.tabs()[1].opener is none

  // So a later tab that gets that id isn't the opener, and the tabs that it opens aren't siblings.
  later = strip.open()
  _ = strip.open(opener: later)
  strip.move(tab(1), 1)
  strip.activate(id)
  strip.close(id, :command)
  expect sketch(strip) == "1* 3 4"
}

test "a preview that replaces another can't be its own opener" {
  var strip = strip_of(1)
  _ = strip.preview()
  expect strip.preview(opener: tab(3)).id == tab(3) and strip.tabs()[1].opener is none
}

test "a closed tab's link joins the group of its last one, even if that hides it" {
  var strip = strip_of(2, 600, headed)
  _ = strip.open(opener: tab(1), focus: :background)
  put_away(edit strip, [3])
  strip.close(tab(1), :command)
  _ = strip.open(opener: tab(1), focus: :background)
  expect sketch(strip) == "g7:3 g7:4 2*" and strip.is_collapsed(seven)
}

test "a strip takes another's id for its own tab with that number" {
  var one = strip_of(0), other = strip_of(2)
  foreign = one.open()
  _ = other.open(opener: foreign)
  other.close(foreign, :command)
  expect sketch(other) == "3* 2"
}
