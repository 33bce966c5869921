// How the row scrolls at rest. Without headers, twenty tabs of 50 pixels are in a strip of 600.

import tabstrip { Point }
import ./helpers { group, headed, picture, spans, strip_of, tab }

test "the strip scrolls just far enough to show the active tab" {
  var strip = strip_of(20)
  expect strip.layout().scroll == 400 and spans(strip)[19] == (550, 50)
  strip.activate(tab(10))
  expect strip.layout().scroll == 400
  strip.activate(tab(3))
  expect strip.layout().scroll == 100
  strip.move(tab(3), 15)
  expect strip.layout().scroll == 200
  strip.resize(300)
  expect strip.layout().scroll == 500
}

test "scrolling stops at the ends" {
  var strip = strip_of(20)
  strip.scroll_by(-1000)
  expect strip.layout().scroll == 0
  strip.scroll_by(1000)
  expect strip.layout().scroll == 400
  strip.resize(2000)
  expect strip.layout().scroll == 0
}

test "a user who has scrolled away isn't pulled back until the active tab changes" {
  var strip = strip_of(20)
  strip.scroll_by(-300)
  _ = strip.open(focus: :background)
  strip.close(tab(19), :command)
  strip.resize(550)
  expect strip.layout().scroll == 100
  strip.close(tab(20), :command)
  expect strip.layout().scroll == 400
}

test "a background tab doesn't push the active one out of view" {
  var strip = strip_of(20)
  _ = strip.open(opener: tab(15), focus: :background)
  expect spans(strip)[20] == (550, 50)
}

test "a tab that's wider than the strip shows its start" {
  expect spans(strip_of(3, width: each(0, 30)))[2] == (0, 50)
}

test "scrolling to a group's first tab shows its header too, if both fit" {
  (room, scroll) = each((600, 0), (122, 0), (121, 50), (10, 50))
  var strip = strip_of(20, room, headed)
  for number in [1, 2] { strip.set_section(tab(number), group(7)) }
  strip.activate(tab(1))
  expect strip.layout().scroll == scroll
  expect picture(strip).starts_with("H7@{-scroll} 1@{50 - scroll} ")
}

test "a user who scrolls just a header away isn't pulled back, and hasn't left its tab" {
  var strip = strip_of(20, 600, headed)
  strip.set_section(tab(2), group(7))
  strip.activate(tab(2))
  strip.scroll_by(40)
  _ = strip.open(focus: :background)
  expect picture(strip).starts_with("1@-114 H7@-40 2@10 ")
  expect strip.layout().hit(Point { x: -1, y: 16 }) is none
  strip.close(tab(1), :command)
  expect picture(strip).starts_with("H7@0 2@50 ")
}
