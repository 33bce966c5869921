// How a pressed tab follows the pointer, what cancels a drag, and that a click moves nothing.

import tabstrip { Point }
import ./helpers { at_x, headed, picture, pull, sketch, spans, strip_of, tab, width }

test "a dragged tab follows the pointer, and its neighbor makes way at halfway" {
  var strip = strip_of(3)
  strip.start_drag(tab(1), at_x(30))
  strip.pointer_moved(at_x(129))
  expect spans(strip) == [(99, 200), (200, 200), (400, 200)]
  strip.pointer_moved(at_x(130))
  expect spans(strip) == [(0, 200), (100, 200), (400, 200)]
  expect strip.layout().dragged == tab(1) and strip.layout().hit(at_x(130)) == :tab(tab(1))
  strip.drop()
  expect sketch(strip) == "2 1* 3" and strip.layout().dragged is none
}

test "a drag can't cross the line between pinned tabs and the rest" {
  var strip = strip_of(4)
  for number in [1, 2] { strip.set_section(tab(number), :pinned) }
  strip.start_drag(tab(1), at_x(10))
  strip.pointer_moved(at_x(0x7fff_ffff))
  expect spans(strip)[1] == (40, 40)
  strip.drop()
  strip.start_drag(tab(4), at_x(300))
  strip.pointer_moved(at_x(-0x8000_0000))
  strip.drop()
  expect sketch(strip) == "^2 ^1 4* 3"
}

test "a canceled drag changes no order, and nor does one whose tab has closed" {
  var strip = strip_of(3)
  strip.start_drag(tab(1), at_x(0))
  strip.pointer_moved(at_x(400))
  strip.cancel_drag()
  strip.drop()
  expect sketch(strip) == "1* 2 3"
  strip.start_drag(tab(1), at_x(0))
  strip.pointer_moved(at_x(400))
  strip.close(tab(1), :command)
  strip.drop()
  expect sketch(strip) == "2* 3"
}

test "a drag goes on while the strip scrolls and the pointer strays" {
  var strip = strip_of(20)
  strip.start_drag(tab(20), at_x(560))
  strip.pointer_left()
  strip.scroll_by(-400)
  strip.drop()
  expect strip.tabs()[11].id == tab(20)
}

test "a click on a half-hidden preview shows it, and neither moves nor keeps it" {
  var strip = strip_of(20)
  id = strip.preview(opener: tab(2)).id
  strip.scroll_by(40)
  strip.start_drag(id, at_x(5))
  strip.activate(id)
  _ = strip.open(opener: tab(1), focus: :background)
  strip.drop()
  expect sketch(strip).starts_with("1 22 2 21?* 3 ") and spans(strip)[3] == (0, 50)
}

test "a drag that has scrolled and is then canceled shows the tab where it goes back to" {
  var strip = strip_of(20)
  strip.start_drag(tab(20), at_x(560))
  strip.scroll_by(-400)
  strip.cancel_drag()
  expect spans(strip)[19] == (550, 50)
}

test "a link that opens during a click doesn't move the tab, even if the hand has slipped" {
  var strip = strip_of(6)
  strip.start_drag(tab(2), at_x(198))
  strip.pointer_moved(at_x(201))
  _ = strip.open(opener: tab(2), focus: :background)
  strip.drop()
  expect sketch(strip) == "1 2* 7 3 4 5 6"
}

test "a tab that becomes active during a click is only scrolled to after the release" {
  var strip = strip_of(20)
  strip.start_drag(tab(20), at_x(560))
  strip.activate(tab(1))
  if each(true, false) { strip.close(tab(1), :command) }
  strip.drop()
  expect strip.tabs().last()?.id == tab(20) and strip.layout().scroll == 0
}

test "a link that opens during a click doesn't move a tab whose hand slipped onto a pinned one" {
  var strip = strip_of(4)
  strip.set_section(tab(1), :pinned)
  strip.start_drag(tab(2), at_x(40))
  strip.pointer_moved(at_x(39))
  _ = strip.open(opener: tab(1), focus: :background)
  strip.drop()
  expect sketch(strip) == "^1 5 2* 3 4"
}

test "a second press puts the first tab back" {
  var strip = strip_of(5, 600, headed)
  pull(edit strip, tab(1), 240)
  expect picture(strip) == "2@0 3@120 1@240 4@360 5@480"
  strip.start_drag(tab(5), Point { x: 500, y: 16 })
  expect picture(strip) == "1@0 2@120 3@240 4@360 5@480"
  expect strip.active() == tab(5) and strip.layout().dragged == tab(5)
  strip.drop()
  expect sketch(strip) == "1 2 3 4 5*"
}

test "a resize only cancels a drag if the width changes" {
  var strip = strip_of(5, 600, headed)
  pull(edit strip, tab(1), 240)
  strip.resize(600)
  expect strip.layout().dragged == tab(1) and picture(strip) == "2@0 3@120 1@240 4@360 5@480"
  strip.resize(500)
  layout = strip.layout()
  expect layout.dragged is none and sketch(strip) == "1* 2 3 4 5" and width(strip) == 98
  strip.drop()
  expect strip.layout() == layout
}
