import tabstrip { Point }
import ./helpers { group, headed, picture, pull, seven, sketch }
import ./helpers { spans, strip_of, tab, the_five_collapsed, width }

fn at(x: Int) -> Point { Point { x, y: 10 } }

test "a dragged tab follows the pointer, and its neighbor makes way at halfway" {
  var strip = strip_of(3)
  strip.start_drag(tab(1), at(30))
  strip.pointer_moved(at(129))
  expect spans(strip) == [(99, 200), (200, 200), (400, 200)]
  strip.pointer_moved(at(130))
  expect spans(strip) == [(0, 200), (100, 200), (400, 200)]
  expect strip.layout().dragged == tab(1) and strip.layout().hit(at(130)) == :tab(tab(1))
  strip.drop()
  expect sketch(strip) == "2 1* 3" and strip.layout().dragged is none
}

test "a drag can't cross the line between pinned tabs and the rest" {
  var strip = strip_of(4)
  for number in [1, 2] { strip.set_section(tab(number), :pinned) }
  strip.start_drag(tab(1), at(10))
  strip.pointer_moved(at(0x7fff_ffff))
  expect spans(strip)[1] == (40, 40)
  strip.drop()
  strip.start_drag(tab(4), at(300))
  strip.pointer_moved(at(-0x8000_0000))
  strip.drop()
  expect sketch(strip) == "^2 ^1 4* 3"
}

test "a tab joins a group if it's dropped there, and not by passing through" {
  var strip = strip_of(3)
  for number in [2, 3] { strip.set_section(tab(number), group(1)) }
  strip.start_drag(tab(1), at(0))
  strip.pointer_moved(at(200))
  expect strip.layout().tabs[1].tab.section == group(1)
  goes_on = each(true, false)
  if goes_on { strip.pointer_moved(at(400)) }
  strip.drop()
  expect sketch(strip) == if goes_on { "g1:2 g1:3 1*" } else { "g1:2 g1:1* g1:3" }
}

test "a canceled drag changes no order, and nor does one whose tab has closed" {
  var strip = strip_of(3)
  strip.start_drag(tab(1), at(0))
  strip.pointer_moved(at(400))
  strip.cancel_drag()
  strip.drop()
  expect sketch(strip) == "1* 2 3"
  strip.start_drag(tab(1), at(0))
  strip.pointer_moved(at(400))
  strip.close(tab(1), :command)
  strip.drop()
  expect sketch(strip) == "2* 3"
}

test "a drag goes on while the strip scrolls and the pointer strays" {
  var strip = strip_of(20)
  strip.start_drag(tab(20), at(560))
  strip.pointer_left()
  strip.scroll_by(-400)
  strip.drop()
  expect strip.tabs()[11].id == tab(20)
}

test "a click on a half-hidden preview shows it, and neither moves nor keeps it" {
  var strip = strip_of(20)
  id = strip.preview(opener: tab(2)).id
  strip.scroll_by(40)
  strip.start_drag(id, at(5))
  strip.activate(id)
  _ = strip.open(opener: tab(1), focus: :background)
  strip.drop()
  expect sketch(strip).starts_with("1 22 2 21?* 3 ") and spans(strip)[3] == (0, 50)
}

test "a click doesn't end a spree, but a drop somewhere else does" {
  var strip = strip_of(6)
  strip.close(tab(3), :pointer)
  strip.start_drag(tab(1), at(10))
  strip.drop()
  expect strip.is_in_spree() and spans(strip)[0] == (0, 100)
  strip.start_drag(tab(1), at(10))
  strip.pointer_moved(each(at(110), Point { x: 10, y: 500 }))
  expect spans(strip)[0].1 == 100
  strip.drop()
  expect not strip.is_in_spree() and spans(strip)[0] == (0, 120)
}

test "a drag that has scrolled and is then canceled shows the tab where it goes back to" {
  var strip = strip_of(20)
  strip.start_drag(tab(20), at(560))
  strip.scroll_by(-400)
  strip.cancel_drag()
  expect spans(strip)[19] == (550, 50)
}

test "a second press before the release doesn't end a spree" {
  var strip = strip_of(6)
  strip.close(tab(3), :pointer)
  for _ in 0..2 { strip.start_drag(tab(1), at(10)) }
  strip.drop()
  expect strip.is_in_spree() and spans(strip)[0] == (0, 100)
}

test "a link that opens during a click doesn't move the tab, even if the hand has slipped" {
  var strip = strip_of(6)
  strip.start_drag(tab(2), at(198))
  strip.pointer_moved(at(201))
  _ = strip.open(opener: tab(2), focus: :background)
  strip.drop()
  expect sketch(strip) == "1 2* 7 3 4 5 6"
}

test "a tab that becomes active during a click is only scrolled to after the release" {
  var strip = strip_of(20)
  strip.start_drag(tab(20), at(560))
  strip.activate(tab(1))
  if each(true, false) { strip.close(tab(1), :command) }
  strip.drop()
  expect strip.tabs().last()?.id == tab(20) and strip.layout().scroll == 0
}

test "a link that opens during a click doesn't move a tab whose hand slipped onto a pinned one" {
  var strip = strip_of(4)
  strip.set_section(tab(1), :pinned)
  strip.start_drag(tab(2), at(40))
  strip.pointer_moved(at(39))
  _ = strip.open(opener: tab(1), focus: :background)
  strip.drop()
  expect sketch(strip) == "^1 5 2* 3 4"
}

test "a second press puts the first tab back" {
  var strip = strip_of(5, 600, headed)
  pull(edit strip, tab(1), 240)
  expect picture(strip) == "2@0 3@120 1@240 4@360 5@480"
  strip.start_drag(tab(5), Point { x: 500, y: 16 })
  expect picture(strip) == "1@0 2@120 3@240 4@360 5@480"
  expect strip.active() == tab(5) and strip.layout().dragged == tab(5)
  strip.drop()
  expect sketch(strip) == "1 2 3 4 5*"
}

test "a resize only cancels a drag if the width changes" {
  var strip = strip_of(5, 600, headed)
  pull(edit strip, tab(1), 240)
  strip.resize(600)
  expect strip.layout().dragged == tab(1) and picture(strip) == "2@0 3@120 1@240 4@360 5@480"
  strip.resize(500)
  layout = strip.layout()
  expect layout.dragged is none and sketch(strip) == "1* 2 3 4 5" and width(strip) == 98
  strip.drop()
  expect strip.layout() == layout
}

test "pressing a hidden tab expands its group, at the widths that the tabs had" {
  var strip = the_five_collapsed()
  strip.start_drag(tab(2), Point { x: 200, y: 16 })
  expect not strip.is_collapsed(seven) and width(strip) == 182
  expect picture(strip).starts_with("1@0 H7@184 2@234 3@418 ")
  strip.drop()
  expect picture(strip).starts_with("1@0 H7@110 2@160 ") and width(strip) == 108
}
