// What starts and ends a spree, and what holds still until it does.

import tabstrip { Metrics, Point, Strip }
import ./helpers { aim_at, at_x, group, headed, picture, put_away, seven }
import ./helpers { sketch, spans, strip_of, tab, the_five, the_five_collapsed, width }

// Six tabs of 100 pixels, of which the pointer has just closed the third.
fn in_spree() -> Strip {
  var strip = strip_of(6)
  _ = aim_at(edit strip, tab(3))
  strip.close(tab(3), :pointer)
  strip
}

test "a key doesn't start a spree, even with the pointer on the tab" {
  var strip = strip_of(6)
  _ = aim_at(edit strip, tab(3))
  strip.close(tab(3), :command)
  expect width(strip) == 120
}

test "closing a hidden tab counts as a command" {
  var strip = the_five_collapsed()
  strip.close(tab(2), :pointer)
  strip.close(tab(3), :pointer)
  expect not strip.is_in_spree() and picture(strip) == "1@0 4@200 5@400"
}

test "a spree lasts while the user could still be closing tabs" {
  var strip = in_spree()
  match each(0..8) {
    0 => strip.pointer_moved(Point { x: -16, y: -16 })
    1 => strip.pointer_moved(Point { x: 615, y: 47 })
    2 => strip.resize(600)
    3 => strip.activate(tab(1))
    4 => strip.close(tab(1), :command)
    5 => for _ in 0..3 { _ = strip.open(focus: :background) }
    6 => strip.mark_edited(tab(1))
    else => strip.scroll_by(10)
  }

  expect strip.is_in_spree() and width(strip) == 100
}

test "a spree ends when the pointer leaves, or the user turns to something else" {
  var strip = in_spree()
  match each(0..7) {
    0 => strip.pointer_moved(each(Point { x: -17, y: 0 }, Point { x: 616, y: 0 }))
    1 => strip.pointer_moved(each(Point { x: 0, y: -17 }, Point { x: 0, y: 48 }))
    2 => strip.pointer_left()
    3 => strip.resize(601)
    4 => strip.move(tab(1), 1)
    5 => strip.set_section(tab(1), group(1))
    else => {
      strip.close(tab(1), :pointer)
      _ = if each(true, false) { strip.open() } else { strip.preview().id }
    }
  }

  expect not strip.is_in_spree() and width(strip) == 120
}

test "a click doesn't end a spree, but a drop somewhere else does" {
  var strip = strip_of(6)
  strip.close(tab(3), :pointer)
  strip.start_drag(tab(1), at_x(10))
  strip.drop()
  expect strip.is_in_spree() and spans(strip)[0] == (0, 100)
  strip.start_drag(tab(1), at_x(10))
  strip.pointer_moved(each(at_x(110), Point { x: 10, y: 500 }))
  expect spans(strip)[0].1 == 100
  strip.drop()
  expect not strip.is_in_spree() and spans(strip)[0] == (0, 120)
}

test "a second press before the release doesn't end a spree" {
  var strip = strip_of(6)
  strip.close(tab(3), :pointer)
  for _ in 0..2 { strip.start_drag(tab(1), at_x(10)) }
  strip.drop()
  expect strip.is_in_spree() and spans(strip)[0] == (0, 100)
}

test "tabs that open or close by themselves don't move the one that's aimed at" {
  var strip = in_spree()
  point = aim_at(edit strip, tab(5))
  _ = strip.open(opener: tab(1), focus: :background)
  expect strip.layout().hit(point) == :close_button(tab(5))
  for number in [1, 2, 4] { strip.close(tab(number), :command) }
  expect strip.layout().hit(point) == :close_button(tab(5))
}

test "in a spree, tabs that open or close by themselves don't move the header that's aimed at" {
  var strip = the_five()
  strip.close(tab(5), :pointer)
  point = Point { x: 230, y: 16 }
  strip.pointer_moved(point)
  _ = strip.open(opener: tab(1), focus: :background)
  expect picture(strip) == "1@0 6@110 H7@220 2@270 3@380 4@490"
  for number in [1, 2, 6] { strip.close(tab(number), :command) }
  expect picture(strip) == "H7@220 3@270 4@380"
  strip.close(tab(3), :command)
  expect picture(strip) == "4@220"
}

test "a header that's tapped stays put as tabs open and close, though the row has scrolled" {
  var strip = strip_of(20, 600, headed)
  for number in 18..=20 { strip.set_section(tab(number), group(7)) }
  strip.collapse(seven, :pointer)
  _ = strip.open(opener: tab(1), focus: :background)
  strip.close(tab(18), :command)
  expect picture(strip).ends_with(" 17@256 H7@330")
}

test "a group that expands for the active tab doesn't move the tab that's aimed at" {
  var strip = the_five()
  link = strip.open(opener: tab(3))
  strip.move(link, 5)
  strip.collapse(seven, :pointer)
  point = aim_at(edit strip, tab(4))
  if each(true, false) { strip.close(link, :command) } else { strip.activate(tab(3)) }
  expect strip.active() == tab(3) and strip.layout().hit(point) == :close_button(tab(4))
}

test "a row that has slid over doesn't jump back when the pointer is just beside it" {
  var strip = strip_of(6)
  for number in [6, 5, 4] { strip.close(tab(number), :pointer) }
  point = Point { x: 290, y: 10 }
  strip.pointer_moved(point)
  if each(true, false) { _ = strip.open(focus: :background) } else { strip.close(tab(2), :command) }
  expect strip.layout().hit(point) is none and spans(strip)[0] == (300, 100)
}

test "a distant heir is only scrolled to when the spree is over" {
  var strip = strip_of(20)
  child = strip.open(opener: tab(1))
  strip.move(child, 18)
  point = aim_at(edit strip, child)
  strip.close(child, :pointer)
  strip.activate(tab(1))
  strip.scroll_by(0)
  expect sketch(strip).starts_with("1* ") and strip.layout().hit(point) == :close_button(tab(19))
  strip.pointer_left()
  expect strip.layout().scroll == 0
}

test "a spree far from the active tab doesn't end by jumping to it" {
  var strip = strip_of(20)
  strip.scroll_by(-400)
  strip.close(tab(2), :pointer)
  strip.pointer_left()
  expect strip.layout().scroll == 0
}

test "a wheel that can't move the row doesn't stop a distant heir from being shown" {
  var strip = strip_of(20)
  child = strip.open(opener: tab(1))
  strip.move(child, 19)
  strip.scroll_by(1000)
  strip.close(child, :pointer)
  strip.scroll_by(10)
  strip.pointer_left()
  expect strip.layout().scroll == 0
}

test "if the active tab closes by itself, its heir is only scrolled to when the spree is over" {
  var strip = strip_of(20)
  strip.scroll_by(-400)
  point = aim_at(edit strip, tab(2))
  strip.close(tab(2), :pointer)
  strip.close(tab(20), :command)
  expect strip.layout().hit(point) == :close_button(tab(3))
  strip.pointer_left()
  expect spans(strip).last() == (550, 50)
}

test "asking for the active tab in a spree shows it when the spree is over" {
  var strip = strip_of(20)
  strip.scroll_by(-400)
  strip.close(tab(2), :pointer)
  strip.activate(tab(20))
  expect strip.layout().scroll == 0
  strip.pointer_left()
  expect spans(strip).last() == (550, 50)
}

test "a tab that's activated under a press is only scrolled to when the spree is over" {
  var strip = strip_of(20, 600, Metrics {})
  strip.close(tab(19), :pointer)
  strip.start_drag(tab(20), Point { x: 470, y: 16 })
  strip.activate(tab(1))
  strip.drop()
  expect strip.is_in_spree() and picture(strip).starts_with("1@-878 ")
  strip.pointer_left()
  expect picture(strip).starts_with("1@0 ")
}

// Returns a spree in which keys have closed every tab after 13, with the pointer past the row's
// end.
fn nearly_stranded() -> Strip {
  var strip = strip_of(20, 600, Metrics {})
  strip.pointer_moved(Point { x: 510, y: 16 })
  strip.close(tab(19), :pointer)
  strip.pointer_moved(Point { x: 590, y: 16 })
  for number in [20, 18, 17, 16, 15, 14] { strip.close(tab(number), :command) }
  strip
}

test "closing tabs by a key ends a spree once no tab is wholly in view" {
  var strip = nearly_stranded()
  expect strip.is_in_spree() and strip.active() == tab(13) and picture(strip).ends_with(" 13@10")
  strip.close(tab(13), :command)
  expect not strip.is_in_spree() and strip.layout().scroll == 286
  expect strip.active() == tab(12) and picture(strip).ends_with(" 12@528")
}

test "a spree goes on with no tab wholly in view if the pointer is on one, or the gap after it" {
  var strip = nearly_stranded()
  strip.pointer_moved(Point { x: each(0, 9), y: 16 })
  strip.close(tab(13), :command)
  expect strip.is_in_spree() and picture(strip).ends_with(" 12@-64")
}

test "a spree that a key ends under a press isn't resumed" {
  var strip = nearly_stranded()
  strip.start_drag(tab(12), Point { x: 5, y: 16 })
  (x, resumes) = each((9, true), (10, false))
  strip.pointer_moved(Point { x, y: 16 })
  strip.close(tab(13), :command)
  expect strip.layout().dragged == tab(12) and strip.layout().scroll == 878
  strip.drop()
  expect strip.is_in_spree() == resumes
}

test "a key that closes the last unpinned tab brings back pinned ones that have scrolled away" {
  var strip = strip_of(23)
  for number in 1..=3 { strip.set_section(tab(number), :pinned) }
  strip.activate(tab(4))
  _ = aim_at(edit strip, tab(4))
  for number in 4..=22 { strip.close(tab(number), :pointer) }
  strip.close(tab(23), :command)
  expect not strip.is_in_spree() and spans(strip)[0] == (0, 40)
}

test "a pinned tab that's in view keeps a spree going" {
  var strip = strip_of(4, 600, headed)
  strip.set_section(tab(1), :pinned)
  strip.pointer_moved(Point { x: 210, y: 16 })
  strip.close(tab(2), :pointer)
  strip.pointer_moved(Point { x: 590, y: 16 })
  for number in [3, 4] { strip.close(tab(number), :command) }
  expect strip.is_in_spree() and picture(strip) == "1@0"
}

test "a header that's in view doesn't keep a spree going" {
  var strip = strip_of(5, 600, headed)
  put_away(edit strip, [3])
  strip.pointer_moved(Point { x: 260, y: 16 })
  strip.close(tab(2), :pointer)
  strip.pointer_moved(Point { x: 590, y: 16 })
  strip.close(tab(5), :command)
  expect strip.is_in_spree() and picture(strip) == "1@-50 H7@88 4@138"
  strip.close(tab(4), :command)
  expect not strip.is_in_spree() and picture(strip) == "1@0 H7@242" and width(strip) == 240
}
