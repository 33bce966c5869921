// Which tab takes the place of one that closes under the pointer.

import random
import tabstrip { Cause, Metrics, Point, Strip }
import ./helpers { aim_at, arriving, group, headed, picture, placed_tab, put_away, random_strip }
import ./helpers { seven, sketch, spans, strip_of, tab, the_five, the_five_collapsed, width }

test "clicking in one place closes every tab, and no width changes" {
  count = each(1, 2, 7, 20)
  target = tab(each(1..=count))
  var strip = strip_of(count, 600, Metrics {})
  strip.activate(target)
  held = width(strip)
  point = aim_at(edit strip, target)
  for _ in 0..count {
    expect width(strip) == held
    :close_button(id) = strip.layout().hit(point) else panic("no close button arrived")
    strip.close(id, :pointer)
  }

  expect not strip.is_in_spree() and strip.layout().scroll == 0
}

test "closing the last tab slides the row over until the pointer leaves" {
  var strip = strip_of(4)
  strip.close(tab(4), :pointer)
  expect spans(strip) == [(150, 150), (300, 150), (450, 150)] and strip.layout().scroll == -150
  strip.scroll_by(-1)
  expect strip.layout().scroll == -150
  strip.scroll_by(1)
  expect strip.layout().scroll == -149
  strip.pointer_left()
  expect spans(strip) == [(0, 200), (200, 200), (400, 200)]
}

test "a pinned tab isn't brought under the pointer" {
  var strip = strip_of(2)
  strip.set_section(tab(1), :pinned)
  strip.close(tab(2), :pointer)
  expect spans(strip) == [(0, 40)]
}

test "pinned tabs that have scrolled away aren't brought under the pointer" {
  var strip = strip_of(23)
  for number in 1..=3 { strip.set_section(tab(number), :pinned) }
  strip.activate(tab(4))
  point = aim_at(edit strip, tab(4))
  for number in 4..=23 { strip.close(tab(number), :pointer) }
  expect strip.layout().hit(point) is none
  strip.pointer_left()
  expect spans(strip)[0] == (0, 40)
}

test "in an app that drags on every press, the close button follows a hand that slips" {
  var strip = strip_of(6)
  (target, slip) = each((2, -5), (2, 0), (2, 5), (6, -5), (6, 0))
  var point = aim_at(edit strip, tab(target))
  for _ in 0..4 {
    expect width(strip) == 100
    :close_button(id) = strip.layout().hit(point) else panic("no close button arrived")
    strip.start_drag(id, point)
    point.x += slip
    strip.pointer_moved(point)
    expect strip.layout().hit(point) == :close_button(id)
    strip.close(id, :pointer)
    strip.drop()
  }
}

test "a close in the middle of a drag brings the next tab to where the closed one was drawn" {
  var strip = strip_of(6)
  strip.start_drag(tab(1), Point { x: 0, y: 0 })
  strip.pointer_moved(Point { x: 210, y: 0 })  // That shows 2 3 1 4 5 6, with 1 at 210.
  (closed, arriving, x) = each((1, 4, 210), (3, 2, 100), (5, 6, 400), (6, 5, 500))
  strip.close(tab(closed), :pointer)
  placed = strip.layout().tabs.first_where(other => other.rect.x == x)
  expect placed?.tab.id == tab(arriving) and width(strip) == 100
}

test "the row slides past a header to bring the next close button under the pointer" {
  var strip = the_five()
  point = Point { x: 90, y: 16 }
  strip.pointer_moved(point)
  for (closed, after) in [
    (1, "H7@-50 2@0 3@110 4@220 5@330"),
    (2, "H7@-50 3@0 4@110 5@220"),
    (3, "4@0 5@110"),
  ] {
    expect strip.layout().hit(point) == :close_button(tab(closed))
    strip.close(tab(closed), :pointer)
    expect picture(strip) == after and width(strip) == 108
  }
}

test "at the end of the row, the previous close button arrives from beyond a header" {
  var strip = the_five()
  strip.set_section(tab(5), group(8))
  strip.close(tab(5), :pointer)
  expect picture(strip) == "1@150 H7@250 2@300 3@400 4@500"
}

test "the close button that arrives is the next shown tab's, or else the previous one's" {
  var strip = the_five_collapsed()
  point = aim_at(edit strip, tab(each(1, 4)))
  for _ in 0..3 {
    :close_button(id) = strip.layout().hit(point) else panic("no close button arrived")
    expect id.number is 1 | 4 | 5
    strip.close(id, :pointer)
  }

  // The last of those left only hidden tabs, so the group has expanded.
  expect strip.layout().hit(point) is some(:close_button(_)) and width(strip) == 182
}

test "the heir's group only brings a close button under the pointer if no other tab was shown" {
  var strip = the_five()
  link = strip.open(opener: tab(3))
  strip.set_section(link, :loose)
  (to, closed, arriving) = each((1, 0, 4), (5, 2, 1), (5, 3, 3))
  for number in [4, 5, 1][..closed] { strip.close(tab(number), :command) }
  strip.move(link, to)
  strip.collapse(seven, :command)
  point = aim_at(edit strip, link)
  strip.close(link, :pointer)
  expect strip.active() == tab(3) and strip.layout().hit(point) == :close_button(tab(arriving))
}

// Returns tab 1, its links 2 to 4, and some more tabs. 2 is active, and 3 and 4 are put away in
// group 7.
fn with_hidden_siblings(more: Int) -> Strip {
  var strip = strip_of(1, 600, headed)
  for _ in 2..=4 { _ = strip.open(opener: tab(1)) }
  for _ in 0..more { _ = strip.open() }
  put_away(edit strip, [3, 4])
  strip.activate(tab(2))
  strip
}

test "the row slides past the tabs that a close brings out" {
  var strip = with_hidden_siblings(more: 1)
  point = Point { x: 350, y: 16 }
  strip.pointer_moved(point)
  strip.close(tab(2), :pointer)
  expect strip.active() == tab(3) and not strip.is_collapsed(seven)
  expect strip.layout().hit(point) == :close_button(tab(5))
  expect picture(strip).ends_with(" 3@-184 4@0 5@184") and width(strip) == 182
  strip.pointer_left()
  expect picture(strip) == "1@0 H7@138 3@188 4@326 5@464" and width(strip) == 136
}

test "if only hidden tabs followed the closed one, the one before it arrives" {
  var strip = with_hidden_siblings(more: 0)
  point = Point { x: 465, y: 16 }
  strip.pointer_moved(point)
  strip.close(tab(2), :pointer)
  expect strip.active() == tab(3) and strip.layout().hit(point) == :close_button(tab(1))
  expect picture(strip).starts_with("1@242 H7@484 3@534 ") and width(strip) == 240
}

test "if no other tab was shown, one that the close brings out arrives" {
  var strip = strip_of(3, 600, headed)
  strip.activate(tab(1))
  put_away(edit strip, [2, 3])
  strip.pointer_moved(Point { x: 220, y: 16 })
  strip.close(tab(1), :pointer)
  expect strip.active() == tab(2) and picture(strip).starts_with("H7@-50 2@0 ")
}

test "a tab that was shown takes the place of one that a command closes under the pointer" {
  var strip = with_hidden_siblings(more: 2)
  strip.close(tab(6), :pointer)
  point = Point { x: 400, y: 16 }
  strip.pointer_moved(point)
  expect picture(strip).contains(" 2@276 ")
  strip.close(tab(2), :command)
  expect strip.active() == tab(3) and strip.is_in_spree() and picture(strip).ends_with(" 5@276")
}

test "a tab that was shown takes the place of one that a command closes just after a dragged one" {
  var strip = with_hidden_siblings(more: 2)
  strip.start_drag(tab(6), Point { x: 500, y: 16 })
  strip.pointer_moved(Point { x: 174, y: 16 })
  expect picture(strip).contains(" 6@138 2@276 ")
  strip.activate(tab(2))
  strip.close(tab(2), :command)
  expect strip.active() == tab(3) and not strip.is_collapsed(seven)
  expect strip.layout().dragged == tab(6) and picture(strip).ends_with(" 4@0 6@138 5@276")
  strip.drop()
  expect sketch(strip) == "1 g7:3* g7:4 6 5"
}

test "in any row, the next tab that was shown arrives, or else the previous one" (seed: u32) {
  var rng = random.new(seed), in_spree = random_strip(edit rng)
  in_spree.close(in_spree.open(), :pointer)
  by = each(Cause.all)
  for closed in in_spree.tabs() {
    var before = copy in_spree
    before.activate(closed.id)

    // A spree doesn't scroll to a tab that was active already, and the pointer has to reach it.
    before.scroll_by(placed_tab(before.layout(), closed.id).rect.x)
    x = placed_tab(before.layout(), closed.id).rect.x
    before.pointer_moved(Point { x, y: 16 })
    expect before.is_in_spree()
    var after = copy before
    after.close(closed.id, by)
    next = arriving(before, after, closed.id) else continue
    expect after.layout().tabs.first_where(one => one.rect.x == x)?.tab.id == next
  }
}
