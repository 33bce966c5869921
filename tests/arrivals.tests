// Which tab takes the place of one that closes under the pointer, if the close expands a group.

import random
import tabstrip { Cause, Point, Strip }
import ./helpers { arriving, headed, picture, placed_tab, put_away, random_strip }
import ./helpers { seven, sketch, strip_of, tab, width }

// Returns tab 1, its links 2 to 4, and some more tabs. 2 is active, and 3 and 4 are put away in
// group 7.
fn with_hidden_siblings(more: Int) -> Strip {
  var strip = strip_of(1, 600, headed)
  for _ in 2..=4 { _ = strip.open(opener: tab(1)) }
  for _ in 0..more { _ = strip.open() }
  put_away(edit strip, [3, 4])
  strip.activate(tab(2))
  strip
}

test "the row slides past the tabs that a close brings out" {
  var strip = with_hidden_siblings(more: 1)
  point = Point { x: 350, y: 16 }
  strip.pointer_moved(point)
  strip.close(tab(2), :pointer)
  expect strip.active() == tab(3) and not strip.is_collapsed(seven)
  expect strip.layout().hit(point) == :close_button(tab(5))
  expect picture(strip).ends_with(" 3@-184 4@0 5@184") and width(strip) == 182
  strip.pointer_left()
  expect picture(strip) == "1@0 H7@138 3@188 4@326 5@464" and width(strip) == 136
}

test "if only hidden tabs followed the closed one, the one before it arrives" {
  var strip = with_hidden_siblings(more: 0)
  point = Point { x: 465, y: 16 }
  strip.pointer_moved(point)
  strip.close(tab(2), :pointer)
  expect strip.active() == tab(3) and strip.layout().hit(point) == :close_button(tab(1))
  expect picture(strip).starts_with("1@242 H7@484 3@534 ") and width(strip) == 240
}

test "if no other tab was shown, one that the close brings out arrives" {
  var strip = strip_of(3, 600, headed)
  strip.activate(tab(1))
  put_away(edit strip, [2, 3])
  strip.pointer_moved(Point { x: 220, y: 16 })
  strip.close(tab(1), :pointer)
  expect strip.active() == tab(2) and picture(strip).starts_with("H7@-50 2@0 ")
}

test "a tab that was shown takes the place of one that a command closes under the pointer" {
  var strip = with_hidden_siblings(more: 2)
  strip.close(tab(6), :pointer)
  point = Point { x: 400, y: 16 }
  strip.pointer_moved(point)
  expect picture(strip).contains(" 2@276 ")
  strip.close(tab(2), :command)
  expect strip.active() == tab(3) and strip.is_in_spree() and picture(strip).ends_with(" 5@276")
}

test "in any row, the next tab that was shown arrives, or else the previous one" (seed: u32) {
  var rng = random.new(seed), in_spree = random_strip(edit rng)
  in_spree.close(in_spree.open(), :pointer)
  by = each(Cause.all)
  for closed in in_spree.tabs() {
    var before = copy in_spree
    before.activate(closed.id)

    // A spree doesn't scroll to a tab that was active already, and the pointer has to reach it.
    before.scroll_by(placed_tab(before.layout(), closed.id).rect.x)
    x = placed_tab(before.layout(), closed.id).rect.x
    before.pointer_moved(Point { x, y: 16 })
    expect before.is_in_spree()
    var after = copy before
    after.close(closed.id, by)
    next = arriving(before, after, closed.id) else continue
    expect after.layout().tabs.first_where(one => one.rect.x == x)?.tab.id == next
  }
}

test "a tab that was shown takes the place of one that a command closes just after a dragged one" {
  var strip = with_hidden_siblings(more: 2)
  strip.start_drag(tab(6), Point { x: 500, y: 16 })
  strip.pointer_moved(Point { x: 174, y: 16 })
  expect picture(strip).contains(" 6@138 2@276 ")
  strip.activate(tab(2))
  strip.close(tab(2), :command)
  expect strip.active() == tab(3) and not strip.is_collapsed(seven)
  expect strip.layout().dragged == tab(6) and picture(strip).ends_with(" 4@0 6@138 5@276")
  strip.drop()
  expect sketch(strip) == "1 g7:3* g7:4 6 5"
}
