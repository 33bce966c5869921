// Moving a whole group.

import tabstrip { GroupId, Metrics, Point }
import ./helpers { group, headed, picture, pull, seven, sketch }
import ./helpers { strip_of, tab, the_five, the_five_collapsed, width }

const eight = GroupId { number: 8 }

test "a group moves with its header, and the same tab stays active" {
  var strip = the_five()
  expect strip.move_group(seven, 3) == 3
  expect picture(strip) == "1@0 4@110 5@220 H7@330 2@380 3@490" and width(strip) == 108
  expect strip.active() == tab(5)
  expect strip.move_group(seven, 0) == 0
  expect picture(strip) == "H7@0 2@50 3@160 1@270 4@380 5@490" and strip.active() == tab(5)
}

test "a group moves without headers too, and stops at the ends" {
  (high, low) = each((99, -1), (Int.max_value(), Int.min_value()))
  var strip = the_five(Metrics {})
  expect strip.move_group(seven, 2) == 2 and sketch(strip) == "1 4 g7:2 g7:3 5*"
  expect strip.move_group(seven, high) == 3 and sketch(strip) == "1 4 5* g7:2 g7:3"
  expect strip.move_group(seven, low) == 0 and sketch(strip) == "g7:2 g7:3 1 4 5*"
  expect strip.move_group(eight, 0) fails :no_such_group(eight)
}

test "a collapsed group moves, and stays collapsed" {
  var strip = the_five_collapsed()
  expect strip.move_group(seven, 2) == 2
  expect sketch(strip) == "1 4 g7:2 g7:3 5*" and strip.is_collapsed(seven)
  expect picture(strip) == "1@0 4@184 H7@368 5@418" and width(strip) == 182
}

test "moving a group ends a spree, unless it fails" {
  var strip = the_five()
  strip.close(tab(1), :pointer)
  layout = strip.layout()
  expect strip.move_group(eight, 1) fails :no_such_group(eight)
  expect strip.is_in_spree() and strip.layout() == layout
  expect strip.move_group(seven, 1) == 1 and not strip.is_in_spree()
  expect picture(strip) == "4@0 H7@138 2@188 3@326 5@464" and width(strip) == 136
}

test "moving a group cancels a drag" {
  var strip = the_five()
  strip.start_drag(tab(4), Point { x: 400, y: 16 })
  strip.pointer_moved(Point { x: 520, y: 16 })
  expect strip.move_group(seven, 0) == 0
  strip.drop()
  expect sketch(strip) == "g7:2 g7:3 1 4* 5"
}

test "moving a group keeps a preview that's in it, and its tabs keep their openers" {
  var strip = strip_of(1, 600, headed)
  strip.set_section(tab(1), group(7))
  _ = strip.preview(opener: tab(1))
  _ = strip.open()
  expect strip.move_group(seven, 1) == 1
  expect strip.preview().replaced is none and sketch(strip) == "3 g7:1 g7:2 4?*"
  expect strip.tabs()[2].opener == tab(1)

  // One that's outside the group is still a preview.
  expect strip.move_group(seven, 2) == 2 and sketch(strip) == "3 4?* g7:1 g7:2"
}

test "moving the active tab's group scrolls to it" {
  var strip = strip_of(20, 600, headed)
  for number in [1, 2] { strip.set_section(tab(number), group(7)) }
  strip.activate(tab(1))
  expect strip.move_group(seven, 18) == 18
  expect strip.layout().scroll == 854 and picture(strip).ends_with(" H7@478 1@528 2@602")
}

test "a user who has scrolled away is only brought back if the active tab is in the group" {
  (active, scroll) = each((1, 0), (2, 124), (3, 500))
  var strip = strip_of(20, 600, headed)
  for number in [1, 2] { strip.set_section(tab(number), group(7)) }
  strip.activate(tab(1))
  strip.activate(tab(active))
  strip.scroll_by(500)
  expect strip.move_group(seven, 0) == 0
  expect strip.layout().scroll == scroll
}

test "a move to the index that a group has still ends a spree and a drag, and keeps a preview" {
  var strip = the_five()
  _ = strip.preview(opener: tab(2))
  strip.close(tab(5), :pointer)
  pull(edit strip, tab(4), -300)
  expect strip.move_group(seven, 1) == 1 and strip.layout().dragged is none
  strip.drop()
  expect sketch(strip) == "1 g7:2 g7:6 g7:3 4*" and not strip.is_in_spree()
}

test "a group stops after the pinned tabs" {
  var strip = the_five()
  for number in [4, 5] { strip.set_section(tab(number), :pinned) }
  expect strip.move_group(seven, each(-1, 0, 1, 2)) == 2
  expect sketch(strip) == "^4 ^5* g7:2 g7:3 1"
}

test "a group that would land inside another goes to its nearer end, or the right one on a tie" {
  (to, landed) = each((0, 0), (1, 0), (2, 4), (3, 4), (4, 4))
  var strip = strip_of(7, 600, headed)
  for number in 1..=6 {
    strip.set_section(tab(number), group(if number <= 2 { 7 } else { 8 }))
  }

  if each(false, true) { strip.collapse(eight, :command) }
  expect strip.move_group(seven, to) == landed
  expect sketch(strip)
    == if landed == 0 {
      "g7:1 g7:2 g8:3 g8:4 g8:5 g8:6 7*"
    } else {
      "g8:3 g8:4 g8:5 g8:6 g7:1 g7:2 7*"
    }
}

test "a group that has every tab stays where it is" {
  var strip = strip_of(2, 600, headed)
  for number in [1, 2] { strip.set_section(tab(number), group(7)) }
  expect strip.move_group(seven, each(-1, 0, 1)) == 0 and sketch(strip) == "g7:1 g7:2*"
}
