// How a dragged tab joins, leaves and passes groups.

import tabstrip { GroupId, Point }
import ./helpers { at_x, group, picture, pull, seven, sketch }
import ./helpers { strip_of, tab, the_five, the_five_collapsed, width }

test "a tab joins a group if it's dropped there, and not by passing through" {
  var strip = strip_of(3)
  for number in [2, 3] { strip.set_section(tab(number), group(1)) }
  strip.start_drag(tab(1), at_x(0))
  strip.pointer_moved(at_x(200))
  expect strip.layout().tabs[1].tab.section == group(1)
  goes_on = each(true, false)
  if goes_on { strip.pointer_moved(at_x(400)) }
  strip.drop()
  expect sketch(strip) == if goes_on { "g1:2 g1:3 1*" } else { "g1:2 g1:1* g1:3" }
}

test "a tab that's pulled past a header joins that group, but not by less than half its width" {
  var strip = the_five()
  pull(edit strip, tab(1), each(50, 53))
  strip.drop()
  expect sketch(strip) == "1* g7:2 g7:3 4 5"
  pull(edit strip, tab(1), each(54, 70))
  strip.drop()
  expect sketch(strip) == "g7:1* g7:2 g7:3 4 5" and picture(strip).starts_with("H7@0 1@50 2@160 ")
}

test "a first tab that's pulled before its header leaves the group, and that ends a spree" {
  var strip = the_five()
  strip.close(tab(1), :pointer)
  strip.scroll_by(-50)
  pull(edit strip, tab(2), -54)
  expect picture(strip) == "2@0 H7@110 3@160 4@270 5@380"
  strip.drop()
  expect sketch(strip) == "2* g7:3 4 5" and not strip.is_in_spree()
}

test "a group's only tab takes its header along, until it would join another group" {
  var strip = the_five()
  strip.set_section(tab(1), group(8))
  pull(edit strip, tab(1), 320)
  expect picture(strip) == "H7@0 2@50 3@150 4@250 H8@320 1@370 5@500"
  expect strip.layout().hit(Point { x: 325, y: 16 }) == :header(GroupId { number: 8 })
  strip.pointer_moved(Point { x: 130, y: 16 })
  expect picture(strip) == "H7@0 2@50 1@150 3@250 4@350 5@450"
  strip.drop()
  expect sketch(strip) == "g7:2 g7:1* g7:3 4 5"
}

test "a group's only tab doesn't join the next group by being pulled away from it" {
  var strip = the_five()
  strip.set_section(tab(1), group(8))
  pull(edit strip, tab(1), each(-49, -300))
  strip.drop()
  expect sketch(strip) == "g8:1* g7:2 g7:3 4 5"
}

test "a group's only tab lands before a header or joins it, by the side that it's pulled to" {
  (x, order, drawn, tab_width) = each(
    (150, "1 g8:5* g7:2 g7:3 4", "1@0 H8@100 5@150 H7@250 2@300 3@400 4@500", 98),
    (159, "1 g8:5* g7:2 g7:3 4", "1@0 H8@100 5@150 H7@250 2@300 3@400 4@500", 98),
    (160, "1 g7:5* g7:2 g7:3 4", "1@0 H7@110 5@160 2@270 3@380 4@490", 108),
    (161, "1 g7:5* g7:2 g7:3 4", "1@0 H7@110 5@160 2@270 3@380 4@490", 108),
  )

  var strip = the_five()
  strip.set_section(tab(5), group(8))
  expect picture(strip).ends_with(" 5@500") and width(strip) == 98
  strip.start_drag(tab(5), Point { x: 510, y: 16 })
  strip.pointer_moved(Point { x, y: 16 })
  strip.drop()
  expect sketch(strip) == order and picture(strip) == drawn and width(strip) == tab_width
}

test "the side decides for a pull to the right too" {
  (distance, order) = each((99, "2 g8:1* g7:3 4 5"), (100, "2 g7:1* g7:3 4 5"))
  var strip = the_five()
  strip.set_section(tab(2), :loose)
  strip.set_section(tab(1), group(8))
  pull(edit strip, tab(1), distance)
  strip.drop()
  expect sketch(strip) == order
}

test "a group's only tab can be pulled before a header that starts the row" {
  var strip = the_five()
  strip.close(tab(1), :command)
  strip.set_section(tab(5), group(8))
  pull(edit strip, tab(5), -900)
  strip.drop()
  expect sketch(strip) == "g8:5* g7:2 g7:3 4"
}

test "a group's only tab that's just before a header joins it once it's pulled half its width" {
  (distance, section) = each((0, 8), (48, 8), (49, 7))
  var strip = the_five()
  strip.set_section(tab(1), group(8))
  pull(edit strip, tab(1), distance)
  strip.drop()
  expect sketch(strip) == "g{section}:1* g7:2 g7:3 4 5"
}

test "a link that opens before a header doesn't take a dragged tab out of that group" {
  var strip = the_five()
  strip.move(tab(5), 0)
  pull(edit strip, tab(5), 160)
  _ = strip.open(opener: tab(1), focus: :background)
  strip.drop()
  expect sketch(strip) == "1 6 g7:5* g7:2 g7:3 4"
}

test "a pinned tab can't be pulled past a header" {
  var strip = the_five()
  strip.set_section(tab(1), :pinned)
  pull(edit strip, tab(1), 50)
  strip.drop()
  expect sketch(strip) == "^1* g7:2 g7:3 4 5"
}

test "a dragged tab passes a collapsed group in one step, and doesn't join it" {
  var strip = the_five_collapsed()
  pull(edit strip, tab(1), 100)
  strip.drop()
  expect sketch(strip) == "g7:2 g7:3 1* 4 5" and picture(strip) == "H7@0 1@50 4@234 5@418"
  pull(edit strip, tab(1), -91)
  strip.drop()
  expect sketch(strip) == "1* g7:2 g7:3 4 5"
}

test "a tab that has been dragged past a group stays past it as that changes" {
  var strip = the_five_collapsed()
  pull(edit strip, tab(1), 100)
  match each(0..3) {
    0 => strip.activate(tab(2))
    1 => _ = strip.open(opener: tab(3), focus: :background)
    else => for number in [3, 2] { strip.close(tab(number), :command) }
  }

  strip.drop()
  expect strip.tabs()[strip.tabs().size - 3].id == tab(1)
}

test "a group that expands during a click doesn't move the pressed tab" {
  var strip = the_five_collapsed()
  pull(edit strip, tab(each(2, 4)), 0)
  strip.activate(tab(3))
  strip.drop()
  expect sketch(strip) == "1 g7:2 g7:3* 4 5" and width(strip) == 108
}

test "pressing a hidden tab expands its group, at the widths that the tabs had" {
  var strip = the_five_collapsed()
  strip.start_drag(tab(2), Point { x: 200, y: 16 })
  expect not strip.is_collapsed(seven) and width(strip) == 182
  expect picture(strip).starts_with("1@0 H7@184 2@234 3@418 ")
  strip.drop()
  expect picture(strip).starts_with("1@0 H7@110 2@160 ") and width(strip) == 108
}
