import tabstrip { GroupId, Metrics, PlacedHeader, Point, Rect }
import ./helpers { group, headed, picture, pull, seven, sketch, strip_of, tab, the_five, width }

test "a header stands just before its group, and the tabs share what's left" {
  strip = the_five()
  layout = strip.layout()
  expect picture(strip) == "1@0 H7@110 2@160 3@270 4@380 5@490" and width(strip) == 108
  expect layout.content_width == 598
  rect = Rect { x: 110, y: 0, width: 48, height: 32 }
  expect layout.headers == [PlacedHeader { group: seven, rect, is_collapsed: false }]
  expect layout.hit(Point { x: each(110, 120, 157), y: 16 }) == :header(seven)
  expect layout.hit(Point { x: each(109, 158), y: 16 }) is none
}

test "with a header width of 0, there are no headers" {
  strip = the_five(Metrics {})
  expect picture(strip) == "1@0 2@120 3@240 4@360 5@480" and width(strip) == 118
}

test "a header stays before its group's first tab, and goes with the last" {
  var strip = the_five()
  strip.set_section(tab(4), group(8))
  expect picture(strip) == "1@0 H7@100 2@150 3@250 H8@350 4@400 5@500"
  strip.close(tab(2), :command)
  strip.set_section(tab(4), :pinned)
  expect picture(strip) == "4@0 1@42 H7@212 3@262 5@432"
  strip.close(tab(3), :command)
  expect strip.layout().headers.is_empty()
}

test "scrolling to a group's first tab shows its header too, if both fit" {
  (room, scroll) = each((600, 0), (122, 0), (121, 50), (10, 50))
  var strip = strip_of(20, room, headed)
  for number in [1, 2] { strip.set_section(tab(number), group(7)) }
  strip.activate(tab(1))
  expect strip.layout().scroll == scroll
  expect picture(strip).starts_with("H7@{-scroll} 1@{50 - scroll} ")
}

test "a user who scrolls just a header away isn't pulled back, and hasn't left its tab" {
  var strip = strip_of(20, 600, headed)
  strip.set_section(tab(2), group(7))
  strip.activate(tab(2))
  strip.scroll_by(40)
  _ = strip.open(focus: :background)
  expect picture(strip).starts_with("1@-114 H7@-40 2@10 ")
  expect strip.layout().hit(Point { x: -1, y: 16 }) is none
  strip.close(tab(1), :command)
  expect picture(strip).starts_with("H7@0 2@50 ")
}

test "the row slides past a header to bring the next close button under the pointer" {
  var strip = the_five()
  point = Point { x: 90, y: 16 }
  strip.pointer_moved(point)
  for (closed, after) in [
    (1, "H7@-50 2@0 3@110 4@220 5@330"),
    (2, "H7@-50 3@0 4@110 5@220"),
    (3, "4@0 5@110"),
  ] {
    expect strip.layout().hit(point) == :close_button(tab(closed))
    strip.close(tab(closed), :pointer)
    expect picture(strip) == after and width(strip) == 108
  }
}

test "at the end of the row, the previous close button arrives from beyond a header" {
  var strip = the_five()
  strip.set_section(tab(5), group(8))
  strip.close(tab(5), :pointer)
  expect picture(strip) == "1@150 H7@250 2@300 3@400 4@500"
}

test "in a spree, tabs that open or close by themselves don't move the header that's aimed at" {
  var strip = the_five()
  strip.close(tab(5), :pointer)
  point = Point { x: 230, y: 16 }
  strip.pointer_moved(point)
  _ = strip.open(opener: tab(1), focus: :background)
  expect picture(strip) == "1@0 6@110 H7@220 2@270 3@380 4@490"
  for number in [1, 2, 6] { strip.close(tab(number), :command) }
  expect picture(strip) == "H7@220 3@270 4@380"
  strip.close(tab(3), :command)
  expect picture(strip) == "4@220"
}

test "a tab that's pulled past a header joins that group, but not by less than half its width" {
  var strip = the_five()
  pull(edit strip, tab(1), each(50, 53))
  strip.drop()
  expect sketch(strip) == "1* g7:2 g7:3 4 5"
  pull(edit strip, tab(1), each(54, 70))
  strip.drop()
  expect sketch(strip) == "g7:1* g7:2 g7:3 4 5" and picture(strip).starts_with("H7@0 1@50 2@160 ")
}

test "a first tab that's pulled before its header leaves the group, and that ends a spree" {
  var strip = the_five()
  strip.close(tab(1), :pointer)
  strip.scroll_by(-50)
  pull(edit strip, tab(2), -54)
  expect picture(strip) == "2@0 H7@110 3@160 4@270 5@380"
  strip.drop()
  expect sketch(strip) == "2* g7:3 4 5" and not strip.is_in_spree()
}

test "a group's only tab takes its header along, until it would join another group" {
  var strip = the_five()
  strip.set_section(tab(1), group(8))
  pull(edit strip, tab(1), 320)
  expect picture(strip) == "H7@0 2@50 3@150 4@250 H8@320 1@370 5@500"
  expect strip.layout().hit(Point { x: 325, y: 16 }) == :header(GroupId { number: 8 })
  strip.pointer_moved(Point { x: 130, y: 16 })
  expect picture(strip) == "H7@0 2@50 1@150 3@250 4@350 5@450"
  strip.drop()
  expect sketch(strip) == "g7:2 g7:1* g7:3 4 5"
}

test "a group's only tab doesn't join the next group by being pulled away from it" {
  var strip = the_five()
  strip.set_section(tab(1), group(8))
  pull(edit strip, tab(1), each(-49, -300))
  strip.drop()
  expect sketch(strip) == "g8:1* g7:2 g7:3 4 5"
}

test "a group's only tab lands before a header or joins it, by the side that it's pulled to" {
  (x, order, drawn, tab_width) = each(
    (150, "1 g8:5* g7:2 g7:3 4", "1@0 H8@100 5@150 H7@250 2@300 3@400 4@500", 98),
    (159, "1 g8:5* g7:2 g7:3 4", "1@0 H8@100 5@150 H7@250 2@300 3@400 4@500", 98),
    (160, "1 g7:5* g7:2 g7:3 4", "1@0 H7@110 5@160 2@270 3@380 4@490", 108),
    (161, "1 g7:5* g7:2 g7:3 4", "1@0 H7@110 5@160 2@270 3@380 4@490", 108),
  )

  var strip = the_five()
  strip.set_section(tab(5), group(8))
  expect picture(strip).ends_with(" 5@500") and width(strip) == 98
  strip.start_drag(tab(5), Point { x: 510, y: 16 })
  strip.pointer_moved(Point { x, y: 16 })
  strip.drop()
  expect sketch(strip) == order and picture(strip) == drawn and width(strip) == tab_width
}

test "the side decides for a pull to the right too" {
  (distance, order) = each((99, "2 g8:1* g7:3 4 5"), (100, "2 g7:1* g7:3 4 5"))
  var strip = the_five()
  strip.set_section(tab(2), :loose)
  strip.set_section(tab(1), group(8))
  pull(edit strip, tab(1), distance)
  strip.drop()
  expect sketch(strip) == order
}

test "a group's only tab can be pulled before a header that starts the row" {
  var strip = the_five()
  strip.close(tab(1), :command)
  strip.set_section(tab(5), group(8))
  pull(edit strip, tab(5), -900)
  strip.drop()
  expect sketch(strip) == "g8:5* g7:2 g7:3 4"
}

test "a group's only tab that's just before a header joins it once it's pulled half its width" {
  (distance, section) = each((0, 8), (48, 8), (49, 7))
  var strip = the_five()
  strip.set_section(tab(1), group(8))
  pull(edit strip, tab(1), distance)
  strip.drop()
  expect sketch(strip) == "g{section}:1* g7:2 g7:3 4 5"
}

test "a link that opens before a header doesn't take a dragged tab out of that group" {
  var strip = the_five()
  strip.move(tab(5), 0)
  pull(edit strip, tab(5), 160)
  _ = strip.open(opener: tab(1), focus: :background)
  strip.drop()
  expect sketch(strip) == "1 6 g7:5* g7:2 g7:3 4"
}

test "a pinned tab can't be pulled past a header" {
  var strip = the_five()
  strip.set_section(tab(1), :pinned)
  pull(edit strip, tab(1), 50)
  strip.drop()
  expect sketch(strip) == "^1* g7:2 g7:3 4 5"
}
