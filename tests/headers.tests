import tabstrip { Metrics, PlacedHeader, Point, Rect }
import ./helpers { group, headed, picture, seven, strip_of, tab, the_five, width }

test "a header stands just before its group, and the tabs share what's left" {
  strip = the_five()
  layout = strip.layout()
  expect picture(strip) == "1@0 H7@110 2@160 3@270 4@380 5@490" and width(strip) == 108
  expect layout.content_width == 598
  expect layout.headers
    == [PlacedHeader { group: seven, rect: Rect { x: 110, y: 0, width: 48, height: 32 } }]
  expect layout.hit(Point { x: each(110, 120, 157), y: 16 }) == :header(seven)
  expect layout.hit(Point { x: each(109, 158), y: 16 }) is none
}

test "with a header width of 0, there are no headers" {
  strip = the_five(Metrics {})
  expect picture(strip) == "1@0 2@120 3@240 4@360 5@480" and width(strip) == 118
}

test "a header stays before its group's first tab, and goes with the last" {
  var strip = the_five()
  strip.set_section(tab(4), group(8))
  expect picture(strip) == "1@0 H7@100 2@150 3@250 H8@350 4@400 5@500"
  strip.close(tab(2), :command)
  strip.set_section(tab(4), :pinned)
  expect picture(strip) == "4@0 1@42 H7@212 3@262 5@432"
  strip.close(tab(3), :command)
  expect strip.layout().headers.is_empty()
}

test "scrolling to a group's first tab shows its header too, if both fit" {
  (room, scroll) = each((600, 0), (122, 0), (121, 50), (10, 50))
  var strip = strip_of(20, room, headed)
  for number in [1, 2] { strip.set_section(tab(number), group(7)) }
  strip.activate(tab(1))
  expect strip.layout().scroll == scroll
  expect picture(strip).starts_with("H7@{-scroll} 1@{50 - scroll} ")
}

test "a user who scrolls just a header away isn't pulled back, and hasn't left its tab" {
  var strip = strip_of(20, 600, headed)
  strip.set_section(tab(2), group(7))
  strip.activate(tab(2))
  strip.scroll_by(40)
  _ = strip.open(focus: :background)
  expect picture(strip).starts_with("1@-114 H7@-40 2@10 ")
  expect strip.layout().hit(Point { x: -1, y: 16 }) is none
  strip.close(tab(1), :command)
  expect picture(strip).starts_with("H7@0 2@50 ")
}
