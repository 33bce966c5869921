// Where headers are drawn.

import tabstrip { Metrics, PlacedHeader, Point, Rect }
import ./helpers { group, picture, seven, tab, the_five, width }

test "a header stands just before its group, and the tabs share what's left" {
  strip = the_five()
  layout = strip.layout()
  expect picture(strip) == "1@0 H7@110 2@160 3@270 4@380 5@490" and width(strip) == 108
  expect layout.content_width == 598
  rect = Rect { x: 110, y: 0, width: 48, height: 32 }
  expect layout.headers == [PlacedHeader { group: seven, rect, is_collapsed: false }]
  expect layout.hit(Point { x: each(110, 120, 157), y: 16 }) == :header(seven)
  expect layout.hit(Point { x: each(109, 158), y: 16 }) is none
}

test "with a header width of 0, there are no headers" {
  strip = the_five(Metrics {})
  expect picture(strip) == "1@0 2@120 3@240 4@360 5@480" and width(strip) == 118
}

test "a header stays before its group's first tab, and goes with the last" {
  var strip = the_five()
  strip.set_section(tab(4), group(8))
  expect picture(strip) == "1@0 H7@100 2@150 3@250 H8@350 4@400 5@500"
  strip.close(tab(2), :command)
  strip.set_section(tab(4), :pinned)
  expect picture(strip) == "4@0 1@42 H7@212 3@262 5@432"
  strip.close(tab(3), :command)
  expect strip.layout().headers.is_empty()
}
