// How wide the tabs are at rest, and what a point is on.

import tabstrip { Metrics, Point, Rect }
import ./helpers { spans, strip_of, tab }

test "tabs share the width equally, within their limits" {
  expect spans(strip_of(2)) == [(0, 200), (200, 200)]
  expect spans(strip_of(4, width: 603)) == [(0, 150), (150, 150), (300, 150), (450, 150)]
  expect strip_of(20).layout().tabs.all(placed => placed.rect.width == 50)
  expect strip_of(20).layout().content_width == 1000
  expect strip_of(0).layout().content_width == 0
}

test "pinned tabs and gaps take their room first" {
  var strip = strip_of(3, 344, Metrics {})
  strip.set_section(tab(1), :pinned)
  expect spans(strip) == [(0, 40), (42, 150), (194, 150)]
  strip.resize(244)
  expect spans(strip) == [(0, 40), (42, 100), (144, 100)]
}

test "a point is on a close button, on a tab or on nothing" {
  var strip = strip_of(2, 600, Metrics {})
  strip.set_section(tab(1), :pinned)
  layout = strip.layout()
  expect layout.tabs[0].close_button is none
  expect layout.tabs[1].close_button == Rect { x: 258, y: 8, width: 16, height: 16 }
  expect layout.hit(Point { x: 20, y: 16 }) == :tab(tab(1))
  expect layout.hit(Point { x: 40, y: 16 }) is none
  expect layout.hit(Point { x: 258, y: 8 }) == :close_button(tab(2))
  expect layout.hit(Point { x: 274, y: 8 }) == :tab(tab(2))
  expect layout.hit(Point { x: 258, y: 32 }) is none
}

test "a tab, or the part of one, that's out of view can't be hit" {
  var strip = strip_of(20, 600, Metrics {})
  expect strip.layout().hit(Point { x: -12, y: 16 }) is none
  expect strip.layout().hit(Point { x: -1, y: 16 }) is none
  expect strip.layout().hit(Point { x: 0, y: 16 }) == :tab(tab(12))
  strip.activate(tab(1))
  expect strip.layout().hit(Point { x: 599, y: 16 }) == :tab(tab(9))
  expect strip.layout().hit(Point { x: 600, y: 16 }) is none
}

test "the largest tabs are laid out exactly, though the row is longer than a coordinate" {
  most = 0x7fff_ffff
  metrics = Metrics { min_width: most, max_width: most, gap: most, slack: most }
  var strip = strip_of(3, most, metrics)
  expect spans(strip) == [(-4 * most, most), (-2 * most, most), (0, most)]
  strip.close(tab(3), :pointer)
  expect spans(strip) == [(-2 * most, most), (0, most)]
  strip.move(tab(2), each(Int.min_value(), 0))
  strip.move(tab(1), Int.max_value())
  expect spans(strip) == [(0, most), (2 * most, most)]
}
