// What README.md tells apps to do with a click, and what happens if they don't.

import tabstrip { Metrics, Point, Strip }
import ./helpers { aim_at, headed, put_away, strip_of, tab }

// Reports a press and a release, and returns whether that closed a tab.
fn click(edit strip: Strip, point: Point, may_close: Bool = true) -> Bool {
  strip.pointer_moved(point)
  match strip.layout().hit(point) else return false {
    :tab(id) => strip.start_drag(id, point)
    :close_button(id) => if may_close {
      strip.close(id, :pointer)
      return true
    }
    :header(id) if strip.is_collapsed(id) => strip.expand(id, :pointer)
    :header(id) => strip.collapse(id, :pointer) catch :hides_every_tab(_) {}
  }

  strip.drop()
  false
}

test "a click on a tab that's half out of view can bring its close button under the pointer" {
  var strip = strip_of(11, 600, Metrics {})
  strip.activate(tab(1))
  strip.scroll_by(180)
  point = Point { x: 585, y: 16 }
  expect not click(edit strip, point) and strip.layout().hit(point) == :close_button(tab(11))
}

test "a click on a collapsed header can bring a close button under the pointer" {
  var strip = strip_of(6, 600, headed)
  put_away(edit strip, [3, 4])
  point = Point { x: 308, y: 16 }
  expect not click(edit strip, point) and strip.layout().hit(point) == :close_button(tab(3))
}

test "the rule for a double click still lets it close two tabs" {
  var strip = strip_of(5, 600, Metrics {})
  point = aim_at(edit strip, tab(2))
  has_closed = click(edit strip, point)
  expect click(edit strip, point, may_close: has_closed) and strip.tabs().size == 3
}

test "closing a background tab only changes the active one if the press started a drag" {
  var strip = strip_of(5, 600, Metrics {})
  point = aim_at(edit strip, tab(2))
  drags = each(true, false)
  if drags { strip.start_drag(tab(2), point) }
  expect click(edit strip, point) and strip.active() == tab(if drags { 3 } else { 5 })
}
