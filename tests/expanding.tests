// Where the row scrolls to when a group is expanded outside a spree.

import random
import tabstrip { GroupId, Layout, Point, Strip }
import ./helpers { find_header, headed, picture, pull, put_away }
import ./helpers { random_strip, seven, strip_of, tab, width }

// Returns some tabs, of which those from `first` to `last` are put away in group 7.
fn with_hidden_run(count: Int, first: Int, last: Int, active: Int) -> Strip {
  var strip = strip_of(count, 600, headed)
  strip.activate(tab(active))
  put_away(edit strip, List.filled_by(last - first + 1, i => first + i))
  strip
}

fn click_header(edit strip: Strip, x: Int) {
  point = Point { x, y: 16 }
  strip.pointer_moved(point)
  expect strip.layout().hit(point) == :header(seven)
  strip.expand(seven, :pointer)
}

test "a group that doesn't fit starts at the left edge, and leaves the active tab behind" {
  var strip = with_hidden_run(16, first: 2, last: 12, active: 16)
  click_header(edit strip, 120)
  expect strip.layout().scroll == 74 and picture(strip).starts_with("1@-74 H7@0 2@50 ")
  expect width(strip) == 72 and not strip.is_in_spree() and strip.active() == tab(16)
  _ = strip.open(focus: :background)
  expect strip.layout().scroll == 74
  strip.activate(tab(16))
  expect strip.layout().scroll == 632
}

test "expanding by a command keeps the active tab in view instead" {
  var strip = with_hidden_run(16, first: 2, last: 12, active: 16)
  strip.expand(seven, :command)
  expect strip.layout().scroll == 632
}

test "the row scrolls just far enough to show a group that fits" {
  var strip = with_hidden_run(10, first: 7, last: 10, active: 1)
  click_header(edit strip, 570)
  expect strip.layout().scroll == 188
  expect picture(strip).ends_with(" H7@256 7@306 8@380 9@454 10@528")
}

test "the row doesn't scroll for a group that's in view" {
  var strip = with_hidden_run(6, first: 3, last: 4, active: 6)
  click_header(edit strip, 308)
  expect strip.layout().scroll == 0 and picture(strip).contains(" H7@184 ")
  expect width(strip) == 90 and not strip.is_in_spree()
}

test "a header that's wider than the strip starts at the left edge" {
  var strip = strip_of(3, 40, headed)
  put_away(edit strip, [2])
  strip.scroll_by(-60)
  expect picture(strip).contains(" H7@10 ")
  strip.expand(seven, :pointer)
  expect strip.layout().scroll == 74 and picture(strip).contains(" H7@0 2@50 ")
  expect strip.active() == tab(3)
}

// Whether a header and all of its tabs would be in view, once the row had scrolled some more.
fn would_show(layout: Layout, id: GroupId, distance: Int) -> Bool {
  headers = layout.headers.filter(header => header.group == id).map(header => header.rect)
  tabs = layout.tabs.filter(placed => placed.tab.section == :grouped(id)).map(placed => placed.rect)
  (headers + tabs).all(rect => 0 <= rect.x - distance <= layout.strip_width - rect.width)
}

test "in any row, a click expands as a command would, and then wheels to the group" (seed: u32) {
  var rng = random.new(seed), start = random_strip(edit rng)
  if each(true, false) { pull(edit start, start.layout().tabs[0].tab.id, 100) }
  for header in start.layout().headers {
    if not header.is_collapsed { continue }
    var clicked = copy start, wheeled = copy start
    clicked.expand(header.group, :pointer)
    wheeled.expand(header.group, :command)
    layout = wheeled.layout()
    x = find_header(layout, header.group)?.rect.x else panic("no header")

    // Start with the header at the left edge, and come back for as long as the group is in view.
    var distance = x
    while distance != 0 and would_show(layout, header.group, distance - x.sign()) {
      distance -= x.sign()
    }

    wheeled.scroll_by(distance)
    expect clicked.layout() == wheeled.layout() and not clicked.is_in_spree()

    // This pulls the row back to the active tab, unless the user has scrolled away from it.
    clicked.resize(200)
    wheeled.resize(200)
    expect clicked.layout() == wheeled.layout()
  }
}
