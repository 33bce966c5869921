// Collapsing and expanding a group, and where the row then scrolls to.

import random
import tabstrip { Cause, GroupId, Layout, Metrics, Point, Strip }
import ./helpers { find_header, group, headed, picture, pull, put_away, random_strip }
import ./helpers { seven, sketch, strip_of, tab, the_five, the_five_collapsed, width }

test "a group can't be collapsed or expanded if it has no tab, or there are no headers" {
  eight = GroupId { number: 8 }
  var strip = the_five(), bare = the_five(Metrics {})
  expect strip.collapse(eight, :command) fails :no_such_group(eight)
  expect strip.expand(eight, :command) fails :no_such_group(eight)
  expect bare.collapse(seven, :command) fails :no_headers
  expect bare.expand(seven, :command) fails :no_headers
}

test "a collapsed group shows only its header, until one of its tabs is activated" {
  var strip = the_five()
  strip.collapse(seven, :command)
  layout = strip.layout()
  expect picture(strip) == "1@0 H7@184 4@234 5@418" and width(strip) == 182
  expect layout.headers[0].is_collapsed and strip.is_collapsed(seven)
  expect layout.hit(Point { x: 240, y: 16 }) == :tab(tab(4))
  _ = strip.open(opener: tab(2), focus: :background)
  expect sketch(strip) == "1 g7:2 g7:6 g7:3 4 5*" and strip.layout() == layout
  strip.activate(tab(3))
  expect picture(strip) == "1@0 H7@92 2@142 6@234 3@326 4@418 5@510" and width(strip) == 90
}

test "collapsing the active tab's group picks the nearest shown tab on the right, or else left" {
  var strip = the_five()
  strip.set_section(tab(1), :pinned)
  for number in [4, 5] { strip.set_section(tab(number), group(number)) }
  strip.collapse(GroupId { number: 4 }, :command)
  strip.activate(tab(2))
  strip.collapse(seven, :command)
  expect strip.active() == tab(5)
  strip.collapse(GroupId { number: 5 }, :command)
  expect strip.active() == tab(1)
  expect picture(strip) == "1@0 H7@42 H4@92 H5@142" and strip.layout().content_width == 190
}

test "collapsing keeps a preview, and a hidden sibling comes before a shown neighbor" {
  var strip = strip_of(1, 600, headed)
  _ = strip.open(opener: tab(1))
  strip.set_section(tab(1), group(7))
  _ = strip.preview(opener: tab(1))
  _ = strip.open()
  strip.collapse(seven, :command)
  expect strip.preview().replaced is none and sketch(strip) == "g7:1 g7:3 2 4 5?*"
  strip.activate(tab(2))
  strip.close(tab(2), :command)
  expect sketch(strip) == "g7:1 g7:3* 4 5?" and not strip.is_collapsed(seven)
}

test "a collapse that fails doesn't keep the preview" {
  var strip = strip_of(1, 600, headed)
  strip.set_section(tab(1), group(7))
  _ = strip.preview(opener: tab(1))
  expect strip.collapse(seven, :command) fails :hides_every_tab(seven)
  expect sketch(strip) == "g7:1 g7:2?*"
}

test "a tab that enters a collapsed group is hidden, unless it's active and so expands it" {
  var strip = the_five_collapsed()
  is_active = each(true, false)
  id = tab(if is_active { 5 } else { 4 })
  match each(0..3) {
    0 => strip.set_section(id, group(7))
    1 => strip.move(id, 2)
    _ if is_active and each(true, false) => _ = strip.preview(opener: tab(2))
    else => _ = strip.open(opener: tab(2), focus: if is_active { :foreground } else { :background })
  }

  expect strip.tabs().count(one => one.section == group(7)) == 3
  expect strip.is_collapsed(seven) == not is_active
  expect strip.layout().tabs.size == strip.tabs().size - if is_active { 0 } else { 3 }
}

test "a group that loses its last tab is no longer collapsed" {
  var strip = the_five_collapsed()
  strip.close(tab(2), :command)
  strip.move(tab(3), 0)
  strip.set_section(tab(3), group(7))
  expect picture(strip).starts_with("H7@0 1@50 ")
  if each(true, false) { strip.close(tab(3), :command) } else { strip.set_section(tab(3), :loose) }
  strip.set_section(tab(4), group(7))
  expect not strip.is_collapsed(seven) and not strip.layout().headers[0].is_collapsed
}

test "collapsing by the pointer holds the widths, so that a second click reaches the header" {
  var strip = the_five()
  strip.activate(tab(2))
  strip.pointer_moved(Point { x: 120, y: 16 })
  strip.collapse(seven, :pointer)
  expect strip.active() == tab(4) and strip.is_in_spree()
  expect picture(strip) == "1@0 H7@110 4@160 5@270" and width(strip) == 108
  strip.expand(seven, :pointer)
  expect picture(strip) == picture(the_five()) and strip.active() == tab(4)
  strip.collapse(seven, :pointer)
  strip.pointer_left()
  expect picture(strip) == "1@0 H7@184 4@234 5@418" and width(strip) == 182
}

test "expanding by the pointer starts no spree, and by a command either call ends one" {
  var strip = the_five()
  strip.collapse(seven, :command)
  strip.expand(seven, :pointer)
  expect not strip.is_in_spree() and width(strip) == 108
  strip.close(tab(5), :pointer)
  strip.collapse(seven, :command)
  expect not strip.is_in_spree() and width(strip) == 240
  strip.close(tab(4), :pointer)
  strip.expand(seven, :command)
  expect not strip.is_in_spree() and width(strip) == 182
}

test "asking for the state that a group has does nothing, even to a spree or a drag" {
  var strip = the_five()
  is_collapsed = each(true, false)
  if is_collapsed { strip.collapse(seven, :command) }
  if each(true, false) { strip.close(tab(5), :pointer) }
  if each(true, false) { strip.start_drag(tab(1), Point { x: 30, y: 16 }) }
  (layout, was_in_spree) = (strip.layout(), strip.is_in_spree())
  by = each(Cause.all)
  if is_collapsed { strip.collapse(seven, by) } else { strip.expand(seven, by) }
  expect strip.layout() == layout and strip.is_in_spree() == was_in_spree
}

test "collapsing or expanding cancels a drag, and the header stays where it was drawn" {
  var strip = the_five()
  strip.collapse(seven, :pointer)
  is_collapsed = each(true, false)
  if not is_collapsed { strip.expand(seven, :pointer) }
  pull(edit strip, tab(1), 400)
  expect picture(strip).starts_with("H7@0 ")
  by = each(Cause.all)
  if is_collapsed { strip.expand(seven, by) } else { strip.collapse(seven, by) }
  expect strip.layout().dragged is none and strip.is_in_spree() == (by is :pointer)
  if by is :pointer { expect picture(strip).starts_with("1@-110 H7@0 ") }
  strip.drop()
  expect sketch(strip) == "1* g7:2 g7:3 4 5"
}

// Returns some tabs, of which those from `first` to `last` are put away in group 7.
fn with_hidden_run(count: Int, first: Int, last: Int, active: Int) -> Strip {
  var strip = strip_of(count, 600, headed)
  strip.activate(tab(active))
  put_away(edit strip, List.filled_by(last - first + 1, i => first + i))
  strip
}

fn click_header(edit strip: Strip, x: Int) {
  point = Point { x, y: 16 }
  strip.pointer_moved(point)
  expect strip.layout().hit(point) == :header(seven)
  strip.expand(seven, :pointer)
}

test "a group that doesn't fit starts at the left edge, and leaves the active tab behind" {
  var strip = with_hidden_run(16, first: 2, last: 12, active: 16)
  click_header(edit strip, 120)
  expect strip.layout().scroll == 74 and picture(strip).starts_with("1@-74 H7@0 2@50 ")
  expect width(strip) == 72 and not strip.is_in_spree() and strip.active() == tab(16)
  _ = strip.open(focus: :background)
  expect strip.layout().scroll == 74
  strip.activate(tab(16))
  expect strip.layout().scroll == 632
}

test "expanding by a command keeps the active tab in view instead" {
  var strip = with_hidden_run(16, first: 2, last: 12, active: 16)
  strip.expand(seven, :command)
  expect strip.layout().scroll == 632
}

test "the row scrolls just far enough to show a group that fits" {
  var strip = with_hidden_run(10, first: 7, last: 10, active: 1)
  click_header(edit strip, 570)
  expect strip.layout().scroll == 188
  expect picture(strip).ends_with(" H7@256 7@306 8@380 9@454 10@528")
}

test "the row doesn't scroll for a group that's in view" {
  var strip = with_hidden_run(6, first: 3, last: 4, active: 6)
  click_header(edit strip, 308)
  expect strip.layout().scroll == 0 and picture(strip).contains(" H7@184 ")
  expect width(strip) == 90 and not strip.is_in_spree()
}

test "a header that's wider than the strip starts at the left edge" {
  var strip = strip_of(3, 40, headed)
  put_away(edit strip, [2])
  strip.scroll_by(-60)
  expect picture(strip).contains(" H7@10 ")
  strip.expand(seven, :pointer)
  expect strip.layout().scroll == 74 and picture(strip).contains(" H7@0 2@50 ")
  expect strip.active() == tab(3)
}

// Whether a header and all of its tabs would be in view, once the row had scrolled some more.
fn would_show(layout: Layout, id: GroupId, distance: Int) -> Bool {
  headers = layout.headers.filter(header => header.group == id).map(header => header.rect)
  tabs = layout.tabs.filter(placed => placed.tab.section == :grouped(id)).map(placed => placed.rect)
  (headers + tabs).all(rect => 0 <= rect.x - distance <= layout.strip_width - rect.width)
}

test "in any row, a click expands as a command would, and then wheels to the group" (seed: u32) {
  var rng = random.new(seed), start = random_strip(edit rng)
  if each(true, false) { pull(edit start, start.layout().tabs[0].tab.id, 100) }
  for header in start.layout().headers {
    if not header.is_collapsed { continue }
    var clicked = copy start, wheeled = copy start
    clicked.expand(header.group, :pointer)
    wheeled.expand(header.group, :command)
    layout = wheeled.layout()
    x = find_header(layout, header.group)?.rect.x else panic("no header")

    // Start with the header at the left edge, and come back for as long as the group is in view.
    var distance = x
    while distance != 0 and would_show(layout, header.group, distance - x.sign()) {
      distance -= x.sign()
    }

    wheeled.scroll_by(distance)
    expect clicked.layout() == wheeled.layout() and not clicked.is_in_spree()

    // This pulls the row back to the active tab, unless the user has scrolled away from it.
    clicked.resize(200)
    wheeled.resize(200)
    expect clicked.layout() == wheeled.layout()
  }
}
