// What the caller draws.

import ./geometry { Grid, Length, Metrics, Point, Rect }
import ./limits { Offset }
import ./tab { GroupId, Tab, TabId }

// A pinned tab has no close button.
pub data PlacedTab { tab: Tab, rect: Rect, close_button: Rect? }

pub data PlacedHeader { group: GroupId, rect: Rect, is_collapsed: Bool }

pub data Layout {
  // These go from left to right, and include any that are out of view, but no hidden tab.
  tabs: List<PlacedTab>,
  headers: List<PlacedHeader>,
  active: TabId?,
  dragged: TabId?,  // This tab follows the pointer, so draw it over the others.
  dragged_header: GroupId?,  // So does this group's header, since that's the group's only tab.
  scroll: Int,  // How far the row has moved to the left. The rectangles already allow for it.
  content_width: Int,
  strip_width: Length,  // Only what's between 0 and this is in view.
}

pub type Hit = tab(TabId) | close_button(TabId) | header(GroupId)

// A tab is as high as the strip. Unless it's pinned, it has a close button near its right edge.
pub spec fn is_well_drawn(placed: PlacedTab, metrics: Metrics) -> Bool {
  rect = placed.rect
  rect.y == 0 and rect.height == metrics.height and match placed.close_button {
    none => placed.tab.section is :pinned
    some(button) => placed.tab.section is not :pinned
      and button.width == metrics.close_size
      and button.height == metrics.close_size
      and button.x + button.width + metrics.close_inset == rect.x + rect.width
      and button.y == (metrics.height - metrics.close_size) / 2
  }
}

pub fn lay_out(
  tabs: [Tab],
  active: TabId?,
  grid: Grid,
  scroll: Offset,
  strip_width: Length,
) -> Layout {
  require tabs.size == grid.outline.count

  var placed = List<PlacedTab>(), headers = List<PlacedHeader>(), x = -scroll
  placed.reserve(tabs.size)
  metrics = grid.metrics
  for at, tab in tabs {
    is_hidden = grid.outline.hidden.has(at)
    if grid.outline.headers.has(at) and tab.section is :grouped(group) {
      rect = Rect { x, y: 0, width: metrics.header_width, height: metrics.height }
      headers.push(PlacedHeader { group, rect, is_collapsed: is_hidden })
      x += grid.header_room()
    }

    if not is_hidden {
      placed.push(place(tab, x, grid.width(at), metrics))
      x += grid.width(at) + metrics.gap
    }
  }

  Layout {
    tabs: placed,
    headers,
    active,
    dragged: none,
    dragged_header: none,
    scroll,
    content_width: grid.content_width(),
    strip_width,
  }
}

pub fn place(tab: Tab, x: Int, width: Length, metrics: Metrics) -> PlacedTab {
  require -(1 << 61) <= x <= 1 << 61

  close_button = Rect {
    x: x + width - metrics.close_inset - metrics.close_size,
    y: (metrics.height - metrics.close_size) / 2,
    width: metrics.close_size,
    height: metrics.close_size,
  }

  PlacedTab {
    tab,
    rect: Rect { x, y: 0, width, height: metrics.height },
    close_button: if tab.section is :pinned { none } else { close_button },
  }
}

// What a point on this tab is on.
pub spec fn part_at(placed: PlacedTab, point: Point) -> Hit {
  if placed.close_button is some(button) and button.contains(point) {
    :close_button(placed.tab.id)
  } else {
    :tab(placed.tab.id)
  }
}

// Returns what a click at this point would land on. What has scrolled out of view can't be clicked.
pub fn Layout.hit(self, point: Point) -> Hit? {
  claim never panics
  spec is_in_view = 0 <= point.x < @strip_width
  spec is_on_tab = any placed in @tabs { placed.rect.contains(point) }
  claim (result is none)
    == (not is_in_view or not (is_on_tab or any header in @headers { header.rect.contains(point) }))
  claim if result is some(:header(group)) {
    (not is_on_tab or @dragged_header == group)
      and any header in @headers { header.group == group and header.rect.contains(point) }
  } else if result is some(hit) {
    any placed in @tabs {
      placed.rect.contains(point) and hit == part_at(placed, point) and every other in @tabs {
        if @dragged == other.tab.id and other.rect.contains(point) { @dragged == placed.tab.id }
      }
    }
  }

  if not 0 <= point.x < @strip_width { return none }
  if @tabs.first_where(tab => @dragged == tab.tab.id and tab.rect.contains(point)) is some(placed) {
    return placed.hit(point)
  }

  if @headers.any(header => @dragged_header == header.group and header.rect.contains(point)) {
    return :header(try @dragged_header)
  }

  if @tabs.first_where(tab => tab.rect.contains(point)) is some(placed) { return placed.hit(point) }
  :header(try @headers.first_where(header => header.rect.contains(point))?.group)
}

fn PlacedTab.hit(self, point: Point) -> Hit {
  if @close_button is some(button) and button.contains(point) { return :close_button(@tab.id) }
  :tab(@tab.id)
}
