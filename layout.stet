// What the caller draws.

import ./geometry { Grid, Length, Metrics, Point, Rect, places_follow_on }
import ./limits { Offset, ScreenX }
import ./outline { Outline }
import ./tab { GroupId, Tab, TabId }

// A pinned tab has no close button.
pub data PlacedTab { tab: Tab, rect: Rect, close_button: Rect? }

pub data PlacedHeader { group: GroupId, rect: Rect, is_collapsed: Bool }

pub data Layout {
  // These go from left to right, and include any that are out of view, but no hidden tab.
  tabs: List<PlacedTab>,
  headers: List<PlacedHeader>,
  active: TabId?,
  dragged: TabId?,  // This tab follows the pointer, so draw it over the others.
  dragged_header: GroupId?,  // So does this group's header, since that's the group's only tab.
  scroll: Int,  // How far the row has moved to the left. The rectangles already allow for it.
  content_width: Int,
  strip_width: Length,  // Only what's between 0 and this is in view.
}

pub type Hit = tab(TabId) | close_button(TabId) | header(GroupId)

// A tab is as high as the strip. Unless it's pinned, it has a close button near its right edge.
pub spec fn is_well_drawn(placed: PlacedTab, metrics: Metrics) -> Bool {
  rect = placed.rect
  rect.y == 0 and rect.height == metrics.height and match placed.close_button {
    none => placed.tab.section is :pinned
    some(button) => placed.tab.section is not :pinned
      and button.width == metrics.close_size
      and button.height == metrics.close_size
      and button.x + button.width + metrics.close_inset == rect.x + rect.width
      and button.y == (metrics.height - metrics.close_size) / 2
  }
}

// Tabs and headers each go from left to right, and nothing overlaps but what's being dragged.
internal spec fn Layout.is_apart(self) -> Bool {
  (every at, placed in @tabs {
    placed.rect.width > 0 and every earlier in @tabs[..at] {
      is_before(earlier.rect, placed.rect)
        or @dragged == earlier.tab.id
        or @dragged == placed.tab.id
    }
  })
    and (every at, header in @headers {
      every earlier in @headers[..at] {
        is_before(earlier.rect, header.rect)
          or @dragged_header == earlier.group
          or @dragged_header == header.group
      }
    })
    and every header in @headers {
      every placed in @tabs {
        is_before(header.rect, placed.rect)
          or is_before(placed.rect, header.rect)
          or @dragged == placed.tab.id
          or @dragged_header == header.group
      }
    }
}

// The tabs and headers reach from `start` to `end`, and no further.
pub spec fn reach(tabs: [PlacedTab], headers: [PlacedHeader], start: Int, end: Int) -> Bool {
  (tabs.first()?.rect.x == start or headers.first()?.rect.x == start)
    and ((tabs.last() is some(tab) and tab.rect.x + tab.rect.width == end)
      or (headers.last() is some(header) and header.rect.x + header.rect.width == end))
    and (every placed in tabs { start <= placed.rect.x <= end - placed.rect.width })
    and every placed in headers { start <= placed.rect.x <= end - placed.rect.width }
}

spec fn is_before(left: Rect, right: Rect) -> Bool { left.x + left.width <= right.x }

// Whether this is the tab at that index, drawn in its place.
pub spec fn is_tab_at(placed: PlacedTab, tabs: [Tab], at: Int, grid: Grid, scroll: Int) -> Bool {
  0 <= at < tabs.size == grid.outline.count
    and placed.tab == tabs[at]
    and placed.rect.x == grid.left(at) - scroll
    and placed.rect.width == grid.width(at)
    and is_well_drawn(placed, grid.metrics)
}

// A header is as high as the strip, and says whether its group is collapsed.
pub spec fn is_header_well_drawn(header: PlacedHeader, outline: Outline, metrics: Metrics) -> Bool {
  outline.has_headers
    and header.is_collapsed == outline.collapsed.has(header.group)
    and header.rect.y == 0
    and header.rect.width == metrics.header_width
    and header.rect.height == metrics.height
}

// Whether this is the header before the tab at that index, drawn in its place.
pub spec fn is_header_at(
  header: PlacedHeader,
  tabs: [Tab],
  at: Int,
  grid: Grid,
  scroll: Int,
) -> Bool {
  0 <= at < tabs.size == grid.outline.count
    and tabs[at].section == :grouped(header.group)
    and header.rect.x == grid.start(at) - scroll
    and is_header_well_drawn(header, grid.outline, grid.metrics)
}

pub fn lay_out(
  tabs: [Tab],
  active: TabId?,
  grid: Grid,
  scroll: Offset,
  strip_width: Length,
) -> Layout {
  proved require grid.outline.describes(tabs)
  spec outline = grid.outline
  claim result.tabs.size == outline.shown_before(tabs.size)
    and result.headers.size == outline.headers.total()
  claim every at in 0..tabs.size {
    outline.hidden.has(at)
      or is_tab_at(result.tabs[outline.shown_before(at)], tabs, at, grid, scroll)
  }

  claim every at in 0..tabs.size {
    if outline.headers.has(at) {
      is_header_at(result.headers[outline.headers.before(at)], tabs, at, grid, scroll)
    }
  }

  claim every n, placed in result.tabs {
    is_tab_at(placed, tabs, outline.nth_shown(n), grid, scroll)
  }

  claim every n, header in result.headers {
    is_header_at(header, tabs, outline.nth_header(n), grid, scroll)
  }

  claim result.is_apart()
    and every header in result.headers { is_header_well_drawn(header, outline, grid.metrics) }
  claim result.tabs.is_empty()
    or reach(result.tabs, result.headers, -scroll, result.content_width - scroll)
  claim result.active == active and result.scroll == scroll and result.strip_width == strip_width
  claim result.dragged is none
    and result.dragged_header is none
    and result.content_width == grid.content_width()

  var placed = List<PlacedTab>(), headers = List<PlacedHeader>(), x = -scroll
  placed.reserve(tabs.size)
  metrics = grid.metrics

  // Asking these once keeps a row with no headers from paying for them at each tab.
  (any_hidden, any_headers) = (grid.outline.hidden.total() > 0, grid.outline.has_headers)
  for at, tab in tabs {
    invariant x == grid.start(at) - scroll
    invariant if placed.is_empty() and headers.is_empty() {
      x == -scroll
    } else {
      reach(placed, headers, -scroll, x - metrics.gap)
    }

    invariant placed.size == outline.shown_before(at) and headers.size == outline.headers.before(at)
    invariant every i in 0..at {
      outline.hidden.has(i) or is_tab_at(placed[outline.shown_before(i)], tabs, i, grid, scroll)
    }

    invariant every i in 0..at {
      if outline.headers.has(i) {
        is_header_at(headers[outline.headers.before(i)], tabs, i, grid, scroll)
      }
    }

    invariant every n, one in placed {
      0 < one.rect.width
        and one.rect.x + one.rect.width <= x
        and every earlier in placed[..n] { is_before(earlier.rect, one.rect) }
    }

    invariant every n, header in headers {
      header.rect.x + header.rect.width <= x
        and every earlier in headers[..n] { is_before(earlier.rect, header.rect) }
    }

    invariant every header in headers {
      every one in placed {
        is_before(header.rect, one.rect) or is_before(one.rect, header.rect)
      }
    }

    proof places_follow_on(grid, at)
    is_hidden = any_hidden and grid.outline.hidden.has(at)
    if any_headers and grid.outline.headers.has(at) and tab.section is :grouped(group) {
      rect = Rect { x, y: 0, width: metrics.header_width, height: metrics.height }
      headers.push(PlacedHeader { group, rect, is_collapsed: is_hidden })
      x += grid.header_room()
    }

    if not is_hidden {
      placed.push(draw_tab(tab, x, grid.width(at), metrics))
      x += grid.width(at) + metrics.gap
    }
  }

  Layout {
    tabs: placed,
    headers,
    active,
    dragged: none,
    dragged_header: none,
    scroll,
    content_width: grid.content_width(),
    strip_width,
  }
}

// Picks up the tab at this index of the row and draws it at `x`, with any header that's its own.
internal fn Layout.lift(edit self, tabs: [Tab], grid: Grid, at: Int, x: ScreenX) {
  require 0 <= at < tabs.size
  spec outline = grid.outline
  proved require outline.describes(tabs) and not outline.hidden.has(at)
  proved require @tabs.size == outline.shown_before(tabs.size)
    and @headers.size == outline.headers.total()
  proved require @is_apart() and @dragged is none and @dragged_header is none
  claim @is_apart() and @dragged == tabs[at].id
  claim @tabs == (old @tabs).with_item_at(
    outline.shown_before(at),
    draw_tab(tabs[at], x, grid.width(at), grid.metrics),
  )
  claim @headers.size == old @headers.size and every n, was in old @headers {
    spec is_carried = outline.has_own_header(tabs, at) and n == outline.headers.before(at)
    @headers[n] == PlacedHeader { ..was, rect: Rect { ..was.rect, x: @headers[n].rect.x } }
      and @headers[n].rect.x == if is_carried { x - grid.header_room() } else { was.rect.x }
  }

  @tabs[grid.outline.shown_before(at)] = draw_tab(tabs[at], x, grid.width(at), grid.metrics)
  @dragged = tabs[at].id
  if grid.outline.has_own_header(tabs, at) {
    edit header = @headers[grid.outline.headers.before(at)]
    header.rect.x = x - grid.header_room()
    @dragged_header = header.group
  }
}

fn draw_tab(tab: Tab, x: ScreenX, width: Length, metrics: Metrics) -> PlacedTab {
  close_button = Rect {
    x: x + width - metrics.close_inset - metrics.close_size,
    y: (metrics.height - metrics.close_size) / 2,
    width: metrics.close_size,
    height: metrics.close_size,
  }

  PlacedTab {
    tab,
    rect: Rect { x, y: 0, width, height: metrics.height },
    close_button: if tab.section is :pinned { none } else { close_button },
  }
}

// What a point on this tab is on.
pub spec fn part_at(placed: PlacedTab, point: Point) -> Hit {
  if placed.close_button is some(button) and button.contains(point) {
    :close_button(placed.tab.id)
  } else {
    :tab(placed.tab.id)
  }
}

// Returns what a click at this point would land on. What has scrolled out of view can't be clicked.
pub fn Layout.hit(self, point: Point) -> Hit? {
  claim never panics
  spec is_in_view = 0 <= point.x < @strip_width
  spec is_on_tab = any placed in @tabs { placed.rect.contains(point) }
  claim (result is none)
    == (not is_in_view or not (is_on_tab or any header in @headers { header.rect.contains(point) }))
  claim if result is some(:header(group)) {
    (not is_on_tab or @dragged_header == group)
      and any header in @headers { header.group == group and header.rect.contains(point) }
  } else if result is some(hit) {
    any placed in @tabs {
      placed.rect.contains(point) and hit == part_at(placed, point) and every other in @tabs {
        if @dragged == other.tab.id and other.rect.contains(point) { @dragged == placed.tab.id }
      }
    }
  }

  // The dragged tab is on top, and then its header.
  claim every placed in @tabs {
    if @dragged == placed.tab.id and placed.rect.contains(point) { result is not some(:header(_)) }
  }

  claim every header in @headers {
    if is_in_view and @dragged_header == header.group and header.rect.contains(point) {
      result == :header(header.group)
        or any placed in @tabs { @dragged == placed.tab.id and placed.rect.contains(point) }
    }
  }

  // With no drag, there's only one thing at a point.
  claim every placed in @tabs {
    if is_in_view
        and @is_apart()
        and @dragged is none
        and @dragged_header is none
        and placed.rect.contains(point) {
      result == part_at(placed, point)
    }
  }

  if not 0 <= point.x < @strip_width { return none }
  if @tabs.first_where(tab => @dragged == tab.tab.id and tab.rect.contains(point)) is some(placed) {
    return placed.hit(point)
  }

  if @headers.any(header => @dragged_header == header.group and header.rect.contains(point)) {
    return :header(try @dragged_header)
  }

  if @tabs.first_where(tab => tab.rect.contains(point)) is some(placed) { return placed.hit(point) }
  :header(try @headers.first_where(header => header.rect.contains(point))?.group)
}

fn PlacedTab.hit(self, point: Point) -> Hit {
  if @close_button is some(button) and button.contains(point) { return :close_button(@tab.id) }
  :tab(@tab.id)
}
