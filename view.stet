// How a row is shown: how wide its tabs are, when that may change, and how far it has scrolled.

import ./anchor { Anchor, Edge, is_arriving, shows_unpinned }
import ./geometry { Coordinate, Grid, Length, Metrics, Point, TabWidth, fitted_width }
import ./geometry { places_are_apart, places_follow_on }
import ./landing { Landing, land }
import ./layout { Layout, is_header_well_drawn, is_tab_at, is_well_drawn, lay_out, reach }
import ./limits { Offset, offset }
import ./outline { shown_indexes_rise, shown_tabs_are_in_order }
import ./row { Row, is_shown }
import ./sections { groups_are_whole, pinned_come_first, span, starts_group }
import ./tab { GroupId, TabId, index_of }

// A gesture holds the unpinned tabs at the width that they had when it began.
type Gesture = idle | spree(TabWidth) | drag(Drag)

// The row doesn't change until the drop. Till then, only the layout shows the new order.
type Drag {
  id: TabId,
  grab: Offset,  // From the tab's left edge to the pointer.
  tab_width: TabWidth,
  resumes_spree: Bool,  // A click is a drag that goes nowhere, and it shouldn't end a spree.
}

pub type View {
  pub readonly metrics: Metrics,
  pub readonly width: Length,
  pub readonly scroll: Offset = 0,
  // False once the user has scrolled away from the active tab.
  pub readonly follows_active: Bool = true,
  // False once they've scrolled away from its header, which may still leave the tab in view.
  pub readonly follows_header: Bool = true,
  pub readonly pointer_x: Offset = 0,
  gesture: Gesture = :idle,
}
  claim if @gesture is :spree(held) { @metrics.min_width <= held <= @metrics.max_width }
  claim if @gesture is :drag(drag) { @metrics.min_width <= drag.tab_width <= @metrics.max_width }

pub fn View.new(width: Length, metrics: Metrics) -> View { View { metrics, width } }

pub fn View.layout(self, row: Row) -> Layout {
  proved require @is_dragging_within(row)
  claim result.dragged == @dragged() and @draws(row, result)
  claim if result.dragged is none { @draws_in_place(row, result) }

  if @landing(row) is some(landing) { @layout_in_drag(row, landing) } else { @layout_in_place(row) }
}

// What holds of every layout, even in a drag. Strip.layout spells out what follows from it.
spec fn View.draws(self, row: Row, layout: Layout) -> Bool {
  opaque
  drawn = layout.tabs.map(placed => placed.tab)
  layout.active == row.active
    and layout.scroll == @scroll
    and layout.strip_width == @width
    and layout.is_apart()
    and pinned_come_first(drawn)
    and groups_are_whole(drawn)
    and (every header in layout.headers { is_header_well_drawn(header, row.outline, @metrics) })
    and (every placed in layout.tabs { is_well_drawn(placed, @metrics) })
    and draws_shown_tabs(row, layout)
    and @draws_as_told(row, layout)
    and every j in 0..layout.tabs.size {
      every i in 0..j { @nth_shown(row, i) < @nth_shown(row, j) }
    }
}

// A tab is drawn unless it's in a collapsed group.
spec fn draws_shown_tabs(row: Row, layout: Layout) -> Bool {
  (every placed in layout.tabs { is_shown(row, placed.tab.id) }) and every tab in row.tabs {
    tab.is_hidden(row.outline.collapsed) or any placed in layout.tabs { placed.tab.id == tab.id }
  }
}

// The tabs have the order and the places that `drawn_at` gives. A drag only changes those, and
// which group the dragged tab seems to be in.
spec fn View.draws_as_told(self, row: Row, layout: Layout) -> Bool {
  opaque
  @is_dragging_within(row) and every index, placed in layout.tabs {
    every at, tab in row.tabs {
      if tab.id == placed.tab.id {
        @drawn_at(row, at).0 == @nth_shown(row, index)
          and @drawn_at(row, at).1 == placed.rect.x
          and (placed.tab.section is :pinned) == (tab.section is :pinned)
          and placed.rect.width
            == if tab.section is :pinned { @metrics.pinned_width } else { @tab_width(row) }
      }
    }
  }
}

// With no drag, the tabs are drawn as they are, and each group has one header, a gap before its
// first tab. The row starts at its first tab or header, and ends at its last.
pub spec fn View.draws_in_place(self, row: Row, layout: Layout) -> Bool {
  opaque
  layout.dragged_header is none
    and layout.content_width == @grid(row).content_width()
    and (row.tabs.is_empty()
      or reach(layout.tabs, layout.headers, -@scroll, layout.content_width - @scroll))
    and layout.tabs.size == row.outline.shown_before(row.tabs.size)
    and (every index, placed in layout.tabs {
      is_tab_at(placed, row.tabs, row.outline.nth_shown(index), @grid(row), @scroll)
    })
    and layout.headers.size == row.outline.headers.total()
    and every at, tab in row.tabs {
      if row.outline.has_headers and starts_group(row.tabs, at) {
        layout.headers.get(row.outline.headers.before(at)) is some(header)
          and tab.section == :grouped(header.group)
          and header.rect.x + header.rect.width + @metrics.gap == @left(row, at)
      }
    }
}

fn View.layout_in_place(self, row: Row) -> Layout {
  proved require @dragged() is none
  claim result.dragged is none and @draws(row, result) and @draws_in_place(row, result)

  layout = lay_out(row.tabs, row.active, @grid(row), @scroll, @width)
  proof shown_tabs_are_in_order(row.outline, row.tabs, layout.tabs.map(placed => placed.tab))
  prove every at in 0..row.tabs.size {
    @drawn_at(row, at).0 == at and @drawn_at(row, at).1 == @left(row, at)
  }

  prove every n in 0..layout.tabs.size { @nth_shown(row, n) == row.outline.nth_shown(n) }
  proof shown_indexes_rise(row.outline)
  prove draws_shown_tabs(row, layout)
  prove @draws_as_told(row, layout)
  prove row.tabs.is_empty() or not layout.tabs.is_empty()
  prove every at, tab in row.tabs {
    if row.outline.has_headers and starts_group(row.tabs, at) {
      layout.headers.get(row.outline.headers.before(at)) is some(header)
        and tab.section == :grouped(header.group)
        and header.rect.x + header.rect.width + @metrics.gap == @left(row, at)
    }
  }

  layout
}

fn View.layout_in_drag(self, row: Row, landing: Landing) -> Layout {
  proved require @is_dragging_within(row) and @landing(row) == landing
  claim result.dragged == @dragged() and @draws(row, result)

  shown = landing.arrangement(row)
  grid = Grid { ..@grid(row), outline: shown.outline }
  var layout = lay_out(shown.tabs, row.active, grid, @scroll, @width)
  (at, x) = (landing.to, landing.x - @scroll)
  layout.lift(shown.tabs, grid, at, x)
  prove every n, placed in layout.tabs {
    spec slot = shown.outline.nth_shown(n)
    placed.tab == shown.tabs[slot]
      and placed.rect.x == (if slot == at { x } else { grid.left(slot) - @scroll })
      and placed.rect.width == grid.width(slot)
      and is_well_drawn(placed, @metrics)
  }

  proof shown_tabs_are_in_order(shown.outline, shown.tabs, layout.tabs.map(placed => placed.tab))
  prove every i in 0..row.tabs.size {
    spec slot = landing.index_after(i)
    @drawn_at(row, i).0 == slot
      and @drawn_at(row, i).1 == if slot == at { x } else { grid.left(slot) - @scroll }
  }

  prove every n in 0..layout.tabs.size { @nth_shown(row, n) == shown.outline.nth_shown(n) }
  proof shown_indexes_rise(shown.outline)
  prove every n, placed in layout.tabs {
    spec i = landing.index_before(shown.outline.nth_shown(n))
    0 <= i < row.tabs.size
      and landing.index_after(i) == shown.outline.nth_shown(n)
      and row.tabs[i].id == placed.tab.id
      and not row.outline.hidden.has(i)
  }

  prove every i, tab in row.tabs {
    spec slot = landing.index_after(i)
    0 <= slot < row.tabs.size
      and shown.tabs[slot].id == tab.id
      and (shown.tabs[slot].section is :pinned) == (tab.section is :pinned)
      and shown.outline.hidden.has(slot) == tab.is_hidden(row.outline.collapsed)
  }

  prove every slot, tab in shown.tabs {
    shown.outline.hidden.has(slot)
      or layout.tabs.get(shown.outline.shown_before(slot))?.tab.id == tab.id
  }

  prove every n, placed in layout.tabs {
    every i, tab in row.tabs {
      if tab.id == placed.tab.id { landing.index_after(i) == shown.outline.nth_shown(n) }
    }
  }

  prove every n, placed in layout.tabs {
    every i, tab in row.tabs {
      if tab.id == placed.tab.id {
        @drawn_at(row, i).0 == @nth_shown(row, n) and @drawn_at(row, i).1 == placed.rect.x
      }
    }
  }

  prove every placed in layout.tabs {
    placed.rect.width
      == if placed.tab.section is :pinned { @metrics.pinned_width } else { @tab_width(row) }
  }

  prove draws_shown_tabs(row, layout)
  prove @draws_as_told(row, layout)
  prove layout.is_apart()
  prove every header in layout.headers { is_header_well_drawn(header, shown.outline, @metrics) }
  prove every header in layout.headers { is_header_well_drawn(header, row.outline, @metrics) }
  layout
}

pub fn View.is_in_spree(self) -> Bool { @gesture is :spree(_) }

// Whether a spree is going on, or is waiting for a press to be released.
pub fn View.has_spree(self) -> Bool {
  if @gesture is :drag(drag) { drag.resumes_spree } else { @is_in_spree() }
}

pub fn View.is_idle(self) -> Bool {
  claim result == (not @has_spree() and @dragged() is none)

  @gesture is :idle
}

pub fn View.dragged(self) -> TabId? {
  if @gesture is :drag(drag) { drag.id } else { none }
}

// A drag ends before its tab closes or is hidden.
pub spec fn View.is_dragging_within(self, row: Row) -> Bool {
  if @dragged() is some(id) { is_shown(row, id) } else { true }
}

// The width of each unpinned tab.
pub fn View.tab_width(self, row: Row) -> TabWidth {
  claim @metrics.min_width <= result <= @metrics.max_width

  @grid(row).tab_width
}

// Where a tab's left edge is on the screen, unless it's being dragged.
pub fn View.left(self, row: Row, at: Int) -> Int {
  require 0 <= at < row.tabs.size

  @grid(row).left(at) - @scroll
}

// That doesn't allow for a drag.
pub spec fn View.is_under_pointer(self, row: Row, at: Int) -> Bool {
  0 <= at < row.tabs.size
    and not row.outline.hidden.has(at)
    and 0 <= @pointer_x - @left(row, at) < @grid(row).width(at)
}

// Where the header before a tab starts on the screen, if it has one.
pub spec fn View.header_left(self, row: Row, at: Int) -> Int? {
  if 0 <= at < row.tabs.size and row.outline.headers.has(at) {
    some(@grid(row).start(at) - @scroll)
  } else {
    none
  }
}

pub spec fn View.is_on_header(self, row: Row, at: Int) -> Bool {
  @header_left(row, at) is some(x) and 0 <= @pointer_x - x < @metrics.header_width
}

// Whether the pointer is before the row, or past its end and the gap after that.
pub spec fn View.is_beside_row(self, row: Row) -> Bool {
  not 0 <= @pointer_x + @scroll < @grid(row).start(row.tabs.size)
}

// Whether all of a tab is in view. That doesn't allow for a drag.
spec fn View.is_in_view(self, row: Row, at: Int) -> Bool {
  0 <= at < row.tabs.size
    and not row.outline.hidden.has(at)
    and 0 <= @left(row, at) <= @width - @grid(row).width(at)
}

// Whether a spree would be holding the row still with nothing to point at, and no whole tab to see.
pub spec fn View.is_stranded(self, row: Row) -> Bool {
  @is_beside_row(row) and every at in 0..row.tabs.size { not @is_in_view(row, at) }
}

pub proof fn pointer_is_on_row(view: View, row: Row) {
  claim every at in 0..row.tabs.size {
    if view.is_under_pointer(row, at) or view.is_on_header(row, at) { not view.is_beside_row(row) }
  }

  places_are_apart(view.grid(row))
  prove every at in 0..row.tabs.size {
    view.grid(row).left(at) <= view.grid(row).start(at + 1)
  } by {
    places_follow_on(view.grid(row), at)
  }
}

// Whether a tab is pressed, and has been pulled less than half of its width from its own place.
pub spec fn View.is_clicking(self, row: Row) -> Bool {
  :drag(drag) = @gesture else return false
  every at, tab in row.tabs {
    if tab.id == drag.id {
      2 * (@pointer_x - drag.grab - @left(row, at)).abs() < @grid(row).width(at)
    }
  }
}

// At rest, the row hasn't scrolled past either end, and the active tab is in view unless the user
// has scrolled away from it. A tab that's wider than the strip shows its start, and one that fits
// along with its header shows that too.
pub spec fn View.is_settled(self, row: Row) -> Bool {
  grid = @grid(row)
  not @is_idle()
    or (0 <= @scroll <= max(grid.content_width() - @width, 0) and every at, tab in row.tabs {
      if @follows_active and row.active == tab.id {
        0 <= grid.left(at) - @scroll <= max(@width - grid.width(at), 0)
          and if @follows_header and grid.right(at) - grid.start(at) <= @width {
            @scroll <= grid.start(at)
          }
      }
    })
}

// Brings the scroll offset up to date after a change to the row. In a gesture, it only moves to
// keep an anchor in place, even if that leaves it past an end of the row.
pub fn View.settle(edit self, row: Row, anchor: Anchor? = none) {
  proved require if anchor is some(held) and held.edge is :arrival(slot, _) {
    0 <= slot <= row.tabs.size
  }

  claim every at, tab in row.tabs {
    if anchor is some(held) and held.edge == :tab(tab.id) { @left(row, at) == held.x }
  }

  claim every at, tab in row.tabs {
    if anchor is some(held)
        and held.edge is :header(group)
        and tab.section == :grouped(group)
        and @header_left(row, at) is some(x) {
      x == held.x
    }
  }

  claim every at in 0..row.tabs.size {
    if anchor is some(held)
        and held.edge is :arrival(slot, was_collapsed)
        and is_arriving(row, slot, was_collapsed, at) {
      @left(row, at) == held.x
    }
  }

  claim if anchor is some(held)
      and held.edge is :arrival(slot, was_collapsed)
      and shows_unpinned(row.tabs, row.outline.collapsed) {
    any at in 0..row.tabs.size { is_arriving(row, slot, was_collapsed, at) }
  }

  claim identical(self, View {
    ..old self,
    scroll: @scroll,
    gesture: if row.tabs.is_empty() { :idle } else { old @gesture },
  })

  claim if not @is_idle() and @scroll != old @scroll {
    anchor is some(held) and held.edge.position(row, @grid(row)) is not none
  }

  claim if anchor is none or not (old self).is_idle() { @is_settled(row) }

  if row.tabs.is_empty() { @gesture = :idle }
  grid = @grid(row)
  if anchor is some(held) and held.edge.position(row, grid) is some(position) {
    @scroll = offset(position - held.x)
  } else if @is_idle() {
    @scroll = @scroll.clamp(0, grid.max_scroll(@width))
    if @follows_active and (@follows_header or not @shows_active(row)) {
      @scroll = @scroll_to_active(row)
    }
  }
}

pub fn View.show_active(edit self, row: Row) {
  claim if (old self).is_settled(row) { @is_settled(row) }

  @show_active_later()

  // To scroll under a pressed tab would carry it to a new place, so that waits for the release.
  if @dragged() is none { @scroll = @scroll_to_active(row) }
}

// The active tab will be shown when the view next settles with no gesture.
pub fn View.show_active_later(edit self) {
  @follows_active = true
  @follows_header = true
}

pub fn View.scroll_by(edit self, row: Row, distance: Coordinate) {
  claim if (old self).is_settled(row) { @is_settled(row) }

  // If a spree has gone past an end, a nudge of the wheel mustn't snap the row back.
  highest = max(@grid(row).max_scroll(@width), @scroll)
  @scroll_to(row, (@scroll + distance).clamp(min(0, @scroll), highest))
}

// Scrolls the least distance that shows an expanded group's header and tabs. If they don't fit, the
// header goes to the left edge. That counts as the user's own scrolling.
pub fn View.show_group(edit self, row: Row, group: GroupId) {
  proved require @metrics.header_width > 0 and not row.is_collapsed(group)
  proved require @is_idle() and @is_settled(row)
  claim @is_settled(row) and @shows_group(row, group)

  (first, end) = span(row.tabs, :grouped(group)) else return
  grid = @grid(row)
  proof places_are_apart(grid)
  @scroll_to(row, min(max(@scroll, grid.right(end - 1) - @width), grid.start(first)))
}

// A group's header is in view. So are its tabs, unless the header is at the left edge.
pub spec fn View.shows_group(self, row: Row, group: GroupId) -> Bool {
  every at, tab in row.tabs {
    if tab.section == :grouped(group) and @header_left(row, at) is some(x) {
      x >= 0 and every member, other in row.tabs {
        if other.section == tab.section {
          x < @left(row, member) and (x == 0 or @left(row, member) + @tab_width(row) <= @width)
        }
      }
    }
  }
}

// The user has scrolled, which may leave the active tab behind.
fn View.scroll_to(edit self, row: Row, scroll: Offset) {
  before = @scroll
  @scroll = scroll

  // The user isn't leaving the active tab if nothing moved, or if a dragged tab came along.
  if @scroll != before and @dragged() is none {
    @follows_active = @shows_active(row)
    @follows_header = @scroll == @scroll_to_active(row)
  }
}

pub fn View.resize(edit self, row: Row, width: Length) {
  if width == @width { return }  // Some callers report their width on every frame.
  @width = width
  @end_gesture(row)
}

pub fn View.pointer_moved(edit self, row: Row, point: Point) {
  @pointer_x = point.x
  slack = @metrics.slack
  is_near = -slack <= point.x < @width + slack and -slack <= point.y < @metrics.height + slack
  if not is_near { @pointer_left(row) }
}

pub fn View.pointer_left(edit self, row: Row) {
  match @gesture {
    :idle => {}
    :spree(_) => @end_gesture(row)
    :drag(drag) => @gesture = :drag(Drag { ..drag, resumes_spree: false })
  }
}

// Ends a spree if the pointer is beside the row, and no tab is wholly in view.
pub fn View.end_spree_if_stranded(edit self, row: Row) {
  proved require @is_dragging_within(row) and @is_settled(row)
  claim @is_settled(row) and @dragged() == (old self).dragged()
  claim identical(self, View { ..old self, scroll: @scroll, gesture: @gesture })
  claim if @has_spree() == (old self).has_spree() {
    identical(self, old self)
  } else {
    (old self).has_spree() and (old self).is_beside_row(row)
  }

  claim if @has_spree() and @is_beside_row(row) { @shows_a_tab(row) }
  claim if (old self).is_in_spree() { @is_in_spree() == not (old self).is_stranded(row) }
  claim if @dragged() is not none {
    @scroll == old @scroll
      and @tab_width(row) == (old self).tab_width(row)
      and @is_clicking(row) == (old self).is_clicking(row)
      and @is_beside_row(row) == (old self).is_beside_row(row)
  }

  if not @has_spree() or @grid(row).index_at(@pointer_x + @scroll) is not none { return }
  if not @shows_a_tab(row) { @pointer_left(row) }
}

// Whether any tab is drawn wholly in view.
pub fn View.shows_a_tab(self, row: Row) -> Bool {
  proved require @is_dragging_within(row)
  claim never panics
  claim if @dragged() is none {
    result == any at in 0..row.tabs.size { @is_in_view(row, at) }
  }

  layout = @layout(row)
  prove if @dragged() is none {
    every n, placed in layout.tabs {
      spec at = row.outline.nth_shown(n)
      0 <= at < row.tabs.size
        and @is_in_view(row, at) == (0 <= placed.rect.x <= @width - placed.rect.width)
    }
  }

  prove if @dragged() is none {
    every at in 0..row.tabs.size {
      row.outline.hidden.has(at)
        or (0 <= row.outline.shown_before(at) < layout.tabs.size
          and row.outline.nth_shown(row.outline.shown_before(at)) == at)
    }
  }

  layout.tabs.any(placed => 0 <= placed.rect.x <= @width - placed.rect.width)
}

// Starts or continues a spree, just before the pointer closes the tab at this index. The next tab
// should take its place, which is where it's drawn, even if a drag has moved it.
pub fn View.start_spree(edit self, row: Row, at: Int) -> Anchor {
  require 0 <= at < row.tabs.size
  proved require @is_dragging_within(row)
  spec was = (old self).drawn_at(row, at)
  claim result.is_arrival(row, was.0, was.1)
  claim identical(self, View {
    ..old self,
    gesture: :spree((old self).tab_width(row)),
    pointer_x: @pointer_x,
  })

  claim if (old self).dragged() is none and (old self).is_under_pointer(row, at) {
    @pointer_x == old @pointer_x
  }

  grid = @grid(row)
  (slot, x) = @drawn_at(row, at)
  @gesture = :spree(grid.tab_width)

  // The pointer has to be on that tab, even if its last move wasn't reported, as with a finger.
  @pointer_x = offset(@pointer_x.clamp(x, x + grid.width(slot) - 1))
  Anchor { edge: :arrival(slot, row.outline.collapsed), x: offset(x) }
}

// Starts or continues a spree once the pointer has collapsed or expanded a group. Until then, its
// header was drawn at `x`, unless a drag had taken it away, and the tabs were `tab_width` wide.
pub fn View.hold_header(edit self, row: Row, group: GroupId, x: Int?, tab_width: TabWidth) {
  require @metrics.header_width > 0
  proved require @metrics.min_width <= tab_width <= @metrics.max_width
  proved require not row.tabs.is_empty()
  claim identical(self, View {
    ..old self,
    gesture: :spree(tab_width),
    scroll: @scroll,
    pointer_x: @pointer_x,
  })

  claim every at, tab in row.tabs {
    if x is some(was) and tab.section == :grouped(group) and @header_left(row, at) is some(now) {
      now == was
    }
  }

  @gesture = :spree(tab_width)
  left = offset(x else return)
  @pointer_x = offset(@pointer_x.clamp(left, left + @metrics.header_width - 1))
  @settle(row, Anchor { edge: :header(group), x: left })
}

// Picks up a tab. `tab_width` is from before the press, which may have expanded a group.
pub fn View.start_drag(edit self, row: Row, at: Int, point: Point, tab_width: TabWidth) {
  require 0 <= at < row.tabs.size
  proved require @metrics.min_width <= tab_width <= @metrics.max_width
  proved require not row.outline.hidden.has(at)
  claim if @landing(row) returns some(landing) { not landing.is_move(row) }

  grid = Grid { ..@grid(row), tab_width }
  @pointer_x = point.x
  @gesture = :drag(Drag {
    id: row.tabs[at].id,
    grab: offset(point.x + @scroll - grid.left(at)),
    tab_width,
    resumes_spree: @has_spree(),
  })

  // To scroll now would slide the row under a pointer that hasn't moved, and reorder it on a click.
  @show_active_later()
}

pub fn View.cancel_drag(edit self, row: Row) {
  :drag(drag) = @gesture else return
  if drag.resumes_spree { @gesture = :spree(drag.tab_width) } else { @end_gesture(row) }
}

// Returns where the dragged tab is, if there is one.
pub fn View.landing(self, row: Row) -> Landing? {
  proved require @is_dragging_within(row)
  claim never panics
  claim if result is some(landing) {
    landing.is_allowed(row) and @dragged() == row.tabs[landing.from].id
  } else {
    @dragged() is none
  }

  claim if @is_clicking(row) { result is some(landing) and not landing.is_move(row) }

  :drag(drag) = @gesture else return none
  from = index_of(row.tabs, drag.id) catch _ { panic("a drag ends before its tab closes") }
  land(row, @grid(row), from, @pointer_x + @scroll - drag.grab)
}

// Lets the widths change again, and settles.
pub fn View.end_gesture(edit self, row: Row) {
  claim identical(self, View { ..old self, scroll: @scroll, gesture: :idle }) and @is_settled(row)

  @gesture = :idle
  @settle(row)
}

// The user has put a tab in a new place, which ends a spree or a drag.
pub fn View.after_placing(edit self, row: Row, placed: TabId) {
  spec shows = row.active == placed
  claim @is_settled(row) and identical(self, View {
    ..old self,
    scroll: @scroll,
    gesture: :idle,
    follows_active: shows or old @follows_active,
    follows_header: shows or old @follows_header,
  })

  @end_gesture(row)
  if row.active == placed { @show_active(row) }
}

// Returns what a change to the row has to leave under the pointer, which only matters in a gesture.
// If the tab that's there now is `closing`, another takes its place.
pub fn View.anchor(self, row: Row, closing: TabId? = none) -> Anchor? {
  proved require @is_dragging_within(row)
  claim every at, tab in row.tabs {
    if @is_in_spree() and @is_under_pointer(row, at) and closing != tab.id {
      result is some(held) and held.edge == :tab(tab.id) and held.x == @left(row, at)
    }
  }

  claim every at, tab in row.tabs {
    if @is_clicking(row) and @dragged() == tab.id and closing != tab.id {
      result is some(held) and held.edge == :tab(tab.id) and held.x == @left(row, at)
    }
  }

  claim every at, tab in row.tabs {
    if @is_in_spree() and @is_on_header(row, at) {
      result is some(held)
        and held.edge is :header(group)
        and tab.section == :grouped(group)
        and @header_left(row, at) == held.x
    }
  }

  claim every at, tab in row.tabs {
    if @is_in_spree() and @is_under_pointer(row, at) and closing == tab.id {
      result is some(held) and held.is_arrival(row, at, @left(row, at))
    }
  }

  claim if result is some(held) and held.edge is :arrival(slot, _) {
    0 <= slot < row.tabs.size and closing == row.tabs[slot].id
  }

  claim if @is_in_spree() and result is some(held) {
    match held.edge {
      :tab(id) => any at, tab in row.tabs { tab.id == id and held.x == @left(row, at) }
      :after(_) => false
      else => true
    }
  }

  claim if @is_idle() or (@is_in_spree() and @is_beside_row(row)) { result is none }

  if @is_idle() { return none }
  grid = @grid(row)
  prove every at in 0..row.tabs.size {
    row.outline.hidden.has(at) or grid.right(at) <= grid.start(at + 1)
  } by {
    places_follow_on(grid, at)
  }

  prove every at in 0..row.tabs.size { grid.left(at) <= grid.start(at + 1) } by {
    places_follow_on(grid, at)
  }

  under = grid.index_at(@pointer_x + @scroll)

  // A dragged tab is held by the place where it would land, unless it has left its own and the
  // pointer is on a tab that it can't reach. To hold the next place, which the pointer may be over,
  // could turn a click into a move.
  if @landing(row) is some(landing)
      and (not landing.is_move(row)
        or ((under else landing.from) < row.outline.pinned)
          == (landing.from < row.outline.pinned)) {
    return @hold_place(row, landing, closing)
  }

  at = try under
  @hold(row, at, closing, by_header: @pointer_x < @left(row, at))
}

// Returns an anchor that keeps the place where a dragged tab would land, by holding what it last
// passed on its way there.
fn View.hold_place(self, row: Row, landing: Landing, closing: TabId?) -> Anchor {
  proved require landing.is_allowed(row)

  (from, to) = (landing.from, landing.to)
  if not landing.is_move(row) { return @hold(row, from, closing, by_header: false) }
  if to >= from
      and row.tabs.get(to + 1)?.section == landing.section
      and row.outline.headers.has(to + 1) {
    return @hold(row, to + 1, closing, by_header: true)
  }

  if to <= from { return @hold(row, to, closing, by_header: true) }
  passed = if closing == row.tabs[to].id { to - 1 } else { to }
  Anchor { edge: :after(row.tabs[passed].id), x: offset(@grid(row).start(to + 1) - @scroll) }
}

// Returns an anchor that keeps a tab where it is, or its header if it has one and that's asked for.
fn View.hold(self, row: Row, at: Int, closing: TabId?, by_header: Bool) -> Anchor {
  require 0 <= at < row.tabs.size

  tab = row.tabs[at]
  if by_header and row.outline.headers.has(at) and tab.section is :grouped(group) {
    return Anchor { edge: :header(group), x: offset(@grid(row).start(at) - @scroll) }
  }

  edge = if closing == tab.id { Edge.arrival(at, row.outline.collapsed) } else { :tab(tab.id) }
  Anchor { edge, x: offset(@left(row, at)) }
}

// Returns the index that a tab has in the order that's shown, counting the hidden tabs too, and its
// left edge on the screen.
pub fn View.drawn_at(self, row: Row, at: Int) -> (Int, Int) {
  require 0 <= at < row.tabs.size
  proved require @is_dragging_within(row)
  claim 0 <= result.0 < row.tabs.size
  claim result.0 == if @landing(row) is some(landing) { landing.index_after(at) } else { at }
  claim (row.tabs[result.0].section is :pinned) == (row.tabs[at].section is :pinned)

  landing = @landing(row) else return (at, @left(row, at))
  if at == landing.from { return (landing.to, landing.x - @scroll) }
  slot = landing.index_after(at)
  shown = landing.arrangement(row)
  (slot, Grid { ..@grid(row), outline: shown.outline }.left(slot) - @scroll)
}

// Turns an index in the layout into one that counts the hidden tabs too, as `drawn_at` does.
pub spec fn View.nth_shown(self, row: Row, index: Int) -> Int {
  opaque
  if not @is_dragging_within(row) { return 0 }
  landing = @landing(row) else return row.outline.nth_shown(index)
  landing.arrangement(row).outline.nth_shown(index)
}

// Whether all of the active tab is in view, or its start if it's wider than the strip.
fn View.shows_active(self, row: Row) -> Bool {
  at = row.active_index() else return true
  0 <= @left(row, at) <= max(@width - @grid(row).width(at), 0)
}

fn View.scroll_to_active(self, row: Row) -> Offset {
  spec grid = @grid(row)
  claim if 0 <= @scroll <= grid.max_scroll(@width) { 0 <= result <= grid.max_scroll(@width) }
  claim every at, tab in row.tabs {
    if row.active == tab.id {
      0 <= grid.left(at) - result <= max(@width - grid.width(at), 0)
        and if grid.right(at) - grid.start(at) <= @width { result <= grid.start(at) }
    }
  }

  proof places_are_apart(grid)
  at = row.active_index() else return @scroll
  @grid(row).scroll_to_show(at, @scroll, @width)
}

fn View.grid(self, row: Row) -> Grid {
  from row
  claim never panics

  outline = row.outline
  unpinned = outline.shown_before(outline.count) - outline.pinned
  tab_width = match @gesture {
    :idle => fitted_width(@metrics, @width, outline.pinned, unpinned, outline.headers.total())
    :spree(held) => held
    :drag(drag) => drag.tab_width
  }

  Grid { metrics: @metrics, outline: row.outline, tab_width }
}
