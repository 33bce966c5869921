// Tracks the pointer, and when a spree or a drag starts and ends.

part of view

// A gesture holds the unpinned tabs at the width that they had when it began.
type Gesture = idle | spree(TabWidth) | drag(Drag)

// The row doesn't change until the drop. Till then, only the layout shows the new order.
type Drag {
  id: TabId,
  grab: Offset,  // From the tab's left edge to the pointer.
  tab_width: TabWidth,
  resumes_spree: Bool,  // A click is a drag that goes nowhere, and it shouldn't end a spree.
}

pub fn View.is_in_spree(self) -> Bool { @gesture is :spree(_) }

// Whether a spree is going on, or is waiting for a press to be released.
pub fn View.has_spree(self) -> Bool {
  if @gesture is :drag(drag) { drag.resumes_spree } else { @is_in_spree() }
}

pub fn View.is_idle(self) -> Bool {
  claim result == (not @has_spree() and @dragged() is none)

  @gesture is :idle
}

pub fn View.dragged(self) -> TabId? {
  if @gesture is :drag(drag) { drag.id } else { none }
}

// A drag ends before its tab closes or is hidden.
pub spec fn View.is_dragging_within(self, row: Row) -> Bool {
  if @dragged() is some(id) { is_shown(row, id) } else { true }
}

// Whether a tab is pressed, and has been pulled less than half of its width from its own place.
pub spec fn View.is_clicking(self, row: Row) -> Bool {
  :drag(drag) = @gesture else return false
  every at, tab in row.tabs {
    if tab.id == drag.id {
      2 * (@pointer_x - drag.grab - @left(row, at)).abs() < @grid(row).width(at)
    }
  }
}

// Returns where the dragged tab is, if there is one.
pub fn View.landing(self, row: Row) -> Landing? {
  proved require @is_dragging_within(row)
  claim never panics
  claim if result is some(landing) {
    landing.is_allowed(row) and @dragged() == row.tabs[landing.from].id
  } else {
    @dragged() is none
  }

  claim if @is_clicking(row) { result is some(landing) and not landing.is_move(row) }

  :drag(drag) = @gesture else return none
  from = index_of(row.tabs, drag.id) catch _ { panic("a drag ends before its tab closes") }
  land(row, @grid(row), from, @pointer_x + @scroll - drag.grab)
}

// Starts or continues a spree, just before the pointer closes the tab at this index. The next tab
// should take its place, which is where it's drawn, even if a drag has moved it.
pub fn View.start_spree_at_tab(edit self, row: Row, at: Int) -> Anchor {
  require 0 <= at < row.tabs.size
  proved require @is_dragging_within(row)
  spec was = (old self).drawn_at(row, at)
  claim result.is_arrival(row, was.0, was.1)
  claim identical(self, View {
    ..old self,
    gesture: :spree((old self).tab_width(row)),
    pointer_x: @pointer_x,
  })

  claim if (old self).dragged() is none and (old self).is_under_pointer(row, at) {
    @pointer_x == old @pointer_x
  }

  grid = @grid(row)
  (slot, x) = @drawn_at(row, at)
  @gesture = :spree(grid.tab_width)

  // The pointer has to be on that tab, even if its last move wasn't reported, as with a finger.
  @pointer_x = offset(@pointer_x.clamp(x, x + grid.width(slot) - 1))
  Anchor { edge: :arrival(slot, row.outline.collapsed), x: offset(x) }
}

// Starts or continues a spree once the pointer has collapsed or expanded a group. Until then, its
// header was drawn at `x`, unless a drag had taken it away, and the tabs were `tab_width` wide.
pub fn View.start_spree_at_header(
  edit self,
  row: Row,
  group: GroupId,
  x: Int?,
  tab_width: TabWidth,
) {
  require @metrics.header_width > 0
  proved require @metrics.min_width <= tab_width <= @metrics.max_width
  proved require not row.tabs.is_empty()
  claim identical(self, View {
    ..old self,
    gesture: :spree(tab_width),
    scroll: @scroll,
    pointer_x: @pointer_x,
  })

  claim every at, tab in row.tabs {
    if x is some(was) and tab.section == :grouped(group) and @header_left(row, at) is some(now) {
      now == was
    }
  }

  @gesture = :spree(tab_width)
  left = offset(x else return)
  @pointer_x = offset(@pointer_x.clamp(left, left + @metrics.header_width - 1))
  @hold(row, Anchor { edge: :header(group), x: left })
}

// Picks up a tab. `tab_width` is from before the press, which may have expanded a group.
pub fn View.start_drag(edit self, row: Row, at: Int, point: Point, tab_width: TabWidth) {
  require 0 <= at < row.tabs.size
  proved require @metrics.min_width <= tab_width <= @metrics.max_width
  proved require not row.outline.hidden.has(at)
  claim if @landing(row) returns some(landing) { not landing.is_move(row) }

  grid = Grid { ..@grid(row), tab_width }
  @pointer_x = point.x
  @gesture = :drag(Drag {
    id: row.tabs[at].id,
    grab: offset(point.x + @scroll - grid.left(at)),
    tab_width,
    resumes_spree: @has_spree(),
  })

  // To scroll now would slide the row under a pointer that hasn't moved, and reorder it on a click.
  @follow_active()
}

pub fn View.cancel_drag(edit self, row: Row) {
  :drag(drag) = @gesture else return
  if drag.resumes_spree { @gesture = :spree(drag.tab_width) } else { @end_gesture(row) }
}

pub fn View.pointer_moved(edit self, row: Row, point: Point) {
  @pointer_x = point.x
  slack = @metrics.slack
  is_near = -slack <= point.x < @width + slack and -slack <= point.y < @metrics.height + slack
  if not is_near { @end_spree(row) }
}

// Ends any spree. Under a press, the drag goes on, but the spree won't resume at the release.
pub fn View.end_spree(edit self, row: Row) {
  match @gesture {
    :idle => {}
    :spree(_) => @end_gesture(row)
    :drag(drag) => @gesture = :drag(Drag { ..drag, resumes_spree: false })
  }
}

// Whether a spree would be holding the row still with nothing to point at, and no whole tab to see.
pub spec fn View.is_stranded(self, row: Row) -> Bool {
  @is_beside_row(row) and every at in 0..row.tabs.size { not @is_in_view(row, at) }
}

// Ends a spree if the pointer is beside the row, and no tab is wholly in view.
pub fn View.end_spree_if_stranded(edit self, row: Row) {
  proved require @is_dragging_within(row) and @is_settled(row)
  claim @is_settled(row) and @dragged() == (old self).dragged()
  claim identical(self, View { ..old self, scroll: @scroll, gesture: @gesture })
  claim if @has_spree() == (old self).has_spree() {
    identical(self, old self)
  } else {
    (old self).has_spree() and (old self).is_beside_row(row)
  }

  claim if @has_spree() and @is_beside_row(row) { @has_tab_in_view(row) }
  claim if (old self).is_in_spree() { @is_in_spree() == not (old self).is_stranded(row) }
  claim if @dragged() is not none {
    @scroll == old @scroll
      and @tab_width(row) == (old self).tab_width(row)
      and @is_clicking(row) == (old self).is_clicking(row)
      and @is_beside_row(row) == (old self).is_beside_row(row)
  }

  if not @has_spree() or @grid(row).index_at(@pointer_x + @scroll) is not none { return }
  if not @has_tab_in_view(row) { @end_spree(row) }
}

// Lets the widths change again, and settles.
pub fn View.end_gesture(edit self, row: Row) {
  claim identical(self, View { ..old self, scroll: @scroll, gesture: :idle }) and @is_settled(row)

  @gesture = :idle
  @settle(row)
}

// The row has changed in a way that needn't end a gesture. If one goes on, the row only scrolls to
// hold the anchor that was picked before the change. Otherwise it settles.
pub fn View.after_change(edit self, row: Row, anchor: Anchor?) {
  proved require if anchor is some(held) {
    not @is_idle() and if held.edge is :arrival(slot, _) { 0 <= slot <= row.tabs.size }
  }

  claim @is_settled(row) and identical(self, View {
    ..old self,
    scroll: @scroll,
    gesture: if row.tabs.is_empty() { :idle } else { old @gesture },
  })

  claim if anchor is some(held) { @holds(row, held) }
  claim if not @is_idle() and @scroll != old @scroll {
    anchor is some(held) and held.edge.position(row, @grid(row)) is not none
  }

  if @is_idle() or row.tabs.is_empty() { return @end_gesture(row) }
  if anchor is some(held) { @hold(row, held) }
}

// The user has put a tab in a new place, which ends a spree or a drag.
pub fn View.after_placing(edit self, row: Row, placed: TabId) {
  claim @is_settled(row) and identical(self, View {
    ..old self,
    scroll: @scroll,
    gesture: :idle,
    following: if row.active == placed { :tab_and_header } else { old @following },
  })

  @end_gesture(row)
  if row.active == placed { @scroll_to_active(row) }
}

pub fn View.resize(edit self, row: Row, width: Length) {
  if width == @width { return }  // Some callers report their width on every frame.
  @width = width
  @end_gesture(row)
}
