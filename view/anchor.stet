// What holds still on the screen while the row changes in a spree or a drag.

part of view

// This edge should be at `x` once the row has changed.
pub data Anchor { edge: Edge, x: Offset }

pub type Edge =
  | tab(TabId)
  | header(GroupId)
  | after(TabId)  // The start of whatever follows this tab.
  // The tab that takes the place of one that closed at this index, while these were collapsed.
  | arrival(Int, Set<GroupId>)

// Whether this brings a tab to `x`, once the one at an index of this row has closed.
pub spec fn Anchor.is_arrival(self, row: Row, at: Int, x: Int) -> Bool {
  @edge is :arrival(slot, collapsed)
    and slot == at
    and identical(collapsed, row.outline.collapsed)
    and @x == x
}

// Returns where the edge is in the row, unless it has gone.
fn Edge.position(self, row: Row, grid: Grid) -> Offset? {
  proved require identical(grid.outline, row.outline)
  proved require if self is :arrival(slot, _) { 0 <= slot <= row.tabs.size }

  match self {
    :tab(id) => grid.left(try row.tabs.find_where(tab => tab.id == id))
    :header(group) => grid.start(try row.first_of(group))
    :after(id) => grid.start((try row.tabs.find_where(tab => tab.id == id)) + 1)
    :arrival(slot, was_collapsed) => grid.left(try arriving(row, slot, was_collapsed))
  }
}

// Whether an anchor's edge is where it should be, unless that has gone from the row.
pub spec fn View.holds(self, row: Row, anchor: Anchor) -> Bool {
  match anchor.edge {
    :tab(id) => every at, tab in row.tabs {
      if tab.id == id { @left(row, at) == anchor.x }
    }
    :header(group) => every at, tab in row.tabs {
      if tab.section == :grouped(group) and @header_left(row, at) is some(x) { x == anchor.x }
    }
    :after(_) => true  // Only a drag has this edge, and that it holds is only tested.
    :arrival(slot, was_collapsed) => @has_arrival(row, slot, was_collapsed, anchor.x)
  }
}

// The tab that should take the place of one that has closed at `slot` is at `x`. There's always
// such a tab, if any unpinned one is shown.
pub spec fn View.has_arrival(
  self,
  row: Row,
  slot: Int,
  was_collapsed: Set<GroupId>,
  x: Int,
) -> Bool {
  (every at in 0..row.tabs.size {
    if is_arriving(row, slot, was_collapsed, at) { @left(row, at) == x }
  })
    and if shows_unpinned(row.tabs, row.outline.collapsed) {
      any at in 0..row.tabs.size { is_arriving(row, slot, was_collapsed, at) }
    }
}

// Scrolls to put an anchor's edge back where it was, even if that leaves the row past an end.
fn View.hold(edit self, row: Row, anchor: Anchor) {
  proved require if anchor.edge is :arrival(slot, _) { 0 <= slot <= row.tabs.size }
  proved require not @is_idle()
  claim identical(self, View { ..old self, scroll: @scroll }) and @holds(row, anchor)
  claim @scroll == old @scroll or anchor.edge.position(row, @grid(row)) is not none

  position = anchor.edge.position(row, @grid(row)) else return
  @scroll = offset(position - anchor.x)
}

// Returns what a change to the row has to leave under the pointer, which only matters in a gesture.
// If the tab that's there now is `closing`, another takes its place.
pub fn View.anchor(self, row: Row, closing: TabId? = none) -> Anchor? {
  proved require @is_dragging_within(row)
  claim every at, tab in row.tabs {
    if @is_in_spree() and @is_under_pointer(row, at) and closing != tab.id {
      result is some(held) and held.edge == :tab(tab.id) and held.x == @left(row, at)
    }
  }

  claim every at, tab in row.tabs {
    if @is_clicking(row) and @dragged() == tab.id and closing != tab.id {
      result is some(held) and held.edge == :tab(tab.id) and held.x == @left(row, at)
    }
  }

  claim every at, tab in row.tabs {
    if @is_in_spree() and @is_on_header(row, at) {
      result is some(held)
        and held.edge is :header(group)
        and tab.section == :grouped(group)
        and @header_left(row, at) == held.x
    }
  }

  claim every at, tab in row.tabs {
    if @is_in_spree() and @is_under_pointer(row, at) and closing == tab.id {
      result is some(held) and held.is_arrival(row, at, @left(row, at))
    }
  }

  claim if result is some(held) and held.edge is :arrival(slot, _) {
    0 <= slot < row.tabs.size and closing == row.tabs[slot].id
  }

  claim if @is_in_spree() and result is some(held) {
    match held.edge {
      :tab(id) => any at, tab in row.tabs { tab.id == id and held.x == @left(row, at) }
      :after(_) => false
      else => true
    }
  }

  claim if @is_idle() or (@is_in_spree() and @is_beside_row(row)) { result is none }

  if @is_idle() { return none }
  grid = @grid(row)
  prove every at in 0..row.tabs.size {
    row.outline.hidden.has(at) or grid.right(at) <= grid.start(at + 1)
  } by {
    places_follow_on(grid, at)
  }

  prove every at in 0..row.tabs.size { grid.left(at) <= grid.start(at + 1) }

  under = grid.index_at(@pointer_x + @scroll)

  // A dragged tab is held by the place where it would land, unless it has left its own and the
  // pointer is on a tab that it can't reach. To hold the next place, which the pointer may be over,
  // could turn a click into a move.
  if @landing(row) is some(landing)
      and (not landing.is_move(row)
        or ((under else landing.from) < row.outline.pinned)
          == (landing.from < row.outline.pinned)) {
    return @anchor_for_drag(row, landing, closing)
  }

  at = try under
  @anchor_at(row, at, closing, by_header: @pointer_x < @left(row, at))
}

// Returns an anchor that keeps the place where a dragged tab would land, by holding what it last
// passed on its way there.
fn View.anchor_for_drag(self, row: Row, landing: Landing, closing: TabId?) -> Anchor {
  proved require landing.is_allowed(row)

  (from, to) = (landing.from, landing.to)
  if not landing.is_move(row) { return @anchor_at(row, from, closing, by_header: false) }
  if to >= from
      and row.tabs.get(to + 1)?.section == landing.section
      and row.outline.headers.has(to + 1) {
    return @anchor_at(row, to + 1, closing, by_header: true)
  }

  if to <= from { return @anchor_at(row, to, closing, by_header: true) }
  passed = if closing == row.tabs[to].id { to - 1 } else { to }
  Anchor { edge: :after(row.tabs[passed].id), x: offset(@grid(row).start(to + 1) - @scroll) }
}

// Returns an anchor that keeps a tab where it is, or its header if it has one and that's asked for.
fn View.anchor_at(self, row: Row, at: Int, closing: TabId?, by_header: Bool) -> Anchor {
  require 0 <= at < row.tabs.size

  tab = row.tabs[at]
  if by_header and row.outline.headers.has(at) and tab.section is :grouped(group) {
    return Anchor { edge: :header(group), x: offset(@grid(row).start(at) - @scroll) }
  }

  edge = if closing == tab.id { Edge.arrival(at, row.outline.collapsed) } else { :tab(tab.id) }
  Anchor { edge, x: offset(@left(row, at)) }
}
