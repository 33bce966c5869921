// Builds the layout, in which a drag shows the order that a drop would leave.

part of view

pub fn View.layout(self, row: Row) -> Layout {
  proved require @is_dragging_within(row)
  claim result.dragged == @dragged() and @draws(row, result) and @draws_headers(row, result)
  claim if result.dragged is none { @draws_in_place(row, result) }

  if @landing(row) is some(landing) { @layout_in_drag(row, landing) } else { @layout_in_place(row) }
}

// Returns the index that a tab has in the order that's shown, counting the hidden tabs too, and its
// left edge on the screen.
pub fn View.drawn_at(self, row: Row, at: Int) -> (Int, Int) {
  require 0 <= at < row.tabs.size
  proved require @is_dragging_within(row)
  claim 0 <= result.0 < row.tabs.size
  claim result.0 == if @landing(row) is some(landing) { landing.index_after(at) } else { at }
  claim (row.tabs[result.0].section is :pinned) == (row.tabs[at].section is :pinned)

  landing = @landing(row) else return (at, @left(row, at))
  if at == landing.from { return (landing.to, landing.x - @scroll) }
  slot = landing.index_after(at)
  shown = landing.arrangement(row)
  (slot, Grid { ..@grid(row), outline: shown.outline }.left(slot) - @scroll)
}

// Returns the left edge of a group's header on the screen. There's none if the group has no header,
// or if its only tab is being dragged into another group.
pub fn View.header_drawn_at(self, row: Row, group: GroupId) -> Int? {
  proved require @is_dragging_within(row)
  claim never panics

  if not row.outline.has_headers { return none }
  landing = @landing(row) else return @grid(row).start(try row.first_of(group)) - @scroll
  shown = landing.arrangement(row)
  grid = Grid { ..@grid(row), outline: shown.outline }
  first = try shown.tabs.find_where(tab => tab.section == :grouped(group))
  is_carried = first == landing.to and shown.outline.has_own_header(shown.tabs, first)
  (if is_carried { landing.x - grid.header_room() } else { grid.start(first) }) - @scroll
}

// Turns an index in the layout into one that counts the hidden tabs too, as `drawn_at` does.
pub spec fn View.nth_shown(self, row: Row, index: Int) -> Int {
  opaque
  if not @is_dragging_within(row) { return 0 }
  landing = @landing(row) else return row.outline.nth_shown(index)
  landing.arrangement(row).outline.nth_shown(index)
}

// What holds of every layout, even in a drag. Strip.layout spells out what follows from it.
spec fn View.draws(self, row: Row, layout: Layout) -> Bool {
  opaque
  drawn = layout.tabs.map(placed => placed.tab)
  layout.active == row.active
    and layout.scroll == @scroll
    and layout.strip_width == @width
    and layout.is_apart()
    and pinned_come_first(drawn)
    and groups_are_whole(drawn)
    and (every header in layout.headers { is_header_well_drawn(header, row.outline, @metrics) })
    and (every placed in layout.tabs { is_well_drawn(placed, @metrics) })
    and draws_shown_tabs(row, layout)
    and @draws_as_told(row, layout)
    and every j in 0..layout.tabs.size {
      every i in 0..j { @nth_shown(row, i) < @nth_shown(row, j) }
    }
}

// A tab is drawn unless it's in a collapsed group.
spec fn draws_shown_tabs(row: Row, layout: Layout) -> Bool {
  (every placed in layout.tabs { is_shown(row, placed.tab.id) }) and every tab in row.tabs {
    tab.is_hidden(row.outline.collapsed) or any placed in layout.tabs { placed.tab.id == tab.id }
  }
}

// The tabs have the order and the places that `drawn_at` gives. A drag only changes those, and
// which group the dragged tab seems to be in.
spec fn View.draws_as_told(self, row: Row, layout: Layout) -> Bool {
  opaque
  @is_dragging_within(row) and every index, placed in layout.tabs {
    every at, tab in row.tabs {
      if tab.id == placed.tab.id {
        @drawn_at(row, at).0 == @nth_shown(row, index)
          and @drawn_at(row, at).1 == placed.rect.x
          and (placed.tab.section is :pinned) == (tab.section is :pinned)
          and placed.rect.width
            == if tab.section is :pinned { @metrics.pinned_width } else { @tab_width(row) }
      }
    }
  }
}

// The headers have the places that `header_drawn_at` gives.
pub spec fn View.draws_headers(self, row: Row, layout: Layout) -> Bool {
  opaque
  @is_dragging_within(row)
    and every header in layout.headers { @header_drawn_at(row, header.group) == header.rect.x }
}

// With no drag, the tabs are drawn as they are, and each group has one header, a gap before its
// first tab. The row starts at its first tab or header, and ends at its last.
pub spec fn View.draws_in_place(self, row: Row, layout: Layout) -> Bool {
  opaque
  layout.dragged_header is none
    and layout.content_width == @grid(row).content_width()
    and (row.tabs.is_empty()
      or reach(layout.tabs, layout.headers, -@scroll, layout.content_width - @scroll))
    and layout.tabs.size == row.outline.shown_before(row.tabs.size)
    and (every index, placed in layout.tabs {
      is_tab_at(placed, row.tabs, row.outline.nth_shown(index), @grid(row), @scroll)
    })
    and layout.headers.size == row.outline.headers.total()
    and every at, tab in row.tabs {
      if row.outline.has_headers and starts_group(row.tabs, at) {
        layout.headers.get(row.outline.headers.before(at)) is some(header)
          and tab.section == :grouped(header.group)
          and header.rect.x + header.rect.width + @metrics.gap == @left(row, at)
      }
    }
}

fn View.layout_in_place(self, row: Row) -> Layout {
  proved require @dragged() is none
  claim result.dragged is none and @draws(row, result) and @draws_in_place(row, result)
  claim @draws_headers(row, result)

  layout = lay_out(row.tabs, row.active, @grid(row), @scroll, @width)
  proof shown_tabs_are_in_order(row.outline, row.tabs, layout.tabs.map(placed => placed.tab))
  prove every at in 0..row.tabs.size {
    @drawn_at(row, at).0 == at and @drawn_at(row, at).1 == @left(row, at)
  }

  prove every n in 0..layout.tabs.size { @nth_shown(row, n) == row.outline.nth_shown(n) }
  proof shown_indexes_rise(row.outline)
  prove draws_shown_tabs(row, layout)
  prove @draws_as_told(row, layout)
  prove every n, header in layout.headers {
    row.first_of(header.group) == row.outline.nth_header(n)
  }

  prove row.tabs.is_empty() or not layout.tabs.is_empty()
  prove every at, tab in row.tabs {
    if row.outline.has_headers and starts_group(row.tabs, at) {
      layout.headers.get(row.outline.headers.before(at)) is some(header)
        and tab.section == :grouped(header.group)
        and header.rect.x + header.rect.width + @metrics.gap == @left(row, at)
    }
  }

  layout
}

fn View.layout_in_drag(self, row: Row, landing: Landing) -> Layout {
  proved require @is_dragging_within(row) and @landing(row) == landing
  claim result.dragged == @dragged() and @draws(row, result) and @draws_headers(row, result)

  shown = landing.arrangement(row)
  grid = Grid { ..@grid(row), outline: shown.outline }
  var layout = lay_out(shown.tabs, row.active, grid, @scroll, @width)
  (at, x) = (landing.to, landing.x - @scroll)
  layout.lift(shown.tabs, grid, at, x)
  prove every n, placed in layout.tabs {
    spec slot = shown.outline.nth_shown(n)
    placed.tab == shown.tabs[slot]
      and placed.rect.x == (if slot == at { x } else { grid.left(slot) - @scroll })
      and placed.rect.width == grid.width(slot)
      and is_well_drawn(placed, @metrics)
  }

  proof shown_tabs_are_in_order(shown.outline, shown.tabs, layout.tabs.map(placed => placed.tab))
  prove every i in 0..row.tabs.size {
    spec slot = landing.index_after(i)
    @drawn_at(row, i).0 == slot
      and @drawn_at(row, i).1 == if slot == at { x } else { grid.left(slot) - @scroll }
  }

  prove every n in 0..layout.tabs.size { @nth_shown(row, n) == shown.outline.nth_shown(n) }
  proof shown_indexes_rise(shown.outline)
  prove every n, placed in layout.tabs {
    spec i = landing.index_before(shown.outline.nth_shown(n))
    0 <= i < row.tabs.size
      and landing.index_after(i) == shown.outline.nth_shown(n)
      and row.tabs[i].id == placed.tab.id
      and not row.outline.hidden.has(i)
  }

  prove every i, tab in row.tabs {
    spec slot = landing.index_after(i)
    0 <= slot < row.tabs.size
      and shown.tabs[slot].id == tab.id
      and (shown.tabs[slot].section is :pinned) == (tab.section is :pinned)
      and shown.outline.hidden.has(slot) == tab.is_hidden(row.outline.collapsed)
  }

  prove every slot in 0..shown.tabs.size {
    shown.outline.hidden.has(slot)
      or (0 <= shown.outline.shown_before(slot) < layout.tabs.size
        and shown.outline.nth_shown(shown.outline.shown_before(slot)) == slot)
  }

  prove every slot, tab in shown.tabs {
    shown.outline.hidden.has(slot)
      or layout.tabs.get(shown.outline.shown_before(slot))?.tab.id == tab.id
  }

  prove every n, placed in layout.tabs {
    every i, tab in row.tabs {
      if tab.id == placed.tab.id { landing.index_after(i) == shown.outline.nth_shown(n) }
    }
  }

  prove every n, placed in layout.tabs {
    every i, tab in row.tabs {
      if tab.id == placed.tab.id {
        @drawn_at(row, i).0 == @nth_shown(row, n) and @drawn_at(row, i).1 == placed.rect.x
      }
    }
  }

  prove every placed in layout.tabs {
    placed.rect.width
      == if placed.tab.section is :pinned { @metrics.pinned_width } else { @tab_width(row) }
  }

  prove draws_shown_tabs(row, layout)
  prove @draws_as_told(row, layout)
  prove every n, header in layout.headers {
    shown.tabs.find_where(tab => tab.section == :grouped(header.group))
      == shown.outline.nth_header(n)
  }

  prove every n, header in layout.headers {
    spec first = shown.outline.nth_header(n)
    header.rect.x
      == if first == at and shown.outline.has_own_header(shown.tabs, at) {
        x - grid.header_room()
      } else {
        grid.start(first) - @scroll
      }
  }

  prove @draws_headers(row, layout)
  prove layout.is_apart()
  prove every header in layout.headers { is_header_well_drawn(header, shown.outline, @metrics) }
  prove every header in layout.headers { is_header_well_drawn(header, row.outline, @metrics) }
  layout
}
