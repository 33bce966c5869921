// Says what's in view, and scrolls for the user or to keep the active tab there.

part of view

// What the row keeps in view at rest. That's less once the user has scrolled away.
pub type Following =
  | tab_and_header  // The active tab, with its header if it has one and both fit.
  | tab             // They've scrolled that header out of view, but not the tab.
  | nothing

// Whether all of a tab's own place is in view, wherever a drag may have drawn the tab.
spec fn View.is_in_view(self, row: Row, at: Int) -> Bool {
  0 <= at < row.tabs.size
    and not row.outline.hidden.has(at)
    and 0 <= @left(row, at) <= @width - @grid(row).width(at)
}

// Whether any tab is drawn wholly in view.
pub fn View.has_tab_in_view(self, row: Row) -> Bool {
  proved require @is_dragging_within(row)
  claim never panics
  claim if @dragged() is none {
    result == any at in 0..row.tabs.size { @is_in_view(row, at) }
  }

  layout = @layout(row)
  prove if @dragged() is none {
    every n, placed in layout.tabs {
      spec at = row.outline.nth_shown(n)
      0 <= at < row.tabs.size
        and @is_in_view(row, at) == (0 <= placed.rect.x <= @width - placed.rect.width)
    }
  }

  prove if @dragged() is none {
    every at in 0..row.tabs.size {
      row.outline.hidden.has(at)
        or (0 <= row.outline.shown_before(at) < layout.tabs.size
          and row.outline.nth_shown(row.outline.shown_before(at)) == at)
    }
  }

  layout.tabs.any(placed => 0 <= placed.rect.x <= @width - placed.rect.width)
}

// Whether all of the active tab is in view, or its start if it's wider than the strip.
fn View.is_active_in_view(self, row: Row) -> Bool {
  at = row.active_index() else return true
  0 <= @left(row, at) <= max(@width - @grid(row).width(at), 0)
}

// A group's header is in view. So are its tabs, unless the header is at the left edge.
pub spec fn View.is_group_in_view(self, row: Row, group: GroupId) -> Bool {
  every at, tab in row.tabs {
    if tab.section == :grouped(group) and @header_left(row, at) is some(x) {
      x >= 0 and every member, other in row.tabs {
        if other.section == tab.section {
          x < @left(row, member) and (x == 0 or @left(row, member) + @tab_width(row) <= @width)
        }
      }
    }
  }
}

// At rest, the row hasn't scrolled past either end, and the active tab is in view unless the user
// has scrolled away from it. A tab that's wider than the strip shows its start, and one that fits
// along with its header shows that too.
pub spec fn View.is_settled(self, row: Row) -> Bool {
  grid = @grid(row)
  not @is_idle()
    or (0 <= @scroll <= max(grid.content_width() - @width, 0) and every at, tab in row.tabs {
      if @following is not :nothing and row.active == tab.id {
        0 <= grid.left(at) - @scroll <= max(@width - grid.width(at), 0)
          and if @following is :tab_and_header and grid.right(at) - grid.start(at) <= @width {
            @scroll <= grid.start(at)
          }
      }
    })
}

// Scrolls a row at rest back within its ends, and then to whatever it's following.
fn View.settle(edit self, row: Row) {
  proved require @is_idle()
  claim identical(self, View { ..old self, scroll: @scroll }) and @is_settled(row)

  @scroll = @scroll.clamp(0, @grid(row).max_scroll(@width))
  match @following {
    :tab_and_header => @scroll = @offset_for_active(row)
    :tab => if not @is_active_in_view(row) { @scroll = @offset_for_active(row) }
    :nothing => {}
  }
}

pub fn View.scroll_to_active(edit self, row: Row) {
  claim if (old self).is_settled(row) { @is_settled(row) }

  @follow_active()

  // To scroll under a pressed tab would carry it to a new place, so that waits for the release.
  if @dragged() is none { @scroll = @offset_for_active(row) }
}

// The active tab will be shown when the view next settles with no gesture.
pub fn View.follow_active(edit self) { @following = :tab_and_header }

// Returns the nearest scroll offset that shows the active tab, and its header if both fit.
fn View.offset_for_active(self, row: Row) -> Offset {
  spec grid = @grid(row)
  claim if 0 <= @scroll <= grid.max_scroll(@width) { 0 <= result <= grid.max_scroll(@width) }
  claim every at, tab in row.tabs {
    if row.active == tab.id {
      0 <= grid.left(at) - result <= max(@width - grid.width(at), 0)
        and if grid.right(at) - grid.start(at) <= @width { result <= grid.start(at) }
    }
  }

  proof places_are_apart(grid)
  at = row.active_index() else return @scroll
  @grid(row).scroll_to_show(at, @scroll, @width)
}

pub fn View.scroll_by(edit self, row: Row, distance: Coordinate) {
  claim if (old self).is_settled(row) { @is_settled(row) }

  // If a spree has gone past an end, a nudge of the wheel mustn't snap the row back.
  highest = max(@grid(row).max_scroll(@width), @scroll)
  @scroll_to(row, (@scroll + distance).clamp(min(0, @scroll), highest))
}

// Scrolls the least distance that shows an expanded group's header and tabs. If they don't fit, the
// header goes to the left edge. That counts as the user's own scrolling.
pub fn View.scroll_to_group(edit self, row: Row, group: GroupId) {
  proved require @metrics.header_width > 0 and not row.is_collapsed(group)
  proved require @is_idle() and @is_settled(row)
  claim @is_settled(row) and @is_group_in_view(row, group)

  (first, end) = span(row.tabs, :grouped(group)) else return
  grid = @grid(row)
  proof places_are_apart(grid)
  @scroll_to(row, min(max(@scroll, grid.right(end - 1) - @width), grid.start(first)))
}

// The user has scrolled, which may leave the active tab behind.
fn View.scroll_to(edit self, row: Row, scroll: Offset) {
  before = @scroll
  @scroll = scroll

  // The user isn't leaving the active tab if nothing moved, or if a dragged tab came along.
  if @scroll == before or @dragged() is not none { return }
  @following = if not @is_active_in_view(row) {
    :nothing
  } else if @scroll == @offset_for_active(row) {
    :tab_and_header
  } else {
    :tab
  }
}
