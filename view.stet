// How a row is shown: how wide its tabs are, when that may change, and how far it has scrolled.
// This file says where things are on the screen, and each of its parts does one job with that.

part view/anchor, view/drawing, view/gesture, view/scrolling

import ./arrival { arriving, is_arriving, shows_unpinned }
import ./geometry { Coordinate, Grid, Length, Metrics, Point, TabWidth, fitted_width }
import ./geometry { places_are_apart, places_follow_on }
import ./landing { Landing, land }
import ./layout { Layout, is_header_well_drawn, is_tab_at, is_well_drawn, lay_out, reach }
import ./limits { Offset, offset }
import ./outline { shown_indexes_rise, shown_tabs_are_in_order }
import ./row { Row, is_shown }
import ./sections { groups_are_whole, pinned_come_first, span, starts_group }
import ./tab { GroupId, TabId, index_of }

pub type View {
  pub readonly metrics: Metrics,
  pub readonly width: Length,
  pub readonly scroll: Offset = 0,
  pub readonly following: Following = :tab_and_header,
  pub readonly pointer_x: Offset = 0,
  gesture: Gesture = :idle,
}
  claim if @gesture is :spree(held) { @metrics.min_width <= held <= @metrics.max_width }
  claim if @gesture is :drag(drag) { @metrics.min_width <= drag.tab_width <= @metrics.max_width }

pub fn View.new(width: Length, metrics: Metrics) -> View { View { metrics, width } }

// Where each tab is in the row, at the width that fits or the one that a gesture is holding.
fn View.grid(self, row: Row) -> Grid {
  from row
  claim never panics

  outline = row.outline
  unpinned = outline.shown_before(outline.count) - outline.pinned
  tab_width = match @gesture {
    :idle => fitted_width(@metrics, @width, outline.pinned, unpinned, outline.headers.total())
    :spree(held) => held
    :drag(drag) => drag.tab_width
  }

  Grid { metrics: @metrics, outline: row.outline, tab_width }
}

// The width of each unpinned tab.
pub fn View.tab_width(self, row: Row) -> TabWidth {
  claim @metrics.min_width <= result <= @metrics.max_width

  @grid(row).tab_width
}

// Where a tab's left edge is on the screen, unless a drag has moved it. `drawn_at` allows for that.
pub fn View.left(self, row: Row, at: Int) -> Int {
  require 0 <= at < row.tabs.size

  @grid(row).left(at) - @scroll
}

// Where the header before a tab starts on the screen, if it has one.
pub spec fn View.header_left(self, row: Row, at: Int) -> Int? {
  if 0 <= at < row.tabs.size and row.outline.headers.has(at) {
    some(@grid(row).start(at) - @scroll)
  } else {
    none
  }
}

// Whether the pointer is on the tab at this index. That goes by the tab's own place, wherever a
// drag may have drawn it.
pub spec fn View.is_under_pointer(self, row: Row, at: Int) -> Bool {
  0 <= at < row.tabs.size
    and not row.outline.hidden.has(at)
    and 0 <= @pointer_x - @left(row, at) < @grid(row).width(at)
}

// Whether the pointer is on the header before the tab at this index, again with no drag.
pub spec fn View.is_on_header(self, row: Row, at: Int) -> Bool {
  @header_left(row, at) is some(x) and 0 <= @pointer_x - x < @metrics.header_width
}

// Whether the pointer is before the row, or past its end and the gap after that.
pub spec fn View.is_beside_row(self, row: Row) -> Bool {
  not 0 <= @pointer_x + @scroll < @grid(row).start(row.tabs.size)
}

pub proof fn pointer_is_on_row(view: View, row: Row) {
  claim every at in 0..row.tabs.size {
    if view.is_under_pointer(row, at) or view.is_on_header(row, at) { not view.is_beside_row(row) }
  }

  places_are_apart(view.grid(row))
  prove every at in 0..row.tabs.size {
    view.grid(row).left(at) <= view.grid(row).start(at + 1)
  } by {
    places_follow_on(view.grid(row), at)
  }
}
