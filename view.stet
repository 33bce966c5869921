// How a row is shown: how wide its tabs are, and how far it has scrolled.

import ./geometry { Coordinate, Grid, Length, Metrics }
import ./layout { Layout, lay_out }
import ./row { Row }
import ./sections { pinned_count }

pub type View {
  metrics: Metrics,
  width: Length,
  scroll: Int = 0,
  follows_active: Bool = true,  // False once the user has scrolled away from the active tab.
}

pub fn View.new(width: Length, metrics: Metrics) -> View { View { metrics, width } }

pub fn View.layout(self, row: Row) -> Layout { lay_out(row.tabs, row.active, @grid(row), @scroll) }

// Brings the scroll offset up to date after a change to the row.
pub fn View.settle(edit self, row: Row) {
  @scroll = @scroll.clamp(0, @grid(row).max_scroll(@width))
  if @follows_active { @scroll = @scroll_to_active(row) }
}

pub fn View.show_active(edit self, row: Row) {
  @follows_active = true
  @settle(row)
}

pub fn View.scroll_by(edit self, row: Row, distance: Coordinate) {
  @scroll = (@scroll + distance).clamp(0, @grid(row).max_scroll(@width))
  @follows_active = @scroll == @scroll_to_active(row)
}

pub fn View.resize(edit self, row: Row, width: Length) {
  @width = width
  @settle(row)
}

fn View.scroll_to_active(self, row: Row) -> Int {
  at = row.active_index() else return @scroll
  @grid(row).scroll_to_show(at, @scroll, @width)
}

fn View.grid(self, row: Row) -> Grid {
  pinned = pinned_count(row.tabs)
  tab_width = @metrics.fitted_width(@width, pinned, row.tabs.size - pinned)
  Grid { metrics: @metrics, count: row.tabs.size, pinned, tab_width }
}
