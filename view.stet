// How a row is shown.

import ./geometry { Grid, Length, Metrics }
import ./layout { Layout, lay_out }
import ./row { Row }
import ./sections { pinned_count }

pub type View { metrics: Metrics, width: Length }

pub fn View.new(width: Length, metrics: Metrics) -> View { View { metrics, width } }

pub fn View.layout(self, row: Row) -> Layout { lay_out(row.tabs, row.active, @grid(row)) }

pub fn View.resize(edit self, width: Length) { @width = width }

fn View.grid(self, row: Row) -> Grid {
  pinned = pinned_count(row.tabs)
  tab_width = @metrics.fitted_width(@width, pinned, row.tabs.size - pinned)
  Grid { metrics: @metrics, count: row.tabs.size, pinned, tab_width }
}
