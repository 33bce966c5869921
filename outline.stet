// What takes up room in a row. It's counted once after each change, so that finding a position
// doesn't take a pass over the tabs.

import ./limits { TabCount, max_tabs }
import ./sections { pinned_count, starts_group }
import ./tab { Tab }
import ./tally { Tally }

pub type Outline {
  pub readonly has_headers: Bool,
  pub readonly count: TabCount,
  pub readonly pinned: TabCount,
  pub readonly headers: Tally,  // The tabs that have a header just before them.
} where pinned <= count and headers.size == count

pub fn Outline.of(tabs: [Tab], has_headers: Bool) -> Outline {
  require tabs.size <= max_tabs

  count = tabs.size
  headers = if has_headers {
    Tally.of(count, at => starts_group(tabs, at))
  } else {
    Tally.blank(count)
  }

  Outline { has_headers, count, pinned: pinned_count(tabs), headers }
}

// Returns the outline of the row once it has changed to these tabs.
pub fn Outline.updated(self, tabs: [Tab]) -> Outline {
  require tabs.size <= max_tabs

  Outline.of(tabs, @has_headers)
}
