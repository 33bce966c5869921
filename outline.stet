// What takes up room in a row. It's counted once after each change, so that finding a position
// doesn't take a pass over the tabs.

import ./limits { TabCount, max_tabs }
import ./sections { pinned_count, starts_group }
import ./tab { GroupId, Tab, TabId }
import ./tally { Tally }

pub type Outline {
  pub readonly has_headers: Bool,
  pub readonly collapsed: Set<GroupId>,
  pub readonly count: TabCount,
  pub readonly pinned: TabCount,
  pub readonly headers: Tally,  // The tabs that have a header just before them.
  pub readonly hidden: Tally,   // The tabs of the collapsed groups.
} where pinned <= count and headers.size == count and hidden.size == count

pub fn Outline.of(tabs: [Tab], has_headers: Bool, take collapsed: Set<GroupId>) -> Outline {
  require tabs.size <= max_tabs

  count = tabs.size
  var headers = Tally.blank(count), hidden = Tally.blank(count)
  if has_headers { headers = Tally.of(count, at => starts_group(tabs, at)) }
  if not collapsed.is_empty() {
    hidden = Tally.of(count, at => tabs[at].is_hidden(collapsed))
  }

  Outline { has_headers, collapsed, count, pinned: pinned_count(tabs), headers, hidden }
}

// Returns the outline of the row once it has changed to these tabs. A group is no longer collapsed
// if it has lost its last tab, or would hide the active one.
pub fn Outline.updated(self, tabs: [Tab], active: TabId?) -> Outline {
  require tabs.size <= max_tabs

  var collapsed = Set<GroupId>()
  if not @collapsed.is_empty() {
    for at, tab in tabs {
      if starts_group(tabs, at) and tab.section is :grouped(group) and @collapsed.has(group) {
        collapsed.add(group)
      }
    }

    if tabs.first_where(tab => active == tab.id)?.section is some(:grouped(group)) {
      collapsed.swap_remove(group)
    }
  }

  Outline.of(tabs, @has_headers, collapsed)
}

// How many of the tabs before this index are shown, which is a shown tab's index in the layout.
pub fn Outline.shown_before(self, at: Int) -> Int {
  require 0 <= at <= @count

  at - @hidden.before(at)
}
