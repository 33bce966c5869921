// What takes up room in a row. It's counted once after each change, so that finding a position
// doesn't take a pass over the tabs.

import ./limits { TabCount, max_tabs }
import ./sections { groups_are_whole, pinned_come_first, pinned_count, starts_group }
import ./tab { GroupId, Tab, TabId, ids_differ }
import ./tally { Tally, same_marks_add_up_alike }

pub type Outline {
  pub readonly has_headers: Bool,
  pub readonly collapsed: Set<GroupId>,
  pub readonly count: TabCount,
  pub readonly pinned: TabCount,
  pub readonly headers: Tally,  // The tabs that have a header just before them.
  pub readonly hidden: Tally,   // The tabs of the collapsed groups.
} where pinned <= count and headers.size == count and hidden.size == count
  claim @headers.before(@pinned) == 0 and @hidden.before(@pinned) == 0

pub spec fn Outline.describes(self, tabs: [Tab]) -> Bool {
  @count == tabs.size and every at, tab in tabs {
    (at < @pinned) == (tab.section is :pinned)
      and @headers.has(at) == (@has_headers and starts_group(tabs, at))
      and @hidden.has(at) == tab.is_hidden(@collapsed)
  }
}

// A group can only be collapsed while it has a tab, and none of its tabs is the active one.
pub spec fn may_be_collapsed(group: GroupId, tabs: [Tab], active: TabId?) -> Bool {
  (any tab in tabs { tab.section == :grouped(group) })
    and every tab in tabs { not (active == tab.id and tab.section == :grouped(group)) }
}

pub fn Outline.of(tabs: [Tab], has_headers: Bool, take collapsed: Set<GroupId>) -> Outline {
  require tabs.size <= max_tabs
  proved require pinned_come_first(tabs)
  claim result.describes(tabs)
  claim result.has_headers == has_headers and identical(result.collapsed, collapsed)

  count = tabs.size
  var headers = Tally.blank(count), hidden = Tally.blank(count)
  if has_headers { headers = Tally.of(count, at => starts_group(tabs, at)) }
  if not collapsed.is_empty() {
    hidden = Tally.of(count, at => tabs[at].is_hidden(collapsed))
  }

  pinned = pinned_count(tabs)
  proof same_marks_add_up_alike(headers, Tally.blank(count), pinned)
  proof same_marks_add_up_alike(hidden, Tally.blank(count), pinned)
  Outline { has_headers, collapsed, count, pinned, headers, hidden }
}

// Returns the outline of the row once it has changed to these tabs. A group is no longer collapsed
// if it has lost its last tab, or would hide the active one.
pub fn Outline.updated(self, tabs: [Tab], active: TabId?) -> Outline {
  require tabs.size <= max_tabs
  proved require pinned_come_first(tabs) and ids_differ(tabs)
  claim result.describes(tabs) and result.has_headers == @has_headers
  claim every group: GroupId {
    result.collapsed.has(group) == (@collapsed.has(group) and may_be_collapsed(group, tabs, active))
  }

  var collapsed = Set<GroupId>()
  if not @collapsed.is_empty() {
    for at, tab in tabs {
      invariant every group: GroupId {
        collapsed.has(group)
          == (@collapsed.has(group) and any i in 0..at { tabs[i].section == :grouped(group) })
      }

      if starts_group(tabs, at) and tab.section is :grouped(group) and @collapsed.has(group) {
        collapsed.add(group)
      }
    }

    if tabs.first_where(tab => active == tab.id)?.section is some(:grouped(group)) {
      collapsed.swap_remove(group)
    }
  }

  Outline.of(tabs, @has_headers, collapsed)
}

// How many of the tabs before this index are shown, which is a shown tab's index in the layout.
pub fn Outline.shown_before(self, at: Int) -> Int {
  require 0 <= at <= @count

  at - @hidden.before(at)
}

// Whether a tab has a header that no other tab shares.
pub fn Outline.has_own_header(self, tabs: [Tab], at: Int) -> Bool {
  require 0 <= at < tabs.size == @count

  @headers.has(at) and tabs.get(at + 1)?.section != tabs[at].section
}

// The index in the row of the tab that has this index in the layout.
pub spec fn Outline.nth_shown(self, n: Int) -> Int { @hidden.nth(n, false, @count) }

// The index of the tab that the header with this index in the layout stands before.
pub spec fn Outline.nth_header(self, n: Int) -> Int { @headers.nth(n, true, @count) }

// Leaving out the hidden tabs breaks neither rule about the order.
pub proof fn shown_tabs_are_in_order(outline: Outline, tabs: [Tab], shown: [Tab]) {
  require outline.count == tabs.size and shown.size == outline.shown_before(tabs.size)
  require every n, tab in shown { tab == tabs[outline.nth_shown(n)] }
  require pinned_come_first(tabs) and groups_are_whole(tabs)
  claim pinned_come_first(shown) and groups_are_whole(shown)
}

pub proof fn shown_indexes_rise(outline: Outline) {
  claim every j in 0..outline.shown_before(outline.count) {
    every i in 0..j {
      0 <= outline.nth_shown(i) < outline.nth_shown(j) < outline.count
    }
  }
}
