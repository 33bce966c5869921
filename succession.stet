// Decides which tab becomes active when the active one closes, or its group collapses.

import ./tab { GroupId, Tab, TabId, is_open }

// The rule as it's specified: a sibling from the same opener, then the opener, then a neighbor. A
// shown sibling comes before a hidden one, and a shown tab before a hidden neighbor.
pub spec fn is_rightful_heir(
  id: TabId?,
  tabs: [Tab],
  closed: Int,
  collapsed: Set<GroupId>,
) -> Bool {
  if not 0 <= closed < tabs.size { return false }
  opener = tabs[closed].opener
  if opener is not none and any at, tab in tabs {
    at != closed and tab.opener == opener and not tab.is_hidden(collapsed)
  } {
    any at, tab in tabs {
      at != closed and tab.opener == opener and not tab.is_hidden(collapsed) and id == tab.id
    }
  } else if opener is not none and any at, tab in tabs { at != closed and tab.opener == opener } {
    any at, tab in tabs { at != closed and tab.opener == opener and id == tab.id }
  } else if any at, tab in tabs { at != closed and opener == tab.id } {
    id == opener
  } else if any at, tab in tabs { at != closed and not tab.is_hidden(collapsed) } {
    is_nearest_shown(id, tabs, closed, collapsed)
  } else if closed + 1 < tabs.size {
    id == tabs[closed + 1].id
  } else if closed > 0 {
    id == tabs[closed - 1].id
  } else {
    id is none
  }
}

// Whether this is the nearest shown tab on the right of an index, or if there's none, on its left.
pub spec fn is_nearest_shown(id: TabId?, tabs: [Tab], from: Int, collapsed: Set<GroupId>) -> Bool {
  any at, tab in tabs {
    id == tab.id and at != from and not tab.is_hidden(collapsed) and every other, passed in tabs {
      if from < other < at or (at < from and at < other and other != from) {
        passed.is_hidden(collapsed)
      }
    }
  }
}

// Returns the heir of `closed`, given the tabs that remain and the index that it had.
pub fn heir(remaining: [Tab], closed: Tab, at: Int, collapsed: Set<GroupId>) -> TabId? {
  require 0 <= at <= remaining.size
  claim if result is some(id) { is_open(remaining, id) } else { remaining.is_empty() }

  if closed.opener is some(opener) {
    sibling = nearest(remaining, at, tab => tab.opener == opener and not tab.is_hidden(collapsed))
      else nearest(remaining, at, tab => tab.opener == opener)
    if sibling is some(found) { return remaining[found].id }
    if is_open(remaining, opener) { return opener }
  }

  if nearest_shown(remaining, at, collapsed) is some(found) { return remaining[found].id }
  (remaining.get(at) else remaining.last())?.id
}

pub fn nearest_shown(tabs: [Tab], at: Int, collapsed: Set<GroupId>) -> Int? {
  require 0 <= at <= tabs.size

  nearest(tabs, at, tab => not tab.is_hidden(collapsed))
}

// Returns the index of the first match from this index on, or else of the last one before it.
fn nearest(tabs: [Tab], at: Int, matches: pure fn(Tab) -> Bool) -> Int? {
  require 0 <= at <= tabs.size

  if tabs[at..].find_where(matches) is some(ahead) { return at + ahead }
  tabs[..at].find_last_where(matches)
}
