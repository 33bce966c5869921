// Decides which tab becomes active when the active one closes.

import ./tab { Tab, TabId, is_open }

// The rule as it's specified: a sibling from the same opener, then the opener, then a neighbor.
pub spec fn is_rightful_heir(id: TabId?, tabs: [Tab], closed: Int) -> Bool {
  if not 0 <= closed < tabs.size { return false }
  opener = tabs[closed].opener
  if opener is not none and any at, tab in tabs { at != closed and tab.opener == opener } {
    any at, tab in tabs { at != closed and tab.opener == opener and id == tab.id }
  } else if any at, tab in tabs { at != closed and opener == tab.id } {
    id == opener
  } else if closed + 1 < tabs.size {
    id == tabs[closed + 1].id
  } else if closed > 0 {
    id == tabs[closed - 1].id
  } else {
    id is none
  }
}

// Returns the heir of `closed`, given the tabs that remain and the index that it had.
pub fn heir(remaining: [Tab], closed: Tab, at: Int) -> TabId? {
  require 0 <= at <= remaining.size
  claim if result is some(id) { is_open(remaining, id) } else { remaining.is_empty() }

  if closed.opener is some(opener) {
    sibling = remaining[at..].first_where(tab => tab.opener == opener)
      else remaining[..at].last_where(tab => tab.opener == opener)
    if sibling is some(found) { return found.id }
    if is_open(remaining, opener) { return opener }
  }

  (remaining.get(at) else remaining.last())?.id
}
