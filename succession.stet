// Decides which tab becomes active when the active one closes.

import ./tab { Tab, TabId, is_open }

// Returns the heir of `closed`, given the tabs that remain and the index that it had.
pub fn heir(remaining: [Tab], closed: Tab, at: Int) -> TabId? {
  require 0 <= at <= remaining.size
  claim if result is some(id) { is_open(remaining, id) } else { remaining.is_empty() }

  if closed.opener is some(opener) {
    sibling = remaining[at..].first_where(tab => tab.opener == opener)
      else remaining[..at].last_where(tab => tab.opener == opener)
    if sibling is some(found) { return found.id }
    if is_open(remaining, opener) { return opener }
  }

  (remaining.get(at) else remaining.last())?.id
}
