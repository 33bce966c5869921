// Decides which tab takes the place of one that closes under the pointer.

import ./row { Row }
import ./succession { nearest_shown }
import ./tab { GroupId, Tab }

// Whether the tab at `at` should take the place of one that has closed at `slot`. The tabs that the
// close has brought out only count if no other unpinned tab was shown.
pub spec fn is_arriving(row: Row, slot: Int, was_collapsed: Set<GroupId>, at: Int) -> Bool {
  at >= min(slot, row.outline.pinned)
    and if shows_unpinned(row.tabs, was_collapsed) {
      is_next_shown(row.tabs, was_collapsed, slot, at)
    } else {
      is_next_shown(row.tabs, row.outline.collapsed, slot, at)
    }
}

pub spec fn shows_unpinned(tabs: [Tab], collapsed: Set<GroupId>) -> Bool {
  any tab in tabs { tab.section is not :pinned and not tab.is_hidden(collapsed) }
}

// Whether `at` is the first shown tab from `slot` on, or if there's none, the last.
spec fn is_next_shown(tabs: [Tab], collapsed: Set<GroupId>, slot: Int, at: Int) -> Bool {
  0 <= at < tabs.size and not tabs[at].is_hidden(collapsed) and every other, tab in tabs {
    if slot <= other < at or (at < slot and at < other) { tab.is_hidden(collapsed) }
  }
}

// Returns the index of the tab that takes a closed one's place. A pinned tab isn't brought back
// along the row, since it's not one to close in passing.
pub fn arriving(row: Row, slot: Int, was_collapsed: Set<GroupId>) -> Int? {
  require 0 <= slot <= row.tabs.size
  claim if result is some(at) {
    0 <= at < row.tabs.size and is_arriving(row, slot, was_collapsed, at)
  }

  claim if shows_unpinned(row.tabs, row.outline.collapsed) { result is not none }
  claim every at in 0..row.tabs.size {
    if is_arriving(row, slot, was_collapsed, at) { result == at }
  }

  pinned = row.outline.pinned
  if nearest_shown(row.tabs, slot, was_collapsed) is some(at) and at >= pinned { return at }
  at = try nearest_shown(row.tabs, slot, row.outline.collapsed)
  if at >= min(slot, pinned) { at } else { none }
}
