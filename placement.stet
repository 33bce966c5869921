// Decides where a new tab opens.

import ./lineage { Lineage }
import ./tab { Tab, TabId }

// Returns the index for a new tab. It goes after its opener and the opener's descendants that
// follow it, so links that are opened one after another read from left to right.
pub fn place_for_new(tabs: [Tab], lineage: Lineage, opener: TabId?) -> Int {
  claim 0 <= result <= tabs.size

  relative = closest_relative(tabs, opener) else return tabs.size
  family = lineage.family(tabs[relative].id)
  var at = relative + 1
  while at < tabs.size and family.has(tabs[at].id) { at += 1 }
  at
}

// Returns the index of the opener, or if that has closed, of the last tab that it opened.
fn closest_relative(tabs: [Tab], opener: TabId?) -> Int? {
  id = try opener
  tabs.find_where(tab => tab.id == id) else tabs.find_last_where(tab => tab.opener == id)
}
