// Decides where a new tab opens.

import ./lineage { Lineage }
import ./sections { fits, groups_are_whole, nearest_fit, pinned_come_first }
import ./tab { Section, Tab, TabId }

// Returns the slot and the section for a new tab. It joins its opener's group, and goes after the
// opener and the descendants that follow it, so links that are opened one after another read from
// left to right.
pub fn place_for_new(tabs: [Tab], lineage: Lineage, opener: TabId?) -> (Int, Section) {
  proved require pinned_come_first(tabs) and groups_are_whole(tabs)
  claim 0 <= result.0 <= tabs.size and fits(tabs, result.0, result.1)

  relative = closest_relative(tabs, opener) else return (tabs.size, :loose)
  section = if tabs[relative].section is :pinned { Section.loose } else { tabs[relative].section }
  family = lineage.family(tabs[relative].id)
  var slot = nearest_fit(tabs, relative + 1, section)
  for at in slot..tabs.size {
    if not family.has(tabs[at].id) { break }
    if fits(tabs, at + 1, section) { slot = at + 1 }
  }

  (slot, section)
}

// Returns the index of the opener, or if that has closed, of the last tab that it opened.
fn closest_relative(tabs: [Tab], opener: TabId?) -> Int? {
  id = try opener
  tabs.find_where(tab => tab.id == id) else tabs.find_last_where(tab => tab.opener == id)
}
