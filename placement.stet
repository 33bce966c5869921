// Decides where a new tab opens.

import ./lineage { Lineage }
import ./sections { fits, groups_are_whole, nearest_fit, pinned_come_first }
import ./tab { Section, Tab, TabId }

// Returns the slot and the section for a new tab. It joins its opener's group, and goes after the
// opener and the descendants that follow it, so links that are opened one after another read from
// left to right.
pub fn place_for_new(tabs: [Tab], lineage: Lineage, opener: TabId?) -> (Int, Section) {
  proved require pinned_come_first(tabs) and groups_are_whole(tabs)
  claim 0 <= result.0 <= tabs.size and fits(tabs, result.0, result.1)

  relative = closest_relative(tabs, opener) else return (tabs.size, :loose)
  is_pinned = tabs[relative].section is :pinned
  section = if is_pinned { Section.loose } else { tabs[relative].section }
  family = lineage.family(tabs[relative].id)

  // A pinned tab's links can't stand beside it, so they gather after the first of them.
  first = if is_pinned {
    tabs.find_where(tab => tab.section is not :pinned and family.has(tab.id)) else relative
  } else {
    relative
  }

  var slot = nearest_fit(tabs, first + 1, section)
  for at in slot..tabs.size {
    is_past_group = section is :grouped(_) and tabs[at].section != section
    if is_past_group or not family.has(tabs[at].id) { break }
    if fits(tabs, at + 1, section) { slot = at + 1 }
  }

  (slot, section)
}

// Returns the index of the opener, or if that has closed, of the last tab that it opened.
fn closest_relative(tabs: [Tab], opener: TabId?) -> Int? {
  id = try opener
  tabs.find_where(tab => tab.id == id) else tabs.find_last_where(tab => tab.opener == id)
}
