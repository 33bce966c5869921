// Where a pinned, grouped or loose tab may stand. A slot is a place to insert a tab: slot 0 is
// before the first tab, and slot `tabs.size` is after the last.

import ./tab { Section, Tab }

pub spec fn pinned_come_first(tabs: [Tab]) -> Bool {
  every j in 0..tabs.size {
    every i in 0..j {
      if tabs[j].section is :pinned { tabs[i].section is :pinned }
    }
  }
}

// Whatever stands between two members of a group is in that group too.
pub spec fn groups_are_whole(tabs: [Tab]) -> Bool {
  every k in 0..tabs.size {
    every i in 0..k {
      if tabs[i].section is :grouped(_) and tabs[i].section == tabs[k].section {
        every j in i..k { tabs[j].section == tabs[k].section }
      }
    }
  }
}

// Whether a whole group may stand at the slot, which is after the pinned tabs and inside no group.
spec fn is_gap(tabs: [Tab], slot: Int) -> Bool {
  0 <= slot <= tabs.size
    and (slot == tabs.size or tabs[slot].section is not :pinned)
    and not (0 < slot < tabs.size
      and tabs[slot].section is :grouped(_)
      and tabs[slot - 1].section == tabs[slot].section)
}

// No other gap is nearer to the index that's wanted, or as near and further right.
pub spec fn is_nearest_gap(tabs: [Tab], wanted: Int, slot: Int) -> Bool {
  is_gap(tabs, slot) and every other in 0..=tabs.size {
    if is_gap(tabs, other) {
      (other <= slot or 2 * wanted < slot + other) and (other >= slot or 2 * wanted >= slot + other)
    }
  }
}

// Whether a tab of this section can be inserted at the slot without breaking either rule.
pub fn fits(tabs: [Tab], slot: Int, section: Section) -> Bool {
  require 0 <= slot <= tabs.size

  if group_around(tabs, slot) is some(group) { return section == group }
  left = tabs.get(slot - 1)?.section
  right = tabs.get(slot)?.section
  match section {
    :pinned => slot == 0 or left == :pinned
    :loose => right != :pinned
    :grouped(_) => right != :pinned
      and (left == section or right == section or not tabs.any(tab => tab.section == section))
  }
}

// Returns the group that has a member on each side of the slot.
pub fn group_around(tabs: [Tab], slot: Int) -> Section? {
  require 0 <= slot <= tabs.size

  section = try tabs.get(slot)?.section
  if section is :grouped(_) and tabs.get(slot - 1)?.section == section { section } else { none }
}

// Whether the tab at this index is the first of a group.
pub fn starts_group(tabs: [Tab], at: Int) -> Bool {
  require 0 <= at < tabs.size
  claim if groups_are_whole(tabs) {
    result
      == (tabs[at].section is :grouped(_)
        and every i in 0..at { tabs[i].section != tabs[at].section })
  }

  tabs[at].section is :grouped(_) and (at == 0 or tabs[at - 1].section != tabs[at].section)
}

pub fn pinned_count(tabs: [Tab]) -> Int {
  claim 0 <= result <= tabs.size

  tabs.find_where(tab => tab.section is not :pinned) else tabs.size
}

// Returns the closest slot that fits a tab of this section. A tie goes to the right.
pub fn nearest_fit(tabs: [Tab], slot: Int, section: Section) -> Int {
  require 0 <= slot <= tabs.size
  proved require pinned_come_first(tabs) and groups_are_whole(tabs)
  claim 0 <= result <= tabs.size and fits(tabs, result, section)
  claim if fits(tabs, slot, section) { result == slot }
  claim if section is :grouped(_) and every tab in tabs { tab.section != section } {
    is_nearest_gap(tabs, slot, result)
  }

  if section is :pinned { return min(slot, pinned_count(tabs)) }
  if section is :grouped(_) and span(tabs, section) is some((start, end)) {
    return slot.clamp(start, end)
  }

  if group_around(tabs, slot) is some(group) and span(tabs, group) is some((start, end)) {
    return if slot - start < end - slot { start } else { end }
  }

  max(slot, pinned_count(tabs))
}

// Returns the slots before a group's first member and after its last.
pub fn span(tabs: [Tab], group: Section) -> (Int, Int)? {
  claim (result is none) == every tab in tabs { tab.section != group }
  claim if result is some((start, end)) {
    0 <= start < end <= tabs.size
      and tabs[start].section == group == tabs[end - 1].section
      and every at, tab in tabs { tab.section != group or start <= at < end }
  }

  first = try tabs.find_where(tab => tab.section == group)
  last = try tabs.find_last_where(tab => tab.section == group)
  (first, last + 1)
}

// Moves a tab as near to index `to` as it may go, and returns where it landed. A move never pins or
// unpins a tab. It has the `wanted` section if that fits there. Otherwise it joins the group that
// it's inside, or is loose.
pub fn move(edit tabs: List<Tab>, from: Int, to: Int, wanted: Section) -> Int {
  require 0 <= from < tabs.size
  proved require (wanted is :pinned) == (tabs[from].section is :pinned)
  proved require pinned_come_first(tabs) and groups_are_whole(tabs)
  claim pinned_come_first(tabs) and groups_are_whole(tabs)
  claim tabs.size == old tabs.size and 0 <= result < tabs.size
  claim tabs[..result] + tabs[result + 1..] == (old tabs)[..from] + (old tabs)[from + 1..]
  claim tabs[result] == Tab { ..(old tabs)[from], section: tabs[result].section }
  claim (tabs[result].section is :pinned) == ((old tabs)[from].section is :pinned)
  claim tabs[result].section == wanted
    or tabs[result].section is :loose
    or (0 < result < tabs.size - 1
      and tabs[result - 1].section == tabs[result].section == tabs[result + 1].section)
  claim if 0 <= to < tabs.size
      and ((old tabs)[to].section is :pinned) == (tabs[result].section is :pinned) {
    result == to
  }

  tab = tabs.remove(from)
  pinned = pinned_count(tabs)
  slot = if tab.section is :pinned { to.clamp(0, pinned) } else { to.clamp(pinned, tabs.size) }
  section = if fits(tabs, slot, wanted) { wanted } else { group_around(tabs, slot) else :loose }
  insert(edit tabs, slot, Tab { ..tab, section })
  slot
}

// Moves the group that's between two slots as near to index `to` as it may go, and returns where
// its first tab landed.
pub fn move_group(edit tabs: List<Tab>, start: Int, end: Int, to: Int) -> Int {
  require 0 <= start < end <= tabs.size
  proved require pinned_come_first(tabs) and groups_are_whole(tabs)
  proved require tabs[start].section is :grouped(_)
  proved require every at, tab in tabs {
    (tab.section == tabs[start].section) == (start <= at < end)
  }

  spec others = (old tabs)[..start] + (old tabs)[end..]
  claim is_nearest_gap(others, to, result)
  claim tabs == others[..result] + (old tabs)[start..end] + others[result..]
  claim pinned_come_first(tabs) and groups_are_whole(tabs)
  claim tabs.size == old tabs.size
  claim every tab in old tabs { tabs.has(tab) }
  claim every tab in tabs { (old tabs).has(tab) }

  members = copy tabs[start..end]
  tabs.remove_range(start, end)
  slot = nearest_fit(tabs, to.clamp(0, tabs.size), members[0].section)
  tabs.replace_range(slot, slot, members)
  slot
}

pub fn insert(edit tabs: List<Tab>, slot: Int, tab: Tab) {
  require 0 <= slot <= tabs.size
  proved require pinned_come_first(tabs) and groups_are_whole(tabs)
  proved require fits(tabs, slot, tab.section)
  claim tabs == (old tabs)[..slot] + [tab] + (old tabs)[slot..]
  claim pinned_come_first(tabs) and groups_are_whole(tabs)

  tabs.insert(slot, tab)
}
