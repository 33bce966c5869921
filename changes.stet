// The terms in which claims say what a call does to the tabs, and that it does nothing else.

import ./tab { GroupId, Tab, TabId }

pub spec fn without(tabs: [Tab], at: Int) -> [Tab] {
  if 0 <= at < tabs.size { tabs[..at] + tabs[at + 1..] } else { tabs }
}

// The tab is new, and the rest are as they were, in the same order.
pub spec fn is_added(before: [Tab], after: [Tab], id: TabId) -> Bool {
  any at, tab in after { tab.id == id and without(after, at) == before }
}

// The tab has the opener that was given for it. That can only be ignored if it's neither an open
// tab nor the opener of one.
pub spec fn has_opener(before: [Tab], after: [Tab], id: TabId, opener: TabId?) -> Bool {
  is_known = any tab in before { opener == tab.id or opener == tab.opener }
  every tab in after {
    if tab.id == id {
      tab.opener == opener or (tab.opener is none and not is_known)
    }
  }
}

// The tab is no longer a preview, and nothing else has changed.
pub spec fn is_only_kept(before: [Tab], after: [Tab], id: TabId) -> Bool {
  after.size == before.size and every at, tab in before {
    after[at] == if tab.id == id { Tab { ..tab, is_preview: false } } else { tab }
  }
}

// None of the group's tabs is a preview now, and nothing else has changed.
pub spec fn is_only_group_kept(before: [Tab], after: [Tab], group: GroupId) -> Bool {
  after.size == before.size and every at, tab in before {
    after[at] == if tab.section == :grouped(group) { Tab { ..tab, is_preview: false } } else { tab }
  }
}

// The tab may have a new place and section, and the rest are as they were, in the same order.
pub spec fn is_only_moved(before: [Tab], after: [Tab], id: TabId) -> Bool {
  any from, was in before {
    was.id == id and any to, now in after {
      now == Tab { ..was, section: now.section, is_preview: false }
        and without(after, to) == without(before, from)
    }
  }
}

// A group's tabs, and all the others.
pub spec fn inside(tabs: [Tab], group: GroupId) -> [Tab] {
  tabs.filter(tab => tab.section == :grouped(group))
}

pub spec fn outside(tabs: [Tab], group: GroupId) -> [Tab] {
  tabs.filter(tab => tab.section != :grouped(group))
}

// The group has the same tabs in the same order, though none is a preview now, and they start at
// this index. The rest are as they were, in the same order.
pub spec fn is_only_group_moved(before: [Tab], after: [Tab], group: GroupId, to: Int) -> Bool {
  members = inside(before, group).map(tab => Tab { ..tab, is_preview: false })
  others = outside(before, group)
  0 <= to <= others.size and after == others[..to] + members + others[to..]
}

// Picking a group's tabs out of the row comes to the same as cutting at its ends.
pub proof fn group_is_one_run(tabs: [Tab], group: GroupId, start: Int, end: Int) {
  require 0 <= start <= end <= tabs.size
  require every at, tab in tabs { (tab.section == :grouped(group)) == (start <= at < end) }
  claim inside(tabs, group) == tabs[start..end]
  claim outside(tabs, group) == tabs[..start] + tabs[end..]

  (left, run, right) = (tabs[..start], tabs[start..end], tabs[end..])

  // Each filter takes all or none of each of the three runs.
  filter_none(left, tab => tab.section == :grouped(group))
  filter_all(run, tab => tab.section == :grouped(group))
  filter_none(right, tab => tab.section == :grouped(group))
  filter_all(left, tab => tab.section != :grouped(group))
  filter_none(run, tab => tab.section != :grouped(group))
  filter_all(right, tab => tab.section != :grouped(group))
}
