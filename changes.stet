// The terms in which claims say what a call does to the tabs, and that it does nothing else.

import ./tab { Tab, TabId }

pub spec fn without(tabs: [Tab], at: Int) -> [Tab] {
  if 0 <= at < tabs.size { tabs[..at] + tabs[at + 1..] } else { tabs }
}

// The tab is new, and the rest are as they were, in the same order.
pub spec fn is_added(before: [Tab], after: [Tab], id: TabId) -> Bool {
  any at, tab in after { tab.id == id and without(after, at) == before }
}

// The tab has the opener that was given for it. That can only be ignored if it's neither an open
// tab nor the opener of one.
pub spec fn has_opener(before: [Tab], after: [Tab], id: TabId, opener: TabId?) -> Bool {
  is_known = any tab in before { opener == tab.id or opener == tab.opener }
  every tab in after {
    if tab.id == id {
      tab.opener == opener or (tab.opener is none and not is_known)
    }
  }
}

// The tab is no longer a preview, and nothing else has changed.
pub spec fn is_only_kept(before: [Tab], after: [Tab], id: TabId) -> Bool {
  after.size == before.size and every at, tab in before {
    after[at] == if tab.id == id { Tab { ..tab, is_preview: false } } else { tab }
  }
}

// The tab may have a new place and section, and the rest are as they were, in the same order.
pub spec fn is_only_moved(before: [Tab], after: [Tab], id: TabId) -> Bool {
  any from, was in before {
    was.id == id and any to, now in after {
      now == Tab { ..was, section: now.section, is_preview: false }
        and without(after, to) == without(before, from)
    }
  }
}
