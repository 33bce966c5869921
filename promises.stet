// The terms in which a Strip's claims say what a call does on the screen. Most of them compare the
// strip before the call with the strip after it. Only claims use them.

import ./arrival { is_arriving, shows_unpinned }
import ./succession { is_rightful_heir }
import ./tabstrip { GroupId, Strip }
import ./view { pointer_is_on_row }

// If the tab or header that was under the pointer is still there, it hasn't moved. If the pointer
// was beside the row, the row hasn't.
pub spec fn stays_put(before: Strip, after: Strip) -> Bool {
  if before.view.is_beside_row(before.row) and after.view.scroll != before.view.scroll {
    return false
  }

  every from, was in before.tabs() {
    every to, now in after.tabs() {
      if was.id == now.id and before.view.is_under_pointer(before.row, from) {
        after.view.left(after.row, to) == before.view.left(before.row, from)
      } else if was.section == now.section
          and before.view.is_on_header(before.row, from)
          and after.view.header_left(after.row, to) is some(x) {
        before.view.header_left(before.row, from) == x
      }
    }
  }
}

// Just the tab at this index has gone. If it was active, its heir is now.
pub spec fn is_only_closed(before: Strip, after: Strip, at: Int) -> Bool {
  tabs = before.tabs()
  0 <= at < tabs.size
    and after.tabs() == tabs[..at] + tabs[at + 1..]
    and if before.active() == tabs[at].id {
      is_rightful_heir(after.active(), tabs, at, before.row.outline.collapsed)
    } else {
      after.active() == before.active()
    }
}

// The pointer has closed the tab at this index. Unless that was the only one, there's a spree at
// the same widths, and the next tab has arrived. If the pointer was on the tab, it hasn't moved.
pub spec fn is_closed_by_pointer(before: Strip, after: Strip, at: Int) -> Bool {
  (was, now) = (before.view, after.view)
  is_aimed = was.dragged() is none and was.is_under_pointer(before.row, at)
  if is_aimed and now.pointer_x != was.pointer_x { return false }
  if after.tabs().is_empty() { return not now.has_spree() }
  after.is_in_spree()
    and now.tab_width(after.row) == was.tab_width(before.row)
    and next_tab_arrives(before, after, at)
    and leaves_pinned_tabs_still(before, after, at)
}

// A command has closed the tab at this index. That neither moves the pointer nor starts a drag. It
// may end a spree, but if it doesn't, what's under the pointer is held.
pub spec fn is_closed_by_command(before: Strip, after: Strip, at: Int) -> Bool {
  after.view.pointer_x == before.view.pointer_x
    and (after.view.dragged() is none or after.view.dragged() == before.view.dragged())
    and spree_ends_if_stranded(before, after, at)
    and (if after.is_in_spree() { leaves_pinned_tabs_still(before, after, at) })
    and if before.is_in_spree() and after.is_in_spree() { holds_target(before, after, at) }
}

// What was under the pointer hasn't moved. If that was the closed tab, the next one has arrived.
pub spec fn holds_target(before: Strip, after: Strip, at: Int) -> Bool {
  stays_put(before, after)
    and if before.view.is_under_pointer(before.row, at) { next_tab_arrives(before, after, at) }
}

// The tab that arrival.stet picks is just where the one at this index was drawn before it closed.
spec fn next_tab_arrives(before: Strip, after: Strip, at: Int) -> Bool {
  if not 0 <= at < before.tabs().size { return false }
  (slot, x) = before.view.drawn_at(before.row, at)
  after.view.has_arrival(after.row, slot, before.row.outline.collapsed, x)
}

// If the tab that has closed was the only unpinned one, the row hasn't moved.
spec fn leaves_pinned_tabs_still(before: Strip, after: Strip, at: Int) -> Bool {
  before.tabs().get(at)?.section == :pinned
    or after.view.scroll == before.view.scroll
    or any tab in after.tabs() { tab.section is not :pinned }
}

// When a command that closes the tab at this index ends a spree. It never starts one.
spec fn spree_ends_if_stranded(before: Strip, after: Strip, at: Int) -> Bool {
  (was, now) = (before.view, after.view)
  if not was.has_spree() or after.tabs().is_empty() { return not now.has_spree() }

  // It has to end one that leaves the pointer beside the row, and no tab wholly in view.
  is_beside = now.is_beside_row(after.row)
  if now.has_spree() and is_beside and not now.has_tab_in_view(after.row) { return false }

  // It mustn't end one in these cases. That it ends no others is only tested.
  if now.dragged() is not none {
    now.has_spree() or is_beside
  } else if before.is_in_spree() and was.is_beside_row(before.row) {
    after.is_in_spree() == not was.is_stranded(after.row)
  } else if before.is_in_spree() and has_target(before, after, at) {
    after.is_in_spree()
  } else {
    true
  }
}

// Whether the pointer still has something to be on, once the tab at this index has closed. That's
// the tab or header that it was on, or another unpinned tab to take the closed one's place.
spec fn has_target(before: Strip, after: Strip, at: Int) -> Bool {
  is_replaced = before.view.is_under_pointer(before.row, at)
    and before.tabs()[at].section is not :pinned
    and shows_unpinned(after.tabs(), after.row.outline.collapsed)
  is_replaced or any from, was in before.tabs() {
    any to, now in after.tabs() {
      (was.id == now.id and before.view.is_under_pointer(before.row, from))
        or (was.section == now.section
          and before.view.is_on_header(before.row, from)
          and after.row.outline.headers.has(to))
    }
  }
}

// Whatever has been held under the pointer keeps it on the row, and so keeps a spree going.
pub proof fn held_target_is_on_row(before: Strip, after: Strip, at: Int) {
  spec (was, now) = (before.view, after.view)

  require is_only_closed(before, after, at)
  require every group: GroupId { before.is_collapsed(group) or not after.is_collapsed(group) }
  require now.pointer_x == was.pointer_x and now.metrics == was.metrics
  require if before.is_in_spree() and not after.tabs().is_empty() {
    after.is_in_spree()
      and now.tab_width(after.row) == was.tab_width(before.row)
      and holds_target(before, after, at)
  }

  claim if before.is_in_spree() and has_target(before, after, at) {
    not now.is_beside_row(after.row)
  }

  if not before.is_in_spree() or after.tabs().is_empty() { return }
  pointer_is_on_row(now, after.row)
  prove every from, one in before.tabs() {
    every to, other in after.tabs() {
      if one.id == other.id and was.is_under_pointer(before.row, from) {
        one == other and now.is_under_pointer(after.row, to)
      }
    }
  }

  prove every from, one in before.tabs() {
    every to, other in after.tabs() {
      if one.section == other.section
          and was.is_on_header(before.row, from)
          and after.row.outline.headers.has(to) {
        now.is_on_header(after.row, to)
      }
    }
  }

  if was.is_under_pointer(before.row, at) and before.tabs()[at].section is not :pinned {
    prove was.drawn_at(before.row, at) == (at, was.left(before.row, at))
    prove at >= before.row.outline.pinned
    prove at >= after.row.outline.pinned
    prove every next in 0..after.tabs().size {
      if is_arriving(after.row, at, before.row.outline.collapsed, next) {
        now.is_under_pointer(after.row, next)
      }
    }
  }
}

// Whether there's such a group, in a strip that has headers.
pub spec fn has_header(strip: Strip, group: GroupId) -> Bool {
  strip.view.metrics.header_width > 0 and any tab in strip.tabs() { tab.section == :grouped(group) }
}

// Just this group has been collapsed or expanded, which has ended any drag. If there's a spree
// afterwards, the widths have held. If the group was that way already, nothing has changed.
pub spec fn is_toggled(
  before: Strip,
  after: Strip,
  group: GroupId,
  is_collapsed: Bool,
  has_spree: Bool,
) -> Bool {
  if before.is_collapsed(group) == is_collapsed { return identical(after, before) }
  after.view.dragged() is none
    and after.view.has_spree() == has_spree
    and (not has_spree or after.view.tab_width(after.row) == before.view.tab_width(before.row))
    and every other: GroupId {
      after.is_collapsed(other)
        == if other == group { is_collapsed } else { before.is_collapsed(other) }
    }
}

// If the group's header was drawn, it's still in the same place.
pub spec fn holds_header(before: Strip, after: Strip, group: GroupId) -> Bool {
  was = before.layout().headers.first_where(header => header.group == group) else return true
  any at, tab in after.tabs() {
    tab.section == :grouped(group) and after.view.header_left(after.row, at) == was.rect.x
  }
}
