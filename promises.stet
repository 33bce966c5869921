// The terms in which a Strip's claims say what a call does on the screen. Most of them compare the
// strip before the call with the strip after it. Only claims use them.

import ./tabstrip { GroupId, Strip }

// If the tab or header that was under the pointer is still there, it hasn't moved. If the pointer
// was beside the row, the row hasn't.
pub spec fn stays_put(before: Strip, after: Strip) -> Bool {
  if before.view.is_beside_row(before.row) and after.view.scroll != before.view.scroll {
    return false
  }

  every from, was in before.tabs() {
    every to, now in after.tabs() {
      if was.id == now.id and before.view.is_under_pointer(before.row, from) {
        after.view.left(after.row, to) == before.view.left(before.row, from)
      } else if was.section == now.section
          and before.view.is_on_header(before.row, from)
          and after.view.header_left(after.row, to) is some(x) {
        before.view.header_left(before.row, from) == x
      }
    }
  }
}

// Whether a tab or header was under the pointer, and is still there.
pub spec fn keeps_target(before: Strip, after: Strip) -> Bool {
  any from, was in before.tabs() {
    any to, now in after.tabs() {
      (was.id == now.id and before.view.is_under_pointer(before.row, from))
        or (was.section == now.section
          and before.view.is_on_header(before.row, from)
          and after.row.outline.headers.has(to))
    }
  }
}

pub spec fn has_header(strip: Strip, group: GroupId) -> Bool {
  strip.view.metrics.header_width > 0 and any tab in strip.tabs() { tab.section == :grouped(group) }
}

// Just this group has been collapsed or expanded, which has ended any drag. If there's a spree
// afterwards, the widths have held. If the group was that way already, nothing has changed.
pub spec fn is_toggled(
  before: Strip,
  after: Strip,
  group: GroupId,
  is_collapsed: Bool,
  has_spree: Bool,
) -> Bool {
  if before.is_collapsed(group) == is_collapsed { return identical(after, before) }
  after.view.dragged() is none
    and after.view.has_spree() == has_spree
    and (not has_spree or after.view.tab_width(after.row) == before.view.tab_width(before.row))
    and every other: GroupId {
      after.is_collapsed(other)
        == if other == group { is_collapsed } else { before.is_collapsed(other) }
    }
}

// If the group's header was drawn, it's still in the same place.
pub spec fn holds_header(before: Strip, after: Strip, group: GroupId) -> Bool {
  was = before.layout().headers.first_where(header => header.group == group) else return true
  any at, tab in after.tabs() {
    tab.section == :grouped(group) and after.view.header_left(after.row, at) == was.rect.x
  }
}
