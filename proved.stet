// Laws about what a caller draws, which take more than one call to state. This file is only here
// for its proofs, and can't be imported.

import ./arrival { is_arriving, shows_unpinned }
import ./row { is_shown }
import ./sections { groups_are_whole, pinned_come_first }
import ./tabstrip { Cause, GroupId, Point, Strip, TabId }

pub proof fn tabs_are_in_order(strip: Strip) {
  claim pinned_come_first(strip.tabs()) and groups_are_whole(strip.tabs())
  claim if strip.active() is some(id) {
    any tab in strip.tabs() { tab.id == id }
  } else {
    strip.tabs().is_empty()
  }
}

// That goes for the order that's shown in the middle of a drag too.
pub fn drawn_tabs_are_in_order(strip: Strip) -> ProofOnly<Bool> {
  claim result

  drawn = strip.layout().tabs.map(placed => placed.tab)
  proof_only(pinned_come_first(drawn) and groups_are_whole(drawn))
}

// The active tab is never hidden.
pub fn active_tab_is_drawn(strip: Strip) -> ProofOnly<Bool> {
  claim result

  layout = strip.layout()
  proof_only(
    strip.tabs().is_empty() or any placed in layout.tabs { strip.active() == placed.tab.id }
  )
}

// When the pointer closes a tab, no other tab changes its width, even in the middle of a drag.
pub fn widths_hold(edit strip: Strip, at: Int) -> ProofOnly<Bool> {
  claim succeeds and result

  before = strip.layout()
  closed = before.tabs.get(at) else return proof_only(true)
  spec (tabs, held) = (strip.tabs(), strip.view.tab_width(strip.row))
  prove is_shown(strip.row, closed.tab.id)
  prove every was in before.tabs {
    every tab in tabs {
      if tab.id == was.tab.id { (tab.section is :pinned) == (was.tab.section is :pinned) }
    }
  }

  strip.close(closed.tab.id, :pointer)
  after = strip.layout()
  prove every placed in after.tabs {
    every was in before.tabs {
      if was.tab.id == placed.tab.id {
        (placed.tab.section is :pinned) == (was.tab.section is :pinned)
      }
    }
  }

  proof_only(
    every placed in after.tabs {
      every was in before.tabs {
        if was.tab.id == placed.tab.id { placed.rect.width == was.rect.width }
      }
    }
  )
}

// When the pointer closes an unpinned tab, and another is shown afterwards, a close button takes
// the very same place, wherever a drag had put it. A click on any part of it that's in view then
// lands on it. Strip.close says whose it is.
pub fn next_close_button_arrives(edit strip: Strip, at: Int, point: Point) -> ProofOnly<Bool> {
  claim succeeds and result

  before = strip.layout()
  closed = before.tabs.get(at) else return proof_only(true)
  spec from = strip.tabs().find_where(tab => tab.id == closed.tab.id) else 0
  prove strip.tabs()[from].id == closed.tab.id
    and (strip.tabs()[from].section is :pinned) == (closed.tab.section is :pinned)
  prove strip.view.drawn_at(strip.row, from).1 == closed.rect.x
    and is_shown(strip.row, closed.tab.id)
  spec (was, slot) = (strip.row, strip.view.drawn_at(strip.row, from).0)
  prove closed.tab.section is :pinned or slot >= was.outline.pinned
  strip.close(closed.tab.id, :pointer)
  prove strip.tabs() == was.tabs[..from] + was.tabs[from + 1..]
  prove strip.view.has_arrival(strip.row, slot, was.outline.collapsed, closed.rect.x)
  prove strip.row.outline.pinned <= was.outline.pinned
  prove every tab in strip.tabs() {
    tab.is_hidden(was.outline.collapsed) or not tab.is_hidden(strip.row.outline.collapsed)
  }

  after = strip.layout()
  spec applies = closed.tab.section is not :pinned
    and any placed in after.tabs { placed.tab.section is not :pinned }
  spec is_aimed = closed.close_button is some(button)
    and button.contains(point)
    and 0 <= point.x < before.strip_width
  prove if applies {
    any tab in strip.tabs() { tab.section is not :pinned and is_shown(strip.row, tab.id) }
  }

  prove if applies {
    any next in 0..strip.tabs().size {
      is_arriving(strip.row, slot, was.outline.collapsed, next)
        and strip.view.left(strip.row, next) == closed.rect.x
    }
  }

  prove if applies {
    any next, tab in strip.tabs() {
      tab.section is not :pinned
        and not strip.row.outline.hidden.has(next)
        and strip.view.left(strip.row, next) == closed.rect.x
    }
  }

  prove if applies {
    any next in after.tabs {
      next.tab.section is not :pinned and next.rect.x == closed.rect.x
    }
  }

  prove if applies {
    every next in after.tabs {
      next.tab.section is :pinned or next.rect.width == closed.rect.width
    }
  }

  prove if applies {
    any next in after.tabs { next.tab.section is not :pinned and next.rect == closed.rect }
  }

  next = after.tabs.first_where(
    placed => placed.tab.section is not :pinned and placed.rect == closed.rect
  ) else return proof_only(not applies)

  prove if applies and is_aimed { next.rect.contains(point) }
  prove after.is_apart()
    and after.dragged is none
    and after.dragged_header is none
    and after.strip_width == before.strip_width
  hit = after.hit(point)
  proof_only(
    if applies {
      next.close_button is not none
        and next.close_button == closed.close_button
        and if is_aimed { hit == :close_button(next.tab.id) }
    }
  )
}

// When the pointer closes a tab, the one that's then in its place was already shown, if any other
// unpinned one was. So the next click can't close a tab that the user had put away.
pub fn arriving_tab_was_shown(edit strip: Strip, at: Int) -> ProofOnly<Bool> {
  claim succeeds and result

  before = strip.layout()
  closed = before.tabs.get(at) else return proof_only(true)
  spec applies = any other in before.tabs {
    other.tab.id != closed.tab.id and other.tab.section is not :pinned
  }

  spec from = strip.tabs().find_where(tab => tab.id == closed.tab.id) else 0
  prove strip.tabs()[from].id == closed.tab.id
  prove strip.view.drawn_at(strip.row, from).1 == closed.rect.x
    and is_shown(strip.row, closed.tab.id)
  spec (was, slot) = (strip.row, strip.view.drawn_at(strip.row, from).0)
  prove if applies {
    any i, tab in was.tabs {
      i != from and tab.section is not :pinned and not tab.is_hidden(was.outline.collapsed)
    }
  }

  strip.close(closed.tab.id, :pointer)
  prove strip.tabs() == was.tabs[..from] + was.tabs[from + 1..]
  prove strip.view.has_arrival(strip.row, slot, was.outline.collapsed, closed.rect.x)
  prove every tab in strip.tabs() {
    tab.is_hidden(was.outline.collapsed) or not tab.is_hidden(strip.row.outline.collapsed)
  }

  prove if applies { shows_unpinned(strip.tabs(), was.outline.collapsed) }
  prove if applies { shows_unpinned(strip.tabs(), strip.row.outline.collapsed) }
  prove if applies {
    any next, tab in strip.tabs() {
      not tab.is_hidden(was.outline.collapsed) and strip.view.left(strip.row, next) == closed.rect.x
    }
  }

  prove every tab in strip.tabs() {
    tab.is_hidden(was.outline.collapsed) or any one in before.tabs { one.tab.id == tab.id }
  }

  after = strip.layout()
  prove after.dragged is none and after.is_apart()
  prove if applies {
    any placed in after.tabs {
      placed.rect.x == closed.rect.x and any one in before.tabs { one.tab.id == placed.tab.id }
    }
  }

  prove every i, one in after.tabs {
    every j, other in after.tabs { one.rect.x != other.rect.x or i == j }
  }

  spec was_shown = every placed in after.tabs {
    if applies and placed.rect.x == closed.rect.x {
      any one in before.tabs { one.tab.id == placed.tab.id }
    }
  }

  prove was_shown
  proof_only(was_shown)
}

// A spree only outlasts a close by a command if the pointer is on the row, or some tab is wholly in
// view. So a key can't leave the user with nothing to see.
pub fn key_leaves_a_tab_in_view(edit strip: Strip, id: TabId) -> ProofOnly<Bool> {
  claim if succeeds { result }

  strip.close(id, :command)
  after = strip.layout()
  spec shows_a_tab = any placed in after.tabs {
    0 <= placed.rect.x <= after.strip_width - placed.rect.width
  }

  proof_only(if strip.view.has_spree() and strip.view.is_beside_row(strip.row) { shows_a_tab })
}

// When the pointer collapses a group, or expands one in a spree, no tab changes its width, and the
// header stays where it was drawn. A second click on it, if that's in view, then lands on it.
pub fn header_stays_put(edit strip: Strip, group: GroupId, point: Point) -> ProofOnly<Bool> {
  claim if succeeds { result }

  before = strip.layout()
  was = before.headers.first_where(header => header.group == group) else return proof_only(true)
  spec (tabs, held) = (strip.tabs(), strip.view.tab_width(strip.row))
  prove every other in before.tabs {
    every tab in tabs {
      if tab.id == other.tab.id { (tab.section is :pinned) == (other.tab.section is :pinned) }
    }
  }

  if not was.is_collapsed {
    strip.collapse(group, :pointer)
  } else if strip.is_in_spree() {
    strip.expand(group, :pointer)
  } else {
    return proof_only(true)
  }

  prove strip.tabs().size == tabs.size
    and every at, tab in strip.tabs() { tab.id == tabs[at].id and tab.section == tabs[at].section }

  after = strip.layout()
  prove after.dragged is none
  prove every n, placed in after.tabs {
    spec at = strip.row.outline.nth_shown(n)
    0 <= at < tabs.size and placed.tab.id == tabs[at].id and placed.tab.section == tabs[at].section
  }

  prove any header in after.headers { header.group == group and header.rect.x == was.rect.x }
  spec stays = any header in after.headers { header.group == group and header.rect == was.rect }
  spec holds_widths = every placed in after.tabs {
    every other in before.tabs {
      if other.tab.id == placed.tab.id { placed.rect.width == other.rect.width }
    }
  }

  prove stays
  prove strip.view.tab_width(strip.row) == held
  prove every placed in after.tabs {
    every other in before.tabs {
      if other.tab.id == placed.tab.id {
        (placed.tab.section is :pinned) == (other.tab.section is :pinned)
      }
    }
  }

  prove holds_widths
  spec is_aimed = was.rect.contains(point) and 0 <= point.x < before.strip_width
  hit = after.hit(point)
  prove after.is_apart()
    and after.dragged_header is none
    and after.strip_width == before.strip_width
  prove if is_aimed {
    every placed in after.tabs { not placed.rect.contains(point) }
  }

  prove if is_aimed {
    every header in after.headers { header.group == group or not header.rect.contains(point) }
  }

  prove if is_aimed { hit == :header(group) }
  proof_only(stays and holds_widths and if is_aimed { hit == :header(group) })
}

// When the pointer expands a group outside a spree, its header is in view, or starts at the edge if
// it's too wide for that. So are all of its tabs, unless they have the whole strip and don't fit.
pub fn expanded_group_is_in_view(edit strip: Strip, group: GroupId) -> ProofOnly<Bool> {
  claim succeeds and result

  if not strip.is_collapsed(group) or strip.view.has_spree() { return proof_only(true) }
  strip.expand(group, :pointer)
  prove strip.view.is_group_in_view(strip.row, group) and strip.view.is_idle()
  spec first = strip.row.first_of(group) else 0
  prove strip.tabs()[first].section == :grouped(group) and strip.row.outline.headers.has(first)
  spec x = strip.view.header_left(strip.row, first) else 0
  prove 0 <= x <= max(strip.view.width - strip.view.metrics.header_width, 0)
  after = strip.layout()
  prove after.dragged is none
  prove any header in after.headers {
    header.group == group
      and header.rect.x == x
      and header.rect.width == strip.view.metrics.header_width
  }

  prove every n, placed in after.tabs {
    spec at = strip.row.outline.nth_shown(n)
    0 <= at < strip.tabs().size
      and placed.tab == strip.tabs()[at]
      and placed.rect.x == strip.view.left(strip.row, at)
  }

  spec is_in_view = any header in after.headers {
    header.group == group
      and 0 <= header.rect.x <= max(after.strip_width - header.rect.width, 0)
      and every placed in after.tabs {
        if placed.tab.section == :grouped(group) {
          placed.rect.x > header.rect.x
            and (placed.rect.x + placed.rect.width <= after.strip_width or header.rect.x == 0)
        }
      }
  }

  proof_only(is_in_view)
}

// Collapsing or expanding never closes, reorders or regroups a tab, whether or not it fails.
pub fn collapsing_leaves_tabs_alone(
  edit strip: Strip,
  group: GroupId,
  by: Cause,
  collapses: Bool,
) -> ProofOnly<Bool> {
  claim result

  spec before = strip.tabs()
  (if collapses { strip.collapse(group, by) } else { strip.expand(group, by) }) catch _ {}
  spec are_alike = every at, tab in before {
    strip.tabs().get(at)?.id == tab.id and strip.tabs()[at].section == tab.section
  }

  proof_only(strip.tabs().size == before.size and are_alike)
}

// A press and release in the middle of a spree leaves it going on, with every tab drawn as it was.
pub fn click_keeps_spree(edit strip: Strip, at: Int, point: Point) -> ProofOnly<Bool> {
  require strip.is_in_spree()
  claim succeeds and result

  before = strip.layout()
  pressed = before.tabs.get(at) else return proof_only(true)
  strip.start_drag(pressed.tab.id, point)
  strip.drop()
  prove strip.is_in_spree()
  after = strip.layout()
  prove before.dragged is none and after.dragged is none and after.tabs.size == before.tabs.size
  prove every i, placed in after.tabs {
    placed.tab == before.tabs[i].tab and placed.rect.x == before.tabs[i].rect.x
  }

  proof_only(strip.is_in_spree() and after.tabs == before.tabs)
}

// A drop leaves the tabs in the order in which they were drawn.
pub fn drop_does_what_was_shown(edit strip: Strip) -> ProofOnly<Bool> {
  claim result

  before = strip.layout()
  strip.drop()
  spec is_as_drawn = every j, later in before.tabs {
    every earlier in before.tabs[..j] {
      any right, second in strip.tabs() {
        second.id == later.tab.id
          and any first in strip.tabs()[..right] { first.id == earlier.tab.id }
      }
    }
  }

  proof_only(is_as_drawn)
}
