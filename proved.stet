// Laws about what a caller draws, which take more than one call to state. This file is only here
// for its proofs, and can't be imported.

import ./sections { groups_are_whole, pinned_come_first }
import ./tabstrip { Point, Strip }

pub proof fn tabs_are_in_order(strip: Strip) {
  claim pinned_come_first(strip.tabs()) and groups_are_whole(strip.tabs())
  claim if strip.active() is some(id) {
    any tab in strip.tabs() { tab.id == id }
  } else {
    strip.tabs().is_empty()
  }
}

// That goes for the order that's shown in the middle of a drag too.
pub fn drawn_tabs_are_in_order(strip: Strip) -> ProofOnly<Bool> {
  claim result

  drawn = strip.layout().tabs.map(placed => placed.tab)
  proof_only(pinned_come_first(drawn) and groups_are_whole(drawn))
}

// When the pointer closes a tab, no other tab changes its width, even in the middle of a drag.
pub fn widths_hold(edit strip: Strip, at: Int) -> ProofOnly<Bool> {
  require 0 <= at < strip.tabs().size
  claim succeeds and result

  before = strip.layout()
  strip.close(strip.tabs()[at].id, :pointer)
  after = strip.layout()
  proof_only(
    every placed in after.tabs {
      every was in before.tabs {
        if was.tab.id == placed.tab.id { placed.rect.width == was.rect.width }
      }
    }
  )
}

// When the pointer closes an unpinned tab, and there's another, the next one's close button takes
// the very same place, wherever a drag had put it. A click on any part of it that's in view then
// lands on it. At the end of the row, the next is the one before.
pub fn next_close_button_arrives(edit strip: Strip, at: Int, point: Point) -> ProofOnly<Bool> {
  require 0 <= at < strip.tabs().size
  claim succeeds and result

  before = strip.layout()
  strip.close(before.tabs[at].tab.id, :pointer)
  after = strip.layout()
  next = min(at, after.tabs.size - 1)
  spec applies = before.tabs[at].tab.section is not :pinned
    and any placed in after.tabs { placed.tab.section is not :pinned }
  spec is_aimed = before.tabs[at].close_button is some(button)
    and button.contains(point)
    and 0 <= point.x < before.strip_width
  prove if applies { after.tabs[next].tab.section is not :pinned }

  hit = after.hit(point)
  proof_only(
    if applies {
      after.tabs[next].close_button is not none
        and after.tabs[next].close_button == before.tabs[at].close_button
        and if is_aimed { hit == :close_button(after.tabs[next].tab.id) }
    }
  )
}

// A press and release in the middle of a spree leaves it going on, with every tab drawn as it was.
pub fn click_keeps_spree(edit strip: Strip, at: Int, point: Point) -> ProofOnly<Bool> {
  require 0 <= at < strip.tabs().size, strip.is_in_spree()
  claim succeeds and result

  before = strip.layout()
  strip.start_drag(strip.tabs()[at].id, point)
  strip.drop()
  prove strip.is_in_spree()
  after = strip.layout()
  prove every i, placed in after.tabs {
    placed.tab == before.tabs[i].tab and placed.rect.x == before.tabs[i].rect.x
  }

  proof_only(strip.is_in_spree() and after.tabs == before.tabs)
}

// A drop leaves the tabs in the order in which they were drawn.
pub fn drop_does_what_was_shown(edit strip: Strip) -> ProofOnly<Bool> {
  claim result

  before = strip.layout()
  strip.drop()
  proof_only(every at, placed in before.tabs { strip.tabs()[at].id == placed.tab.id })
}
