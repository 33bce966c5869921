// The tabs from left to right, and which of them is active. Nothing here knows about pixels.

import ./lineage { Lineage }
import ./placement { place_for_new }
import ./sections { groups_are_whole, nearest_fit, pinned_come_first }
import ./succession { heir }
import ./tab { Section, Tab, TabId, index_of, is_open }

// Whether a new tab becomes the active one.
pub type Focus = foreground | background

pub type Row {
  pub readonly tabs: List<Tab> = [],
  pub readonly active: TabId? = none,
  issued: Int = 0,
  lineage: Lineage,
}
  claim pinned_come_first(@tabs)
  claim groups_are_whole(@tabs)
  claim if @active is some(id) { is_open(@tabs, id) } else { @tabs.is_empty() }
  claim every tab in @tabs { tab.id.number <= @issued }
  claim every i in 0..@tabs.size {
    every j in 0..i { @tabs[i].id != @tabs[j].id }
  }

pub fn Row.new() -> Row { Row { lineage: Lineage.new() } }

pub fn Row.open(edit self, opener: TabId?, focus: Focus) -> TabId {
  claim not is_open(old @tabs, result) and is_open(@tabs, result)
  claim @active
    == if focus is :foreground or (old @tabs).is_empty() { some(result) } else { old @active }

  @issued += 1
  id = TabId { number: @issued }
  (slot, section) = place_for_new(@tabs, @lineage, opener)
  sections.insert(edit @tabs, slot, Tab { id, opener, section })
  if opener is some(parent) and is_open(@tabs, parent) { @lineage.add(id, parent) }
  if focus is :foreground or @active is none { @active = id }
  id
}

pub fn Row.activate(edit self, id: TabId) {
  claim @tabs == old @tabs
  claim @active == if succeeds { some(id) } else { old @active }

  _ = index_of(@tabs, id)
  @active = id
}

pub fn Row.close(edit self, at: Int) {
  require 0 <= at < @tabs.size
  claim @tabs == (old @tabs)[..at] + (old @tabs)[at + 1..]
  claim if old @active != (old @tabs)[at].id { @active == old @active }

  // The active tab is followed by a sibling, or else by its opener, or else by a neighbor.
  spec before = old @tabs
  spec opener = before[at].opener
  claim if old @active == before[at].id and before.size > 1 {
    if opener is not none and @tabs.any(tab => tab.opener == opener) {
      @tabs.any(tab => @active == tab.id and tab.opener == opener)
    } else if @tabs.any(tab => opener == tab.id) {
      @active == opener
    } else {
      @active == before[if at + 1 < before.size { at + 1 } else { at - 1 }].id
    }
  }

  closed = @tabs.remove(at)
  @lineage.remove(closed.id)
  if @active == closed.id { @active = heir(@tabs, closed, at) }
}

// Puts a tab in a section, and moves it no further than that takes.
pub fn Row.set_section(edit self, at: Int, section: Section) {
  require 0 <= at < @tabs.size
  claim @tabs.has(Tab { ..(old @tabs)[at], section })
  claim @active == old @active

  tab = @tabs.remove(at)
  slot = nearest_fit(@tabs, at, section)
  sections.insert(edit @tabs, slot, Tab { ..tab, section })
}

pub fn Row.move(edit self, from: Int, to: Int) {
  require 0 <= from < @tabs.size
  claim @active == old @active

  _ = sections.move(edit @tabs, from, to)
}
