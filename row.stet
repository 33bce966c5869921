// The tabs from left to right, and which of them is active. Nothing here knows about pixels.

import ./changes { has_opener, is_added, is_only_group_moved, is_only_kept, is_only_moved }
import ./changes { group_is_one_run, inside, is_only_group_kept, outside, without }
import ./limits { max_tabs, out_of_room }
import ./lineage { Lineage }
import ./outline { Outline, may_be_collapsed }
import ./placement { place_for_new }
import ./sections { groups_are_whole, is_nearest_gap, nearest_fit, pinned_come_first, span }
import ./succession { heir, is_nearest_shown, is_rightful_heir, nearest_shown }
import ./tab { GroupError, GroupId, Section, Tab, TabId, ids_differ, index_of, is_open }

// Whether a new tab becomes the active one.
pub type Focus = foreground | background

// If `replaced` is a tab, then it was the preview until now, and is no longer open.
pub data Previewed { id: TabId, replaced: TabId? }

pub type Row {
  pub readonly tabs: List<Tab> = [],
  pub readonly active: TabId? = none,
  pub readonly outline: Outline,
  issued: Int = 0,
  lineage: Lineage,
}
  claim @tabs.size <= max_tabs
  claim pinned_come_first(@tabs)
  claim groups_are_whole(@tabs)
  claim if @active is some(id) { is_open(@tabs, id) } else { @tabs.is_empty() }
  claim @issued >= 0 and every tab in @tabs { 1 <= tab.id.number <= @issued }
  // No tab is its own opener, or was opened by one that came later.
  claim every tab in @tabs {
    if tab.opener is some(opener) { 1 <= opener.number < tab.id.number }
  }
  claim ids_differ(@tabs)
  claim every i in 0..@tabs.size {
    every j in 0..i { not (@tabs[i].is_preview and @tabs[j].is_preview) }
  }
  claim @outline.describes(@tabs)
  claim every group: GroupId {
    if @is_collapsed(group) {
      @outline.has_headers and may_be_collapsed(group, @tabs, @active)
    }
  }
  // A group only expands by itself if it has to, and never collapses by itself.
  claim every method except [collapse, expand] {
    every group: GroupId {
      @is_collapsed(group)
        == ((old self).is_collapsed(group) and may_be_collapsed(group, @tabs, @active))
    }
  }
  claim every method { @outline.has_headers == old @outline.has_headers }
  // Nothing but a close takes away a tab that isn't a preview, or makes a preview of it.
  claim every method except [close] {
    every id: TabId {
      if is_kept(old @tabs, id) { is_kept(@tabs, id) }
    }
  }

// Whether the tab is open, and isn't a preview.
pub spec fn is_kept(tabs: [Tab], id: TabId) -> Bool {
  any tab in tabs { tab.id == id and not tab.is_preview }
}

// Whether the tab is open, and isn't in a collapsed group.
pub spec fn is_shown(row: Row, id: TabId) -> Bool {
  any tab in row.tabs { tab.id == id and not tab.is_hidden(row.outline.collapsed) }
}

pub fn Row.new(has_headers: Bool) -> Row {
  Row { outline: Outline.of([], has_headers, Set()), lineage: Lineage.new() }
}

pub fn Row.active_index(self) -> Int? { @tabs.find_where(tab => @active == tab.id) }

pub fn Row.is_collapsed(self, group: GroupId) -> Bool { @outline.collapsed.has(group) }

// Returns the index of a group's first tab.
pub fn Row.first_of(self, group: GroupId) -> Int? {
  @tabs.find_where(tab => tab.section == :grouped(group))
}

// Returns the slots before a group's first tab and after its last.
fn Row.span_of(self, group: GroupId) -> (Int, Int) fails GroupError {
  span(@tabs, :grouped(group)) else fail :no_such_group(group)
}

// An id that hasn't been given out counts as no opener, or a later tab would turn out to be it.
fn Row.known(self, opener: TabId?) -> TabId? {
  id = try opener
  if 1 <= id.number <= @issued { id } else { none }
}

// Gives out the id for a tab that's about to open, and records which tab it descends from.
fn Row.issue_id(edit self, parent: TabId?) -> TabId {
  @issued = @issued.checked_add(1) else out_of_room()
  id = TabId { number: @issued }
  @lineage.add(@tabs, id, parent)
  id
}

pub fn Row.open(edit self, opener: TabId?, focus: Focus, is_preview: Bool = false) -> TabId {
  proved require not is_preview or every tab in @tabs { not tab.is_preview }
  claim not is_open(old @tabs, result)
  claim any tab in @tabs { tab.id == result and tab.is_preview == is_preview }
  claim is_added(old @tabs, @tabs, result) and has_opener(old @tabs, @tabs, result, opener)
  claim every tab in old @tabs { @tabs.has(tab) }
  claim every tab in @tabs { tab.id == result or (old @tabs).has(tab) }
  claim @active
    == if focus is :foreground or (old @tabs).is_empty() { some(result) } else { old @active }

  if @tabs.size == max_tabs { out_of_room() }
  parent = @known(opener)
  (slot, section) = place_for_new(@tabs, @lineage, parent)
  id = @issue_id(parent)
  sections.insert(edit @tabs, slot, Tab { id, opener: parent, section, is_preview })
  if focus is :foreground or @active is none { @active = id }
  @outline = @outline.updated(@tabs, @active)
  id
}

// Activates a new preview, which takes the place and the section of the old one if there is one.
pub fn Row.preview(edit self, opener: TabId?) -> Previewed {
  claim @active == result.id and not is_open(old @tabs, result.id)
  claim any tab in @tabs { tab.id == result.id and tab.is_preview }
  claim (result.replaced is none) == every tab in old @tabs { not tab.is_preview }
  claim every at, tab in old @tabs {
    if tab.is_preview {
      result.replaced == tab.id
        and @tabs.size == old @tabs.size
        and @tabs[at].id == result.id
        and without(@tabs, at) == without(old @tabs, at)
    }
  }

  claim if result.replaced is none { is_added(old @tabs, @tabs, result.id) }
  claim if opener is none or opener != result.replaced {
    has_opener(old @tabs, @tabs, result.id, opener)
  }

  claim every tab in old @tabs {
    if tab.is_preview and opener == tab.id { has_opener(old @tabs, @tabs, result.id, tab.opener) }
  }

  at = @tabs.find_where(tab => tab.is_preview)
    else return Previewed { id: @open(opener, :foreground, is_preview: true), replaced: none }

  // A link that's followed within the preview still leads back to whatever opened the preview.
  replaced = @tabs[at].id
  parent = if opener == replaced { @tabs[at].opener } else { @known(opener) }
  id = @issue_id(parent)
  @lineage.remove(replaced)
  @tabs[at] = Tab { ..@tabs[at], id, opener: parent }
  @active = id
  @outline = @outline.updated(@tabs, @active)
  Previewed { id, replaced }
}

// Makes an ordinary tab of a preview.
pub fn Row.keep(edit self, at: Int) {
  require 0 <= at < @tabs.size
  claim is_kept(@tabs, (old @tabs)[at].id)
  claim is_only_kept(old @tabs, @tabs, (old @tabs)[at].id)
  claim @active == old @active and identical(@outline, old @outline)

  @tabs[at].is_preview = false
}

// Keeps the preview, if it's between these slots.
fn Row.keep_between(edit self, start: Int, end: Int) {
  require 0 <= start <= end <= @tabs.size
  claim @tabs.size == old @tabs.size and every at, tab in old @tabs {
    @tabs[at] == if start <= at < end { Tab { ..tab, is_preview: false } } else { tab }
  }

  claim @active == old @active and identical(@outline, old @outline)

  if @tabs[start..end].find_where(tab => tab.is_preview) is some(at) { @keep(start + at) }
}

pub fn Row.activate(edit self, id: TabId) {
  claim @tabs == old @tabs
  claim @active == if succeeds { some(id) } else { old @active }
  claim if is_shown(old self, id) { identical(@outline, old @outline) }

  at = index_of(@tabs, id)
  @active = id
  if @outline.hidden.has(at) { @outline = @outline.updated(@tabs, @active) }
}

pub fn Row.close(edit self, at: Int) {
  require 0 <= at < @tabs.size
  claim @tabs == (old @tabs)[..at] + (old @tabs)[at + 1..]
  claim if old @active != (old @tabs)[at].id { @active == old @active }
  claim if old @active == (old @tabs)[at].id {
    is_rightful_heir(@active, old @tabs, at, old @outline.collapsed)
  }

  closed = @tabs.remove(at)
  @lineage.remove(closed.id)
  if @active == closed.id { @active = heir(@tabs, closed, at, @outline.collapsed) }
  @outline = @outline.updated(@tabs, @active)
}

// Puts a tab in a section, and moves it no further than that takes.
pub fn Row.set_section(edit self, at: Int, section: Section) {
  require 0 <= at < @tabs.size
  claim @tabs.has(Tab { ..(old @tabs)[at], section, is_preview: false })
  claim is_only_moved(old @tabs, @tabs, (old @tabs)[at].id)
  claim @active == old @active

  tab = @tabs.remove(at)
  slot = nearest_fit(@tabs, at, section)
  sections.insert(edit @tabs, slot, Tab { ..tab, section, is_preview: false })
  @outline = @outline.updated(@tabs, @active)
}

pub fn Row.move(edit self, from: Int, to: Int, section: Section) {
  require 0 <= from < @tabs.size
  proved require (section is :pinned) == (@tabs[from].section is :pinned)
  claim is_only_moved(old @tabs, @tabs, (old @tabs)[from].id)
  claim @active == old @active

  spec before = old @tabs
  claim if 0 <= to < before.size
      and (before[to].section is :pinned) == (before[from].section is :pinned) {
    @tabs[to].id == before[from].id
  }

  // It only joins a group that it's given, or that it lands inside.
  claim every at, tab in @tabs {
    if tab.id == before[from].id {
      tab.section == section
        or tab.section is :loose
        or (0 < at < @tabs.size - 1
          and @tabs[at - 1].section == tab.section == @tabs[at + 1].section)
    }
  }

  landed = sections.move(edit @tabs, from, to, section)
  @tabs[landed].is_preview = false
  @outline = @outline.updated(@tabs, @active)
}

// Moves a group, keeps any preview that's in it, and returns the index of its first tab.
pub fn Row.move_group(edit self, group: GroupId, to: Int) -> Int fails GroupError {
  claim succeeds == any tab in old @tabs { tab.section == :grouped(group) }
  claim if fails { identical(self, old self) }
  claim if succeeds { is_only_group_moved(old @tabs, @tabs, group, result) }
  claim if succeeds { is_nearest_gap(outside(old @tabs, group), to, result) }
  claim every id: TabId { is_open(@tabs, id) == is_open(old @tabs, id) }
  claim every other: GroupId { @is_collapsed(other) == (old self).is_collapsed(other) }
  claim @active == old @active

  (start, end) = @span_of(group)
  @keep_between(start, end)
  spec kept = @tabs
  proof group_is_one_run(old @tabs, group, start, end)
  prove kept[start..end] == inside(old @tabs, group).map(tab => Tab { ..tab, is_preview: false })
  prove kept[..start] + kept[end..] == outside(old @tabs, group)
  landed = sections.move_group(edit @tabs, start, end, to)
  @outline = @outline.updated(@tabs, @active)
  landed
}

// Collapses a group, and keeps any preview that's in it. If that hides the active tab, the nearest
// shown tab takes over.
pub fn Row.collapse(edit self, group: GroupId) fails GroupError {
  spec before = old @tabs
  spec section = Section.grouped(group)
  claim succeeds
    == (@outline.has_headers
      and (any tab in before { tab.section == section })
      and any tab in before {
        tab.section != section and not tab.is_hidden(old @outline.collapsed)
      })

  claim if fails or (old self).is_collapsed(group) {
    identical(self, old self)
  } else {
    is_only_group_kept(before, @tabs, group)
  }

  claim if succeeds {
    every other: GroupId {
      @is_collapsed(other) == (other == group or (old self).is_collapsed(other))
    }
  }

  claim every at, tab in before {
    if old @active == tab.id {
      if tab.is_hidden(@outline.collapsed) {
        is_nearest_shown(@active, before, at, @outline.collapsed)
      } else {
        @active == old @active
      }
    }
  }

  if not @outline.has_headers { fail :no_headers }
  (start, end) = @span_of(group)
  if @is_collapsed(group) { return }
  var collapsed = copy @outline.collapsed
  collapsed.add(group)
  active = @active_index() else panic("one of the open tabs is active")
  shown = nearest_shown(@tabs, active, collapsed) else fail :hides_every_tab(group)
  @keep_between(start, end)
  @active = @tabs[shown].id
  @outline = Outline.of(@tabs, true, collapsed)
}

pub fn Row.expand(edit self, group: GroupId) fails GroupError {
  claim succeeds == (@outline.has_headers and any tab in @tabs { tab.section == :grouped(group) })
  claim if not (old self).is_collapsed(group) { identical(self, old self) }
  claim identical(@tabs, old @tabs) and @active == old @active
  claim every other: GroupId {
    @is_collapsed(other) == (other != group and (old self).is_collapsed(other))
  }

  if not @outline.has_headers { fail :no_headers }
  _ = @span_of(group)
  if not @is_collapsed(group) { return }
  var collapsed = copy @outline.collapsed
  collapsed.swap_remove(group)
  @outline = Outline.of(@tabs, true, collapsed)
}
