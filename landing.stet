// Decides where a dragged tab lands.

import ./geometry { Grid, places_are_in_order, places_follow_on }
import ./limits { Offset }
import ./outline { Outline }
import ./row { Row }
import ./sections { groups_are_whole, pinned_come_first }
import ./tab { GroupId, Section, Tab, ids_differ }

// Where a dragged tab's left edge is in the row, and the move that dropping it would make. The tab
// is loose instead if it has landed apart from the rest of `section`.
pub data Landing { x: Offset, from: Int, to: Int, section: Section }

// Whether a drop would change anything.
pub fn Landing.is_move(self, row: Row) -> Bool {
  require 0 <= @from < row.tabs.size

  @to != @from or @section != row.tabs[@from].section
}

// The index that a drop would give the tab that has this one.
pub fn Landing.index_after(self, at: Int) -> Int {
  if at == @from {
    @to
  } else if @from < at <= @to {
    at - 1
  } else if @to <= at < @from {
    at + 1
  } else {
    at
  }
}

pub spec fn Landing.index_before(self, slot: Int) -> Int {
  if slot == @to {
    @from
  } else if @from <= slot < @to {
    slot + 1
  } else if @to < slot <= @from {
    slot - 1
  } else {
    slot
  }
}

// A drop neither pins nor unpins a tab, and doesn't take it into or out of a collapsed group.
pub spec fn Landing.is_allowed(self, row: Row) -> Bool {
  if not (0 <= @from < row.tabs.size and 0 <= @to < row.tabs.size) { return false }
  (own, collapsed) = (row.tabs[@from], row.outline.collapsed)
  (before, after) =
    (if @to <= @from { @to - 1 } else { @to }, if @to < @from { @to } else { @to + 1 })
  (row.tabs[@to].section is :pinned) == (own.section is :pinned)
    and (@section is :pinned) == (own.section is :pinned)
    and not own.is_hidden(collapsed)
    and not Tab { ..own, section: @section }.is_hidden(collapsed)
    and not (0 <= before
      and after < row.tabs.size
      and row.tabs[before].section == row.tabs[after].section
      and row.tabs[after].is_hidden(collapsed))
}

// The tabs as a drop would leave them.
pub data Arrangement { tabs: List<Tab>, outline: Outline }

pub fn Landing.arrangement(self, row: Row) -> Arrangement {
  proved require @is_allowed(row)
  claim never panics
  claim result.tabs.size == row.tabs.size and result.outline.describes(result.tabs)
  claim pinned_come_first(result.tabs) and groups_are_whole(result.tabs) and ids_differ(result.tabs)
  claim every at, tab in row.tabs { at == @from or result.tabs[@index_after(at)] == tab }
  claim every slot, tab in result.tabs { slot == @to or row.tabs[@index_before(slot)] == tab }
  claim result.tabs[@to] == Tab { ..row.tabs[@from], section: result.tabs[@to].section }
  claim (result.tabs[@to].section is :pinned) == (row.tabs[@from].section is :pinned)
  claim not result.outline.hidden.has(@to) and result.outline.pinned == row.outline.pinned
  claim every at in 0..row.tabs.size {
    result.outline.hidden.has(@index_after(at)) == row.outline.hidden.has(at)
  }

  claim result.outline.has_headers == row.outline.has_headers
  claim every group: GroupId {
    result.outline.collapsed.has(group) == row.is_collapsed(group)
  }

  var tabs = copy row.tabs
  _ = sections.move(edit tabs, @from, @to, @section)
  outline = row.outline.updated(tabs, row.active)
  Arrangement { tabs, outline }
}

// Pulls a tab towards a position. It stays among the pinned tabs or among the rest, and lands in
// the nearest place, or the right one on a tie. A group's only tab has the same position on both
// sides of an expanded header, and takes the left one if it's pulled to the left of that.
pub fn land(row: Row, grid: Grid, from: Int, wanted: Int) -> Landing {
  require 0 <= from < row.tabs.size and -(3 << 60) <= wanted <= 3 << 60
  proved require identical(grid.outline, row.outline) and not row.outline.hidden.has(from)
  claim never panics
  claim terminates
  claim result.from == from and result.is_allowed(row)
  claim if 2 * (wanted - grid.left(from)).abs() < grid.width(from) { not result.is_move(row) }

  pinned = row.outline.pinned
  (first, last) = if from < pinned { (0, pinned - 1) } else { (pinned, row.tabs.size - 1) }
  var best = Landing { x: grid.left(from), from, to: from, section: row.tabs[from].section }

  // Each index has two places, before and after any header that would follow the tab. This walks
  // through them the way that the tab is pulled, so it never lands on the other side of its own.
  pull = wanted - best.x
  is_past_header = row.outline.headers.has(from) and not row.outline.has_own_header(row.tabs, from)
  var number = 2 * from + if is_past_header { 1 } else { 0 }
  while pull.abs() >= grid.width(from).ceil_div(2) {
    invariant 2 * first <= number <= 2 * last + 1 and best.from == from and best.is_allowed(row)
    invariant pull.abs() >= grid.width(from).ceil_div(2) or not best.is_move(row)
    decreases if pull > 0 { 2 * last + 1 - number } else { number }

    number += pull.sign()
    if not 2 * first <= number <= 2 * last + 1 { break }
    next = landing_at(row, grid, from, number / 2, number % 2 == 1) else continue
    gain = (wanted - best.x).abs() - (wanted - next.x).abs()
    if gain < 0 { break }
    tie_goes_left = next.x == best.x and wanted < next.x
    if gain > 0 or tie_goes_left == (pull < 0) { best = next }
  }

  proof places_follow_on(grid, from)
  proof places_are_in_order(grid, first, from)
  proof places_are_in_order(grid, from + 1, last + 1)
  x = wanted.clamp(left_at(row, grid, from, first), left_at(row, grid, from, last))
  Landing { ..best, x }
}

// Returns a place at index `to`, unless it isn't allowed. That's the one just after a header if
// `is_past_header`, and otherwise the one that's before any header.
fn landing_at(row: Row, grid: Grid, from: Int, to: Int, is_past_header: Bool) -> Landing? {
  require 0 <= from < row.tabs.size and 0 <= to < row.tabs.size
  proved require identical(grid.outline, row.outline) and not row.outline.hidden.has(from)
  proved require (to < row.outline.pinned) == (from < row.outline.pinned)
  claim if result is some(landing) { landing.from == from and landing.is_allowed(row) }

  own = row.tabs[from].section
  x = slot_start(row, grid, from, to)
  before = row.tabs.get(if to <= from { to - 1 } else { to })?.section
  after = row.tabs.get(if to < from { to } else { to + 1 })?.section else :loose
  is_inside = after is :grouped(_) and before == after
  is_at_header = after is :grouped(_) and not is_inside and row.outline.has_headers
  is_expanded = after is :grouped(group) and not row.outline.collapsed.has(group)
  if (is_past_header or is_inside) and not is_expanded { return none }
  if is_past_header {
    if not is_at_header or own is :pinned { return none }
    return Landing { x: x + grid.header_room(), from, to, section: after }
  }

  if is_inside { return Landing { x, from, to, section: after } }
  section = if is_at_header and after == own { Section.loose } else { own }
  Landing { x: left_at(row, grid, from, to), from, to, section }
}

// Where the tab would be drawn at an index that's between groups, after any header that it carries.
fn left_at(row: Row, grid: Grid, from: Int, to: Int) -> Int {
  require 0 <= from < row.tabs.size == grid.outline.count and 0 <= to < row.tabs.size

  slot_start(row, grid, from, to) + carried_room(row, grid, from)
}

// Where the first `to` of the other tabs end, once the dragged one is out of the row.
fn slot_start(row: Row, grid: Grid, from: Int, to: Int) -> Int {
  require 0 <= from < row.tabs.size == grid.outline.count and 0 <= to < row.tabs.size

  if to <= from { return grid.start(to) }
  grid.start(to + 1) - (grid.width(from) + grid.metrics.gap) - carried_room(row, grid, from)
}

fn carried_room(row: Row, grid: Grid, from: Int) -> Int {
  require 0 <= from < row.tabs.size

  if row.outline.has_own_header(row.tabs, from) { grid.header_room() } else { 0 }
}
