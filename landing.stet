// Decides where a dragged tab lands.

import ./geometry { Grid, places_are_in_order, places_follow_on }
import ./limits { Offset, PulledX, max_tabs }
import ./outline { Outline }
import ./row { Row }
import ./sections { groups_are_whole, pinned_come_first }
import ./tab { GroupId, Section, Tab, ids_differ }

// Where a dragged tab's left edge is in the row, and the move that dropping it would make. The tab
// is loose instead if it has landed apart from the rest of `section`.
pub data Landing { x: Offset, from: Int, to: Int, section: Section }

// Whether a drop would change anything.
pub fn Landing.is_move(self, row: Row) -> Bool {
  require 0 <= @from < row.tabs.size

  @to != @from or @section != row.tabs[@from].section
}

// The index that a drop would give the tab that has this one.
pub fn Landing.index_after(self, at: Int) -> Int {
  if at == @from {
    @to
  } else if @from < at <= @to {
    at - 1
  } else if @to <= at < @from {
    at + 1
  } else {
    at
  }
}

pub spec fn Landing.index_before(self, slot: Int) -> Int {
  if slot == @to {
    @from
  } else if @from <= slot < @to {
    slot + 1
  } else if @to < slot <= @from {
    slot - 1
  } else {
    slot
  }
}

// A drop neither pins nor unpins a tab, and doesn't take it into or out of a collapsed group.
pub spec fn Landing.is_allowed(self, row: Row) -> Bool {
  if not (0 <= @from < row.tabs.size and 0 <= @to < row.tabs.size) { return false }
  (own, collapsed) = (row.tabs[@from], row.outline.collapsed)
  (before, after) =
    (if @to <= @from { @to - 1 } else { @to }, if @to < @from { @to } else { @to + 1 })
  (row.tabs[@to].section is :pinned) == (own.section is :pinned)
    and (@section is :pinned) == (own.section is :pinned)
    and not own.is_hidden(collapsed)
    and not Tab { ..own, section: @section }.is_hidden(collapsed)
    and not (0 <= before
      and after < row.tabs.size
      and row.tabs[before].section == row.tabs[after].section
      and row.tabs[after].is_hidden(collapsed))
}

// The tabs as a drop would leave them.
pub data Arrangement { tabs: List<Tab>, outline: Outline }

pub fn Landing.arrangement(self, row: Row) -> Arrangement {
  proved require @is_allowed(row)
  claim never panics
  claim result.tabs.size == row.tabs.size and result.outline.describes(result.tabs)
  claim pinned_come_first(result.tabs) and groups_are_whole(result.tabs) and ids_differ(result.tabs)
  claim every at, tab in row.tabs { at == @from or result.tabs[@index_after(at)] == tab }
  claim every slot, tab in result.tabs { slot == @to or row.tabs[@index_before(slot)] == tab }
  claim result.tabs[@to] == Tab { ..row.tabs[@from], section: result.tabs[@to].section }
  claim (result.tabs[@to].section is :pinned) == (row.tabs[@from].section is :pinned)
  claim not result.outline.hidden.has(@to) and result.outline.pinned == row.outline.pinned
  claim every at in 0..row.tabs.size {
    result.outline.hidden.has(@index_after(at)) == row.outline.hidden.has(at)
  }

  claim result.outline.has_headers == row.outline.has_headers
  claim every group: GroupId {
    result.outline.collapsed.has(group) == row.is_collapsed(group)
  }

  var tabs = copy row.tabs
  _ = sections.move(edit tabs, @from, @to, @section)
  outline = row.outline.updated(tabs, row.active)
  Arrangement { tabs, outline }
}

type Direction = left | right

// Each index has two places for a dragged tab, one on each side of any header that stands there.
data Place { index: Int, is_past_header: Bool }

// The place that a tab has. A header that it carries along isn't one that it has passed.
fn Place.of(row: Row, at: Int) -> Place {
  require 0 <= at < row.tabs.size

  is_past_header = row.outline.headers.has(at) and not row.outline.has_own_header(row.tabs, at)
  Place { index: at, is_past_header }
}

fn Place.next(self, direction: Direction) -> Place {
  require 0 <= @index < max_tabs

  index = match direction {
    :left => if @is_past_header { @index } else { @index - 1 }
    :right => if @is_past_header { @index + 1 } else { @index }
  }

  Place { index, is_past_header: not @is_past_header }
}

// How many more places there are in one direction, between two indexes.
spec fn Place.steps_left(self, direction: Direction, first: Int, last: Int) -> Int {
  match direction {
    :left => 2 * (@index - first) + if @is_past_header { 1 } else { 0 }
    :right => 2 * (last - @index) + if @is_past_header { 0 } else { 1 }
  }
}

// Pulls a tab's left edge towards a position. It stays among the pinned tabs or among the rest. A
// pull of less than half its width changes nothing, and otherwise it lands in the nearest place.
pub fn land(row: Row, grid: Grid, from: Int, wanted: PulledX) -> Landing {
  require 0 <= from < row.tabs.size
  proved require identical(grid.outline, row.outline) and not row.outline.hidden.has(from)
  claim never panics
  claim terminates
  claim result.from == from and result.is_allowed(row)
  claim if 2 * (wanted - grid.left(from)).abs() < grid.width(from) { not result.is_move(row) }

  own = Landing { x: grid.left(from), from, to: from, section: row.tabs[from].section }
  is_click = (wanted - own.x).abs() < grid.width(from).ceil_div(2)
  best = if is_click { own } else { nearest_landing(row, grid, own, wanted) }

  // The tab follows the pointer as far as its first and last places.
  (first, last) = reach_of(row, from)
  proof places_follow_on(grid, from)
  proof places_are_in_order(grid, first, from)
  proof places_are_in_order(grid, from + 1, last + 1)
  x = wanted.clamp(left_at(row, grid, from, first), left_at(row, grid, from, last))
  Landing { ..best, x }
}

// Returns the first and the last index that a drag can give a tab.
fn reach_of(row: Row, from: Int) -> (Int, Int) {
  pinned = row.outline.pinned
  if from < pinned { (0, pinned - 1) } else { (pinned, row.tabs.size - 1) }
}

// Walks from a tab's `own` place the way that it's pulled, for as long as it's been pulled at least
// halfway to the next place that's allowed.
fn nearest_landing(row: Row, grid: Grid, own: Landing, wanted: PulledX) -> Landing {
  proved require identical(grid.outline, row.outline) and own.is_allowed(row)
  claim terminates
  claim result.from == own.from and result.is_allowed(row)

  direction = if wanted < own.x { Direction.left } else { :right }
  (first, last) = reach_of(row, own.from)
  var best = own, place = Place.of(row, own.from).next(direction)
  while first <= place.index <= last {
    // Only a place that's allowed ever becomes the best.
    invariant best.from == own.from and best.is_allowed(row)
    decreases place.steps_left(direction, first, last)

    if landing_at(row, grid, own.from, place) is some(next) {
      if side_of_midpoint(wanted, best.x, next.x) != direction { break }
      best = next
    }

    place = place.next(direction)
  }

  best
}

// Which of two places a tab is pulled nearer to. A tie goes to the right. That also decides for a
// group's only tab, which has the same position on both sides of an expanded header.
fn side_of_midpoint(wanted: PulledX, one: Offset, other: Offset) -> Direction {
  if 2 * wanted < one + other { :left } else { :right }
}

// Returns how the tab at `from` would land in a place, unless that isn't allowed.
fn landing_at(row: Row, grid: Grid, from: Int, place: Place) -> Landing? {
  require 0 <= from < row.tabs.size and 0 <= place.index < row.tabs.size
  proved require identical(grid.outline, row.outline) and not row.outline.hidden.has(from)
  proved require (place.index < row.outline.pinned) == (from < row.outline.pinned)
  claim if result is some(landing) { landing.from == from and landing.is_allowed(row) }

  (own, to) = (row.tabs[from].section, place.index)
  x = slot_start(row, grid, from, to)
  before = row.tabs.get(if to <= from { to - 1 } else { to })?.section
  after = row.tabs.get(if to < from { to } else { to + 1 })?.section else :loose
  is_inside = after is :grouped(_) and before == after
  is_at_header = after is :grouped(_) and not is_inside and row.outline.has_headers
  is_expanded = after is :grouped(group) and not row.outline.collapsed.has(group)
  if (place.is_past_header or is_inside) and not is_expanded { return none }
  if place.is_past_header {
    if not is_at_header or own is :pinned { return none }
    return Landing { x: x + grid.header_room(), from, to, section: after }
  }

  if is_inside { return Landing { x, from, to, section: after } }
  section = if is_at_header and after == own { Section.loose } else { own }
  Landing { x: left_at(row, grid, from, to), from, to, section }
}

// Where the tab would be drawn at an index that's between groups, after any header that it carries.
fn left_at(row: Row, grid: Grid, from: Int, to: Int) -> Int {
  require 0 <= from < row.tabs.size == grid.outline.count and 0 <= to < row.tabs.size

  slot_start(row, grid, from, to) + carried_room(row, grid, from)
}

// Where the first `to` of the other tabs end, once the dragged one is out of the row.
fn slot_start(row: Row, grid: Grid, from: Int, to: Int) -> Int {
  require 0 <= from < row.tabs.size == grid.outline.count and 0 <= to < row.tabs.size

  if to <= from { return grid.start(to) }
  grid.start(to + 1) - (grid.width(from) + grid.metrics.gap) - carried_room(row, grid, from)
}

fn carried_room(row: Row, grid: Grid, from: Int) -> Int {
  require 0 <= from < row.tabs.size

  if row.outline.has_own_header(row.tabs, from) { grid.header_room() } else { 0 }
}
