// Decides where a dragged tab lands.

import ./geometry { Grid }
import ./limits { Offset }
import ./outline { Outline }
import ./row { Row }
import ./sections
import ./tab { Section, Tab }

// Where a dragged tab's left edge is in the row, and the move that dropping it would make.
pub data Landing { x: Offset, from: Int, to: Int, section: Section }

// Whether a drop would change anything.
pub fn Landing.is_move(self, row: Row) -> Bool {
  @to != @from or @section != row.tabs[@from].section
}

// The tabs as a drop would leave them.
pub data Arrangement { tabs: List<Tab>, outline: Outline }

pub fn Landing.arrangement(self, row: Row) -> Arrangement {
  var tabs = copy row.tabs
  _ = sections.move(edit tabs, @from, @to, @section)
  outline = row.outline.updated(tabs, row.active)
  Arrangement { tabs, outline }
}

// Pulls a tab towards a position. It stays among the pinned tabs or among the rest, and lands in
// the nearest place, or the right one on a tie.
pub fn land(row: Row, grid: Grid, from: Int, wanted: Int) -> Landing {
  require 0 <= from < row.tabs.size
  claim result.from == from and 0 <= result.to < row.tabs.size
  claim (result.to < row.outline.pinned) == (from < row.outline.pinned)
  claim if 2 * (wanted - grid.left(from)).abs() < grid.width(from) { not result.is_move(row) }

  pinned = row.outline.pinned
  (first, last) = if from < pinned { (0, pinned - 1) } else { (pinned, row.tabs.size - 1) }
  var best = Landing { x: grid.left(from), from, to: from, section: row.tabs[from].section }

  // Each index has two places, before and after any header that would follow the tab. This walks
  // through them the way that the tab is pulled, so it never lands on the other side of its own.
  pull = wanted - best.x
  is_past_header = row.outline.headers.has(from) and not carries_header(row.tabs, row.outline, from)
  var number = 2 * from + if is_past_header { 1 } else { 0 }
  while 2 * pull.abs() >= grid.width(from) {
    number += pull.sign()
    if not 2 * first <= number <= 2 * last + 1 { break }
    next = place(row, grid, from, number / 2, number % 2 == 1) else continue
    gain = (wanted - best.x).abs() - (wanted - next.x).abs()
    if gain < 0 { break }
    if gain > 0 or pull > 0 { best = next }
  }

  x = wanted.clamp(left_at(row, grid, from, first), left_at(row, grid, from, last))
  Landing { ..best, x }
}

// Whether a tab has a header that no other tab shares.
pub fn carries_header(tabs: [Tab], outline: Outline, at: Int) -> Bool {
  outline.headers.has(at) and tabs.get(at + 1)?.section != tabs[at].section
}

// Returns the place at index `to` that's just after a header or the one that isn't, if it's
// allowed.
fn place(row: Row, grid: Grid, from: Int, to: Int, is_past_header: Bool) -> Landing? {
  own = row.tabs[from].section
  x = slot_start(row, grid, from, to)
  before = row.tabs.get(if to <= from { to - 1 } else { to })?.section
  after = row.tabs.get(if to < from { to } else { to + 1 })?.section else :loose
  is_inside = after is :grouped(_) and before == after
  is_at_header = after is :grouped(_) and not is_inside and row.outline.has_headers
  is_expanded = after is :grouped(group) and not row.outline.collapsed.has(group)
  if (is_past_header or is_inside) and not is_expanded { return none }
  if is_past_header {
    if not is_at_header or own is :pinned { return none }
    return Landing { x: x + grid.header_room(), from, to, section: after }
  }

  if is_inside { return Landing { x, from, to, section: after } }
  section = if is_at_header and after == own { Section.loose } else { own }
  Landing { x: left_at(row, grid, from, to), from, to, section }
}

// Where the tab would be drawn at an index that's between groups, after any header that it carries.
fn left_at(row: Row, grid: Grid, from: Int, to: Int) -> Int {
  slot_start(row, grid, from, to) + carried_room(row, grid, from)
}

// Where the first `to` of the other tabs end, once the dragged one is out of the row.
fn slot_start(row: Row, grid: Grid, from: Int, to: Int) -> Int {
  if to <= from { return grid.start(to) }
  grid.start(to + 1) - (grid.width(from) + grid.metrics.gap) - carried_room(row, grid, from)
}

fn carried_room(row: Row, grid: Grid, from: Int) -> Int {
  if carries_header(row.tabs, row.outline, from) { grid.header_room() } else { 0 }
}
