// What holds still on the screen while the row changes in a spree or a drag.

import ./geometry { Grid }
import ./limits { Offset }
import ./row { Row }
import ./succession { nearest_shown }
import ./tab { GroupId, TabId }

// This edge should be at `x` once the row has changed.
pub data Anchor { edge: Edge, x: Offset }

pub type Edge =
  | tab(TabId)
  | header(GroupId)
  | after(TabId)  // The start of whatever follows this tab.
  | arrival(Int)  // The tab that takes the place of one that has closed at this index.

// Returns where the edge is in the row, unless it has gone.
pub fn Edge.position(self, row: Row, grid: Grid) -> Offset? {
  proved require identical(grid.outline, row.outline)
  proved require if self is :arrival(slot) { 0 <= slot <= row.tabs.size }

  match self {
    :tab(id) => grid.left(try row.tabs.find_where(tab => tab.id == id))
    :header(group) => grid.start(try row.first_of(group))
    :after(id) => grid.start((try row.tabs.find_where(tab => tab.id == id)) + 1)
    :arrival(slot) => grid.left(try arriving(row, slot))
  }
}

// Whether `at` is the first shown tab from `slot` on, or if there's none, the last.
pub spec fn is_next_shown(row: Row, slot: Int, at: Int) -> Bool {
  0 <= at < row.tabs.size and not row.outline.hidden.has(at) and every other in 0..row.tabs.size {
    if slot <= other < at or (at < slot and at < other) { row.outline.hidden.has(other) }
  }
}

// Returns the index of the first shown tab from `slot` on, or else of the last one. A pinned tab
// isn't brought back along the row, since it's not one to close in passing.
fn arriving(row: Row, slot: Int) -> Int? {
  require 0 <= slot <= row.tabs.size
  claim if result is some(at) { min(slot, row.outline.pinned) <= at < row.tabs.size }
  claim if any at in row.outline.pinned..row.tabs.size { not row.outline.hidden.has(at) } {
    result is some(at) and is_next_shown(row, slot, at)
  }

  claim every at in 0..row.tabs.size {
    if is_next_shown(row, slot, at) and at >= row.outline.pinned { result == at }
  }

  at = try nearest_shown(row.tabs, slot, row.outline.collapsed)
  if at >= min(slot, row.outline.pinned) { at } else { none }
}
