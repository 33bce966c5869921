// What holds still on the screen while the row changes in a spree or a drag.

import ./geometry { Grid }
import ./limits { Offset }
import ./row { Row }
import ./succession { nearest_shown }
import ./tab { GroupId, TabId }

// This edge should be at `x` once the row has changed.
pub data Anchor { edge: Edge, x: Offset }

pub type Edge =
  | tab(TabId)
  | header(GroupId)
  | after(TabId)  // The start of whatever follows this tab.
  | arrival(Int)  // The tab that takes the place of one that has closed at this index.

// Returns where the edge is in the row, unless it has gone.
pub fn Edge.position(self, row: Row, grid: Grid) -> Offset? {
  match self {
    :tab(id) => grid.left(try row.tabs.find_where(tab => tab.id == id))
    :header(group) => grid.start(try row.first_of(group))
    :after(id) => grid.start((try row.tabs.find_where(tab => tab.id == id)) + 1)
    :arrival(slot) => grid.left(try arriving(row, slot))
  }
}

// Returns the index of the first shown tab from `slot` on, or else of the last one. A pinned tab
// isn't brought back along the row, since it's not one to close in passing.
fn arriving(row: Row, slot: Int) -> Int? {
  at = try nearest_shown(row.tabs, slot, row.outline.collapsed)
  if at >= min(slot, row.outline.pinned) { at } else { none }
}
