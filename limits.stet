// How far the arithmetic goes. A tab, its header and their gaps take up to 2^33 pixels, so within
// these limits any sum of a few positions fits in an Int. No real use comes near them.

pub const max_tabs = 1 << 27

pub type TabCount = Int where 0 <= it <= max_tabs

// A distance along the row. It covers the longest row, and a spree can slide past either end.
pub type Offset = Int where -(1 << 60) <= it <= 1 << 60

pub fn offset(pixels: Int) -> Offset {
  claim result == pixels

  Offset.of(pixels) else out_of_room()
}

// The calls of a Strip are proved to reach no panic but this one.
pub fn out_of_room() -> never { panic("the strip has outgrown 64-bit arithmetic") }
