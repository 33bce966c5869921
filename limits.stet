// How far the arithmetic goes. Within these limits, a sum of up to seven Offsets fits in an Int. No
// real use comes near them.

pub const max_tabs = 1 << 27

// A tab or a header takes less room than this with its gap, since each size fits in 31 bits.
pub const max_room = 1 << 32

// No row is longer than this, which is 2^60 pixels, even if every tab has a header.
pub const max_offset = max_tabs * 2 * max_room

pub type TabCount = Int where 0 <= it <= max_tabs

// A distance along the row. It covers the longest row, and a spree can slide past either end.
pub type Offset = Int where -max_offset <= it <= max_offset

// A position on the screen is two Offsets: one in the row, less the scroll offset.
pub type ScreenX = Int where -2 * max_offset <= it <= 2 * max_offset

// Where a drag pulls a tab to is three: the pointer, plus the scroll offset, less the grab.
pub type PulledX = Int where -3 * max_offset <= it <= 3 * max_offset

pub fn offset(pixels: Int) -> Offset {
  claim result == pixels

  Offset.of(pixels) else out_of_room()
}

// The calls of a Strip are proved to reach no panic but this one.
pub fn out_of_room() -> never { panic("the strip has outgrown 64-bit arithmetic") }
