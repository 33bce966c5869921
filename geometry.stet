// Sizes and positions, in whole pixels or any finer unit that the caller likes.

import ./limits { Offset, TabCount, max_offset, max_room }
import ./outline { Outline }

// What comes from the caller fits in 32 bits, as it does in a window system.
pub type Coordinate = Int where -0x8000_0000 <= it <= 0x7fff_ffff
pub type Length = Int where 0 <= it <= 0x7fff_ffff
pub type TabWidth = Length where it > 0

// Measured from the top left corner of the strip as it's seen, whatever the scroll offset.
pub data Point { x: Coordinate, y: Coordinate }

pub data Rect { x: Int, y: Int, width: Int, height: Int }

// The right and bottom edges are outside.
pub fn Rect.contains(self, point: Point) -> Bool {
  claim result == (@x <= point.x < @x + @width and @y <= point.y < @y + @height)

  0 <= i128(point.x) - @x < @width and 0 <= i128(point.y) - @y < @height
}

pub data Metrics {
  height: Length = 32,
  pinned_width: Length = 40,
  min_width: Length = 72,  // Tabs that would be narrower than this scroll instead.
  max_width: Length = 240,
  gap: Length = 2,  // Between one tab or header and the next.
  close_size: Length = 16,  // The side of the square close button.
  close_inset: Length = 8,  // From the close button to the tab's right edge.
  slack: Length = 16,  // How far outside the strip the pointer may stray without ending a spree.
  header_width: Length = 0,  // At 0, groups have no headers.
}
  where 0 < height
    and 0 < pinned_width
    and 0 < min_width <= max_width
    and close_size <= height
    and close_size + close_inset <= min_width

// Returns the widest that the unpinned tabs can be and still fit, within the metrics' limits. Spare
// pixels aren't shared out, because only equal tabs put each close button where the last one was.
pub fn fitted_width(
  metrics: Metrics,
  strip_width: Length,
  pinned: TabCount,
  unpinned: TabCount,
  headers: TabCount,
) -> TabWidth {
  claim metrics.min_width <= result <= metrics.max_width

  spec others = pinned * metrics.pinned_width
    + headers * metrics.header_width
    + (pinned + unpinned + headers - 1) * metrics.gap
  claim if unpinned > 0 and result > metrics.min_width { others + unpinned * result <= strip_width }
  claim if unpinned > 0 and result < metrics.max_width {
    others + unpinned * (result + 1) > strip_width
  }

  if unpinned == 0 { return metrics.max_width }
  fixed =
    pinned * (metrics.pinned_width + metrics.gap) + headers * (metrics.header_width + metrics.gap)
  room = strip_width + metrics.gap - fixed
  (room / unpinned - metrics.gap).clamp(metrics.min_width, metrics.max_width)
}

// Where each index of a row is, measured from the start of the row. A hidden tab takes no room.
pub data Grid { metrics: Metrics, outline: read Outline, tab_width: TabWidth }

// Where the room for a tab and any header before it starts. Past the last tab, that's the end of
// the row and its gap.
pub fn Grid.start(self, at: Int) -> Offset {
  require 0 <= at <= @outline.count
  claim 0 <= result <= at * 2 * max_room

  min(at, @outline.pinned) * (@metrics.pinned_width + @metrics.gap)
    + max(@outline.shown_before(at) - @outline.pinned, 0) * (@tab_width + @metrics.gap)
    + @outline.headers.before(at) * @header_room()
}

pub fn Grid.header_room(self) -> Int { @metrics.header_width + @metrics.gap }

pub fn Grid.left(self, at: Int) -> Offset {
  require 0 <= at < @outline.count

  // That leaves room for the tab itself, so its right edge is an Offset too.
  claim @start(at) <= result <= max_offset - max_room
  claim if at < @outline.pinned { result == at * (@metrics.pinned_width + @metrics.gap) }

  @start(at) + if @outline.headers.has(at) { @header_room() } else { 0 }
}

pub fn Grid.width(self, at: Int) -> Length {
  if at < @outline.pinned { @metrics.pinned_width } else { @tab_width }
}

pub fn Grid.right(self, at: Int) -> Int {
  require 0 <= at < @outline.count

  @left(at) + @width(at)
}

// Each tab and header starts a gap after the one before it.
pub proof fn places_follow_on(grid: Grid, at: Int) {
  require 0 <= at < grid.outline.count
  claim grid.start(at + 1)
    == grid.left(at)
      + if grid.outline.hidden.has(at) { 0 } else { grid.width(at) + grid.metrics.gap }
}

pub proof fn places_are_in_order(grid: Grid, i: Int, j: Int) {
  require 0 <= i <= j <= grid.outline.count
  claim grid.start(i) <= grid.start(j)
}

pub proof fn places_are_apart(grid: Grid) {
  spec count = grid.outline.count
  claim grid.start(0) == 0
  claim every j in 0..=count {
    every i in 0..=j { grid.start(i) <= grid.start(j) }
  }

  claim every at in 0..count {
    grid.outline.hidden.has(at) or grid.right(at) <= grid.content_width()
  }

  prove every j in 0..=count {
    every i in 0..=j { grid.start(i) <= grid.start(j) }
  } by {
    places_are_in_order(grid, i, j)
  }

  prove every at in 0..count {
    grid.outline.hidden.has(at) or grid.right(at) <= grid.content_width()
  } by {
    places_follow_on(grid, at)
  }
}

// Returns the index of the tab that's at this position, or whose header is. A gap counts as part of
// what's before it.
pub fn Grid.index_at(self, x: Int) -> Int? {
  spec count = @outline.count
  claim if result is some(at) { 0 <= at < count and @start(at) <= x < @start(at + 1) }
  claim every at in 0..count {
    if @start(at) <= x < @start(at + 1) { result == at }
  }

  claim (result is none) == (x < 0 or x >= @start(count))

  proof places_are_apart(self)
  var low = 0, high: Int = @outline.count
  if x < 0 or x >= @start(high) { return none }
  while high - low > 1 {
    invariant 0 <= low < high <= count and @start(low) <= x < @start(high)
    decreases high - low

    middle = (low + high) / 2
    if @start(middle) <= x { low = middle } else { high = middle }
  }

  low
}

pub fn Grid.content_width(self) -> Int {
  if @outline.count == 0 { 0 } else { @start(@outline.count) - @metrics.gap }
}

pub fn Grid.max_scroll(self, strip_width: Length) -> Int { max(@content_width() - strip_width, 0) }

// Returns the nearest scroll offset that shows the whole tab, or its start if it's too wide. If it
// has a header and both fit, that's shown too.
pub fn Grid.scroll_to_show(self, at: Int, scroll: Offset, strip_width: Length) -> Offset {
  require 0 <= at < @outline.count
  claim result <= @left(at)
  claim if @width(at) <= strip_width { @right(at) <= result + strip_width }
  claim if @right(at) - @start(at) <= strip_width { result <= @start(at) }
  claim if scroll <= @start(at) and @right(at) <= scroll + strip_width { result == scroll }

  start = if @right(at) - @start(at) <= strip_width { @start(at) } else { @left(at) }
  min(max(scroll, @right(at) - strip_width), start)
}
