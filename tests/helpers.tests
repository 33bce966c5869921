// What the tests share: strips to start from, ways to read one, and the moves of a hand.

import random
import tabstrip { GroupId, Layout, Length, Metrics, PlacedHeader }
import tabstrip { PlacedTab, Point, Section, Strip, TabId }

// Tabs are numbered from 1, in the order in which they were opened.
pub fn tab(number: Int) -> TabId { TabId { number } }

// With no gap, positions are easy to work out by hand.
pub const plain = Metrics { pinned_width: 40, min_width: 50, max_width: 200, gap: 0 }

// Returns a strip of unrelated tabs, with the last one active.
pub fn strip_of(count: Int, width: Length = 600, metrics: Metrics = plain) -> Strip {
  var strip = Strip.new(width, metrics)
  for _ in 0..count { _ = strip.open() }
  strip
}

pub fn group(number: Int) -> Section { :grouped(GroupId { number }) }

pub const headed = Metrics { header_width: 48 }
pub const seven = GroupId { number: 7 }

// Puts these tabs in group 7, and collapses it by a command.
pub fn put_away(edit strip: Strip, numbers: [Int]) {
  for number in numbers { strip.set_section(tab(number), group(7)) }
  strip.collapse(seven, :command)
}

// Returns tabs 1 to 5 with headers, of which 2 and 3 are in group 7, and 5 is active.
pub fn the_five(metrics: Metrics = headed) -> Strip {
  var strip = strip_of(5, 600, metrics)
  for number in [2, 3] { strip.set_section(tab(number), group(7)) }
  strip
}

// Returns the same five tabs, with group 7 collapsed.
pub fn the_five_collapsed() -> Strip {
  var strip = strip_of(5, 600, headed)
  put_away(edit strip, [2, 3])
  strip
}

// By default, a random strip has headers and most of its groups are collapsed, so a close often
// activates a hidden tab.
pub data Recipe {
  widths: List<Length> = [60, 300, 600],
  metrics: Metrics = headed,
  max_tabs: Int = 16,
  percent_collapsed: Int = 87,
}

// Returns a strip in which most tabs are links from the first two, each has any section, and the
// row may have scrolled.
pub fn random_strip(edit rng: random.Rng, recipe: Recipe = Recipe {}) -> Strip {
  var strip = Strip.new(recipe.widths[rng.below(recipe.widths.size)], recipe.metrics)
  for _ in 0..=rng.below(recipe.max_tabs) { _ = strip.open(opener: tab(rng.below(3))) }
  count = strip.tabs().size
  for number in 1..=count {
    section = [Section.pinned, :loose, :loose, group(1), group(1), group(2), group(3)][rng.below(7)]
    strip.set_section(tab(number), section)
  }

  var groups = strip.layout().headers.map(header => header.group)
  rng.shuffle(edit groups)
  for id in groups {
    if rng.below(100) >= recipe.percent_collapsed { continue }
    strip.collapse(id, :command) catch :hides_every_tab(_) {}
  }

  strip.scroll_by(rng.below(600) - 300)
  strip
}

// Shows the tabs in order, with ^ before a pinned one, g1: before a member of group 1, ? after the
// preview, and * after the active one.
pub fn sketch(strip: Strip) -> Text {
  var words = List<Text>()
  for shown in strip.tabs() {
    section = match shown.section {
      :pinned => "^"
      :loose => ""
      :grouped(id) => "g{id.number}:"
    }

    preview = if shown.is_preview { "?" } else { "" }
    active = if strip.active() == shown.id { "*" } else { "" }
    words.push("{section}{shown.id.number}{preview}{active}")
  }

  words.join(" ")
}

// Returns a tab as it's drawn, or none if it's hidden or closed.
pub fn find_tab(layout: Layout, id: TabId) -> PlacedTab? {
  layout.tabs.first_where(placed => placed.tab.id == id)
}

pub fn find_header(layout: Layout, id: GroupId) -> PlacedHeader? {
  layout.headers.first_where(header => header.group == id)
}

// Returns a tab that has to be drawn.
pub fn placed_tab(layout: Layout, id: TabId) -> PlacedTab {
  find_tab(layout, id) else panic("the tab is shown")
}

// Returns each tab's left edge and width.
pub fn spans(strip: Strip) -> List<(Int, Int)> {
  strip.layout().tabs.map(placed => (placed.rect.x, placed.rect.width))
}

// Shows what's drawn from left to right: 2@160 is tab 2 with its left edge at 160, and H7@110 is
// group 7's header.
pub fn picture(strip: Strip) -> Text {
  layout = strip.layout()
  headers = layout.headers.map(header => (header.rect.x, "H{header.group.number}"))
  tabs = layout.tabs.map(placed => (placed.rect.x, "{placed.tab.id.number}"))
  (headers + tabs).sorted_by(part => part.0).map(part => "{part.1}@{part.0}").join(" ")
}

// Returns the width of the last tab that's drawn.
pub fn width(strip: Strip) -> Int { spans(strip).last()?.1 else panic("the strip has a tab") }

// Returns the tab that should take the place of one that has closed, given the strip before and
// after. What the close has brought out only counts if no other unpinned tab was shown.
pub fn arriving(before: Strip, after: Strip, closed: TabId) -> TabId? {
  at = try before.tabs().find_where(one => one.id == closed)
  others = before.layout().tabs.map(placed => placed.tab).filter(one => one.id != closed)
  shown = after.layout().tabs.map(placed => placed.tab)
  choices = if others.any(one => one.section is not :pinned) { others } else { shown }
  next = choices.first_where(one => after.tabs()[at..].has(one))
  (next else choices.last_where(one => one.section is not :pinned))?.id
}

// Returns a point that's this far along the strip.
pub fn at_x(x: Int) -> Point { Point { x, y: 10 } }

// Presses a tab, and pulls it some way to the right, without releasing it.
pub fn pull(edit strip: Strip, id: TabId, distance: Int) {
  strip.start_drag(id, Point { x: 30, y: 16 })
  strip.pointer_moved(Point { x: 30 + distance, y: 16 })
}

// Moves the pointer to the middle of a tab's close button, and returns that point.
pub fn aim_at(edit strip: Strip, id: TabId) -> Point {
  button = placed_tab(strip.layout(), id).close_button else panic("the tab has a close button")
  point = Point { x: button.x + button.width / 2, y: button.y + button.height / 2 }
  strip.pointer_moved(point)
  point
}
