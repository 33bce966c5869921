import tabstrip { GroupId, Length, Metrics, Point, Section, Strip, TabId }

// Tabs are numbered from 1, in the order in which they were opened.
pub fn tab(number: Int) -> TabId { TabId { number } }

// With no gap, positions are easy to work out by hand.
pub const plain = Metrics { pinned_width: 40, min_width: 50, max_width: 200, gap: 0 }

// Returns a strip of unrelated tabs, with the last one active.
pub fn strip_of(count: Int, width: Length = 600, metrics: Metrics = plain) -> Strip {
  var strip = Strip.new(width, metrics)
  for _ in 0..count { _ = strip.open() }
  strip
}

pub fn group(number: Int) -> Section { :grouped(GroupId { number }) }

// Shows the tabs in order, with ^ before a pinned one, g1: before a member of group 1, ? after the
// preview, and * after the active one.
pub fn sketch(strip: Strip) -> Text {
  var words = List<Text>()
  for shown in strip.tabs() {
    section = match shown.section {
      :pinned => "^"
      :loose => ""
      :grouped(id) => "g{id.number}:"
    }

    preview = if shown.is_preview { "?" } else { "" }
    active = if strip.active() == shown.id { "*" } else { "" }
    words.push("{section}{shown.id.number}{preview}{active}")
  }

  words.join(" ")
}

// Returns each tab's left edge and width.
pub fn spans(strip: Strip) -> List<(Int, Int)> {
  strip.layout().tabs.map(placed => (placed.rect.x, placed.rect.width))
}

// Moves the pointer to the middle of a tab's close button, and returns that point.
pub fn aim_at(edit strip: Strip, id: TabId) -> Point {
  placed = strip.layout().tabs.first_where(other => other.tab.id == id)
  button = placed?.close_button else panic("the tab has a close button")
  point = Point { x: button.x + button.width / 2, y: button.y + button.height / 2 }
  strip.pointer_moved(point)
  point
}
