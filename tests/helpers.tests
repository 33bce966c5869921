import tabstrip { Strip, TabId }

// Tabs are numbered from 1, in the order in which they were opened.
pub fn tab(number: Int) -> TabId { TabId { number } }

// Returns a strip of unrelated tabs, with the last one active.
pub fn strip_of(count: Int) -> Strip {
  var strip = Strip.new()
  for _ in 0..count { _ = strip.open() }
  strip
}

// Shows the tabs in order, with * after the active one.
pub fn sketch(strip: Strip) -> Text {
  strip.tabs()
    .map(each_tab => {
      active = if strip.active() == each_tab.id { "*" } else { "" }
      "{each_tab.id.number}{active}"
    })
    .join(" ")
}
