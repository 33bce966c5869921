import tabstrip { GroupId, Section, Strip, TabId }

// Tabs are numbered from 1, in the order in which they were opened.
pub fn tab(number: Int) -> TabId { TabId { number } }

// Returns a strip of unrelated tabs, with the last one active.
pub fn strip_of(count: Int) -> Strip {
  var strip = Strip.new()
  for _ in 0..count { _ = strip.open() }
  strip
}

pub fn group(number: Int) -> Section { :grouped(GroupId { number }) }

// Shows the tabs in order, with ^ before a pinned one, g1: before a member of group 1, ? after the
// preview, and * after the active one.
pub fn sketch(strip: Strip) -> Text {
  var words = List<Text>()
  for shown in strip.tabs() {
    section = match shown.section {
      :pinned => "^"
      :loose => ""
      :grouped(id) => "g{id.number}:"
    }

    preview = if shown.is_preview { "?" } else { "" }
    active = if strip.active() == shown.id { "*" } else { "" }
    words.push("{section}{shown.id.number}{preview}{active}")
  }

  words.join(" ")
}
