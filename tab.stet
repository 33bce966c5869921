// What the package knows about one tab. Its title and contents stay with the caller.

// A strip never gives out the same id twice, so a late event can't reach the wrong tab.
pub data TabId { number: Int }

// The caller picks a group's number. The group lasts for as long as it has a tab.
pub data GroupId { number: Int }

pub type Section = pinned | loose | grouped(GroupId)

pub data Tab {
  id: TabId,
  opener: TabId?,  // The tab that opened this one, which may have closed since.
  section: Section,
  is_preview: Bool,  // The next preview takes this tab's place.
}

// The tab has been closed, or was never in this strip.
pub data NotOpen { id: TabId }

NotOpen is Shown {
  fn text(self) -> Text { "tab {@id.number} isn't open" }
}

// Why a group can't be moved, collapsed or expanded.
pub type GroupError =
  | no_headers  // The header width is 0.
  | no_such_group(GroupId)
  | hides_every_tab(GroupId)  // No tab would be left to be the active one.

GroupError is Shown {
  fn text(self) -> Text {
    match self {
      :no_headers => "groups have no headers"
      :no_such_group(group) => "there's no group {group.number}"
      :hides_every_tab(group) => "collapsing group {group.number} would hide every tab"
    }
  }
}

internal fn Tab.is_hidden(self, collapsed: Set<GroupId>) -> Bool {
  @section is :grouped(group) and collapsed.has(group)
}

pub spec fn ids_differ(tabs: [Tab]) -> Bool {
  every i in 0..tabs.size {
    every j in 0..i { tabs[i].id != tabs[j].id }
  }
}

pub fn is_open(tabs: [Tab], id: TabId) -> Bool { tabs.any(tab => tab.id == id) }

pub fn index_of(tabs: [Tab], id: TabId) -> Int {
  claim fails == not is_open(tabs, id)
  claim if succeeds { 0 <= result < tabs.size and tabs[result].id == id }

  tabs.find_where(tab => tab.id == id) else fail NotOpen { id }
}
