// Which open tabs descend from which. A Tab's own `opener` isn't enough for that, because the chain
// of openers breaks when a tab in the middle of it closes.

import ./tab { Tab, TabId, is_open }

// Maps a tab to its nearest ancestor that's still open. The entries stay in the order in which the
// tabs were opened, so a tab's entry comes before those of its descendants.
pub type Lineage { ancestors: Map<TabId, TabId> }

pub fn Lineage.new() -> Lineage { Lineage { ancestors: Map() } }

// Records a tab that's about to join these. If its opener has closed, it has the same ancestor as
// the other tabs that that one opened.
pub fn Lineage.add(edit self, tabs: [Tab], id: TabId, opener: TabId?) {
  parent = opener else return
  if is_open(tabs, parent) {
    @ancestors[id] = parent
  } else if tabs.first_where(tab => tab.opener == parent) is some(sibling)
      and @ancestors.get(sibling.id) is some(ancestor) {
    @ancestors[id] = ancestor
  }
}

// Forgets a closed tab, and hands its children to its own ancestor.
pub fn Lineage.remove(edit self, closed: TabId) {
  if @ancestors.get(closed) is some(adopter) {
    for _, edit ancestor in @ancestors {
      if ancestor == closed { ancestor = adopter }
    }
  }

  @ancestors.retain((id, ancestor) => id != closed and ancestor != closed)
}

// Returns a tab and all of its descendants.
pub fn Lineage.family(self, head: TabId) -> Set<TabId> {
  var family = Set.of([head])
  for id, ancestor in @ancestors {
    if family.has(ancestor) { family.add(id) }
  }

  family
}
