// Opens many tabs for the scripts that time a strip.

import tabstrip { Strip, TabId }

// Who opened each tab: nobody, the family's head, or the tab before it.
pub type Family = unrelated | siblings | chain

// Opens some tabs in the foreground, and returns the last of them.
pub fn open_family(edit strip: Strip, family: Family, head: TabId, count: Int) -> TabId {
  var last = head
  for _ in 0..count {
    last = strip.open(match family {
      :unrelated => none
      :siblings => head
      :chain => last
    })
  }

  last
}
