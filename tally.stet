// Marks some of a row's indexes, and says at once how many marks come before any of them.

import ./limits { TabCount }

// With no marks, the totals can be left out.
pub type Tally { pub readonly size: TabCount, totals: List<TabCount> }
  where totals.is_empty() or totals.size == size + 1

pub fn Tally.blank(size: TabCount) -> Tally { Tally { size, totals: [] } }

pub fn Tally.of(size: TabCount, is_marked: pure fn(Int) -> Bool) -> Tally {
  var totals = List<TabCount>(), total = 0
  totals.reserve(size + 1)
  totals.push(0)
  for at in 0..size {
    if is_marked(at) { total += 1 }
    totals.push(total)
  }

  Tally { size, totals }
}

pub fn Tally.before(self, at: Int) -> TabCount {
  require 0 <= at <= @size

  if @totals.is_empty() { 0 } else { @totals[at] }
}

pub fn Tally.has(self, at: Int) -> Bool {
  require 0 <= at < @size

  @before(at) < @before(at + 1)
}

pub fn Tally.total(self) -> TabCount { @before(@size) }
