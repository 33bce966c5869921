// Marks some of a row's indexes, and says at once how many marks come before any of them.

import ./limits { TabCount }

// With no marks, the totals can be left out.
pub type Tally { pub readonly size: TabCount, totals: List<TabCount> }
  where totals.is_empty() or totals.size == size + 1
  claim @totals.is_empty() or @totals[0] == 0
  claim every j in 0..@totals.size {
    every i in 0..j { 0 <= @totals[j] - @totals[i] <= j - i }
  }

pub fn Tally.blank(size: TabCount) -> Tally { Tally { size, totals: [] } }

pub fn Tally.of(size: TabCount, is_marked: pure fn(Int) -> Bool) -> Tally {
  claim result.size == size and every at in 0..size { result.has(at) == is_marked(at) }

  var totals = List<TabCount>(), total = 0
  totals.reserve(size + 1)
  totals.push(0)
  for at in 0..size {
    invariant totals.size == at + 1 and totals[0] == 0 and totals[at] == total and total <= at
    invariant every j in 0..=at {
      every i in 0..j { 0 <= totals[j] - totals[i] <= j - i }
    }

    invariant every i in 0..at { (totals[i] < totals[i + 1]) == is_marked(i) }

    if is_marked(at) { total += 1 }
    totals.push(total)
  }

  Tally { size, totals }
}

pub fn Tally.before(self, at: Int) -> TabCount {
  require 0 <= at <= @size
  claim result <= at

  if @totals.is_empty() { 0 } else { @totals[at] }
}

pub fn Tally.has(self, at: Int) -> Bool {
  require 0 <= at < @size

  @before(at) < @before(at + 1)
}

pub fn Tally.total(self) -> TabCount { @before(@size) }

// Returns the nth of the marked indexes before `end`, or of the unmarked ones, counting from 0.
pub spec fn Tally.nth(self, n: Int, is_marked: Bool, end: Int) -> Int {
  opaque

  decreases end
  claim if 0 <= end <= @size and 0 <= n < @rank(end, is_marked) {
    0 <= result < end and @has(result) == is_marked and @rank(result, is_marked) == n
  }

  if not 0 < end <= @size { return 0 }
  if @rank(end - 1, is_marked) <= n { end - 1 } else { @nth(n, is_marked, end - 1) }
}

// How many of the indexes before this one are marked, or how many are unmarked.
pub spec fn Tally.rank(self, at: Int, is_marked: Bool) -> Int {
  if not 0 <= at <= @size { 0 } else if is_marked { @before(at) } else { at - @before(at) }
}

pub proof fn same_marks_add_up_alike(a: Tally, b: Tally, end: Int) {
  require 0 <= end <= a.size and end <= b.size
  require every at in 0..end { a.has(at) == b.has(at) }
  decreases end
  claim every at in 0..=end { a.before(at) == b.before(at) }

  if end > 0 { same_marks_add_up_alike(a, b, end - 1) }
}
