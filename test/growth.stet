// Checks that a call's time grows no faster than the number of tabs. It compares a small strip with
// a large one, so the machine's speed doesn't matter.

import tabstrip { GroupId, Section, Strip, TabId }

const few = 250
const many = 32 * few
const grouped = Section.grouped(GroupId { number: 1 })

// The middle tab has opened all of those after it.
fn strip_of(count: Int) -> Strip {
  var strip = Strip.new(600)
  for _ in 0..count / 2 { _ = strip.open() }
  head = middle(count)
  for _ in 0..count / 2 { _ = strip.open(opener: head) }
  strip.set_section(head, grouped)
  strip
}

fn middle(count: Int) -> TabId { TabId { number: count / 2 } }

// The best of several tries leaves out whatever else the machine was doing.
fn best_time(strip: Strip) -> Duration {
  var best = 1h
  for _ in 0..9 {
    var scratch = copy strip
    start = Clock.monotonic()
    _ = scratch.open(opener: middle(strip.tabs().size))
    best = min(best, Clock.monotonic() - start)
  }

  best
}

fn main() {
  (short, long) = (best_time(strip_of(few)), best_time(strip_of(many)))

  // That's four times what's proportional, and an eighth of what's quadratic.
  if long > short * 128 + 500us {
    panic("open takes {short} with {few} tabs, and {long} with {many}")
  }
}
