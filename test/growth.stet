// Checks that no call's time grows faster than the number of tabs, however they're related and
// arranged. It compares a small strip with a large one, so the machine's speed doesn't matter.

import tabstrip { GroupId, Point, Section, Strip, TabId }

const few = 250
const many = 32 * few
const grouped = Section.grouped(GroupId { number: 1 })

// Who opened each tab after the middle one: nobody, the middle one, or the tab before it.
type Family = unrelated | siblings | chain

type Call = open | preview | close | set_section | move | drag

fn middle(count: Int) -> TabId { TabId { number: count / 2 } }

fn strip_of(count: Int, family: Family) -> Strip {
  var strip = Strip.new(600), last = middle(count)
  for _ in 0..count / 2 { _ = strip.open() }
  for _ in 0..count / 2 {
    last = strip.open(match family {
      :unrelated => none
      :siblings => middle(count)
      :chain => last
    })
  }

  strip
}

fn make(edit strip: Strip, call: Call, id: TabId) {
  match call {
    :open => _ = strip.open(opener: id)
    :preview => for _ in 0..2 { _ = strip.preview(opener: id) }
    :close => {
      strip.activate(id)
      strip.close(id, by: :pointer)
      _ = strip.open(opener: id, focus: :background)
    }
    :set_section => for section in [grouped, :pinned, :loose] { strip.set_section(id, section) }
    :move => strip.move(id, strip.tabs().size)
    :drag => {
      point = Point { x: 599, y: 0 }
      strip.start_drag(id, Point { x: 0, y: 0 })
      strip.pointer_moved(point)
      if strip.layout().hit(point) == :tab(id) { strip.scroll_by(100) }
      strip.drop()
    }
  }
}

// Times a call on the middle tab. The best of several tries leaves out the machine's other work.
fn best_time(strip: Strip, section: Section, call: Call) -> Duration {
  id = middle(strip.tabs().size)
  var best = 1h
  for _ in 0..9 {
    var scratch = copy strip
    scratch.set_section(id, section)
    start = Clock.monotonic()
    make(edit scratch, call, id)
    best = min(best, Clock.monotonic() - start)
  }

  best
}

fn main() -> u8 {
  var code: u8 = 0
  for family in Family.all {
    (small, large) = (strip_of(few, family), strip_of(many, family))
    for section in [Section.loose, :pinned, grouped] {
      for call in Call.all {
        (short, long) = (best_time(small, section, call), best_time(large, section, call))

        // That's four times what's proportional, and an eighth of what's quadratic.
        if long > short * 128 + 500us {
          Log.line("{call}, {family}, {section}: {short} with {few} tabs, and {long} with {many}")
          code = 1
        }
      }
    }
  }

  code
}
