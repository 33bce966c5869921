// Checks that no call's time grows faster than the number of tabs, however they're related and
// arranged. It compares a small strip with a large one, so the machine's speed doesn't matter.

import tabstrip { GroupId, Metrics, Point, Section, Strip, TabId }
import ./family { Family, open_family }

const few = 250
const many = 32 * few
const group = GroupId { number: 1 }
const grouped = Section.grouped(group)

type Call = open | preview | close | set_section | move | move_group | drag | collapse

// With headers, the tabs before the middle one are in groups of two, and every other is collapsed.
type Look = bare | headers

fn middle(count: Int) -> TabId { TabId { number: count / 2 } }

// The tabs after the middle one are its family.
fn strip_of(count: Int, family: Family, look: Look) -> Strip {
  var strip = Strip.new(600, Metrics { header_width: if look is :bare { 0 } else { 48 } })
  for number in 1..=count / 2 {
    id = strip.open(focus: :background)
    if look is :bare or id == middle(count) { continue }
    pair = GroupId { number: -(number / 2) }
    strip.set_section(id, :grouped(pair))
    if number % 4 == 2 { strip.collapse(pair, by: :command) }
  }

  _ = open_family(edit strip, family, middle(count), count / 2)
  strip
}

fn make(edit strip: Strip, call: Call, id: TabId) {
  match call {
    :open => _ = strip.open(opener: id)
    :preview => for _ in 0..2 { _ = strip.preview(opener: id) }
    :close => {
      strip.activate(id)
      strip.close(id, by: :pointer)
      _ = strip.open(opener: id, focus: :background)
    }
    :set_section => for section in [grouped, :pinned, :loose] { strip.set_section(id, section) }
    :move => strip.move(id, strip.tabs().size)
    :move_group => {
      strip.set_section(id, grouped)
      for to in [0, strip.tabs().size] { _ = strip.move_group(group, to) }
    }
    :drag => {
      point = Point { x: 599, y: 0 }
      strip.start_drag(id, Point { x: 0, y: 0 })
      strip.pointer_moved(point)
      if strip.layout().hit(point) == :tab(id) { strip.scroll_by(100) }
      strip.drop()

      // This passes every place on the way to the first.
      strip.start_drag(id, point)
      strip.pointer_moved(Point { x: -0x8000_0000, y: 0 })
      strip.drop()
    }
    :collapse => {
      strip.set_section(id, grouped)
      strip.activate(id)
      strip.collapse(group, by: :pointer) catch :no_headers { return }
      strip.expand(group, by: :pointer)
    }
  }
}

// Times a call on the middle tab. The best of several tries leaves out the machine's other work.
fn best_time(strip: Strip, section: Section, call: Call) -> Duration {
  id = middle(strip.tabs().size)
  var best = 1h
  for _ in 0..9 {
    var scratch = copy strip
    scratch.set_section(id, section)
    start = Clock.monotonic()
    make(edit scratch, call, id)
    best = min(best, Clock.monotonic() - start)
  }

  best
}

fn grows_in_proportion(family: Family, look: Look) -> Bool {
  var holds = true
  (small, large) = (strip_of(few, family, look), strip_of(many, family, look))
  for section in [Section.loose, :pinned, grouped] {
    for call in Call.all {
      (short, long) = (best_time(small, section, call), best_time(large, section, call))

      // That's four times what's proportional, and an eighth of what's quadratic.
      if long > short * 128 + 500us {
        Log.line("{call}, {family}, {look}, {section}: {short} with {few} tabs, {long} with {many}")
        holds = false
      }
    }
  }

  holds
}

fn main() -> u8 {
  var code: u8 = 0
  for family in Family.all {
    for look in Look.all {
      if not grows_in_proportion(family, look) { code = 1 }
    }
  }

  code
}
