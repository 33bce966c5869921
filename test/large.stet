// Works a strip of 10,000 tabs, checks where they end up, and prints how long each call takes. For
// README.md's figures, build it with `stet build test/large.stet`, which optimizes it.

import tabstrip { GroupId, Metrics, Point, Strip, TabId }
import ./family { Family, open_family }

const count = 10_000
const repeats = 200

fn check(holds: Bool, about: Str) {
  if not holds { panic("wrong: {about}") }
}

fn timed<E>(label: Str, call: fn(Int) fails E) {
  start = Clock.monotonic()
  for round in 0..repeats { call(round) }
  Console.print("  {label}: {(Clock.monotonic() - start).micros() / repeats} µs")
}

fn work(family: Family) {
  Console.print(family.name)
  var strip = Strip.new(600)
  first = strip.open()
  var last = open_family(edit strip, family, first, count - 1)

  // The first tab's links go after all of its descendants.
  timed("open", _ => { last = strip.open(opener: first) })
  at = if family is :unrelated { repeats } else { count + repeats - 1 }
  check(strip.tabs()[at].id == last, "where a link opens")

  timed("layout", _ => check(strip.layout().tabs.size == count + repeats, "the layout"))
  timed("move", round => strip.move(last, round))

  strip.start_drag(last, Point { x: 0, y: 0 })
  timed("layout in a drag", _ => check(strip.layout().dragged == last, "the drag"))
  strip.cancel_drag()

  strip.activate(TabId { number: count / 2 })
  pointer = Point { x: 584, y: 16 }
  timed("layout, hit and close", _ => {
    some(:close_button(id)) = strip.layout().hit(pointer) else panic("no close button arrived")
    strip.close(id, by: :pointer)
  })

  check(strip.tabs().size == count, "the number of tabs")

  // With the pointer beside the row, each of these has to look for a tab that's in view.
  strip.close(strip.tabs()[count - 1].id, by: :pointer)
  strip.scroll_by(-0x8000_0000)
  strip.pointer_moved(Point { x: -10, y: 16 })
  timed("open, and close by a key beside the row", _ => {
    strip.close(strip.open(focus: :background), by: :command)
  })

  check(strip.is_in_spree(), "the spree")
}

// The tabs are in groups of ten, and every other group is collapsed.
fn work_groups() {
  Console.print("groups")
  var strip = Strip.new(600, Metrics { header_width: 48 })
  for number in 0..count / 10 {
    head = strip.open()
    strip.set_section(head, :grouped(GroupId { number }))
    for _ in 1..10 { _ = strip.open(opener: head) }
  }

  for number in 0..count / 10 by 2 { strip.collapse(GroupId { number }, by: :command) }
  timed("layout", _ => check(strip.layout().tabs.size == count / 2, "the layout"))
  timed("move a group", round => {
    to = if round % 2 == 0 { count - 10 } else { 0 }
    check(strip.move_group(GroupId { number: 0 }, to) == to, "where a group lands")
  })

  timed("open", _ => { _ = strip.open(focus: :background) })

  strip.activate(TabId { number: 11 })
  timed("collapse and expand", _ => {
    strip.collapse(GroupId { number: 1 }, by: :pointer)
    strip.expand(GroupId { number: 1 }, by: :pointer)
  })

  strip.pointer_left()
  timed("collapse, and expand by the pointer", _ => {
    strip.collapse(GroupId { number: 999 }, by: :command)
    strip.expand(GroupId { number: 999 }, by: :pointer)
  })

  shown = strip.layout().headers.first_where(header => header.group.number == 999)
  check(shown?.rect.x == 0, "where an expanded group is")

  // From here, the pointer closes the shown tabs of twenty groups.
  strip.activate(TabId { number: 11 })
  button = strip.layout().tabs[0].close_button else panic("the tab isn't pinned")
  timed("layout, hit and close", _ => {
    hit = strip.layout().hit(Point { x: button.x, y: button.y })
    some(:close_button(id)) = hit else panic("no close button arrived")
    strip.close(id, by: :pointer)
  })

  check(strip.layout().headers.size == count / 10 - repeats / 10, "the number of headers")
}

// Half of the tabs are in one group, which goes from one end of the row to the other.
fn work_one_group() {
  Console.print("one group")
  var strip = Strip.new(600)
  group = GroupId { number: 1 }
  for number in 0..count {
    id = strip.open()
    if number < count / 2 { strip.set_section(id, :grouped(group)) }
  }

  timed("move a group", round => {
    landed = strip.move_group(group, if round % 2 == 0 { count } else { -1 })
    check(landed == if round % 2 == 0 { count / 2 } else { 0 }, "where a group lands")
    check(strip.tabs()[landed].id == TabId { number: 1 }, "the group's first tab")
  })
}

fn main() {
  for family in Family.all { work(family) }
  work_groups()
  work_one_group()
}
