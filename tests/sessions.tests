// Long random sessions that use every call, with odd metrics. After each call, what's drawn has to
// make sense, and has to follow from what was drawn before.

import random
import tabstrip { Cause, Coordinate, Focus, Layout, Metrics, PlacedTab, Point, Rect, Section }
import tabstrip { Strip, TabId }
import ./helpers { group, plain, tab }

const tiny = Metrics {
  height: 1,
  pinned_width: 9,
  min_width: 1,
  max_width: 7,
  gap: 3,
  close_size: 1,
  close_inset: 0,
  slack: 0,
}

const most = 0x7fff_ffff

// Several of these tabs are in view at once, and the row is longer than a coordinate can be.
const large = Metrics { pinned_width: 1 << 27, min_width: 1 << 28, max_width: most, slack: most }

const largest = Metrics {
  height: most,
  pinned_width: most,
  min_width: most,
  max_width: most,
  gap: most,
  close_size: most - 1,
  close_inset: 1,
  slack: most,
}

type Call =
  | open(TabId, Focus)
  | preview(TabId)
  | mark_edited(TabId)
  | activate(TabId)
  | close(TabId, Cause)
  | set_section(TabId, Section)
  | move(TabId, Int)
  | start_drag(TabId, Point)
  | pointer_moved(Point)
  | pointer_left
  | drop
  | cancel_drag
  | scroll_by(Coordinate)
  | resize(Int)

type Session {
  strip: Strip,
  width: Int,
  metrics: Metrics,
  rng: random.Rng,
  // The rest is worked out from the calls, and never read from the strip.
  pointer_x: Int = 0,
  dragged: TabId? = none,
  has_spree: Bool = false,  // This stays true under a press.
  has_scrolled_away: Bool = false,
}

fn coordinate(x: Int) -> Coordinate { x.clamp(-most - 1, most) }

fn Session.point_on(edit self, rect: Rect) -> Point {
  Point { x: coordinate(rect.x + @rng.below(rect.width)), y: 0 }
}

// Returns a point that's close to the last one, or anywhere around the strip, or as far as can be.
fn Session.point(edit self) -> Point {
  reach = @metrics.min_width
  x = match @rng.below(10) {
    0..=4 => @pointer_x + @rng.below(2 * reach + 1) - reach
    5..=8 => @rng.below(@width + 60) - 30
    else => [-most - 1, most][@rng.below(2)]
  }

  Point { x: coordinate(x), y: if @rng.below(8) == 0 { 99 } else { 0 } }
}

fn Session.pick(edit self, layout: Layout) -> Call {
  target = @rng.choice(layout.tabs) else return :open(tab(@rng.below(99)), :foreground)
  id = target.tab.id

  // An opener may be closed, or not given out yet. Links often come from the tab that's pressed.
  opener = [id, id, @dragged else id, tab(@rng.below(99))][@rng.below(4)]
  match @rng.below(28) {
    0 | 1 => :open(opener, :foreground)
    2..=7 => :open(opener, :background)
    8 => :preview(opener)
    9 => :mark_edited(id)
    10 => :activate(id)
    11..=13 => :close(id, :pointer)
    14 | 15 => :close(id, :command)
    16 => :set_section(id, [Section.pinned, :loose, group(1), group(2)][@rng.below(4)])
    17 => :move(id, @rng.below(layout.tabs.size))
    18 | 19 => :start_drag(id, @point_on(target.rect))
    20..=23 => :pointer_moved(@point())
    24 => :drop
    25 => if @rng.below(2) == 0 { :cancel_drag } else { :pointer_left }
    26 => :scroll_by(@rng.below(2 * @width + 1) - @width)
    else => :resize(min(@rng.below(4 * @metrics.max_width), most))
  }
}

fn make(edit strip: Strip, call: Call) {
  match call {
    :open(opener, focus) => _ = strip.open(opener, focus)
    :preview(opener) => _ = strip.preview(opener)
    :mark_edited(id) => strip.mark_edited(id)
    :activate(id) => strip.activate(id)
    :close(id, by) => strip.close(id, by)
    :set_section(id, section) => strip.set_section(id, section)
    :move(id, to) => strip.move(id, to)
    :start_drag(id, point) => strip.start_drag(id, point)
    :pointer_moved(point) => strip.pointer_moved(point)
    :pointer_left => strip.pointer_left()
    :drop => strip.drop()
    :cancel_drag => strip.cancel_drag()
    :scroll_by(distance) => strip.scroll_by(distance)
    :resize(width) => strip.resize(width)
  }
}

fn Session.step(edit self) {
  before = @strip.layout()
  was_reordered = order(before) != @strip.tabs().map(one => one.id)
  was_in_gesture = @is_in_gesture()
  call = @pick(before)
  make(edit @strip, call)
  after = @strip.layout()
  @follow_gesture(call, before, was_reordered)
  @follow_scrolling(call, before, after)

  expect after.active == @strip.active() and after.tabs.size == @strip.tabs().size
  expect after.dragged == @dragged and @strip.is_in_spree() == (@has_spree and @dragged is none)
  standing = after.tabs.filter(placed => after.dragged != placed.tab.id)
  expect are_apart(standing.map(placed => placed.rect), @metrics.gap)

  // What the user saw is what they get.
  if call is :drop {
    expect @strip.tabs().map(one => (one.id, one.section))
      == before.tabs.map(placed => (placed.tab.id, placed.tab.section))
  }

  if not @is_in_gesture() {
    @check_at_rest(after)
  } else if was_in_gesture {
    @check_in_gesture(call, before, after, was_reordered)
  }
}

fn Session.is_in_gesture(self) -> Bool { @has_spree or @dragged is not none }

// What starts and ends a spree or a drag, as README.md and NOTES.md give it.
fn Session.follow_gesture(edit self, call: Call, before: Layout, was_reordered: Bool) {
  var ends_both = @strip.tabs().is_empty()
  match call {
    :open(_, :foreground) | :preview(_) | :set_section(_, _) | :move(_, _) => ends_both = true
    :open(_, :background) | :mark_edited(_) | :activate(_) | :scroll_by(_) => {}
    :close(id, :command) => if @dragged == id { @dragged = none }
    :close(id, :pointer) => {
      @has_spree = true
      @dragged = none

      // The pointer must have gone to that tab, even if it didn't say so.
      rect = find(before, id)?.rect else panic("the tab was open")
      @pointer_x = @pointer_x.clamp(rect.x, rect.x + rect.width - 1)
    }
    :start_drag(id, point) => {
      @dragged = id
      @pointer_x = point.x
    }
    :pointer_moved(point) => {
      @pointer_x = point.x
      beyond = max(-point.x, point.x - @width + 1)
      if max(beyond, point.y - @metrics.height + 1) > @metrics.slack { @has_spree = false }
    }
    :pointer_left => @has_spree = false
    :drop => if was_reordered { ends_both = true } else { @dragged = none }
    :cancel_drag => @dragged = none
    :resize(width) => {
      if width != @width { ends_both = true }
      @width = width
    }
  }

  if ends_both {
    @has_spree = false
    @dragged = none
  }
}

fn Session.follow_scrolling(edit self, call: Call, before: Layout, after: Layout) {
  if after.active != before.active { @has_scrolled_away = false }
  match call {
    :scroll_by(_) if after.scroll != before.scroll and @dragged is none =>
      @has_scrolled_away = not @shows_active(after)
    :activate(_) | :start_drag(_, _) => @has_scrolled_away = false
    else => {}
  }
}

// A tab that's wider than the strip can only show its start.
fn Session.shows(self, rect: Rect) -> Bool {
  rect.x >= 0 and rect.x + min(rect.width, @width) <= @width
}

fn Session.shows_active(self, layout: Layout) -> Bool {
  layout.tabs.all(placed => layout.active != placed.tab.id or @shows(placed.rect))
}

fn Session.check_at_rest(self, after: Layout) {
  expect 0 <= after.scroll <= max(after.content_width - @width, 0)
  expect @has_scrolled_away or @shows_active(after)
  for placed in after.tabs {
    rect = placed.rect
    if placed.tab.section is :pinned {
      expect rect.width == @metrics.pinned_width
    } else {
      expect @metrics.min_width <= rect.width <= @metrics.max_width
      expect after.content_width <= @width or rect.width == @metrics.min_width
    }
  }
}

fn Session.check_in_gesture(self, call: Call, before: Layout, after: Layout, was_reordered: Bool) {
  for placed in after.tabs {
    if find(before, placed.tab.id) is some(was) { expect placed.rect.width == was.rect.width }
  }

  match call {
    :activate(_) if after.active != before.active and after.dragged is none =>
      expect @shows_active(after)
    :open(_, _) | :close(_, :command) => @check_stays_put(before, after, was_reordered)
    :close(_, :pointer) | :scroll_by(_) => {}
    else => expect after.scroll == before.scroll
  }
}

// A tab has opened or closed by itself, which mustn't move the one under the pointer.
fn Session.check_stays_put(self, before: Layout, after: Layout, was_reordered: Bool) {
  if before.dragged != after.dragged { return }
  was = @in_hand(before, was_reordered) else return
  id = was.tab.id
  now = find(after, id) else return
  if before.dragged != id {
    expect now.rect == was.rect
  } else if not @is_at_an_end(before, was) {
    // The place that a drop would put it stays too, so a click doesn't turn into a move.
    expect @slot_of(after, id) == @slot_of(before, id)
    expect now.rect == was.rect or @is_at_an_end(after, now)
  }
}

// Returns the tab under the pointer. That's the dragged one, even if the press was off to its side,
// unless it has left its place and the pointer has gone on across the line between the pinned tabs
// and the rest.
fn Session.in_hand(self, layout: Layout, is_reordered: Bool) -> PlacedTab? {
  under = layout.tabs.first_where(placed => placed.rect.x <= @pointer_x < @end_of(placed))
  dragged = find(layout, layout.dragged else return under) else panic("the tab is open")
  if is_reordered
      and under is some(other)
      and (other.tab.section is :pinned) != (dragged.tab.section is :pinned) {
    return other
  }

  dragged
}

fn Session.end_of(self, placed: PlacedTab) -> Int {
  placed.rect.x + placed.rect.width + @metrics.gap
}

// Returns where a tab's left edge would be if it weren't following the pointer.
fn Session.slot_of(self, layout: Layout, id: TabId) -> Int {
  at = order(layout).find(id) else panic("the tab is open")
  layout.tabs[..at].sum(placed => placed.rect.width + @metrics.gap) - layout.scroll
}

// Whether a dragged tab is as far as it may go, where it stops following the pointer.
fn Session.is_at_an_end(self, layout: Layout, dragged: PlacedTab) -> Bool {
  is_pinned = dragged.tab.section is :pinned
  peers = layout.tabs.filter(placed => (placed.tab.section is :pinned) == is_pinned)
  [0, peers.size - 1].any(at => dragged.rect.x == @slot_of(layout, peers[at].tab.id))
}

fn order(layout: Layout) -> List<TabId> { layout.tabs.map(placed => placed.tab.id) }

fn find(layout: Layout, id: TabId) -> PlacedTab? {
  layout.tabs.first_where(placed => placed.tab.id == id)
}

fn are_apart(rects: [Rect], gap: Int) -> Bool {
  every i in 1..rects.size { rects[i - 1].x + rects[i - 1].width + gap <= rects[i].x }
}

test "whatever happens, the layout makes sense and every tab can be scrolled to" (seed: u32) {
  metrics = each(Metrics {}, plain, tiny, large, largest)
  width = min(2 * metrics.max_width, most)
  var session = Session { strip: Strip.new(width, metrics), width, metrics, rng: random.new(seed) }
  for _ in 0..200 { session.step() }

  edit strip = session.strip
  strip.cancel_drag()
  strip.pointer_left()
  for at in 0..strip.tabs().size {
    // One call may not be able to go the whole way.
    for _ in 0..=2 * strip.tabs().size {
      x = strip.layout().tabs[at].rect.x
      strip.scroll_by(coordinate(x))
      if coordinate(x) == x { break }
    }

    rect = strip.layout().tabs[at].rect
    expect rect.x >= 0 and rect.x + min(rect.width, session.width) <= session.width
  }
}
