// Long random sessions that use every call, with odd metrics. After each call, what's drawn has to
// make sense, and has to follow from what was drawn before.

import random
import tabstrip { Cause, Coordinate, Focus, GroupId, Hit, Layout, Metrics }
import tabstrip { Point, Rect, Section, Strip, Tab, TabId }
import ./helpers { arriving, find_header, find_tab, group, placed_tab, plain, tab }

const tiny = Metrics {
  height: 1,
  pinned_width: 9,
  min_width: 1,
  max_width: 7,
  gap: 3,
  close_size: 1,
  close_inset: 0,
  slack: 0,
}

const most = 0x7fff_ffff

// Several of these tabs are in view at once, and the row is longer than a coordinate can be.
const large = Metrics { pinned_width: 1 << 27, min_width: 1 << 28, max_width: most, slack: most }

const largest = Metrics {
  height: most,
  pinned_width: most,
  min_width: most,
  max_width: most,
  gap: most,
  close_size: most - 1,
  close_inset: 1,
  slack: most,
}

type Call =
  | open(TabId, Focus)
  | preview(TabId)
  | mark_edited(TabId)
  | activate(TabId)
  | close(TabId, Cause)
  | set_section(TabId, Section)
  | move(TabId, Int)
  | move_group(GroupId, Int)
  | set_collapsed(GroupId, Bool, Cause)
  | start_drag(TabId, Point)
  | pointer_moved(Point)
  | pointer_left
  | drop
  | cancel_drag
  | scroll_by(Coordinate)
  | resize(Int)

type Session {
  strip: Strip,
  width: Int,
  metrics: Metrics,
  rng: random.Rng,
  // The rest is worked out from the calls, and never read from the strip.
  pointer_x: Int = 0,
  dragged: TabId? = none,
  has_spree: Bool = false,  // This stays true under a press.
  has_scrolled_away: Bool = false,
  tab_width: Int = 0,  // As last drawn, since a spree holds it even while no such tab is shown.
}

fn coordinate(x: Int) -> Coordinate { x.clamp(-most - 1, most) }

fn Session.point_on(edit self, rect: Rect) -> Point {
  Point { x: coordinate(rect.x + @rng.below(rect.width)), y: 0 }
}

// Returns a point that's close to the last one, or anywhere around the strip, or as far as can be.
fn Session.point(edit self) -> Point {
  reach = @metrics.min_width
  x = match @rng.below(10) {
    0..=4 => @pointer_x + @rng.below(2 * reach + 1) - reach
    5..=8 => @rng.below(@width + 60) - 30
    else => [-most - 1, most][@rng.below(2)]
  }

  Point { x: coordinate(x), y: if @rng.below(8) == 0 { 99 } else { 0 } }
}

fn Session.pick(edit self, layout: Layout) -> Call {
  target = @rng.choice(layout.tabs) else return :open(tab(@rng.below(99)), :foreground)
  var id = target.tab.id
  if @metrics.header_width > 0 {
    number = 1 + @rng.below(4)
    if @rng.below(4) == 0 { id = @strip.tabs()[@rng.below(@strip.tabs().size)].id }
    match @rng.below(16) {
      0 if not @is_in_gesture() => return :set_section(id, group(number))
      1 => return :set_collapsed(GroupId { number }, @rng.below(4) > 0, Cause.all[@rng.below(2)])
      else => {}
    }
  }

  // An opener may be closed, or not given out yet. Links often come from the tab that's pressed.
  opener = [id, id, @dragged else id, tab(@rng.below(99))][@rng.below(4)]
  match @rng.below(29) {
    0 | 1 => :open(opener, :foreground)
    2..=7 => :open(opener, :background)
    8 => :preview(opener)
    9 => :mark_edited(id)
    10 => :activate(id)
    11..=13 => :close(id, :pointer)
    14 | 15 => :close(id, :command)
    16 => :set_section(id, [Section.pinned, :loose, group(1), group(2)][@rng.below(4)])
    17 => :move(id, @rng.below(@strip.tabs().size))
    18 | 19 => :start_drag(id, @point_on(target.rect))
    20..=23 => :pointer_moved(@point())
    24 => :drop
    25 => if @rng.below(2) == 0 { :cancel_drag } else { :pointer_left }
    26 => :scroll_by(@rng.below(2 * @width + 1) - @width)
    27 => :move_group(GroupId { number: 1 + @rng.below(3) }, @rng.below(@strip.tabs().size))
    else => :resize(min(@rng.below(4 * @metrics.max_width), most))
  }
}

fn make(edit strip: Strip, call: Call) {
  match call {
    :open(opener, focus) => _ = strip.open(opener, focus)
    :preview(opener) => _ = strip.preview(opener)
    :mark_edited(id) => strip.mark_edited(id)
    :activate(id) => strip.activate(id)
    :close(id, by) => strip.close(id, by)
    :set_section(id, section) => strip.set_section(id, section)
    :move(id, to) => strip.move(id, to)
    // The model says when these three fail.
    :move_group(id, to) => _ = strip.move_group(id, to) catch _ { return }
    :set_collapsed(id, true, by) => strip.collapse(id, by) catch _ {}
    :set_collapsed(id, false, by) => strip.expand(id, by) catch _ {}
    :start_drag(id, point) => strip.start_drag(id, point)
    :pointer_moved(point) => strip.pointer_moved(point)
    :pointer_left => strip.pointer_left()
    :drop => strip.drop()
    :cancel_drag => strip.cancel_drag()
    :scroll_by(distance) => strip.scroll_by(distance)
    :resize(width) => strip.resize(width)
  }
}

fn Session.step(edit self) {
  earlier = @strip
  before = earlier.layout()
  was_in_gesture = @is_in_gesture()
  @tab_width = before.tabs.first_where(placed => placed.tab.section is not :pinned)?.rect.width
    else if was_in_gesture { @tab_width } else { @metrics.max_width }
  call = @pick(before)
  make(edit @strip, call)
  after = @strip.layout()
  @follow_gesture(call, earlier)
  @follow_scrolling(call, earlier)

  expect after.active == @strip.active() and after.tabs.size == shown(@strip).size
  expect after.tabs.is_empty() or after.tabs.any(placed => after.active == placed.tab.id)
  expect after.dragged == @dragged and @strip.is_in_spree() == (@has_spree and @dragged is none)
  expect are_apart(standing(after).map(part => part.rect), @metrics.gap)
  @check_headers(after)

  // What the user saw is what they get.
  if call is :drop {
    expect shown(@strip).map(one => (one.id, one.section))
      == before.tabs.map(placed => (placed.tab.id, placed.tab.section))
    expect after.headers.map(header => header.group) == before.headers.map(header => header.group)
  }

  if not @is_in_gesture() {
    @check_at_rest(after)
  } else if was_in_gesture {
    @check_in_gesture(call, earlier)
  }
}

fn Session.is_in_gesture(self) -> Bool { @has_spree or @dragged is not none }

// What starts and ends a spree or a drag, as README.md and NOTES.md give it.
fn Session.follow_gesture(edit self, call: Call, earlier: Strip) {
  before = earlier.layout()
  var ends_both = @strip.tabs().is_empty()
  match call {
    :open(_, :foreground) | :preview(_) | :set_section(_, _) | :move(_, _) => ends_both = true
    :open(_, :background) | :mark_edited(_) | :activate(_) | :scroll_by(_) => {}
    :move_group(id, _) => if earlier.tabs().any(one => one.section == :grouped(id)) {
      ends_both = true
    }
    :close(id, :pointer) if find_tab(before, id) is some(placed) => {
      @has_spree = true
      @dragged = none

      // The pointer must have gone to that tab, even if it didn't say so.
      @point_at(placed.rect)
    }
    :close(id, _) => {
      var held = copy earlier
      if @dragged == id {
        @dragged = none
        held.cancel_drag()
      }

      if @has_spree and @would_be_stranded(held, id) { @has_spree = false }
    }
    :set_collapsed(id, _, _) if @strip.is_collapsed(id) == earlier.is_collapsed(id) => {}
    :set_collapsed(id, collapses, :pointer) if collapses or @has_spree => {
      @has_spree = true
      @dragged = none
      if rect_of(before, :header(id)) is some(rect) { @point_at(rect) }
    }
    :set_collapsed(_, _, _) => ends_both = true
    :start_drag(id, point) => {
      @dragged = id
      @pointer_x = point.x
    }
    :pointer_moved(point) => {
      @pointer_x = point.x
      beyond = max(-point.x, point.x - @width + 1)
      if max(beyond, point.y - @metrics.height + 1) > @metrics.slack { @has_spree = false }
    }
    :pointer_left => @has_spree = false
    :drop => if is_reordered(earlier) { ends_both = true } else { @dragged = none }
    :cancel_drag => @dragged = none
    :resize(width) => {
      if width != @width { ends_both = true }
      @width = width
    }
  }

  if ends_both {
    @has_spree = false
    @dragged = none
  }
}

// Whether a command that has closed a tab would leave the pointer beside the row, and no tab wholly
// in view, if the spree went on.
fn Session.would_be_stranded(self, earlier: Strip, closed: TabId) -> Bool {
  (row, after) = (@held_row(), @strip.layout())
  scroll = if @dragged is none { @held_scroll(earlier, closed, row) } else { after.scroll }
  if 0 <= @pointer_x + scroll < @end_of(row.last()?.rect else return false) { return false }
  tabs = row
    .filter(part => part.hit is :tab(_))
    .map(part => Rect { ..part.rect, x: part.rect.x - scroll })
  drawn = if @dragged is none { tabs } else { after.tabs.map(placed => placed.rect) }
  not drawn.any(rect => 0 <= rect.x <= @width - rect.width)
}

// Returns the row as a spree would hold it, with no scrolling.
fn Session.held_row(self) -> List<Part> {
  var parts = List<Part>(), x = 0
  for one in @strip.tabs() {
    if one.section is :grouped(id) {
      if @header_room() > 0 and not parts.any(part => part.hit == :header(id)) {
        rect = Rect { x, y: 0, width: @metrics.header_width, height: @metrics.height }
        parts.push(Part { hit: :header(id), rect, is_pinned: false })
        x = @end_of(rect)
      }

      if @strip.is_collapsed(id) { continue }
    }

    is_pinned = one.section is :pinned
    width = if is_pinned { @metrics.pinned_width } else { @tab_width }
    rect = Rect { x, y: 0, width, height: @metrics.height }
    parts.push(Part { hit: :tab(one.id), rect, is_pinned })
    x = @end_of(rect)
  }

  parts
}

// Returns the scroll offset that keeps what was under the pointer there, or brings a tab in its
// place. With neither, the row holds still.
fn Session.held_scroll(self, earlier: Strip, closed: TabId, row: [Part]) -> Int {
  before = earlier.layout()
  under = @in_hand(earlier) else return before.scroll
  hit = if under.hit == :tab(closed) {
    Hit.tab(arriving(earlier, @strip, closed) else closed)
  } else {
    under.hit
  }

  (row.first_where(part => part.hit == hit)?.rect.x else return before.scroll) - under.rect.x
}

fn Session.point_at(edit self, rect: Rect) {
  @pointer_x = @pointer_x.clamp(rect.x, rect.x + rect.width - 1)
}

fn Session.follow_scrolling(edit self, call: Call, earlier: Strip) {
  (before, after) = (earlier.layout(), @strip.layout())
  if after.active != before.active { @has_scrolled_away = false }
  match call {
    :scroll_by(_) if after.scroll != before.scroll and @dragged is none =>
      @has_scrolled_away = not @shows_active(after)
    :set_collapsed(id, false, :pointer) if earlier.is_collapsed(id) and not @has_spree => {
      var settled = copy earlier
      settled.expand(id, :command)
      if after.scroll != settled.layout().scroll { @has_scrolled_away = not @shows_active(after) }
    }
    :activate(_) | :start_drag(_, _) => @has_scrolled_away = false
    :move_group(id, _)
      if after.active is some(active) and find_tab(after, active)?.tab.section == :grouped(id) =>
        @has_scrolled_away = false
    else => {}
  }
}

// A tab that's wider than the strip can only show its start.
fn Session.shows(self, rect: Rect) -> Bool {
  rect.x >= 0 and rect.x + min(rect.width, @width) <= @width
}

fn Session.shows_active(self, layout: Layout) -> Bool {
  layout.tabs.all(placed => layout.active != placed.tab.id or @shows(placed.rect))
}

// Each group has one header, which is just before its first tab unless a drag has moved that away.
fn Session.check_headers(self, after: Layout) {
  if after.dragged is none {
    var groups = @strip.tabs().map(one => one.section).filter(section => section is :grouped(_))
    groups.dedup()
    expect after.headers.map(header => Section.grouped(header.group))
      == if @metrics.header_width > 0 { groups } else { [] }
  }

  for header in after.headers {
    (rect, section) = (header.rect, Section.grouped(header.group))
    expect (rect.y, rect.width, rect.height) == (0, @metrics.header_width, @metrics.height)
    members = after.tabs.filter(placed => placed.tab.section == section)
    expect header.is_collapsed == members.is_empty()
    first = members.first() else continue
    is_dragged = after.dragged == first.tab.id
    expect (after.dragged_header == header.group) == (is_dragged and members.size == 1)
    expect first.rect.x == @end_of(rect) or (is_dragged and members.size > 1)
  }
}

fn Session.check_at_rest(self, after: Layout) {
  expect 0 <= after.scroll <= max(after.content_width - @width, 0)
  expect @has_scrolled_away or @shows_active(after)
  for placed in after.tabs {
    rect = placed.rect
    if placed.tab.section is :pinned {
      expect rect.width == @metrics.pinned_width
    } else {
      expect @metrics.min_width <= rect.width <= @metrics.max_width
      expect after.content_width <= @width or rect.width == @metrics.min_width
    }
  }
}

fn Session.check_in_gesture(self, call: Call, earlier: Strip) {
  (before, after) = (earlier.layout(), @strip.layout())
  for placed in after.tabs {
    if find_tab(before, placed.tab.id) is some(was) { expect placed.rect.width == was.rect.width }
  }

  match call {
    :activate(_) if after.active != before.active and after.dragged is none =>
      expect @shows_active(after)
    :activate(id) if find_tab(before, id) is none => @check_stays_put(earlier)
    :close(id, :pointer) if find_tab(before, id) is some(closed) => {
      if closed.close_button is some(button)
          and after.tabs.any(one => one.close_button is not none) {
        expect after.tabs.any(placed => placed.close_button == button)
      }
    }
    :open(_, _) | :close(_, _) => @check_stays_put(earlier)
    :set_collapsed(id, _, _) if rect_of(before, :header(id)) is some(rect) =>
      expect rect_of(after, :header(id)) == rect
    :scroll_by(_) => {}
    else => expect after.scroll == before.scroll
  }
}

// The row has changed by itself, which mustn't move the tab or header under the pointer.
fn Session.check_stays_put(self, earlier: Strip) {
  (before, after) = (earlier.layout(), @strip.layout())
  if before.dragged != after.dragged { return }
  was = @in_hand(earlier) else return
  now = rect_of(after, was.hit) else return
  if was.hit is not :tab(id) or before.dragged != id {
    expect now == was.rect
  } else if not @is_at_an_end(earlier) {
    // The place that a drop would put it stays too, so a click doesn't turn into a move.
    expect @slot_of(after) == @slot_of(before) or @has_new_places(earlier)
    expect now == was.rect or @is_at_an_end(@strip)
  }
}

// Returns what's under the pointer. That's the dragged tab, even if the press was off to its side,
// unless it has left its place and the pointer has gone on across the line between the pinned tabs
// and the rest.
fn Session.in_hand(self, strip: Strip) -> Part? {
  layout = strip.layout()
  under = standing(layout).first_where(part => part.rect.x <= @pointer_x < @end_of(part.rect))
  dragged = placed_tab(layout, layout.dragged else return under)
  is_pinned = dragged.tab.section is :pinned
  if is_reordered(strip) and under is some(other) and other.is_pinned != is_pinned { return other }
  Part { hit: :tab(dragged.tab.id), rect: dragged.rect, is_pinned }
}

fn Session.end_of(self, rect: Rect) -> Int { rect.x + rect.width + @metrics.gap }

fn Session.header_room(self) -> Int {
  if @metrics.header_width > 0 { @metrics.header_width + @metrics.gap } else { 0 }
}

// Returns where the dragged tab's left edge would be if it weren't following the pointer, which is
// in the room that the rest have left for it.
fn Session.slot_of(self, layout: Layout) -> Int {
  var x = -layout.scroll
  for part in standing(layout) {
    if part.rect.x == x { x = @end_of(part.rect) }
  }

  x + if layout.dragged_header is none { 0 } else { @header_room() }
}

// Headers space the places unevenly, so a tab that has been pulled at least half its width can have
// a nearer one once its surroundings change, or once it gains or loses a header of its own.
fn Session.has_new_places(self, earlier: Strip) -> Bool {
  before = earlier.layout()
  dragged = placed_tab(before, before.dragged else return false)
  slot = @slot_of(before)
  is_click = not is_reordered(earlier) and 2 * (dragged.rect.x - slot).abs() < dragged.rect.width
  if @metrics.header_width == 0 or is_click { return false }

  (was, now) = (standing(before), standing(@strip.layout()))
  gap = was.count(part => part.rect.x < slot)
  is_alone(earlier, dragged.tab.id) != is_alone(@strip, dragged.tab.id)
    or every at in 0..=now.size { around(now, at) != around(was, gap) }
}

fn around(parts: [Part], gap: Int) -> List<Hit?> {
  List.filled_by(4, i => parts.get(gap - 2 + i)?.hit)
}

// Whether a tab is the only one in its group.
fn is_alone(strip: Strip, id: TabId) -> Bool {
  section = strip.tabs().first_where(one => one.id == id)?.section
  section is some(:grouped(_)) and strip.tabs().count(one => section == one.section) == 1
}

// Whether the dragged tab is as far as it may go, where it stops following the pointer.
fn Session.is_at_an_end(self, strip: Strip) -> Bool {
  layout = strip.layout()
  dragged = placed_tab(layout, layout.dragged else return false)
  pinned = layout.tabs.count(placed => placed.tab.section is :pinned)
  room = dragged.rect.width + @metrics.gap
  if dragged.tab.section is :pinned {
    return [0, (pinned - 1) * room].has(dragged.rect.x + layout.scroll)
  }

  // At either end, it has any header of its own.
  own = if is_alone(strip, dragged.tab.id) { @header_room() } else { 0 }
  first = pinned * (@metrics.pinned_width + @metrics.gap) + own
  headers = standing(layout).count(part => part.hit is :header(_))
  last = first + (layout.tabs.size - pinned - 1) * room + headers * @header_room()
  [first, last].has(dragged.rect.x + layout.scroll)
}

// Whether a drop would change a tab's place or its group.
fn is_reordered(strip: Strip) -> Bool {
  var dropped = copy strip
  dropped.drop()
  dropped.tabs().map(one => (one.id, one.section)) != strip.tabs().map(one => (one.id, one.section))
}

fn shown(strip: Strip) -> List<Tab> {
  strip.tabs().filter(one => not (one.section is :grouped(id) and strip.is_collapsed(id)))
}

// A tab or a header.
data Part { hit: Hit, rect: Rect, is_pinned: Bool }

// Returns all that isn't being dragged. The tabs and the headers each keep the layout's order.
fn standing(layout: Layout) -> List<Part> {
  var parts = List<Part>()
  for placed in layout.tabs {
    if layout.dragged == placed.tab.id { continue }
    is_pinned = placed.tab.section is :pinned
    parts.push(Part { hit: :tab(placed.tab.id), rect: placed.rect, is_pinned })
  }

  var at = 0
  for header in layout.headers {
    if layout.dragged_header == header.group { continue }
    while at < parts.size and parts[at].rect.x < header.rect.x { at += 1 }
    parts.insert(at, Part { hit: :header(header.group), rect: header.rect, is_pinned: false })
    at += 1
  }

  parts
}

fn rect_of(layout: Layout, hit: Hit) -> Rect? {
  match hit {
    :tab(id) | :close_button(id) => find_tab(layout, id)?.rect
    :header(id) => find_header(layout, id)?.rect
  }
}

fn are_apart(rects: [Rect], gap: Int) -> Bool {
  every i in 1..rects.size { rects[i - 1].x + rects[i - 1].width + gap <= rects[i].x }
}

test "whatever happens, the layout makes sense and every tab can be scrolled to" (seed: u32) {
  bare = each(Metrics {}, plain, tiny, large, largest)
  metrics = Metrics { ..bare, header_width: each(0, bare.min_width / 2 + 1, bare.max_width) }
  width = min(2 * metrics.max_width, most)
  var session = Session { strip: Strip.new(width, metrics), width, metrics, rng: random.new(seed) }
  for _ in 0..200 { session.step() }

  edit strip = session.strip
  strip.cancel_drag()
  strip.pointer_left()
  for at in 0..standing(strip.layout()).size {
    // One call may not be able to go the whole way.
    for _ in 0..=4 * strip.tabs().size {
      x = standing(strip.layout())[at].rect.x
      strip.scroll_by(coordinate(x))
      if coordinate(x) == x { break }
    }

    rect = standing(strip.layout())[at].rect
    expect rect.x >= 0 and rect.x + min(rect.width, session.width) <= session.width
  }
}
