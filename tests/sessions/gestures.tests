// A plain model of sprees, drags and scrolling away. It's worked out from the calls and from what's
// drawn, and shares no code with the package.

import tabstrip { Hit, Layout, Metrics, Rect, Strip, TabId }
import ../helpers { arriving, find_tab, placed_tab }
import ./calls { Call }
import ./parts { Part, rect_of, standing }

pub data GestureModel {
  width: Int,
  metrics: Metrics,
  pointer_x: Int = 0,
  dragged: TabId? = none,
  has_spree: Bool = false,  // This stays true under a press.
  has_scrolled_away: Bool = false,
  tab_width: Int = 0,  // As last drawn, since a spree holds it even while no such tab is shown.
}

pub fn GestureModel.is_in_gesture(self) -> Bool { @has_spree or @dragged is not none }

// Follows a call that has turned `earlier` into `strip`.
pub fn GestureModel.follow(edit self, call: Call, earlier: Strip, strip: Strip) {
  unpinned = earlier.layout().tabs.first_where(placed => placed.tab.section is not :pinned)
  @tab_width = unpinned?.rect.width
    else if @is_in_gesture() { @tab_width } else { @metrics.max_width }
  @follow_gesture(call, earlier, strip)
  @follow_scrolling(call, earlier, strip)
}

// What starts and ends a spree or a drag, as README.md gives it.
fn GestureModel.follow_gesture(edit self, call: Call, earlier: Strip, strip: Strip) {
  before = earlier.layout()
  var ends_both = strip.tabs().is_empty()
  match call {
    :open(_, :foreground) | :preview(_) | :set_section(_, _) | :move(_, _) => ends_both = true
    :open(_, :background) | :mark_edited(_) | :activate(_) | :scroll_by(_) => {}
    :move_group(id, _) => if earlier.tabs().any(one => one.section == :grouped(id)) {
      ends_both = true
    }
    :close(id, :pointer) if find_tab(before, id) is some(placed) => {
      @has_spree = true
      @dragged = none

      // The pointer must have gone to that tab, even if it didn't say so.
      @point_at(placed.rect)
    }
    :close(id, _) => {
      var held = copy earlier
      if @dragged == id {
        @dragged = none
        held.cancel_drag()
      }

      if @has_spree and @would_be_stranded(held, strip, id) { @has_spree = false }
    }
    :set_collapsed(id, _, _) if strip.is_collapsed(id) == earlier.is_collapsed(id) => {}
    :set_collapsed(id, collapses, :pointer) if collapses or @has_spree => {
      @has_spree = true
      @dragged = none
      if rect_of(before, :header(id)) is some(rect) { @point_at(rect) }
    }
    :set_collapsed(_, _, _) => ends_both = true
    :start_drag(id, point) => {
      @dragged = id
      @pointer_x = point.x
    }
    :pointer_moved(point) => {
      @pointer_x = point.x
      beyond = max(-point.x, point.x - @width + 1)
      if max(beyond, point.y - @metrics.height + 1) > @metrics.slack { @has_spree = false }
    }
    :pointer_left => @has_spree = false
    :drop => if is_reordered(earlier) { ends_both = true } else { @dragged = none }
    :cancel_drag => @dragged = none
    :resize(width) => {
      if width != @width { ends_both = true }
      @width = width
    }
  }

  if ends_both {
    @has_spree = false
    @dragged = none
  }
}

// Whether a command that has closed a tab would leave the pointer beside the row, and no tab wholly
// in view, if the spree went on.
fn GestureModel.would_be_stranded(self, earlier: Strip, strip: Strip, closed: TabId) -> Bool {
  (row, after) = (@held_row(strip), strip.layout())
  scroll = if @dragged is none { @held_scroll(earlier, strip, closed, row) } else { after.scroll }
  if 0 <= @pointer_x + scroll < @end_of(row.last()?.rect else return false) { return false }
  tabs = row
    .filter(part => part.hit is :tab(_))
    .map(part => Rect { ..part.rect, x: part.rect.x - scroll })
  drawn = if @dragged is none { tabs } else { after.tabs.map(placed => placed.rect) }
  not drawn.any(rect => 0 <= rect.x <= @width - rect.width)
}

// Returns the row as a spree would hold it, with no scrolling.
fn GestureModel.held_row(self, strip: Strip) -> List<Part> {
  var parts = List<Part>(), x = 0
  for one in strip.tabs() {
    if one.section is :grouped(id) {
      if @header_room() > 0 and not parts.any(part => part.hit == :header(id)) {
        rect = Rect { x, y: 0, width: @metrics.header_width, height: @metrics.height }
        parts.push(Part { hit: :header(id), rect, is_pinned: false })
        x = @end_of(rect)
      }

      if strip.is_collapsed(id) { continue }
    }

    is_pinned = one.section is :pinned
    width = if is_pinned { @metrics.pinned_width } else { @tab_width }
    rect = Rect { x, y: 0, width, height: @metrics.height }
    parts.push(Part { hit: :tab(one.id), rect, is_pinned })
    x = @end_of(rect)
  }

  parts
}

// Returns the scroll offset that keeps what was under the pointer there, or brings a tab in its
// place. With neither, the row holds still.
fn GestureModel.held_scroll(self, earlier: Strip, strip: Strip, closed: TabId, row: [Part]) -> Int {
  before = earlier.layout()
  under = @in_hand(earlier) else return before.scroll
  hit = if under.hit == :tab(closed) {
    Hit.tab(arriving(earlier, strip, closed) else closed)
  } else {
    under.hit
  }

  (row.first_where(part => part.hit == hit)?.rect.x else return before.scroll) - under.rect.x
}

fn GestureModel.point_at(edit self, rect: Rect) {
  @pointer_x = @pointer_x.clamp(rect.x, rect.x + rect.width - 1)
}

fn GestureModel.follow_scrolling(edit self, call: Call, earlier: Strip, strip: Strip) {
  (before, after) = (earlier.layout(), strip.layout())
  if after.active != before.active { @has_scrolled_away = false }
  match call {
    :scroll_by(_) if after.scroll != before.scroll and @dragged is none =>
      @has_scrolled_away = not @shows_active(after)
    :set_collapsed(id, false, :pointer) if earlier.is_collapsed(id) and not @has_spree => {
      var settled = copy earlier
      settled.expand(id, :command)
      if after.scroll != settled.layout().scroll { @has_scrolled_away = not @shows_active(after) }
    }
    :activate(_) | :start_drag(_, _) => @has_scrolled_away = false
    :move_group(id, _)
      if after.active is some(active) and find_tab(after, active)?.tab.section == :grouped(id) =>
        @has_scrolled_away = false
    else => {}
  }
}

// A tab that's wider than the strip can only show its start.
fn GestureModel.shows(self, rect: Rect) -> Bool {
  rect.x >= 0 and rect.x + min(rect.width, @width) <= @width
}

pub fn GestureModel.shows_active(self, layout: Layout) -> Bool {
  layout.tabs.all(placed => layout.active != placed.tab.id or @shows(placed.rect))
}

// Returns what's under the pointer. That's the dragged tab, even if the press was off to its side,
// unless it has left its place and the pointer has gone on across the line between the pinned tabs
// and the rest.
pub fn GestureModel.in_hand(self, strip: Strip) -> Part? {
  layout = strip.layout()
  under = standing(layout).first_where(part => part.rect.x <= @pointer_x < @end_of(part.rect))
  dragged = placed_tab(layout, layout.dragged else return under)
  is_pinned = dragged.tab.section is :pinned
  if is_reordered(strip) and under is some(other) and other.is_pinned != is_pinned { return other }
  Part { hit: :tab(dragged.tab.id), rect: dragged.rect, is_pinned }
}

pub fn GestureModel.end_of(self, rect: Rect) -> Int { rect.x + rect.width + @metrics.gap }

pub fn GestureModel.header_room(self) -> Int {
  if @metrics.header_width > 0 { @metrics.header_width + @metrics.gap } else { 0 }
}

// Whether a drop would change a tab's place or its group.
pub fn is_reordered(strip: Strip) -> Bool {
  var dropped = copy strip
  dropped.drop()
  dropped.tabs().map(one => (one.id, one.section)) != strip.tabs().map(one => (one.id, one.section))
}
