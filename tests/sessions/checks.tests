// What has to hold after each call of a session.

import tabstrip { Hit, Layout, Rect, Section, Strip, Tab, TabId }
import ../helpers { find_tab, placed_tab }
import ./calls { Call }
import ./gestures { GestureModel, is_reordered }
import ./parts { Part, rect_of, standing }

// A call that has turned `earlier` into `strip`, and the model once it has followed that.
pub data Step {
  call: Call,
  earlier: Strip,
  strip: Strip,
  model: GestureModel,
  was_in_gesture: Bool,
}

pub fn Step.check(self) {
  (before, after) = (@earlier.layout(), @strip.layout())
  expect after.active == @strip.active() and after.tabs.size == shown(@strip).size
  expect after.tabs.is_empty() or after.tabs.any(placed => after.active == placed.tab.id)
  expect after.dragged == @model.dragged
    and @strip.is_in_spree() == (@model.has_spree and @model.dragged is none)
  expect are_apart(standing(after).map(part => part.rect), @model.metrics.gap)
  @check_headers(after)

  // What the user saw is what they get.
  if @call is :drop {
    expect shown(@strip).map(one => (one.id, one.section))
      == before.tabs.map(placed => (placed.tab.id, placed.tab.section))
    expect after.headers.map(header => header.group) == before.headers.map(header => header.group)
  }

  if not @model.is_in_gesture() {
    @check_at_rest(after)
  } else if @was_in_gesture {
    @check_in_gesture()
  }
}

// Each group has one header, which is just before its first tab unless a drag has moved that away.
fn Step.check_headers(self, after: Layout) {
  if after.dragged is none {
    var groups = @strip.tabs().map(one => one.section).filter(section => section is :grouped(_))
    groups.dedup()
    expect after.headers.map(header => Section.grouped(header.group))
      == if @model.metrics.header_width > 0 { groups } else { [] }
  }

  for header in after.headers {
    (rect, section) = (header.rect, Section.grouped(header.group))
    expect (rect.y, rect.width, rect.height)
      == (0, @model.metrics.header_width, @model.metrics.height)
    members = after.tabs.filter(placed => placed.tab.section == section)
    expect header.is_collapsed == members.is_empty()
    first = members.first() else continue
    is_dragged = after.dragged == first.tab.id
    expect (after.dragged_header == header.group) == (is_dragged and members.size == 1)
    expect first.rect.x == @model.end_of(rect) or (is_dragged and members.size > 1)
  }
}

fn Step.check_at_rest(self, after: Layout) {
  expect 0 <= after.scroll <= max(after.content_width - @model.width, 0)
  expect @model.has_scrolled_away or @model.shows_active(after)
  for placed in after.tabs {
    rect = placed.rect
    if placed.tab.section is :pinned {
      expect rect.width == @model.metrics.pinned_width
    } else {
      expect @model.metrics.min_width <= rect.width <= @model.metrics.max_width
      expect after.content_width <= @model.width or rect.width == @model.metrics.min_width
    }
  }
}

fn Step.check_in_gesture(self) {
  (before, after) = (@earlier.layout(), @strip.layout())
  for placed in after.tabs {
    if find_tab(before, placed.tab.id) is some(was) { expect placed.rect.width == was.rect.width }
  }

  match @call {
    :activate(_) if after.active != before.active and after.dragged is none =>
      expect @model.shows_active(after)
    :activate(id) if find_tab(before, id) is none => @check_stays_put()
    :close(id, :pointer) if find_tab(before, id) is some(closed) => {
      if closed.close_button is some(button)
          and after.tabs.any(one => one.close_button is not none) {
        expect after.tabs.any(placed => placed.close_button == button)
      }
    }
    :open(_, _) | :close(_, _) => @check_stays_put()
    :set_collapsed(id, _, _) if rect_of(before, :header(id)) is some(rect) =>
      expect rect_of(after, :header(id)) == rect
    :scroll_by(_) => {}
    else => expect after.scroll == before.scroll
  }
}

// The row has changed by itself, which mustn't move the tab or header under the pointer.
fn Step.check_stays_put(self) {
  (before, after) = (@earlier.layout(), @strip.layout())
  if before.dragged != after.dragged { return }
  was = @model.in_hand(@earlier) else return
  now = rect_of(after, was.hit) else return
  if was.hit is not :tab(id) or before.dragged != id {
    expect now == was.rect
  } else if not @is_at_an_end(@earlier) {
    // The place that a drop would put it stays too, so a click doesn't turn into a move.
    expect @slot_of(after) == @slot_of(before) or @has_new_places()
    expect now == was.rect or @is_at_an_end(@strip)
  }
}

// Returns where the dragged tab's left edge would be if it weren't following the pointer, which is
// in the room that the rest have left for it.
fn Step.slot_of(self, layout: Layout) -> Int {
  var x = -layout.scroll
  for part in standing(layout) {
    if part.rect.x == x { x = @model.end_of(part.rect) }
  }

  x + if layout.dragged_header is none { 0 } else { @model.header_room() }
}

// Headers space the places unevenly, so a tab that has been pulled at least half its width can have
// a nearer one once its surroundings change, or once it gains or loses a header of its own.
fn Step.has_new_places(self) -> Bool {
  before = @earlier.layout()
  dragged = placed_tab(before, before.dragged else return false)
  slot = @slot_of(before)
  is_click = not is_reordered(@earlier) and 2 * (dragged.rect.x - slot).abs() < dragged.rect.width
  if @model.metrics.header_width == 0 or is_click { return false }

  (was, now) = (standing(before), standing(@strip.layout()))
  gap = was.count(part => part.rect.x < slot)
  is_alone(@earlier, dragged.tab.id) != is_alone(@strip, dragged.tab.id)
    or every at in 0..=now.size { around(now, at) != around(was, gap) }
}

fn around(parts: [Part], gap: Int) -> List<Hit?> {
  List.filled_by(4, i => parts.get(gap - 2 + i)?.hit)
}

// Whether a tab is the only one in its group.
fn is_alone(strip: Strip, id: TabId) -> Bool {
  section = strip.tabs().first_where(one => one.id == id)?.section
  section is some(:grouped(_)) and strip.tabs().count(one => section == one.section) == 1
}

// Whether the dragged tab is as far as it may go, where it stops following the pointer.
fn Step.is_at_an_end(self, strip: Strip) -> Bool {
  layout = strip.layout()
  dragged = placed_tab(layout, layout.dragged else return false)
  pinned = layout.tabs.count(placed => placed.tab.section is :pinned)
  room = dragged.rect.width + @model.metrics.gap
  if dragged.tab.section is :pinned {
    return [0, (pinned - 1) * room].has(dragged.rect.x + layout.scroll)
  }

  // At either end, it has any header of its own.
  own = if is_alone(strip, dragged.tab.id) { @model.header_room() } else { 0 }
  first = pinned * (@model.metrics.pinned_width + @model.metrics.gap) + own
  headers = standing(layout).count(part => part.hit is :header(_))
  last = first + (layout.tabs.size - pinned - 1) * room + headers * @model.header_room()
  [first, last].has(dragged.rect.x + layout.scroll)
}

fn shown(strip: Strip) -> List<Tab> {
  strip.tabs().filter(one => not (one.section is :grouped(id) and strip.is_collapsed(id)))
}

fn are_apart(rects: [Rect], gap: Int) -> Bool {
  every i in 1..rects.size { rects[i - 1].x + rects[i - 1].width + gap <= rects[i].x }
}
