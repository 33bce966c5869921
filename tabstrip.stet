// The behavior of a tab strip, with no drawing. Tell a Strip what the user did, and then ask it
// what to show.

pub module

must only panic explicitly

import ./changes { has_opener, is_added, is_only_kept, is_only_moved, without }
import ./geometry
import ./layout { is_well_drawn }
import ./limits { out_of_room }
import ./row { Row, is_kept }
import ./succession { is_rightful_heir }
import ./tab { index_of, is_open }
import ./view { View }

pub type Coordinate = geometry.Coordinate
pub type Focus = row.Focus
pub type GroupError = tab.GroupError
pub type GroupId = tab.GroupId
pub type Hit = layout.Hit
pub type Layout = layout.Layout
pub type Length = geometry.Length
pub type Metrics = geometry.Metrics
pub type NotOpen = tab.NotOpen
pub type PlacedHeader = layout.PlacedHeader
pub type PlacedTab = layout.PlacedTab
pub type Point = geometry.Point
pub type Previewed = row.Previewed
pub type Rect = geometry.Rect
pub type Section = tab.Section
pub type Tab = tab.Tab
pub type TabId = tab.TabId

// What closed a tab, or collapsed or expanded a group: a click or a tap on that tab or header, or
// anything else, such as a key or a menu.
pub type Cause = pointer | command

pub type Strip { row: Row, view: View }
  claim if @row.tabs.is_empty() { @view.is_idle() and @view.follows_active }
  claim @view.is_dragging_within(@row)
  claim @view.is_settled(@row)
  // Only scrolling leaves the active tab behind, and only until another becomes active.
  claim every pub method except [scroll_by] {
    if old @view.follows_active or @active() != (old self).active() { @view.follows_active }
  }
  claim every pub method {
    if fails { identical(self, old self) }
  }
  // Nothing but a close takes away a tab that isn't a preview, or makes a preview of it.
  claim every pub method except [close] {
    every id: TabId {
      if is_kept((old self).tabs(), id) { is_kept(@tabs(), id) }
    }
  }
  // Even a preview only goes if it's closed, or if another takes its place.
  claim every pub method except [close, preview] {
    every id: TabId {
      if is_open((old self).tabs(), id) { is_open(@tabs(), id) }
    }
  }
  // The sizes and the pointer that the other claims speak of are the caller's.
  claim every pub method except [pointer_moved, start_drag, close] {
    @view.pointer_x == old @view.pointer_x
  }
  claim every pub method { @view.metrics == old @view.metrics }
  claim every pub method except [resize] { @view.width == old @view.width }
  // Each call that's left out of these two says for itself what it changes.
  claim every pub method except [open, preview, keep, mark_edited, close, set_section, move, drop] {
    @tabs() == (old self).tabs()
  }
  claim every pub method except [open, preview, activate, close, start_drag] {
    @active() == (old self).active()
  }
  // For as long as a spree or a drag lasts, or one leads to the other, no call changes the width of
  // the unpinned tabs.
  claim every pub method {
    if not (old @view).is_idle() and not @view.is_idle() {
      @view.tab_width(@row) == (old @view).tab_width(old @row)
    }
  }
  // Nor does the row move, unless the user scrolls or picks a tab. An open and a close say for
  // themselves what they hold still.
  claim every pub method except [open, close, activate, scroll_by] {
    if not (old @view).is_idle() and not @view.is_idle() { @view.scroll == old @view.scroll }
  }
  // Only the pointer and the wheel can turn a click into a move.
  claim every pub method except [pointer_moved, scroll_by] {
    if (old @view).is_clicking(old @row) and @view.dragged() is not none { @view.is_clicking(@row) }
  }
  // Each call that's left out here says for itself when it starts or ends a spree. A press doesn't.
  claim every pub method except [
    open,
    preview,
    close,
    set_section,
    move,
    resize,
    pointer_moved,
    pointer_left,
    drop,
  ] { @view.has_spree() == (old @view).has_spree() }

// Makes an empty strip. Its width is the room that the tabs have on the screen.
pub fn Strip.new(width: Length, metrics: Metrics = Metrics {}) -> Strip {
  claim never panics
  claim result.tabs().is_empty() and result.view.width == width and result.view.metrics == metrics

  Strip { row: Row.new(has_headers: metrics.header_width > 0), view: View.new(width, metrics) }
}

// Returns what to draw.
pub fn Strip.layout(self) -> Layout {
  claim never panics
  claim result.tabs.size == @tabs().size and result.dragged == @view.dragged()
  claim result.active == @active()
    and result.scroll == @view.scroll
    and result.strip_width == @view.width
  claim every at, placed in result.tabs {
    if result.dragged is none {
      placed.tab == @tabs()[at] and placed.rect.x == @view.left(@row, at)
    }
  }

  claim every placed in result.tabs {
    placed.rect.width
      == if placed.tab.section is :pinned {
        @view.metrics.pinned_width
      } else {
        @view.tab_width(@row)
      }
  }

  claim every placed in result.tabs { is_well_drawn(placed, @view.metrics) }

  // At rest, the active tab is in view, or starts at the edge if it's too wide for that.
  claim every placed in result.tabs {
    if @view.is_idle() and @view.follows_active and @active() == placed.tab.id {
      0 <= placed.rect.x <= max(@view.width - placed.rect.width, 0)
    }
  }

  // The row starts at its first tab and ends at its last. At rest, it hasn't scrolled past either.
  claim if result.dragged is none and result.tabs.size > 0 {
    spec (first, last) = (result.tabs[0].rect, result.tabs[result.tabs.size - 1].rect)
    first.x == -result.scroll and last.x + last.width == first.x + result.content_width
  }

  claim if @view.is_idle() {
    0 <= result.scroll <= max(result.content_width - @view.width, 0)
  }

  // A drag only changes where the tabs are drawn, and which group the dragged one seems to be in.
  claim every placed in result.tabs { is_open(@tabs(), placed.tab.id) }
  claim every slot, placed in result.tabs {
    every at, tab in @tabs() {
      if tab.id == placed.tab.id {
        @view.drawn_at(@row, at) == (slot, placed.rect.x)
          and (placed.tab.section is :pinned) == (tab.section is :pinned)
      }
    }
  }

  // Each tab is clear of those before it, apart from one that's being dragged.
  claim every at, placed in result.tabs {
    placed.rect.width > 0 and every earlier in result.tabs[..at] {
      earlier.rect.x + earlier.rect.width <= placed.rect.x
        or result.dragged == earlier.tab.id
        or result.dragged == placed.tab.id
    }
  }

  @view.layout(@row)
}

// Returns the open tabs from left to right, including any that are hidden.
pub fn Strip.tabs(self) -> [Tab] { @row.tabs }

// Returns the active tab, or none if the strip is empty.
pub fn Strip.active(self) -> TabId? { @row.active }

// Whether a group shows only its header.
pub fn Strip.is_collapsed(self, group: GroupId) -> Bool { @row.outline.collapsed.has(group) }

// Opens a tab beside its opener's family, or at the end if it has no opener. The first tab becomes
// active even if it opens in the background.
pub fn Strip.open(edit self, opener: TabId? = none, focus: Focus = :foreground) -> TabId {
  claim never panics except [out_of_room]
  spec before = (old self).tabs()
  claim not is_open(before, result) and is_added(before, @tabs(), result)
  claim is_kept(@tabs(), result) and has_opener(before, @tabs(), result, opener)
  claim @active()
    == if focus is :foreground or before.is_empty() { some(result) } else { (old self).active() }
  claim @view.has_spree() == ((old @view).has_spree() and focus is :background)
  claim if (old self).is_in_spree() and focus is :background { stays_put(old self, self) }

  anchor = @view.anchor(@row)
  id = @row.open(opener, focus)
  if focus is :foreground { @view.after_placing(@row, id) } else { @view.settle(@row, anchor) }
  id
}

// Opens and activates a temporary tab, in the place of the last one if that's still a preview.
pub fn Strip.preview(edit self, opener: TabId? = none) -> Previewed {
  claim never panics except [out_of_room]
  spec before = (old self).tabs()
  claim any tab in @tabs() { tab.id == result.id and tab.is_preview }
  claim @active() == result.id and not is_open(before, result.id)
  claim every at, tab in before {
    if tab.is_preview {
      result.replaced == tab.id
        and @tabs()[at].id == result.id
        and without(@tabs(), at) == without(before, at)
    }
  }

  claim if not before.any(tab => tab.is_preview) {
    result.replaced is none and is_added(before, @tabs(), result.id)
  }

  claim if opener is none or opener != result.replaced {
    has_opener(before, @tabs(), result.id, opener)
  }

  claim every tab in before {
    if tab.is_preview and opener == tab.id { has_opener(before, @tabs(), result.id, tab.opener) }
  }

  claim not @view.has_spree()

  previewed = @row.preview(opener)
  @view.after_placing(@row, previewed.id)
  previewed
}

// Makes an ordinary tab of a preview, as on a double click. So does moving it or setting its
// section.
pub fn Strip.keep(edit self, id: TabId) fails NotOpen {
  claim never panics
  claim succeeds == is_open((old self).tabs(), id)
  claim is_only_kept((old self).tabs(), @tabs(), id)

  @row.keep(index_of(@row.tabs, id))
}

// Reports an edit. From then on the tab is never replaced, even if the edit is saved or undone.
pub fn Strip.mark_edited(edit self, id: TabId) fails NotOpen {
  claim never panics
  claim succeeds == is_open((old self).tabs(), id)
  claim if succeeds { is_kept(@tabs(), id) }
  claim is_only_kept((old self).tabs(), @tabs(), id)

  @keep(id)
}

// Makes a tab active, expands its group, and scrolls it into view.
pub fn Strip.activate(edit self, id: TabId) fails NotOpen {
  claim never panics except [out_of_room]
  claim succeeds == is_open(@tabs(), id)
  claim if succeeds { @active() == id and @view.follows_active }

  // A caller may echo back the tab that a close or a drag just activated, which mustn't scroll yet.
  if not @view.is_idle() and @row.active == id { return @view.show_active_later() }
  anchor = @view.anchor(@row)
  @row.activate(id)
  @view.show_active_later()
  @view.settle(@row, anchor)
  @view.show_active(@row)
}

// Closes a tab. If the pointer did it, a spree begins: the tabs keep their widths, and the next
// shown one takes this one's place on the screen. Closing a hidden tab always counts as a command.
pub fn Strip.close(edit self, id: TabId, by: Cause) fails NotOpen {
  claim never panics except [out_of_room]
  spec before = (old self).tabs()
  claim succeeds == is_open(before, id)
  claim every at, closed in before {
    if closed.id == id {
      @tabs() == before[..at] + before[at + 1..]
        and if (old self).active() == id {
          is_rightful_heir(@active(), before, at, old @row.outline.collapsed)
        } else {
          @active() == (old self).active()
        }
    }
  }

  claim if succeeds {
    @view.has_spree() == (before.size > 1 and (by is :pointer or (old @view).has_spree()))
  }

  claim if succeeds and by is :pointer and before.size > 1 {
    @is_in_spree() and @view.tab_width(@row) == (old @view).tab_width(old @row)
  }

  claim if by is :command { @view.pointer_x == old @view.pointer_x }
  claim every at, closed in before {
    if closed.id == id
        and (old @view).dragged() is none
        and (old @view).is_under_pointer(old @row, at) {
      @view.pointer_x == old @view.pointer_x
    }
  }

  claim if (old self).is_in_spree() and by is :command and before.size > 1 {
    stays_put(old self, self)
  }

  // With the last unpinned tab gone, the pinned ones stay where they were.
  claim every closed in before {
    if closed.id == id and closed.section is not :pinned and @is_in_spree() {
      @view.scroll == old @view.scroll or any tab in @tabs() { tab.section is not :pinned }
    }
  }

  // The tab that should arrive is the next one, or at the end of the row, the one before.
  claim every at, closed in before {
    if closed.id == id and by is :pointer and before.size > 1 {
      spec (slot, x) = (old @view).drawn_at(old @row, at)
      spec next = min(slot, before.size - 2)
      @tabs()[next].section is :pinned or @view.left(@row, next) == x
    }
  }

  at = index_of(@row.tabs, id)
  was_active = @row.active == id
  anchor = if by is :pointer and not @row.outline.hidden.has(at) {
    some(@view.start_spree(@row, at))
  } else {
    if @view.dragged() == id { @view.cancel_drag(@row) }
    @view.anchor(@row, closing: id)
  }

  @row.close(at)
  if was_active { @view.show_active_later() }
  @view.settle(@row, anchor)
}

// Pins a tab, puts it in a group, or with `:loose` undoes either. It moves no further than it has
// to.
pub fn Strip.set_section(edit self, id: TabId, section: Section) fails NotOpen {
  claim never panics except [out_of_room]
  claim succeeds == is_open((old self).tabs(), id)
  claim if succeeds {
    is_only_moved((old self).tabs(), @tabs(), id) and not @view.has_spree()
  }

  claim if succeeds {
    any tab in @tabs() { tab.id == id and tab.section == section }
  }

  @row.set_section(index_of(@row.tabs, id), section)
  @view.after_placing(@row, id)
}

// Moves a tab as near to an index as it may go, without pinning or unpinning it. It joins a group
// if it lands inside one, and leaves its own group if it lands apart from it.
pub fn Strip.move(edit self, id: TabId, to: Int) fails NotOpen {
  claim never panics except [out_of_room]
  claim succeeds == is_open((old self).tabs(), id)
  claim if succeeds {
    is_only_moved((old self).tabs(), @tabs(), id) and not @view.has_spree()
  }

  from = index_of(@row.tabs, id)
  @row.move(from, to, @row.tabs[from].section)
  @view.after_placing(@row, id)
}

// Hides a group's tabs, and keeps any preview among them. If one of them is active, the nearest
// shown tab takes over. If the pointer did it, a spree begins, and the header stays where it is.
pub fn Strip.collapse(edit self, group: GroupId, by: Cause) fails GroupError {
  @set_collapsed(group, true, holds: by is :pointer)
}

// Shows a group's tabs again. If the pointer did it in a spree, the header stays where it is.
pub fn Strip.expand(edit self, group: GroupId, by: Cause) fails GroupError {
  @set_collapsed(group, false, holds: by is :pointer and @view.has_spree())
}

fn Strip.set_collapsed(edit self, group: GroupId, is_collapsed: Bool, holds: Bool)
    fails GroupError {
  (before, tab_width, was_collapsed) = (@layout(), @view.tab_width(@row), @is_collapsed(group))
  @row.set_collapsed(group, is_collapsed)
  if is_collapsed == was_collapsed { return }
  if @row.active != before.active { @view.show_active_later() }
  if holds { @view.hold_header(@row, group, before, tab_width) } else { @view.end_gesture(@row) }
}

pub fn Strip.resize(edit self, width: Length) {
  claim never panics except [out_of_room]
  claim @view.has_spree() == ((old @view).has_spree() and width == old @view.width)
  claim @view.width == width

  @view.resize(@row, width)
}

// Scrolls towards the last tab, or if the distance is negative, towards the first.
pub fn Strip.scroll_by(edit self, distance: Coordinate) {
  claim never panics

  @view.scroll_by(@row, distance)
}

// Reports where the pointer is. A spree ends when it strays from the strip.
pub fn Strip.pointer_moved(edit self, point: Point) {
  claim never panics except [out_of_room]
  spec metrics = old @view.metrics
  spec strays = max(-point.x, point.x - (old @view.width - 1)) > metrics.slack
    or max(-point.y, point.y - (metrics.height - 1)) > metrics.slack
  claim @view.has_spree() == ((old @view).has_spree() and not strays)
  claim @view.pointer_x == point.x

  @view.pointer_moved(@row, point)
}

// Ends a spree. Call it when the pointer leaves the window, or a moment after a finger's last tap.
pub fn Strip.pointer_left(edit self) {
  claim never panics except [out_of_room]
  claim not @view.has_spree()

  @view.pointer_left(@row)
}

// Activates a tab and picks it up. It then follows `pointer_moved`, and the layout shows the order
// that a drop would leave. It's fine to call this on every press, and `drop` on every release.
pub fn Strip.start_drag(edit self, id: TabId, point: Point) fails NotOpen {
  claim never panics except [out_of_room]
  claim succeeds == is_open(@tabs(), id)
  claim if succeeds {
    @active() == id and @view.dragged() == id and @view.pointer_x == point.x
  }

  // A press moves nothing, and nor would a drop.
  claim @view.scroll == old @view.scroll
    and @view.tab_width(@row) == (old @view).tab_width(old @row)
  claim if succeeds and @view.landing(@row) returns some(landing) { not landing.is_move(@row) }
  claim if succeeds { @view.is_clicking(@row) }

  at = index_of(@row.tabs, id)
  tab_width = @view.tab_width(@row)
  @row.activate(id)
  @view.start_drag(@row, at, point, tab_width)
}

// Moves the dragged tab to where it's shown. If nothing is being dragged, this does nothing.
pub fn Strip.drop(edit self) {
  claim never panics except [out_of_room]
  claim if (old @view).landing(old @row) is some(landing) and landing.is_move(old @row) {
    is_only_moved((old self).tabs(), @tabs(), (old self).tabs()[landing.from].id)
      and not @view.has_spree()
  } else {
    @tabs() == (old self).tabs() and @view.has_spree() == (old @view).has_spree()
  }

  claim if (old @view).is_clicking(old @row) { @tabs() == (old self).tabs() }
  claim @view.dragged() is none and @tabs().size == (old self).tabs().size
  claim every at, tab in (old self).tabs() {
    @tabs()[(old @view).drawn_at(old @row, at).0].id == tab.id
  }

  claim if @view.has_spree() { @is_in_spree() and @view.scroll == old @view.scroll }

  landing = @view.landing(@row) else return
  if not landing.is_move(@row) { return @cancel_drag() }
  id = @row.tabs[landing.from].id
  @row.move(landing.from, landing.to, landing.section)
  @view.after_placing(@row, id)
}

// Puts the dragged tab back, if there is one.
pub fn Strip.cancel_drag(edit self) {
  claim never panics except [out_of_room]
  claim @view.dragged() is none

  @view.cancel_drag(@row)
}

// Whether the widths are being held for a closing spree. While a tab is pressed, the drag holds
// them instead.
pub fn Strip.is_in_spree(self) -> Bool {
  claim result == (@view.has_spree() and @view.dragged() is none)

  @view.is_in_spree()
}

// If the tab that was under the pointer is still open, it hasn't moved. If the pointer was beside
// the row, the row hasn't.
spec fn stays_put(before: Strip, after: Strip) -> Bool {
  if before.view.is_beside_row(before.row) and after.view.scroll != before.view.scroll {
    return false
  }

  every from, was in before.tabs() {
    every to, now in after.tabs() {
      if was.id == now.id and before.view.is_under_pointer(before.row, from) {
        after.view.left(after.row, to) == before.view.left(before.row, from)
      }
    }
  }
}
