// The behavior of a tab strip, with no drawing. Tell a Strip what the user did, and then ask it
// what to show.

pub module

must only panic explicitly

import ./changes { has_opener, is_added, is_only_group_moved, is_only_kept, is_only_moved }
import ./changes { is_only_group_kept, outside, without }
import ./geometry
import ./layout { is_header_well_drawn, is_well_drawn }
import ./limits { out_of_room }
import ./outline { may_be_collapsed }
import ./promises { has_header, held_target_is_on_row, holds_header, holds_target, is_toggled }
import ./promises { is_closed_by_command, is_closed_by_pointer, is_only_closed, stays_put }
import ./row { Row, is_kept, is_shown }
import ./sections { is_nearest_gap }
import ./succession { is_nearest_shown }
import ./tab { index_of, is_open }
import ./view { Anchor, View }

pub type Coordinate = geometry.Coordinate
pub type Focus = row.Focus
pub type GroupError = tab.GroupError
pub type GroupId = tab.GroupId
pub type Hit = layout.Hit
pub type Layout = layout.Layout
pub type Length = geometry.Length
pub type Metrics = geometry.Metrics
pub type NotOpen = tab.NotOpen
pub type PlacedHeader = layout.PlacedHeader
pub type PlacedTab = layout.PlacedTab
pub type Point = geometry.Point
pub type Previewed = row.Previewed
pub type Rect = geometry.Rect
pub type Section = tab.Section
pub type Tab = tab.Tab
pub type TabId = tab.TabId

// What closed a tab, or collapsed or expanded a group: a click or a tap on that tab or header, or
// anything else, such as a key or a menu.
pub type Cause = pointer | command

// The fields are only visible to the rest of the package so that proved.stet can name them.
pub type Strip { internal readonly row: Row, internal readonly view: View }
  claim if @row.tabs.is_empty() { @view.is_idle() and @view.following is :tab_and_header }
  claim @view.is_dragging_within(@row)
  claim @view.is_settled(@row)
  claim @row.outline.has_headers == (@view.metrics.header_width > 0)
  // Only scrolling leaves the active tab behind, and only until another becomes active. `expand`
  // says for itself when it counts as scrolling.
  claim every pub method except [scroll_by, expand] {
    @view.following is :tab_and_header
      or (@view.following == old @view.following and @active() == (old self).active())
  }
  // A group never collapses by itself. It only expands by itself if it would hide the active tab,
  // or has lost its last.
  claim every pub method except [collapse, expand] {
    every group: GroupId {
      @is_collapsed(group)
        == ((old self).is_collapsed(group) and may_be_collapsed(group, @tabs(), @active()))
    }
  }
  claim every pub method {
    if fails { identical(self, old self) }
  }
  // Nothing but a close takes away a tab that isn't a preview, or makes a preview of it.
  claim every pub method except [close] {
    every id: TabId {
      if is_kept((old self).tabs(), id) { is_kept(@tabs(), id) }
    }
  }
  // Even a preview only goes if it's closed, or if another takes its place.
  claim every pub method except [close, preview] {
    every id: TabId {
      if is_open((old self).tabs(), id) { is_open(@tabs(), id) }
    }
  }
  // The sizes and the pointer that the other claims speak of are the caller's.
  claim every pub method except [pointer_moved, start_drag, close, collapse, expand] {
    @view.pointer_x == old @view.pointer_x
  }
  claim every pub method { @view.metrics == old @view.metrics }
  claim every pub method except [resize] { @view.width == old @view.width }
  // Each call that's left out of these two says for itself what it changes.
  claim every pub method except [
    open,
    preview,
    keep,
    mark_edited,
    close,
    set_section,
    move,
    move_group,
    drop,
    collapse,
  ] { @tabs() == (old self).tabs() }
  claim every pub method except [open, preview, activate, close, start_drag, collapse] {
    @active() == (old self).active()
  }
  // For as long as a spree or a drag lasts, or one leads to the other, no call changes the width of
  // the unpinned tabs.
  claim every pub method {
    if not (old @view).is_idle() and not @view.is_idle() {
      @view.tab_width(@row) == (old @view).tab_width(old @row)
    }
  }
  // Nor does the row move, unless the user scrolls or picks a tab. The other calls that are left
  // out say for themselves what they hold still.
  claim every pub method except [open, close, activate, scroll_by, collapse, expand] {
    if not (old @view).is_idle() and not @view.is_idle() { @view.scroll == old @view.scroll }
  }
  // Only the pointer and the wheel can turn a click into a move.
  claim every pub method except [pointer_moved, scroll_by] {
    if (old @view).is_clicking(old @row) and @view.dragged() is not none { @view.is_clicking(@row) }
  }
  // Each call that's left out here says for itself when it starts or ends a spree. A press doesn't.
  claim every pub method except [
    open,
    preview,
    close,
    set_section,
    move,
    move_group,
    resize,
    pointer_moved,
    pointer_left,
    drop,
    collapse,
    expand,
  ] { @view.has_spree() == (old @view).has_spree() }

// Makes an empty strip. Its width is the room that the tabs have on the screen.
pub fn Strip.new(width: Length, metrics: Metrics = Metrics {}) -> Strip {
  claim never panics
  claim result.tabs().is_empty() and result.view.width == width and result.view.metrics == metrics

  Strip { row: Row.new(has_headers: metrics.header_width > 0), view: View.new(width, metrics) }
}

// Returns what to draw.
pub fn Strip.layout(self) -> Layout {
  claim never panics
  claim result.dragged == @view.dragged() and result.is_apart()
  claim result.active == @active()
    and result.scroll == @view.scroll
    and result.strip_width == @view.width
  claim if result.dragged is none { @view.draws_in_place(@row, result) }
  claim @view.draws_headers(@row, result)

  // A tab is drawn unless it's in a collapsed group.
  claim every placed in result.tabs { is_shown(@row, placed.tab.id) }
  claim every at, tab in @tabs() {
    @row.outline.hidden.has(at) or any placed in result.tabs {
      placed.tab.id == tab.id
        and if result.dragged is none {
          placed.tab == tab and placed.rect.x == @view.left(@row, at)
        }
    }
  }

  claim every placed in result.tabs {
    placed.rect.width
      == if placed.tab.section is :pinned {
        @view.metrics.pinned_width
      } else {
        @view.tab_width(@row)
      }
  }

  claim every placed in result.tabs { is_well_drawn(placed, @view.metrics) }
  claim every header in result.headers { is_header_well_drawn(header, @row.outline, @view.metrics) }
  claim every at, tab in @tabs() {
    if result.dragged is none and @view.header_left(@row, at) is some(x) {
      any header in result.headers { tab.section == :grouped(header.group) and header.rect.x == x }
    }
  }

  // At rest, the active tab is in view, or starts at the edge if it's too wide for that.
  claim every placed in result.tabs {
    if @view.is_idle() and @view.following is not :nothing and @active() == placed.tab.id {
      0 <= placed.rect.x <= max(@view.width - placed.rect.width, 0)
    }
  }

  // So is its header, if it has one and both fit.
  claim every at, tab in @tabs() {
    if @view.is_idle()
        and @view.following is :tab_and_header
        and @active() == tab.id
        and @view.header_left(@row, at) is some(x) {
      spec both = @view.metrics.header_width + @view.metrics.gap + @view.tab_width(@row)
      both > @view.width or any header in result.headers {
        tab.section == :grouped(header.group) and header.rect.x == x >= 0
      }
    }
  }

  // At rest, the row hasn't scrolled past either end.
  claim if @view.is_idle() {
    0 <= result.scroll <= max(result.content_width - @view.width, 0)
  }

  // A drag only changes where the tabs are drawn, and which group the dragged one seems to be in.
  claim every index, placed in result.tabs {
    every at, tab in @tabs() {
      if tab.id == placed.tab.id {
        @view.drawn_at(@row, at) == (@view.nth_shown(@row, index), placed.rect.x)
          and (placed.tab.section is :pinned) == (tab.section is :pinned)
      }
    }
  }

  claim every j in 0..result.tabs.size {
    every i in 0..j { @view.nth_shown(@row, i) < @view.nth_shown(@row, j) }
  }

  @view.layout(@row)
}

// Returns the open tabs from left to right, including any that are hidden.
pub fn Strip.tabs(self) -> [Tab] { @row.tabs }

// Returns the active tab, or none if the strip is empty.
pub fn Strip.active(self) -> TabId? { @row.active }

// Whether a group shows only its header.
pub fn Strip.is_collapsed(self, group: GroupId) -> Bool { @row.is_collapsed(group) }

// Opens a tab beside its opener's family, or at the end if it has no opener. The first tab becomes
// active even if it opens in the background.
pub fn Strip.open(edit self, opener: TabId? = none, focus: Focus = :foreground) -> TabId {
  claim never panics except [out_of_room]
  spec before = (old self).tabs()
  claim not is_open(before, result) and is_added(before, @tabs(), result)
  claim is_kept(@tabs(), result) and has_opener(before, @tabs(), result, opener)
  claim @active()
    == if focus is :foreground or before.is_empty() { some(result) } else { (old self).active() }
  claim @view.has_spree() == ((old @view).has_spree() and focus is :background)
  claim if (old self).is_in_spree() and focus is :background { stays_put(old self, self) }

  anchor = @view.anchor(@row)
  id = @row.open(opener, focus)
  if focus is :foreground {
    @view.after_placing(@row, id)
  } else {
    @view.after_change(@row, anchor)
  }

  id
}

// Opens and activates a temporary tab, in the place of the last one if that's still a preview.
pub fn Strip.preview(edit self, opener: TabId? = none) -> Previewed {
  claim never panics except [out_of_room]
  spec before = (old self).tabs()
  claim any tab in @tabs() { tab.id == result.id and tab.is_preview }
  claim @active() == result.id and not is_open(before, result.id)
  claim every at, tab in before {
    if tab.is_preview {
      result.replaced == tab.id
        and @tabs()[at].id == result.id
        and without(@tabs(), at) == without(before, at)
    }
  }

  claim if not before.any(tab => tab.is_preview) {
    result.replaced is none and is_added(before, @tabs(), result.id)
  }

  claim if opener is none or opener != result.replaced {
    has_opener(before, @tabs(), result.id, opener)
  }

  claim every tab in before {
    if tab.is_preview and opener == tab.id { has_opener(before, @tabs(), result.id, tab.opener) }
  }

  claim not @view.has_spree()

  previewed = @row.preview(opener)
  @view.after_placing(@row, previewed.id)
  previewed
}

// Makes an ordinary tab of a preview, as on a double click. So does moving it or setting its
// section.
pub fn Strip.keep(edit self, id: TabId) fails NotOpen {
  claim never panics
  claim succeeds == is_open((old self).tabs(), id)
  claim is_only_kept((old self).tabs(), @tabs(), id)

  @row.keep(index_of(@row.tabs, id))
}

// Reports an edit. From then on the tab is never replaced, even if the edit is saved or undone.
pub fn Strip.mark_edited(edit self, id: TabId) fails NotOpen {
  claim never panics
  claim succeeds == is_open((old self).tabs(), id)
  claim if succeeds { is_kept(@tabs(), id) }
  claim is_only_kept((old self).tabs(), @tabs(), id)

  @keep(id)
}

// Makes a tab active, expands its group, and scrolls it into view.
pub fn Strip.activate(edit self, id: TabId) fails NotOpen {
  claim never panics except [out_of_room]
  claim succeeds == is_open(@tabs(), id)
  claim if succeeds { @active() == id and @view.following is :tab_and_header }

  // A caller may echo back the tab that a close or a drag just activated, which mustn't scroll yet.
  if not @view.is_idle() and @row.active == id { return @view.follow_active() }
  anchor = @view.anchor(@row)
  @row.activate(id)
  @view.follow_active()
  @view.after_change(@row, anchor)
  @view.scroll_to_active(@row)
}

// Closes a tab. If the pointer did it, a spree begins: the tabs keep their widths, and the next
// one that was shown takes this one's place on the screen. Closing a hidden tab always counts as a
// command. A command ends a spree if it leaves the pointer beside the row, and no tab wholly in
// view.
pub fn Strip.close(edit self, id: TabId, by: Cause) fails NotOpen {
  claim never panics except [out_of_room]
  claim succeeds == is_open((old self).tabs(), id)
  claim every at, closed in (old self).tabs() {
    if closed.id == id {
      is_only_closed(old self, self, at)
        and if by is :pointer and is_shown(old @row, id) {
          is_closed_by_pointer(old self, self, at)
        } else {
          is_closed_by_command(old self, self, at)
        }
    }
  }

  at = index_of(@row.tabs, id)
  if by is :pointer and not @row.outline.hidden.has(at) {
    anchor = @view.start_spree_at_tab(@row, at)
    @remove(at, anchor)
  } else {
    if @view.dragged() == id { @view.cancel_drag(@row) }
    @remove(at, @view.anchor(@row, closing: id))
    prove if (old self).is_in_spree() and @is_in_spree() { holds_target(old self, self, at) }
    proof held_target_is_on_row(old self, self, at)
    @view.end_spree_if_stranded(@row)
  }
}

// Takes a tab out of the row, while the anchor holds still on the screen.
fn Strip.remove(edit self, at: Int, anchor: Anchor?) {
  require 0 <= at < @row.tabs.size
  proved require @view.dragged() != @row.tabs[at].id
  proved require if anchor is some(held) {
    not @view.is_idle() and if held.edge is :arrival(slot, _) { 0 <= slot < @row.tabs.size }
  }

  was_active = @row.active == @row.tabs[at].id
  @row.close(at)
  if was_active { @view.follow_active() }
  @view.after_change(@row, anchor)
}

// Pins a tab, puts it in a group, or with `:loose` undoes either. It moves no further than it has
// to.
pub fn Strip.set_section(edit self, id: TabId, section: Section) fails NotOpen {
  claim never panics
  claim succeeds == is_open((old self).tabs(), id)
  claim if succeeds {
    is_only_moved((old self).tabs(), @tabs(), id) and not @view.has_spree()
  }

  claim if succeeds {
    any tab in @tabs() { tab.id == id and tab.section == section }
  }

  @row.set_section(index_of(@row.tabs, id), section)
  @view.after_placing(@row, id)
}

// Moves a tab as near to an index as it may go, without pinning or unpinning it. It joins a group
// if it lands inside one, and leaves its own group if it lands apart from it.
pub fn Strip.move(edit self, id: TabId, to: Int) fails NotOpen {
  claim never panics
  claim succeeds == is_open((old self).tabs(), id)
  claim if succeeds {
    is_only_moved((old self).tabs(), @tabs(), id) and not @view.has_spree()
  }

  from = index_of(@row.tabs, id)
  @row.move(from, to, @row.tabs[from].section)
  @view.after_placing(@row, id)
}

// Moves a whole group, and returns the index that its first tab got. That's the nearest to `to`
// that's after the pinned tabs and not inside another group. It keeps any preview in the group.
pub fn Strip.move_group(edit self, group: GroupId, to: Int) -> Int fails GroupError {
  claim never panics
  spec before = (old self).tabs()
  claim succeeds == any tab in before { tab.section == :grouped(group) }
  claim if succeeds { is_only_group_moved(before, @tabs(), group, result) }
  claim if succeeds { is_nearest_gap(outside(before, group), to, result) }
  claim if succeeds { @view.is_idle() }
  claim every other: GroupId { @is_collapsed(other) == (old self).is_collapsed(other) }
  claim every tab in @tabs() {
    if @active() == tab.id and tab.section == :grouped(group) { @view.following is :tab_and_header }
  }

  landed = @row.move_group(group, to)
  @view.end_gesture(@row)
  if @row.tabs.any(tab => @row.active == tab.id and tab.section == :grouped(group)) {
    @view.scroll_to_active(@row)
  }

  landed
}

// Hides a group's tabs, and keeps any preview among them. If one of them is active, the nearest
// shown tab takes over. If the pointer did it, a spree begins, and the header stays where it is.
pub fn Strip.collapse(edit self, group: GroupId, by: Cause) fails GroupError {
  claim never panics except [out_of_room]
  spec before = (old self).tabs()
  claim succeeds
    == (has_header(old self, group) and any tab in before {
      tab.section != :grouped(group) and is_shown(old @row, tab.id)
    })

  claim if succeeds {
    is_toggled(old self, self, group, is_collapsed: true, has_spree: by is :pointer)
  }

  claim if succeeds and not (old self).is_collapsed(group) {
    is_only_group_kept(before, @tabs(), group)
  } else {
    @tabs() == before
  }

  claim every at, tab in before {
    if (old self).active() == tab.id {
      if succeeds and tab.section == :grouped(group) {
        is_nearest_shown(@active(), before, at, @row.outline.collapsed)
      } else {
        @active() == tab.id
      }
    }
  }

  claim if @active() == (old self).active() { @view.following == old @view.following }
  claim if succeeds and by is :pointer and not (old self).is_collapsed(group) {
    holds_header(old self, self, group)
  }

  if @is_collapsed(group) { return }
  (x, tab_width) = (@view.header_drawn_at(@row, group), @view.tab_width(@row))
  was_active = @row.active

  // `x` is where the user saw the header.
  prove every header in @layout().headers { header.group != group or x == header.rect.x }
  @row.collapse(group)
  if @row.active != was_active { @view.follow_active() }

  // The group still has a header to hold.
  prove @row.first_of(group) is some(first) and @row.outline.headers.has(first)
  match by {
    :pointer => @view.start_spree_at_header(@row, group, x, tab_width)
    :command => @view.end_gesture(@row)
  }

  // After a click, it's still there.
  prove if by is :pointer and x is some(was) {
    @row.first_of(group) is some(first) and @view.header_left(@row, first) == was
  }
}

// Shows a group's tabs again. If the pointer did it in a spree, the header stays where it is. If it
// did it outside one, the row scrolls to the group, which can leave the active tab behind.
pub fn Strip.expand(edit self, group: GroupId, by: Cause) fails GroupError {
  claim never panics except [out_of_room]
  claim succeeds == has_header(old self, group)
  claim if succeeds {
    spec has_spree = by is :pointer and (old @view).has_spree()
    is_toggled(old self, self, group, is_collapsed: false, has_spree: has_spree)
  }

  claim if succeeds and @view.has_spree() and (old self).is_collapsed(group) {
    holds_header(old self, self, group)
  }

  // Only a click outside a spree counts as scrolling.
  claim if by is :pointer and not (old @view).has_spree() and (old self).is_collapsed(group) {
    @view.is_group_in_view(@row, group)
  } else {
    @view.following == old @view.following
  }

  (x, tab_width) = (@view.header_drawn_at(@row, group), @view.tab_width(@row))
  was_collapsed = @is_collapsed(group)
  @row.expand(group)
  if not was_collapsed { return }

  // The group still has a header to hold.
  prove @row.first_of(group) is some(first) and @row.outline.headers.has(first)
  match by {
    :pointer if @view.has_spree() => @view.start_spree_at_header(@row, group, x, tab_width)
    :pointer => {
      @view.end_gesture(@row)
      @view.scroll_to_group(@row, group)
    }
    :command => @view.end_gesture(@row)
  }
}

pub fn Strip.resize(edit self, width: Length) {
  claim never panics
  claim @view.has_spree() == ((old @view).has_spree() and width == old @view.width)
  claim @view.width == width

  @view.resize(@row, width)
}

// Scrolls towards the last tab, or if the distance is negative, towards the first.
pub fn Strip.scroll_by(edit self, distance: Coordinate) {
  claim never panics

  @view.scroll_by(@row, distance)
}

// Reports where the pointer is. A spree ends when it strays from the strip.
pub fn Strip.pointer_moved(edit self, point: Point) {
  claim never panics
  spec metrics = old @view.metrics
  spec strays = max(-point.x, point.x - (old @view.width - 1)) > metrics.slack
    or max(-point.y, point.y - (metrics.height - 1)) > metrics.slack
  claim @view.has_spree() == ((old @view).has_spree() and not strays)
  claim @view.pointer_x == point.x

  @view.pointer_moved(@row, point)
}

// Ends a spree. Call it when the pointer leaves the window, or a moment after a finger's last tap.
pub fn Strip.pointer_left(edit self) {
  claim never panics
  claim not @view.has_spree()

  @view.end_spree(@row)
}

// Activates a tab and picks it up. It then follows `pointer_moved`, and the layout shows the order
// that a drop would leave. It's fine to call this on every press, and `drop` on every release, but
// not on a close button, or closing a background tab would take the user away from their own.
pub fn Strip.start_drag(edit self, id: TabId, point: Point) fails NotOpen {
  claim never panics except [out_of_room]
  claim succeeds == is_open(@tabs(), id)
  claim if succeeds {
    @active() == id and @view.dragged() == id and @view.pointer_x == point.x
  }

  // A press moves nothing, and nor would a drop.
  claim @view.scroll == old @view.scroll
    and @view.tab_width(@row) == (old @view).tab_width(old @row)
  claim if succeeds and @view.landing(@row) returns some(landing) { not landing.is_move(@row) }
  claim if succeeds { @view.is_clicking(@row) }
  claim if is_shown(old @row, id) { identical(@row.outline, old @row.outline) }

  at = index_of(@row.tabs, id)
  tab_width = @view.tab_width(@row)
  @row.activate(id)
  @view.start_drag(@row, at, point, tab_width)
}

// Moves the dragged tab to where it's shown. If nothing is being dragged, this does nothing.
pub fn Strip.drop(edit self) {
  claim never panics
  claim if (old @view).landing(old @row) is some(landing) and landing.is_move(old @row) {
    is_only_moved((old self).tabs(), @tabs(), (old self).tabs()[landing.from].id)
      and not @view.has_spree()
  } else {
    @tabs() == (old self).tabs() and @view.has_spree() == (old @view).has_spree()
  }

  claim every group: GroupId { @is_collapsed(group) == (old self).is_collapsed(group) }
  claim every tab in @tabs() {
    if (old @view).dragged() == tab.id { not tab.is_hidden(@row.outline.collapsed) }
  }

  claim @view.dragged() is none and @tabs().size == (old self).tabs().size
  claim every at, tab in (old self).tabs() {
    @tabs()[(old @view).drawn_at(old @row, at).0].id == tab.id
  }

  claim every index, placed in (old self).layout().tabs {
    @tabs().get((old @view).nth_shown(old @row, index))?.id == placed.tab.id
  }

  claim if (old @view).is_clicking(old @row) { identical(@row, old @row) }
  claim if @view.has_spree() { @is_in_spree() and @view.scroll == old @view.scroll }

  landing = @view.landing(@row) else return
  if not landing.is_move(@row) { return @cancel_drag() }
  id = @row.tabs[landing.from].id
  @row.move(landing.from, landing.to, landing.section)
  spec before = (old self).tabs()
  prove landing.is_allowed(old @row)
  prove @tabs()[landing.to].id == id
  prove without(@tabs(), landing.to) == without(before, landing.from)
  prove every at, tab in before {
    at == landing.from or @tabs()[landing.index_after(at)] == tab
  }

  prove not @tabs()[landing.to].is_hidden(old @row.outline.collapsed)
  prove every group: GroupId { @is_collapsed(group) == (old self).is_collapsed(group) }
  @view.after_placing(@row, id)
}

// Puts the dragged tab back, if there is one.
pub fn Strip.cancel_drag(edit self) {
  claim never panics
  claim @view.dragged() is none

  @view.cancel_drag(@row)
}

// Whether the widths are being held for a closing spree. While a tab is pressed, the drag holds
// them instead.
pub fn Strip.is_in_spree(self) -> Bool {
  claim result == (@view.has_spree() and @view.dragged() is none)

  @view.is_in_spree()
}
