# tabstrip
The behavior of a tab strip, for a browser, an editor or anything else with tabs. You report opens, closes, drags and pointer movement. It decides where tabs go, which one is active and when widths may change, and returns rectangles for you to draw. It does no input or output.

Add it with `stet add PATH/TO/THIS/FOLDER ui/tabstrip`, and then:

```stet
import ui/tabstrip { Point, Strip }

fn main() {
  var strip = Strip.new(600)  // The strip is 600 pixels wide.
  news = strip.open()
  _ = strip.open()
  for _ in 0..2 { _ = strip.open(opener: news, focus: :background) }

  // Two clicks in the same place close both of the tabs that the first one opened.
  pointer = Point { x: 280, y: 16 }
  strip.pointer_moved(pointer)
  for _ in 0..2 {
    if strip.layout().hit(pointer) is some(:close_button(id)) { strip.close(id, by: :pointer) }
  }

  strip.pointer_left()  // Only now do the tabs grow.
  for placed in strip.layout().tabs {
    Console.print("tab {placed.tab.id.number} is at {placed.rect.x}, {placed.rect.width} wide")
  }
}
```
```
tab 1 is at 0, 240 wide
tab 2 is at 242, 240 wide
```

demo/main.stet is a fuller example, which draws a strip as text, with a group that collapses. Run it with `stet run demo/main.stet`.

## Calls
| Call | What it does |
|-|-|
| `Strip.new(width, metrics)` | Makes an empty strip. `Metrics` has the sizes, all with defaults. It's a panic to give sizes that contradict each other, such as a `min_width` above the `max_width`. |
| `layout()` | Returns the `tabs` that aren't hidden, in order, with their rectangles and close buttons, and the groups' `headers`. It also has the `scroll` offset, the `content_width` and `strip_width`, the `active` and `dragged` tabs, and any `dragged_header`. The rectangles are already scrolled, so they're in the pointer's coordinates. Clip them to the strip. |
| `layout().hit(point)` | Says which tab, close button or header is at a point. Outside the strip, there's none. |
| `tabs()`, `active()`, `is_collapsed(group)`, `is_in_spree()` | Read the state without laying it out. `tabs()` includes the hidden ones. |
| `open(opener, focus)` | Opens a tab and returns its id. It goes after its opener and the descendants that directly follow that, in the opener's group. With no opener, it goes at the end. If the opener has closed, it goes after the last of the opener's links, and joins that one's group. So it can open hidden, in a group that the opener was never in. |
| `preview(opener)` | Opens a temporary tab in the place of the last one, and in that one's group, whatever its opener. It stays in that group once it's edited. The result names the tab that it `replaced`, whose contents you should discard. |
| `mark_edited(id)`, `keep(id)` | Make an ordinary tab of a preview. |
| `activate(id)` | Makes a tab active, expands its group, and scrolls to it. While a tab is pressed, the scroll waits for the release. In a spree, it waits for that to end if a tab is pressed, or if this one was active already. |
| `close(id, by)` | Closes a tab. Pass `:pointer` for a click or a tap on that tab, and `:command` for anything else. |
| `set_section(id, section)` | Makes a tab `:pinned`, `:grouped(GroupId { number })` or `:loose`. |
| `move(id, to)` | Moves a tab as near to an index of `tabs()` as it may go. |
| `move_group(group, to)` | Moves a whole group, and returns the index of `tabs()` that its first tab got. That's the nearest to `to` that's after the pinned tabs and not inside another group, so 0 is the start and `tabs().size` is the end. An index inside another group counts as its nearer end, or the right one on a tie, so adding 1 may not move the group. To pass a neighboring group, go by its size. It needs no headers. |
| `collapse(group, by)`, `expand(group, by)` | Hide or show a group's tabs. Pass `:pointer` for a click or a tap on its header, and `:command` for anything else. |
| `start_drag(id, point)`, `drop()`, `cancel_drag()` | Drag a tab. You can call the first two on every press and release, except on a close button (see Clicks, below). |
| `pointer_moved(point)`, `pointer_left()` | Report the pointer. On a touch screen, call `pointer_left` a moment after the last tap. |
| `resize(width)`, `scroll_by(distance)` | Report the window and the wheel. |

Each strip numbers its tabs from 1, so an id only means something to the strip that gave it out. If you pass it to another, even as an opener, that takes it for its own tab with the same number, with no failure.

A call that acts on a tab fails with `NotOpen` if that has closed. `collapse` and `expand` fail with a `GroupError`: `:no_headers`, `:no_such_group`, or `:hides_every_tab` if no tab would be left to be active. `move_group` only fails with `:no_such_group`.

Each call takes time in proportion to the number of tabs. With 10,000 of them, a layout takes 100 to 200 µs, and a move about 20. An open takes about 20 µs if the tabs are unrelated, and about 350 if they all descend from its opener. With headers and 1,000 groups, an open takes about 150, and so does a collapse or a move of a group. test/large.stet measures these, and test/growth.stet checks the proportion.

## Clicks
Your app has to follow two rules, since the strip can't do so for it.

**Start a drag only where `hit` gives `:tab`, and not on a close button.** `start_drag` activates its tab. So if you called it for a press on a background tab's close button, the close would take the user to that tab's heir, away from the tab that they were in.

**The second click of a double click only closes a tab if the first one closed a tab too.** A click can change what's under the pointer. A tab that's half out of view scrolls into view at the release, and a collapsed header that's expanded outside a spree changes the widths and may scroll. Either can bring a close button there. The strip has no clock, so it can't tell a double click from two clicks, and closes whichever tab you ask it to.

## Headers and collapsing
Groups have no headers until you set the metrics' `header_width`. Each then has one just before its first tab, which is where to draw its name. A collapsed group shows only that:

```stet
import ui/tabstrip { GroupId, Metrics, Point, Strip }

fn main() {
  var strip = Strip.new(600, Metrics { header_width: 48 })
  for _ in 0..2 { strip.set_section(strip.open(), :grouped(GroupId { number: 7 })) }
  _ = strip.open()

  if strip.layout().hit(Point { x: 20, y: 16 }) is some(:header(group)) {
    strip.collapse(group, by: :pointer)
  }

  layout = strip.layout()
  for header in layout.headers {
    Console.print("group {header.group.number} is collapsed: {header.is_collapsed}")
  }

  Console.print("{layout.tabs.size} of {strip.tabs().size} tabs are drawn")
}
```
```
group 7 is collapsed: true
1 of 3 tabs are drawn
```

The active tab is never hidden. Collapsing its group activates the nearest shown tab, and anything else that would hide it expands the group. So read each header's `is_collapsed`, and don't keep a copy of it.

Outside a spree, an expand by the pointer lets the widths change, and then scrolls the least distance that shows the header and all of the group's tabs. If they don't fit, the header goes to the left edge. That counts as the user's own scrolling, so it can leave the active tab behind, as the wheel can. An expand by a command doesn't scroll to the group.

A dragged tab joins a group just after its header, and is outside it just before. It passes a collapsed group in one step. A group's only tab takes its header along, so draw the `dragged_header` on top, as you do the `dragged` tab. It has the same position on both sides of an expanded header, so it lands before that header if it's pulled to the left of that position, and otherwise joins.

## Closing sprees
A close by the pointer starts a spree. The tabs keep their widths, and the next one that was shown takes the closed one's place. The row slides past any header, and past any tabs that the close has brought out by expanding the new active tab's group. Those only arrive if no other unpinned tab was shown. At the end of the row the tabs slide right instead, so `scroll` can be negative or past its usual limit until the spree ends. In a spree, the same goes for a tab that a command closes under the pointer. Closing a hidden tab always counts as a command.

If the pointer closes one tab while another is dragged, as with a second finger, the drag is canceled. The tab that arrives may then be the dragged one, or one that it had passed.

A collapse by the pointer starts a spree too. In a spree, a header that the pointer collapses or expands stays where it is, so a second click reaches it.

A spree ends when the pointer strays more than `slack` from the strip, the strip changes width or empties, a tab opens in the foreground or as a preview, a tab is moved, is dropped in a new place or group or has its section set, a group is moved, or a command collapses or expands a group. `pointer_left` ends it too, and so does a close by a command that leaves the pointer beside the row and no tab wholly in view. A press and release doesn't, though `is_in_spree()` is false while the tab is pressed.

## What's proved
The tabs:
- Pinned tabs come first and each group is contiguous, even in the order that's shown during a drag.
- If any tab is open, an open tab is active, and it isn't hidden. Only `open`, `preview`, `activate`, `start_drag`, `close` and `collapse` change which.
- A new tab remembers the opener that you give it, so long as that tab, or one that it opened, is still open. It never gets a different opener, except that a preview that's opened from the last preview inherits that one's opener.
- Closing a tab removes just that one. If it was active, a sibling becomes active, or else its opener, or else the nearest shown tab on the right, or else on the left. A shown sibling comes before a hidden one, and a hidden neighbor is only picked if no tab is shown. If it wasn't active, the active tab stays.
- Once a tab has been edited, or is otherwise not a preview, nothing but closing it takes it away. There's at most one preview, and it only goes if it's closed or a new one takes its place.
- A call that adds, keeps, moves or regroups one tab leaves the others as they were, in the same order. The only other calls that change the tabs are `close`, `move_group` and `collapse`.
- A drop leaves the tabs in the order that was shown.
- A call that fails changes nothing.

Moving a group:
- The group has the same tabs as before, in the same order and with the same openers, and none of them is a preview. The other tabs are as they were, in the same order.
- Its first tab gets the index that's returned. That's the nearest to the one asked for that's after the pinned tabs and not inside another group, and the right one on a tie.
- The call fails just when there's no such group. Otherwise it ends any spree or drag, and if the active tab is in the group, that's in view afterwards. No group collapses or expands.

Collapsing:
- Collapsing or expanding never closes, reorders or regroups a tab. The only change to a tab is that collapsing keeps a preview in the group.
- Each call fails just when there are no headers, there's no such group, or a collapse would hide every tab. If the group is that way already, nothing changes. Otherwise just that group collapses or expands, and any drag ends.
- Collapsing the active tab's group activates the nearest shown tab on the right, or else on the left.
- After an expand by the pointer outside a spree, the group's header is in view, or its start if it's wider than the strip. So are all of the group's tabs, unless they don't fit, and then the header is at the left edge.
- A group never collapses by itself. It stops being collapsed by itself just when it would hide the active tab, or has no tabs left.
- A drop never puts a tab in a collapsed group.

The layout:
- A tab is drawn just when its group isn't collapsed, and outside a drag, in order. No tabs or headers overlap, apart from the `dragged` tab and the `dragged_header`.
- Outside a drag, each group has one header, a gap before its first tab, unless the header width is 0. A header always has that width and the strip's height, and says whether its group is collapsed.
- `hit` gives a tab, close button or header that's drawn at the point, and what's dragged before any other. It gives none only if there's none, or the point is outside the strip.
- With no spree or drag, the row hasn't scrolled past either end. The active tab is then in view, unless `scroll_by` has been called, or the pointer has expanded a group outside a spree, since it last became active or was passed to `activate`. So is its header, if it's a group's first tab and both fit.

Sprees and drags:
- Closing a shown tab by the pointer changes no tab's width. If it was unpinned and another unpinned tab is shown afterwards, a close button arrives exactly where its own was drawn, and `hit` finds any part of that button that's in view.
- That button is on a tab that was already shown, if any other unpinned one was. It's the next of those, or at the end of the row the previous one. If there was none, the tabs that the close has brought out count too. But if a different tab was being dragged, the drag is canceled, and the dragged tab or one that it had passed may arrive in place of the next.
- In a spree with no tab pressed, the same tab takes the place of an unpinned one that a command closes under the pointer.
- A collapse by the pointer changes no tab's width, and nor does an expand by the pointer in a spree. The header stays where it was drawn, and `hit` finds it there.
- A spree starts and ends just as the section above says, apart from a close by a command, of which a little less is proved. That never leaves a spree going on with the pointer beside the row and no tab wholly in view. With no tab pressed and the pointer already beside the row, it ends the spree in just that case. It doesn't end it if the tab or header under the pointer is still there, or another has taken an unpinned tab's place there. That it ends no other spree is only tested.
- The unpinned tabs keep their width throughout a spree or a drag, even when one turns into the other.
- In a spree, a press and release of a shown tab, with no move between them, leaves every tab drawn as it was.
- In a spree with no tab pressed, the tab or header under the pointer doesn't move when another tab opens in the background, or is closed by a command. If the pointer is beside the row, those don't scroll it, so long as the spree goes on. Nor does closing the only unpinned tab that's left.
- While a spree or a drag goes on, no call but `open`, `close`, `activate`, `scroll_by`, `collapse` and `expand` scrolls the row.
- A press and release never moves a tab, unless `pointer_moved` or `scroll_by` is called between them. That a slip of less than half the tab's width still counts as a click is only tested.

"The pointer" there is where `pointer_moved` or `start_drag` last put it. Where it counts as being after a click on a header, a close in a drag, or a tap with no `pointer_moved`, is only tested.

Whatever its ids, indexes and metrics, the only panic that a call can reach is `out_of_room` in limits.stet. The code raises it at three limits: 2^27 open tabs, 2^63 tabs ever opened, and a position 2^60 pixels away. It isn't proved that it's only raised there. The rules above are about calls that return.

## What's only tested
- Where a single tab goes when it's opened or rearranged, whether an opener is remembered once it and all of its links have closed, and which sibling is picked, are compared with a plain model. Another test checks that no family is split, so long as no tab is rearranged and no preview is replaced by an unrelated one.
- Where a dragged tab is drawn and where it lands, in which group, are compared with a model that tries every place.
- Examples and long random sessions cover the rest of dragging: which headers are drawn and which one comes along, what cancels a drag, and that the tab stays put as others open and close.
- They also cover the rest of scrolling: how far the row goes, that an expand by the pointer goes no further than it has to, that every tab can be reached, and which scrolls leave the active tab behind.
- The same tests check that tabs at rest share the strip's width. Which `GroupError` a call fails with is only tested too.

## What's checked at run time
The three limits above are, and so is that the coordinates and sizes you pass fit in 32 bits, that no size is negative, and that your `Metrics` don't contradict each other. Each of those is a panic.
