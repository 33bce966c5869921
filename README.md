# tabstrip
This package is the behavior of a tab strip, for a browser, an editor or anything else with tabs. You report opens, closes, drags and pointer movement. It decides where tabs go, which one is active and when widths may change, and returns rectangles for you to draw. It does no input or output.

Its main job is to let a user close several tabs without moving the pointer. After each click on a close button, the tabs keep their widths and the next close button arrives in the same place. That lasts until the user turns to something else, and is called a *spree*.

## Getting started
Add the package with `stet add PATH/TO/THIS/FOLDER ui/tabstrip`. Then tell a `Strip` what the user did, and draw its `layout()`:

```stet
import ui/tabstrip { Point, Strip }

fn main() {
  var strip = Strip.new(600)  // The strip is 600 pixels wide.
  news = strip.open()
  _ = strip.open()
  for _ in 0..2 { _ = strip.open(opener: news, focus: :background) }

  // Two clicks in the same place close both of the tabs that the first one opened.
  pointer = Point { x: 280, y: 16 }
  strip.pointer_moved(pointer)
  for _ in 0..2 {
    if strip.layout().hit(pointer) is some(:close_button(id)) { strip.close(id, by: :pointer) }
  }

  strip.pointer_left()  // Only now do the tabs grow.
  for placed in strip.layout().tabs {
    Console.print("tab {placed.tab.id.number} is at {placed.rect.x}, {placed.rect.width} wide")
  }
}
```
```
tab 1 is at 0, 240 wide
tab 2 is at 242, 240 wide
```

demo/main.stet is a fuller example, which draws a strip as text. Run it with `stet run demo/main.stet`.

## Terms
- The *strip* is the space that the tabs have on the screen. The *row* is all of the tabs from left to right, and it scrolls if it's longer than the strip.
- A tab is *pinned*, in a *group*, or *loose*, which means neither. That's its *section*.
- A tab's *opener* is the tab that opened it, and it's one of that tab's *links*. Links of the same opener are *siblings*. A tab's *descendants* are its links, their links, and so on.
- A *preview* is a temporary tab, which the next preview replaces. To *keep* it is to make it an ordinary tab.
- The *active* tab is the one that the user is in. When it closes, the tab that becomes active is its *heir*.
- A group can have a *header*, where you draw its name. A *collapsed* group shows only that, and its tabs are *hidden*. Every other tab is *shown*, even if it has scrolled out of view.
- A tab is closed, or a group is collapsed or expanded, *by the pointer* if the user clicked or tapped that tab or header. Anything else, such as a key or a menu, is a *command*. You say which by passing `:pointer` or `:command`.

## Two rules for apps
Your app has to follow these, since the strip can't do so for it.

**Start a drag only where `hit` gives `:tab`, and not on a close button.** `start_drag` activates its tab. So if you called it for a press on a background tab's close button, the close would take the user to that tab's heir, away from the tab that they were in.

**Let the second click of a double click close a tab only if the first one closed a tab too.** A click can bring a close button under the pointer, by scrolling a tab into view or by expanding a group. The strip has no clock, so it can't tell a double click from two clicks, and it closes whichever tab you ask it to.

## Calls
| Call | What it does |
|-|-|
| `Strip.new(width, metrics)` | Makes an empty strip. `Metrics` has the sizes, all with defaults. |
| `layout()` | Returns what to draw. |
| `layout().hit(point)` | Says which tab, close button or header is at a point. |
| `tabs()` | Lists the open tabs in order, including the hidden ones. |
| `active()`, `is_collapsed(group)`, `is_in_spree()` | Read the state without laying it out. |
| `open(opener, focus)` | Opens a tab, and returns its id. |
| `preview(opener)` | Opens a preview. |
| `mark_edited(id)`, `keep(id)` | Keep a preview. |
| `activate(id)` | Makes a tab active, expands its group, and scrolls to it. |
| `close(id, by)` | Closes a tab. |
| `set_section(id, section)` | Makes a tab `:pinned`, `:grouped(GroupId { number })` or `:loose`. |
| `move(id, to)`, `move_group(group, to)` | Move a tab or a whole group to an index of `tabs()`. |
| `collapse(group, by)`, `expand(group, by)` | Hide or show a group's tabs. |
| `start_drag(id, point)`, `drop()`, `cancel_drag()` | Drag a tab. |
| `pointer_moved(point)`, `pointer_left()` | Report the pointer. |
| `resize(width)`, `scroll_by(distance)` | Report the window and the wheel. |

A call that acts on a tab fails with `NotOpen` if that has closed. `collapse` and `expand` fail with a `GroupError`, which is `:no_headers`, `:no_such_group`, or `:hides_every_tab` if no tab would be left to be active. `move_group` only fails with `:no_such_group`.

Each strip numbers its tabs from 1, so an id only means something to the strip that gave it out. If you pass it to another, even as an opener, that strip takes it for its own tab with the same number.

## How it behaves
These are the main rules. NOTES.md has the finer points.

### Drawing
A layout has the shown `tabs` in order, with their rectangles and close buttons, and the groups' `headers`. The rectangles are already scrolled, so they're in the pointer's coordinates. Clip them to the strip, outside which `hit` finds nothing. Draw the `dragged` tab and any `dragged_header` on top. The layout also gives the `active` tab, the `scroll` offset, the `content_width` and the `strip_width`.

Pinned tabs have a fixed width and no close button, and they scroll with the rest. The other shown tabs share equally the room that's left, between the metrics' `min_width` and `max_width`.

### Opening
A link opens in its opener's group, after the opener and the descendants that directly follow it. A tab with no opener goes at the end. A new tab becomes active unless it opens in the background, and the first tab does even then.

If the opener has closed, the tab goes after the last of that opener's links, and joins that link's group. So it can open hidden, in a group that the opener was never in.

### Previews
A new preview has a new id, and takes the place and the group of the last one, whatever its opener. The result names the tab that it `replaced`, whose contents you should discard.

Editing a preview keeps it where it is, even if the edit is later saved or undone. Moving it or setting its section keeps it too, and so does moving or collapsing its group. Clicking it doesn't.

### Closing
The active tab's heir is a sibling, or else its opener, or else a neighbor. The sibling or neighbor is the nearest on the right, or else on the left. A shown sibling comes before a hidden one, and either comes before the opener. A hidden neighbor is only picked if no tab is shown.

### Pinning, grouping and moving
Pinned tabs come first, each group stays together, and no tab is both pinned and grouped. Setting a tab's section moves it to the nearest place that's allowed, and to the right on a tie.

`move` takes a tab as near to an index as it may go, and never pins or unpins it. The tab joins a group if it lands between two members, and leaves its own if it lands apart from the rest. A group's only tab takes the group along. The same goes for a dropped tab.

`move_group` returns the index that the group's first tab got. That's the nearest to `to` that's after the pinned tabs and not inside another group, so 0 is the start and `tabs().size` is the end. An index inside another group counts as its nearer end, or the right one on a tie. So adding 1 may not move a group, and to pass a neighboring group you have to go by its size. The call needs no headers.

### Headers and collapsing
Groups have no headers until you set the metrics' `header_width`. Each then has one just before its first tab, and can be collapsed:

```stet
import ui/tabstrip { GroupId, Metrics, Point, Strip }

fn main() {
  var strip = Strip.new(600, Metrics { header_width: 48 })
  for _ in 0..2 { strip.set_section(strip.open(), :grouped(GroupId { number: 7 })) }
  _ = strip.open()

  if strip.layout().hit(Point { x: 20, y: 16 }) is some(:header(group)) {
    strip.collapse(group, by: :pointer)
  }

  layout = strip.layout()
  for header in layout.headers {
    Console.print("group {header.group.number} is collapsed: {header.is_collapsed}")
  }

  Console.print("{layout.tabs.size} of {strip.tabs().size} tabs are drawn")
}
```
```
group 7 is collapsed: true
1 of 3 tabs are drawn
```

The active tab is never hidden. Collapsing its group activates the nearest shown tab on the right, or else on the left, and anything else that would hide it expands the group. A group also stops being collapsed when it loses its last tab. So read each header's `is_collapsed`, and don't keep a copy of it.

Asking for the state that a group already has does nothing, even to a spree or a drag.

### Sprees
A close by the pointer starts a spree. The next unpinned tab that was shown takes the closed one's place, or at the end of the row, the previous one does. The row slides to bring it there, so `scroll` can be negative or past its usual limit until the spree ends. Closing a hidden tab always counts as a command.

The row slides past any header. If the heir's group expands, it slides past those tabs too, and they only arrive if no other unpinned tab was shown.

A collapse by the pointer starts a spree too, but an expand doesn't. In a spree, a header that the pointer collapses or expands stays where it is, so a second click reaches it.

In a spree, the tab or header under the pointer doesn't move when another tab opens in the background or is closed by a command. If a command closes the unpinned tab that's under the pointer, another arrives as it would after a click.

A spree ends when:
- The pointer strays more than the metrics' `slack` from the strip, or you call `pointer_left`. On a touch screen, call that a moment after the last tap.
- The strip changes width, or its last tab closes.
- A tab opens in the foreground or as a preview.
- A tab or a group is moved, a tab's section is set, or a tab is dropped in a new place or group.
- A command collapses or expands a group.
- A command closes a tab, and that leaves no tab wholly in view and the pointer *beside the row*, which means past either end of it.

A press and release doesn't end a spree, though `is_in_spree()` is false while the tab is pressed.

### Dragging
Call `start_drag` when a tab is pressed, and `drop` on every release. In between, the tab follows `pointer_moved`, the widths hold, and the layout shows the order that a drop would leave. A pull of less than half the tab's width changes nothing, so a click never moves a tab. Otherwise the tab lands in the allowed place that's nearest to where it's pulled, and the right one on a tie.

A dragged tab joins a group just after its header, and is outside the group just before it. It passes a collapsed group in one step, and never joins it. A group's only tab takes its header along, but a group can't be dragged by its header.

A drag is canceled if its tab closes, if the pointer closes another, or if a group is collapsed or expanded. Whatever ends a spree cancels it too, apart from the pointer straying or leaving, and a command that closes another tab.

### Scrolling
The row scrolls to a tab when that becomes active or is passed to `activate`, and keeps it in view until the user scrolls away. While a tab is pressed, that scroll waits for the release. In a spree, it waits for the spree to end, unless `activate` picks a different tab while none is pressed.

Outside a spree, an expand by the pointer lets the widths change, and then scrolls the least distance that shows the header and all of the group's tabs. If they don't fit, the header goes to the left edge. That counts as the user's own scrolling, so it can leave the active tab behind, as the wheel can. An expand by a command doesn't scroll to the group.

## Limits and speed
It's a panic to pass a coordinate or a size that doesn't fit in 32 bits, a negative size, or `Metrics` that contradict each other, such as a `min_width` above the `max_width`. It's also a panic to go past 2^27 open tabs, 2^63 tabs ever opened, or a position 2^60 pixels away. Those are all checked at run time.

Each call takes time in proportion to the number of tabs. With 10,000 of them, a layout takes 100 to 200 µs, and a move about 20. An open takes about 20 µs if the tabs are unrelated, and about 350 if they all descend from its opener. With headers and 1,000 groups, an open, a collapse or a move of a group takes 80 to 150 µs. test/large.stet measures these, and test/growth.stet checks the proportion.

## What's proved
These promises matter most. They hold for every strip, after any calls that return:

1. **Pinned tabs come first, and no group is split,** even in the middle of a drag.
2. **No tab is lost.** A tab only goes if it's closed, or if it's the preview and a new one replaces it. An edited tab is never replaced.
3. **One of the open tabs is active, and it's never hidden.** Its heir is a sibling, or else its opener, or else a neighbor.
4. **The next close button arrives.** When the pointer closes a shown tab, no tab changes width. If that tab was unpinned and another unpinned one is shown afterwards, a close button is exactly where its own was.
5. **A click lands on what's drawn.** `hit` finds what's at a point in the strip, and nothing overlaps but what's being dragged.
6. **A call that fails changes nothing.**

The rest are below, by subject. `stet prove --list-claims` gives their exact terms.

### Opening, closing and moving
- A call that adds, keeps, closes, moves or regroups one tab leaves the others as they were, in the same order. There's at most one preview.
- A new tab remembers its opener, if that or one of its links is open. It never gets a different one, except that a preview that's opened from the last preview inherits that one's opener.
- The heir is as [Closing](#closing) says, apart from which of several siblings is picked.
- Only `open`, `preview`, `activate`, `start_drag`, `collapse` and closing the active tab change which tab is active.
- A moved group lands at the index that's described above, with the same tabs in the same order. The other tabs are as they were.
- `move_group` fails just when there's no such group. Otherwise it ends any spree or drag, and brings the active tab into view if that's in the group.

### Collapsing and expanding
- Neither call closes, reorders or regroups a tab, and each fails just in the cases listed under [Calls](#calls).
- Unless the group is that way already, just that group changes, and any drag ends.
- Collapsing keeps a preview in the group. If it hides the active tab, the nearest shown one takes over.
- No other call collapses a group. One only expands by itself if it would hide the active tab, or has no tabs left.
- After an expand by the pointer outside a spree, the header and all of its tabs are in view, or else the header is at the left edge.

### The layout
- A tab is drawn just when it isn't hidden. Outside a drag, the tabs are in order, and if there are headers, each group has one, a gap before its first tab.
- A header has the metrics' size, and says whether its group is collapsed.
- With no spree or drag, the row hasn't scrolled past either end.
- The active tab is then in view, with its header if both fit, or its start is if it's too wide. That's unless `scroll_by` has been called, or the pointer has expanded a group outside a spree, since the tab was last activated.

### Sprees and drags
"The pointer" here is where `pointer_moved` or `start_drag` last put it.

- The tab that arrives is the one that [Sprees](#sprees) describes, and `hit` finds any part of its close button that's in view. If a different tab was being dragged, that one or one that it had passed may arrive instead.
- A spree starts and ends just as that section says, apart from a close by a command.
- Such a close never leaves a spree going on with the pointer beside the row and no tab wholly in view.
- With no tab pressed, it doesn't end a spree if the tab or header under the pointer is still there, or another has taken an unpinned tab's place. Nor does it if the pointer was beside the row, and a whole tab is still in view.
- While a spree goes on with no tab pressed, the tab or header under the pointer doesn't move when another tab opens in the background or is closed by a command. If the pointer is beside the row, the row holds still.
- A header stays where it was drawn when the pointer collapses it, or expands it in a spree, and no tab changes width.
- The unpinned tabs keep their width throughout a spree or a drag. Only `open`, `close`, `activate`, `scroll_by`, `collapse` and `expand` scroll the row in one.
- A press and release never moves a tab, unless `pointer_moved` or `scroll_by` is called between them. In a spree, such a click on a shown tab leaves every tab drawn as it was.
- A drop leaves the tabs in the order that was shown, and never puts one in a collapsed group.

### Panics
Whatever its ids, indexes and metrics, the only panic that a call can reach inside the package is `out_of_room` in limits.stet. It isn't proved that this is only raised at the three limits above.

## What's only tested
A plain model checks these:
- Where a single tab goes when it's opened or rearranged, and which of several siblings is the heir.
- Whether an opener is remembered once it and all of its links have closed.
- Where a dragged tab is drawn, where it lands, and in which group.

Examples and long random sessions check these:
- That a tab and its descendants stay together, so long as no tab is rearranged and no preview is replaced by an unrelated one.
- That tabs at rest share the strip's width.
- That a close by a command ends no spree but those in the list.
- Where the pointer counts as being after a click on a header, a close in a drag, or a tap with no `pointer_moved`.
- That a slip of less than half a tab's width still counts as a click.
- Which headers are drawn in a drag, what cancels one, and that the dragged tab stays put as others open and close.
- How far the row scrolls, that every tab can be reached, and which scrolls leave the active tab behind.
- Which `GroupError` a call fails with, and what a failure says.

## Finding your way in the code
| Where | What's there |
|-|-|
| tabstrip.stet | The calls, each with its claims. |
| row.stet | The tabs' order and which is active, with no pixels. |
| view.stet, view/ | Drawing, gestures, scrolling, and holding things still under the pointer. |
| placement.stet, succession.stet, arrival.stet, landing.stet | Where a new tab opens, which is the heir, which arrives, and where a dragged one lands. |
| changes.stet, promises.stet, proved.stet | The terms that claims use, and the laws that take several calls to state. |
| tests/, test/ | The tests by subject, and the scripts that time a large strip. |

Check a change with `stet prove --thorough`, and then `stet test --thorough --scripts`.
