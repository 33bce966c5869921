# Notes

## Open questions
- **What should happen when the pointer closes the last tab in the row?** The spec wants both steady widths and the next close button under the pointer, and no tab is left on the right to slide in. Some browsers widen the tabs. This package keeps both promises by sliding the row to the right, so the scroll offset can be negative, with a gap on the left, until the spree ends.
- **Which sibling, and which neighbor?** The spec doesn't say. It's the nearest on the right, or else the nearest on the left.
- **Are two tabs still siblings once their opener has closed?** Here they are. Tabs that had no opener are never siblings.
- **Where should the next close button arrive if the closed tab was being dragged?** In an app that drags on every press, the tab follows a hand that slips. Here the next button arrives where the closed one was drawn, so the row can slide by up to half a tab.
- **Should a preview stay in its place if a different tab opens the next one?** Here it does, so it can be left among another tab's links, and even in their group. That tab's later links then open before it, and not after the links beyond it. The same happens when the user moves a stranger there. The alternative is to move the preview beside its new opener.
- **In a spree, which comes first: the tab under the pointer, or showing the active tab?** If the active tab closes, even by a key, the row holds still, and its heir can be out of view until the pointer leaves. But `activate` on a different tab scrolls at once, so an app that picks its own heir after each close can put another tab under the pointer. Either could go the other way.
- **Should a release scroll a half-hidden tab into view?** Here it does. So if an app drags on a press of the close button, and reports the release before the close, the next button misses the pointer. The alternative is to wait until the pointer leaves.
- **Is a spree going on while a tab is pressed?** It resumes on release, but `is_in_spree()` is false till then. So an app that only calls `pointer_left` when that's true can leave the widths held. The alternative is to return true.

## Rules that must always hold
1. My pinned tabs always come first.
2. A group is never split by a tab that isn't in it.
3. A tab never disappears unless I close it, or it's a preview that I haven't edited and a new preview takes its place.
4. While any tab is open, one of them is active. Closing it takes me to a sibling, or else to its opener, or else to a neighbor.
5. While I'm closing tabs with the pointer, no tab changes width, and the next close button arrives where the last one was.
6. Tabs are drawn in order and don't overlap, apart from one that I'm dragging, and I can scroll to any of them.
7. A click never lands on something that's out of view, and never moves a tab.

## Other rules that a user would notice
- The first tab is active even if it opens in the background.
- A pinned tab's links open unpinned, with the first of its unpinned descendants. If it has none, they open just after the pinned tabs.
- If the opener has already closed, a new tab opens after the last tab that it opened, and is in the same families. If none is left, it opens at the end, and is in none.
- An opener that the strip has never given out counts as no opener.
- A tab is never both pinned and grouped. Setting its section moves it to the nearest place that's allowed, and to the right on a tie.
- A moved or dropped tab is never pinned or unpinned by that. It joins a group if it lands between two members, and leaves its own if it lands apart from the rest. A group's only tab takes the group along.
- A group has no header of its own, and can't be collapsed or dragged as a whole.
- A new preview has a new id, and keeps the old one's place and group, whatever opened it. If the old preview opened it, it inherits that one's opener.
- Moving a preview or setting its section keeps it. Clicking it doesn't. Saving or undoing an edit doesn't make a tab a preview again.
- Unpinned tabs are all equally wide, so up to a pixel for each of them can be left over on the right.
- Pinned tabs have no close button, and scroll with the rest. A spree doesn't slide the row over to bring one under the pointer, so if they've scrolled out of view, they stay there until it ends, even once every other tab has closed.
- The active tab stays in view until the user scrolls away from it, and is scrolled to when it changes. That waits for a drag to end, and for a spree to end too, unless `activate` picks a different tab. Scrolling in a drag isn't scrolling away from it.
- In a spree or a drag, a tab that opens in the background or closes by itself doesn't move the tab under the pointer. If the pointer is beside the row, the row doesn't scroll. A dragged tab counts as that tab, and only moves if the end of the row was stopping it, or now does.
- A drag holds the widths too. It's canceled if its tab closes, or by whatever would end a spree, apart from the pointer straying. A close by the pointer cancels it as well, and the next tab arrives where the closed one was drawn. A second press puts the first tab back.
