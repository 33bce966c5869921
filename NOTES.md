# Notes

## Open questions
None.

## Rules that must always hold
1. My pinned tabs always come first.
2. A group is never split by a tab that isn't in it.
3. A tab never disappears unless I close it, or it's a preview that I haven't edited and a new preview takes its place.
4. While any tab is open, one of them is active, and it's never hidden in a collapsed group. Closing it takes me to a sibling, or else to its opener, or else to a neighbor.
5. While I'm closing tabs with the pointer, no tab changes width, and the next close button arrives where the last one was.
6. Tabs and headers are drawn in order and don't overlap, apart from what I'm dragging, and I can scroll to any of them.
7. A click never lands on something that's out of view, and never moves a tab.
8. Collapsing or expanding never closes, reorders or regroups a tab.
9. A group that I move has the same tabs as before, in the same order.
10. Moving a group leaves my other tabs in the order that they had.
11. While I close tabs with the pointer, the button that arrives is on a tab that was already shown, if any other unpinned one was.
12. When I expand a group by the pointer outside a spree, I see its header, and all of its tabs if they fit.

## Other rules that a user would notice
- The first tab is active even if it opens in the background.
- A pinned tab's links open unpinned, with the first of its unpinned descendants. If it has none, they open just after the pinned tabs.
- If the opener has already closed, a new tab opens after the last tab that it opened, and is in the same families. It's in that tab's group too, even if the opener never was, so it can open hidden. If none is left, it opens at the end, and is in none.
- Each strip numbers its tabs from 1, and takes another strip's id for its own tab with that number.
- An opener that the strip has never given out counts as no opener.
- Two tabs are still siblings once their opener has closed. Tabs that had no opener are never siblings.
- The sibling or neighbor that becomes active is the nearest on the right, or else on the left. A shown sibling comes before a hidden one, and either before the opener, even if that's shown. A hidden neighbor is only picked if no tab is shown.
- A tab is never both pinned and grouped. Setting its section moves it to the nearest place that's allowed, and to the right on a tie.
- A moved or dropped tab is never pinned or unpinned by that. It joins a group if it lands between two members, and leaves its own if it lands apart from the rest. A group's only tab takes the group along.
- A moved group's first tab gets the index that's asked for, counting the hidden tabs, or else the nearest that's after the pinned tabs and not inside another group. From inside one, that's its nearer end, and the right one on a tie, so a move by one index may leave the group where it is. A negative index counts as 0, and one that's too large puts the group at the end. Its tabs keep their openers, it stays collapsed if it was, and the same tab stays active. It needs no headers, and only fails if there's no such group.
- Moving a group ends a spree, cancels a drag, keeps a preview that's in it, and scrolls to the active tab if that's in it, even if the group is at that index already.
- With a header width above 0, each group has a header of that width just before its first tab. It goes with the group's last tab, and the group is then no longer collapsed. A group can't be dragged by its header.
- A collapsed group shows only its header. Its tabs are still open and listed, but aren't drawn or hit, and take no room. Collapsing keeps a preview that's in the group.
- Collapsing or expanding fails if there are no headers or no such group. Asking for the state that a group has does nothing, even to a spree or a drag.
- Collapsing the active tab's group activates the nearest shown tab on the right, or else on the left, and fails if there's none. Whenever else the active tab would be hidden, its group expands. Any other tab that opens in or is put in a collapsed group is hidden.
- A dragged tab lands in the allowed place that would draw it nearest to where it's pulled, and the right one on a tie. A pull of less than half its width changes nothing. Just after an expanded header it's that group's first tab, and just before a header it's outside that group. It passes a collapsed group in one step, and never joins it, though `move` can put it there.
- A group's only tab would be drawn at the same position just before an expanded header and just after it, so the side that it's pulled to decides. To the left of that position, it lands before the header and keeps its own group. At it exactly, or to its right, it joins. A pull of less than half its width still changes nothing.
- The header of a group's only tab follows the pointer with that tab, and goes if the tab would join another group. A drop that only changes a tab's group counts as a drop in a new place.
- A new preview has a new id, and keeps the old one's place and group, whatever opened it. If the old preview opened it, it inherits that one's opener. So a preview can be left among another tab's links, and even in their group, where it stays once it's edited. That tab's later links then open before it, as they do if the user moves a stranger there.
- Moving a preview or setting its section keeps it. Clicking it doesn't. Saving or undoing an edit doesn't make a tab a preview again.
- The shown unpinned tabs share equally what the pinned tabs and the headers leave, so up to a pixel for each of them can be left over on the right.
- After a close by the pointer, the close button that arrives is the next unpinned tab's among those shown before the close, or at the end of the row the previous one's. If no other unpinned tab was shown, it's counted after any expanding. The row slides to bring it there, past any header and any tabs that the close has brought out, so the scroll offset can be negative, with a gap on the left, until the spree ends. Closing a hidden tab always counts as a command.
- The same tab takes the place of one that a command closes under the pointer in a spree, or just after the place where a dragged tab would land. A pinned tab has no button to replace, so the next pinned tab takes its place, if there is one.
- If the closed tab was being dragged, the next button arrives where it was drawn, so the row can slide by up to half a tab.
- Collapsing by the pointer starts a spree, but expanding doesn't. In a spree, collapsing or expanding by the pointer changes no width and leaves that header where it's drawn. By a command, either ends the spree. Either cancels a drag.
- Outside a spree, an expand by the pointer changes the widths and settles the row as a command would. It then scrolls the least distance that shows the header and all of the group's tabs, or, if they don't fit, puts the header at the left edge. That step counts as the user's own scrolling, so it can leave the active tab behind, as the wheel can.
- A close by a command ends a spree, as if the pointer had left, if it leaves the pointer beside the row and no tab wholly in view. Beside the row means before its start, or past its end and the gap after that. A pinned tab counts as a tab, and a header doesn't. Under a press, the drag goes on, and the spree doesn't resume.
- A spree resumes when a pressed tab is released, but `is_in_spree()` is false till then.
- Pinned tabs have no close button, and scroll with the rest. A spree doesn't slide the row over to bring one under the pointer, so if they've scrolled out of view, they stay there until it ends, even once the pointer has closed every other tab.
- The active tab stays in view until the user scrolls away from it, and is scrolled to when it changes. That waits for a drag to end, and for a spree to end too, unless `activate` picks a different tab while none is pressed. Scrolling in a drag isn't scrolling away from it.
- So if the active tab closes in a spree, even by a key, the row holds still, and its heir can be out of view until the spree ends. But `activate` on a different tab scrolls at once, which can put another tab under the pointer.
- A release scrolls a tab that's half out of view into view. That, or an expand outside a spree, can bring a close button under the pointer, and the strip has no clock to tell a double click by. It's for the app to ignore that second click, and to start no drag on a close button. If it starts one anyway, that activates the tab, and it has to report the close before the release.
- Scrolling to a group's first tab shows its header too, if both fit. A user who scrolls just that header out of view hasn't scrolled away from the tab, and isn't pulled back to the header.
- In a spree or a drag, a tab that opens in the background or closes by itself doesn't move the tab or header under the pointer. Nor does a group that expands for the active tab, though `activate` may then scroll. If the pointer is beside the row, the row doesn't scroll, unless the spree ends. A dragged tab counts as that tab, and only moves if the end of the row was stopping it, or now does.
- A drag holds the widths too. It's canceled if its tab closes, or by whatever would end a spree, apart from the pointer straying, or a command leaving no tab wholly in view. A close by the pointer cancels it as well, and a tab arrives where the closed one was drawn. That's counted from the index that the closed one was shown at, once the dragged tab is back in its place, so it may be the dragged tab or one that it had passed. A second press puts the first tab back. Picking up a hidden tab expands its group, at the widths that the tabs had.
