# Notes

## Open questions
None.

## Rules that must always hold
1. My pinned tabs always come first.
2. A group is never split by a tab that isn't in it.
3. A tab never disappears unless I close it, or it's a preview that I haven't edited and a new preview takes its place.
4. While any tab is open, one of them is active, and it's never hidden in a collapsed group. Closing it takes me to a sibling, or else to its opener, or else to a neighbor.
5. While I'm closing tabs with the pointer, no tab changes width, and the next close button arrives where the last one was. It's on a tab that was already shown, if any other unpinned one was.
6. Tabs and headers are drawn in order and don't overlap, apart from what I'm dragging, and I can scroll to any of them.
7. A click never lands on something that's out of view, and never moves a tab.
8. Collapsing or expanding never closes, reorders or regroups a tab.
9. When I move a group, it has the same tabs in the same order, and my other tabs keep their order too.
10. When I expand a group by the pointer outside a spree, I see its header, and all of its tabs if they fit.

## Other rules that a user would notice
README.md has the main rules, and explains the terms.

### Openers and previews
- A pinned tab's links open unpinned, with the first of its unpinned descendants. If it has none, they open just after the pinned tabs.
- A closed tab's new link descends from the same tabs as its other links. If none of those is left, it opens at the end, and descends from none.
- An opener that the strip has never given out counts as no opener.
- Two tabs are still siblings once their opener has closed. Tabs that had no opener are never siblings.
- A preview that's opened from the last preview inherits that one's opener.
- An unrelated preview can be left among another tab's links. That tab's later links then open before it, as they do if the user moves a stranger there.

### Groups
- A tab that opens in a collapsed group, or that `move` or `set_section` puts there, is hidden unless it's active.
- Moving a group scrolls to the active tab if that's in it. It does that, ends a spree, cancels a drag and keeps a preview even if the group is at that index already.

### Sprees
- The pointer is beside the row if it's before the row's start, or past its end and the gap after that.
- When a close by a command leaves the pointer there, a pinned tab that's wholly in view keeps the spree going, and a header doesn't. If the spree ends under a press, the drag goes on, and the spree doesn't resume at the release.
- A pinned tab has no close button to replace, so the next pinned tab takes its place, if there is one.
- A spree doesn't slide the row over to bring a pinned tab under the pointer. If the pinned tabs have scrolled out of view, they stay there until it ends, even once the pointer has closed every other tab.
- A group that expands for the active tab doesn't move the tab or header under the pointer, in a spree or a drag, though `activate` may then scroll.

### Drags
- A group's only tab has the same position on both sides of an expanded header. If it's pulled to the left of that position, it lands before the header and keeps its own group. At it exactly, or to its right, it joins.
- The header of a group's only tab goes if the tab would join another group.
- A second press puts the first tab back.
- Pressing a hidden tab expands its group, at the widths that the tabs had.
- As in a spree, a tab that opens in the background or is closed by a command doesn't move what's under the pointer, and with the pointer beside the row, doesn't scroll it. The dragged tab counts as under the pointer, and only moves if the end of the row was stopping it, or now does.
- If a command closes the tab just after where a dragged one would land, a tab arrives in its place as it would after a click.
- If the pointer closes the dragged tab, the next close button arrives where that was drawn, so the row can slide by up to half a tab. An app that starts a drag on a close button anyway has to report the close before the release.
- If the pointer closes another tab, as with a second finger, a tab arrives where that one was drawn. It's counted from the index that the closed one was shown at, once the dragged tab is back in its place.

### Widths and scrolling
- The unpinned tabs are all equally wide, so up to a pixel for each of them can be left over on the right.
- Scrolling to a group's first tab shows its header too, if both fit. A user who scrolls just that header out of view hasn't scrolled away from the tab, and isn't pulled back to the header.
- Scrolling in a drag isn't scrolling away from the active tab.
- The release of a click scrolls a tab that's half out of view into view, unless a spree is going on.
- An expand by the pointer outside a spree first settles the row as a command would, and measures its scroll from there.
