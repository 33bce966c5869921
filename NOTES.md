# Notes

## Open questions
- **What should happen when the pointer closes the last tab in the row?** The spec wants both steady widths and the next close button under the pointer, and no tab is left on the right to slide in. Some browsers widen the tabs. This package keeps both promises by sliding the row to the right, so the scroll offset can be negative, with a gap on the left, until the spree ends.
- **Which sibling, and which neighbor?** The spec doesn't say. It's the nearest on the right, or else the nearest on the left.
- **Are two tabs still siblings once their opener has closed?** Here they are. Tabs that had no opener are never siblings.

## Rules that must always hold
1. My pinned tabs always come first.
2. A group is never split by a tab that isn't in it.
3. A tab never disappears unless I close it, or it's a preview that I haven't edited.
4. While any tab is open, one of them is active. Closing it takes me to a sibling, or else to its opener, or else to a neighbor.
5. While I'm closing tabs with the pointer, no tab changes width, and the next close button arrives where the last one was.
6. Tabs are drawn in order and don't overlap, apart from one that I'm dragging, and I can scroll to any of them.
