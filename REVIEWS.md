# Reviews

## 2027-01-07, at 9d41dee
No bug was found.

### What was tried
- README.md's two examples, from a project that added the package, and the demo.
- A million random calls, with and without headers, on strips from 60 to 1,200 wide. They were compared with a separate model of where a moved group lands, what's drawn, where a dragged tab lands as tabs open, close and scroll around it, and which close button arrives outside a drag. Nothing differed.
- By hand: a group's only tab pulled just short of half its width, exactly that and just past it, a group moved one index at a time, double clicks on headers, and links from closed tabs.
- 10,000 and 40,000 tabs, each in its own group, with a pinned or closed opener, extreme indexes, and a drag across the whole row. The slowest call took 0.9 ms and 5.4 ms.
- Two slips, made in a copy: `pointer_moved` forgot where a tab was grabbed, and a click on a header forgot where the pointer was. Every claim was still proved, and the tests caught both. README.md now lists those two things as only tested.

### For the owner to decide
Each of these looks deliberate, but could hurt a user. The strip is 600 wide, and the tabs have no openers, with the last one active. The header width is 48 in the first two.

1. **A double click on a collapsed header can close a tab.** Open six tabs, put 3 and 4 in group 7, and collapse it by a command. (308, 16) is on its header. Expand it by the pointer, and that point is on tab 3's close button. Expanding starts no spree, as NOTES.md says, so the widths change at once. Should it hold the header still, as collapsing does?
2. **Expanding a group can scroll it out of view.** Open 16 tabs, put 2 to 12 in group 7, and collapse it by a command. Its header is at 110. Expand it by the pointer: the row scrolls by 632 to keep tab 16 in view, so the header is at -558, and tabs 2 to 7 are out of view too. Should the header that was clicked come before the active tab?
3. **Closing a background tab can change the active one.** README.md allows `start_drag` on every press, even on a close button, and that activates the tab. With five tabs, press tab 2's close button and close it: 3 is active, where the user was in 5. Should README.md tell apps not to start a drag there?
4. **If the pointer closes one tab while another is dragged, the tab that arrives may not be the next.** With five tabs, press 1 at (30, 16) and move to (270, 16), which shows 2, 3, 1, 4, 5. Close 2 by the pointer: 1 arrives in its place, though 3 is next in both orders. Close 3 instead, and 2 arrives. NOTES.md says "the next tab arrives", but tests/sprees.tests expects what happens. It takes a second pointer, such as another finger. Should the code or the note change?
5. **Moving a group by one index can do nothing.** This is the open question in NOTES.md. With tab 1 in group 7, and 2 to 4 in group 8, `move_group` of 7 to 1 returns 0. So an app's "move right" that adds 1 never gets past group 8.
