# Reviews
The owner has since decided all twelve of the questions below. README.md and NOTES.md say what holds today.

## 2027-01-07, at 9d41dee
No bug was found.

### What was tried
- README.md's two examples, from a project that added the package, and the demo.
- A million random calls, with and without headers, on strips from 60 to 1,200 wide. They were compared with a separate model of where a moved group lands, what's drawn, where a dragged tab lands as tabs open, close and scroll around it, and which close button arrives outside a drag. Nothing differed.
- By hand: a group's only tab pulled just short of half its width, exactly that and just past it, a group moved one index at a time, double clicks on headers, and links from closed tabs.
- 10,000 and 40,000 tabs, each in its own group, with a pinned or closed opener, extreme indexes, and a drag across the whole row. The slowest call took 0.9 ms and 5.4 ms.
- Two slips, made in a copy: `pointer_moved` forgot where a tab was grabbed, and a click on a header forgot where the pointer was. Every claim was still proved, and the tests caught both. README.md now lists those two things as only tested.

### For the owner to decide
Each of these looks deliberate, but could hurt a user. The strip is 600 wide, and the tabs have no openers, with the last one active. The header width is 48 in the first two.

1. **A double click on a collapsed header can close a tab.** Open six tabs, put 3 and 4 in group 7, and collapse it by a command. (308, 16) is on its header. Expand it by the pointer, and that point is on tab 3's close button. Expanding starts no spree, as NOTES.md says, so the widths change at once. Should it hold the header still, as collapsing does?
2. **Expanding a group can scroll it out of view.** Open 16 tabs, put 2 to 12 in group 7, and collapse it by a command. Its header is at 110. Expand it by the pointer: the row scrolls by 632 to keep tab 16 in view, so the header is at -558, and tabs 2 to 7 are out of view too. Should the header that was clicked come before the active tab?
3. **Closing a background tab can change the active one.** README.md allows `start_drag` on every press, even on a close button, and that activates the tab. With five tabs, press tab 2's close button and close it: 3 is active, where the user was in 5. Should README.md tell apps not to start a drag there?
4. **If the pointer closes one tab while another is dragged, the tab that arrives may not be the next.** With five tabs, press 1 at (30, 16) and move to (270, 16), which shows 2, 3, 1, 4, 5. Close 2 by the pointer: 1 arrives in its place, though 3 is next in both orders. Close 3 instead, and 2 arrives. NOTES.md says "the next tab arrives", but tests/sprees.tests expects what happens. It takes a second pointer, such as another finger. Should the code or the note change?
5. **Moving a group by one index can do nothing.** This is the open question in NOTES.md. With tab 1 in group 7, and 2 to 4 in group 8, `move_group` of 7 to 1 returns 0. So an app's "move right" that adds 1 never gets past group 8.

## 2027-01-07, at 79332b0
No bug was found. This review looked mostly at what the last one didn't: openers, previews, and other kinds of caller.

### What was tried
- 900,000 random calls from a project that added the package, with odd metrics and strips from 0 to 1,500 wide. Separate checks covered where a link opens, from an open, pinned or closed tab, which preview is replaced, and which tab is active after a close. None broke a rule.
- In the same runs: clicks that slip while other tabs open, close or become active, drags that go out and come back, and a background tab that opens and closes in a spree or a drag. No click moved a tab, and a drag that came back left everything as it was.
- 5,000 and 20,000 tabs as a chain of links, as one tab's links, as a tree, and each in a collapsed group with a huge number. They were closed from the first on, and a million previews followed. Time grew in proportion, and the slowest close took 6 ms.
- A web page that imports the package, which drew a spree just as a native program does. That was in the simulated browser, and not a real one. `stet release` passes too.

### For the owner to decide
The five questions above are still open. These look deliberate too, but could hurt a user. The strip is 600 wide with the default metrics, and where there's a group, the header width is 48. Tabs have no openers unless they're called links.

6. **A double click on a tab that's half out of view can close it.** Open 11 tabs, activate 1, and scroll by 180. (585, 16) is on tab 11, clear of its close button. Press and release there: the row scrolls by 32, and that point is now on the button. A double click is also the usual way to keep a preview. Should that scroll wait until the pointer leaves?
7. **A spree can bring a tab out of a collapsed group and under the pointer.** Open tab 1, its links 2 to 4, and tab 5. Put 3 and 4 in group 7, collapse it by a command, and activate 2. Close 2 by the pointer at (350, 16). Its sibling 3 becomes active, the group expands, and 3's close button arrives. So a quick second click closes a tab that the user had put away, where they were expecting 5. Should the button that arrives be that of the next tab that was shown before the close?
8. **One strip takes another's ids for its own.** Each strip numbers its tabs from 1. Open one tab in strip A and two in strip B, and open a link in B with A's tab as its opener, as for "open link in the other pane". It opens between B's two tabs, as a link of the first. Closing A's tab through B closes B's first tab, and doesn't fail with `NotOpen`. Should README.md warn of that, or should ids differ between strips?
9. **Closing tabs by a key in a spree can leave the strip blank.** Open 20 tabs, close 19 by the pointer at (510, 16), and move the pointer to (590, 16), past the row's end. Close the active tab seven times by a command. Twelve tabs are open, and none is in view until the user scrolls or the spree ends. Should the row hold still when there's nothing under the pointer?
10. **A closed tab's link can open hidden, in a group that its opener was never in.** Open tabs 1 and 2, and 1's link 3 in the background. Put 3 in group 7, collapse that, and close 1. A late background link from 1 opens in group 7, so nothing new is drawn. NOTES.md says that it opens after 3, but not that it joins 3's group. Should it?
11. **An unrelated preview can join a group for good.** Open tabs 1 and 2, put 1 in group 7, preview from 1, and then preview from 2. That's tab 4, and it's in group 7, as NOTES.md says. Edit it, and it stays there, so collapsing the group hides it, and an app's "close group" would close it. Should a preview only keep a group that its opener is in?
12. **In a spree, `activate` during a press doesn't scroll at the release.** Open 20 tabs, close 19 by the pointer at (510, 16), press 20 at (470, 16), activate 1, and release. Tab 1 is active at -878, and the spree goes on. README.md's table says that the scroll "waits for the release", but its proved rules say that a release in a spree never scrolls. Should the table say that it waits for the spree to end?
