# Reviews

## 2027-01-09, of 2720111
Three bugs were found, all on the page. Each was seen in Chromium against the built server, and the first two in scenes as well. "The lambda" is P1 (140, 60), P2 (200, 60), crank 30, J1 75 from C and 75 from P2, and J2 150 from C and 75 from J1, both on the left.

### Bugs, worst first

**1. A change that's made while a duplicate is loading is lost if its save fails.**
- **Input:** open a draft on a slow connection, and choose Duplicate, "In this contest". The address changes, but the original stays on the screen while the duplicate loads. In that time the connection drops, and the player presses "Add a pivot". A minute later it's back. In a scene, that's `set_network(:late_reply(3s), only: "drafts/one")`, duplicate, `set_network(:offline)`, the click, `wait(1m)` and `set_network(:ok)`.
- **Right:** the original stays, with the change and "Save again". NOTES.md says that such a change "belongs to the original. If that can't be saved […] the duplicate is made but isn't opened."
- **Seen:** the workbench gives way to an error page, and then to the duplicate, which says "Saved". Neither draft has the pivot, going back doesn't bring it back, and nothing asks before leaving. The only warning is "The server can't be reached. Please try again." A typed length is lost too, as is a change that's made while "My workshop" is loading after a click on its link.

**2. If a save arrives but its replies are lost, the workbench takes the player's own change for another tab's.**
- **Input:** with just one tab, change a crank from 30 to 29 while each reply to the save is lost, until the workbench says "Not saved". In a scene, that's `set_network(:lost_reply(test_server.every_time), only: "drafts/save")` and `wait(1m)`. The server has 29. Mend the connection, and press Undo. Or press "Save again", or type 28.
- **Right:** Undo goes back to 30, "Save again" ends in "Saved", and 28 is saved. NOTES.md has a draft saved at each change, and only asks which to keep "if two tabs change it at once".
- **Seen:** after Undo the crank is still 29, on the screen and on the server, and the workbench says "Saved". "Save again" gives "This draft has been changed in another tab, so your change wasn't saved", though there's no other tab and it was saved. Typing 28 is refused in the same words. One lost reply followed by a full outage is handled properly.

**3. On a phone, the family tree shows no title or name from the 12th entry of a chain on.**
- **Input:** publish an entry, and a chain of 11 or more copies in the same contest, titled "Copy 1", "Copy 2" and so on. Open "Family tree" on a screen 360 pixels wide.
- **Right:** each row says which entry it is and whose, if need be by scrolling sideways. Showing who copied whom is what the tree is for, and a dozen copies is an ordinary contest.
- **Seen:** rows are cut short from the 7th, and from the 12th they read just "by #1 30.78". The tree scrolls sideways, but the titles and names have no width, so that doesn't show them. At 1,300 pixels, all of a chain of 100 can be read.

### For the owner to decide
README.md or NOTES.md names each of these, so they aren't counted as bugs.
- **A retyped machine can take the lead with no credit.** Ann published the lambda, down from 90° to 270°, on the ready-made line, and scored 0.65. Bo retyped it with both pivots 0.1 mm lower, and led with 0.60 and no credits. Ann's very mechanism was also taken as new with J2 "on the right", which changes nothing since J2 is a flat plate. An entry's screen lists all the numbers that this takes.
- **A host picks an invited person's name for good.** After "Rude name" was invited at Cy's address, Cy couldn't join under a name of their own, and no screen renames anyone who has accepted. It would be on all their entries. Nor can anyone take down an entry with a rude title.
- **An old entry keeps a place that it didn't earn.** In the store that src/designers.tests upgrades, "Whip" still leads "Honest", by 10.16 to 26.49, with a miss that was measured along a false edge. Unlike an old entry that jams, it has no note to say so.
- **A machine that's too sudden to follow can't be entered,** even if it goes round. The five joints of `whip(5)` with seven plates on them were refused. None of the random machines below was.

### What was tried, and held
- **Motion and scores:** about 18,000 random machines of up to five joints, with tight bars, near misses and strokes, were sent to the built server and compared with a separate model that steps by 0.05° or less. Every jam agreed in its angle and joint. Of about 8,200 misses, all but one were within 0.06 mm, and that one, with four joints that whip round, was within 0.13.
- **The page's proved rules:** 23 random machines were trimmed in Chromium. Only the stroke changed, the miss fell, and the server gave the miss that the page showed.
- **Strangers, races and restarts:** another player, an admin and a visitor calling for someone's draft, 60 duplicates at once, 100 calls at once to publish one machine, a killed server, and outages of up to two hours in the middle of a save.
- **The page:** typing and then dragging, by mouse and by touch, typing while a save returns, Ctrl+Z in the publishing dialog, sorting a ranking, German and Arabic browsers, and deadlines in the year 9999 and in the hour that repeats as the clocks go back.
- **Size:** with over 90 entries and 50 drafts of 25 bars that whip round, a contest opened in 2 s and My workshop in 3 s.

One blemish: at 360 pixels, "Copy to another contest" has to be scrolled sideways to read a long title, which Duplicate's menu wraps.
