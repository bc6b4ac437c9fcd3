# Reviews
Bugs 1 to 6 have since been fixed, and so has the blemish in "Copy to another contest". The owner has left the six points that were for them as NOTES.md has them.

## 2027-01-09, of 2720111
Three bugs were found, all on the page. Each was seen in Chromium against the built server, and the first two in scenes as well. "The lambda" is P1 (140, 60), P2 (200, 60), crank 30, J1 75 from C and 75 from P2, and J2 150 from C and 75 from J1, both on the left.

### Bugs, worst first

**1. A change that's made while a duplicate is loading is lost if its save fails.**
- **Input:** open a draft on a slow connection, and choose Duplicate, "In this contest". The address changes, but the original stays on the screen while the duplicate loads. In that time the connection drops, and the player presses "Add a pivot". A minute later it's back. In a scene, that's `set_network(:late_reply(3s), only: "drafts/one")`, duplicate, `set_network(:offline)`, the click, `wait(1m)` and `set_network(:ok)`.
- **Right:** the original stays, with the change and "Save again". NOTES.md says that such a change "belongs to the original. If that can't be saved […] the duplicate is made but isn't opened."
- **Seen:** the workbench gives way to an error page, and then to the duplicate, which says "Saved". Neither draft has the pivot, going back doesn't bring it back, and nothing asks before leaving. The only warning is "The server can't be reached. Please try again." A typed length is lost too, as is a change that's made while "My workshop" is loading after a click on its link.

**2. If a save arrives but its replies are lost, the workbench takes the player's own change for another tab's.**
- **Input:** with just one tab, change a crank from 30 to 29 while each reply to the save is lost, until the workbench says "Not saved". In a scene, that's `set_network(:lost_reply(test_server.every_time), only: "drafts/save")` and `wait(1m)`. The server has 29. Mend the connection, and press Undo. Or press "Save again", or type 28.
- **Right:** Undo goes back to 30, "Save again" ends in "Saved", and 28 is saved. NOTES.md has a draft saved at each change, and only asks which to keep "if two tabs change it at once".
- **Seen:** after Undo the crank is still 29, on the screen and on the server, and the workbench says "Saved". "Save again" gives "This draft has been changed in another tab, so your change wasn't saved", though there's no other tab and it was saved. Typing 28 is refused in the same words. One lost reply followed by a full outage is handled properly.

**3. On a phone, the family tree shows no title or name from the 12th entry of a chain on.**
- **Input:** publish an entry, and a chain of 11 or more copies in the same contest, titled "Copy 1", "Copy 2" and so on. Open "Family tree" on a screen 360 pixels wide.
- **Right:** each row says which entry it is and whose, if need be by scrolling sideways. Showing who copied whom is what the tree is for, and a dozen copies is an ordinary contest.
- **Seen:** rows are cut short from the 7th, and from the 12th they read just "by #1 30.78". The tree scrolls sideways, but the titles and names have no width, so that doesn't show them. At 1,300 pixels, all of a chain of 100 can be read.

### For the owner to decide
README.md or NOTES.md names each of these, so they aren't counted as bugs.
- **A retyped machine can take the lead with no credit.** Ann published the lambda, down from 90° to 270°, on the ready-made line, and scored 0.65. Bo retyped it with both pivots 0.1 mm lower, and led with 0.60 and no credits. Ann's very mechanism was also taken as new with J2 "on the right", which changes nothing since J2 is a flat plate. An entry's screen lists all the numbers that this takes.
- **A host picks an invited person's name for good.** After "Rude name" was invited at Cy's address, Cy couldn't join under a name of their own, and no screen renames anyone who has accepted. It would be on all their entries. Nor can anyone take down an entry with a rude title.
- **An old entry keeps a place that it didn't earn.** In the store that src/designers.tests upgrades, "Whip" still leads "Honest", by 10.16 to 26.49, with a miss that was measured along a false edge. Unlike an old entry that jams, it has no note to say so.
- **A machine that's too sudden to follow can't be entered,** even if it goes round. The five joints of `whip(5)` with seven plates on them were refused. None of the random machines below was.

### What was tried, and held
- **Motion and scores:** about 18,000 random machines of up to five joints, with tight bars, near misses and strokes, were sent to the built server and compared with a separate model that steps by 0.05° or less. Every jam agreed in its angle and joint. Of about 8,200 misses, all but one were within 0.06 mm, and that one, with four joints that whip round, was within 0.13.
- **The page's proved rules:** 23 random machines were trimmed in Chromium. Only the stroke changed, the miss fell, and the server gave the miss that the page showed.
- **Strangers, races and restarts:** another player, an admin and a visitor calling for someone's draft, 60 duplicates at once, 100 calls at once to publish one machine, a killed server, and outages of up to two hours in the middle of a save.
- **The page:** typing and then dragging, by mouse and by touch, typing while a save returns, Ctrl+Z in the publishing dialog, sorting a ranking, German and Arabic browsers, and deadlines in the year 9999 and in the hour that repeats as the clocks go back.
- **Size:** with over 90 entries and 50 drafts of 25 bars that whip round, a contest opened in 2 s and My workshop in 3 s.

One blemish: at 360 pixels, "Copy to another contest" has to be scrolled sideways to read a long title, which Duplicate's menu wraps.

## 2027-01-09, a second look, of 995c245
The code is the same as above, so those three bugs are still there. Three more were found, all on the page, and the last two are small. Each was seen in Chromium against the built server, at 1,300 pixels.

### Bugs, worst first

**4. A target that's clicked out on the board is lost, with no warning, if the host looks at another screen.**
- **Input:** on "Post a contest", click 40 points on the board. Follow "How it works", and press Back. Or reload.
- **Right:** the points are still there, or the page asks before it's left. Points that were typed do come back, with the rest of the form, and the form offers clicking as another way to enter them.
- **Seen:** nothing asks, the form comes back empty, and there's no message. If a title and a brief were typed as well, those fields are emptied too, and a notice quotes them but not the points. Starting from a ready-made shape empties the form in the same way.

**5. On a workbench that's zoomed in, dragging the pen's path often pans the board instead.**
- **Input:** open the lambda, with its pen down all the way round. Pan until the top of its arc is in the middle, press "Zoom in" three times, and drag the line.
- **Right:** the whole machine moves. The Tips say "Drag the pen's path to move all of it", and the pointer shows a hand there. Zooming in is how a player lines a path up to a tenth of a millimeter.
- **Seen:** of 20 drags from evenly spaced places on the line, between the pen's places at 12° and 13°, 12 panned the board and left the machine as it was. It was 6 after two presses, 16 after four, and none after one.

**6. Past 24 copies, the family tree no longer shows who copied whom.**
- **Input:** publish E0, and a chain of copies from E1 to E29, in one contest. Then publish a second copy of E25, as "Fork", and open "Family tree".
- **Right:** "Fork" can be seen to come from E25, as it would be nearer the top. That's what the tree is for, and one player who keeps improving their own entry makes such a chain.
- **Seen:** every row from E24 on has the same indent. "Fork" is straight below E29, and nothing on the screen ties it to E25. An entry's own credits are right. Unlike bug 3, this needs no narrow screen.

### For the owner to decide
NOTES.md allows both of these, so they aren't counted as bugs.
- **A host can make themselves the winner.** Hal posted a contest with a month to run, entered it and closed it at once. Its card says "Hal #1 won with 6.00", and no screen says that it was closed early.
- **Any host can lock out any player, and can undo an admin's ban.** Hal disabled Ann, who had nothing to do with his contest, and she couldn't sign in. When an admin disabled her, Hal let her back in.

### What was tried, and held
- **Larger machines:** about 10,500 random ones of up to 12 joints, many with tight bars and half with strokes, were compared with a separate model that steps by 0.02° or less, on targets of up to 60 points. Every miss was within 0.12 mm, and none was called too sudden. All 240 jams agreed in their angle. In 15 the report named another joint than the first to jam within that degree, as NOTES.md allows. None of 2,700 chains of 12 plates, flat or not, with bars from 2 to 300 mm, was stopped.
- **Accounts and roles:** joining, invitations, a used link, a host acting on an admin, a host who's demoted with the People screen open, two admins removing each other at once, and a session that ends in the middle of a save.
- **Hosting:** posting with its replies lost, a price in German, a deadline that's half typed, cleared or in another time zone, and closing during ten calls to publish. None of 1,250 calls with an odd value got a 500.
- **The workbench:** 502, 404 and 429 from a proxy, Back during a save, nine tabs, two saves of different parts, "Not yet" while publishing, and a drag that ends off the board.
- **Running it:** two servers on one folder, a missing folder, and a store that's cut short or has a bit changed. The release from before the pen could lift refused newer data, and its page couldn't drop a stroke.
- **Size:** with 2,000 entries in one chain, the contest, its tree, the last entry and a copy of that each opened in under 2 s.

Not tried: `stet deploy docker`, the backups and the verifying in `stet release --verify`, which need tools that weren't installed. The release itself passed.

Three blemishes:
- A host with a Hebrew name scrambles their contest's card, where the count of entries lands before the name, as in "Hosted by 2 · NAME entries".
- A host's name of 100 letters with no space makes their contest's screen 1,337 pixels wide on a phone.
- With 150 ms of delay, pressing "Delete" straight after typing a length does nothing the first time.
