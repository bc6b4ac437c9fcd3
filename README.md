# The Linkage Drawing Contest

This is a web app for contests in which players build a machine that draws a given path with one turn of a crank.

A host posts a target path. A player designs a machine from fixed pivots, one crank, and joints that each hang by two bars from earlier points. The app draws what its pen traces, and shows its score or where it jams. Published entries are ranked by closeness and number of bars. Anyone may copy one and improve it, and the copy credits every designer before it.

## From a new server to a ranked entry
The app is written in Stet. You need `stet`, and Node 22.15 or later. Start the server from this folder:

    ADMIN_EMAIL=you@example.com ADMIN_PASSWORD=a-long-password stet run --watch

1. Open http://127.0.0.1:8081, and sign in with that address and password. You're the admin.
2. Press "Post a contest" and then "Straight line". Type the title "Line", and press "Post contest".
3. Press "Design a machine". The workbench opens with a starter, which misses the line by 14.57 mm and scores 15.07.
4. Type these nine numbers over the starter's, with Enter after each. They make Chebyshev's lambda, which misses by 5.50 and scores 6.00.

   | Part | Numbers |
   |-|-|
   | P1 | x 140, y 60 |
   | P2 | x 200, y 60 |
   | C | 30 from P1 |
   | J1 | 75 from C, 75 from P2 |
   | J2 | 150 from C, 75 from J1 |

5. Press "Trim to the target". The pen is now down only from 90° to 270°, so it misses by 0.15 and scores 0.65.
6. Press "Publish", type the title "Lambda", and press "Publish for good". The entry has rank 1, and is by Admin #1.

The *miss* is the average gap between the drawing and the target. A *score* is the miss plus a price for each bar, which the host sets. Here that's five bars at 0.10. The lowest score wins, and a tie goes to fewer bars and then to the earlier entry. "How it works", in the top bar, explains the rest.

Anyone can join as a player, with a mailed code that `stet run` prints. On the People screen, a host can invite players and disable them. An admin also makes hosts there, and can demote or disable other admins. The server starts with no settings too, but then nobody can post a contest.

## What's proved and what's only tested
`stet prove` checks the proofs, and `stet test --scripts` runs the tests. What's proved holds for every input, whenever a call returns. What's tested holds for the cases that were tried.

The rules about saved data are proved for every change that this release makes, if Stet's store works as it says. They don't cover rows that an earlier release saved. A server that refused everything would keep them too, so it's the tests that show that a fair request is accepted.

### Machines
A joint's *anchors* are the two points that it hangs from. If those are two pivots, or the ends of one bar, the joint makes a rigid *plate* with them. A *stroke* is the part of a turn that the pen is down for.

- **Bars keep their lengths, and joints don't flip.** It's proved that at each whole degree the crank points at that angle, every bar is within 0.001 mm of its length, and every joint is on the side that its designer chose. A joint stays at least 0.499 mm from the line through its anchors, except in a plate, which may be flat to within rounding. It's only tested that no jam or flip is missed between two whole degrees. Stet's sine and cosine are trusted.
- **A jam is real.** It's proved that a machine gets to every whole degree, or else is stopped with a report that names a joint and an angle. If that says "jams", the joint is stuck there or within the degree before, to within 0.00001 mm, and for the reason that's given. A flat plate isn't taken for a jam. It's only tested that rounding leaves such a plate flat, to within the 0.00000001 mm that this needs.
- **The only other report is "moves too suddenly to follow".** It's proved that this is given just when the program's own count of closer looks passes 1,500 for jams, or 10,000 for the pen. It's only tested that those are counted fairly, so that an ordinary machine isn't refused this way.
- **A machine that stops can't be published.** It's proved that it gets no miss, even if its pen is up where it stops, that any other machine gets one, and that an entry is saved with its own machine's. How the miss is measured is only tested, and so is the rule that a stroke makes no difference to where a machine stops.
- **The line that's scored is the pen's.** It's proved that it joins places where the pen really is while it's down. They run in order from the stroke's start to its end, and include each of its whole degrees. It's only tested that between those places the line is within 0.1 mm of the pen and leaves nothing out, and that whole degrees alone are used when they make the same drawing.
- **Trimming never makes a machine worse.** It's proved that "Trim to the target" changes nothing but the stroke, and only if that lowers the miss. It's only tested that it finds the right stroke, and trims whenever that one is better.

### Contests and entries
- **The ranking is fair.** It's proved that it has each of the contest's entries once and no others, with their own misses and bars, in order of score at that contest's price, then bars and age. Nobody is above an entry that's at least as close with fewer bars. The ranks and scores that are then sent to the page are only tested, and so is the rank that the workbench foretells.
- **A contest's terms are fixed.** It's proved that only a host or an admin posts a contest, and that only its own host or an admin edits it. Its target, its price and whether its pen may lift never change. Once it has closed, it takes no entries and can't be edited. Telling that it has closed is only tested. So is saving that within seconds of the deadline, which keeps a clock that's set back from reopening it.
- **The pen stays down where it has to.** It's proved that such a contest takes no entry that lifts it. It's only tested that such a draft shows no score or rank and says why, and that a contest from before the pen could lift keeps it down.
- **A published entry never changes.** It's proved that it's never changed or removed, and is in its publisher's name. It has the contest, machine and credits of one of their drafts, and uses that draft up. It's only tested that this is the draft that they chose, as they last saw it, and that the limits on drafts and entries hold.
- **A contest takes no twin of an entry that it has.** That's proved, but telling which machines are twins is only tested.

### Drafts and credits
- **A draft is private.** It's proved that only its owner changes a draft, and that queries and mutations can only open one through a function that refuses anyone else. It's only tested that they tell that function who is really calling, that no reply gives away what's in a draft, and that saving or deleting does what was asked, to that draft alone.
- **A copy credits the whole chain.** It's proved that a copy starts with the machine of the entry that was asked for, and credits that entry. A new draft only credits an entry if it has that entry's machine, or has the machine and credits of another of its owner's drafts. A draft never changes its contest or the entry that it credits. The credits run from that entry back to one that wasn't copied, skip nobody, and have each entry's title and designer. It's only tested that a draft or an entry is shown with its own credits, and that a list of drafts doesn't grow with their chains.
- **A duplicate matches its original.** It's proved that a player can only duplicate their own draft. The duplicate is theirs, is in the contest that they asked for, and has the original's machine and credits. Duplicating changes no other draft, and is refused if the saved machine isn't the one that they sent. It's only tested that the page offers the right contests, waits for a save and sends the machine that's showing. The tests also show that a request that's sent again makes no second draft, that duplicates count toward the limit, and that a stranger is told that there's no such draft.
- **A designer keeps their name.** It's proved that every entry's designer has a name, that from then on nobody changes or removes it, and that only a host or an admin sets anyone else's. It's only tested that those two can only rename or withdraw someone who hasn't accepted an invitation.
- **A designer's number tells them from a namesake.** It's proved that every new entry's designer has a number, which never changes and is nobody else's. A ranking and a credit give the designer's own number after the last #, whatever their name is. It's only tested that the name is spelled as it was saved, that numbers follow the order of first entries, counting those from earlier releases, and that the page keeps the number in sight.

Two rules aren't proved, but are checked at every change. A copy credits an earlier entry, which is also checked on the rows that a new release starts with. And a new designer's number is the next one, and goes to someone who has published.

### How it's tested
The motion and the miss are compared with a plain model, share/model.tests, which calls none of their code. Its random machines are of every size, with strokes and without, and have bars that only just reach or joints that whip round within a degree. The miss is also checked against answers that were worked out separately.

The page runs the same code for motion and scores. Apart from that and trimming, nothing about it is proved, including what it shows and whether it saves each change. Its tests, in src/scenes/, follow the example above, read back scores, ranks, reports and drawings, and try stale tabs, lost replies and outages. They try each kind of change on each way out of the workbench, and random saves from two tabs on a bad network. The scripts in test/ run the built server on the largest machines and on a chain of 1,000 copies, and open it in Chromium.

## Limits
- **Hosts are trusted.** One can enter their own contest and close it early, disable any player, undo an admin's ban, and choose an invited person's name for good.
- **Following the pen is an estimate.** Each degree is halved until the pen is within 0.01 mm of a straight line and no joint before it is near a limit or whipping round. A swerve that shows in none of those looks would be missed.
- **A machine that takes too much work to follow is refused as too sudden,** though it may go round. That's over 10,000 halvings in a turn for its pen, or over 1,500 for jams. It takes about five joints that each whip round faster than the last, so that rounding errors hide where the pen goes.
- **A machine that stops is drawn as far as the last whole degree** before the stop.
- **Trimming only tries the two strokes between the target's ends,** so another stroke may do better.
- **Entries from before the pen was followed keep their miss and their order.** One that drew a false edge keeps the place that this won, though it's now drawn as its pen goes, and a copy of it gets the true miss.
- **Only a twin in the same contest is refused.** That's a machine that matches number for number, apart from pivots that hold no bar and the order of a joint's two bars. Any other retyped machine is accepted with no credits, such as one that's moved by 0.1 mm, has a stroke that's a degree longer, has its pivots in another order or is in another contest, since two people can reach the same design. So "It wasn't copied from another entry." only means that nobody pressed Copy. Twins that are already published stay.
- **Another tab's change is known by its machine.** If it leaves just the machine that this tab last had, or one that this tab sent without getting an answer, the next save may replace it with no question.
- **Unsaved changes are only in their tab.** The browser is told to ask before that's closed or reloaded, but a phone may not, and signing out in another tab doesn't.
- **After a failed save, the notice "your text may not have been saved" can stay** until it's dismissed, even once the draft is saved.
- **On a slow connection, "Delete" takes a second press** if it comes straight after typing a length.
- **A host's name can spoil the layout.** One that's written right to left scrambles their contest's card, and a very long one makes the contest's screen wider than a phone.

## Where things are
- share/ has the machine, its motion, its score and the order of a ranking, which the page and the server both run. Start at machine.stet and motion.stet.
- src/ is the server. state.stet has the data and its rules, and access.stet says who may see what. earlier_release/ has two small stores that earlier releases saved, which tests upgrade.
- site/ is the page, with the drawings in src/drawing/ and the workbench in src/workbench/.
- NOTES.md has the rules in a user's words, and AGENTS.md has what to know before changing the code.

The page uses Stet's look, data_table, tree_view, zoomable, gestures, undo, drafts and several widgets.
- It leaves `Zoomable` on the workbench, where a drag has to move a point and the board has no edges. That uses extra/gestures with zoomable's buttons.
- It leaves data_table for the list of parts, since a pivot, the crank and a joint have different fields.
- It leaves panes, since the drawing has a fixed shape and is already as large as the window allows.
- It leaves sortable, since what a joint hangs from decides its order, and combobox, since there are at most 18 points to choose from.

## Putting it online
For a hosting service, run `stet release --verify --target x86_64-linux-gnu` and then `stet deploy docker`, which adds a Dockerfile and out/backup. Ship everything in out/, and give it these settings. `stet doc DEPLOY BACKUPS` has the rest.
- HOST=0.0.0.0 serves other machines, and PORT is 8080 by default. HOSTS lists the names that people call it by, separated by commas, such as notes.example.com or a router's nas.lan or nas.fritz.box. The server refuses any other, apart from an address or a local name such as localhost.
- STET_BEHIND_PROXY=https says that a proxy in front of it handles TLS. With no proxy, as on a local network, set it to `none`. Passwords and cookies then travel unencrypted.
- DATA is the folder that it saves in, which has to be on a disk that lasts. After the first start, set DATA_THERE=1, so that it won't start empty if that disk is missing. Back it up with `out/backup --from FOLDER --to NEW_FOLDER`, and never with cp.
- The first start on data from before designers had numbers gives them theirs. A release from before then won't start on that data, unless you let it drop the numbers, which the next upgrade gives out again in the same order.
- Data from before the pen could lift opens as it is. A release from before then won't start once a contest lets the pen lift or a draft has a stroke. To go back, restore a backup, since dropping the strokes would leave entries with misses that their whole loops didn't earn.
- ADMIN_EMAIL and ADMIN_PASSWORD add an admin. Use an address that's yours, since its mail can reset the password. If no admin can sign in, a new address adds another.
- SMTP is the mail relay's HOST:PORT, and SMTP_LOGIN is user:password@HOST if it needs a login. MAIL_FROM is the sender's address, and SITE_URL is where a mail's links lead.
