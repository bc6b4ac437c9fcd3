# The Linkage Drawing Contest

A host posts a target path. Players connect bars and pivots so that one turning crank draws it, by typing measurements or dragging points, and see the score or the jam as they go. If the host allows it, the pen can lift for the way back, and only its stroke is scored. A draft can be duplicated, to try an idea or to enter another contest. Published entries are ranked by closeness and number of bars. Anyone may copy one and improve it, and the copy credits every designer before it.

    ADMIN_EMAIL=you@example.com ADMIN_PASSWORD=a-long-password stet run --watch

Open http://127.0.0.1:8081, sign in with those, and post a contest. Anyone can join as a player, with a mailed code that `stet run` prints. On the People screen an admin makes hosts, and can demote or disable other admins. The server also starts with no settings, but then nobody can post. It's written in Stet, and `stet run --watch` and the tests need Node 22.15 or later.

## What's proved
`stet prove` shows the rules on the left for every input, whenever a call returns. The rules about saved data hold for every change that this release makes, if Stet's store works as it says. They don't cover rows that an earlier release saved. A server that refused everything would keep them too, so it's the tests that show that a fair request is accepted.

A joint's *anchors* are the two points that it hangs from. If those are two pivots, or the ends of one bar, the joint makes a rigid *plate* with them. A *stroke* is the part of a turn that the pen is down for, and the *miss* is the average gap between the drawing and the target.

| Proved | Only tested |
|-|-|
| At each whole degree, the crank points at that angle, every bar is within 0.001 mm of its length, and every joint is on the side that its designer chose. A joint stays at least 0.499 mm from the line through its anchors, except in a plate, which may be flat to within rounding | That no jam or flip is missed between two whole degrees (see Limits). Stet's sine and cosine are trusted |
| A machine gets to every whole degree, or else it's stopped with a report that names a joint and an angle. If that says "jams", the joint really is stuck there or within the degree before, to within 0.00001 mm: its anchors are too far apart or too close, whichever is reported. A flat plate isn't taken for a jam | That rounding leaves a flat plate flat, to within the 0.00000001 mm that this needs |
| The only other report is "moves too suddenly to follow". It's given just when the program's own count of closer looks passes 1,500 for jams, or 10,000 for the pen | That those looks are counted fairly, so that an ordinary machine is never refused this way |
| A machine that stops gets no miss and can't be published, even if its pen is up where it stops. Any other gets a miss, and an entry is saved with its own machine's | How the miss is measured. That a stroke makes no difference to where a machine stops |
| The line that's scored joins places where the pen really is while it's down. They run in order from the stroke's start to its end, and include each of its whole degrees | That between those places the line is within 0.1 mm of the pen, and leaves nothing out. That whole degrees alone are used when they make the same drawing |
| A contest where the pen stays down takes no entry that lifts it | That such a draft shows no score or rank, and says why. That a contest from before the pen could lift keeps it down |
| "Trim to the target" changes nothing but the stroke, and only if that lowers the miss | Which stroke it finds, and that it trims whenever that one is better |
| A contest's ranking has each of its entries once and no others, with their own misses and bars. It's in order of score at that contest's price, then bars and age. Nobody is above an entry that's at least as close with fewer bars | The ranks and scores that are then sent to the page |
| A published entry is never changed or removed, and is in its publisher's name. It has the contest, machine and credits of one of their drafts, and uses that draft up | That it's the draft that they chose, as they last saw it. The limits on drafts and entries |
| A contest takes no twin of an entry that it has | Telling which machines are twins (see Limits) |
| A copy starts with the machine of the entry that was asked for, and credits that entry. A draft never changes its contest or the entry that it credits. The credits run from that entry back to one that wasn't copied, skip nobody, and have each entry's title and designer | That a draft or an entry is shown with its own credits, and that a list of drafts doesn't grow with their chains |
| A player can only duplicate their own draft. The duplicate is theirs, is in the contest that they asked for, and has the original's machine and credits. Duplicating changes no other draft, and is refused if the saved machine isn't the one that they sent | That the page waits for a save and sends the machine that's showing, and which contests it offers. That a request that's sent again makes no second draft, that duplicates count toward the 50, and that a stranger is told that there's no such draft |
| A new draft only credits an entry if it has that entry's machine, or has the machine and credits of another of its owner's drafts | |
| Every entry's designer has a name, and from then on nobody changes or removes it. Only a host or an admin sets anyone else's name | That they can only rename or withdraw someone who hasn't accepted an invitation |
| Every new entry's designer has a number, which never changes and is nobody else's. A ranking and a credit give the designer's own number, after the last #, whatever their name is | That the name before it is spelled as it was saved. That numbers follow the order of first entries, counting those from earlier releases. That the page keeps the number in sight |
| Only a host or an admin posts a contest, and only its own host or an admin edits it. Its target, its price and whether its pen may lift never change. A closed contest takes no entries, and can't be edited | Telling that a contest is closed, whether by its host or by its deadline. That this is saved within seconds of the deadline, so that a clock that's set back can't reopen it |
| Only its owner changes a draft. Queries and mutations can only open one through a function that refuses anyone else | That they tell that function who is really calling, and that no reply gives away what's in a draft. That saving or deleting does what was asked, to that draft alone |

Two rules aren't proved, but are checked at every change. A copy credits an earlier entry, which is also checked on the rows that a new release starts with. And a new designer's number is the next one, and goes to someone who has published.

The motion and the miss are compared with a plain model, share/model.tests, which calls none of their code. Its random machines have up to 6 pivots, 12 joints and a 300 mm crank, with bars that often only just reach or fold, and its targets have up to 60 points. Others whip round within a degree, some past a joint that's set to jam on the way. Each kind is tried with a stroke too, which is often tiny, nearly whole or ends at 0°. The model creeps after the pen a tenth of a millimeter at a time, and the line is compared with that both ways. The miss is also checked against answers that were worked out separately.

The page runs the same code for motion and scores. Apart from that and trimming, nothing about it is proved, including what it shows and whether it saves each change. Its tests, in src/scenes/, read back scores, ranks, reports and drawings, and try stale tabs, lost replies and outages. They try each kind of change on each way out of the workbench, and draw random saves from two tabs on a bad network, ways of filling in and leaving a host's form, and family trees on screens of any width. The pen's path is pressed at random places, at any zoom. `stet test --scripts` also runs the built server, on the largest machines, with strokes and without, on a chain of 1,000 copies with duplicates at its end, and in Chromium.

## Limits
- **Following the pen is an estimate.** Each degree is halved until the pen is within 0.01 mm of a straight line and no joint before it is near a limit or whipping round. A swerve that shows in none of those looks would be missed.
- **A machine that takes too much work to follow is refused as too sudden,** though it may go round. That's over 10,000 halvings in a turn for its pen, or over 1,500 for jams. It takes about five joints that each whip round faster than the last, so that rounding errors hide where the pen goes.
- **A machine that stops is drawn as far as the last whole degree** before the stop.
- **Trimming only tries the two strokes between the target's ends,** so another stroke may do better.
- **Entries from before the pen was followed keep their miss and their order.** One that drew a false edge keeps the place that this won, though it's now drawn as its pen goes, and a copy of it gets the true miss.
- **Only a twin in the same contest is refused.** That's a machine that matches number for number, apart from pivots that hold no bar and the order of a joint's two bars. Any other retyped machine is accepted with no credits, such as one that's moved by 0.1 mm, has a stroke that's a degree longer, has its pivots in another order or is in another contest, since two people can reach the same design. So "It wasn't copied from another entry." only means that nobody pressed Copy. Twins that are already published stay.
- **Another tab's change is known by its machine.** If it leaves just the machine that this tab last had, or one that this tab sent without getting an answer, the next save may replace it with no question.
- **Unsaved changes are only in their tab.** The browser is told to ask before that's closed or reloaded, but a phone may not, and signing out in another tab doesn't.

## Where things are
- share/ has the machine, its motion and its score, which the page and the server both run. Start at machine.stet and motion.stet. samples.tests draws the random machines and targets.
- src/ is the server. state.stet has the data and its rules, and access.stet says who may see what. earlier_release/ has two small stores that earlier releases saved, which tests upgrade.
- site/ is the page, with the drawings in src/drawing/ and the editor in src/workbench/.
- NOTES.md has the rules in a user's words, and the open questions. REVIEWS.md has what reviewers found.

The page uses Stet's look, data_table, tree_view, zoomable, gestures, undo, drafts and several widgets. It leaves these parts:
- `Zoomable` on the workbench, where a drag has to move a point and the board has no edges. That uses extra/gestures with zoomable's buttons.
- data_table for the list of parts, since a pivot, the crank and a joint have different fields.
- panes, since the drawing has a fixed shape and is already as large as the window allows.
- sortable, since what a joint hangs from decides its order, and combobox, since there are at most 18 points to choose from.

## Putting it online
For a hosting service, run `stet release --verify --target x86_64-linux-gnu` and then `stet deploy docker`, which adds a Dockerfile and out/backup. Ship everything in out/, and give it these settings. `stet doc DEPLOY BACKUPS` has the rest.
- HOST=0.0.0.0 serves other machines, and PORT is 8080 by default. HOSTS lists the names that people call it by, separated by commas, such as notes.example.com or a router's nas.lan or nas.fritz.box. The server refuses any other, apart from an address or a local name such as localhost.
- STET_BEHIND_PROXY=https says that a proxy in front of it handles TLS. With no proxy, as on a local network, set it to `none`. Passwords and cookies then travel unencrypted.
- DATA is the folder that it saves in, which has to be on a disk that lasts. After the first start, set DATA_THERE=1, so that it won't start empty if that disk is missing. Back it up with `out/backup --from FOLDER --to NEW_FOLDER`, and never with cp.
- The first start on data from before designers had numbers gives them theirs. A release from before then won't start on that data, unless you let it drop the numbers, which the next upgrade gives out again in the same order.
- Data from before the pen could lift opens as it is. A release from before then won't start once a contest lets the pen lift or a draft has a stroke. To go back, restore a backup, since dropping the strokes would leave entries with misses that their whole loops didn't earn.
- ADMIN_EMAIL and ADMIN_PASSWORD add an admin. Use an address that's yours, since its mail can reset the password. If no admin can sign in, a new address adds another.
- SMTP is the mail relay's HOST:PORT, and SMTP_LOGIN is user:password@HOST if it needs a login. MAIL_FROM is the sender's address, and SITE_URL is where a mail's links lead.
