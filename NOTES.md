# Notes

## Open questions
None.

## Rules that must always hold

### Who may do what
- A visitor sees nothing but the sign-in screens. Anyone may join, as a player.
- A player sees every contest and every published entry. They design, copy and publish in their own name only.
- Nobody but its owner can see or change a draft, not even an admin.
- Only its owner can duplicate a draft, and the duplicate is theirs alone. Anyone else gets the answer for a draft that doesn't exist.
- A host is a player who may also post contests. A contest is changed only by its own host or by an admin.
- An admin gives out roles. Only hosts and admins see email addresses.

### Machines
- A machine has fixed pivots and exactly one crank, and each joint hangs from two different, earlier points.
- Bars keep their lengths.
- A joint never flips to its mirror position.
- The line that's drawn and scored is the one that the pen draws. It's within 0.1 mm of where the pen really goes, and leaves none of that out.
- All that the pen draws while it's down is scored, and nothing else is.
- A machine that can't go on stops, and the jam is reported with its angle and its joint.
- Whatever is called a jam is a real one, with its angle and joint. The only other reason to stop a machine is that it's too sudden to follow.

### Contests and entries
- A contest's target and its price for a bar never change.
- Whether a contest lets the pen lift never changes, and one that doesn't has no entry that lifts it.
- A contest that has closed takes no more entries, and never opens again, even if the server's clock is set back.
- A published machine goes all the way round, whether its pen is up or down. One that jams, or is too sudden to follow, can't be published.
- A contest doesn't take a machine that it already has. Two are the same if they match number for number once pivots that hold no bar are left out, whichever of a joint's two bars is written first, with its side turned to match. Machines that differ only in their stroke aren't the same.
- An entry's score is worked out by the server, from the machine itself.
- Nobody ranks above an entry that is at least as close and has fewer bars.
- A published entry is never changed or removed.
- A draft stays in the contest that it was started for, and is published there.
- Pressing Copy starts a draft with the machine of the entry that it credits, stroke included, in any contest.
- Every copy credits the whole chain of earlier designers, and its owner can't drop the credit.
- A duplicate starts with its original's machine, stroke included, and has just its original's credits, in any contest. So a duplicate of a copy keeps them all, however much the copy has changed.
- Duplicating never changes the original, and one press makes one draft at most.
- Once someone has published, their name is never changed or removed, by them or by anyone else.
- Two different designers never look the same in a ranking or a credit. Each has a number, from 1, in the order of their first published entry across all contests, and it never changes.

### Work in progress
- A change that the workbench has taken is saved, or stays on the screen marked "Not saved" until its player gives it up.
- The workbench blames another tab only if another tab or device has changed the draft, and never overwrites such a change without asking.
- A host's unposted target is never lost without warning.

## Other rules
- The board is 400 by 300 mm, with y pointing up, and measurements go to a tenth of a millimeter. Pivots and targets are on the board, and joints may swing off it.
- A target has 2 to 60 points, and is either open or a loop. A click on the board adds a point, to the nearest 5 mm.
- "Post a contest" keeps the whole form on the host's device until it's posted or discarded, and puts it back when they return. A second tab offers to continue it. One that isn't opened for six months is erased.
- A machine has up to 6 pivots and 12 joints, and a bar is 2 to 300 mm long. The crank is one bar, and each joint is two. Bars may cross.
- The crank turns about the first pivot, counterclockwise from the right. The pen is on its tip or on a joint.
- The pen is down all the way round, as it is in a new design, or for one stroke. That runs counterclockwise from one whole degree to a different one, both from 0 to 359, through 0° if need be and with both ends included. Nothing joins its ends, and lifting costs no bars.
- A host chooses whether the pen may lift as they post a contest. The box starts unticked. The ready-made straight line ticks it, and swapping that line for another shape unticks it. Contests, entries and drafts from before the pen could lift keep it down.
- A joint jams if its bars can't meet, if it comes within 0.5 mm of the line through its two anchors, or if those come within 0.5 mm of each other. A jam between two steps is reported at the later one, and the machine is drawn where it's stuck. If several joints jam within one step, one of them is named.
- Between two steps, the crank looks closer wherever a joint is near a limit or whips round. It also looks closer wherever the pen's path bends. A machine that needs over 1,500 looks for jams in a turn, or over 10,000 for its pen, is too sudden to follow. It's stopped, with a report such as "J9 moves too suddenly to follow at 141°", which never calls that a jam.
- If the straight lines between the pen's places at whole degrees and the pen's real path are each within 0.05 mm of the other, those lines are what's drawn and scored. That's measured both ways, and over the stroke alone. A machine that stops is drawn as far as the last whole degree before that.
- The workbench marks the angle of a stop on the crank's circle, and its report can turn the crank there.
- On the workbench, an entry and a contest's leader, the way that a lifted pen goes is faint and is named in the legend, and the pen looks lifted there. Thumbnails and "Show the gaps" use only the stroke.
- If a joint's anchors are two pivots, or are joined by a bar, the three are a rigid plate, which may be flat.
- The miss is the average distance from 200 evenly spaced points on each path to the other path, to a hundredth of a millimeter.
- A score is the miss plus a price for each bar, which the host sets. A price of 0 ranks by closeness alone.
- The lowest score wins. A tie goes to fewer bars, and then to the earlier entry.
- A contest closes at its deadline, if it has one, or when its host closes it. Until then its title, brief and deadline can be edited. It's never deleted.
- If a machine is already in the contest, the workbench names the first entry that has it, in place of a rank. Twins that an earlier release published stay.
- Any other retyped machine is accepted, in another contest too, since two people can reach the same design. An entry with no credits says "It wasn't copied from another entry."
- A host may enter their own contest, like any player.
- No entry can be taken down, even a rude one. A host can only disable its designer's account.
- An entry keeps the miss and the rank that an earlier release gave it, though it's drawn as its pen really goes. If it's now found to jam or to be too sudden, its drawing stops there and reports that. A copy of it is judged afresh.
- An entry can be copied to any contest. A draft for a closed contest can be worked on, but not published.
- Where the pen has to stay down, the workbench doesn't offer to lift it. A copy that lifts it can be worked on, but has no score or rank and can't be published. The workbench and the lists of drafts say why, and one button puts the pen down all the way round, keeping the credits.
- A stroke's angles are typed, or its ends are dragged along the pen's path. An angle that's typed while the other is blank or the same isn't saved, and waits in its field for the other. If a point lies on an end, the point is dragged by its pin and the end by the ring around that.
- "Trim to the target" is for an open target, where the pen may lift. It finds the whole degree at which the pen is nearest to each end of the target, the lower one in a tie. Of the two strokes between those it takes the one with the lower miss, or in a tie the one that starts lower. If that's no better than the present miss, or the angles are equal, or the machine stops, it changes nothing and says why.
- Turn, Mirror, Enlarge and Shrink work about the middle of the box around the stroke, and keep the same piece of the curve drawn, so Turn and Mirror change its angles.
- Resizing a whole machine rounds each measurement to a tenth. A flat plate on a bar stays flat, but a machine that only just went round may jam.
- A draft is saved at each change, and publishing uses it up. If two tabs change it at once, the later one asks which to keep.
- A save that's never answered leaves the workbench "Not saved", even if it arrived, until the next change, Undo or "Save again" is answered.
- A link or Back first enters a number that has been typed, and waits for the save. It isn't followed if that fails. Once the next screen has begun to load, the workbench is dimmed and takes no changes.
- If a draft is published or deleted in another tab, a workbench that has unsaved changes stays, below a message that says so, though they can no longer be saved.
- "Duplicate" offers the draft's own contest, even if that has closed, and then each other open contest, newest first. One that closes just as it's chosen still gets the duplicate. Any machine can be duplicated, even one that jams. The duplicate opens with nothing to undo, and is a draft like any other, judged by its own contest.
- Duplicating waits for a save that's on its way, and tries again one that has failed. If the save fails, or another tab has changed the machine unseen, nothing is duplicated and the workbench says why. A change that's made while the duplicate is on its way belongs to the original. If that can't be saved, or the player has gone to another screen, the duplicate is made but isn't opened.
- In the family tree, a copy says which entry of the contest it was copied from, and entries that share a title also give their numbers, as in "Lambda (entry 7)". Rows wrap, and stop indenting when they run short of room.
- A list of drafts names only the entry that each was copied from. The workbench, the publishing dialog and the entry give the whole chain.
- A player has at most 50 drafts, counting duplicates, and 100 entries in each contest.
- Names may repeat. A designer's number follows their name, as in "Ann #2", wherever an entry's designer is named and on the People screen. It's drawn as a badge, and the People screen says who hasn't published, so a name such as "Ann #2" can't pass for one. A designer's name is shown without the invisible characters that turn text round.
- Hosts can invite players and disable them. Someone who is invited keeps the name that the host typed. A disabled designer's entries and credits stay.
