# Notes

## Rules that must always hold

### Who may do what
- A visitor sees nothing but the sign-in screens. Anyone may join, as a player.
- A player sees every contest and every published entry. They design, copy and publish in their own name only.
- Nobody but its owner can see, change or duplicate a draft, not even an admin. Anyone else gets the answer for a draft that doesn't exist.
- A host is a player who may also post contests. A contest is changed only by its own host or by an admin.
- An admin gives out roles. Only hosts and admins see email addresses.

### Machines
- A machine has fixed pivots and exactly one crank, and each joint hangs from two different, earlier points.
- Bars keep their lengths, and a joint never flips to its mirror position.
- The line that's drawn and scored is all that the pen draws while it's down, and nothing else. It's within 0.1 mm of where the pen really goes.
- A machine that can't go on stops, whether its pen is up or down, and can't be published. Its report gives the angle and the joint. The cause is either a real jam or a move that's too sudden to follow, which is never called a jam.

### Contests and entries
- A contest's target, its price for a bar and whether it lets the pen lift never change. One that doesn't let it lift has no entry that does.
- A contest that has closed takes no more entries, and never opens again, even if the server's clock is set back.
- A contest doesn't take a twin of a machine that it already has. Twins match number for number, stroke included, once pivots that hold no bar are left out, whichever of a joint's two bars is written first, with its side turned to match.
- An entry's score is worked out by the server, from the machine itself.
- Nobody ranks above an entry that is at least as close and has fewer bars.
- A published entry is never changed or removed, even a rude one.
- A draft stays in the contest that it was started for, and is published there.
- A copy starts with the machine of the entry that it credits, stroke included, in any contest. It credits the whole chain of earlier designers, and its owner can't drop the credit.
- A duplicate is its owner's alone. It starts with its original's machine, stroke included, and has just its original's credits, in any contest and however much the original has changed. Duplicating never changes the original, and one press makes one draft at most.
- Two different designers never look the same in a ranking or a credit, though names may repeat. Each has a number, from 1, in the order of their first published entry across all contests. From that entry on, nobody changes or removes their name or their number.

### Work in progress
- A change that the workbench has taken is saved, or stays on the screen marked "Not saved" until its player gives it up, even if the draft is published or deleted in another tab.
- The workbench blames another tab only if another tab or device has changed the draft, and never overwrites such a change without asking which to keep.
- A host's unposted target is never lost without warning.

## Other rules

### Contests
- The board is 400 by 300 mm, with y pointing up, and measurements go to a tenth of a millimeter. Pivots and targets are on the board, and joints may swing off it.
- A target has 2 to 60 points, and is either open or a loop. A click on the board adds a point, to the nearest 5 mm.
- "The pen may lift" starts unticked. The ready-made straight line ticks it, and swapping that line for another shape unticks it.
- "Post a contest" keeps the whole form on the host's device, for that host alone, until it's posted or discarded, and puts it back when they return. A second tab offers to continue it. One that isn't opened for six months is erased.
- A contest closes at its deadline, if it has one, or when its host closes it. Until then its title, brief and deadline can be edited. It's never deleted.
- The miss is the average distance from 200 evenly spaced points on each path to the other path, to a hundredth of a millimeter. A price of 0 ranks by closeness alone.
- A player has at most 50 drafts, counting duplicates, and 100 entries in each contest.

### Machines
- A machine has up to 6 pivots and 12 joints, and a bar is 2 to 300 mm long. The crank is one bar, and each joint is two. Bars may cross.
- The crank turns about the first pivot, counterclockwise from the right. The pen is on its tip or on a joint.
- The pen is down all the way round, as it is in a new design, or for one stroke. That runs counterclockwise from one whole degree to a different one, both from 0 to 359, through 0° if need be and with both ends included. Nothing joins its ends, and lifting costs no bars.
- A joint jams if its bars can't meet, if it comes within 0.5 mm of the line through its two anchors without being a plate, or if those come within 0.5 mm of each other. A jam between two steps is reported at the later one, and the machine is drawn where it's stuck. If several joints jam within one step, one of them is named.
- If the straight lines between the pen's places at whole degrees and the pen's real path are each within 0.05 mm of the other, those lines are what's drawn and scored. That's measured over the stroke alone.
- On the workbench, an entry and a contest's leader, the way that a lifted pen goes is faint and is named in the legend, and the pen looks lifted there. Thumbnails and "Show the gaps" use only the stroke.

### The workbench
- It marks the angle of a stop on the crank's circle, and its report can turn the crank there. For a twin, it names the first entry that has the machine, in place of a rank.
- A draft for a closed contest can be worked on. So can one that lifts its pen where that has to stay down, but it has no score or rank. The workbench and the lists of drafts say why, and one button puts the pen down all the way round, keeping the credits. In such a contest, the workbench doesn't offer to lift it.
- A stroke's angles are typed, or its ends are dragged along the pen's path. An angle that's typed while the other is blank or the same isn't saved, and waits in its field for the other. If a point lies on an end, the point is dragged by its pin and the end by the ring around that.
- "Trim to the target" is for an open target, where the pen may lift. It finds the whole degree at which the pen is nearest to each end of the target, the lower one in a tie. Of the two strokes between those it takes the one with the lower miss, or in a tie the one that starts lower. If that's no better than the present miss, or the angles are equal, or the machine stops, it changes nothing and says why.
- Turn, Mirror, Enlarge and Shrink work about the middle of the box around the stroke, and keep the same piece of the curve drawn, so Turn and Mirror change its angles. Resizing rounds each measurement to a tenth. A flat plate on a bar stays flat, but a machine that only just went round may jam.
- A draft is saved at each change. A save that's never answered leaves it "Not saved", even if it arrived, until the next change, Undo or "Save again" is answered. If the draft has gone, unsaved changes stay below a message that says so, and can no longer be saved.
- A link or Back first enters a number that has been typed, and waits for the save. It isn't followed if that fails. Once the next screen has begun to load, the workbench is dimmed and takes no changes.
- "Duplicate" takes any machine, even one that jams, and opens it as a draft like any other, with nothing to undo and judged by its own contest.
  - It offers the draft's own contest, even if that has closed, and then each other open one, newest first. One that closes just as it's chosen still gets the duplicate.
  - It waits for a save that's on its way, and tries again one that has failed. If that fails, or another tab has changed the machine unseen, nothing is duplicated and the workbench says why.
  - A change that's made meanwhile belongs to the original. If that can't be saved, or the player has gone to another screen, the duplicate is made but isn't opened.

### Entries and credits
- An entry can be copied to its own contest, even if that has closed, or to any other. The page offers the open ones, newest first.
- A list of drafts names only the entry that each was copied from. The workbench, the publishing dialog and the entry give the whole chain.
- In the family tree, a copy says which entry of the contest it was copied from, and entries that share a title also give their numbers, as in "Lambda (entry 7)". Rows wrap, and stop indenting when they run short of room.
- A designer's number follows their name, as in "Ann #2", wherever an entry's designer is named and on the People screen. It's drawn as a badge, and the People screen says who hasn't published, so a name such as "Ann #2" can't pass for one. A designer's name is shown without the invisible characters that turn text round.
- A disabled designer's entries and credits stay.
- If an entry from an earlier release is now found to jam or to be too sudden, its drawing stops there and reports that. A copy of it is judged afresh.
