# Notes

## Open questions
The brief is silent on these. Each says what the app does today.
- **How do closeness and bars weigh against each other?** A score is the average miss plus a price for each bar, which the host sets. A price of 0 ranks by closeness alone, with bars breaking ties.
- **Can a rude entry be taken down?** No, since a published entry never changes. A host can only disable its designer's account.
- **Is it a copy if someone types in another person's machine by hand?** The app can't tell. It only refuses a machine that is already in the contest, number for number.

## Rules that must always hold

### Who may do what
- A visitor sees nothing but the sign-in screens. Anyone may join, as a player.
- A player sees every contest and every published entry. They design, copy and publish in their own name only.
- Nobody but its owner can see or change a draft, not even an admin.
- A host is a player who may also post contests. A contest is changed only by its own host or by an admin.
- An admin gives out roles. Only hosts and admins see email addresses.

### Machines
- A machine has fixed pivots and exactly one crank, and each joint hangs from two different, earlier points.
- Bars keep their lengths.
- A joint never flips to its mirror position.
- A machine that can't go on stops, and the jam is reported with its angle and its joint.

### Contests and entries
- A contest's target and its price for a bar never change.
- A contest that has closed takes no more entries, and never opens again.
- A machine that jams can't be published.
- An entry's score is worked out by the server, from the machine itself.
- Nobody ranks above an entry that is at least as close and has fewer bars.
- A published entry is never changed or removed.
- Every copy credits the whole chain of earlier designers, and its owner can't drop the credit.
