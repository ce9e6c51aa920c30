# Notes

## Open questions about the spec
None. The owner has settled these:
- **An early thaw needn't end the contest.** The operator can set the earliest day that counts as low, which amends the spec's seven-day rule (rule 2). A season that never sets it can still be ended by a week's thaw in October.
- **A player who is made an operator stays in the contest,** since the club needs stand-ins. The results show that they acted as operator (rule 8).
- **A confirmed peak is final, even after a typo,** such as 4100 for 410 that nobody notices for a week.
- **A member is a name as it's spelled** in the members' file. Two people with one name share a guess and can read it, and someone whose name is respelled can enter a second.
- **The server trusts its clock.** The entries end for good when the first guess or operator's command after the deadline is saved, even if the clock was wrongly ahead. Until then, setting the clock back reopens them.
- **Bare ground isn't 15% below a maximum of 0,** since a day has to read below the maximum.
- **A day with no reading breaks the seven in a row,** and the count starts again with the next reading.
- **If the maximum is read twice, the first day is the peak.**
- **A guess may be changed before the deadline,** and counts as submitted when it was changed.
- **"No log" means what the server prints.** The data folder holds the guesses. Only the server's account can read it, but it isn't encrypted.

## Rules that must always hold
1. Until the peak is confirmed, nobody learns my guess from a reply or the log, and no reply says how close any guess is.
2. The peak is confirmed exactly when seven days in a row, none before the earliest day, have read at least 15% below the season's maximum. Only adding a reading can confirm it. A new high starts the count again, and a confirmed peak is final.
3. I hold at most one guess, and only I can change it. Nobody can enter or change one after the deadline, or once the guesses are revealed.
4. The results show every guess. The closest depth wins, then the closest date, and then the earlier submission.
5. A guess, a reading or an earliest day that the server has acknowledged is never lost, whatever restarts it.
6. Only the operator can change the readings, the deadline or the earliest day.
7. No member or stranger can keep me out by holding connections open.
8. A guess is marked in the results exactly when its owner acted as operator, and the mark changes nobody's rank.

## Other rules
- No guess is accepted until the operator sets a deadline, and one that arrives exactly at the deadline is late.
- The operator can move the deadline to any future time, until it passes. Once a guess or an operator's command has arrived after it, and the disk could save that, setting the server's clock back doesn't reopen the entries.
- A peak that's confirmed before the deadline closes the entries.
- A reading dated before the earliest day is never a low day. It's still listed, and can still be the high and the peak.
- The operator can set or move the earliest day until the peak is confirmed, even after the deadline. It may be in the future, and has to be later than the latest reading, so setting it puts any partial count back to 0. Retracting readings leaves it where it is.
- Sending the same guess again keeps its place in a tie.
- An operator can't guess, and sees no more of the guesses than a player does. A name is an operator's if any of its lines in the members' file has role 1.
- A member has acted as operator once a `deadline`, `earliest`, `add` or `retract` of theirs is accepted, before or after they guessed. That stays if the reading is retracted, their role changes back or their name leaves the list. Holding the role or being refused doesn't count, and a command that a build without the mark accepted may not.
- A guess belongs to a name, as it's spelled in the members' file. It survives a new token, and is still ranked if the name is taken off the list.
- Readings are added in order of date, for days that have begun in some time zone. To mend an earlier day or fill a gap, retract back to it and add the later days again.
- The reading that confirms the peak can't be retracted, since the guesses are out. No more readings are taken after it.
- A depth is from 0 to 99,999.9 mm. A finer one is refused and not rounded, and so is a negative one from a drifting sensor.
- A season holds at most 10,000 readings, and a line at most 1,024 bytes.
- Any error before sign-in closes the connection, and so does the next use of a token that's been taken off the list.
- A member may have ten connections open, and clients who haven't signed in may have half of the server's between them. One more closes the oldest of theirs, with a `bye`.
- A connection that's idle for ten minutes is closed, unless it's watching. A watcher who reconnects catches up with `readings`.
- After `error unsure`, a change may or may not have been saved. It's safe to send it again, but a refusal then doesn't mean that the first try failed, so check with `mine` or `status`.
