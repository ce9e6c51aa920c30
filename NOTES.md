# Notes

## Open questions about the spec
- **Should an early thaw end the contest?** If October's first 20 mm melts for a week, the seven-day rule holds, so the peak is confirmed, even before the entry deadline. The spec says "exactly when", so there's no least depth or earliest date. The operator can avoid this by starting the readings once the snow has settled.
- **Should the operator be able to undo a confirmation that a typo caused?** If 410 is typed as 4100 and nobody notices for a week, the peak is confirmed at 4100. So it is if a typo makes the seventh low day. Here that's final, since the guesses are out. The server could refuse an unlikely jump until it's repeated, or allow corrections with the guesses frozen.
- **Is bare ground 15% below a maximum of 0?** Here it isn't, since a day has to read below the maximum. Otherwise a week without snow would confirm a peak of 0.
- **Does a day with no reading break the seven in a row?** Here it does, and the count starts again with the next reading.
- **Which day is the peak if the maximum is read twice?** Here it's the first, since the second isn't a new high.
- **May a guess be changed before the deadline?** Here it may, and it counts as submitted when it was changed.
- **Does "no log" include the saved data?** Here it means what the server prints. The data folder has to hold the guesses to survive a restart. Only the server's account can read it, but it isn't encrypted.
- **Who is a member?** The spec has no sign-up, and an open one would give a person many guesses. So the club lists its members and their tokens in a file, and a member is a name as it's spelled there. Two people with one name share a guess and can read it, and someone whose name is respelled can enter a second. The alternative is a member's number that never changes.
- **Should a player who is made an operator stay in the contest?** Here their guess is still ranked, though they now enter the readings and could make it win. It could be left out, or marked in the results.
- **What if the server's clock is wrong around the deadline?** Here the entries end for good when the first guess or operator's command after the deadline is saved. Until then, setting the clock back reopens them, even if `status` has said that they're closed. And a command that arrives while the clock is wrongly ahead ends them early, with no way back. Saving the end on a timer would narrow the first risk and widen the second, and letting the operator reopen them would bend rule 3.

## Rules that must always hold
1. Until the peak is confirmed, nobody learns my guess from a reply or the log, and no reply says how close any guess is.
2. The peak is confirmed on the seventh day in a row that reads at least 15% below the season's maximum, never sooner or later. A new high starts the count again, and a confirmed peak is final.
3. I hold at most one guess, and only I can change it. Nobody can enter or change one after the deadline, or once the guesses are revealed.
4. The results show every guess. The closest depth wins, then the closest date, and then the earlier submission.
5. A guess or a reading that the server has acknowledged is never lost, whatever restarts it.
6. Only the operator can change the readings or the deadline.
7. No member or stranger can keep me out by holding connections open.

## Other rules
- No guess is accepted until the operator sets a deadline, and one that arrives exactly at the deadline is late.
- The operator can move the deadline to any future time, until it passes. Once a guess or an operator's command has arrived after it, and the disk could save that, setting the server's clock back doesn't reopen the entries.
- A peak that's confirmed before the deadline closes the entries.
- Sending the same guess again keeps its place in a tie.
- An operator can't guess, and sees no more of the guesses than a player does. A name is an operator's if any of its lines in the members' file has role 1.
- A guess belongs to a name, as it's spelled in the members' file. It survives a new token, and is still ranked if the name is taken off the list.
- Readings are added in order of date, for days that have begun in some time zone. To mend an earlier day or fill a gap, retract back to it and add the later days again.
- The reading that confirms the peak can't be retracted, since the guesses are out. No more readings are taken after it.
- A depth is from 0 to 99,999.9 mm. A finer one is refused and not rounded, and so is a negative one from a drifting sensor.
- A season holds at most 10,000 readings, and a line at most 1,024 bytes.
- Any error before sign-in closes the connection, and so does the next use of a token that's been taken off the list.
- A member may have ten connections open, and clients who haven't signed in may have half of the server's between them. One more closes the oldest of theirs, with a `bye`.
- A connection that's idle for ten minutes is closed, unless it's watching. A watcher who reconnects catches up with `readings`.
- After `error unsure`, a change may or may not have been saved. It's safe to send it again, but a refusal then doesn't mean that the first try failed, so check with `mine` or `status`.
