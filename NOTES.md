# Notes

## Questions that the owner has settled
- **The middle guess stays hidden until the peak is confirmed,** even after the deadline, since a median would give guesses away (rule 1).
- **An early thaw needn't end the contest.** The operator can set the earliest day that counts as low, which amends the spec's seven-day rule (rule 2). A season that never sets it can still be ended by a week's thaw in October.
- **A player who is made an operator stays in the contest,** since the club needs stand-ins. The results show that they acted as operator (rule 8).
- **A confirmed peak is final, even after a typo,** such as 4100 for 410 that nobody notices for a week.
- **A member is a name as it's spelled** in the members' file. Two people with one name share a guess and can read it, and someone whose name is respelled can enter a second.
- **The server trusts its clock.** The entries end for good when the first guess or operator's command after the deadline is saved, even if the clock was wrongly ahead. Until then, setting the clock back reopens them.
- **Bare ground isn't 15% below a maximum of 0,** since a day has to read below the maximum.
- **A day with no reading breaks the seven in a row,** and the count starts again with the next reading.
- **If the maximum is read twice, the first day is the peak.**
- **A guess may be changed before the deadline,** and counts as submitted when it was changed.
- **"No log" means what the server prints.** The data folder holds the guesses. Only the server's account can read it, but it isn't encrypted.
- **A sheet that earns several refusals gets the first of these:** `not_operator`, `finished`, over 20,000 lines (`season_full`), `bad_sheet`, `too_old`, over 10,000 readings (`season_full`) and `overrun`.
- **Rows that are left out don't count toward the 10,000 readings,** since the sheet wouldn't leave them.
- **A line of over 1,024 bytes closes the connection in a sheet too,** even if it's a comment.

## Rules that must always hold
1. Until the peak is confirmed, nobody learns my guess from a reply or the log, and no reply says how close any guess is.
2. The peak is confirmed exactly when seven days in a row, none before the earliest day, have read at least 15% below the season's maximum. Only adding a reading or applying a sheet can confirm it. A new high starts the count again, and a confirmed peak is final.
3. I hold at most one guess, and only I can change it. Nobody can enter or change one after the deadline, or once the guesses are revealed.
4. The results show every guess. The closest depth wins, then the closest date, and then the earlier submission.
5. A guess, a reading, an applied sheet or an earliest day that the server has acknowledged is never lost, whatever restarts it.
6. Only the operator can change the readings, the deadline or the earliest day.
7. No member or stranger can keep me out by holding connections open, even when members hold most of them. The server may be full when signed-in members by themselves hold all or nearly all.
8. A guess is marked in the results exactly when its owner acted as operator, and the mark changes nobody's rank.
9. A sheet is applied whole, exactly as its preview showed, or not at all, whatever else is sent and whatever restarts the server.
10. After a sheet, the season stands just as if its readings had been added day by day under the present earliest day.
11. Until `apply`, a sheet changes nothing that any member can see.
12. The club's middle guess gives the true medians of the guessed depths and dates, and the true count of guesses.
13. The middle guess isn't an entry, and changes nobody's rank.
14. A sheet never adds a day that's over 180 days before the earliest day.
15. After `error unknown`, `apply` makes no change that I previewed earlier on that connection.

## Other rules
- No guess is accepted until the operator sets a deadline, and one that arrives exactly at the deadline is late.
- The operator can move the deadline to any future time, until it passes. Once a guess or an operator's command has arrived after it, and the disk could save that, setting the server's clock back doesn't reopen the entries. `load` and `end` save nothing, so they don't count.
- A peak that's confirmed before the deadline closes the entries.
- A reading dated before the earliest day is never a low day. It's still listed, and can still be the high and the peak.
- The operator can set or move the earliest day until the peak is confirmed, even after the deadline. It may be in the future, and has to be later than the latest reading, so setting it puts any partial count back to 0. Retracting readings leaves it where it is.
- Sending the same guess again keeps its place in a tie.
- An operator can't guess, and sees no more of the guesses than a player does. A name is an operator's if any of its lines in the members' file has role 1.
- A member has acted as operator once a `deadline`, `earliest`, `add`, `retract` or `apply` of theirs is accepted, before or after they guessed. That stays if the reading is retracted, their role changes back or their name leaves the list. Holding the role, previewing a sheet or being refused doesn't count, and a command that a build without the mark accepted may not.
- A guess belongs to a name, as it's spelled in the members' file. It survives a new token, and is still ranked if the name is taken off the list.
- The middle guess counts each guess once, as it was last changed. Equal guesses by different members each count, and so does that of someone who acted as operator or whose name has left the list.
- A reading is for a day that has begun in some time zone. `add` takes them in order of date, and a sheet can mend an earlier day or fill a gap.
- The reading that confirms the peak can't be retracted, since the guesses are out. No more readings are taken after it.
- A bad line's reason is the first that fits of `bad_row` (not two fields), `bad_date`, `bad_depth`, `future` (a depth for a day that hasn't begun by `end`) and `repeated` (an earlier good row has that day). `end` lists the first ten.
- `too_old` goes by the earliest day at `end`. It doesn't limit `add`, and setting or moving the earliest day leaves older readings where they are. So does a restart, even if an earlier build took them from a sheet.
- Every line between `load` and `end` counts toward line numbers and the limit of 20,000, even one that's skipped. Spaces may come before `#` or `Date`, but `Date` has to be spelled just so. `end` may be in any case, as commands may.
- A byte-order mark is ignored at the start of any row, header, comment or blank line of a sheet, though it counts toward the line's 1,024 bytes. Anywhere else it's part of the text, so `end` with a mark before it is a bad line.
- A watcher still gets news while sending a sheet. A command in a sheet, even `quit`, is a bad line.
- If a sheet would confirm the peak, rows that add new days after that day are left out, and rows that remove later days still apply. If a later day has a reading now and would still have one, the sheet is refused with `overrun`.
- A preview belongs to its connection. `apply`, `load` or `login` discards it, even if it's refused, and so does any line that gets `error unknown`. Blank lines and other commands leave it, even if they're refused. With no preview that has changes, `apply` gets `no_sheet`.
- A preview is `stale` only while the readings or the earliest day differ from what they were at `end`. A change that has been undone, a guess or a new deadline doesn't matter.
- `load`, `end` and `apply` each refuse a player, and then a finished contest, before anything else. After a refused `load` or any `end`, lines are ordinary commands.
- A count of days has commas, as in `10,000 days`. A line's number and the count of rows left out have none.
- A depth is from 0 to 99,999.9 mm. A finer one is refused and not rounded, and so is a negative one from a drifting sensor.
- A season holds at most 10,000 readings, and a line at most 1,024 bytes.
- Any error before sign-in closes the connection, and so does the next use of a token that's been taken off the list.
- A member may have ten connections open, and clients who haven't signed in may have half of the server's between them. Those clients also have to leave 32 free, or half of what members aren't using if that's fewer, though one of them may always stay. One more closes the oldest of theirs, with a `bye`.
- A data folder's owner counts as having access to it. So a server that runs as root makes another account's folder its own, and any other server refuses to start on one. Only the folder's mode and owner are changed, since the files can't be reached through it, and they're only checked at a start.
- A connection that's idle for ten minutes is closed, unless it's watching. A watcher who reconnects catches up with `readings`.
- After `error unsure`, a change may or may not have been saved. It's safe to send it again, but a refusal then doesn't mean that the first try failed, so check with `mine` or `status`. After an unsure `apply`, send the sheet again: if it was saved, nothing would change, or the contest is finished.
