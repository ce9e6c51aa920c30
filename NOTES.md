# Notes

## Rules that must always hold
1. Until the peak is confirmed, nobody learns my guess from a reply or the log, and no reply says how close any guess is. The log is what the server prints, and not its data folder, which only its own account can read.
2. The peak is confirmed exactly when seven days in a row, none before the earliest day, have read at least 15% below the season's maximum. Only adding a reading or applying a sheet can confirm it. A new high starts the count again, and a confirmed peak is final. The earliest day is the owner's amendment to SPEC.md.
3. I hold at most one guess, and only I can change it. Nobody can enter or change one after the deadline, or once the guesses are revealed.
4. The results show every guess. The closest depth wins, then the closest date, and then the earlier submission.
5. A guess, a reading, an applied sheet or an earliest day that the server has acknowledged is never lost, whatever restarts it.
6. Only the operator can change the readings, the deadline or the earliest day.
7. No member or stranger can keep me out by holding connections open, even when members hold most of them. The server may be full when signed-in members by themselves hold all or nearly all.
8. A guess is marked in the results exactly when its owner acted as operator, and the mark changes nobody's rank.
9. A sheet is applied whole, exactly as its preview showed, or not at all, whatever else is sent and whatever restarts the server.
10. After a sheet, the season stands just as if its readings had been added day by day under the present earliest day.
11. Until `apply`, a sheet changes nothing that any member can see.
12. The club's middle guess gives the true medians of the guessed depths and dates, and the true count of guesses.
13. The middle guess isn't an entry, and changes nobody's rank.
14. A sheet never adds a day that's over 180 days before the earliest day.
15. After `error unknown`, `apply` makes no change that I previewed earlier on that connection.

## Other rules
These are the ones that neither SPEC.md nor README.md gives.

### Entries
- No guess is accepted until the operator sets a deadline, which can be moved to any future time until it passes.
- The entries end for good once a guess or an operator's command arrives at or after the deadline, and the disk can save that. Until then, setting the server's clock back reopens them. `load` and `end` save nothing, so they don't count.
- A name is an operator's if any of its lines in the members' file has role 1. An operator can't guess, but a player who is made one stays in the contest.
- A member has acted as operator once a `deadline`, `earliest`, `add`, `retract` or `apply` of theirs is accepted, before or after they guessed. That stays if the reading is retracted, their role changes back or their name leaves the list. Holding the role, previewing a sheet or being refused doesn't count, and a command in a season that was saved before there were marks may not.
- The middle guess counts each member's guess once, as it was last changed, even if it equals another, or its owner acted as operator or has left the list.

### Readings
- A depth is from 0 to 99,999.9 mm. A finer one is refused and not rounded, and so is a negative one from a drifting sensor.
- A reading is for a day that has begun in some time zone. `add` takes them in order of date, however old they are, and a season holds at most 10,000.
- A low day has to read below the maximum, so bare ground isn't low while the maximum is 0.
- A day with no reading breaks the seven in a row, and the count starts again with the next reading.
- A reading from before the earliest day is still listed, and can be the high and the peak.
- The earliest day may be in the future, and can be set or moved until the peak is confirmed, even after the deadline.

### Sheets
- `load`, `end` and `apply` each refuse a player (`not_operator`), and then a finished contest (`finished`), before anything else. `end` then gives the first that fits of over 20,000 lines (`season_full`), `bad_sheet`, `too_old`, over 10,000 readings (`season_full`) and `overrun`.
- A bad line's reason is the first that fits of `bad_row` (not two fields), `bad_date`, `bad_depth`, `future` (a depth for a day that hasn't begun by `end`) and `repeated` (an earlier good row has that day).
- Every line between `load` and `end` counts toward line numbers and the limit of 20,000, even one that's skipped. Spaces may come before `#` or `Date`, but `Date` has to be spelled just so.
- `end` may be in any case, as commands may. Any other command in a sheet, even `quit`, is a bad line. After a refused `load` or any `end`, lines are ordinary commands.
- A byte-order mark counts toward the length of its line. It's only ignored at the start of a row, header, comment or blank line, so `end` with a mark before it is a bad line.
- A sheet is judged by the readings, the earliest day and the clock at `end`. A watcher still gets news while sending one.
- If a sheet would confirm the peak, its rows that remove later days still apply, and those that are left out don't count toward the 10,000 readings. It's an `overrun` if a later day has a reading now and would still have one.
- `apply`, `load` and `login` each discard the connection's preview, even if they're refused. Blank lines and other commands leave it, even if they're refused.
- A change that has been undone, a guess or a new deadline doesn't make a preview `stale`.
- A count of days has commas, as in `10,000 days`. A line's number and the count of rows left out have none.

### Connections and the data folder
- A line of over 1,024 bytes closes the connection, even if it's a comment in a sheet. So does any error before sign-in, and the next use of a token that's been taken off the list.
- A connection that's idle for ten minutes is closed, unless it's watching. A watcher who reconnects catches up with `readings`.
- Clients who haven't signed in may have half of the server's connections between them. They also have to leave 32 free, or half of what members aren't using if that's fewer, though one of them may always stay. One more closes the oldest of theirs, with a `bye`.
- After `error unsure`, a change may or may not have been saved. It's safe to send it again, but a refusal then doesn't mean that the first try failed, so check with `mine` or `status`. After an unsure `apply`, send the sheet again: if it was saved, nothing would change, or the contest is finished.
- A server that isn't root refuses to start on a data folder that another account owns. Only the folder's mode and owner are checked or changed, and only at a start, since the files can't be reached through a private folder.
