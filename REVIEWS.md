# Reviews

## 2027-01-07, of c6648d2
Two bugs, and neither loses data or gives a guess away. None was found in the middle guess.

### Bugs
1. **A stranger can keep every member out by holding connections, once members have over half of them.**
   - Input: start the server under `ulimit -n 1024` (hard and soft), which gives it 704 connections. 353 members each sign in and `watch`. A stranger with no token opens the other 351, and sends a blank line on each once a second. Then ann connects to guess.
   - Right answer: ann gets in, and a stranger's connection makes way. NOTES.md's rule 7 says that no stranger can keep her out by holding connections open, and README.md says so of "any number of strangers".
   - What it did: `bye: the server is full, so try again later`. She only got in once the stranger hung up, so she could miss the deadline. The stranger opened no new connections, so this isn't the flood that README.md excepts.
   - It's the same with 50 members who have ten watchers each, and with 81 watchers under test/crowd.py's limit of 256 files, where every try in 40 s was refused. There, ann gets in if there are 79 watchers, or if the stranger is silent. A higher limit on files takes a bigger club.
2. **A station's file that begins with a byte-order mark is refused.** A spreadsheet's "CSV UTF-8" has one. This is minor, since nothing is changed.
   - Input: `load`, the bytes EF BB BF and then `Date,x`, the row `2026-03-01,5`, and `end`.
   - Right answer: a preview of that one day. README.md says to send the file as it is, and that a line that begins with `Date` is skipped. The mark isn't part of the text, and the members' file may have one.
   - What it did: `  line 1: bad_date` and `error bad_sheet`. A first line of `# St` gets `bad_row`, and a good first row gets `bad_date`. The operator is told to mend a line that looks right in an editor.

### For the owner to decide
- **Last winter's rows count as this season's.** With `earliest 2026-12-01`, a sheet had 812.3 for 2026-03-28, and 105 to 130 for the first six days of December. `add 140 2026-12-07` then confirmed last March's peak for good, and shut the entries while the snow was still growing. The preview does show that high. Station files often go back years, so should a season have a first day?
- **A file whose lines end in CR alone is read as one line.** A short one with a `Date` header is skipped whole, and gets `ok nothing would change`, as if its readings were already in.
- **A bad line in the members' file also holds up a removal.** A member who was taken off in the same edit could still sign in, and the next start was refused.
- **A saved log that's cut short, after a kill, opens without its last guesses,** even with `DATA_THERE=1`. The server logs a line about it. That takes damage from outside, such as an unfinished copy, and a kill alone lost nothing.
- **A burst of new connections drops someone who hasn't signed in yet,** as README.md warns. Under `ulimit -n 1024`, 353 did.
- **There's no middle guess between the deadline and the confirmation.** That's NOTES.md's open question, and it's what the spec's rule on secrecy asks for.
- These are settled in NOTES.md, and still happen: an October thaw with no earliest day ends the contest, so does a typo of 4100 that stands for a week, a respelled name gets a second guess, and two people with one name read each other's.

### What was tried, on the built server
- 250 random seasons of guesses, readings, retractions, earliest days, sheets and restarts, against a separate model in Python. Every status summary and preview agreed, and so did the middle guess and the ranking in the 116 that were confirmed and had guesses.
- Odd depths, dates, times and bytes, guesses in the years 0 and 9999, and odd members' files.
- 16 members guessing at once, through 15 kills and stops, and across the deadline. No acknowledged guess was lost, and no late one was taken.
- Saved files that were cut, corrupted or removed, a folder that was replaced in use or reached by a link, two servers on one folder, and a disk that filled and then had room.
- Seasons saved by the build before the middle guess, stopped or killed. That build also reopens them after this one.
- 10,000 guesses with 10,000 readings, 40 sheets of 9,993 days with a watcher who never reads, and ten connections asking for `results` without pause. The replies that were timed took under 0.1 s.
- Whether a guess takes longer when it equals the high or someone else's. It didn't, to within a microsecond.
- Not tried: a wrong clock, a real power failure, and the log line about compaction on a full disk.

## 2027-01-07, of d929086
No new bug. The code is the same as in the review above, so its two bugs are still open. This one looked where that one didn't.

### For the owner to decide
- **A mistyped `load` keeps the old preview.** olga previewed a sheet that confirms the peak at a typo of 4100. She then sent `load station.csv`, the mended row and `end`, and each got `error unknown`. Her `apply` confirmed 4100 for good. NOTES.md says that even a refused `load` discards the preview, so should one with a word after it count?
- **A station's file can end its own sheet.** After a line `END` in the middle of a file, the later rows each got `error unknown`, and `apply` made just the earlier ones. What follows that line runs as the operator's commands, so a file that holds `end` and `apply` is applied with nobody seeing its preview.
- **A restored data folder may be open to other accounts.** With the folder at mode 755 and its files at 644, as some ways of copying leave them, the server saved a guess there, kept those modes and logged nothing. NOTES.md says that only the server's account can read the folder, which holds for one that the server made.
- **Members can fill the server between them, and taking them off the list doesn't free it.** Under `ulimit -n 1024`, 71 members with up to ten watchers each took every connection. Half a minute after they were all removed, a newcomer still got `bye: the server is full`. A removed watcher is only dropped at an operator's next command, and the operator can't connect either.
- **A stranger who sends blank lines without pause can hold over half of the connections for some seconds.** Under `ulimit -n 4096`, after 3,100 were opened in 8 s, a member was refused for up to 4 s more, or waited up to 9 s. That's close to the flood that README.md excepts.
- **A last line with no line break gets no reply.** A script that sends `guess 800 2027-03-01` that way, and closes its side, enters no guess and sees no error.
- **A client that opens with telnet's negotiation or a byte-order mark can't sign in.** Its `login` gets `error unknown`, and the connection closes.
- **A token that's replaced in place can go on working,** if the members' file keeps its size and time, as it may with `cp -p`. A rename, `sed -i` and a changed link all applied.
- **A member's eleventh connection can put a false alarm in the log.** If the oldest is in the middle of a guess, the server logs `can't use the contest's data`, though the disk is fine. The client gets `error unsure`, and the guess was saved in all 200 tries.

### What was tried, on the built server
- A wrong clock, by shifting the time that the server is given: ahead of the deadline and back, 1970, the edge of a day's beginning, and a deadline that passes on a full disk. All went as NOTES.md says. So did deadlines with a leap second, a fraction and the year 9999.
- 20 seasons of six guessers, an operator's sheets and a watcher at once, with writes and syncs that failed at random, and 280 kills and stops, some during a start or a last snapshot. After 166 of them, the files were put back to their last sync, as a power failure would leave them. None of 340,000 acknowledged guesses and 14,000 sheets was lost, no sheet was half applied, `unavailable` never took effect, and the watcher heard nothing that was later undone.
- The log on a full disk, with the line about compaction, and a stop and a start while it was full. No guess was in it, and no token was logged from a bad line of the members' file.
- 10,000 watchers, who all had a reading, and then a sheet of 200 days, in about a second each. 300 sheets of 10,000 changes, after which a restart took a second.
- Up to 5,000 strangers sending blank lines, and 300 sending `help`, without pause, while a member's guess took under 0.1 s. A member who signs in over and over on hundreds of connections ends up with ten.
- One season's folder inside another's, a stop in the middle of a sheet or of 3,000 guesses, and sheets with quoted headers, exponents, no-break spaces and a line that looks like HTTP.
- Not tried: a real power failure, which can also tear a write, and clients at public addresses, which the server limits differently.
