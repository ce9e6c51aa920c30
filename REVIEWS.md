# Reviews

## 2027-01-07, of c6648d2
Two bugs, and neither loses data or gives a guess away. None was found in the middle guess.

### Bugs
1. **A stranger can keep every member out by holding connections, once members have over half of them.**
   - Input: start the server under `ulimit -n 1024` (hard and soft), which gives it 704 connections. 353 members each sign in and `watch`. A stranger with no token opens the other 351, and sends a blank line on each once a second. Then ann connects to guess.
   - Right answer: ann gets in, and a stranger's connection makes way. NOTES.md's rule 7 says that no stranger can keep her out by holding connections open, and README.md says so of "any number of strangers".
   - What it did: `bye: the server is full, so try again later`. She only got in once the stranger hung up, so she could miss the deadline. The stranger opened no new connections, so this isn't the flood that README.md excepts.
   - It's the same with 50 members who have ten watchers each, and with 81 watchers under test/crowd.py's limit of 256 files, where every try in 40 s was refused. There, ann gets in if there are 79 watchers, or if the stranger is silent. A higher limit on files takes a bigger club.
2. **A station's file that begins with a byte-order mark is refused.** A spreadsheet's "CSV UTF-8" has one. This is minor, since nothing is changed.
   - Input: `load`, the bytes EF BB BF and then `Date,x`, the row `2026-03-01,5`, and `end`.
   - Right answer: a preview of that one day. README.md says to send the file as it is, and that a line that begins with `Date` is skipped. The mark isn't part of the text, and the members' file may have one.
   - What it did: `  line 1: bad_date` and `error bad_sheet`. A first line of `# St` gets `bad_row`, and a good first row gets `bad_date`. The operator is told to mend a line that looks right in an editor.

### For the owner to decide
- **Last winter's rows count as this season's.** With `earliest 2026-12-01`, a sheet had 812.3 for 2026-03-28, and 105 to 130 for the first six days of December. `add 140 2026-12-07` then confirmed last March's peak for good, and shut the entries while the snow was still growing. The preview does show that high. Station files often go back years, so should a season have a first day?
- **A file whose lines end in CR alone is read as one line.** A short one with a `Date` header is skipped whole, and gets `ok nothing would change`, as if its readings were already in.
- **A bad line in the members' file also holds up a removal.** A member who was taken off in the same edit could still sign in, and the next start was refused.
- **A saved log that's cut short, after a kill, opens without its last guesses,** even with `DATA_THERE=1`. The server logs a line about it. That takes damage from outside, such as an unfinished copy, and a kill alone lost nothing.
- **A burst of new connections drops someone who hasn't signed in yet,** as README.md warns. Under `ulimit -n 1024`, 353 did.
- **There's no middle guess between the deadline and the confirmation.** That's NOTES.md's open question, and it's what the spec's rule on secrecy asks for.
- These are settled in NOTES.md, and still happen: an October thaw with no earliest day ends the contest, so does a typo of 4100 that stands for a week, a respelled name gets a second guess, and two people with one name read each other's.

### What was tried, on the built server
- 250 random seasons of guesses, readings, retractions, earliest days, sheets and restarts, against a separate model in Python. Every status summary and preview agreed, and so did the middle guess and the ranking in the 116 that were confirmed and had guesses.
- Odd depths, dates, times and bytes, guesses in the years 0 and 9999, and odd members' files.
- 16 members guessing at once, through 15 kills and stops, and across the deadline. No acknowledged guess was lost, and no late one was taken.
- Saved files that were cut, corrupted or removed, a folder that was replaced in use or reached by a link, two servers on one folder, and a disk that filled and then had room.
- Seasons saved by the build before the middle guess, stopped or killed. That build also reopens them after this one.
- 10,000 guesses with 10,000 readings, 40 sheets of 9,993 days with a watcher who never reads, and ten connections asking for `results` without pause. The replies that were timed took under 0.1 s.
- Whether a guess takes longer when it equals the high or someone else's. It didn't, to within a microsecond.
- Not tried: a wrong clock, a real power failure, and the log line about compaction on a full disk.
