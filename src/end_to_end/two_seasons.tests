// Plays the same season twice on the real main, with different guesses, and compares every byte
// that the outsiders are sent and that the server prints. proofs/secrecy.stet proves as much of
// the contest's answers, and this covers the code between those and the socket.
import sim
import server/scenarios { checkpoint, power_loss, set_disk_fault, write_bytes }
import ./helpers { connect, open_entries, restart, send, with_server }
import ../replies

with scenarios

// Ann has a guess, Bo has none and is watching, and Olga is the operator. Cy and Di are the rivals.
const outsiders = ["ann", "bo", "olga"]

// Each guess is a depth and a date, as they're typed. The rivals take turns to send theirs.
data Entries { ann: Text = "790.0 2027-02-12", rivals: List<Text> }

// One of each command, which an outsider can send at any time without changing the season.
const probes = [
  "help",
  "mine",
  "status",
  "readings",
  "results",
  "guess 1.23 2027-02-10",
  "deadline 2020-01-01T00:00:00Z",
  "earliest 2020-01-01",
  "add 800 2099-01-01",
  "retract 2020-01-01",
  "apply",  // The login before these has discarded any preview.
  "load",
  "2027-02-10,790",  // A player's rows are taken as commands.
  "2027-02-17,0",
  "end",
  "mine cy",
]

test "the seasons try every command that `help` lists" {
  tried = probes.map(line => Text(line.cut(' ').0)) + ["login", "watch", "quit"]
  for line in replies.help.lines().filter(line => line.starts_with("  ")) {
    expect tried.has(Text(line.trim().cut(' ').0))
  }
}

// On a full disk, the journal only tries to compact itself if it has grown to about 2 KB. So
// whether this is logged depends on the total size of everyone's commands. Each season fills the
// disk once well short of that size, and once well past it, so that every line can be compared.
const failed_compaction = "journal: compaction failed (full), and will be retried later"

type Transcript { text: Text = "" }

// This keeps the bytes just as they came, along with any news that was waiting.
fn Transcript.say(edit self, name: Str, lines: Str) {
  reply = write_bytes(name, "{lines}\n", 10s)
  @text.add("{name} got (closed: {reply.is_closed()}):\n{reply.bytes().utf8_lossy()}")
}

fn Transcript.probe(edit self) {
  for name in outsiders {
    @say(name, "login token-that-is-for-{name}\n{probes.join("\n")}")
  }
}

fn Transcript.guess_on_full_disk(edit self, guess: Str) {
  set_disk_fault(:full)
  @say("ann", "guess {guess}")
  set_disk_fault(:ok)
  power_loss()
  restart()
  @say("bo", "watch")
}

fn send_rivals_guesses(entries: Entries) {
  for turn, guess in entries.rivals {
    expect send(["cy", "di"][turn % 2], "guess {guess}").starts_with("ok")
  }
}

// Plays the season up to its sixth low day, and returns all that was sent to outsiders or printed.
fn play(entries: Entries) -> Text {
  var transcript = Transcript {}
  since = checkpoint()
  transcript.say("bo", "watch")
  open_entries()
  transcript.say("olga", "earliest 2027-02-11\nadd 700 2027-02-09")
  send_rivals_guesses(entries)
  transcript.guess_on_full_disk(entries.ann)
  expect not since.was_logged(failed_compaction)

  send_rivals_guesses(entries)  // The restart would hide a leak that's only kept in memory.
  transcript.probe()
  transcript.say("ann", "guess {entries.ann}")
  transcript.say("olga", "add 8000 2027-02-10\nretract 2027-02-10\nadd 800 2027-02-10")
  transcript.say("olga", "load\n2027-02-08,750\n2027-02-09,790\nend\napply")
  transcript.say("ann", "guess {entries.ann}")
  transcript.say("olga", "guess 800 2027-02-10\ndeadline 2027-03-01T10:00:00Z")
  transcript.probe()

  // These commands take about 4 KB.
  for _ in 0..30 {
    transcript.say("olga", "add 1 2027-02-11\nretract 2027-02-11")
  }

  transcript.guess_on_full_disk(entries.ann)
  expect since.was_logged(failed_compaction)
  transcript.probe()

  scenarios.move_clock(2h)
  transcript.say("ann", "guess {entries.ann}")
  for day in 11..=16 { transcript.say("olga", "add 680 2027-02-{day}") }
  transcript.probe()
  connect("stranger")
  transcript.say("stranger", "help\nresults")
  for name in outsiders { transcript.say(name, "quit") }
  restart()

  // The season went as planned, so that the comparison covers all of it.
  for part in [
    "error closed:", "news retracted", "news revised", "6 of 7 low days", "error unconfirmed:",
  ] {
    expect transcript.text.contains(part)
  }

  expect since.was_logged("can't use the contest's data")
  transcript.text + since.output() + since.log_lines().join("\n")
}

// Each season gets a machine and a clock of its own.
fn transcript_of(entries: Entries) -> List<Text> {
  bytes = sim.in_own_run(() => {
    var text = ""
    with_server(() => { text = play(entries) })
    text.into_bytes()
  })

  bytes.utf8_lossy().split('\n').map(line => Text(line))
}

// Going line by line makes a failure show the leak.
fn expect_same(first: [Text], second: [Text]) {
  for at, line in first { expect second.get(at) == line }
  expect first.size == second.size
}

test "outsiders get the same bytes, whatever the others guess and whether or not they do" {
  without_rivals = transcript_of(Entries { rivals: [] })
  seasons: List<List<Text>> = [
    ["800 2027-02-10"],                    // This is the peak.
    ["790 2027-02-12", "790 2027-02-12"],  // These are the same as Ann's.
    ["0 0000-01-01", "99999.9 9999-12-31", "700 2027-02-09", "99999.9 9999-12-31"],
  ]
  for rivals in seasons {
    expect_same(without_rivals, transcript_of(Entries { rivals }))
  }
}

// Hides the reply that just repeats Ann's guess.
fn transcript_when_ann_guesses(depth: Str, date: Str) -> List<Text> {
  repeated = "ok your guess is {depth} mm on {date}"
  lines = transcript_of(Entries { ann: "{depth} {date}", rivals: ["750 2027-02-11"] })
  expect lines.has(repeated)
  lines.map(line => if line == repeated { "(Ann's guess)" } else { line })
}

test "nothing says how close a guess is, even to the member who made it" {
  exact = transcript_when_ann_guesses("800.0", "2027-02-10")
  expect_same(exact, transcript_when_ann_guesses("0.0", "2026-01-01"))
  expect_same(exact, transcript_when_ann_guesses("99999.9", "2028-01-01"))
}
