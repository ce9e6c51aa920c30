// Pastes sheets into the real main. Each test begins on 2027-03-01, just after 09:00 UTC.
import tasks
import server/scenarios { kill, move_clock, power_loss, set_disk_fault, write_bytes }
import ./end_to_end/helpers {
  add_each_day, add_peak_and_melt, appoint, list_members, load, log_in, open_entries, preview,
  receive, restart, rows_from, send, set_far_deadline, with_server,
}

with scenarios

const station_file = """
  # Station 12
  Date,Snow water (mm)
  2026-03-06, 430
  2026-03-01,400.0
  2026-03-02,410
  2026-03-03,415.5
  2026-03-05,
  """

fn preview_station_file() {
  set_far_deadline()
  expect send("olga", "earliest 2026-02-01").starts_with("ok")
  expect send("ann", "guess 500 2026-03-05").starts_with("ok")
  expect send("bo", "guess 650 2026-03-20").starts_with("ok")
  for reading in ["400 2026-03-01", "4100 2026-03-02", "420 2026-03-04", "9 2026-03-05"] {
    expect send("olga", "add {reading}").starts_with("ok")
  }

  expect send("bo", "watch").starts_with("ok")
  expect preview("olga", station_file) == """
      2026-03-02: 4100.0 mm to 410.0 mm
      2026-03-03: none to 415.5 mm
      2026-03-05: 9.0 mm to none
      2026-03-06: none to 430.0 mm
    ok would revise 4 days; then the high is 430.0 mm on 2026-03-06, with 0 of 7 low days
    """
}

test "a preview lists the changes by date, and makes none" {
  with_server(() => {
    preview_station_file()
    expect receive("bo") == ""
    expect send("bo", "status")
      .ends_with("ok the high is 4100.0 mm on 2026-03-02, with 2 of 7 low days")
    expect preview("olga", each("", "2026-03-01,400", "2026-03-03,")) == "ok nothing would change"
    expect preview("olga", "2026-03-01,\n2026-03-02,\n2026-03-04,\n2026-03-05,")
      .ends_with("ok would revise 4 days; then there are no readings yet")
  })
}

fn preview_bad_lines() {
  lines =
    "2026-03-07,440\n# note\n2026-03-08,-2.5\n2026-02-30,1\n2026-03-07,440\n2099-01-01,5\nstatus"
  expect preview("olga", lines) == """
      line 3: bad_depth
      line 4: bad_date
      line 5: repeated
      line 6: future
      line 7: bad_row
    error bad_sheet: mend those lines, and send the sheet again
    """
}

test "a sheet's lines get no reply until `end`, and then lines are commands again" {
  with_server(() => {
    preview_bad_lines()
    expect send("olga", "end").starts_with("error unknown:")
    load("olga")
    expect send("olga", "\r\nquit\r\nload\r\nend now\r\nadd 1 2027-01-01\r") == ""
    expect send("olga", " END \r").starts_with("  line 2: bad_row\n  line 3: bad_row\n  line 4:")
    expect send("olga", "readings") == "ok 0 readings"
  })
}

test "a sheet is judged under the present earliest day" {
  with_server(() => {
    has_earliest = each(false, true)
    if has_earliest { expect send("olga", "earliest 2026-03-03").starts_with("ok") }
    expect send("olga", "add 100 2026-03-01").starts_with("ok")
    _ = add_each_day("85", "2026-03", 2, 7)
    expect send("olga", "add 86 2026-03-08").starts_with("ok")
    summary = if has_earliest {
      "the high is 100.0 mm on 2026-03-01, with 6 of 7 low days"
    } else {
      "the peak is confirmed at 100.0 mm on 2026-03-01"
    }

    expect preview("olga", "2026-03-08,85")
      == "  2026-03-08: 86.0 mm to 85.0 mm\nok would revise 1 day; then {summary}"
  })
}

test "after a refused `load`, lines are ordinary commands" {
  with_server(() => {
    add_peak_and_melt(7)
    (name, reason) = each(("ann", "not_operator"), ("olga", "finished"))
    expect send(name, "load").starts_with("error {reason}:")
    expect send(name, each("2027-02-18,1", "end")).starts_with("error unknown:")
    expect send(name, "mine") == "ok you haven't guessed"
  })
}

test "`end` refuses a player, and then a finished contest, before it looks at the sheet" {
  with_server(() => {
    appoint(["ann", "bo"])
    for name in ["ann", "bo"] {
      load(name)
      expect send(name, "nonsense") == ""
    }

    add_peak_and_melt(7)
    appoint(["bo"])
    expect send("ann", "end").starts_with("error not_operator:")
    expect send("bo", "end").starts_with("error finished:")
    expect send(each("ann", "bo"), "mine") == "ok you haven't guessed"
  })
}

test "a token that's taken off the list can't end its sheet" {
  with_server(() => {
    load("olga")
    list_members("ann 0 token-that-is-for-ann\n")
    reply = write_bytes("olga", "2027-02-01,1\nend\n", 1s)
    expect reply.bytes().starts_with("error bad_token:") and reply.is_closed()
  })
}

test "a sheet is judged by the season and the clock at `end`, and a watcher gets news meanwhile" {
  with_server(() => {
    log_in("olga's phone", "olga")
    expect send("olga", "watch").starts_with("ok")
    load("olga")
    expect send("olga", "2027-03-02,5") == ""
    move_clock(1h)  // It's now the 2nd in Kiribati.
    expect send("olga's phone", "add 4 2027-03-02").starts_with("ok")
    expect receive("olga").starts_with("news added 4.0 mm")
    expect send("olga", "end").starts_with("  2027-03-02: 4.0 mm to 5.0 mm\nok would revise 1 day;")
  })
}

fn apply_station_file() {
  revised = "revised 4 days; the high is 430.0 mm on 2026-03-06, with 0 of 7 low days"
  expect send("olga", "apply") == "ok {revised}"
  expect receive("bo") == """
    news 2026-03-02: 4100.0 mm to 410.0 mm
    news 2026-03-03: none to 415.5 mm
    news 2026-03-05: 9.0 mm to none
    news 2026-03-06: none to 430.0 mm
    news {revised}
    """
  expect send("olga", "apply").starts_with("error no_sheet:")
  kill()
  restart()
  expect send("ann", "readings") == """
      400.0 mm on 2026-03-01
      410.0 mm on 2026-03-02
      415.5 mm on 2026-03-03
      420.0 mm on 2026-03-04
      430.0 mm on 2026-03-06
    ok 5 readings
    """
  expect preview("olga", station_file) == "ok nothing would change"
}

fn overtake_a_preview() {
  expect preview("olga", "2026-03-07,440").contains("ok would revise 1 day;")
  log_in("olga's phone", "olga")
  expect send("olga's phone", "apply").starts_with("error no_sheet:")
  expect send("olga's phone", "add 500 2026-03-07").starts_with("ok")
  expect send("olga", "apply").starts_with("error stale:")
  expect send("olga", "readings").contains("  500.0 mm on 2026-03-07\n")
}

fn fill_a_gap_in_a_thaw() {
  _ = add_each_day("425", "2026-03", 8, 10)
  _ = add_each_day("425", "2026-03", 12, 14)
  expect send("olga", "add 600 2026-03-15").starts_with("ok")
  expect preview("olga", "2026-03-11,425")
    .starts_with("  the peak would be confirmed on 2026-03-14\nerror overrun:")
  expect preview("olga", "2026-03-11,425.1").contains("ok would revise 1 day;")
  expect send("olga", "apply")
    == "ok revised 1 day; the high is 600.0 mm on 2026-03-15, with 0 of 7 low days"
}

fn confirm_by_sheet() {
  appoint(["ann", "bo"])
  changes = List.filled_by(7, i => "  2026-03-{16 + i}: none to 510.0 mm\n").join("")
  confirmed = "the peak is confirmed at 600.0 mm on 2026-03-15"
  for name in ["ann", "bo"] {
    expect preview(name, "{rows_from("2026-03-16", 8, "510")}\n2026-03-24,700")
      == "{changes}  rows left out: 2\nok would revise 7 days; then {confirmed}"
  }

  expect send("cy", "results").starts_with("error unconfirmed:")
  expect send("ann", "apply") == "ok revised 7 days; {confirmed}"
  expect send("bo", "apply").starts_with("error finished:")
  expect send("olga", "load").starts_with("error finished:")
  expect send("cy", "results") == """
      1. bo guessed 650.0 mm on 2026-03-20, off by 50.0 mm and 5 days
      2. ann guessed 500.0 mm on 2026-03-05, off by 100.0 mm and 10 days (acted as operator)
    ok 2 guesses, ranked against the peak of 600.0 mm on 2026-03-15
    """
}

test "a season is mended by sheets, and then confirmed by one" {
  with_server(() => {
    preview_station_file()
    apply_station_file()
    expect send("ann", "load").starts_with("error not_operator:")
    preview_bad_lines()
    expect send("olga", "apply").starts_with("error no_sheet:")
    overtake_a_preview()
    fill_a_gap_in_a_thaw()
    confirm_by_sheet()
  })
}

test "a sheet can fill the season, and then has to remove a day to add one" {
  with_server(() => {
    expect preview("olga", rows_from("1990-01-01", 10_000, "100"))
      .contains("2017-05-18: none to 100.0 mm\nok would revise 10,000 days;")
    expect send("olga", "apply")
      == "ok revised 10,000 days; the high is 100.0 mm on 1990-01-01, with 0 of 7 low days"
    expect preview("olga", "2017-05-19,100").starts_with("error season_full:")
    expect preview("olga", "2017-05-19,100\n1990-01-01,").ends_with(
      "ok would revise 2 days; then the high is 100.0 mm on 1990-01-02, with 0 of 7 low days"
    )
  })
}

test "a preview is discarded by `apply`, `load`, `login` or hanging up, even if that's refused" {
  with_server(() => {
    appoint(["ann"])
    expect preview("ann", "2027-02-01,1").contains("ok would revise")
    match each(0..7) {
      0 => expect send("ann", "login token-that-is-for-ann").starts_with("ok")
      1 => expect preview("ann", "nonsense").contains("error bad_sheet:")
      2 => {
        appoint([])
        expect send("ann", each("load", "apply")).starts_with("error not_operator:")
        appoint(["ann"])
      }
      3 => {
        expect send("olga", "add 5 2027-02-01").starts_with("ok")
        expect send("ann", "apply").starts_with("error stale:")
        expect send("olga", "retract 2027-02-01").starts_with("ok")
      }
      4 => {
        expect preview("ann", "") == "ok nothing would change"
        expect send("olga", "earliest 2027-02-01").starts_with("ok")
      }
      5 => {
        scenarios.close("ann")
        log_in("ann", "ann")
      }
      else => restart()
    }

    expect send("ann", "apply").starts_with("error no_sheet:")
    expect send("ann", "readings") == "ok 0 readings"
  })
}

test "a preview is stale just while the readings or the earliest day differ" {
  with_server(() => {
    expect send("olga", "earliest 2027-02-05\nadd 5 2027-02-01").count("ok ") == 2
    expect preview("olga", "2027-01-01,1").contains("ok would revise")
    (meanwhile, outcome) = each(
      ("add 6 2027-02-02", "error stale:"),
      ("retract 2027-02-01", "error stale:"),
      ("retract 2027-02-01\nadd 5.1 2027-02-01", "error stale:"),
      ("earliest 2027-02-06", "error stale:"),
      ("earliest 2027-02-06\nearliest 2027-02-05", "ok revised 1 day;"),
      ("add 6 2027-02-02\nretract 2027-02-02", "ok revised 1 day;"),
      ("deadline 2040-01-01T00:00:00Z\nstatus\nhelp", "ok revised 1 day;"),
      ("deadline 2040-01-01T00:00:00Z\nstatus\nend\nhelp", "error no_sheet:"),
    )
    _ = send("olga", meanwhile)
    expect send("olga", "apply").starts_with(outcome)
  })
}

test "`apply` refuses a player, and then a finished contest, before it looks for a preview" {
  with_server(() => {
    add_peak_and_melt(7)
    expect send("ann", "apply").starts_with("error not_operator:")
    expect send("olga", "apply").starts_with("error finished:")
  })
}

test "a preview changes nothing, even after the deadline, and needs no room on the disk" {
  with_server(() => {
    open_entries()
    move_clock(24h)
    set_disk_fault(each(:ok, :full), optional: true)  // Nothing should run into it.
    expect preview("olga", "2027-02-01,1").contains("ok would revise")
    set_disk_fault(:ok)
    move_clock(-24h)
    expect send("ann", "guess 800 2027-02-10").starts_with("ok")
  })
}

test "whatever fails, a sheet is applied whole and marks its sender, or does neither" {
  with_server(() => {
    open_entries()
    expect send("ann", "guess 800 2027-02-10").starts_with("ok")
    add_peak_and_melt(1)
    appoint(["ann"])
    before = send("cy", "readings")
    sheet = "2027-02-09,5\n2027-02-10,810\n2027-02-11,"
    expect preview("ann", sheet).contains("ok would revise 3 days;")
    reply = simulate(() => send("ann", "apply"))

    power_loss()
    restart()
    after = send("cy", "readings")
    was_applied = after == "  5.0 mm on 2027-02-09\n  810.0 mm on 2027-02-10\nok 2 readings"
    expect was_applied or (after == before and not reply.starts_with("ok"))
    if reply.starts_with("error unavailable:") { expect not was_applied }
    expect (preview("olga", sheet) == "ok nothing would change") == was_applied

    _ = preview("olga", rows_from("2027-02-12", 7, "0"))
    expect send("olga", "apply").contains("the peak is confirmed")
    expect send("cy", "results").contains("(acted as operator)") == was_applied
  })
}

test "of sheets and a reading that race, no sheet is applied after another change" {
  with_server(() => {
    appoint(["ann", "bo"])
    expect send("di", "watch").starts_with("ok")
    expect preview("ann", rows_from("2027-02-01", 2, "1")).contains("ok would revise")
    expect preview("bo", rows_from("2027-02-02", 2, "2")).contains("ok would revise")
    requests = [("ann", "apply"), ("bo", "apply"), ("olga", "add 3 2027-02-04"), ("cy", "readings")]
    heard = simulate(only: [], () => tasks.map(requests, ((from, line)) => send(from, line)))

    (readings, news) = if heard[0].starts_with("ok") {
      (
        "  1.0 mm on 2027-02-01\n  1.0 mm on 2027-02-02\n",
        "news 2027-02-01: none to 1.0 mm\nnews 2027-02-02: none to 1.0 mm\nnews revised 2 days;",
      )
    } else if heard[1].starts_with("ok") {
      (
        "  2.0 mm on 2027-02-02\n  2.0 mm on 2027-02-03\n",
        "news 2027-02-02: none to 2.0 mm\nnews 2027-02-03: none to 2.0 mm\nnews revised 2 days;",
      )
    } else {
      ("", "news added 3.0 mm")
    }

    expect heard[..2].count(reply => reply.starts_with("error stale:"))
      == if readings.is_empty() { 2 } else { 1 }
    expect send("cy", "readings").starts_with("{readings}  3.0 mm on 2027-02-04\nok ")
    expect heard[3] == "ok 0 readings" or heard[3].starts_with(readings)
    expect receive("di").starts_with(news)
  })
}

const too_old = "error too_old: a new day can't be over 180 days before the earliest day, "
  + "so send only this season's rows"

test "a sheet with last winter's rows is refused, once there's an earliest day" {
  with_server(() => {
    set_far_deadline()
    rows = "2026-03-28,812.3\n2026-12-01,105"
    expect preview("olga", rows).contains("ok would revise 2 days;")
    expect send("olga", "earliest 2026-12-01").starts_with("ok")
    expect send("olga", "apply").starts_with("error stale:")

    expect preview("olga", rows) == too_old
    expect send("olga", "apply").starts_with("error no_sheet:")
    expect send("olga", "readings") == "ok 0 readings"
    expect preview("olga", "{rows}\noops").starts_with("  line 3: bad_row\nerror bad_sheet:")
  })
}

test "a sheet can add a day 180 days before the earliest, and mend or remove one of any age" {
  with_server(() => {
    set_far_deadline()
    expect send("olga", "add 50 2026-03-28\nearliest 2026-12-01").count("ok ") == 2
    expect preview("olga", each("2026-06-03,5", "2026-06-03,0", "0000-01-01,5")) == too_old
    expect preview("olga", "2026-03-28,50\n2026-06-03,") == "ok nothing would change"
    expect preview("olga", "2026-03-28,60\n2026-06-04,5") == """
        2026-03-28: 50.0 mm to 60.0 mm
        2026-06-04: none to 5.0 mm
      ok would revise 2 days; then the high is 60.0 mm on 2026-03-28, with 0 of 7 low days
      """
    expect send("olga", "apply").starts_with("ok revised 2 days;")
    expect preview("olga", "2026-03-28,\n2026-06-04,").contains("ok would revise 2 days;")
    expect send("olga", "apply").starts_with("ok revised 2 days;")
    expect preview("olga", "2026-03-28,60") == too_old
    expect send("olga", "add 60 2026-03-28").starts_with("ok added")
  })
}

test "`too_old` comes after too many lines, and before too many readings or an overrun" {
  with_server(() => {
    expect send("olga", "earliest 2026-12-01").starts_with("ok")
    expect preview("olga", rows_from("1960-01-01", 20_001, "1")).starts_with("error season_full:")
    expect preview("olga", rows_from("1960-01-01", 10_001, "1")) == too_old

    expect send("olga", "add 100 2027-02-01\nadd 100 2027-02-20").count("ok ") == 2
    thaw = rows_from("2027-02-02", 7, "0")
    expect preview("olga", thaw).contains("error overrun:")
    expect preview("olga", "{thaw}\n2026-06-03,5") == too_old
  })
}

test "a line that gets `error unknown` discards the preview" {
  with_server(() => {
    set_far_deadline()
    expect preview("olga", "2026-03-15,4100\n{rows_from("2026-03-16", 7, "510")}")
      .ends_with("the peak is confirmed at 4100.0 mm on 2026-03-15")
    expect send("olga", each("load station.csv", "lod", "2026-03-15,410", "end"))
      .starts_with("error unknown:")
    expect send("olga", "apply").starts_with("error no_sheet:")
    expect send("olga", "readings") == "ok 0 readings"
  })
}

test "a preview outlasts a blank line, other refusals and a typo on another connection" {
  with_server(() => {
    set_far_deadline()
    expect preview("olga", "2026-03-01,5").contains("ok would revise")
    expect send("olga", "\nstatus\nresults").contains("error unconfirmed:")
    log_in("olga's phone", "olga")
    expect send("olga's phone", "lod").starts_with("error unknown:")
    expect send("olga", "apply")
      == "ok revised 1 day; the high is 5.0 mm on 2026-03-01, with 0 of 7 low days"
  })
}

// Lines are made of these words and a few stray bytes. They leave out what else ends a preview.
const words = [
  "", "end", "status", "results", "watch", "help", "guess", "add", "retract", "5", "2099-01-01",
  "2027-02-01,2", "station.csv", "load now", "apply it", "login a b",
]

type Word = Int where 0 <= it < words.size
type Line { picks: List<Word>, stray: List<u8> } where picks.size <= 3 and stray.size <= 2
type Lines = List<Line> where it.size <= 3

test "whatever follows a preview, it can be applied just if nothing got `error unknown`" (
  lines: Lines,
) {
  with_server(() => {
    expect preview("olga", "2027-02-01,1").contains("ok would revise")
    var was_unknown = false
    for line in lines {
      typed = concat([line.picks.map(pick => words[pick]).join(" "), line.stray, "\n"])
      if write_bytes("olga", typed, 10s).bytes().contains("error unknown:") { was_unknown = true }
    }

    (reply, readings) = (send("olga", "apply"), send("ann", "readings"))
    if was_unknown {
      expect reply.starts_with("error no_sheet:") and readings == "ok 0 readings"
    } else {
      expect readings == "  1.0 mm on 2027-02-01\nok 1 reading"
    }
  })
}

test "a sheet may begin with a byte-order mark" {
  with_server(() => {
    set_far_deadline()
    expect preview("olga", "\u{feff}{each("Date,x\n", "# St\n", "\n", "")}2026-03-01,5") == """
        2026-03-01: none to 5.0 mm
      ok would revise 1 day; then the high is 5.0 mm on 2026-03-01, with 0 of 7 low days
      """
  })
}

test "a byte-order mark may begin any line of a sheet, but doesn't make one a command" {
  with_server(() => {
    lines =
      "2026-03-01,5\n\u{feff}Date,x\r\n\u{feff}2026-03-01,6\n\u{feff}end\n2026-03-02,\u{feff}5"
    expect preview("olga", lines)
      .starts_with("  line 3: repeated\n  line 4: bad_row\n  line 5: bad_depth\nerror bad_sheet:")
    expect send("olga", "\u{feff}status").starts_with("error unknown:")
  })
}
