// `apply`: how long a preview lasts, and that a sheet is applied whole or not at all.
import tasks
import server/scenarios { kill, power_loss, write_bytes }
import ./helpers {
  add_peak_and_melt, appoint, log_in, open_entries, preview, receive, restart, rows_from, send,
  set_far_deadline, with_server,
}

with scenarios

test "`apply` refuses a player, and then a finished contest, before it looks for a preview" {
  with_server(() => {
    add_peak_and_melt(7)
    expect send("ann", "apply").starts_with("error not_operator:")
    expect send("olga", "apply").starts_with("error finished:")
  })
}

test "a preview is stale just while the readings or the earliest day differ" {
  with_server(() => {
    expect send("olga", "earliest 2027-02-05\nadd 5 2027-02-01").count("ok ") == 2
    expect preview("olga", "2027-01-01,1").contains("ok would revise")
    (meanwhile, outcome) = each(
      ("add 6 2027-02-02", "error stale:"),
      ("retract 2027-02-01", "error stale:"),
      ("retract 2027-02-01\nadd 5.1 2027-02-01", "error stale:"),
      ("earliest 2027-02-06", "error stale:"),
      ("earliest 2027-02-06\nearliest 2027-02-05", "ok revised 1 day;"),
      ("add 6 2027-02-02\nretract 2027-02-02", "ok revised 1 day;"),
      ("deadline 2040-01-01T00:00:00Z\nstatus\nhelp", "ok revised 1 day;"),
      ("deadline 2040-01-01T00:00:00Z\nstatus\nend\nhelp", "error no_sheet:"),
    )
    _ = send("olga", meanwhile)
    expect send("olga", "apply").starts_with(outcome)
  })
}

test "a preview is discarded by `apply`, `load`, `login` or hanging up, even if that's refused" {
  with_server(() => {
    appoint(["ann"])
    expect preview("ann", "2027-02-01,1").contains("ok would revise")
    match each(0..7) {
      0 => expect send("ann", "login token-that-is-for-ann").starts_with("ok")
      1 => expect preview("ann", "nonsense").contains("error bad_sheet:")
      2 => {
        appoint([])
        expect send("ann", each("load", "apply")).starts_with("error not_operator:")
        appoint(["ann"])
      }
      3 => {
        expect send("olga", "add 5 2027-02-01").starts_with("ok")
        expect send("ann", "apply").starts_with("error stale:")
        expect send("olga", "retract 2027-02-01").starts_with("ok")
      }
      4 => {
        expect preview("ann", "") == "ok nothing would change"
        expect send("olga", "earliest 2027-02-01").starts_with("ok")
      }
      5 => {
        scenarios.close("ann")
        log_in("ann", "ann")
      }
      else => restart()
    }

    expect send("ann", "apply").starts_with("error no_sheet:")
    expect send("ann", "readings") == "ok 0 readings"
  })
}

test "a line that gets `error unknown` discards the preview" {
  with_server(() => {
    set_far_deadline()
    expect preview("olga", "2026-03-15,4100\n{rows_from("2026-03-16", 7, "510")}")
      .ends_with("the peak is confirmed at 4100.0 mm on 2026-03-15")
    expect send("olga", each("load station.csv", "lod", "2026-03-15,410", "end"))
      .starts_with("error unknown:")
    expect send("olga", "apply").starts_with("error no_sheet:")
    expect send("olga", "readings") == "ok 0 readings"
  })
}

test "a preview outlasts a blank line, other refusals and a typo on another connection" {
  with_server(() => {
    set_far_deadline()
    expect preview("olga", "2026-03-01,5").contains("ok would revise")
    expect send("olga", "\nstatus\nresults").contains("error unconfirmed:")
    log_in("olga's phone", "olga")
    expect send("olga's phone", "lod").starts_with("error unknown:")
    expect send("olga", "apply")
      == "ok revised 1 day; the high is 5.0 mm on 2026-03-01, with 0 of 7 low days"
  })
}

test "a preview outlasts refused changes and `watch`, and its news follows the reply to `apply`" {
  with_server(() => {
    set_far_deadline()
    expect preview("olga", "2026-03-01,5").contains("ok would revise")
    expect send("olga", "add 1.23 2026-03-02").starts_with("error bad_depth:")
    expect send("olga", "retract 2026-03-09").starts_with("error not_latest:")
    expect send("olga", "guess 5 2026-03-01").starts_with("error not_player:")
    expect send("olga", "watch") == "ok watching for news"
    expect send("olga", "apply") == """
      ok revised 1 day; the high is 5.0 mm on 2026-03-01, with 0 of 7 low days
      news 2026-03-01: none to 5.0 mm
      news revised 1 day; the high is 5.0 mm on 2026-03-01, with 0 of 7 low days
      """
  })
}

test "a sheet can remove the only reading, and the season then starts afresh" {
  with_server(() => {
    set_far_deadline()
    expect send("olga", "add 5 2026-03-01").starts_with("ok")
    expect send("ann", "watch").starts_with("ok")
    expect preview("olga", "2026-03-01,").contains("ok would revise")
    expect send("olga", "apply") == "ok revised 1 day; there are no readings yet"
    expect receive("ann") == """
      news 2026-03-01: 5.0 mm to none
      news revised 1 day; there are no readings yet
      """
    kill()
    restart()
    expect send("ann", "status").ends_with("ok there are no readings yet")
    expect send("olga", "add 4 2026-02-01").starts_with("ok added")
  })
}

// Lines are made of these words and a few stray bytes. They leave out what else ends a preview.
const words = [
  "", "end", "status", "results", "watch", "help", "guess", "add", "retract", "5", "2099-01-01",
  "2027-02-01,2", "station.csv", "load now", "apply it", "login a b",
]

type Word = Int where 0 <= it < words.size
type Line { picks: List<Word>, stray: List<u8> } where picks.size <= 3 and stray.size <= 2
type Lines = List<Line> where it.size <= 3

test "whatever follows a preview, it can be applied just if nothing got `error unknown`" (
  lines: Lines,
) {
  with_server(() => {
    expect preview("olga", "2027-02-01,1").contains("ok would revise")
    var was_unknown = false
    for line in lines {
      typed = concat([line.picks.map(pick => words[pick]).join(" "), line.stray, "\n"])
      if write_bytes("olga", typed, 10s).bytes().contains("error unknown:") { was_unknown = true }
    }

    (reply, readings) = (send("olga", "apply"), send("ann", "readings"))
    if was_unknown {
      expect reply.starts_with("error no_sheet:") and readings == "ok 0 readings"
    } else {
      expect readings == "  1.0 mm on 2027-02-01\nok 1 reading"
    }
  })
}

test "whatever fails, a sheet is applied whole and marks its sender, or does neither" {
  with_server(() => {
    open_entries()
    expect send("ann", "guess 800 2027-02-10").starts_with("ok")
    add_peak_and_melt(1)
    appoint(["ann"])
    before = send("cy", "readings")
    sheet = "2027-02-09,5\n2027-02-10,810\n2027-02-11,"
    expect preview("ann", sheet).contains("ok would revise 3 days;")
    reply = simulate(() => send("ann", "apply"))

    power_loss()
    restart()
    after = send("cy", "readings")
    was_applied = after == "  5.0 mm on 2027-02-09\n  810.0 mm on 2027-02-10\nok 2 readings"
    expect was_applied or (after == before and not reply.starts_with("ok"))
    if reply.starts_with("error unavailable:") { expect not was_applied }
    expect (preview("olga", sheet) == "ok nothing would change") == was_applied

    _ = preview("olga", rows_from("2027-02-12", 7, "0"))
    expect send("olga", "apply").contains("the peak is confirmed")
    expect send("cy", "results").contains("(acted as operator)") == was_applied
  })
}

test "of sheets and a reading that race, no sheet is applied after another change" {
  with_server(() => {
    appoint(["ann", "bo"])
    expect send("di", "watch").starts_with("ok")
    expect preview("ann", rows_from("2027-02-01", 2, "1")).contains("ok would revise")
    expect preview("bo", rows_from("2027-02-02", 2, "2")).contains("ok would revise")
    requests = [("ann", "apply"), ("bo", "apply"), ("olga", "add 3 2027-02-04"), ("cy", "readings")]
    heard = simulate(only: [], () => tasks.map(requests, ((from, line)) => send(from, line)))

    (readings, news) = if heard[0].starts_with("ok") {
      (
        "  1.0 mm on 2027-02-01\n  1.0 mm on 2027-02-02\n",
        "news 2027-02-01: none to 1.0 mm\nnews 2027-02-02: none to 1.0 mm\nnews revised 2 days;",
      )
    } else if heard[1].starts_with("ok") {
      (
        "  2.0 mm on 2027-02-02\n  2.0 mm on 2027-02-03\n",
        "news 2027-02-02: none to 2.0 mm\nnews 2027-02-03: none to 2.0 mm\nnews revised 2 days;",
      )
    } else {
      ("", "news added 3.0 mm")
    }

    expect heard[..2].count(reply => reply.starts_with("error stale:"))
      == if readings.is_empty() { 2 } else { 1 }
    expect send("cy", "readings").starts_with("{readings}  3.0 mm on 2027-02-04\nok ")
    expect heard[3] == "ok 0 readings" or heard[3].starts_with(readings)
    expect receive("di").starts_with(news)
  })
}
