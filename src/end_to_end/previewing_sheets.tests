// Sending a sheet between `load` and `end`, and the preview or the refusal that it gets.
import server/scenarios { move_clock, set_disk_fault, write_bytes }
import ./helpers {
  add_each_day, add_peak_and_melt, appoint, list_members, load, log_in, open_entries, preview,
  receive, rows_from, send, set_far_deadline, with_server,
}

with scenarios

test "after a refused `load`, lines are ordinary commands" {
  with_server(() => {
    add_peak_and_melt(7)
    (name, reason) = each(("ann", "not_operator"), ("olga", "finished"))
    expect send(name, "load").starts_with("error {reason}:")
    expect send(name, each("2027-02-18,1", "end")).starts_with("error unknown:")
    expect send(name, "mine") == "ok you haven't guessed"
  })
}

test "`end` refuses a player, and then a finished contest, before it looks at the sheet" {
  with_server(() => {
    appoint(["ann", "bo"])
    for name in ["ann", "bo"] {
      load(name)
      expect send(name, "nonsense") == ""
    }

    add_peak_and_melt(7)
    appoint(["bo"])
    expect send("ann", "end").starts_with("error not_operator:")
    expect send("bo", "end").starts_with("error finished:")
    expect send(each("ann", "bo"), "mine") == "ok you haven't guessed"
  })
}

test "a token that's taken off the list can't end its sheet" {
  with_server(() => {
    load("olga")
    list_members("ann 0 token-that-is-for-ann\n")
    reply = write_bytes("olga", "2027-02-01,1\nend\n", 1s)
    expect reply.bytes().starts_with("error bad_token:") and reply.is_closed()
  })
}

test "a sheet is judged under the present earliest day" {
  with_server(() => {
    has_earliest = each(false, true)
    if has_earliest { expect send("olga", "earliest 2026-03-03").starts_with("ok") }
    expect send("olga", "add 100 2026-03-01").starts_with("ok")
    _ = add_each_day("85", "2026-03", 2, 7)
    expect send("olga", "add 86 2026-03-08").starts_with("ok")
    summary = if has_earliest {
      "the high is 100.0 mm on 2026-03-01, with 6 of 7 low days"
    } else {
      "the peak is confirmed at 100.0 mm on 2026-03-01"
    }

    expect preview("olga", "2026-03-08,85")
      == "  2026-03-08: 86.0 mm to 85.0 mm\nok would revise 1 day; then {summary}"
  })
}

test "a sheet is judged by the season and the clock at `end`, and a watcher gets news meanwhile" {
  with_server(() => {
    log_in("olga's phone", "olga")
    expect send("olga", "watch").starts_with("ok")
    load("olga")
    expect send("olga", "2027-03-02,5") == ""
    move_clock(1h)  // It's now the 2nd in Kiribati.
    expect send("olga's phone", "add 4 2027-03-02").starts_with("ok")
    expect receive("olga").starts_with("news added 4.0 mm")
    expect send("olga", "end").starts_with("  2027-03-02: 4.0 mm to 5.0 mm\nok would revise 1 day;")
  })
}

test "a preview changes nothing, even after the deadline, and needs no room on the disk" {
  with_server(() => {
    open_entries()
    move_clock(24h)
    set_disk_fault(each(:ok, :full), optional: true)  // Nothing should run into it.
    expect preview("olga", "2027-02-01,1").contains("ok would revise")
    set_disk_fault(:ok)
    move_clock(-24h)
    expect send("ann", "guess 800 2027-02-10").starts_with("ok")
  })
}

test "a sheet can fill the season, and then has to remove a day to add one" {
  with_server(() => {
    expect preview("olga", rows_from("1990-01-01", 10_000, "100"))
      .contains("2017-05-18: none to 100.0 mm\nok would revise 10,000 days;")
    expect send("olga", "apply")
      == "ok revised 10,000 days; the high is 100.0 mm on 1990-01-01, with 0 of 7 low days"
    expect preview("olga", "2017-05-19,100").starts_with("error season_full:")
    expect preview("olga", "2017-05-19,100\n1990-01-01,").ends_with(
      "ok would revise 2 days; then the high is 100.0 mm on 1990-01-02, with 0 of 7 low days"
    )
  })
}

const too_old = "error too_old: a new day can't be over 180 days before the earliest day, "
  + "so send only this season's rows"

test "a sheet with last winter's rows is refused, once there's an earliest day" {
  with_server(() => {
    set_far_deadline()
    rows = "2026-03-28,812.3\n2026-12-01,105"
    expect preview("olga", rows).contains("ok would revise 2 days;")
    expect send("olga", "earliest 2026-12-01").starts_with("ok")
    expect send("olga", "apply").starts_with("error stale:")

    expect preview("olga", rows) == too_old
    expect send("olga", "apply").starts_with("error no_sheet:")
    expect send("olga", "readings") == "ok 0 readings"
    expect preview("olga", "{rows}\noops").starts_with("  line 3: bad_row\nerror bad_sheet:")
  })
}

test "a sheet can add a day 180 days before the earliest, and mend or remove one of any age" {
  with_server(() => {
    set_far_deadline()
    expect send("olga", "add 50 2026-03-28\nearliest 2026-12-01").count("ok ") == 2
    expect preview("olga", each("2026-06-03,5", "2026-06-03,0", "0000-01-01,5")) == too_old
    expect preview("olga", "2026-03-28,50\n2026-06-03,") == "ok nothing would change"
    expect preview("olga", "2026-03-28,60\n2026-06-04,5") == """
        2026-03-28: 50.0 mm to 60.0 mm
        2026-06-04: none to 5.0 mm
      ok would revise 2 days; then the high is 60.0 mm on 2026-03-28, with 0 of 7 low days
      """
    expect send("olga", "apply").starts_with("ok revised 2 days;")
    expect preview("olga", "2026-03-28,\n2026-06-04,").contains("ok would revise 2 days;")
    expect send("olga", "apply").starts_with("ok revised 2 days;")
    expect preview("olga", "2026-03-28,60") == too_old
    expect send("olga", "add 60 2026-03-28").starts_with("ok added")
  })
}

test "`too_old` comes after too many lines, and before too many readings or an overrun" {
  with_server(() => {
    expect send("olga", "earliest 2026-12-01").starts_with("ok")
    expect preview("olga", rows_from("1960-01-01", 20_001, "1")).starts_with("error season_full:")
    expect preview("olga", rows_from("1960-01-01", 10_001, "1")) == too_old

    expect send("olga", "add 100 2027-02-01\nadd 100 2027-02-20").count("ok ") == 2
    thaw = rows_from("2027-02-02", 7, "0")
    expect preview("olga", thaw).contains("error overrun:")
    expect preview("olga", "{thaw}\n2026-06-03,5") == too_old
  })
}

test "a sheet may begin with a byte-order mark" {
  with_server(() => {
    set_far_deadline()
    expect preview("olga", "\u{feff}{each("Date,x\n", "# St\n", "\n", "")}2026-03-01,5") == """
        2026-03-01: none to 5.0 mm
      ok would revise 1 day; then the high is 5.0 mm on 2026-03-01, with 0 of 7 low days
      """
  })
}

test "a byte-order mark may begin any line of a sheet, but doesn't make one a command" {
  with_server(() => {
    lines =
      "2026-03-01,5\n\u{feff}Date,x\r\n\u{feff}2026-03-01,6\n\u{feff}end\n2026-03-02,\u{feff}5"
    expect preview("olga", lines)
      .starts_with("  line 3: repeated\n  line 4: bad_row\n  line 5: bad_depth\nerror bad_sheet:")
    expect send("olga", "\u{feff}status").starts_with("error unknown:")
  })
}

test "an `END` among the rows ends the sheet, and the rows after it discard the preview" {
  with_server(() => {
    set_far_deadline()
    load("olga")
    expect send("olga", "2026-03-01,5\nEND").contains("ok would revise 1 day;")
    for line in ["2026-03-02,6", "end"] { expect send("olga", line).starts_with("error unknown:") }
    expect send("olga", "apply").starts_with("error no_sheet:")
    expect send("olga", "readings") == "ok 0 readings"
  })
}

test "a file whose lines end in CR alone is one line" {
  with_server(() => {
    set_far_deadline()
    rows = "2026-03-01,5\r2026-03-02,6\r"
    expect preview("olga", "Date,x\r{rows}") == "ok nothing would change"
    expect preview("olga", rows).starts_with("  line 1: bad_row\nerror bad_sheet:")
  })
}
