// Sends a good station's file and a bad one, and follows a season that sheets mend to its end.
import server/scenarios { kill }
import ./helpers {
  add_each_day, appoint, load, log_in, preview, receive, restart, rows_from, send, set_far_deadline,
  with_server,
}

with scenarios

const station_file = """
  # Station 12
  Date,Snow water (mm)
  2026-03-06, 430
  2026-03-01,400.0
  2026-03-02,410
  2026-03-03,415.5
  2026-03-05,
  """

const station_preview = """
    2026-03-02: 4100.0 mm to 410.0 mm
    2026-03-03: none to 415.5 mm
    2026-03-05: 9.0 mm to none
    2026-03-06: none to 430.0 mm
  ok would revise 4 days; then the high is 430.0 mm on 2026-03-06, with 0 of 7 low days
  """

const bad_file =
  "2026-03-07,440\n# note\n2026-03-08,-2.5\n2026-02-30,1\n2026-03-07,440\n2099-01-01,5\nstatus"

const bad_file_refusal = """
    line 3: bad_depth
    line 4: bad_date
    line 5: repeated
    line 6: future
    line 7: bad_row
  error bad_sheet: mend those lines, and send the sheet again
  """

// Starts a season whose readings the station's file would mend. Ann and Bo guess, and Bo watches.
fn with_mistyped_season(scene: fn()) {
  with_server(() => {
    set_far_deadline()
    expect send("olga", "earliest 2026-02-01").starts_with("ok")
    expect send("ann", "guess 500 2026-03-05").starts_with("ok")
    expect send("bo", "guess 650 2026-03-20").starts_with("ok")
    for reading in ["400 2026-03-01", "4100 2026-03-02", "420 2026-03-04", "9 2026-03-05"] {
      expect send("olga", "add {reading}").starts_with("ok")
    }

    expect send("bo", "watch").starts_with("ok")
    scene()
  })
}

test "a preview lists the changes by date, and makes none" {
  with_mistyped_season(() => {
    expect preview("olga", station_file) == station_preview
    expect receive("bo") == ""
    expect send("bo", "status")
      .ends_with("ok the high is 4100.0 mm on 2026-03-02, with 2 of 7 low days")
    expect preview("olga", each("", "2026-03-01,400", "2026-03-03,")) == "ok nothing would change"
    expect preview("olga", "2026-03-01,\n2026-03-02,\n2026-03-04,\n2026-03-05,")
      .ends_with("ok would revise 4 days; then there are no readings yet")
  })
}

test "a sheet's lines get no reply until `end`, and then lines are commands again" {
  with_server(() => {
    expect preview("olga", bad_file) == bad_file_refusal
    expect send("olga", "end").starts_with("error unknown:")
    load("olga")
    expect send("olga", "\r\nquit\r\nload\r\nend now\r\nadd 1 2027-01-01\r") == ""
    expect send("olga", " END \r").starts_with("  line 2: bad_row\n  line 3: bad_row\n  line 4:")
    expect send("olga", "readings") == "ok 0 readings"
  })
}

test "a season is mended by sheets, and then confirmed by one" {
  with_mistyped_season(() => {
    expect preview("olga", station_file) == station_preview
    revised = "revised 4 days; the high is 430.0 mm on 2026-03-06, with 0 of 7 low days"
    expect send("olga", "apply") == "ok {revised}"
    expect receive("bo") == """
      news 2026-03-02: 4100.0 mm to 410.0 mm
      news 2026-03-03: none to 415.5 mm
      news 2026-03-05: 9.0 mm to none
      news 2026-03-06: none to 430.0 mm
      news {revised}
      """
    expect send("olga", "apply").starts_with("error no_sheet:")
    kill()
    restart()
    expect send("ann", "readings") == """
        400.0 mm on 2026-03-01
        410.0 mm on 2026-03-02
        415.5 mm on 2026-03-03
        420.0 mm on 2026-03-04
        430.0 mm on 2026-03-06
      ok 5 readings
      """
    expect preview("olga", station_file) == "ok nothing would change"

    // Neither a player nor a bad file leaves anything to apply.
    expect send("ann", "load").starts_with("error not_operator:")
    expect preview("olga", bad_file) == bad_file_refusal
    expect send("olga", "apply").starts_with("error no_sheet:")

    // A reading from another connection overtakes a preview.
    expect preview("olga", "2026-03-07,440").contains("ok would revise 1 day;")
    log_in("olga's phone", "olga")
    expect send("olga's phone", "apply").starts_with("error no_sheet:")
    expect send("olga's phone", "add 500 2026-03-07").starts_with("ok")
    expect send("olga", "apply").starts_with("error stale:")
    expect send("olga", "readings").contains("  500.0 mm on 2026-03-07\n")

    // A gap in a thaw can't be filled with a low day, since the season went on after it.
    _ = add_each_day("425", "2026-03", 8, 10)
    _ = add_each_day("425", "2026-03", 12, 14)
    expect send("olga", "add 600 2026-03-15").starts_with("ok")
    expect preview("olga", "2026-03-11,425")
      .starts_with("  the peak would be confirmed on 2026-03-14\nerror overrun:")
    expect preview("olga", "2026-03-11,425.1").contains("ok would revise 1 day;")
    expect send("olga", "apply")
      == "ok revised 1 day; the high is 600.0 mm on 2026-03-15, with 0 of 7 low days"

    // Two stand-ins preview the thaw that confirms the peak, and the one who applies it is marked.
    appoint(["ann", "bo"])
    changes = List.filled_by(7, i => "  2026-03-{16 + i}: none to 510.0 mm\n").join("")
    confirmed = "the peak is confirmed at 600.0 mm on 2026-03-15"
    for name in ["ann", "bo"] {
      expect preview(name, "{rows_from("2026-03-16", 8, "510")}\n2026-03-24,700")
        == "{changes}  rows left out: 2\nok would revise 7 days; then {confirmed}"
    }

    expect send("cy", "results").starts_with("error unconfirmed:")
    expect send("ann", "apply") == "ok revised 7 days; {confirmed}"
    expect send("bo", "apply").starts_with("error finished:")
    expect send("olga", "load").starts_with("error finished:")
    expect send("cy", "results") == """
        1. bo guessed 650.0 mm on 2026-03-20, off by 50.0 mm and 5 days
        2. ann guessed 500.0 mm on 2026-03-05, off by 100.0 mm and 10 days (acted as operator)
      ok 2 guesses, ranked against the peak of 600.0 mm on 2026-03-15
      """
  })
}
