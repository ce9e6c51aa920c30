// Opens the seasons that earlier builds saved, and plays them on.
import codec
import server/scenarios { checkpoint, send_sigterm, start, write_file }
import ./helpers { restart, send, with_server }
import ./old_builds {
  SavedSeason, confirmed_by_first_build, saved_by_earliest_day_build, saved_by_first_build,
  saved_by_middle_guess_build, saved_by_sheets_build, saved_by_too_old_build,
}

with scenarios

// The state machine uses two files in turn, and keeps the other one blank. A new season's commands
// are logged in the first, and its first snapshot goes in the second.
const log_file = "data/state_machine.0"
const snapshot_file = "data/state_machine.1"

// Stops the server, and leaves its folder with nothing but that file.
fn replace_season(file: Str, base64: Str) {
  send_sigterm()
  for name in [log_file, snapshot_file] { write_file(name, "\n{"-".repeat(62)}\n") }
  write_file(file, codec.from_base64(base64.replace("\n", "")) else panic("that's base64"))
}

fn open_snapshot(base64: Str) {
  replace_season(snapshot_file, base64)
  restart()
}

// A test that calls this runs twice, once for each way that the old build ended.
fn open_stopped_or_killed(season: SavedSeason) {
  if each(true, false) { return open_snapshot(season.stopped) }
  replace_season(log_file, season.killed)
  start(["DATA_NEW_RULES=1"])
  restart()
}

fn expect_results() {
  expect send("cy", "results") == """
      1. ann guessed 100.0 mm on 2026-11-01, off by 0.0 mm and 0 days
      2. bo guessed 90.0 mm on 2026-11-01, off by 10.0 mm and 0 days
    ok 2 guesses, ranked against the peak of 100.0 mm on 2026-11-01
    """
}

fn play_last_day() {
  expect send("cy", "status") == """
      entries close at 9999-01-01T00:00:00Z
      the latest reading is 85.0 mm on 2026-11-07
    ok the high is 100.0 mm on 2026-11-01, with 6 of 7 low days
    """
  expect send("olga", "add 85 2026-11-08").ends_with("confirmed at 100.0 mm on 2026-11-01")
  expect_results()
}

test "an old season carries on from where it was" {
  with_server(() => {
    open_snapshot(saved_by_first_build.stopped)
    play_last_day()
  })
}

test "an old season can be given an earliest day" {
  with_server(() => {
    open_snapshot(saved_by_first_build.stopped)
    expect send("olga", "earliest 2026-11-08").starts_with("ok")
    expect send("olga", "add 85 2026-11-08").ends_with("with 1 of 7 low days")
  })
}

test "an old season that was confirmed stays confirmed" {
  with_server(() => {
    open_snapshot(confirmed_by_first_build)
    expect send("olga", "retract 2026-11-08").starts_with("error finished:")
    expect send("olga", "earliest 2026-12-01").starts_with("error finished:")
    expect_results()
  })
}

test "an old season that was killed opens once its commands may be run by another build" {
  with_server(() => {
    replace_season(log_file, saved_by_first_build.killed)
    since = checkpoint()
    start([])
    expect since.exit_codes() == [2]
    start(["DATA_NEW_RULES=1"])
    restart()
    play_last_day()
  })
}

test "a season from before sheets keeps its readings, guesses, earliest day and marks" {
  with_server(() => {
    open_stopped_or_killed(saved_by_earliest_day_build)
    expect send("cy", "status") == """
        entries close at 9999-01-01T00:00:00Z
        low days count from 2026-11-03
        the latest reading is 85.0 mm on 2026-11-04
      ok the high is 100.0 mm on 2026-11-01, with 2 of 7 low days
      """
    for day in 5..=8 {
      expect send("olga", "add 85 2026-11-0{day}").starts_with("ok")
    }

    last_day = each("add 85 2026-11-09", "load\n2026-11-09,85\nend\napply")
    expect send("olga", last_day).ends_with("confirmed at 100.0 mm on 2026-11-01")
    expect send("cy", "results") == """
        1. ann guessed 100.0 mm on 2026-11-01, off by 0.0 mm and 0 days (acted as operator)
        2. bo guessed 90.0 mm on 2026-11-01, off by 10.0 mm and 0 days
      ok 2 guesses, ranked against the peak of 100.0 mm on 2026-11-01
      """
  })
}

test "a season from before the middle guess gets one when its peak is confirmed" {
  with_server(() => {
    open_stopped_or_killed(saved_by_sheets_build)
    play_last_day()
    expect send("cy", "status")
      .contains("\n  the club's middle guess is 95.0 mm on 2026-11-01, from 2 guesses\n")
  })
}

test "a season keeps a sheet that would now be too old" {
  with_server(() => {
    open_stopped_or_killed(saved_by_middle_guess_build)
    readings = send("cy", "readings")
    expect readings.starts_with("  50.0 mm on 2025-03-28\n") and readings.ends_with("ok 8 readings")
    expect send("olga", "load\n2025-03-28,60\n2026-11-08,85\nend\napply")
      .ends_with("ok revised 2 days; the peak is confirmed at 100.0 mm on 2026-11-01")
    expect_results()
  })
}

test "a season's refused commands stay refused when it's opened" {
  with_server(() => {
    open_stopped_or_killed(saved_by_too_old_build)
    play_last_day()
  })
}
