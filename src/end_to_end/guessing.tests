// The deadline, and entering, changing and keeping a guess.
import tasks
import server/scenarios { checkpoint, power_loss, set_disk_fault }
import ./helpers {
  add_peak_and_melt, log_in, open_entries, restart, send, was_accepted, with_server,
}

with scenarios

test "the operator can move the deadline until it passes" {
  with_server(() => {
    expect send("ann", "deadline 2027-04-01T00:00:00Z").starts_with("error not_operator:")
    expect send("olga", "deadline 2027-04-01").starts_with("error bad_time:")
    expect send("olga", "deadline 2026-04-01T00:00:00Z").starts_with("error past:")
    expect send("olga", "deadline 2072-03-02T00:00:00Z").starts_with("ok")
    expect send("olga", "deadline 2027-03-02T00:00:00-07:00")
      == "ok entries close at 2027-03-02T07:00:00Z"
    restart()
    expect send("ann", "status").contains("entries close at 2027-03-02T07:00:00Z")
    scenarios.move_clock(22h)
    expect send("ann", "status").contains("entries have closed")
    expect send("olga", "deadline 2027-04-01T00:00:00Z").starts_with("error closed:")
  })
}

test "each player holds one guess, which outlasts a power failure and a restart" {
  with_server(() => {
    expect send("ann", "guess 700 2027-04-01").starts_with("error not_open:")
    open_entries()
    expect send("ann", "guess 700 2027-04-01") == "ok your guess is 700.0 mm on 2027-04-01"
    log_in("ann's phone", "ann")
    expect send("ann's phone", "guess 712.3 2027-04-02")
      == "ok your guess is 712.3 mm on 2027-04-02"
    expect send("ann", "guess 1.23 2027-04-03").starts_with("error bad_depth:")
    expect send("olga", "guess 700 2027-04-01").starts_with("error not_player:")
    power_loss()
    restart()  // This one runs the logged commands again.
    restart()  // This one loads a snapshot.
    expect send("ann", "mine") == "ok your guess is 712.3 mm on 2027-04-02"
    expect send(each("bo", "olga"), "mine") == "ok you haven't guessed"
  })
}

test "no guess is entered or changed after the deadline, even if the clock is set back" {
  with_server(() => {
    open_entries()
    expect send("ann", "guess 700 2027-04-01").starts_with("ok")
    scenarios.move_clock(24h)
    expect send("ann", "guess 800 2027-04-01").starts_with("error closed:")
    power_loss()
    scenarios.move_clock(-24h)
    restart()
    expect send("bo", "guess 800 2027-04-01").starts_with("error closed:")
    expect send("ann", "mine") == "ok your guess is 700.0 mm on 2027-04-01"
  })
}

test "a peak that's confirmed before the deadline closes the entries" {
  with_server(() => {
    open_entries()
    add_peak_and_melt(7)
    expect send("ann", "guess 800 2027-02-10").starts_with("error finished:")
    expect send("ann", "status").contains("entries have closed")
    expect send("ann", "results")
      == "ok 0 guesses, ranked against the peak of 800.0 mm on 2027-02-10"
  })
}

test "no guess or token reaches the log, even when it's mistyped or can't be saved" {
  with_server(() => {
    since = checkpoint()
    open_entries()
    expect send("ann", "guess 731.9 2027-04-23").starts_with("ok")
    expect send("ann", "gess 731.9 2027-04-23").starts_with("error unknown:")
    expect send("ann", "guess 731.9 2027-04-23x").starts_with("error bad_date:")
    set_disk_fault(each(:full, :error))
    expect send("bo", "guess 731.9 2027-04-23").starts_with("error un")
    set_disk_fault(:ok)
    power_loss()
    restart()

    // The failure was logged, so the search does look where a leak would be.
    expect since.was_logged("can't use the contest's data")
    for secret in ["731.9", "7319", "2027-04-23", "token-that"] {
      expect since.places_reached(secret).is_empty()
      expect not since.output().contains(secret)
    }
  })
}

test "whatever fails, no acknowledged guess or reading is lost" {
  with_server(() => {
    open_entries()
    expect send("ann", "guess 600 2027-04-01").starts_with("ok")
    (has_guessed, has_added) = simulate(
      () => tasks.all(
        () => was_accepted("ann", "guess 700 2027-04-02"),
        () => was_accepted("olga", "add 410 2027-02-01"),
      )
    )

    power_loss()
    restart()
    guess = send("ann", "mine")
    expect guess == "ok your guess is 700.0 mm on 2027-04-02"
      or (not has_guessed and guess == "ok your guess is 600.0 mm on 2027-04-01")
    readings = send("ann", "readings")
    expect readings == "  410.0 mm on 2027-02-01\nok 1 reading"
      or (not has_added and readings == "ok 0 readings")
  })
}

test "whatever fails, guesses that were revealed don't go back to being open to change" {
  with_server(() => {
    open_entries()
    add_peak_and_melt(6)
    (_, were_revealed) = simulate(
      () => tasks.all(
        () => was_accepted("olga", "add 680 2027-02-17"),
        () => was_accepted("ann", "results"),
      )
    )

    power_loss()
    restart()
    if were_revealed {
      expect send("ann", "guess 800 2027-02-10").starts_with("error finished:")
    }
  })
}

test "guesses that race each other and the confirmation are ranked just if they're accepted" {
  with_server(() => {
    open_entries()
    add_peak_and_melt(6)
    log_in("ann's phone", "ann")
    requests = [
      ("ann", "guess 700 2027-02-10"),
      ("olga", "add 680 2027-02-17"),
      ("ann's phone", "guess 750 2027-02-10"),
      ("bo", "guess 790 2027-02-10"),
    ]
    accepted =
      simulate(only: [], () => tasks.map(requests, ((from, line)) => was_accepted(from, line)))
    results = send("cy", "results")
    expect accepted[1]
    expect results.count("ann guessed") == if accepted[0] or accepted[2] { 1 } else { 0 }
    expect results.contains("bo guessed") == accepted[3]
  })
}
