// These tests run the real main on a simulated network, disk and clock. Each begins on 2027-03-01,
// just after 09:00 UTC.
import tasks
import server/scenarios {
  checkpoint, kill, power_loss, send_sigterm, set_disk_fault, start, wait, write_bytes, write_file,
}
import ./end_to_end/helpers {
  add_each_day, add_peak_and_melt, appoint, connect, list_members, log_in, members, open_entries,
  receive, restart, send, set_far_deadline, was_accepted, with_server,
}

with scenarios

test "readings are listed in order, and outlast a power failure and a restart" {
  with_server(() => {
    expect send("olga", "readings") == "ok 0 readings"
    expect send("olga", "add 410 2027-02-01")
      == "ok added 410.0 mm on 2027-02-01; the high is 410.0 mm on 2027-02-01, with 0 of 7 low days"
    send_sigterm()
    restart()
    expect send("olga", "add 415.5 2027-02-03")
      == "ok added 415.5 mm on 2027-02-03; the high is 415.5 mm on 2027-02-03, with 0 of 7 low days"
    power_loss()
    restart()
    expect send("ann", "readings") == """
        410.0 mm on 2027-02-01
        415.5 mm on 2027-02-03
      ok 2 readings
      """
  })
}

test "a reading is refused unless its day is after the last one, and has begun" {
  with_server(() => {
    expect send("olga", "add 410 2027-02-02").starts_with("ok")
    expect send("olga", "add 411 2027-02-02").starts_with("error out_of_order:")
    expect send("olga", "add 411 2027-02-01").starts_with("error out_of_order:")
    expect send("olga", "add 411 2027-03-02").starts_with("error future:")
    scenarios.move_clock(1h)  // It's now the 2nd in Kiribati.
    expect send("olga", "add 411 2027-03-02").starts_with("ok")
  })
}

test "the count of low days carries on after a restart, and the seventh confirms the peak" {
  with_server(() => {
    expect send("ann", "status") == "  entries haven't opened yet\nok there are no readings yet"
    add_peak_and_melt(6)
    power_loss()
    restart()
    expect send("ann", "status") == """
        entries haven't opened yet
        the latest reading is 680.0 mm on 2027-02-16
      ok the high is 800.0 mm on 2027-02-10, with 6 of 7 low days
      """
    expect send("olga", "add 680 2027-02-17")
      == "ok added 680.0 mm on 2027-02-17; the peak is confirmed at 800.0 mm on 2027-02-10"
    restart()
    expect send("olga", "add 900 2027-02-18").starts_with("error finished:")
  })
}

test "the operator can mend a typo, but not once the peak is confirmed" {
  with_server(() => {
    expect send("olga", "retract 2027-02-17").starts_with("error not_latest:")
    add_peak_and_melt(6)
    expect send("olga", "add 6800 2027-02-17").starts_with("ok")
    expect send("ann", "retract 2027-02-17").starts_with("error not_operator:")
    expect send("olga", "retract 2027-02-17") == "ok retracted 6800.0 mm on 2027-02-17"
    expect send("olga", "retract 2027-02-17").starts_with("error not_latest:")
    expect send("olga", "add 680 2027-02-17").ends_with("confirmed at 800.0 mm on 2027-02-10")
    expect send("olga", "retract 2027-02-17").starts_with("error finished:")
  })
}

test "the operator can move the deadline until it passes" {
  with_server(() => {
    expect send("ann", "deadline 2027-04-01T00:00:00Z").starts_with("error not_operator:")
    expect send("olga", "deadline 2027-04-01").starts_with("error bad_time:")
    expect send("olga", "deadline 2026-04-01T00:00:00Z").starts_with("error past:")
    expect send("olga", "deadline 2072-03-02T00:00:00Z").starts_with("ok")
    expect send("olga", "deadline 2027-03-02T00:00:00-07:00")
      == "ok entries close at 2027-03-02T07:00:00Z"
    restart()
    expect send("ann", "status").contains("entries close at 2027-03-02T07:00:00Z")
    scenarios.move_clock(22h)
    expect send("ann", "status").contains("entries have closed")
    expect send("olga", "deadline 2027-04-01T00:00:00Z").starts_with("error closed:")
  })
}

fn add_autumn_thaw() -> Text {
  expect send("olga", "add 2.5 2026-10-03").starts_with("ok")
  add_each_day("0", "2026-10", 4, 10)
}

test "with no earliest day, an autumn thaw confirms the peak" {
  with_server(() => {
    expect add_autumn_thaw().ends_with("the peak is confirmed at 2.5 mm on 2026-10-03")
    expect not send("ann", "status").contains("low days count from")
  })
}

test "a season outlasts an autumn thaw, and its results show who stood in as operator" {
  with_server(() => {
    expect send("bo", "watch").starts_with("ok")
    set_far_deadline()
    expect send("olga", "earliest 2026-11-05") == "ok low days count from 2026-11-05"
    expect send("ann", "earliest 2026-11-05").starts_with("error not_operator:")
    expect send("olga", "earliest 2026-02-30").starts_with("error bad_date:")
    expect receive("bo") == """
      news entries close at 2040-01-01T00:00:00Z
      news low days count from 2026-11-05
      """

    expect send("ann", "guess 100 2026-11-01").starts_with("ok")
    expect add_autumn_thaw()
      == "ok added 0.0 mm on 2026-10-10; the high is 2.5 mm on 2026-10-03, with 0 of 7 low days"
    expect send("ann", "results").starts_with("error unconfirmed:")
    expect receive("bo").count("with 0 of 7 low days") == 8
    expect send("bo", "guess 90 2026-11-01").starts_with("ok")

    expect send("olga", "earliest 2026-10-10")
      == "error too_soon: that day has to be later than the latest reading"
    kill()
    restart()
    expect send("ann", "status") == """
        entries close at 2040-01-01T00:00:00Z
        low days count from 2026-11-05
        the latest reading is 0.0 mm on 2026-10-10
      ok the high is 2.5 mm on 2026-10-03, with 0 of 7 low days
      """

    expect send("olga", "add 100 2026-11-01").starts_with("ok")
    expect add_each_day("85", "2026-11", 2, 7).ends_with("with 3 of 7 low days")
    expect send("olga", "earliest 2026-11-08").starts_with("ok")
    expect send("ann", "status").ends_with("with 0 of 7 low days")

    appoint(["ann", "bo"])
    expect send("ann", "add 85 2026-11-08").ends_with("with 1 of 7 low days")
    expect send("bo", "add 85 2026-11-08").starts_with("error out_of_order:")
    appoint([])
    expect add_each_day("85", "2026-11", 9, 13).ends_with("with 6 of 7 low days")
    expect send("olga", "add 85 2026-11-14")
      .ends_with("the peak is confirmed at 100.0 mm on 2026-11-01")

    restart()
    expect send("olga", "earliest 2026-12-01").starts_with("error finished:")
    expect send("olga", "results") == """
        1. ann guessed 100.0 mm on 2026-11-01, off by 0.0 mm and 0 days (acted as operator)
        2. bo guessed 90.0 mm on 2026-11-01, off by 10.0 mm and 0 days
      ok 2 guesses, ranked against the peak of 100.0 mm on 2026-11-01
      """
  })
}

test "a mistyped earliest day can be mended after the deadline" {
  with_server(() => {
    expect send("olga", "earliest 9999-12-31").starts_with("ok")
    expect send("ann", "status") == """
        entries haven't opened yet
        low days count from 9999-12-31
      ok there are no readings yet
      """
    open_entries()
    add_peak_and_melt(7)
    scenarios.move_clock(25h)
    expect send("olga", "earliest 2027-02-11").starts_with("error too_soon:")
    expect send("olga", "earliest 2027-02-18").starts_with("ok")
    expect send("ann", "guess 800 2027-02-10").starts_with("error closed:")
    expect add_each_day("680", "2027-02", 18, 24).ends_with("confirmed at 800.0 mm on 2027-02-10")
  })
}

test "each player holds one guess, which outlasts a power failure and a restart" {
  with_server(() => {
    expect send("ann", "guess 700 2027-04-01").starts_with("error not_open:")
    open_entries()
    expect send("ann", "guess 700 2027-04-01") == "ok your guess is 700.0 mm on 2027-04-01"
    log_in("ann's phone", "ann")
    expect send("ann's phone", "guess 712.3 2027-04-02")
      == "ok your guess is 712.3 mm on 2027-04-02"
    expect send("ann", "guess 1.23 2027-04-03").starts_with("error bad_depth:")
    expect send("olga", "guess 700 2027-04-01").starts_with("error not_player:")
    power_loss()
    restart()  // This one runs the logged commands again.
    restart()  // This one loads a snapshot.
    expect send("ann", "mine") == "ok your guess is 712.3 mm on 2027-04-02"
    expect send(each("bo", "olga"), "mine") == "ok you haven't guessed"
  })
}

test "no guess is entered or changed after the deadline, even if the clock is set back" {
  with_server(() => {
    open_entries()
    expect send("ann", "guess 700 2027-04-01").starts_with("ok")
    scenarios.move_clock(24h)
    expect send("ann", "guess 800 2027-04-01").starts_with("error closed:")
    power_loss()
    scenarios.move_clock(-24h)
    restart()
    expect send("bo", "guess 800 2027-04-01").starts_with("error closed:")
    expect send("ann", "mine") == "ok your guess is 700.0 mm on 2027-04-01"
  })
}

test "a peak that's confirmed before the deadline closes the entries" {
  with_server(() => {
    open_entries()
    add_peak_and_melt(7)
    expect send("ann", "guess 800 2027-02-10").starts_with("error finished:")
    expect send("ann", "status").contains("entries have closed")
    expect send("ann", "results")
      == "ok 0 guesses, ranked against the peak of 800.0 mm on 2027-02-10"
  })
}

test "confirmation reveals the guesses, ranked by depth, then date, then submission" {
  with_server(() => {
    open_entries()
    for (name, guess) in [
      ("ann", "810 2027-02-12"),
      ("cy", "790 2027-02-08"),
      ("bo", "790 2027-02-11"),
      ("di", "809.9 2027-06-01"),
    ] {
      expect send(name, "guess {guess}").starts_with("ok")
    }

    add_peak_and_melt(6)
    expect send(each("ann", "olga"), "results").starts_with("error unconfirmed:")
    expect send("olga", "add 680 2027-02-17").starts_with("ok")
    restart()
    expect send("bo", "results") == """
        1. di guessed 809.9 mm on 2027-06-01, off by 9.9 mm and 111 days
        2. bo guessed 790.0 mm on 2027-02-11, off by 10.0 mm and 1 day
        3. ann guessed 810.0 mm on 2027-02-12, off by 10.0 mm and 2 days
        4. cy guessed 790.0 mm on 2027-02-08, off by 10.0 mm and 2 days
      ok 4 guesses, ranked against the peak of 800.0 mm on 2027-02-10
      """
  })
}

test "no guess or token reaches the log, even when it's mistyped or can't be saved" {
  with_server(() => {
    since = checkpoint()
    open_entries()
    expect send("ann", "guess 731.9 2027-04-23").starts_with("ok")
    expect send("ann", "gess 731.9 2027-04-23").starts_with("error unknown:")
    expect send("ann", "guess 731.9 2027-04-23x").starts_with("error bad_date:")
    set_disk_fault(each(:full, :error))
    expect send("bo", "guess 731.9 2027-04-23").starts_with("error un")
    set_disk_fault(:ok)
    power_loss()
    restart()

    // The failure was logged, so the search does look where a leak would be.
    expect since.was_logged("can't use the contest's data")
    for secret in ["731.9", "7319", "2027-04-23", "token-that"] {
      expect since.places_reached(secret).is_empty()
      expect not since.output().contains(secret)
    }
  })
}

test "a changed guess loses its place in a tie, and a repeated one keeps it" {
  with_server(() => {
    open_entries()
    expect send("ann", "guess 500 2027-02-10").starts_with("ok")
    for name in ["cy", "bo", "ann", "cy"] {
      expect send(name, "guess 800 2027-02-10").starts_with("ok")
    }

    add_peak_and_melt(7)
    places = send("di", "results").lines().map(line => Text(line.trim().cut_text(" guessed").0))
    expect places[..3] == ["1. cy", "2. bo", "3. ann"]
  })
}

test "a watcher hears all that the operator does from then on, and nothing of guesses" {
  with_server(() => {
    expect send("olga", "add 700 2027-02-09").starts_with("ok")
    expect send("ann", "watch") == "ok watching for news"
    open_entries()
    expect send("bo", "guess 700 2027-04-01").starts_with("ok")
    expect send("olga", "add 700 2027-02-09").starts_with("error")
    expect send("olga", "retract 2027-02-09").starts_with("ok")
    expect receive("ann") == """
      news entries close at 2027-03-02T09:00:00Z
      news retracted 700.0 mm on 2027-02-09
      """
    expect receive("bo") == ""
    expect send("ann", "mine") == "ok you haven't guessed"

    wait(72h, jumps: 10)
    expect receive("olga") == "bye: you were idle for too long"
    scenarios.close("olga")
    log_in("olga", "olga")
    add_peak_and_melt(7)
    news = receive("ann").lines().map(line => Text(line))
    expect news.size == 8
    expect news[7]
      == "news added 680.0 mm on 2027-02-17; the peak is confirmed at 800.0 mm on 2027-02-10"
  })
}

test "a watcher who is taken off the club's list gets no more news" {
  with_server(() => {
    expect send("ann", "watch").starts_with("ok")
    list_members("olga 1 token-that-is-for-olga\n")
    add_peak_and_melt(0)
    expect receive("ann") == "bye: that token isn't on the club's list"
  })
}

test "only the operator adds readings" {
  with_server(() => {
    expect send("ann", "add 410 2027-02-01").starts_with("error not_operator:")
    expect send("ann", "readings") == "ok 0 readings"
  })
}

test "a stranger is refused once, and the lines after that aren't run" {
  with_server(() => {
    (line, reason) = each(
      ("hello", "unknown"),
      ("readings", "signed_out"),
      ("watch", "signed_out"),
      ("add 410 2027-02-01", "signed_out"),
      ("login token-that-is-for-nobody", "bad_token"),
    )
    connect("stranger")
    reply = write_bytes("stranger", "{line}\nlogin token-that-is-for-ann\n", 1s)
    expect reply.bytes().starts_with("error {reason}:")
    expect not reply.contains("signed in")
    expect reply.is_closed()
  })
}

test "a member can carry on after a typo or a blank line, until quitting" {
  with_server(() => {
    expect send("ann", "raedings").starts_with("error unknown:")
    expect send("ann", "\r\nreadings\r") == "ok 0 readings"
    expect send("ann", "help").contains("login TOKEN")
    expect write_bytes("ann", "quit\n", 1s).is_closed()
    expect send("bo", "x".repeat(1025)) == "bye: that line was too long"
  })
}

test "a line may be 1,024 bytes long, and a member may be idle for just under ten minutes" {
  with_server(() => {
    wait(9m + 50s)
    expect send("ann", "readings".pad_end(1024)) == "ok 0 readings"
    wait(20s)
    expect receive("bo") == "bye: you were idle for too long"
  })
}

test "a watcher who brushes a key goes on getting the news" {
  with_server(() => {
    expect send("ann", "watch").starts_with("ok")
    _ = write_bytes("ann", " ", 1s)
    wait(3m)
    add_peak_and_melt(0)
    expect receive("ann").starts_with("news added 800.0 mm")
  })
}

test "a pause anywhere in a line counts as idling, and no more than that" {
  with_server(() => {
    line = "mine"
    typed = each(0..=line.size)
    is_watching = each(false, true)
    if is_watching { expect send("ann", "watch").starts_with("ok") }
    _ = write_bytes("ann", line[..typed], 1s)
    wait(if is_watching { 72h } else { 9m + 50s }, jumps: 10)
    expect send("ann", line[typed..]) == "ok you haven't guessed"

    _ = write_bytes("ann", line[..typed], 1s)
    wait(10m + 10s, jumps: 10)
    expect receive("ann") == if is_watching { "" } else { "bye: you were idle for too long" }
  })
}

test "a member's eleventh connection takes the place of the oldest, and of nobody else's" {
  with_server(() => {
    expect send("ann", "watch").starts_with("ok")
    for i in 2..=10 { log_in("ann {i}", "ann") }

    // Signing in again, or after another connection has ended, takes no more room.
    expect send("ann 10", "login token-that-is-for-ann").starts_with("ok")
    scenarios.close("ann 9")
    log_in("ann 9", "ann")
    expect receive("ann") == ""

    log_in("ann 11", "ann")
    goodbye = write_bytes("ann", "", 1s)
    expect goodbye.bytes() == "bye: a newer connection took this one's place\n".bytes
    expect goodbye.is_closed()
    for i in 2..=11 { expect send("ann {i}", "mine") == "ok you haven't guessed" }
    expect send("olga", "mine") == "ok you haven't guessed"
  })
}

test "of a member's connections that sign in at once, ten stay" {
  with_server(() => {
    open_entries()
    for i in 0..12 { connect("ann {i}") }
    heard = simulate(
      only: [],
      () => tasks.map_index(
        12,
        i => send("ann {i}", "login token-that-is-for-ann\nguess 7 2027-04-01"),
      ),
    )

    expect heard.any(reply => reply.contains("ok your guess"))
    still_open = List.filled_by(12, i => send("ann {i}", "mine"))
    expect still_open.count(reply => reply == "ok your guess is 7.0 mm on 2027-04-01") == 10
  })
}

test "a change to the club's list applies to connections that are already open" {
  with_server(() => {
    list_members("olga 0 token-that-is-for-olga\ned 0 token-that-is-for-ed\n")
    log_in("ed", "ed")
    expect send("olga", "add 410 2027-02-01").starts_with("error not_operator:")
    reply = write_bytes("ann", "readings\n", 1s)
    expect reply.bytes().starts_with("error bad_token:")
    expect reply.is_closed()
  })
}

test "a guess survives a new token, and the old token can't reach it" {
  with_server(() => {
    open_entries()
    expect send("ann", "guess 700 2027-04-01").starts_with("ok")
    list_members(members.replace("token-that-is-for-ann", "the-token-that-ann-has-now"))
    expect send("ann", each("mine", "guess 1 2027-04-01")).starts_with("error bad_token:")

    connect("ann's phone")
    expect send("ann's phone", "login the-token-that-ann-has-now").starts_with("ok")
    expect send("ann's phone", "mine") == "ok your guess is 700.0 mm on 2027-04-01"

    // It's still her one guess, so another takes its place.
    expect send("ann's phone", "guess 790 2027-02-10").starts_with("ok")
    add_peak_and_melt(7)
    expect send("bo", "results") == """
        1. ann guessed 790.0 mm on 2027-02-10, off by 10.0 mm and 0 days
      ok 1 guess, ranked against the peak of 800.0 mm on 2027-02-10
      """
  })
}

test "a guess doesn't follow its token to another name, even one that's only spelled differently" {
  with_server(() => {
    open_entries()
    expect send("ann", "guess 700 2027-04-01").starts_with("ok")
    list_members(members.replace("ann 0", "{each("ed", "Ann")} 0"))
    expect send("ann", "mine") == "ok you haven't guessed"
    list_members(members)
    expect send("ann", "mine") == "ok your guess is 700.0 mm on 2027-04-01"
  })
}

test "a guess is still ranked once its name is off the club's list" {
  with_server(() => {
    open_entries()
    expect send("ann", "guess 790 2027-02-10").starts_with("ok")
    expect send("bo", "guess 700 2027-02-10").starts_with("ok")
    list_members(members.replace("ann 0 token-that-is-for-ann\n", ""))
    expect send("ann", "mine").starts_with("error bad_token:")
    if each(false, true) {
      start([])
      for name in ["olga", "bo"] {
        scenarios.close(name)
        log_in(name, name)
      }
    }

    add_peak_and_melt(7)
    expect send("bo", "results") == """
        1. ann guessed 790.0 mm on 2027-02-10, off by 10.0 mm and 0 days
        2. bo guessed 700.0 mm on 2027-02-10, off by 100.0 mm and 0 days
      ok 2 guesses, ranked against the peak of 800.0 mm on 2027-02-10
      """
  })
}

test "any accepted operator's command marks a guess for good, before or after it's made" {
  with_server(() => {
    open_entries()
    expect send("olga", "add 700 2027-02-08").starts_with("ok")
    expect send("bo", "guess 790 2027-02-10").starts_with("ok")
    has_guessed = each(false, true)
    if has_guessed { expect send("ann", "guess 790 2027-02-10").starts_with("ok") }
    appoint(["ann", "bo"])
    line = each(
      "deadline 2027-04-01T00:00:00Z",
      "earliest 2027-02-09",
      "add 750 2027-02-09",
      "retract 2027-02-08",
    )
    expect send("ann", line).starts_with("ok")
    if line.starts_with("add") { expect send("olga", "retract 2027-02-09").starts_with("ok") }
    power_loss()
    restart()
    appoint([])
    if not has_guessed { expect send("ann", "guess 790 2027-02-10").starts_with("ok") }
    expect send("cy", "guess 790 2027-02-10").starts_with("ok")
    list_members(members.replace("ann 0 token-that-is-for-ann\n", ""))
    add_peak_and_melt(7)
    expect send("di", "results") == """
        1. bo guessed 790.0 mm on 2027-02-10, off by 10.0 mm and 0 days
        2. ann guessed 790.0 mm on 2027-02-10, off by 10.0 mm and 0 days (acted as operator)
        3. cy guessed 790.0 mm on 2027-02-10, off by 10.0 mm and 0 days
      ok 3 guesses, ranked against the peak of 800.0 mm on 2027-02-10
      """
  })
}

test "whatever fails, of stand-ins who race to add a reading, just the one who added it is marked" {
  with_server(() => {
    open_entries()
    depths = [("ann", "600.0"), ("bo", "650.0")]
    for (name, _) in depths { expect send(name, "guess 800 2027-02-10").starts_with("ok") }
    appoint(["ann", "bo"])
    accepted = simulate(
      () => tasks.map(depths, ((name, depth)) => was_accepted(name, "add {depth} 2027-02-09"))
    )

    power_loss()
    restart()
    add_peak_and_melt(7)
    readings = send("cy", "readings")
    results = send("cy", "results")
    for at, (name, depth) in depths {
      has_added = readings.contains(depth)
      expect has_added or not accepted[at]
      expect results.lines()[at].starts_with("  {at + 1}. {name} ")
      expect results.lines()[at].ends_with(" (acted as operator)") == has_added
    }
  })
}

test "a name with both roles is an operator's, by either token and in either order" {
  with_server(() => {
    open_entries()
    (first, second) = each((0, 1), (1, 0))
    list_members("ed {first} the-first-token-for-ed\ned {second} the-second-token-for-ed\n")
    connect("ed")
    expect send("ed", "login the-{each("first", "second")}-token-for-ed")
      .starts_with("ok signed in as ed (operator)")
    expect send("ed", "guess 700 2027-04-01").starts_with("error not_player:")
    expect send("ed", "add 410 2027-02-01").starts_with("ok")
  })
}

test "no role but 1 makes an operator" {
  with_server(() => {
    list_members(members.replace("ann 0", "ann {each(2, 3)}"))
    expect send("ann", "add 410 2027-02-01").starts_with("error not_operator:")
  })
}

test "whatever fails, no acknowledged guess or reading is lost" {
  with_server(() => {
    open_entries()
    expect send("ann", "guess 600 2027-04-01").starts_with("ok")
    (has_guessed, has_added) = simulate(
      () => tasks.all(
        () => was_accepted("ann", "guess 700 2027-04-02"),
        () => was_accepted("olga", "add 410 2027-02-01"),
      )
    )

    power_loss()
    restart()
    guess = send("ann", "mine")
    expect guess == "ok your guess is 700.0 mm on 2027-04-02"
      or (not has_guessed and guess == "ok your guess is 600.0 mm on 2027-04-01")
    readings = send("ann", "readings")
    expect readings == "  410.0 mm on 2027-02-01\nok 1 reading"
      or (not has_added and readings == "ok 0 readings")
  })
}

test "whatever fails, a change that's sent again is made once, and `unavailable` made none" {
  with_server(() => {
    add_peak_and_melt(2)
    (line, readings_after) = each(("add 680 2027-02-13", 4), ("retract 2027-02-12", 2))
    first_reply = simulate(() => send("olga", line))
    power_loss()
    restart()
    was_made_again = was_accepted("olga", line)
    if first_reply.starts_with("ok") { expect not was_made_again }
    if first_reply.starts_with("error unavailable:") { expect was_made_again }
    expect send("ann", "readings").ends_with("ok {readings_after} readings")
  })
}

test "whatever fails, an earliest day that was acknowledged isn't lost" {
  with_server(() => {
    expect send("olga", "earliest 2026-11-05").starts_with("ok")
    was_moved = simulate(() => was_accepted("olga", "earliest 2026-11-08"))
    power_loss()
    restart()
    status = send("ann", "status")
    expect status.contains("count from 2026-11-08")
      or (not was_moved and status.contains("count from 2026-11-05"))
  })
}

test "of an earliest day and a seventh low day that race, just one has its way" {
  with_server(() => {
    add_peak_and_melt(6)
    log_in("olga's phone", "olga")
    (added, moved) = simulate(
      only: [],
      () => tasks.all(
        () => send("olga", "add 680 2027-02-17"),
        () => send("olga's phone", "earliest 2027-02-17"),
      ),
    )

    if moved.starts_with("ok") {
      expect added.ends_with("with 1 of 7 low days")
    } else {
      expect moved.starts_with("error finished:")
      expect added.contains("the peak is confirmed")
    }
  })
}

test "whatever fails, guesses that were revealed don't go back to being open to change" {
  with_server(() => {
    open_entries()
    add_peak_and_melt(6)
    (_, were_revealed) = simulate(
      () => tasks.all(
        () => was_accepted("olga", "add 680 2027-02-17"),
        () => was_accepted("ann", "results"),
      )
    )

    power_loss()
    restart()
    if were_revealed {
      expect send("ann", "guess 800 2027-02-10").starts_with("error finished:")
    }
  })
}

test "guesses that race each other and the confirmation are ranked just if they're accepted" {
  with_server(() => {
    open_entries()
    add_peak_and_melt(6)
    log_in("ann's phone", "ann")
    requests = [
      ("ann", "guess 700 2027-02-10"),
      ("olga", "add 680 2027-02-17"),
      ("ann's phone", "guess 750 2027-02-10"),
      ("bo", "guess 790 2027-02-10"),
    ]
    accepted =
      simulate(only: [], () => tasks.map(requests, ((from, line)) => was_accepted(from, line)))
    results = send("cy", "results")
    expect accepted[1]
    expect results.count("ann guessed") == if accepted[0] or accepted[2] { 1 } else { 0 }
    expect results.contains("bo guessed") == accepted[3]
  })
}

test "a watcher hears each reading once and in order, while busy with other commands" {
  with_server(() => {
    expect send("ann", "watch").starts_with("ok")
    (_, heard) = simulate(
      only: [],
      () => tasks.all(
        () => send("olga", "add 1 2027-02-01\nadd 2 2027-02-02\nadd 3 2027-02-03"),
        () => send("ann", "mine\nwatch\nmine"),
      ),
    )

    all_heard = "{heard}\n{receive("ann")}"
    news = all_heard.lines().filter_map(line => line.strip_prefix("news added ")?.first_bytes(3))
    expect news == ["1.0", "2.0", "3.0"]
  })
}

test "a shutdown doesn't wait for idle clients or watchers" {
  with_server(() => {
    expect send("ann", "watch").starts_with("ok")
    since = checkpoint()
    send_sigterm()
    expect since.exit_codes() == [0]
    expect checkpoint().at - since.at < 1000
  })
}
