// The earliest day that can count as low, which keeps an autumn thaw from ending the contest.
import tasks
import server/scenarios { kill, power_loss }
import ./helpers {
  add_each_day, add_peak_and_melt, appoint, log_in, open_entries, receive, restart, send,
  set_far_deadline, was_accepted, with_server,
}

with scenarios

fn add_autumn_thaw() -> Text {
  expect send("olga", "add 2.5 2026-10-03").starts_with("ok")
  add_each_day("0", "2026-10", 4, 10)
}

test "with no earliest day, an autumn thaw confirms the peak" {
  with_server(() => {
    expect add_autumn_thaw().ends_with("the peak is confirmed at 2.5 mm on 2026-10-03")
    expect not send("ann", "status").contains("low days count from")
  })
}

test "a season outlasts an autumn thaw, and its results show who stood in as operator" {
  with_server(() => {
    expect send("bo", "watch").starts_with("ok")
    set_far_deadline()
    expect send("olga", "earliest 2026-11-05") == "ok low days count from 2026-11-05"
    expect send("ann", "earliest 2026-11-05").starts_with("error not_operator:")
    expect send("olga", "earliest 2026-02-30").starts_with("error bad_date:")
    expect receive("bo") == """
      news entries close at 2040-01-01T00:00:00Z
      news low days count from 2026-11-05
      """

    expect send("ann", "guess 100 2026-11-01").starts_with("ok")
    expect add_autumn_thaw()
      == "ok added 0.0 mm on 2026-10-10; the high is 2.5 mm on 2026-10-03, with 0 of 7 low days"
    expect send("ann", "results").starts_with("error unconfirmed:")
    expect receive("bo").count("with 0 of 7 low days") == 8
    expect send("bo", "guess 90 2026-11-01").starts_with("ok")

    expect send("olga", "earliest 2026-10-10")
      == "error too_soon: that day has to be later than the latest reading"
    kill()
    restart()
    expect send("ann", "status") == """
        entries close at 2040-01-01T00:00:00Z
        low days count from 2026-11-05
        the latest reading is 0.0 mm on 2026-10-10
      ok the high is 2.5 mm on 2026-10-03, with 0 of 7 low days
      """

    expect send("olga", "add 100 2026-11-01").starts_with("ok")
    expect add_each_day("85", "2026-11", 2, 7).ends_with("with 3 of 7 low days")
    expect send("olga", "earliest 2026-11-08").starts_with("ok")
    expect send("ann", "status").ends_with("with 0 of 7 low days")

    appoint(["ann", "bo"])
    expect send("ann", "add 85 2026-11-08").ends_with("with 1 of 7 low days")
    expect send("bo", "add 85 2026-11-08").starts_with("error out_of_order:")
    appoint([])
    expect add_each_day("85", "2026-11", 9, 13).ends_with("with 6 of 7 low days")
    expect send("olga", "add 85 2026-11-14")
      .ends_with("the peak is confirmed at 100.0 mm on 2026-11-01")

    restart()
    expect send("olga", "earliest 2026-12-01").starts_with("error finished:")
    expect send("olga", "results") == """
        1. ann guessed 100.0 mm on 2026-11-01, off by 0.0 mm and 0 days (acted as operator)
        2. bo guessed 90.0 mm on 2026-11-01, off by 10.0 mm and 0 days
      ok 2 guesses, ranked against the peak of 100.0 mm on 2026-11-01
      """
  })
}

test "a mistyped earliest day can be mended after the deadline" {
  with_server(() => {
    expect send("olga", "earliest 9999-12-31").starts_with("ok")
    expect send("ann", "status") == """
        entries haven't opened yet
        low days count from 9999-12-31
      ok there are no readings yet
      """
    open_entries()
    add_peak_and_melt(7)
    scenarios.move_clock(25h)
    expect send("olga", "earliest 2027-02-11").starts_with("error too_soon:")
    expect send("olga", "earliest 2027-02-18").starts_with("ok")
    expect send("ann", "guess 800 2027-02-10").starts_with("error closed:")
    expect add_each_day("680", "2027-02", 18, 24).ends_with("confirmed at 800.0 mm on 2027-02-10")
  })
}

test "whatever fails, an earliest day that was acknowledged isn't lost" {
  with_server(() => {
    expect send("olga", "earliest 2026-11-05").starts_with("ok")
    was_moved = simulate(() => was_accepted("olga", "earliest 2026-11-08"))
    power_loss()
    restart()
    status = send("ann", "status")
    expect status.contains("count from 2026-11-08")
      or (not was_moved and status.contains("count from 2026-11-05"))
  })
}

test "of an earliest day and a seventh low day that race, just one has its way" {
  with_server(() => {
    add_peak_and_melt(6)
    log_in("olga's phone", "olga")
    (added, moved) = simulate(
      only: [],
      () => tasks.all(
        () => send("olga", "add 680 2027-02-17"),
        () => send("olga's phone", "earliest 2027-02-17"),
      ),
    )

    if moved.starts_with("ok") {
      expect added.ends_with("with 1 of 7 low days")
    } else {
      expect moved.starts_with("error finished:")
      expect added.contains("the peak is confirmed")
    }
  })
}
