// Checks the club's middle guess in `status`, on the real main.
import tasks
import server/scenarios { kill, move_clock, start }
import ./helpers {
  add_peak_and_melt, appoint, list_members, log_in, open_entries, preview, receive, restart,
  rows_from, send, set_far_deadline, with_server,
}

with scenarios

fn enter(guesses: [(Str, Str)]) {
  set_far_deadline()
  for (name, guess) in guesses { expect send(name, "guess {guess}").starts_with("ok") }
}

fn preview_peak() -> Text {
  preview("olga", "2026-03-15,600\n{rows_from("2026-03-16", 7, "510")}")
}

fn confirm_peak() {
  expect preview_peak().ends_with("the peak is confirmed at 600.0 mm on 2026-03-15")
  expect send("olga", "apply").starts_with("ok revised")
}

fn expect_middle_guess(viewer: Str, middle: Str) {
  expect send(viewer, "status") == """
      entries have closed
      the latest reading is 510.0 mm on 2026-03-22
      the club's middle guess is {middle}
    ok the peak is confirmed at 600.0 mm on 2026-03-15
    """
}

test "the depth and the date are each a median, and the pair isn't ranked" {
  with_server(() => {
    enter([("ann", "500 2026-03-20"), ("bo", "650 2026-03-05"), ("cy", "9000 2026-03-10")])
    expect send("olga", "earliest 2026-02-01").starts_with("ok")
    confirm_peak()
    expect send(each("ann", "olga"), "status") == """
        entries have closed
        low days count from 2026-02-01
        the latest reading is 510.0 mm on 2026-03-22
        the club's middle guess is 650.0 mm on 2026-03-10, from 3 guesses
      ok the peak is confirmed at 600.0 mm on 2026-03-15
      """
    expect send("ann", "results") == """
        1. bo guessed 650.0 mm on 2026-03-05, off by 50.0 mm and 10 days
        2. ann guessed 500.0 mm on 2026-03-20, off by 100.0 mm and 5 days
        3. cy guessed 9000.0 mm on 2026-03-10, off by 8400.0 mm and 5 days
      ok 3 guesses, ranked against the peak of 600.0 mm on 2026-03-15
      """
  })
}

test "halfway between two guesses is rounded down, and to the earlier day" {
  with_server(() => {
    (anns, bos, middle) = each(
      ("500 2026-03-05", "650.1 2026-03-20", "575.0 mm on 2026-03-12"),
      ("0 2025-12-31", "99999.9 2026-01-03", "49999.9 mm on 2026-01-01"),
      // Day numbers turn negative here.
      ("0.1 1969-12-31", "0 1970-01-01", "0.0 mm on 1969-12-31"),
      ("0 0000-01-01", "0 0000-01-02", "0.0 mm on 0000-01-01"),
      ("99999.9 9999-12-31", "99999.9 9999-12-31", "99999.9 mm on 9999-12-31"),
    )
    enter([("ann", anns), ("bo", bos)])
    confirm_peak()
    expect_middle_guess("ann", "{middle}, from 2 guesses")
  })
}

test "a guess counts once, as it was last changed" {
  with_server(() => {
    enter([("ann", "100 2026-01-01"), ("ann", "700 2026-04-01"), ("ann", "700 2026-04-01")])
    confirm_peak()
    expect_middle_guess("bo", "700.0 mm on 2026-04-01, from 1 guess")
  })
}

test "equal guesses each count, whatever becomes of their owners or the server" {
  with_server(() => {
    enter([
      ("ann", "500 2026-03-01"),
      ("bo", "500 2026-03-01"),
      ("cy", "520 2026-03-04"),
      ("di", "800 2026-04-01"),
    ])
    confirm_peak()
    middle = "510.0 mm on 2026-03-02, from 4 guesses"
    expect_middle_guess("ann", middle)

    list_members("ann 0 token-that-is-for-ann\ncy 1 token-that-is-for-cy\n")
    kill()
    start([])
    for name in ["ann", "cy"] {
      scenarios.close(name)
      log_in(name, name)
      expect_middle_guess(name, middle)
    }
  })
}

test "the guess of someone who acted as operator counts" {
  with_server(() => {
    enter([("ann", "500 2026-03-01"), ("bo", "700 2026-03-03")])
    appoint(["ann"])
    expect send("ann", "add 600 2026-03-15").starts_with("ok")
    confirm_peak()
    expect_middle_guess("ann", "600.0 mm on 2026-03-02, from 2 guesses")
  })
}

test "with no guesses, the line is left out" {
  with_server(() => {
    enter([])
    confirm_peak()
    expect send("ann", "status") == """
        entries have closed
        the latest reading is 510.0 mm on 2026-03-22
      ok the peak is confirmed at 600.0 mm on 2026-03-15
      """
  })
}

test "nobody gets the line until the peak is confirmed, even after the deadline" {
  with_server(() => {
    open_entries()
    for name in ["ann", "bo", "cy"][..each(1..=3)] {
      expect send(name, "guess 731.9 2027-04-23").starts_with("ok")
    }

    add_peak_and_melt(6)
    move_clock(each(0h, 25h))
    restart()
    for name in ["ann", "di", "olga"] { expect not send(name, "status").contains("guess") }
    expect send("olga", "add 680 2027-02-17").starts_with("ok")
    expect send("di", "status").contains("middle guess is 731.9 mm on 2027-04-23")
  })
}

test "a sheet that confirms the peak has no middle guess in its preview or its news" {
  with_server(() => {
    enter([("ann", "731.9 2027-04-23")])
    expect send("bo", "watch").starts_with("ok")
    expect not preview_peak().contains("guess")
    expect not send("olga", "status").contains("guess")
    expect send("olga", "apply")
      == "ok revised 8 days; the peak is confirmed at 600.0 mm on 2026-03-15"
    news = receive("bo")
    expect news.ends_with("confirmed at 600.0 mm on 2026-03-15") and not news.contains("guess")
  })
}

test "a status that races a guess and the confirmation has the final middle guess, or none" {
  with_server(() => {
    enter([("ann", "500 2026-03-01")])
    _ = preview_peak()
    (guessed, _, status) = simulate(
      only: [],
      () => tasks.all(
        () => send("bo", "guess 700 2026-03-03"),
        () => send("olga", "apply"),
        () => send("cy", "status"),
      ),
    )

    middle = if guessed.starts_with("ok") {
      "600.0 mm on 2026-03-02, from 2 guesses"
    } else {
      "500.0 mm on 2026-03-01, from 1 guess"
    }

    expect_middle_guess("cy", middle)
    expect status == send("cy", "status")
      or status == "  entries close at 2040-01-01T00:00:00Z\nok there are no readings yet"
  })
}
