// The ranking, and the mark on the guess of anyone who acted as operator.
import tasks
import server/scenarios { power_loss }
import ./helpers {
  add_peak_and_melt, appoint, list_members, members, open_entries, restart, send, was_accepted,
  with_server,
}

with scenarios

test "confirmation reveals the guesses, ranked by depth, then date, then submission" {
  with_server(() => {
    open_entries()
    for (name, guess) in [
      ("ann", "810 2027-02-12"),
      ("cy", "790 2027-02-08"),
      ("bo", "790 2027-02-11"),
      ("di", "809.9 2027-06-01"),
    ] {
      expect send(name, "guess {guess}").starts_with("ok")
    }

    add_peak_and_melt(6)
    expect send(each("ann", "olga"), "results").starts_with("error unconfirmed:")
    expect send("olga", "add 680 2027-02-17").starts_with("ok")
    restart()
    expect send("bo", "results") == """
        1. di guessed 809.9 mm on 2027-06-01, off by 9.9 mm and 111 days
        2. bo guessed 790.0 mm on 2027-02-11, off by 10.0 mm and 1 day
        3. ann guessed 810.0 mm on 2027-02-12, off by 10.0 mm and 2 days
        4. cy guessed 790.0 mm on 2027-02-08, off by 10.0 mm and 2 days
      ok 4 guesses, ranked against the peak of 800.0 mm on 2027-02-10
      """
  })
}

test "a changed guess loses its place in a tie, and a repeated one keeps it" {
  with_server(() => {
    open_entries()
    expect send("ann", "guess 500 2027-02-10").starts_with("ok")
    for name in ["cy", "bo", "ann", "cy"] {
      expect send(name, "guess 800 2027-02-10").starts_with("ok")
    }

    add_peak_and_melt(7)
    places = send("di", "results").lines().map(line => Text(line.trim().cut_text(" guessed").0))
    expect places[..3] == ["1. cy", "2. bo", "3. ann"]
  })
}

test "any accepted operator's command marks a guess for good, before or after it's made" {
  with_server(() => {
    open_entries()
    expect send("olga", "add 700 2027-02-08").starts_with("ok")
    expect send("bo", "guess 790 2027-02-10").starts_with("ok")
    has_guessed = each(false, true)
    if has_guessed { expect send("ann", "guess 790 2027-02-10").starts_with("ok") }
    appoint(["ann", "bo"])
    line = each(
      "deadline 2027-04-01T00:00:00Z",
      "earliest 2027-02-09",
      "add 750 2027-02-09",
      "retract 2027-02-08",
    )
    expect send("ann", line).starts_with("ok")
    if line.starts_with("add") { expect send("olga", "retract 2027-02-09").starts_with("ok") }
    power_loss()
    restart()
    appoint([])
    if not has_guessed { expect send("ann", "guess 790 2027-02-10").starts_with("ok") }
    expect send("cy", "guess 790 2027-02-10").starts_with("ok")
    list_members(members.replace("ann 0 token-that-is-for-ann\n", ""))
    add_peak_and_melt(7)
    expect send("di", "results") == """
        1. bo guessed 790.0 mm on 2027-02-10, off by 10.0 mm and 0 days
        2. ann guessed 790.0 mm on 2027-02-10, off by 10.0 mm and 0 days (acted as operator)
        3. cy guessed 790.0 mm on 2027-02-10, off by 10.0 mm and 0 days
      ok 3 guesses, ranked against the peak of 800.0 mm on 2027-02-10
      """
  })
}

test "whatever fails, of stand-ins who race to add a reading, just the one who added it is marked" {
  with_server(() => {
    open_entries()
    depths = [("ann", "600.0"), ("bo", "650.0")]
    for (name, _) in depths { expect send(name, "guess 800 2027-02-10").starts_with("ok") }
    appoint(["ann", "bo"])
    accepted = simulate(
      () => tasks.map(depths, ((name, depth)) => was_accepted(name, "add {depth} 2027-02-09"))
    )

    power_loss()
    restart()
    add_peak_and_melt(7)
    readings = send("cy", "readings")
    results = send("cy", "results")
    for at, (name, depth) in depths {
      has_added = readings.contains(depth)
      expect has_added or not accepted[at]
      expect results.lines()[at].starts_with("  {at + 1}. {name} ")
      expect results.lines()[at].ends_with(" (acted as operator)") == has_added
    }
  })
}
