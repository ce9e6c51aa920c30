// Adding, listing and retracting the day's readings, and the count of low days.
import server/scenarios { power_loss, send_sigterm }
import ./helpers { add_peak_and_melt, restart, send, was_accepted, with_server }

with scenarios

test "readings are listed in order, and outlast a power failure and a restart" {
  with_server(() => {
    expect send("olga", "readings") == "ok 0 readings"
    expect send("olga", "add 410 2027-02-01")
      == "ok added 410.0 mm on 2027-02-01; the high is 410.0 mm on 2027-02-01, with 0 of 7 low days"
    send_sigterm()
    restart()
    expect send("olga", "add 415.5 2027-02-03")
      == "ok added 415.5 mm on 2027-02-03; the high is 415.5 mm on 2027-02-03, with 0 of 7 low days"
    power_loss()
    restart()
    expect send("ann", "readings") == """
        410.0 mm on 2027-02-01
        415.5 mm on 2027-02-03
      ok 2 readings
      """
  })
}

test "only the operator adds readings" {
  with_server(() => {
    expect send("ann", "add 410 2027-02-01").starts_with("error not_operator:")
    expect send("ann", "readings") == "ok 0 readings"
  })
}

test "a reading is refused unless its day is after the last one, and has begun" {
  with_server(() => {
    expect send("olga", "add 410 2027-02-02").starts_with("ok")
    expect send("olga", "add 411 2027-02-02").starts_with("error out_of_order:")
    expect send("olga", "add 411 2027-02-01").starts_with("error out_of_order:")
    expect send("olga", "add 411 2027-03-02").starts_with("error future:")
    scenarios.move_clock(1h)  // It's now the 2nd in Kiribati.
    expect send("olga", "add 411 2027-03-02").starts_with("ok")
  })
}

test "the count of low days carries on after a restart, and the seventh confirms the peak" {
  with_server(() => {
    expect send("ann", "status") == "  entries haven't opened yet\nok there are no readings yet"
    add_peak_and_melt(6)
    power_loss()
    restart()
    expect send("ann", "status") == """
        entries haven't opened yet
        the latest reading is 680.0 mm on 2027-02-16
      ok the high is 800.0 mm on 2027-02-10, with 6 of 7 low days
      """
    expect send("olga", "add 680 2027-02-17")
      == "ok added 680.0 mm on 2027-02-17; the peak is confirmed at 800.0 mm on 2027-02-10"
    restart()
    expect send("olga", "add 900 2027-02-18").starts_with("error finished:")
  })
}

test "the operator can mend a typo, but not once the peak is confirmed" {
  with_server(() => {
    expect send("olga", "retract 2027-02-17").starts_with("error not_latest:")
    add_peak_and_melt(6)
    expect send("olga", "add 6800 2027-02-17").starts_with("ok")
    expect send("ann", "retract 2027-02-17").starts_with("error not_operator:")
    expect send("olga", "retract 2027-02-17") == "ok retracted 6800.0 mm on 2027-02-17"
    expect send("olga", "retract 2027-02-17").starts_with("error not_latest:")
    expect send("olga", "add 680 2027-02-17").ends_with("confirmed at 800.0 mm on 2027-02-10")
    expect send("olga", "retract 2027-02-17").starts_with("error finished:")
  })
}

test "whatever fails, a change that's sent again is made once, and `unavailable` made none" {
  with_server(() => {
    add_peak_and_melt(2)
    (line, readings_after) = each(("add 680 2027-02-13", 4), ("retract 2027-02-12", 2))
    first_reply = simulate(() => send("olga", line))
    power_loss()
    restart()
    was_made_again = was_accepted("olga", line)
    if first_reply.starts_with("ok") { expect not was_made_again }
    if first_reply.starts_with("error unavailable:") { expect was_made_again }
    expect send("ann", "readings").ends_with("ok {readings_after} readings")
  })
}
