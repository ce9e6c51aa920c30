// The limits on a line, on idling and on a member's connections, and how a connection ends.
import tasks
import server/scenarios { checkpoint, send_sigterm, wait, write_bytes }
import ./helpers { connect, log_in, open_entries, receive, send, with_server }

with scenarios

test "a member can carry on after a typo or a blank line, until quitting" {
  with_server(() => {
    expect send("ann", "raedings").starts_with("error unknown:")
    expect send("ann", "\r\nreadings\r") == "ok 0 readings"
    expect send("ann", "help").contains("login TOKEN")
    expect write_bytes("ann", "quit\n", 1s).is_closed()
    expect send("bo", "x".repeat(1025)) == "bye: that line was too long"
  })
}

test "a line may be 1,024 bytes long, and a member may be idle for just under ten minutes" {
  with_server(() => {
    wait(9m + 50s)
    expect send("ann", "readings".pad_end(1024)) == "ok 0 readings"
    wait(20s)
    expect receive("bo") == "bye: you were idle for too long"
  })
}

test "a pause anywhere in a line counts as idling, and no more than that" {
  with_server(() => {
    line = "mine"
    typed = each(0..=line.size)
    is_watching = each(false, true)
    if is_watching { expect send("ann", "watch").starts_with("ok") }
    _ = write_bytes("ann", line[..typed], 1s)
    wait(if is_watching { 72h } else { 9m + 50s }, jumps: 10)
    expect send("ann", line[typed..]) == "ok you haven't guessed"

    _ = write_bytes("ann", line[..typed], 1s)
    wait(10m + 10s, jumps: 10)
    expect receive("ann") == if is_watching { "" } else { "bye: you were idle for too long" }
  })
}

test "a member's eleventh connection takes the place of the oldest, and of nobody else's" {
  with_server(() => {
    expect send("ann", "watch").starts_with("ok")
    for i in 2..=10 { log_in("ann {i}", "ann") }

    // Signing in again, or after another connection has ended, takes no more room.
    expect send("ann 10", "login token-that-is-for-ann").starts_with("ok")
    scenarios.close("ann 9")
    log_in("ann 9", "ann")
    expect receive("ann") == ""

    log_in("ann 11", "ann")
    goodbye = write_bytes("ann", "", 1s)
    expect goodbye.bytes() == "bye: a newer connection took this one's place\n".bytes
    expect goodbye.is_closed()
    for i in 2..=11 { expect send("ann {i}", "mine") == "ok you haven't guessed" }
    expect send("olga", "mine") == "ok you haven't guessed"
  })
}

test "of a member's connections that sign in at once, ten stay" {
  with_server(() => {
    open_entries()
    for i in 0..12 { connect("ann {i}") }
    heard = simulate(
      only: [],
      () => tasks.map_index(
        12,
        i => send("ann {i}", "login token-that-is-for-ann\nguess 7 2027-04-01"),
      ),
    )

    expect heard.any(reply => reply.contains("ok your guess"))
    still_open = List.filled_by(12, i => send("ann {i}", "mine"))
    expect still_open.count(reply => reply == "ok your guess is 7.0 mm on 2027-04-01") == 10
  })
}

test "a shutdown doesn't wait for idle clients or watchers" {
  with_server(() => {
    expect send("ann", "watch").starts_with("ok")
    since = checkpoint()
    send_sigterm()
    expect since.exit_codes() == [0]
    expect checkpoint().at - since.at < 1000
  })
}
