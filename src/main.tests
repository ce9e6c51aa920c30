// These tests run the real main on a simulated network, disk and clock. Each begins on 2027-03-01,
// just after 09:00 UTC.
import server/scenarios { checkpoint, power_loss, send_sigterm, start, write_bytes }

with scenarios

fn with_server(scene: fn()) {
  scenarios.run(main, settings: ["--listen", "127.0.0.1:8090"], scene)
}

// Sends a line on the named connection, which stays open, and returns what arrives.
fn send(connection: Str, line: Str) -> Text {
  write_bytes(connection, "{line}\n", 10s).bytes().utf8_lossy().trim_end()
}

test "readings are listed in order, and outlast a power failure and a restart" {
  with_server(() => {
    expect send("olga", "readings") == "ok 0 readings"
    expect send("olga", "add 410 2027-02-01") == "ok added 410.0 mm on 2027-02-01"
    send_sigterm()
    start([])
    expect send("restarted", "add 415.5 2027-02-03") == "ok added 415.5 mm on 2027-02-03"
    power_loss()
    start([])
    expect send("ann", "readings") == """
        410.0 mm on 2027-02-01
        415.5 mm on 2027-02-03
      ok 2 readings
      """
  })
}

test "a reading is refused unless its day is after the last one, and has begun" {
  with_server(() => {
    expect send("olga", "add 410 2027-02-02").starts_with("ok")
    expect send("olga", "add 411 2027-02-02").starts_with("error out_of_order:")
    expect send("olga", "add 411 2027-02-01").starts_with("error out_of_order:")
    expect send("olga", "add 411 2027-03-02").starts_with("error future:")
    scenarios.move_clock(1h)  // It's now the 2nd in Kiribati.
    expect send("olga", "add 411 2027-03-02").starts_with("ok")
  })
}

test "a line that isn't a command, or is too long, closes the connection" {
  with_server(() => {
    reply = write_bytes("stranger", "hello\nreadings\n", 1s)
    expect reply.bytes() == "error unknown: that isn't a command\n"
    expect reply.is_closed()
    expect send("rambler", "x".repeat(1025)) == "bye: that line was too long"
  })
}

test "a shutdown doesn't wait for an idle client" {
  with_server(() => {
    expect send("ann", "readings") == "ok 0 readings"
    since = checkpoint()
    send_sigterm()
    expect since.exit_codes() == [0]
    expect checkpoint().at - since.at < 1000
  })
}
