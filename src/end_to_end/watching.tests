// The news that watchers are sent.
import tasks
import server/scenarios { wait, write_bytes }
import ./helpers {
  add_peak_and_melt, list_members, log_in, open_entries, receive, send, with_server,
}

with scenarios

test "a watcher hears all that the operator does from then on, and nothing of guesses" {
  with_server(() => {
    expect send("olga", "add 700 2027-02-09").starts_with("ok")
    expect send("ann", "watch") == "ok watching for news"
    open_entries()
    expect send("bo", "guess 700 2027-04-01").starts_with("ok")
    expect send("olga", "add 700 2027-02-09").starts_with("error")
    expect send("olga", "retract 2027-02-09").starts_with("ok")
    expect receive("ann") == """
      news entries close at 2027-03-02T09:00:00Z
      news retracted 700.0 mm on 2027-02-09
      """
    expect receive("bo") == ""
    expect send("ann", "mine") == "ok you haven't guessed"

    wait(72h, jumps: 10)
    expect receive("olga") == "bye: you were idle for too long"
    scenarios.close("olga")
    log_in("olga", "olga")
    add_peak_and_melt(7)
    news = receive("ann").lines().map(line => Text(line))
    expect news.size == 8
    expect news[7]
      == "news added 680.0 mm on 2027-02-17; the peak is confirmed at 800.0 mm on 2027-02-10"
  })
}

test "a watcher who is taken off the club's list gets no more news" {
  with_server(() => {
    expect send("ann", "watch").starts_with("ok")
    list_members("olga 1 token-that-is-for-olga\n")
    add_peak_and_melt(0)
    expect receive("ann") == "bye: that token isn't on the club's list"
  })
}

test "a watcher who brushes a key goes on getting the news" {
  with_server(() => {
    expect send("ann", "watch").starts_with("ok")
    _ = write_bytes("ann", " ", 1s)
    wait(3m)
    add_peak_and_melt(0)
    expect receive("ann").starts_with("news added 800.0 mm")
  })
}

test "a watcher hears each reading once and in order, while busy with other commands" {
  with_server(() => {
    expect send("ann", "watch").starts_with("ok")
    (_, heard) = simulate(
      only: [],
      () => tasks.all(
        () => send("olga", "add 1 2027-02-01\nadd 2 2027-02-02\nadd 3 2027-02-03"),
        () => send("ann", "mine\nwatch\nmine"),
      ),
    )

    all_heard = "{heard}\n{receive("ann")}"
    news = all_heard.lines().filter_map(line => line.strip_prefix("news added ")?.first_bytes(3))
    expect news == ["1.0", "2.0", "3.0"]
  })
}
